"""Starts the built program for a script, and calls it."""
import contextlib, http.client, json, os, subprocess, threading, time


def token(name):
    return f"a-long-test-token-for-{name}"


def wait_until(what, condition, seconds=60):
    deadline = time.monotonic() + seconds
    while not condition():
        assert time.monotonic() < deadline, f"gave up waiting until {what}"
        time.sleep(0.1)


def timed(what, action):
    start = time.monotonic()
    result = action()
    print(f"{what}: {time.monotonic() - start:.2f} s")
    return result


class Service:
    def __init__(self, nodes, **settings):
        self.env = os.environ | settings | {
            "OPERATOR_TOKENS": f"olga:{token('olga')}",
            "NODE_TOKENS": ",".join(f"{node}:{token(node)}" for node in nodes),
        }

    def __enter__(self):
        self.start()
        return self

    def __exit__(self, failure, *_):
        self.kill()
        if failure:
            with open("server.log") as log:
                print(*[line for line in log if "audit:" not in line][-20:], sep="")

    def start(self):
        self.local = threading.local()
        with open("server.log", "a") as log:
            self.process = subprocess.Popen([os.environ["PROGRAM"]], env=self.env, stderr=log)
        try:
            wait_until("the server is up", self.is_up)
        except BaseException:
            self.kill()
            raise

    def kill(self):
        self.process.kill()
        self.process.wait()

    def is_up(self):
        with contextlib.suppress(OSError):
            return self.send("GET", "/healthz")[0] == 200
        self.local = threading.local()

    def send(self, method, path, body=None, caller="olga"):
        if not hasattr(self.local, "connection"):
            self.local.connection = http.client.HTTPConnection("127.0.0.1", os.environ["PORT"], timeout=90)
        headers = {"authorization": f"Bearer {token(caller)}", "content-type": "application/json"}
        self.local.connection.request(method, path, body and json.dumps(body).encode(), headers)
        response = self.local.connection.getresponse()
        return response.status, response.read()

    def call(self, method, path, body=None, caller="olga"):
        status, reply = self.send(method, path, body, caller)
        assert status < 300, (method, path, status, reply)
        return json.loads(reply) if reply else None

    def check_in(self, node, rack, free, held, copying=()):
        report = {
            "sequence": time.monotonic_ns() // 1000,
            "rack": rack,
            "free_bytes": free,
            "held": list(held),
            "copying": [{"shard": shard, "copied_bytes": copied} for shard, copied in copying],
        }
        return self.call("POST", f"/nodes/{node}/check-in", report, node)
