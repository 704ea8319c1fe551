#!/usr/bin/env python3
"""Opens and ends windows on 120 nodes that hold 20,000 shards each, and kills the service meanwhile.
It takes about ten minutes. Run it in an empty folder, with the built program's path in
PROGRAM and a free port in PORT."""
import contextlib, http.client, os, sys, threading, time
from concurrent.futures import ThreadPoolExecutor

sys.dont_write_bytecode = True
sys.path.insert(0, os.path.join(os.path.dirname(__file__), "..", "test", "support"))
from service import Service, timed, wait_until

SHARDS = [f"s{i:06}" for i in range(800_000)]
RACK_B = "/racks/b/maintenance"

# A node's rack is the first letter of its name. Every shard is on each of three racks.
disks = {f"{rack}{i}": SHARDS[i::40] for rack in "abc" for i in range(40)}
rack_a, rack_b = ({node for node in disks if node[0] == rack} for rack in "ab")


def check_in(node):
    orders = service.check_in(node, node[0], 10**6, disks[node])
    assert not orders["fetch"] and not orders["drop"], (node, orders)


@contextlib.contextmanager
def nodes_running():
    """Each node checks in every ten seconds, and none may have to wait for over five."""
    stop = threading.Event()

    def run(turn, node):
        longest, due = 0, time.monotonic() + 10 * turn / len(disks)
        while not stop.wait(due - time.monotonic()):
            start = time.monotonic()
            check_in(node)
            longest, due = max(longest, time.monotonic() - start), start + 10
        return longest

    with ThreadPoolExecutor(len(disks)) as pool:
        runs = [pool.submit(run, *it) for it in enumerate(disks)]
        try:
            yield
        finally:
            stop.set()
        longest = max(it.result() for it in runs)
    print(f"  the longest check-in: {longest:.2f} s")
    assert longest <= 5


def within(seconds, since, what, condition):
    wait_until(what, lambda: time.sleep(0.4) or condition(), since + seconds - time.monotonic())
    print(f"{what}: {time.monotonic() - since:.2f} s")
    assert time.monotonic() - since <= seconds


def in_maintenance():
    nodes = service.call("GET", f"/shards/{SHARDS[0]}/why")["nodes"]
    return {it["node"] for it in nodes if it.get("obstacle") == "maintenance"}


def lost():
    nodes = service.call("GET", "/nodes?limit=1000")["items"]
    return {it["name"] for it in nodes if it["health"] == "lost"}


def queued():
    names, cursor = [], ""
    while cursor is not None:
        page = service.call("GET", f"/queue?limit=1000&from={cursor}")
        names += [it["name"] for it in page["items"]]
        cursor = page.get("next")
    return names


def is_ready():
    return service.call("GET", RACK_B)["ready"]


def kill_during(method, body=None):
    def call():
        with contextlib.suppress(OSError, http.client.HTTPException):
            service.send(method, RACK_B, body)

    caller = threading.Thread(target=call)
    caller.start()
    time.sleep(3)
    service.kill()
    caller.join()


def restart():
    since = time.monotonic()
    service.start()
    return since


with Service(disks) as service:
    def register(first):
        for shard in SHARDS[first::32]:
            service.call("PUT", f"/shards/{shard}", {"size_bytes": 100, "copies": 3})

    if service.send("GET", f"/shards/{SHARDS[-1]}")[0] == 404:
        with ThreadPoolExecutor(32) as pool:
            timed("registering", lambda: list(pool.map(register, range(32))))
    for _ in range(2):
        timed("checking in", lambda: list(map(check_in, disks)))

    with nodes_running():
        since = time.monotonic()
        service.call("PUT", RACK_B, {"seconds": 3600})
        within(60, since, "a rack's window is ready", is_ready)
        assert timed("extending it", lambda: service.call("PUT", RACK_B, {"seconds": 7200}))["ready"]

        since = time.monotonic()
        service.call("DELETE", RACK_B)
        within(60, since, "it's deleted", lambda: not in_maintenance())

        end = time.monotonic() + 60
        service.call("PUT", RACK_B, {"seconds": 60})
        time.sleep(end - time.monotonic())
        within(60, end, "another expires", lambda: not in_maintenance())

    kill_during("PUT", {"seconds": 3600})
    since = restart()
    with nodes_running():
        within(60, since, "one that was killed while it opened is ready", is_ready)
        assert in_maintenance() == rack_b

    kill_during("DELETE")
    since = restart()
    with nodes_running():
        assert service.send("GET", RACK_B)[0] == 404
        within(60, since, "one that was killed while it ended is over", lambda: not in_maintenance())

    end = time.monotonic() + 60
    with nodes_running(), ThreadPoolExecutor(40) as pool:
        open_window = lambda node: service.call("PUT", f"/nodes/{node}/maintenance", {"seconds": 60})
        timed("opening 40 at once", lambda: list(pool.map(open_window, rack_a)))
        time.sleep(max(end - 5 - time.monotonic(), 0))
    service.kill()
    held_by_a0 = disks.pop("a0")
    time.sleep(15)
    since = restart()
    with nodes_running():
        within(60, since, "40 that ended while it was down are over", lambda: not in_maintenance())
        within(240, since, "the dead node is lost", lost)
        assert lost() == {"a0"} and queued() == held_by_a0
