#!/usr/bin/env python3
"""Sends the largest check-in that's allowed, and takes a full node through each change that
touches all of its shards. COPIES=16 tries the largest rows too, which takes longer."""
import os, sys
from concurrent.futures import ThreadPoolExecutor

sys.dont_write_bytecode = True
sys.path.insert(0, os.path.join(os.path.dirname(__file__), "support"))
from service import Service, timed, wait_until

COPIES = int(os.environ.get("COPIES", 3))
SIZE, FREE = 1 << 40, (1 << 53) - 1


def names(prefix, count):
    return [f"{prefix}{i}".ljust(128, "x") for i in range(count)]


shards, nodes = names("s", 25_000), names("n", COPIES + 1)
first, extra = nodes[0], nodes[-1]


with Service(nodes, GRACE_SECONDS="3600") as service:
    def register(shard):
        service.call("PUT", f"/shards/{shard}", {"size_bytes": SIZE, "copies": COPIES})

    def report(node, rack=None, copying=()):
        return service.check_in(node, rack or node, FREE, shards, copying)

    with ThreadPoolExecutor(16) as pool:
        timed("registering", lambda: list(pool.map(register, shards)))
    marking = {"size_bytes": SIZE, "copies": COPIES, "urgent": True}
    timed("marking the last", lambda: service.call("PUT", f"/shards/{max(shards)}", marking))
    queue = timed("the queue", lambda: service.call("GET", "/queue?limit=1000"))["items"]
    assert [shard["name"] for shard in queue[:2]] == [max(shards), min(shards)]
    for node in nodes[:-1]:
        timed("a first check-in", lambda: report(node))
    for node in nodes[:-1]:
        orders = timed("a later one", lambda: report(node, copying=[(s, FREE) for s in names("u", 1000)]))
        assert len(orders["cancel"]) == 1000

    assert len(timed("dropping every copy", lambda: report(extra))["drop"]) == len(shards)
    timed("changing racks", lambda: report(first, rack="elsewhere"))
    window = f"/nodes/{first}/maintenance"
    timed("opening a window", lambda: service.call("PUT", window, {"seconds": 3600}))
    timed("ending it", lambda: service.call("DELETE", window))
    timed("draining", lambda: service.call("PUT", f"/nodes/{first}/drain"))
    page = timed("a page", lambda: service.call("GET", "/shards?limit=1000"))
    assert page["items"] and page["next"]  # A page of large rows ends early.

    too_many = {"sequence": FREE, "rack": "r", "free_bytes": 0, "held": shards + ["more"]}
    assert service.send("POST", f"/nodes/{first}/check-in", too_many, first)[0] == 400

    service.kill()
    service.env["GRACE_SECONDS"] = "1"
    timed("restarting", service.start)
    is_lost = lambda: service.call("GET", f"/nodes/{first}")["health"] == "lost"
    timed("losing it", lambda: wait_until("it's lost", is_lost))
    timed("removing it", lambda: service.call("DELETE", f"/nodes/{first}"))
