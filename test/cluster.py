#!/usr/bin/env python3
"""Takes a small cluster through its life on the built program: filling, a dead node, a crash of
the service, a drain and a new node."""
import os, sys

sys.dont_write_bytecode = True
sys.path.insert(0, os.path.join(os.path.dirname(__file__), "support"))
from service import Service, wait_until

SIZE, CAPACITY = 100, 2000
SHARDS = [f"s{i}" for i in range(12)]

# A node's rack is the first letter of its name.
disks = {"a1": set(SHARDS), "a2": set(), "b1": set(), "b2": set(), "c1": set()}


def holders(shard):
    return [node for node, held in disks.items() if shard in held]


def take_turns(service):
    for node, held in disks.items():
        orders = service.check_in(node, node[0], CAPACITY - SIZE * len(held), held)
        for shard in orders["drop"]:
            held.remove(shard)
            assert len({holder[0] for holder in holders(shard)}) == 3, f"{shard} was needed"
        for fetch in orders["fetch"]:
            if fetch["shard"] in disks.get(fetch["source"], ()):
                held.add(fetch["shard"])


def settle(service, what, is_done=lambda: True):
    def step():
        take_turns(service)
        return is_done() and all(sorted(h[0] for h in holders(s)) == ["a", "b", "c"] for s in SHARDS)

    wait_until(what, step)


limits = {"MAX_FETCHES_PER_NODE": "4", "MAX_SENDS_PER_NODE": "4"}
with Service([*disks, "c2"], GRACE_SECONDS="3", **limits) as service:
    for shard in SHARDS:
        service.call("PUT", f"/shards/{shard}", {"size_bytes": SIZE, "copies": 3})
    settle(service, "each rack has a copy, and a1 has shared", lambda: len(disks["a1"]) <= 7)

    del disks["b1"]
    settle(service, "b1's copies are rebuilt")

    service.call("PUT", "/nodes/a1/drain")
    service.kill()
    service.start()
    settle(service, "a1 is empty", lambda: service.call("GET", "/nodes/a1")["drained"])
    assert not disks["a1"]

    disks["c2"] = set()
    settle(service, "c2 has its share", lambda: len(disks["c2"]) >= 5)
