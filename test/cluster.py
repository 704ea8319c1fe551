#!/usr/bin/env python3
"""Takes a small cluster through its life on the built program: filling, a dead node, a crash of
the service, a drain and a new node."""
import os, sys

sys.dont_write_bytecode = True
sys.path.insert(0, os.path.join(os.path.dirname(__file__), "support"))
from service import Service, wait_until

SIZE, CAPACITY = 100, 2000
SHARDS = [f"s{i}" for i in range(12)]

# A node's rack is the first letter of its name.
disks = {"a1": set(SHARDS), "a2": set(), "b1": set(), "b2": set(), "c1": set()}

# A node that has just died still confirms its copies, since the service can't know yet.
just_died = {}


def holders(shard):
    return [node for node, held in disks.items() if shard in held]


def take_turns(service):
    for node, held in disks.items():
        orders = service.check_in(node, node[0], CAPACITY - SIZE * len(held), held)
        for shard in orders["drop"]:
            held.remove(shard)
            racks = {other[0] for other, disk in (disks | just_died).items() if shard in disk}
            assert len(racks) == 3, f"{shard} was needed"
        for fetch in orders["fetch"]:
            if fetch["shard"] in disks.get(fetch["source"], ()):
                held.add(fetch["shard"])


def settle(service, what, is_done=lambda: True):
    def step():
        take_turns(service)
        return is_done() and all(sorted(h[0] for h in holders(s)) == ["a", "b", "c"] for s in SHARDS)

    wait_until(what, step)


limits = {"MAX_FETCHES_PER_NODE": "4", "MAX_SENDS_PER_NODE": "4"}
with Service([*disks, "c2"], GRACE_SECONDS="3", **limits) as service:
    for shard in SHARDS:
        service.call("PUT", f"/shards/{shard}", {"size_bytes": SIZE, "copies": 3})
    settle(service, "each rack has a copy, and a1 has shared", lambda: len(disks["a1"]) <= 7)

    just_died["b1"] = disks.pop("b1")
    is_lost = lambda: service.call("GET", "/nodes/b1")["health"] == "lost"
    settle(service, "b1's copies are rebuilt", is_lost)
    just_died.clear()

    service.call("PUT", "/nodes/a1/drain")
    service.kill()
    service.start()
    settle(service, "a1 is empty", lambda: service.call("GET", "/nodes/a1")["drained"])
    assert not disks["a1"]

    disks["c2"] = set()
    settle(service, "c2 has its share", lambda: len(disks["c2"]) >= 5)
