#!/usr/bin/env python3
"""Registers shards until the service has no memory for more. It still has to rebuild a lost copy."""
import itertools, os, sys
from concurrent.futures import ThreadPoolExecutor

sys.dont_write_bytecode = True
sys.path.insert(0, os.path.join(os.path.dirname(__file__), "support"))
from service import Service, wait_until

SHARD = {"size_bytes": 100, "copies": 2}
disks = {"a1": ["s"], "b1": ["s"], "c1": []}

with Service(disks, STET_MEMORY="40M", GRACE_SECONDS="3") as service:
    def register(number):
        return service.send("PUT", f"/shards/{number:0128}", SHARD)[0]

    def take_turns():
        return {node: service.check_in(node, node[0], 1000, held) for node, held in disks.items()}

    service.call("PUT", "/shards/s", SHARD)
    with ThreadPoolExecutor(16) as pool:
        for first in itertools.count(0, 500):
            assert first < 200_000, "memory never filled"
            take_turns()
            statuses = set(pool.map(register, range(first, first + 500)))
            if statuses != {201}:
                break
    assert statuses - {201} == {507}, statuses

    del disks["b1"]
    wait_until("b1's copy is being rebuilt", lambda: take_turns()["c1"]["fetch"], seconds=20)
    service.call("PUT", "/shards/s", SHARD | {"copies": 3})
