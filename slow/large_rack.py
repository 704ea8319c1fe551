#!/usr/bin/env python3
"""Takes a rack of 40 nodes that holds 100,000 shards through planned work. Run it in an empty
folder, with the built program's path in PROGRAM and a free port in PORT."""
import os, sys
from concurrent.futures import ThreadPoolExecutor

sys.dont_write_bytecode = True
sys.path.insert(0, os.path.join(os.path.dirname(__file__), "..", "test", "support"))
from service import Service, timed, wait_until

SHARDS = [f"s{i:06}" for i in range(100_000)]
RACK_A, RACK_B = "/racks/a/maintenance", "/racks/b/maintenance"

# A node's rack is the first letter of its name. Every shard is on each of three racks.
disks = {f"{rack}{i}": SHARDS[i::40] for rack in "abc" for i in range(40)}


def take_turns(service, racks):
    nodes = [node for node in disks if node[0] in racks]
    return [service.check_in(node, node[0], 10**12, disks[node]) for node in nodes]


def are_idle(replies):
    return not any(orders["fetch"] or orders["drop"] for orders in replies)


def rack_a_is(service, health):
    assert are_idle(take_turns(service, "bc"))
    nodes = service.call("GET", "/nodes?limit=1000")["items"]
    return all(node["health"] == health for node in nodes if node["rack"] == "a")


with Service([*disks, "d0"], GRACE_SECONDS="3600") as service:
    def register(shard):
        service.call("PUT", f"/shards/{shard}", {"size_bytes": 100, "copies": 3})

    def open_window(path, seconds=3600):
        return service.call("PUT", path, {"seconds": seconds})

    with ThreadPoolExecutor(16) as pool:
        timed("registering", lambda: list(pool.map(register, SHARDS)))
    timed("first check-ins", lambda: take_turns(service, "abc"))
    assert are_idle(timed("later ones", lambda: take_turns(service, "abc")))

    assert timed("opening a window", lambda: open_window(RACK_A))["ready"]
    assert timed("reading it", lambda: service.call("GET", RACK_A))["ready"]

    second = timed("opening a second", lambda: open_window(RACK_B))
    assert not second["ready"] and second["blocking_shards"] == 100_000
    assert second["blocking"] == SHARDS[:100]
    assert service.call("GET", f"/shards/{SHARDS[0]}/why")["verdict"] == "nowhere_to_go"
    assert are_idle(timed("check-ins while every shard blocks", lambda: take_turns(service, "abc")))
    is_fetching = lambda: service.check_in("d0", "d", 200, [])["fetch"]
    timed("starting a replacement", lambda: wait_until("d0 fetches", is_fetching))
    timed("deleting a window", lambda: service.call("DELETE", RACK_B))
    assert not service.check_in("d0", "d", 0, [])["fetch"]

    service.kill()
    service.env["GRACE_SECONDS"] = "10"
    timed("restarting", service.start)
    timed("going away", lambda: wait_until("rack a is away", lambda: rack_a_is(service, "away")))
    assert service.call("GET", RACK_A)["ready"] and not service.call("GET", "/queue")["items"]
    assert are_idle(timed("coming back", lambda: take_turns(service, "abc")))

    open_window(RACK_A, seconds=1)
    obstacle = lambda: service.call("GET", f"/shards/{SHARDS[0]}/why")["nodes"][0]["obstacle"]
    timed("ending by the clock", lambda: wait_until("the window ends", lambda: obstacle() == "has_copy"))
    assert rack_a_is(service, "up")
