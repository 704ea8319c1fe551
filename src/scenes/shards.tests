// Registering, listing, explaining and forgetting shards.
import server/scenarios { kill, start }
import ./site { Site }
import ./steps { check_in, listed, operator, placement, register, wait_for_planner, with_server }

with scenarios

test "a shard outlasts a crash, and only its number of copies can change" {
  with_server(() => {
    expect register("s", 100, 3).status() == 201
    kill()
    start([])
    changed = register("s", 100, 2)
    expect changed.status() == 200 and changed.int_at("copies") == 2
    expect register("s", 101, 2).text_at("error") == "size_is_fixed"
  })
}

test "sizes and counts that are out of range are refused" {
  with_server(() => {
    for (size, copies) in [(0, 3), (-1, 3), ((1 << 40) + 1, 3), (1, 0), (1, 17)] {
      expect register("s", size, copies).status() == 400
    }

    expect register("s", 1 << 40, 16).status() == 201
  })
}

test "a shard that's forgotten stays on its nodes' disks" {
  with_server(() => {
    _ = register("s", 100, 2)
    _ = check_in("a1", ["s"])
    _ = check_in("b1", [])
    wait_for_planner()
    expect operator().delete("/shards/s").text_at("error") == "shard_in_transfer"

    _ = check_in("b1", ["s"])
    expect operator().delete("/shards/s").status() == 204
    expect check_in("a1", ["s"]).body == `{"fetch":[],"cancel":[],"drop":[],"unknown":["s"]}`
  })
}

// README.md gives this way around a known limit.
test "a shard that's registered too small can be corrected once it wants no more copies" {
  with_server(() => {
    _ = register("s", 100, 3)
    var site = Site(["a1 s", "b1", "c1"])
    site.set_pace("s", :stuck_at(101))
    site.run_until_fetches(4)
    expect operator().delete("/shards/s").text_at("error") == "shard_in_transfer"

    _ = register("s", 100, 1)
    site.run_for(20)
    expect operator().delete("/shards/s").status() == 204 and register("s", 200, 3).status() == 201
    site.set_pace("s", :at_once)
    site.run_for(60)
    expect placement("s") == "a1 kept, b1 kept, c1 kept"
  })
}

test "nodes and shards are listed in pages, and the queue has the most endangered first" {
  with_server(() => {
    for shard in ["pair", "single", "unseen"] { _ = register(shard, 100, 3) }
    _ = register("whole", 100, 1)
    _ = check_in("a1", ["pair", "single", "whole"])
    _ = check_in("b1", ["pair", "whole"])
    expect listed("/queue") == ["unseen", "single", "pair"]
    expect listed("/shards") == ["pair", "single", "unseen", "whole"]
    expect listed("/nodes") == ["a1", "b1"]
    expect listed("/nodes/b1/pending") == ["whole"]
  })
}

test "an operator can ask why a shard has nowhere to go" {
  with_server(() => {
    _ = register("s", 1001, 2)
    _ = check_in("a1", ["s"])
    _ = check_in("b1", [])
    why = operator().get("/shards/s/why")
    expect why.text_at("verdict") == "nowhere_to_go"
    expect why.json_at("nodes.1")
      == `{"node":"b1","rack":"b","room_bytes":1000,"obstacle":"no_room","failed_transfers":0}`
    expect operator().get("/shards/other/why").status() == 404
  })
}
