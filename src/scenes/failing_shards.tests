// Shards whose transfers keep failing.
import server/scenarios
import ../check_in as reports { Progress }
import ./site { Site }
import ./steps {
  check_in, drain, orders_for, register, restart_with, wait_for_planner, with_server,
}

with scenarios

test "a failing shard is tried again at once if nothing else needs the slot" {
  with_server(() => {
    _ = register("bad", 100, 2)
    _ = check_in("a1", ["bad"])
    _ = check_in("b1", [])
    for _ in 0..4 {
      wait_for_planner()
      expect orders_for("b1", []).fetch.size == 1
      expect orders_for("b1", [], [Progress { shard: "bad", copied_bytes: 101 }]).cancel == ["bad"]
      _ = check_in("b1", [])
    }
  })
}

// a1 has one sending slot and is draining. It holds "good", and these shards, whose fetches get
// stuck.
fn dying_disk(unreadable: [Str], stuck_at: Int) -> Site {
  restart_with("MAX_SENDS_PER_NODE=1")
  for shard in unreadable { _ = register(shard, 100, 3) }
  _ = register("good", 100, 1)
  var site = Site(["a1 {unreadable.join(" ")} good"])
  for shard in unreadable { site.set_pace(shard, :stuck_at(stuck_at)) }
  drain("a1")
  for node in ["b1", "c1", "d1"] { site.switch_on(node) }
  site
}

test "after three failures a shard gives way to its node's drain, and is then tried again" {
  with_server(() => {
    var site = dying_disk(["bad"], stuck_at: 101)
    site.run_until_fetches(5)
    expect site.fetched() == ["bad", "bad", "bad", "good", "bad"]
    expect site.held_by("a1") == ["bad"]
  })
}

test "two shards that stall don't keep their node's slot between them" {
  with_server(() => {
    var site = dying_disk(["bad1", "bad2"], stuck_at: 0)
    site.run_until_fetches(7)
    expect site.fetched() == ["bad1", "bad1", "bad1", "bad2", "bad2", "bad2", "good"]
  })
}
