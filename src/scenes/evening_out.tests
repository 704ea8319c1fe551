// Moves from full disks to emptier ones.
import server/scenarios { checkpoint }
import ../check_in as reports { Progress }
import ./steps {
  check_in, orders_for, placement, register, report_of, send, stop_for, wait_for_planner,
  wait_until, with_server,
}

with scenarios

test "a full disk is evened out" {
  with_server(() => {
    for shard in ["s", "t"] { _ = register(shard, 400, 1) }
    _ = check_in("a1", ["s", "t"])
    _ = send("b1", report_of("b1", [], free: 1800))
    wait_for_planner()
    expect placement("s") == "a1 spare, b1 fetching" and placement("t") == "a1 kept"
  })
}

// a1, which is full, checks in, and then b1 does. Returns what b1 is told to fetch.
fn moves_offered() -> List<Text> {
  _ = orders_for("a1", ["p", "q"], free: 0)
  orders_for("b1", []).fetch.map(it => it.shard)
}

test "a failed move is offered again after an hour, which a restart doesn't shorten" {
  with_server(() => {
    for shard in ["p", "q"] { _ = register(shard, 100, 1) }
    since = checkpoint().at
    for shard in ["p", "q"] {
      _ = moves_offered()
      wait_for_planner()
      expect moves_offered() == [shard]
      expect orders_for("b1", [], [Progress { shard, copied_bytes: 101 }]).cancel == [shard]
    }

    if each(false, true) { stop_for(0s) }
    for seconds in 10..=61 * 60 by 10 {
      wait_until(since, seconds)
      expect moves_offered() == [] or seconds > 60 * 60
    }

    expect moves_offered() == ["p"]
  })
}
