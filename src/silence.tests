import ./fixtures { announce, hear, register, start, try_transfer }
import ./maintenance

// Looks every second for that long, and returns the nodes that are overdue at the end.
fn Watch.keep(
  edit self,
  state: State,
  time: Duration,
  received: Map<Text, Int> = Map(),
) -> List<Text> {
  end = @looked_at + time
  while @looked_at + 1s < end { _ = @overdue(state, received, @looked_at + 1s, 1m) }
  @overdue(state, received, end, 1m).map(silence => silence.node)
}

test "a node is overdue after the whole grace period, and each report starts that again" {
  var state = State {}, watch = Watch { looked_at: Clock.monotonic() }
  for node in ["a1", "b1"] { hear(edit state, node) }
  expect watch.keep(state, 0s) == [] and watch.keep(state, 59.999s) == []
  hear(edit state, "b1")
  expect watch.keep(state, 1ms) == ["a1"]
}

test "time that the service spent paused doesn't count" {
  var state = State {}, watch = Watch { looked_at: Clock.monotonic() }
  hear(edit state, "a1")
  _ = watch.keep(state, 0s)
  expect watch.overdue(state, Map(), watch.looked_at + 1h, 1m) == []
}

test "a node that checks in at the last moment isn't lost" {
  var state = State {}
  for _ in 0..2 { hear(edit state, "a1") }
  expect not give_up_on(edit state, "a1", 1)
  expect state.nodes.get("a1")?.is_lost == false
}

test "a lost target frees its transfer, and a lost source has it canceled" {
  var state = State {}
  register(edit state, ["s"], 100, 2)
  hear(edit state, "a1", ["s"])
  hear(edit state, "b1")
  expect try_transfer(edit state, "s", "a1", "b1")

  if each(true, false) {
    expect give_up_on(edit state, "b1", 1) and state.transfer_count() == 0
  } else {
    expect give_up_on(edit state, "a1", 1)
  }

  expect hear(edit state, "b1", copying: [("s", 10)]).cancel == ["s"]
}

test "giving up on a node twice doesn't forget what it held" {
  var state = State {}
  register(edit state, ["s"], 100, 1)
  hear(edit state, "a1", ["s"])
  expect give_up_on(edit state, "a1", 1)
  _ = give_up_on(edit state, "a1", 1)
  expect state.shard_count("a1") == 1
}

test "a short pause of the service doesn't count either" {
  var state = State {}, watch = Watch { looked_at: Clock.monotonic() }
  hear(edit state, "a1")
  _ = watch.keep(state, 0s)
  expect watch.overdue(state, Map(), watch.looked_at + 25s, 20s) == []
}

test "a report that couldn't be saved starts the grace period again, and a stale one doesn't" {
  var state = State {}, watch = Watch { looked_at: Clock.monotonic() }
  for node in ["a1", "a1", "b1", "b1"] { hear(edit state, node) }
  _ = watch.keep(state, 0s)
  _ = watch.keep(state, 30s)
  expect watch.keep(state, 30s, Map.of_pairs([("a1", 3), ("b1", 1)])) == ["b1"]
}

test "an away target frees its transfer, and an away source has it canceled" {
  var state = State {}
  register(edit state, ["s"], 100, 2)
  hear(edit state, "a1", ["s"])
  hear(edit state, "b1")
  expect try_transfer(edit state, "s", "a1", "b1")

  node = each("a1", "b1")
  announce(edit state, [node])
  expect not give_up_on(edit state, node, 1) and mark_away(edit state, node, 1)
  expect state.nodes.get(node)?.health(start) is some(:away)  // The grace period may be under 30 s.
  expect (state.transfer_count() == 0) == (node == "b1") and state.planned_bytes("a1") == 100
  expect hear(edit state, "b1", copying: [("s", 10)]).cancel == ["s"]
  expect state.shards.get("s")?.failures_on(node) == 0
}

test "even a window that falls between two looks earns a whole grace period" {
  var state = State {}, watch = Watch { looked_at: Clock.monotonic() }
  hear(edit state, "a1")
  _ = watch.keep(state, 61s)
  [found_before] = watch.overdue(state, Map(), watch.looked_at, 1m) else panic("a1 is overdue")
  announce(edit state, ["a1"])
  maintenance.set_window(edit state, :node("a1"), none)
  expect act_on(edit state, found_before) is none
  expect watch.keep(state, 0s) == [] and watch.keep(state, 59.999s) == []
  expect watch.keep(state, 1ms) == ["a1"]
}
