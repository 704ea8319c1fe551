import ./drain
import ./fixtures { announce, hear, register, start, try_transfer }
import ./silence

fn a1_is_ready(state: State, now: Moment = start) -> Bool { of(state, ["a1"], now).is_ready }

test "the floor is two racks for a shard that wants three or more copies, and otherwise one" {
  var state = State {}
  wanted = each(2, 3, 16)
  register(edit state, ["s"], 100, wanted)
  hear(edit state, "a1", ["s", "unregistered"])
  announce(edit state, ["a1"])
  expect of(state, ["a1"], start) == Readiness { is_ready: false, blocking: ["s"] }
  for node in ["b1", "b2"] { hear(edit state, node, ["s"]) }
  expect a1_is_ready(state) == (wanted < 3)
  hear(edit state, "c1", ["s"])
  expect a1_is_ready(state)
}

test "a draining node's copy meets the floor, but not if it's silent or in maintenance" {
  var state = State {}
  register(edit state, ["s"], 100, 2)
  for node in ["a1", "b1"] { hear(edit state, node, ["s"]) }
  announce(edit state, ["a1"])
  _ = drain.set_draining(edit state, "b1", true)
  expect a1_is_ready(state, start + 30s) and not a1_is_ready(state, start + 31s)
  announce(edit state, ["b1"])
  expect not a1_is_ready(state)
}

test "a copy that's being dropped doesn't meet the floor, and may still be the last one" {
  var state = State {}
  register(edit state, ["s"], 100, 1)
  hear(edit state, "a1", ["s"])
  expect hear(edit state, "b1", ["s"]).drop == ["s"]
  if each(true, false) {
    announce(edit state, ["a1"])
    expect not a1_is_ready(state)
  } else {
    announce(edit state, ["b1"])
    hear(edit state, "a1", [])
    expect of(state, ["b1"], start).blocking == ["s"]
  }
}

test "nothing blocks a lost node" {
  var state = State {}
  register(edit state, ["s"], 100, 1)
  hear(edit state, "a1", ["s"])
  _ = silence.give_up_on(edit state, "a1", 1)
  announce(edit state, ["a1"])
  expect a1_is_ready(state)
}

test "a window isn't ready until its node's sends have finished" {
  var state = State {}
  register(edit state, ["s"], 100, 4)
  for node in ["a1", "b1", "c1"] { hear(edit state, node, ["s"]) }
  hear(edit state, "d1")
  expect try_transfer(edit state, "s", "a1", "d1")
  announce(edit state, ["a1"])
  expect of(state, ["a1"], start) == Readiness { is_ready: false, blocking: [] }
  hear(edit state, "d1", ["s"])
  expect a1_is_ready(state)
}
