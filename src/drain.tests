import ./fixtures { hear, register }
import ./silence

fn a1_is_drained(state: State) -> Bool {
  is_drained(state, "a1", state.nodes.get("a1") else panic("it has checked in"))
}

test "a node that lists a shard as both held and being copied isn't drained" {
  var state = State {}
  if each(true, false) { register(edit state, ["s"], 100, 1) }
  hear(edit state, "a1")
  _ = set_draining(edit state, "a1", true)
  hear(edit state, "a1", ["s"], copying: [("s", 100)])
  expect not a1_is_drained(state)
}

test "a node isn't drained by being lost before it has accepted a drop" {
  var state = State {}
  register(edit state, ["s"], 100, 1)
  hear(edit state, "a1", ["s"])
  _ = set_draining(edit state, "a1", true)
  hear(edit state, "b1", ["s"])
  expect hear(edit state, "a1", ["s"]).drop == ["s"]  // This reply never arrives.

  hear(edit state, "b1", [])
  expect silence.give_up_on(edit state, "a1", 2)
  expect not a1_is_drained(state)
}
