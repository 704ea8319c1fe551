import ./drain
import ./fixtures { announce, hear, register, start, try_transfer }
import ./silence
import ./units { max_shards_per_node }

fn why(state: State, limits: Limits = Limits {}, now: Moment = start) -> Explanation {
  explain(state, state.shards.get("s") else panic("the test registers it"), limits, now)
}

test "each node's obstacle is named" {
  var state = State {}
  register(edit state, ["s"], 100, 2)
  hear(edit state, "a1", ["s"])
  for node in ["a2", "b1", "b2", "b5", "b6"] { hear(edit state, node) }
  hear(edit state, "b3", free: 99)
  hear(edit state, "b4", now: start - 1m)
  _ = silence.give_up_on(edit state, "b1", 1)
  _ = drain.set_draining(edit state, "b2", true)
  _ = state.nodes.update("b5", node => { node.unknown_shards = max_shards_per_node })
  announce(edit state, ["b1", "b2", "b6"])

  explanation = why(state)
  expect explanation.verdict == :nowhere_to_go and explanation.copies_to_place == 1
  expect explanation.nodes.map(it => "{it.node} {it.obstacle?.name else "none"}") == [
    "a1 has_copy",
    "a2 rack_taken",
    "b1 lost",
    "b2 draining",
    "b3 no_room",
    "b4 silent",
    "b5 too_many_shards",
    "b6 maintenance",
  ]
}

test "the verdict follows a shard from its registration until it's placed" {
  var state = State {}
  register(edit state, ["s"], 100, 2)
  expect why(state).verdict == :no_source
  hear(edit state, "a1", ["s"], now: start - 1m)
  expect why(state).verdict == :nowhere_to_go
  hear(edit state, "b1")
  expect why(state).verdict == :sources_silent
  hear(edit state, "a1", ["s"])
  expect why(state).verdict == :queued

  expect try_transfer(edit state, "s", "a1", "b1")
  expect why(state).verdict == :copying
  hear(edit state, "b1", ["s"])
  expect why(state).verdict == :placed and why(state, now: start + 1m).verdict == :holder_silent
}

test "the limit that holds a shard up is named" {
  var state = State {}
  register(edit state, ["s", "t"], 100, 2)
  hear(edit state, "a1", ["s", "t"])
  hear(edit state, "b1")
  expect try_transfer(edit state, "t", "a1", "b1")
  expect why(state, Limits { sends_per_node: 1 }).verdict == :sources_busy
  expect why(state, Limits { fetches_per_node: 1 }).verdict == :targets_busy
  expect why(state, Limits { transfers: 1 }).verdict == :cluster_busy
  expect why(state).nodes[1].room_bytes == 900
}

test "failed transfers are counted at both ends" {
  var state = State {}
  register(edit state, ["s"], 100, 2)
  hear(edit state, "a1", ["s"])
  for node in ["b1", "c1"] { hear(edit state, node) }
  expect try_transfer(edit state, "s", "a1", "b1")
  hear(edit state, "b1", now: start + 6m)
  expect why(state).nodes.map(it => it.failed_transfers) == [1, 1, 0]
}

test "the rack of a copy in maintenance is open just when that copy has to be replaced" {
  var state = State {}
  register(edit state, ["s"], 100, 2)
  hear(edit state, "a1", ["s"])
  hear(edit state, "a2")
  announce(edit state, ["a1"])
  expect why(state).verdict == :queued and why(state).nodes[1].obstacle is none

  hear(edit state, "b1")
  expect why(state).nodes[1].obstacle is some(:rack_taken)

  hear(edit state, "b1", ["s"])
  expect why(state).verdict == :placed and why(state).nodes[1].obstacle is some(:rack_taken)

  announce(edit state, ["b1"])
  expect why(state).copies_to_place == 1 and why(state).nodes[1].obstacle is none
}

test "that rack opens once the only ordinary target has failed three times" {
  var state = State {}
  register(edit state, ["s"], 100, 3)
  for node in ["a1", "b1"] { hear(edit state, node, ["s"]) }
  for node in ["a2", "c1"] { hear(edit state, node) }
  announce(edit state, ["a1"])
  for failures in 1..=3 {
    expect try_transfer(edit state, "s", "b1", "c1")
    for has_stopped in [false, true] {
      if has_stopped {
        hear(edit state, "c1")
      } else {
        hear(edit state, "c1", copying: [("s", 101)])
      }

      expect why(state).nodes[1].obstacle == if failures < 3 { some(:rack_taken) } else { none }
    }
  }
}
