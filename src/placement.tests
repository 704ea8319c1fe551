import ./fixtures { hear, register, start, try_transfer }

// a1 holds three shards of 100 bytes, which want two copies each. The other nodes are empty.
fn cluster() -> State {
  var state = State {}
  register(edit state, ["s", "t", "u"], 100, 2)
  hear(edit state, "a1", ["s", "t", "u"])
  for node in ["a2", "b1", "b2", "c1"] { hear(edit state, node) }
  state
}

const roomy = Limits { fetches_per_node: 9, sends_per_node: 9, transfers: 9 }

fn starts(edit state: State, shard: Str, target: Str, limits: Limits = roomy) -> Bool {
  try_transfer(edit state, shard, "a1", target, limits: limits)
}

test "a copy goes only to a rack that the plan lacks, and only if one is wanted" {
  var state = cluster()
  expect not starts(edit state, "s", "a1") and not starts(edit state, "s", "a2")
  expect starts(edit state, "s", "b1")
  expect not starts(edit state, "s", "b2") and not starts(edit state, "s", "c1")
}

test "promised space counts to the byte" {
  var state = cluster()
  free = each(199, 200)
  hear(edit state, "b1", free: free)
  expect starts(edit state, "s", "b1")
  expect starts(edit state, "t", "b1") == (free == 200)
}

test "each transfer limit is kept" {
  limits = each(
    Limits { ..roomy, fetches_per_node: 2 },
    Limits { ..roomy, sends_per_node: 2 },
    Limits { ..roomy, transfers: 2 },
  )

  var state = cluster()
  expect starts(edit state, "s", "b1", limits) and starts(edit state, "t", "b1", limits)
  expect not starts(edit state, "u", "b1", limits)
}

test "a silent node is neither a source nor a target" {
  var state = cluster()
  later = start + 31s
  if each(true, false) {
    hear(edit state, "b1", now: later)
  } else {
    hear(edit state, "a1", ["s"], now: later)
  }

  expect not try_transfer(edit state, "s", "a1", "b1", limits: roomy, now: later)
}

test "a proposal that names something that's gone is refused" {
  var state = cluster()
  expect not starts(edit state, "gone", "b1") and not starts(edit state, "s", "gone")
  hear(edit state, "a1", [])
  expect not starts(edit state, "s", "b1")
}
