import random
import ./fixtures { hear, register, start }

// Racks a and b have twelve nodes each, and each node has up to 300 shards.
fn two_racks(edit rng: random.Rng) -> State {
  var state = State {}
  for at in 0..12 {
    names = List.filled_by(rng.below(300), i => "s{at}-{i}")
    held = names.map(name => name[..])
    register(edit state, held, 100, 2)
    for rack in ["a", "b"] { hear(edit state, "{rack}{at}", held) }
  }

  state
}

// Check-ins wait for a change, and the store gives up on one that takes too long.
fn change(edit state: State, edit_state: fn(edit State)) {
  before = copy state
  edit_state(edit state)
  var edited = 0
  _ = state.shards.all_changes(before.shards, (_, _, _) => {
    edited += 1
    true
  })

  expect edited <= 1000
}

test "no change to windows edits over 1,000 shards, however many open or end together" {
  set_time_limit(120s)
  var rng = random.new(each(1, 2, 3)), state = two_racks(edit rng), now = start
  for _ in 0..4 {
    for _ in 0..rng.below(20) {
      rack = if rng.below(2) == 0 { "a" } else { "b" }
      scope: Scope = if rng.below(5) == 0 { :rack(rack) } else { :node("{rack}{rng.below(12)}") }
      end = if rng.below(4) == 0 { none } else { some(now + 1h) }
      change(edit state, it => set_window(edit it, scope, end))
      if rng.below(2) == 0 { change(edit state, it => catch_up_some(edit it)) }
    }

    now += 1h
    change(edit state, it => close_ended(edit it, now))
    for _ in 0..24 { change(edit state, it => catch_up_some(edit it)) }
    expect lagging_nodes(state) == []
    expect state.shards.all()
      .values()
      .all(shard => shard.replicas.all((_, it) => not it.in_maintenance))
  }
}
