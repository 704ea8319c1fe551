import random
import ./fixtures { announce, hear, register, start, try_transfer }
import ./readiness
import ./silence

// Racks a and b have twelve nodes each, and each node has up to 300 shards.
fn two_racks(edit rng: random.Rng) -> State {
  var state = State {}
  for at in 0..12 {
    names = List.filled_by(rng.below(300), i => "s{at}-{i}")
    held = names.map(name => name[..])
    register(edit state, held, 100, 2)
    for rack in ["a", "b"] { hear(edit state, "{rack}{at}", held) }
  }

  state
}

// Check-ins wait for a change, and the store gives up on one that takes too long.
fn change(edit state: State, edit_state: fn(edit State)) {
  before = copy state
  edit_state(edit state)
  var edited = 0
  _ = state.shards.all_changes(before.shards, (_, _, _) => {
    edited += 1
    true
  })

  expect edited <= 1000
}

test "no change to windows edits over 1,000 shards, however many open or end together" {
  set_time_limit(120s)
  var rng = random.new(each(1, 2, 3)), state = two_racks(edit rng), now = start
  for _ in 0..4 {
    for _ in 0..rng.below(20) {
      rack = if rng.below(2) == 0 { "a" } else { "b" }
      scope: Scope = if rng.below(5) == 0 { :rack(rack) } else { :node("{rack}{rng.below(12)}") }
      end = if rng.below(4) == 0 { none } else { some(now + 1h) }
      change(edit state, it => set_window(edit it, scope, end))
      if rng.below(2) == 0 { change(edit state, it => catch_up_next(edit it)) }
    }

    now += 1h
    change(edit state, it => close_ended(edit it, now))
    for _ in 0..24 { change(edit state, it => catch_up_next(edit it)) }
    expect lagging_nodes(state) == []
    expect state.shards.all()
      .values()
      .all(shard => shard.replicas.all((_, it) => not it.has_maintenance_mark))
  }
}

// "s" wants two copies, and is on a1 and b1. c1 is empty.
fn pair() -> State {
  var state = State {}
  register(edit state, ["s"], 100, 2)
  for node in ["a1", "b1"] { hear(edit state, node, ["s"]) }
  hear(edit state, "c1")
  state
}

fn is_ready(state: State, node: Str) -> Bool { readiness.of(state, [node], start).is_ready }

test "a lagging node isn't ready or lost, and no other window counts on its copies" {
  var state = pair()
  set_window(edit state, :node("a1"), start + 1h, most: 0)
  hear(edit state, "a1", ["s"])
  expect not is_ready(state, "a1") and not silence.give_up_on(edit state, "a1", 2)
  catch_up_next(edit state)
  expect is_ready(state, "a1")

  set_window(edit state, :node("b1"), start + 1h, most: 0)
  expect not is_ready(state, "a1")
}

test "a lagging node's fetches are canceled" {
  var state = pair()
  hear(edit state, "b1")
  expect try_transfer(edit state, "s", "a1", "c1")
  set_window(edit state, :node("c1"), start + 1h, most: 0)
  expect hear(edit state, "c1").cancel == ["s"]
}

test "a spare copy isn't dropped on the word of a node that's yet to have its copies marked" {
  var state = pair()
  for node in ["a1", "b1"] { set_window(edit state, :node(node), start + 1h, most: 0) }
  expect hear(edit state, "c1", ["s"]).drop == []
  catch_up_next(edit state)
  expect hear(edit state, "c1", ["s"]).drop == [] and is_ready(state, "a1")
}

test "a copy isn't replaced for the sake of a window that has just ended" {
  var state = pair()
  announce(edit state, ["a1"])
  set_window(edit state, :node("a1"), none, most: 0)
  announce(edit state, ["b1"])
  expect not try_transfer(edit state, "s", "b1", "c1")
}
