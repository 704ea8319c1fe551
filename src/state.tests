// Each test breaks a rule in `State.rules` on purpose, so that it's noticed if one is weakened.
import ./shard { Holder }
import ./units

const start = Moment.epoch()

// Each node has 100 bytes free, and its rack is the first letter of its name.
fn with_shard_on(holders: [Str], wanted: units.CopyCount) -> State {
  var state = State {}, shard = Shard(60, wanted)
  for name in ["a1", "b1", "c1"] {
    state.nodes.put(name, Node { rack: name[..1], free_bytes: 100, last_seen: start })
    state.heard_since_start.put(name, ())
  }

  for node in holders { shard.record(Holder { node, rack: node[..1] }, :held, start) }
  state.shards.put("s", shard)
  state
}

fn allows(before: State, now: Moment, change: fn(edit State)) -> Bool {
  var after = copy before, tx = saved_state.fake_tx("", now)
  change(edit after)
  saved_state.run_rules(before, after, edit tx)
  tx.broken_rule is none
}

test "a shard keeps its size" {
  before = with_shard_on([], 2)
  expect allows(before, start, state => state.shards.put("s", Shard(60, 3)))
  expect not allows(before, start, state => state.shards.put("s", Shard(61, 2)))
}

fn drop_from_c1(edit state: State) {
  _ = state.shards.update("s", shard => { _ = shard.decide_drop("c1", ["a1", "b1"]) })
}

test "a copy is dropped only when enough others are confirmed" {
  var before = with_shard_on(["a1", "b1", "c1"], 2)
  expect allows(before, start + 30s, drop_from_c1)
  expect not allows(before, start + 31s, drop_from_c1)
  expect not allows(before, start - 1ms, drop_from_c1)

  b1 = Node { rack: "b", last_seen: start }
  before.nodes.put("b1", each(Node { ..b1, rack: "a" }, Node { ..b1, is_lost: true }))
  expect not allows(before, start, drop_from_c1)
}

test "a check-in from before the service started confirms no drop" {
  var before = with_shard_on(["a1", "b1", "c1"], 2)
  before.heard_since_start.remove(each("a1", "b1"))
  expect not allows(before, start, drop_from_c1)
}

fn count_check_in(edit state: State, name: Str) {
  _ = state.nodes.update(name, node => { node.sequence += 1 })
}

test "a drop that's sent again has to be confirmed again" {
  var before = with_shard_on(["a1", "b1", "c1"], 2)
  drop_from_c1(edit before)
  expect allows(before, start + 30s, state => count_check_in(edit state, "c1"))
  expect not allows(before, start + 31s, state => count_check_in(edit state, "c1"))
  expect allows(before, start + 31s, state => count_check_in(edit state, "a1"))
}

test "a copy becomes complete only when its node checks in" {
  caller = each("a1", "b1")
  is_allowed = allows(with_shard_on(["a1"], 2), start, state => {
    count_check_in(edit state, caller)
    _ = state.shards.update("s", it => it.record(Holder { node: "b1", rack: "b" }, :held, start))
  })

  expect is_allowed == (caller == "b1")
}

fn fetch_to_b1(edit state: State) {
  _ = state.shards.update(
    "s",
    it => it.start_fetch(Holder { node: "b1", rack: "b" }, "a1", is_move: false, now: start),
  )
}

test "no more is promised to a node than it has room for" {
  var before = with_shard_on(["a1"], 2)
  free = each(59, 60)
  before.nodes.put("b1", Node { rack: "b", free_bytes: free, last_seen: start })
  expect allows(before, start, fetch_to_b1) == (free == 60)
}

test "a copy can't be given another rack or draining mark than its node's" {
  a1 = Holder { node: "a1", rack: "a" }
  holder = each(a1, Holder { ..a1, rack: "b" }, Holder { ..a1, is_draining: true })
  is_allowed = allows(with_shard_on(["a1"], 2), start, state => {
    _ = state.shards.update("s", it => it.record(holder, :held, start))
  })

  expect is_allowed == (holder == a1)
}

test "a node can't move, drain or go without its copies" {
  before = with_shard_on(["a1", "b1"], 1)  // a1's is kept, b1's is spare, and c1 has none.
  name = each("a1", "b1", "c1")
  is_allowed = allows(before, start, state => match each(0..3) {
    0 => _ = state.nodes.update(name, node => { node.rack = "z" })
    1 => _ = state.nodes.update(name, node => { node.is_draining = true })
    else => {
      state.nodes.remove(name)
      state.removed.put(name, 0)
    }
  })

  expect is_allowed == (name == "c1")
}

test "a node's sequence is never lowered or forgotten" {
  var before = with_shard_on([], 1)
  count_check_in(edit before, "a1")
  before.removed.put("z1", 1)
  expect not allows(before, start, state => match each(0..4) {
    0 => _ = state.nodes.update("a1", node => { node.sequence = 0 })
    1 => state.nodes.remove("a1")
    2 => state.removed.remove("z1")
    else => state.nodes.put("z1", Node { rack: "z", sequence: 0, last_seen: start })
  })
}

test "a window, its nodes and their copies go into maintenance together" {
  name = each("a1", "c1")  // Only a1 has a copy.
  (has_window, is_node_marked) = (each(false, true), each(false, true))
  is_allowed = allows(with_shard_on(["a1"], 1), start, state => {
    if has_window { state.rack_windows.put(name[..1], start + 1h) }
    _ = state.nodes.update(name, node => { node.in_maintenance = is_node_marked })
  })

  expect is_allowed == (has_window == is_node_marked and not (has_window and name == "a1"))
}

test "no drop takes a copy that the floor needs" {
  var before = with_shard_on(["a1", "b1", "c1"], 2)
  drop_from_c1(edit before)
  marked: List<Text> = each(["a1"], ["a1", "b1"], ["a1", "b1", "c1"])
  _ = before.shards.update("s", shard => shard.set_maintenance_mark(marked, true))
  expect allows(before, start, state => count_check_in(edit state, "c1")) == (marked.size != 2)
}

test "a canceled fetch may go on without room only if it has nothing left to copy" {
  var before = with_shard_on(["a1"], 2)
  fetch_to_b1(edit before)
  before.nodes.put("b1", Node { rack: "b", free_bytes: 0, last_seen: start })
  var other = Shard(60, 2)
  other.record(Holder { node: "a1", rack: "a" }, :held, start)
  other.start_fetch(Holder { node: "b1", rack: "b" }, "a1", is_move: false, now: start)
  before.shards.put("other", other)
  _ = before.shards.update("s", it => it.forget("a1"))

  has_every_byte = each(false, true)
  is_allowed = allows(before, start, state => if has_every_byte {
    _ = state.shards.update(
      "s",
      it => it.record(Holder { node: "b1", rack: "b" }, :copying(60), start),
    )
    expect state.shards.get("s")?.planned_count() == 1
  } else {
    state.shards.put("s", other)
    count_check_in(edit state, "a1")
  })

  expect is_allowed == has_every_byte
}
