import random
import ./fixtures { announce, hear, mark_urgent, register, start, try_transfer }
import ./maintenance
import ./placement { Limits }
import ./referee
import ./removal
import ./silence
import ./units

// b1 is to fetch two shards of 100 bytes from a1. "rare" has no other copy, and "common" has one.
fn two_fetches() -> State {
  var state = State {}
  register(edit state, ["common", "rare"], 100, 3)
  hear(edit state, "a1", ["common", "rare"])
  hear(edit state, "b1")
  hear(edit state, "c1", ["common"])
  for shard in ["common", "rare"] { expect try_transfer(edit state, shard, "a1", "b1") }

  state
}

fn Orders.fetched(self) -> List<Text> { @fetch.map(fetch => fetch.shard) }

test "a fetch is repeated until it's done, and only the rest of it stays promised" {
  var state = two_fetches()
  expect hear(edit state, "b1").fetched() == ["rare", "common"]
  expect state.promised_bytes("b1") == 200

  orders = hear(edit state, "b1", ["rare"], free: 870, copying: [("common", 30)])
  expect orders.fetch
    == [Fetch { shard: "common", source: "a1", size_bytes: 100, remaining_bytes: 70 }]
  expect state.promised_bytes("b1") == 70

  _ = hear(edit state, "b1", ["rare"], free: 900)  // It has lost what it had copied.
  expect state.promised_bytes("b1") == 100

  expect hear(edit state, "b1", ["common", "rare"], free: 800) == Orders {}
  expect state.promised_bytes("b1") == 0 and state.transfer_count() == 0
}

test "when a disk fills, the less endangered fetch is canceled" {
  var state = two_fetches()
  expect hear(edit state, "b1", free: 200).cancel == []
  orders = hear(edit state, "b1", free: 199)
  expect orders.fetched() == ["rare"] and orders.cancel == ["common"]
}

test "a canceled fetch keeps its space and its slot until its node has stopped" {
  var state = two_fetches()
  hear(edit state, "a1", ["common"])
  expect hear(edit state, "b1", copying: [("rare", 10)]).cancel == ["rare"]
  expect state.promised_bytes("b1") == 190 and state.send_count("a1") == 2
  hear(edit state, "b1")
  expect state.promised_bytes("b1") == 100 and state.send_count("a1") == 1
}

test "copying that nobody asked for is canceled" {
  var state = two_fetches()
  orders = hear(edit state, "d1", copying: [("rare", 1), ("stray", 1)])
  expect orders == Orders { cancel: ["rare", "stray"] }
}

test "a shard that's both held and being copied isn't complete" {
  var state = two_fetches()
  hear(edit state, "b1", ["rare"], copying: [("rare", 99)])
  expect state.shards.get("rare")?.sources() == some(["a1"])
}

test "a spare copy that's waiting for its replacement is still missed when it goes" {
  var state = State {}
  register(edit state, ["s"], 100, 2)
  for node in ["a1", "a2", "a2"] { hear(edit state, node, ["s"]) }
  expect state.shard_count("a2") == 1
  hear(edit state, "a2")
  expect state.shard_count("a2") == 0
}

test "when a disk fills, a repair keeps its room ahead of a drain or a move" {
  var state = State {}
  register(edit state, ["leaving"], 100, 1)
  register(edit state, ["short"], 100, 3)
  hear(edit state, "a1", ["leaving"])
  hear(edit state, "b1")
  for node in ["c1", "d1"] { hear(edit state, node, ["short"]) }
  is_move = each(true, false)
  if not is_move { _ = drain.set_draining(edit state, "a1", true) }
  expect try_transfer(edit state, "leaving", "a1", "b1", is_move)
  expect try_transfer(edit state, "short", "c1", "b1")

  orders = hear(edit state, "b1", free: 100)
  expect orders.fetched() == ["short"] and orders.cancel == ["leaving"]
}

test "when a disk fills, copies on one rack count as one" {
  var state = State {}
  register(edit state, ["one-rack", "two-racks"], 100, 3)
  for node in ["a1", "a2", "a3"] { hear(edit state, node, ["one-rack"]) }
  for node in ["c1", "d1"] { hear(edit state, node, ["two-racks"]) }
  hear(edit state, "b1")
  for (shard, source) in [("one-rack", "a1"), ("two-racks", "c1")] {
    expect try_transfer(edit state, shard, source, "b1")
  }

  expect hear(edit state, "b1", free: 100).fetched() == ["one-rack"]
}

test "whatever a filling disk is fetching, the fetches that matter most keep their room" (
  seed: u32,
) {
  var rng = random.new(seed), state = State {}
  shards = ["s", "t", "u", "v", "w"]
  for shard in shards {
    register(edit state, [shard], 1 + rng.below(100), 1 + rng.below(4))
  }

  holders = ["a1", "a2", "a3", "b1", "c1"]
  for node in holders {
    hear(edit state, node, shards.filter(_ => rng.below(2) == 0))
  }

  _ = drain.set_draining(edit state, holders[rng.below(5)], true)
  hear(edit state, "z1")

  // Each shard gets the first of these that's allowed, which may be a repair, a drain or a move.
  limits = Limits { fetches_per_node: 9, sends_per_node: 9 }
  for shard in shards {
    for source in holders {
      for is_move in [false, true] {
        _ = try_transfer(edit state, shard, source, "z1", is_move, limits: limits)
      }
    }
  }

  if each(false, true) {
    mark_urgent(edit state, shards.filter(_ => rng.below(2) == 0))
  }

  before = copy state
  free = rng.below(200)
  referee.judge_shortage(before, "z1", free, hear(edit state, "z1", free: free).fetched())
}

test "a node with room for one more shard under the limit keeps the more endangered fetch" {
  var state = two_fetches()
  others = List.filled_by(units.max_shards_per_node - 1, i => "written-by-the-team-{i}")
  orders = hear(edit state, "b1", others.map(name => name[..]))
  expect orders.fetched() == ["rare"] and orders.cancel == ["common"]
}

test "at any count of shards a node sends, drops and drains, and it only fetches up to 20,000" {
  set_time_limit(120s)
  count = each(19_998, 19_999, 20_000, 20_001, 25_000)
  var state = two_fetches()
  register(edit state, ["only", "extra"], 100, 1)
  hear(edit state, "d1", ["extra"])
  others = List.filled_by(count - 2, i => "u{i}")
  orders = hear(edit state, "b1", others.map(name => name[..]) + ["only", "extra"])
  expect orders.fetch.size == max(20_000 - count, 0) and orders.cancel.size == 2 - orders.fetch.size
  expect orders.drop == ["extra"]

  roomy = Limits { fetches_per_node: 9 }
  register(edit state, ["new"], 100, 2)
  hear(edit state, "d1", ["extra", "new"])
  expect not try_transfer(edit state, "new", "d1", "b1", limits: roomy)

  _ = drain.set_draining(edit state, "b1", true)
  expect try_transfer(edit state, "only", "b1", "d1", limits: roomy)
}

test "a node in maintenance finishes the sends that it has begun" {
  var state = two_fetches()
  announce(edit state, ["a1"])
  expect hear(edit state, "b1").fetched() == ["rare", "common"]
}

test "a node's copies are in maintenance for as long as any window covers it" {
  var state = two_fetches()
  announce(edit state, ["a1"])
  maintenance.set_window(edit state, :rack("a"), start + 2h)
  hear(edit state, "a2", ["rare"])
  for (now, marked) in [(start + 1h, "a1 a2"), (start + 2h, "")] {
    maintenance.close_ended(edit state, now)
    shard = state.shards.get("rare") else panic("it's registered")
    expect shard.replicas.filter((_, it) => it.has_maintenance_mark).keys().join(" ") == marked
  }
}

test "when a disk fills, an ordinary last copy keeps its room ahead of an urgent shard" {
  var state = two_fetches()
  mark_urgent(edit state, ["common"])
  orders = hear(edit state, "b1", free: 199)
  expect orders.fetched() == ["rare"] and orders.cancel == ["common"]
}

// "s" is on a1 and "t" is on c1, and both are being moved to b1. "t" is urgent.
fn two_moves() -> State {
  var state = State {}
  register(edit state, ["s", "t"], 100, 1)
  mark_urgent(edit state, ["t"])
  hear(edit state, "b1")
  for (shard, source) in [("s", "a1"), ("t", "c1")] {
    hear(edit state, source, [shard])
    expect try_transfer(edit state, shard, source, "b1", is_move: true)
  }

  state
}

test "when a disk fills, a move gains nothing by its shard's mark" {
  var state = two_moves()
  expect hear(edit state, "b1", free: 100).fetched() == ["s"]
}

test "the mark counts once a shard needs the copy that's being moved" {
  var state = two_moves()
  if each(false, true) {
    announce(edit state, ["c1"])
  } else {
    _ = drain.set_draining(edit state, "c1", true)
  }

  expect hear(edit state, "b1", free: 100).fetched() == ["t"]
}

// ## A source that goes

fn shard_s(state: State) -> Shard { state.shards.get("s") else panic("the test registers it") }

// "s" is on some nodes, which may be draining, in maintenance or away. It has as many repairs,
// replacements and moves under way as happen to be allowed.
fn random_transfers(edit rng: random.Rng) -> State {
  var state = State {}
  register(edit state, ["s"], 100, 1 + rng.below(4))
  holders = ["a1", "a2", "b1", "c1"].filter(_ => rng.below(2) == 0)
  for node in holders { hear(edit state, node, ["s"]) }
  for node in holders {
    if rng.below(3) == 0 { _ = drain.set_draining(edit state, node, true) }
    if rng.below(3) == 0 { announce(edit state, [node]) }
    if rng.below(2) == 0 { _ = silence.mark_away(edit state, node, 1) }
  }

  targets = ["a3", "y1", "b2", "z1"]
  for target in targets {
    hear(edit state, target)
    source = rng.choice(holders) else continue
    _ = try_transfer(edit state, "s", source, target, is_move: rng.below(3) == 0)
  }

  // This cancels any replacement that a later repair has made needless.
  for target in targets { hear(edit state, target) }
  state
}

// The node loses the shard, or else is lost, and maybe removed. With a window it's away instead.
fn depart(edit state: State, node: Str, edit rng: random.Rng) {
  if rng.below(3) == 0 { return hear(edit state, node) }

  expect silence.mark_away(edit state, node, 1) or silence.give_up_on(edit state, node, 1)
  if rng.below(2) == 0 { _ = removal.remove_node(edit state, node) }
}

fn finishes_copying(edit state: State, node: Str) -> Bool {
  orders = hear(edit state, node, copying: [("s", 100)])
  expect orders.fetch.size + orders.cancel.size == 1 and not shard_s(state).sources().has(node)
  orders.cancel.is_empty()
}

// The plan has its floor outside maintenance, so it has taken back the rack's copy in maintenance.
fn has_floor_with_old_copy(shard: Shard, rack: Str) -> Bool {
  floor = if shard.wanted < 3 { 1 } else { 2 }
  shard.replicas.count((_, it) => it.is_planned() and not it.has_maintenance_mark) >= floor
    and shard.replicas.any(
      (_, it) => it.status is :kept and it.has_maintenance_mark and it.rack == rack
    )
}

test "no fully copied shard is discarded just because its source has gone" (seed: u32) {
  var rng = random.new(seed)
  for _ in 0..10 {
    before = random_transfers(edit rng)
    for target, replica in shard_s(before).replicas {
      :fetching(transfer) = replica.status else continue

      var in_time = copy before
      expect finishes_copying(edit in_time, target)
      depart(edit in_time, transfer.source, edit rng)
      expect finishes_copying(edit in_time, target)

      // A late one gets any place that's still free, and takes no other fetch's. Like any repair,
      // it may make a replacement needless.
      var late = copy before
      depart(edit late, transfer.source, edit rng)
      found = shard_s(late)
      has_place = found.planned_count() < found.wanted and not found.plans_on(replica.rack)
      expect finishes_copying(edit late, target) or not has_place
      expect found.replicas.all((node, it) => {
        it.status is not :fetching(_)
          or shard_s(late).replicas[node].status == it.status
          or has_floor_with_old_copy(shard_s(late), it.rack)
      })
    }
  }
}

test "after a start, a drop doesn't count on an earlier check-in for the floor either" {
  var state = State {}
  register(edit state, ["s"], 100, 1)
  hear(edit state, "a1", ["s"])
  announce(edit state, ["a1"])
  for node in ["b1", "c1"] {
    hear(edit state, node)
    _ = drain.set_draining(edit state, node, true)
  }

  expect hear(edit state, "b1", ["s"]).drop == []
  has_restarted = each(false, true)
  if has_restarted { state.heard_since_start.clear() }
  hear(edit state, "a1", ["s"])
  expect hear(edit state, "c1", ["s"]).drop.is_empty() == has_restarted
}
