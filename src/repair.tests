import random
import ./balance { Bookmarks }
import ./drain
import ./fixtures { announce, carry_out, hear, mark_urgent, register, start, try_transfer }
import ./maintenance
import ./placement { Limits }
import ./planner
import ./referee
import ./silence
import ./state { State }
import ./units { CopyCount }

// Plans just the repairs of a round, and starts them.
fn repair(edit state: State, limits: Limits = Limits {}, now: Moment = start) -> List<Text> {
  var round = Round(copy state, limits, now)
  _ = propose_repairs(edit round)
  carry_out(edit state, round.proposals, limits, now)
}

test "a shard with one copy is repaired before one with two, whatever their names" {
  (common, rare) = each(("s", "t"), ("t", "s"))
  var state = State {}
  register(edit state, [common, rare], 100, 3)
  hear(edit state, "a1", [common, rare])
  hear(edit state, "b1", [common])
  hear(edit state, "c1")
  expect repair(edit state, Limits { transfers: 2 }) == ["{rare} a1>c1", "{rare} a1>b1"]
}

test "every last copy gets one transfer before any gets two" {
  var state = State {}
  register(edit state, ["s", "t"], 100, 3)
  hear(edit state, "a1", ["s", "t"])
  for node in ["b1", "c1"] { hear(edit state, node) }
  expect repair(edit state) == ["s a1>b1", "t a1>c1"]
  expect repair(edit state) == []
}

test "a shard with nowhere to go holds up no others" {
  var state = State {}
  register(edit state, ["huge"], 5000, 3)
  register(edit state, ["nowhere", "small"], 100, 3)
  hear(edit state, "a1", ["huge", "small"])
  hear(edit state, "b1", ["small"])
  hear(edit state, "c1")
  expect repair(edit state) == ["small a1>c1"]
}

test "the emptiest disk is chosen" {
  var state = State {}
  register(edit state, ["filler"], 500, 1)
  register(edit state, ["s"], 100, 2)
  hear(edit state, "a1", ["s"])
  hear(edit state, "b1", ["filler"], free: 500)
  hear(edit state, "b2", free: 400)
  expect repair(edit state) == ["s a1>b2"]
}

test "a source is saved for an endangered shard whose only target is busy" {
  var state = State {}
  register(edit state, ["first"], 100, 2)
  hear(edit state, "d1", ["first"], free: 0)
  hear(edit state, "b1")
  limits = Limits { fetches_per_node: 1, sends_per_node: 1 }
  expect repair(edit state, limits) == ["first d1>b1"]

  register(edit state, ["rare"], 500, 2)
  register(edit state, ["common"], 10, 3)
  hear(edit state, "a1", ["rare", "common"])
  hear(edit state, "d1", ["first", "common"], free: 0)
  hear(edit state, "c1", free: 10)
  expect repair(edit state, limits) == []

  hear(edit state, "b1", ["first"], free: 900)
  expect repair(edit state, limits) == ["rare a1>b1", "common d1>c1"]
}

test "a stalled transfer is tried again between other nodes" {
  var state = State {}
  register(edit state, ["s"], 100, 3)
  for node in ["a1", "b1"] { hear(edit state, node, ["s"]) }
  hear(edit state, "c1", free: 2000)
  hear(edit state, "c2")
  expect repair(edit state) == ["s a1>c1"]

  later = start + 6m
  for node in ["a1", "b1"] { hear(edit state, node, ["s"], now: later) }
  expect hear(edit state, "c1", free: 2000, now: later).cancel == ["s"]
  hear(edit state, "c1", free: 2000, now: later)
  hear(edit state, "c2", now: later)
  expect repair(edit state, now: later) == ["s b1>c2"]
}

test "a draining node's copy goes to a new rack if it can, and otherwise to a neighbor" {
  var state = State {}
  register(edit state, ["s"], 100, 2)
  for node in ["a1", "b1"] { hear(edit state, node, ["s"]) }
  for node in ["a2", "b2"] { hear(edit state, node, free: 9000) }
  has_new_rack = each(true, false)
  if has_new_rack { hear(edit state, "c1") }

  _ = drain.set_draining(edit state, "a1", true)
  expect repair(edit state) == [if has_new_rack { "s a1>c1" } else { "s a1>a2" }]
}

test "a repair comes before emptying a node, even of a shard's only copy" {
  var state = State {}
  register(edit state, ["leaving"], 100, 1)
  register(edit state, ["short"], 100, 3)
  hear(edit state, "a1", ["leaving"])
  for node in ["b1", "c1"] { hear(edit state, node, ["short"]) }
  hear(edit state, "d1")
  _ = drain.set_draining(edit state, "a1", true)
  expect repair(edit state, Limits { transfers: 1 }) == ["short b1>d1"]
}

test "a shard whose new copy adds no rack is still ahead of safer ones" {
  var state = State {}
  register(edit state, ["rare"], 100, 3)
  register(edit state, ["common"], 10, 2)
  for node in ["a1", "b1"] { hear(edit state, node, ["rare"], free: 0) }
  for node in ["c1", "d1"] { hear(edit state, node, ["common"], free: 0) }
  for node in ["a2", "b2"] { hear(edit state, node) }
  for node in ["a1", "b1", "c1"] { _ = drain.set_draining(edit state, node, true) }
  expect repair(edit state, Limits { transfers: 2 }) == ["rare a1>a2", "rare b1>b2"]
}

test "a shard that can't be read doesn't keep its source from another for good" {
  var state = State {}, tried = List<Text>(), now = start
  held = ["damaged", "sound"]
  register(edit state, held, 100, 2)
  for _ in 0..4 {
    // Whatever b1 was fetching has stalled. It's told to cancel, and then reports that it has.
    now += 6m
    hear(edit state, "a1", held, now: now)
    for _ in 0..2 { hear(edit state, "b1", now: now) }
    tried += repair(edit state, Limits { sends_per_node: 1 }, now)
  }

  expect tried == ["damaged a1>b1", "damaged a1>b1", "damaged a1>b1", "sound a1>b1"]
}

test "the last room is saved for a last copy whose source is busy" {
  var state = State {}
  limits = Limits { sends_per_node: 1 }
  register(edit state, ["first"], 10, 2)
  register(edit state, ["rare"], 500, 2)
  register(edit state, ["common"], 500, 3)
  hear(edit state, "a1", ["first", "rare"], free: 0)
  for node in ["c1", "d1"] { hear(edit state, node, ["common"], free: 0) }
  free = each(1009, 1010)
  hear(edit state, "b1", free: free)
  has_room_for_both = free == 1010
  expect repair(edit state, limits).has("common c1>b1") == has_room_for_both

  hear(edit state, "b1", ["first"], free: free - 10)
  expect repair(edit state, limits) == ["rare a1>b1"]
}

fn judge_a_crowded_round(edit rng: random.Rng, has_marks: Bool) {
  var state = State {}
  shards = ["s", "t", "u", "v", "w", "x"]
  for shard in shards {
    register(edit state, [shard], 1 + rng.below(100), 2 + rng.below(3))
  }

  for node in ["a1", "b1", "c1"] {
    hear(edit state, node, shards.filter(_ => rng.below(2) == 0), free: 0)
  }

  for node in ["y1", "z1"] { hear(edit state, node, free: rng.below(300)) }
  if has_marks {
    mark_urgent(edit state, shards.filter(_ => rng.below(2) == 0))
  }

  limits = Limits { fetches_per_node: 1 + rng.below(3), sends_per_node: 1 + rng.below(2) }
  var bookmarks = Bookmarks()
  referee.judge_round(
    state,
    limits,
    start,
    planner.propose(copy state, limits, start, edit bookmarks),
  )
}

// Few rounds have a shard that waits for a slot and another that wants its room, so this tries
// many.
test "shards that compete for the last room get it in order" (seed: u32) {
  set_time_limit(120s)
  var rng = random.new(seed)
  has_marks = each(false, true)
  for _ in 0..20 { judge_a_crowded_round(edit rng, has_marks) }
}

const one_send = Limits { sends_per_node: 1 }

// The target, which holds nothing, copies more than the shard has. It's told to cancel, and stops.
fn overrun(edit state: State, shard: Str, target: Str, now: Moment = start) {
  expect hear(edit state, target, now: now, copying: [(shard, 9999)]).cancel == [shard]
  hear(edit state, target, now: now)
}

fn fail_transfers(edit state: State, count: Int, shard: Str, source: Str, target: Str) {
  for _ in 0..count {
    expect try_transfer(edit state, shard, source, target)
    overrun(edit state, shard, target)
  }
}

// a1 is draining, and has the last copies of "bad", which wants two, and "good". b1 is empty.
fn dying_disk() -> State {
  var state = State {}
  register(edit state, ["bad"], 100, 2)
  register(edit state, ["good"], 50, 1)
  hear(edit state, "a1", ["bad", "good"])
  hear(edit state, "b1")
  _ = drain.set_draining(edit state, "a1", true)
  state
}

test "a source defers failing shards for five minutes, and again after each later failure" {
  var state = dying_disk()
  fail_transfers(edit state, 3, "bad", "a1", "b1")
  now = start + each(5m, 5m + 1ms)
  hear(edit state, "a1", ["bad", "good"], now: now)
  hear(edit state, "b1", now: now)
  expect state.shards.all_by(it => it.queue).keys() == ["bad", "good"]
  if now > start + 5m {
    expect repair(edit state, one_send, now) == ["bad a1>b1"]
    overrun(edit state, "bad", "b1", now)
  }

  expect repair(edit state, one_send, now) == ["good a1>b1"]
}

test "another source still sends a failing shard in its turn" {
  var state = dying_disk()
  fail_transfers(edit state, 3, "bad", "a1", "b1")
  register(edit state, ["other"], 100, 1)
  hear(edit state, "a2", ["bad", "other"])
  _ = drain.set_draining(edit state, "a2", true)
  expect repair(edit state, one_send) == ["bad a2>b1", "good a1>b1"]
}

test "room is saved for a failing shard, and it gets the slots that are left" {
  var state = dying_disk()
  fail_transfers(edit state, 3, "bad", "a1", "b1")
  free = each(149, 150)
  hear(edit state, "b1", free: free)
  expect repair(edit state).join(", ")
    == if free == 150 { "good a1>b1, bad a1>b1" } else { "bad a1>b1" }
}

test "a source isn't held back for a failing shard whose only target is busy" {
  var state = dying_disk()
  failures = each(2, 3)
  fail_transfers(edit state, failures, "bad", "a1", "b1")
  register(edit state, ["another"], 100, 2)
  hear(edit state, "c1", ["another"], free: 50)
  started = repair(edit state, Limits { fetches_per_node: 1 })
  expect started[0] == "another c1>b1" and started.has("good a1>c1") == (failures == 3)
}

test "a readable shard that failed during an outage isn't kept behind an unreadable one" {
  var state = dying_disk()
  fail_transfers(edit state, 3, "good", "a1", "b1")
  failures = each(5, 6)
  fail_transfers(edit state, failures, "bad", "a1", "b1")
  expect repair(edit state, one_send) == [if failures == 6 { "good a1>b1" } else { "bad a1>b1" }]
}

test "two nodes' unreadable shards don't keep a target's or the cluster's slot between them" {
  limits = each(Limits { fetches_per_node: 1 }, Limits { transfers: 1 })
  var state = dying_disk()
  register(edit state, ["worse"], 100, 2)
  hear(edit state, "a2", ["worse"], free: 0)
  fail_transfers(edit state, 3, "worse", "a2", "b1")
  fail_transfers(edit state, 2, "bad", "a1", "b1")
  expect repair(edit state, limits) == ["bad a1>b1"]

  // By the time that this try fails, a2's five minutes are over.
  now = start + 6m
  hear(edit state, "a1", ["bad", "good"], now: now)
  hear(edit state, "a2", ["worse"], free: 0, now: now)
  overrun(edit state, "bad", "b1", now)
  expect repair(edit state, limits, now) == ["good a1>b1"]
}

test "unreadable shards don't take a readable one's source and its only target in turns" {
  limits = Limits { fetches_per_node: 1, sends_per_node: 1 }
  var state = State {}
  register(edit state, ["bad", "other"], 10, 2)
  register(edit state, ["good"], 500, 2)
  hear(edit state, "a1", ["bad"])
  hear(edit state, "a2", ["other"])
  hear(edit state, "b1")
  fail_transfers(edit state, 6, "bad", "a1", "b1")
  other_is_failing = each(false, true)
  if other_is_failing { fail_transfers(edit state, 3, "other", "a2", "b1") }
  expect repair(edit state, limits) == ["other a2>b1"]

  hear(edit state, "a1", ["bad", "good"])
  hear(edit state, "c1", free: 10)
  expect repair(edit state, limits).join("") == if other_is_failing { "" } else { "bad a1>c1" }
}

test "a node in maintenance starts only the sends of shards that block it" {
  var state = State {}
  register(edit state, ["s"], 100, 4)
  for node in ["a1", "b1", "c1"] { hear(edit state, node, ["s"]) }
  hear(edit state, "d1")
  announce(edit state, ["a1"])
  expect not try_transfer(edit state, "s", "a1", "d1")

  is_blocked = each(false, true)
  if is_blocked { hear(edit state, "c1", ["s"], now: start - 1m) }
  expect repair(edit state) == [if is_blocked { "s a1>d1" } else { "s b1>d1" }]
}

// "s" is on these nodes, and those in `leaving` get windows.
fn with_windows(wanted: CopyCount, holders: [Str], leaving: [Str], empty: [Str]) -> State {
  var state = State {}
  register(edit state, ["s"], 100, wanted)
  for node in holders { hear(edit state, node, ["s"]) }
  for node in empty { hear(edit state, node) }
  announce(edit state, leaving)
  state
}

fn statuses(state: State) -> Text {
  shard = state.shards.get("s") else panic("the test registers it")
  shard.replicas.map((node, it) => "{node} {it.status.word()}").sorted().join(", ")
}

test "only as many copies are replaced as the floor needs, on new racks if there are any" {
  holders = ["a1", "b1", "c1"]
  var state = with_windows(3, holders, leaving: holders, empty: ["a2", "b2", "c2", "d1"])
  expect repair(edit state) == ["s a1>d1", "s b1>a2"]
  expect hear(edit state, "d1").fetch.size == 1 and hear(edit state, "a2").fetch.size == 1
  expect statuses(state) == "a1 spare, a2 fetching, b1 spare, c1 kept, d1 fetching"
  expect repair(edit state) == []
}

test "an ordinary repair is waited for, and a copy is replaced only if it has nowhere to go" {
  var state = with_windows(2, ["a1"], leaving: ["a1"], empty: [])
  limits = Limits { fetches_per_node: 1 }
  register(edit state, ["other"], 1, 2)
  hear(edit state, "c1", ["other"], free: 0)
  has_room = each(false, true)
  hear(edit state, "b1", free: if has_room { 101 } else { 100 })
  expect try_transfer(edit state, "other", "c1", "b1", limits: limits)

  hear(edit state, "a2")
  expect repair(edit state, limits).join("") == if has_room { "" } else { "s a1>a2" }
  hear(edit state, "b1", ["other"], free: 100)
  expect repair(edit state, limits) == ["s a1>b1"]

  // The floor no longer needs the replacement.
  expect hear(edit state, "a2").cancel.has("s") == not has_room
  expect statuses(state).starts_with("a1 kept") and statuses(state).ends_with("b1 fetching")
}

test "a copy in maintenance is replaced when another node is lost and no rack is free" {
  var state = with_windows(3, ["a1", "b1", "c1"], leaving: ["a1"], empty: ["a2"])
  expect silence.mark_away(edit state, "a1", 1) and repair(edit state) == []
  expect silence.give_up_on(edit state, "c1", 1) and repair(edit state) == ["s b1>a2"]
  expect statuses(state) == "a1 spare, a2 fetching, b1 kept, c1 missing"
}

test "a replacement ranks with drains, unless its shard is short of racks without away nodes" {
  var state = with_windows(2, ["a1", "b1"], leaving: ["a1", "b1"], empty: ["e1"])
  register(edit state, ["short"], 100, 3)
  for node in ["c1", "d1"] { hear(edit state, node, ["short"], free: 0) }
  is_away = each(false, true)
  if is_away { _ = silence.mark_away(edit state, "a1", 1) }
  expect repair(edit state, Limits { transfers: 1 })
    == [if is_away { "s b1>e1" } else { "short c1>e1" }]
}

test "a replacement is refused or canceled once its window has ended" {
  var state = with_windows(1, ["a1"], leaving: ["a1"], empty: ["b1"])
  if each(false, true) { expect repair(edit state) == ["s a1>b1"] }
  maintenance.set_window(edit state, :node("a1"), none)
  expect hear(edit state, "b1").fetch == [] and statuses(state) == "a1 kept"
  expect not try_transfer(edit state, "s", "a1", "b1")
}

test "a drain isn't held up for a window, though its copy meets the floor" {
  var state = with_windows(1, ["b1", "a1"], leaving: ["a1"], empty: ["c1"])
  _ = drain.set_draining(edit state, "b1", true)
  expect hear(edit state, "b1", ["s"]).drop == [] and repair(edit state) == ["s b1>c1"]
  hear(edit state, "c1", ["s"])
  expect hear(edit state, "b1", ["s"]).drop == ["s"]
}

test "a replacement goes first once every ordinary target has failed three times" {
  var state = with_windows(3, ["a1", "b1"], leaving: ["a1"], empty: ["a2", "c1", "c2"])
  failures = each(2, 3)
  fail_transfers(edit state, 4, "s", "b1", "c1")
  fail_transfers(edit state, failures, "s", "b1", "c2")
  expect repair(edit state).join(", ") == if failures == 3 { "s a1>a2, s a1>c2" } else { "s a1>c2" }
  expect hear(edit state, "a2").cancel == [] and hear(edit state, "c2").cancel == []
}

test "a replacement that has failed too goes first only while it has failed less" {
  var state = with_windows(3, ["a1", "b1"], leaving: ["a1"], empty: ["a2", "c1"])
  failures = each(3, 4)
  fail_transfers(edit state, 4, "s", "b1", "c1")
  fail_transfers(edit state, failures, "s", "b1", "a2")
  expect repair(edit state).join(", ") == if failures == 3 { "s a1>a2, s a1>c1" } else { "s a1>c1" }
  expect hear(edit state, "a2").cancel == [] and hear(edit state, "c1").cancel == []
}

test "a repair on a node that hasn't failed still cancels a replacement" {
  var state = with_windows(3, ["a1", "b1"], leaving: ["a1"], empty: ["a2", "c1"])
  fail_transfers(edit state, 3, "s", "b1", "c1")
  expect repair(edit state, Limits { transfers: 1 }) == ["s a1>a2"]
  hear(edit state, "d1")
  expect repair(edit state) == ["s a1>d1"] and hear(edit state, "a2").cancel == ["s"]
}

test "two bad targets don't keep a replacement from being due by taking turns" {
  var state = with_windows(4, ["a1", "b1"], leaving: ["a1"], empty: ["c1", "d1"])
  for target in ["c1", "d1"] { fail_transfers(edit state, 3, "s", "b1", target) }
  expect repair(edit state).size == 2
  hear(edit state, "a2")
  overrun(edit state, "s", "c1")
  expect repair(edit state)[0].ends_with(">a2") and hear(edit state, "a2").cancel == []
}

test "a shard that lacks its floor waits for a busy target, and doesn't make do with a failing one" {
  var state = with_windows(2, ["a1"], leaving: ["a1"], empty: ["a2", "b1", "b2"])
  fail_transfers(edit state, 3, "s", "a1", "b1")
  register(edit state, ["other"], 1, 2)
  hear(edit state, "c1", ["other"], free: 0)
  limits = Limits { fetches_per_node: 1 }
  expect try_transfer(edit state, "other", "c1", "b2", limits: limits)
  expect repair(edit state, limits) == []
  hear(edit state, "b2", ["other"])
  expect repair(edit state, limits) == ["s a1>b2"]
}

test "a move that has failed three times isn't canceled for the floor" {
  var state = with_windows(1, ["a1"], leaving: [], empty: ["b1"])
  for tries in 0..4 {
    expect try_transfer(edit state, "s", "a1", "b1", is_move: true)
    expect hear(edit state, "b1").fetch.size == 1
    if tries < 3 { overrun(edit state, "s", "b1") }
  }
}

// a1 is away, and b1 is draining.
fn drain_without_a1(wanted: CopyCount, holders: [Str], empty: [Str]) -> State {
  var state = with_windows(wanted, holders, leaving: ["a1"], empty: empty)
  expect silence.mark_away(edit state, "a1", 1)
  _ = drain.set_draining(edit state, "b1", true)
  state
}

test "an away holder's replacement ranks with drains, and may go to its neighbor" {
  var state = drain_without_a1(3, ["a1", "b1", "c1"], empty: ["a2", "d1"])
  expect repair(edit state, Limits { transfers: 1 }) == ["s b1>d1"]
  register(edit state, ["short"], 100, 3)
  for node in ["y1", "z1"] { hear(edit state, node, ["short"], free: 0) }
  expect queue(state) == ["short", "s"] and repair(edit state).has("s c1>a2")
  expect hear(edit state, "a2").cancel == []
  expect statuses(state) == "a1 spare, a2 fetching, b1 spare, c1 kept, d1 fetching"
}

test "an away holder isn't replaced while the drain has nowhere to put its own copy" {
  var state = drain_without_a1(4, ["a1", "b1", "c1", "d1"], empty: ["a2"])
  expect repair(edit state) == []
}

test "an away holder's replacement is canceled if the holder returns or the drain is called off" {
  var state = drain_without_a1(2, ["a1", "b1"], empty: ["c1", "d1"])
  expect repair(edit state) == ["s b1>c1", "s b1>d1"]
  is_back = each(false, true)
  if is_back {
    hear(edit state, "a1", ["s"])
  } else {
    _ = drain.set_draining(edit state, "b1", false)
  }

  expect statuses(state).starts_with("a1 kept")
  expect statuses(state).count("fetching") == if is_back { 1 } else { 0 }
}

test "an away holder's replacement that's fully copied outlasts the draining node" {
  var state = drain_without_a1(2, ["a1", "b1"], empty: ["c1", "d1"])
  expect repair(edit state) == ["s b1>c1", "s b1>d1"]
  for node in ["c1", "d1"] { hear(edit state, node, copying: [("s", 100)]) }
  expect silence.give_up_on(edit state, "b1", 1)
  expect statuses(state) == "a1 spare, b1 missing, c1 fetching, d1 fetching"
}

test "a spare copy takes an away holder's place for a drain, and then nothing is fetched" {
  var state = drain_without_a1(2, ["a1", "b1"], empty: ["e1"])
  for node in ["c1", "d1"] { hear(edit state, node, ["s"]) }
  expect repair(edit state) == [] and hear(edit state, "b1", ["s"]).drop == ["s"]
}

// ## Urgent shards

fn queue(state: State) -> List<Text> { state.shards.all_by(it => it.queue).keys() }

test "an ordinary shard's last copy is repaired before an urgent shard's third" {
  var state = State {}
  register(edit state, ["index", "common", "rare"], 100, 3)
  mark_urgent(edit state, ["index"])
  hear(edit state, "a1", ["index", "common", "rare"])
  hear(edit state, "b1", ["index", "common"], free: 0)
  hear(edit state, "c1")
  expect queue(state) == ["rare", "index", "common"]
  expect repair(edit state, Limits { transfers: 2 }) == ["rare a1>c1", "index b1>c1"]
}

test "an urgent drain comes after an ordinary repair, and before a drain of fewer copies" {
  var state = State {}
  register(edit state, ["index", "short"], 100, 2)
  register(edit state, ["alone"], 100, 1)
  mark_urgent(edit state, ["index"])
  hear(edit state, "a1", ["alone", "index"])
  hear(edit state, "b1", ["index", "short"], free: 0)
  hear(edit state, "c1")
  _ = drain.set_draining(edit state, "a1", true)
  expect queue(state) == ["short", "index", "alone"]
  expect repair(edit state) == ["short b1>c1", "index a1>c1"]
}

test "a source is saved for an urgent shard whose only target is busy" {
  var state = State {}
  register(edit state, ["first"], 100, 2)
  hear(edit state, "d1", ["first"], free: 0)
  hear(edit state, "b1")
  limits = Limits { fetches_per_node: 1, sends_per_node: 1 }
  expect repair(edit state, limits) == ["first d1>b1"]

  register(edit state, ["index"], 500, 2)
  register(edit state, ["common"], 10, 2)
  hear(edit state, "a1", ["index", "common"], free: 0)
  hear(edit state, "c1", free: 10)
  is_urgent = each(false, true)
  if is_urgent { mark_urgent(edit state, ["index"]) }
  expect repair(edit state, limits).join("") == if is_urgent { "" } else { "common a1>c1" }
}

test "the last room is saved for an urgent shard whose source is busy" {
  var state = State {}
  register(edit state, ["first"], 10, 2)
  register(edit state, ["index", "common"], 500, 2)
  mark_urgent(edit state, ["first", "index"])
  hear(edit state, "a1", ["first", "index"], free: 0)
  hear(edit state, "c1", ["common"], free: 0)
  free = each(1009, 1010)
  hear(edit state, "b1", free: free)
  expect repair(edit state, one_send).has("common c1>b1") == (free == 1010)

  hear(edit state, "b1", ["first"], free: free - 10)
  expect repair(edit state, one_send) == ["index a1>b1"]
}

test "a failing urgent shard keeps its place, but leaves its slot and its room to an equal" {
  var state = State {}
  register(edit state, ["bad", "good"], 100, 2)
  mark_urgent(edit state, ["bad"])
  hear(edit state, "a1", ["bad", "good"])
  hear(edit state, "b1")
  failures = each(2, 3)
  fail_transfers(edit state, failures, "bad", "a1", "b1")
  hear(edit state, "b1", free: each(100, 1000))
  expect queue(state) == ["bad", "good"]
  expect repair(edit state, one_send) == [if failures == 3 { "good a1>b1" } else { "bad a1>b1" }]
}

test "room is still saved for a failing urgent shard from a safer one" {
  var state = dying_disk()
  mark_urgent(edit state, each(["bad"][..], ["bad", "good"][..]))
  fail_transfers(edit state, 3, "bad", "a1", "b1")
  free = each(149, 150)
  hear(edit state, "b1", free: free)
  expect repair(edit state).join(", ")
    == if free == 150 { "good a1>b1, bad a1>b1" } else { "bad a1>b1" }
}
