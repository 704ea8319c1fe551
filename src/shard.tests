const start = Moment.epoch()

// In these tests a node's rack is the first letter of its name, so a1 and a2 share one.
fn holder(node: Str) -> Holder { Holder { node, rack: node[..1] } }

fn held_by(nodes: [Str], wanted: CopyCount) -> Shard {
  var shard = Shard(100, wanted)
  for node in nodes { shard.record(holder(node), :held, start) }
  shard
}

fn Shard.plan(self) -> List<Text> { @replicas.filter((_, it) => it.is_planned()).keys().sorted() }

test "a second copy on a rack stays out of the plan until the first is gone" {
  var shard = held_by(["a1", "a2", "b1"], 3)
  expect shard.plan() == ["a1", "b1"]
  shard.record(holder("a1"), :absent, start)
  expect shard.plan() == ["a2", "b1"]
}

test "the plan follows the number of copies that are wanted" {
  var shard = held_by(["a1", "b1", "c1"], 2)
  expect shard.plan() == ["a1", "b1"]
  shard.set_wanted(3)
  expect shard.plan() == ["a1", "b1", "c1"]
  shard.set_wanted(1)
  expect shard.plan() == ["a1"]
}

test "a node that moves to another copy's rack leaves the plan" {
  var shard = held_by(["a1", "b1"], 2)
  shard.record(Holder { node: "a1", rack: "b" }, :held, start)
  expect shard.plan() == ["b1"]
}

test "a copy is dropped only once the whole plan is confirmed" {
  var shard = held_by(["a1", "b1", "c1"], 2)
  expect not shard.decide_drop("c1", ["a1", "c1"])
  expect not shard.decide_drop("a1", ["a1", "b1", "c1"])
  expect shard.decide_drop("c1", ["a1", "b1"])
}

test "two copies on one rack don't count as two" {
  var shard = held_by(["a1", "a2", "a3"], 2)
  expect not shard.decide_drop("a3", ["a1", "a2", "a3"])
}

test "a copy that's being dropped isn't counted, until its node shows that it's still there" {
  var shard = held_by(["a1", "b1", "c1"], 2)
  expect shard.decide_drop("c1", ["a1", "b1"])
  shard.record(holder("b1"), :absent, start)
  expect shard.plan() == ["a1"]

  shard.record(holder("c1"), :held, start)
  expect not shard.decide_drop("c1", ["a1", "c1"])
  expect shard.plan() == ["a1", "c1"]
}

fn Shard.status_on(self, node: Str) -> Str { @replicas.get(node)?.status.word() else "nothing" }

fn fetching_to_b1() -> Shard {
  var shard = held_by(["a1"], 2)
  shard.start_fetch(holder("b1"), "a1", is_move: false, now: start)
  shard
}

test "a fetch is complete only when its node holds the shard" {
  var shard = fetching_to_b1()
  shard.record(holder("b1"), :copying(100), start)
  expect shard.plan() == ["a1", "b1"] and shard.sources() == ["a1"]
  shard.record(holder("b1"), :held, start)
  expect shard.sources() == ["a1", "b1"]
}

test "a complete copy that turns up takes an unfinished one's place" {
  var shard = fetching_to_b1()
  shard.record(holder(each("b2", "c1")), :held, start)
  expect shard.status_on("b1") == "canceled"
  shard.record(holder("b1"), :copying(40), start)
  expect shard.status_on("b1") == "canceled"
  shard.record(holder("b1"), :absent, start)
  expect shard.status_on("b1") == "nothing"
}

test "a fetch is canceled if its source loses the shard, but still counts if it had finished" {
  var shard = fetching_to_b1()
  shard.record(holder("a1"), :absent, start)
  expect shard.status_on("b1") == "canceled"
  shard.record(holder("b1"), :held, start)
  expect shard.plan() == ["b1"]
}

test "a fetch fails once it has got no further for five minutes" {
  var shard = fetching_to_b1()
  shard.record(holder("b1"), :copying(50), start + 10m)
  shard.record(holder("b1"), :absent, start + 12m)
  shard.record(holder("b1"), :copying(49), start + 15m)
  expect shard.status_on("b1") == "fetching"
  shard.record(holder("b1"), :copying(50), start + 15m + 1ms)
  expect shard.status_on("b1") == "canceled"
  expect shard.failures_on("a1") == 1 and shard.failures_on("b1") == 1
}

test "a fetch fails if it copies more than the shard has" {
  var shard = fetching_to_b1()
  shard.record(holder("b1"), :copying(101), start)
  expect shard.status_on("b1") == "canceled"
}

test "a stalled fetch still fails after the clock is set back" {
  var shard = held_by(["a1"], 2)
  shard.start_fetch(holder("b1"), "a1", is_move: false, now: start + 24h)
  shard.record(holder("b1"), :absent, start)
  shard.record(holder("b1"), :absent, start + 5m)
  expect shard.status_on("b1") == "fetching"
  shard.record(holder("b1"), :absent, start + 5m + 1ms)
  expect shard.status_on("b1") == "canceled"
}

test "time to verify is in whole seconds, and starting over doesn't renew it" {
  (size, allowed) = each((299_999_999, 302s), (300_000_000, 303s))
  var shard = Shard(size, 1)
  shard.record(Holder { ..holder("a1"), is_draining: true }, :held, start)
  shard.start_fetch(holder("b1"), "a1", is_move: false, now: start - 1m)
  shard.record(holder("b1"), :copying(size), start)
  shard.record(holder("b1"), :copying(1), start + 1m)
  shard.record(holder("b1"), :copying(size), start + allowed)
  expect shard.status_on("b1") == "fetching" and not shard.decide_drop("a1", ["a1", "b1"])
  shard.record(holder("b1"), :copying(size), start + allowed + 1ms)
  expect shard.status_on("b1") == "canceled" and shard.failures_on("a1") == 1
}

test "spare copies take the places of just as many in maintenance as the floor needs" {
  var shard = held_by(["a1", "b1", "c1", "b2", "d1", "e1"], 3)
  shard.set_maintenance_mark(["a1"], true)
  expect shard.plan() == ["a1", "b1", "c1"]
  shard.set_maintenance_mark(["b1"], true)
  expect shard.plan() == ["a1", "b2", "c1"]
  shard.set_maintenance_mark(["c1"], true)
  expect shard.plan() == ["a1", "b2", "d1"]
}

test "a rack's window doesn't swap its own copies" {
  var shard = held_by(["a1", "a2"], 2)
  shard.set_maintenance_mark(["a1", "a2"], true)
  expect shard.plan() == ["a1"]
}

test "a drop that hasn't been accepted is withdrawn if the floor has come to need the copy" {
  var shard = held_by(["a1", "b1"], 1)
  expect shard.decide_drop("b1", ["a1"])
  shard.set_maintenance_mark(["a1"], true)
  expect not shard.decide_drop("b1", ["a1"]) and shard.plan() == ["b1"]
}

test "draining nodes keep only the copies that the floor needs" {
  nodes: List<Text> = ["a1", "b1", "c1", "d1", "d2", "e1", "f1"]
  var shard = held_by(nodes.map(node => node[..]), 3)
  for node in nodes[3..] { shard.set_draining(node, true) }
  shard.set_maintenance_mark(nodes[..3], true)
  confirming = nodes[..each(5, 7)]
  expect shard.decide_drop("d1", confirming)
  expect shard.decide_drop("d2", confirming) == confirming.has("f1")
  expect not shard.decide_drop("e1", confirming)
}

test "a fetch that was canceled for another reason stays so, though its source then goes" {
  var shard = fetching_to_b1()
  match each(0..3) {
    0 => shard.cancel_fetch("b1")
    1 => shard.record(holder("b1"), :copying(101), start)
    else => shard.record(holder("b1"), :absent, start + 6m)
  }

  shard.lose("a1")
  shard.record(holder("b1"), :copying(100), start + 6m)
  expect shard.status_on("b1") == "canceled"
}

test "every other reason cancels a fully copied fetch whose source has gone" {
  var shard = fetching_to_b1()
  if each(false, true) { shard.record(holder("b1"), :copying(100), start) }
  shard.lose("a1")
  b1 = holder("b1")
  now = each(
    b1,
    Holder { ..b1, rack: "z" },
    Holder { ..b1, is_draining: true },
    Holder { ..b1, has_maintenance_mark: true },
  )

  has_neighbor = each(false, true)
  if has_neighbor { shard.record(holder("b2"), :held, start) }
  shard.record(now, :copying(100), start)
  expect (shard.status_on("b1") == "fetching") == (now == b1 and not has_neighbor)
}

test "an orphan that turns out to have every byte takes no other fetch's place" {
  var shard = held_by(["a1", "c1"], 3)
  shard.start_fetch(holder("b1"), "a1", is_move: false, now: start)
  shard.lose("a1")
  others: List<Text> = each(["d1"], ["b2"], ["d1", "e1"])
  for node in others {
    shard.start_fetch(holder(node), "c1", is_move: false, now: start)
  }

  shard.record(holder("b1"), :copying(100), start)
  expect (shard.status_on("b1") == "fetching") == (others == ["d1"])
  expect others.all(node => shard.status_on(node) == "fetching")
}

test "a fully copied replacement stays when the loss of its source lets another copy back in" {
  var shard = held_by(["a1", "b1", "c1"], 3)
  shard.set_maintenance_mark(["b1", "c1"], true)
  shard.make_way("a1")
  shard.start_fetch(holder("d1"), "a1", is_move: true, now: start)
  shard.make_way("b1")
  shard.start_fetch(holder("b2"), "c1", is_move: false, now: start)
  shard.record(holder("b2"), :copying(100), start)
  expect shard.plan() == ["b2", "c1", "d1"]
  shard.forget("c1")
  expect shard.plan() == ["a1", "b2", "d1"]
}
