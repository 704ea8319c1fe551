import ./fixtures { announce, carry_out, hear, mark_urgent, register, start, try_transfer }
import ./placement { Limits }
import ./planner
import ./state { State }

// Plans a whole round, and starts its transfers.
fn plan(edit state: State, edit bookmarks: Bookmarks, limits: Limits = Limits {}) -> List<Text> {
  proposals = planner.propose(copy state, limits, start, edit bookmarks)
  carry_out(edit state, proposals, limits)
}

fn first_plan(edit state: State, limits: Limits = Limits {}) -> List<Text> {
  var bookmarks = Bookmarks()
  plan(edit state, edit bookmarks, limits)
}

test "a full disk's copy is moved, and dropped only once it has arrived" {
  var state = State {}
  register(edit state, ["s", "t"], 500, 1)
  hear(edit state, "a1", ["s", "t"], free: 0)
  hear(edit state, "b1")
  expect first_plan(edit state) == ["s a1>b1"]
  expect hear(edit state, "a1", ["s", "t"], free: 0).drop == []
  expect hear(edit state, "b1").fetch.size == 1 and first_plan(edit state) == []

  hear(edit state, "b1", ["s"], free: 500)
  expect hear(edit state, "a1", ["s", "t"], free: 0).drop == ["s"]
  expect first_plan(edit state) == []
}

test "a move that's canceled leaves the copy where it was" {
  var state = State {}
  register(edit state, ["s", "t"], 500, 1)
  hear(edit state, "a1", ["s", "t"], free: 0)
  hear(edit state, "b1")
  _ = first_plan(edit state)
  expect hear(edit state, "b1", free: 0).cancel == ["s"]
  expect state.planned_bytes("a1") == 1000
}

test "disks within ten points of each other are left alone" {
  var state = State {}
  register(edit state, ["s", "t"], 50, 1)
  free = each(899, 900)
  hear(edit state, "a1", ["s", "t"], free: free)
  hear(edit state, "b1", free: 2000)
  expect first_plan(edit state).size == if free == 900 { 0 } else { 1 }
}

test "a move that would only swap which disk is full isn't made" {
  var state = State {}
  register(edit state, ["s"], 900, 1)
  hear(edit state, "a1", ["s"], free: 100)
  hear(edit state, "b1")
  expect first_plan(edit state) == []
}

test "a move never goes to another copy's rack, however far down the list a movable shard is" {
  var state = State {}, bookmarks = Bookmarks()
  pinned = List.filled_by(100, i => "pinned-{i}")
  names = pinned.map(name => name[..])
  register(edit state, names, 1, 2)
  register(edit state, ["unpinned"], 1, 1)
  hear(edit state, "a1", names + ["unpinned"], free: 0)
  hear(edit state, "b1", names, free: 9000)
  hear(edit state, "b2")
  expect plan(edit state, edit bookmarks) == []
  expect plan(edit state, edit bookmarks) == ["unpinned a1>b2"]
}

test "moves wait while a repair does, and take only half of the cluster's transfers" {
  var state = State {}
  register(edit state, ["s", "t", "u", "v"], 100, 1)
  hear(edit state, "a1", ["s", "t"], free: 0)
  hear(edit state, "a2", ["u", "v"], free: 0)
  for node in ["b1", "b2", "b3"] { hear(edit state, node) }
  if each(true, false) {
    expect first_plan(edit state, Limits { transfers: 2 }).size == 1
  } else {
    register(edit state, ["x", "y"], 1, 2)
    hear(edit state, "c1", ["x", "y"])
    expect first_plan(edit state, Limits { sends_per_node: 1 }) == ["x c1>b1"]
  }
}

test "a shard with nowhere to go doesn't hold up moves while its source is busy" {
  var state = State {}
  limits = Limits { sends_per_node: 1 }
  register(edit state, ["huge"], 5000, 2)
  register(edit state, ["small"], 1, 2)
  hear(edit state, "c1", ["huge", "small"], free: 0)
  hear(edit state, "b1")
  expect first_plan(edit state, limits) == ["small c1>b1"]

  register(edit state, ["s", "t"], 100, 1)
  hear(edit state, "a1", ["s", "t"], free: 0)
  hear(edit state, "b2")
  expect first_plan(edit state, limits) == ["s a1>b2"]
}

type Minutes = Int where 0 <= it <= 70
type Pauses = List<Minutes> where it.size <= 20

test "failed moves bar their nodes for just an hour after the latest" (pauses: Pauses) {
  var state = State {}, bookmarks = Bookmarks()
  register(edit state, ["s"], 100, 1)
  register(edit state, ["too-large"], 5000, 1)

  var now = start, failed_at = start, tried = Set<Text>()
  for minutes in pauses + [0, 0, 30, 29, 1, 60] {
    now += 1m * minutes
    hear(edit state, "a1", ["s", "too-large"], free: 0, now: now)
    for node in ["b1", "c1"] { hear(edit state, node, now: now) }

    open = ["b1", "c1"].filter(node => not tried.has(node) or now >= failed_at + 1h)
    moves = planner.propose(copy state, Limits {}, now, edit bookmarks)
    expect moves.size == min(open.size, 1)
    _ = carry_out(edit state, moves, Limits {}, now)
    for move in moves {
      expect open.has(move.target)
      hear(edit state, move.target, now: now, copying: [("s", 101)])
      tried.add(move.target)
      failed_at = now
    }
  }
}

test "a node in maintenance takes no part in evening out" {
  var state = State {}
  register(edit state, ["s", "t"], 500, 2)
  hear(edit state, "a1", ["s", "t"], free: 0)
  hear(edit state, "b1")
  hear(edit state, "c1", ["s", "t"], free: 99_000)  // These copies meet the floor.
  var without_window = copy state
  expect first_plan(edit without_window) == ["s a1>b1"]

  announce(edit state, [each("a1", "b1")])
  expect first_plan(edit state) == []

  expect not try_transfer(edit state, "s", "a1", "b1", is_move: true)
}

test "evening out picks the same shard, whichever is urgent" {
  var state = State {}
  register(edit state, ["s", "t"], 500, 1)
  mark_urgent(edit state, [each("s", "t")])
  hear(edit state, "a1", ["s", "t"], free: 0)
  hear(edit state, "b1")
  expect first_plan(edit state) == ["s a1>b1"]
}
