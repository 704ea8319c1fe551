// Windows of planned work. A node is in maintenance while it or its rack has one.
//
// Its copies carry that mark too, but a rack may have too many to edit in one change. So a node can
// *lag*, with all its copies still marked the other way, until the task at the end gets to it.
import tasks
import server/rules
import ./node { Node }
import ./shard { is_marked }
import ./state { State, database }

// What a window is for.
pub type Scope = node(Text) | rack(Text)

pub fn Scope.nodes(self, state: State) -> List<Text> {
  match self {
    :node(name) => if state.nodes.has(name) { [name] } else { [] }
    :rack(rack) => state.nodes.all().keys().filter(name => state.nodes.get(name)?.rack == rack)
  }
}

// Returns none unless its window is open.
pub fn Scope.until(self, state: State, now: Moment) -> Moment? {
  end = try match self {
    :node(name) => state.node_windows.get(name)
    :rack(rack) => state.rack_windows.get(rack)
  }

  if now < end { end } else { none }
}

// Returns none unless the node is in maintenance.
pub fn until(state: State, name: Str, node: Node, now: Moment) -> Moment? {
  match (Scope.node(name).until(state, now), Scope.rack(node.rack).until(state, now)) {
    (some(own), some(racks)) => max(own, racks)
    (own, racks) => own else racks
  }
}

// Opens a window or replaces its end. With no `end`, closes it.
pub fn set_window(edit state: State, scope: Scope, end: Moment?, most: Int = copies_per_change) {
  claim if (old state).copies_match_nodes() { state.copies_match_nodes() }

  save_window(edit state, scope, end)
  follow_windows(edit state, most)
}

fn save_window(edit state: State, scope: Scope, end: Moment?) {
  match (scope, end) {
    (:node(name), some(at)) => state.node_windows.put(name, at)
    (:rack(rack), some(at)) => state.rack_windows.put(rack, at)
    (:node(name), none) => state.node_windows.remove(name)
    (:rack(rack), none) => state.rack_windows.remove(rack)
  }
}

// Check-ins wait for a change, so one marks only this many copies, or else those of one node.
const copies_per_change = 1000

pub fn are_small(state: State, nodes: [Text], most: Int = copies_per_change) -> Bool {
  nodes.sum(node => state.shard_count(node)) <= most
}

// Takes nodes into or out of maintenance, and their copies too if they have at most `most`.
fn follow_windows(edit state: State, most: Int) {
  claim if (old state).copies_match_nodes() { state.copies_match_nodes() }

  var changing = List<Text>()
  for name in state.nodes.all().keys() {
    var node = state.nodes.get(name) else continue
    has_window = state.has_window_for(name, node.rack)
    if node.in_maintenance == has_window { continue }

    node.set_maintenance(has_window)
    state.nodes.put(name, node)
    changing.push(name)
  }

  if are_small(state, changing, most) { catch_up(edit state, changing) }
}

pub fn lagging_nodes(state: State) -> List<Text> {
  state.nodes.all().keys().filter(name => state.is_lagging(name))
}

// Catches up the next lagging node, and as many more as keep the change to `most` copies.
pub fn catch_up_next(edit state: State, most: Int = copies_per_change) {
  claim if (old state).copies_match_nodes() { state.copies_match_nodes() }

  var batch = List<Text>(), copies = 0
  for node in lagging_nodes(state) {
    copies += state.shard_count(node)
    if copies > most and not batch.is_empty() { break }
    batch.push(node)
  }

  catch_up(edit state, batch)
}

// Gives the nodes' copies the right mark, which ends their lag.
fn catch_up(edit state: State, nodes: [Text]) {
  claim if (old state).copies_match_nodes() { state.copies_match_nodes() }

  leaving = nodes.filter(name => state.nodes.get(name)?.in_maintenance == false)
  entering = nodes.filter(name => state.nodes.get(name)?.in_maintenance == true)
  mark_copies(edit state, leaving, has_mark: false)
  mark_copies(edit state, entering, has_mark: true)
  end_lag(edit state, nodes)
}

fn end_lag(edit state: State, nodes: [Text]) {
  claim identical(state, State { ..old state, nodes: state.nodes })
  claim every name: Text {
    has_caught_up(nodes.has(name), (old state).nodes.row(name), state.nodes.row(name))
  }

  for done, name in nodes {
    invariant every key: Text {
      has_caught_up(nodes[..done].has(key), (old state).nodes.row(key), state.nodes.row(key))
    }

    _ = state.nodes.update(name, node => { node.is_lagging = false })
  }
}

spec fn has_caught_up(is_named: Bool, was: Node?, now: Node?) -> Bool {
  if is_named and was is some(before) {
    now == Node { ..before, is_lagging: false }
  } else {
    now == was
  }
}

fn mark_copies(edit state: State, nodes: [Text], has_mark: Bool) {
  claim identical(state, State { ..old state, shards: state.shards })
  claim every name: Text {
    every node: Text {
      is_marked(
        nodes.has(node),
        has_mark,
        (old state).copy_of(name, node),
        state.copy_of(name, node),
      )
    }
  }

  names = state.shards_on_any(nodes)
  for name in names {
    invariant every key: Text {
      if names.has(key) and not _rest.has(key) {
        every node: Text {
          is_marked(
            nodes.has(node),
            has_mark,
            (old state).copy_of(key, node),
            state.copy_of(key, node),
          )
        }
      } else {
        identical(state.shards.row(key), (old state).shards.row(key))
      }
    }

    _ = state.shards.update(name, shard => shard.set_maintenance_mark(nodes, has_mark))
  }
}

fn windows(state: State) -> List<(Scope, Moment)> {
  state.node_windows.all().map(row => (Scope.node(row.key()), row.value()))
    + state.rack_windows.all().map(row => (Scope.rack(row.key()), row.value()))
}

pub fn close_ended(edit state: State, now: Moment) {
  claim if (old state).copies_match_nodes() { state.copies_match_nodes() }

  for (scope, end) in windows(state) {
    if end <= now { save_window(edit state, scope, none) }
  }

  follow_windows(edit state, copies_per_change)
}

// It's woken when nodes begin to lag, and when some have caught up.
const lag_changed = tasks.Notify.new()

// Gives the nodes' copies a while to follow a change that has just been saved.
pub fn wait_for_copies(scope: Scope) {
  nodes = scope.nodes(database.state())
  lag_changed.wake_all()
  _ = lag_changed.wait_until(10s, () => not nodes.any(node => database.state().is_lagging(node)))
}

// No window is shorter than this, so each is seen before it ends.
const pause = 1s

// Closes each window as it ends, and has lagging nodes catch up.
pub fn run() {
  while not tasks.is_canceled() {
    time_left = windows(database.state()).map(((_, end)) => end - Clock.now()).min() else pause
    if time_left <= 0s {
      database.change(rules.no_caller(), (state, tx) => {
        tx.allow_when_full()
        close_ended(edit state, tx.now)
      })
    } else if lagging_nodes(database.state()).is_empty() {
      _ = lag_changed.wait(min(time_left, pause))
    } else {
      database.change(rules.no_caller(), (state, tx) => {
        tx.allow_when_full()
        catch_up_next(edit state)
      })

      lag_changed.wake_all()
    }
  }
}
