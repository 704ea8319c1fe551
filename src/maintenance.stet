// Windows of planned work. A node is in maintenance while it or its rack has one.
import tasks
import server/rules
import ./node { Node }
import ./shard { is_marked }
import ./state { State, database }

// What a window is for.
pub type Scope = node(Text) | rack(Text)

pub fn Scope.nodes(self, state: State) -> List<Text> {
  match self {
    :node(name) => if state.nodes.has(name) { [name] } else { [] }
    :rack(rack) => state.nodes.all().keys().filter(name => state.nodes.get(name)?.rack == rack)
  }
}

// Returns none unless its window is open.
pub fn Scope.until(self, state: State, now: Moment) -> Moment? {
  end = try match self {
    :node(name) => state.node_windows.get(name)
    :rack(rack) => state.rack_windows.get(rack)
  }

  if now < end { end } else { none }
}

// Returns none unless the node is in maintenance.
pub fn until(state: State, name: Str, node: Node, now: Moment) -> Moment? {
  match (Scope.node(name).until(state, now), Scope.rack(node.rack).until(state, now)) {
    (some(own), some(racks)) => max(own, racks)
    (own, racks) => own else racks
  }
}

// Opens a window or replaces its end. With no `end`, closes it.
pub fn set_window(edit state: State, scope: Scope, end: Moment?) {
  claim if (old state).copies_match_nodes() { state.copies_match_nodes() }

  match (scope, end) {
    (:node(name), some(at)) => state.node_windows.put(name, at)
    (:rack(rack), some(at)) => state.rack_windows.put(rack, at)
    (:node(name), none) => state.node_windows.remove(name)
    (:rack(rack), none) => state.rack_windows.remove(rack)
  }

  // Nothing changes for a node that has another window too.
  changing = scope.nodes(state).filter(name => {
    state.nodes.get(name) is some(it) and it.in_maintenance != state.has_window_for(name, it.rack)
  })

  mark_nodes(edit state, changing, in_maintenance: end is not none)
  mark_copies(edit state, changing, in_maintenance: end is not none)
}

fn mark_nodes(edit state: State, nodes: [Text], in_maintenance: Bool) {
  claim identical(state, State { ..old state, nodes: state.nodes })
  claim every name: Text {
    has_mark(nodes.has(name), in_maintenance, (old state).nodes.row(name), state.nodes.row(name))
  }

  for done, name in nodes {
    invariant every key: Text {
      has_mark(
        nodes[..done].has(key),
        in_maintenance,
        (old state).nodes.row(key),
        state.nodes.row(key),
      )
    }

    _ = state.nodes.update(name, node => {
      node.in_maintenance = in_maintenance
      if not in_maintenance { node.maintenance_ends += 1 }
    })
  }
}

spec fn has_mark(is_named: Bool, in_maintenance: Bool, was: Node?, now: Node?) -> Bool {
  if is_named and was is some(before) {
    now is some(after)
      and after == Node { ..before, in_maintenance, maintenance_ends: after.maintenance_ends }
  } else {
    now == was
  }
}

fn mark_copies(edit state: State, nodes: [Text], in_maintenance: Bool) {
  claim identical(state, State { ..old state, shards: state.shards })
  claim every name: Text {
    every node: Text {
      is_marked(
        nodes.has(node),
        in_maintenance,
        (old state).copy_of(name, node),
        state.copy_of(name, node),
      )
    }
  }

  names = state.shards_on_any(nodes)
  for name in names {
    invariant every key: Text {
      if names.has(key) and not _rest.has(key) {
        every node: Text {
          is_marked(
            nodes.has(node),
            in_maintenance,
            (old state).copy_of(key, node),
            state.copy_of(key, node),
          )
        }
      } else {
        identical(state.shards.row(key), (old state).shards.row(key))
      }
    }

    _ = state.shards.update(name, shard => shard.set_maintenance(nodes, in_maintenance))
  }
}

fn windows(state: State) -> List<(Scope, Moment)> {
  state.node_windows.all().map(row => (Scope.node(row.key()), row.value()))
    + state.rack_windows.all().map(row => (Scope.rack(row.key()), row.value()))
}

pub fn close_ended(edit state: State, now: Moment) {
  claim if (old state).copies_match_nodes() { state.copies_match_nodes() }

  for (scope, end) in windows(state) {
    if end <= now { set_window(edit state, scope, none) }
  }
}

// No window is shorter than this, so each is seen before it ends.
const pause = 1s

// Closes each window as it ends.
pub fn run() {
  loop {
    time_left = windows(database.state()).map(((_, end)) => end - Clock.now()).min() else pause
    if time_left <= 0s {
      database.change(rules.no_caller(), (state, tx) => {
        tx.allow_when_full()
        close_ended(edit state, tx.now)
      })
    } else if tasks.sleep(min(time_left, pause)) is not :woke {
      return
    }
  }
}
