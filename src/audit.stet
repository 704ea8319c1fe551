// The tests that `State.rules` makes of every change. Each goes by the stored rows, and shares no
// code with what it checks.
import ./node { Node }
import ./shard { Replica, Shard }
import ./state { State }

pub data Findings {
  sizes_are_fixed: Bool = true,
  drops_are_safe: Bool = true,
  copies_were_reported: Bool = true,
  fetches_fit: Bool = true,
  copies_match_nodes: Bool = true,
  totals_add_up: Bool = true,
}

// A change may edit all of a node's shards, so the tests share one pass over them.
pub fn audit(before: State, after: State, now: Moment) -> Findings {
  var found = Findings {}, shifts = Map<Text, Shift>()
  _ = after.shards.all_changes(before.shards, (_, was, changed) => {
    if was is some(shard) { add_transfers(edit shifts, shard, -1) }
    shard = changed else return true
    add_transfers(edit shifts, shard, 1)

    if was is not none and was?.size != shard.size { found.sizes_are_fixed = false }
    for name, replica in shard.replicas {
      earlier = was?.replicas.get(name)
      if earlier == replica { continue }

      if not describes(replica, after.nodes.get(name)) { found.copies_match_nodes = false }
      match (earlier?.status, replica.status) {
        (some(:dropping), :dropping) | (some(:kept | :spare), :kept | :spare) => {}
        (some(:fetching(_)), :fetching(_)) | (_, :missing | :canceled(_)) => {}
        (some(:canceled(_)), :fetching(it)) if it.copied == shard.size => {}  // It needs no room.
        (_, :dropping) => if not can_drop(name, shard, after, now) { found.drops_are_safe = false }
        (_, :fetching(_)) => if not has_room(name, after) { found.fetches_fit = false }
        (_, :kept | :spare) => if not has_checked_in(name, before, after) {
          found.copies_were_reported = false
        }
      }
    }

    true
  })

  if not repeated_drops_are_safe(before, after, now) { found.drops_are_safe = false }
  if not nodes_take_their_copies(before, after) { found.copies_match_nodes = false }
  found.totals_add_up = totals_add_up(before, after, shifts)
  found
}

// An order that's sent again changes no shard, so this starts from the node that has checked in.
fn repeated_drops_are_safe(before: State, after: State, now: Moment) -> Bool {
  after.nodes.all_changes(before.nodes, (name, _, _) => {
    if not has_checked_in(name, before, after) { return true }

    for row in after.shards.all_with_key(it => it.dropping_on, name) {
      if not can_drop(name, row.value(), after, now) { return false }
    }

    true
  })
}

fn has_checked_in(name: Str, before: State, after: State) -> Bool {
  after.nodes.get(name) is some(node) and before.nodes.get(name)?.sequence != node.sequence
}

fn can_drop(node: Str, shard: Shard, state: State, now: Moment) -> Bool {
  is_confirmed(shard, state, now) and keeps_floor(shard.replicas[node], shard, state, now)
}

fn is_confirmed(shard: Shard, state: State, now: Moment) -> Bool {
  racks_heard_from(shard, state, now, it => it.status is :kept).size >= shard.wanted
}

fn keeps_floor(dropped: Replica, shard: Shard, state: State, now: Moment) -> Bool {
  if shard.replicas.any((name, _) => state.nodes.get(name)?.is_lagging == true) { return false }
  if dropped.has_maintenance_mark or shard.replicas.all((_, it) => not it.has_maintenance_mark) {
    return true
  }

  racks = racks_heard_from(
    shard,
    state,
    now,
    it => it.status is :kept | :spare and not it.has_maintenance_mark,
  )
  racks.has(dropped.rack) or racks.size >= if shard.wanted < 3 { 1 } else { 2 }
}

fn racks_heard_from(
  shard: Shard,
  state: State,
  now: Moment,
  counts: fn(Replica) -> Bool,
) -> Set<Text> {
  Set.of(shard.replicas.filter_map((name, replica) => {
    node = try state.nodes.get(name)
    is_heard = not node.is_lost
      and not node.is_away
      and 0s <= now - node.last_seen <= 30s
      and state.heard_since_start.has(name)
    if counts(replica) and is_heard { copy node.rack } else { none }
  }))
}

fn has_room(name: Str, state: State) -> Bool {
  state.nodes.get(name) is some(node) and state.promised_bytes(name) <= node.free_bytes
}

// A copy carries its node's rack and marks, so an edit to the node alone could part them.
fn nodes_take_their_copies(before: State, after: State) -> Bool {
  after.nodes.all_changes(before.nodes, (name, was, node) => {
    if marks_of(was) == marks_of(node) { return true }

    after.shards_on(name).all(key => {
      after.shards.read(key, shard => describes(shard.replicas[name], node)) == true
    })
  })
}

fn describes(replica: Replica, node: Node?) -> Bool {
  marks_of(node)
    == (replica.rack, replica.is_draining, replica.has_maintenance_mark, replica.is_away)
}

fn marks_of(row: Node?) -> (Text, Bool, Bool, Bool)? {
  node = try row
  (node.rack, node.is_draining, node.in_maintenance != node.is_lagging, node.is_away)
}

pub fn nodes_match_windows(before: State, after: State) -> Bool {
  has_same_windows = after.node_windows.all_changes(before.node_windows, (_, _, _) => false)
    and after.rack_windows.all_changes(before.rack_windows, (_, _, _) => false)
  if has_same_windows {
    after.nodes.all_changes(before.nodes, (name, _, _) => matches_windows(name, after))
  } else {
    after.nodes.all().keys().all(name => matches_windows(name, after))
  }
}

fn matches_windows(name: Str, state: State) -> Bool {
  node = state.nodes.get(name) else return true
  node.in_maintenance == (state.node_windows.has(name) or state.rack_windows.has(node.rack))
}

// How far a change moves a node's totals, going by the rows that it edits.
data Shift { promised_bytes: Int = 0, fetches: Int = 0, sends: Int = 0 }

fn add_transfers(edit shifts: Map<Text, Shift>, shard: Shard, sign: Int) {
  for node, replica in shard.replicas {
    if replica.status is :fetching(transfer) | :canceled(transfer) {
      edit target = shifts.get_or_insert(node, Shift {})
      target.promised_bytes += sign * (shard.size - transfer.copied)
      target.fetches += sign
      shifts.get_or_insert(transfer.source, Shift {}).sends += sign
    }
  }
}

// The prover can't see into an index's sums, so each change is checked against them instead.
fn totals_add_up(before: State, after: State, shifts: Map<Text, Shift>) -> Bool {
  Int(after.transfer_count()) - before.transfer_count() == shifts.values().sum(it => it.fetches)
    and shifts.all((node, shift) => {
      Int(after.promised_bytes(node)) - before.promised_bytes(node) == shift.promised_bytes
        and after.fetch_count(node) - before.fetch_count(node) == shift.fetches
        and Int(after.send_count(node)) - before.send_count(node) == shift.sends
    })
}

// Otherwise an old report could be taken for news.
pub fn sequences_only_rise(before: State, after: State) -> Bool {
  after.nodes.all_changes(before.nodes, (name, _, _) => has_not_fallen(name, before, after))
    and after.removed.all_changes(
      before.removed,
      (name, _, _) => has_not_fallen(name, before, after),
    )
}

fn has_not_fallen(node: Str, before: State, after: State) -> Bool {
  was = before.last_sequence(node) else return true
  after.last_sequence(node) is some(now) and now >= was
}
