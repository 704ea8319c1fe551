// The tests that `State.rules` makes of every change. Each goes by the stored rows, and shares no
// code with what it checks.
import ./node { Node }
import ./shard { Replica, Shard }
import ./state { State }

pub fn sizes_are_fixed(before: State, after: State) -> Bool {
  after.shards.all_changes(before.shards, (_, was, now) => {
    was is none or now is none or was?.size == now?.size
  })
}

pub fn new_drops_are_safe(before: State, after: State, now: Moment) -> Bool {
  after.shards.all_changes(before.shards, (_, was, changed) => {
    shard = changed else return true
    has_new_drop = shard.replicas.any((node, replica) => {
      replica.status is :dropping and was?.replicas.get(node)?.status != :dropping
    })

    not has_new_drop or is_confirmed(shard, after, now)
  })
}

// An order that's sent again changes no shard, so this starts from the node that has checked in.
pub fn repeated_drops_are_safe(before: State, after: State, now: Moment) -> Bool {
  after.nodes.all_changes(before.nodes, (name, _, _) => {
    if not has_checked_in(name, before, after) { return true }

    for row in after.shards.all_with_key(it => it.dropping_on, name) {
      if not is_confirmed(row.value(), after, now) { return false }
    }

    true
  })
}

fn has_checked_in(name: Str, before: State, after: State) -> Bool {
  after.nodes.get(name) is some(node) and before.nodes.get(name)?.sequence != node.sequence
}

fn is_confirmed(shard: Shard, state: State, now: Moment) -> Bool {
  racks = shard.replicas.filter_map((name, replica) => {
    node = try state.nodes.get(name)
    is_heard = not node.is_lost and 0s <= now - node.last_seen <= 30s
    if replica.status is :kept and is_heard { copy node.rack } else { none }
  })

  Set.of(racks).size >= shard.wanted
}

// Only a node's own word makes its copy count.
pub fn complete_copies_were_reported(before: State, after: State) -> Bool {
  after.shards.all_changes(before.shards, (_, was, changed) => {
    shard = changed else return true
    shard.replicas.all((name, replica) => {
      replica.status is not (:kept | :spare)
        or was?.replicas.get(name)?.status is some(:kept | :spare)
        or has_checked_in(name, before, after)
    })
  })
}

pub fn new_fetches_fit(before: State, after: State) -> Bool {
  after.shards.all_changes(before.shards, (_, was, changed) => {
    shard = changed else return true
    shard.replicas.all((name, replica) => {
      is_new =
        replica.status is :fetching(_) and was?.replicas.get(name)?.status is not some(:fetching(_))

      not is_new
        or after.nodes.get(name) is some(node) and after.promised_bytes(name) <= node.free_bytes
    })
  })
}

// A copy carries its node's rack and draining mark, and an edit to either row could part them.
pub fn copies_follow_nodes(before: State, after: State) -> Bool {
  after.shards.all_changes(before.shards, (_, was, changed) => {
    shard = changed else return true
    shard.replicas.all((name, replica) => {
      is_as_it_was = was?.replicas.get(name) is some(earlier)
        and earlier.rack == replica.rack
        and earlier.is_draining == replica.is_draining

      is_as_it_was or describes(replica, after.nodes.get(name))
    })
  })
}

pub fn nodes_take_their_copies(before: State, after: State) -> Bool {
  after.nodes.all_changes(before.nodes, (name, was, node) => {
    if was?.rack == node?.rack and was?.is_draining == node?.is_draining { return true }

    after.shards_on(name).all(key => {
      after.shards.get(key)?.replicas.get(name) is some(replica) and describes(replica, node)
    })
  })
}

fn describes(replica: Replica, node: Node?) -> Bool {
  node?.rack == replica.rack and node?.is_draining == replica.is_draining
}

// How far a change moves a node's totals, going by the rows that it edits.
data Shift { promised_bytes: Int = 0, fetches: Int = 0, sends: Int = 0 }

// The prover can't see into an index's sums, so each change is checked against them instead.
pub fn totals_add_up(before: State, after: State) -> Bool {
  var shifts = Map<Text, Shift>()
  _ = after.shards.all_changes(before.shards, (_, was, now) => {
    if was is some(shard) { add_transfers(edit shifts, shard, -1) }
    if now is some(shard) { add_transfers(edit shifts, shard, 1) }
    true
  })

  Int(after.transfer_count()) - before.transfer_count() == shifts.values().sum(it => it.fetches)
    and shifts.all((node, shift) => {
      Int(after.promised_bytes(node)) - before.promised_bytes(node) == shift.promised_bytes
        and after.fetch_count(node) - before.fetch_count(node) == shift.fetches
        and Int(after.send_count(node)) - before.send_count(node) == shift.sends
    })
}

fn add_transfers(edit shifts: Map<Text, Shift>, shard: Shard, sign: Int) {
  for node, replica in shard.replicas {
    if replica.status is :fetching(transfer) | :canceled(transfer) {
      edit target = shifts.get_or_insert(node, Shift {})
      target.promised_bytes += sign * (shard.size - transfer.copied)
      target.fetches += sign
      shifts.get_or_insert(transfer.source, Shift {}).sends += sign
    }
  }
}

// Otherwise an old report could be taken for news.
pub fn sequences_only_rise(before: State, after: State) -> Bool {
  after.nodes.all_changes(before.nodes, (name, _, _) => has_not_fallen(name, before, after))
    and after.removed.all_changes(
      before.removed,
      (name, _, _) => has_not_fallen(name, before, after),
    )
}

fn has_not_fallen(node: Str, before: State, after: State) -> Bool {
  was = before.last_sequence(node) else return true
  after.last_sequence(node) is some(now) and now >= was
}
