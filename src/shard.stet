// One shard, and the rules about its copies. Only this module can change a copy.
//
// A shard's *plan* is the copies that are meant to stay. Nodes may report any copies at all, so
// every edit ends by choosing the plan again, in `replan`.
//
// This file has the stored types and the plain edits. Each of its parts has one subject's rules.
part shard/drop
part shard/failures
part shard/floor
part shard/plan
part shard/progress
part shard/queue
part shard/replacement

import server/store
import ./units { CopyCount, Count, ShardSize, max_copies, max_shard_bytes }

pub type CopiedBytes = Int where 0 <= it <= max_shard_bytes

pub data Transfer {
  source: Text,
  is_move: Bool,  // It takes the place of its source's copy.
  copied: CopiedBytes = 0,
  most_copied: CopiedBytes = 0,  // so that starting over doesn't count as getting further
  advanced_at: Moment,
  // It's canceled only because its source went before it had every byte.
  is_orphaned: Bool = false,
}

pub type Status =
  | kept                // complete, and in the plan
  | spare               // complete, and not in the plan
  | dropping            // Its node has been told to drop it, so it may go at any moment.
  | missing             // It was complete, but its node is lost.
  | fetching(Transfer)  // unfinished, and in the plan
  | canceled(Transfer)  // unfinished, and not in the plan. Its node may not have stopped yet.

pub fn Status.word(self) -> Str {
  match self {
    :kept => "kept"
    :spare => "spare"
    :dropping => "dropping"
    :missing => "missing"
    :fetching(_) => "fetching"
    :canceled(_) => "canceled"
  }
}

// A copy carries its node's rack and *marks*, so that a shard's row alone settles its plan. In this
// module, a copy "in maintenance" is one with that mark, which is out of date while its node lags.
pub data Replica {
  rack: Text,
  is_draining: Bool,
  status: Status,
  has_maintenance_mark: Bool = false,
  is_away: Bool = false,
}

pub Replica is store.Row { has_maintenance_mark as "in_maintenance" }

pub fn Replica.is_planned(self) -> Bool { @status is :kept | :fetching(_) }
pub fn Replica.is_complete(self) -> Bool { @status is :kept | :spare }

pub fn Replica.transfer(self) -> Transfer? {
  match @status {
    :fetching(transfer) | :canceled(transfer) => transfer
    :kept | :spare | :dropping | :missing => none
  }
}

pub type Shard {
  pub readonly size: ShardSize,
  pub readonly wanted: CopyCount,
  pub readonly replicas: Map<Text, Replica> = Map(),  // by node

  // How often each node was at either end of a failed transfer, since one last succeeded.
  failures: Map<Text, Int> = Map(),
  pub readonly failed_at: Moment? = none,  // the latest failure, which older data doesn't have
  pub readonly is_urgent: Bool = false,
}
  // The plan never has two copies on one rack.
  claim racks_are_apart(@replicas)

  // Only `start_fetch` begins a transfer, or has one drawn from another source.
  claim every method except [start_fetch] {
    every node: Text {
      if @replicas.get(node)?.transfer() is some(it) {
        (old @replicas).get(node)?.transfer()?.source == it.source
      }
    }
  }

pub Shard is store.Row

fn racks_are_apart(replicas: Map<Text, Replica>) -> Bool {
  every node, replica in replicas {
    every other_node, other in replicas {
      node == other_node
        or replica.rack != other.rack
        or not (replica.is_planned() and other.is_planned())
    }
  }
}

// Its node has the whole shard, as far as is known.
pub spec fn is_whole(replica: Replica?) -> Bool {
  replica?.status is some(:kept | :spare | :dropping)
}

pub fn Shard.new(size: ShardSize, wanted: CopyCount) -> Shard { Shard { size, wanted } }

pub fn Shard.planned_count(self) -> Int {
  claim result == @replicas.count((_, it) => it.status is :kept | :fetching(_))

  @replicas.count((_, it) => it.is_planned())
}

pub fn Shard.plans_on(self, rack: Str) -> Bool {
  @replicas.any((_, it) => it.is_planned() and it.rack == rack)
}

pub fn Shard.is_complete_on(self, rack: Str) -> Bool {
  @replicas.any((_, it) => it.is_complete() and it.rack == rack)
}

// The nodes that the shard can be fetched from.
pub fn Shard.sources(self) -> List<Text> {
  claim every node: Text {
    result.has(node) == (@replicas.get(node)?.status is some(:kept | :spare))
  }

  @replicas.filter_map((node, it) => if it.is_complete() { copy node } else { none })
}

// What has been copied is already missing from the node's free space, so only the rest is owed.
pub fn Shard.bytes_to_come(self, transfer: Transfer) -> Size { @size - transfer.copied }

pub fn Shard.bytes_on_disk(self, replica: Replica) -> Size {
  if replica.transfer() is some(transfer) { transfer.copied } else { @size }
}

// Whether the shard has just the copies that it should, all of them on `responsive` nodes.
pub fn Shard.is_at_rest(self, responsive: [Text]) -> Bool {
  @planned_count() == @wanted and @replicas.all((node, it) => {
    it.status is :missing or (it.status is :kept and responsive.has(node))
  })
}

// ## Edits

// The node that a copy is on.
pub data Holder {
  node: Text,
  rack: Text,
  is_draining: Bool = false,
  has_maintenance_mark: Bool = false,
}

pub fn Holder.replica(self, take status: Status) -> Replica {
  Replica {
    rack: @rack,
    is_draining: @is_draining,
    status,
    has_maintenance_mark: @has_maintenance_mark,
  }
}

pub fn Shard.set_wanted(edit self, wanted: CopyCount) {
  claim @wanted == wanted and @is_replanned_from(old self)

  @wanted = wanted
  replan(edit self)
}

pub fn Shard.set_urgent(edit self, is_urgent: Bool) { @is_urgent = is_urgent }

pub fn Shard.start_fetch(edit self, target: Holder, source: Str, is_move: Bool, now: Moment) {
  proved require not @replicas.has(target.node)
    and not @plans_on(target.rack)
    and not target.is_draining
    and not target.has_maintenance_mark
  proved require @planned_count() < @wanted and @sources().has(source)

  @replicas[target.node] = target.replica(:fetching(Transfer { source, is_move, advanced_at: now }))
}

// Takes a copy out of the plan, as before the `start_fetch` that moves or replaces it.
pub fn Shard.make_way(edit self, node: Str) {
  claim @planned_count()
    == (old self).planned_count()
      - if (old @replicas).get(node)?.is_planned() == true { 1 } else { 0 }

  replica = @replicas.get(node) else return
  @replicas[node] = Replica { ..replica, status: out_of_plan(replica.status) }
}

pub fn Shard.cancel_fetch(edit self, node: Str) {
  claim @wanted == old @wanted and @is_replanned_from(old self)
  claim (old @replicas).get(node)?.status is some(:fetching(_)) or identical(self, old self)

  if @replicas.get(node) is some(replica) and replica.status is :fetching(transfer) {
    @replicas[node] = Replica { ..replica, status: :canceled(transfer) }
    replan(edit self)
  }
}

pub fn Shard.set_draining(edit self, node: Str, is_draining: Bool) {
  claim @is_edited_at(old self, node)
  claim if (old @replicas).get(node) is some(was) {
    is_replanned(Replica { ..was, is_draining }, @replicas.get(node))
  } else {
    not @replicas.has(node)
  }

  replica = @replicas.get(node) else return
  @replicas[node] = Replica { ..replica, is_draining }
  replan(edit self)
}

// A rack's copies are marked together, so that none takes the place of a neighbor that went first.
pub fn Shard.set_maintenance_mark(edit self, nodes: [Text], has_mark: Bool) {
  claim every node: Text {
    is_marked(nodes.has(node), has_mark, (old @replicas).get(node), @replicas.get(node))
  }

  for node, edit replica in @replicas {
    if nodes.has(node) { replica.has_maintenance_mark = has_mark }
  }

  replan(edit self)
}

pub spec fn is_marked(is_named: Bool, has_mark: Bool, was: Replica?, now: Replica?) -> Bool {
  if is_named and was is some(it) {
    is_replanned(Replica { ..it, has_maintenance_mark: has_mark }, now)
  } else {
    is_replanned(was, now)
  }
}

// The node's transfers end, but a complete copy stays in the plan.
pub fn Shard.set_away(edit self, node: Str) {
  claim @is_edited_at(old self, node)
  claim if (old @replicas).get(node) is some(was) and was.transfer() is none {
    is_replanned(Replica { ..was, is_away: true }, @replicas.get(node))
  } else {
    not @replicas.has(node)
  }

  replica = @replicas.get(node) else return
  if replica.transfer() is none {
    @replicas[node] = Replica { ..replica, is_away: true }
  } else {
    @replicas.swap_remove(node)
  }

  replan(edit self)
}

// A complete copy is remembered, to show operators where it was. If the node comes back, its report
// says what it really has.
pub fn Shard.lose(edit self, node: Str) {
  claim @is_edited_at(old self, node)
  claim if @replicas.get(node) is some(it) {
    (old @replicas).get(node) is some(was) and it == Replica { ..was, status: :missing }
  }

  replica = @replicas.swap_remove(node) else return
  if replica.is_complete() { @replicas[node] = Replica { ..replica, status: :missing } }
  replan(edit self)
}

pub fn Shard.forget(edit self, node: Str) {
  claim @is_edited_at(old self, node) and not @replicas.has(node)

  @replicas.swap_remove(node)
  replan(edit self)
}
