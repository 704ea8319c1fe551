// A shard's *floor* is the copies that have to stay on working nodes during planned work.
part of shard

fn floor_for(wanted: CopyCount) -> Int {
  if wanted >= 3 { 2 } else { 1 }
}

fn Replica.counts_for_floor(self, is_counted: Bool) -> Bool {
  @is_complete() and not @has_maintenance_mark and is_counted
}

// Only the copies on `counted` nodes can meet it. Each caller says which those are, since the shard
// doesn't know who is being heard from.
fn Shard.meets_floor(self, counted: [Text]) -> Bool {
  @replicas.any((node, first) => {
    first.counts_for_floor(counted.has(node))
      and (floor_for(@wanted) == 1 or @replicas.any((other, second) => {
        second.counts_for_floor(counted.has(other)) and second.rack != first.rack
      }))
  })
}

// Whether the shard keeps a node in maintenance from being switched off. An order to drop a copy
// may never have arrived, so that copy blocks too.
pub fn Shard.blocks(self, node: Str, counted: [Text]) -> Bool {
  @replicas.get(node) is some(it)
    and it.has_maintenance_mark
    and it.status is :kept | :spare | :dropping
    and not @meets_floor(counted)
}

// A node in maintenance starts only the sends of shards that block it.
pub fn Shard.may_be_sent_by(self, source: Str, counted: [Text]) -> Bool {
  @replicas.get(source)?.has_maintenance_mark != true or @blocks(source, counted)
}

// Whether the copy gives the floor a rack that it can't do without, while any is in maintenance.
fn Shard.floor_needs(self, node: Str, confirming: [Text]) -> Bool {
  claim if result {
    @replicas.get(node)?.has_maintenance_mark == false
      and any _, it in @replicas { it.has_maintenance_mark }
  }

  replica = @replicas.get(node) else return false
  if replica.has_maintenance_mark or not @replicas.any((_, it) => it.has_maintenance_mark) {
    return false
  }

  others = confirming.filter(other => other != node)
  not @meets_floor(others)
    and not @replicas.any(
      (other, it) => it.counts_for_floor(others.has(other)) and it.rack == replica.rack
    )
}

// A *long shot* is an ordinary repair that's being tried again on a node where it has failed three
// times. It would be a replacement, and not ordinary, if its rack had a copy in maintenance.
fn Copies.is_long_shot(self, node: Str, replica: Replica) -> Bool {
  replica.status is :fetching(_)
    and (@failures.get(node) else 0) >= tries_per_turn
    and not @replicas.any(
      (_, it) => it.is_complete() and it.has_maintenance_mark and it.rack == replica.rack
    )
}

// How many of a plan's copies are outside maintenance.
//
// The floor doesn't rely on a long shot. If it did, starting one would cancel a replacement, and
// two could take turns to keep any from being due. They're counted only in asking whether a full
// plan needs a new copy. There the fetch may itself be a replacement, and leaving it out would have
// one more copy replaced than the floor needs.
fn Copies.count_outside(
  self,
  is_in_plan: fn(Str, Replica) -> Bool,
  counts_long_shots: Bool,
) -> Int {
  @replicas.count((node, it) => {
    is_in_plan(node, it)
      and not it.has_maintenance_mark
      and (counts_long_shots or not @is_long_shot(node, it))
  })
}

// How many more copies the plan needs outside maintenance.
fn Shard.floor_gap(self) -> Int {
  claim (result > 0) == lacks_floor(self)

  is_full = @planned_count() >= @wanted
  floor_for(@wanted)
    - @copies().count_outside((_, it) => it.is_planned(), counts_long_shots: is_full)
}

// The plan has fewer than its floor outside maintenance.
pub spec fn lacks_floor(shard: Shard) -> Bool {
  outside = shard.replicas.count(
    (node, it) => it.status is :kept | :fetching(_)
      and not it.has_maintenance_mark
      and not is_discounted(shard, node, it)
  )
  outside < if shard.wanted < 3 { 1 } else { 2 }
}

// While the plan has a gap, its floor leaves out an ordinary repair on a node with three failures.
spec fn is_discounted(shard: Shard, node: Str, replica: Replica) -> Bool {
  shard.planned_count() < shard.wanted
    and replica.status is :fetching(_)
    and shard.failures_on(node) >= 3
    and every _, it in shard.replicas {
      not (it.status is :kept | :spare and it.has_maintenance_mark and it.rack == replica.rack)
    }
}
