// How many new copies a shard needs, and which of its copies give up their places for them. One in
// maintenance is replaced for the floor, and one that's away is replaced for a drain.
part of shard

// How many copies have yet to be given a node, to fill the plan, keep the floor or finish a drain.
pub fn Shard.copies_to_place(self) -> Int {
  max(@wanted - @planned_count(), max(@floor_gap(), @drain_gap()))
}

// A draining node is waiting to drop its copy, which no node that's away can confirm.
fn Copies.is_being_drained(self) -> Bool {
  @replicas.any((_, it) => it.is_complete() and it.is_draining and not it.is_away)
}

// So for as long as a drain waits, an away node's copy yields its place to any other.
fn Copies.gives_way_to_drain(self, replica: Replica) -> Bool {
  replica.is_away and @is_being_drained()
}

// How many more copies the plan needs before a draining node can drop its own.
fn Shard.drain_gap(self) -> Int {
  if not @copies().is_being_drained() { return 0 }

  @wanted - @replicas.count((_, it) => it.is_planned() and not it.is_away)
}

// The plan has all that the drain needs, except that this copy is away.
fn Shard.holds_up_drain(self, replica: Replica) -> Bool {
  replica.status is :kept and @copies().gives_way_to_drain(replica) and @planned_count() >= @wanted
}

pub fn Shard.drain_waits_for_away(self) -> Bool { @replicas.any((_, it) => @holds_up_drain(it)) }

fn Shard.is_replaceable(self, replica: Replica) -> Bool {
  (replica.status is :kept and replica.has_maintenance_mark and @floor_gap() > 0)
    or @holds_up_drain(replica)
}

// Whether a copy may give its place in the plan to a new one, for the floor or for a drain.
pub fn Shard.may_replace(self) -> Bool { @replicas.any((_, it) => @is_replaceable(it)) }

// Whether the plan has a copy on the rack that a new one can't replace.
pub fn Shard.bars_rack(self, rack: Str, is_replacing: Bool) -> Bool {
  @replicas.any(
    (_, it) => it.is_planned() and it.rack == rack and not (is_replacing and @is_replaceable(it))
  )
}

// The copy that has to leave the plan, for it to get a new one on this rack.
pub fn Shard.replaced_from(self, rack: Str) -> Text? {
  claim if result is some(node) {
    @replicas.get(node) is some(it)
      and @is_replaceable(it)
      and (it.rack == rack or @planned_count() >= @wanted)
  }

  claim if @may_replace() and @planned_count() >= @wanted { result is not none }
  claim every node, it in @replicas {
    if @is_replaceable(it) and it.rack == rack { result == node }
  }

  for node, it in @replicas {
    invariant every done, its in @replicas {
      _rest.has(done) or its.rack != rack or not @is_replaceable(its)
    }

    if it.rack == rack and @is_replaceable(it) { return node }
  }

  if @planned_count() < @wanted { return none }

  // Replacing one of these serves the floor too.
  for node, it in @replicas {
    if @holds_up_drain(it) { return node }
  }

  for node, it in @replicas {
    if @is_replaceable(it) { return node }
  }

  none
}
