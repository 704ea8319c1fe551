// Where a new copy may go. The planners only propose transfers, and `start_transfer` decides.
import ./shard { Holder, Replica, Shard, lacks_floor }
import ./state { State }
import ./node { Health, Node }
import ./units { max_shards_per_node }

// How many transfers may be unfinished at once.
pub data Limits { fetches_per_node: Int = 2, sends_per_node: Int = 2, transfers: Int = 100 }

// A node, with what the shards' rows add up to for it.
pub data Load {
  name: Text,
  rack: Text,
  health: Health,
  is_draining: Bool,
  in_maintenance_or_lagging: Bool,  // Either way, it's given no copies and takes no part in moves.
  free_bytes: Size,
  promised_bytes: Size,
  planned_bytes: Int,
  capacity_bytes: Int,  // what shards could take in all, so other files make a disk smaller
  shards: Int,
  fetches: Int,
  sends: Int,
}

pub fn load_of(state: State, name: Str, node: Node, now: Moment) -> Load {
  Load {
    name,
    rack: node.rack,
    health: node.health(now),
    is_draining: node.is_draining,
    in_maintenance_or_lagging: node.in_maintenance or node.is_lagging,
    free_bytes: node.free_bytes,
    promised_bytes: state.promised_bytes(name),
    planned_bytes: state.planned_bytes(name),
    capacity_bytes: state.stored_bytes(name) + node.free_bytes,
    shards: state.shard_count(name) + node.unknown_shards,
    fetches: state.fetch_count(name),
    sends: state.send_count(name),
  }
}

// This is negative if the disk has filled with something else since the promises were made.
pub fn Load.room(self) -> Int { Int(@free_bytes) - @promised_bytes }

// The fullness of a disk that has no space left.
pub const full = 1_000_000_000

// How full the disk will be when its plans are carried out, with `plus` more bytes on it.
pub fn Load.fullness(self, plus: Int = 0) -> Int {
  if @capacity_bytes == 0 { return full }

  // Plans can exceed a disk that has just shrunk, and it's then simply full.
  Int(i128(min(@planned_bytes + plus, @capacity_bytes)) * full / @capacity_bytes)
}

pub fn Load.can_send(self, limits: Limits) -> Bool {
  @health is :up and @sends < limits.sends_per_node
}

// Why a node can't be given a copy. Those that will pass by themselves come last.
pub type Obstacle =
  | lost
  | draining
  | maintenance
  | has_copy
  | rack_taken
  | no_room
  | too_many_shards
  | silent
  | busy

pub fn Load.obstacle_to(
  self,
  shard: Shard,
  limits: Limits,
  is_replacing: Bool = false,
) -> Obstacle? {
  if @health is :lost { return :lost }
  if @is_draining { return :draining }
  if @in_maintenance_or_lagging { return :maintenance }
  if shard.replicas.has(@name) { return :has_copy }
  @obstacle_to_new_copy(shard, limits, is_replacing)
}

// The obstacles that come after `has_copy`.
fn Load.obstacle_to_new_copy(self, shard: Shard, limits: Limits, is_replacing: Bool) -> Obstacle? {
  if shard.bars_rack(@rack, is_replacing) { return :rack_taken }
  if @room() < shard.size { return :no_room }
  if @shards >= max_shards_per_node { return :too_many_shards }
  if @health is :silent | :away { return :silent }
  if @fetches >= limits.fetches_per_node { return :busy }
  none
}

// Whether the node's copy is a canceled try, and it could take a new one once it has discarded that
// and has a free slot.
pub fn Load.could_try_again(self, shard: Shard, limits: Limits, is_replacing: Bool) -> Bool {
  some(:canceled(transfer)) = shard.replicas.get(@name)?.status else return false
  stopped = Load {
    ..self,
    free_bytes: @free_bytes + transfer.copied,
    promised_bytes: @promised_bytes - shard.bytes_to_come(transfer),
    shards: @shards - 1,
  }

  stopped.obstacle_to_new_copy(shard, limits, is_replacing) is none | some(:busy)
}

pub data Proposal { shard: Text, source: Text, target: Text, is_move: Bool = false }

// Returns false, and changes nothing, if the transfer isn't allowed. Proposals are made from an
// earlier state, so that's no error.
pub fn start_transfer(edit state: State, proposal: Proposal, limits: Limits, now: Moment) -> Bool {
  claim result == may_start(old state, proposal, limits, now)
  claim if not result { identical(state, old state) }
  claim if (old state).copies_match_nodes() { state.copies_match_nodes() }

  // The transfer is recorded on its shard, and no other row changes.
  claim if result {
    (old state).shards.row(proposal.shard) is some(was)
      and state.shards.row(proposal.shard) is some(it)
      and state.nodes.row(proposal.target) is some(node)
      and records(was, it, proposal, node.rack)
      and state.shards.differs_only_at(old state.shards, proposal.shard)
      and identical(state, State { ..old state, shards: state.shards })
  }

  // It takes up the shard's whole size and one slot of each kind, going by the rows.
  claim if result {
    (was, source, target) = (old state, proposal.source, proposal.target)
    was.shards.row(proposal.shard) is some(it)
      and state.bytes_in_rows_to(target) == was.bytes_in_rows_to(target) + it.size
      and state.transfers_in_rows_from(source) == was.transfers_in_rows_from(source) + 1
      and state.transfers_in_rows() == was.transfers_in_rows() + 1
  }

  claim if result {
    state.fetch_count(proposal.target) == min((old state).fetch_count(proposal.target) + 1, 1 << 50)
  }

  var shard = state.shards.get(proposal.shard) else return false
  source = load_of(state, proposal.source, state.nodes.get(proposal.source) else return false, now)
  target = load_of(state, proposal.target, state.nodes.get(proposal.target) else return false, now)
  if state.transfer_count() >= limits.transfers { return false }
  if not source.can_send(limits) { return false }

  if not shard.may_be_sent_by(source.name, state.floor_holders(shard, now)) { return false }

  responsive = state.responsive_holders(shard, now)
  if proposal.is_move and (source.in_maintenance_or_lagging or not shard.is_at_rest(responsive)) {
    return false
  }

  is_repair = shard.planned_count() < shard.wanted and not shard.plans_on(target.rack)
  if not is_repair and state.has_lagging_holder(shard) { return false }
  if not make_place(edit shard, proposal, target.rack) { return false }
  if target.obstacle_to(shard, limits) is not none { return false }

  holder = Holder { node: target.name, rack: target.rack }
  shard.start_fetch(holder, source.name, proposal.is_move, now)
  state.shards.put(proposal.shard, shard)
  true
}

// Takes any copy that's being moved or replaced out of the plan. Returns whether the plan then has
// a place for the new one.
fn make_place(edit shard: Shard, proposal: Proposal, rack: Str) -> Bool {
  proved require if proposal.is_move {
    shard.planned_count() == shard.wanted
      and every _, it in shard.replicas { it.status is :missing | :kept }
  }

  claim result == has_place_for(old shard, proposal, rack)
  claim if result {
    shard.planned_count() < shard.wanted
      and not shard.plans_on(rack)
      and shard.sources().has(proposal.source)
      and not shard.replicas.has(proposal.target)
  }

  claim shard.size == old shard.size and shard.wanted == old shard.wanted
  claim shard.planned_count() >= (old shard).planned_count() - 1
  claim if result {
    every node: Text { gives_way(old shard, shard, node, proposal, rack) }
  }

  claim if result {
    shard.replicas.count((_, it) => it.status is :fetching(_) | :canceled(_))
      == (old shard).replicas.count((_, it) => it.status is :fetching(_) | :canceled(_))
  }

  claim if result {
    shard.replicas.count(
      (_, r) => r.status is :fetching(it) | :canceled(it) and it.source == proposal.source
    )
      == (old shard).replicas.count(
        (_, r) => r.status is :fetching(it) | :canceled(it) and it.source == proposal.source
      )
  }

  if shard.replicas.has(proposal.target) or not shard.sources().has(proposal.source) {
    return false
  }

  leaving = if proposal.is_move { some(proposal.source) } else { shard.replaced_from(rack) }
  if leaving is some(node) { shard.make_way(node) }
  shard.planned_count() < shard.wanted and not shard.plans_on(rack)
}

// Starts those that are still allowed.
pub fn start_transfers(edit state: State, proposals: [Proposal], limits: Limits, now: Moment) {
  claim if (old state).copies_match_nodes() { state.copies_match_nodes() }

  for proposal in proposals { _ = start_transfer(edit state, proposal, limits, now) }
}

spec fn may_start(state: State, proposal: Proposal, limits: Limits, now: Moment) -> Bool {
  state.shards.row(proposal.shard) is some(shard)
    and state.nodes.row(proposal.target) is some(target)
    and state.has_heard_from(proposal.source, now)
    and state.has_heard_from(proposal.target, now)
    and not target.is_draining
    and not target.in_maintenance
    and not target.is_lagging
    and not (proposal.is_move and state.nodes.row(proposal.source)?.in_maintenance == true)
    and not (shard.replicas.get(proposal.source)?.has_maintenance_mark == true
      and state.meets_floor(shard, now))
    and has_place_for(shard, proposal, target.rack)
    and (fills_a_gap(shard, target.rack) or not state.has_lagging_holder(shard))
    and (not proposal.is_move or is_settled(shard, state, now))
    and state.promised_bytes(proposal.target) + shard.size <= target.free_bytes
    and state.shard_count(proposal.target) + target.unknown_shards < max_shards_per_node
    and state.fetch_count(proposal.target) < limits.fetches_per_node
    and state.send_count(proposal.source) < limits.sends_per_node
    and state.transfer_count() < limits.transfers
}

// A repair fills a gap in the plan, and a move takes its source's place there. A replacement takes
// that of a copy in maintenance, or of one that's away.
spec fn has_place_for(shard: Shard, proposal: Proposal, rack: Str) -> Bool {
  planned = shard.planned_count()
  can_swap = proposal.is_move or any _, it in shard.replicas { is_replaceable(shard, it) }
  ((planned < shard.wanted and not proposal.is_move) or (planned == shard.wanted and can_swap))
    and shard.replicas.get(proposal.source)?.status is some(:kept | :spare)
    and not shard.replicas.has(proposal.target)
    and every node, it in shard.replicas {
      if it.status is :kept | :fetching(_) and it.rack == rack {
        if proposal.is_move { node == proposal.source } else { is_replaceable(shard, it) }
      }
    }
}

// No copy has to leave the plan for one on this rack.
spec fn fills_a_gap(shard: Shard, rack: Str) -> Bool {
  shard.planned_count() < shard.wanted
    and every _, it in shard.replicas { it.rack != rack or it.status is not (:kept | :fetching(_)) }
}

// The copy is in maintenance, and the plan has fewer than its floor outside. Or it's away, in a
// full plan, while a draining node that isn't away has a copy to drop.
spec fn is_replaceable(shard: Shard, replica: Replica) -> Bool {
  is_for_floor = replica.has_maintenance_mark and lacks_floor(shard)
  is_for_drain = replica.is_away
    and shard.planned_count() >= shard.wanted
    and any _, it in shard.replicas {
      it.status is :kept | :spare and it.is_draining and not it.is_away
    }

  replica.status is :kept and (is_for_floor or is_for_drain)
}

spec fn is_settled(shard: Shard, state: State, now: Moment) -> Bool {
  every node, it in shard.replicas {
    it.status is :missing or (it.status is :kept and state.has_heard_from(node, now))
  }
}

// The target has all of the shard still to fetch, and at most one other copy has left the plan.
spec fn records(was: Shard, shard: Shard, proposal: Proposal, rack: Str) -> Bool {
  shard.size == was.size
    and shard.wanted == was.wanted
    and shard.replicas.get(proposal.target) is some(new)
    and new.rack == rack
    and not new.is_draining
    and new.status is :fetching(transfer)
    and transfer.source == proposal.source
    and transfer.is_move == proposal.is_move
    and transfer.copied == 0
    and every node: Text {
      node == proposal.target or gives_way(was, shard, node, proposal, rack)
    }
    and shard.planned_count() >= was.planned_count()
}

// A move makes its source's copy spare. A repair does that only to a replaceable one that's in its
// way, and no other copy is touched.
spec fn gives_way(was: Shard, shard: Shard, node: Str, proposal: Proposal, rack: Str) -> Bool {
  it = was.replicas.get(node) else return not shard.replicas.has(node)
  is_spare = shard.replicas.get(node) == Replica { ..it, status: :spare }
  if proposal.is_move {
    if node == proposal.source { is_spare } else { shard.replicas.get(node) == it }
  } else {
    is_in_the_way = it.rack == rack or was.planned_count() >= was.wanted
    shard.replicas.get(node) == it or (is_spare and is_replaceable(was, it) and is_in_the_way)
  }
}
