// One shard, and the rules about its copies. Only this module can change a copy.
//
// A shard's *plan* is the copies that are meant to stay. Nodes may report any copies at all, so
// every edit ends by choosing the plan again, in `replan`.
import server/store
import ./units { CopyCount, Count, ShardSize, max_copies, max_shard_bytes }

// A transfer that gets no further for this long is given up, so that it can be tried elsewhere.
pub const stall_limit = 5m

// One that has copied every byte gets longer, so that its node can verify them.
const verified_bytes_per_second = 100_000_000

pub type CopiedBytes = Int where 0 <= it <= max_shard_bytes

pub data Transfer {
  source: Text,
  is_move: Bool,  // It takes the place of its source's copy.
  copied: CopiedBytes = 0,
  most_copied: CopiedBytes = 0,  // so that starting over doesn't count as getting further
  advanced_at: Moment,
  // It's canceled only because its source went before it had every byte.
  is_orphaned: Bool = false,
}

pub type Status =
  | kept                // complete, and in the plan
  | spare               // complete, and not in the plan
  | dropping            // Its node has been told to drop it, so it may go at any moment.
  | missing             // It was complete, but its node is lost.
  | fetching(Transfer)  // unfinished, and in the plan
  | canceled(Transfer)  // unfinished, and not in the plan. Its node may not have stopped yet.

pub fn Status.word(self) -> Str {
  match self {
    :kept => "kept"
    :spare => "spare"
    :dropping => "dropping"
    :missing => "missing"
    :fetching(_) => "fetching"
    :canceled(_) => "canceled"
  }
}

// A copy carries its node's rack and *marks*, so that a shard's row alone settles its plan.
pub data Replica {
  rack: Text,
  is_draining: Bool,
  status: Status,
  in_maintenance: Bool = false,
  is_away: Bool = false,
}

pub fn Replica.is_planned(self) -> Bool { @status is :kept | :fetching(_) }
pub fn Replica.is_complete(self) -> Bool { @status is :kept | :spare }

fn Replica.is_moving_from(self, node: Str) -> Bool {
  @status is :fetching(transfer) and transfer.is_move and transfer.source == node
}

pub fn Replica.transfer(self) -> Transfer? {
  match @status {
    :fetching(transfer) | :canceled(transfer) => transfer
    :kept | :spare | :dropping | :missing => none
  }
}

pub type Shard {
  pub readonly size: ShardSize,
  pub readonly wanted: CopyCount,
  pub readonly replicas: Map<Text, Replica> = Map(),  // by node

  // How often each node was at either end of a failed transfer, since one last succeeded.
  failures: Map<Text, Int> = Map(),
  pub readonly failed_at: Moment? = none,  // the latest failure, which older data doesn't have
  pub readonly is_urgent: Bool = false,
}
  // The plan never has two copies on one rack.
  claim racks_are_apart(@replicas)

  // Only `start_fetch` begins a transfer, or has one drawn from another source.
  claim every method except [start_fetch] {
    every node: Text {
      if @replicas.get(node)?.transfer() is some(it) {
        (old @replicas).get(node)?.transfer()?.source == it.source
      }
    }
  }

pub Shard is store.Row

fn racks_are_apart(replicas: Map<Text, Replica>) -> Bool {
  every node, replica in replicas {
    every other_node, other in replicas {
      node == other_node
        or replica.rack != other.rack
        or not (replica.is_planned() and other.is_planned())
    }
  }
}

// Its node has the whole shard, as far as is known.
pub spec fn is_whole(replica: Replica?) -> Bool {
  replica?.status is some(:kept | :spare | :dropping)
}

// Choosing the plan again only takes a copy in or out of it, and never revives a transfer.
pub spec fn is_replanned(was: Replica?, now: Replica?) -> Bool {
  if was is some(before) {
    now is some(after)
      and after == Replica { ..before, status: after.status }
      and match before.status {
        :kept | :spare => after.status is :kept | :spare
        :fetching(transfer) => after.status == before.status
          or (after.status is :canceled(it)
            and it == Transfer { ..transfer, is_orphaned: it.is_orphaned })
        :dropping | :missing | :canceled(_) => after.status == before.status
      }
  } else {
    now is none
  }
}

pub spec fn Shard.is_replanned_from(self, was: Shard) -> Bool {
  @size == was.size
    and every node: Text { is_replanned(was.replicas.get(node), @replicas.get(node)) }
}

// The same, apart from one node's copy.
pub spec fn Shard.is_edited_at(self, was: Shard, edited: Str) -> Bool {
  @size == was.size and @wanted == was.wanted and every node: Text {
    node == edited or is_replanned(was.replicas.get(node), @replicas.get(node))
  }
}

pub fn Shard.new(size: ShardSize, wanted: CopyCount) -> Shard { Shard { size, wanted } }

pub fn Shard.set_wanted(edit self, wanted: CopyCount) {
  claim @wanted == wanted and @is_replanned_from(old self)

  @wanted = wanted
  replan(edit @replicas, @wanted, @size, @failures)
}

pub fn Shard.set_urgent(edit self, is_urgent: Bool) { @is_urgent = is_urgent }

pub fn Shard.planned_count(self) -> Int {
  claim result == @replicas.count((_, it) => it.status is :kept | :fetching(_))

  @replicas.count((_, it) => it.is_planned())
}

pub fn Shard.plans_on(self, rack: Str) -> Bool {
  @replicas.any((_, it) => it.is_planned() and it.rack == rack)
}

pub fn Shard.is_complete_on(self, rack: Str) -> Bool {
  @replicas.any((_, it) => it.is_complete() and it.rack == rack)
}

// The nodes that the shard can be fetched from.
pub fn Shard.sources(self) -> List<Text> {
  claim every node: Text {
    result.has(node) == (@replicas.get(node)?.status is some(:kept | :spare))
  }

  @replicas.filter_map((node, it) => if it.is_complete() { copy node } else { none })
}

// How many copies have to stay within reach during planned work.
fn floor_for(wanted: CopyCount) -> Int {
  if wanted >= 3 { 2 } else { 1 }
}

fn Replica.counts_for_floor(self, is_responsive: Bool) -> Bool {
  @is_complete() and not @in_maintenance and is_responsive
}

fn Shard.meets_floor(self, responsive: [Text]) -> Bool {
  @replicas.any((node, first) => {
    first.counts_for_floor(responsive.has(node))
      and (floor_for(@wanted) == 1 or @replicas.any((other, second) => {
        second.counts_for_floor(responsive.has(other)) and second.rack != first.rack
      }))
  })
}

// Whether the shard keeps a node in maintenance from being switched off. An order to drop a copy
// may never have arrived, so that copy blocks too.
pub fn Shard.blocks(self, node: Str, responsive: [Text]) -> Bool {
  @replicas.get(node) is some(it)
    and it.in_maintenance
    and it.status is :kept | :spare | :dropping
    and not @meets_floor(responsive)
}

// Whether the copy gives the floor a rack that it can't do without, while any is in maintenance.
fn Shard.floor_needs(self, node: Str, responsive: [Text]) -> Bool {
  claim if result {
    @replicas.get(node)?.in_maintenance == false and any _, it in @replicas { it.in_maintenance }
  }

  replica = @replicas.get(node) else return false
  if replica.in_maintenance or not @replicas.any((_, it) => it.in_maintenance) { return false }

  others = responsive.filter(other => other != node)
  not @meets_floor(others)
    and not @replicas.any(
      (other, it) => it.counts_for_floor(others.has(other)) and it.rack == replica.rack
    )
}

// The node is trying an ordinary repair again, though it has failed three times. It would be a
// replacement if its rack had a copy in maintenance.
fn is_long_shot(
  node: Str,
  replica: Replica,
  replicas: Map<Text, Replica>,
  failures: Map<Text, Int>,
) -> Bool {
  replica.status is :fetching(_)
    and (failures.get(node) else 0) >= tries_per_turn
    and not replicas.any(
      (_, it) => it.is_complete() and it.in_maintenance and it.rack == replica.rack
    )
}

// How many more copies the plan needs outside maintenance. Long shots count only in a full plan, or
// two could take turns to keep a replacement from ever being due.
fn Shard.floor_gap(self) -> Int {
  is_full = @planned_count() >= @wanted
  floor_for(@wanted) - @replicas.count((node, it) => {
    it.is_planned()
      and not it.in_maintenance
      and (is_full or not is_long_shot(node, it, @replicas, @failures))
  })
}

// A draining node is waiting to drop its copy, which no node that's away can confirm.
fn is_being_drained(replicas: Map<Text, Replica>) -> Bool {
  replicas.any((_, it) => it.is_complete() and it.is_draining and not it.is_away)
}

// How many more copies the plan needs before a draining node can drop its own.
fn Shard.drain_gap(self) -> Int {
  if not is_being_drained(@replicas) { return 0 }

  @wanted - @replicas.count((_, it) => it.is_planned() and not it.is_away)
}

// How many copies have yet to be given a node, to fill the plan, keep the floor or finish a drain.
pub fn Shard.copies_to_place(self) -> Int {
  max(@wanted - @planned_count(), max(@floor_gap(), @drain_gap()))
}

// The plan has all that the drain needs, except that this copy is away.
fn Shard.holds_up_drain(self, replica: Replica) -> Bool {
  replica.status is :kept
    and replica.is_away
    and is_being_drained(@replicas)
    and @planned_count() >= @wanted
}

pub fn Shard.drain_waits_for_away(self) -> Bool { @replicas.any((_, it) => @holds_up_drain(it)) }

fn Shard.is_replaceable(self, replica: Replica) -> Bool {
  (replica.status is :kept and replica.in_maintenance and @floor_gap() > 0)
    or @holds_up_drain(replica)
}

// Whether a copy may give its place in the plan to a new one, for the floor or for a drain.
pub fn Shard.may_replace(self) -> Bool { @replicas.any((_, it) => @is_replaceable(it)) }

// Whether the plan has a copy on the rack that a new one can't replace.
pub fn Shard.bars_rack(self, rack: Str, is_replacing: Bool) -> Bool {
  @replicas.any(
    (_, it) => it.is_planned() and it.rack == rack and not (is_replacing and @is_replaceable(it))
  )
}

// The copy that has to leave the plan, for it to get a new one on this rack.
pub fn Shard.replaced_from(self, rack: Str) -> Text? {
  claim if result is some(node) {
    @replicas.get(node) is some(it)
      and @is_replaceable(it)
      and (it.rack == rack or @planned_count() >= @wanted)
  }

  claim if @may_replace() and @planned_count() >= @wanted { result is not none }
  claim every node, it in @replicas {
    if @is_replaceable(it) and it.rack == rack { result == node }
  }

  for node, it in @replicas {
    if it.rack == rack and @is_replaceable(it) { return node }
  }

  if @planned_count() < @wanted { return none }

  // Replacing one of these serves the floor too.
  for node, it in @replicas {
    if @holds_up_drain(it) { return node }
  }

  for node, it in @replicas {
    if @is_replaceable(it) { return node }
  }

  none
}

// A node in maintenance starts only the sends of shards that block it.
pub fn Shard.may_be_sent_by(self, source: Str, responsive: [Text]) -> Bool {
  @replicas.get(source)?.in_maintenance != true or @blocks(source, responsive)
}

pub fn Shard.failures_on(self, node: Str) -> Int { @failures.get(node) else 0 }

// Failures bar a move until an hour after the latest. If the clock has been set back by more than
// that, the move doesn't wait for it to catch up.
pub fn Shard.bars_move_to(self, node: Str, now: Moment) -> Bool {
  @failures_on(node) > 0 and @failed_at is some(failed_at) and (now - failed_at).abs() < 1h
}

// What has been copied is already missing from the node's free space, so only the rest is owed.
pub fn Shard.bytes_to_come(self, transfer: Transfer) -> Size { @size - transfer.copied }

pub fn Shard.bytes_on_disk(self, replica: Replica) -> Size {
  if replica.transfer() is some(transfer) { transfer.copied } else { @size }
}

// Nodes that are away are left out.
fn Shard.rack_count(self, counts: fn(Replica) -> Bool) -> Size {
  racks =
    @replicas.filter_map((_, it) => if counts(it) and not it.is_away { it.rack[..] } else { none })
  Set.of(racks).size
}

pub fn Shard.complete_racks(self) -> Size { @rack_count(it => it.is_complete()) }

pub const last_tier = max_copies

// A shard gets this many failed transfers, to try other nodes, before other shards get their turn.
pub const tries_per_turn = 3

// How many turns it has used up since its last good transfer.
pub fn Shard.turns(self) -> Int {
  failed_transfers = @failures.values().sum() / 2  // Each is counted at both ends.
  failed_transfers / tries_per_turn
}

pub fn Shard.is_failing(self) -> Bool { @turns() > 0 }

// A place in the queue for new copies, lowest first. The first number, its *tier*, is how many
// racks have a copy or are getting one. If that's enough, the shard only has to leave a node, which
// comes after every repair. Next is whether it's ordinary, which parts each tier into two *bands*.
// Then come its racks with a complete copy, and the turns that it's had.
pub type Place = (Int, Bool, Int, Int)
pub type Band = (Int, Bool)

pub fn band_of(place: Place) -> Band { (place.0, place.1) }

fn Shard.place(self) -> Place {
  covered = @rack_count(it => it.is_complete() or it.is_planned())
  tier = if covered < @wanted { covered } else { last_tier }
  (tier, not @is_urgent, @complete_racks(), @turns())
}

// Returns none if the shard needs no more copies than its plan has.
pub fn Shard.place_in_queue(self) -> Place? {
  if @copies_to_place() > 0 { @place() } else { none }
}

spec fn Shard.covered_racks(self) -> Size { @rack_count(it => it.is_complete() or it.is_planned()) }

// No mark puts a shard ahead of a repair of one that's on fewer racks, or a drain ahead of a
// repair.
pub proof fn danger_comes_before_the_mark(worse: Shard, other: Shard) {
  require worse.covered_racks() < worse.wanted
  require worse.covered_racks() < other.covered_racks() or other.covered_racks() >= other.wanted

  claim worse.place() < other.place()
}

pub proof fn the_mark_decides_between_equals(urgent: Shard, ordinary: Shard) {
  require urgent.is_urgent and not ordinary.is_urgent
  require if ordinary.covered_racks() < ordinary.wanted {
    urgent.covered_racks() < urgent.wanted and urgent.covered_racks() == ordinary.covered_racks()
  }

  claim urgent.place() < ordinary.place()
}

// Where the shard would be if this node's fetch were canceled. Evening out ignores the mark.
pub fn Shard.place_without(self, node: Str) -> Place {
  var rest = copy self
  rest.make_way(node)
  if @is_urgent and @only_evens_out(node) { rest.is_urgent = false }
  rest.place()
}

// The node's fetch is a move, and the shard would lack nothing more without it.
fn Shard.only_evens_out(self, node: Str) -> Bool {
  if @replicas.get(node)?.transfer()?.is_move != true { return false }

  var rest = copy self
  rest.cancel_fetch(node)
  rest.copies_to_place() <= @copies_to_place()
}

// The node that a copy is on.
pub data Holder { node: Text, rack: Text, is_draining: Bool = false, in_maintenance: Bool = false }

pub fn Holder.replica(self, take status: Status) -> Replica {
  Replica { rack: @rack, is_draining: @is_draining, status, in_maintenance: @in_maintenance }
}

pub fn Shard.start_fetch(edit self, target: Holder, source: Str, is_move: Bool, now: Moment) {
  proved require not @replicas.has(target.node)
    and not @plans_on(target.rack)
    and not target.is_draining
    and not target.in_maintenance
  proved require @planned_count() < @wanted and @sources().has(source)

  @replicas[target.node] = target.replica(:fetching(Transfer { source, is_move, advanced_at: now }))
}

// Whether the shard has just the copies that it should, all of them on `responsive` nodes.
pub fn Shard.is_at_rest(self, responsive: [Text]) -> Bool {
  @planned_count() == @wanted and @replicas.all((node, it) => {
    it.status is :missing or (it.status is :kept and responsive.has(node))
  })
}

// Takes a copy out of the plan, as before the `start_fetch` that moves or replaces it.
pub fn Shard.make_way(edit self, node: Str) {
  claim @planned_count()
    == (old self).planned_count()
      - if (old @replicas).get(node)?.is_planned() == true { 1 } else { 0 }

  replica = @replicas.get(node) else return
  @replicas[node] = Replica { ..replica, status: out_of_plan(replica.status) }
}

pub fn Shard.cancel_fetch(edit self, node: Str) {
  claim @wanted == old @wanted and @is_replanned_from(old self)
  claim (old @replicas).get(node)?.status is some(:fetching(_)) or identical(self, old self)

  if @replicas.get(node) is some(replica) and replica.status is :fetching(transfer) {
    @replicas[node] = Replica { ..replica, status: :canceled(transfer) }
    replan(edit @replicas, @wanted, @size, @failures)
  }
}

pub fn Shard.set_draining(edit self, node: Str, is_draining: Bool) {
  claim @is_edited_at(old self, node)
  claim if (old @replicas).get(node) is some(was) {
    is_replanned(Replica { ..was, is_draining }, @replicas.get(node))
  } else {
    not @replicas.has(node)
  }

  replica = @replicas.get(node) else return
  @replicas[node] = Replica { ..replica, is_draining }
  replan(edit @replicas, @wanted, @size, @failures)
}

// A rack's copies are marked together, so that none takes the place of a neighbor that went first.
pub fn Shard.set_maintenance(edit self, nodes: [Text], in_maintenance: Bool) {
  claim every node: Text {
    is_marked(nodes.has(node), in_maintenance, (old @replicas).get(node), @replicas.get(node))
  }

  for node, edit replica in @replicas {
    if nodes.has(node) { replica.in_maintenance = in_maintenance }
  }

  replan(edit @replicas, @wanted, @size, @failures)
}

pub spec fn is_marked(is_named: Bool, in_maintenance: Bool, was: Replica?, now: Replica?) -> Bool {
  if is_named and was is some(it) {
    is_replanned(Replica { ..it, in_maintenance }, now)
  } else {
    is_replanned(was, now)
  }
}

// The node's transfers end, but a complete copy stays in the plan.
pub fn Shard.set_away(edit self, node: Str) {
  claim @is_edited_at(old self, node)
  claim if (old @replicas).get(node) is some(was) and was.transfer() is none {
    is_replanned(Replica { ..was, is_away: true }, @replicas.get(node))
  } else {
    not @replicas.has(node)
  }

  replica = @replicas.get(node) else return
  if replica.transfer() is none {
    @replicas[node] = Replica { ..replica, is_away: true }
  } else {
    @replicas.swap_remove(node)
  }

  replan(edit @replicas, @wanted, @size, @failures)
}

// A complete copy is remembered, to show operators where it was. If the node comes back, its report
// says what it really has.
pub fn Shard.lose(edit self, node: Str) {
  claim @is_edited_at(old self, node)
  claim if @replicas.get(node) is some(it) {
    (old @replicas).get(node) is some(was) and it == Replica { ..was, status: :missing }
  }

  replica = @replicas.swap_remove(node) else return
  if replica.is_complete() { @replicas[node] = Replica { ..replica, status: :missing } }
  replan(edit @replicas, @wanted, @size, @failures)
}

pub fn Shard.forget(edit self, node: Str) {
  claim @is_edited_at(old self, node) and not @replicas.has(node)

  @replicas.swap_remove(node)
  replan(edit @replicas, @wanted, @size, @failures)
}

// What a report says about one shard.
pub type Sighting = held | copying(Count) | absent

pub spec fn Sighting.copied(self) -> Int {
  if self is :copying(bytes) { bytes } else { 0 }
}

spec fn allowance(copied: Int, size: ShardSize) -> Duration {
  Duration.from_seconds(if copied == size { 300 + size / 100_000_000 } else { 300 })
}

spec fn has_failed(
  transfer: Transfer,
  sighting: Sighting,
  size: ShardSize,
  now: Moment,
  uptime: Duration,
) -> Bool {
  copied = sighting.copied()
  is_stalled = copied <= transfer.most_copied
    and now - transfer.advanced_at > allowance(copied, size)
    and uptime > allowance(copied, size)
  sighting is not :held and (copied > size or is_stalled)
}

// If this shows that the node's fetch has failed, returns that fetch's source. Only the last
// `uptime`, for which the service has been running, counts against a fetch.
pub fn Shard.record(
  edit self,
  holder: Holder,
  sighting: Sighting,
  now: Moment,
  uptime: Duration = forever,
) -> ignorable Text? {
  claim @is_edited_at(old self, holder.node)
  claim if @replicas.get(holder.node) is some(it) { it == holder.replica(it.status) }

  // The copy is whole exactly if its node says that it holds it.
  claim is_whole(@replicas.get(holder.node)) == (sighting is :held)
  claim if @replicas.get(holder.node)?.status is some(:fetching(it)) {
    it.copied == sighting.copied()
  }

  // Whatever the clock has done, a fetch that goes on has at most its allowance to get further.
  claim if @replicas.get(holder.node)?.status is some(:fetching(it)) {
    it.advanced_at <= now and min(now - it.advanced_at, uptime) <= allowance(it.copied, @size)
  }

  // A fetch fails exactly if it has copied too much, or has outlasted its allowance.
  claim result
    == if (old @replicas).get(holder.node)?.status is some(:fetching(it))
        and has_failed(it, sighting, @size, now, uptime) {
          some(it.source)
        } else {
          none
        }

  // Only a new high renews the allowance, so starting over doesn't.
  claim if @replicas.get(holder.node)?.status is some(:fetching(it)) {
    (old @replicas).get(holder.node)?.transfer() is some(before)
      and it.most_copied == max(before.most_copied, it.copied)
      and it.advanced_at
        == if it.copied > before.most_copied { now } else { min(before.advanced_at, now) }
  }

  // A canceled fetch goes on only if it's an orphan that has every byte.
  claim if @replicas.get(holder.node)?.status is some(:fetching(it))
      and (old @replicas).get(holder.node)?.status is some(:canceled(before)) {
    before.is_orphaned and it.copied == @size
  }

  was = copy @replicas.get(holder.node)
  var status = status_after(
    was.map(it => @resumed(it, sighting)),
    sighting,
    (it, copied) => advanced(it, copied, @size, now, uptime),
  )
  var failed_source: Text? = none
  if was?.status is some(:fetching(transfer)) {
    if status is some(:kept) { @failures.clear() }
    if status is some(:canceled(_)) {
      for node in [holder.node, transfer.source] { @failures.increment(node) }
      @failed_at = now
      failed_source = transfer.source
    }
  }

  // A copy that has changed racks mustn't push another out of the plan.
  if was?.rack != holder.rack { status = status.map(out_of_plan) }

  match status {
    some(new) => @replicas[holder.node] = holder.replica(new)
    none => @replicas.swap_remove(holder.node)
  }

  replan(edit @replicas, @wanted, @size, @failures)
  failed_source
}

// An orphan may have got its last bytes just before its source went. It then goes on as if it had
// never been canceled, unless another copy has taken its place.
fn Shard.resumed(self, replica: Replica, sighting: Sighting) -> Status {
  :canceled(transfer) = replica.status else return replica.status
  if not (transfer.is_orphaned and sighting is :copying(copied) and copied >= @size) {
    return replica.status
  }

  has_place = @copies_to_place() > 0 and not @bars_rack(replica.rack, @may_replace())
  adopted = Transfer { ..transfer, is_orphaned: false }
  if has_place { :fetching(adopted) } else { :canceled(adopted) }
}

table status_after(
  was: Status?,
  sighting: Sighting,
  advance: fn(Transfer, Count) -> Status,
) -> Status? {
  some(:dropping)                   | :held       | _ => :dropping
  some(:kept) or some(:fetching(_)) | :held       | _ => :kept
  _                                 | :held       | _ => :spare
  some(:fetching(it))               | :copying(n) | _ => advance(it, n)
  some(:fetching(it))               | :absent     | _ => advance(it, 0)
  some(:canceled(it))               | :copying(n) | _ => out_of_plan(advance(it, n))
  _                                 | _           | _ => none
}

// A transfer fails if it stalls, or if it has copied more than the shard has.
fn advanced(
  transfer: Transfer,
  copied: Count,
  size: ShardSize,
  now: Moment,
  uptime: Duration,
) -> Status {
  if copied > size { return :canceled(transfer) }
  if copied > transfer.most_copied {
    return :fetching(Transfer { ..transfer, copied, most_copied: copied, advanced_at: now })
  }

  // If the clock has been set back, the wait starts again.
  behind = Transfer { ..transfer, copied, advanced_at: min(transfer.advanced_at, now) }
  waited = min(now - behind.advanced_at, uptime)
  seconds_to_verify = if copied == size { size / verified_bytes_per_second } else { 0 }
  is_overdue = waited > stall_limit + Duration.from_seconds(seconds_to_verify)
  if is_overdue { :canceled(behind) } else { :fetching(behind) }
}

fn out_of_plan(status: Status) -> Status {
  match status {
    :kept => :spare
    :fetching(transfer) => :canceled(transfer)
    :spare | :dropping | :missing | :canceled(_) => status
  }
}

// Returns whether to tell the node, which has just reported its copy, to drop it. `responsive` are
// the nodes that were heard from lately. An order that the node never got is weighed afresh, and
// is withdrawn if the copy has since become needed.
pub fn Shard.decide_drop(edit self, node: Str, responsive: [Text]) -> Bool {
  // The other copies are kept ones, so they're on separate racks, by the type's claim.
  claim result
    == ((old @replicas).get(node)?.status is some(:spare | :dropping)
      and (old @replicas).count((other, it) => it.status is :kept and responsive.has(other))
        >= @wanted
      and not (old self).floor_needs(node, responsive))

  // Whatever that rule says, a drop leaves a complete copy on another node that's being heard from.
  claim if result {
    any other, it in @replicas { other != node and it.is_complete() and responsive.has(other) }
  }

  // Nor does it take a rack from a floor that's short, while any copy is in maintenance.
  claim if result and any _, it in @replicas { it.in_maintenance } {
    @replicas.get(node) is some(dropped)
      and (dropped.in_maintenance or any other, it in @replicas {
        stays(it, responsive.has(other))
          and (@wanted < 3 or it.rack == dropped.rack or any third, its in @replicas {
            stays(its, responsive.has(third)) and its.rack != it.rack
          })
      })
  }

  // The copy that goes is never counted toward another drop.
  claim result == (@replicas.get(node)?.status is some(:dropping))

  claim if result {
    @replicas.count((other, it) => it.status is :kept and responsive.has(other)) >= @wanted
  }

  claim is_whole(@replicas.get(node)) == is_whole((old @replicas).get(node))
  claim is_whole(@replicas.get(node)) or identical(self, old self)
  claim @is_edited_at(old self, node)
  claim if @replicas.get(node) is some(it) {
    (old @replicas).get(node) is some(was) and it == Replica { ..was, status: it.status }
  }

  var replica = @replicas.get(node) else return false
  if replica.status is not (:spare | :dropping) { return false }

  confirmed = @replicas.count((other, it) => it.status is :kept and responsive.has(other))
  can_go = confirmed >= @wanted and not @floor_needs(node, responsive)
  replica.status = if can_go { :dropping } else { :spare }
  @replicas[node] = replica
  if not can_go { replan(edit @replicas, @wanted, @size, @failures) }
  can_go
}

spec fn stays(replica: Replica, is_responsive: Bool) -> Bool {
  replica.status is :kept | :spare and not replica.in_maintenance and is_responsive
}

// The order in which copies get a place in the plan.
type Precedence =
  | already_kept
  | complete
  | unfinished
  | long_shot
  | moving_away
  | kept_away
  | replaced

// Returns none for a copy that can't be in the plan.
fn precedence(
  node: Str,
  replica: Replica,
  replicas: Map<Text, Replica>,
  failures: Map<Text, Int>,
) -> Precedence? {
  if replica.is_draining { return none }

  match replica.status {
    :kept if replica.is_away and is_being_drained(replicas) => :kept_away
    :spare if stays_replaced(node, replica, replicas) => :replaced
    :kept => :already_kept
    :spare => if replicas.any((_, it) => it.is_moving_from(node)) {
      :moving_away
    } else {
      :complete
    }
    :fetching(_) if replica.in_maintenance => none
    :fetching(_) if is_long_shot(node, replica, replicas, failures) => :long_shot
    :fetching(_) => :unfinished
    :canceled(_) | :dropping | :missing => none
  }
}

// An away node's copy gives way for as long as a drain waits. And the loss of a source may leave a
// replaced copy room to come back, which mustn't be at the cost of a fetch that has all its bytes.
// The end of that source's own window still brings its copy back.
fn stays_replaced(node: Str, replica: Replica, replicas: Map<Text, Replica>) -> Bool {
  if replica.is_away and is_being_drained(replicas) { return true }

  replicas.any((_, it) => {
    it.status is :fetching(transfer)
      and not has_source(transfer, replicas)
      and (replica.in_maintenance or (replica.is_away and transfer.source != node))
  })
}

// Returns the node that each rack of the plan gets.
fn choose_plan(
  replicas: Map<Text, Replica>,
  wanted: CopyCount,
  failures: Map<Text, Int>,
) -> Map<Text, Text> {
  var plan = Map<Text, Text>()
  fill_plan(edit plan, replicas, failures, wanted, _ => true)

  // Copies in maintenance keep their places, except for those that the floor needs. It doesn't
  // rely on a long shot, so that one cancels no replacement.
  outside = plan.count((_, node) => {
    not replicas[node].in_maintenance and not is_long_shot(node, replicas[node], replicas, failures)
  })

  if outside < min(plan.size, floor_for(wanted)) {
    plan.clear()
    fill_plan(edit plan, replicas, failures, floor_for(wanted), it => not it.in_maintenance)
    fill_plan(edit plan, replicas, failures, wanted, _ => true)
  }

  plan
}

fn fill_plan(
  edit plan: Map<Text, Text>,
  replicas: Map<Text, Replica>,
  failures: Map<Text, Int>,
  size: Int,
  admits: fn(Replica) -> Bool,
) {
  for turn in Precedence.all {
    for node, replica in replicas {
      has_place = plan.size < size and not plan.has(replica.rack) and admits(replica)
      if has_place and precedence(node, replica, replicas, failures) == turn {
        plan[replica.rack] = node
      }
    }
  }
}

fn has_source(transfer: Transfer, replicas: Map<Text, Replica>) -> Bool {
  replicas.get(transfer.source) is some(it) and it.is_complete() and not it.is_away
}

// A fetch needs its source only until it has every byte.
fn cancel_orphans(edit replicas: Map<Text, Replica>, size: ShardSize) {
  claim every node: Text { is_replanned((old replicas).get(node), replicas.get(node)) }

  orphans = replicas.filter(
    (_, it) => it.status is :fetching(transfer)
      and transfer.copied < size
      and not has_source(transfer, replicas)
  )

  for node, edit replica in replicas {
    if replica.status is :fetching(transfer) and orphans.has(node) {
      replica.status = :canceled(Transfer { ..transfer, is_orphaned: true })
    }
  }
}

fn replan(
  edit replicas: Map<Text, Replica>,
  wanted: CopyCount,
  size: ShardSize,
  failures: Map<Text, Int>,
) {
  claim racks_are_apart(replicas)
  claim every node: Text { is_replanned((old replicas).get(node), replicas.get(node)) }

  cancel_orphans(edit replicas, size)
  plan = choose_plan(replicas, wanted, failures)
  for node, edit replica in replicas {
    invariant every done, it in replicas {
      _rest.has(done) or not it.is_planned() or plan.get(it.rack) == done
    }

    if plan.get(replica.rack) != node {
      replica.status = out_of_plan(replica.status)
    } else if replica.status is :spare {
      replica.status = :kept
    }
  }
}
