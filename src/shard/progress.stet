// What a node's report does to its copy, and when a fetch fails.
part of shard

// A transfer that gets no further for this long is given up, so that it can be tried elsewhere.
pub const stall_limit = 5m

// One that has copied every byte gets longer, so that its node can verify them.
const verified_bytes_per_second = 100_000_000

// What a report says about one shard.
pub type Sighting = held | copying(Count) | absent

pub spec fn Sighting.copied(self) -> Int {
  if self is :copying(bytes) { bytes } else { 0 }
}

// If this shows that the node's fetch has failed, returns that fetch's source. Only the last
// `uptime`, for which the service has been running, counts against a fetch.
pub fn Shard.record(
  edit self,
  holder: Holder,
  sighting: Sighting,
  now: Moment,
  uptime: Duration = forever,
) -> ignorable Text? {
  claim @is_edited_at(old self, holder.node)
  claim if @replicas.get(holder.node) is some(it) { it == holder.replica(it.status) }

  // The copy is whole exactly if its node says that it holds it.
  claim is_whole(@replicas.get(holder.node)) == (sighting is :held)
  claim if @replicas.get(holder.node)?.status is some(:fetching(it)) {
    it.copied == sighting.copied()
  }

  // Whatever the clock has done, a fetch that goes on has at most its allowance to get further.
  claim if @replicas.get(holder.node)?.status is some(:fetching(it)) {
    it.advanced_at <= now and min(now - it.advanced_at, uptime) <= allowance(it.copied, @size)
  }

  // A fetch fails exactly if it has copied too much, or has outlasted its allowance.
  claim result
    == if (old @replicas).get(holder.node)?.status is some(:fetching(it))
        and has_failed(it, sighting, @size, now, uptime) {
          some(it.source)
        } else {
          none
        }

  // Only a new high renews the allowance, so starting over doesn't.
  claim if @replicas.get(holder.node)?.status is some(:fetching(it)) {
    (old @replicas).get(holder.node)?.transfer() is some(before)
      and it.most_copied == max(before.most_copied, it.copied)
      and it.advanced_at
        == if it.copied > before.most_copied { now } else { min(before.advanced_at, now) }
  }

  // A canceled fetch goes on only if it's an orphan that has every byte.
  claim if @replicas.get(holder.node)?.status is some(:fetching(it))
      and (old @replicas).get(holder.node)?.status is some(:canceled(before)) {
    before.is_orphaned and it.copied == @size
  }

  was = copy @replicas.get(holder.node)
  var status = status_after(
    was.map(it => @resumed(it, sighting)),
    sighting,
    (it, copied) => advanced(it, copied, @size, now, uptime),
  )
  var failed_source: Text? = none
  if was?.status is some(:fetching(transfer)) {
    if status is some(:kept) { @failures.clear() }
    if status is some(:canceled(_)) {
      for node in [holder.node, transfer.source] { @failures.increment(node) }
      @failed_at = now
      failed_source = transfer.source
    }
  }

  // A copy that has changed racks mustn't push another out of the plan.
  if was?.rack != holder.rack { status = status.map(out_of_plan) }

  match status {
    some(new) => replan(edit self, reported: (holder.node[..], holder.replica(new)))
    none => @forget(holder.node)
  }

  failed_source
}

// An orphan may have got its last bytes just before its source went. It then goes on as if it had
// never been canceled, unless another copy has taken its place.
fn Shard.resumed(self, replica: Replica, sighting: Sighting) -> Status {
  :canceled(transfer) = replica.status else return replica.status
  if not (transfer.is_orphaned and sighting is :copying(copied) and copied >= @size) {
    return replica.status
  }

  has_place = @copies_to_place() > 0 and not @bars_rack(replica.rack, @may_replace())
  adopted = Transfer { ..transfer, is_orphaned: false }
  if has_place { :fetching(adopted) } else { :canceled(adopted) }
}

table status_after(
  was: Status?,
  sighting: Sighting,
  advance: fn(Transfer, Count) -> Status,
) -> Status? {
  some(:dropping)                   | :held       | _ => :dropping
  some(:kept) or some(:fetching(_)) | :held       | _ => :kept
  _                                 | :held       | _ => :spare
  some(:fetching(it))               | :copying(n) | _ => advance(it, n)
  some(:fetching(it))               | :absent     | _ => advance(it, 0)
  some(:canceled(it))               | :copying(n) | _ => out_of_plan(advance(it, n))
  _                                 | _           | _ => none
}

// A transfer fails if it stalls, or if it has copied more than the shard has.
fn advanced(
  transfer: Transfer,
  copied: Count,
  size: ShardSize,
  now: Moment,
  uptime: Duration,
) -> Status {
  if copied > size { return :canceled(transfer) }
  if copied > transfer.most_copied {
    return :fetching(Transfer { ..transfer, copied, most_copied: copied, advanced_at: now })
  }

  // If the clock has been set back, the wait starts again.
  behind = Transfer { ..transfer, copied, advanced_at: min(transfer.advanced_at, now) }
  waited = min(now - behind.advanced_at, uptime)
  seconds_to_verify = if copied == size { size / verified_bytes_per_second } else { 0 }
  is_overdue = waited > stall_limit + Duration.from_seconds(seconds_to_verify)
  if is_overdue { :canceled(behind) } else { :fetching(behind) }
}

spec fn allowance(copied: Int, size: ShardSize) -> Duration {
  Duration.from_seconds(if copied == size { 300 + size / 100_000_000 } else { 300 })
}

spec fn has_failed(
  transfer: Transfer,
  sighting: Sighting,
  size: ShardSize,
  now: Moment,
  uptime: Duration,
) -> Bool {
  copied = sighting.copied()
  is_stalled = copied <= transfer.most_copied
    and now - transfer.advanced_at > allowance(copied, size)
    and uptime > allowance(copied, size)
  sighting is not :held and (copied > size or is_stalled)
}
