// Choosing which copies are in the plan.
part of shard

// A view of a shard. Until its plan has been chosen again, a shard may have two planned copies on a
// rack, and so can't be passed as a Shard. The rules that the choice needs go by this instead.
type Copies {
  size: ShardSize,
  wanted: CopyCount,
  replicas: read Map<Text, Replica>,
  failures: read Map<Text, Int>,
}

fn Shard.copies(self) -> Copies {
  Copies { size: @size, wanted: @wanted, replicas: @replicas, failures: @failures }
}

// Chooses the plan again. A copy that has just been `reported` is stored first, since it may share
// its rack with a planned one.
fn replan(edit shard: Shard, reported: (Str, Replica)? = none) {
  claim identical(shard, Shard { ..old shard, replicas: shard.replicas })
  claim every node: Text {
    is_replanned(
      if reported is some((name, it)) and name == node {
        some(it)
      } else {
        (old shard).replicas.get(node)
      },
      shard.replicas.get(node),
    )
  }

  if reported is some((node, replica)) { shard.replicas[node] = replica }

  copies = Copies {
    size: shard.size,
    wanted: shard.wanted,
    replicas: shard.replicas,
    failures: shard.failures,
  }

  orphans = shard.replicas.filter((_, it) => copies.is_orphan(it))
  plan = copies.choose_plan()
  for node, edit replica in shard.replicas {
    invariant every done, it in shard.replicas {
      _rest.has(done) or not it.is_planned() or plan.get(it.rack) == done
    }

    if replica.status is :fetching(transfer) and orphans.has(node) {
      replica.status = :canceled(Transfer { ..transfer, is_orphaned: true })
    } else if plan.get(replica.rack) != node {
      replica.status = out_of_plan(replica.status)
    } else if replica.status is :spare {
      replica.status = :kept
    }
  }
}

fn out_of_plan(status: Status) -> Status {
  match status {
    :kept => :spare
    :fetching(transfer) => :canceled(transfer)
    :spare | :dropping | :missing | :canceled(_) => status
  }
}

fn Copies.has_source(self, transfer: Transfer) -> Bool {
  @replicas.get(transfer.source) is some(it) and it.is_complete() and not it.is_away
}

// A fetch needs its source only until it has every byte. One that loses it sooner is an *orphan*.
fn Copies.is_orphan(self, replica: Replica) -> Bool {
  replica.status is :fetching(transfer) and transfer.copied < @size and not @has_source(transfer)
}

// The node that each rack of the plan gets.
type Plan = Map<Text, Text>

fn Copies.choose_plan(self) -> Plan {
  ranked = @ranked()
  var plan = Plan()
  fill(edit plan, ranked, up_to: @wanted)

  // Copies in maintenance keep their places, except for those that the floor needs.
  floor = floor_for(@wanted)
  outside = @count_outside((node, it) => plan.get(it.rack) == node, counts_long_shots: false)
  if outside < min(plan.size, floor) {
    plan.clear()
    fill(edit plan, ranked.filter(it => not it.replica.has_maintenance_mark), up_to: floor)
    fill(edit plan, ranked, up_to: @wanted)
  }

  plan
}

fn fill(edit plan: Plan, ranked: [Candidate], up_to: Int) {
  for it in ranked {
    if plan.size < up_to and not plan.has(it.replica.rack) { plan[it.replica.rack] = it.node }
  }
}

// The order in which copies get a place in the plan.
type Standing =
  // A complete copy comes first, so that one that turns up saves a fetch.
  | staying
  | arriving
  // The rest come after the fetches, or they'd cancel the very ones that are taking their places.
  // They still fill any gap, and a copy that's only being moved is the likelier to be in reach.
  | moving_away
  | giving_way

data Candidate { node: Str, replica: read Replica, standing: Standing, is_second_choice: Bool }

// The copies that could be in the plan, the best first. Among equals a spare copy doesn't push out
// a kept one, and a long shot doesn't push out another fetch.
fn Copies.ranked(self) -> List<Candidate> {
  var candidates = List<Candidate>()
  for node, replica in @replicas {
    standing = @standing_of(node, replica) else continue
    is_second_choice = replica.status is :spare or @is_long_shot(node, replica)
    candidates.push(Candidate { node, replica, standing, is_second_choice })
  }

  candidates.sort_by(it => (Int(it.standing), it.is_second_choice))
  candidates
}

// Returns none for a copy that can't be in the plan.
fn Copies.standing_of(self, node: Str, replica: Replica) -> Standing? {
  if replica.is_draining { return none }

  match replica.status {
    :kept | :spare if @gives_way_to_drain(replica) => :giving_way
    :spare if @gives_way_to_full_fetch(node, replica) => :giving_way
    :spare if @is_being_moved(node) => :moving_away
    :kept | :spare => :staying
    :fetching(_) if replica.has_maintenance_mark or @is_orphan(replica) => none
    :fetching(_) => :arriving
    :canceled(_) | :dropping | :missing => none
  }
}

// The loss of a source may leave a replaced copy room to come back. That mustn't cancel a fetch
// that has every byte and no source. But the end of that source's own window does bring its copy
// back, which is the first of the known limits in README.md.
fn Copies.gives_way_to_full_fetch(self, node: Str, replica: Replica) -> Bool {
  @replicas.any((_, it) => {
    it.status is :fetching(transfer)
      and transfer.copied >= @size
      and not @has_source(transfer)
      and (replica.has_maintenance_mark or (replica.is_away and transfer.source != node))
  })
}

fn Copies.is_being_moved(self, node: Str) -> Bool {
  @replicas.any((_, it) => {
    it.status is :fetching(transfer)
      and transfer.is_move
      and transfer.source == node
      and not @is_orphan(it)
  })
}

// Choosing the plan again only takes a copy in or out of it, and never revives a transfer.
pub spec fn is_replanned(was: Replica?, now: Replica?) -> Bool {
  if was is some(before) {
    now is some(after)
      and after == Replica { ..before, status: after.status }
      and match before.status {
        :kept | :spare => after.status is :kept | :spare
        :fetching(transfer) => after.status == before.status
          or (after.status is :canceled(it)
            and it == Transfer { ..transfer, is_orphaned: it.is_orphaned })
        :dropping | :missing | :canceled(_) => after.status == before.status
      }
  } else {
    now is none
  }
}

pub spec fn Shard.is_replanned_from(self, was: Shard) -> Bool {
  @size == was.size
    and every node: Text { is_replanned(was.replicas.get(node), @replicas.get(node)) }
}

// The same, apart from one node's copy.
pub spec fn Shard.is_edited_at(self, was: Shard, edited: Str) -> Bool {
  @size == was.size and @wanted == was.wanted and every node: Text {
    node == edited or is_replanned(was.replicas.get(node), @replicas.get(node))
  }
}
