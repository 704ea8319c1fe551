// Choosing which copies are in the plan.
part of shard

fn replan(
  edit replicas: Map<Text, Replica>,
  wanted: CopyCount,
  size: ShardSize,
  failures: Map<Text, Int>,
) {
  claim racks_are_apart(replicas)
  claim every node: Text { is_replanned((old replicas).get(node), replicas.get(node)) }

  cancel_orphans(edit replicas, size)
  plan = choose_plan(replicas, wanted, failures)
  for node, edit replica in replicas {
    invariant every done, it in replicas {
      _rest.has(done) or not it.is_planned() or plan.get(it.rack) == done
    }

    if plan.get(replica.rack) != node {
      replica.status = out_of_plan(replica.status)
    } else if replica.status is :spare {
      replica.status = :kept
    }
  }
}

fn out_of_plan(status: Status) -> Status {
  match status {
    :kept => :spare
    :fetching(transfer) => :canceled(transfer)
    :spare | :dropping | :missing | :canceled(_) => status
  }
}

// A fetch needs its source only until it has every byte.
fn cancel_orphans(edit replicas: Map<Text, Replica>, size: ShardSize) {
  claim every node: Text { is_replanned((old replicas).get(node), replicas.get(node)) }

  orphans = replicas.filter(
    (_, it) => it.status is :fetching(transfer)
      and transfer.copied < size
      and not has_source(transfer, replicas)
  )

  for node, edit replica in replicas {
    if replica.status is :fetching(transfer) and orphans.has(node) {
      replica.status = :canceled(Transfer { ..transfer, is_orphaned: true })
    }
  }
}

fn has_source(transfer: Transfer, replicas: Map<Text, Replica>) -> Bool {
  replicas.get(transfer.source) is some(it) and it.is_complete() and not it.is_away
}

// Returns the node that each rack of the plan gets.
fn choose_plan(
  replicas: Map<Text, Replica>,
  wanted: CopyCount,
  failures: Map<Text, Int>,
) -> Map<Text, Text> {
  var plan = Map<Text, Text>()
  fill_plan(edit plan, replicas, failures, wanted, _ => true)

  // Copies in maintenance keep their places, except for those that the floor needs. It doesn't
  // rely on a long shot, so that one cancels no replacement.
  outside = plan.count((_, node) => {
    not replicas[node].in_maintenance and not is_long_shot(node, replicas[node], replicas, failures)
  })

  if outside < min(plan.size, floor_for(wanted)) {
    plan.clear()
    fill_plan(edit plan, replicas, failures, floor_for(wanted), it => not it.in_maintenance)
    fill_plan(edit plan, replicas, failures, wanted, _ => true)
  }

  plan
}

fn fill_plan(
  edit plan: Map<Text, Text>,
  replicas: Map<Text, Replica>,
  failures: Map<Text, Int>,
  size: Int,
  admits: fn(Replica) -> Bool,
) {
  for turn in Precedence.all {
    for node, replica in replicas {
      has_place = plan.size < size and not plan.has(replica.rack) and admits(replica)
      if has_place and precedence(node, replica, replicas, failures) == turn {
        plan[replica.rack] = node
      }
    }
  }
}

// The order in which copies get a place in the plan.
type Precedence =
  | already_kept
  | complete
  | unfinished
  | long_shot
  | moving_away
  | kept_away
  | replaced

// Returns none for a copy that can't be in the plan.
fn precedence(
  node: Str,
  replica: Replica,
  replicas: Map<Text, Replica>,
  failures: Map<Text, Int>,
) -> Precedence? {
  if replica.is_draining { return none }

  match replica.status {
    :kept if replica.is_away and is_being_drained(replicas) => :kept_away
    :spare if stays_replaced(node, replica, replicas) => :replaced
    :kept => :already_kept
    :spare => if replicas.any((_, it) => it.is_moving_from(node)) {
      :moving_away
    } else {
      :complete
    }
    :fetching(_) if replica.in_maintenance => none
    :fetching(_) if is_long_shot(node, replica, replicas, failures) => :long_shot
    :fetching(_) => :unfinished
    :canceled(_) | :dropping | :missing => none
  }
}

// An away node's copy gives way for as long as a drain waits. And the loss of a source may leave a
// replaced copy room to come back, which mustn't be at the cost of a fetch that has all its bytes.
// The end of that source's own window still brings its copy back.
fn stays_replaced(node: Str, replica: Replica, replicas: Map<Text, Replica>) -> Bool {
  if replica.is_away and is_being_drained(replicas) { return true }

  replicas.any((_, it) => {
    it.status is :fetching(transfer)
      and not has_source(transfer, replicas)
      and (replica.in_maintenance or (replica.is_away and transfer.source != node))
  })
}

fn Replica.is_moving_from(self, node: Str) -> Bool {
  @status is :fetching(transfer) and transfer.is_move and transfer.source == node
}

// Choosing the plan again only takes a copy in or out of it, and never revives a transfer.
pub spec fn is_replanned(was: Replica?, now: Replica?) -> Bool {
  if was is some(before) {
    now is some(after)
      and after == Replica { ..before, status: after.status }
      and match before.status {
        :kept | :spare => after.status is :kept | :spare
        :fetching(transfer) => after.status == before.status
          or (after.status is :canceled(it)
            and it == Transfer { ..transfer, is_orphaned: it.is_orphaned })
        :dropping | :missing | :canceled(_) => after.status == before.status
      }
  } else {
    now is none
  }
}

pub spec fn Shard.is_replanned_from(self, was: Shard) -> Bool {
  @size == was.size
    and every node: Text { is_replanned(was.replicas.get(node), @replicas.get(node)) }
}

// The same, apart from one node's copy.
pub spec fn Shard.is_edited_at(self, was: Shard, edited: Str) -> Bool {
  @size == was.size and @wanted == was.wanted and every node: Text {
    node == edited or is_replanned(was.replicas.get(node), @replicas.get(node))
  }
}
