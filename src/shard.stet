// One shard, and the rules about its copies. Only this module can change a copy.
//
// A shard's *plan* is the copies that are meant to stay. Nodes may report any copies at all, so
// every edit ends by choosing the plan again, in `replan`.
import server/store
import ./units { CopyCount, ShardSize }

pub type Status =
  | kept      // complete, and in the plan
  | spare     // complete, and not in the plan
  | dropping  // Its node has been told to drop it, so it may go at any moment.

pub data Replica { rack: Text, status: Status }

pub fn Replica.is_planned(self) -> Bool { @status is :kept }

pub type Shard {
  pub readonly size: ShardSize,
  pub readonly wanted: CopyCount,
  pub readonly replicas: Map<Text, Replica> = Map(),  // by node
}
  // The plan never has two copies on one rack.
  claim racks_are_apart(@replicas)

pub Shard is store.Row

fn racks_are_apart(replicas: Map<Text, Replica>) -> Bool {
  every node, replica in replicas {
    every other_node, other in replicas {
      node == other_node
        or replica.rack != other.rack
        or not (replica.is_planned() and other.is_planned())
    }
  }
}

pub fn Shard.new(size: ShardSize, wanted: CopyCount) -> Shard { Shard { size, wanted } }

pub fn Shard.set_wanted(edit self, wanted: CopyCount) {
  @wanted = wanted
  replan(edit @replicas, @wanted)
}

// The node that a report came from.
pub data Holder { node: Text, rack: Text }

// What a report says about one shard.
pub type Sighting = held | absent

pub fn Shard.record(edit self, holder: Holder, sighting: Sighting) {
  match status_after(@replicas.get(holder.node), holder, sighting) {
    some(status) => @replicas[holder.node] = Replica { rack: holder.rack, status }
    none => @replicas.swap_remove(holder.node)
  }

  replan(edit @replicas, @wanted)
}

fn status_after(was: Replica?, holder: Holder, sighting: Sighting) -> Status? {
  if sighting is :absent { return none }
  replica = was else return :spare
  match replica.status {
    // A copy that has changed racks mustn't push another out of the plan.
    :kept => if replica.rack == holder.rack { :kept } else { :spare }
    :spare => :spare
    :dropping => :dropping
  }
}

// Returns whether to tell the node, which has just reported its copy, to drop it. `responsive` are
// the nodes that were heard from lately. An order that the node never got is weighed afresh, and
// is withdrawn if the copy has since become needed.
pub fn Shard.decide_drop(edit self, node: Str, responsive: [Text]) -> Bool {
  var replica = @replicas.get(node) else return false
  if replica.status is not (:spare | :dropping) { return false }

  confirmed = @replicas.count((other, it) => it.status is :kept and responsive.has(other))
  can_go = confirmed >= @wanted
  replica.status = if can_go { :dropping } else { :spare }
  @replicas[node] = replica
  if not can_go { replan(edit @replicas, @wanted) }
  can_go
}

// The order in which copies get a place in the plan.
type Precedence = already_kept | complete

fn precedence(replica: Replica) -> Precedence? {
  match replica.status {
    :kept => :already_kept
    :spare => :complete
    :dropping => none
  }
}

// Returns the node that each rack of the plan gets.
fn choose_plan(replicas: Map<Text, Replica>, wanted: CopyCount) -> Map<Text, Text> {
  var plan = Map<Text, Text>()
  for turn in Precedence.all {
    for node, replica in replicas {
      if plan.size < wanted and not plan.has(replica.rack) and precedence(replica) == turn {
        plan[replica.rack] = node
      }
    }
  }

  plan
}

fn replan(edit replicas: Map<Text, Replica>, wanted: CopyCount) {
  claim racks_are_apart(replicas)

  plan = choose_plan(replicas, wanted)
  for node, edit replica in replicas {
    invariant every done, it in replicas {
      _rest.has(done) or not it.is_planned() or plan.get(it.rack) == done
    }

    is_chosen = plan.get(replica.rack) == node
    replica.status = match replica.status {
      :kept | :spare => if is_chosen { :kept } else { :spare }
      :dropping => :dropping
    }
  }
}
