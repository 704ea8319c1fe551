// Which nodes could take a copy of a shard. The planner and `why` both ask here.
import ./placement { Limits, Load }
import ./shard { Shard, tries_per_turn }

// How a shard gets its next copy: by an ordinary repair, or else by a replacement. Either may be
// kept to nodes with fewer than so many failures.
pub data Remedy { is_replacing: Bool = false, failure_limit: Int? = none }

// When a node could take a copy.
pub type Prospect =
  | free      // now
  | busy      // once it has a transfer slot
  | stopping  // once it has stopped a canceled try at this shard

// Returns none if the node can't take the copy, even after such a wait.
pub fn Remedy.prospect_of(self, load: Load, shard: Shard, limits: Limits) -> Prospect? {
  if @failure_limit is some(limit) and shard.failures_on(load.name) >= limit { return none }

  match load.obstacle_to(shard, limits, @is_replacing) {
    none => :free
    some(:busy) => :busy
    some(:has_copy) if load.could_try_again(shard, limits, @is_replacing) => :stopping
    else => none
  }
}

// `most_room` isn't lowered as transfers start, so it can only rule a rack out.
data Rack { loads: List<Load>, most_room: Int }

// The nodes that may be given copies, by rack, so that a search can skip whole racks.
pub type Targets { limits: Limits, racks: Map<Text, Rack> }

pub fn Targets.new(loads: [Load], limits: Limits) -> Targets {
  var racks = Map<Text, Rack>()
  for load in loads {
    if load.health is not :up or load.is_draining or load.in_maintenance_or_lagging { continue }

    edit rack = racks.get_or_insert(load.rack, Rack { loads: [], most_room: load.room() })
    rack.loads.push(load)
    rack.most_room = max(rack.most_room, load.room())
  }

  Targets { limits, racks }
}

// Takes a node's new load, if it's one of these.
pub fn Targets.update(edit self, load: Load) {
  edit rack = @racks.get(load.rack) else return
  if rack.loads.find_where(it => it.name == load.name) is some(at) { rack.loads[at] = load }
}

// Of the nodes that could take the copy, returns the first that has the lowest cost. One whose cost
// is none is passed over.
pub fn Targets.cheapest<Cost: Ordered + Plain>(
  self,
  shard: Shard,
  remedy: Remedy,
  cost_of: fn(Load, Prospect) -> Cost?,
) -> read Load? {
  may_free_room = shard.replicas.any((_, it) => it.status is :canceled(_))
  var best: read Load? = none, lowest: Cost? = none
  for name, rack in @racks {
    if rack.most_room < shard.size and not may_free_room { continue }
    if shard.bars_rack(name, remedy.is_replacing) { continue }

    for load in rack.loads {
      prospect = remedy.prospect_of(load, shard, @limits) else continue
      cost = cost_of(load, prospect) else continue
      if lowest is some(so_far) and so_far <= cost { continue }

      best = load
      lowest = cost
    }
  }

  best
}

// A copy is replaced only if no ordinary repair can be made, now or after a wait, or if they all
// keep failing.
pub fn Targets.remedy_for(self, shard: Shard) -> Remedy {
  (repair, replacement) = (Remedy {}, Remedy { is_replacing: true })
  if not shard.may_replace() { return repair }
  if shard.planned_count() >= shard.wanted { return replacement }

  failures = @fewest_failures(shard, repair) else return replacement

  // If it made do with a failing target whenever the others were busy, it might never try those,
  // and no replacement would come due.
  if failures < tries_per_turn { return Remedy { ..repair, failure_limit: tries_per_turn } }

  if @fewest_failures(shard, replacement) is some(fewest) and fewest < failures {
    Remedy { ..replacement, failure_limit: failures }
  } else {
    repair
  }
}

fn Targets.fewest_failures(self, shard: Shard, remedy: Remedy) -> Int? {
  best = try @cheapest(shard, remedy, (load, _) => some(shard.failures_on(load.name)))
  shard.failures_on(best.name)
}
