// Proposes a new copy for each shard whose plan is short, the most endangered first.
import ./placement { Load, Proposal }
import ./round { Round }
import ./shard { Shard, last_tier }

// What shards that wait for a slot will need, which is held back from those in later tiers.
data Reserved { sources: Set<Text> = Set(), bytes: Map<Text, Int> = Map() }

fn Reserved.room_left(self, load: Load) -> Int { load.room() - (@bytes.get(load.name) else 0) }

// Returns whether some shard is left waiting for a transfer to finish.
pub fn propose_repairs(edit round: Round) -> Bool {
  var outcome = sweep(edit round, takes_deferred: false)
  if outcome.has_deferred { outcome = sweep(edit round, takes_deferred: true) }
  outcome.has_backlog
}

data Outcome {
  has_backlog: Bool = false,
  has_deferred: Bool = false,  // A failing shard that could have started was passed over.
}

// Goes through the queue once.
fn sweep(edit round: Round, takes_deferred: Bool) -> Outcome {
  var outcome = Outcome {}, reserved = Reserved {}

  // Tier 0 has nothing to copy from. A shard that gets a transfer comes up again in a later tier,
  // or in another pass over this one, as when its new copy shares a rack with one that's leaving.
  for tier in 1..=last_tier {
    var waiting_sources = Set<Text>(), needs_a_pass = true
    while needs_a_pass {
      needs_a_pass = false
      shards = copy round.draft.shards
      for row in shards.all_by(it => it.queue).under(tier) {
        if round.is_full() { return Outcome { has_backlog: true } }

        shard = row.value()
        sources = shard.sources().filter(node => round.loads.has(node))
        free = sources.filter(
          node => round.loads[node].can_send(round.limits) and not reserved.sources.has(node)
        )
        if free.is_empty() {
          outcome.has_backlog = outcome.has_backlog
            or (not sources.is_empty() and best_target(round, shard, reserved) is not :nowhere)
          continue
        }

        willing = free.filter(node => not (shard.is_failing() and round.deferring.has(node)))
        match best_target(round, shard, reserved) {
          :found(target) => {
            source = best_source(round, shard, if takes_deferred { free } else { willing }) else {
              outcome.has_deferred = true
              continue
            }

            round.propose(Proposal { shard: row.key(), source, target })
            if tier_of(round, row.key()) == tier { needs_a_pass = true }
          }
          :all_busy => {
            outcome.has_backlog = true
            if best_source(round, shard, willing) is some(source) { waiting_sources.add(source) }
          }
          :nowhere => {}
        }
      }
    }

    // Otherwise later tiers could take the source and the target in turns, and these would starve.
    reserved.sources.add_all(waiting_sources)
    if not queue_is_empty_after(round, tier) { reserve_room(round, tier, edit reserved) }
  }

  outcome
}

fn queue_is_empty_after(round: Round, tier: Int) -> Bool {
  round.draft.shards.all_by(it => it.queue).from(tier + 1).limit(1).count() == 0
}

// Gives each of the tier's waiting shards room for one copy, on the node that has the most left.
fn reserve_room(round: Round, tier: Int, edit reserved: Reserved) {
  for row in round.draft.shards.all_by(it => it.queue).under(tier) {
    shard = row.value()
    if not shard.sources().any(node => round.loads.has(node)) { continue }

    var best: read Load? = none, most_left = Int.min_value()
    for name, rack in round.racks {
      if rack.most_room < shard.size or shard.plans_on(name) { continue }

      for node in rack.nodes {
        load = round.loads[node]
        left = reserved.room_left(load)
        if left > most_left and load.obstacle_to(shard, round.limits) is none | some(:busy) {
          best = load
          most_left = left
        }
      }
    }

    if best is some(load) { reserved.bytes.get_or_insert(load.name, 0) += shard.size }
  }
}

fn tier_of(round: Round, name: Str) -> Int? {
  shard = try round.draft.shards.get(name)
  (tier, _, _) = try shard.place_in_queue()
  tier
}

fn best_source(round: Round, shard: Shard, sources: [Text]) -> Text? {
  copy sources.min_by(node => (shard.failures_on(node), round.loads[node].sends))
}

type Target = found(Text) | all_busy | nowhere

// A node whose room is reserved counts as busy, since that will pass too.
fn best_target(round: Round, shard: Shard, reserved: Reserved) -> Target {
  var best: read Load? = none, is_any_busy = false
  for name, rack in round.racks {
    if rack.most_room < shard.size or shard.plans_on(name) { continue }

    for node in rack.nodes {
      load = round.loads[node]
      match load.obstacle_to(shard, round.limits) {
        none if reserved.room_left(load) < shard.size => is_any_busy = true
        none => if not (best is some(other) and cost(other, shard) <= cost(load, shard)) {
          best = load
        }
        some(obstacle) => if obstacle is :busy { is_any_busy = true }
      }
    }
  }

  if best is some(load) { :found(load.name) } else if is_any_busy { :all_busy } else { :nowhere }
}

// A rack whose copy is leaving may get its replacement, but another rack is safer meanwhile.
fn cost(target: Load, shard: Shard) -> (Int, Bool, Int) {
  (
    shard.failures_on(target.name),
    shard.is_complete_on(target.rack),
    target.fullness(plus: shard.size),
  )
}
