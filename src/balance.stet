// Proposes moves from full disks to emptier ones, between nodes that have nothing else to do.
import ./placement { Load, Proposal }
import ./round { Round }
import ./shard { Shard }

// Disks that are within ten percentage points of each other are even enough.
const tolerance = placement.full / 10

// Racks of unequal size can leave a disk full for good, so a round only tries a few of its shards.
const shards_per_look = 64

// For each node, the last shard that was tried, so that the next round goes on from there.
pub type Bookmarks = Map<Text, Text>

// A move never leaves its target fuller than its source, so no later move wants to undo it.
fn evens_out(source: Load, target: Load, size: Int) -> Bool {
  is_uneven(source, target) and target.fullness(plus: size) <= source.fullness(plus: -size)
}

fn is_uneven(source: Load, target: Load) -> Bool {
  source.fullness() - target.fullness() > tolerance
}

pub fn propose_moves(edit round: Round, edit bookmarks: Bookmarks) {
  by_fullness = round.loads.values()
    .filter(it => not it.is_draining and not it.in_maintenance_or_lagging)
    .sorted_by(it => it.fullness())
  var receivers = by_fullness.filter(it => it.fetches == 0).group_by(it => copy it.rack)
  for source in reverse by_fullness {
    // The other half of the cluster's limit is left for repairs that may come.
    if round.draft.transfer_count() >= round.limits.transfers.ceil_div(2) { return }
    if source.sends > 0 or not receivers.any((_, it) => it.size > 0 and is_uneven(source, it[0])) {
      continue
    }

    proposal =
      best_move(round, source, receivers, next_shards(round, source, edit bookmarks)) else continue
    receivers[round.loads[proposal.target].rack].retain(it => it.name != proposal.target)
    round.propose(proposal)
  }
}

fn next_shards(round: Round, source: Load, edit bookmarks: Bookmarks) -> List<(Text, Shard)> {
  kept = round.draft.shards.all_with_key(it => it.kept_on, source.name)
  shards = kept.after(bookmarks.get(source.name) else "").limit(shards_per_look).to_list()
  bookmarks[source.name] = if shards.size < shards_per_look {
    ""
  } else {
    shards[shards.size - 1].0
  }

  shards
}

// Moves the largest shard that can go, to the emptiest disk that can take it. Each rack's receivers
// are in order of fullness.
fn best_move(
  round: Round,
  source: Load,
  receivers: Map<Text, List<Load>>,
  take shards: List<(Text, Shard)>,
) -> Proposal? {
  shards.sort_by(((_, shard)) => -shard.size)
  for edit entry in shards {
    edit shard = entry.1
    if not shard.is_at_rest(round.draft.responsive_holders(shard, round.now)) { continue }
    if round.draft.has_lagging_holder(shard) { continue }

    shard.make_way(source.name)
    targets = receivers.filter_map((rack, loads) => {
      if shard.plans_on(rack) { none } else { emptiest_for(shard, source, loads, round) }
    })

    if targets.min_by(it => it.fullness()) is some(target) {
      return Proposal { shard: entry.0, source: source.name, target: target.name, is_move: true }
    }
  }

  none
}

fn emptiest_for(shard: Shard, source: Load, loads: [Load], round: Round) -> Load? {
  for target in loads {
    if not is_uneven(source, target) { break }

    is_able = target.obstacle_to(shard, round.limits) is none
      and not shard.bars_move_to(target.name, round.now)
    if is_able and evens_out(source, target, shard.size) { return target }
  }

  none
}
