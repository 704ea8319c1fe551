// Proposes a new copy for each shard in the queue, the most endangered first.
import ./placement { Load, Proposal }
import ./round { Round }
import ./shard { Band, Shard, band_of, last_tier, tries_per_turn }

// Returns whether some shard is left waiting for a transfer to finish.
pub fn propose_repairs(edit round: Round) -> Bool {
  untouched = copy round
  var deferral = Deferral {}
  var outcome = sweep(edit round, deferral)

  // A stall outlasts a deferral, so failing shards on two nodes could pass a target's or the
  // cluster's slots between them for good. If those are short, start again and defer on both.
  if not round.deferring.is_empty() and (round.is_full() or not outcome.crowded_out.is_empty()) {
    round = untouched
    deferral.is_wide = true
    outcome = sweep(edit round, deferral)
  }

  // Deferred shards get what's left. Some may be readable by now, so the least tried go first.
  deferral.held_back = outcome.crowded_out
  if outcome.deferred_turns is some(allowed_turns) {
    outcome = sweep(edit round, Deferral { ..deferral, allowed_turns })
  }

  if outcome.deferred_turns is not none {
    outcome = sweep(edit round, Deferral { ..deferral, allowed_turns: Int.max_value() })
  }

  outcome.has_backlog
}

// ## Sweeping the queue

// The queue's bands, in order. Tier 0 is left out, since it has nothing to copy from.
const bands: List<Band> = List.filled_by(2 * last_tier, at => (1 + at / 2, at % 2 == 1))

data Outcome {
  has_backlog: Bool = false,
  deferred_turns: Int? = none,  // the fewest of any shard that could have started, but was deferred
  crowded_out: Set<Text> = Set(),  // the sources of shards whose targets are busy with failing ones
}

// Goes through the queue once.
fn sweep(edit round: Round, deferral: Deferral) -> Outcome {
  var progress = Sweep { deferral }
  for band in bands {
    if not progress.serve_band(edit round, band) { return Outcome { has_backlog: true } }

    // Otherwise later bands could take the source and the target in turns, and these would starve.
    progress.reserved.sources.add_all(progress.awaited_sources)
    if not queue_is_empty_after(round, band) { reserve_room(round, band, edit progress.reserved) }
  }

  progress.outcome
}

data Sweep {
  deferral: Deferral,
  reserved: Reserved = Reserved {},
  awaited_sources: Set<Text> = Set(),  // those that shards will use once they have a target
  outcome: Outcome = Outcome {},
}

// Returns false if it stopped because the cluster is at its limit.
fn Sweep.serve_band(edit self, edit round: Round, band: Band) -> Bool {
  // A shard that gets a transfer comes up again in a later band, or in another pass over this one,
  // as when its new copy shares a rack with one that's leaving.
  var needs_a_pass = true
  while needs_a_pass {
    needs_a_pass = false
    shards = copy round.draft.shards
    for row in shards.all_by(it => it.queue).under(band) {
      if round.is_full() { return false }

      has_started = @serve(edit round, row.key(), row.value())
      if has_started and band_now(round, row.key()) == band { needs_a_pass = true }
    }
  }

  true
}

// Proposes a transfer of the shard and returns true, or else notes what it's waiting for.
fn Sweep.serve(edit self, edit round: Round, name: Str, shard: Shard) -> Bool {
  match choose(round, shard, @deferral, @reserved) {
    :transfer(source, target) => {
      round.propose(Proposal { shard: name, source, target })
      return true
    }
    :deferred => {
      turns = shard.turns()
      @outcome.deferred_turns = min(turns, @outcome.deferred_turns else turns)
    }
    :sources_busy => {
      @outcome.has_backlog =
        @outcome.has_backlog or best_target(round, shard, @reserved) is not :nowhere
    }
    :targets_busy(willing_source) => {
      @outcome.has_backlog = true
      source = willing_source else return false
      @awaited_sources.add(source)
      if waits_behind_failing(round, shard) { @outcome.crowded_out.add(source) }
    }
    :stuck => {}
  }

  false
}

fn band_now(round: Round, name: Str) -> Band? {
  shard = try round.draft.shards.get(name)
  band_of(try shard.place_in_queue())
}

// ## Choosing a source and a target

type Choice =
  | transfer(source: Text, target: Text)
  | deferred             // It could start, but each free source defers it.
  | sources_busy         // Whether it has a target hasn't been asked.
  | targets_busy(Text?)  // the source that it would use, unless each free one defers it
  | stuck                // It has no source, or nowhere to go.

fn choose(round: Round, shard: Shard, deferral: Deferral, reserved: Reserved) -> Choice {
  sources = shard.sources().filter(node => round.loads.has(node))
  if sources.is_empty() { return :stuck }

  // All of these count toward the floor here, though `start_transfer` leaves out one that's lagging
  // into maintenance. So this may pass over a source that it would allow, but never the reverse.
  free = sources.filter(node => {
    round.loads[node].can_send(round.limits)
      and not reserved.sources.has(node)
      and shard.may_be_sent_by(node, counted: sources)
  })

  if free.is_empty() { return :sources_busy }

  match best_target(round, shard, reserved) {
    :found(target) => {
      allowed = free.filter(
        node => not deferral.applies(round, shard, node) or deferral.allows(shard, node)
      )
      source = best_source(round, shard, allowed) else return :deferred
      :transfer(source, target)
    }
    :all_busy => {
      willing = free.filter(node => not deferral.applies(round, shard, node))
      :targets_busy(best_source(round, shard, willing))
    }
    :nowhere => :stuck
  }
}

fn best_source(round: Round, shard: Shard, sources: [Text]) -> Text? {
  copy sources.min_by(node => (shard.failures_on(node), round.loads[node].sends))
}

type Target = found(Text) | all_busy | nowhere

// A node whose room is reserved counts as busy, since that will pass too.
fn best_target(round: Round, shard: Shard, reserved: Reserved) -> Target {
  remedy = round.targets.remedy_for(shard)
  if remedy.is_replacing and round.draft.has_lagging_holder(shard) { return :nowhere }

  var is_any_busy = false
  best = round.targets.cheapest(shard, remedy, (load, prospect) => match prospect {
    :free if reserved.room_left(load) >= shard.size => some(cost(load, shard))
    :free | :busy => {
      is_any_busy = true
      none
    }
    :stopping => none
  })

  if best is some(load) { :found(load.name) } else if is_any_busy { :all_busy } else { :nowhere }
}

// A rack whose copy is leaving may get its replacement, but another rack is safer meanwhile.
fn cost(target: Load, shard: Shard) -> (Int, Bool, Int) {
  (
    shard.failures_on(target.name),
    shard.is_complete_on(target.rack),
    target.fullness(plus: shard.size),
  )
}

// ## Deferring failing shards

// How a sweep of the queue treats failing shards.
data Deferral {
  is_wide: Bool = false,  // Every node also defers the shards that have failed on it three times.
  allowed_turns: Int = 0,  // A deferred shard may start if it's had no more turns than this,
  held_back: Set<Text> = Set(),  // but not from these sources.
}

fn Deferral.applies(self, round: Round, shard: Shard, source: Str) -> Bool {
  (round.deferring.has(source) and shard.is_failing())
    or (@is_wide and shard.failures_on(source) >= tries_per_turn)
}

fn Deferral.allows(self, shard: Shard, source: Str) -> Bool {
  shard.turns() <= @allowed_turns and not @held_back.has(source)
}

fn waits_behind_failing(round: Round, shard: Shard) -> Bool {
  remedy = round.targets.remedy_for(shard)
  round.fetching_failing.any(node => {
    round.loads.get(node) is some(load) and remedy.prospect_of(load, shard, round.limits) == :busy
  })
}

// ## Reserving for shards that wait

// What shards that wait for a slot will need, which is held back from those in later bands.
data Reserved { sources: Set<Text> = Set(), bytes: Map<Text, Int> = Map() }

fn Reserved.room_left(self, load: Load) -> Int { load.room() - (@bytes.get(load.name) else 0) }

fn queue_is_empty_after(round: Round, band: Band) -> Bool {
  (tier, is_ordinary) = band
  next: Band = if is_ordinary { (tier + 1, false) } else { (tier, true) }
  round.draft.shards.all_by(it => it.queue).from(next).limit(1).count() == 0
}

// Gives each of the band's waiting shards room for one copy, on the node that has the most left.
// A failing urgent shard gets its room with the tier's ordinary ones, or it could keep a disk's
// last room from them for good.
fn reserve_room(round: Round, band: Band, edit reserved: Reserved) {
  (tier, is_ordinary) = band
  queue = round.draft.shards.all_by(it => it.queue)
  for row in if is_ordinary { queue.under(tier) } else { queue.under(band) } {
    shard = row.value()
    if is_ordinary != (not shard.is_urgent or shard.is_failing()) { continue }
    if not shard.sources().any(node => round.loads.has(node)) { continue }

    best = round.targets.cheapest(shard, round.targets.remedy_for(shard), (load, prospect) => {
      if prospect is :stopping { none } else { some(-reserved.room_left(load)) }
    })

    if best is some(load) { reserved.bytes.get_or_insert(load.name, 0) += shard.size }
  }
}
