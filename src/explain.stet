// Says why a shard isn't getting the copies that it lacks, by the tests that the planner uses.
import json { Json }
import ./placement { Limits, Obstacle }
import ./shard { Shard }
import ./state { State }
import ./targets { Prospect, Targets }

pub table Verdict | message: Str {
  placed          | "It has all its copies."
  holder_silent   | "A node that has a copy is silent. That copy is rebuilt if the node is lost."
  holder_away     | "A node that has a copy is away for planned work."
  copying         | "The copies that it lacks are being fetched."
  no_source       | "No node has a complete copy to fetch from."
  nowhere_to_go   | "It lacks a copy, and no node can take one. See each node's obstacle."
  sources_silent  | "Every node that has a complete copy is silent."
  sources_busy    | "Every node that could send it is at its transfer limit."
  targets_busy    | "Every node that could take it is at its transfer limit."
  cluster_busy    | "The cluster is at its transfer limit."
  queued          | "It can be copied as soon as more endangered shards have had their turn."
}

// A node that has no obstacle could take a copy now.
pub data Candidate {
  node: Text,
  rack: Text,
  room_bytes: Int,
  obstacle: Obstacle?,
  failed_transfers: Int,
}

pub data Explanation {
  verdict: Verdict,
  message: Text,
  size_bytes: Int,
  copies_to_place: Int,
  nodes: List<Candidate>,
}

pub Explanation is Json

pub fn explain(state: State, shard: Shard, limits: Limits, now: Moment) -> Explanation {
  loads = state.nodes.all().map(row => placement.load_of(state, row.key(), row.value(), now))
  remedy = Targets(loads, limits).remedy_for(shard)
  nodes = loads.map(load => Candidate {
    node: load.name,
    rack: load.rack,
    room_bytes: load.room(),
    obstacle: load.obstacle_to(shard, limits, remedy.is_replacing),
    failed_transfers: shard.failures_on(load.name),
  })

  responsive = state.responsive_holders(shard, now)
  source_names = shard.sources().filter(node => shard.may_be_sent_by(node, counted: responsive))
  sources = loads.filter(load => source_names.has(load.name))
  copies_to_place = shard.copies_to_place()
  verdict = if copies_to_place == 0 {
    progress_of(shard, responsive)
  } else {
    prospects = loads.filter_map(load => remedy.prospect_of(load, shard, limits))
    hold_up(shard, sources, prospects, state.transfer_count(), limits)
  }

  Explanation { verdict, message: verdict.message, size_bytes: shard.size, copies_to_place, nodes }
}

// For a shard whose plan is whole.
fn progress_of(shard: Shard, responsive: [Text]) -> Verdict {
  if shard.replicas.any((_, it) => it.status is :fetching(_)) { return :copying }

  silent = shard.replicas.filter((node, it) => it.is_planned() and not responsive.has(node))
  if silent.is_empty() { return :placed }
  if silent.all((_, it) => it.is_away) { :holder_away } else { :holder_silent }
}

// For a shard that lacks a copy. What an operator has to fix comes before what will pass.
fn hold_up(
  shard: Shard,
  sources: [placement.Load],
  prospects: [Prospect],
  transfers: Int,
  limits: Limits,
) -> Verdict {
  if sources.is_empty() { return :no_source }
  if not prospects.any(it => it is :free | :busy) {
    return if shard.drain_waits_for_away() { :holder_away } else { :nowhere_to_go }
  }

  if not sources.any(it => it.health is :up) { return :sources_silent }
  if not sources.any(it => it.can_send(limits)) { return :sources_busy }
  if not prospects.has(:free) { return :targets_busy }
  if transfers >= limits.transfers { :cluster_busy } else { :queued }
}
