// One round of planning. It works on its own copy of the state, so that check-ins needn't wait for
// it, and ends with a list of proposals.
import ./placement { Limits, Load, Proposal }
import ./state { State }
import ./targets { Targets }

pub type Round {
  pub readonly draft: State,
  pub readonly limits: Limits,
  pub readonly loads: Map<Text, Load>,  // of the nodes that are being heard from
  pub readonly targets: Targets,
  pub readonly deferring: Set<Text>,         // the nodes that send failing shards last
  pub readonly fetching_failing: Set<Text>,  // those with a slot that a failing shard's fetch has
  pub readonly proposals: List<Proposal> = [],
  pub readonly now: Moment,
}

pub fn Round.new(take state: State, limits: Limits, now: Moment) -> Round {
  var loads = Map<Text, Load>(), deferring = Set<Text>()
  for row in state.nodes.all() {
    if state.defers_failing(row.key(), now) { deferring.add(row.key()) }

    load = placement.load_of(state, row.key(), row.value(), now)
    if load.health is :up { loads[load.name] = load }
  }

  var fetching_failing = Set<Text>()
  for shard in state.shards.all_with_key(it => it.transfers, 0).values() {
    if shard.is_failing() {
      fetching_failing.extend(shard.replicas.filter((_, it) => it.transfer() is not none).keys())
    }
  }

  targets = Targets(loads.values(), limits)
  Round { draft: state, limits, loads, targets, deferring, fetching_failing, now }
}

pub fn Round.is_full(self) -> Bool { @draft.transfer_count() >= @limits.transfers }

pub fn Round.propose(edit self, take proposal: Proposal) {
  if not placement.start_transfer(edit @draft, proposal, @limits, @now) {
    panic("a planner only proposes what its own draft allows")
  }

  for name in [proposal.source[..], proposal.target[..]] {
    node = @draft.nodes.get(name) else panic("a transfer is between known nodes")
    @loads[name] = placement.load_of(@draft, name, node, @now)
    @targets.update(@loads[name])
  }

  if @draft.shards.get(proposal.shard)?.is_failing() == true {
    @fetching_failing.add(proposal.target)
  }

  @proposals.push(proposal)
}
