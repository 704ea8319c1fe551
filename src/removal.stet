// Taking a shard or a node out of the stored data.
import ./state { State }

pub type Removal = done | not_found | in_use

// No node is told to drop its copy, since no other would be left. They become unknown shards.
pub fn forget_shard(edit state: State, name: Str) -> Removal {
  claim if (old state).copies_match_nodes() { state.copies_match_nodes() }

  shard = state.shards.get(name) else return :not_found
  if shard.replicas.any((_, it) => it.transfer() is not none) { return :in_use }

  // Until its next check-in counts them again, a holder would otherwise look empty.
  for holder, _ in shard.replicas {
    _ = state.nodes.update(holder, node => { node.unknown_shards += 1 })
  }

  state.shards.remove(name)
  :done
}

pub fn remove_node(edit state: State, name: Str) -> Removal {
  claim if (old state).copies_match_nodes() { state.copies_match_nodes() }

  node = state.nodes.get(name) else return :not_found

  // A running node would rejoin at its next check-in, and be filled just as it's switched off.
  if not node.is_lost { return :in_use }

  state.edit_shards_on(name, :removed)
  state.nodes.remove(name)
  state.heard_since_start.remove(name)
  state.failed_sends.remove(name)
  state.node_windows.remove(name)
  state.removed.put(name, node.sequence)
  :done
}
