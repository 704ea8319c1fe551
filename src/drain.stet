// Emptying a node. Its copies leave their shards' plans, and the planner replaces them as it would
// any others. They're dropped under the usual rule, so they stay for as long as they're needed.
import ./node { Node }
import ./state { State }

// Returns the node as it now is, or none if there's no such node.
pub fn set_draining(edit state: State, name: Str, is_draining: Bool) -> Node? {
  claim if (old state).copies_match_nodes() { state.copies_match_nodes() }

  node = Node { ..try state.nodes.get(name), is_draining }
  state.nodes.put(name, node)
  state.edit_shards_on(name, :draining(is_draining))
  node
}

// Whether the node can be switched off with nothing lost.
pub fn is_drained(state: State, name: Str, node: Node) -> Bool {
  node.is_draining
    and not node.holds_shards
    and state.shard_count(name) == 0
    and node.unknown_shards == 0
}
