// Whether a window's nodes are safe to switch off.
import ./state { State }

pub data Readiness { is_ready: Bool, blocking: List<Text> }  // The shards are in order of name.

pub fn of(state: State, nodes: [Text], now: Moment) -> Readiness {
  names = state.shards_on_any(nodes).keys()
  blocking = names.filter(name => blocks_any(state, name, nodes, now)).sorted()
  is_idle = nodes.all(node => state.fetch_count(node) == 0 and state.send_count(node) == 0)
  Readiness { is_ready: blocking.is_empty() and is_idle, blocking }
}

fn blocks_any(state: State, name: Str, nodes: [Text], now: Moment) -> Bool {
  shard = state.shards.get(name) else return false
  responsive = state.responsive_holders(shard, now)
  nodes.any(node => shard.blocks(node, responsive))
}
