// Whether a window's nodes are safe to switch off.
import ./shard { is_whole }
import ./state { State }

pub data Readiness { is_ready: Bool, blocking: List<Text> }  // The shards are in order of name.

pub fn of(state: State, nodes: [Text], now: Moment) -> Readiness {
  // It's ready exactly if no shard blocks, no node lags, and the totals show no transfer to or from
  // any.
  claim every name: Text {
    result.blocking.has(name) == is_blocking(state, name, nodes, now)
  }

  claim result.is_ready
    == (result.blocking.is_empty() and every node in nodes {
      not state.is_lagging(node) and state.fetch_count(node) == 0 and state.send_count(node) == 0
    })

  names = state.shards_on_any(nodes).keys()
  blocking = names.filter(name => blocks_any(state, name, nodes, now)).sorted()
  is_idle = nodes.all(node => state.fetch_count(node) == 0 and state.send_count(node) == 0)
  is_lagging = nodes.any(node => state.is_lagging(node))
  Readiness { is_ready: blocking.is_empty() and is_idle and not is_lagging, blocking }
}

spec fn is_blocking(state: State, name: Str, nodes: [Text], now: Moment) -> Bool {
  state.shards.row(name) is some(shard)
    and not state.meets_floor(shard, now)
    and any node in nodes {
      is_whole(shard.replicas.get(node)) and shard.replicas.get(node)?.has_maintenance_mark == true
    }
}

// Whichever nodes in maintenance are switched off together, each shard that a ready one holds still
// has complete copies on nodes that are up: one, or two on separate racks if it wants three or
// more.
pub proof fn ready_nodes_can_be_switched_off(
  state: State,
  nodes: [Text],
  node: Text,
  name: Text,
  now: Moment,
) {
  require state.copies_match_nodes() and nodes.has(node) and is_whole(state.copy_of(name, node))
  require state.nodes.row(node)?.in_maintenance == true

  claim if of(state, nodes, now).is_ready {
    state.shards.row(name) is some(shard) and any one, _ in shard.replicas {
      stays_on(state, name, one, now)
        and (shard.wanted < 3 or any other, _ in shard.replicas {
          stays_on(state, name, other, now)
            and state.nodes.row(other)?.rack != state.nodes.row(one)?.rack
        })
    }
  }
}

spec fn stays_on(state: State, name: Str, node: Str, now: Moment) -> Bool {
  state.copy_of(name, node)?.status is some(:kept | :spare)
    and state.has_heard_from(node, now)
    and state.nodes.row(node)?.in_maintenance == false
}

fn blocks_any(state: State, name: Str, nodes: [Text], now: Moment) -> Bool {
  claim result == is_blocking(state, name, nodes, now)

  shard = state.shards.get(name) else return false
  floor_holders = state.floor_holders(shard, now)
  shard.replicas.any((node, _) => shard.blocks(node, floor_holders) and nodes.has(node))
}
