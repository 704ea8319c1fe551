// Helpers for tests that work on a State. A node's rack is the first letter of its name.
import ./check_in { Orders, Progress, Report }
import ./maintenance
import ./placement { Limits, Proposal }
import ./shard { Shard }
import ./state { State }
import ./units { CopyCount, Count, ShardSize }

pub const start = Moment.epoch()

pub fn register(edit state: State, names: [Str], size: ShardSize, wanted: CopyCount) {
  for name in names { state.shards.insert(name, Shard(size, wanted)) }
}

pub fn mark_urgent(edit state: State, names: [Str]) {
  for name in names {
    expect state.shards.update(name, shard => shard.set_urgent(true))
  }
}

// Checks a node in with its next sequence number.
pub fn hear(
  edit state: State,
  node: Str,
  held: [Str] = [],
  free: Count = 1000,
  now: Moment = start,
  copying: [(Str, Count)] = [],
) -> ignorable Orders {
  report = Report {
    sequence: (state.last_sequence(node) else 0) + 1,
    rack: node[..1],
    free_bytes: free,
    held: held.map(name => "{name}"),
    copying: copying.map(((shard, copied_bytes)) => Progress { shard, copied_bytes }),
  }

  check_in.check_in(edit state, node, report, now, uptime: forever)
}

// Gives each node a window of its own, for an hour.
pub fn announce(edit state: State, nodes: [Str]) {
  for node in nodes { maintenance.set_window(edit state, :node(node), start + 1h) }
}

// Returns whether the transfer was allowed to start.
pub fn try_transfer(
  edit state: State,
  shard: Str,
  source: Str,
  target: Str,
  is_move: Bool = false,
  limits: Limits = Limits {},
  now: Moment = start,
) -> Bool {
  placement.start_transfer(edit state, Proposal { shard, source, target, is_move }, limits, now)
}

// Starts a round's transfers, which all have to be allowed. Returns them, as in "s a1>b1".
pub fn carry_out(
  edit state: State,
  proposals: [Proposal],
  limits: Limits,
  now: Moment = start,
) -> List<Text> {
  for it in proposals { expect placement.start_transfer(edit state, it, limits, now) }
  proposals.map(it => "{it.shard} {it.source}>{it.target}")
}
