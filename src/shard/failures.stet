// The count of failed transfers, which steers a shard to other nodes and lets other shards go
// first.
part of shard

// A shard gets this many failed transfers, to try other nodes, before other shards get their turn.
pub const tries_per_turn = 3

pub fn Shard.failures_on(self, node: Str) -> Int { @failures.get(node) else 0 }

// How many turns it has used up since its last good transfer.
pub fn Shard.turns(self) -> Int {
  failed_transfers = @failures.values().sum() / 2  // Each is counted at both ends.
  failed_transfers / tries_per_turn
}

pub fn Shard.is_failing(self) -> Bool { @turns() > 0 }

// Failures bar a move until an hour after the latest. If the clock has been set back by more than
// that, the move doesn't wait for it to catch up.
pub fn Shard.bars_move_to(self, node: Str, now: Moment) -> Bool {
  @failures_on(node) > 0 and @failed_at is some(failed_at) and (now - failed_at).abs() < 1h
}
