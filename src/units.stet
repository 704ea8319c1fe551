// The names and sizes that the service deals in. Their ranges are checked where they come in.

const name_bytes = ascii_set_where(c => c is 'a'..='z' | 'A'..='Z' | '0'..='9' | '.' | '_' | '-')

// Names go in URLs as they are, so they have nothing to escape, and can't be "." or "..".
fn is_name(text: Str) -> Bool {
  1 <= text.size <= 128 and not text.starts_with(".") and text.bytes.all(c => name_bytes.has(c))
}

pub type Name = Text
  where is_name(it), "must be 1 to 128 letters, digits, '.', '_' or '-', and not begin with '.'"

pub const max_shard_bytes = 1 << 40
pub const max_copies = 16

// A check-in lists all of a node's shards, and is saved as one change. Fetches stop short of that
// limit, since the team writes new shards to nodes too.
pub const max_shards_in_report = 25_000
pub const max_shards_per_node = 20_000
pub const max_transfers_per_node = 1000

// Larger numbers are rounded by many JSON readers.
pub type Count = Int where 0 <= it < 1 << 53
pub type ShardSize = Int where 1 <= it <= max_shard_bytes
pub type CopyCount = Int where 1 <= it <= max_copies

test is_name {
  "rack-1.a_B" => true
  ""           => false
  ".."         => false
  "a/b"        => false
  "é"          => false
}
