// One storage node, as of its last check-in.
import ./units { Count }

pub data Node {
  rack: Text,
  free_bytes: Count = 0,
  sequence: Count = 0,
  last_seen: Moment,
  unknown_shards: Size = 0,  // how many it holds that nobody has registered
}
