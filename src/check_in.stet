// What a node's check-in does to the stored data, and what the node is told.
import json { Json }
import ./node { Node }
import ./shard { Holder, Sighting }
import ./state { State }
import ./units { Count, Name, max_shards_per_node }

pub type HeldShards = List<Name> where it.size <= max_shards_per_node

// `held` has no default, since leaving it out by mistake would say that every copy is gone.
pub data Report is Json { sequence: Count, rack: Name, free_bytes: Count, held: HeldShards }

pub data Orders is Json { drop: List<Text> = [], unknown: List<Text> = [] }

// A report that was held up in the network may list copies that have since been dropped.
pub data StaleReport { last_sequence: Count }

pub fn check_in(edit state: State, name: Str, report: Report, now: Moment) -> Orders {
  known = state.nodes.get(name)
  if known is some(last) and report.sequence <= last.sequence {
    fail StaleReport { last_sequence: last.sequence }
  }

  var orders = Orders {}
  holder = Holder { node: name, rack: report.rack }
  for shard_name, sighting in news_in(report, state, name, has_moved: known?.rack != report.rack) {
    var shard = state.shards.get(shard_name) else {
      orders.unknown.push(shard_name)
      continue
    }

    shard.record(holder, sighting, now)
    if shard.decide_drop(name, state.responsive_holders(shard, now)) {
      orders.drop.push(shard_name)
    }

    state.shards.put(shard_name, shard)
  }

  state.nodes.put(name, Node {
    rack: report.rack,
    free_bytes: report.free_bytes,
    sequence: report.sequence,
    last_seen: now,
    unknown_shards: orders.unknown.size,
  })

  orders
}

// Returns what the report says about each shard that needs a look. Most of a node's copies were
// kept and are still held, and the indexes rule those out without reading their rows.
fn news_in(report: Report, state: State, node: Str, has_moved: Bool) -> Map<Text, Sighting> {
  var news = Map<Text, Sighting>()
  for name in report.held { news[name] = :held }

  for name in state.shards.all_with_key(it => it.kept_on, node).keys() {
    if news.get_or_insert(name, :absent) is :held and not has_moved { news.swap_remove(name) }
  }

  for name in state.shards.all_with_key(it => it.unsettled_on, node).keys() {
    if not news.has(name) { news[name] = :absent }
  }

  news
}
