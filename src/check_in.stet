// What a node's check-in does to the stored data, and what the node is told.
import json { Json }
import ./node { Node }
import ./shard { Holder, Shard, Sighting, Transfer }
import ./state { State }
import ./units { Count, Name, max_shards_per_node, max_transfers_per_node }

pub type HeldShards = List<Name> where it.size <= max_shards_per_node

pub data Progress { shard: Name, copied_bytes: Count }
pub type Copying = List<Progress> where it.size <= max_transfers_per_node

// `held` has no default, since leaving it out by mistake would say that every copy is gone.
pub data Report is Json {
  sequence: Count,
  rack: Name,
  free_bytes: Count,
  held: HeldShards,
  copying: Copying = [],
}

pub data Fetch { shard: Text, source: Text, size_bytes: Size, remaining_bytes: Size }

// Each reply has all of a node's outstanding orders, so a lost one does no harm.
pub data Orders is Json {
  fetch: List<Fetch> = [],
  cancel: List<Text> = [],
  drop: List<Text> = [],
  unknown: List<Text> = [],
}

// A report that was held up in the network may list copies that have since been dropped.
pub data StaleReport { last_sequence: Count }

pub fn check_in(edit state: State, name: Str, report: Report, now: Moment) -> Orders {
  if state.last_sequence(name) is some(last_sequence) and report.sequence <= last_sequence {
    fail StaleReport { last_sequence }
  }

  known = state.nodes.get(name)
  var orders = Orders {}, wishes = List<Wish>()
  is_draining = known?.is_draining == true
  holder = Holder { node: name, rack: report.rack, is_draining }
  for shard_name, sighting in news_in(report, state, name, has_moved: known?.rack != report.rack) {
    var shard = state.shards.get(shard_name) else {
      if sighting is :held {
        orders.unknown.push(shard_name)
      } else {
        orders.cancel.push(shard_name)
      }

      continue
    }

    shard.record(holder, sighting, now)
    if shard.decide_drop(name, state.responsive_holders(shard, now)) {
      orders.drop.push(shard_name)
    }

    match shard.replicas.get(name)?.status {
      some(:fetching(transfer)) => wishes.push(wish_for(shard_name, shard, transfer))
      some(:canceled(_)) => orders.cancel.push(shard_name)
      else => if sighting is :copying(_) { orders.cancel.push(shard_name) }
    }

    state.shards.put(shard_name, shard)
  }

  // The disk may have filled since these were planned. The most endangered get what's left.
  wishes.sort_by(wish => wish.complete_copies)
  (fitting, too_large) = split_by_room(wishes.map(wish => wish.fetch), report.free_bytes)
  orders.fetch = fitting
  for fetch in too_large {
    _ = state.shards.update(fetch.shard, shard => shard.cancel_fetch(name))
    orders.cancel.push(fetch.shard)
  }

  state.nodes.put(name, Node {
    rack: report.rack,
    free_bytes: report.free_bytes,
    sequence: report.sequence,
    last_seen: now,
    is_draining,
    unknown_shards: orders.unknown.size,
  })

  orders
}

// A fetch that's in its shard's plan.
data Wish { fetch: Fetch, complete_copies: Int }

fn wish_for(name: Str, shard: Shard, transfer: Transfer) -> Wish {
  fetch = Fetch {
    shard: name,
    source: transfer.source,
    size_bytes: shard.size,
    remaining_bytes: shard.bytes_to_come(transfer),
  }

  Wish { fetch, complete_copies: shard.sources().size }
}

// Gives out the free space in order. Returns the fetches that got theirs, and those that didn't.
fn split_by_room(fetches: [Fetch], free_bytes: Size) -> (List<Fetch>, List<Fetch>) {
  claim result.0.sum(it => it.remaining_bytes) <= free_bytes
  claim if fetches.sum(it => it.remaining_bytes) <= free_bytes { result.0 == fetches }

  var fitting = List<Fetch>(), too_large = List<Fetch>(), room: Int = free_bytes
  for fetch in fetches {
    if fetch.remaining_bytes <= room {
      room -= fetch.remaining_bytes
      fitting.push(fetch)
    } else {
      too_large.push(fetch)
    }
  }

  (fitting, too_large)
}

// Returns what the report says about each shard that needs a look. Most of a node's copies have to
// stay and are still held, and the indexes rule those out without reading their rows.
fn news_in(report: Report, state: State, node: Str, has_moved: Bool) -> Map<Text, Sighting> {
  var news = Map<Text, Sighting>()
  for name in report.held { news[name] = :held }

  // A shard that's in both lists isn't taken for complete.
  for progress in report.copying { news[progress.shard] = :copying(progress.copied_bytes) }

  for name in state.shards.all_with_key(it => it.unsettled_on, node).keys() {
    if not news.has(name) { news[name] = :absent }
  }

  kept = state.shards.all_with_key(it => it.kept_on, node).keys()
  for name in kept + state.shards.all_with_key(it => it.waiting_on, node).keys() {
    if news.get_or_insert(name, :absent) is :held and not has_moved { news.swap_remove(name) }
  }

  news
}
