// What a node's check-in does to the stored data, and what the node is told.
import json { Json }
import ./drain
import ./node { Node }
import ./shard { Holder, Place, Shard, Sighting, Transfer, band_of, is_whole }
import ./state { State }
import ./units { Count, Name, max_shards_in_report, max_shards_per_node, max_transfers_per_node }

pub type HeldShards = List<Name> where it.size <= max_shards_in_report

pub data Progress { shard: Name, copied_bytes: Count }
pub type Copying = List<Progress> where it.size <= max_transfers_per_node

// `held` has no default, since leaving it out by mistake would say that every copy is gone.
pub data Report is Json {
  sequence: Count,
  rack: Name,
  free_bytes: Count,
  held: HeldShards,
  copying: Copying = [],
}

spec fn Report.vouches_for(self, name: Str) -> Bool {
  @held.any(it => it == name) and every progress in @copying { progress.shard != name }
}

// A node that doesn't mention a fetch has all of it still to come.
spec fn Report.allows_progress(self, name: Str, copied: Int) -> Bool {
  copied == 0 or @copying.any(it => it.shard == name and it.copied_bytes == copied)
}

pub data Fetch { shard: Text, source: Text, size_bytes: Size, remaining_bytes: Size }

// Each reply has all of a node's outstanding orders, so a lost one does no harm.
pub data Orders is Json {
  fetch: List<Fetch> = [],
  cancel: List<Text> = [],
  drop: List<Text> = [],
  unknown: List<Text> = [],
}

// A report that was held up in the network may list copies that have since been dropped.
pub data StaleReport { last_sequence: Count }

pub fn check_in(
  edit state: State,
  name: Str,
  report: Report,
  now: Moment,
  uptime: Duration,
) -> Orders {
  // A report is refused exactly if it's no newer than the last, and then it changes nothing.
  claim fails == ((old state).last_sequence(name) is some(last) and report.sequence <= last)
  claim if fails { identical(state, old state) }

  // Each drop in the reply leaves all the wanted copies, on other nodes that were heard from
  // lately, and since the service started.
  claim if succeeds {
    every key in result.drop { may_drop(key, state.shards.row(key), name, old state, now) }
  }

  // The reply's fetches fit in the free space, counting each byte that the node has yet to copy.
  claim if succeeds {
    result.fetch.sum(it => it.remaining_bytes) <= report.free_bytes
      and every fetch in result.fetch { is_priced(fetch, old state, report) }
  }

  // Each of them is in its shard's plan, so it has a rack of its own and its space is promised.
  claim if succeeds {
    every fetch in result.fetch { is_planned(fetch, state.shards.row(fetch.shard), name) }
  }

  // Fetches never take a node past 20,000 shards, and one that's already there gets none.
  claim if succeeds and not result.fetch.is_empty() {
    report.held.size + result.fetch.size <= 20_000
  }

  // Nor does a node in maintenance get any, even before its copies are marked.
  claim if succeeds and (old state).has_window_for(name, report.rack) { result.fetch.is_empty() }

  // This node has now been heard from, and no other has.
  claim if succeeds {
    state.nodes.differs_only_at((old state).nodes, name)
      and state.nodes.row(name) is some(node)
      and (node.last_seen, node.sequence, node.is_lost) == (now, report.sequence, false)
      and not node.is_away
      and node.rack == report.rack
      and node.free_bytes == report.free_bytes
      and state.heard_since_start.differs_only_at((old state).heard_since_start, name)
  }

  // It has just the registered shards that it vouches for, and nobody else gains or loses one.
  claim if succeeds {
    every key: Text {
      if state.shards.row(key) is not none {
        is_whole(state.copy_of(key, name)) == report.vouches_for(key)
      }
    }
  }

  // A node that says it holds anything at all isn't drained.
  claim if succeeds and not report.held.is_empty() {
    state.nodes.row(name) is some(node) and not drain.is_drained(state, name, node)
  }

  claim state.is_edited_at(old state, name)
  claim if (old state).copies_match_nodes() { state.copies_match_nodes() }

  if state.last_sequence(name) is some(last_sequence) and report.sequence <= last_sequence {
    fail StaleReport { last_sequence }
  }

  known = state.nodes.get(name)
  in_maintenance = state.has_window_for(name, report.rack)
  has_changed =
    known?.rack != report.rack or known?.in_maintenance != in_maintenance or known?.is_away == true
  heard = Node {
    rack: report.rack,
    free_bytes: report.free_bytes,
    sequence: report.sequence,
    last_seen: now,
    is_draining: known?.is_draining == true,
    holds_shards: not report.held.is_empty(),
    in_maintenance,

    // A node that has changed has all its copies marked afresh below. Any other is left to catch up
    // in its turn, or a whole rack's lagging nodes would hold up other check-ins.
    is_lagging: known?.is_lagging == true and not has_changed,
  }

  holder = Holder {
    node: name,
    rack: heard.rack,
    is_draining: heard.is_draining,
    has_maintenance_mark: heard.copies_have_mark(),
  }

  news = news_in(report, state, name, has_changed)
  var (orders, wishes) = record_news(edit state, holder, news, now, uptime)

  // The disk may have filled since these were planned. The most endangered get what's left.
  wishes.sort_by(wish => (band_of(wish.place), wish.is_move, wish.place))
  places_left = if in_maintenance { 0 } else { max(max_shards_per_node - report.held.size, 0) }
  (fitting, too_large) =
    split_by_room(wishes.map(wish => wish.fetch), report.free_bytes, places_left)
  orders.fetch = fitting
  cancel_fetches(edit state, name, too_large)
  orders.cancel += too_large.map(fetch => fetch.shard)

  state.heard_since_start.put(name, ())
  state.nodes.put(name, Node { ..heard, unknown_shards: orders.unknown.size })
  orders
}

// The node's own copy no longer counts. The others are kept ones, so they're on separate racks.
spec fn may_drop(name: Str, row: Shard?, node: Str, state: State, now: Moment) -> Bool {
  row is some(shard)
    and state.shards.row(name)?.wanted == shard.wanted
    and shard.replicas.get(node)?.status is some(:dropping)
    and shard.replicas.count((other, it) => it.status is :kept and state.confirms_drops(other, now))
      >= shard.wanted
}

spec fn is_planned(fetch: Fetch, row: Shard?, node: Str) -> Bool {
  row?.replicas.get(node)?.status is some(:fetching(it)) and it.source == fetch.source
}

spec fn is_priced(fetch: Fetch, state: State, report: Report) -> Bool {
  state.shards.row(fetch.shard)?.size == fetch.size_bytes
    and report.allows_progress(fetch.shard, fetch.size_bytes - fetch.remaining_bytes)
}

// Returns all of the orders but the fetches, which have yet to be given room.
fn record_news(
  edit state: State,
  holder: Holder,
  news: Map<Text, Sighting>,
  now: Moment,
  uptime: Duration,
) -> (Orders, List<Wish>) {
  claim identical(state, State {
    ..old state,
    shards: state.shards,
    failed_sends: state.failed_sends,
  })

  claim state.is_edited_at(old state, holder.node)
  claim every name: Text {
    if news.has(name) {
      is_recorded(state.shards.row(name), holder, news[name])
    } else {
      identical(state.shards.row(name), (old state).shards.row(name))
    }
  }

  claim every name in result.0.drop {
    may_drop(name, state.shards.row(name), holder.node, old state, now)
  }

  claim every wish in result.1 { follows_news(wish.fetch, old state, news) }
  claim result.1.all_distinct(wish => wish.fetch.shard)
  claim every wish in result.1 {
    is_planned(wish.fetch, state.shards.row(wish.fetch.shard), holder.node)
  }

  var orders = Orders {}, wishes = List<Wish>()
  for name, sighting in news {
    invariant identical(state, State {
      ..old state,
      shards: state.shards,
      failed_sends: state.failed_sends,
    })

    invariant state.is_edited_at(old state, holder.node)
    invariant every key: Text {
      if news.has(key) and not _rest.has(key) {
        is_recorded(state.shards.row(key), holder, news[key])
      } else {
        identical(state.shards.row(key), (old state).shards.row(key))
      }
    }

    invariant every key in orders.drop {
      news.has(key)
        and not _rest.has(key)
        and may_drop(key, state.shards.row(key), holder.node, old state, now)
    }

    invariant every wish in wishes { follows_news(wish.fetch, old state, news) }
    invariant wishes.all_distinct(wish => wish.fetch.shard)
    invariant every wish in wishes {
      not _rest.has(wish.fetch.shard)
        and is_planned(wish.fetch, state.shards.row(wish.fetch.shard), holder.node)
    }

    var shard = state.shards.get(name) else {
      if sighting is :held { orders.unknown.push(name) } else { orders.cancel.push(name) }
      continue
    }

    if shard.record(holder, sighting, now, uptime) is some(source) and shard.is_failing() {
      state.failed_sends.put(source, now)
    }

    confirming = state.confirming_holders(shard, now)
    if shard.decide_drop(holder.node, confirming) {
      prove every other, _ in shard.replicas {
        confirming.has(other) == (old state).confirms_drops(other, now)
      }

      prove may_drop(name, shard, holder.node, old state, now)
      orders.drop.push(name)
    }

    match shard.replicas.get(holder.node)?.status {
      some(:fetching(transfer)) => wishes.push(wish_for(name, shard, holder.node, transfer))
      some(:canceled(_)) => orders.cancel.push(name)
      else => if sighting is :copying(_) { orders.cancel.push(name) }
    }

    state.shards.put(name, shard)
  }

  (orders, wishes)
}

spec fn is_recorded(row: Shard?, holder: Holder, sighting: Sighting) -> Bool {
  shard = row else return true
  replica = shard.replicas.get(holder.node)
  is_whole(replica) == (sighting is :held)
    and if replica is some(it) { it == holder.replica(it.status) }
}

spec fn follows_news(fetch: Fetch, state: State, news: Map<Text, Sighting>) -> Bool {
  state.shards.row(fetch.shard)?.size == fetch.size_bytes
    and news.get(fetch.shard) is some(sighting)
    and fetch.size_bytes - fetch.remaining_bytes == sighting.copied()
}

fn cancel_fetches(edit state: State, node: Str, fetches: [Fetch]) {
  claim identical(state, State { ..old state, shards: state.shards })
  claim state.is_replanned_from(old state)
  claim every name: Text {
    fetches.any(it => it.shard == name)
      or identical(state.shards.row(name), (old state).shards.row(name))
  }

  claim every name: Text {
    (old state).copy_of(name, node)?.status is some(:fetching(_))
      or identical(state.shards.row(name), (old state).shards.row(name))
  }

  for fetch in fetches {
    invariant state.is_replanned_from(old state)
    invariant every name: Text {
      (old state).copy_of(name, node)?.status is some(:fetching(_))
        or identical(state.shards.row(name), (old state).shards.row(name))
    }

    _ = state.shards.update(fetch.shard, shard => shard.cancel_fetch(node))
  }
}

// A fetch that's in its shard's plan, and the shard's place in the queue without it. A move has the
// same tier as a drain.
data Wish { fetch: Fetch, place: Place, is_move: Bool }

fn wish_for(name: Str, shard: Shard, node: Str, transfer: Transfer) -> Wish {
  fetch = Fetch {
    shard: name,
    source: transfer.source,
    size_bytes: shard.size,
    remaining_bytes: shard.bytes_to_come(transfer),
  }

  Wish { fetch, place: shard.place_without(node), is_move: transfer.is_move }
}

// Gives out the free space in order, to at most `places` fetches. Returns those that got theirs,
// and those that didn't.
fn split_by_room(fetches: [Fetch], free_bytes: Size, places: Size) -> (List<Fetch>, List<Fetch>) {
  claim result.0.sum(it => it.remaining_bytes) <= free_bytes and result.0.size <= places
  claim every fetch in result.0 { fetches.has(fetch) }
  claim if fetches.all_distinct(it => it.shard) {
    every fetch in result.0 {
      every other in result.1 { other.shard != fetch.shard }
    }
  }

  claim if fetches.sum(it => it.remaining_bytes) <= free_bytes and fetches.size <= places {
    result.0 == fetches
  }

  var fitting = List<Fetch>(), too_large = List<Fetch>(), room: Int = free_bytes
  for done, fetch in fetches {
    invariant every it in fitting { fetches[..done].has(it) }
    invariant every it in too_large { fetches[..done].has(it) }

    if fetch.remaining_bytes <= room and fitting.size < places {
      room -= fetch.remaining_bytes
      fitting.push(fetch)
    } else {
      too_large.push(fetch)
    }
  }

  (fitting, too_large)
}

// Returns what the report says about each shard that needs a look. Most of a node's copies have to
// stay and are still held, and the indexes rule those out without reading their rows. But
// they all need a look if the node has changed its rack or its marks.
fn news_in(report: Report, state: State, node: Str, has_changed: Bool) -> Map<Text, Sighting> {
  claim every name: Text {
    replica = state.copy_of(name, node)
    if result.get(name) is some(sighting) {
      (sighting is :held) == report.vouches_for(name)
        and report.allows_progress(name, sighting.copied())
    } else if replica is some(it) {
      it.is_complete() and report.vouches_for(name) and not has_changed
    } else {
      not report.vouches_for(name)
    }
  }

  var news = sightings_in(report)
  spec reported = news
  unsettled = state.shards.all_with_key(it => it.unsettled_on, node).keys()
  for done, name in unsettled {
    invariant every key: Text {
      news.get(key)
        == if reported.has(key) or not unsettled[..done].has(key) {
          reported.get(key)
        } else {
          some(Sighting.absent)
        }
    }

    if not news.has(name) { news[name] = :absent }
  }

  spec listed = news
  kept = state.shards.all_with_key(it => it.kept_on, node).keys()
  staying = kept + state.shards.all_with_key(it => it.waiting_on, node).keys()
  prove every key in staying { state.copy_of(key, node)?.status is some(:kept | :spare) }
  prove staying.all_distinct(key => key)
  for done, name in staying {
    invariant every key: Text {
      if not staying[..done].has(key) {
        news.get(key) == listed.get(key)
      } else if listed.get(key) is some(:held) and not has_changed {
        not news.has(key)
      } else {
        news.get(key) == some(listed.get(key) else :absent)
      }
    }

    if news.get_or_insert(name, :absent) is :held and not has_changed { news.swap_remove(name) }
  }

  news
}

fn sightings_in(report: Report) -> Map<Text, Sighting> {
  claim every name: Text {
    (result.get(name) is some(:held)) == report.vouches_for(name)
  }

  claim every name, sighting in result { report.allows_progress(name, sighting.copied()) }

  var sightings = Map<Text, Sighting>()
  for done, name in report.held {
    invariant every key: Text {
      (sightings.get(key) is some(:held)) == report.held[..done].any(it => it == key)
    }

    sightings[name] = :held
  }

  // A shard that's in both lists isn't taken for complete.
  for done, progress in report.copying {
    invariant every key: Text {
      (sightings.get(key) is some(:held))
        == (report.held.any(it => it == key)
          and every it in report.copying[..done] { it.shard != key })
    }

    sightings[progress.shard] = :copying(progress.copied_bytes)
  }

  sightings
}
