// The stored data, and the rules that every change to it has to pass.
import server/saved_state { Tx }
import server/store
import ./audit
import ./node { Node }
import ./shard { Place, Replica, Shard, Status, Transfer, is_marked, is_replanned }
import ./units { Count }

pub type State {
  pub nodes: store.Table<Text, Node> = store.Table(),
  pub shards: store.Table<Text, Shard, store.InMemory, ShardIndexes> = store.Table(),

  // Each node's sequence when it was removed, so that its old reports stay stale.
  pub removed: store.Table<Text, Count> = store.Table(),

  // For each node, when a failing shard's transfer from it last failed.
  pub failed_sends: store.Table<Text, Moment> = store.Table(),

  // When each window of planned work ends.
  pub node_windows: store.Table<Text, Moment> = store.Table(),
  pub rack_windows: store.Table<Text, Moment> = store.Table(),

  // The nodes that have checked in since the service started. The clock may have been set back
  // while it was down, so an earlier `last_seen` could be of any age.
  pub heard_since_start: store.Table<Text, (), store.Unsaved> = store.Table(),
}

pub State is store.Tables

pub const database = saved_state.Database<State>.new()

pub data ShardIndexes {
  queue: store.Index<Place>,

  // Each of a node's copies is in one of these two, with the bytes that it takes on the disk.
  kept_on: store.Index<Text>,
  unsettled_on: store.Index<Text>,

  waiting_on: store.Index<Text>,  // the spare copies that can't go until their shards get another
  dropping_on: store.Index<Text>,
  fetching_bytes: store.Index<Text>,  // the whole size of each shard that a node is to fetch

  // These add up the unfinished transfers, including canceled ones that may still be running.
  bytes_to: store.Index<Text>,
  transfers_to: store.Index<Text>,
  transfers_from: store.Index<Text>,
  transfers: store.Index<Int>,  // all under the key 0
}

ShardIndexes is store.Indexes<Text, Shard> {
  fn add_keys(edit self, _name: Text, shard: Shard) {
    // Which rows a proof may expect a walk or a count of these indexes to find.
    claim every node: Text {
      @kept_on.has(node) == ((old @kept_on).has(node) or status_on(shard, node) is some(:kept))
    }

    claim every node: Text {
      @unsettled_on.has(node)
        == ((old @unsettled_on).has(node) or status_on(shard, node) is not (none | some(:kept)))
    }

    claim every node: Text {
      if @waiting_on.has(node) {
        (old @waiting_on).has(node) or status_on(shard, node) is some(:spare)
      }
    }

    claim every node: Text {
      @transfers_to.has(node)
        == ((old @transfers_to).has(node) or transfer_to(shard, node) is not none)
    }

    if shard.place_in_queue() is some(place) { @queue.add(place) }

    is_short = shard.replicas.count((_, it) => it.status is :kept and not it.is_away) < shard.wanted
    for node, replica in shard.replicas {
      invariant every key: Text {
        @kept_on.has(key)
          == ((old @kept_on).has(key)
            or (not _rest.has(key) and status_on(shard, key) is some(:kept)))
      }

      invariant every key: Text {
        @unsettled_on.has(key)
          == ((old @unsettled_on).has(key)
            or (not _rest.has(key) and status_on(shard, key) is not (none | some(:kept))))
      }

      invariant every key: Text {
        @transfers_to.has(key)
          == ((old @transfers_to).has(key)
            or (not _rest.has(key) and transfer_to(shard, key) is not none))
      }

      if replica.status is :kept {
        @kept_on.add_amount(node, shard.size)
      } else {
        @unsettled_on.add_amount(node, shard.bytes_on_disk(replica))
      }

      if replica.status is :spare and is_short { @waiting_on.add(node) }
      if replica.status is :dropping { @dropping_on.add(node) }
      if replica.status is :fetching(_) { @fetching_bytes.add_amount(node, shard.size) }
      if replica.transfer() is some(transfer) {
        @bytes_to.add_amount(node, shard.bytes_to_come(transfer))
        @transfers_to.add(node)
        @transfers_from.add_amount(transfer.source, 1)
        @transfers.add_amount(0, 1)
      }
    }
  }
}

pub fn State.last_sequence(self, node: Str) -> Count? {
  @nodes.get(node)?.sequence else @removed.get(node)
}

// Whether the node sends failing shards only when no other repair or drain can use the slot.
pub fn State.defers_failing(self, node: Str, now: Moment) -> Bool {
  @failed_sends.get(node) is some(failed_at) and 0s <= now - failed_at <= 5m
}

// A window's row is removed as it ends, so this needs no clock.
pub fn State.has_window_for(self, node: Str, rack: Str) -> Bool {
  @node_windows.has(node) or @rack_windows.has(rack)
}

pub fn State.is_lagging(self, node: Str) -> Bool { @nodes.get(node)?.is_lagging == true }

// The shard's marks are out of date, so they can't say what its floor needs.
pub fn State.has_lagging_holder(self, shard: Shard) -> Bool {
  shard.replicas.any((node, _) => @is_lagging(node))
}

// The number of shards that the node has a copy of, in any status.
pub fn State.shard_count(self, node: Str) -> Int {
  @shards.count_by(it => it.kept_on, node) + @shards.count_by(it => it.unsettled_on, node)
}

pub spec fn State.copy_of(self, name: Str, node: Str) -> Replica? {
  @shards.row(name)?.replicas.get(node)
}

pub spec fn State.is_replanned_from(self, was: State) -> Bool {
  every name: Text {
    every node: Text { is_replanned(was.copy_of(name, node), @copy_of(name, node)) }
  }
}

// Only this node's copies have changed, though others may have entered or left their plans.
pub spec fn State.is_edited_at(self, was: State, edited: Str) -> Bool {
  every name: Text {
    every node: Text {
      node == edited or is_replanned(was.copy_of(name, node), @copy_of(name, node))
    }
  }
}

pub fn State.shards_on(self, node: Str) -> List<Text> {
  claim every name: Text { result.has(name) == (@copy_of(name, node) is not none) }

  kept = @shards.all_with_key(it => it.kept_on, node).keys()
  kept + @shards.all_with_key(it => it.unsettled_on, node).keys()
}

pub fn State.shards_on_any(self, nodes: [Text]) -> Set<Text> {
  claim every name: Text {
    result.has(name) == nodes.any(node => @copy_of(name, node) is not none)
  }

  var names = Set<Text>()
  for node in nodes { names.extend(@shards_on(node)) }
  names
}

// What can happen to all of a node's copies at once.
pub type NodeEvent = away | lost | removed | draining(Bool)

pub fn State.edit_shards_on(edit self, node: Str, event: NodeEvent) {
  claim identical(self, State { ..old self, shards: @shards }) and @is_edited_at(old self, node)
  claim every name: Text {
    shows(event, (old self).copy_of(name, node), @copy_of(name, node))
  }

  names = @shards_on(node)
  for done, name in names {
    invariant every key: Text {
      if names[..done].has(key) {
        shows(event, (old self).copy_of(key, node), @copy_of(key, node))
      } else {
        identical(@shards.row(key), (old @shards).row(key))
      }
    }

    _ = @shards.update(name, shard => match event {
      :away => shard.set_away(node)
      :lost => shard.lose(node)
      :removed => shard.forget(node)
      :draining(is_draining) => shard.set_draining(node, is_draining)
    })
  }
}

spec fn shows(event: NodeEvent, was: Replica?, now: Replica?) -> Bool {
  after = now else return true
  was is some(before) and match event {
    :away => after == Replica { ..before, is_away: true, status: after.status }
      and after.transfer() is none
    :lost => after == Replica { ..before, status: :missing }
    :removed => false
    :draining(is_draining) => after == Replica { ..before, is_draining, status: after.status }
  }
}

pub fn State.stored_bytes(self, node: Str) -> Int {
  Int(@shards.sum_by(it => it.kept_on, node)) + @shards.sum_by(it => it.unsettled_on, node)
}

// What the node will store once every plan has been carried out.
pub fn State.planned_bytes(self, node: Str) -> Int {
  Int(@shards.sum_by(it => it.kept_on, node)) + @shards.sum_by(it => it.fetching_bytes, node)
}

// The prover can follow an index's count of rows, but not its sums. So three of these are only
// tested here, and `audit.totals_add_up` checks them on every change.
pub fn State.promised_bytes(self, node: Str) -> Size {
  tested claim result == @bytes_in_rows_to(node)

  @shards.sum_by(it => it.bytes_to, node)
}

pub fn State.fetch_count(self, node: Str) -> Int {
  claim result == min(@transfers_in_rows_to(node), 1 << 50)

  @shards.count_by(it => it.transfers_to, node)
}

pub fn State.send_count(self, node: Str) -> Size {
  tested claim result == @transfers_in_rows_from(node)

  @shards.sum_by(it => it.transfers_from, node)
}

pub fn State.transfer_count(self) -> Size {
  tested claim result == @transfers_in_rows()

  @shards.sum_by(it => it.transfers, 0)
}

// What those four stand for, with no index.
pub spec fn State.bytes_in_rows_to(self, node: Str) -> Int {
  @shards.sum(shard => if transfer_to(shard, node) is some(it) {
    shard.size - it.copied
  } else {
    0
  })
}

spec fn State.transfers_in_rows_to(self, node: Str) -> Int {
  @shards.contents().filter((_, shard) => transfer_to(shard, node) is not none).size()
}

pub spec fn State.transfers_in_rows_from(self, node: Str) -> Int {
  @shards.sum(shard => shard.replicas.count((_, replica) => {
    replica.status is :fetching(it) | :canceled(it) and it.source == node
  }))
}

pub spec fn State.transfers_in_rows(self) -> Int {
  @shards.sum(shard => shard.replicas.count((_, it) => it.status is :fetching(_) | :canceled(_)))
}

spec fn status_on(shard: Shard, node: Str) -> Status? { shard.replicas.get(node)?.status }

spec fn transfer_to(shard: Shard, node: Str) -> Transfer? {
  if shard.replicas.get(node)?.status is some(:fetching(it) | :canceled(it)) { it } else { none }
}

// The node checked in during the last 30 seconds, and isn't lost or away.
pub spec fn State.has_heard_from(self, name: Str, now: Moment) -> Bool {
  @nodes.row(name) is some(node)
    and not node.is_lost
    and not node.is_away
    and 0s <= now - node.last_seen <= 30s
}

// The shard's holders that are `up`. The two lists below each narrow this one.
pub fn State.responsive_holders(self, shard: Shard, now: Moment) -> List<Text> {
  claim every name, _ in shard.replicas { result.has(name) == @has_heard_from(name, now) }

  shard.replicas.keys().filter(name => @nodes.get(name) is some(node) and node.is_responsive(now))
}

pub spec fn State.confirms_drops(self, name: Str, now: Moment) -> Bool {
  @has_heard_from(name, now) and @heard_since_start.row(name) is not none
}

// The nodes whose copies a drop may count on. There are none while any holder lags.
pub fn State.confirming_holders(self, shard: Shard, now: Moment) -> List<Text> {
  claim every name, _ in shard.replicas {
    result.has(name) == (@confirms_drops(name, now) and not @has_lagging_holder(shard))
  }

  if @has_lagging_holder(shard) { return [] }
  @responsive_holders(shard, now).filter(name => @heard_since_start.has(name))
}

// The nodes whose copies may count toward the floor. A lagging one's may not be marked yet.
pub fn State.floor_holders(self, shard: Shard, now: Moment) -> List<Text> {
  claim every name, _ in shard.replicas {
    result.has(name) == (@has_heard_from(name, now) and @nodes.row(name)?.in_maintenance == false)
  }

  shard.replicas.keys().filter(name => {
    @nodes.get(name) is some(node) and node.is_responsive(now) and not node.in_maintenance
  })
}

// The shard has a complete copy on an `up` node outside maintenance, and if it wants three or more,
// another on a second rack.
pub spec fn State.meets_floor(self, shard: Shard, now: Moment) -> Bool {
  any node, it in shard.replicas {
    @is_in_reach(node, it, now)
      and (shard.wanted < 3 or any other, its in shard.replicas {
        @is_in_reach(other, its, now) and its.rack != it.rack
      })
  }
}

pub spec fn State.is_in_reach(self, node: Str, replica: Replica, now: Moment) -> Bool {
  replica.status is :kept | :spare
    and not replica.has_maintenance_mark
    and @has_heard_from(node, now)
    and @nodes.row(node)?.in_maintenance == false
}

// Every copy is on a known node, and has that node's rack and marks, allowing for its lag.
pub spec fn State.copies_match_nodes(self) -> Bool {
  every name: Text {
    every holder: Text {
      if @copy_of(name, holder) is some(replica) {
        @nodes.row(holder) is some(node)
          and node.rack == replica.rack
          and node.is_draining == replica.is_draining
          and node.is_lagging == (node.in_maintenance != replica.has_maintenance_mark)
          and node.is_away == replica.is_away
      }
    }
  }
}

pub proof fn new_state_matches() { claim State {}.copies_match_nodes() }

// So the racks that a plan keeps apart are the ones that its nodes last reported.
pub proof fn planned_nodes_are_on_separate_racks(state: State, name: Text, one: Text, other: Text) {
  require state.copies_match_nodes() and one != other
  require state.copy_of(name, one)?.status is some(:kept | :fetching(_))
  require state.copy_of(name, other)?.status is some(:kept | :fetching(_))

  claim state.nodes.row(one) is some(a) and state.nodes.row(other) is some(b) and a.rack != b.rack
}

pub State is saved_state.Stored {
  fn rules(before: State, after: State, edit tx: Tx) {
    found = audit.audit(before, after, tx.now)
    tx.guard_rule("a shard keeps its size", found.sizes_are_fixed)
    tx.guard_rule(
      "a copy is dropped only when enough others are confirmed, and the floor can spare it",
      found.drops_are_safe,
    )
    tx.guard_rule(
      "a copy becomes complete only when its node checks in",
      found.copies_were_reported,
    )
    tx.guard_rule("no more is promised to a node than it has room for", found.fetches_fit)
    tx.guard_rule("a copy has its node's rack and marks", found.copies_match_nodes)
    tx.guard_rule(
      "a node is in maintenance just while it or its rack has a window",
      audit.nodes_match_windows(before, after),
    )
    tx.guard_rule("the totals are those of the transfers", found.totals_add_up)

    kept_sequences = tx.keeps_rule(
      "a node's sequence is never lowered or forgotten",
      audit.sequences_only_rise(before, after),
    )
    proved require kept_sequences

    // The rule for racks above is also proved, for every route.
    if not tx.skips_proof {
      proved require if before.copies_match_nodes() { after.copies_match_nodes() }
    }
  }
}
