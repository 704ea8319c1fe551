// Fake nodes for a scene. They check in every ten seconds, have 1,000,000 bytes free, and obey
// their orders.
import server/scenarios { checkpoint }
import ../check_in { Progress }
import ./steps { orders_for, wait_until }

// How a fetch gets on between check-ins. One that's stuck past its shard's size fails at once.
pub type Pace = at_once | bytes_per_turn(Int) | stuck_at(Int)

data FakeNode { held: List<Text>, copied: Map<Text, Int> = Map() }

pub type Site {
  nodes: Map<Text, FakeNode> = Map(),  // those that are switched on, in the order of their turns
  paces: Map<Text, Pace> = Map(),
  since: Int,
  pub readonly seconds: Int = 0,

  // What the nodes have been told, as in "b1 fetches s", "b1 cancels s" and "a1 drops s". A fetch
  // is listed just as it begins.
  pub readonly orders: List<Text> = [],
}

// Each node is written with its shards, as in "b1 p q". They all check in at once.
pub fn Site.new(nodes: [Str]) -> Site {
  var site = Site { since: checkpoint().at }
  for node in nodes { site.switch_on(node) }
  site.take_turns()
  site
}

// The node is written as for `Site.new`, and first checks in at the next turn.
pub fn Site.switch_on(edit self, node: Str) {
  words = node.words().map(word => "{word}")
  @nodes[words[0]] = FakeNode { held: copy words[1..] }
}

pub fn Site.switch_off(edit self, node: Str) { @nodes.swap_remove(node) }

// Sets the pace of every fetch of a shard, or by a node. The others finish at once.
pub fn Site.set_pace(edit self, shard_or_node: Str, pace: Pace) { @paces[shard_or_node] = pace }

pub fn Site.held_by(self, node: Str) -> List<Text> { @nodes[node].held }

// The shard of each fetch that has begun, in order.
pub fn Site.fetched(self) -> List<Text> {
  @orders.filter_map(order => copy order.cut_text(" fetches ").1)
}

pub fn Site.take_turns(edit self) {
  for name in @nodes.keys() { @take_turn(name) }
}

fn Site.take_turn(edit self, name: Str) {
  edit node = @nodes[name]
  copying = node.copied.map((shard, copied_bytes) => Progress { shard, copied_bytes })
  orders = orders_for(name, node.held, copying, free: 1_000_000)
  begun = orders.fetch.filter(it => not node.copied.has(it.shard))
  @orders += orders.cancel.map(shard => "{name} cancels {shard}")
  @orders += begun.map(it => "{name} fetches {it.shard}")
  @orders += orders.drop.map(shard => "{name} drops {shard}")

  node.held.retain(shard => not orders.drop.has(shard))
  node.copied.retain((shard, _) => orders.fetch.any(it => it.shard == shard))
  for fetch in orders.fetch {
    pace = @paces.get(fetch.shard) else @paces.get(name) else :at_once
    node.work_on(fetch.shard, fetch.size_bytes, pace)
  }
}

fn FakeNode.work_on(edit self, shard: Str, size: Int, pace: Pace) {
  copied = @copied.get(shard) else 0
  match pace {
    :stuck_at(bytes) => @copied[shard] = bytes
    :bytes_per_turn(bytes) if copied + bytes < size => @copied[shard] = copied + bytes
    :bytes_per_turn(_) | :at_once => {
      @copied.swap_remove(shard)
      @held.push(shard)
    }
  }
}

// The seconds are counted from the site's start.
pub fn Site.run_until(edit self, seconds: Int) {
  while @seconds < seconds {
    @seconds += 10
    wait_until(@since, @seconds)
    @take_turns()
  }
}

pub fn Site.run_for(edit self, seconds: Int) { @run_until(@seconds + seconds) }

// Runs until that many fetches have begun in all, which has to be within 50 minutes of the start.
pub fn Site.run_until_fetches(edit self, count: Int) {
  while @fetched().size < count {
    expect @seconds < 3000
    @run_for(10)
  }
}
