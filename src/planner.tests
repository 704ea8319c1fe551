// Runs the service against machines with make-believe disks, through outages, lost replies, late
// reports and operators' changes. It's judged by what's on those disks, and not by its own rows.
import random
import server/saved_state
import ./check_in { Fetch, Orders, Progress, Report, StaleReport }
import ./drain
import ./shard { Shard }
import ./silence

data Partial { order: Fetch, copied: Int = 0 }

data Machine {
  name: Text,
  rack: Text,
  capacity: Int,
  held: Set<Text> = Set(),
  partial: Map<Text, Partial> = Map(),
  is_on: Bool = true,
  is_draining: Bool = false,
  reports: List<Report> = [],
  heard_at: Moment = Moment.epoch(),
  vouched_for: Set<Text> = Set(),  // what it last reported, less what it has dropped since
}

data Wish { size: Int, copies: Int }

type World {
  state: State = State {},
  bookmarks: Bookmarks = Map(),
  limits: Limits,
  machines: List<Machine> = [],
  shards: Map<Text, Wish> = Map(),
  now: Moment = Moment.epoch(),
  rng: random.Rng,
}

fn World.new(seed: u32) -> World {
  var rng = random.new(seed)
  limits = Limits {
    fetches_per_node: 1 + rng.below(3),
    sends_per_node: 1 + rng.below(3),
    transfers: 1 + rng.below(6),
  }

  var world = World { limits, rng }
  for i in 0..7 {
    rack = "r{world.rng.below(4)}"
    world.machines.push(Machine { name: "n{i}", rack, capacity: 100 + world.rng.below(400) })
  }

  for i in 0..10 {
    name = "s{i}"
    world.register(name, Wish { size: 1 + world.rng.below(60), copies: 1 + world.rng.below(3) })
    for _ in 0..3 {
      at = world.rng.below(7)
      if world.free(world.machines[at]) >= 60 { _ = world.machines[at].held.add(name) }
    }
  }

  world
}

// Makes a change as the store does, with its rules.
fn World.change(edit self, edit_state: fn(edit State)) {
  before = copy @state
  edit_state(edit @state)
  var tx = saved_state.fake_tx("", @now)
  saved_state.run_rules(before, @state, edit tx)
  expect tx.broken_rule is none
}

fn World.register(edit self, name: Str, wish: Wish) {
  @shards[name] = wish
  var shard = @state.shards.get(name) else Shard(wish.size, wish.copies)
  shard.set_wanted(wish.copies)
  @change(state => state.shards.put(name, shard))
}

fn World.free(self, machine: Machine) -> Int {
  held = machine.held.keys().sum(name => @shards[name].size)
  machine.capacity - held - machine.partial.values().sum(it => it.copied)
}

fn World.check_in(edit self, at: Int, loses_reply: Bool) {
  var machine = copy @machines[at]
  report = Report {
    sequence: machine.reports.size,
    rack: machine.rack,
    free_bytes: @free(machine),
    held: machine.held.map(name => copy name),
    copying: machine.partial.map((shard, it) => Progress { shard, copied_bytes: it.copied }),
  }

  now = @now
  var orders = Orders {}
  @change(state => {
    orders = check_in.check_in(edit state, machine.name, report, now) catch _ { panic("it's new") }
  })

  machine.reports.push(report)
  machine.heard_at = now
  machine.vouched_for = machine.held
  @judge(machine, orders)
  if not loses_reply { machine.obey(orders) }
  @machines[at] = machine
}

fn World.judge(self, machine: Machine, orders: Orders) {
  for name in orders.drop {
    others = @machines.filter(it => {
      it.name != machine.name and it.vouched_for.has(name) and @now - it.heard_at <= 30s
    })

    expect Set.of(others.map(it => it.rack)).size >= @shards[name].copies
  }

  to_come = orders.fetch.sum(it => it.size_bytes - (machine.partial.get(it.shard)?.copied else 0))
  expect to_come <= @free(machine) and orders.fetch.size <= @limits.fetches_per_node
  expect orders.fetch.is_empty() or not machine.is_draining
}

fn Machine.obey(edit self, orders: Orders) {
  for name in orders.cancel { @partial.swap_remove(name) }
  for name in orders.drop {
    _ = @held.swap_remove(name)
    _ = @vouched_for.swap_remove(name)
  }

  for order in orders.fetch {
    @partial.get_or_insert(order.shard, Partial { order }).order = order
  }

  expect @partial.size == orders.fetch.size
}

// Gets on with a machine's transfers, wherever their sources are up and still have the shard.
fn World.work(edit self, at: Int) {
  for name, partial in copy @machines[at].partial {
    if not @machines.any(it => it.name == partial.order.source and it.is_on and it.held.has(name)) {
      continue
    }

    copied = partial.copied + 1 + @rng.below(60)
    edit machine = @machines[at]
    if copied < partial.order.size_bytes {
      machine.partial[name].copied = copied
    } else {
      machine.partial.swap_remove(name)
      _ = machine.held.add(name)
    }
  }

  expect @free(@machines[at]) >= 0
}

fn World.propose(edit self) -> List<Proposal> {
  propose(copy @state, @limits, @now, edit @bookmarks)
}

fn World.commit(edit self, proposals: [Proposal]) {
  (limits, now) = (@limits, @now)
  @change(state => {
    for it in proposals { _ = placement.start_transfer(edit state, it, limits, now) }
  })

  var sources = List<Text>()
  for row in @state.shards.all() {
    replicas = row.value().replicas
    sources.append(replicas.filter_map((_, it) => it.transfer()?.source))
    planned = @machines.filter(it => replicas.get(it.name)?.is_planned() == true)
    expect Set.of(planned.map(it => it.rack)).size == planned.size
  }

  expect sources.size <= limits.transfers
  expect sources.all(node => sources.count(it => it == node) <= limits.sends_per_node)
}

fn World.upset(edit self, at: Int) {
  name = copy @machines[at].name
  match @rng.below(6) {
    0 => @machines[at].is_on = not @machines[at].is_on
    1 => if @rng.choice(@machines[at].held.keys()) is some(shard) {
      _ = @machines[at].held.swap_remove(shard)
    }
    2 => if @state.nodes.get(name) is some(node) {
      @change(state => { _ = silence.give_up_on(edit state, name, node.sequence) })
    }
    3 => if @state.nodes.get(name) is some(node) {
      @machines[at].is_draining = not node.is_draining
      @change(state => {
        _ = drain.set_draining(edit state, name, not node.is_draining)
      })
    }
    4 => if @rng.choice(@machines[at].reports) is some(late) {
      expect check_in.check_in(edit @state, name, late, @now) fails StaleReport { .. }
    }
    else => {
      shard = "s{@rng.below(10)}"
      @register(shard, Wish { ..@shards[shard], copies: 1 + @rng.below(3) })
    }
  }
}

fn World.run_roughly(edit self) {
  var proposals = List<Proposal>()
  for _ in 0..300 {
    @now += Duration.from_ms(@rng.below(3000))
    at = @rng.below(7)
    match @rng.below(10) {
      0 => @upset(at)
      1 => {
        // Proposals are a few steps old by the time that they're saved.
        @commit(proposals)
        proposals = @propose()
      }
      2..=4 => if @machines[at].is_on { @work(at) }
      else => if @machines[at].is_on { @check_in(at, loses_reply: @rng.below(5) == 0) }
    }
  }
}

// Returns whether the cluster comes to rest, once nothing more goes wrong.
fn World.settles(edit self) -> Bool {
  for edit machine in @machines { machine.is_on = true }

  var quiet_turns = 0
  for _ in 0..300 {
    @now += 10s
    disks = @machines.map(it => copy it.held)
    for at in 0..7 {
      @work(at)
      @check_in(at, loses_reply: false)
    }

    @commit(@propose())
    is_quiet = @state.transfer_count() == 0 and disks == @machines.map(it => copy it.held)
    quiet_turns = if is_quiet { quiet_turns + 1 } else { 0 }
    if quiet_turns == 3 { return true }
  }

  false
}

// A shard has just its copies, off the draining nodes, or else no disk could take another.
fn World.is_well_placed(self, name: Str) -> Bool {
  wish = @shards[name]
  holders = @machines.filter(it => it.held.has(name))
  racks = Set.of(holders.filter(it => not it.is_draining).map(it => copy it.rack))
  if racks.size >= wish.copies { return holders.size == wish.copies }

  holders.is_empty() or @machines.all(it => {
    it.is_draining or racks.has(it.rack) or @free(it) < wish.size
  })
}

test "the rules hold on the real disks through any trouble, and then the cluster heals" (
  seed: u32,
) {
  set_time_limit(120s)
  var world = World(seed)
  world.run_roughly()
  expect world.settles()
  for name, _ in world.shards { expect world.is_well_placed(name) }
}
