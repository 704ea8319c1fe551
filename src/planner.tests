// Runs the service against machines with make-believe disks, through outages, lost replies, late
// reports, moves between racks, disks that fill and operators' changes. It's judged by what's on
// those disks, and not by its own rows.
import random
import server/saved_state
import ./check_in { Fetch, Orders, Progress, Report, StaleReport }
import ./drain
import ./maintenance { Scope }
import ./readiness
import ./referee
import ./removal
import ./shard { Shard }
import ./silence

data Partial { order: Fetch, copied: Int = 0 }

data Machine {
  name: Text,
  rack: Text,
  capacity: Int,
  other_files: Int = 0,
  surprise: Int = 0,  // how much those have grown since it last got a reply
  held: Set<Text> = Set(),
  partial: Map<Text, Partial> = Map(),
  is_on: Bool = true,
  is_broken: Bool = false,  // Its fetches never get anywhere.
  is_draining: Bool = false,
  is_lost: Bool = false,
  is_away: Bool = false,
  reports: List<Report> = [],
  heard_at: Moment = Moment.epoch(),
  vouched_for: Set<Text> = Set(),  // what it last reported, less what it was told to drop
}

// The service can't know of a move until the machine reports it.
fn Machine.reported_rack(self) -> Text { @reports.last()?.rack else @rack }

data Wish { size: Int, copies: Int, is_registered: Bool = true }

type World {
  state: State = State {},
  bookmarks: Bookmarks = Map(),
  limits: Limits,
  machines: List<Machine> = [],
  shards: Map<Text, Wish> = Map(),
  unreadable: Set<Text> = Set(),  // the shards whose transfers never get anywhere
  has_planned_work: Bool = false,
  has_lag: Bool = false,  // Copies follow their windows a node at a time, as on a large cluster.
  has_marks: Bool = false,
  windows: List<Scope> = [],
  now: Moment = Moment.epoch(),
  rng: random.Rng,
}

// It has random limits, and no machines or shards.
fn World.empty(seed: u32) -> World {
  var rng = random.new(seed)
  limits = Limits {
    fetches_per_node: 1 + rng.below(3),
    sends_per_node: 1 + rng.below(3),
    transfers: 1 + rng.below(6),
  }

  World { limits, rng }
}

// It has seven machines on up to four racks, and ten shards that are scattered over them.
fn World.new(seed: u32) -> World {
  var world = World.empty(seed)
  for i in 0..7 {
    rack = "r{world.rng.below(4)}"
    world.machines.push(Machine { name: "n{i}", rack, capacity: 100 + world.rng.below(400) })
  }

  for i in 0..10 {
    name = "s{i}"
    world.register(name, Wish { size: 1 + world.rng.below(60), copies: 1 + world.rng.below(3) })
    for _ in 0..3 {
      at = world.rng.below(7)
      if world.free(world.machines[at]) >= 60 { _ = world.machines[at].held.add(name) }
    }
  }

  world
}

// Each of these machines has a rack of its own.
fn World.add_machines(edit self, names: [Str]) {
  @machines += names.map(it => Machine { name: it, rack: it, capacity: 1000 })
}

// Registers a new shard, and writes it that many times, each to one of the first two machines.
fn World.write_shard(edit self, wish: Wish, times: Int) -> ignorable Text {
  name = "s{@shards.size}"
  @register(name, wish)
  for _ in 0..times { _ = @machines[@rng.below(2)].held.add(name) }
  name
}

// Makes a change as the store does, with its rules.
fn World.change(edit self, edit_state: fn(edit State)) {
  before = copy @state
  edit_state(edit @state)
  var tx = saved_state.fake_tx("", @now)
  saved_state.run_rules(before, @state, edit tx)
  expect tx.broken_rule is none
}

fn World.register(edit self, name: Str, wish: Wish) {
  @shards[name] = wish
  var shard = @state.shards.get(name) else Shard(wish.size, wish.copies)
  shard.set_wanted(wish.copies)
  @change(state => state.shards.put(name, shard))
}

fn World.change_mark(edit self, name: Str) {
  @change(state => {
    _ = state.shards.update(name, shard => shard.set_urgent(not shard.is_urgent))
  })
}

// Runs the rest of the test both with no urgent shards, and with marks that come and go.
fn World.try_with_marks(edit self) {
  @has_marks = each(false, true)
  for name in @shards.keys() {
    if @has_marks and @rng.below(2) == 0 { @change_mark(name) }
  }
}

fn World.free(self, machine: Machine) -> Int {
  held = machine.held.keys().sum(name => @shards[name].size)
  machine.capacity - machine.other_files - held - machine.partial.values().sum(it => it.copied)
}

fn World.check_in(edit self, at: Int, loses_reply: Bool) {
  var machine = copy @machines[at]
  report = Report {
    sequence: machine.reports.size,
    rack: machine.rack,
    free_bytes: @free(machine),
    held: machine.held.map(name => copy name),
    copying: machine.partial.map((shard, it) => Progress { shard, copied_bytes: it.copied }),
  }

  now = @now
  var orders = Orders {}
  @change(state => {
    orders = check_in.check_in(edit state, machine.name, report, now, forever) catch _ {
      panic("it's new")
    }
  })

  machine.reports.push(report)
  machine.heard_at = now
  machine.is_lost = false
  machine.is_away = false
  machine.vouched_for = machine.held.difference(Set.of(orders.drop))
  @judge(machine, orders)
  if not loses_reply { machine.obey(orders) }
  @machines[at] = machine
}

fn World.judge(self, machine: Machine, orders: Orders) {
  for name in orders.drop {
    others = @holders_in_reach(name).filter(it => it.name != machine.name)
    expect Set.of(others.map(it => it.reported_rack())).size >= @shards[name].copies
    expect @shards[name].is_registered and machine.held.has(name)

    is_at_stake = @machines.any(it => @in_maintenance(it) and it.vouched_for.has(name))
    if is_at_stake and not @in_maintenance(machine) {
      racks = @racks_outside(others)
      expect racks.size >= @shards[name].floor() or racks.has(machine.rack)
    }
  }

  expect Set.of(orders.unknown) == machine.held.filter(name => not @shards[name].is_registered)
  for row in @state.shards.all() {
    is_complete = row.value().replicas.get(machine.name)?.is_complete() == true
    expect is_complete == machine.vouched_for.has(row.key())
  }

  to_come = orders.fetch.sum(it => it.size_bytes - (machine.partial.get(it.shard)?.copied else 0))
  expect to_come <= @free(machine) and orders.fetch.size <= @limits.fetches_per_node
  expect orders.fetch.is_empty() or not (machine.is_draining or @in_maintenance(machine))
}

fn World.holders_in_reach(self, shard: Str) -> List<Machine> {
  @machines.filter(it => {
    it.vouched_for.has(shard) and @now - it.heard_at <= 30s and not it.is_lost and not it.is_away
  })
}

fn Machine.obey(edit self, orders: Orders) {
  for name in orders.cancel { @partial.swap_remove(name) }
  for name in orders.drop { _ = @held.swap_remove(name) }
  for order in orders.fetch {
    @partial.get_or_insert(order.shard, Partial { order }).order = order
  }

  @surprise = 0
  expect @partial.size == orders.fetch.size
}

// Gets on with a machine's transfers, wherever their sources are up and still have the shard. It
// may take a while to verify one, which needs no source.
fn World.work(edit self, at: Int) {
  for name, partial in copy @machines[at].partial {
    if @unreadable.has(name) or @machines[at].is_broken { continue }
    has_source =
      @machines.any(it => it.name == partial.order.source and it.is_on and it.held.has(name))
    if not has_source and partial.copied < partial.order.size_bytes { continue }

    copied = min(partial.copied + 1 + @rng.below(60), partial.order.size_bytes)
    shortfall = copied - partial.copied - @free(@machines[at])
    if shortfall > 0 {
      // Only files that the service hasn't heard of can be in the way.
      expect shortfall <= @machines[at].surprise
      continue
    }

    is_verified = copied == partial.order.size_bytes and @rng.below(3) > 0
    edit machine = @machines[at]
    if not is_verified {
      machine.partial[name].copied = copied
    } else {
      machine.partial.swap_remove(name)
      _ = machine.held.add(name)
    }
  }

  expect @free(@machines[at]) >= 0
}

// The marks of shards that need no copy make no difference to a round, or to its moves.
fn World.judge_marks(self, proposals: [Proposal], take bookmarks: Bookmarks) {
  var unmarked = copy @state
  for row in @state.shards.all() {
    if row.value().copies_to_place() == 0 {
      _ = unmarked.shards.update(row.key(), shard => shard.set_urgent(false))
    }
  }

  expect propose(unmarked, @limits, @now, edit bookmarks) == proposals
}

fn World.propose(edit self) -> List<Proposal> {
  bookmarks = copy @bookmarks
  proposals = propose(copy @state, @limits, @now, edit @bookmarks)
  if @has_marks { @judge_marks(proposals, bookmarks) }

  // The order of repairs goes by marks that may be out of date.
  if maintenance.lagging_nodes(@state).is_empty() {
    referee.judge_round(@state, @limits, @now, proposals)
  }

  proposals
}

fn World.commit(edit self, proposals: [Proposal]) {
  (limits, now) = (@limits, @now)
  @change(state => placement.start_transfers(edit state, proposals, limits, now))
}

// What has to be true of the service's rows after any step.
fn World.audit(self) {
  var transfers = List<Underway>()
  for row in @state.shards.all() {
    shard = row.value()
    planned = @machines.filter(it => shard.replicas.get(it.name)?.is_planned() == true)
    expect Set.of(planned.map(it => it.reported_rack())).size == shard.planned_count()
    transfers.append(shard.replicas.filter_map((target, replica) => {
      transfer = try replica.transfer()
      Underway { source: transfer.source, target, to_come: shard.size - transfer.copied }
    }))
  }

  expect @state.transfer_count() == transfers.size <= @limits.transfers
  for machine in @machines {
    name = machine.name
    fetches = transfers.filter(it => it.target == name)
    expect @state.fetch_count(name) == fetches.size <= @limits.fetches_per_node
    expect @state.send_count(name)
      == transfers.count(it => it.source == name)
      <= @limits.sends_per_node
    expect @state.promised_bytes(name) == fetches.sum(it => it.to_come)
    if @state.nodes.get(name) is some(node) and drain.is_drained(@state, name, node) {
      expect machine.is_draining and machine.reports.last()?.held.is_empty() == true
    }
  }

  @audit_windows()
}

data Underway { source: Text, target: Text, to_come: Int }

type Upset =
  | power
  | bad_sector
  | new_rack
  | other_files
  | late_report
  | given_up
  | removed
  | drain
  | registered
  | forgotten

fn World.upset(edit self, at: Int) {
  if @has_marks and @rng.below(3) == 0 { @change_mark("s{@rng.below(10)}") }
  if @has_planned_work and @rng.below(3) == 0 { return @open_or_close_window(at) }

  name = copy @machines[at].name
  shard = "s{@rng.below(10)}"
  match Upset.all[@rng.below(Upset.all.size)] {
    :power => @machines[at].is_on = not @machines[at].is_on
    :bad_sector => if @rng.choice(@machines[at].held.keys()) is some(damaged) {
      _ = @machines[at].held.swap_remove(damaged)
    }
    :new_rack => @machines[at].rack = "r{@rng.below(4)}"
    :other_files => @change_other_files(at)
    :late_report => if @rng.choice(@machines[at].reports) is some(late) { @send_late(name, late) }
    :given_up => @give_up_on(at)
    :removed => {
      if @rng.below(3) > 0 { @give_up_on(at) }
      @remove(at)
    }
    :drain => if @state.nodes.get(name) is some(node) {
      @machines[at].is_draining = not node.is_draining
      @change(state => {
        _ = drain.set_draining(edit state, name, not node.is_draining)
      })
    }
    :registered => @register(shard, Wish { size: @shards[shard].size, copies: 1 + @rng.below(3) })
    :forgotten => {
      @forget(shard)
      if @rng.below(2) == 0 {
        @register(shard, Wish { ..@shards[shard], is_registered: true })
      }
    }
  }
}

// Something else takes most of a disk's free space, or gives back all that it took.
fn World.change_other_files(edit self, at: Int) {
  growth = max(@free(@machines[at]) - @rng.below(60), 0)
  edit machine = @machines[at]
  if machine.other_files > 0 {
    machine.other_files = 0
  } else {
    machine.other_files = growth
    machine.surprise += growth
  }
}

fn World.send_late(edit self, name: Str, report: Report) {
  expect check_in.check_in(edit @state, name, report, @now, forever) fails StaleReport { .. }
}

fn World.give_up_on(edit self, at: Int) {
  name = copy @machines[at].name
  node = @state.nodes.get(name) else return
  if @in_maintenance(@machines[at]) {
    @machines[at].is_away = true
    return @change(state => { _ = silence.mark_away(edit state, name, node.sequence) })
  }

  @machines[at].is_lost = true
  @change(state => { _ = silence.give_up_on(edit state, name, node.sequence) })
}

fn World.remove(edit self, at: Int) {
  machine = copy @machines[at]
  if not @state.nodes.has(machine.name) { return }

  @change(state => {
    expect (removal.remove_node(edit state, machine.name) is :done) == machine.is_lost
  })

  if machine.is_lost {
    @machines[at].is_draining = false
    @windows.retain(it => it != :node(machine.name))
    if @rng.choice(machine.reports) is some(late) { @send_late(machine.name, late) }
  }
}

fn World.forget(edit self, shard: Str) {
  var is_forgotten = false
  @change(state => is_forgotten = removal.forget_shard(edit state, shard) is :done)
  if is_forgotten { @shards[shard].is_registered = false }
}

fn World.run_roughly(edit self) {
  var proposals = List<Proposal>()
  for _ in 0..300 {
    @now += Duration.from_ms(@rng.below(3000))
    if @has_lag and @rng.below(10) == 0 { @catch_up() }

    at = @rng.below(7)
    match @rng.below(11) {
      0 | 1 => @upset(at)
      2 => {
        // Proposals are a few steps old by the time that they're saved.
        @commit(proposals)
        proposals = @propose()
      }
      3..=5 => if @machines[at].is_on { @work(at) }
      else => if @machines[at].is_on { @check_in(at, loses_reply: @rng.below(5) == 0) }
    }

    @audit()
  }
}

// Returns whether the cluster comes to rest, once nothing more goes wrong.
fn World.settles(edit self) -> Bool {
  for edit machine in @machines { machine.is_on = true }
  @comes_to_rest()
}

fn World.comes_to_rest(edit self) -> Bool {
  var quiet_turns = 0
  for _ in 0..300 {
    @now += 10s
    if @has_lag { @catch_up() }

    disks = @machines.map(it => copy it.held)
    for at in 0..7 {
      if not @machines[at].is_on { continue }

      @work(at)
      @check_in(at, loses_reply: false)
    }

    @commit(@propose())
    @audit()
    is_quiet = maintenance.lagging_nodes(@state).is_empty()
      and @state.transfer_count() == 0
      and disks == @machines.map(it => copy it.held)
    quiet_turns = if is_quiet { quiet_turns + 1 } else { 0 }
    if quiet_turns == 3 { return true }
  }

  false
}

// A shard has just its copies, off the draining nodes, or else no disk could take another.
fn World.is_well_placed(self, name: Str) -> Bool {
  wish = @shards[name]
  holders = @machines.filter(it => it.held.has(name))
  racks = Set.of(holders.filter(it => not it.is_draining).map(it => copy it.rack))
  if racks.size >= wish.copies { return holders.size == wish.copies }

  holders.is_empty() or @machines.all(it => {
    it.is_draining or racks.has(it.rack) or @free(it) < wish.size
  })
}

test "the rules hold on the real disks through any trouble, and then the cluster heals" (
  seed: u32,
) {
  set_time_limit(120s)
  var world = World(seed)
  world.try_with_marks()
  world.run_roughly()
  expect world.settles()
  for name, wish in world.shards {
    if wish.is_registered { expect world.is_well_placed(name) }
  }
}

// Rough runs have few rounds in which shards compete, since many of their nodes are silent.
test "shards that compete for slots get them in order, and then the disks are evened out" (
  seed: u32,
) {
  set_time_limit(120s)
  var world = World(seed)
  world.has_planned_work = each(false, true)
  world.try_with_marks()
  for _ in 0..25 {
    world.now += 1s
    for at in 0..7 {
      if world.rng.below(3) == 0 { world.work(at) }
      world.check_in(at, loses_reply: false)
    }

    for _ in 0..world.rng.below(4) { world.upset(world.rng.below(7)) }
    world.commit(world.propose())
    world.audit()
  }

  expect world.settles()
}

test "whichever last copies can't be read, all the others are rebuilt" (seed: u32) {
  set_time_limit(120s)
  var world = World.empty(seed)
  world.add_machines(["a", "b", "c"])
  for _ in 0..5 {
    name = world.write_shard(Wish { size: 1 + world.rng.below(60), copies: 2 }, times: 1)
    if world.rng.below(2) == 0 { _ = world.unreadable.add(name) }
  }

  world.try_with_marks()

  // That's five hours, which is time for each shard to stall a few times.
  for _ in 0..150 {
    world.now += 2m
    for at in 0..3 {
      for _ in 0..9 { world.work(at) }
      world.check_in(at, loses_reply: false)
    }

    world.commit(world.propose())
  }

  // A moved copy is only dropped while the others' reports are fresh.
  for at in 0..3 { world.check_in(at, loses_reply: false) }
  for name, _ in world.shards {
    expect world.unreadable.has(name) or world.is_well_placed(name)
  }
}

// Every machine reports twice, so that it has stopped what it canceled, and drops are confirmed.
fn World.pass_two_minutes(edit self) {
  @now += 2m
  for _ in 0..2 {
    for at in 0..@machines.size {
      @work(at)
      @check_in(at, loses_reply: false)
    }
  }

  @commit(@propose())
}

test "shards that can't be read never keep the others from being repaired or drained" (seed: u32) {
  set_time_limit(120s)
  var world = World.empty(seed)
  names = ["a", "b", "c", "d"][..3 + world.rng.below(2)]
  world.add_machines(names)
  for _ in 0..5 {
    world.write_shard(Wish { size: 1, copies: 1 + world.rng.below(3) }, times: 2)
  }

  for at in 0..world.rng.below(3) {
    world.check_in(at, loses_reply: false)
    world.machines[at].is_draining = true
    world.change(state => { _ = drain.set_draining(edit state, names[at], true) })
  }

  world.try_with_marks()

  // If the links are down at first, readable shards will have failed too.
  shards = world.shards.keys()
  world.unreadable = Set.of(shards)
  for _ in 0..30 * world.rng.below(2) { world.pass_two_minutes() }
  readable = shards.filter(_ => world.rng.below(2) == 0)
  world.unreadable.remove_all(Set.of(readable))

  deadline = world.now + 8h
  while not readable.all(name => world.is_well_placed(name)) {
    expect world.now < deadline
    world.pass_two_minutes()
  }
}

// ## Planned work

fn Wish.floor(self) -> Int {
  if @copies <= 2 { 1 } else { 2 }
}

fn Machine.is_in(self, scope: Scope) -> Bool {
  scope == :node(@name) or scope == :rack(@reported_rack())
}

fn World.in_maintenance(self, machine: Machine) -> Bool { @windows.any(it => machine.is_in(it)) }

fn World.racks_outside(self, machines: [Machine]) -> Set<Text> {
  Set.of(machines.filter(it => not @in_maintenance(it)).map(it => it.reported_rack()))
}

fn World.meets_floor(self, shard: Str) -> Bool {
  @racks_outside(@holders_in_reach(shard)).size >= @shards[shard].floor()
}

fn World.is_ready(self, scope: Scope) -> Bool {
  readiness.of(@state, scope.nodes(@state), @now).is_ready
}

fn World.open_or_close_window(edit self, at: Int) {
  machine = copy @machines[at]
  if not @state.nodes.has(machine.name) { return }
  if @windows.first_where(it => machine.is_in(it)) is some(open) { return @close_window(copy open) }

  scope: Scope = if @rng.below(2) == 0 {
    :node(machine.name)
  } else {
    :rack(machine.reported_rack())
  }

  @windows.push(scope)
  @set_window(scope, @now + 168h)
}

fn World.close_window(edit self, scope: Scope) {
  @windows.retain(it => it != scope)
  @set_window(scope, none)
}

fn World.set_window(edit self, scope: Scope, end: Moment?) {
  most = if @has_lag { 0 } else { 1000 }
  @change(state => maintenance.set_window(edit state, scope, end, most))
}

fn World.catch_up(edit self) {
  @change(state => maintenance.catch_up_next(edit state, most: 0))
}

// The machines of every ready window could be switched off at once.
fn World.audit_windows(self) {
  ready = @windows.filter(scope => @is_ready(scope))
  for machine in @machines.filter(it => not it.is_lost and ready.any(scope => it.is_in(scope))) {
    for name in machine.vouched_for {
      // The service knows nothing of a shard that was registered after the report.
      if @state.shards.get(name)?.replicas.has(machine.name) == true { expect @meets_floor(name) }
    }
  }
}

// A shard has its floor, or else no disk could help.
fn World.keeps_floor(self, name: Str) -> Bool {
  holders = @machines.filter(it => it.held.has(name))
  racks = @racks_outside(holders)
  holders.is_empty() or @meets_floor(name) or @machines.all(it => {
    it.is_draining or @in_maintenance(it) or racks.has(it.rack) or @free(it) < @shards[name].size
  })
}

test "windows are safe through any trouble, shards get their floors, and then all their copies" (
  seed: u32,
) {
  set_time_limit(120s)
  var world = World(seed)
  world.has_planned_work = true
  world.has_lag = each(false, true)
  world.try_with_marks()
  world.run_roughly()
  shards = world.shards.filter((_, it) => it.is_registered).keys()
  expect world.settles() and shards.all(name => world.keeps_floor(name))

  for scope in copy world.windows { world.close_window(scope) }
  expect world.settles() and shards.all(name => world.is_well_placed(name))
}

// The disks are too large to need evening out, and four racks give every shard its copies.
fn roomy_world(seed: u32) -> World {
  var world = World(seed)
  for at, edit machine in world.machines {
    machine.capacity = 100_000
    machine.rack = "r{at % 4}"
  }

  expect world.settles()
  world
}

test "planned work alone copies just what the floors lack" (seed: u32) {
  set_time_limit(120s)
  var world = roomy_world(seed)
  for _ in 0..30 {
    world.now += 10s
    if world.rng.below(3) == 0 { world.open_or_close_window(world.rng.below(7)) }
    for at in 0..7 {
      world.work(at)
      world.check_in(at, loses_reply: false)
    }

    world.commit(world.propose())
    world.audit()
    for row in world.state.shards.all() {
      fetches = row.value().replicas.count((_, it) => it.status is :fetching(_))
      met = world.racks_outside(world.holders_in_reach(row.key())).size
      expect fetches <= max(world.shards[row.key()].floor() - met, 0)
    }
  }
}

test "while nodes lag, no copy starts for a shard that has its floor, or goes into maintenance" (
  seed: u32,
) {
  set_time_limit(120s)
  var world = roomy_world(seed)
  world.has_lag = true
  for _ in 0..30 {
    world.now += 10s
    for _ in 0..world.rng.below(3) { world.open_or_close_window(world.rng.below(7)) }
    for _ in 0..world.rng.below(3) { world.catch_up() }
    for at in 0..7 {
      world.work(at)
      world.check_in(at, loses_reply: false)
    }

    proposals = world.propose()
    for proposal in proposals {
      expect not world.meets_floor(proposal.shard)
      expect not world.machines.any(it => it.name == proposal.target and world.in_maintenance(it))
    }

    world.commit(proposals)
    world.audit()
  }
}

// The machines that are on and staying could hold all the shard's copies, and meet its floor.
fn World.has_room_without_drains(self, name: Str) -> Bool {
  able = @machines.filter(it => {
    it.is_on and not it.is_draining and (it.held.has(name) or not @in_maintenance(it))
  })

  Set.of(able.map(it => copy it.rack)).size >= @shards[name].copies
    and @racks_outside(able).size >= @shards[name].floor()
}

test "whichever nodes are away, a drain finishes if the others have room for it" (seed: u32) {
  set_time_limit(120s)
  var world = roomy_world(seed)
  world.try_with_marks()
  for _ in 0..4 {
    at = world.rng.below(7)
    name = copy world.machines[at].name
    if world.rng.below(2) == 0 {
      world.machines[at].is_draining = true
      world.change(state => { _ = drain.set_draining(edit state, name, true) })
    } else if not world.in_maintenance(world.machines[at]) {
      world.open_or_close_window(at)
      world.machines[at].is_on = world.rng.below(4) == 0
      if not world.machines[at].is_on { world.give_up_on(at) }
    }

    if world.rng.below(2) == 0 { world.commit(world.propose()) }
  }

  expect world.comes_to_rest()
  for machine in world.machines.filter(it => it.is_on and it.is_draining) {
    for name in machine.held { expect not world.has_room_without_drains(name) }
  }
}

test "whichever targets fail every fetch, a shard gets its floor if the others could give it" (
  seed: u32,
) {
  set_time_limit(120s)
  var world = World.empty(seed)
  racks = 2 + world.rng.below(2)
  bad_rack = "r{world.rng.below(racks)}"
  for at in 0..7 {
    rack = "r{at % racks}"
    is_broken = rack == bad_rack or world.rng.below(5) == 0
    world.machines.push(Machine { name: "n{at}", rack, capacity: 100_000, is_broken })
  }

  for _ in 0..3 {
    wish = Wish { size: 1 + world.rng.below(60), copies: 2 + world.rng.below(2) }
    world.write_shard(wish, times: 1 + world.rng.below(2))
  }

  for at in 0..7 { world.check_in(at, loses_reply: false) }
  for at in 0..1 + world.rng.below(2) { world.open_or_close_window(at) }
  helpable = world.shards.keys().filter(name => {
    able = world.machines.filter(it => it.held.has(name) or not it.is_broken)
    world.machines.any(it => it.held.has(name) and world.in_maintenance(it))
      and world.racks_outside(able).size >= world.shards[name].floor()
  })

  deadline = world.now + 8h
  while not helpable.all(name => world.meets_floor(name)) {
    expect world.now < deadline
    world.pass_two_minutes()
  }
}
