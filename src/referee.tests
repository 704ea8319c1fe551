// Judges a round's proposals by the order that NOTES.md gives: the most endangered shards, then
// draining, and evening out last, with urgent shards first among equals. It's slow and plain, and
// shares no code with the planner.
import ./node { Node }
import ./placement { Limits, Proposal }
import ./shard { Replica, Status, Transfer }
import ./state { State }

data Sheet {
  name: Text,
  size: Int,
  wanted: Int,
  is_urgent: Bool,
  copies: Map<Text, Status>,
  failures: Map<Text, Int>,
  failed_at: Moment?,
  turns: List<Int> = [],  // its danger at each transfer that this round has given it
}

type Referee {
  nodes: Map<Text, Node>,
  sheets: Map<Text, Sheet>,
  failed_sends: Map<Text, Moment>,
  limits: Limits,
  now: Moment,
}

fn Referee.new(state: State, limits: Limits, now: Moment) -> Referee {
  nodes = Map.of_pairs(state.nodes.all().to_list())
  named = Set.of(nodes.keys() + state.removed.all().keys()).keys()
  sheets = Map.of(state.shards.all().to_list(), ((name, shard)) => {
    copies = Map.of_pairs(shard.replicas.map((node, it) => (copy node, copy it.status)))
    failures = Map.of(named, node => (copy node, shard.failures_on(node)))
    (
      copy name,
      Sheet {
        name,
        size: shard.size,
        wanted: shard.wanted,
        is_urgent: shard.is_urgent,
        copies,
        failures,
        failed_at: shard.failed_at,
      },
    )
  })

  failed_sends = Map.of_pairs(state.failed_sends.all().to_list())
  Referee { nodes, sheets, failed_sends, limits, now }
}

pub fn judge_round(state: State, limits: Limits, now: Moment, proposals: [Proposal]) {
  var referee = Referee(state, limits, now)
  repairs = proposals.filter(it => not it.is_move)
  moves = proposals[repairs.size..]
  for repair in repairs {
    referee.judge_repair(repair)
    waiting = referee.waiting_ahead_of(referee.sheets[repair.shard])
    referee.start(repair)

    // No repair leaves a more endangered shard, or an urgent equal, with nowhere to go.
    expect waiting.all(it => referee.waits_for_a_slot(it))
  }

  // Nothing that could have been repaired is left over.
  if referee.transfers().size < limits.transfers {
    expect referee.sheets.all((_, it) => not referee.could_start(it, referee.sources(it)))
  }

  // Evening out waits for repairs, and for nothing else.
  if referee.sheets.any((_, it) => referee.waits_for_a_slot(it)) {
    expect moves.is_empty()
  } else if proposals.is_empty() {
    expect not referee.has_a_move()
  }

  for move in moves {
    expect move.is_move
      and referee.allows_move(referee.sheets[move.shard], move.source, move.target)
    referee.start(move)
  }
}

fn Referee.judge_repair(self, repair: Proposal) {
  sheet = @sheets[repair.shard]
  expect @is_short(sheet) and @could_take(sheet, repair.target)
  expect @sources(sheet).has(repair.source)
  for _, other in @sheets {
    goes_first =
      @rank(other) < @rank(sheet) or (@defers(repair.source, sheet) and not other.is_failing())
    willing = @sources(other).filter(node => not @may_defer(node, other))
    if goes_first { expect not @could_start(other, willing) }

    // The only source of a shard that outranks this one isn't taken while that waits for a target.
    if @outranks(other, sheet) and @waits_for_a_slot(other) and willing.has(repair.source) {
      expect @sources(other) != [repair.source]
    }
  }
}

fn Referee.start(edit self, proposal: Proposal) {
  danger = @danger(@sheets[proposal.shard])
  replaced = if proposal.is_move {
    some(proposal.source)
  } else {
    @replaced_by(@sheets[proposal.shard], proposal.target)
  }

  edit sheet = @sheets[proposal.shard]
  sheet.turns.push(danger)
  transfer = Transfer { source: proposal.source, is_move: proposal.is_move, advanced_at: @now }
  sheet.copies[proposal.target] = :fetching(transfer)
  if replaced is some(node) { sheet.copies[node] = :spare }
}

// ## Repairs

fn Referee.racks(self, sheet: Sheet, counts: fn(Text, Status) -> Bool) -> Set<Text> {
  Set.of(sheet.copies.filter(counts).keys().map(node => copy @nodes[node].rack))
}

fn Referee.planned_racks(self, sheet: Sheet) -> Set<Text> {
  @racks(sheet, (_, it) => it is :kept | :fetching(_))
}

fn Referee.is_short(self, sheet: Sheet) -> Bool {
  @planned_racks(sheet).size < sheet.wanted
    or @racks_outside(sheet).size < sheet.floor()
    or not @holding_up_a_drain(sheet).is_empty()
}

const only_draining = 100

// The lower, the worse.
fn Referee.danger(self, sheet: Sheet) -> Int {
  racks = @racks(
    sheet,
    (node, it) => it is :kept | :spare | :fetching(_) and not @nodes[node].is_away,
  ).size
  if racks < sheet.wanted { racks } else { only_draining }
}

fn Referee.outranks(self, sheet: Sheet, other: Sheet) -> Bool {
  if @danger(sheet) != @danger(other) { return @danger(sheet) < @danger(other) }

  sheet.is_urgent and not other.is_urgent
}

fn Referee.rank(self, sheet: Sheet) -> (Int, Bool, Int, Int, Int, Text) {
  danger = @danger(sheet)
  complete = @racks(sheet, (node, it) => it is :kept | :spare and not @nodes[node].is_away).size
  failed = sheet.failures.values().sum() / 2
  (
    danger,
    not sheet.is_urgent,
    sheet.turns.count(it => it == danger),
    complete,
    failed / 3,
    sheet.name,
  )
}

fn Sheet.is_failing(self) -> Bool { @failures.values().sum() / 2 >= 3 }

// The source has to put every shard that isn't failing ahead of this one.
fn Referee.defers(self, source: Str, sheet: Sheet) -> Bool {
  sheet.is_failing() and @failed_sends.get(source) is some(at) and @now <= at + 5m
}

// While any node defers, the others may too, for a shard that has failed on them three times.
fn Referee.may_defer(self, source: Str, sheet: Sheet) -> Bool {
  @defers(source, sheet)
    or (sheet.failures[source] >= 3 and @nodes.any((node, _) => @defers(node, sheet)))
}

fn Referee.is_up(self, node: Str) -> Bool {
  not @nodes[node].is_lost and not @nodes[node].is_away and @now - @nodes[node].last_seen <= 30s
}

fn Referee.sources(self, sheet: Sheet) -> List<Text> {
  holders = sheet.copies.filter((node, it) => it is :kept | :spare and @is_up(node)).keys()
  outside = holders.filter(node => not @nodes[node].in_maintenance)
  if @racks(sheet, (node, _) => outside.has(node)).size >= sheet.floor() {
    outside
  } else {
    holders
  }
}

// Whether the node could take a copy, once it has a free slot.
fn Referee.could_take(self, sheet: Sheet, node: Str) -> Bool {
  @has_place_for(sheet, node) and @has_room(node, sheet.size)
}

fn Referee.has_place_for(self, sheet: Sheet, node: Str) -> Bool {
  if not @is_open_to(sheet, node) { return false }

  rack = @nodes[node].rack
  if @holding_up_a_drain(sheet).any(holder => @nodes[holder].rack == rack) { return true }

  limit = @replaces_under(sheet)
    else return not @planned_racks(sheet).has(rack) and not @is_passed_over(sheet, node)

  not @racks_outside(sheet).has(rack) and sheet.failures[node] < limit
}

fn Referee.is_open_to(self, sheet: Sheet, node: Str) -> Bool {
  @is_up(node)
    and not @nodes[node].is_draining
    and not @nodes[node].in_maintenance
    and not sheet.copies.has(node)
}

fn Referee.has_room(self, node: Str, size: Int) -> Bool {
  promised = @transfers().filter(it => it.target == node).sum(it => it.size - it.copied)
  promised + size <= @nodes[node].free_bytes
}

fn Referee.waits_for_a_slot(self, sheet: Sheet) -> Bool {
  @is_short(sheet)
    and not @sources(sheet).is_empty()
    and @nodes.any((node, _) => @could_take(sheet, node))
}

// The shards that have room saved from this one.
fn Referee.waiting_ahead_of(self, sheet: Sheet) -> List<Sheet> {
  danger = @danger(sheet)
  @sheets.values().filter(it => {
    (if it.is_failing() { @danger(it) < danger } else { @outranks(it, sheet) })
      and @waits_for_a_slot(it)
  })
}

fn Referee.could_start(self, sheet: Sheet, sources: [Text]) -> Bool {
  @is_short(sheet)
    and @nodes.any((node, _) => {
      @could_take(sheet, node)
        and @fetches(node) < @limits.fetches_per_node
        and not @may_be_saving_room(node, sheet)
    })
    and sources.any(node => {
      @sends(node) < @limits.sends_per_node and not @may_be_held_back(node, sheet)
    })
}

fn Referee.may_be_held_back(self, source: Str, sheet: Sheet) -> Bool {
  @sheets.any((_, it) => {
    (@outranks(it, sheet) or (@may_defer(source, sheet) and @waits_behind_failing(it)))
      and @sources(it).has(source)
      and @waits_for_a_slot(it)
      and not @defers(source, it)
  })
}

// A node that could take the shard has no slot free, and a failing shard has one of them.
fn Referee.waits_behind_failing(self, sheet: Sheet) -> Bool {
  @sheets.any(
    (_, other) => other.is_failing() and other.copies.any((node, status) => {
      status is :fetching(_) | :canceled(_)
        and @could_take(sheet, node)
        and @fetches(node) >= @limits.fetches_per_node
    })
  )
}

// The node hasn't room for this shard as well as all those ahead of it that could use it.
fn Referee.may_be_saving_room(self, node: Str, sheet: Sheet) -> Bool {
  ahead = @waiting_ahead_of(sheet).filter(it => @could_take(it, node))
  not @has_room(node, sheet.size + ahead.sum(it => it.size))
}

data Underway { source: Text, target: Text, size: Int, copied: Int }

fn Referee.transfers(self) -> List<Underway> {
  var all = List<Underway>()
  for _, sheet in @sheets {
    for target, status in sheet.copies {
      if status is :fetching(it) | :canceled(it) {
        all.push(Underway { source: it.source, target, size: sheet.size, copied: it.copied })
      }
    }
  }

  all
}

fn Referee.fetches(self, node: Str) -> Int { @transfers().count(it => it.target == node) }
fn Referee.sends(self, node: Str) -> Int { @transfers().count(it => it.source == node) }

// ## Keeping the floor

fn Sheet.floor(self) -> Int {
  if @wanted <= 2 { 1 } else { 2 }
}

// The racks where the plan has a copy outside maintenance.
fn Referee.racks_outside(self, sheet: Sheet) -> Set<Text> {
  @racks(sheet, (node, it) => it is :kept | :fetching(_) and not @nodes[node].in_maintenance)
}

// A plan with a gap doesn't count a repair that has failed three times on its node.
fn Referee.lacks_floor(self, sheet: Sheet) -> Bool {
  in_maintenance = @racks(sheet, (node, it) => it is :kept | :spare and @nodes[node].in_maintenance)
  retried = @racks(sheet, (node, it) => it is :fetching(_) and sheet.failures[node] >= 3)
  var racks = @racks_outside(sheet)
  if @planned_racks(sheet).size < sheet.wanted {
    racks.remove_all(retried.difference(in_maintenance))
  }

  racks.size < sheet.floor()
}

// The failures of each node off these racks that could take a copy, once it has stopped any old
// try.
fn Referee.prospects(self, sheet: Sheet, taken: Set<Text>) -> List<Int> {
  @nodes.keys()
    .filter(node => {
      var rest = copy sheet
      is_stopping = rest.copies.swap_remove(node) is some(:canceled(_))
      not taken.has(@nodes[node].rack)
        and if is_stopping {
          @is_open_to(rest, node) and @has_room(node, 0)
        } else {
          @is_open_to(sheet, node) and @has_room(node, sheet.size)
        }
    })
    .map(node => sheet.failures[node])
}

// Returns none unless a replacement is due for the floor. It then has to go to a node with fewer
// failures than this.
fn Referee.replaces_under(self, sheet: Sheet) -> Int? {
  if not @lacks_floor(sheet) { return none }

  planned = @planned_racks(sheet)
  if planned.size == sheet.wanted { return Int.max_value() }

  ordinary = @prospects(sheet, planned).min() else return Int.max_value()
  is_due = ordinary >= 3 and @prospects(sheet, @racks_outside(sheet)).any(it => it < ordinary)
  if is_due { ordinary } else { none }
}

// While a copy could be replaced for the floor, nodes with three failures wait for the rest to try.
fn Referee.is_passed_over(self, sheet: Sheet, node: Str) -> Bool {
  sheet.failures[node] >= 3
    and @lacks_floor(sheet)
    and sheet.copies.any((holder, it) => it is :kept and @nodes[holder].in_maintenance)
    and @prospects(sheet, @planned_racks(sheet)).any(it => it < 3)
}

// The away holders, if they're all that a full plan lacks to confirm a draining node's drop.
fn Referee.holding_up_a_drain(self, sheet: Sheet) -> List<Text> {
  is_waiting = sheet.copies.any(
    (node, it) => it is :spare and @nodes[node].is_draining and not @nodes[node].is_away
  )
  if not is_waiting or @planned_racks(sheet).size < sheet.wanted { return [] }

  sheet.copies.filter((node, it) => it is :kept and @nodes[node].is_away).keys()
}

// If the target is on a new rack, a copy that holds up a drain leaves a full plan first.
fn Referee.replaced_by(self, sheet: Sheet, target: Str) -> Text? {
  leaving = @holding_up_a_drain(sheet)
    + sheet.copies.filter((node, it) => it is :kept and @nodes[node].in_maintenance).keys()
  if leaving.first_where(node => @nodes[node].rack == @nodes[target].rack) is some(neighbor) {
    return neighbor
  }

  if @planned_racks(sheet).size == sheet.wanted { leaving[0] } else { none }
}

// ## A disk that fills

// The node hasn't begun its fetches, and has been told to go on with only those in `kept`. None of
// the others would fit, even if it had the room of all that matter less.
pub fn judge_shortage(state: State, node: Str, free: Int, kept: [Text]) {
  referee = Referee(state, Limits {}, Moment.epoch())
  fetched = referee.sheets.values().filter(it => it.copies.get(node) is some(:fetching(_)))
  for sheet in fetched.filter(it => not kept.has(it.name)) {
    ahead = fetched.filter(it => {
      kept.has(it.name) and referee.standing(it, node) <= referee.standing(sheet, node)
    })

    expect ahead.sum(it => it.size) + sheet.size > free
  }
}

// The shard's danger if the node's fetch were given up, then whether that's just a move, and then
// whether it's ordinary. Every move here is only for evening out, so its mark doesn't count.
fn Referee.standing(self, sheet: Sheet, node: Str) -> (Int, Bool, Bool) {
  var rest = copy sheet
  status = rest.copies.swap_remove(node)
  is_move = status is some(:fetching(it)) and it.is_move
  (@danger(rest), is_move, is_move or not sheet.is_urgent)
}

// ## Evening out

// In billionths, with `plus` more bytes planned for the node.
fn Referee.fullness(self, node: Str, plus: Int) -> Int {
  var planned = plus, capacity: Int = @nodes[node].free_bytes
  for _, sheet in @sheets {
    status = sheet.copies.get(node) else continue
    if status is :kept | :fetching(_) { planned += sheet.size }
    capacity += if status is :fetching(it) | :canceled(it) { it.copied } else { sheet.size }
  }

  if planned >= capacity { 1_000_000_000 } else { planned * 1_000_000_000 / capacity }
}

fn Referee.allows_move(self, sheet: Sheet, source: Str, target: Str) -> Bool {
  copies = sheet.copies.filter((_, it) => it is not :missing)
  is_at_rest =
    copies.size == sheet.wanted and copies.all((node, it) => it is :kept and @is_up(node))
  is_barred = sheet.failures[target] > 0 and sheet.failed_at is some(at) and @now < at + 1h
  if not is_at_rest or not copies.has(source) or is_barred { return false }

  var rest = copy sheet
  rest.copies[source] = :spare
  @fullness(source, 0) - @fullness(target, 0) > 100_000_000
    and @fullness(target, sheet.size) <= @fullness(source, -sheet.size)
    and @could_take(rest, target)
    and not @planned_racks(rest).has(@nodes[target].rack)
    and not @nodes[source].in_maintenance
    and @sends(source) == 0
    and @fetches(target) == 0
    and 2 * @transfers().size < @limits.transfers
}

fn Referee.has_a_move(self) -> Bool {
  @sheets.any((_, sheet) => sheet.copies.any((source, _) => {
    @nodes.any((target, _) => @allows_move(sheet, source, target))
  }))
}
