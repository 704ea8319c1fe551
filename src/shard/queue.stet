// The order in which shards get new copies.
part of shard

pub const last_tier = max_copies

// A place in the queue for new copies, lowest first. The first number, its *tier*, is how many
// racks have a copy or are getting one. If that's enough, the shard only has to leave a node, which
// comes after every repair. Next is whether it's ordinary, which parts each tier into two *bands*.
// Then come its racks with a complete copy, and the turns that it's had.
pub type Place = (Int, Bool, Int, Int)

pub type Band = (Int, Bool)

pub fn band_of(place: Place) -> Band { (place.0, place.1) }

// Nodes that are away are left out.
fn Shard.rack_count(self, counts: fn(Replica) -> Bool) -> Size {
  racks =
    @replicas.filter_map((_, it) => if counts(it) and not it.is_away { it.rack[..] } else { none })
  Set.of(racks).size
}

pub fn Shard.complete_racks(self) -> Size { @rack_count(it => it.is_complete()) }

fn Shard.place(self) -> Place {
  covered = @rack_count(it => it.is_complete() or it.is_planned())
  tier = if covered < @wanted { covered } else { last_tier }
  (tier, not @is_urgent, @complete_racks(), @turns())
}

// Returns none if the shard needs no more copies than its plan has.
pub fn Shard.place_in_queue(self) -> Place? {
  if @copies_to_place() > 0 { @place() } else { none }
}

// Where the shard would be if this node's fetch were canceled. Evening out ignores the mark.
pub fn Shard.place_without(self, node: Str) -> Place {
  var rest = copy self
  rest.make_way(node)
  if @is_urgent and @only_evens_out(node) { rest.is_urgent = false }
  rest.place()
}

// The node's fetch is a move, and the shard would lack nothing more without it.
fn Shard.only_evens_out(self, node: Str) -> Bool {
  if @replicas.get(node)?.transfer()?.is_move != true { return false }

  var rest = copy self
  rest.cancel_fetch(node)
  rest.copies_to_place() <= @copies_to_place()
}

spec fn Shard.covered_racks(self) -> Size { @rack_count(it => it.is_complete() or it.is_planned()) }

// No mark puts a shard ahead of a repair of one that's on fewer racks, or a drain ahead of a
// repair.
pub proof fn danger_comes_before_the_mark(worse: Shard, other: Shard) {
  require worse.covered_racks() < worse.wanted
  require worse.covered_racks() < other.covered_racks() or other.covered_racks() >= other.wanted

  claim worse.place() < other.place()
}

pub proof fn the_mark_decides_between_equals(urgent: Shard, ordinary: Shard) {
  require urgent.is_urgent and not ordinary.is_urgent
  require if ordinary.covered_racks() < ordinary.wanted {
    urgent.covered_racks() < urgent.wanted and urgent.covered_racks() == ordinary.covered_racks()
  }

  claim urgent.place() < ordinary.place()
}
