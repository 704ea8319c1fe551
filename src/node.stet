// One storage node, as of its last check-in.
import ./units { Count }

pub data Node {
  rack: Text,
  free_bytes: Count = 0,
  sequence: Count = 0,
  last_seen: Moment,
  is_lost: Bool = false,         // It stayed silent for the whole grace period.
  is_draining: Bool = false,     // An operator wants it emptied.
  unknown_shards: Size = 0,      // how many it holds that nobody has registered
  holds_shards: Bool = false,    // Its last report listed some, whatever the rows say of them.
  in_maintenance: Bool = false,  // It or its rack has a window.
  is_away: Bool = false,         // Its grace period ran out in maintenance.
  maintenance_ends: Int = 0,     // how often its maintenance has ended since it checked in
  is_lagging: Bool = false,      // Its copies have yet to follow it into or out of maintenance.
}

// The maintenance mark that its copies carry. While it lags, that's still the one from before.
pub fn Node.copies_have_mark(self) -> Bool {
  if @is_lagging { not @in_maintenance } else { @in_maintenance }
}

// This leaves its copies as they are, so it lags unless they happen to have the right mark.
pub fn Node.set_maintenance(edit self, in_maintenance: Bool) {
  copies_have_mark = @copies_have_mark()
  if @in_maintenance and not in_maintenance { @maintenance_ends += 1 }
  @in_maintenance = in_maintenance
  @is_lagging = copies_have_mark != in_maintenance
}

// Nodes are expected to check in every 10 s or so. One that has missed a few may already be dead.
pub const silent_after = 30s

// A check-in that's dated in the future, as after the clock is set back, may be of any age.
pub fn Node.is_responsive(self, now: Moment) -> Bool {
  not @is_lost and not @is_away and 0s <= now - @last_seen <= silent_after
}

pub type Health = up | silent | away | lost

pub fn Node.health(self, now: Moment) -> Health {
  if @is_responsive(now) { return :up }
  if @is_lost { :lost } else if @is_away { :away } else { :silent }
}
