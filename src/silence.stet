// Gives up on nodes that stay silent, so that what they held is rebuilt. One that's in maintenance
// is only marked as away.
//
// Silence is timed in memory, on the monotonic clock, and not from a node's `last_seen`. So neither
// the service's own downtime nor a jump of the date counts against a node.
import tasks
import server/rules
import ./node { Health, silent_after }
import ./state { State, database }

const pause = 1s

// The highest sequence that each node has sent, whether or not its report could be saved.
pub type Inbox { sequences: Map<Text, Int> = Map() }

pub locked port Received = Inbox { note, all }

pub fn Inbox.new() -> Inbox { Inbox {} }

pub fn Inbox.note(edit self, node: Str, sequence: Int) {
  edit highest = @sequences.get_or_insert(node, sequence)
  highest = max(highest, sequence)
}

pub fn Inbox.all(self) -> Map<Text, Int> { @sequences }

// Since the given time, `sequence` has been the node's last saved report, and `latest` its last.
data Silence {
  node: Text,
  sequence: Int,
  latest: Int,
  since: MonotonicTime,
  maintenance_ends: Int,
  graced_at: MonotonicTime,  // The grace period starts again whenever that count changes.
}

type Watch { silences: Map<Text, Silence> = Map(), looked_at: MonotonicTime }

spec fn Watch.silence_of(self, node: Str) -> Duration {
  if @silences.get(node) is some(it) { max(@looked_at - it.since, 0s) } else { 0s }
}

fn Watch.overdue(
  edit self,
  state: State,
  received: Map<Text, Int>,
  now: MonotonicTime,
  grace: Duration,
) -> List<Silence> {
  // A node is overdue only if the time that was noted for its last report is a grace period old.
  claim if grace > 0s {
    every silence in result {
      state.nodes.row(silence.node)?.sequence == silence.sequence
        and (old @silences).get(silence.node) is some(it)
        and it.sequence == silence.sequence
        and it.latest >= (received.get(silence.node) else it.latest)
        and now - it.since >= grace
    }
  }

  // So is the time that was noted for the latest end of its maintenance.
  claim if grace > 0s {
    every silence in result {
      state.nodes.row(silence.node)?.maintenance_ends == silence.maintenance_ends
        and (old @silences).get(silence.node) is some(it)
        and it.maintenance_ends == silence.maintenance_ends
        and now - it.graced_at >= grace
    }
  }

  // However long it's been since the last look, this one adds at most two seconds to a silence.
  claim every name, it in @silences { now - it.since <= (old self).silence_of(name) + 2s }

  // If the whole process was paused, it couldn't have heard anyone. So that time doesn't count, and
  // after a long pause everyone starts again.
  if now - @looked_at > silent_after { @silences.clear() }
  unwatched = max(now - @looked_at - pause * 2, 0s)
  @looked_at = now

  var silences = Map<Text, Silence>()
  for row in state.nodes.all() {
    (name, node) = (row.key(), row.value())
    if node.is_lost { continue }

    latest = max(Int(node.sequence), received.get(name) else 0)
    (sequence, maintenance_ends) = (node.sequence, node.maintenance_ends)
    var since = now, graced_at = now
    if @silences.get(name) is some(it) and (it.sequence, it.latest) == (sequence, latest) {
      since = it.since + unwatched
      if it.maintenance_ends == maintenance_ends { graced_at = it.graced_at + unwatched }
    }

    silences[name] = Silence { node: name, sequence, latest, since, maintenance_ends, graced_at }
  }

  @silences = silences
  @silences.values()
    .filter(silence => now - silence.since >= grace and now - silence.graced_at >= grace)
}

// Returns what has become of the node, if anything. It may have changed since it was found overdue.
fn act_on(edit state: State, silence: Silence) -> Health? {
  claim if (old state).copies_match_nodes() { state.copies_match_nodes() }

  // A node isn't lost in maintenance, or if that has ended since its grace period began.
  claim if (old state).nodes.row(silence.node) is some(it)
      and (it.in_maintenance or it.maintenance_ends != silence.maintenance_ends) {
    state.nodes.row(silence.node)?.is_lost == it.is_lost
  }

  if state.nodes.get(silence.node)?.maintenance_ends != silence.maintenance_ends { return none }
  if mark_away(edit state, silence.node, silence.sequence) { return :away }
  if give_up_on(edit state, silence.node, silence.sequence) { :lost } else { none }
}

// Returns false unless the node is in maintenance, and has only been silent since this report.
pub fn mark_away(edit state: State, name: Str, sequence: Int) -> Bool {
  claim if (old state).copies_match_nodes() { state.copies_match_nodes() }
  claim if not result { identical(state, old state) }
  claim state.nodes.row(name)?.is_lost == (old state).nodes.row(name)?.is_lost

  // Its fetches give up their space and slots.
  claim if result {
    state.nodes.row(name)?.is_away == true
      and every key: Text { state.copy_of(key, name)?.transfer() is none }
  }

  var node = state.nodes.get(name) else return false
  if node.sequence != sequence or node.is_lost or node.is_away or not node.in_maintenance {
    return false
  }

  node.is_away = true
  state.nodes.put(name, node)
  state.edit_shards_on(name, :away)
  true
}

// Returns false if the node has checked in since the report with this sequence, is already lost, or
// is in maintenance.
pub fn give_up_on(edit state: State, name: Str, sequence: Int) -> Bool {
  claim if (old state).copies_match_nodes() { state.copies_match_nodes() }
  claim result
    == ((old state).nodes.row(name) is some(it)
      and it.sequence == sequence
      and not it.is_lost
      and not it.in_maintenance)
  claim if not result { identical(state, old state) }

  // Its copies all leave their plans, and its transfers give up their space and slots.
  claim if result {
    state.nodes.row(name)?.is_lost == true
      and every key: Text { state.copy_of(key, name)?.status is none | some(:missing) }
  }

  var node = state.nodes.get(name) else return false
  if node.sequence != sequence or node.is_lost or node.in_maintenance { return false }

  node.is_lost = true
  state.nodes.put(name, node)
  state.edit_shards_on(name, :lost)
  true
}

// Drops go by `last_seen`. After the clock is set back, that could pass for recent again, or come
// to, so this returns the silent nodes for which it has to be moved back too.
fn Watch.misdated(self, state: State, date: Moment) -> List<Silence> {
  @silences.values().filter(silence => {
    @looked_at - silence.since > silent_after
      and state.nodes.get(silence.node) is some(node)
      and date - node.last_seen <= silent_after
  })
}

fn backdate(edit state: State, silence: Silence, last_seen: Moment) {
  claim if (old state).copies_match_nodes() { state.copies_match_nodes() }

  _ = state.nodes.update(silence.node, node => {
    if node.sequence == silence.sequence { node.last_seen = min(node.last_seen, last_seen) }
  })
}

// If a change fails, so does this. It's then started again, with a new grace period for everyone.
pub fn run(grace: Duration) {
  var watch = Watch { looked_at: Clock.monotonic() }
  while tasks.sleep(pause) is :woke {
    for silence in watch.overdue(database.state(), Received.all(), Clock.monotonic(), grace) {
      if database.state().nodes.get(silence.node) is some(it) and it.is_away and it.in_maintenance {
        continue
      }

      database.change(rules.no_caller(), (state, tx) => {
        tx.allow_when_full()
        match act_on(edit state, silence) {
          some(:lost) =>
            tx.log_after_commit("node {silence.node} is lost, so its copies will be rebuilt")
          some(:away) => tx.log_after_commit("node {silence.node} is away for planned work")
          else => {}
        }
      })
    }

    for silence in watch.misdated(database.state(), Clock.now()) {
      length = watch.looked_at - silence.since
      database.change(rules.no_caller(), (state, tx) => {
        tx.allow_when_full()
        backdate(edit state, silence, tx.now - length)
      })
    }
  }
}
