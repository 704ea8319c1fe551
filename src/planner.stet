// The background task that starts transfers. Each round is worked out afresh from the stored rows,
// so there's nothing to resume after a restart.
import cores
import tasks
import server/rules
import ./balance { Bookmarks }
import ./placement { Limits, Proposal }
import ./repair
import ./round { Round }
import ./state { State, database }

const pause = 1s

pub fn propose(
  take draft: State,
  limits: Limits,
  now: Moment,
  edit bookmarks: Bookmarks,
) -> List<Proposal> {
  var round = Round(draft, limits, now)

  // allow(lost-edit): the round edits a draft, and only its proposals are saved
  has_backlog = repair.propose_repairs(edit round)
  if not has_backlog { balance.propose_moves(edit round, edit bookmarks) }
  round.proposals
}

pub fn run(limits: Limits) {
  var bookmarks = Bookmarks()
  while tasks.sleep(pause) is :woke { plan_round(limits, edit bookmarks) }
}

fn plan_round(limits: Limits, edit bookmarks: Bookmarks) {
  snapshot = database.state()
  now = Clock.now()
  (proposals, next_bookmarks) = cores.compute(() => {
    var moved_on = copy bookmarks
    (propose(copy snapshot.value, limits, now, edit moved_on), moved_on)
  }) else return

  bookmarks = next_bookmarks
  if proposals.is_empty() { return }
  database.change(rules.no_caller(), (state, tx) => {
    tx.allow_when_full()
    placement.start_transfers(edit state, proposals, limits, tx.now)
  })
}
