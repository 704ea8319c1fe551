// The background task that starts transfers. Each round is worked out afresh from the stored rows,
// so there's nothing to resume after a restart.
import cores
import tasks
import server/rules
import ./placement { Limits }
import ./repair
import ./round { Round }
import ./state { database }

const pause = 1s

pub fn run(limits: Limits) {
  while tasks.sleep(pause) is :woke { plan_round(limits) }
}

fn plan_round(limits: Limits) {
  snapshot = database.state()
  now = Clock.now()
  proposals = cores.compute(() => {
    var round = Round(copy snapshot.value, limits, now)

    // allow(lost-edit): the round edits a draft, and only its proposals are saved
    repair.propose_repairs(edit round)
    round.proposals
  }) else return

  if proposals.is_empty() { return }
  database.change(rules.no_caller(), (state, tx) => {
    for proposal in proposals {
      _ = placement.start_transfer(edit state, proposal, limits, tx.now)
    }
  })
}
