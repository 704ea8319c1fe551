// The settings that an operator can tune.
import settings
import ./placement { Limits }
import ./units { max_transfers_per_node }

// A round's transfers are saved as one change.
const most_transfers = 10_000

pub data Policy { limits: Limits, grace: Duration }

pub fn read() -> Policy {
  usual = Limits {}
  fetches = settings.int("MAX_FETCHES_PER_NODE", 1, max_transfers_per_node)
  sends = settings.int("MAX_SENDS_PER_NODE", 1, max_transfers_per_node)
  limits = Limits {
    fetches_per_node: fetches else usual.fetches_per_node,
    sends_per_node: sends else usual.sends_per_node,
    transfers: settings.int("MAX_TRANSFERS", 1, most_transfers) else usual.transfers,
  }

  grace_seconds = settings.int("GRACE_SECONDS", 1) else 120
  Policy { limits, grace: Duration.from_seconds(grace_seconds) }
}
