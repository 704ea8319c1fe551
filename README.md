# Rack aware shard placement

An HTTP service that tells storage nodes which shard copies to fetch or drop. It keeps each shard's
copies on separate racks, rebuilds what a silent node held, most endangered first, and evens out
full disks within transfer limits. Operators can announce planned work, so that it waits for those
nodes instead. It never touches the data: nodes copy from each other.

## Running it

    stet build
    export OPERATOR_TOKENS=olga:[REDACTED]
    export NODE_TOKENS=a1:[REDACTED],b1:[REDACTED]
    tmp/main

Then, in another shell, register a shard, have two nodes check in, and ask about it:

    api=http://127.0.0.1:8080
    curl -X PUT $api/shards/s1 --oauth2-bearer [REDACTED] \
      --json '{"size_bytes": 100, "copies": 3}'
    curl $api/nodes/a1/check-in --oauth2-bearer [REDACTED] \
      --json '{"sequence": 1, "rack": "a", "free_bytes": 900, "held": ["s1"]}'
    curl $api/nodes/b1/check-in --oauth2-bearer [REDACTED] \
      --json '{"sequence": 1, "rack": "b", "free_bytes": 1000, "held": []}'
    sleep 2    # The planner runs once a second.
    curl $api/nodes/b1/check-in --oauth2-bearer [REDACTED] \
      --json '{"sequence": 2, "rack": "b", "free_bytes": 1000, "held": []}'
    curl $api/shards/s1/why --oauth2-bearer [REDACTED]

b1 is told to fetch s1 from a1. The third copy has `nowhere_to_go`, since there's no third rack.

| Setting | Default | |
|-|-|-|
| `OPERATOR_TOKENS`, `NODE_TOKENS` | required | `name:token` pairs, separated by commas, read at startup |
| `GRACE_SECONDS` | 120 | How long a node may be silent before it's lost and its copies are rebuilt |
| `MAX_FETCHES_PER_NODE`, `MAX_SENDS_PER_NODE` | 2 | Unfinished transfers to, and from, one node (up to 1,000) |
| `MAX_TRANSFERS` | 100 | Unfinished transfers in the cluster (up to 10,000) |
| `HOST`, `PORT`, `HOSTS`, `DATA` | 127.0.0.1, 8080, none, data | Where it listens, the host names that it answers to, and its folder |

All of its data is in memory. Keep that under half of `STET_MEMORY`, which defaults to the machine's.
From 70%, a new shard gets 507. Copies take memory too, and at about 77% check-ins and repairs start to
fail, which the log reports.

Once this build has saved data, older builds refuse it, so back up before you upgrade.

It speaks plain HTTP, so put it behind TLS on a network that you don't trust.

## What a node does

About every 10 seconds, it sends `POST /nodes/NAME/check-in` with its own token:

    {"sequence": 7, "rack": "b", "free_bytes": 970, "held": ["s2"],
     "copying": [{"shard": "s1", "copied_bytes": 30}]}

The reply has all of its outstanding orders, so a lost one does no harm:

    {"fetch": [{"shard": "s1", "source": "a1", "size_bytes": 100, "remaining_bytes": 70}],
     "cancel": [], "drop": ["s2"], "unknown": []}

The service's guarantees rest on nodes keeping to these:
- `sequence` goes up with every attempt, and across restarts. An old one gets 409, with the number to
  beat. The highest is 2^53 - 1, and a node that uses them up must rejoin under a new name.
- Act on a reply before making the next report, and ignore the reply to any earlier one.
- `held` is every complete, verified copy. Leave a copy out from the moment that you accept its `drop`.
- While you verify a copy, list it in `copying` with exactly its size. A fetch that gets no further
  fails after five minutes, and this gives it a second more for each whole 100,000,000 bytes.
  It then stays in `fetch` even if its `source` has gone, so don't expect to reach that node.
- Measure `free_bytes` after `held` and `copying`, so that their bytes are already taken out of it.
- `fetch` starts or continues a copy from the node named `source`. `cancel` discards an unfinished
  copy, and never a complete one. `unknown` lists held shards that aren't registered. Keep those.

## What an operator can do

| Route | |
|-|-|
| `PUT /shards/NAME` | Register a shard, with `size_bytes`, `copies` and optionally `urgent`, or change the last two |
| `GET /shards`, `GET /shards/NAME` | See where copies are |
| `GET /shards/NAME/why` | Get a `verdict` and a `message`, with each node's room and `obstacle` |
| `DELETE /shards/NAME` | Forget a shard. Its copies stay on the disks |
| `GET /queue` | List the shards that need a copy, the most endangered first, and urgent ones first among equals |
| `GET /nodes`, `GET /nodes/NAME` | See each node's `health` (`up`, `silent`, `away` or `lost`), space, transfers and any `maintenance_until` |
| `PUT /nodes/NAME/drain`, `DELETE /nodes/NAME/drain` | Start or stop emptying a node. It can be switched off once it's `drained` |
| `GET /nodes/NAME/pending` | List the shards on their way to or off a node, such as those that hold up a drain |
| `DELETE /nodes/NAME` | Remove a lost node |
| `PUT`, `GET` or `DELETE` on `/nodes/NAME/maintenance` or `/racks/NAME/maintenance` | Open, read or end a window of planned work |

A list has `items`, and `next` unless it's the last page. Pass that as `?from=`, with a `limit` of up
to 1,000. `GET /healthz` needs no token.

A copy is `kept` or `fetching` if it's in its shard's *plan*, the copies that are meant to stay.
Otherwise it's `spare` (complete), `dropping`, `canceled` (unfinished) or `missing` (on a lost node).

A node's obstacle is the first of `lost`, `draining`, `maintenance`, `has_copy`, `rack_taken`,
`no_room`, `too_many_shards`, `silent` and `busy`.

A name has up to 128 letters, digits, `.`, `_` and `-`, and doesn't begin with `.`. A shard has up to
1 TiB and 16 copies. Fetches never take a node past 20,000 shards. Your own writes may, and it then
gets no fetches, but still sends, drops and drains. A report of over 25,000 held shards gets 400.
200,000 shards with three copies each, on 120 nodes, took under 300 MB.

## Urgent shards

Mark a shard that should get its copies sooner, such as an index:

    curl -X PUT $api/shards/s1 --oauth2-bearer [REDACTED] \
      --json '{"size_bytes": 100, "copies": 3, "urgent": true}'

`"urgent": false` makes it *ordinary* again. If you leave `urgent` out, a new shard is ordinary and a
registered one keeps its mark. The mark is shown beside `copies`, and goes when the shard is forgotten.

An urgent shard that needs a copy goes ahead of ordinary ones in equal danger: in `/queue`, for
transfer slots, and when a disk can't fit all its fetches. That's so for repairs, drains and planned
work. **It doesn't go ahead of a more endangered shard.** An ordinary shard's last copy is still repaired
before an urgent shard that's on two racks, and repairs still come before an urgent shard's drain. An
urgent shard whose transfers keep failing gives way like any other.

A change of mark shows in `/queue` at once, and interrupts no transfer. Evening out ignores the mark.

## Switching nodes off

Open a window, of up to 604,800 seconds. Another `PUT` replaces its end.

    curl -X PUT $api/racks/a/maintenance --oauth2-bearer [REDACTED] \
      --json '{"seconds": 3600}'

    {"until": "2027-01-07T10:00:00Z", "ready": false, "blocking_shards": 1, "blocking": ["s1"]}

Switch the nodes off once a `GET` says `ready`. Each shard that they hold then has its *floor*
elsewhere: two copies on separate racks if it wants three or more, and otherwise one. The service makes
just the copies that this takes, and works around a target that has failed three times. `blocking` names
the first 100 shards that lack their floor, and `why` says what holds each one up. `ready` also waits
for the nodes' transfers to end. It goes by their last check-ins, and turns false again if a node that
it relies on falls silent.

A node that's off becomes `away`, and its copies aren't rebuilt, unless another node's drain is waiting
for them. If it hasn't returned a grace period after its maintenance ends, it's lost as usual.

A window opens and ends at once, but if its nodes have over 1,000 copies, those follow a node at a time,
in between check-ins. It isn't `ready` until they all have. A `PUT` or `DELETE` waits up to ten seconds
for that, and the work then goes on, even after a crash. For 40 nodes with 800,000 shards it took
under 15 seconds, and no check-in waited for half a second. An `away` node's first check-in edits all its
shards too, which took about a third of a second for 20,000, so don't have a whole rack's arrive at once.

## Known limits

**A fully copied replacement can be canceled, which can lose its shard.** A window's end cancels a
replacement that's still being verified. So does a drain or a window on the node that's verifying it.
If no complete copy comes back, the shard is lost. So let such a fetch finish first, and extend the window
with another `PUT` if need be. `GET /nodes/NAME/pending` shows it as `fetching`, with `copied_bytes` equal
to `size_bytes`.

The other limits are these:
- **A safer shard can take the room that a last copy is waiting for.** `why` then says `nowhere_to_go`
  for the last copy. Add room on a rack that it lacks.
- **A full disk can keep a move over a repair,** and it breaks ties by the order of the node's report. The
  canceled repair goes back in the queue, so free some space or add a node.
- **Unreadable shards can hold up another node's drain, and stop evening out.** Put a readable copy in place
  of each, or end its retries by lowering its `copies` to the number of racks that have it.
- **A window can be `ready` though its node has the only copy of a shard that was just registered.** After
  you register a shard, let the window's nodes check in again before you trust `ready`.
- **One bad name in `held` gets a running node lost,** since each of its reports gets 400. Have nodes
  leave out files that can't be shards, such as `.s.tmp`, and raise an alarm on a 400.
- **A shard that's registered too small is hard to correct.** Its size can't be changed, and it can't be
  forgotten while its fetches keep being retried. Lower its `copies` to the number of racks that have it,
  and wait for its fetch to stop. Then `DELETE` it, and register it again.
- **A step of the clock does harm,** so have the clock corrected gradually.
  - Setting it forward ends windows early, and can cancel a healthy fetch, which then starts over.
  - Setting it back can show a healthy node as `silent` until the clock catches up.
  - Setting it back can also show a dead node as `up` until the service has corrected its `last_seen`. While
    the service runs, that takes about two seconds, or longer if it's busy saving or can't save. Meanwhile
    that node can confirm a drop, even of a last copy.
  - If it's set back while the service is down, the correction takes about 30 seconds from the start. The
    dead node confirms no drop, but it can be picked for a transfer, and a window can be `ready` on the
    strength of its copies. So if you must step the clock, stop the service first, and don't trust `ready`
    for a minute after the start.

## How the rules are checked

NOTES.md has the rules in full.

**Proved,** taking the store's word for what it saves and finds:
- **Racks.** No shard's plan has two nodes that last reported the same rack. Every route and background
  task keeps each copy in step with its node: its rack, and whether it's draining, in maintenance or
  away. A node that's saved as *lagging* has all its copies marked the other way for maintenance, until
  they've followed its window. That assumes that they were in step in the data that the service started
  with, as they are in a new one.
- **Drops.** Each drop in a check-in's reply, new or repeated, leaves all of the shard's wanted copies
  complete and in its plan, on other nodes that checked in during the last 30 seconds, and since the
  service started, and aren't lost or away. While a shard has a copy in maintenance, the function that
  decides takes no rack that the floor needs. Once all the wanted copies are confirmed, it says yes to a
  spare one that's in maintenance, or whose shard has none there. That it's asked about every such copy,
  and holds no more back for the floor than it has to, are only tested. So is that a start forgets who
  has checked in. The 30 seconds are by the machine's clock, and allowing for one that's set back is
  only tested.
- **Ready windows.** A list of nodes is found ready exactly if no shard blocks those in maintenance,
  none lags, and the running totals show no transfer to or from any. Each shard that the service knows
  those in maintenance to hold then has its floor on `up` nodes outside maintenance. Listing a window's
  nodes, and building the reply, are only tested.
- **Who was heard from.** A check-in is refused as stale, and changes nothing, exactly if its sequence
  is no higher than the last. One that's accepted counts as word from that node alone. It credits the
  node with just the registered shards that it lists as held and not as being copied, and makes no
  other node's copy complete. If it lists any shard as held, the node isn't `drained` by that check-in.
  No route lowers or forgets a sequence, even a removed node's.
- **Starting a transfer.** A proposed transfer starts exactly when the rack, space and transfer limits
  allow it, both nodes are being heard from, and the source has a complete copy and the target has
  none and isn't draining, lagging or in maintenance. A source whose copy is marked as in maintenance
  sends only a shard that blocks it, and none in maintenance sends for a move. A move needs a shard with
  all its copies settled. A repair needs a gap in the plan, or else replaces one copy: in maintenance, in
  a plan with fewer than its floor outside, or away, in a full plan that a drain is waiting for. Nothing
  is moved or replaced while one of its holders lags. The transfer is then recorded with its whole size
  to come, and takes one slot of each kind. A refusal changes nothing, and no other code starts a
  transfer.
  - The function that records a node's progress resumes a canceled fetch only if it reports exactly its
    shard's size, and was marked as having lost its source. Which fetches get that mark is only tested.
  - This goes by the store's running totals. A node's count of fetches is proved to match the shards'
    rows. Its promised bytes, its sends and the cluster's transfers aren't, since the prover can't
    follow an index's sums. Those are checked on every change. Its count of shards is only tested,
    and so is that the transfer limits are the ones in your settings.
- **Fetches in a reply.** Each is in its shard's plan, with the source that was recorded. They fit in
  the free space that the node reported, counting each shard's size less what the node says it has
  copied, and they never take the shards that it listed past 20,000. A node in maintenance gets none.
  The function that picks them leaves none out if they all fit. That it's offered every planned fetch,
  and which ones it keeps when they don't fit, are only tested.
  - Canceled transfers aren't counted here. That the reply's `cancel` tells the node to stop each one
    is only tested.
- **Urgent shards.** An urgent shard ranks ahead of an ordinary one in equal danger. Urgent or not, a
  shard that's short of racks ranks ahead of one that's on more racks, and of one that only has to leave
  a node. Counting those racks, and that `/queue`, transfer slots and a full disk follow this ranking,
  are only tested. The function that applies a `PUT` sets the mark that it's given, or else keeps the
  old one, and changes no copy or transfer unless `copies` changes.
- **Stalls.** The function that judges a fetch's progress fails it exactly if it has copied more than
  the shard has, or has got no further for longer than its *allowance*: five minutes, plus any time to
  verify. Only the time since the service started counts. Only a new high in its bytes starts the wait
  again, and setting the clock back leaves it at most one allowance. That a check-in gives this function
  the right times, and that the failure is counted against both nodes, are only tested.
- **Silence.** A node is lost only once its timer has run for a whole grace period, and even then not
  if it has just checked in, or is in maintenance. A pause of the service adds at most two seconds to
  the timer. A lost node's copies leave their plans, and a node that becomes away has no fetches left.
  - That the timer starts again is only tested: after each report, even one that can't be saved, and at
    the end of maintenance. So it isn't proved that a node that keeps checking in is never lost.
  - That a silent node is lost in the end, and that an away node's sends end and its copies stay in
    their plans, are only tested too.

The proofs about a reply end at the response that `answer` in src/node_routes.stet builds. Sending it
once the change is saved, and the JSON's spelling, are only tested. No proof covers a node that breaks
the protocol above.

**Checked on every change,** which isn't saved if it fails (src/audit.stet):
- A new drop, or one that's outstanding when its node checks in, leaves enough racks with a complete
  copy on a node that was heard from in the last 30 seconds, and since the service started. It takes
  none that the floor needs.
- A copy becomes complete only when its own node checks in, and stays in step with its node.
- A node is marked as in maintenance just while it or its rack has a window.
- No drop is ordered while one of the shard's holders lags.
- A new fetch fits in its node's free space, along with the other promises. So does a resumed one, unless
  it has nothing left to copy.
- Promised bytes and transfer counts move by just as much as the edited rows' transfers do.
- A shard keeps its size, and a node's sequence never falls.

**Only tested:** the order of repairs, that failing shards give way, evening out and its retries, that
shards heal and drains finish, the rest of when a node is `drained`, the explanations, who may call
what, and surviving crashes. So are that windows end on time, that spare copies and ordinary repairs
come before replacements, and that planned work copies nothing while a floor is met. So are that the
order is unchanged with no urgent shards, and that marking a shard that has all its copies leads to no
later fetch or drop. So are that a fully copied fetch outlasts its source, that lagging nodes catch up in
small changes, that drains get past away holders, and that replacements go ahead of failing targets.
- src/planner.tests runs random clusters through outages, lost replies, late reports, moves between
  racks, disks that fill with other files, removed nodes and forgotten shards. It judges the orders by
  what's on the disks, and expects each cluster to heal and drain, even around shards that can't be read.
  Some runs open and close windows too, and check `ready` and the floors after every step, with
  and without lag. Some leave nodes away during a drain, or have targets that fail every fetch. Some
  mark and unmark shards, and check that the marks of those that need no copy change no round.
- src/referee.tests judges every round of those runs in which no node lags: no shard goes ahead of a
  more endangered one, or an urgent equal, that could have started, or takes the last room of one that's
  waiting. No repair is left out, and moves keep to their rules and aren't skipped. Which source and
  target a shard gets has only fixed examples. A failing shard is the exception to that order, and has
  to go last on a node that defers it.
- The scripts in test/ run the built program, on a small cluster, on the largest check-in and with its
  memory full. The gate doesn't run those in slow/. large_rack.py takes a large rack through a window, and
  large_cluster.py times windows and check-ins with 800,000 shards, and kills the service meanwhile.

To read the code, start with src/shard.stet, then src/check_in.stet and src/planner.stet.
