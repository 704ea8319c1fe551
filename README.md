# Rack aware shard placement

This is an HTTP service for a storage team that splits its data into *shards*, and keeps several copies of
each. It tells the storage nodes which copies to fetch or drop, so that each shard's copies are on
separate racks. It never touches the data, since the nodes copy from each other.

When a node dies, the service has its copies rebuilt, starting with the most endangered shards. It also
evens out full disks. Operators can empty a node, announce planned work, or ask why a shard isn't getting
a copy.

## Trying it

Build the service, and start it with a token for one operator and for each of two nodes:

    stet build
    export OPERATOR_TOKENS=olga:[REDACTED]
    export NODE_TOKENS=a1:[REDACTED],b1:[REDACTED]
    tmp/main

In another shell, register a shard that wants two copies. You write a shard's first copy to any node
yourself, and the service arranges the rest. So have a1 report that it holds the shard, and b1 that it's
empty:

    api=http://127.0.0.1:8080
    curl -X PUT $api/shards/s1 --oauth2-bearer [REDACTED] \
      --json '{"size_bytes": 100, "copies": 2}'
    curl $api/nodes/a1/check-in --oauth2-bearer [REDACTED] \
      --json '{"sequence": 1, "rack": "a", "free_bytes": 900, "held": ["s1"]}'
    curl $api/nodes/b1/check-in --oauth2-bearer [REDACTED] \
      --json '{"sequence": 1, "rack": "b", "free_bytes": 1000, "held": []}'
    sleep 2
    curl $api/nodes/b1/check-in --oauth2-bearer [REDACTED] \
      --json '{"sequence": 2, "rack": "b", "free_bytes": 1000, "held": []}'

The service plans once a second, so the last reply tells b1 to fetch the shard from a1:

    {"fetch":[{"shard":"s1","source":"a1","size_bytes":100,"remaining_bytes":100}],"cancel":[],"drop":[],"unknown":[]}

Have b1 report that it has done so, and then look at the shard:

    curl $api/nodes/b1/check-in --oauth2-bearer [REDACTED] \
      --json '{"sequence": 3, "rack": "b", "free_bytes": 900, "held": ["s1"]}'
    curl $api/shards/s1 --oauth2-bearer [REDACTED]

It now has a copy on each rack:

    {"name":"s1","size_bytes":100,"copies":2,"urgent":false,"placement":[{"node":"a1","rack":"a","status":"kept"},{"node":"b1","rack":"b","status":"kept"}]}

The service keeps what it knows in the folder `data`. To run the example again, stop it and delete that.

## What a node does

About every 10 seconds, a node sends `POST /nodes/NAME/check-in` with its own token:

    {"sequence": 7, "rack": "b", "free_bytes": 970, "held": ["s2"],
     "copying": [{"shard": "s1", "copied_bytes": 30}]}

The reply has all of the node's outstanding orders, so a lost reply does no harm:

    {"fetch": [{"shard": "s1", "source": "a1", "size_bytes": 100, "remaining_bytes": 70}],
     "cancel": [], "drop": ["s2"], "unknown": []}

- `fetch` tells it to start or continue a copy from the node named `source`.
- `cancel` tells it to discard an unfinished copy, and never a complete one.
- `drop` tells it to delete a complete copy.
- `unknown` lists the shards that it holds and that aren't registered. It should keep those, and it's never
  told to drop them.

The service's guarantees rest on nodes keeping to these rules:
- Raise `sequence` with every attempt, and across restarts. An old one gets 409, with the number to beat.
  The highest is 2^53 - 1, and a node that uses them up must rejoin under a new name.
- Act on a reply before making the next report, and ignore the reply to any earlier one.
- List every complete, verified copy in `held`. Leave a copy out from the moment that you accept its `drop`.
- While you verify a copy, list it in `copying` with exactly its size. It then stays in `fetch` even if
  its `source` has gone, so don't expect to reach that node.
- Measure `free_bytes` after `held` and `copying`, so that their bytes are already taken out of it.

A fetch fails if it gets no further for its *allowance*, which is five minutes. While it's being verified,
it gets a second more for each whole 100,000,000 bytes.

## What an operator can do

| Route | What it does |
|-|-|
| `PUT /shards/NAME` | Register a shard, with `size_bytes`, `copies` and optionally `urgent`, or change the last two |
| `GET /shards`, `GET /shards/NAME` | See where copies are |
| `GET /shards/NAME/why` | Get a `verdict` and a `message`, with each node's room and `obstacle` |
| `DELETE /shards/NAME` | Forget a shard. Its copies stay on the disks |
| `GET /queue` | List the shards that need a copy, the most endangered first, and urgent ones first among equals |
| `GET /nodes`, `GET /nodes/NAME` | See each node's `health` (`up`, `silent`, `away` or `lost`), space, transfers and any `maintenance_until` |
| `PUT /nodes/NAME/drain`, `DELETE /nodes/NAME/drain` | Start or stop emptying a node. It can be switched off once it's `drained` |
| `GET /nodes/NAME/pending` | List the shards on their way to or off a node, such as those that hold up a drain |
| `DELETE /nodes/NAME` | Remove a lost node |
| `PUT`, `GET` or `DELETE` on `/nodes/NAME/maintenance` or `/racks/NAME/maintenance` | Open, read or end a window of planned work |

A list has `items`, and it has `next` unless it's the last page. Pass that as `?from=`, with a `limit` of
up to 1,000. `GET /healthz` needs no token.

A node is `up` for 30 seconds after a check-in, and is then `silent`. If it stays silent for the *grace
period*, it's `lost` and its copies are rebuilt. During planned work it becomes `away` instead.

A shard's *plan* is the copies that are meant to stay, which are `kept` or `fetching`. A copy outside the
plan is `spare` if it's complete, `dropping` if its node has been told to drop it, `canceled` if it's
unfinished, and `missing` if its node is lost. A transfer that fills a gap in a plan is a *repair*, and one
that evens out two disks is a *move*.

In `why`, a node's obstacle is the first that applies of `lost`, `draining`, `maintenance`, `has_copy`,
`rack_taken`, `no_room`, `too_many_shards`, `silent` and `busy`.

### Urgent shards

Mark a shard that should get its copies sooner, such as an index:

    curl -X PUT $api/shards/s1 --oauth2-bearer [REDACTED] \
      --json '{"size_bytes": 100, "copies": 2, "urgent": true}'

`"urgent": false` makes it *ordinary* again. If you leave `urgent` out, a new shard is ordinary and a
registered one keeps its mark. The mark is shown beside `copies`, and goes when the shard is forgotten.

An urgent shard that needs a copy goes ahead of ordinary ones in equal danger: in `/queue`, for
transfer slots, and when a disk can't fit all its fetches. That's so for repairs, drains and planned
work. **It doesn't go ahead of a more endangered shard.** An ordinary shard's last copy is still repaired
before an urgent shard that's on two racks, and repairs still come before an urgent shard's drain. An
urgent shard whose transfers keep failing gives way like any other.

A change of mark shows in `/queue` at once, and interrupts no transfer. Evening out ignores the mark.

### Switching nodes off

To switch nodes off without having their copies rebuilt, open a *window* for a node or a rack. It can last
up to 604,800 seconds, and another `PUT` replaces its end. Its nodes are *in maintenance* until then.

    curl -X PUT $api/racks/a/maintenance --oauth2-bearer [REDACTED] \
      --json '{"seconds": 3600}'

The reply has this form:

    {"until": "2027-01-07T10:00:00Z", "ready": false, "blocking_shards": 1, "blocking": ["s1"]}

Switch the nodes off once a `GET` says `ready`. Each shard that they hold then has its *floor* on other
nodes. That's two copies on separate racks if it wants three or more, and otherwise one. The service makes
just the copies that this takes, and works around a target that has failed three times. A new copy that
takes the place of one in maintenance is a *replacement*.

`blocking` names the first 100 shards that lack their floor, and `why` says what holds each one up. `ready`
also waits for the nodes' transfers to end. It goes by their last check-ins, and turns false again if a
node that it relies on falls silent.

A node that's off becomes `away`, and its copies aren't rebuilt, unless another node's drain is waiting
for them. If it hasn't returned a grace period after its maintenance ends, it's lost as usual.

A window opens and ends at once. But if its nodes have over 1,000 copies, the service updates those a node
at a time, in between check-ins. A node *lags* until its turn, and the window isn't `ready` while any does.
A `PUT` or `DELETE` waits up to ten seconds for that work, which then goes on, even after a crash.

## Running it for real

| Setting | Default | What it sets |
|-|-|-|
| `OPERATOR_TOKENS`, `NODE_TOKENS` | required | `name:token` pairs, separated by commas, read at startup |
| `GRACE_SECONDS` | 120 | How long a node may be silent before it's lost and its copies are rebuilt |
| `MAX_FETCHES_PER_NODE`, `MAX_SENDS_PER_NODE` | 2 | Unfinished transfers to, and from, one node (up to 1,000) |
| `MAX_TRANSFERS` | 100 | Unfinished transfers in the cluster (up to 10,000) |
| `HOST`, `PORT`, `HOSTS`, `DATA` | 127.0.0.1, 8080, none, data | Where it listens, the host names that it answers to, and its folder |

The service speaks plain HTTP, so put it behind TLS on a network that you don't trust. Back up its data
before you upgrade, since an older build may refuse what a newer one has saved.

A name has up to 128 letters, digits, `.`, `_` and `-`, and doesn't begin with `.`. A shard has up to
1 TiB and 16 copies. Fetches never take a node past 20,000 shards. Your own writes may, and it then
gets no fetches, but still sends, drops and drains. A report of over 25,000 held shards gets 400.

All of the service's data is also in memory. Keep that under half of `STET_MEMORY`, which defaults to the
machine's. From 70%, a new shard gets 507. Copies take memory too, and at about 77% check-ins and repairs
start to fail, which the log reports.

These measurements may help you to plan:
- 200,000 shards with three copies each, on 120 nodes, took under 300 MB.
- A window for 40 nodes with 800,000 shards took under 15 seconds to open, and no check-in waited for half
  a second.
- An `away` node's first check-in took about a third of a second for 20,000 shards. Other check-ins wait
  for it, so don't have a whole rack's arrive at once.
- With 400,000 shards queued on 2,000 nodes, and `MAX_TRANSFERS=10000`, new transfers started only about
  every 35 seconds.

## Known limits

**A fully copied replacement can be canceled, which can lose its shard.** A window's end cancels a
replacement that's still being verified. So does a drain or a window on the node that's verifying it.
If no complete copy comes back, the shard is lost. So let such a fetch finish first, and extend the window
with another `PUT` if need be. `GET /nodes/NAME/pending` shows it as `fetching`, with `copied_bytes` equal
to `size_bytes`.

The other limits are these:
- **A safer shard can take the room that a last copy is waiting for.** `why` then says `nowhere_to_go`
  for the last copy. Add room on a rack that it lacks.
- **A full disk can keep a move over a repair,** and it breaks ties by the order of the node's report. The
  canceled repair goes back in the queue, so free some space or add a node.
- **Unreadable shards can hold up another node's drain, and stop evening out.** Put a readable copy in place
  of each, or end its retries by lowering its `copies` to the number of racks that have it.
- **A window can be `ready` though its node has the only copy of a shard that was just registered.** After
  you register a shard, let the window's nodes check in again before you trust `ready`.
- **One bad name in `held` gets a running node lost,** since each of its reports gets 400. Have nodes
  leave out files that can't be shards, such as `.s.tmp`, and raise an alarm on a 400.
- **A shard that's registered too small is hard to correct.** Its size can't be changed, and it can't be
  forgotten while its fetches keep being retried. Lower its `copies` to the number of racks that have it,
  and wait for its fetch to stop. Then `DELETE` it, and register it again.
- **A step of the clock does harm,** so have the clock corrected gradually.
  - Setting it forward ends windows early, and can cancel a healthy fetch, which then starts over.
  - Setting it back can show a healthy node as `silent` until the clock catches up.
  - Setting it back can also show a dead node as `up` until the service has corrected its `last_seen`. While
    the service runs, that takes about two seconds, or longer if it's busy saving or can't save. Meanwhile
    that node can confirm a drop, even of a last copy.
  - If it's set back while the service is down, the correction takes about 30 seconds from the start. The
    dead node confirms no drop, but it can be picked for a transfer, and a window can be `ready` on the
    strength of its copies. So if you must step the clock, stop the service first, and don't trust `ready`
    for a minute after the start.

## What is proved, and what is only tested

NOTES.md has the rules in full. `stet prove --thorough` checks the proofs, and
`stet test --thorough --scripts` runs the tests.

### Proved

The proofs take the store's word for what it saves and finds, and none covers a node that breaks the rules
above. Those about a check-in's reply end where the reply is built. Sending it once the change is saved,
and the spelling of its JSON, are only tested.

**Racks**
- No shard's plan has two nodes that last reported the same rack.
- Every route and background task keeps each copy's record in step with its node. That covers its rack, and
  whether it's draining, in maintenance or away. A lagging node's copies are all marked the other way
  for maintenance.

Both assume that copies and nodes were in step in the data that the service started with, as they are in a
new service.

**Drops**
- Each drop in a reply, new or repeated, leaves all of the shard's wanted copies complete and in its plan.
- Those copies are on other nodes, which aren't lost or away, and which checked in during the last 30
  seconds and since the service started. The 30 seconds are by the machine's clock.
- While a shard has a copy in maintenance, the function that decides on a drop takes no rack that the
  floor needs.
- Once all the wanted copies are confirmed, that function allows the drop of a spare copy that's in
  maintenance, or whose shard has none there.

It's only tested that the function is asked about every spare copy, and holds back no more for the floor
than it has to. It's also only tested that a start forgets who has checked in, and that the service allows
for a clock that's set back.

**Check-ins**
- A check-in is refused as stale, and changes nothing, exactly if its sequence is no higher than the last.
- No route lowers or forgets a sequence, even a removed node's.
- An accepted check-in counts as word from that node alone, and makes no other node's copy complete.
- It credits the node with just the registered shards that it lists as held and not as being copied.
- It doesn't leave the node `drained` if it lists any shard as held.

The rest of when a node is `drained` is only tested.

**Starting a transfer**

A proposed transfer starts exactly if all of these hold:
- The rack, space and transfer limits allow it, and both nodes are `up`.
- The source has a complete copy. If that's marked as in maintenance, the shard blocks the source.
- The target has no copy, and isn't draining, lagging or in maintenance.
- For a move, all the shard's copies are settled, and the source isn't in maintenance.
- For a repair, the plan has a gap, or else one copy is replaced. That copy is in maintenance, in a plan
  with fewer than its floor outside. Or it's away, in a full plan that a drain is waiting for.
- If a copy is moved or replaced, none of the shard's holders lags.

The transfer is then recorded with its whole size to come, and takes one slot of each kind. A refusal
changes nothing, and no other code starts a transfer.

These proofs go by the store's running totals. A node's count of fetches is proved to match the shards'
rows. Its promised bytes, its sends and the cluster's transfers are instead checked on every change. Its
count of shards is only tested, and so is the reading of the limits from your settings.

**Fetches in a reply**
- Each fetch is in its shard's plan, and has the source that was recorded.
- They fit in the free space that the node reported, counting each shard's size less what it has copied.
- They never take the shards that the node listed past 20,000, and a node in maintenance gets none.
- The function that picks them leaves none out if they all fit.

Canceled transfers aren't counted here, and it's only tested that the reply tells the node to stop them.
It's also only tested that the function is offered every planned fetch, and which it keeps when they don't fit.

**Fetches that stall**
- The function that records a fetch's progress fails it exactly if it has copied more than the shard has,
  or has got no further for longer than its allowance. Only the time since the service started counts.
- Only a new high in its bytes starts the wait again, and setting the clock back leaves it at most one
  allowance.
- That function resumes a canceled fetch only if it reports exactly its shard's size, and was marked as
  having lost its source.

It's only tested that a check-in gives the function the right times, that a failure is counted against
both nodes, and which fetches get that mark.

**Silent nodes**
- A node is lost only once its timer has run for a whole grace period. Even then it isn't lost if it has
  just checked in, or is in maintenance.
- A pause of the service adds at most two seconds to the timer.
- A lost node's copies leave their plans, and a node that becomes away has no fetches left.

It's only tested that the timer starts again after each report and at the end of maintenance. So it isn't
proved that a node that keeps checking in is never lost. It's also only tested that a silent node is lost
in the end, and that an away node's sends end while its copies stay in their plans.

**Ready windows**
- A list of nodes is found ready exactly if no shard blocks those in maintenance, none lags, and the
  running totals show no transfer to or from any.
- Each shard that the service knows those in maintenance to hold then has its floor, on `up` nodes outside
  maintenance.

Listing a window's nodes, and building the reply, are only tested.

**Urgent shards**
- An urgent shard ranks ahead of an ordinary one in equal danger.
- Urgent or not, a shard that's short of racks ranks ahead of one that's on more racks, and of one that only
  has to leave a node.
- The function that applies a `PUT` sets the mark that it's given, or else keeps the old one. It changes no
  copy or transfer unless `copies` changes.

Counting a shard's racks is only tested. So is whether `/queue`, transfer slots and a full disk follow the
ranking.

### Checked on every change

src/audit.stet checks these as the service runs, and a change that breaks one isn't saved:
- A new drop, or one that's outstanding when its node checks in, leaves enough racks with a complete
  copy on a node that was heard from in the last 30 seconds, and since the service started. It takes
  none that the floor needs.
- A copy becomes complete only when its own node checks in, and stays in step with its node.
- A node is marked as in maintenance just while it or its rack has a window.
- No drop is ordered while one of the shard's holders lags.
- A new fetch fits in its node's free space, along with the other promises. So does a resumed one, unless
  it has nothing left to copy.
- Promised bytes and transfer counts move by just as much as the edited rows' transfers do.
- A shard keeps its size, and a node's sequence never falls.

### Only tested

Everything else is only tested, including these:
- Shards heal and drains finish, even past away holders.
- Repairs go in order, failing shards give way, and disks are evened out.
- A fully copied fetch outlasts its source.
- Windows end on time, and lagging nodes catch up in small changes.
- Planned work copies nothing while a floor is met. Spare copies and ordinary repairs come before
  replacements, unless their targets keep failing.
- Marking a shard that has all its copies leads to no fetch or drop, and with no urgent shards the mark
  changes no order.
- `why` gives the right explanation, only the right callers can use each route, and data survives crashes.

The tests are of five kinds:
- Most modules have a .tests file of their own, whose shared helpers are in src/fixtures.tests.
- The scenes in src/scenes/ run the real server on a simulated network, disk and clock. There's a file for
  each subject. steps.tests has their helpers, and site.tests has their fake nodes.
- src/planner.tests runs random clusters through outages, lost replies, full disks, unreadable shards,
  windows and drains. It judges the orders by what's on the disks, and expects each cluster to heal.
- src/referee.tests judges the order of repairs and moves in each round of those runs, unless a node lags.
  Which source and target a shard gets has only fixed examples.
- The scripts in test/ run the built program on a small cluster, on the largest check-in and with its
  memory full. Those in slow/ take large racks through windows, and have to be run by hand.

## Reading the code

| Read | For |
|-|-|
| src/shard.stet, and its parts in src/shard/ | One shard's copies, and the rules for its plan, floor, replacements, drops, fetches and place in the queue |
| src/state.stet | The stored tables and their indexes |
| src/check_in.stet | What a report changes, and what the node is told |
| src/planner.stet | The round that proposes transfers, by way of repair.stet, balance.stet and targets.stet |
| src/placement.stet | The one function that starts a transfer |
| src/silence.stet and src/maintenance.stet | The tasks that give up on silent nodes, end windows and catch up lagging nodes |

The spec functions, src/audit.stet, the referee and the random clusters' judges repeat the rules that they
check on purpose. Don't merge them with that code, or one slip would change both.
