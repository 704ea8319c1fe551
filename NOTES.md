# Notes

README.md explains the terms in use here, and has the known limits that some rules name.

## Rules that always hold
1. A node is told to drop a copy only when the shard has all its wanted copies without that one. They
   must be complete, on separate racks, and on nodes that were heard from in the last 30 seconds and
   since the service last started. While the shard has a copy in maintenance, no drop takes one that its
   floor needs. *Known limit:* if the clock is set back, a dead node can briefly pass for one that was heard from.
2. The plan for a shard never has two copies on one rack.
3. A node is never told to fetch more than it has room for. Every byte that's still to come in an
   unfinished transfer counts as taken.
4. No transfer starts that would take a node, or the cluster, over its transfer limit.
5. The shards with the fewest copies are repaired first. Emptying a node comes after repairs, and
   evening out disks comes last. A disk that can't fit all its fetches keeps them in that order too.
   The urgent mark decides only between shards in equal danger. Only failing shards give way, as below.
   *Known limits:* a safer shard can take the room that a last copy is waiting for, and a full disk can
   keep a move over a repair.
6. A node that falls silent gets its whole grace period before its copies are rebuilt, even if the
   service itself was down. Every window ends, so a node that doesn't come back does have them rebuilt.
7. A copy counts as complete only on its own node's word, and an old report is never taken for news.
   So a copy that's being verified, or is listed as both held and being copied, confirms no drop.
8. Shards that can't be read, however many, never keep a node's readable shards from being repaired
   or drained, so long as there's room besides what's saved for them. *Known limit:* they can hold up
   another node's drain.
9. No fetch that gets no further outlasts its allowance while the service runs and its node reports.
10. A node is never told to discard a fully copied shard just because its source has gone. *Known limit:*
    the other reasons to cancel a fetch still apply, such as a window's end, even to the last copy.
11. Switching off every node of every `ready` window at once leaves each registered shard that they
    hold with its floor. *Known limits:* a shard that was registered since the node's last check-in is
    left out, and after the clock is set back a dead node's copy can count toward a floor.
12. Planned work alone never has a shard copied while its floor is met.
13. Marking or unmarking a shard that has all its copies has nothing fetched or dropped.

## Other rules

### Shards and their copies
- A shard's contents never change, and its name isn't used again for other contents.
- A shard can't be forgotten while a transfer of it is unfinished.
- `"urgent": null` gets 400, like anything else that isn't true or false.
- A copy may be handed to a neighbor in its rack, so long as the two never count as two. The outgoing
  copy leaves the plan before its replacement enters it. A drain prefers another rack, if one can take
  the copy at that moment.
- A drop that a node hasn't accepted is withdrawn if the copy has become needed.

### Nodes
- A `silent` node is neither a source nor a target. Its copies still count toward their shards' place
  in the queue until it's lost or away.
- After a start, a node's last check-in still makes it `up`, though it confirms no drop (rule 1).
- A node isn't lost while it sends new reports that the service can't save. A report that's refused
  as stale or malformed doesn't keep it from being lost.
- A lost node rejoins by checking in, and its copies count again. A node may also change racks.
- A removed node can rejoin too, and isn't draining any more. Its `sequence` still has to go up.
- By rule 1, a node can't be emptied while one of its shards is short of racks. Nor is it `drained`
  while its last report lists any shard as held, even an unregistered one, and even if it has since been lost.

### The order of repairs
- A shard's *danger* is the number of racks that have a copy or are getting one. So every last copy
  gets one transfer before any gets two. Shards that need a copy only for a drain or for planned work
  are all in equal danger, however many copies each has.
- Ties go to urgent shards, then to fewer complete copies, and then by name. A shard that's no safer
  after a transfer starts gets its next one after the others that have its danger and its mark.
  *Known limit:* a full disk breaks its last ties by the order of the node's report.
- A running transfer isn't interrupted for a more endangered shard. But while a shard waits for a busy
  target, a source is held back for it. So is room for one copy, while it waits for any slot. They're
  held back from less endangered shards, and if it's urgent, from ordinary ones in equal danger.
  *Known limit:* that room can still be taken (rule 5).
- A shard that has nowhere to go holds up no others.
- A repair prefers the source and the target with the fewest failures for its shard, and then the disk
  that will be least full. Fullness is a node's planned bytes, over its free space plus what its registered shards take.
- When a disk can't fit all its fetches, a move's urgent mark counts only if the shard has come to need
  that copy, as when its source starts draining or another holder is lost.

### Fetches that are canceled or fail
- A fetch is canceled if its node starts draining or runs out of room, or if a complete copy turns up to
  take its place. It's also canceled if its node changes racks, or would end up with over 20,000 shards.
  Lowering a transfer limit cancels none.
- A fetch whose source is lost, away or removed, or loses the shard, is canceled unless it reports exactly
  its shard's size. If it only reports that later, it goes from `canceled` back to `fetching`, unless
  another copy has taken its place in the plan. That may be the copy that it was moving, if that's `away`.
- A canceled transfer keeps its space and its slots until its node reports that it has stopped, or is
  lost. But a reply's fetches may use the space of the transfers that the same reply cancels.
- Copying that the service has no record of, such as a returning lost node's, is told to cancel, and
  isn't counted.
- A fetch fails if it gets no further for its allowance, or reports more bytes than the shard has. The
  time to verify runs from the first report of exactly the shard's size, and starting over renews
  nothing. *Known limit:* setting the clock forward uses up the allowance.
- When the service starts, every planned fetch gets its whole allowance afresh. That revives no
  canceled one. Time in which the running service is paused, or can't save reports, does count.

### Failing shards
- A shard is *failing* once it has three failed transfers since its last good one. After every third,
  it goes behind the shards that it ties with and that have its mark. So shards that can't be read take
  turns, after the rest.
- For five minutes after that third failure, and after each later one, that transfer's source *defers*
  all failing shards, urgent or not. It gives its sending slots to every other repair and drain first,
  and isn't held back for a failing shard.
- Deferred shards still get the slots that are left, and keep their place in `/queue`. Room is saved for
  them, since a last copy matters more than a safer shard's wait, but only from less endangered shards.
- For rule 8, the slots that are left go first to the deferred shards with the fewest failures,
  counted in threes. They don't get a source while another of its shards waits for a target that's
  busy with a failing shard. And while any node defers, if a shard waits like that or the cluster is
  at its limit, every node also defers the shards that have failed on it three times.

### Evening out
- Disks are evened out when they're more than ten percentage points apart, and only while no shard is
  waiting for a transfer slot. A move is from a node that's sending nothing to one that's fetching
  nothing. It starts only while under half of `MAX_TRANSFERS` is in use, and never leaves its target
  fuller than its source. *Known limit:* unreadable shards can wait for slots for good, which stops it.
- A shard isn't moved to a node where a transfer of it has failed, until an hour after its latest
  failure or until one succeeds. A restart doesn't shorten the hour, but setting the clock back to
  over an hour before the failure does. Failures saved without a time count as over an hour old.

### Windows
- A node is in maintenance while it, or the rack that it last reported, has a window. A window ends
  by the clock, even while the service is down, and setting the clock back later doesn't reopen it.
- A rack's window outlasts its nodes. With none it's `ready`, and can be ended but not extended.
- A node lags, even across a restart, unless the nodes that change together have at most 1,000 copies.
  Meanwhile it has the obstacle `maintenance`, and `blocking` may leave out its shards. Those aren't
  dropped, moved or replaced, but still get ordinary repairs.
- A node in maintenance gets no fetches, and its unfinished ones are canceled with no failure counted.
  It starts only the sends of shards that block it. It takes no part in evening out, though its shards'
  other copies may move. While it's `up` it still drops copies, and confirms drops.
- It becomes `away` where it would have become lost, and stays so until it checks in or is lost. Its
  transfers end, but for sends that are fully copied, and its copies stay in their plans.
- A node has a whole grace period from the end of its maintenance, however short that was. One that
  was only `silent` at the end stays `silent` meanwhile. A window doesn't bring a lost node back.
- A canceled transfer keeps a window from being `ready` until its target has stopped, or is lost or away.

### The floor
- A floor is met by `kept` and `spare` copies on separate racks, on `up` nodes outside maintenance, even
  draining ones. It *needs* a copy outside maintenance if the other copies don't meet it, and none of
  those that count toward it is on that copy's rack.
- A shard whose floor isn't met *blocks* each node in maintenance that has a complete copy. That
  includes a `dropping` copy, whose order may never have arrived, but not a lost node's `missing` one.
- A plan with fewer than its floor outside maintenance takes spare copies outside maintenance first,
  and then ordinary repairs. A copy in maintenance is replaced only if the plan is full, or an ordinary
  repair has nowhere to go. A busy target is waited for, as is one that's still stopping a canceled try,
  and a silent one isn't.
- If every node that could take that ordinary repair has three or more failures of the shard, a
  replacement goes first, on a node with fewer than any of them. The repair is then tried again. Such a
  retry cancels no replacement, and counts toward the plan's floor only while the plan is full.
  While some have fewer than three, the repair waits for one of those.

### Replacements
- A replaced copy stays `kept` until its replacement starts. It's the one on the target's rack, if
  there is one.
- An unfinished replacement is canceled once the plan would have its floor outside maintenance without
  it, as when a window ends or an ordinary repair starts. For rule 10, a fully copied one whose source
  has gone gives way to no copy in maintenance, nor to another node's `away` one.
- A drain doesn't wait for a window. If only a draining node's copy meets the floor, a copy in
  maintenance is replaced, and the new one counts as the drain's (rule 12).
- Nor does it wait for an `away` holder, which confirms no drop. Once the plan is full, each such copy is
  replaced as the drain's, by a spare copy if there is one. That's not done while the draining node is
  itself away, and an unfinished replacement is canceled if the holder returns or the drain is called off.
  With nowhere to put one, the shard stays in `/queue`, and `why` says `holder_away`.
- `why` shows `rack_taken` for the neighbors of a copy in maintenance, unless a replacement is due. Its
  `copies_to_place` is what the plan lacks in all, outside maintenance or for a drain, whichever is most.
