# Notes

## Open questions
- **Should a fully copied replacement outlast its window, if the copy that it replaces is still `away`?**
  A window's end cancels an unfinished replacement, and every reason to cancel but a source's going was
  to stand. So it's canceled. But if that was the shard's only copy, and its node never comes back, the
  shard is lost. The alternative finishes a copy that may turn out not to be needed.

## Rules that always hold
1. A node is told to drop a copy only when the shard has all its copies without that one: complete,
   on separate racks, and on nodes that were heard from in the last 30 seconds.
2. The plan for a shard never has two copies on one rack.
3. A node is never told to fetch more than it has room for. Every byte that's still to come in an
   unfinished transfer counts as taken.
4. No transfer starts that would take a node, or the cluster, over its transfer limit.
5. The shards with the fewest copies are repaired first. Emptying a node comes after repairs, and
   evening out disks comes last. A disk that can't fit all its fetches keeps them in that order too.
   The urgent mark decides only between shards in equal danger. Only failing shards give way, as below.
6. A node that falls silent gets its whole grace period before its copies are rebuilt, even if the
   service itself was down.
7. A copy counts as complete only on its own node's word, and an old report is never taken for news.
8. Shards that can't be read, however many, never keep a node's readable shards from being repaired
   or drained, so long as there's room besides what's saved for them.
9. A copy that's being verified never counts as complete, and confirms no drop.
10. No fetch that gets no further outlasts its allowance while the service runs and its node reports.
11. Switching off every node of every `ready` window at once leaves each registered shard that they
    hold with its floor.
12. While a shard has a copy in maintenance, no drop takes one that its floor needs.
13. Planned work alone never has a shard copied while its floor is met.
14. With no urgent shards, every order is what it would be if there were no such mark.
15. Marking or unmarking a shard that has all its copies has nothing fetched or dropped.
16. A node is never told to discard a fully copied shard just because its source has gone.
17. No drop rests on a check-in from before the service last started.
18. Every window ends, so a node that doesn't come back has its copies rebuilt.

## Other rules
- A copy may be handed to a neighbor in its rack, so long as the two never count as two. The outgoing
  copy leaves the plan before its replacement enters it. A drain prefers another rack, if one can take
  the copy at that moment.
- "Enough" copies is all the wanted ones, on separate racks. So a node can't be emptied while one of
  its shards is short of racks.
- A shard's contents never change, and its name isn't used again for other contents. The team writes
  its first copy to any node, and the service makes the rest.
- A node is `silent` after 30 seconds. It's then neither a source nor a target, and confirms no drop.
  Its copies still count toward their shards' place in the queue until it's lost or away.
- After a start a node confirms no drop until it checks in, but its last check-in still makes it `up`.
- If the clock is set back, a silent node's `last_seen` is moved back too. README.md gives the limits.
- A node isn't lost while it sends new reports that the service can't save. A report that's refused
  as stale or malformed doesn't keep it from being lost.
- A shard's danger is the number of racks that have a copy or are getting one. So every last copy
  gets one transfer before any gets two. Ties go to urgent shards, then to fewer complete copies, and
  then by name. A shard that's no safer after a transfer starts gets its next one after the others
  that have its danger and its mark.
- After every third failed transfer since its last good one, a shard goes behind those that it ties
  with and that have its mark. So shards that can't be read take turns, after the rest.
- A shard is *failing* once it has three failed transfers since its last good one. For five minutes
  after that third failure, and after each later one, that transfer's source *defers* all failing
  shards: it gives its sending slots to every other repair and drain first, and isn't held back for
  one. They still get the slots that are left, keep their place in `/queue`, and have room saved,
  since a last copy matters more than a safer shard's wait.
- For rule 8, the slots that are left go first to the deferred shards with the fewest failures,
  counted in threes. They don't get a source while another of its shards waits for a target that's
  busy with a failing shard. And while any node defers, if a shard waits like that or the cluster is
  at its limit, every node also defers the shards that have failed on it three times.
- A running transfer isn't interrupted for a more endangered shard. But a source is held back from
  less endangered ones while such a shard waits for a busy target. So is room for one copy, while it
  waits for any slot.
- A shard that has nowhere to go holds up no others.
- A new copy goes to the disk that will be least full. Fullness is a node's planned bytes, over its
  free space plus what its registered shards take.
- Disks are evened out when they're more than ten percentage points apart, and only while no shard is
  waiting for a transfer slot. A move is from a node that's sending nothing to one that's fetching
  nothing. It starts only while under half of `MAX_TRANSFERS` is in use, and never leaves its target
  fuller than its source.
- A shard isn't moved to a node where a transfer of it has failed, until an hour after its latest
  failure or until one succeeds. A restart doesn't shorten the hour, but setting the clock back to
  over an hour before the failure does. Failures saved without a time count as over an hour old.
- A fetch is canceled if its node starts draining or runs out of room, or if a complete copy turns up to
  take its place. It's also canceled if its node changes racks, or would end up with over 20,000 shards.
- A fetch whose source is lost, away or removed, or loses the shard, is canceled unless it reports exactly
  its shard's size. If it only reports that later, it goes from `canceled` back to `fetching`, unless
  another copy has taken its place in the plan. That may be the copy that it was moving, if that's `away`.
- A fetch fails if it gets no further for its *allowance*, or reports more bytes than the shard has.
  The next repair prefers nodes with fewer failures for that shard.
- The allowance is five minutes. While a fetch reports exactly its shard's size, it's a second more
  for each whole 100,000,000 bytes, from the first such report. Starting over doesn't renew it.
- When the service starts, every planned fetch gets its whole allowance afresh. That revives no
  canceled one. Time in which the running service is paused, or can't save reports, does count.
- A canceled transfer keeps its space and its slots until its node reports that it has stopped, or is
  lost. Copying that the service has no record of is told to cancel, and isn't counted.
- A reply's fetches may use the space of the transfers that the same reply cancels.
- A shard that's reported as both held and being copied isn't complete.
- A drop that a node hasn't accepted is withdrawn if the copy has become needed.
- A lost node rejoins by checking in, and its copies count again. A node may also change racks.
- A returning lost node's leftover copying stays uncounted, since its first reply cancels it.
- A node that uses up its sequence numbers must rejoin under a new name.
- A removed node can rejoin too, and isn't draining any more. Its `sequence` still has to go up.
- Unregistered shards are never dropped. A node isn't `drained` while its last report lists any shard
  as held, even if it has since been lost.
- A shard can't be forgotten while a transfer of it is unfinished.
- Lowering a transfer limit stops no transfer that has begun.

## Urgent shards
- `"urgent": null` gets 400, like anything else that isn't true or false.
- Shards that need a copy only for a drain or for planned work are all in equal danger, so the urgent
  ones go first however many copies each has.
- A source and room are held back for a waiting urgent shard from ordinary ones in equal danger, as
  they are from less endangered ones.
- For rule 8, a failing urgent shard is deferred like any other, though it keeps its place in `/queue`.
  Its room is saved only from less endangered shards.
- When a disk can't fit all its fetches, a move's mark counts only if the shard has come to need that
  copy, as when its source starts draining or another holder is lost.

## Planned work
- A node is *in maintenance* while it, or the rack that it last reported, has a window. A window ends
  by the clock, even while the service is down, and setting the clock back later doesn't reopen it.
- A node's copies follow it into and out of maintenance in the background, unless the nodes that change
  together have at most 1,000. Until then the node *lags*, even across a restart. It has the obstacle
  `maintenance`, and no window of its is `ready`, though `blocking` may leave out its shards. Those
  aren't dropped, moved or replaced meanwhile, but still get ordinary repairs.
- A rack's window outlasts its nodes. With none it's `ready`, and can be ended but not extended.
- A shard's *floor* is two copies if it wants three or more, and otherwise one. It's met by `kept` and
  `spare` copies on separate racks, on `up` nodes outside maintenance, even draining ones.
- A shard whose floor isn't met *blocks* each node in maintenance that has a complete copy. That
  includes a `dropping` copy, whose order may never have arrived, but not a lost node's `missing` one.
- A shard that's registered after a node's last check-in doesn't block that node until its next.
- A canceled transfer keeps a window from being `ready` until its target has stopped, or is lost or away.
- A node in maintenance gets no fetches, and its unfinished ones are canceled with no failure counted.
  It starts only the sends of shards that block it. It takes no part in evening out, though its shards'
  other copies may move. While it's `up` it still drops copies, and confirms drops.
- It becomes `away` where it would have become lost, and stays so until it checks in or is lost. Its
  transfers end, but for sends that are fully copied, and its copies stay in their plans.
- A node has a whole grace period from the end of its maintenance, however short that was. One that
  was only `silent` at the end stays `silent` meanwhile. A window doesn't bring a lost node back.
- A plan with fewer than its floor outside maintenance takes spare copies outside maintenance first,
  and then ordinary repairs. A copy in maintenance is replaced only if the plan is full, or an ordinary
  repair has nowhere to go. A busy target is waited for, as is one that's still stopping a canceled try,
  and a silent one isn't.
- If every node that could take that ordinary repair has three or more failures of the shard, a
  replacement goes first, on a node with fewer than any of them. The repair is then tried again. Such a
  retry cancels no replacement, and counts toward the plan's floor only while the plan is full.
  While some have fewer than three, the repair waits for one of those.
- `why` shows `rack_taken` for the neighbors of a copy in maintenance, unless a replacement is due. Its
  `copies_to_place` is what the plan lacks in all, outside maintenance or for a drain, whichever is most.
- A replaced copy stays `kept` until its replacement starts. It's the one on the target's rack, if
  there is one. An unfinished replacement is canceled once the plan would have its floor outside
  maintenance without it, as when a window ends or an ordinary repair starts. But for rule 16, a fully
  copied one whose source has gone gives way to no copy in maintenance, nor to another node's `away` one.
- A drain doesn't wait for a window. If only a draining node's copy meets the floor, a copy in
  maintenance is replaced, and the new one counts as the drain's (rule 13).
- Nor does it wait for an `away` holder, which confirms no drop. Once the plan is full, each such copy is
  replaced as the drain's, by a spare copy if there is one. That's not done while the draining node is
  itself away, and an unfinished replacement is canceled if the holder returns or the drain is called off.
  With nowhere to put one, the shard stays in `/queue`, and `why` says `holder_away`.
- The floor *needs* a copy outside maintenance if the other copies don't meet it, and none of those
  that count toward it is on that copy's rack.
