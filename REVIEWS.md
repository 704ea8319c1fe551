# Reviews

## 2027-01-07, at 6c9ca7c

**Tried,** all on the built program: odd and misspelled `urgent` values, strangers and the wrong tokens,
paging `/queue` with the longest names, marks across a restart, drains that meet windows, and disks
that fill during a move. Eight random clusters of eight nodes ran for three minutes each, with marks,
drains, windows, outages and kills of the service. They had no unsafe drop, overfull reply or panic,
and all healed. The largest was 800,000 shards on 120 or 200 nodes. I didn't try a clock that's set
back, or a failing disk under the service.

Below, a node's rack is its first letter. Shards have 100 bytes, nodes have room, and settings are the
defaults, unless a case says otherwise.

### Bugs, worst first

**1. On a large cluster, ended windows don't close, so a dead node's copies aren't rebuilt.**
- *Input:* 800,000 shards of 3 copies, on racks a, b and c of 40 nodes each. That's 20,000 a node, and
  about 700 MB. Each node checks in every ten seconds. Give each node of rack a its own window, all
  ending in about a minute. Stop a0 for good. Stop the service until the windows have ended, and start
  it again.
- *Right:* "A window ends by the clock, even while the service is down" (NOTES.md). So rack a is out of
  maintenance, a0 is lost 120 seconds later, and its 20,000 shards are queued.
- *Seen:* 400 seconds on, when I stopped, all 40 nodes still had the obstacle `maintenance`, a0 was
  `away`, and `/queue` was empty. a0 showed no `maintenance_until`, and `GET` and `DELETE` on its window
  got 404. Only the log told: "background task 3 failed (it took too long, so it wasn't saved)", ten
  times in a row. Each try held up check-ins for ten seconds.
- *Also at this size:* `PUT /racks/a/maintenance` should open a window. While nodes were checking in, it
  got 503 after 11 seconds. With 5 copies and names of 64 letters, it got 413 `over_memory`.
- This is eight times the rack that README.md measures, but within every limit that it gives. It was on
  four cores, and a faster machine may need more shards.

**2. A drain waits for another node's window, for up to a week.**
- *Input:* `s` (3 copies) is on a1, b1 and c1, and d1 and e1 are empty. Rack a gets a window of 604,800
  seconds, which is `ready`. a1 is switched off, and becomes `away`. Then b1 starts draining.
- *Right:* b1 becomes `drained` during the window, since "a drain doesn't wait for a window" (NOTES.md,
  and the ticket on urgent shards). Rule 1 allows it, as c1, d1 and e1 could hold three copies.
- *Seen:* d1 fetched `s`, and then nothing happened for five minutes. b1's copy stayed `spare`, `/queue`
  was empty, and `why` said `holder_away`, with no obstacle for e1. b1 was told to drop `s` only once a1
  came back. It's the same with 2 copies, on a1 and b1.

**3. A full disk keeps a move that adds no rack, and cancels a repair.**
- *Input:* `GRACE_SECONDS=5`. `m` (2 copies) is on a1 and on b1, which has 150 bytes free. a1 has none
  free, and also holds `big` (1 copy, 5,000 bytes). a2 joins with 1,000 free, and is told to fetch `m`,
  to even out. `r` (3 copies, urgent) is on c1 and d1, which are full, and a2 is told to fetch that too.
  b1 is lost. a2 then reports 10 bytes copied of each, and 100 free.
- *Right:* `fetch` has `r`, and `cancel` has `m`. By rule 5 evening out comes last, on a full disk too.
  `m` is on rack a alone with or without the move, while `r` would gain a rack.
- *Seen:* `fetch` had `m`, and `cancel` had `r`.

**4. A full disk breaks ties by the order of the node's report (minor).**
- *Input:* `p` and `q` (2 copies each) are on a1, and b1 is told to fetch both. It reports 100 bytes
  free, and 10 bytes copied of each, with `q` listed first.
- *Right:* it keeps `p`. NOTES.md says that ties go by name, and that a full disk keeps that order.
- *Seen:* `fetch` had `q`, and `cancel` had `p`. With `p` listed first, it kept `p`.

### For the owner to decide

README.md or NOTES.md names both of these, and both could hurt.
- **An urgent shard can still be last in the queue.** With 20 ordinary shards (2 copies) on a1, and an
  urgent index (3 copies) on a1 and b1, `/queue` listed the index last. That's how a lost rack leaves
  things if indexes have more copies than other shards, and the mark then does nothing. The ticket puts
  urgent shards ahead with no such exception. This is the open question in NOTES.md.
- **A window can be `ready` while its node has a registered shard's only copy.** a1 reported `s`, `s`
  was then registered, and a1's window at once said `ready`. With a1 switched off it stayed `ready`, and
  `why` said `no_source`. The gap lasts until the node's next check-in, but rule 11 has no exception.

## 2027-01-07, at 93c0579

The code is as it was for the review above, so its bugs are still open. This one looked elsewhere.

**Tried,** on the built program: sources that die late in a transfer, scarce room, unreadable shards
for up to 50 minutes, odd names and JSON, paging each list, and racing calls. Also a disk that refused
writes for three minutes, data that's cut short, linked or opened twice, and an upgrade from adf3385
in mid-transfer. 24 random clusters with small disks, and changes of rack and of `copies`, had no
unsafe drop or panic, and all came to rest. Steps of the clock were tried in scenes on the real `main`.

The largest was 2,000 nodes with 400,000 shards queued, and `MAX_TRANSFERS=10000`. Check-ins stayed
fast, but new transfers started only about every 35 seconds, though the planner is to run each second.

The cases follow the conventions above. A *full* node has no bytes free.

### Bugs, worst first

**1. A node is told to discard a shard's last copy while it verifies it, so the shard is lost.**
- *Input:* `s` (2 copies, 1 TiB) is on a1, and b1 is told to fetch it. b1 copies every byte, and lists
  it in `copying` with exactly its size, as README.md says to while verifying. Then a1 stops for good.
- *Right:* b1 is left to finish. It needs nothing more from a1, it has about three hours of allowance
  left, and its bytes are the only ones there are. NOTES.md cancels a fetch whose source is lost, with
  no exception, but no owner would want that here.
- *Seen:* once a1 was lost, two minutes later, b1's reply had `s` in `cancel`. It obeyed, and `why` said
  `no_source`. If a1 reports that it no longer holds `s`, the cancel comes at b1's next check-in.

**2. Unreadable shards on one node keep another node from ever draining.**
- *Input:* `f1`, `f2` and `f3` (2 copies each) are on a1, and their fetches never get past 0 bytes. `x`
  (3 copies, 1,000 bytes) is on b1 and c1, and `y` (1 copy, 10 bytes) is on b1. a1, b1 and c1 are full,
  and d1 has 1,250 bytes free. Once d1 is fetching, b1 starts draining, and a2 joins with 50 free.
- *Right:* a2 fetches `y`. By rule 8 unreadable shards never keep readable ones from being drained, if
  there's room besides what's saved for them. Only `y` fits on a2, and a2 and b1 are both idle.
- *Seen:* after 50 minutes, when I stopped, b1 had sent nothing. `why` for `y` said `queued` each time,
  with no obstacle for a2. Without `x`, `y` was fetched in ten seconds. With 2,000 free on d1, it was
  fetched after 16 minutes, once `f1` and `f2` were failing.

**3. A safer shard takes the room that a last copy is waiting for.** In both cases a1 is full, and its
two sending slots are busy with other shards for a while. `safe` (3 copies) is on two other full nodes.
- *Input, by bytes:* `m` (100 bytes) and `n` (140 bytes) want 2 copies each, and are only on a1. `safe`
  is on a2 and d2. b1 holds a shard of 1,000 bytes and has 150 free, and c1 is empty with 120 free.
- *Input, by count:* `last` (2 copies) is only on a1, and `safe` is on a2 and c1. b1, the only node with
  free bytes, has plenty, and holds 19,999 shards.
- *Right:* `safe` waits, and the last copies are repaired (rule 5). NOTES.md says that room for one copy
  is held back from less endangered shards while a shard waits for any slot.
- *Seen:* `safe` got its third copy at once. `n`, and `last`, stayed on one disk with `nowhere_to_go`.
  Without `safe`, both `m` and `n` were repaired. When b1's limit was 150 bytes and not its count of
  shards, `last` got the room.

**4. A step of the clock is held against healthy nodes (minor).**
- *Input:* b1 has just begun to verify a shard of 100,000,000,000 bytes, on a service that has run for
  half an hour. The clock is set forward an hour.
- *Right:* the fetch goes on, since it has used ten seconds of an allowance of 1,300.
- *Seen:* b1's next reply had it in `cancel`.
- *Also:* with the clock set back 55 seconds, a1 was `silent` for about a minute, though it checked in
  every ten seconds, and its shard's repair didn't start until then. It should have stayed `up`.

### For the owner to decide

Each of these follows from a line of NOTES.md, and each could hurt.
- **A dead node can confirm the drop of a last copy.** a1 reported `s` (1 copy) and died. 100 seconds
  later the service restarted, with the clock set back 90. b1 reported `s`, and was told to drop it.
- **One stray name gets a running node lost.** a1 listed `.s.tmp` in `held`, beside the only copy of
  `s`. Every report got 400, and a1 was `lost` after two minutes. Its window then said `ready`.
- **Three unreadable shards stop evening out in the whole cluster.** With three on a1, one is always
  waiting for a slot. In 33 minutes nothing moved from a full c1 to a nearly empty d1. With two, c1 had
  given up half its shards in two minutes.
- **A shard that's registered too small is hard to correct.** `s` (3 copies) was registered with 100
  bytes, and its fetches kept failing on reporting more. A `PUT` of the right size got 409, and so did
  all 169 tries at `DELETE` in three minutes, since it was always being fetched again. Lowering `copies`
  to 1 let it be deleted, which README.md doesn't mention.
