# Reviews

## 2027-01-07, at 6c9ca7c

**Tried,** all on the built program: odd and misspelled `urgent` values, strangers and the wrong tokens,
paging `/queue` with the longest names, marks across a restart, drains that meet windows, and disks
that fill during a move. Eight random clusters of eight nodes ran for three minutes each, with marks,
drains, windows, outages and kills of the service. They had no unsafe drop, overfull reply or panic,
and all healed. The largest was 800,000 shards on 120 or 200 nodes. I didn't try a clock that's set
back, or a failing disk under the service.

Below, a node's rack is its first letter. Shards have 100 bytes, nodes have room, and settings are the
defaults, unless a case says otherwise.

### Bugs, worst first

**1. On a large cluster, ended windows don't close, so a dead node's copies aren't rebuilt.**
- *Input:* 800,000 shards of 3 copies, on racks a, b and c of 40 nodes each. That's 20,000 a node, and
  about 700 MB. Each node checks in every ten seconds. Give each node of rack a its own window, all
  ending in about a minute. Stop a0 for good. Stop the service until the windows have ended, and start
  it again.
- *Right:* "A window ends by the clock, even while the service is down" (NOTES.md). So rack a is out of
  maintenance, a0 is lost 120 seconds later, and its 20,000 shards are queued.
- *Seen:* 400 seconds on, when I stopped, all 40 nodes still had the obstacle `maintenance`, a0 was
  `away`, and `/queue` was empty. a0 showed no `maintenance_until`, and `GET` and `DELETE` on its window
  got 404. Only the log told: "background task 3 failed (it took too long, so it wasn't saved)", ten
  times in a row. Each try held up check-ins for ten seconds.
- *Also at this size:* `PUT /racks/a/maintenance` should open a window. While nodes were checking in, it
  got 503 after 11 seconds. With 5 copies and names of 64 letters, it got 413 `over_memory`.
- This is eight times the rack that README.md measures, but within every limit that it gives. It was on
  four cores, and a faster machine may need more shards.

**2. A drain waits for another node's window, for up to a week.**
- *Input:* `s` (3 copies) is on a1, b1 and c1, and d1 and e1 are empty. Rack a gets a window of 604,800
  seconds, which is `ready`. a1 is switched off, and becomes `away`. Then b1 starts draining.
- *Right:* b1 becomes `drained` during the window, since "a drain doesn't wait for a window" (NOTES.md,
  and the ticket on urgent shards). Rule 1 allows it, as c1, d1 and e1 could hold three copies.
- *Seen:* d1 fetched `s`, and then nothing happened for five minutes. b1's copy stayed `spare`, `/queue`
  was empty, and `why` said `holder_away`, with no obstacle for e1. b1 was told to drop `s` only once a1
  came back. It's the same with 2 copies, on a1 and b1.

**3. A full disk keeps a move that adds no rack, and cancels a repair.**
- *Input:* `GRACE_SECONDS=5`. `m` (2 copies) is on a1 and on b1, which has 150 bytes free. a1 has none
  free, and also holds `big` (1 copy, 5,000 bytes). a2 joins with 1,000 free, and is told to fetch `m`,
  to even out. `r` (3 copies, urgent) is on c1 and d1, which are full, and a2 is told to fetch that too.
  b1 is lost. a2 then reports 10 bytes copied of each, and 100 free.
- *Right:* `fetch` has `r`, and `cancel` has `m`. By rule 5 evening out comes last, on a full disk too.
  `m` is on rack a alone with or without the move, while `r` would gain a rack.
- *Seen:* `fetch` had `m`, and `cancel` had `r`.

**4. A full disk breaks ties by the order of the node's report (minor).**
- *Input:* `p` and `q` (2 copies each) are on a1, and b1 is told to fetch both. It reports 100 bytes
  free, and 10 bytes copied of each, with `q` listed first.
- *Right:* it keeps `p`. NOTES.md says that ties go by name, and that a full disk keeps that order.
- *Seen:* `fetch` had `q`, and `cancel` had `p`. With `p` listed first, it kept `p`.

### For the owner to decide

README.md or NOTES.md names both of these, and both could hurt.
- **An urgent shard can still be last in the queue.** With 20 ordinary shards (2 copies) on a1, and an
  urgent index (3 copies) on a1 and b1, `/queue` listed the index last. That's how a lost rack leaves
  things if indexes have more copies than other shards, and the mark then does nothing. The ticket puts
  urgent shards ahead with no such exception. This is the open question in NOTES.md.
- **A window can be `ready` while its node has a registered shard's only copy.** a1 reported `s`, `s`
  was then registered, and a1's window at once said `ready`. With a1 switched off it stayed `ready`, and
  `why` said `no_source`. The gap lasts until the node's next check-in, but rule 11 has no exception.
