# Notes

## Open questions
- **May a copy move to another node of its own rack?** SPEC.md says that no planned placement puts
  two copies on one rack, and that a copy is dropped only once enough others are complete. With
  three racks and three copies, a node can then be emptied only by handing its copies to its
  neighbors, so two nodes of a rack hold a shard for a short while. We take "planned placement" to
  mean the copies that are meant to stay. The outgoing copy leaves the plan before its replacement
  enters it, and the two never count as two. Where another rack will do, it's preferred.
- **How many copies are "enough"?** We take it to be all that the shard is meant to have, each on a
  rack of its own. So a node can't be emptied while one of its shards is short of racks.

## Rules that always hold
1. A node is told to drop a copy only when the shard has all its copies without that one: complete,
   on separate racks, and on nodes that were heard from in the last 30 seconds.
2. The plan for a shard never has two copies on one rack.
3. A node is never told to fetch more than it has room for. Every byte that's still to come in an
   unfinished transfer counts as taken.
4. No transfer starts that would take a node, or the cluster, over its transfer limit.
5. The shards with the fewest copies are repaired first. Emptying a node comes after repairs, and
   evening out disks comes last.
6. A node that falls silent gets its whole grace period before its copies are rebuilt, even if the
   service itself was down.
