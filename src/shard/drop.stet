// When a node may drop its copy.
part of shard

// Returns whether to tell the node, which has just reported its copy, to drop it. An order that the
// node never got is weighed afresh, and is withdrawn if the copy has since become needed.
//
// Only the copies on `confirming` nodes count. Those were heard from lately and since the service
// started, and there are none while any holder lags (`State.confirming_holders`).
pub fn Shard.decide_drop(edit self, node: Str, confirming: [Text]) -> Bool {
  // The other copies are kept ones, so they're on separate racks, by the type's claim.
  claim result
    == ((old @replicas).get(node)?.status is some(:spare | :dropping)
      and (old @replicas).count((other, it) => it.status is :kept and confirming.has(other))
        >= @wanted
      and not (old self).floor_needs(node, confirming))

  // Whatever that rule says, a drop leaves a complete copy on another node that confirms it.
  claim if result {
    any other, it in @replicas { other != node and it.is_complete() and confirming.has(other) }
  }

  // Nor does it take a rack from a floor that's short, while any copy is in maintenance.
  claim if result and any _, it in @replicas { it.has_maintenance_mark } {
    @replicas.get(node) is some(dropped)
      and (dropped.has_maintenance_mark or any other, it in @replicas {
        stays(it, confirming.has(other))
          and (@wanted < 3 or it.rack == dropped.rack or any third, its in @replicas {
            stays(its, confirming.has(third)) and its.rack != it.rack
          })
      })
  }

  // The copy that goes is never counted toward another drop.
  claim result == (@replicas.get(node)?.status is some(:dropping))

  claim if result {
    @replicas.count((other, it) => it.status is :kept and confirming.has(other)) >= @wanted
  }

  claim is_whole(@replicas.get(node)) == is_whole((old @replicas).get(node))
  claim is_whole(@replicas.get(node)) or identical(self, old self)
  claim @is_edited_at(old self, node)
  claim if @replicas.get(node) is some(it) {
    (old @replicas).get(node) is some(was) and it == Replica { ..was, status: it.status }
  }

  var replica = @replicas.get(node) else return false
  if replica.status is not (:spare | :dropping) { return false }

  confirmed = @replicas.count((other, it) => it.status is :kept and confirming.has(other))
  can_go = confirmed >= @wanted and not @floor_needs(node, confirming)
  replica.status = if can_go { :dropping } else { :spare }
  @replicas[node] = replica
  if not can_go { replan(edit self) }
  can_go
}

spec fn stays(replica: Replica, is_confirming: Bool) -> Bool {
  replica.status is :kept | :spare and not replica.has_maintenance_mark and is_confirming
}
