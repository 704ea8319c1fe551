// When a node is told to drop a copy.
import random
import tasks
import server/scenarios { kill, move_clock, start, wait }
import ./steps { check_in, health, orders_for, placement, register, stop_for, with_server }

with scenarios

test "a spare copy is dropped only while the others' nodes are being heard from" {
  with_server(() => {
    _ = register("s", 100, 2)
    for node in ["a1", "b1"] { _ = check_in(node, ["s"]) }
    wait(31s)
    _ = check_in("a1", ["s"])
    expect check_in("c1", ["s"]).json_at("drop") == "[]"

    _ = check_in("b1", ["s"])
    expect check_in("c1", ["s"]).json_at("drop") == `["s"]`
    expect check_in("c1", ["s"]).json_at("drop") == `["s"]`  // as if that reply was lost
    expect check_in("c1", []).json_at("drop") == "[]"
    expect placement("s") == "a1 kept, b1 kept"
  })
}

test "when every holder checks in at once, only the extra copies are dropped" {
  with_server(() => {
    _ = register("s", 100, 3)
    holders = ["a1", "a2", "b1", "c1", "d1"]
    racks = simulate(only: [], () => tasks.map(holders, node => {
      replies = [check_in(node, ["s"]), check_in(node, ["s"])]
      if replies.any(reply => reply.int_at("drop.size") > 0) { "" } else { "{node[..1]}" }
    }))

    expect Set.of(racks.filter(rack => rack != "")).size >= 3
    expect holders.count(node => check_in(node, ["s"]).int_at("drop.size") > 0) == 2
  })
}

// ## Drops after a restart

test "after a restart a node confirms no drop until it has checked in again" {
  with_server(() => {
    _ = register("s", 100, 1)
    _ = check_in("a1", ["s"])
    if each(false, true) { expect orders_for("b1", ["s"]).drop == ["s"] }  // This reply is lost.
    stop_for(0s)
    expect orders_for("b1", ["s"]).drop == [] and health("a1") == "up"
    _ = check_in("a1", ["s"])
    expect orders_for("b1", ["s"]).drop == ["s"]
  })
}

// The replies are all lost, so every drop is asked about again.
test "no drop rests on a check-in from before the service last started" (seed: u32) {
  set_time_limit(120s)
  with_server(() => {
    var rng = random.new(seed), heard = Set<Text>()
    holders = ["a1", "b1", "c1", "d1"]
    copies = 1 + rng.below(2)
    _ = register("s", 100, copies)
    for node in holders[..copies] { _ = check_in(node, ["s"]) }
    for _ in 0..3 {
      kill()
      time = Duration.from_seconds(rng.below(3) * 50)
      wait(time)
      if rng.below(2) == 0 { move_clock(-time) }
      start([])
      heard.clear()
      for _ in 0..3 {
        node = copy holders[rng.below(holders.size)]
        if orders_for(node, ["s"]).drop == ["s"] {
          expect heard.count(other => other != node) >= copies
        }

        heard.add(node)
      }
    }
  })
}

// ## A clock that's set back

test "setting the clock back doesn't make old check-ins count as new" {
  with_server(() => {
    _ = register("s", 100, 1)
    _ = check_in("a1", ["s"])
    move_clock(-1h)
    expect check_in("b1", ["s"]).json_at("drop") == "[]"
  })
}

test "a dead node doesn't confirm a drop when the clock catches up with its last check-in" {
  with_server(() => {
    _ = register("s", 100, 1)
    _ = check_in("a1", ["s"])
    move_clock(-90s)
    wait(100s)
    expect check_in("b1", ["s"]).json_at("drop") == "[]"
  })
}

test "whenever the clock is set back, and however far, a silent node confirms no drop" {
  with_server(() => {
    _ = register("s", 100, 1)
    _ = check_in("a1", ["s"])
    before = each(0s, 20s, 35s, 60s, 100s)
    wait(before)
    move_clock(-each(5s, 20s, 45s, 80s, 110s, 1h))
    wait(max(33s - before, 2s))
    for _ in 0..25 {
      expect check_in("b1", ["s"]).json_at("drop") == "[]"
      wait(5s)
    }
  })
}

test "a dead node doesn't confirm a drop after a restart with the clock set back" {
  with_server(() => {
    _ = register("s", 100, 1)
    _ = check_in("a1", ["s"])
    kill()
    wait(100s)
    move_clock(-90s)
    start([])
    for _ in 0..14 {
      expect orders_for("b1", ["s"]).drop == []
      wait(10s)
    }

    expect placement("s") == "a1 missing, b1 kept"
  })
}
