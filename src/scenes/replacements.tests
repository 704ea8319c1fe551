// Copies in maintenance that are replaced, so that their shards keep their floors.
import server/scenarios
import ../check_in as reports { Orders, Progress }
import ./site { Site }
import ./steps {
  check_in, close_window, drain, health, is_ready, listed, open_window, operator, orders_for,
  placement, register, verdict, wait_for_planner, window, with_server,
}

with scenarios

test "a copy that turns up outside maintenance replaces one that's in it" {
  with_server(() => {
    _ = register("s", 100, 3)
    var site = Site(["a1 s", "b1 s", "c1 s"])
    scopes = ["nodes/a1", "nodes/b1"]
    for scope in scopes { open_window(scope) }
    expect scopes.all(scope => window(scope).json_at("blocking") == `["s"]`)

    site.switch_on("d1 s")
    site.take_turns()
    expect scopes.all(scope => is_ready(scope)) and placement("s").ends_with("d1 kept")
    site.run_until(60)
    expect site.orders == ["b1 drops s"]
  })
}

test "a shard's only copy is replaced, and its window is ready once the new one is complete" {
  with_server(() => {
    _ = register("t", 100, 1)
    _ = check_in("a1", ["t"])
    _ = check_in("b1", [])
    opened = open_window("nodes/a1")
    expect opened.json_at("ready") == "false" and opened.json_at("blocking") == `["t"]`
    wait_for_planner()
    expect orders_for("b1", []).fetch.map(it => "{it.shard} {it.source}") == ["t a1"]
    expect orders_for("b1", [], [Progress { shard: "t", copied_bytes: 100 }]).drop == []
    expect orders_for("a1", ["t"]) == Orders {} and not is_ready("nodes/a1")

    expect orders_for("b1", ["t"]) == Orders {} and is_ready("nodes/a1")
    expect orders_for("a1", ["t"]) == Orders { drop: ["t"] }
    expect orders_for("b1", ["t"]) == Orders {}
  })
}

type Interruption = window_ends | target_drains | target_gets_a_window

// This is the first of the known limits in README.md.
test "a fully copied replacement is canceled if its window ends, or its node drains or gets one" {
  with_server(() => {
    _ = register("s", 100, 1)
    var site = Site(["a1 s", "b1"])
    site.set_pace("b1", :stuck_at(100))
    open_window("nodes/a1")
    site.run_until_fetches(1)
    site.switch_off("a1")
    site.run_for(140)
    expect health("a1") == "away" and site.orders == ["b1 fetches s"]

    match each(Interruption.all) {
      :window_ends => close_window("nodes/a1")
      :target_drains => drain("b1")
      :target_gets_a_window => open_window("nodes/b1")
    }

    site.run_for(10)
    expect site.orders[1..] == ["b1 cancels s"]
  })
}

const two_scopes = ["racks/a", "nodes/b1"]

// "s" is on a1, b1 and c1, and blocks the windows of rack a and of b1.
fn site_with_two_windows(empty_nodes: [Str]) -> Site {
  _ = register("s", 100, 3)
  site = Site(["a1 s", "b1 s", "c1 s"][..] + empty_nodes)
  for scope in two_scopes { open_window(scope) }
  expect two_scopes.all(scope => window(scope).json_at("blocking") == `["s"]`)
  site
}

test "of two copies in maintenance, just the one with somewhere to go is replaced" {
  with_server(() => {
    var site = site_with_two_windows(["a2", "b2"])
    site.run_until(60)
    expect site.orders == ["b2 fetches s", "b1 drops s"]
    expect two_scopes.all(scope => is_ready(scope)) and placement("s").starts_with("a1 kept")
  })
}

test "a shard whose floor has nowhere to go stays in the queue, and says why" {
  with_server(() => {
    var site = site_with_two_windows(["a2"])
    site.run_until(200)
    expect site.orders == [] and not two_scopes.any(scope => is_ready(scope))
    expect listed("/queue") == ["s"] and verdict("s") == "nowhere_to_go"
    why = operator().get("/shards/s/why")
    expect List.filled_by(4, at => why.text_at("nodes.{at}.obstacle")).join(" ")
      == "maintenance maintenance maintenance has_copy"
    expect why.int_at("copies_to_place") == 1
  })
}

// ## A bad target

// "s" is on a1, which has a window, and b1. c1 overruns its fetches, and a2 takes a minute over
// one.
fn site_with_a_bad_target() -> Site {
  _ = register("s", 100, 3)
  var site = Site(["a1 s", "b1 s"])
  open_window("nodes/a1")
  for node in ["c1", "a2"] { site.switch_on(node) }
  site.set_pace("c1", :stuck_at(101))
  site.set_pace("a2", :bytes_per_turn(17))
  site
}

test "a replacement goes ahead of a target that has failed three times, which is still retried" {
  with_server(() => {
    var site = site_with_a_bad_target()
    site.run_until(300)
    expect site.orders[..7].join(", ") == "c1 fetches s, c1 cancels s, ".repeat(3) + "a2 fetches s"
    later = site.orders[7..]
    expect later.all(it => it.starts_with("c1")) and later.count(it => it == "c1 fetches s") > 3
    expect is_ready("nodes/a1") and placement("s").starts_with("a1 spare, a2 kept, b1 kept")
  })
}

test "nothing is replaced if the target's second try succeeds" {
  with_server(() => {
    var site = site_with_a_bad_target()
    site.run_until_fetches(1)
    site.set_pace("c1", :at_once)
    site.run_until(300)
    expect site.orders == ["c1 fetches s", "c1 cancels s", "c1 fetches s"]
    expect is_ready("nodes/a1")
  })
}
