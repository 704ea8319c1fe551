// Emptying a node.
import tasks
import server/scenarios { wait }
import ./site { Site }
import ./steps {
  check_in, drain, health, is_drained, listed, open_window, operator, orders_for, placement,
  register, set_up_pair, verdict, wait_for_planner, with_server,
}

with scenarios

test "a node is emptied, and drops each copy only once its replacement is complete" {
  with_server(() => {
    set_up_pair()
    drain("b1")
    wait_for_planner()
    expect placement("s") == "a1 kept, b1 spare, c1 fetching"
    expect check_in("b1", ["s"]).json_at("drop") == "[]"

    _ = check_in("c1", ["s"])
    expect check_in("b1", ["s"]).json_at("drop") == `["s"]`
    expect operator().delete("/nodes/b1").text_at("error") == "node_in_use"

    _ = check_in("b1", ["unregistered"])
    expect not is_drained("b1")
    _ = check_in("b1", [])
    expect is_drained("b1") and operator().delete("/nodes/b1").text_at("error") == "node_in_use"
    wait(130s)
    expect is_drained("b1") and operator().delete("/nodes/b1").status() == 204
    expect operator().get("/nodes/b1").status() == 404
  })
}

test "draining can be called off" {
  with_server(() => {
    set_up_pair()
    drain("b1")
    wait_for_planner()
    expect operator().delete("/nodes/b1/drain").json_at("draining") == "false"
    expect placement("s") == "a1 kept, b1 kept, c1 canceled"
  })
}

test "two holders that are drained at once don't count on each other" {
  with_server(() => {
    _ = register("s", 100, 1)
    for node in ["a1", "b1"] { _ = check_in(node, ["s"]) }
    drops = simulate(only: [], () => tasks.map(["a1", "b1"], node => {
      drain(node)
      check_in(node, ["s"]).int_at("drop.size")
    }))

    expect drops.sum() <= 1
  })
}

test "forgetting a shard doesn't make the node that holds it look drained" {
  with_server(() => {
    _ = register("s", 100, 1)
    _ = check_in("a1", ["s"])
    drain("a1")
    expect operator().delete("/shards/s").status() == 204
    expect not is_drained("a1")
    _ = check_in("a1", [])
    expect is_drained("a1")
  })
}

test "a draining node that's removed rejoins as an ordinary one" {
  with_server(() => {
    _ = register("s", 100, 2)
    var site = Site(["a1 s"])
    _ = orders_for("b1", [], free: 0)
    drain("b1")
    site.run_until(130)
    expect health("b1") == "lost" and operator().delete("/nodes/b1").status() == 204

    site.switch_on("b1")
    site.run_for(10)
    expect operator().get("/nodes/b1").json_at("draining") == "false" and site.orders == []
    site.run_for(10)
    expect site.orders == ["b1 fetches s"]
  })
}

// ## A drain in another node's window

// "s" is on a1, b1 and c1, and "t" is on a1, c1 and d1. Rack a has a week's window.
fn site_in_a_long_window(empty_nodes: [Str]) -> Site {
  for shard in ["s", "t"] { _ = register(shard, 100, 3) }
  site = Site(["a1 s t", "b1 s", "c1 s t", "d1 t"][..] + empty_nodes)
  open_window("racks/a", 604_800)
  site
}

fn Site.drain_b1_without_a1(edit self) {
  @switch_off("a1")
  @run_until(130)
  expect health("a1") == "away"
  drain("b1")
  @run_until(200)
}

test "a drain has an away holder's copy replaced" {
  with_server(() => {
    var site = site_in_a_long_window(["e1"])
    site.drain_b1_without_a1()
    expect site.orders == ["e1 fetches s", "d1 fetches s", "b1 drops s"]
    expect is_drained("b1") and health("a1") == "away"

    site.switch_on("a1 s t")
    site.run_until(250)
    expect site.orders[3..] == ["a1 drops s"]
  })
}

test "a drain doesn't have the copy of a holder that's up or silent replaced" {
  with_server(() => {
    var site = site_in_a_long_window(["e1"])
    is_silent = each(false, true)
    if is_silent { site.switch_off("a1") }
    site.run_until(40)
    drain("b1")
    site.run_until(110)
    expect site.orders.count(order => order.contains("fetches")) == 1
    expect is_drained("b1") == not is_silent
  })
}

test "a drain waits for somewhere to put an away holder's replacement, and says why" {
  with_server(() => {
    var site = site_in_a_long_window([])
    site.drain_b1_without_a1()
    expect site.orders == ["d1 fetches s"] and not is_drained("b1")
    expect verdict("s") == "holder_away" and listed("/queue") == ["s"]

    site.switch_on("e1")
    site.run_until(260)
    expect site.orders[1..] == ["e1 fetches s", "b1 drops s"] and is_drained("b1")
  })
}

// "s" has four copies, on a1, b1, c1 and d1. The nodes in `away` get windows, and are switched off
// until they're away.
fn site_of_four_copies(away: [Str], empty: [Str]) -> Site {
  _ = register("s", 100, 4)
  var site = Site(["a1 s", "b1 s", "c1 s", "d1 s"][..] + empty)
  for node in away {
    open_window("nodes/{node}")
    site.switch_off(node)
  }

  site.run_until(130)
  expect away.all(node => health(node) == "away") and site.orders == []
  site
}

test "a drain has each away holder's copy replaced once, and only then drops its own" {
  with_server(() => {
    var site = site_of_four_copies(away: ["a1", "c1"], empty: ["a2", "c2", "e1"])
    drain("b1")
    site.run_for(120)
    expect site.orders[..3].sorted() == ["a2 fetches s", "c2 fetches s", "e1 fetches s"]
    expect site.orders[3..] == ["b1 drops s"] and is_drained("b1")
  })
}

test "an away holder isn't replaced for a drain until the draining node is back" {
  with_server(() => {
    var site = site_of_four_copies(away: ["a1", "b1"], empty: ["a2", "e1"])
    drain("b1")
    site.run_for(120)
    expect site.orders == ["e1 fetches s"]
    expect listed("/queue") == [] and verdict("s") == "holder_away"

    site.switch_on("b1 s")
    site.run_for(120)
    expect site.orders[1..] == ["a2 fetches s", "b1 drops s"] and is_drained("b1")
  })
}
