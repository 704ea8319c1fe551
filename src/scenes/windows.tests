// Opening, reading and ending windows, and what becomes of their nodes.
import json
import tasks
import server/scenarios { checkpoint, move_clock, power_loss, start, wait }
import ../check_in as reports { Orders, Progress }
import ./site { Site }
import ./steps {
  check_in, close_window, has_no_failures, health, is_ready, listed, maintenance_until, open_window,
  operator, orders_for, placement, plan_a_fetch, register, report_of, restart_with, send,
  set_up_pair, stop_for, verdict, wait_for_planner, wait_until, window, with_server,
}

with scenarios

test "a window needs a length of up to a week, and a node or a rack that's known" {
  with_server(() => {
    _ = check_in("a1", [])
    for scope in ["nodes/a1", "racks/a"] {
      for seconds in [0, 604_801] { expect open_window(scope, seconds).status() == 400 }
      expect operator().put("/{scope}/maintenance", `{}`).status() == 400
      expect window(scope).status() == 404 and close_window(scope).status() == 404
      for seconds in [1, 604_800] { expect open_window(scope, seconds).status() == 200 }
    }

    for scope in ["nodes/z9", "racks/z", "nodes/a", "racks/a1"] {
      expect open_window(scope).status() == 404
    }
  })
}

test "a node is in maintenance until the later of its own window and its rack's" {
  with_server(() => {
    _ = check_in("a1", [])
    own = open_window("nodes/a1", 600).text_at("until")
    racks = open_window("racks/a").text_at("until")
    _ = check_in("a2", [])
    expect maintenance_until("a1") == racks and maintenance_until("a2") == racks

    _ = send("a1", report_of("b1", []))
    expect maintenance_until("a1") == own
    expect close_window("racks/a").status() == 204 and maintenance_until("a2") is none
    expect close_window("racks/a").status() == 404
  })
}

test "a window outlasts a power failure, and ends for good at the time that it was last given" {
  with_server(() => {
    scope = each("nodes/a1", "racks/a")
    _ = check_in("a1", [])
    open_window(scope, each(5, 3600))
    since = checkpoint().at
    until = open_window(scope, 60).text_at("until")
    power_loss()
    start([])
    wait_until(since, 59)
    expect window(scope).text_at("until") == until

    wait_until(since, 61)
    move_clock(each(0s, -1h))
    expect window(scope).status() == 404 and maintenance_until("a1") is none
  })
}

test "removing a node ends its own window, and not its rack's" {
  with_server(() => {
    _ = check_in("a1", [])
    wait(130s)
    open_window("nodes/a1")
    racks = open_window("racks/a", 600).text_at("until")
    expect health("a1") == "lost" and operator().delete("/nodes/a1").status() == 204
    expect window("nodes/a1").status() == 404 and open_window("racks/a").status() == 404
    _ = check_in("a1", [])
    expect maintenance_until("a1") == racks
  })
}

test "a rack's window outlasts its nodes, and can then be ended but not extended" {
  with_server(() => {
    _ = check_in("a1", [])
    open_window("racks/a")
    _ = send("a1", report_of("b1", []))
    expect maintenance_until("a1") is none and is_ready("racks/a")
    expect open_window("racks/a").status() == 404 and close_window("racks/a").status() == 204
    expect window("racks/a").status() == 404
  })
}

test "after a crash while a large rack's window opens or ends, it's in force for all or for none" {
  set_time_limit(120s)
  with_server(() => {
    // Six nodes report rack a, and have 1,002 copies between them.
    names = List.filled_by(167, i => "s{i}")
    for name in names { _ = register(name, 100, 2) }
    for node in ["a1", "a2", "b1", "b2", "c1", "d1"] { _ = send(node, report_of("a1", names)) }
    _ = check_in("e1", names)
    is_ending = each(false, true)
    if is_ending { expect open_window("racks/a").json_at("ready") == "true" }
    _ = simulate(only: [:crash, :power_loss], () => {
      if is_ending { close_window("racks/a") } else { open_window("racks/a") }
    })

    wait(3s)
    _ = check_in("e1", names)
    is_open = window("racks/a").status() == 200
    expect operator().get("/shards/s0/why").body.count("maintenance") == if is_open { 6 } else { 0 }
    expect not is_open or is_ready("racks/a")
  })
}

// ## Being ready

test "a window cancels its node's fetches, and blames nobody" {
  with_server(() => {
    plan_a_fetch(100)
    copying = [Progress { shard: "s", copied_bytes: 30 }]
    _ = orders_for("b1", [], copying)
    _ = check_in("c1", [])
    opened = open_window("nodes/b1")
    expect opened.json_at("ready") == "false" and opened.int_at("blocking_shards") == 0
    expect orders_for("b1", [], copying) == Orders { cancel: ["s"] } and not is_ready("nodes/b1")
    expect orders_for("b1", []) == Orders {} and is_ready("nodes/b1")

    wait_for_planner()
    expect orders_for("c1", []).fetch.map(it => it.shard) == ["s"] and has_no_failures("s")
  })
}

test "a window counts each shard that blocks it once, and names the first 100" {
  with_server(() => {
    names = List.filled_by(101, i => "s{i.zero_pad(3)}")
    for name in names { _ = register(name, 100, 2) }
    _ = check_in("a1", names[50..])
    _ = check_in("a2", names[..70])
    opened = open_window("racks/a")
    expect opened.int_at("blocking_shards") == 101
    expect opened.json_at("blocking") == json.encode(copy names[..100])
    expect window("racks/a").body == opened.body
  })
}

test "two windows that are opened at once don't count on each other's copies" {
  with_server(() => {
    set_up_pair()
    replies = simulate(only: [], () => tasks.map(["a1", "b1"], node => open_window("nodes/{node}")))
    expect replies.count(reply => reply.json_at("ready") == "true") == 1
  })
}

// ## Nodes that are switched off

// Rack a is switched off as soon as it has a window, and 130 seconds pass.
fn site_with_a1_away() -> Site {
  _ = register("s", 100, 3)
  var site = Site(["a1 s", "b1 s", "c1 s", "d1"])
  expect open_window("racks/a").body.ends_with(`"ready":true,"blocking_shards":0,"blocking":[]}`)
  site.switch_off("a1")
  site.run_until(130)
  expect health("a1") == "away" and placement("s") == "a1 kept, b1 kept, c1 kept"
  expect listed("/queue") == [] and verdict("s") == "holder_away"
  site
}

test "a rack that's switched off in its window causes no copies, even across a restart" {
  set_time_limit(120s)
  with_server(() => {
    var site = site_with_a1_away()
    until = window("racks/a").text_at("until")
    expect operator().delete("/nodes/a1").text_at("error") == "node_in_use"
    site.run_until(1000)
    stop_for(0s)
    expect window("racks/a").text_at("until") == until and health("a1") == "away"

    site.run_until(2990)
    site.switch_on("a1 s")
    site.run_until(3000)
    expect health("a1") == "up" and verdict("s") == "placed"
    site.run_until(3750)
    expect site.orders == []
  })
}

test "a node that doesn't return is lost a grace period after its window ends or is deleted" {
  set_time_limit(120s)
  with_server(() => {
    var site = site_with_a1_away()
    end = each(600, 3600)
    site.run_until(end)
    if end == 600 { close_window("racks/a") }
    site.run_until(end + 110)
    expect health("a1") == "away" and maintenance_until("a1") is none and site.orders == []
    site.run_until(end + 130)
    expect health("a1") == "lost"
    site.run_until(end + 150)
    expect site.orders == ["d1 fetches s"]
  })
}

test "an away copy isn't rebuilt, and doesn't count toward its shard's place in the queue" {
  with_server(() => {
    restart_with("MAX_TRANSFERS=1")
    for shard in ["p", "q"] { _ = register(shard, 100, 3) }
    var site = Site(["a1 q", "b1 p q", "c1 p", "d1 p q", "e1"])
    open_window("nodes/a1")
    site.switch_off("a1")
    site.run_until(130)
    site.switch_off("d1")
    site.run_until(240)
    expect health("a1") == "away" and health("d1") == "silent"
    expect window("nodes/a1").json_at("blocking") == `["q"]` and site.orders == []

    site.run_until(400)
    expect site.orders == ["e1 fetches q", "e1 fetches p"]
    expect placement("q").starts_with("a1 kept") and is_ready("nodes/a1")
  })
}
