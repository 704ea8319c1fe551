// These tests run the real server on a simulated network, disk and clock.
import json
import tasks
import server/scenarios { Reply, checkpoint, move_clock, power_loss, start, wait }
import ./check_in as reports { Orders, Progress }
import ./scenes/site { Site }
import ./scenes/steps {
  check_in, close_window, drain, has_no_failures, health, is_ready, listed, maintenance_until,
  open_window, operator, orders_for, placement, plan_a_fetch, register, report_of, restart_with,
  send, set_up_pair, stop_for, verdict, wait_for_planner, wait_until, window, with_server,
}

with scenarios

test "a window needs a length of up to a week, and a node or a rack that's known" {
  with_server(() => {
    _ = check_in("a1", [])
    for scope in ["nodes/a1", "racks/a"] {
      for seconds in [0, 604_801] { expect open_window(scope, seconds).status() == 400 }
      expect operator().put("/{scope}/maintenance", `{}`).status() == 400
      expect window(scope).status() == 404 and close_window(scope).status() == 404
      for seconds in [1, 604_800] { expect open_window(scope, seconds).status() == 200 }
    }

    for scope in ["nodes/z9", "racks/z", "nodes/a", "racks/a1"] {
      expect open_window(scope).status() == 404
    }
  })
}

test "a node is in maintenance until the later of its own window and its rack's" {
  with_server(() => {
    _ = check_in("a1", [])
    own = open_window("nodes/a1", 600).text_at("until")
    racks = open_window("racks/a").text_at("until")
    _ = check_in("a2", [])
    expect maintenance_until("a1") == racks and maintenance_until("a2") == racks

    _ = send("a1", report_of("b1", []))
    expect maintenance_until("a1") == own
    expect close_window("racks/a").status() == 204 and maintenance_until("a2") is none
    expect close_window("racks/a").status() == 404
  })
}

test "a window outlasts a power failure, and ends for good at the time that it was last given" {
  with_server(() => {
    scope = each("nodes/a1", "racks/a")
    _ = check_in("a1", [])
    open_window(scope, each(5, 3600))
    since = checkpoint().at
    until = open_window(scope, 60).text_at("until")
    power_loss()
    start([])
    wait_until(since, 59)
    expect window(scope).text_at("until") == until

    wait_until(since, 61)
    move_clock(each(0s, -1h))
    expect window(scope).status() == 404 and maintenance_until("a1") is none
  })
}

test "removing a node ends its own window, and not its rack's" {
  with_server(() => {
    _ = check_in("a1", [])
    wait(130s)
    open_window("nodes/a1")
    racks = open_window("racks/a", 600).text_at("until")
    expect health("a1") == "lost" and operator().delete("/nodes/a1").status() == 204
    expect window("nodes/a1").status() == 404 and open_window("racks/a").status() == 404
    _ = check_in("a1", [])
    expect maintenance_until("a1") == racks
  })
}

test "a window cancels its node's fetches, and blames nobody" {
  with_server(() => {
    plan_a_fetch(100)
    copying = [Progress { shard: "s", copied_bytes: 30 }]
    _ = orders_for("b1", [], copying)
    _ = check_in("c1", [])
    opened = open_window("nodes/b1")
    expect opened.json_at("ready") == "false" and opened.int_at("blocking_shards") == 0
    expect orders_for("b1", [], copying) == Orders { cancel: ["s"] } and not is_ready("nodes/b1")
    expect orders_for("b1", []) == Orders {} and is_ready("nodes/b1")

    wait_for_planner()
    expect orders_for("c1", []).fetch.map(it => it.shard) == ["s"] and has_no_failures("s")
  })
}

test "a window counts each shard that blocks it once, and names the first 100" {
  with_server(() => {
    names = List.filled_by(101, i => "s{i.zero_pad(3)}")
    for name in names { _ = register(name, 100, 2) }
    _ = check_in("a1", names[50..])
    _ = check_in("a2", names[..70])
    opened = open_window("racks/a")
    expect opened.int_at("blocking_shards") == 101
    expect opened.json_at("blocking") == json.encode(copy names[..100])
    expect window("racks/a").body == opened.body
  })
}

// Rack a is switched off as soon as it has a window, and 130 seconds pass.
fn site_with_a1_away() -> Site {
  _ = register("s", 100, 3)
  var site = Site(["a1 s", "b1 s", "c1 s", "d1"])
  expect open_window("racks/a").body.ends_with(`"ready":true,"blocking_shards":0,"blocking":[]}`)
  site.switch_off("a1")
  site.run_until(130)
  expect health("a1") == "away" and placement("s") == "a1 kept, b1 kept, c1 kept"
  expect listed("/queue") == [] and verdict("s") == "holder_away"
  site
}

test "a rack that's switched off in its window causes no copies, even across a restart" {
  set_time_limit(120s)
  with_server(() => {
    var site = site_with_a1_away()
    until = window("racks/a").text_at("until")
    expect operator().delete("/nodes/a1").text_at("error") == "node_in_use"
    site.run_until(1000)
    stop_for(0s)
    expect window("racks/a").text_at("until") == until and health("a1") == "away"

    site.run_until(2990)
    site.switch_on("a1 s")
    site.run_until(3000)
    expect health("a1") == "up" and verdict("s") == "placed"
    site.run_until(3750)
    expect site.orders == []
  })
}

test "a node that doesn't return is lost a grace period after its window ends or is deleted" {
  set_time_limit(120s)
  with_server(() => {
    var site = site_with_a1_away()
    end = each(600, 3600)
    site.run_until(end)
    if end == 600 { close_window("racks/a") }
    site.run_until(end + 110)
    expect health("a1") == "away" and maintenance_until("a1") is none and site.orders == []
    site.run_until(end + 130)
    expect health("a1") == "lost"
    site.run_until(end + 150)
    expect site.orders == ["d1 fetches s"]
  })
}

test "an away copy isn't rebuilt, and doesn't count toward its shard's place in the queue" {
  with_server(() => {
    restart_with("MAX_TRANSFERS=1")
    for shard in ["p", "q"] { _ = register(shard, 100, 3) }
    var site = Site(["a1 q", "b1 p q", "c1 p", "d1 p q", "e1"])
    open_window("nodes/a1")
    site.switch_off("a1")
    site.run_until(130)
    site.switch_off("d1")
    site.run_until(240)
    expect health("a1") == "away" and health("d1") == "silent"
    expect window("nodes/a1").json_at("blocking") == `["q"]` and site.orders == []

    site.run_until(400)
    expect site.orders == ["e1 fetches q", "e1 fetches p"]
    expect placement("q").starts_with("a1 kept") and is_ready("nodes/a1")
  })
}

test "a copy that turns up outside maintenance replaces one that's in it" {
  with_server(() => {
    _ = register("s", 100, 3)
    var site = Site(["a1 s", "b1 s", "c1 s"])
    scopes = ["nodes/a1", "nodes/b1"]
    for scope in scopes { open_window(scope) }
    expect scopes.all(scope => window(scope).json_at("blocking") == `["s"]`)

    site.switch_on("d1 s")
    site.take_turns()
    expect scopes.all(scope => is_ready(scope)) and placement("s").ends_with("d1 kept")
    site.run_until(60)
    expect site.orders == ["b1 drops s"]
  })
}

test "a shard's only copy is replaced, and its window is ready once the new one is complete" {
  with_server(() => {
    _ = register("t", 100, 1)
    _ = check_in("a1", ["t"])
    _ = check_in("b1", [])
    opened = open_window("nodes/a1")
    expect opened.json_at("ready") == "false" and opened.json_at("blocking") == `["t"]`
    wait_for_planner()
    expect orders_for("b1", []).fetch.map(it => "{it.shard} {it.source}") == ["t a1"]
    expect orders_for("b1", [], [Progress { shard: "t", copied_bytes: 100 }]).drop == []
    expect orders_for("a1", ["t"]) == Orders {} and not is_ready("nodes/a1")

    expect orders_for("b1", ["t"]) == Orders {} and is_ready("nodes/a1")
    expect orders_for("a1", ["t"]) == Orders { drop: ["t"] }
    expect orders_for("b1", ["t"]) == Orders {}
  })
}

const two_scopes = ["racks/a", "nodes/b1"]

// "s" is on a1, b1 and c1, and blocks the windows of rack a and of b1.
fn site_with_two_windows(empty_nodes: [Str]) -> Site {
  _ = register("s", 100, 3)
  site = Site(["a1 s", "b1 s", "c1 s"][..] + empty_nodes)
  for scope in two_scopes { open_window(scope) }
  expect two_scopes.all(scope => window(scope).json_at("blocking") == `["s"]`)
  site
}

test "of two copies in maintenance, just the one with somewhere to go is replaced" {
  with_server(() => {
    var site = site_with_two_windows(["a2", "b2"])
    site.run_until(60)
    expect site.orders == ["b2 fetches s", "b1 drops s"]
    expect two_scopes.all(scope => is_ready(scope)) and placement("s").starts_with("a1 kept")
  })
}

test "a shard whose floor has nowhere to go stays in the queue, and says why" {
  with_server(() => {
    var site = site_with_two_windows(["a2"])
    site.run_until(200)
    expect site.orders == [] and not two_scopes.any(scope => is_ready(scope))
    expect listed("/queue") == ["s"] and verdict("s") == "nowhere_to_go"
    why = operator().get("/shards/s/why")
    expect List.filled_by(4, at => why.text_at("nodes.{at}.obstacle")).join(" ")
      == "maintenance maintenance maintenance has_copy"
    expect why.int_at("copies_to_place") == 1
  })
}

test "two windows that are opened at once don't count on each other's copies" {
  with_server(() => {
    set_up_pair()
    replies = simulate(only: [], () => tasks.map(["a1", "b1"], node => open_window("nodes/{node}")))
    expect replies.count(reply => reply.json_at("ready") == "true") == 1
  })
}

test "after a crash while a large rack's window opens or ends, it's in force for all or for none" {
  set_time_limit(120s)
  with_server(() => {
    // Six nodes report rack a, and have 1,002 copies between them.
    names = List.filled_by(167, i => "s{i}")
    for name in names { _ = register(name, 100, 2) }
    for node in ["a1", "a2", "b1", "b2", "c1", "d1"] { _ = send(node, report_of("a1", names)) }
    _ = check_in("e1", names)
    is_ending = each(false, true)
    if is_ending { expect open_window("racks/a").json_at("ready") == "true" }
    _ = simulate(only: [:crash, :power_loss], () => {
      if is_ending { close_window("racks/a") } else { open_window("racks/a") }
    })

    wait(3s)
    _ = check_in("e1", names)
    is_open = window("racks/a").status() == 200
    expect operator().get("/shards/s0/why").body.count("maintenance") == if is_open { 6 } else { 0 }
    expect not is_open or is_ready("racks/a")
  })
}

// Registers a shard of 100 bytes, or changes its mark.
fn mark(shard: Str, copies: Int, urgent: Bool) -> ignorable Reply {
  body = json.object().put("size_bytes", 100).put("copies", copies).put("urgent", urgent).finish()
  operator().put("/shards/{shard}", body)
}

fn mark_of(shard: Str) -> Text { operator().get("/shards/{shard}").json_at("urgent") }

test "a shard keeps its mark until it's given another, even across a restart" {
  with_server(() => {
    created = mark("s", 2, urgent: true)
    expect created.status() == 201 and created.json_at("urgent") == "true"
    changed = register("s", 100, 3)
    expect changed.status() == 200 and changed.json_at("urgent") == "true"

    stop_for(0s)
    expect mark_of("s") == "true"
    for list in ["/shards", "/queue"] {
      expect operator().get(list).json_at("items.0.urgent") == "true"
    }

    expect mark("s", 3, urgent: false).json_at("urgent") == "false" and mark_of("s") == "false"
  })
}

test "a refused request marks nothing, and a forgotten shard's mark goes with it" {
  with_server(() => {
    expect register("t", 100, 2).json_at("urgent") == "false"
    for (body, status) in [
      (`{"size_bytes":100,"copies":2,"urgent":"yes"}`, 400),
      (`{"size_bytes":100,"copies":2,"urgent":"true"}`, 400),
      (`{"size_bytes":100,"copies":2,"urgent":1}`, 400),
      (`{"size_bytes":100,"copies":2,"urgent":null}`, 400),
      (`{"size_bytes":200,"copies":2,"urgent":true}`, 409),
    ] {
      expect operator().put("/shards/t", body).status() == status and mark_of("t") == "false"
    }

    expect mark("t", 2, urgent: true).json_at("urgent") == "true"
    expect operator().delete("/shards/t").status() == 204
    expect register("t", 100, 2).json_at("urgent") == "false"
  })
}

test "marking or unmarking a shard that has its copies has nothing fetched or dropped" {
  with_server(() => {
    _ = register("s", 100, 2)
    var site = Site(["a1 s", "b1 s", "c1"])
    for urgent in [true, false] {
      mark("s", 2, urgent)
      expect listed("/queue") == [] and verdict("s") == "placed"
      site.run_for(60)
      expect listed("/queue") == [] and verdict("s") == "placed" and site.orders == []
    }
  })
}

test "a mark and a change of copies that arrive at once are both kept" {
  with_server(() => {
    _ = register("s", 100, 2)
    _ = simulate(only: [], () => tasks.map([true, false], is_marking => {
      if is_marking { mark("s", 3, urgent: true) } else { register("s", 100, 3) }
    }))

    expect mark_of("s") == "true" and operator().get("/shards/s").int_at("copies") == 3
  })
}

// The cluster has one transfer slot. Each shard is registered as ordinary, and then some are
// marked.
fn with_one_slot(shards: [Str], copies: Int, urgent: [Str], scene: fn()) {
  with_server(() => {
    restart_with("MAX_TRANSFERS=1")
    for shard in shards { _ = register(shard, 100, copies) }
    for shard in urgent { mark(shard, copies, urgent: true) }
    scene()
  })
}

// Returns the shards that b1, which joins empty, is told to fetch.
fn Site.fetches_of_new_b1(edit self) -> List<Text> {
  @switch_on("b1")
  @run_for(120)
  @orders.filter_map(order => copy order.strip_prefix("b1 fetches "))
}

test "urgent shards are queued and fetched first, and a change of mark shows at once" {
  with_one_slot(["p", "q", "r", "s"], 2, urgent: ["q", "s"], () => {
    var site = Site(["a1 p q r s"])
    expect listed("/queue") == ["q", "s", "p", "r"]
    is_unmarked = each(false, true)
    if is_unmarked { mark("q", 2, urgent: false) }
    order = if is_unmarked { "s p q r" } else { "q s p r" }
    expect listed("/queue").join(" ") == order
    expect site.fetches_of_new_b1().join(" ") == order
  })
}

test "a mark interrupts no running transfer" {
  with_one_slot(["p", "q", "r"], 2, urgent: [], () => {
    _ = check_in("a1", ["p", "q", "r"])
    _ = check_in("b1", [])
    wait_for_planner()
    _ = orders_for("b1", [], [Progress { shard: "p", copied_bytes: 30 }])
    mark("r", 2, urgent: true)
    wait_for_planner()
    orders = orders_for("b1", [], [Progress { shard: "p", copied_bytes: 60 }])
    expect orders.fetch.map(it => it.shard) == ["p"] and orders.cancel == []

    var site = Site(["a1 p q r", "b1 p"])
    site.run_until(60)
    expect site.orders == ["b1 fetches r", "b1 fetches q"]
  })
}

test "an urgent shard goes first in a drain, and in planned work" {
  with_one_slot(["p", "q"], 1, urgent: ["q"], () => {
    var site = Site(["a1 p q"])
    if each(false, true) { open_window("nodes/a1") } else { drain("a1") }

    expect listed("/queue") == ["q", "p"]
    expect site.fetches_of_new_b1() == ["q", "p"]
  })
}

test "a disk that can't fit all its fetches keeps the urgent one" {
  with_server(() => {
    _ = register("p", 100, 2)
    mark("q", 2, urgent: true)
    _ = check_in("a1", ["p", "q"])
    _ = check_in("b1", [])
    wait_for_planner()
    expect orders_for("b1", []).fetch.size == 2

    copying = ["p", "q"].map(shard => Progress { shard, copied_bytes: 10 })
    orders = orders_for("b1", [], copying, free: 100)
    expect orders.fetch.map(it => "{it.shard} {it.remaining_bytes}") == ["q 90"]
    expect orders.cancel == ["p"]
  })
}

// "s" is on a1, which has a window, and b1. c1 overruns its fetches, and a2 takes a minute over
// one.
fn site_with_a_bad_target() -> Site {
  _ = register("s", 100, 3)
  var site = Site(["a1 s", "b1 s"])
  open_window("nodes/a1")
  for node in ["c1", "a2"] { site.switch_on(node) }
  site.set_pace("c1", :stuck_at(101))
  site.set_pace("a2", :bytes_per_turn(17))
  site
}

test "a replacement goes ahead of a target that has failed three times, which is still retried" {
  with_server(() => {
    var site = site_with_a_bad_target()
    site.run_until(300)
    expect site.orders[..7].join(", ") == "c1 fetches s, c1 cancels s, ".repeat(3) + "a2 fetches s"
    later = site.orders[7..]
    expect later.all(it => it.starts_with("c1")) and later.count(it => it == "c1 fetches s") > 3
    expect is_ready("nodes/a1") and placement("s").starts_with("a1 spare, a2 kept, b1 kept")
  })
}

test "nothing is replaced if the target's second try succeeds" {
  with_server(() => {
    var site = site_with_a_bad_target()
    site.run_until_fetches(1)
    site.set_pace("c1", :at_once)
    site.run_until(300)
    expect site.orders == ["c1 fetches s", "c1 cancels s", "c1 fetches s"]
    expect is_ready("nodes/a1")
  })
}
