// These tests run the real server on a simulated network, disk and clock.
import json
import tasks
import server/scenarios { Reply, checkpoint, move_clock, power_loss, start, wait }
import ./check_in as reports { Orders, Progress }
import ./scenes/site { Site }
import ./scenes/steps {
  check_in, close_window, drain, has_no_failures, health, is_drained, is_ready, listed,
  maintenance_until, open_window, operator, orders_for, placement, plan_a_fetch, progress, register,
  report_of, restart_with, send, set_up_pair, stop_for, verdict, wait_for_planner, wait_until,
  window, with_server,
}

with scenarios

test "a missing copy is fetched to another rack" {
  with_server(() => {
    _ = register("s", 100, 2)
    _ = check_in("a1", ["s"])
    for node in ["a2", "b1"] { _ = check_in(node, []) }
    wait_for_planner()
    expect check_in("a2", []).json_at("fetch") == "[]"
    expect check_in("b1", []).json_at("fetch")
      == `[{"shard":"s","source":"a1","size_bytes":100,"remaining_bytes":100}]`

    _ = send("b1", report_of("b1", [], [Progress { shard: "s", copied_bytes: 30 }]))
    expect operator().get("/nodes/b1").int_at("promised_bytes") == 70
    expect operator().get("/shards/s").int_at("placement.1.copied_bytes") == 30

    expect check_in("b1", ["s"]).json_at("fetch") == "[]"
    expect placement("s") == "a1 kept, b1 kept"
  })
}

test "the transfer limits come from the settings" {
  with_server(() => {
    restart_with(each("MAX_FETCHES_PER_NODE=1", "MAX_SENDS_PER_NODE=1", "MAX_TRANSFERS=1"))
    for shard in ["s", "t"] { _ = register(shard, 100, 2) }
    _ = check_in("a1", ["s", "t"])
    _ = check_in("b1", [])
    wait_for_planner()
    expect check_in("b1", []).int_at("fetch.size") == 1
  })
}

test "whatever fails, space that a node was told to use isn't promised again" {
  with_server(() => {
    for shard in ["s", "t"] { _ = register(shard, 600, 2) }
    _ = check_in("a1", ["t"])
    first = simulate(() => {
      _ = check_in("b1", [])
      wait_for_planner()
      check_in("b1", [])
    })

    // The planner would sooner give the space to "s", which now has a source too.
    _ = check_in("a1", ["s", "t"])
    _ = check_in("b1", [])
    wait_for_planner()
    second = check_in("b1", [])
    expect second.int_at("fetch.size") == 1
    if first.end is :status(200) and first.int_at("fetch.size") == 1 {
      expect second.json_at("fetch") == first.json_at("fetch")
    }
  })
}

test "a node is emptied, and drops each copy only once its replacement is complete" {
  with_server(() => {
    set_up_pair()
    drain("b1")
    wait_for_planner()
    expect placement("s") == "a1 kept, b1 spare, c1 fetching"
    expect check_in("b1", ["s"]).json_at("drop") == "[]"

    _ = check_in("c1", ["s"])
    expect check_in("b1", ["s"]).json_at("drop") == `["s"]`
    expect operator().delete("/nodes/b1").text_at("error") == "node_in_use"

    _ = check_in("b1", ["unregistered"])
    expect not is_drained("b1")
    _ = check_in("b1", [])
    expect is_drained("b1") and operator().delete("/nodes/b1").text_at("error") == "node_in_use"
    wait(130s)
    expect is_drained("b1") and operator().delete("/nodes/b1").status() == 204
    expect operator().get("/nodes/b1").status() == 404
  })
}

test "draining can be called off" {
  with_server(() => {
    set_up_pair()
    drain("b1")
    wait_for_planner()
    expect operator().delete("/nodes/b1/drain").json_at("draining") == "false"
    expect placement("s") == "a1 kept, b1 kept, c1 canceled"
  })
}

test "two holders that are drained at once don't count on each other" {
  with_server(() => {
    _ = register("s", 100, 1)
    for node in ["a1", "b1"] { _ = check_in(node, ["s"]) }
    drops = simulate(only: [], () => tasks.map(["a1", "b1"], node => {
      drain(node)
      check_in(node, ["s"]).int_at("drop.size")
    }))

    expect drops.sum() <= 1
  })
}

test "a full disk is evened out" {
  with_server(() => {
    for shard in ["s", "t"] { _ = register(shard, 400, 1) }
    _ = check_in("a1", ["s", "t"])
    _ = send("b1", report_of("b1", [], free: 1800))
    wait_for_planner()
    expect placement("s") == "a1 spare, b1 fetching" and placement("t") == "a1 kept"
  })
}

test "forgetting a shard doesn't make the node that holds it look drained" {
  with_server(() => {
    _ = register("s", 100, 1)
    _ = check_in("a1", ["s"])
    drain("a1")
    expect operator().delete("/shards/s").status() == 204
    expect not is_drained("a1")
    _ = check_in("a1", [])
    expect is_drained("a1")
  })
}

// a1 has one sending slot and is draining. It holds "good", and these shards, whose fetches get
// stuck.
fn dying_disk(unreadable: [Str], stuck_at: Int) -> Site {
  restart_with("MAX_SENDS_PER_NODE=1")
  for shard in unreadable { _ = register(shard, 100, 3) }
  _ = register("good", 100, 1)
  var site = Site(["a1 {unreadable.join(" ")} good"])
  for shard in unreadable { site.set_pace(shard, :stuck_at(stuck_at)) }
  drain("a1")
  for node in ["b1", "c1", "d1"] { site.switch_on(node) }
  site
}

test "after three failures a shard gives way to its node's drain, and is then tried again" {
  with_server(() => {
    var site = dying_disk(["bad"], stuck_at: 101)
    site.run_until_fetches(5)
    expect site.fetched() == ["bad", "bad", "bad", "good", "bad"]
    expect site.held_by("a1") == ["bad"]
  })
}

test "two shards that stall don't keep their node's slot between them" {
  with_server(() => {
    var site = dying_disk(["bad1", "bad2"], stuck_at: 0)
    site.run_until_fetches(7)
    expect site.fetched() == ["bad1", "bad1", "bad1", "bad2", "bad2", "bad2", "good"]
  })
}

test "a failing shard is tried again at once if nothing else needs the slot" {
  with_server(() => {
    _ = register("bad", 100, 2)
    _ = check_in("a1", ["bad"])
    _ = check_in("b1", [])
    for _ in 0..4 {
      wait_for_planner()
      expect orders_for("b1", []).fetch.size == 1
      expect orders_for("b1", [], [Progress { shard: "bad", copied_bytes: 101 }]).cancel == ["bad"]
      _ = check_in("b1", [])
    }
  })
}

test "a large copy is given time to be verified, and one that's a byte short isn't" {
  set_time_limit(120s)
  with_server(() => {
    size = 1 << 40
    (remaining, allowed_seconds, too_late) = each((0, 11_290, 11_300), (1, 290, 310))
    plan_a_fetch(size)

    copying = [Progress { shard: "s", copied_bytes: size - remaining }]
    first = checkpoint().at
    for seconds in 0..=allowed_seconds by 10 {
      wait_until(first, seconds)
      expect orders_for("b1", [], copying).fetch.map(it => it.remaining_bytes) == [remaining]
      _ = check_in("a1", ["s"])
    }

    expect placement("s") == "a1 kept, b1 fetching"
      and operator().get("/nodes/a1").int_at("sends") == 1
    wait_until(first, too_late)
    expect orders_for("b1", [], copying).cancel == ["s"]
  })
}

test "a fetch doesn't fail because the service was down" {
  with_server(() => {
    plan_a_fetch(100)
    stop_for(6m)
    first = orders_for("b1", [])
    expect first.fetch.size == 1 and first.cancel == []
    why = operator().get("/shards/s/why")
    for at in 0..2 { expect why.int_at("nodes.{at}.failed_transfers") == 0 }

    expect seconds_until_canceled([]) <= 310
  })
}

// a1 and b1 check in every ten seconds, and b1's fetch of "s" gets no further than this.
fn seconds_until_canceled(copying: List<Progress>) -> Int {
  since = checkpoint().at
  for seconds in 0..1000 by 10 {
    wait_until(since, seconds)
    if orders_for("b1", [], copying, free: 1 << 40).cancel == ["s"] { return seconds }
    _ = check_in("a1", ["s"])
  }

  panic("the fetch outlasted its allowance")
}

test "after any restart a fetch has its whole allowance, and no more" {
  set_time_limit(120s)
  with_server(() => {
    size = 10_000_000_000
    (copied_bytes, allowed) = each((0, 300), (size - 1, 300), (size, 400))
    plan_a_fetch(size)
    copying = [Progress { shard: "s", copied_bytes }]
    _ = orders_for("b1", [], copying, free: size)
    wait(100s)
    stop_for(each(0s, 6m, 24h))
    move_clock(each(0s, -1h, 1h))
    expect allowed <= seconds_until_canceled(copying) <= allowed + 10

    stop_for(1m)
    expect orders_for("b1", [], copying, free: size) == Orders { cancel: ["s"] }
  })
}

// a1, which is full, checks in, and then b1 does. Returns what b1 is told to fetch.
fn moves_offered() -> List<Text> {
  _ = orders_for("a1", ["p", "q"], free: 0)
  orders_for("b1", []).fetch.map(it => it.shard)
}

test "a failed move is offered again after an hour, which a restart doesn't shorten" {
  with_server(() => {
    for shard in ["p", "q"] { _ = register(shard, 100, 1) }
    since = checkpoint().at
    for shard in ["p", "q"] {
      _ = moves_offered()
      wait_for_planner()
      expect moves_offered() == [shard]
      expect orders_for("b1", [], [Progress { shard, copied_bytes: 101 }]).cancel == [shard]
    }

    if each(false, true) { stop_for(0s) }
    for seconds in 10..=61 * 60 by 10 {
      wait_until(since, seconds)
      expect moves_offered() == [] or seconds > 60 * 60
    }

    expect moves_offered() == ["p"]
  })
}

test "a window needs a length of up to a week, and a node or a rack that's known" {
  with_server(() => {
    _ = check_in("a1", [])
    for scope in ["nodes/a1", "racks/a"] {
      for seconds in [0, 604_801] { expect open_window(scope, seconds).status() == 400 }
      expect operator().put("/{scope}/maintenance", `{}`).status() == 400
      expect window(scope).status() == 404 and close_window(scope).status() == 404
      for seconds in [1, 604_800] { expect open_window(scope, seconds).status() == 200 }
    }

    for scope in ["nodes/z9", "racks/z", "nodes/a", "racks/a1"] {
      expect open_window(scope).status() == 404
    }
  })
}

test "a node is in maintenance until the later of its own window and its rack's" {
  with_server(() => {
    _ = check_in("a1", [])
    own = open_window("nodes/a1", 600).text_at("until")
    racks = open_window("racks/a").text_at("until")
    _ = check_in("a2", [])
    expect maintenance_until("a1") == racks and maintenance_until("a2") == racks

    _ = send("a1", report_of("b1", []))
    expect maintenance_until("a1") == own
    expect close_window("racks/a").status() == 204 and maintenance_until("a2") is none
    expect close_window("racks/a").status() == 404
  })
}

test "a window outlasts a power failure, and ends for good at the time that it was last given" {
  with_server(() => {
    scope = each("nodes/a1", "racks/a")
    _ = check_in("a1", [])
    open_window(scope, each(5, 3600))
    since = checkpoint().at
    until = open_window(scope, 60).text_at("until")
    power_loss()
    start([])
    wait_until(since, 59)
    expect window(scope).text_at("until") == until

    wait_until(since, 61)
    move_clock(each(0s, -1h))
    expect window(scope).status() == 404 and maintenance_until("a1") is none
  })
}

test "removing a node ends its own window, and not its rack's" {
  with_server(() => {
    _ = check_in("a1", [])
    wait(130s)
    open_window("nodes/a1")
    racks = open_window("racks/a", 600).text_at("until")
    expect health("a1") == "lost" and operator().delete("/nodes/a1").status() == 204
    expect window("nodes/a1").status() == 404 and open_window("racks/a").status() == 404
    _ = check_in("a1", [])
    expect maintenance_until("a1") == racks
  })
}

test "a window cancels its node's fetches, and blames nobody" {
  with_server(() => {
    plan_a_fetch(100)
    copying = [Progress { shard: "s", copied_bytes: 30 }]
    _ = orders_for("b1", [], copying)
    _ = check_in("c1", [])
    opened = open_window("nodes/b1")
    expect opened.json_at("ready") == "false" and opened.int_at("blocking_shards") == 0
    expect orders_for("b1", [], copying) == Orders { cancel: ["s"] } and not is_ready("nodes/b1")
    expect orders_for("b1", []) == Orders {} and is_ready("nodes/b1")

    wait_for_planner()
    expect orders_for("c1", []).fetch.map(it => it.shard) == ["s"] and has_no_failures("s")
  })
}

test "a window counts each shard that blocks it once, and names the first 100" {
  with_server(() => {
    names = List.filled_by(101, i => "s{i.zero_pad(3)}")
    for name in names { _ = register(name, 100, 2) }
    _ = check_in("a1", names[50..])
    _ = check_in("a2", names[..70])
    opened = open_window("racks/a")
    expect opened.int_at("blocking_shards") == 101
    expect opened.json_at("blocking") == json.encode(copy names[..100])
    expect window("racks/a").body == opened.body
  })
}

// Rack a is switched off as soon as it has a window, and 130 seconds pass.
fn site_with_a1_away() -> Site {
  _ = register("s", 100, 3)
  var site = Site(["a1 s", "b1 s", "c1 s", "d1"])
  expect open_window("racks/a").body.ends_with(`"ready":true,"blocking_shards":0,"blocking":[]}`)
  site.switch_off("a1")
  site.run_until(130)
  expect health("a1") == "away" and placement("s") == "a1 kept, b1 kept, c1 kept"
  expect listed("/queue") == [] and verdict("s") == "holder_away"
  site
}

test "a rack that's switched off in its window causes no copies, even across a restart" {
  set_time_limit(120s)
  with_server(() => {
    var site = site_with_a1_away()
    until = window("racks/a").text_at("until")
    expect operator().delete("/nodes/a1").text_at("error") == "node_in_use"
    site.run_until(1000)
    stop_for(0s)
    expect window("racks/a").text_at("until") == until and health("a1") == "away"

    site.run_until(2990)
    site.switch_on("a1 s")
    site.run_until(3000)
    expect health("a1") == "up" and verdict("s") == "placed"
    site.run_until(3750)
    expect site.orders == []
  })
}

test "a node that doesn't return is lost a grace period after its window ends or is deleted" {
  set_time_limit(120s)
  with_server(() => {
    var site = site_with_a1_away()
    end = each(600, 3600)
    site.run_until(end)
    if end == 600 { close_window("racks/a") }
    site.run_until(end + 110)
    expect health("a1") == "away" and maintenance_until("a1") is none and site.orders == []
    site.run_until(end + 130)
    expect health("a1") == "lost"
    site.run_until(end + 150)
    expect site.orders == ["d1 fetches s"]
  })
}

test "an away copy isn't rebuilt, and doesn't count toward its shard's place in the queue" {
  with_server(() => {
    restart_with("MAX_TRANSFERS=1")
    for shard in ["p", "q"] { _ = register(shard, 100, 3) }
    var site = Site(["a1 q", "b1 p q", "c1 p", "d1 p q", "e1"])
    open_window("nodes/a1")
    site.switch_off("a1")
    site.run_until(130)
    site.switch_off("d1")
    site.run_until(240)
    expect health("a1") == "away" and health("d1") == "silent"
    expect window("nodes/a1").json_at("blocking") == `["q"]` and site.orders == []

    site.run_until(400)
    expect site.orders == ["e1 fetches q", "e1 fetches p"]
    expect placement("q").starts_with("a1 kept") and is_ready("nodes/a1")
  })
}

test "a copy that turns up outside maintenance replaces one that's in it" {
  with_server(() => {
    _ = register("s", 100, 3)
    var site = Site(["a1 s", "b1 s", "c1 s"])
    scopes = ["nodes/a1", "nodes/b1"]
    for scope in scopes { open_window(scope) }
    expect scopes.all(scope => window(scope).json_at("blocking") == `["s"]`)

    site.switch_on("d1 s")
    site.take_turns()
    expect scopes.all(scope => is_ready(scope)) and placement("s").ends_with("d1 kept")
    site.run_until(60)
    expect site.orders == ["b1 drops s"]
  })
}

test "a shard's only copy is replaced, and its window is ready once the new one is complete" {
  with_server(() => {
    _ = register("t", 100, 1)
    _ = check_in("a1", ["t"])
    _ = check_in("b1", [])
    opened = open_window("nodes/a1")
    expect opened.json_at("ready") == "false" and opened.json_at("blocking") == `["t"]`
    wait_for_planner()
    expect orders_for("b1", []).fetch.map(it => "{it.shard} {it.source}") == ["t a1"]
    expect orders_for("b1", [], [Progress { shard: "t", copied_bytes: 100 }]).drop == []
    expect orders_for("a1", ["t"]) == Orders {} and not is_ready("nodes/a1")

    expect orders_for("b1", ["t"]) == Orders {} and is_ready("nodes/a1")
    expect orders_for("a1", ["t"]) == Orders { drop: ["t"] }
    expect orders_for("b1", ["t"]) == Orders {}
  })
}

const two_scopes = ["racks/a", "nodes/b1"]

// "s" is on a1, b1 and c1, and blocks the windows of rack a and of b1.
fn site_with_two_windows(empty_nodes: [Str]) -> Site {
  _ = register("s", 100, 3)
  site = Site(["a1 s", "b1 s", "c1 s"][..] + empty_nodes)
  for scope in two_scopes { open_window(scope) }
  expect two_scopes.all(scope => window(scope).json_at("blocking") == `["s"]`)
  site
}

test "of two copies in maintenance, just the one with somewhere to go is replaced" {
  with_server(() => {
    var site = site_with_two_windows(["a2", "b2"])
    site.run_until(60)
    expect site.orders == ["b2 fetches s", "b1 drops s"]
    expect two_scopes.all(scope => is_ready(scope)) and placement("s").starts_with("a1 kept")
  })
}

test "a shard whose floor has nowhere to go stays in the queue, and says why" {
  with_server(() => {
    var site = site_with_two_windows(["a2"])
    site.run_until(200)
    expect site.orders == [] and not two_scopes.any(scope => is_ready(scope))
    expect listed("/queue") == ["s"] and verdict("s") == "nowhere_to_go"
    why = operator().get("/shards/s/why")
    expect List.filled_by(4, at => why.text_at("nodes.{at}.obstacle")).join(" ")
      == "maintenance maintenance maintenance has_copy"
    expect why.int_at("copies_to_place") == 1
  })
}

test "two windows that are opened at once don't count on each other's copies" {
  with_server(() => {
    set_up_pair()
    replies = simulate(only: [], () => tasks.map(["a1", "b1"], node => open_window("nodes/{node}")))
    expect replies.count(reply => reply.json_at("ready") == "true") == 1
  })
}

test "after a crash while a large rack's window opens or ends, it's in force for all or for none" {
  set_time_limit(120s)
  with_server(() => {
    // Six nodes report rack a, and have 1,002 copies between them.
    names = List.filled_by(167, i => "s{i}")
    for name in names { _ = register(name, 100, 2) }
    for node in ["a1", "a2", "b1", "b2", "c1", "d1"] { _ = send(node, report_of("a1", names)) }
    _ = check_in("e1", names)
    is_ending = each(false, true)
    if is_ending { expect open_window("racks/a").json_at("ready") == "true" }
    _ = simulate(only: [:crash, :power_loss], () => {
      if is_ending { close_window("racks/a") } else { open_window("racks/a") }
    })

    wait(3s)
    _ = check_in("e1", names)
    is_open = window("racks/a").status() == 200
    expect operator().get("/shards/s0/why").body.count("maintenance") == if is_open { 6 } else { 0 }
    expect not is_open or is_ready("racks/a")
  })
}

// Registers a shard of 100 bytes, or changes its mark.
fn mark(shard: Str, copies: Int, urgent: Bool) -> ignorable Reply {
  body = json.object().put("size_bytes", 100).put("copies", copies).put("urgent", urgent).finish()
  operator().put("/shards/{shard}", body)
}

fn mark_of(shard: Str) -> Text { operator().get("/shards/{shard}").json_at("urgent") }

test "a shard keeps its mark until it's given another, even across a restart" {
  with_server(() => {
    created = mark("s", 2, urgent: true)
    expect created.status() == 201 and created.json_at("urgent") == "true"
    changed = register("s", 100, 3)
    expect changed.status() == 200 and changed.json_at("urgent") == "true"

    stop_for(0s)
    expect mark_of("s") == "true"
    for list in ["/shards", "/queue"] {
      expect operator().get(list).json_at("items.0.urgent") == "true"
    }

    expect mark("s", 3, urgent: false).json_at("urgent") == "false" and mark_of("s") == "false"
  })
}

test "a refused request marks nothing, and a forgotten shard's mark goes with it" {
  with_server(() => {
    expect register("t", 100, 2).json_at("urgent") == "false"
    for (body, status) in [
      (`{"size_bytes":100,"copies":2,"urgent":"yes"}`, 400),
      (`{"size_bytes":100,"copies":2,"urgent":"true"}`, 400),
      (`{"size_bytes":100,"copies":2,"urgent":1}`, 400),
      (`{"size_bytes":100,"copies":2,"urgent":null}`, 400),
      (`{"size_bytes":200,"copies":2,"urgent":true}`, 409),
    ] {
      expect operator().put("/shards/t", body).status() == status and mark_of("t") == "false"
    }

    expect mark("t", 2, urgent: true).json_at("urgent") == "true"
    expect operator().delete("/shards/t").status() == 204
    expect register("t", 100, 2).json_at("urgent") == "false"
  })
}

test "marking or unmarking a shard that has its copies has nothing fetched or dropped" {
  with_server(() => {
    _ = register("s", 100, 2)
    var site = Site(["a1 s", "b1 s", "c1"])
    for urgent in [true, false] {
      mark("s", 2, urgent)
      expect listed("/queue") == [] and verdict("s") == "placed"
      site.run_for(60)
      expect listed("/queue") == [] and verdict("s") == "placed" and site.orders == []
    }
  })
}

test "a mark and a change of copies that arrive at once are both kept" {
  with_server(() => {
    _ = register("s", 100, 2)
    _ = simulate(only: [], () => tasks.map([true, false], is_marking => {
      if is_marking { mark("s", 3, urgent: true) } else { register("s", 100, 3) }
    }))

    expect mark_of("s") == "true" and operator().get("/shards/s").int_at("copies") == 3
  })
}

// The cluster has one transfer slot. Each shard is registered as ordinary, and then some are
// marked.
fn with_one_slot(shards: [Str], copies: Int, urgent: [Str], scene: fn()) {
  with_server(() => {
    restart_with("MAX_TRANSFERS=1")
    for shard in shards { _ = register(shard, 100, copies) }
    for shard in urgent { mark(shard, copies, urgent: true) }
    scene()
  })
}

// Returns the shards that b1, which joins empty, is told to fetch.
fn Site.fetches_of_new_b1(edit self) -> List<Text> {
  @switch_on("b1")
  @run_for(120)
  @orders.filter_map(order => copy order.strip_prefix("b1 fetches "))
}

test "urgent shards are queued and fetched first, and a change of mark shows at once" {
  with_one_slot(["p", "q", "r", "s"], 2, urgent: ["q", "s"], () => {
    var site = Site(["a1 p q r s"])
    expect listed("/queue") == ["q", "s", "p", "r"]
    is_unmarked = each(false, true)
    if is_unmarked { mark("q", 2, urgent: false) }
    order = if is_unmarked { "s p q r" } else { "q s p r" }
    expect listed("/queue").join(" ") == order
    expect site.fetches_of_new_b1().join(" ") == order
  })
}

test "a mark interrupts no running transfer" {
  with_one_slot(["p", "q", "r"], 2, urgent: [], () => {
    _ = check_in("a1", ["p", "q", "r"])
    _ = check_in("b1", [])
    wait_for_planner()
    _ = orders_for("b1", [], [Progress { shard: "p", copied_bytes: 30 }])
    mark("r", 2, urgent: true)
    wait_for_planner()
    orders = orders_for("b1", [], [Progress { shard: "p", copied_bytes: 60 }])
    expect orders.fetch.map(it => it.shard) == ["p"] and orders.cancel == []

    var site = Site(["a1 p q r", "b1 p"])
    site.run_until(60)
    expect site.orders == ["b1 fetches r", "b1 fetches q"]
  })
}

test "an urgent shard goes first in a drain, and in planned work" {
  with_one_slot(["p", "q"], 1, urgent: ["q"], () => {
    var site = Site(["a1 p q"])
    if each(false, true) { open_window("nodes/a1") } else { drain("a1") }

    expect listed("/queue") == ["q", "p"]
    expect site.fetches_of_new_b1() == ["q", "p"]
  })
}

test "a disk that can't fit all its fetches keeps the urgent one" {
  with_server(() => {
    _ = register("p", 100, 2)
    mark("q", 2, urgent: true)
    _ = check_in("a1", ["p", "q"])
    _ = check_in("b1", [])
    wait_for_planner()
    expect orders_for("b1", []).fetch.size == 2

    copying = ["p", "q"].map(shard => Progress { shard, copied_bytes: 10 })
    orders = orders_for("b1", [], copying, free: 100)
    expect orders.fetch.map(it => "{it.shard} {it.remaining_bytes}") == ["q 90"]
    expect orders.cancel == ["p"]
  })
}

fn Orders.only_fetches_s(self) -> Bool { @fetch.map(it => it.shard) == ["s"] and @cancel == [] }

type Departure = lost | removed | away | emptied | lost_in_a_restart

test "a copy that's being verified outlasts its source" {
  set_time_limit(120s)
  with_server(() => {
    departure = each(Departure.all)
    size = 1 << 40
    plan_a_fetch(size)
    if departure is :away { open_window("nodes/a1") }

    since = checkpoint().at
    for seconds in 0..=600 by 10 {
      wait_until(since, seconds)
      expect orders_for("b1", [], progress(size), free: size).only_fetches_s()
      match departure {
        :removed => if seconds == 200 { expect operator().delete("/nodes/a1").status() == 204 }
        :emptied => _ = check_in("a1", [])
        :lost_in_a_restart => if seconds == 60 or seconds == 300 { stop_for(0s) }
        :lost | :away => {}
      }
    }

    left = match departure {
      :lost | :lost_in_a_restart => "a1 missing, "
      :away => "a1 kept, "
      :removed | :emptied => ""
    }

    if departure is :away { expect health("a1") == "away" }
    expect placement("s") == "{left}b1 fetching"
    expect orders_for("b1", ["s"]) == Orders {} and placement("s") == "{left}b1 kept"
  })
}

// b1 had copied 60 of the 100 bytes of "s" when a1, its only holder, lost it.
fn lose_the_source() {
  plan_a_fetch(100)
  _ = orders_for("b1", [], progress(60))
  _ = check_in("a1", [])
}

test "a fetch that's first reported as fully copied after its source has gone goes on" {
  with_server(() => {
    lose_the_source()
    if each(false, true) { stop_for(0s) }
    expect orders_for("b1", [], progress(100)).only_fetches_s() and placement("s") == "b1 fetching"
    expect orders_for("b1", [], progress(10)) == Orders { cancel: ["s"] } and has_no_failures("s")
  })
}

test "a fetch whose source has gone is canceled unless it reports just its shard's size" {
  with_server(() => {
    lose_the_source()
    expect orders_for("b1", [], progress(each(99, 101))) == Orders { cancel: ["s"] }
  })
}

test "a fully copied fetch whose source has gone has only its allowance" {
  with_server(() => {
    lose_the_source()
    since = checkpoint().at
    for seconds in 0..=290 by 10 {
      wait_until(since, seconds)
      expect orders_for("b1", [], progress(100)).only_fetches_s()
    }

    wait_until(since, 301)
    for _ in 0..2 {
      expect orders_for("b1", [], progress(100)) == Orders { cancel: ["s"] }
      stop_for(0s)
    }
  })
}

// "s" is on a1, b1 and c1, and "t" is on a1, c1 and d1. Rack a has a week's window.
fn site_in_a_long_window(empty_nodes: [Str]) -> Site {
  for shard in ["s", "t"] { _ = register(shard, 100, 3) }
  site = Site(["a1 s t", "b1 s", "c1 s t", "d1 t"][..] + empty_nodes)
  open_window("racks/a", 604_800)
  site
}

fn Site.drain_b1_without_a1(edit self) {
  @switch_off("a1")
  @run_until(130)
  expect health("a1") == "away"
  drain("b1")
  @run_until(200)
}

test "a drain has an away holder's copy replaced" {
  with_server(() => {
    var site = site_in_a_long_window(["e1"])
    site.drain_b1_without_a1()
    expect site.orders == ["e1 fetches s", "d1 fetches s", "b1 drops s"]
    expect is_drained("b1") and health("a1") == "away"

    site.switch_on("a1 s t")
    site.run_until(250)
    expect site.orders[3..] == ["a1 drops s"]
  })
}

test "a drain doesn't have the copy of a holder that's up or silent replaced" {
  with_server(() => {
    var site = site_in_a_long_window(["e1"])
    is_silent = each(false, true)
    if is_silent { site.switch_off("a1") }
    site.run_until(40)
    drain("b1")
    site.run_until(110)
    expect site.orders.count(order => order.contains("fetches")) == 1
    expect is_drained("b1") == not is_silent
  })
}

test "a drain waits for somewhere to put an away holder's replacement, and says why" {
  with_server(() => {
    var site = site_in_a_long_window([])
    site.drain_b1_without_a1()
    expect site.orders == ["d1 fetches s"] and not is_drained("b1")
    expect verdict("s") == "holder_away" and listed("/queue") == ["s"]

    site.switch_on("e1")
    site.run_until(260)
    expect site.orders[1..] == ["e1 fetches s", "b1 drops s"] and is_drained("b1")
  })
}

// "s" is on a1, which has a window, and b1. c1 overruns its fetches, and a2 takes a minute over
// one.
fn site_with_a_bad_target() -> Site {
  _ = register("s", 100, 3)
  var site = Site(["a1 s", "b1 s"])
  open_window("nodes/a1")
  for node in ["c1", "a2"] { site.switch_on(node) }
  site.set_pace("c1", :stuck_at(101))
  site.set_pace("a2", :bytes_per_turn(17))
  site
}

test "a replacement goes ahead of a target that has failed three times, which is still retried" {
  with_server(() => {
    var site = site_with_a_bad_target()
    site.run_until(300)
    expect site.orders[..7].join(", ") == "c1 fetches s, c1 cancels s, ".repeat(3) + "a2 fetches s"
    later = site.orders[7..]
    expect later.all(it => it.starts_with("c1")) and later.count(it => it == "c1 fetches s") > 3
    expect is_ready("nodes/a1") and placement("s").starts_with("a1 spare, a2 kept, b1 kept")
  })
}

test "nothing is replaced if the target's second try succeeds" {
  with_server(() => {
    var site = site_with_a_bad_target()
    site.run_until_fetches(1)
    site.set_pace("c1", :at_once)
    site.run_until(300)
    expect site.orders == ["c1 fetches s", "c1 cancels s", "c1 fetches s"]
    expect is_ready("nodes/a1")
  })
}
