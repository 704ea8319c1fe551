// Marking shards as urgent.
import json
import tasks
import server/scenarios { Reply }
import ../check_in as reports { Progress }
import ./site { Site }
import ./steps {
  check_in, drain, listed, open_window, operator, orders_for, register, restart_with, stop_for,
  verdict, wait_for_planner, with_server,
}

with scenarios

// Registers a shard of 100 bytes, or changes its mark.
fn mark(shard: Str, copies: Int, urgent: Bool) -> ignorable Reply {
  body = json.object().put("size_bytes", 100).put("copies", copies).put("urgent", urgent).finish()
  operator().put("/shards/{shard}", body)
}

fn mark_of(shard: Str) -> Text { operator().get("/shards/{shard}").json_at("urgent") }

test "a shard keeps its mark until it's given another, even across a restart" {
  with_server(() => {
    created = mark("s", 2, urgent: true)
    expect created.status() == 201 and created.json_at("urgent") == "true"
    changed = register("s", 100, 3)
    expect changed.status() == 200 and changed.json_at("urgent") == "true"

    stop_for(0s)
    expect mark_of("s") == "true"
    for list in ["/shards", "/queue"] {
      expect operator().get(list).json_at("items.0.urgent") == "true"
    }

    expect mark("s", 3, urgent: false).json_at("urgent") == "false" and mark_of("s") == "false"
  })
}

test "a refused request marks nothing, and a forgotten shard's mark goes with it" {
  with_server(() => {
    expect register("t", 100, 2).json_at("urgent") == "false"
    for (body, status) in [
      (`{"size_bytes":100,"copies":2,"urgent":"yes"}`, 400),
      (`{"size_bytes":100,"copies":2,"urgent":"true"}`, 400),
      (`{"size_bytes":100,"copies":2,"urgent":1}`, 400),
      (`{"size_bytes":100,"copies":2,"urgent":null}`, 400),
      (`{"size_bytes":200,"copies":2,"urgent":true}`, 409),
    ] {
      expect operator().put("/shards/t", body).status() == status and mark_of("t") == "false"
    }

    expect mark("t", 2, urgent: true).json_at("urgent") == "true"
    expect operator().delete("/shards/t").status() == 204
    expect register("t", 100, 2).json_at("urgent") == "false"
  })
}

test "marking or unmarking a shard that has its copies has nothing fetched or dropped" {
  with_server(() => {
    _ = register("s", 100, 2)
    var site = Site(["a1 s", "b1 s", "c1"])
    for urgent in [true, false] {
      mark("s", 2, urgent)
      expect listed("/queue") == [] and verdict("s") == "placed"
      site.run_for(60)
      expect listed("/queue") == [] and verdict("s") == "placed" and site.orders == []
    }
  })
}

test "a mark and a change of copies that arrive at once are both kept" {
  with_server(() => {
    _ = register("s", 100, 2)
    _ = simulate(only: [], () => tasks.map([true, false], is_marking => {
      if is_marking { mark("s", 3, urgent: true) } else { register("s", 100, 3) }
    }))

    expect mark_of("s") == "true" and operator().get("/shards/s").int_at("copies") == 3
  })
}

// ## Going first

// The cluster has one transfer slot. Each shard is registered as ordinary, and then some are
// marked.
fn with_one_slot(shards: [Str], copies: Int, urgent: [Str], scene: fn()) {
  with_server(() => {
    restart_with("MAX_TRANSFERS=1")
    for shard in shards { _ = register(shard, 100, copies) }
    for shard in urgent { mark(shard, copies, urgent: true) }
    scene()
  })
}

// Returns the shards that b1, which joins empty, is told to fetch.
fn Site.fetches_of_new_b1(edit self) -> List<Text> {
  @switch_on("b1")
  @run_for(120)
  @orders.filter_map(order => copy order.strip_prefix("b1 fetches "))
}

test "urgent shards are queued and fetched first, and a change of mark shows at once" {
  with_one_slot(["p", "q", "r", "s"], 2, urgent: ["q", "s"], () => {
    var site = Site(["a1 p q r s"])
    expect listed("/queue") == ["q", "s", "p", "r"]
    is_unmarked = each(false, true)
    if is_unmarked { mark("q", 2, urgent: false) }
    order = if is_unmarked { "s p q r" } else { "q s p r" }
    expect listed("/queue").join(" ") == order
    expect site.fetches_of_new_b1().join(" ") == order
  })
}

test "a mark interrupts no running transfer" {
  with_one_slot(["p", "q", "r"], 2, urgent: [], () => {
    _ = check_in("a1", ["p", "q", "r"])
    _ = check_in("b1", [])
    wait_for_planner()
    _ = orders_for("b1", [], [Progress { shard: "p", copied_bytes: 30 }])
    mark("r", 2, urgent: true)
    wait_for_planner()
    orders = orders_for("b1", [], [Progress { shard: "p", copied_bytes: 60 }])
    expect orders.fetch.map(it => it.shard) == ["p"] and orders.cancel == []

    var site = Site(["a1 p q r", "b1 p"])
    site.run_until(60)
    expect site.orders == ["b1 fetches r", "b1 fetches q"]
  })
}

test "an urgent shard goes first in a drain, and in planned work" {
  with_one_slot(["p", "q"], 1, urgent: ["q"], () => {
    var site = Site(["a1 p q"])
    if each(false, true) { open_window("nodes/a1") } else { drain("a1") }

    expect listed("/queue") == ["q", "p"]
    expect site.fetches_of_new_b1() == ["q", "p"]
  })
}

test "a disk that can't fit all its fetches keeps the urgent one" {
  with_server(() => {
    _ = register("p", 100, 2)
    mark("q", 2, urgent: true)
    _ = check_in("a1", ["p", "q"])
    _ = check_in("b1", [])
    wait_for_planner()
    expect orders_for("b1", []).fetch.size == 2

    copying = ["p", "q"].map(shard => Progress { shard, copied_bytes: 10 })
    orders = orders_for("b1", [], copying, free: 100)
    expect orders.fetch.map(it => "{it.shard} {it.remaining_bytes}") == ["q 90"]
    expect orders.cancel == ["p"]
  })
}
