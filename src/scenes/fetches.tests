// A fetch, from its start until it finishes, stalls or loses its source.
import server/scenarios { checkpoint, move_clock, wait }
import ../check_in as reports { Orders, Progress }
import ./steps {
  check_in, has_no_failures, health, open_window, operator, orders_for, placement, plan_a_fetch,
  progress, register, report_of, restart_with, send, stop_for, verdict, wait_for_planner,
  wait_until, with_server,
}

with scenarios

test "a missing copy is fetched to another rack" {
  with_server(() => {
    _ = register("s", 100, 2)
    _ = check_in("a1", ["s"])
    for node in ["a2", "b1"] { _ = check_in(node, []) }
    wait_for_planner()
    expect check_in("a2", []).json_at("fetch") == "[]"
    expect check_in("b1", []).json_at("fetch")
      == `[{"shard":"s","source":"a1","size_bytes":100,"remaining_bytes":100}]`

    _ = send("b1", report_of("b1", [], [Progress { shard: "s", copied_bytes: 30 }]))
    expect operator().get("/nodes/b1").int_at("promised_bytes") == 70
    expect operator().get("/shards/s").int_at("placement.1.copied_bytes") == 30

    expect check_in("b1", ["s"]).json_at("fetch") == "[]"
    expect placement("s") == "a1 kept, b1 kept"
  })
}

test "the transfer limits come from the settings" {
  with_server(() => {
    restart_with(each("MAX_FETCHES_PER_NODE=1", "MAX_SENDS_PER_NODE=1", "MAX_TRANSFERS=1"))
    for shard in ["s", "t"] { _ = register(shard, 100, 2) }
    _ = check_in("a1", ["s", "t"])
    _ = check_in("b1", [])
    wait_for_planner()
    expect check_in("b1", []).int_at("fetch.size") == 1
  })
}

// b1 has copied 30 bytes of each of `copying`. Returns what it's told to fetch, as in "p q".
fn fetches_of_b1(held: List<Text>, copying: [Str]) -> Text {
  orders = orders_for("b1", held, copying.map(shard => Progress { shard, copied_bytes: 30 }))
  expect orders.cancel == []
  orders.fetch.map(it => it.shard).join(" ")
}

test "lowering a transfer limit stops no fetch, and starts none until the cluster is under it" {
  with_server(() => {
    for shard in ["p", "q", "r"] { _ = register(shard, 100, 2) }
    _ = check_in("a1", ["p", "q", "r"])
    _ = check_in("b1", [])
    wait_for_planner()
    expect fetches_of_b1([], copying: ["p", "q"]) == "p q"

    restart_with("MAX_TRANSFERS=1")
    wait_for_planner()
    expect fetches_of_b1([], copying: ["p", "q"]) == "p q"
    expect fetches_of_b1(["p"], copying: ["q"]) == "q"
    wait_for_planner()
    expect fetches_of_b1(["p"], copying: ["q"]) == "q" and verdict("r") == "cluster_busy"

    _ = check_in("b1", ["p", "q"])
    wait_for_planner()
    expect fetches_of_b1(["p", "q"], copying: []) == "r"
  })
}

test "whatever fails, space that a node was told to use isn't promised again" {
  with_server(() => {
    for shard in ["s", "t"] { _ = register(shard, 600, 2) }
    _ = check_in("a1", ["t"])
    first = simulate(() => {
      _ = check_in("b1", [])
      wait_for_planner()
      check_in("b1", [])
    })

    // The planner would sooner give the space to "s", which now has a source too.
    _ = check_in("a1", ["s", "t"])
    _ = check_in("b1", [])
    wait_for_planner()
    second = check_in("b1", [])
    expect second.int_at("fetch.size") == 1
    if first.end is :status(200) and first.int_at("fetch.size") == 1 {
      expect second.json_at("fetch") == first.json_at("fetch")
    }
  })
}

// ## The allowance

test "a large copy is given time to be verified, and one that's a byte short isn't" {
  set_time_limit(120s)
  with_server(() => {
    size = 1 << 40
    (remaining, allowed_seconds, too_late) = each((0, 11_290, 11_300), (1, 290, 310))
    plan_a_fetch(size)

    copying = [Progress { shard: "s", copied_bytes: size - remaining }]
    first = checkpoint().at
    for seconds in 0..=allowed_seconds by 10 {
      wait_until(first, seconds)
      expect orders_for("b1", [], copying).fetch.map(it => it.remaining_bytes) == [remaining]
      _ = check_in("a1", ["s"])
    }

    expect placement("s") == "a1 kept, b1 fetching"
      and operator().get("/nodes/a1").int_at("sends") == 1
    wait_until(first, too_late)
    expect orders_for("b1", [], copying).cancel == ["s"]
  })
}

// a1 and b1 check in every ten seconds, and b1's fetch of "s" gets no further than this.
fn seconds_until_canceled(copying: List<Progress>) -> Int {
  since = checkpoint().at
  for seconds in 0..1000 by 10 {
    wait_until(since, seconds)
    if orders_for("b1", [], copying, free: 1 << 40).cancel == ["s"] { return seconds }
    _ = check_in("a1", ["s"])
  }

  panic("the fetch outlasted its allowance")
}

test "a fetch doesn't fail because the service was down" {
  with_server(() => {
    plan_a_fetch(100)
    stop_for(6m)
    first = orders_for("b1", [])
    expect first.fetch.size == 1 and first.cancel == []
    why = operator().get("/shards/s/why")
    for at in 0..2 { expect why.int_at("nodes.{at}.failed_transfers") == 0 }

    expect seconds_until_canceled([]) <= 310
  })
}

test "after any restart a fetch has its whole allowance, and no more" {
  set_time_limit(120s)
  with_server(() => {
    size = 10_000_000_000
    (copied_bytes, allowed) = each((0, 300), (size - 1, 300), (size, 400))
    plan_a_fetch(size)
    copying = [Progress { shard: "s", copied_bytes }]
    _ = orders_for("b1", [], copying, free: size)
    wait(100s)
    stop_for(each(0s, 6m, 24h))
    move_clock(each(0s, -1h, 1h))
    expect allowed <= seconds_until_canceled(copying) <= allowed + 10

    stop_for(1m)
    expect orders_for("b1", [], copying, free: size) == Orders { cancel: ["s"] }
  })
}

// ## A source that goes

fn Orders.only_fetches_s(self) -> Bool { @fetch.map(it => it.shard) == ["s"] and @cancel == [] }

type Departure = lost | removed | away | emptied | lost_in_a_restart

test "a copy that's being verified outlasts its source" {
  set_time_limit(120s)
  with_server(() => {
    departure = each(Departure.all)
    size = 1 << 40
    plan_a_fetch(size)
    if departure is :away { open_window("nodes/a1") }

    since = checkpoint().at
    for seconds in 0..=600 by 10 {
      wait_until(since, seconds)
      expect orders_for("b1", [], progress(size), free: size).only_fetches_s()
      match departure {
        :removed => if seconds == 200 { expect operator().delete("/nodes/a1").status() == 204 }
        :emptied => _ = check_in("a1", [])
        :lost_in_a_restart => if seconds == 60 or seconds == 300 { stop_for(0s) }
        :lost | :away => {}
      }
    }

    left = match departure {
      :lost | :lost_in_a_restart => "a1 missing, "
      :away => "a1 kept, "
      :removed | :emptied => ""
    }

    if departure is :away { expect health("a1") == "away" }
    expect placement("s") == "{left}b1 fetching"
    expect orders_for("b1", ["s"]) == Orders {} and placement("s") == "{left}b1 kept"
  })
}

test "a copy that's being verified goes on while its source is lost and comes back" {
  with_server(() => {
    plan_a_fetch(100)
    since = checkpoint().at
    for seconds in 0..=200 by 10 {
      wait_until(since, seconds)
      if seconds == 150 { expect placement("s") == "a1 missing, b1 fetching" }
      if seconds >= 150 {
        expect orders_for("a1", ["s"]) == Orders {} and placement("s") == "a1 kept, b1 fetching"
      }

      expect orders_for("b1", [], progress(100)).only_fetches_s()
    }

    for node in ["b1", "a1"] { expect orders_for(node, ["s"]) == Orders {} }
    expect placement("s") == "a1 kept, b1 kept" and verdict("s") == "placed"
  })
}

// b1 had copied 60 of the 100 bytes of "s" when a1, its only holder, lost it.
fn lose_the_source() {
  plan_a_fetch(100)
  _ = orders_for("b1", [], progress(60))
  _ = check_in("a1", [])
}

test "a fetch that's first reported as fully copied after its source has gone goes on" {
  with_server(() => {
    lose_the_source()
    if each(false, true) { stop_for(0s) }
    expect orders_for("b1", [], progress(100)).only_fetches_s() and placement("s") == "b1 fetching"
    expect orders_for("b1", [], progress(10)) == Orders { cancel: ["s"] } and has_no_failures("s")
  })
}

test "a fetch whose source has gone is canceled unless it reports just its shard's size" {
  with_server(() => {
    lose_the_source()
    expect orders_for("b1", [], progress(each(99, 101))) == Orders { cancel: ["s"] }
  })
}

test "a fully copied fetch whose source has gone has only its allowance" {
  with_server(() => {
    lose_the_source()
    since = checkpoint().at
    for seconds in 0..=290 by 10 {
      wait_until(since, seconds)
      expect orders_for("b1", [], progress(100)).only_fetches_s()
    }

    wait_until(since, 301)
    for _ in 0..2 {
      expect orders_for("b1", [], progress(100)) == Orders { cancel: ["s"] }
      stop_for(0s)
    }
  })
}
