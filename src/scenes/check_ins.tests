// What a node's report changes, and which reports are refused.
import server/scenarios { Reply, kill, power_loss, start, wait }
import ./steps {
  check_in, client, health, operator, orders_for, placement, register, report_of, send,
  wait_for_planner, with_server,
}

with scenarios

test "check-ins say where copies are, and outlast a power failure" {
  with_server(() => {
    _ = register("s", 100, 2)
    expect check_in("a1", ["s", "stray"]).json_at("unknown") == `["stray"]`
    _ = check_in("a2", ["s"])
    power_loss()
    start([])
    expect placement("s") == "a1 kept, a2 spare"
    expect operator().get("/nodes/a1").int_at("unknown_shards") == 1

    _ = check_in("a1", [])
    expect placement("s") == "a2 kept"
  })
}

test "a node's copies follow it to another rack" {
  with_server(() => {
    _ = register("s", 100, 2)
    for node in ["a1", "b1"] { _ = check_in(node, ["s"]) }
    _ = send("a1", report_of("b1", ["s"]))
    expect placement("s") == "a1 spare, b1 kept"
  })
}

test "a node that the team has taken past 20,000 shards still checks in, up to 25,000" {
  set_time_limit(120s)
  with_server(() => {
    for shard in ["w", "x"] { _ = register(shard, 100, 2) }
    held = List.filled_by(25_001, i => if i == 0 { "w" } else { "u{i}" })
    _ = check_in("a1", ["x"])
    expect check_in("b1", held[..20_001]).status() == 200
    wait_for_planner()
    expect orders_for("a1", ["x"]).fetch.map(it => "{it.shard} {it.source}") == ["w b1"]
    expect operator().get("/shards/x/why").text_at("nodes.1.obstacle") == "too_many_shards"
    expect check_in("b1", held[..25_000]).status() == 200
    expect check_in("b1", held).status() == 400
  })
}

test "a late or repeated report doesn't bring back a copy that's gone" {
  with_server(() => {
    _ = register("s", 100, 2)
    late = report_of("a1", ["s"])
    keyed = client("a1").with_header("idempotency-key", "k")
    expect keyed.post("/nodes/a1/check-in", late).status() == 200
    expect keyed.post("/nodes/a1/check-in", late).text_at("error") == "stale_report"
    _ = check_in("a1", [])
    expect send("a1", late).text_at("error") == "stale_report"
    expect placement("s") == ""
  })
}

test "a removed node's late report doesn't get the last copy dropped" {
  with_server(() => {
    _ = register("s", 100, 1)
    late = report_of("b1", ["s"])
    _ = check_in("b1", [])
    wait(130s)
    expect operator().delete("/nodes/b1").status() == 204
    kill()
    start([])

    refusal = send("b1", late)
    expect check_in("a1", ["s"]).json_at("drop") == "[]"
    expect refusal.text_at("error") == "stale_report"
    expect check_in("b1", []).status() == 200 and health("b1") == "up"
  })
}

fn check_in_with_sequence(sequence: Int) -> Reply {
  send("a1", "\{\"sequence\":{sequence},\"rack\":\"a\",\"free_bytes\":0,\"held\":[]}")
}

test "the highest sequence is kept exactly, and can't be used twice" {
  with_server(() => {
    expect check_in_with_sequence(9_007_199_254_740_992).status() == 400
    expect check_in_with_sequence(9_007_199_254_740_991).status() == 200
    expect operator().get("/nodes/a1").json_at("sequence") == "9007199254740991"
    again = check_in_with_sequence(9_007_199_254_740_991)
    expect again.status() == 409 and again.text_at("error") == "stale_report"
  })
}
