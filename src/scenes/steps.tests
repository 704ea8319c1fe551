// Helpers for the tests in this folder, which run the real server on a simulated network, disk and
// clock. A node's rack is the first letter of its name.
import json { Json }
import server/scenarios { Reply, TestClient, as_user, checkpoint, kill, start, wait }
import ../check_in as reports { Orders, Progress }
import ../main

// ## The server and its clock

const known_nodes = ["a1", "a2", "b1", "b2", "c1", "c2", "d1", "e1"]

fn token_of(name: Str) -> Text { "a-long-test-token-for-{name}" }

pub fn with_server(scene: fn()) {
  node_tokens = known_nodes.map(node => "{node}:{token_of(node)}").join(",")
  settings = ["OPERATOR_TOKENS=olga:{token_of("olga")}", "NODE_TOKENS={node_tokens}"]
  scenarios.run(main.main, settings: settings, scene)
}

// A setting is written as in "MAX_TRANSFERS=1".
pub fn restart_with(setting: Str) {
  kill()
  start([setting])
}

pub fn stop_for(time: Duration) {
  kill()
  wait(time)
  start([])
}

pub fn wait_for_planner() { wait(1.5s) }

// Calls take time too, so this goes by an earlier reading of the scene's clock.
pub fn wait_until(since: Int, seconds: Int) {
  wait(Duration.from_ms(since + seconds * 1000 - checkpoint().at))
}

pub fn client(name: Str) -> TestClient {
  as_user(name).with_header("authorization", "Bearer {token_of(name)}")
}

pub fn operator() -> TestClient { client("olga") }

// ## What a node sends

// Unlike a Report, this may be over the limits.
data AnyReport is Json {
  sequence: Int,
  rack: Text,
  free_bytes: Int,
  held: List<Text>,
  copying: List<Progress>,
}

// The scene's clock serves as the sequence, so this lets a moment pass.
pub fn report_of(
  node: Str,
  held: List<Text>,
  copying: List<Progress> = [],
  free: Int = 1000,
) -> Text {
  wait(1ms)
  json.encode(AnyReport {
    sequence: checkpoint().since,
    rack: node[..1],
    free_bytes: free,
    held,
    copying,
  })
}

pub fn send(node: Str, report: Str) -> Reply { client(node).post("/nodes/{node}/check-in", report) }

pub fn check_in(node: Str, held: List<Text>) -> Reply { send(node, report_of(node, held)) }

pub fn orders_for(
  node: Str,
  held: List<Text>,
  copying: List<Progress> = [],
  free: Int = 1000,
) -> Orders {
  reply = send(node, report_of(node, held, copying, free))
  expect reply.status() == 200
  json.try_decode<Orders>(reply.body) else panic("a reply has orders")
}

// A report's `copying`, for a node that's fetching "s".
pub fn progress(bytes: Int) -> List<Progress> { [Progress { shard: "s", copied_bytes: bytes }] }

// ## What an operator asks

pub fn register(shard: Str, size: Int, copies: Int) -> Reply {
  operator().put("/shards/{shard}", "\{\"size_bytes\":{size},\"copies\":{copies}}")
}

// Returns a shard's copies, as in "a1 kept, b1 spare".
pub fn placement(shard: Str) -> Text {
  reply = operator().get("/shards/{shard}")
  List
    .filled_by(reply.int_at("placement.size"), i => {
      "{reply.text_at("placement.{i}.node")} {reply.text_at("placement.{i}.status")}"
    })
    .sorted()
    .join(", ")
}

pub fn verdict(shard: Str) -> Text { operator().get("/shards/{shard}/why").text_at("verdict") }

pub fn has_no_failures(shard: Str) -> Bool {
  why = operator().get("/shards/{shard}/why")
  why.body.count(`"failed_transfers":0`) == why.int_at("nodes.size")
}

// Returns the names in a list, which it reads one to a page.
pub fn listed(path: Str) -> List<Text> {
  var names = List<Text>(), cursor = ""
  loop {
    page = operator().get("{path}?limit=1&from={cursor}")
    if page.int_at("items.size") == 1 { names.push(page.text_at("items.0.name")) }
    if not page.body.contains(`"next"`) { return names }
    cursor = page.text_at("next")
  }
}

pub fn health(node: Str) -> Text { operator().get("/nodes/{node}").text_at("health") }

pub fn drain(node: Str) {
  expect operator().put("/nodes/{node}/drain", "").status() == 200
}

pub fn is_drained(node: Str) -> Bool {
  operator().get("/nodes/{node}").json_at("drained") == "true"
}

// A scope is written as in "nodes/a1" or "racks/a".
pub fn open_window(scope: Str, seconds: Int = 3600) -> ignorable Reply {
  operator().put("/{scope}/maintenance", json.object().put("seconds", seconds).finish())
}

pub fn window(scope: Str) -> Reply { operator().get("/{scope}/maintenance") }

pub fn close_window(scope: Str) -> ignorable Reply { operator().delete("/{scope}/maintenance") }

pub fn is_ready(scope: Str) -> Bool { window(scope).json_at("ready") == "true" }

pub fn maintenance_until(node: Str) -> Text? {
  reply = operator().get("/nodes/{node}")
  if reply.contains("maintenance_until") { reply.text_at("maintenance_until") } else { none }
}

// ## Common beginnings

// a1 and b1 hold "s", which wants two copies, and c1 is empty.
pub fn set_up_pair() {
  _ = register("s", 100, 2)
  for node in ["a1", "b1"] { _ = check_in(node, ["s"]) }
  _ = check_in("c1", [])
}

// The other nodes of `set_up_pair` check in every ten seconds.
pub fn pass_without_b1(seconds: Int) {
  for _ in 0..seconds / 10 {
    wait(10s)
    _ = check_in("a1", ["s"])
    _ = check_in("c1", [])
  }
}

// A fetch of "s" from a1 to b1 is planned, and b1 hasn't been told yet.
pub fn plan_a_fetch(size: Int) {
  _ = register("s", size, 2)
  _ = check_in("a1", ["s"])
  _ = orders_for("b1", [], free: size)
  wait_for_planner()
}
