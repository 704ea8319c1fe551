// These tests run the real server on a simulated network, disk and clock.
import server/scenarios { Reply, TestClient, anonymous, as_user, kill, start }

with scenarios

fn token_of(name: Str) -> Text { "a-long-test-token-for-{name}" }

fn with_server(scene: fn()) {
  scenarios.run(main, settings: ["OPERATOR_TOKENS=olga:{token_of("olga")}"], scene)
}

fn client(name: Str) -> TestClient {
  as_user(name).with_header("authorization", "Bearer {token_of(name)}")
}

fn operator() -> TestClient { client("olga") }

fn register(shard: Str, size: Int, copies: Int) -> Reply {
  operator().put("/shards/{shard}", "\{\"size_bytes\":{size},\"copies\":{copies}}")
}

test "a shard outlasts a crash, and only its number of copies can change" {
  with_server(() => {
    expect register("s", 100, 3).status() == 201
    kill()
    start([])
    changed = register("s", 100, 2)
    expect changed.status() == 200 and changed.int_at("copies") == 2
    expect register("s", 101, 2).text_at("error") == "size_is_fixed"
  })
}

test "sizes and counts that are out of range are refused" {
  with_server(() => {
    for (size, copies) in [(0, 3), (-1, 3), ((1 << 40) + 1, 3), (1, 0), (1, 17)] {
      expect register("s", size, copies).status() == 400
    }

    expect register("s", 1 << 40, 16).status() == 201
  })
}

test "a stranger can't register a shard" {
  with_server(() => {
    for stranger in [anonymous(), client("mallory")] {
      expect stranger.put("/shards/s", `{"size_bytes":1,"copies":1}`).status() == 401
    }
  })
}
