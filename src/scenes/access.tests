// Who may call what.
import server/scenarios { anonymous }
import ./steps { client, operator, report_of, send, set_up_pair, with_server }

with scenarios

test "a stranger can't register a shard" {
  with_server(() => {
    for stranger in [anonymous(), client("mallory")] {
      expect stranger.put("/shards/s", `{"size_bytes":1,"copies":1}`).status() == 401
    }
  })
}

test "only a node can check in as itself, and it can do nothing else" {
  with_server(() => {
    for other in [client("b1"), operator()] {
      expect other.post("/nodes/a1/check-in", report_of("a1", [])).status() == 403
    }

    expect send("olga", report_of("a1", [])).status() == 403
    expect client("a1").put("/shards/s", `{"size_bytes":1,"copies":1}`).status() == 403
    expect client("a1").get("/nodes/a1").status() == 403
  })
}

test "each of the operators' routes turns away nodes and strangers" {
  with_server(() => {
    set_up_pair()
    for (caller, status) in [(client("a1"), 403), (anonymous(), 401)] {
      for path in [
        "/nodes", "/nodes/a1", "/nodes/a1/pending", "/shards", "/shards/s", "/shards/s/why",
        "/queue",
      ] {
        expect caller.get(path).status() == status
      }

      for path in ["/nodes/a1", "/nodes/a1/drain", "/shards/s"] {
        expect caller.delete(path).status() == status
      }

      expect caller.put("/nodes/a1/drain", "").status() == status
      for path in ["/nodes/a1/maintenance", "/racks/a/maintenance"] {
        expect caller.put(path, `{"seconds":60}`).status() == status
        expect caller.get(path).status() == status and caller.delete(path).status() == status
      }
    }
  })
}
