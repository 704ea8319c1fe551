// The route that nodes call, and the operators' routes for nodes.
import error
import json { Json }
import settings
import server/http { Request, Response, SignedIn, Staff }
import server/rules
import server/verbs { Verbs }
import ./access
import ./check_in { Report }
import ./drain
import ./maintenance
import ./node { Health, Node }
import ./paging { Page }
import ./removal
import ./silence
import ./state { State, database }
import ./units { Name }

pub fn add_routes(edit router: http.Router<Text>) {
  router.read("GET /nodes", list)
  router.read("GET /nodes/:name", show)

  // Each of these may edit every shard that a node has.
  router.with(http.Options { max_body: 4 << 20, cpu: 20s, memory: 1 << 30 }, group => {
    group.write("POST /nodes/:name/check-in", take_report)
    group.write("PUT /nodes/:name/drain", start_draining)
    group.write("DELETE /nodes/:name/drain", stop_draining)
    group.write("DELETE /nodes/:name", remove)
  })
}

// When the service began to take calls. It's by the monotonic clock, which can't be set back.
pub data Started { at: MonotonicTime }

fn take_report(caller: SignedIn<Text>, request: Request, name: Name, report: Report) -> Response {
  if not access.is_node(caller, name) { fail error.forbidden("only that node may check in") }

  silence.Received.note(name, report.sequence)  // It isn't silent, even if this can't be saved.

  // Orders are only safe when they're given, so a repeat mustn't be sent the first one's.
  database.write(request, rules.caller(caller).ignore_idempotency_key(), (state, tx) => {
    tx.allow_when_full()
    uptime = Clock.monotonic() - settings.Given<Started>.get().at
    answer(edit state, name, report, tx.now, uptime)
  })
}

fn answer(edit state: State, name: Str, report: Report, now: Moment, uptime: Duration) -> Response {
  // What's sent is just what `check_in` decided, so its claims are about the reply.
  claim check_in.check_in.calls.size == 1
  claim if succeeds {
    any check_in.check_in(_, node, heard, at, up) returned orders {
      node == name
        and heard == report
        and at == now
        and up == uptime
        and result == http.json_of(200, orders)
    }
  }

  orders = check_in.check_in(edit state, name, report, now, uptime) catch stale {
    fail error.conflict("sequence must be over {stale.last_sequence}", code: "stale_report")
  }

  http.json_of(200, orders)
}

data NodeView is Json {
  name: Text,
  rack: Text,
  health: Health,
  draining: Bool,
  drained: Bool,
  maintenance_until: Moment?,
  last_seen: Moment,
  sequence: Int,
  free_bytes: Int,
  promised_bytes: Int,
  stored_bytes: Int,
  fetches: Int,
  sends: Int,
  shards: Int,
  unknown_shards: Int,
}

fn view_of(state: State, name: Str, node: Node, now: Moment) -> NodeView {
  NodeView {
    name,
    rack: node.rack,
    health: node.health(now),
    draining: node.is_draining,
    drained: drain.is_drained(state, name, node),
    maintenance_until: maintenance.until(state, name, node, now),
    last_seen: node.last_seen,
    sequence: node.sequence,
    free_bytes: node.free_bytes,
    promised_bytes: state.promised_bytes(name),
    stored_bytes: state.stored_bytes(name),
    fetches: state.fetch_count(name),
    sends: state.send_count(name),
    shards: state.shard_count(name),
    unknown_shards: node.unknown_shards,
  }
}

fn list(_: Staff<Text>, query: paging.Query) -> Page<NodeView> {
  state = database.state()
  now = Clock.now()
  paging.reply(state.nodes.all()
    .page(query.from, query.limit, (name, node) => { view_of(state, name, node, now) }))
}

fn show(_: Staff<Text>, name: Name) -> NodeView {
  state = database.state()
  view_of(state, name, error.found(state.nodes.get(name)), Clock.now())
}

fn start_draining(caller: Staff<Text>, request: Request, name: Name) -> Response {
  set_draining(caller, request, name, is_draining: true)
}

fn stop_draining(caller: Staff<Text>, request: Request, name: Name) -> Response {
  set_draining(caller, request, name, is_draining: false)
}

fn set_draining(caller: Staff<Text>, request: Request, name: Name, is_draining: Bool) -> Response {
  database.write(request, caller, (state, tx) => {
    node = error.found(drain.set_draining(edit state, name, is_draining))
    http.json_of(200, view_of(state, name, node, tx.now))
  })
}

fn remove(caller: Staff<Text>, request: Request, name: Name) -> Response {
  database.write(request, caller, (state, _) => match removal.remove_node(edit state, name) {
    :done => http.empty(204)
    :not_found => fail error.not_found()
    :in_use => fail error.conflict("only a lost node can be removed", code: "node_in_use")
  })
}
