// The operators' routes for windows of planned work.
import cores
import error
import json { Json }
import system
import server/http { Request, Response, Staff }
import server/verbs { Verbs }
import ./maintenance { Scope }
import ./readiness
import ./state { State, database }
import ./units { Name }

pub fn add_routes(edit router: http.Router<Text>) {
  // Each of these may read every shard that a rack has.
  router.with(http.Options { cpu: 20s, memory: system.no_limit, time_limit: forever }, group => {
    group.write("PUT /nodes/:name/maintenance", open_for_node)
    group.write("PUT /racks/:name/maintenance", open_for_rack)
    group.read("GET /nodes/:name/maintenance", show_for_node)
    group.read("GET /racks/:name/maintenance", show_for_rack)
    group.write("DELETE /nodes/:name/maintenance", close_for_node)
    group.write("DELETE /racks/:name/maintenance", close_for_rack)
  })
}

type WindowSeconds = Int where 1 <= it <= 604_800
data Length is Json { seconds: WindowSeconds }

data WindowView is Json { until: Moment, ready: Bool, blocking_shards: Int, blocking: List<Text> }

fn view_of(state: State, scope: Scope, now: Moment) -> WindowView {
  until = error.found(scope.until(state, now))
  found = readiness.of(state, scope.nodes(state), now)
  WindowView {
    until,
    ready: found.is_ready,
    blocking_shards: found.blocking.size,
    blocking: found.blocking.first_items(100),
  }
}

fn open_for_node(caller: Staff<Text>, request: Request, name: Name, length: Length) -> Response {
  open(caller, request, :node(name), length)
}

fn open_for_rack(caller: Staff<Text>, request: Request, name: Name, length: Length) -> Response {
  open(caller, request, :rack(name), length)
}

// A small window is read in the change that saves it. A large one is read afterwards, or check-ins
// would have to wait for that, and the change has only a stand-in for its reply. The stand-in is
// sent if the window can't then be read, or if its nodes have come to hold few copies in between.
fn open(caller: Staff<Text>, request: Request, scope: Scope, length: Length) -> Response {
  saved_reply = database.write(request, caller, (state, tx) => {
    if scope.nodes(state).is_empty() { fail error.not_found() }

    until = tx.now + Duration.from_seconds(length.seconds)
    maintenance.set_window(edit state, scope, until)
    view = if is_small(state, scope) { view_of(state, scope, tx.now) } else { stand_in(until) }
    http.json_of(200, view)
  })

  if is_small(database.state(), scope) { return saved_reply }

  maintenance.wait_for_copies(scope)
  http.json_of(200, view_if_open(scope) else return saved_reply)
}

// It says that the window isn't ready, which is always safe, and no shard has been read for it.
fn stand_in(until: Moment) -> WindowView {
  WindowView { until, ready: false, blocking_shards: 0, blocking: [] }
}

// Returns none if the window has already ended or been deleted, or if the read is given up.
fn view_if_open(scope: Scope) -> WindowView? {
  state = database.state()
  now = Clock.now()
  if scope.until(state, now) is none { return none }
  cores.compute(() => view_of(state, scope, now))
}

fn is_small(state: State, scope: Scope) -> Bool { maintenance.are_small(state, scope.nodes(state)) }

fn show_for_node(_: Staff<Text>, request: Request, name: Name) -> WindowView {
  show(request, :node(name))
}

fn show_for_rack(_: Staff<Text>, request: Request, name: Name) -> WindowView {
  show(request, :rack(name))
}

fn show(request: Request, scope: Scope) -> WindowView {
  state = database.state()
  now = Clock.now()  // after the state is read, so that no check-in in it is from the future
  request.compute(() => view_of(state, scope, now))
}

fn close_for_node(caller: Staff<Text>, request: Request, name: Name) -> Response {
  close(caller, request, :node(name))
}

fn close_for_rack(caller: Staff<Text>, request: Request, name: Name) -> Response {
  close(caller, request, :rack(name))
}

fn close(caller: Staff<Text>, request: Request, scope: Scope) -> Response {
  reply = database.write(request, caller, (state, tx) => {
    if scope.until(state, tx.now) is none { fail error.not_found() }

    maintenance.set_window(edit state, scope, none)
    http.empty(204)
  })

  maintenance.wait_for_copies(scope)
  reply
}
