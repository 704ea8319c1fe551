// The operators' routes for shards.
import error
import json { Json }
import settings
import server/config
import server/http { Request, Response, Staff }
import server/verbs { Verbs }
import ./explain { Explanation }
import ./paging { Page }
import ./policy { Policy }
import ./removal
import ./shard { Shard }
import ./state { database }
import ./units { CopyCount, Name, ShardSize }

pub fn add_routes(edit router: http.Router<Text>) {
  router.write("PUT /shards/:name", register)
  router.read("GET /shards/:name", show)
  router.read("GET /shards/:name/why", why)
  router.write("DELETE /shards/:name", forget)
  router.read("GET /shards", list)
  router.read("GET /queue", list_queue)
  router.read("GET /nodes/:name/pending", list_pending)
}

data ReplicaView is Json { node: Text, rack: Text, status: Text, source: Text?, copied_bytes: Int? }

data ShardView is Json {
  name: Text,
  size_bytes: Int,
  copies: Int,
  urgent: Bool,
  placement: List<ReplicaView>,
}

fn view_of(name: Str, shard: Shard) -> ShardView {
  placement = shard.replicas.map((node, replica) => {
    transfer = replica.transfer()
    ReplicaView {
      node,
      rack: replica.rack,
      status: replica.status.word(),
      source: transfer?.source,
      copied_bytes: transfer?.copied,
    }
  })

  ShardView {
    name,
    size_bytes: shard.size,
    copies: shard.wanted,
    urgent: shard.is_urgent,
    placement,
  }
}

fn show(_: Staff<Text>, request: Request, name: Name) -> ShardView {
  database.read(request, state => view_of(name, error.found(state.shards.get(name))))
}

fn list(_: Staff<Text>, request: Request, query: paging.Query) -> Page<ShardView> {
  database.read(request, state => {
    paging.reply(state.shards.all().page(query.from, query.limit, (name, it) => view_of(name, it)))
  })
}

// The shards that lack a copy that nobody is fetching, the most endangered first, and then the
// urgent.
fn list_queue(_: Staff<Text>, request: Request, query: paging.Query) -> Page<ShardView> {
  database.read(request, state => {
    queue = state.shards.all_by(it => it.queue)
    paging.reply(queue.page(query.from, query.limit, (name, it) => view_of(name, it)))
  })
}

// The shards that are on their way to the node or off it, such as those that hold up a drain.
fn list_pending(
  _: Staff<Text>,
  request: Request,
  name: Name,
  query: paging.Query,
) -> Page<ShardView> {
  database.read(request, state => {
    if not state.nodes.has(name) { fail error.not_found() }

    pending = state.shards.all_with_key(it => it.unsettled_on, name)
    paging.reply(pending.page(query.from, query.limit, (key, it) => view_of(key, it)))
  })
}

fn why(_: Staff<Text>, request: Request, name: Name) -> Explanation {
  limits = settings.Given<Policy>.get().limits
  state = database.state()
  shard = error.found(state.shards.get(name))
  now = Clock.now()  // after the state is read, so that no check-in in it is from the future
  request.compute(() => explain.explain(state, shard, limits, now))
}

data Registration { size_bytes: ShardSize, copies: CopyCount, urgent: Bool? }
Registration is Json { null_is_none = false }

fn Registration.apply_to(self, edit shard: Shard) {
  claim shard.wanted == @copies and shard.is_replanned_from(old shard)
  claim shard.is_urgent == (@urgent else old shard.is_urgent)

  // A change of mark alone leaves every copy and transfer as it was.
  claim if @copies == old shard.wanted { identical(shard.replicas, old shard.replicas) }

  if @copies != shard.wanted { shard.set_wanted(@copies) }
  if @urgent is some(is_urgent) { shard.set_urgent(is_urgent) }
}

fn register(caller: Staff<Text>, request: Request, name: Name, given: Registration) -> Response {
  // The store would let an operator use the last of the memory, which repairs need.
  has_memory = config.has_memory_for_growth()
  database.write(request, caller, (state, _) => {
    existing = state.shards.get(name)
    if existing is none and not has_memory { fail error.new(507, code: "memory") }

    status: u16 = if existing is none { 201 } else { 200 }
    var shard = existing else Shard(given.size_bytes, given.copies)
    if shard.size != given.size_bytes {
      fail error.conflict("the shard has {shard.size} bytes", code: "size_is_fixed")
    }

    given.apply_to(edit shard)
    state.shards.put(name, shard)
    http.json_of(status, view_of(name, shard))
  })
}

fn forget(caller: Staff<Text>, request: Request, name: Name) -> Response {
  database.write(request, caller, (state, _) => match removal.forget_shard(edit state, name) {
    :done => http.empty(204)
    :not_found => fail error.not_found()
    :in_use => fail error.conflict("a transfer of it is unfinished", code: "shard_in_transfer")
  })
}
