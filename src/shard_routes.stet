// The operators' routes for shards.
import error
import json { Json }
import settings
import server/http { Request, Response, Staff }
import server/verbs { Verbs }
import ./explain { Explanation }
import ./policy { Policy }
import ./shard { Shard }
import ./state { database }
import ./units { CopyCount, Name, ShardSize }

pub fn add_routes(edit router: http.Router<Text>) {
  router.write("PUT /shards/:name", register)
  router.read("GET /shards/:name", show)
  router.read("GET /shards/:name/why", why)
}

data ReplicaView is Json { node: Text, rack: Text, status: Text, source: Text?, copied_bytes: Int? }
data ShardView is Json { name: Text, size_bytes: Int, copies: Int, placement: List<ReplicaView> }

fn view_of(name: Str, shard: Shard) -> ShardView {
  placement = shard.replicas.map((node, replica) => {
    transfer = replica.transfer()
    ReplicaView {
      node,
      rack: replica.rack,
      status: replica.status.word(),
      source: transfer?.source,
      copied_bytes: transfer?.copied,
    }
  })

  ShardView { name, size_bytes: shard.size, copies: shard.wanted, placement }
}

fn show(_: Staff<Text>, request: Request, name: Name) -> ShardView {
  database.read(request, state => view_of(name, error.found(state.shards.get(name))))
}

fn why(_: Staff<Text>, request: Request, name: Name) -> Explanation {
  limits = settings.Given<Policy>.get().limits
  state = database.state()
  shard = error.found(state.shards.get(name))
  now = Clock.now()  // after the state is read, so that no check-in in it is from the future
  request.compute(() => explain.explain(state, shard, limits, now))
}

data Registration is Json { size_bytes: ShardSize, copies: CopyCount }

fn register(caller: Staff<Text>, request: Request, name: Name, given: Registration) -> Response {
  database.write(request, caller, (state, _) => {
    existing = state.shards.get(name)
    status: u16 = if existing is none { 201 } else { 200 }
    var shard = existing else Shard(given.size_bytes, given.copies)
    if shard.size != given.size_bytes {
      fail error.conflict("the shard has {shard.size} bytes", code: "size_is_fixed")
    }

    shard.set_wanted(given.copies)
    state.shards.put(name, shard)
    http.json_of(status, view_of(name, shard))
  })
}
