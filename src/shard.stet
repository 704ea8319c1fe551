// One shard, and the rules about its copies.
import server/store
import ./units { CopyCount, ShardSize }

pub type Shard { pub readonly size: ShardSize, pub readonly wanted: CopyCount }

pub Shard is store.Row

pub fn Shard.new(size: ShardSize, wanted: CopyCount) -> Shard { Shard { size, wanted } }

pub fn Shard.set_wanted(edit self, wanted: CopyCount) { @wanted = wanted }
