// The stored data, and the rules that every change to it has to pass.
import server/saved_state { Tx }
import server/store
import ./shard { Shard }

pub type State { pub shards: store.Table<Text, Shard> = store.Table() }

pub State is store.Tables

pub const database = saved_state.Database<State>.new()

pub State is saved_state.Stored {
  fn rules(before: State, after: State, edit tx: Tx) {
    State { shards } = after

    sizes_are_fixed = shards.all_changes(before.shards, (_, was, now) => {
      was is none or now is none or was?.size == now?.size
    })

    tx.guard_rule("a shard keeps its size", sizes_are_fixed)
  }
}
