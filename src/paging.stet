// The query and the reply that every list shares.
import json { Json }
import server/http
import server/store

type PageSize = Int where 1 <= it <= 1000

pub data Query is http.Query { from: Text = "", limit: PageSize = 100 }

// `next` is the `from` of the following page, and is left out of the last one.
pub data Page<T: Owned> { items: List<T>, next: Text? }
pub Page<T: Json + Owned> is Json

pub fn reply<T: Owned>(take page: store.Page<T>) -> Page<T> {
  Page { items: page.items, next: page.next }
}
