// How a long list is asked for and sent, a page at a time.
import json { Json }
import server/http
import server/store

pub type PageSize = Int where 1 <= it <= 200

// `from` is the previous page's `next`.
pub data Paging { from: Text = "", limit: PageSize = 50 }
pub Paging is http.Query

pub data Listing<Item> { items: List<Item>, next: Text? }
pub Listing<Item: Json> is Json { writes_null = true }

pub fn listing<Row: Owned, Item: Owned, E>(
  page: store.Page<Row>,
  to_item: fn(Row) -> Item fails E,
) -> Listing<Item> {
  Listing { items: page.items.map(to_item), next: page.next }
}
