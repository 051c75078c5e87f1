// How the API's lists are paged.
import json { Json }
import server/http
import server/store

pub type PageSize = Int where 1 <= it <= 1000

// Which page of a list a request asks for. `from` is the `next` of the page before.
pub data Paging is http.Query { from: Text = "", limit: PageSize = 100 }

// A page as the API sends it. Its `next` is null on the last page.
pub data Listing<Item> { items: List<Item>, next: Text? }
pub Listing<Item: Json> is Json { writes_null = true }

pub fn Listing.new<Item: Owned>(take page: store.Page<Item>) -> Listing<Item> {
  store.Page { items, next } = take page
  Listing { items, next }
}
