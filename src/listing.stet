// How the API's lists are paged.
import json { Json }
import server/http

pub type PageSize = Int where 1 <= it <= 1000

// `from` is the `next` of the page before.
pub data Wanted is http.Query { from: Text = "", limit: PageSize = 100 }

pub data Listing<Item> { items: List<Item>, next: Text? }
pub Listing<Item: Json> is Json { writes_null = true }
