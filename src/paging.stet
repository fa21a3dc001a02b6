// How every list is asked for and sent.
import json { Json }
import server/http
import server/store

pub type PageSize = Int where 1 <= it <= 500

pub data Wanted is http.Query { cursor: Text = "", limit: PageSize = 100 }

// `next` is the cursor of the following page, and is left out on the last.
pub data Page<T> { items: List<T>, next: Text? }

pub Page<T: Json> is Json

pub fn Page.new<T: Owned>(take page: store.Page<T>) -> Page<T> {
  Page { items: page.items, next: page.next }
}
