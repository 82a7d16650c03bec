// How every long list is asked for and sent.
import json { Json }
import server/http
import server/store

pub type PageSize = Int where 1 <= it <= 200
pub data Paging is http.Query { from: Text = "", limit: PageSize = 50 }

// `next` is the following page's `from`, and is left out of the last page.
pub data Page<T: Owned> { items: List<T>, next: Text? }

pub Page<T: Json> is Json

pub fn Page.of(take page: store.Page<T>) -> Page<T> { Page { items: page.items, next: page.next } }
