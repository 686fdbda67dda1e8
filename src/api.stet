// What several modules' routes have in common.
import json { Json }
import server/http
import server/store

// For the routes that take a whole timetable, procedure or roster.
pub const large_body = http.Options { max_body: 2_000_000 }

pub type PageSize = Int where 1 <= it <= 200
pub data Paging is http.Query { from: Text = "", limit: PageSize = 50 }

// `next` is what to send as `from` for the following page, or null after the last one.
pub data Page<Item> { items: List<Item>, next: Text? }
pub Page<Item: Json> is Json { writes_null = true }

pub fn page<Item: Owned>(take found: store.Page<Item>) -> Page<Item> {
  Page { items: take found.items, next: take found.next }
}

// The time for a read. It's in whole milliseconds, as a change's is, so that the two give the same
// advice.
pub fn now() -> Moment { Clock.now().round_down(1ms) }
