// Lists are sent in pages. Most are worked out from a draft and not stored, so pages go by offset.
import json { Json }
import server/http

pub type PageSize = Int where 1 <= it <= 1_000

pub data Paging { offset: Size = 0, limit: PageSize = 100 }
pub Paging is http.Query

pub data Page<T> { revision: Int? = none, total: Int, results: List<T> }
pub Page<T: Json> is Json

pub fn Paging.page<T, V: Owned, E>(self, rows: [T], view: fn(T) -> V fails E) -> Page<V> fails E {
  rest = rows[min(@offset, rows.size)..]
  var results = List<V>()
  for row in rest.first_items(@limit) { results.push(view(row)) }
  Page { total: rows.size, results }
}
