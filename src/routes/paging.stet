// The two ways that a caller asks for part of a long list.
import server/http

pub type PageSize = Int where 1 <= it <= 200

// For stored rows. `from` is the last reply's `next`.
pub data Paging is http.Query { from: Text = "", limit: PageSize = 50 }

// For a list that's worked out afresh for each request.
pub data Window is http.Query { offset: Size = 0, limit: PageSize = 50 }

pub fn Window.of<T>(self, items: [T]) -> [T] {
  items[min(@offset, items.size)..].first_items(@limit)
}
