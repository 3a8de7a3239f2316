// Pages a list where Postgres can't go straight to the place that a cursor gives, and so would
// start from the top each time. Its `next` has a key in front of the cursor, so that the statement
// can skip that far itself. A row's key is the first column that the list is sorted by, which has
// to be a number above zero.
import server/db { Page, PageRequest }
import ./inputs { Paging }

// `last_key` is the key of the last row that was shown, or 0 for the first page. It's none for a
// bare cursor, as earlier releases gave out.
pub data Bookmark { last_key: Int?, wanted: PageRequest }

pub fn read(paging: Paging) -> Bookmark {
  wanted = paging.page()
  (key, cursor) = (wanted.after else return Bookmark { last_key: 0, wanted }).cut('.')
  if cursor is some(after)
      and not after.is_empty()
      and key.to_int() is some(last_key)
      and last_key > 0 {
    return Bookmark { last_key, wanted: PageRequest { after, limit: wanted.limit } }
  }

  Bookmark { last_key: none, wanted }
}

pub fn marked<T>(take page: Page<T>, key_of: fn(T) -> Int) -> Page<T> {
  next = page.next.map(cursor => "{key_of(page.items[page.items.size - 1])}.{cursor}")
  Page { items: take page.items, next }
}
