// Pages a list where Postgres can't go straight to the place that a cursor gives, and so would
// start from the top each time. Its `next` has a number in front of the cursor, which says how far
// the list has got, so that the statement can skip that far itself.
import server/db { Page, PageRequest }
import ./inputs { Paging }

// `reached` is 0 for the first page. It's none for a bare cursor, as earlier releases gave out.
pub data Bookmark { reached: Int?, wanted: PageRequest }

pub fn read(paging: Paging) -> Bookmark {
  wanted = paging.page()
  (number, cursor) = (wanted.after else return Bookmark { reached: 0, wanted }).cut('.')
  if cursor is some(after)
      and not after.is_empty()
      and number.to_int() is some(reached)
      and reached > 0 {
    return Bookmark { reached, wanted: PageRequest { after, limit: wanted.limit } }
  }

  Bookmark { reached: none, wanted }
}

pub fn marked<T>(take page: Page<T>, reached: fn(T) -> Int) -> Page<T> {
  next = page.next.map(cursor => "{reached(page.items[page.items.size - 1])}.{cursor}")
  Page { items: take page.items, next }
}
