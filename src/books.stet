// A report's lines, as its layout reads them. Each page is read once, as it joins the report, so
// that a long one doesn't hold up the screen when it's filed.
import ./amounts { Money }
import ./checks { Problem, page_name }
import ./columns { Row }
import ./layouts { Layout }
import ./lines { Line }
import ./pages { Page }
import ./settling { SettledPage }
import ./sums { Item }

// A total in its column. Only a `sum` column's is read as money, and there a zero isn't listed.
pub data Placed { column: Int, money: Money? }

// The totals that a page brings forward at its top, and carries forward at its foot.
pub data Ends { brought: List<Placed>, carried: List<Placed> }

pub type Book {
  pub readonly layout: Frozen<Layout>,
  pub readonly items: List<Item> = [],
  // There's one for each page.
  pub readonly ends: List<Ends> = [],
}

// There's a book just if the first page's layout has a sum, and it has what's read from every page.
pub spec fn is_book_of(book: Book?, pages: [Page]) -> Bool {
  opaque
  layout = pages.first()?.facts.layout else return book is none
  kept = book else return every column in layout.columns { not column.is_summed }
  kept.layout == layout
    and (any column in layout.columns { column.is_summed })
    and kept.items == items_on(layout, pages)
    and kept.ends.size == pages.size
    and every at, page in pages { reading_of(layout, page, at + 1)?.1 == kept.ends[at] }
}

spec fn items_on(layout: Layout, pages: [Page]) -> [Item] {
  if not 0 < pages.size <= 1 << 48 { return [] }  // No list is longer than that.
  last = pages[pages.size - 1]
  items_on(layout, pages[..pages.size - 1]) + (reading_of(layout, last, pages.size)?.0 else [])
}

// Adds the last of a report's pages to its book. The first page opens one if it has columns to add
// up.
pub fn add_last(edit book: Book?, pages: [Page]) {
  require not pages.is_empty()
  proved require is_book_of(book, pages[..pages.size - 1])
  claim is_book_of(book, pages)

  layout = pages[0].facts.layout else return
  if pages.size == 1 and layout.columns.any(column => column.is_summed) { book = Book { layout } }
  edit kept = book else return
  (items, ends) = read_page(layout, pages[pages.size - 1], pages.size)
  kept.items.append(items)
  kept.ends.push(ends)
}

// It's optional for the prover's sake, to which a call that doesn't return is none.
fn reading_of(layout: Layout, page: Page, position: Int) -> (List<Item>, Ends)? {
  read_page(layout, page, position)
}

// The page's lines, and a row for each one that counts.
fn rows_on(layout: Layout, page: Page) -> (List<Line>, List<Row?>) {
  (found, printed) = page.lines()
  heading_size = pages.heading_size(found, page.facts.layout)
  rows = List.filled_by(found.size, at => {
    columns.read(layout, printed[at], found[at], is_in_heading: at < heading_size)
  })

  (found, rows)
}

// Whether the line that would be the page's heading counts, as "Refund  R2.00" may.
pub fn counts_heading(layout: Layout, page: Page) -> Bool {
  (found, rows) = rows_on(layout, page)
  found.find_where(line => line.wording == page.facts.heading) is some(at) and rows[at] is not none
}

fn read_page(layout: Layout, page: Page, position: Int) -> (List<Item>, Ends) {
  (found, rows) = rows_on(layout, page)
  (at_top, at_foot) = pages.carry_lines(found)
  ends = Ends { brought: placed_on(rows, at_top.totals), carried: placed_on(rows, at_foot.totals) }
  var items = List<Item>()
  for line in take rows {
    if take line is some(row) {
      items.push(Item { page: page.facts.number else position, row })
    }
  }

  (items, ends)
}

fn placed_on(rows: [Row?], carry_lines: [Int]) -> List<Placed> {
  var placed = List<Placed>()
  for at in carry_lines {
    row = rows[at] else continue
    for column, cell in row.cells {
      match cell {
        :amount(money) => if money != 0 { placed.push(Placed { column, money }) }
        :text(text) => if lines.read(text).has_money { placed.push(Placed { column, money: none }) }
        :unreadable(_) => placed.push(Placed { column, money: none })
        :blank => {}
      }
    }
  }

  placed
}

// Totals that differ are a fault already, so only equal ones have their columns compared.
pub spec fn keeps_columns(book: Book, pages: [SettledPage]) -> Bool {
  every at in 1..pages.size {
    if pages[at - 1].carried == pages[at].brought {
      book.ends.get(at - 1)?.carried == book.ends.get(at)?.brought
    }
  }
}

pub spec fn is_sound(book: Book, pages: [SettledPage]) -> Bool {
  sums.adds_up(book.items, book.layout.columns.size) and keeps_columns(book, pages)
}

// `pages` are the report's, without any end sheet.
pub fn Book.problems(self, pages: [SettledPage]) -> List<Problem> {
  claim result.is_empty() == is_sound(self, pages)

  @column_problems(pages) + sums.problems(@items, @layout.columns)
}

fn Book.column_problems(self, pages: [SettledPage]) -> List<Problem> {
  claim result.is_empty() == keeps_columns(self, pages)

  var found = List<Problem>()
  for at in 1..pages.size {
    (carried, brought) = (@ends[at - 1].carried, @ends[at].brought)
    if pages[at - 1].carried == pages[at].brought and carried != brought {
      (from, to) = (page_name(pages, at - 1), page_name(pages, at))
      found.push(:columns_differ(from, @placed_text(carried), to, @placed_text(brought)))
    }
  }

  found
}

fn Book.placed_text(self, totals: [Placed]) -> Text {
  if totals.is_empty() { return "nothing in the layout's columns" }
  totals
    .map(total => {
      amount = total.money?.text().with_commas() else "a total"
      "{amount} under {@layout.columns[total.column].name}"
    })
    .join(" / ")
}
