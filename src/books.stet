// A report's lines, as its layout reads them. Each page is read once, as it joins the report, so
// that a long one doesn't hold up the screen when it's filed.
import ./amounts { Money }
import ./checks { Problem, page_name }
import ./columns { Row }
import ./layouts { Layout }
import ./lines
import ./pages { Facts, Page }
import ./sums { Item }

// A total in its column. Only a `sum` column's is read as money, and there a zero isn't listed.
pub data Placed { column: Int, money: Money? }

// The totals that a page brings forward at its top, and carries forward at its foot.
pub data Ends { brought: List<Placed>, carried: List<Placed> }

pub type Book {
  pub readonly layout: Frozen<Layout>,
  pub readonly items: List<Item> = [],
  // There's one for each page.
  pub readonly ends: List<Ends> = [],
}

// Returns an empty book for the report that starts with this page, if it has columns to add up.
pub fn Book.open(first: Page) -> Book? {
  layout = try first.facts.layout
  if layout.columns.any(column => column.is_summed) { Book { layout } } else { none }
}

pub fn Book.add(edit self, page: Page) {
  (found, printed) = page.lines()
  rows = List.filled_by(found.size, at => columns.read(@layout, printed[at], found[at]))
  @ends.push(Ends {
    brought: placed_on(rows, pages.brought_lines(found)),
    carried: placed_on(rows, pages.carried_lines(found)),
  })

  name = page.facts.number else @ends.size
  for line in take rows {
    if take line is some(row) { @items.push(Item { page: name, row }) }
  }
}

fn placed_on(rows: [Row?], carry_lines: [Int]) -> List<Placed> {
  var placed = List<Placed>()
  for at in carry_lines {
    row = rows[at] else continue
    for column, cell in row.cells {
      match cell {
        :amount(money) => if money != 0 { placed.push(Placed { column, money }) }
        :text(text) => if lines.read(text).has_money { placed.push(Placed { column, money: none }) }
        :unreadable(_) => placed.push(Placed { column, money: none })
        :blank => {}
      }
    }
  }

  placed
}

// Totals that differ are a fault already, so only equal ones have their columns compared.
pub spec fn keeps_columns(book: Book, pages: [Facts]) -> Bool {
  every at in 1..pages.size {
    if pages[at - 1].carried == pages[at].brought {
      book.ends.get(at - 1)?.carried == book.ends.get(at)?.brought
    }
  }
}

pub spec fn is_sound(book: Book, pages: [Facts]) -> Bool {
  sums.adds_up(book.items, book.layout.columns.size) and keeps_columns(book, pages)
}

// `pages` are the report's, without any end sheet.
pub fn Book.problems(self, pages: [Facts]) -> List<Problem> {
  claim result.is_empty() == is_sound(self, pages)

  @column_problems(pages) + sums.problems(@items, @layout.columns)
}

fn Book.column_problems(self, pages: [Facts]) -> List<Problem> {
  claim result.is_empty() == keeps_columns(self, pages)

  var found = List<Problem>()
  for at in 1..pages.size {
    (carried, brought) = (@ends[at - 1].carried, @ends[at].brought)
    if pages[at - 1].carried == pages[at].brought and carried != brought {
      (from, to) = (page_name(pages, at - 1), page_name(pages, at))
      found.push(:columns_differ(from, @placed_text(carried), to, @placed_text(brought)))
    }
  }

  found
}

fn Book.placed_text(self, totals: [Placed]) -> Text {
  if totals.is_empty() { return "nothing in the layout's columns" }
  totals
    .map(total => {
      amount = total.money?.text().with_commas() else "a total"
      "{amount} under {@layout.columns[total.column].name}"
    })
    .join(" / ")
}
