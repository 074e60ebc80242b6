// A report's lines, as its layout reads them. Each page is read once, as it joins the report, so
// that a long one doesn't hold up the screen when it's filed.
import ./checks { Problem }
import ./columns
import ./layouts { Layout }
import ./pages { Page }
import ./sums { Item }

pub type Book {
  pub readonly layout: Frozen<Layout>,
  pub readonly items: List<Item> = [],
  page_count: Size = 0,
}

// Returns an empty book for the report that starts with this page, if it has columns to add up.
pub fn Book.open(first: Page) -> Book? {
  layout = try first.facts.layout
  if layout.columns.any(column => column.is_summed) { Book { layout } } else { none }
}

pub fn Book.add(edit self, page: Page) {
  @page_count += 1
  name = page.facts.number else @page_count
  (lines, texts) = page.lines()
  for at, line in lines {
    if columns.read(@layout, texts[at], line) is some(row) { @items.push(Item { page: name, row }) }
  }
}

pub fn Book.problems(self) -> List<Problem> { sums.problems(@items, @layout.columns) }
