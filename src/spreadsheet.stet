// Writes a report's entries as CSV, a row at a time.
import csv
import ./amounts
import ./books { Book }
import ./columns { Cell }
import ./layouts { Layout }
import ./sums { Item }

pub fn write<E>(book: Book, add: fn([u8]) fails E) {
  add(title_row(book.layout))
  for item in book.items {
    if item.row.kind is :entry { add(entry_row(item)) }
  }
}

// All that `write` writes, in one piece, for its claim and its tests.
pub fn text(book: Book) -> List<u8> {
  // Each entry has one row, in order, and nothing else has any.
  claim result
    == title_row(book.layout).bytes
      + book.items.filter(item => item.row.kind is :entry).flat_map(item => entry_row(item).bytes)

  var whole = List<u8>()
  write(book, piece => whole.extend(piece))
  whole
}

fn title_row(layout: Layout) -> Text {
  row_of("Page", layout.columns.map(column => defused(column.name)))
}

fn entry_row(item: Item) -> Text {
  row_of("{item.page}", item.row.cells.map(cell => cell_text(cell)))
}

fn row_of(take page: Text, take cells: List<Text>) -> Text {
  var row = ""
  cells.insert(0, page)
  csv.add_exact_row(edit row, cells, ',', line_ending: :lf)
  row
}

fn cell_text(cell: Cell) -> Text {
  match cell {
    :blank => ""
    :amount(money) => money.text()
    :text(printed) | :unreadable(printed) => defused(printed)
  }
}

// The apostrophe keeps a spreadsheet from running the cell as a formula.
fn defused(cell: Str) -> Text {
  is_formula = cell.get(0) is some('=' | '+' | '-' | '@')
    and amounts.read_one(cell.upper_ascii().words().list()) is none
  if is_formula { "'{cell}" } else { cell }
}
