// Adds up a report's entries, and checks them against its totals.
import ./checks { Problem }
import ./columns { Cell, Kind, Row }
import ./layouts { Column }

// A line that counts. `page` is the number on its page, or else that page's position.
pub data Item { page: Int, row: Row }

fn closes(kind: Kind) -> Bool { kind is :carried | :total }

pub spec fn cents_in(item: Item, column: Int) -> Int {
  if item.row.cells.get(column) is some(:amount(money)) { money.units } else { 0 }
}

// What a column stands at after these lines.
pub spec fn sum_after(items: [Item], column: Int) -> Int {
  last = items.last() else return 0
  before = items[..items.size - 1]
  match last.row.kind {
    :brought => cents_in(last, column)
    :entry if before.last()?.row.kind is some(:carried | :total) => cents_in(last, column)
    :entry => sum_after(before, column) + cents_in(last, column)
    :carried | :total => sum_after(before, column)
  }
}

pub spec fn is_legible(items: [Item]) -> Bool {
  every item in items {
    item.row.strays.size == 0 and every cell in item.row.cells { cell is not :unreadable(_) }
  }
}

pub spec fn has_its_totals(items: [Item]) -> Bool {
  every at, item in items {
    if item.row.kind is :entry {
      at + 1 < items.size and items[at + 1].row.kind is not :brought
    }
  }
}

pub spec fn totals_are_right(items: [Item], column: Int) -> Bool {
  every at, item in items {
    if item.row.kind is :carried | :total {
      cents_in(item, column) == sum_after(items[..at], column)
    }
  }
}

// What "adds up" means, in the clerk's terms.
pub spec fn adds_up(items: [Item], column_count: Int) -> Bool {
  is_legible(items)
    and has_its_totals(items)
    and every column in 0..column_count { totals_are_right(items, column) }
}

pub fn problems(items: [Item], layout: [Column]) -> List<Problem> {
  claim result.is_empty() == adds_up(items, layout.size)

  var found = reading_problems(items, layout) + closing_problems(items)
  for column in 0..layout.size {
    found.append(sum_problems(items, column, layout[column].name))
  }

  found
}

fn reading_problems(items: [Item], layout: [Column]) -> List<Problem> {
  claim result.is_empty() == is_legible(items)

  var found = List<Problem>()
  for item in items {
    for column, cell in item.row.cells {
      if cell is :unreadable(text) {
        found.push(:unreadable_cell(item.page, layout[column].name, text))
      }
    }

    for stray in item.row.strays { found.push(:stray_amount(item.page, stray)) }
  }

  found
}

fn closing_problems(items: [Item]) -> List<Problem> {
  claim result.is_empty() == has_its_totals(items)

  var found = List<Problem>()
  for at, item in items {
    next = items.get(at + 1)
    if item.row.kind is :entry and next?.row.kind is none | some(:brought) {
      found.push(:no_total(item.page, next?.page))
    }
  }

  found
}

// Returns none if the cell can't be read. An i128 holds the sum of any number of them.
fn cents_of(cell: Cell) -> i128? {
  match cell {
    :amount(money) => i128(money.units)
    :text(_) | :blank => 0
    :unreadable(_) => none
  }
}

fn sum_problems(items: [Item], column: Int, name: Str) -> List<Problem> {
  claim if is_legible(items) { result.is_empty() == totals_are_right(items, column) }

  // After a cell that can't be read, the sum is unknown until it starts again.
  var found = List<Problem>(), sum: i128? = 0
  for at, item in items {
    cell = item.row.cells[column]
    if closes(item.row.kind) {
      if sum is some(added) and cents_of(cell) is some(total) and added != total {
        found.push(:sum_differs(item.page, name, added, total))
      }
    } else if item.row.kind is :brought or (at > 0 and closes(items[at - 1].row.kind)) {
      sum = cents_of(cell)
    } else {
      sum = if sum is some(added) and cents_of(cell) is some(cents) { added + cents } else { none }
    }
  }

  found
}
