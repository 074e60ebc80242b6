// Adds up a report's entries, and checks them against its totals.
import ./checks { Problem }
import ./columns { Cell, Kind, Row }
import ./layouts { Column }

// A line that counts. `page` is the number on its page, or else that page's position.
pub data Item { page: Int, row: Row }

fn closes(kind: Kind) -> Bool { kind is :carried | :total }

pub spec fn cents_in(item: Item, column: Int) -> Int {
  if item.row.cells.get(column) is some(:amount(money)) { money.units } else { 0 }
}

// What a column stands at after these lines.
pub spec fn sum_after(items: [Item], column: Int) -> Int {
  last = items.last() else return 0
  before = items[..items.size - 1]
  match last.row.kind {
    :brought => cents_in(last, column)
    :entry if before.last()?.row.kind is some(:carried | :total) => cents_in(last, column)
    :entry => sum_after(before, column) + cents_in(last, column)
    :carried | :total => sum_after(before, column)
  }
}

pub spec fn is_legible(items: [Item]) -> Bool {
  every item in items {
    item.row.strays.size == 0 and every cell in item.row.cells { cell is not :unreadable(_) }
  }
}

pub spec fn has_its_totals(items: [Item]) -> Bool {
  every at, item in items {
    if item.row.kind is :entry {
      at + 1 < items.size and items[at + 1].row.kind is not :brought
    }
  }
}

spec fn is_right(items: [Item], at: Int, column: Int) -> Bool {
  items[at].row.kind is :brought | :entry
    or cents_in(items[at], column) == sum_after(items[..at], column)
}

pub spec fn totals_are_right(items: [Item], column: Int) -> Bool {
  every at in 0..items.size { is_right(items, at, column) }
}

// What "adds up" means, in the clerk's terms.
pub spec fn adds_up(items: [Item], column_count: Int) -> Bool {
  is_legible(items)
    and has_its_totals(items)
    and every column in 0..column_count { totals_are_right(items, column) }
}

// Whether the line at `end` is a total, and is in each column just what the lines from `start` come
// to. Those are all entries, but for a first that may be brought forward.
pub spec fn is_totaled(items: [Item], start: Int, end: Int, column_count: Int) -> Bool {
  0 <= start <= end < items.size
    and items[end].row.kind is :carried | :total
    and (every at in start..end {
      items[at].row.kind is :entry or (at == start and items[at].row.kind is :brought)
    })
    and every column in 0..column_count {
      cents_in(items[end], column) == items[start..end].sum(item => cents_in(item, column))
    }
}

// No entry escapes: each is part of a total that's right to the cent.
pub proof fn each_entry_is_totaled(items: [Item], column_count: Int, entry: Size) {
  require adds_up(items, column_count), entry < items.size, items[entry].row.kind is :entry
  claim run_start(items, entry) <= entry < run_end(items, entry)
  claim is_totaled(items, run_start(items, entry), run_end(items, entry), column_count)

  spec start = run_start(items, entry)
  spec end = run_end(items, entry)
  prove every column in 0..column_count {
    sum_after(items[..end], column) == items[start..end].sum(item => cents_in(item, column))
  } by {
    run_adds_up(items, start, end, column)
  }
}

// The first of the entries that lead up to this one, or the brought line just before them.
pub spec fn run_start(items: [Item], at: Int) -> Int {
  claim if 0 <= at < items.size and items[at].row.kind is :entry {
    0 <= result <= at
      and opens_run(items, result)
      and every later in result + 1..=at { items[later].row.kind is :entry }
  }

  decreases at

  if not 0 < at < items.size { return at }
  match items[at - 1].row.kind {
    :entry => run_start(items, at - 1)
    :brought => at - 1
    :carried | :total => at
  }
}

spec fn opens_run(items: [Item], at: Int) -> Bool {
  items[at].row.kind is :brought
    or (items[at].row.kind is :entry and (at == 0 or items[at - 1].row.kind is :carried | :total))
}

// The first line from this one on that isn't an entry.
pub spec fn run_end(items: [Item], at: Int) -> Int {
  claim if 0 <= at <= items.size {
    at <= result <= items.size
      and (every earlier in at..result { items[earlier].row.kind is :entry })
      and (result == items.size or items[result].row.kind is not :entry)
  }

  decreases items.size - at

  if 0 <= at < items.size and items[at].row.kind is :entry { run_end(items, at + 1) } else { at }
}

proof fn run_adds_up(items: [Item], start: Int, end: Int, column: Int) {
  require 0 <= start < end <= items.size, opens_run(items, start)
  require every at in start + 1..end { items[at].row.kind is :entry }
  claim sum_after(items[..end], column) == items[start..end].sum(item => cents_in(item, column))

  decreases end

  if end > start + 1 { run_adds_up(items, start, end - 1, column) }
}

pub fn problems(items: [Item], layout: [Column]) -> List<Problem> {
  claim result.is_empty() == adds_up(items, layout.size)

  var found = reading_problems(items, layout) + closing_problems(items)
  for column in 0..layout.size {
    found.append(sum_problems(items, column, layout[column].name))
  }

  found
}

fn reading_problems(items: [Item], layout: [Column]) -> List<Problem> {
  claim result.is_empty() == is_legible(items)

  var found = List<Problem>()
  for item in items {
    for column, cell in item.row.cells {
      if cell is :unreadable(text) {
        found.push(:unreadable_cell(item.page, layout[column].name, text))
      }
    }

    for stray in item.row.strays { found.push(:stray_amount(item.page, stray)) }
  }

  found
}

fn closing_problems(items: [Item]) -> List<Problem> {
  claim result.is_empty() == has_its_totals(items)

  var found = List<Problem>()
  for at, item in items {
    next = items.get(at + 1)
    if item.row.kind is :entry and next?.row.kind is none | some(:brought) {
      found.push(:no_total(item.page, next?.page))
    }
  }

  found
}

// Returns none if the cell can't be read. An i128 holds the sum of any number of them.
fn cents_of(cell: Cell) -> i128? {
  match cell {
    :amount(money) => i128(money.units)
    :text(_) | :blank => 0
    :unreadable(_) => none
  }
}

fn sum_problems(items: [Item], column: Int, name: Str) -> List<Problem> {
  claim if is_legible(items) { result.is_empty() == totals_are_right(items, column) }

  // After a cell that can't be read, the sum is unknown until it starts again.
  var found = List<Problem>(), sum: i128? = 0
  for at, item in items {
    invariant if is_legible(items) {
      sum is some(added) and added == sum_after(items[..at], column)
    }

    cell = item.row.cells[column]
    if closes(item.row.kind) {
      if sum is some(added) and cents_of(cell) is some(total) and added != total {
        found.push(:sum_differs(item.page, name, added, total))
      }
    } else if item.row.kind is :brought or (at > 0 and closes(items[at - 1].row.kind)) {
      sum = cents_of(cell)
    } else {
      sum = if sum is some(added) and cents_of(cell) is some(cents) { added + cents } else { none }
    }
  }

  found
}
