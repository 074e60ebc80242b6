// Cuts a printed line into a layout's columns, and tells what part it has in adding up.
import unicode
import ./amounts { Money }
import ./commands
import ./figures { Figure }
import ./layouts { Column, Layout }
import ./lines { Line }
import ./overprint
import ./spacing

pub type Kind = brought | entry | carried | total

// A `text` column's cells are all text, and no others are.
pub type Cell = text(Text) | blank | amount(Money) | unreadable(Text)

// A line that counts. `strays` are its amounts with cents that aren't wholly inside one column.
pub data Row { kind: Kind, cells: List<Cell>, strays: List<Text> = [] }

// `start` and `end` count characters, as a column's do.
data Word { text: Str, start: Int, end: Int }

// A sign that's further than this many spaces from an amount isn't part of it.
const sign_gap = 2

// `line` is what `lines.read` makes of `printed`. Returns none if it's skipped, or has neither an
// amount with cents nor, in a `sum` column, any other figure with cents.
pub fn read(layout: Layout, printed: [u8], line: Line, is_in_heading: Bool = false) -> Row? {
  claim if result is some(row) { row.cells.size == layout.columns.size }
  claim if line.has_money and (layout.skips.is_empty() or line.role is :brought(_) | :carried(_)) {
    result is not none
  }

  // Nothing in a layout can pass a brought or carried line off as another kind.
  claim if result is some(row) {
    (row.kind is :brought) == (line.role is :brought(_))
      and (row.kind is :carried) == (line.role is :carried(_))
  }

  struck = overprint.resolve(printed)
  text = struck[0].text()
  has_carry_label = line.role is :brought(_) | :carried(_)
  spaced = spacing.for_columns(text, has_carry_label)
  struck_over =
    struck[1..].map(row => spacing.for_columns(row.text_over(struck[0]), has_carry_label))
  var found = figures_on(layout, spaced, struck_over)
  if is_in_heading { found.retain(figure => not figure.could_be_reference()) }

  // After a move that isn't measured, any figure may be in a `sum` column on paper.
  if not commands.has_unmeasured_move(printed) { found.retain(figure => is_summed(layout, figure)) }
  if not line.has_money and found.is_empty() { return none }
  kind: Kind = match line.role {
    :brought(_) => :brought
    :carried(_) => :carried
    :total | :end_mark | :other => try kind_by_start(layout, text, spaced)
  }

  cells = layout.columns.map(column => cell_in(column, text, spaced, struck[1..]))
  Row { kind, cells, strays: strays_in(layout, words_of(spaced), found) }
}

// Takes in those that were struck over other characters, such as a leader's.
fn figures_on(layout: Layout, spaced: Str, struck_over: [Text]) -> List<Figure> {
  edges = layout.columns.filter_map(column => if column.is_summed { column.end } else { none })
  var found = figures.find(spaced, edges)
  for text in struck_over { found.append(figures.find(text, edges)) }
  found
}

fn words_of(spaced: Str) -> List<Word> {
  var words = List<Word>(), start = 0
  for text in spaced.split(' ') {
    end = start + text.char_count()
    if end > start { words.push(Word { text, start, end }) }
    start = end + 1
  }

  words
}

// Those from `start` up to `end`, as far as the text has them.
fn characters(text: Str, start: Int, end: Int) -> Str {
  text[offset_of(text, start)..offset_of(text, end)]
}

fn offset_of(text: Str, character: Int) -> Int {
  if text.is_ascii() { return min(character, text.size) }
  unicode.char_indices(text).get(character)?.0 else text.size
}

fn is_summed(layout: Layout, figure: Figure) -> Bool {
  layout.columns.any(column => sums_part_of(column, figure))
}

fn sums_part_of(column: Column, figure: Figure) -> Bool {
  column.is_summed and column.start < figure.end and figure.start < column.end
}

// Whether a `sum` column has only part of the figure. An amount that fills its column may run into
// its neighbor's digits, so if the rest could be those, it's enough that the cell has an amount.
fn is_cut_by(column: Column, figure: Figure, all: [Figure]) -> Bool {
  if not sums_part_of(column, figure) { return false }
  if column.start <= figure.start and figure.end <= column.end { return false }
  figure.owns_its_digits()
    or not all.any(other => column.start + "0.00".size <= other.end <= column.end)
}

// Returns none if the line is skipped.
fn kind_by_start(layout: Layout, text: Str, spaced: Str) -> Kind? {
  claim if layout.skips.is_empty() { result is not none }
  claim result is none | some(:entry | :total)

  readings = [text, spaced].map(each => "{unicode.upper(each).words().list().join(" ")} ")
  (total, skip) = (longest_start(layout.totals, readings), longest_start(layout.skips, readings))
  if skip > total { none } else if total > 0 { :total } else { :entry }
}

// The size of the longest of `starts` whose words begin any of the readings, or 0 if none does.
fn longest_start(starts: [Text], readings: [Text]) -> Int {
  var longest = 0
  for start in starts {
    if readings.any(reading => reading.strip_prefix(start)?.get(0) == ' ') {
      longest = max(longest, start.size)
    }
  }

  longest
}

// `struck_over` has the characters that were struck on top of different ones.
fn cell_in(column: Column, text: Str, spaced: Str, struck_over: [overprint.PaperRow]) -> Cell {
  printed = unicode.trim(characters(text, column.start, column.end))
  if not column.is_summed { return :text(printed) }
  if struck_over.any(row => not characters(row.text(), column.start, column.end).is_blank()) {
    return :unreadable(printed)
  }

  words = characters(spaced, column.start, column.end).words().list()
  if words is [] | ["-"] and not printed.has('*') { return :blank }
  amount = amounts.read_one(words) else return :unreadable(printed)
  :amount(if amount.side.reverses { -amount.money } else { amount.money })
}

// `found` are the figures that belong in a `sum` column.
fn strays_in(layout: Layout, words: [Word], found: [Figure]) -> List<Text> {
  var strays = List<Text>()
  for at, word in words {
    if not amounts.is_money(word.text) { continue }
    has_stray_sign = words[max(at - 1, 0)..].first_items(3).any(other => {
      max(other.start - word.end, word.start - other.end) <= sign_gap
        and amounts.is_negating(other.text)
        and not is_in_a_column(layout, other)
    })

    if has_stray_sign or not is_in_a_column(layout, word) { strays.push(word.text) }
  }

  for figure in found {
    is_cut = layout.columns.any(column => is_cut_by(column, figure, found))
    if is_cut or not is_summed(layout, figure) { strays.push_unique(figure.word) }
  }

  strays
}

fn is_in_a_column(layout: Layout, word: Word) -> Bool {
  layout.columns.any(column => column.start <= word.start and word.end <= column.end)
}
