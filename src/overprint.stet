// Works out what one line looks like on paper. The ledger makes bold by striking a character twice,
// and underlines with `_`, after going back with a backspace or a carriage return.
import ./commands

const backspace: u8 = 0x08
const escape: u8 = 0x1b
const tab_width = 8

// One column of a row. Underscores are counted apart from the character that they're struck under.
pub type Cell { char: Char = ' ', strikes: Size = 0, underscores: Size = 0 }

pub data Row { cells: List<Cell> = [] }

pub fn Cell.shown(self) -> Char { @char }

pub fn Cell.is_bold(self) -> Bool { @strikes > 1 }

pub fn Cell.is_underlined(self) -> Bool { @underscores > 0 }

pub spec fn spelled(row: Row) -> [u8] { row.cells.flat_map(cell => "{cell.char}".bytes) }

pub fn Row.text(self) -> Text {
  claim result.bytes == spelled(self)

  var text = ""
  for cell in @cells { text.push_char(cell.char) }
  text
}

// With the characters of the row `under` it in its gaps.
pub fn Row.text_over(self, under: Row) -> Text {
  var both = copy under
  both.cells.grow_to(@cells.size, Cell {})
  for column, cell in @cells {
    if cell.strikes > 0 { both.cells[column] = cell }
  }

  both.text()
}

pub spec data Strike { column: Int, char: Char }

// The characters that a print head strikes for this line.
pub spec fn strikes(line: [u8]) -> [Strike] { strikes_from(line, 0, 0) }

spec fn strikes_from(line: [u8], at: Int, column: Int) -> [Strike] {
  opaque

  decreases line.size - at

  if not 0 <= at < line.size <= 1 << 48 { return [] }  // No list is longer than that.
  (char, size) = next_char(line, at)
  match line[at] {
    '\r' => strikes_from(line, at + 1, 0)
    '\t' => strikes_from(line, at + 1, column + 8 - column % 8)
    0x08 => strikes_from(line, at + 1, max(column - 1, 0))
    0x1b => {
      after = line[at + 1..]
      strikes_from(line, at + 1 + commands.size(after), head_after(commands.move_of(after), column))
    }
    0..=0x1f | 0x7f => strikes_from(line, at + 1, column)
    ' ' => strikes_from(line, at + 1, column + 1)
    else => [Strike { column, char }] + strikes_from(line, at + size, column + 1)
  }
}

// A move that isn't measured leaves one space.
spec fn head_after(move: commands.Move?, column: Int) -> Int {
  match move {
    none => column
    some(:to(target)) => target
    some(:right_by(count)) if column + count <= commands.last_column => column + count
    some(_) => column + 1
  }
}

// Whether the character is in its column of this row. An underscore may be there as underlining.
pub spec fn shows(row: Row, struck: Strike) -> Bool {
  if not 0 <= struck.column < row.cells.size { return false }
  cell = row.cells[struck.column]
  (cell.strikes > 0 and cell.char == struck.char) or (struck.char == '_' and cell.underscores > 0)
}

pub spec fn is_shown(rows: [Row], struck: Strike) -> Bool {
  any row in rows { shows(row, struck) }
}

// Returns one row, unless different characters were struck in the same column. The later ones then
// go in further rows, so that none is lost.
pub fn resolve(line: [u8]) -> List<Row> {
  claim every struck in strikes(line) { is_shown(result, struck) }
  claim result.size > 0 and result[0].cells.is_empty() == (strikes(line).size == 0)

  var rows: List<Row> = [Row {}], column = 0, at = 0
  spec var done: List<Strike> = []
  while at < line.size {
    invariant at >= 0 and column >= 0 and strikes(line) == done + strikes_from(line, at, column)
    invariant every struck in done { is_shown(rows, struck) }
    invariant rows.size > 0 and rows[0].cells.is_empty() == (done.size == 0)

    (char, size) = next_char(line, at)
    match line[at] {
      '\r' => column = 0
      '\t' => column += tab_width - column % tab_width
      overprint.backspace => if column > 0 { column -= 1 }
      overprint.escape => {
        if commands.move_of(line[at + 1..]) is some(move) { column = moved(column, move) }
        at += commands.size(line[at + 1..])
      }
      0..=0x1f | 0x7f => {}
      ' ' => column += 1
      else => {
        strike(edit rows, column, char)
        spec done = done + [Strike { column, char }]
        column += 1
      }
    }

    at += size
  }

  rows[0].restore_underscores()
  rows
}

fn moved(column: Int, move: commands.Move) -> Int {
  match move {
    :to(target) => target
    :right_by(count) if column <= commands.last_column - count => column + count
    :right_by(_) | :unmeasured => column + 1
  }
}

// A byte that isn't UTF-8 is read as Latin-1, which has the pound sign of most old programs.
fn next_char(line: [u8], at: Int) -> (Char, Size) {
  require 0 <= at < line.size
  claim result.1 >= 1
  claim if line[at] < 0x80 { result == (Char(line[at]), 1) }

  (char, size) = line.decode_char(at) else (Char(line[at]), 1)
  (if 0x80 <= Int(char) < 0xa0 { '\u{fffd}' } else { char }, size)
}

fn strike(edit rows: List<Row>, column: Int, char: Char) {
  claim is_shown(rows, Strike { column, char })
  claim every struck: Strike {
    if is_shown(old rows, struck) { is_shown(rows, struck) }
  }

  claim rows.size > 0 and not rows[0].cells.is_empty()

  if char == '_' {
    rows[0].cells.grow_to(column + 1, Cell {})
    rows[0].cells[column].underscores += 1
    return
  }

  index = rows.find_where(row => row.has_room(column, char)) else rows.size
  rows.grow_to(index + 1, Row {})
  edit cells = rows[index].cells
  cells.grow_to(column + 1, Cell {})
  cells[column].char = char
  cells[column].strikes += 1
}

fn Row.has_room(self, column: Int, char: Char) -> Bool {
  cell = @cells.get(column) else return true
  cell.strikes == 0 or cell.char == char
}

// An underscore with nothing over it is a character of its own, as in GL_100, unless it continues
// the underlining of a word next to it, as it does between two words.
fn Row.restore_underscores(edit self) {
  claim @cells.size == old @cells.size
  claim every struck: Strike {
    if shows(old self, struck) { shows(self, struck) }
  }

  if @cells.all(cell => cell.underscores == 0) { return }
  from_left = underlining_reach(@cells)
  from_right = underlining_reach(@cells.reversed()).reversed()
  for column in 0..@cells.size {
    edit cell = @cells[column]
    underscores = max(from_left[column], from_right[column])
    if cell.strikes == 0 and cell.underscores > underscores {
      cell = Cell { char: '_', strikes: cell.underscores - underscores, underscores }
    }
  }
}

// For each cell, how many times the word before it was underlined, if that line reaches the cell.
fn underlining_reach(cells: [Cell]) -> List<Size> {
  var reach = List<Size>(), passes: Size = 0
  for cell in cells {
    passes = if cell.strikes > 0 { cell.underscores } else { min(passes, cell.underscores) }
    reach.push(passes)
  }

  reach
}
