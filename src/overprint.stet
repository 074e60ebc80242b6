// Works out what one line looks like on paper. The ledger makes bold by striking a character twice,
// and underlines with `_`, after going back with a backspace or a carriage return.
import ./commands

const backspace: u8 = 0x08
const escape: u8 = 0x1b
const tab_width = 8

// One column of a row. Underscores are counted apart from the character that they're struck under.
pub type Spot { char: Char = ' ', strikes: Size = 0, underscores: Size = 0 }

// A line as it looks on paper, or a further row for what was struck over it.
pub data PaperRow { spots: List<Spot> = [] }

pub fn Spot.shown(self) -> Char { @char }

pub fn Spot.is_bold(self) -> Bool { @strikes > 1 }

pub fn Spot.is_underlined(self) -> Bool { @underscores > 0 }

pub spec fn spelled(row: PaperRow) -> [u8] { row.spots.flat_map(spot => "{spot.char}".bytes) }

pub fn PaperRow.text(self) -> Text {
  claim result.bytes == spelled(self)

  var text = ""
  for spot in @spots { text.push_char(spot.char) }
  text
}

// With the characters of the row `under` it in its gaps.
pub fn PaperRow.text_over(self, under: PaperRow) -> Text {
  var both = copy under
  both.spots.grow_to(@spots.size, Spot {})
  for column, spot in @spots {
    if spot.strikes > 0 { both.spots[column] = spot }
  }

  both.text()
}

pub spec data Strike { column: Int, char: Char }

// The characters that a print head strikes for this line.
pub spec fn strikes(line: [u8]) -> [Strike] { strikes_from(line, 0, 0) }

spec fn strikes_from(line: [u8], at: Int, column: Int) -> [Strike] {
  opaque

  decreases line.size - at

  if not 0 <= at < line.size <= 1 << 48 { return [] }  // No list is longer than that.
  (char, size) = next_char(line, at)
  match line[at] {
    '\r' => strikes_from(line, at + 1, 0)
    '\t' => strikes_from(line, at + 1, column + 8 - column % 8)
    0x08 => strikes_from(line, at + 1, max(column - 1, 0))
    0x1b => {
      after = line[at + 1..]
      strikes_from(line, at + 1 + commands.size(after), head_after(commands.move_of(after), column))
    }
    0..=0x1f | 0x7f => strikes_from(line, at + 1, column)
    ' ' => strikes_from(line, at + 1, column + 1)
    else => [Strike { column, char }] + strikes_from(line, at + size, column + 1)
  }
}

// A move that isn't measured leaves one space.
spec fn head_after(move: commands.Move?, column: Int) -> Int {
  match move {
    none => column
    some(:to(target)) => target
    some(:right_by(count)) if column + count <= commands.last_column => column + count
    some(_) => column + 1
  }
}

// Whether the character is in its column of this row. An underscore may be there as underlining.
pub spec fn shows(row: PaperRow, struck: Strike) -> Bool {
  if not 0 <= struck.column < row.spots.size { return false }
  spot = row.spots[struck.column]
  (spot.strikes > 0 and spot.char == struck.char) or (struck.char == '_' and spot.underscores > 0)
}

pub spec fn is_shown(rows: [PaperRow], struck: Strike) -> Bool {
  any row in rows { shows(row, struck) }
}

// Returns one row, unless different characters were struck in the same column. The later ones then
// go in further rows, so that none is lost.
pub fn resolve(line: [u8]) -> List<PaperRow> {
  claim every struck in strikes(line) { is_shown(result, struck) }
  claim result.size > 0 and result[0].spots.is_empty() == (strikes(line).size == 0)

  var rows: List<PaperRow> = [PaperRow {}], column = 0, at = 0
  spec var done: List<Strike> = []
  while at < line.size {
    invariant at >= 0 and column >= 0 and strikes(line) == done + strikes_from(line, at, column)
    invariant every struck in done { is_shown(rows, struck) }
    invariant rows.size > 0 and rows[0].spots.is_empty() == (done.size == 0)

    (char, size) = next_char(line, at)
    match line[at] {
      '\r' => column = 0
      '\t' => column += tab_width - column % tab_width
      overprint.backspace => if column > 0 { column -= 1 }
      overprint.escape => {
        if commands.move_of(line[at + 1..]) is some(move) { column = moved(column, move) }
        at += commands.size(line[at + 1..])
      }
      0..=0x1f | 0x7f => {}
      ' ' => column += 1
      else => {
        strike(edit rows, column, char)
        spec done = done + [Strike { column, char }]
        column += 1
      }
    }

    at += size
  }

  rows[0].restore_underscores()
  rows
}

fn moved(column: Int, move: commands.Move) -> Int {
  match move {
    :to(target) => target
    :right_by(count) if column <= commands.last_column - count => column + count
    :right_by(_) | :unmeasured => column + 1
  }
}

// A byte that isn't UTF-8 is read as Latin-1, which has the pound sign of most old programs.
fn next_char(line: [u8], at: Int) -> (Char, Size) {
  require 0 <= at < line.size
  claim result.1 >= 1
  claim if line[at] < 0x80 { result == (Char(line[at]), 1) }

  (char, size) = line.decode_char(at) else (Char(line[at]), 1)
  (if 0x80 <= Int(char) < 0xa0 { '\u{fffd}' } else { char }, size)
}

fn strike(edit rows: List<PaperRow>, column: Int, char: Char) {
  claim is_shown(rows, Strike { column, char })
  claim every struck: Strike {
    if is_shown(old rows, struck) { is_shown(rows, struck) }
  }

  claim rows.size > 0 and not rows[0].spots.is_empty()

  if char == '_' {
    rows[0].spots.grow_to(column + 1, Spot {})
    rows[0].spots[column].underscores += 1
    return
  }

  index = rows.find_where(row => row.has_room(column, char)) else rows.size
  rows.grow_to(index + 1, PaperRow {})
  edit spots = rows[index].spots
  spots.grow_to(column + 1, Spot {})
  spots[column].char = char
  spots[column].strikes += 1
}

fn PaperRow.has_room(self, column: Int, char: Char) -> Bool {
  spot = @spots.get(column) else return true
  spot.strikes == 0 or spot.char == char
}

// An underscore with nothing over it is a character of its own, as in GL_100, unless it continues
// the underlining of a word next to it, as it does between two words.
fn PaperRow.restore_underscores(edit self) {
  claim @spots.size == old @spots.size
  claim every struck: Strike {
    if shows(old self, struck) { shows(self, struck) }
  }

  if @spots.all(spot => spot.underscores == 0) { return }
  from_left = underlining_reach(@spots)
  from_right = underlining_reach(@spots.reversed()).reversed()
  for column in 0..@spots.size {
    edit spot = @spots[column]
    underscores = max(from_left[column], from_right[column])
    if spot.strikes == 0 and spot.underscores > underscores {
      spot = Spot { char: '_', strikes: spot.underscores - underscores, underscores }
    }
  }
}

// For each spot, how many times the word before it was underlined, if that line reaches the spot.
fn underlining_reach(spots: [Spot]) -> List<Size> {
  var reach = List<Size>(), passes: Size = 0
  for spot in spots {
    passes = if spot.strikes > 0 { spot.underscores } else { min(passes, spot.underscores) }
    reach.push(passes)
  }

  reach
}
