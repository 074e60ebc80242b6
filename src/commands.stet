// Tells a printer's commands from what it prints.

const ansi_parameters = ascii_set("0123456789;?")
const pcl_parameters = ascii_set_where(c => c is '0'..='9' | 'a'..='z' | '.' | '+' | '-')

// The Epson commands that take one byte.
const epson_settings = ascii_set(" !+-/3ACIJNQRSUWaijklmpqrstwx")

// The size of the command that follows an ESC, for an ANSI, PCL or Epson printer. Such commands
// choose a font or a pitch, or move the print head, and print nothing.
pub fn size(after: [u8]) -> Int {
  claim 0 <= result <= after.size

  first = after.first() else return 0
  match first {
    '[' => size_with_final(after, after.skip(1, ansi_parameters), '~')
    '&' | '(' | ')' | '*' => size_with_final(after, after.skip(1, pcl_parameters), 'Z')
    // No move is that long, so this is ANSI's end of a string.
    '\\' if after.get(2) is some(' '..='~') => 1
    '$' | '\\' | 'f' => min(3, after.size)
    'C' if after.get(1) == 0 => min(3, after.size)
    _ if epson_settings.has(first) => min(2, after.size)
    '0'..='~' => 1
    else => 0
  }
}

// What has no proper final byte isn't a command, and is printed.
fn size_with_final(after: [u8], final_at: Int, highest: u8) -> Int {
  if after.get(final_at) is some(final) and '@' <= final <= highest { final_at + 1 } else { 0 }
}

// No paper is this wide, so a move that goes further isn't measured.
pub const last_column = 10_000

// A number of columns, from the head or from the margin.
type Distance = Int where 0 <= it <= last_column

// A move of the print head along its line. Columns count from 0.
pub type Move = right_by(Distance) | to(Distance) | unmeasured

// The move that the command after an ESC makes, if any.
pub fn move_of(after: [u8]) -> Move? {
  command = after[..size(after)]
  match command {
    ['[', ..] => ansi_move(command[1..command.size - 1], command[command.size - 1])
    ['&', 'a', ..] => pcl_move(command[2..], "CH")
    ['*', 'p', ..] => pcl_move(command[2..], "X")
    ['$' | '\\', _, _] | ['f', 0 | '0', _] => :unmeasured
    else => none
  }
}

// Whether the columns on this line may differ from the paper's.
pub fn has_unmeasured_move(line: [u8]) -> Bool {
  var rest = line
  while rest.cut(0x1b).1 is some(after) {
    if move_of(after) is some(:unmeasured) { return true }
    rest = after[size(after)..]
  }

  false
}

fn ansi_move(number: [u8], final: u8) -> Move? {
  if final is 'D' | 'H' | 'I' | 'Z' | 'f' | 'j' { return :unmeasured }
  if final is not 'C' | 'a' | 'G' | '`' { return none }
  count = max(columns_in(number) else return :unmeasured, 1)  // A printer takes 0 for 1.
  if final is 'C' | 'a' { :right_by(count) } else { :to(count - 1) }
}

// One command may have several settings, as in 30c5R. Each is a number and a letter, and those of
// `across` move the head along the line.
fn pcl_move(settings: [u8], across: [u8]) -> Move? {
  var move: Move? = none, start = 0
  for at, byte in settings {
    if not byte.is_letter() { continue }
    if across.has(byte.upper_ascii()) {
      move = if move is none and byte is 'C' | 'c' {
        pcl_columns(settings[start..at])
      } else {
        :unmeasured
      }
    }

    start = at + 1
  }

  move
}

fn pcl_columns(number: [u8]) -> Move {
  count = columns_in(number.strip_prefix("+") else number) else return :unmeasured
  if number.starts_with("+") { :right_by(count) } else { :to(count) }
}

fn columns_in(digits: [u8]) -> Distance? {
  if digits.is_empty() { 0 } else { Distance.of(try digits.parse_digits(10)) }
}

// What the bytes so far have left the printer at. It follows only the commands that take settings,
// since no other can have the end of a line inside it.
pub type State =
  | text
  | line_end
  | sheet_end
  | escape
  | one_setting_due
  | two_settings_due
  | page_length_due
  | set_to_13

// The ledger's terminal sends each byte 10 as 13 and 10, even if it's a setting.
pub fn State.next(self, byte: u8) -> State {
  if self is :text and byte >= ' ' { return :text }  // This spares most bytes the rest.
  match (self, byte) {
    (:two_settings_due, _) | (:page_length_due, 0) => :one_setting_due
    (:one_setting_due | :page_length_due, 13) => :set_to_13
    (:one_setting_due | :page_length_due, _) | (:set_to_13, 10) => :text
    (_, 0x0a | 0x0b) => :line_end
    (_, 0x0c) => :sheet_end
    (_, 0x1b) => :escape
    (:escape, '$' | '\\' | 'f') => :two_settings_due
    (:escape, 'C') => :page_length_due
    (:escape, _) if epson_settings.has(byte) => :one_setting_due
    else => :text
  }
}

pub fn State.ends_line(self) -> Bool { self is :line_end | :sheet_end }

pub spec fn state_after(start: State, bytes: [u8]) -> State {
  if bytes.size == 0 { start } else { state_after(start.next(bytes[0]), bytes[1..]) }
}

pub proof fn states_join(start: State, first: [u8], rest: [u8]) {
  claim state_after(start, first + rest) == state_after(state_after(start, first), rest)

  if first.size > 0 { states_join(start.next(first[0]), first[1..], rest) }
}
