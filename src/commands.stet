// Tells a printer's commands from what it prints.

const ansi_parameters = ascii_set("0123456789;?")
const pcl_parameters = ascii_set_where(c => c is '0'..='9' | 'a'..='z' | '.' | '+' | '-')

// The Epson commands that take one byte.
const epson_settings = ascii_set(" !+-/3ACIJNQRSUWaijklmpqrstwx")

// The size of the command that follows an ESC, for an ANSI, PCL or Epson printer. Such commands
// choose a font or a pitch, and print nothing.
pub fn size(after: [u8]) -> Int {
  claim 0 <= result <= after.size

  first = after.first() else return 0
  match first {
    '[' => size_with_final(after, after.skip(1, ansi_parameters), '~')
    '&' | '(' | ')' | '*' => size_with_final(after, after.skip(1, pcl_parameters), 'Z')
    '$' => min(3, after.size)
    'C' if after.get(1) == 0 => min(3, after.size)
    _ if epson_settings.has(first) => min(2, after.size)
    '0'..='~' => 1
    else => 0
  }
}

// What has no proper final byte isn't a command, and is printed.
fn size_with_final(after: [u8], final_at: Int, highest: u8) -> Int {
  if after.get(final_at) is some(final) and '@' <= final <= highest { final_at + 1 } else { 0 }
}

// What the bytes so far have left the printer at. It follows only the commands that take settings,
// since no other can have the end of a line inside it.
pub type State =
  | text
  | line_end
  | sheet_end
  | escape
  | one_setting_due
  | two_settings_due
  | page_length_due
  | set_to_13

// The ledger's terminal sends each byte 10 as 13 and 10, even if it's a setting.
pub fn State.next(self, byte: u8) -> State {
  if self is :text and byte >= ' ' { return :text }  // This spares most bytes the rest.
  match (self, byte) {
    (:two_settings_due, _) | (:page_length_due, 0) => :one_setting_due
    (:one_setting_due | :page_length_due, 13) => :set_to_13
    (:one_setting_due | :page_length_due, _) | (:set_to_13, 10) => :text
    (_, 0x0a | 0x0b) => :line_end
    (_, 0x0c) => :sheet_end
    (_, 0x1b) => :escape
    (:escape, '$') => :two_settings_due
    (:escape, 'C') => :page_length_due
    (:escape, _) if epson_settings.has(byte) => :one_setting_due
    else => :text
  }
}

pub fn State.ends_line(self) -> Bool { self is :line_end | :sheet_end }

pub spec fn state_after(start: State, bytes: [u8]) -> State {
  if bytes.size == 0 { start } else { state_after(start.next(bytes[0]), bytes[1..]) }
}

pub proof fn states_join(start: State, first: [u8], rest: [u8]) {
  claim state_after(start, first + rest) == state_after(state_after(start, first), rest)

  if first.size > 0 { states_join(start.next(first[0]), first[1..], rest) }
}
