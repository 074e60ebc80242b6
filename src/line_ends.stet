// Finds where a printed line ends, and says what blank paper is.
import ./commands { State, state_after }
import ./overprint

// The size of the first line of `printed`, with the line feed, vertical tab or form feed at its
// end. A command's setting is none of those.
pub spec fn line_size(printed: [u8]) -> Int { size_from(:text, printed) }

spec fn size_from(state: State, printed: [u8]) -> Int {
  claim 0 <= result <= printed.size and (result > 0 or printed.size == 0)

  if printed.size == 0 { return 0 }
  next = state.next(printed[0])
  if next.ends_line() { 1 } else { 1 + size_from(next, printed[1..]) }
}

// A line that has ended stays as it is, whatever follows.
proof fn line_stays(state: State, sheets: [u8], rest: [u8]) {
  require sheets.size > 0, state_after(state, sheets) is :sheet_end
  claim size_from(state, sheets + rest) == size_from(state, sheets)
  claim is_fed_out(sheets[size_from(state, sheets)..])

  next = state.next(sheets[0])
  if not next.ends_line() { line_stays(next, sheets[1..], rest) }
}

// Whether there's nothing after the last form feed.
pub spec fn is_fed_out(printed: [u8]) -> Bool {
  printed.size == 0 or state_after(:text, printed) is :sheet_end
}

// Whether no character is struck on any line.
pub spec fn is_blank(printed: [u8]) -> Bool {
  opaque
  size = line_size(printed)
  size == 0 or (overprint.strikes(printed[..size]).size == 0 and is_blank(printed[size..]))
}

pub proof fn blank_sheets_join(sheets: [u8], rest: [u8]) {
  require is_blank(sheets), is_blank(rest), is_fed_out(sheets)
  claim is_blank(sheets + rest)

  if sheets.size > 0 {
    line_stays(:text, sheets, rest)
    blank_sheets_join(sheets[line_size(sheets)..], rest)
  }
}

proof fn skip_plain_text(printed: [u8], size: Int) {
  require 0 <= size <= printed.size
  require every at in 0..size { printed[at] is not 0x0a..=0x0c | 0x1b }
  claim size_from(:text, printed) == size + size_from(:text, printed[size..])

  if size > 0 { skip_plain_text(printed[1..], size - 1) }
}

pub fn first_size(printed: [u8]) -> Size {
  claim result == line_size(printed)
  claim result <= printed.size and (result > 0 or printed.is_empty())

  // Most lines have no command, and this finds their ends more quickly.
  start = printed.find_where(byte => byte is 0x0a..=0x0c | 0x1b) else printed.size
  proof skip_plain_text(printed, start)
  var state = State.text
  for at in start..printed.size {
    invariant line_size(printed) == at + size_from(state, printed[at..])

    state = state.next(printed[at])
    if state.ends_line() { return at + 1 }
  }

  printed.size
}
