// Puts spaces for the marks that only part a line's words. Readers differ in which marks they need
// kept, so each has a function here that gives it its text.
import unicode
import ./amounts

// Some of a text's bytes.
pub data Span { start: Int, end: Int }

// For finding a line's words, and all that's read from them.
pub fn for_words(text: Str) -> Text { blank_dividers(text, keeps_stars: false) }

// For reading the totals on a line with a brought or carried `label`. `spaced` is its text
// `for_words`. The label is parted from whatever touches it, so the columns aren't kept.
pub fn for_totals(spaced: Str, label: Span) -> Text {
  before = spaced[..label.start].trim_end_chars(label_openers)
  after = spaced[label.end..].trim_start_chars(label_closers)
  parted = "{before} {spaced[label.start..label.end].replace("-", " ")} {after}"
  close_up_minuses(blank_leaders(parted))
}

// For finding a field of stars after a label, which the other readers take for spaces.
pub fn for_overflow(text: Str, label_end: Int) -> Text {
  after = blank_dividers(text, keeps_stars: true)
  close_up_minuses(blank_leaders(after[label_end..].trim_start_chars(label_closers)))
}

// For cutting a line into a layout's columns, so every character stays in its own. That's why only
// ASCII is put in capitals.
pub fn for_columns(text: Str, has_carry_label: Bool) -> Text {
  spaced = for_words(text.upper_ascii())
  if has_carry_label { blank_leaders(spaced) } else { spaced }
}

const label_openers = ascii_set("([<")
const label_closers = ascii_set(".,;)]>")

// Leader dots, stars, bars and the colon or = after a label separate words as a space does.
fn blank_dividers(text: Str, keeps_stars: Bool) -> Text {
  var spaced = copy text.bytes
  for at, byte in text.bytes {
    before = text.get(at - 1)
    is_leader = byte == '.' and (before == '.' or text.get(at + 1) == '.')
    ends_label = (byte == ':' and not (before is some('0'..='9')))
      or (byte == '=' and text[..at].last_bytes(4) is "DATE" | "TIME")
    is_divider = byte is '|' | '!' or (byte == '*' and not keeps_stars)
    if is_leader or ends_label or is_divider { spaced[at] = ' ' }
  }

  if text.is_ascii() { return spaced.utf8_lossy() }
  unicode.split_where(spaced.utf8_lossy(), char => char is '\u{a0}' | '¦' | '─'..='╿').join(" ")
}

// Dashes, underscores and = may lead from a label to its totals.
fn blank_leaders(text: Str) -> Text {
  var spaced = copy text.bytes
  for at, byte in text.bytes {
    is_leader = byte == '-' and (text.get(at - 1) == '-' or text.get(at + 1) == '-')
    if is_leader or byte is '_' | '=' { spaced[at] = ' ' }
  }

  spaced.utf8_lossy()
}

// Moves a minus that trails an amount up to it, so that it isn't taken for the next one's. Such a
// minus is one space from the amount before it, and further from anything after it.
fn close_up_minuses(text: Str) -> Text {
  var closed = "", rest = text
  while rest.cut_text(" -  ") is (before, some(after)) {
    is_trailing = before.split(' ').last() is some(word) and amounts.is_money(word)
    closed.add("{before}{if is_trailing { "-   " } else { " -  " }}")
    rest = after
  }

  closed + rest
}
