// Recognizes a line that promises another page, such as "Continued" or "Cont'd on page 3".
import unicode
import ./amounts { is_number }
import ./characters { is_alphanumeric }
import ./page_numbers
import ./phrases { Phrases }
import ./spacing { Span }
import ./wordings { is_continued }

// If the line is a promise of another page, returns any page number that's beside it.
pub fn beside_promise(line: Str) -> Text? {
  if not line.contains("CONT") { return none }  // This spares most lines the splitting.
  text = line.replace("CONT'D", "CONTD").replace("CONT/D", "CONTD")
  words = alphanumeric_runs(text)
  at = try words.find_where(word => is_continued(text[word.start..word.end]))
  has_to_be =
    words[..=at].last_items(3).map(word => text[word.start..word.end]) == ["TO", "BE", "CONTINUED"]
  before = try only_page_number(text_of(text, words[..if has_to_be { at - 2 } else { at }]))

  // Only the rest of the line shows where a promise ends, as in "ON NEXT PAGE  6 JAN 2027".
  for end in at + 1..=min(at + longest_promise, words.size) {
    if not is_promise(text_of(text, words[at..end])) { continue }
    if only_page_number(text_of(text, words[end..])) is some(after) { return "{before} {after}" }
  }

  none
}

// CONTINUED ON PAGE NO. n OF n, where commas may part each number in six.
const longest_promise = 17

// `text` starts with a word for "continued".
fn is_promise(text: Str) -> Bool {
  match alphanumeric_runs(text)[1..].map(run => text[run.start..run.end]) {
    [] | ["OVERLEAF"] | ["ON", "NEXT", "PAGE"] | ["ON", "THE", "NEXT", "PAGE"] => true
    ["ON", "PAGE", number] => is_number(number)
    ["ON", "PAGE", ..] => page_numbers.ends_with_one(text)
    else => false
  }
}

// The text without its dates and times, unless it has other words than a page number.
fn only_page_number(text: Str) -> Text? {
  spaced = spacing.for_words(text)
  found = Phrases.new(spaced)
  var words = found.kept_words()
  unstamped = words.join(" ")
  _ = page_numbers.take_label(edit words, text)
  if words.any(word => word.chars.any(is_alphanumeric)) { none } else { unstamped }
}

fn alphanumeric_runs(text: Str) -> List<Span> {
  var runs = List<Span>()
  for (start, char) in unicode.char_indices(text) {
    if not is_alphanumeric(char) { continue }
    end = start + char.utf8_size()
    if edit runs.last() is some(run) and run.end == start {
      run.end = end
    } else {
      runs.push(Span { start, end })
    }
  }

  runs
}

// From the start of the first run to the end of the last.
fn text_of(text: Str, runs: [Span]) -> Str {
  if runs.is_empty() { "" } else { text[runs[0].start..runs[runs.size - 1].end] }
}
