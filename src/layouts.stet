// The clerk's descriptions of the reports: each one's heading, its columns, and which of its lines
// are totals.
import unicode
import ./lines

// It takes the characters of a line from `start` up to `end`, counting from 0.
pub data Column { name: Text, start: Int, end: Int, is_summed: Bool } where 0 <= start < end

// The heading, and the words that start a total or a skipped line, are in capitals and one space
// apart.
pub data Layout {
  heading: Text,
  columns: List<Column> = [],
  totals: List<Text> = [],
  skips: List<Text> = [],
}

pub type Mistake =
  | not_utf8
  | no_keyword
  | no_report
  | no_heading
  | repeated_heading
  | no_column
  | overlap(Text)
  | no_words

pub data BadLine { number: Int, mistake: Mistake }

// Fails at the first line that's at fault.
pub fn parse(file: [u8]) -> List<Layout> {
  var layouts = List<Layout>()
  for at, line in (file.strip_prefix("\u{feff}") else file).split('\n').list() {
    if line.trim().starts_with("#") { continue }
    add_line(edit layouts, line) catch mistake { fail BadLine { number: at + 1, mistake } }
  }

  layouts
}

fn add_line(edit layouts: List<Layout>, line: [u8]) {
  text = line.utf8() else fail Mistake.not_utf8
  words = spaced_words(text)
  keyword = words.first() else return
  rest = words[1..]
  if keyword == "report" {
    // Its spacing is kept, since that tells "STORE 12   MAY 2027" from a date.
    heading = lines.read(unicode.trim(text)[keyword.size..]).wording
    if heading.is_empty() { fail Mistake.no_heading }
    if layouts.any(layout => layout.heading == heading) { fail Mistake.repeated_heading }
    layouts.push(Layout { heading })
    return
  }

  if keyword is not "text" | "sum" | "total" | "skip" { fail Mistake.no_keyword }
  edit layout = layouts.last() else fail Mistake.no_report
  if keyword is "text" | "sum" {
    layout.add_column(read_column(rest, is_summed: keyword == "sum") else fail Mistake.no_column)
    return
  }

  if rest.is_empty() { fail Mistake.no_words }
  edit starts = if keyword == "total" { layout.totals } else { layout.skips }
  starts.push(unicode.upper(rest.join(" ")))
}

fn spaced_words(text: Str) -> List<Str> {
  unicode.split_where(text, char => char.is_space()).filter(word => not word.is_empty())
}

// Reads a name, and then a range such as 34-45.
fn read_column(words: [Str], is_summed: Bool) -> Column? {
  if words.size < 2 { return none }
  (from, some(to)) = words[words.size - 1].cut('-') else return none
  (first, last) = (try Int.of(try from.parse_digits(10)), try Int.of(try to.parse_digits(10)))
  if not 1 <= first <= last { return none }
  Column { name: words[..words.size - 1].join(" "), start: first - 1, end: last, is_summed }
}

fn Layout.add_column(edit self, take column: Column) {
  if @columns.first_where(other => other.start < column.end and column.start < other.end)
      is some(other) {
    fail Mistake.overlap(other.name)
  }

  @columns.push(column)
}

pub fn BadLine.text(self) -> Text {
  reason: Text = match @mistake {
    :not_utf8 => "it isn't UTF-8"
    :no_keyword => "expected report, text, sum, total or skip"
    :no_report => "expected a report line before this one"
    :no_heading => "expected a heading, with more than a date or a page number"
    :repeated_heading => "an earlier layout has this heading"
    :no_column => "expected a name, and then a first and last character, such as Debit 34-45"
    :overlap(name) => "this column overlaps {name}"
    :no_words => "expected the words that start a line"
  }

  "line {@number}: {reason}"
}
