// Writes a report out for people to read, as plain text and as a web page with its bold and
// underlining. Both come a piece at a time, since a report may have thousands of pages.
import markup
import ./checks { Findings }
import ./line_ends
import ./overprint { PaperRow }
import ./pages { Page }
import ./printer { Report }

// The verdict goes in the documents too, since a copy of one loses the name of its folder.
table banner(verdict: checks.Verdict) -> Str {
  :complete   => "Complete: no fault was found in the page numbers or the carried totals."
  :incomplete => "INCOMPLETE: do not rely on this report."
  :unchecked  => "UNCHECKED: this report has no page numbers, so a page could be missing."
}

// Each page ends with a form feed.
pub fn write_text<E>(report: Report, add: fn([u8]) fails E) {
  add(warning(report.check()))
  for page in report.pages { add(page_text(page)) }
}

// All that `write_text` writes, in one piece.
pub fn text(report: Report) -> List<u8> {
  spec body = report.pages.flat_map(page => typed(page))
  claim result.ends_with(body)
  claim match report.check().verdict {
    :complete => result == body
    :incomplete => result.starts_with("*** INCOMPLETE")
    :unchecked => result.starts_with("*** UNCHECKED")
  }

  var whole = List<u8>()
  write_text(report, piece => whole.extend(piece))
  whole
}

fn warning(findings: Findings) -> Text {
  claim match findings.verdict {
    :complete => result.is_empty()
    :incomplete => result.starts_with("*** INCOMPLETE")
    :unchecked => result.starts_with("*** UNCHECKED")
  }

  if findings.verdict is :complete { return "" }
  problems = findings.problems.map(problem => "*** {problem.text()}\n").join("")
  "*** {banner(findings.verdict)}\n{problems}\n"
}

// A page's rows, with a character for each column.
pub spec fn typed(page: Page) -> [u8] { as_lines(rows_on(page.printed, 0)) + [0x0c] }

spec fn as_lines(rows: [PaperRow]) -> [u8] { rows.flat_map(row => overprint.spelled(row) + ['\n']) }

fn page_text(page: Page) -> Text {
  claim result.bytes == typed(page)

  var written = "", at = 0
  while at < page.printed.size {
    invariant as_lines(rows_on(page.printed, 0))
      == written.bytes + as_lines(rows_on(page.printed[at..], 0))

    add_lines(next_rows(page.printed, edit at), edit written)
  }

  written + "\u{c}"
}

fn add_lines(rows: [PaperRow], edit written: Text) {
  claim written.bytes == (old written).bytes + as_lines(rows)

  for row in rows { written.add("{row.text()}\n") }
}

const style: Html = embed "style.html"

pub fn write_html<E>(report: Report, add: fn([u8]) fails E) {
  add(html_top(report.heading(), report.check()).text())
  for page in report.pages { add(page_html(page).text()) }
}

// All that `write_html` writes, in one piece, for its claim and its tests.
pub fn html(report: Report) -> List<u8> {
  claim result.starts_with(html_top(report.heading(), report.check()).text())

  var whole = List<u8>()
  write_html(report, piece => whole.extend(piece))
  whole
}

fn html_top(heading: Str, findings: Findings) -> Html {
  claim banner(findings.verdict) called and banner.calls.size == 1

  var problems = List<Html>()
  for problem in findings.problems { problems.push("<p>{problem.text()}</p>") }
  """
    <!doctype html><meta charset="utf-8"><title>{heading}</title>{style}
    <header class="{findings.verdict.name}"><strong>{banner(findings.verdict)}</strong>{problems}</header>

    """
}

fn page_html(page: Page) -> Html {
  var runs = List<Html>(), at = 0
  while at < page.printed.size {
    for row in next_rows(page.printed, edit at) { add_runs(row, edit runs) }
  }

  "<pre>\n{runs}</pre>\n"
}

fn add_runs(row: PaperRow, edit runs: List<Html>) {
  for spots in row.spots.chunks_by(spot => (spot.is_bold(), spot.is_underlined())) {
    var text = ""
    for spot in spots { text.push_char(spot.shown()) }
    var run: Html = "{text}"
    if spots[0].is_underlined() { run = "<u>{run}</u>" }
    if spots[0].is_bold() { run = "<b>{run}</b>" }
    runs.push(run)
  }

  runs.push("\n")
}

// All the rows of each line that has a character on it, after the `gap` of blank lines above it.
spec fn rows_on(printed: [u8], gap: Int) -> [PaperRow] {
  opaque

  decreases printed.size

  if not 0 < printed.size <= 1 << 48 { return [] }  // No list is longer than that.
  size = line_ends.line_size(printed)
  if overprint.strikes(printed[..size]).size == 0 {
    return rows_on(printed[size..], if printed[size - 1] == 0x0c { 0 } else { gap + 1 })
  }

  range_list(0, gap).map(_ => PaperRow {})
    + (resolved(printed[..size]) else [])
    + rows_on(printed[size..], 0)
}

spec fn struck_on(printed: [u8]) -> [overprint.Strike] {
  opaque
  size = line_ends.line_size(printed)
  if size == 0 {
    []
  } else {
    overprint.strikes(printed[..size]) + struck_on(printed[size..])
  }
}

// It's optional for the prover's sake, to which a call that doesn't return is none.
fn resolved(line: [u8]) -> List<PaperRow>? { overprint.resolve(line) }

// Takes the next line that has text, and returns its rows, after any blank ones above it. That
// leaves out the blank sheets before a page, and the blank lines at its foot.
fn next_rows(printed: [u8], edit at: Int) -> List<PaperRow> {
  require 0 <= at <= printed.size
  claim 0 <= at <= printed.size
  claim rows_on(printed[old at..], 0) == result + rows_on(printed[at..], 0)

  // No character is passed over: it's in these rows, or still to come.
  claim every struck in struck_on(printed[old at..]) {
    overprint.is_shown(result, struck) or struck_on(printed[at..]).has(struck)
  }

  var blank_lines = 0
  while at < printed.size {
    invariant 0 <= blank_lines <= at <= printed.size
    invariant rows_on(printed[old at..], 0) == rows_on(printed[at..], blank_lines)
    invariant struck_on(printed[old at..]) == struck_on(printed[at..])

    line = printed[at..at + line_ends.first_size(printed[at..])]
    at += line.size
    rows = overprint.resolve(line)
    if not rows[0].spots.is_empty() { return List.filled(blank_lines, PaperRow {}) + rows }
    blank_lines = if line.last() == pages.form_feed { 0 } else { blank_lines + 1 }
  }

  []
}
