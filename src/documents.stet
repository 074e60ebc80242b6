// Writes a report out for people to read, as plain text and as a web page with its bold and
// underlining. Both come a piece at a time, since a report may have thousands of pages.
import markup
import ./checks { Findings }
import ./lines
import ./overprint { Row }
import ./pages { Page }
import ./printer { Report }

// The verdict goes in the documents too, since a copy of one loses the name of its folder.
table banner(verdict: checks.Verdict) -> Str {
  :complete   => "Complete: no fault was found in the page numbers or the carried totals."
  :incomplete => "INCOMPLETE: do not rely on this report."
  :unchecked  => "UNCHECKED: this report has no page numbers, so a page could be missing."
}

// Each page ends with a form feed. A complete report has nothing added to it.
pub fn write_text<E>(report: Report, findings: Findings, add: fn([u8]) fails E) {
  if findings.verdict is not :complete {
    add("*** {banner(findings.verdict)}\n")
    for problem in findings.problems { add("*** {problem.text()}\n") }
    add("\n")
  }

  for page in report.pages {
    var text = ""
    each_row(page, row => text.add("{row.text()}\n"))
    add("{text}\u{c}")
  }
}

const style: Html = embed "style.html"

pub fn write_html<E>(report: Report, findings: Findings, add: fn([u8]) fails E) {
  var problems = List<Html>()
  for problem in findings.problems { problems.push("<p>{problem.text()}</p>") }
  top: Html = """
    <!doctype html><meta charset="utf-8"><title>{report.heading()}</title>{style}
    <header class="{findings.verdict.name}"><strong>{banner(findings.verdict)}</strong>{problems}</header>

    """
  add(top.text())

  for page in report.pages {
    var runs = List<Html>()
    each_row(page, row => add_runs(row, edit runs))
    sheet: Html = "<pre>\n{runs}</pre>\n"
    add(sheet.text())
  }
}

fn add_runs(row: Row, edit runs: List<Html>) {
  for cells in row.cells.chunks_by(cell => (cell.is_bold(), cell.is_underlined())) {
    var text = ""
    for cell in cells { text.push_char(cell.shown()) }
    var run: Html = "{text}"
    if cells[0].is_underlined() { run = "<u>{run}</u>" }
    if cells[0].is_bold() { run = "<b>{run}</b>" }
    runs.push(run)
  }

  runs.push("\n")
}

// Leaves out the blank sheets before the page, and the blank lines at its foot.
fn each_row(page: Page, show: fn(Row)) {
  var rest = page.printed[..], blank_lines = 0
  while not rest.is_empty() {
    line = rest[..lines.first_size(rest)]
    rest = rest[line.size..]
    rows = overprint.resolve(line)
    if rows[0].cells.is_empty() {
      blank_lines = if line.last() == pages.form_feed { 0 } else { blank_lines + 1 }
      continue
    }

    for _ in 0..blank_lines { show(Row {}) }
    blank_lines = 0
    for row in rows { show(row) }
  }
}
