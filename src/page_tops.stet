// Finds the lines at which pages start, between two form feeds or end marks.
import ./lines { Line }
import ./margins { Stretch, header_lines }
import ./passages { ends_with_header, first_entry, opens_with_brought }

// Continuous paper has no form feeds, so a sheet may have several page numbers, each on a page of
// its own.
pub fn find(sheet: [Line], has_form_feed: Bool) -> List<Int> {
  claim result.is_empty() == sheet.is_empty()

  if sheet.is_empty() { return [] }
  var tops: List<Int> = [0]
  var numbered = sheet.find_where(line => line.label is not none) else return tops
  stretch = Stretch.new(sheet, has_form_feed)
  var is_in_header = stretch.margin_of_first(0, numbered) is :header
  var is_below_entries = has_entries(sheet[..numbered])
  for at in numbered + 1..sheet.size {
    between = sheet[numbered + 1..at]
    footed_top = if is_in_header and stretch.is_plain_footer(at) {
      next_report_start(between)
    } else {
      none
    }

    has_lost_start = footed_top is some(top) and opens_with_brought(between[top..])
    is_at_foot = sheet[at].label is not none and stretch.is_closing_footer(tops[tops.size - 1], at)
    is_another_page = numbers_another_page(sheet, numbered, at, is_at_foot, is_below_entries)
      or (has_lost_start and has_no_footers(sheet, tops, numbered))
    if not is_another_page { continue }
    var start = if is_in_header {
      header_start(
        between,
        sheet[tops[tops.size - 1]..numbered],
        is_page_1: sheet[at].label?.number == 1,
      )
    } else if between.first_where(line => line.has_wording_or_promise())?.role is some(:end_mark) {
      (between.find_where(line => line.has_wording_or_promise()) else 0) + 1
    } else {
      continued_size(between)
    }

    // The next report may have its numbers at the other end of the page. If it has lost its start,
    // they may not begin again, but it then brings a total forward.
    begins_again = (sheet[at].label?.number else 0) <= (sheet[numbered].label?.number else 0)
    if not is_in_header {
      is_in_header = stretch.margin_of_first(numbered + 1 + start, at) is :header
        and (begins_again or opens_with_brought(sheet[at + 1..]))
    } else if footed_top is some(top) and (begins_again or has_lost_start) {
      (start, is_in_header) = (top, false)
    }

    is_below_entries = not is_in_header and (is_below_entries or has_entries(between[start..]))
    tops.push(numbered + 1 + start)
    numbered = at
  }

  tops
}

// Whether the page before the one that's numbered on this line is of the same report, and has its
// number only once.
fn has_no_footers(sheet: [Line], tops: [Int], numbered: Int) -> Bool {
  [top, end] = tops.last_items(2) else return false
  sheet[numbered].label?.number != 1 and sheet[top..end].count(line => line.label is not none) == 1
}

fn has_entries(page: [Line]) -> Bool {
  page.any(line => line.has_money and line.role is not :brought(_))
}

// Where the last entries of `between` start, with their heading, if an end mark or a closing total
// comes before that.
fn next_report_start(between: [Line]) -> Int? {
  last_entry = try between.find_last_where(line => line.has_money)
  for at in reverse 1..=last_entry {
    role = between[at - 1].role
    is_heading = not between[at].has_money
    if role is :end_mark or (role is :total | :carried(_) and is_heading) { return at }
  }

  none
}

// Whether the page number on line `at` is another page's than the one on line `numbered`.
fn numbers_another_page(
  sheet: [Line],
  numbered: Int,
  at: Int,
  is_at_foot: Bool,
  is_below_entries: Bool,
) -> Bool {
  (first, line) = (sheet[numbered], sheet[at])
  label = line.label else return false
  if label.number == first.label?.number and is_at_foot {
    // It repeats the header's number, unless the first was just such a footer, below the entries.
    // A report's second page needs no heading, but a second report does.
    opening = sheet[numbered + 1..at].first_where(each => each.has_wording())
    is_first_number = sheet[..numbered].all(each => each.label is none)
    has_page_between = opening is some(top) and not (top.has_money and is_first_number)
    return line.wording == first.wording and is_below_entries and has_page_between
  }

  if line.wording == first.wording { return true }
  if line.has_wording() { return label.stands_apart }

  // Alone on its line, as "- Page 1 -" is, it's this page's footer or else another page's number.
  next = first_entry(sheet[at + 1..])?.role
  if label.number != first.label?.number or next is some(:other | :brought(_)) { return true }

  // The next report may have no entries.
  has_ended = sheet[numbered..at].last_items(header_lines).any(above => above.role is :end_mark)
  label.stands_apart and label.number == 1 and (has_ended or next is some(:total))
}

// How many lines it takes to get past a "continued" that's the next thing said, or 0 if it isn't.
fn continued_size(next: [Line]) -> Int {
  at = next.find_where(line => line.has_wording_or_promise() or line.label is not none)
    else return 0
  if next[at].says_continued { at + 1 } else { 0 }
}

// Where the next header starts in `between`, the lines between two page numbers. It's taken to
// have as many lines over its page number as the last one did, or all that follow an end mark.
fn header_start(between: [Line], last_header: [Line], is_page_1: Bool) -> Int {
  if between.find_last_where(line => line.role is :end_mark) is some(mark) { return mark + 1 }
  if ends_with_header(between, last_header) { return between.size - last_header.size }
  body_size = between.find_last_where(line => is_body(line, last_header)) else -1
  start = max(body_size + 1, between.size - last_header.size)

  // A "continued" is the foot of the page before, unless it's under a later page's heading.
  if not is_page_1 { return start + continued_size(between[start..]) }
  max(start, (between.find_last_where(line => line.says_continued) else -1) + 1)
}

// A total's label in the last header's words is only a column's title.
fn is_body(line: Line, last_header: [Line]) -> Bool {
  line.has_amount()
    or (line.role is not :other and last_header.all(each => each.wording != line.wording))
}
