// Finds the lines at which pages start, between two form feeds or end marks.
import ./layouts { Layout }
import ./lines { Line }

// A page number counts as part of the header if it's within this many lines of text from the top.
const header_lines = 5

// Continuous paper has no form feeds, so a sheet may have several page numbers, each on a page of
// its own.
pub fn find(sheet: [Line], has_form_feed: Bool) -> List<Int> {
  claim result.is_empty() == sheet.is_empty()

  if sheet.is_empty() { return [] }
  var tops: List<Int> = [0]
  var numbered = sheet.find_where(line => line.label is not none) else return tops
  headed_from = first_header_of_marked(sheet)
  var is_in_header = is_header(sheet[..numbered], sheet[numbered + 1..], numbered >= headed_from)
  var is_below_entries = has_entries(sheet[..numbered])
  footers = plain_footers(sheet)
  for at in numbered + 1..sheet.size {
    between = sheet[numbered + 1..at]
    footed_top = if is_in_header and footers.has(at) { next_report_start(between) } else { none }
    has_lost_start = footed_top is some(top) and opens_with_brought(between[top..])
    is_at_foot = sheet[at].label is not none
      and is_footer(sheet[tops[tops.size - 1]..at], sheet[at + 1..], has_form_feed)
    is_another_page = numbers_another_page(sheet, numbered, at, is_at_foot, is_below_entries)
      or (has_lost_start and has_no_footers(sheet, tops, numbered))
    if not is_another_page { continue }
    var start = if is_in_header {
      header_start(
        between,
        sheet[tops[tops.size - 1]..numbered],
        is_page_1: sheet[at].label?.number == 1,
      )
    } else if between.first_where(line => line.has_wording_or_promise())?.role is some(:end_mark) {
      (between.find_where(line => line.has_wording_or_promise()) else 0) + 1
    } else {
      continued_size(between)
    }

    // The next report may have its numbers at the other end of the page. If it has lost its start,
    // they may not begin again, but it then brings a total forward.
    begins_again = (sheet[at].label?.number else 0) <= (sheet[numbered].label?.number else 0)
    if not is_in_header {
      is_in_header = is_header(between[start..], sheet[at + 1..], at >= headed_from)
        and (begins_again or opens_with_brought(sheet[at + 1..]))
    } else if footed_top is some(top) and (begins_again or has_lost_start) {
      (start, is_in_header) = (top, false)
    }

    is_below_entries = not is_in_header and (is_below_entries or has_entries(between[start..]))
    tops.push(numbered + 1 + start)
    numbered = at
  }

  tops
}

fn could_be_header(above_number: [Line]) -> Bool {
  above_number.size < header_lines and not above_number.any(line => line.has_money)
}

// Whether the page number between these lines is in a header. A deep one, or one with an amount,
// shows itself by coming again under the page's entries, or else by `leads_to_mark`.
fn is_header(above: [Line], below: [Line], leads_to_mark: Bool) -> Bool {
  if could_be_header(above) { return true }
  if above.any(line => line.role is :carried(_) and line.has_amount()) { return false }
  rest = below[..below.find_where(line => line.label is not none) else below.size]
  if leads_to_mark { return not opens_alike(above, rest) }
  rest.size < below.size
    and ends_with_header(rest, above)
    and has_own_amounts(rest[..rest.size - above.size])
}

// If there are amounts between the last page number and an end mark, it isn't in a footer, and nor
// are those that count up to it. Returns the line of the first of them, or else the sheet's size.
fn first_header_of_marked(sheet: [Line]) -> Int {
  var first = sheet.find_last_where(line => line.label is not none) else return sheet.size
  rest = sheet[first + 1..]
  if not has_own_amounts(rest[..rest.find_where(line => line.role is :end_mark) else 0]) {
    return sheet.size
  }

  for at in reverse 0..first {
    label = sheet[at].label else continue
    if label.number >= (sheet[first].label?.number else 0) { break }
    first = at
  }

  first
}

fn ends_with_header(between: [Line], header: [Line]) -> Bool {
  between.size >= header.size and opens_alike(header, between.last_items(header.size))
}

// Whether both have the same first line of words.
pub fn opens_alike(some_lines: [Line], others: [Line]) -> Bool {
  first = some_lines.first_where(line => line.has_wording_or_promise()) else return false
  others.first_where(line => line.has_wording_or_promise())?.wording == first.wording
}

// Whether the page before the one that's numbered on this line is of the same report, and has its
// number only once.
fn has_no_footers(sheet: [Line], tops: [Int], numbered: Int) -> Bool {
  [top, end] = tops.last_items(2) else return false
  sheet[numbered].label?.number != 1 and sheet[top..end].count(line => line.label is not none) == 1
}

// The first line with an amount, unless a page number comes before it.
fn first_entry(rest: [Line]) -> read Line? {
  line = try rest.first_where(each => each.has_money or each.label is not none)
  if line.has_money { line } else { none }
}

pub fn opens_with_brought(rest: [Line]) -> Bool { first_entry(rest)?.role is some(:brought(_)) }

fn has_entries(page: [Line]) -> Bool {
  page.any(line => line.has_money and line.role is not :brought(_))
}

// The lines whose page number stands alone just under the entries, as each later one does, up to
// one that has no entries below it.
fn plain_footers(sheet: [Line]) -> Set<Int> {
  var footers = Set<Int>(), has_entries_below = false, is_next_a_footer = false
  for at in reverse 1..sheet.size {
    (above, line) = (sheet[at - 1], sheet[at])
    if line.label is none {
      if line.has_money { has_entries_below = true }
      continue
    }

    is_under_entries = not line.has_wording() and (above.has_money or above.says_continued)
    is_next_a_footer = is_under_entries and (is_next_a_footer or not has_entries_below)
    if is_next_a_footer { footers.add(at) }
    has_entries_below = false
  }

  footers
}

// Where the last entries of `between` start, with their heading, if an end mark or a closing total
// comes before that.
fn next_report_start(between: [Line]) -> Int? {
  last_entry = try between.find_last_where(line => line.has_money)
  for at in reverse 1..=last_entry {
    role = between[at - 1].role
    is_heading = not between[at].has_money
    if role is :end_mark or (role is :total | :carried(_) and is_heading) { return at }
  }

  none
}

// Whether the page number on line `at` is another page's than the one on line `numbered`.
fn numbers_another_page(
  sheet: [Line],
  numbered: Int,
  at: Int,
  is_at_foot: Bool,
  is_below_entries: Bool,
) -> Bool {
  (first, line) = (sheet[numbered], sheet[at])
  label = line.label else return false
  if label.number == first.label?.number and is_at_foot {
    // It repeats the header's number, unless the first was just such a footer, below the entries.
    // A report's second page needs no heading, but a second report does.
    opening = sheet[numbered + 1..at].first_where(each => each.has_wording())
    is_first_number = sheet[..numbered].all(each => each.label is none)
    has_page_between = opening is some(top) and not (top.has_money and is_first_number)
    return line.wording == first.wording and is_below_entries and has_page_between
  }

  if line.wording == first.wording { return true }
  if line.has_wording() { return label.stands_apart }

  // Alone on its line, as "- Page 1 -" is, it's this page's footer or else another page's number.
  next = first_entry(sheet[at + 1..])?.role
  if label.number != first.label?.number or next is some(:other | :brought(_)) { return true }

  // The next report may have no entries.
  has_ended = sheet[numbered..at].last_items(header_lines).any(above => above.role is :end_mark)
  label.stands_apart and label.number == 1 and (has_ended or next is some(:total))
}

// A footer is a page's last line of words, but for an end mark, a "continued" or carried totals,
// which may come above or below it. Before a form feed, any words but amounts may be below it.
fn is_footer(above: [Line], below: [Line], has_form_feed: Bool) -> Bool {
  is_last = below.all(line => line.label is none and only_closes(line))
    or (has_form_feed and below.all(line => line.label is none and not line.has_amount()))
  if not is_last { return false }
  not below.any(line => line.has_wording_or_promise())
    or not above.any(line => line.role is :end_mark)
}

fn only_closes(line: Line) -> Bool {
  not line.has_wording() or line.role is :end_mark | :carried(_)
}

// How many lines it takes to get past a "continued" that's the next thing said, or 0 if it isn't.
fn continued_size(next: [Line]) -> Int {
  at = next.find_where(line => line.has_wording_or_promise() or line.label is not none)
    else return 0
  if next[at].says_continued { at + 1 } else { 0 }
}

// Where the next header starts in `between`, the lines between two page numbers. It's taken to
// have as many lines over its page number as the last one did, or all that follow an end mark.
fn header_start(between: [Line], last_header: [Line], is_page_1: Bool) -> Int {
  if between.find_last_where(line => line.role is :end_mark) is some(mark) { return mark + 1 }
  if ends_with_header(between, last_header) { return between.size - last_header.size }
  body_size = between.find_last_where(line => is_body(line, last_header)) else -1
  start = max(body_size + 1, between.size - last_header.size)

  // A "continued" is the foot of the page before, unless it's under a later page's heading.
  if not is_page_1 { return start + continued_size(between[start..]) }
  max(start, (between.find_last_where(line => line.says_continued) else -1) + 1)
}

// A total's label in the last header's words is only a column's title.
fn is_body(line: Line, last_header: [Line]) -> Bool {
  line.has_amount()
    or (line.role is not :other and last_header.all(each => each.wording != line.wording))
}

// How many of a page's lines are its heading, for telling a reference from an entry. It reaches
// down to the layout's heading, or to a page number that's at the top or above the amounts.
pub fn heading_size(page: [Line], layout: Frozen<Layout>?) -> Int {
  named = page.find_where(line => layout?.heading == line.wording) else -1
  numbered = page.find_where(line => line.label is not none) else return named + 1
  is_in_header = page[..numbered].all(line => not line.has_wording())
    or (could_be_header(page[..numbered]) and has_own_amounts(page[numbered + 1..]))
  max(named, if is_in_header { numbered } else { -1 }) + 1
}

// A carried total doesn't count, since it may come under a footer.
fn has_own_amounts(below_number: [Line]) -> Bool {
  below_number.any(line => line.has_money and line.role is not :carried(_))
}
