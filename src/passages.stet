// What a few lines in a row show: how they open, and whether they're a report or only close one.
import ./lines { Line }

// Whether both have the same first line of words.
pub fn opens_alike(some_lines: [Line], others: [Line]) -> Bool {
  first = some_lines.first_where(line => line.has_wording_or_promise()) else return false
  others.first_where(line => line.has_wording_or_promise())?.wording == first.wording
}

pub fn ends_with_header(between: [Line], header: [Line]) -> Bool {
  between.size >= header.size and opens_alike(header, between.last_items(header.size))
}

// The first line with an amount, unless a page number comes before it.
pub fn first_entry(rest: [Line]) -> read Line? {
  line = try rest.first_where(each => each.has_money or each.label is not none)
  if line.has_money { line } else { none }
}

pub fn opens_with_brought(rest: [Line]) -> Bool { first_entry(rest)?.role is some(:brought(_)) }

// A carried total doesn't count, since it may come under a footer.
pub fn has_own_amounts(below_number: [Line]) -> Bool {
  below_number.any(line => line.has_money and line.role is not :carried(_))
}

pub fn has_heading(below_number: [Line]) -> Bool {
  below_number.first_where(line => line.has_wording()) is some(first)
    and not first.has_money
    and not closes(first)
}

pub fn says_something(line: Line) -> Bool { line.has_wording() or line.label is not none }

// Whether the line is more than a closing remark would be.
pub fn shows_report(line: Line) -> Bool {
  line.label is not none or line.role is :end_mark or line.has_amount() or line.has_figure
}

// The first line to show that there's more than remarks here. An amount on the first line of words
// doesn't, since no report is that short.
pub fn first_sign(next: [Line]) -> Int? {
  first = try next.find_where(line => says_something(line))
  if next[first].label is not none { return first }
  first + 1 + try next[first + 1..].find_where(line => shows_report(line))
}

// How many lines it takes to get past any totals and further end marks that come next.
pub fn closing_size(next: [Line]) -> Int {
  size =
    next.find_where(line => line.label is not none or (line.has_wording() and not closes(line)))
  (next[..size else next.size].find_last_where(line => closes(line)) else -1) + 1
}

fn closes(line: Line) -> Bool {
  line.role is :end_mark | :total or (line.role is :carried(_) and line.has_amount())
}
