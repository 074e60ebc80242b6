// Checks a report's page numbers and the totals carried between its pages.
import ./pages { Facts }
import ./settling { SettledPage, Totals }

// A report is unchecked if nothing is wrong with it, but it has no page numbers to go by.
pub type Verdict = complete | incomplete | unchecked

// `page` is the number on the page, or else its position.
pub type Problem =
  | missing_pages(first: Int, last: Int)
  | out_of_order(page: Int)
  | no_number(page: Int)
  | wrong_count(page: Int, of: Int)
  | totals_differ(from: Int, carried: Totals, to: Int, brought: Totals)
  | years_differ(from: Int, carried: Text, to: Int, brought: Text)
  | carried_to_nowhere(page: Int)
  | continued_to_nowhere(page: Int)
  | cut_off
  | sum_differs(page: Int, column: Text, sum_cents: i128, total_cents: i128)
  | columns_differ(from: Int, carried: Text, to: Int, brought: Text)
  | no_total(page: Int, brought_on: Int?)
  | unreadable_cell(page: Int, column: Text, printed: Text)
  | stray_amount(page: Int, printed: Text)

pub data Findings { verdict: Verdict, problems: List<Problem> }

pub fn Findings.add(edit self, take more: List<Problem>) {
  if not more.is_empty() { @verdict = :incomplete }
  @problems.append(more)
}

// Where a total has a year beside it on both pages, it's the same one.
pub spec fn years_agree(page: Facts, next: Facts) -> Bool {
  every at in 0..min(page.carried_years.size, next.brought_years.size) {
    page.carried_years[at].is_empty()
      or next.brought_years[at].is_empty()
      or page.carried_years[at] == next.brought_years[at]
  }
}

// What "complete" means, in the clerk's terms.
pub spec fn is_sound(pages: [SettledPage], was_interrupted: Bool) -> Bool {
  last = pages.last() else return false
  says_it_is_last = last.facts.has_end_mark or (last.facts.of == pages.size and last.facts.is_whole)
  (every at, page in pages {
    page.facts.number == at + 1 and (page.facts.of is none or page.facts.of == pages.size)
  })
    and (every at in 1..pages.size {
      pages[at - 1].carried == pages[at].brought and pages[at].brought is not :unreadable
    })
    and (every at in 1..pages.size { years_agree(pages[at - 1].facts, pages[at].facts) })
    and (says_it_is_last or last.carried is :absent)
    and (not was_interrupted
      or last.facts.has_end_mark
      or (says_it_is_last and last.facts.is_fed_out))
    and (not last.facts.ends_with_continued
      or last.facts.has_end_mark
      or last.facts.of == pages.size)
}

// `was_interrupted` means that printing stopped for some other reason than that the ledger was
// done.
pub fn check(pages: [SettledPage], was_interrupted: Bool) -> Findings {
  require not pages.is_empty()
  claim (result.verdict is :complete) == is_sound(pages, was_interrupted)
  claim (result.verdict is :incomplete) == not result.problems.is_empty()

  // Only a report with no page numbers at all is let off without being sound.
  claim if result.verdict is :unchecked {
    every page in pages { page.facts.number is none }
  }

  // A total that changes between two pages always marks the report, with page numbers or without.
  claim every at in 1..pages.size {
    if pages[at - 1].carried != pages[at].brought { result.verdict is :incomplete }
  }

  // So does a year beside it that changes, which may really be a total.
  claim every at in 1..pages.size {
    if not years_agree(pages[at - 1].facts, pages[at].facts) { result.verdict is :incomplete }
  }

  // So does a last page that says "continued" and isn't marked as the last.
  claim if pages.last() is some(last)
      and last.facts.ends_with_continued
      and not last.facts.has_end_mark {
    result.verdict is :incomplete
      or (last.facts.of is not none and last.facts.of == last.facts.number)
  }

  // So does a total that's carried to no page, unless its page is marked as the last.
  claim if pages.last() is some(last)
      and last.carried is not :absent
      and not last.facts.has_end_mark {
    result.verdict is :incomplete
      or (last.facts.of is not none and last.facts.of == last.facts.number)
  }

  // And so does an interruption partway down a page, whatever its number and totals say.
  claim if was_interrupted and pages.last() is some(last) and not last.facts.is_fed_out {
    result.verdict is :incomplete or last.facts.has_end_mark
  }

  is_numbered = pages.any(page => page.facts.number is not none)
  numbering = if is_numbered { numbering_problems(pages) } else { [] }
  problems = numbering + carry_problems(pages) + ending_problems(pages, was_interrupted)
  verdict: Verdict = if not problems.is_empty() {
    :incomplete
  } else if is_numbered {
    :complete
  } else {
    :unchecked
  }

  Findings { verdict, problems }
}

// No page that the report mentions, by its number or by "of N", is absent from a complete report.
pub proof fn no_page_is_missing(
  pages: [SettledPage],
  was_interrupted: Bool,
  at: Size,
  wanted: Size,
) {
  require at < pages.size and is_sound(pages, was_interrupted)
  require 1 <= wanted <= max(pages[at].facts.number else 0, pages[at].facts.of else 0)
  claim wanted <= pages.size and pages[wanted - 1].facts.number == wanted
}

// Whether the report says that this page ends it.
pub fn is_marked_last(page: Facts) -> Bool {
  claim if page.has_end_mark {
    result
  } else {
    result == (page.is_whole and page.of is some(of) and page.number == of)
  }

  page.has_end_mark or (page.is_whole and page.number is not none and page.number == page.of)
}

// Whether nothing of the report can come after this page. A total at its end may be a subtotal.
pub fn has_surely_ended(page: Facts) -> Bool {
  page.has_end_mark or (page.is_fed_out and is_marked_last(page))
}

fn numbering_problems(pages: [SettledPage]) -> List<Problem> {
  claim result.is_empty() == every at, page in pages {
    page.facts.number == at + 1 and (page.facts.of is none or page.facts.of == pages.size)
  }

  var problems = List<Problem>(), highest = 0
  for at, page in pages {
    invariant if problems.is_empty() { highest == at }

    number = page.facts.number else {
      highest += 1
      problems.push(:no_number(highest))
      continue
    }

    if number > highest + 1 { problems.push(:missing_pages(highest + 1, number - 1)) }
    if number <= highest { problems.push(:out_of_order(number)) }
    highest = max(highest, number)
  }

  if pages.find_where(page => page.facts.of is some(of) and of != highest) is some(at) {
    of = pages[at].facts.of else panic("that page has a count")
    page = page_name(pages, at)
    problems.push(
      if of > highest { :missing_pages(highest + 1, of) } else { :wrong_count(page, of) }
    )
  }

  problems
}

fn carry_problems(pages: [SettledPage]) -> List<Problem> {
  claim result.is_empty() == every at in 1..pages.size {
    pages[at - 1].carried == pages[at].brought
      and pages[at].brought is not :unreadable
      and years_agree(pages[at - 1].facts, pages[at].facts)
  }

  var problems = List<Problem>()
  for at in 1..pages.size {
    (carried, brought) = (pages[at - 1].carried, pages[at].brought)
    if carried != brought or brought is :unreadable {
      problems.push(
        :totals_differ(page_name(pages, at - 1), carried, page_name(pages, at), brought)
      )
    } else if changed_year(pages[at - 1].facts, pages[at].facts) is some((before, after)) {
      problems.push(:years_differ(page_name(pages, at - 1), before, page_name(pages, at), after))
    }
  }

  problems
}

fn changed_year(page: Facts, next: Facts) -> (Text, Text)? {
  claim (result is none) == years_agree(page, next)

  for at, carried in page.carried_years {
    brought = next.brought_years.get(at) else break
    if not carried.is_empty() and not brought.is_empty() and carried != brought {
      return (carried, brought)
    }
  }

  none
}

// A last page may carry a balance to the next period, but only if it says that it's the last.
fn ending_problems(pages: [SettledPage], was_interrupted: Bool) -> List<Problem> {
  at = pages.size - 1
  last = pages[at].facts
  var problems = List<Problem>()
  if has_surely_ended(last) { return problems }
  if pages[at].carried is not :absent and not is_marked_last(last) {
    problems.push(:carried_to_nowhere(page_name(pages, at)))
  }

  // "Page 3 of 3" outranks "continued", even if no form feed has followed it.
  is_counted_last = last.of is not none and last.of == last.number
  if last.ends_with_continued and not is_counted_last {
    problems.push(:continued_to_nowhere(page_name(pages, at)))
  }

  if was_interrupted { problems.push(:cut_off) }
  problems
}

pub fn page_name(pages: [SettledPage], at: Int) -> Int { pages[at].facts.number else (at + 1) }

pub fn Problem.text(self) -> Text {
  match self {
    :missing_pages(first, last) if first == last => "Page {first} is missing."
    :missing_pages(first, last) => "Pages {first} to {last} are missing."
    :out_of_order(page) => "Page {page} is out of order."
    :no_number(page) => "What should be page {page} has no page number."
    :wrong_count(page, of) =>
      "Page {page} says that the report has {of.with_noun("page", "pages")}, but it has more."
    :totals_differ(from, carried, to, brought) => "Page {from} carries forward {totals_text(carried)}, and page {to} brings forward {totals_text(brought)}."
    :years_differ(from, carried, to, brought) => "Page {from} carries forward a year or a total of {carried}, and page {to} brings forward {brought}."
    :carried_to_nowhere(page) => "Page {page} carries a total forward, but no page follows it."
    :continued_to_nowhere(page) => "Page {page} promises another page, but no page follows it."
    :cut_off => "Printing was cut off before the report said that it had ended."
    :sum_differs(page, column, sum, total) =>
      "On page {page}, {column} adds up to {cents_text(sum)}, but its total is {cents_text(total)}."
    :columns_differ(from, carried, to, brought) =>
      "Page {from} carries forward {carried}, and page {to} brings forward {brought}."
    :no_total(page, none) =>
      "The entries on page {page} reach the end with no carried or total line."
    :no_total(page, some(next)) => "The entries on page {page} reach a brought line on page {next} with no carried or total line."
    :unreadable_cell(page, column, printed) =>
      "On page {page}, \"{printed}\" under {column} can't be read as one amount."
    :stray_amount(page, printed) =>
      "On page {page}, the amount {printed} isn't wholly inside one column."
  }
}

// A sum may be too large for Money.
fn cents_text(cents: i128) -> Text {
  whole = (cents.abs() / 100).text().with_commas()
  "{if cents < 0 { "-" } else { "" }}{whole}.{Int(cents.abs() % 100).zero_pad(2)}"
}

fn totals_text(totals: Totals) -> Text {
  match totals {
    :absent => "nothing"
    :unreadable => "a total that can't be read"
    :amounts(amounts) => amounts.map(amount => amount.text()).join(" / ")
  }
}
