// These tests draw runs of reports that have end marks, and judge by which report printed each
// line.
import ./checks { Verdict }
import ./printing { verdicts_in }
import ./samples { Heading, form_feed }

// @ is the heading, # the page's number, % its entries, and $ the end mark if it's the last page.
table Frame      | first: Str                                     | later: Str {
  beside_heading | "@   #\n%$"                                    | ""
  below_heading  | "@\n#\nDetails  Amount\n%$"                    | ""
  above_heading  | "#\n@\n%$"                                     | ""
  below_amount   | "@\nAnn  Limit 500.00\n#\nDetails  Amount\n%$" | ""
  letterhead     | "@\nAcme\nHigh St\nLeeds\n---\n#\n%$"          | ""
  headed_once    | "@\nAcme\nHigh St\nLeeds\n---\n#\nDetails\n%$" | "#\nDetails\n%$"
  footer         | "@\nDetails  Amount\n%#\n$"                    | ""
  ruled_footer   | "@\n%#\n-----\n06/01/27\n$"                    | ""
  unnumbered     | "@\n%$"                                        | ""
  under_mark     | "@\n%$#\n"                                     | ""
  worded_footer  | "@\n%$Acme   #\n"                              | ""
  under_remark   | "@\n%$2 records printed\n#\n"                  | ""
  repeated       | "@   #\n%$#\n"                                 | ""
  repeated_deep  | "@\nAnn  Limit 500.00\n#\n%$#\n"               | ""
}

type PageCount = Int where 1 <= it <= 3

data Job {
  frame: Frame,
  heading: Heading,
  pages: PageCount,
  says_count: Bool,
  has_form_feeds: Bool,
}

// Each entry names its job by `id`. There's no form feed after the last page.
fn Job.text(self, id: Int, lost: Int = 0) -> Text {
  var pages = List<Text>()
  for number in 1..=@pages {
    if number == lost { continue }
    frame = if number > 1 and not @frame.later.is_empty() { @frame.later } else { @frame.first }
    pages.push(
      frame
        .replace("@", @heading.name)
        .replace("#", "PAGE {number}{if @says_count { " OF {@pages}" } else { "" }}")
        .replace("%", "Entry {id}  {number}.00\nEntry {id}  0.50\n")
        .replace("$", if number == @pages { "END OF REPORT\n" } else { "" })
    )
  }

  // Without form feeds, each page number has a page of its own.
  needs_feeds = @frame is :repeated | :repeated_deep
  pages.join(if @has_form_feeds or needs_feeds { form_feed } else { "" })
}

fn Job.verdict(self) -> Verdict {
  if @frame is :unnumbered { :unchecked } else { :complete }
}

// Whether the paper shows which report each line under this one's end mark belongs to.
fn Job.is_clear_of(self, next: Job) -> Bool {
  match @frame {
    :unnumbered => next.frame is not :above_heading
    :worded_footer | :under_remark | :repeated | :repeated_deep => {
      next.frame is :beside_heading | :below_heading | :above_heading | :letterhead | :headed_once
        or (next.frame == @frame and (next.heading == @heading or @frame is not :repeated_deep))
    }
    else => true
  }
}

fn entries_in(text: Str) -> List<Text> {
  text.lines().filter(line => line.starts_with("Entry")).map(line => copy line)
}

type Run = List<Job> where it.size <= 4

test "no report with an end mark gets another's entries, whatever its header and footer" (
  jobs: Run,
  ends_with_feed: Bool,
) {
  texts = List.filled_by(jobs.size, at => jobs[at].text(at))
  reports = verdicts_in(texts.join("") + if ends_with_feed { form_feed } else { "" })
  for (printed, _) in reports {
    entries = entries_in(printed)
    expect entries.is_empty()
      or texts.any(text => entries.all(entry => entries_in(text).has(entry)))
  }
}

test "a report with an end mark keeps all its lines, wherever the paper shows whose they are" (
  drawn: Run,
  frame: Frame?,
) {
  jobs = drawn.map(job => Job { ..job, frame: frame else job.frame })
  if any at in 1..jobs.size { not jobs[at - 1].is_clear_of(jobs[at]) } { return }
  expected = List.filled_by(jobs.size, at => (jobs[at].text(at), jobs[at].verdict()))
  expect verdicts_in(expected.map(each => copy each.0).join("")) == expected
}

test "what's under an end mark never stands in for the next report's lost page" (
  first: Job,
  second: Job,
) {
  if not first.is_clear_of(second) { return }
  for lost in 1..second.pages {
    text = first.text(0) + second.text(1, lost)
    for (printed, verdict) in verdicts_in(text) {
      if printed.contains("Entry 1") { expect (text, verdict is :complete) == (text, false) }
    }
  }
}

test "lines under an end mark stay with it, unless they show that they're a report" (job: Job) {
  for remark in [
    "2 records printed\n",
    "-----\n2 records printed\nPrinted by Ann\n06/01/27\n",
    "Ledger V2.10\n",
    "Total 5.00\nChecked\n",
    "END OF LISTING\n",
  ] {
    // Under other words, or a repeated number, these could be a report.
    if job.frame is :worded_footer | :under_remark | :repeated | :repeated_deep { break }
    text = job.text(0) + remark + form_feed
    expect verdicts_in(text) == [(text, job.verdict())]
  }

  for next in ["STOCK\nInk 2.00\n", "STOCK\nInk R2.00\n", "STOCK\nNone\nEND OF REPORT\n"] {
    if not job.is_clear_of(Job { ..job, frame: :unnumbered }) { continue }
    expect verdicts_in(job.text(0) + next) == [(job.text(0), job.verdict()), (next, :unchecked)]
  }
}

test "a sheet with only the end mark takes no line of the next report" (next: Job) {
  first = "BOOK  PAGE 1\nPens 1.00\n{form_feed}END OF REPORT\n"
  expect verdicts_in(first + next.text(1)) == [(first, :complete), (next.text(1), next.verdict())]
}
