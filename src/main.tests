// These tests run the real main on a simulated machine, with a scripted ledger.
import exec { Script, ScriptStep }
import server/scenarios { CommandResult, becomes_true, read_file, run_command, start_command }
import ./samples {
  cash_book, cash_header_1, cash_header_2, cash_layout, day_book, day_layout, day_line, form_feed,
  in_columns, one_page_day_book, paper, smith,
}
import ./sessions {
  contents_of, listing, off, on, paths_ending, printed, text_of, with_filed, with_ledger,
}

with scenarios

test "the screen gets the menus, and the archive gets the report" {
  steps: List<ScriptStep> = [
    :stdout("Menu\u{1b}["),
    :sleep(1s),
    :stdout("5i{day_book([1])}{off} working{on}{day_book([2, 3])}\u{1b}"),
    :sleep(1h),
    :stdout("[4i done"),
  ]
  with_ledger(steps, () => {
    clerk = start_command("ledger -x")
    expect clerk.wait_for_exit(2h) == 0
    expect clerk.stdout() == "Menu working done"
    expect clerk.stderr() == "deskprinter: filed reports/day-book/0001\n"
    expect printed("day-book/0001") == day_book()
    expect Exec.calls.last() == ["ledger", "-x"]
  })
}

// A step of a session. # is its position, so that a repeat or a swap shows.
table Output   | text: Str {
  printer_on   | "\u{1b}[5i"
  printer_off  | "\u{1b}[4i"
  half_a_code  | "\u{1b}[4"
  cursor_code  | "\u{1b}[5A"
  entry        | "\nEntry #.00\n"
  first_page   | "\nTAX  Page 1\nDue #.00\n\u{c}"
  whole_report | "\nVAT  Page 1 of 1\nDue #.00\n\u{c}"
  feed         | "\u{c}"
  pause        | ""
}

type Session = List<Output> where it.size <= 24
type PieceSize = Int where 1 <= it <= 40

test "all of a session's output is on the screen or in a report, once and in order" (
  session: Session,
  piece_size: PieceSize,
  fills_disk: Bool,
) {
  set_time_limit(120s)
  var steps: List<ScriptStep> = [:sleep(2s)]
  var screen = "", caught = "", is_printing = false
  outputs: List<Output> =
    [:printer_on] + session + [:printer_on, :entry, :printer_off, :half_a_code]
  for at, output in outputs {
    text = output.text.replace("#", "{at}")
    for piece in text.bytes.chunks(piece_size) {
      steps.extend([:stdout(piece.utf8_lossy()), :sleep(1ms)])
    }

    match output {
      :printer_on | :printer_off => is_printing = output is :printer_on
      :pause => steps.push(:sleep(40s))
      else => if is_printing { caught.add(text) } else { screen.add(text) }
    }
  }

  with_ledger(steps + [:read_until("quit")], () => {
    clerk = start_command("ledger")
    scenarios.wait(1s)
    if fills_disk { scenarios.set_disk_fault(:full, optional: true) }
    scenarios.wait(1m)
    scenarios.set_disk_fault(:ok)
    clerk.type_text("quit")
    expect clerk.wait_for_exit(1h) == 0
    expect clerk.stdout() == screen

    paths =
      clerk.stderr().lines().map(line => "{line.trim_prefix("deskprinter: filed ")}/printed.prn")
    expect paths.sorted() == paths_ending(".prn")
    expect paths.map(path => read_file(path) else panic("it was listed")).join("") == caught
  })
}

test "a report with no marked end is filed after a pause, while the clerk works" {
  report = "Acme\nTAX  Page 1\n{form_feed}"
  with_ledger([:stdout("{on}{report}{off}"), :read_until("quit")], () => {
    clerk = start_command("--wait 10s --heading-line 2 ledger", has_terminal: true)
    expect not becomes_true(9s, () => printed("tax/0001") is not none)
    expect becomes_true(2s, () => printed("tax/0001") == report)
    clerk.type_text("quit")
    expect clerk.wait_for_exit(10s) == 0
  })
}

test "a ledger that fails, or leaves the printer on, has cut its report off" {
  (last, code) = each((off, 3), ("", 0))
  with_ledger([:stdout("{on}TAX  Page 1\n{last}")], code, () => {
    expect run_command("ledger").exit_code == code
    expect printed("tax/0001-INCOMPLETE") == "TAX  Page 1\n"
  })
}

test "a ledger that fails partway down its counted last page has cut it off" {
  page = "TAX  Page 1 of 1\nDue 5.00\n{each("Account total 5.00\nRent\n", "Total 1,23")}"
  with_ledger([:stdout("{on}{page}")], 3, () => {
    expect run_command("ledger").stderr == "deskprinter: filed reports/tax/0001-INCOMPLETE\n"
  })
}

test "a signal files what has been printed" {
  with_ledger([:stdout("{on}{day_book([1])}"), :sleep(1h)], () => {
    clerk = start_command("ledger", has_terminal: true)
    scenarios.wait(1s)
    clerk.signal(:term)
    expect clerk.wait_for_exit(10s) == 143
    expect printed("day-book/0001-INCOMPLETE") == day_book([1])
  })
}

test "a screen that's lost ends the session, and what has been printed is filed" {
  steps: List<ScriptStep> = [
    :stdout("{on}{day_book([1])}{off}"),
    :sleep(2s),
    :stdout("Menu"),
    :sleep(1h),
  ]
  with_ledger(steps, () => {
    clerk = start_command("ledger")
    scenarios.wait(1s)
    clerk.close_output()
    expect clerk.wait_for_exit(1m) == 125
    expect clerk.stderr().contains("the screen's output was lost")
    expect printed("day-book/0001-INCOMPLETE") == day_book([1])
  })
}

test "the ledger isn't started if its reports would have nowhere to go" {
  with_ledger([:stdout("Menu")], () => {
    scenarios.write_file("taken", "")
    result = run_command("--reports taken ledger")
    expect result.exit_code == 125 and result.stdout == ""
    expect result.stderr.starts_with("deskprinter: can't file reports in taken")
  })
}

test "a wrong command line" {
  with_ledger([], () => {
    Exec.only_scripts = true
    expect run_command("nothing") == CommandResult {
      exit_code: 127,
      stderr: "deskprinter: can't run nothing: no such file or folder\n",
    }

    expect run_command(each("", "--wait 0s ledger", "--heading-line 0 ledger")).exit_code == 2
  })
}

// Starts a session that has printed the day book's first page, and prints the rest after a key.
fn with_report_under_way(scene: fn(scenarios.HostProcess)) {
  steps: List<ScriptStep> = [
    :stdout("{on}{day_book([1])}{off}"),
    :read_until("y"),
    :stdout("{on}{day_book([2, 3])}{off}"),
  ]
  with_ledger(steps, () => {
    Exec.register("idle", Script {})
    clerk = start_command("ledger")
    scenarios.wait(1s)
    scene(clerk)
  })
}

test "the next session files what a dead one had caught" {
  with_report_under_way(clerk => {
    if each(true, false) { clerk.signal(:kill) } else { scenarios.main_host().power_loss() }
    scenarios.wait(1s)
    expect run_command("idle").stderr == "deskprinter: filed reports/day-book/0001-INCOMPLETE\n"
    expect printed("day-book/0001-INCOMPLETE") == day_book([1])
    expect run_command("idle") == CommandResult {}
  })
}

test "a spool that can't be recovered is named and left, and the others are filed by their heading" {
  (broken, sound) = each((1, 2), (2, 1))
  report = paper(["ACME LTD / DAY BOOK   PAGE 1 / Pens 1.00 / END OF REPORT"])
  with_ledger([:stdout("Menu")], () => {
    scenarios.write_file("reports/.spool/{broken}/unfiled.prn/inside", "kept")
    scenarios.write_file("reports/.spool/{sound}/unfiled.prn", report)
    result = run_command("--heading-line 2 ledger")
    expect result.exit_code == 0 and result.stdout == "Menu"
    expect result.stderr.lines().sorted() == [
      "deskprinter: can't recover what an earlier session printed: reports/.spool/{broken}/unfiled.prn: it's a folder",
      "deskprinter: filed reports/day-book/0001",
    ]

    expect paths_ending(".prn") == ["reports/day-book/0001/printed.prn"]
    expect printed("day-book/0001") == report
    expect read_file("reports/.spool/{broken}/unfiled.prn/inside") == "kept"
  })
}

test "a session leaves a live one's spool alone" {
  with_report_under_way(clerk => {
    expect run_command("idle") == CommandResult {}
    clerk.type_text("y")
    expect clerk.wait_for_exit(1m) == 0
    expect paths_ending(".prn") == ["reports/day-book/0001/printed.prn"]
  })
}

test "a report that can't be filed is kept for the next session" {
  with_report_under_way(clerk => {
    scenarios.write_file("reports/day-book", "in the way")
    clerk.type_text("y")
    expect clerk.wait_for_exit(1m) == 125
    expect clerk.stderr().contains("kept for the next session")
    scenarios.remove_file("reports/day-book")
    expect run_command("idle").exit_code == 0
    expect printed("day-book/0001") == day_book()
  })
}

test "a report that can't be saved at all goes to the screen" {
  with_report_under_way(clerk => {
    scenarios.set_disk_fault(:full)
    clerk.type_text("y")
    expect clerk.wait_for_exit(1m) == 125
    expect clerk.stdout() == day_book().replace("\r", "")
  })
}

test "filing is tried again once the disk has room" {
  output = "{on}{day_book()}{each(off, "")}"
  with_ledger([:sleep(2s), :stdout(output), :read_until("quit")], () => {
    clerk = start_command("ledger")
    scenarios.wait(1s)
    scenarios.set_disk_fault(:full)
    scenarios.wait(1m)
    scenarios.set_disk_fault(:ok)
    expect becomes_true(1m, () => printed("day-book/0001") == day_book())
    clerk.type_text("quit")
    expect clerk.wait_for_exit(1m) == 0
  })
}

test "whatever fails, the original stays, and what was caught is filed" {
  with_report_under_way(clerk => {
    Exec.register("original", Script { steps: [:stdout("{on}DAY BOOK  Page 1{off}")] })
    expect run_command("original").exit_code == 0
    simulate(() => {
      clerk.type_text("y")
      _ = clerk.wait_for_exit(5m)
    })

    expect run_command("idle").exit_code == 0
    expect printed("day-book/0001") == "DAY BOOK  Page 1"
    reprints = paths_ending(".prn").filter(path => not path.contains("/0001/"))
    expect not reprints.is_empty()
    for path in reprints {
      text = read_file(path) else panic("it was listed")
      expect text.starts_with(day_book([1]))
      expect text == day_book() or path.contains("INCOMPLETE")
    }
  })
}

test "two clerks who print the same report at once get a copy each" {
  with_ledger([:stdout("{on}{day_book()}{off}")], () => {
    results = tasks.map_index(2, _ => run_command("ledger"))
    expect results.all(result => result.exit_code == 0)
    expect paths_ending(".prn")
      == ["reports/day-book/0001/printed.prn", "reports/day-book/0002/printed.prn"]
  })
}

test "the folder's name and both documents give the same verdict" {
  cases: List<(Text, Text, Text)> = [
    (day_book(), "0001", "Complete"),
    (day_book([2, 3]), "0001-INCOMPLETE", "INCOMPLETE"),
    (
      day_book().replace_first("forward  100.00", "forward  100.01"),
      "0001-INCOMPLETE",
      "INCOMPLETE",
    ),
    ("DAY BOOK  PAGE 1\nContinued", "0001-INCOMPLETE", "INCOMPLETE"),
    ("DAY BOOK", "0001-UNCHECKED", "UNCHECKED"),
  ]
  (report, name, word) = each(cases)
  with_filed([report], ["day-book/{name}"], () => {
    expect text_of("day-book/{name}")
      .starts_with(if name == "0001" { "DAY BOOK" } else { "*** {word}:" })
    html = read_file("reports/day-book/{name}/report.html") else panic("it was filed")
    expect html.cut_text("<pre>").0
      .contains("<header class=\"{word.lower_ascii()}\"><strong>{word}:")
  })
}

test "a report that stops at a promise of more is incomplete" {
  with_filed(
    [paper(["DAY BOOK   PAGE 1 / Pens 1.00 / Continued on page 2"])],
    ["day-book/0001-INCOMPLETE"],
    () => {
      expect text_of("day-book/0001-INCOMPLETE").lines()[1]
        == "*** Page 1 promises another page, but no page follows it."
    },
  )
}

test "a promised page is waited for" {
  first = paper(["DAY BOOK   PAGE 1 / Pens 1.00 / *** CONTINUED ***"])
  second = paper(["DAY BOOK   PAGE 2 / (continued) / Ink 2.00"])
  with_filed([first, second], ["day-book/0001"], options: "--wait 1s", pause: 3s, () => {})
}

const headed_page = "DAY BOOK   PAGE 1 / Details  Amount / Pens 1.00"
const page_with_column_titles = "PAGE 2 / Details  Amount / Ink 2.00"
const page_with_only_entries = "PAGE 3 / Tape 3.00 / END OF REPORT"

test "a report with its heading only on page 1 is filed as one" {
  pages: List<Text> = [headed_page, page_with_column_titles, page_with_only_entries]
  with_filed([paper(pages)], ["day-book/0001"], () => {})
}

test "a report with its heading only on page 1 is incomplete if it loses a page" {
  with_filed([paper([headed_page, page_with_only_entries])], ["day-book/0001-INCOMPLETE"], () => {
    expect text_of("day-book/0001-INCOMPLETE").lines()[1] == "*** Page 2 is missing."
  })
}

test "a page with a heading of its own stays out of the report before it" {
  pages: List<Text> = ["DAY BOOK   PAGE 1 / Pens 1.00", "VAT RETURN   PAGE 2 / Ink 2.00"]
  with_filed([paper(pages)], ["day-book/0001", "vat-return/0001-INCOMPLETE"], () => {})
}

test "a date with its month in letters stays in the text, and out of the folder's name" {
  dates = ["6 JAN 2027", "Thursday, January 7, 2027", "RUN DATE 08JAN27", "9th January 27"]
  pages = dates.map(date => "DAY BOOK   {date}   PAGE 1 OF 1")
  reports = ["day-book/0001", "day-book/0002", "day-book/0003", "day-book/0004"]
  with_filed([paper(pages)], reports, () => {
    for at, report in reports { expect text_of(report).contains(dates[at]) }
  })
}

test "a report that prints over midnight is filed as one" {
  pages: List<Text> = [
    "DAY BOOK   31 DEC 2026   PAGE 1 / Pens 1.00",
    "DAY BOOK   1 JAN 2027   PAGE 2 / Ink 2.00",
  ]
  with_filed([paper(pages)], ["day-book/0001"], () => {})
}

test "a date stays out of the folder's name as Unix and fixed-width fields print it" {
  date = each("Wed Jan  6 14:35:33 2027", " 1/ 6/27", "2027-01-06T14:35:33", "DATE=06/01/27")
  with_filed([paper(["DAY BOOK   {date}   PAGE 1"])], ["day-book/0001"], () => {})
}

// Pages 1 to `count` but for `lost`, each with its number set right in `width` columns.
fn numbered_pages(label: Str, width: Int, count: Int, lost: Int = 0) -> List<Text> {
  numbers = List.filled_by(count, at => at + 1).filter(number => number != lost)
  numbers.map(number => "DAY BOOK   {label}{"{number}".pad_start(width)} / Pens   5.00")
}

test "a report isn't torn where its page number fills its field" {
  pages = each(numbered_pages("PAGE", 3, 102), numbered_pages("PAGE NO.", 2, 11))
  with_filed([paper(pages)], ["day-book/0001"], () => {})
}

test "a page that's lost after that is missed" {
  pages = numbered_pages("PAGE", 3, 102, lost: 101)
  with_filed([paper(pages)], ["day-book/0001-INCOMPLETE"], () => {
    expect text_of("day-book/0001-INCOMPLETE").lines()[1..3] == ["*** Page 101 is missing.", ""]
  })
}

test "a count of pages is read where it touches its OF, and the number touches its PAGE" {
  pages = List.filled_by(11, at => "DAY BOOK   PAGE{"{at + 1}".pad_start(2)} OF11 / Pens   5.00")
  if each(true, false) {
    with_filed([paper(pages)], ["day-book/0001"], () => {})
  } else {
    with_filed([paper(pages[..10])], ["day-book/0001-INCOMPLETE"], () => {
      expect text_of("day-book/0001-INCOMPLETE").lines()[1..3] == ["*** Page 11 is missing.", ""]
    })
  }
}

test "a month with no day stays in the folder's name" {
  with_filed([paper(["BUDGET MAY 2027   PAGE 1 OF 1"])], ["budget-may-2027/0001"], () => {})
}

test "a page with too few lines for --heading-line is untitled" {
  page = one_page_day_book(["Pens   5.00"])
  with_filed([page], ["untitled/0001"], options: "--heading-line 3", () => {})
}

test "a report's number follows the highest in its folder, whatever else is there" {
  with_ledger([:stdout("{on}{one_page_day_book(["Pens   5.00"])}{off}")], () => {
    scenarios.write_file("reports/day-book/9999-INCOMPLETE/report.txt", "first")
    scenarios.write_file("reports/day-book/old/report.txt", "second")
    expect run_command("ledger").stderr == listing(["day-book/10000"])
    expect contents_of("reports/day-book/").filter(file => not file.0.starts_with("10000/"))
      == [("9999-INCOMPLETE/report.txt", "first"), ("old/report.txt", "second")]
  })
}

test "a numbered end mark just under a footer is the last page" {
  with_filed(
    [paper(["BOOK / Pens 1.00 / PAGE 1 / END OF REPORT  PAGE 2"])],
    ["book/0001"],
    () => {},
  )
}

fn page_count(report: Str) -> Int { text_of(report).count(form_feed) }

test "a footer with words under it stays on its page" {
  pages: List<Text> = [
    "DAY BOOK   PAGE 1 / Pens 1.00 / ACME   PAGE 1 / Registered in England",
    "DAY BOOK   PAGE 2 / Ink 2.00 / ACME   PAGE 2 / Registered in England",
  ]
  with_filed([paper(pages)], ["day-book/0001"], () => { expect page_count("day-book/0001") == 2 })
}

test "a printer's setting ends neither a page nor a line, even in a burst of its own" {
  cases: List<(List<Text>, Int)> = [
    (
      [
        "DAY BOOK   PAGE 1\r\nPens 1.00\r\n\u{1b}",
        "A",
        "\u{c}",
        paper(["Ink 2.00 / END OF REPORT"]),
      ],
      1,
    ),
    (
      [
        "DAY BOOK   PAGE 1\r\nC/F \u{1b}",
        "l",
        "\n",
        paper(["1.00", "DAY BOOK   PAGE 2 / B/F 1.00 / END OF REPORT"]),
      ],
      2,
    ),
  ]
  (bursts, count) = each(cases)
  sent = if each(true, false) { bursts } else { [bursts.join("")] }
  with_filed(sent, ["day-book/0001"], pause: 1m, () => {
    expect page_count("day-book/0001") == count
  })
}

const first_page = "DAY BOOK   PAGE 1\r\nPens 1.00\r\n\u{c}"
const last_page = "DAY BOOK   PAGE 2\r\nInk 2.00\r\nEND OF REPORT\r\n\u{c}"

test "a pause between two pages ends the report only if the printer is off" {
  is_on = each(true, false)
  (before, after) = if is_on { ("", "") } else { (off, on) }
  steps: List<ScriptStep> = [
    :stdout("{on}{first_page}{before}"),
    :sleep(3s),
    :stdout("{after}{last_page}{off}"),
  ]
  with_ledger(steps, () => {
    expect run_command("--wait 1s ledger").stderr
      == if is_on {
        listing(["day-book/0001"])
      } else {
        listing(["day-book/0001", "day-book/0002-INCOMPLETE"])
      }
  })
}

// It takes a second over each #.
type SlowScreen {}

SlowScreen is system.Stdout {
  fn write(self, data: [u8]) { Stdout.write(data) }

  fn flush(self) -> Stdout.flush { Stdout.flush() }

  fn write_unbuffered(self, data: [u8], more_ms: Int) -> Stdout.write_unbuffered {
    _ = tasks.sleep(1s * data.count(byte => byte == '#'))
    Stdout.write_unbuffered(data, more_ms)
  }
}

fn main_on_slow_screen() -> u8 {
  with Stdout = SlowScreen {} { main() }
}

// How the time between two pages is spent.
type Delay = idle | working | printer_on | stalled | stopped_by_key
type Seconds = Int where 1 <= it <= 12
type Delays = List<(Delay, Seconds)> where it.size <= 8

test "a report is ended just when the printer has been off, and the screen free, for the wait" (
  delays: Delays,
) {
  set_time_limit(120s)
  var steps: List<ScriptStep> = [:read_until("go"), :stdout("{on}{first_page}{off}")]
  for (delay, seconds) in delays {
    // A scripted ledger is never held up, so it sleeps for as long as a real one would be.
    sleep = ScriptStep.sleep(1s * seconds)
    match delay {
      :idle | :stopped_by_key => steps.push(sleep)
      :working => for _ in 0..seconds { steps.extend([:stdout("Menu"), :sleep(1s)]) }
      :printer_on => steps.extend([:stdout(on), sleep, :stdout(off)])
      :stalled => steps.extend([:stdout("#".repeat(seconds)), sleep])
    }
  }

  steps.push(:stdout("{on}{last_page}{off}"))
  scenarios.run(main_on_slow_screen, autostart: false, () => {
    Exec.register("ledger", Script { steps })
    clerk = start_command("--wait 10500ms ledger")
    scenarios.wait(1s)
    clerk.type_text("go")
    for (delay, seconds) in delays {
      if delay is :stopped_by_key { clerk.type_text("\u{13}") }
      scenarios.wait(1s * seconds)
      if delay is :stopped_by_key { clerk.type_text("\u{11}") }
    }

    expect clerk.wait_for_exit(5m) == 0
    pause = delays.sum(((delay, seconds)) => if delay is :idle | :working { seconds } else { 0 })
    expect clerk.stderr()
      == if pause <= 10 {
        listing(["day-book/0001"])
      } else {
        listing(["day-book/0001", "day-book/0002-INCOMPLETE"])
      }
  })
}

const promises: List<Text> = [
  "TO BE CONTINUED",
  "Cont/d...",
  "Continued on the next page",
  "CONTINUED   06/01/27",
  "CONTINUED   PAGE 1",
]

test "a promise in other words, or beside a date or its page's number, needs its page" {
  promise = each(promises)
  first = "{each("DAY BOOK   PAGE 1", "DAY BOOK")} / Pens 1.00 / {promise}"
  with_filed([paper([first])], ["day-book/0001-INCOMPLETE"], () => {})
}

test "such a promise is kept by the next page" {
  promise = each(promises)
  first = "DAY BOOK   PAGE 1 / Pens 1.00 / {promise}"
  with_filed([paper([first, "DAY BOOK   PAGE 2 / Ink 2.00"])], ["day-book/0001"], () => {})
}

test "a page that's headed as continued keeps its number, and promises nothing" {
  pages: List<Text> = ["DAY BOOK   PAGE 1 / Pens 1.00", "CONTINUED   PAGE 2 / Ink 2.00"]
  with_filed([paper(pages)], ["day-book/0001"], () => {})
}

// A day book of two pages, with only these lines for its totals.
fn carrying(carried: Str, brought: Str) -> Text {
  paper(["DAY BOOK   PAGE 1 / {carried}", "DAY BOOK   PAGE 2 / {brought} / END OF REPORT"])
}

test "totals that differ in a year or a side, or that have overflowed, mark the report" {
  (carried, brought) = each(
    ("C/F 31 JAN 12 5.00", "B/F 31 JAN 13 5.00"),
    ("C/F 5.00 OD", "B/F 5.00"),
    ("Credit balance c/f 5.00", "Debit balance b/f 5.00"),
    ("C/F  5.00  ********", "B/F  5.00  ********"),
    ("C/F  5.00  ########", "B/F  5.00  ########"),
  )
  with_filed([carrying(carried, brought)], ["day-book/0001-INCOMPLETE"], () => {})
}

test "totals that only differ in how they're dated or set out are equal" {
  (carried, brought) = each(
    ("C/F 31 JAN 27 5.00", "B/F 1 FEB 27 5.00"),
    ("C/F 31 DEC 2026 5.00", "B/F 1 JAN 2027 5.00"),
    ("C/F 5.00 OD", "B/F 5.00OD"),
    ("Credit balance c/f 5.00", "B/F 5.00 CR"),
    ("Credit card c/f 5.00", "B/F 5.00"),
    ("***** C/F  5.00 *****", "B/F  *****5.00"),
  )
  with_filed([carrying(carried, brought)], ["day-book/0001"], () => {})
}

test "a trial balance's column titles label no total, and the totals under them are checked" {
  titles = "Account   Balance B/F   Movement   Balance C/F"
  (carried, brought, mark) = each(
    ("", "", ""),
    ("Carried forward   3.00", "Brought forward   3.00", ""),
    ("Carried forward   3.00", "Brought forward   3.01", "-INCOMPLETE"),
    ("Carried forward   3.00", "Brought forward", "-INCOMPLETE"),
    ("Carried forward", "Brought forward   3.00", "-INCOMPLETE"),
    ("Carried forward", "Brought forward", "-INCOMPLETE"),
  )
  first = "TRIAL BALANCE   PAGE 1 OF 2 / {titles} / Cash   1.00   2.00   3.00 / {carried}"
  second = "TRIAL BALANCE   PAGE 2 OF 2 / {titles} / {brought} / Bank   1.00   2.00   3.00"
  with_filed([paper([first, second])], ["trial-balance/0001{mark}"], () => {})
}

test "a sheet with only the end mark is filed with its report" {
  pages: List<Text> = ["DAY BOOK   PAGE 1 / Pens 1.00", "*** END OF REPORT ***"]
  with_filed([paper(pages)], ["day-book/0001"], () => {
    expect text_of("day-book/0001").contains("*** END OF REPORT ***")
  })
}

test "an end sheet isn't the page that was promised" {
  first = each(
    "DAY BOOK   PAGE 1 / Pens 1.00 / C/F 1.00",
    "DAY BOOK   PAGE 1 / Pens 1.00 / Continued",
    "DAY BOOK   PAGE 1 OF 2 / Pens 1.00",
  )
  with_filed([paper([first, "*** END OF REPORT ***"])], ["day-book/0001-INCOMPLETE"], () => {})
}

test "a Carried forward with no amount promises a page, which an end sheet isn't" {
  pages: List<Text> = [
    "TAX   PAGE 1 / Due   1.00",
    "TAX   PAGE 2 / Carried forward / Due   2.00",
    "END OF REPORT",
  ]
  with_filed([paper(pages)], ["tax/0001-INCOMPLETE"], () => {
    expect text_of("tax/0001-INCOMPLETE").lines()[1..3]
      == ["*** Page 2 carries a total forward, but no page follows it.", ""]
  })
}

test "an end sheet with no report open is filed alone" {
  pages: List<Text> = ["DAY BOOK   PAGE 1 OF 1 / Pens 1.00", "*** END OF REPORT ***"]
  with_filed([paper(pages)], ["day-book/0001", "end-of-report/0001-UNCHECKED"], () => {})
}

// Lines that " / " parts, with no form feed after them.
fn unfed(page: Str) -> Text { paper([page]).trim_suffix(form_feed) }

test "each statement keeps its own entries, though it has an amount above its page number" {
  ann = unfed("STATEMENT / Ann   Credit limit 500.00 / PAGE 1 OF 1 / Pens   5.00 / END OF REPORT")
  bob = unfed("STATEMENT / Bob   Credit limit 900.00 / PAGE 1 OF 1 / Ink   2.00 / END OF REPORT")
  with_filed([ann + bob], ["statement/0001", "statement/0002"], () => {
    expect printed("statement/0001") == ann and printed("statement/0002") == bob
  })
}

test "an end mark parts a report with no page numbers from another" {
  stock = (unfed("STOCK LIST / Pens   5.00 / END OF REPORT"), "stock-list/0001-UNCHECKED")
  book = (unfed("DAY BOOK   PAGE 1 / Ink   2.00 / END OF REPORT"), "day-book/0001")
  ((first, first_folder), (second, second_folder)) = each((stock, book), (book, stock))
  with_filed([first + second], [first_folder, second_folder], () => {
    expect printed(first_folder) == first and printed(second_folder) == second
  })
}

test "a closing remark stays with the end mark" {
  page = "DAY BOOK   PAGE 1 OF 1 / Pens   5.00 / END OF REPORT / 2 records printed"
  with_filed([paper([page])], ["day-book/0001"], () => {})
}

test "a page's own footer stays with the end mark above it" {
  book = unfed("DAY BOOK / Pens   5.00 / END OF REPORT / PAGE 1 OF 1")
  stock = unfed("STOCK LIST / Ink   2.00 / END OF REPORT / PAGE 1 OF 1")
  with_filed([book + stock], ["day-book/0001", "stock-list/0001"], () => {
    expect printed("day-book/0001") == book and printed("stock-list/0001") == stock
  })
}

test "a layout's heading names the folder, in a session and in recovery" {
  report = paper(["ACME LTD   PAGE 1 / Cash book / Pens 1.00 / END OF REPORT"])
  with_ledger([:stdout("{on}{report}{off}")], () => {
    scenarios.write_file("layouts", "report CASH BOOK")
    scenarios.write_file("reports/.spool/1/unfiled.prn", report)
    expect run_command("--layouts layouts ledger").exit_code == 0
    expect paths_ending(".prn")
      == ["reports/cash-book/0001/printed.prn", "reports/cash-book/0002/printed.prn"]
  })
}

test "nothing is run without the layouts that were asked for" {
  with_ledger([:stdout("Menu")], () => {
    expect run_command("--layouts layouts ledger") == CommandResult {
      exit_code: 2,
      stderr: "deskprinter: can't read the layouts in layouts: no such file or folder\n",
    }

    scenarios.write_file("layouts", "report A\n\nreport a")
    expect run_command("--layouts layouts ledger") == CommandResult {
      exit_code: 2,
      stderr: "deskprinter: can't read the layouts in layouts: line 3: an earlier layout has this heading\n",
    }

    expect Exec.calls.is_empty()
  })
}

// Expects one cash book with this mark, whose spreadsheet has these rows under its first.
fn expect_cash_book(bursts: [Text], mark: Str, rows: [Str]) {
  with_filed(bursts, ["cash-book/0001{mark}"], cash_layout, pause: 1m, () => {
    path = "reports/cash-book/0001{mark}/entries{mark}.csv"
    expect paths_ending(".csv") == [path]
    expect read_file(path)
      == "Page,Date,Details,Debit,Credit\n{rows.map(row => "{row}\n").join("")}"
  })
}

const smith_row = `1,05/01/27,"Smith, J",1200.50,`
const oil_row = "1,05/01/27,Total Oil,,30.00"
const refund_row = "2,06/01/27,'=Refund,-0.50,"

test "a cash book that adds up is filed with its entries, in bold or not" {
  bold = cash_book()
    .split(0x0c)
    .map(page => page.lines().map(line => "{line}\r{line}\r\n").join(""))
    .join(form_feed)
  expect_cash_book([each(cash_book(), bold)], "", [smith_row, oil_row, refund_row])
}

test "without its layout, a cash book is filed under its first line, with no spreadsheet" {
  with_filed([cash_book()], ["acme-ltd/0001"], () => { expect paths_ending(".csv") == [] })
}

test "a cash book that doesn't add up is incomplete, and so is its spreadsheet" {
  cases: List<(Text, List<Str>)> = [
    ("", []),
    ("{smith} / {smith}", [smith_row, smith_row]),
    ("05/01/27|Smith, J||1,200.50", [`1,05/01/27,"Smith, J",,1200.50`]),
    (smith.replace("50", "51"), [`1,05/01/27,"Smith, J",1200.51,`]),
  ]
  (entries, rows) = each(cases)
  expect_cash_book([cash_book(entries)], "-INCOMPLETE", rows + [oil_row, refund_row])
}

test "a sum that differs is given at the top of both documents" {
  with_filed(
    [cash_book(smith.replace("50", "51"))],
    ["cash-book/0001-INCOMPLETE"],
    cash_layout,
    pause: 1m,
    () => {
      fault = "On page 1, Debit adds up to 1,300.51, but its total is 1,300.50."
      expect text_of("cash-book/0001-INCOMPLETE").lines()[1..3] == ["*** {fault}", ""]
      expect read_file("reports/cash-book/0001-INCOMPLETE/report.html")
          ?.contains("</strong><p>{fault}</p></header>")
        == true
    },
  )
}

test "a total that's brought forward in another column marks the cash book" {
  pages = paper([
    "{cash_header_1} / |Pens|5.00| / |Carried forward|5.00|",
    "{cash_header_2} / |Brought forward||5.00 / |Total||5.00",
  ])
  expect_cash_book([pages], "-INCOMPLETE", ["1,,Pens,5.00,"])
}

test "entries wait for a total on a later page" {
  first = paper(["{cash_header_1} / |Pens|5.00| / |Total for Smith|5.00|"])
  second = paper(["{cash_header_2} / |Ink|2.00 CR| / |Total|3.00|"])
  if each(true, false) {
    bursts: List<Text> = each([first, second], [first + second])
    expect_cash_book(bursts, "", ["1,,Pens,5.00,", "2,,Ink,-2.00,"])
  } else {
    expect_cash_book([first], "-INCOMPLETE", ["1,,Pens,5.00,"])
  }
}

test "each run of entries needs its own total" {
  (line, mark) = each(("|Total|6.00|", ""), ("|Balance b/f|0.00|", "-INCOMPLETE"))
  page = "{cash_header_1} / |Balance b/f|5.00| / |Pens|1.00| / {line} / |Totally Ink|2.00| / |TOTAL|2.00| / |Balance c/f|2.00| / END OF REPORT"
  expect_cash_book([paper([page])], mark, ["1,,Pens,1.00,", "1,,Totally Ink,2.00,"])
}

test "an entry with an amount that's unreadable or out of place still has its row" {
  pens = in_columns("|Pens|5.00|")
  cases: List<(Text, Str, Str)> = [
    ("|Pens at 2.50|5.00|", "", "1,,Pens at 2.50,5.00,"),
    ("|Pens|5.00|*****", "-INCOMPLETE", "1,,Pens,5.00,*****"),
    (pens.replace("5.00", " 5.00"), "-INCOMPLETE", "1,,Pens,5.0,0.00"),
    ("{pens}  9.00", "-INCOMPLETE", "1,,Pens,5.00,"),
  ]
  (line, mark, row) = each(cases)
  expect_cash_book([paper(["{cash_header_1} / {line} / |Total|5.00|"])], mark, [row])
}

test "a cash book with no page numbers is unchecked, and another report has no spreadsheet" {
  pages = paper([
    "Cash Book   06/01/27 / |Pens|5.00| / |Total|5.00| / END OF REPORT",
    "DAY BOOK   PAGE 1 / |Pens|5.00| / |Total|6.00|",
  ])
  with_filed([pages], ["cash-book/0001-UNCHECKED", "day-book/0001"], cash_layout, pause: 1m, () => {
    path = "reports/cash-book/0001-UNCHECKED/entries-UNCHECKED.csv"
    expect paths_ending(".csv") == [path]
    expect read_file(path) == "Page,Date,Details,Debit,Credit\n1,,Pens,5.00,\n"
  })
}

test "a spool is added up once the layouts can be read, and is left alone until then" {
  with_ledger([:stdout("Menu")], () => {
    scenarios.write_file("reports/.spool/1/unfiled.prn", cash_book(""))
    scenarios.write_file("layouts", cash_layout.replace("46-57", "45-57"))
    expect run_command("--layouts layouts ledger") == CommandResult {
      exit_code: 2,
      stderr: "deskprinter: can't read the layouts in layouts: line 5: this column overlaps Debit\n",
    }

    expect Exec.calls.is_empty() and paths_ending(".prn") == ["reports/.spool/1/unfiled.prn"]
    expect read_file("reports/.spool/1/unfiled.prn") == cash_book("")

    scenarios.write_file("layouts", cash_layout)
    expect run_command("--layouts layouts ledger").stderr
      == "deskprinter: filed reports/cash-book/0001-INCOMPLETE\n"
    expect paths_ending(".csv") == ["reports/cash-book/0001-INCOMPLETE/entries-INCOMPLETE.csv"]
  })
}

test "a day book whose figures have an unknown mark is incomplete, and its top names the page" {
  form = each("R#", "US$#", "₹#", "#F", "<#>", "−#")
  (entry, total) = (form.replace("#", "5.00"), form.replace("#", "7.00"))
  plain: List<Text> = each([], [day_line("Pens", "5.00"), day_line("Total", "5.00")])
  lines = plain + [day_line("Refund", entry), day_line("Total", total)]
  with_filed([one_page_day_book(lines)], ["day-book/0001-INCOMPLETE"], day_layout, () => {
    expect text_of("day-book/0001-INCOMPLETE").lines()[1]
      == "*** On page 1, \"{entry}\" under Amount can't be read as one amount."
  })
}

fn expect_only_pens() {
  expect read_file("reports/day-book/0001/entries.csv") == "Page,Details,Amount\n1,Pens,5.00\n"
}

test "a percentage in a sum column isn't an entry" {
  lines = [day_line("Details", "VAT 17.50%"), day_line("Pens", "5.00"), day_line("Total", "5.00")]
  with_filed([one_page_day_book(lines)], ["day-book/0001"], day_layout, () => expect_only_pens())
}

test "a reference in a sum column below the heading marks the report, unless it's skipped" {
  lines = [day_line("Ledger", "V2.10"), day_line("Pens", "5.00"), day_line("Total", "5.00")]
  page = one_page_day_book(lines)
  if each(true, false) {
    with_filed([page], ["day-book/0001-INCOMPLETE"], day_layout, () => {})
  } else {
    with_filed([page], ["day-book/0001"], "{day_layout}skip Ledger", () => expect_only_pens())
  }
}

test "a total under an end mark is added up with its report, and not with the next" {
  lines = [day_line("Pens", "5.00"), "END OF REPORT", day_line("Total", "5.00")]
  book = one_page_day_book(lines).trim_suffix(form_feed)
  stock = "STOCK LIST   PAGE 1 OF 1\r\n{day_line("Ink", "2.00")}\r\nEND OF REPORT\r\n"
  with_filed(["{book}{stock}"], ["day-book/0001", "stock-list/0001"], day_layout, () => {
    expect printed("day-book/0001") == book and printed("stock-list/0001") == stock
    expect_only_pens()
  })
}

test "figures that a move of the print head parts are apart in both documents" {
  page = paper(["STOCK LIST   PAGE 1 OF 1 / Pens   10\u{1b}[8C5.00"])
  with_filed([page], ["stock-list/0001"], () => {
    line = "\nPens   10{" ".repeat(8)}5.00\n"
    expect text_of("stock-list/0001").contains(line)
    expect read_file("reports/stock-list/0001/report.html")?.contains(line) == true
  })
}

test "a move puts a figure in its column" {
  pens = "Pens\u{1b}{each("[31G", "&a30C", "[26C")}5.00"
  with_filed(
    [one_page_day_book([pens, day_line("Total", "5.00")])],
    ["day-book/0001"],
    day_layout,
    () => expect_only_pens(),
  )
}

const page_1_of_2 = paper(["DAY BOOK   PAGE 1 OF 2 / Pens   5.00"])
const page_2_of_2 = paper(["DAY BOOK   PAGE 2 OF 2 / Ink   2.00"])

const save_title = "\u{1b}[22;2t"
const restore_title = "\u{1b}[23;2t"

fn alert_for(report: Str) -> Text { "\u{7}\u{1b}]2;Reprint {report}\u{7}" }

// What the screen gets for these reports of the day book, if they're the session's first alerts.
fn alerts_for(numbers: [Int]) -> Text {
  alerts = numbers.map(number => alert_for("day-book/{number.zero_pad(4)}-INCOMPLETE"))
  if alerts.is_empty() { "" } else { save_title + alerts.join("") }
}

// A ledger that shows its menu, prints `pages`, and sits for 3 seconds.
fn with_menu(pages: Str, scene: fn()) {
  with_ledger([:stdout("Menu{on}{pages}{off}"), :sleep(3s)], () => scene())
}

// Expects just these alerts while the ledger sits, and none later.
fn expect_alerts(clerk: scenarios.HostProcess, numbers: [Int], exit_code: Int = 0) {
  scenarios.wait(1s)
  expect clerk.stdout() == "Menu{alerts_for(numbers)}"
  expect clerk.wait_for_exit(1m) == exit_code
  expect clerk.stdout()
    == if numbers.is_empty() { "Menu" } else { "Menu{alerts_for(numbers)}{restore_title}" }
}

test "an incomplete report gives an alert while the ledger sits, if that was asked for" {
  cases: List<(Str, List<Int>)> = [("--alert ledger", [1]), ("ledger", [])]
  (command, numbers) = each(cases)
  with_menu(page_2_of_2, () => {
    clerk = start_command(command)
    expect_alerts(clerk, numbers)
    expect clerk.stderr() == listing(["day-book/0001-INCOMPLETE"])
    expect printed("day-book/0001-INCOMPLETE") == page_2_of_2
  })
}

test "complete and unchecked reports give no alert" {
  with_menu(page_1_of_2 + page_2_of_2 + paper(["STOCK LIST / Pens   5.00 / END OF REPORT"]), () => {
    expect_alerts(start_command("--alert ledger"), [])
    expect paths_ending(".prn")
      == ["reports/day-book/0001/printed.prn", "reports/stock-list/0001-UNCHECKED/printed.prn"]
  })
}

test "a report that doesn't add up gives an alert" {
  lines = [day_line("Pens", "5.00"), day_line("Total", "7.00")]
  with_menu(one_page_day_book(lines), () => {
    scenarios.write_file("layouts", day_layout)
    expect_alerts(start_command("--layouts layouts --alert ledger"), [1])
  })
}

test "alerts come in the order of filing" {
  with_menu(
    page_2_of_2 + page_1_of_2 + page_2_of_2 + page_2_of_2,
    () => expect_alerts(start_command("--alert ledger"), [1, 3]),
  )
}

test "a report that a pause ends gives its alert after the pause" {
  with_menu(paper(["DAY BOOK   PAGE 2 / Ink   2.00"]), () => {
    clerk = start_command("--alert --wait 1s ledger")
    scenarios.wait(900ms)
    expect clerk.stdout() == "Menu"
    expect_alerts(clerk, [1])
  })
}

test "a report that waits for a page until the ledger ends gives no alert" {
  with_menu(page_1_of_2, () => {
    clerk = start_command("--alert --wait 1s ledger")
    expect_alerts(clerk, [])
    expect clerk.stderr() == listing(["day-book/0001-INCOMPLETE"])
  })
}

test "a recovered report gives no alert" {
  with_menu(page_2_of_2, () => {
    scenarios.write_file("reports/.spool/1/unfiled.prn", page_2_of_2)
    clerk = start_command("--alert ledger")
    expect becomes_true(1s, () => clerk.stderr() == listing(["day-book/0001-INCOMPLETE"]))
    expect_alerts(clerk, [2])
  })
}

test "a report that can't be filed gives no alert" {
  with_menu(page_2_of_2, () => {
    scenarios.write_file("reports/day-book", "in the way")
    expect_alerts(start_command("--alert ledger"), [], exit_code: 125)
  })
}

test "a report that's filed at a later try gives its alert then" {
  with_menu(page_2_of_2, () => {
    scenarios.write_file("reports/day-book", "in the way")
    clerk = start_command("--alert --wait 1s ledger")
    scenarios.wait(1500ms)
    expect clerk.stdout() == "Menu"
    scenarios.remove_file("reports/day-book")
    expect_alerts(clerk, [1])
  })
}

test "an alert waits for the rest of an escape sequence" {
  (start, rest) = each(("\u{1b}[1", "2;40H"), ("\u{1b}(", "B"), ("\u{1b}]0;Led", "ger\u{7}"))
  steps: List<ScriptStep> = [
    :stdout("{start}{on}{page_2_of_2}{off}"),
    :sleep(5s),
    :stdout(rest),
    :sleep(5s),
  ]
  with_ledger(steps, () => {
    clerk = start_command("--alert ledger")
    scenarios.wait(4s)
    expect clerk.stdout() == start and printed("day-book/0001-INCOMPLETE") == page_2_of_2
    scenarios.wait(2s)
    expect clerk.stdout() == "{start}{rest}{alerts_for([1])}"
    expect clerk.wait_for_exit(1m) == 0
  })
}

test "an alert that's still waiting is sent when the ledger ends" {
  with_menu("{off}\u{1b}[1{on}{page_2_of_2}", () => {
    expect run_command("--alert ledger").stdout == "Menu\u{1b}[1{alerts_for([1])}{restore_title}"
  })
}

test "an alert is sent while the printer is on, or a switching code is in pieces" {
  rest = each("", "\u{1b}[4", "{off}\u{1b}[5")
  with_ledger([:stdout("Menu{on}{page_2_of_2}{rest}"), :sleep(3s), :stdout("i{off}")], () => {
    clerk = start_command("--alert ledger")
    expect becomes_true(1s, () => clerk.stdout() == "Menu{alerts_for([1])}")
    expect clerk.wait_for_exit(1m) == 0
    expect printed("day-book/0001-INCOMPLETE") == page_2_of_2
  })
}

test "the title is put back after a signal too" {
  with_menu(page_2_of_2, () => {
    clerk = start_command("--alert ledger")
    scenarios.wait(1s)
    clerk.signal(:term)
    expect clerk.wait_for_exit(1m) == 143
    expect clerk.stdout() == "Menu{alerts_for([1])}{restore_title}"
  })
}

test "the title is put back even if a signal cuts off the ledger's output" {
  steps: List<ScriptStep> = [
    :stdout("{on}{page_2_of_2}{off}"),
    :sleep(1s),
    :stdout("#".repeat(60)),
    :sleep(1h),
  ]
  scenarios.run(main_on_slow_screen, autostart: false, () => {
    Exec.register("ledger", Script { steps })
    clerk = start_command("--alert ledger")
    scenarios.wait(2s)
    clerk.signal(:term)
    expect clerk.wait_for_exit(1m) == 143
    expect clerk.stdout() == "{alerts_for([1])}{restore_title}"
  })
}

test "an alert that can't be written doesn't end the session" {
  steps: List<ScriptStep> = [
    :sleep(2s),
    :stdout("{on}{page_2_of_2}{page_1_of_2}{off}"),
    :sleep(1m),
    :stdout("{on}{page_2_of_2}{off}"),
  ]
  with_ledger(steps, () => {
    clerk = start_command("--alert ledger")
    scenarios.wait(1s)
    clerk.close_output()
    expect clerk.wait_for_exit(2m) == 0
    expect clerk.stderr() == listing(["day-book/0001-INCOMPLETE", "day-book/0002"])
  })
}

// It takes an alert a byte at a time, and a tenth of a second over each.
type CrawlingScreen {}

CrawlingScreen is system.Stdout {
  fn write(self, data: [u8]) { Stdout.write(data) }

  fn flush(self) -> Stdout.flush { Stdout.flush() }

  fn write_unbuffered(self, data: [u8], more_ms: Int) -> Stdout.write_unbuffered {
    if not data.has(7) { return Stdout.write_unbuffered(data, more_ms) }
    for at in 0..data.size {
      if tasks.sleep(100ms) is not :woke {
        return if at == 0 { :canceled } else { :torn(at) }
      }

      expect Stdout.write_unbuffered(data[at..at + 1], more_ms) is :done
    }

    :done
  }
}

fn main_on_crawling_screen() -> u8 {
  with Stdout = CrawlingScreen {} { main() }
}

test "a slow alert doesn't hold up a pause, and is finished before the ledger's output" {
  steps: List<ScriptStep> = [
    :stdout("{on}{page_2_of_2}{first_page}{off}"),
    :sleep(2s),
    :stdout("{on}{last_page}{off}Menu"),
    :sleep(1m),
  ]
  scenarios.run(main_on_crawling_screen, autostart: false, () => {
    Exec.register("ledger", Script { steps })
    result = run_command("--alert --wait 1s ledger")
    expect result.stderr
      == listing(["day-book/0001-INCOMPLETE", "day-book/0002", "day-book/0003-INCOMPLETE"])
    expect result.stdout
      == "{alerts_for([1])}Menu{alert_for("day-book/0003-INCOMPLETE")}{restore_title}"
  })
}

test "a slow screen gets an alert just if the report was filed before the ledger ended" {
  ends_first = each(true, false)
  steps: List<ScriptStep> = [
    :stdout("{on}{page_2_of_2}{off}##########"),
    :sleep(if ends_first { 1s } else { 5s }),
  ]
  scenarios.run(main_on_slow_screen, autostart: false, () => {
    Exec.register("ledger", Script { steps })
    scenarios.write_file("reports/day-book", "in the way")
    clerk = start_command("--alert --wait 1s ledger")
    scenarios.wait(2500ms)
    scenarios.remove_file("reports/day-book")
    expect becomes_true(1s, () => printed("day-book/0001-INCOMPLETE") == page_2_of_2)
    expect clerk.wait_for_exit(1m) == 0
    expect clerk.stdout()
      == if ends_first { "##########" } else { "##########{alerts_for([1])}{restore_title}" }
  })
}

test "an alert doesn't wait for the rest of its burst to be filed" {
  with_ledger([:sleep(2s), :stdout("{on}{page_2_of_2}{page_2_of_2}{off}"), :sleep(1h)], () => {
    clerk = start_command("--alert ledger")
    scenarios.wait(1s)
    scenarios.set_disk_fault(:slow(200ms))
    expect becomes_true(1m, () => clerk.stdout() == alerts_for([1]))
    expect printed("day-book/0002-INCOMPLETE") is none
    expect becomes_true(1m, () => clerk.stdout() == alerts_for([1, 2]))
  })
}

// The reports that a screen was alerted to, in order.
fn alerted(screen: Str) -> List<Text> {
  screen.split(7).filter_map(part => copy try part.strip_prefix("\u{1b}]2;Reprint "))
}

fn listed(result: CommandResult) -> List<Text> {
  result.stderr.lines().map(line => copy line.trim_prefix("deskprinter: filed reports/"))
}

test "clerks who share a folder are each alerted to their own reports" {
  with_menu(page_2_of_2 + page_1_of_2 + page_2_of_2 + page_2_of_2, () => {
    for result in tasks.map_index(3, _ => run_command("--alert ledger")) {
      [first, _, last] = listed(result) else panic("each files three")
      expect alerted(result.stdout) == [first, last]
    }

    expect paths_ending(".prn").size == 9
  })
}

test "whatever fails, an alert is for a report that's filed as incomplete, and isn't repeated" {
  steps: List<ScriptStep> = [
    :read_until("y"),
    :stdout("{on}{page_2_of_2}{page_1_of_2}{page_2_of_2}{page_2_of_2}{off}"),
    :sleep(2m),
  ]
  with_ledger(steps, () => {
    clerk = start_command("--alert ledger")
    scenarios.wait(1s)
    simulate(() => {
      clerk.type_text("y")
      _ = clerk.wait_for_exit(5m)
    })

    reports = alerted(clerk.stdout())
    expect Set.of(reports).size == reports.size
    for report in reports {
      expect report.ends_with("-INCOMPLETE") and printed(report) == page_2_of_2
    }
  })
}

// A step of a session with alerts.
type Activity = menu | split_code | page_1 | page_2 | uncounted_page | unnumbered | pause
type Activities = List<Activity> where it.size <= 10

fn steps_of(activity: Activity) -> List<ScriptStep> {
  match activity {
    :menu => [:stdout("Menu")]
    :split_code => [:stdout("\u{1b}[3"), :sleep(1s), :stdout("1m")]
    :page_1 => [:stdout("{on}{page_1_of_2}{off}")]
    :page_2 => [:stdout("{on}{page_2_of_2}{off}")]
    :uncounted_page => [:stdout("{on}TAX   PAGE 2\n{form_feed}{off}")]
    :unnumbered => [:stdout("{on}STOCK\nEND OF REPORT\n{form_feed}{off}")]
    :pause => [:sleep(40s)]
  }
}

test "alerts are all that --alert changes, and each incomplete report gets one" (
  activities: Activities,
) {
  set_time_limit(120s)

  // The last page ends any report that's open, and is itself filed only when the ledger ends.
  steps = activities.flat_map(activity => steps_of(activity))
    + [:stdout("{on}LAST   PAGE 1 OF 2\n{form_feed}{off}"), :sleep(1s)]
  with_ledger(steps, () => {
    plain = run_command("--reports plain ledger")
    result = run_command("--alert ledger")
    expect result.exit_code == 0 and plain.exit_code == 0
    expect result.stderr == plain.stderr.replace("plain/", "reports/")
    expect contents_of("reports/") == contents_of("plain/")

    reports = alerted(result.stdout)
    expect reports + ["last/0001-INCOMPLETE"]
      == listed(result).filter(report => report.ends_with("-INCOMPLETE"))
    expect result.stdout.count("\u{1b}[31m") == activities.count(each => each is :split_code)

    var rest = copy result.stdout
    for report in reports { rest = rest.replace_first(alert_for(report), "") }
    if not reports.is_empty() { rest = rest.replace_first(save_title, "") }
    expect rest == plain.stdout + if reports.is_empty() { "" } else { restore_title }
  })
}
