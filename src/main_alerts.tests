// Whole sessions with --alert.
import exec { Script, ScriptStep }
import system
import tasks
import server/scenarios { CommandResult, becomes_true, run_command, start_command }
import ./main
import ./samples {
  day_layout, day_line, form_feed, one_page_day_book, page_1_uncounted, page_2_with_end_mark, paper,
}
import ./sessions {
  contents_of, listing, off, on, paths_ending, printed, with_ledger, with_slow_screen,
}

with scenarios

const page_1_of_2 = paper(["DAY BOOK   PAGE 1 OF 2 / Pens   5.00"])
const page_2_of_2 = paper(["DAY BOOK   PAGE 2 OF 2 / Ink   2.00"])
const save_title = "\u{1b}[22;2t"
const restore_title = "\u{1b}[23;2t"

fn alert_for(report: Str) -> Text { "\u{7}\u{1b}]2;Reprint {report}\u{7}" }

// What the screen gets for these reports of the day book, if they're the session's first alerts.
fn alerts_for(numbers: [Int]) -> Text {
  alerts = numbers.map(number => alert_for("day-book/{number.zero_pad(4)}-INCOMPLETE"))
  if alerts.is_empty() { "" } else { save_title + alerts.join("") }
}

// A ledger that shows its menu, prints `pages`, and sits for 3 seconds.
fn with_menu(pages: Str, scene: fn()) {
  with_ledger([:stdout("Menu{on}{pages}{off}"), :sleep(3s)], () => scene())
}

// Expects just these alerts while the ledger sits, and none later.
fn expect_alerts(clerk: scenarios.HostProcess, numbers: [Int], exit_code: Int = 0) {
  scenarios.wait(1s)
  expect clerk.stdout() == "Menu{alerts_for(numbers)}"
  expect clerk.wait_for_exit(1m) == exit_code
  expect clerk.stdout()
    == if numbers.is_empty() { "Menu" } else { "Menu{alerts_for(numbers)}{restore_title}" }
}

test "an incomplete report gives an alert while the ledger sits, if that was asked for" {
  cases: List<(Str, List<Int>)> = [("--alert ledger", [1]), ("ledger", [])]
  (command, numbers) = each(cases)
  with_menu(page_2_of_2, () => {
    clerk = start_command(command)
    expect_alerts(clerk, numbers)
    expect clerk.stderr() == listing(["day-book/0001-INCOMPLETE"])
    expect printed("day-book/0001-INCOMPLETE") == page_2_of_2
  })
}

test "complete and unchecked reports give no alert" {
  with_menu(page_1_of_2 + page_2_of_2 + paper(["STOCK LIST / Pens   5.00 / END OF REPORT"]), () => {
    expect_alerts(start_command("--alert ledger"), [])
    expect paths_ending(".prn")
      == ["reports/day-book/0001/printed.prn", "reports/stock-list/0001-UNCHECKED/printed.prn"]
  })
}

test "a report that doesn't add up gives an alert" {
  lines = [day_line("Pens", "5.00"), day_line("Total", "7.00")]
  with_menu(one_page_day_book(lines), () => {
    scenarios.write_file("layouts", day_layout)
    expect_alerts(start_command("--layouts layouts --alert ledger"), [1])
  })
}

test "alerts come in the order of filing" {
  with_menu(
    page_2_of_2 + page_1_of_2 + page_2_of_2 + page_2_of_2,
    () => expect_alerts(start_command("--alert ledger"), [1, 3]),
  )
}

test "a report that a pause ends gives its alert after the pause" {
  with_menu(paper(["DAY BOOK   PAGE 2 / Ink   2.00"]), () => {
    clerk = start_command("--alert --wait 1s ledger")
    scenarios.wait(900ms)
    expect clerk.stdout() == "Menu"
    expect_alerts(clerk, [1])
  })
}

test "a report that waits for a page until the ledger ends gives no alert" {
  with_menu(page_1_of_2, () => {
    clerk = start_command("--alert --wait 1s ledger")
    expect_alerts(clerk, [])
    expect clerk.stderr() == listing(["day-book/0001-INCOMPLETE"])
  })
}

test "a recovered report gives no alert" {
  with_menu(page_2_of_2, () => {
    scenarios.write_file("reports/.spool/1/unfiled.prn", page_2_of_2)
    clerk = start_command("--alert ledger")
    expect becomes_true(1s, () => clerk.stderr() == listing(["day-book/0001-INCOMPLETE"]))
    expect_alerts(clerk, [2])
  })
}

test "a report that can't be filed gives no alert" {
  with_menu(page_2_of_2, () => {
    scenarios.write_file("reports/day-book", "in the way")
    expect_alerts(start_command("--alert ledger"), [], exit_code: 125)
  })
}

test "a report that's filed at a later try gives its alert then" {
  with_menu(page_2_of_2, () => {
    scenarios.write_file("reports/day-book", "in the way")
    clerk = start_command("--alert --wait 1s ledger")
    scenarios.wait(1500ms)
    expect clerk.stdout() == "Menu"
    scenarios.remove_file("reports/day-book")
    expect_alerts(clerk, [1])
  })
}

test "an alert waits for the rest of an escape sequence" {
  (start, rest) = each(("\u{1b}[1", "2;40H"), ("\u{1b}(", "B"), ("\u{1b}]0;Led", "ger\u{7}"))
  steps: List<ScriptStep> = [
    :stdout("{start}{on}{page_2_of_2}{off}"),
    :sleep(5s),
    :stdout(rest),
    :sleep(5s),
  ]
  with_ledger(steps, () => {
    clerk = start_command("--alert ledger")
    scenarios.wait(4s)
    expect clerk.stdout() == start and printed("day-book/0001-INCOMPLETE") == page_2_of_2
    scenarios.wait(2s)
    expect clerk.stdout() == "{start}{rest}{alerts_for([1])}"
    expect clerk.wait_for_exit(1m) == 0
  })
}

test "an alert that's still waiting is sent when the ledger ends" {
  with_menu("{off}\u{1b}[1{on}{page_2_of_2}", () => {
    expect run_command("--alert ledger").stdout == "Menu\u{1b}[1{alerts_for([1])}{restore_title}"
  })
}

test "an alert is sent while the printer is on, or a switching code is in pieces" {
  rest = each("", "\u{1b}[4", "{off}\u{1b}[5")
  with_ledger([:stdout("Menu{on}{page_2_of_2}{rest}"), :sleep(3s), :stdout("i{off}")], () => {
    clerk = start_command("--alert ledger")
    expect becomes_true(1s, () => clerk.stdout() == "Menu{alerts_for([1])}")
    expect clerk.wait_for_exit(1m) == 0
    expect printed("day-book/0001-INCOMPLETE") == page_2_of_2
  })
}

test "the window's title is put back after a signal" {
  with_menu(page_2_of_2, () => {
    clerk = start_command("--alert ledger")
    scenarios.wait(1s)
    clerk.signal(:term)
    expect clerk.wait_for_exit(1m) == 143
    expect clerk.stdout() == "Menu{alerts_for([1])}{restore_title}"
  })
}

test "the window's title is put back even if a signal cuts off the ledger's output" {
  steps: List<ScriptStep> = [
    :stdout("{on}{page_2_of_2}{off}"),
    :sleep(1s),
    :stdout("#".repeat(60)),
    :sleep(1h),
  ]
  with_slow_screen(steps, () => {
    clerk = start_command("--alert ledger")
    scenarios.wait(2s)
    clerk.signal(:term)
    expect clerk.wait_for_exit(1m) == 143
    expect clerk.stdout() == "{alerts_for([1])}{restore_title}"
  })
}

test "an alert that can't be written doesn't end the session" {
  steps: List<ScriptStep> = [
    :sleep(2s),
    :stdout("{on}{page_2_of_2}{page_1_of_2}{off}"),
    :sleep(1m),
    :stdout("{on}{page_2_of_2}{off}"),
  ]
  with_ledger(steps, () => {
    clerk = start_command("--alert ledger")
    scenarios.wait(1s)
    clerk.close_output()
    expect clerk.wait_for_exit(2m) == 0
    expect clerk.stderr() == listing(["day-book/0001-INCOMPLETE", "day-book/0002"])
  })
}

// It takes an alert a byte at a time, and a tenth of a second over each.
type CrawlingScreen {}

CrawlingScreen is system.Stdout {
  fn write(self, data: [u8]) { Stdout.write(data) }

  fn flush(self) -> Stdout.flush { Stdout.flush() }

  fn write_unbuffered(self, data: [u8], more_ms: Int) -> Stdout.write_unbuffered {
    if not data.has(7) { return Stdout.write_unbuffered(data, more_ms) }
    for at in 0..data.size {
      if tasks.sleep(100ms) is not :woke {
        return if at == 0 { :canceled } else { :torn(at) }
      }

      expect Stdout.write_unbuffered(data[at..at + 1], more_ms) is :done
    }

    :done
  }
}

fn main_on_crawling_screen() -> u8 {
  with Stdout = CrawlingScreen {} { main.main() }
}

test "a slow alert doesn't hold up a pause, and is finished before the ledger's output" {
  steps: List<ScriptStep> = [
    :stdout("{on}{page_2_of_2}{page_1_uncounted}{off}"),
    :sleep(2s),
    :stdout("{on}{page_2_with_end_mark}{off}Menu"),
    :sleep(1m),
  ]
  scenarios.run(main_on_crawling_screen, autostart: false, () => {
    Exec.register("ledger", Script { steps })
    result = run_command("--alert --wait 1s ledger")
    expect result.stderr
      == listing(["day-book/0001-INCOMPLETE", "day-book/0002", "day-book/0003-INCOMPLETE"])
    expect result.stdout
      == "{alerts_for([1])}Menu{alert_for("day-book/0003-INCOMPLETE")}{restore_title}"
  })
}

test "a slow screen gets an alert just if the report was filed before the ledger ended" {
  ends_first = each(true, false)
  steps: List<ScriptStep> = [
    :stdout("{on}{page_2_of_2}{off}##########"),
    :sleep(if ends_first { 1s } else { 5s }),
  ]
  with_slow_screen(steps, () => {
    scenarios.write_file("reports/day-book", "in the way")
    clerk = start_command("--alert --wait 1s ledger")
    scenarios.wait(2500ms)
    scenarios.remove_file("reports/day-book")
    expect becomes_true(1s, () => printed("day-book/0001-INCOMPLETE") == page_2_of_2)
    expect clerk.wait_for_exit(1m) == 0
    expect clerk.stdout()
      == if ends_first { "##########" } else { "##########{alerts_for([1])}{restore_title}" }
  })
}

test "an alert doesn't wait for the rest of its burst to be filed" {
  with_ledger([:sleep(2s), :stdout("{on}{page_2_of_2}{page_2_of_2}{off}"), :sleep(1h)], () => {
    clerk = start_command("--alert ledger")
    scenarios.wait(1s)
    scenarios.set_disk_fault(:slow(200ms))
    expect becomes_true(1m, () => clerk.stdout() == alerts_for([1]))
    expect printed("day-book/0002-INCOMPLETE") is none
    expect becomes_true(1m, () => clerk.stdout() == alerts_for([1, 2]))
  })
}

// The reports that a screen was alerted to, in order.
fn alerted(screen: Str) -> List<Text> {
  screen.split(7).filter_map(part => copy try part.strip_prefix("\u{1b}]2;Reprint "))
}

fn listed(result: CommandResult) -> List<Text> {
  result.stderr.lines().map(line => copy line.trim_prefix("deskprinter: filed reports/"))
}

test "clerks who share a folder are each alerted to their own reports" {
  with_menu(page_2_of_2 + page_1_of_2 + page_2_of_2 + page_2_of_2, () => {
    for result in tasks.map_index(3, _ => run_command("--alert ledger")) {
      [first, _, last] = listed(result) else panic("each files three")
      expect alerted(result.stdout) == [first, last]
    }

    expect paths_ending(".prn").size == 9
  })
}

test "whatever fails, an alert is for a report that's filed as incomplete, and isn't repeated" {
  steps: List<ScriptStep> = [
    :read_until("y"),
    :stdout("{on}{page_2_of_2}{page_1_of_2}{page_2_of_2}{page_2_of_2}{off}"),
    :sleep(2m),
  ]
  with_ledger(steps, () => {
    clerk = start_command("--alert ledger")
    scenarios.wait(1s)
    simulate(() => {
      clerk.type_text("y")
      _ = clerk.wait_for_exit(5m)
    })

    reports = alerted(clerk.stdout())
    expect Set.of(reports).size == reports.size
    for report in reports {
      expect report.ends_with("-INCOMPLETE") and printed(report) == page_2_of_2
    }
  })
}

// A step of a session with alerts.
type Activity = menu | split_code | page_1 | page_2 | uncounted_page | unnumbered | pause
type Activities = List<Activity> where it.size <= 10

fn steps_of(activity: Activity) -> List<ScriptStep> {
  match activity {
    :menu => [:stdout("Menu")]
    :split_code => [:stdout("\u{1b}[3"), :sleep(1s), :stdout("1m")]
    :page_1 => [:stdout("{on}{page_1_of_2}{off}")]
    :page_2 => [:stdout("{on}{page_2_of_2}{off}")]
    :uncounted_page => [:stdout("{on}TAX   PAGE 2\n{form_feed}{off}")]
    :unnumbered => [:stdout("{on}STOCK\nEND OF REPORT\n{form_feed}{off}")]
    :pause => [:sleep(40s)]
  }
}

test "alerts are all that --alert changes, and each incomplete report gets one" (
  activities: Activities,
) {
  set_time_limit(120s)

  // The last page ends any report that's open, and is itself filed only when the ledger ends.
  steps = activities.flat_map(activity => steps_of(activity))
    + [:stdout("{on}LAST   PAGE 1 OF 2\n{form_feed}{off}"), :sleep(1s)]
  with_ledger(steps, () => {
    plain = run_command("--reports plain ledger")
    result = run_command("--alert ledger")
    expect result.exit_code == 0 and plain.exit_code == 0
    expect result.stderr == plain.stderr.replace("plain/", "reports/")
    expect contents_of("reports/") == contents_of("plain/")

    reports = alerted(result.stdout)
    expect reports + ["last/0001-INCOMPLETE"]
      == listed(result).filter(report => report.ends_with("-INCOMPLETE"))
    expect result.stdout.count("\u{1b}[31m") == activities.count(each => each is :split_code)

    var rest = copy result.stdout
    for report in reports { rest = rest.replace_first(alert_for(report), "") }
    if not reports.is_empty() { rest = rest.replace_first(save_title, "") }
    expect rest == plain.stdout + if reports.is_empty() { "" } else { restore_title }
  })
}
