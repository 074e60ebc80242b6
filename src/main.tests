// Whole sessions: where the output goes, and how a session starts and ends. The files main_*.tests
// have the other subjects.
import exec { ScriptStep }
import server/scenarios { CommandResult, read_file, run_command, start_command }
import ./samples { day_book }
import ./sessions { off, on, paths_ending, printed, with_ledger }

with scenarios

test "the screen gets the menus, and the archive gets the report" {
  steps: List<ScriptStep> = [
    :stdout("Menu\u{1b}["),
    :sleep(1s),
    :stdout("5i{day_book([1])}{off} working{on}{day_book([2, 3])}\u{1b}"),
    :sleep(1h),
    :stdout("[4i done"),
  ]
  with_ledger(steps, () => {
    clerk = start_command("ledger -x")
    expect clerk.wait_for_exit(2h) == 0
    expect clerk.stdout() == "Menu working done"
    expect clerk.stderr() == "deskprinter: filed reports/day-book/0001\n"
    expect printed("day-book/0001") == day_book()
    expect Exec.calls.last() == ["ledger", "-x"]
  })
}

// A step of a session. # is its position, so that a repeat or a swap shows.
table Output   | text: Str {
  printer_on   | "\u{1b}[5i"
  printer_off  | "\u{1b}[4i"
  half_a_code  | "\u{1b}[4"
  cursor_code  | "\u{1b}[5A"
  entry        | "\nEntry #.00\n"
  first_page   | "\nTAX  Page 1\nDue #.00\n\u{c}"
  whole_report | "\nVAT  Page 1 of 1\nDue #.00\n\u{c}"
  feed         | "\u{c}"
  pause        | ""
}

type Session = List<Output> where it.size <= 24
type PieceSize = Int where 1 <= it <= 40

test "all of a session's output is on the screen or in a report, once and in order" (
  session: Session,
  piece_size: PieceSize,
  fills_disk: Bool,
) {
  set_time_limit(120s)
  var steps: List<ScriptStep> = [:sleep(2s)]
  var screen = "", caught = "", is_printing = false
  outputs: List<Output> =
    [:printer_on] + session + [:printer_on, :entry, :printer_off, :half_a_code]
  for at, output in outputs {
    text = output.text.replace("#", "{at}")
    for piece in text.bytes.chunks(piece_size) {
      steps.extend([:stdout(piece.utf8_lossy()), :sleep(1ms)])
    }

    match output {
      :printer_on | :printer_off => is_printing = output is :printer_on
      :pause => steps.push(:sleep(40s))
      else => if is_printing { caught.add(text) } else { screen.add(text) }
    }
  }

  with_ledger(steps + [:read_until("quit")], () => {
    clerk = start_command("ledger")
    scenarios.wait(1s)
    if fills_disk { scenarios.set_disk_fault(:full, optional: true) }
    scenarios.wait(1m)
    scenarios.set_disk_fault(:ok)
    clerk.type_text("quit")
    expect clerk.wait_for_exit(1h) == 0
    expect clerk.stdout() == screen

    paths =
      clerk.stderr().lines().map(line => "{line.trim_prefix("deskprinter: filed ")}/printed.prn")
    expect paths.sorted() == paths_ending(".prn")
    expect paths.map(path => read_file(path) else panic("it was listed")).join("") == caught
  })
}

test "a ledger that fails, or leaves the printer on, has cut its report off" {
  (last, code) = each((off, 3), ("", 0))
  with_ledger([:stdout("{on}TAX  Page 1\n{last}")], code, () => {
    expect run_command("ledger").exit_code == code
    expect printed("tax/0001-INCOMPLETE") == "TAX  Page 1\n"
  })
}

test "a ledger that fails partway down its counted last page has cut it off" {
  page = "TAX  Page 1 of 1\nDue 5.00\n{each("Account total 5.00\nRent\n", "Total 1,23")}"
  with_ledger([:stdout("{on}{page}")], 3, () => {
    expect run_command("ledger").stderr == "deskprinter: filed reports/tax/0001-INCOMPLETE\n"
  })
}

test "a signal files what has been printed" {
  with_ledger([:stdout("{on}{day_book([1])}"), :sleep(1h)], () => {
    clerk = start_command("ledger", has_terminal: true)
    scenarios.wait(1s)
    clerk.signal(:term)
    expect clerk.wait_for_exit(10s) == 143
    expect printed("day-book/0001-INCOMPLETE") == day_book([1])
  })
}

test "a screen that's lost ends the session, and what has been printed is filed" {
  steps: List<ScriptStep> = [
    :stdout("{on}{day_book([1])}{off}"),
    :sleep(2s),
    :stdout("Menu"),
    :sleep(1h),
  ]
  with_ledger(steps, () => {
    clerk = start_command("ledger")
    scenarios.wait(1s)
    clerk.close_output()
    expect clerk.wait_for_exit(1m) == 125
    expect clerk.stderr().contains("the screen's output was lost")
    expect printed("day-book/0001-INCOMPLETE") == day_book([1])
  })
}

test "the ledger isn't started if its reports would have nowhere to go" {
  with_ledger([:stdout("Menu")], () => {
    scenarios.write_file("taken", "")
    result = run_command("--reports taken ledger")
    expect result.exit_code == 125 and result.stdout == ""
    expect result.stderr.starts_with("deskprinter: can't file reports in taken")
  })
}

test "a wrong command line" {
  with_ledger([], () => {
    Exec.only_scripts = true
    expect run_command("nothing") == CommandResult {
      exit_code: 127,
      stderr: "deskprinter: can't run nothing: no such file or folder\n",
    }

    expect run_command(each("", "--wait 0s ledger", "--heading-line 0 ledger")).exit_code == 2
  })
}
