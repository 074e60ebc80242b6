// These tests run the real main on a simulated machine, with a scripted ledger.
import exec { Script, ScriptStep }
import server/scenarios { CommandResult, becomes_true, read_file, run_command, start_command }
import ./samples { day_book, form_feed }

const on = "\u{1b}[5i"
const off = "\u{1b}[4i"

with scenarios

fn with_ledger(steps: [ScriptStep], code: Int = 0, scene: fn()) {
  scenarios.run(main, autostart: false, () => {
    Exec.register("ledger", Script { steps: copy steps, code })
    scene()
  })
}

fn printed(report: Str) -> Text? { read_file("reports/{report}/printed.prn") }

test "the screen gets the menus, and the archive gets the report" {
  steps: List<ScriptStep> = [
    :stdout("Menu\u{1b}["),
    :sleep(1s),
    :stdout("5i{day_book([1])}{off} working{on}{day_book([2, 3])}\u{1b}"),
    :sleep(1h),
    :stdout("[4i done"),
  ]
  with_ledger(steps, () => {
    clerk = start_command("ledger -x")
    expect clerk.wait_for_exit(2h) == 0
    expect clerk.stdout() == "Menu working done"
    expect clerk.stderr() == "deskprinter: filed reports/day-book/0001\n"
    expect printed("day-book/0001") == day_book()
    expect Exec.calls.last() == ["ledger", "-x"]
  })
}

test "a report with no marked end is filed after a pause, while the clerk works" {
  report = "Acme\nTAX  Page 1\n{form_feed}"
  with_ledger([:stdout("{on}{report}{off}"), :read_until("quit")], () => {
    clerk = start_command("--wait 10s --heading-line 2 ledger", has_terminal: true)
    expect not becomes_true(9s, () => printed("tax/0001") is not none)
    expect becomes_true(2s, () => printed("tax/0001") == report)
    clerk.type_text("quit")
    expect clerk.wait_for_exit(10s) == 0
  })
}

test "a ledger that fails, or leaves the printer on, has cut its report off" {
  (last, code) = each((off, 3), ("", 0))
  with_ledger([:stdout("{on}TAX  Page 1\n{last}")], code, () => {
    expect run_command("ledger").exit_code == code
    expect printed("tax/0001-INCOMPLETE") == "TAX  Page 1\n"
  })
}

test "a signal files what has been printed" {
  with_ledger([:stdout("{on}{day_book([1])}"), :sleep(1h)], () => {
    clerk = start_command("ledger", has_terminal: true)
    scenarios.wait(1s)
    clerk.signal(:term)
    expect clerk.wait_for_exit(10s) == 143
    expect printed("day-book/0001-INCOMPLETE") == day_book([1])
  })
}

test "the ledger isn't started if its reports would have nowhere to go" {
  with_ledger([:stdout("Menu")], () => {
    scenarios.write_file("taken", "")
    result = run_command("--reports taken ledger")
    expect result.exit_code == 125 and result.stdout == ""
    expect result.stderr.starts_with("deskprinter: can't file reports in taken")
  })
}

test "a wrong command line" {
  with_ledger([], () => {
    Exec.only_scripts = true
    expect run_command("nothing") == CommandResult {
      exit_code: 127,
      stderr: "deskprinter: can't run nothing: no such file or folder\n",
    }

    expect run_command(each("", "--wait 0s ledger", "--heading-line 0 ledger")).exit_code == 2
  })
}
