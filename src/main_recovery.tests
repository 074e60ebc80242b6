// Whole sessions that die, meet a failing disk or share a folder.
import exec { Script, ScriptStep }
import tasks
import server/scenarios { CommandResult, becomes_true, read_file, run_command, start_command }
import ./samples { day_book, paper }
import ./sessions { off, on, paths_ending, printed, with_ledger }

with scenarios

// Starts a session that has printed the day book's first page, and prints the rest after a key.
fn with_report_under_way(scene: fn(scenarios.HostProcess)) {
  steps: List<ScriptStep> = [
    :stdout("{on}{day_book([1])}{off}"),
    :read_until("y"),
    :stdout("{on}{day_book([2, 3])}{off}"),
  ]
  with_ledger(steps, () => {
    Exec.register("idle", Script {})
    clerk = start_command("ledger")
    scenarios.wait(1s)
    scene(clerk)
  })
}

test "the next session files what a dead one had caught" {
  with_report_under_way(clerk => {
    if each(true, false) { clerk.signal(:kill) } else { scenarios.main_host().power_loss() }
    scenarios.wait(1s)
    expect run_command("idle").stderr == "deskprinter: filed reports/day-book/0001-INCOMPLETE\n"
    expect printed("day-book/0001-INCOMPLETE") == day_book([1])
    expect run_command("idle") == CommandResult {}
  })
}

test "a spool that can't be recovered is named and left, and the others are filed by their heading" {
  (broken, sound) = each((1, 2), (2, 1))
  report = paper(["ACME LTD / DAY BOOK   PAGE 1 / Pens 1.00 / END OF REPORT"])
  with_ledger([:stdout("Menu")], () => {
    scenarios.write_file("reports/.spool/{broken}/unfiled.prn/inside", "kept")
    scenarios.write_file("reports/.spool/{sound}/unfiled.prn", report)
    result = run_command("--heading-line 2 ledger")
    expect result.exit_code == 0 and result.stdout == "Menu"
    expect result.stderr.lines().sorted() == [
      "deskprinter: can't recover what an earlier session printed: reports/.spool/{broken}/unfiled.prn: it's a folder",
      "deskprinter: filed reports/day-book/0001",
    ]

    expect paths_ending(".prn") == ["reports/day-book/0001/printed.prn"]
    expect printed("day-book/0001") == report
    expect read_file("reports/.spool/{broken}/unfiled.prn/inside") == "kept"
  })
}

test "a session leaves a live one's spool alone" {
  with_report_under_way(clerk => {
    expect run_command("idle") == CommandResult {}
    clerk.type_text("y")
    expect clerk.wait_for_exit(1m) == 0
    expect paths_ending(".prn") == ["reports/day-book/0001/printed.prn"]
  })
}

test "a report that can't be filed is kept for the next session" {
  with_report_under_way(clerk => {
    scenarios.write_file("reports/day-book", "in the way")
    clerk.type_text("y")
    expect clerk.wait_for_exit(1m) == 125
    expect clerk.stderr().contains("kept for the next session")
    scenarios.remove_file("reports/day-book")
    expect run_command("idle").exit_code == 0
    expect printed("day-book/0001") == day_book()
  })
}

test "a report that can't be saved at all goes to the screen" {
  with_report_under_way(clerk => {
    scenarios.set_disk_fault(:full)
    clerk.type_text("y")
    expect clerk.wait_for_exit(1m) == 125
    expect clerk.stdout() == day_book().replace("\r", "")
  })
}

test "filing is tried again once the disk has room" {
  output = "{on}{day_book()}{each(off, "")}"
  with_ledger([:sleep(2s), :stdout(output), :read_until("quit")], () => {
    clerk = start_command("ledger")
    scenarios.wait(1s)
    scenarios.set_disk_fault(:full)
    scenarios.wait(1m)
    scenarios.set_disk_fault(:ok)
    expect becomes_true(1m, () => printed("day-book/0001") == day_book())
    clerk.type_text("quit")
    expect clerk.wait_for_exit(1m) == 0
  })
}

test "whatever fails, the original stays, and what was caught is filed" {
  with_report_under_way(clerk => {
    Exec.register("original", Script { steps: [:stdout("{on}DAY BOOK  Page 1{off}")] })
    expect run_command("original").exit_code == 0
    simulate(() => {
      clerk.type_text("y")
      _ = clerk.wait_for_exit(5m)
    })

    expect run_command("idle").exit_code == 0
    expect printed("day-book/0001") == "DAY BOOK  Page 1"
    reprints = paths_ending(".prn").filter(path => not path.contains("/0001/"))
    expect not reprints.is_empty()
    for path in reprints {
      text = read_file(path) else panic("it was listed")
      expect text.starts_with(day_book([1]))
      expect text == day_book() or path.contains("INCOMPLETE")
    }
  })
}

test "two clerks who print the same report at once get a copy each" {
  with_ledger([:stdout("{on}{day_book()}{off}")], () => {
    results = tasks.map_index(2, _ => run_command("ledger"))
    expect results.all(result => result.exit_code == 0)
    expect paths_ending(".prn")
      == ["reports/day-book/0001/printed.prn", "reports/day-book/0002/printed.prn"]
  })
}
