// Whole sessions in which a pause may end a report.
import exec { ScriptStep }
import server/scenarios { becomes_true, run_command, start_command }
import ./samples { form_feed, page_1_uncounted, page_2_with_end_mark, paper }
import ./sessions { listing, off, on, printed, with_filed, with_ledger, with_slow_screen }

with scenarios

test "a report with no marked end is filed after a pause, while the clerk works" {
  report = "Acme\nTAX  Page 1\n{form_feed}"
  with_ledger([:stdout("{on}{report}{off}"), :read_until("quit")], () => {
    clerk = start_command("--wait 10s --heading-line 2 ledger", has_terminal: true)
    expect not becomes_true(9s, () => printed("tax/0001") is not none)
    expect becomes_true(2s, () => printed("tax/0001") == report)
    clerk.type_text("quit")
    expect clerk.wait_for_exit(10s) == 0
  })
}

test "a promised page is waited for" {
  first = paper(["DAY BOOK   PAGE 1 / Pens 1.00 / *** CONTINUED ***"])
  second = paper(["DAY BOOK   PAGE 2 / (continued) / Ink 2.00"])
  with_filed([first, second], ["day-book/0001"], options: "--wait 1s", pause: 3s, () => {})
}

test "a pause between two pages ends the report only if the printer is off" {
  is_on = each(true, false)
  (before, after) = if is_on { ("", "") } else { (off, on) }
  steps: List<ScriptStep> = [
    :stdout("{on}{page_1_uncounted}{before}"),
    :sleep(3s),
    :stdout("{after}{page_2_with_end_mark}{off}"),
  ]
  with_ledger(steps, () => {
    expect run_command("--wait 1s ledger").stderr
      == if is_on {
        listing(["day-book/0001"])
      } else {
        listing(["day-book/0001", "day-book/0002-INCOMPLETE"])
      }
  })
}

// How the time between two pages is spent.
type Delay = idle | working | printer_on | stalled | stopped_by_key
type Seconds = Int where 1 <= it <= 12
type Delays = List<(Delay, Seconds)> where it.size <= 8

test "a report is ended just when the printer has been off, and the screen free, for the wait" (
  delays: Delays,
) {
  set_time_limit(120s)
  var steps: List<ScriptStep> = [:read_until("go"), :stdout("{on}{page_1_uncounted}{off}")]
  for (delay, seconds) in delays {
    // A scripted ledger is never held up, so it sleeps for as long as a real one would be.
    sleep = ScriptStep.sleep(1s * seconds)
    match delay {
      :idle | :stopped_by_key => steps.push(sleep)
      :working => for _ in 0..seconds { steps.extend([:stdout("Menu"), :sleep(1s)]) }
      :printer_on => steps.extend([:stdout(on), sleep, :stdout(off)])
      :stalled => steps.extend([:stdout("#".repeat(seconds)), sleep])
    }
  }

  steps.push(:stdout("{on}{page_2_with_end_mark}{off}"))
  with_slow_screen(steps, () => {
    clerk = start_command("--wait 10500ms ledger")
    scenarios.wait(1s)
    clerk.type_text("go")
    for (delay, seconds) in delays {
      if delay is :stopped_by_key { clerk.type_text("\u{13}") }
      scenarios.wait(1s * seconds)
      if delay is :stopped_by_key { clerk.type_text("\u{11}") }
    }

    expect clerk.wait_for_exit(5m) == 0
    pause = delays.sum(((delay, seconds)) => if delay is :idle | :working { seconds } else { 0 })
    expect clerk.stderr()
      == if pause <= 10 {
        listing(["day-book/0001"])
      } else {
        listing(["day-book/0001", "day-book/0002-INCOMPLETE"])
      }
  })
}
