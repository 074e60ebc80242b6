// Tells the clerk at once that a report was filed as incomplete, by the bell and the window's
// title.
import ./archive { Filed }
import ./screen { Screen }

// xterm's codes, which most terminals share, and the rest ignore.
const save_title = "\u{1b}[22;2t"
const restore_title = "\u{1b}[23;2t"

// Alerts are kept apart from the ledger's output, so that a screen which doesn't take them can't
// hold up or end the session.
pub type Alerts { unsent: List<u8> = [], has_saved_title: Bool = false, has_failed: Bool = false }

pub fn Alerts.new() -> Alerts { Alerts {} }

// A report's path has only letters, digits, hyphens and a slash, so it can't end the title early.
fn alert(path: Str) -> Text { "\u{7}\u{1b}]2;Reprint {path}\u{7}" }

pub fn Alerts.add(edit self, filings: [Filed]) {
  for filed in filings {
    if filed.verdict is not :incomplete { continue }
    if not @has_saved_title { @unsent.extend(save_title) }
    @has_saved_title = true
    @unsent.extend(alert(filed.path))
  }
}

fn Alerts.has_more(self) -> Bool { not @unsent.is_empty() and not @has_failed }

pub fn Alerts.is_due(self, on: Screen) -> Bool { @has_more() and not on.is_partway() }

// Gives the screen as much as it takes before this is canceled. Pass the result to `note`.
pub fn Alerts.write(self) -> Stdout.write_unbuffered { Stdout.write_unbuffered(@unsent, 0) }

pub fn Alerts.note(edit self, written: Stdout.write_unbuffered) {
  match written {
    :done => @unsent.clear()
    :torn(count) => @unsent.remove_range(0, count)
    :canceled | :timed_out => {}
    :failed(_) | :malformed => @has_failed = true
  }
}

// Sends what's left, and puts the title back. Call it once the ledger's output is over, when
// nothing that it left partway can be finished.
pub fn Alerts.finish(edit self) {
  if @has_saved_title { @unsent.extend(restore_title) }
  if @has_more() { @note(@write()) }
}
