// Tells the clerk at once that a report was filed as incomplete, by the bell and the window's
// title.
import ./archive { Filed }
import ./screen { Screen, Written, part_taken }

// xterm's codes, which most terminals share, and the rest ignore.
const save_title = "\u{1b}[22;2t"
const restore_title = "\u{1b}[23;2t"

// Alerts are kept apart from the ledger's output, so that a screen which doesn't take them can't
// hold up or end the session.
pub type Alerts {
  pub readonly unsent: List<u8> = [],
  has_saved_title: Bool = false,
  has_failed: Bool = false,
  // All the reports that have been added, and what the screen has taken for them.
  pub readonly filings: ProofOnly<List<Filed>> = proof_only([]),
  pub readonly sent: ProofOnly<List<u8>> = proof_only([]),
}
  claim @sent + @unsent == owed_for(@filings) and @has_saved_title == has_incomplete(@filings)

spec fn has_incomplete(filings: [Filed]) -> Bool {
  filings.any(filed => filed.verdict is :incomplete)
}

spec fn alert_for(filed: Filed) -> [u8] {
  if filed.verdict is not :incomplete { return [] }
  "\u{7}\u{1b}]2;Reprint ".bytes + filed.path.bytes + [7]
}

// What the screen should get for these reports while the session lasts.
spec fn owed_for(filings: [Filed]) -> [u8] {
  (if has_incomplete(filings) { save_title.bytes } else { [] })
    + filings.flat_map(filed => alert_for(filed))
}

// What it should have got by the end.
pub spec fn owed_in_all(filings: [Filed]) -> [u8] {
  if has_incomplete(filings) { owed_for(filings) + restore_title.bytes } else { [] }
}

// All that the screen has taken of the alerts.
pub spec fn alerted() -> [u8] { write.calls.flat_map(call => call.result?.taken else []) }

// Claims tell alerts from the ledger's output by this call.
fn write(bytes: [u8]) -> Written {
  claim result.taken == screen.all_taken()

  screen.write(bytes, 0s)
}

pub fn Alerts.new() -> Alerts {
  claim result.filings.is_empty() and result.sent.is_empty()

  Alerts {}
}

pub fn Alerts.add(edit self, filed: Filed) {
  claim @filings == old @filings + [filed] and @sent == old @sent

  if filed.verdict is :incomplete {
    if not @has_saved_title { @unsent.extend(save_title) }
    @has_saved_title = true

    // A path has only letters, digits, hyphens and a slash, so it can't end the title early.
    @unsent.extend("\u{7}\u{1b}]2;Reprint {filed.path}\u{7}")
  }

  @filings = proof_only(@filings + [filed])
}

pub fn Alerts.is_due(self, on: Screen) -> Bool {
  not @unsent.is_empty() and not @has_failed and not on.is_partway()
}

// Gives the screen as much as it takes before this is canceled. Pass the result to `note`.
pub fn Alerts.offer(self) -> Written {
  claim result.taken == alerted() and result.taken == part_taken(@unsent, result.status)

  write(@unsent)
}

pub fn Alerts.note(edit self, written: Written) {
  proved require written.taken == part_taken(@unsent, written.status)
  claim @sent == old @sent + written.taken and @filings == old @filings

  match written.status {
    :done => @unsent.clear()
    :torn(count) => @unsent.remove_range(0, count)
    :canceled | :timed_out => {}
    :failed(_) | :malformed => @has_failed = true
  }

  @sent = proof_only(@sent + written.taken)
}

// Sends what's left, and puts the title back. Call it once the ledger's output is over, when
// nothing that it left partway can be finished.
pub fn Alerts.finish(self) {
  claim (@sent + alerted()).is_prefix_of(owed_in_all(@filings))

  if @has_saved_title and not @has_failed { _ = write(concat([@unsent, restore_title])) }
}
