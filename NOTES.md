# Notes

## Open questions
SPEC.md has no sample of the ledger's output, so these are decided without one.

- **Which codes switch the printer?** We take the ANSI and VT100 ones, `ESC [ 5 i` and `ESC [ 4 i`.
- **What makes a carried total right?** We require each total that a page carries forward to be the
  one that the next page brings forward. We don't add up the entries, because we can't tell them
  from subtotals and running balances. So a total that's wrong in the same way on both pages passes.
- **Is a report complete if nothing marks its last page?** We say yes, unless it promises more, by
  "page 2 of 3" or by a total that's carried forward. Pages lost from the end of such a report
  can't be noticed.

## Rules that must always hold
1. Everything that the ledger sends shows up on my screen or in a report, once and in order, even
   when a switching code arrives in pieces.
2. A report with a missing page is never filed as complete.
3. A report whose carried total is off, even by one cent, is never filed as complete.
4. A reprint never overwrites or changes a report that's already filed.
5. A report that's printed in several bursts is filed as one, and two reports aren't filed as one.
6. I can keep working while a report prints, and I get my terminal back as it was.
