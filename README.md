# Catch the Desk Printer

`deskprinter` pretends to be a terminal with a printer attached. It runs the ledger on a
pseudo-terminal, and the clerk works as usual. What the ledger sends between `ESC [ 5 i` and
`ESC [ 4 i` is split into pages, joined into reports, checked and filed. It's for Linux.

## Running it

    stet release -o out/deskprinter
    out/deskprinter demo/ledger.sh

That's a stand-in ledger. Print its reports with 1, 2 and 3, and quit with q. You then have:

    reports/day-book/0001/report.txt     plain text, with the overprinting resolved
    reports/day-book/0001/report.html    the same, with its bold and underlining
    reports/day-book/0001/printed.prn    the bytes that the printer got
    reports/day-book/0002-INCOMPLETE/    a page is missing, as the top of its report says
    reports/day-book/0003-INCOMPLETE/    a carried total is a cent out

A report with no page numbers is marked `-UNCHECKED`. Options go before the program's name:

| Option | |
|-|-|
| `--reports FOLDER` | Where to file reports, if not in `./reports`. Several sessions can share it. |
| `--heading-line N` | Which line of a page is its heading. Use 2 if the company's name comes first. |
| `--wait TIME` | The pause, 30s by default, that ends a report which looks finished but doesn't say so. |

It adds nothing to the screen while the ledger runs, and lists what it filed at the end. Unfiled
pages are kept in `reports/.spool`, so after a crash or a failure to file, the next session files
them. If even that can't be written, the report is shown on the screen at the end.

The exit code is the ledger's, or 128 plus a signal's number. It's 125 if reports couldn't be filed
or the screen was lost, 126 or 127 if the ledger couldn't be run, and 2 for a wrong option.
NOTES.md lists the wording that's recognized on a page, and the open questions.

## What "complete" doesn't show
It means that no fault was found in the page numbers or the carried totals, and that the last page
promises no more.
- It doesn't show that the entries add up. Totals are only compared from one page to the next, so
  one that's wrong in the same way on both pages passes.
- It doesn't show that the last page arrived, unless that's marked, as by `PAGE 3 OF 3` or
  `END OF REPORT`. Pages lost after one with no "of N", carried total or "continued" go unnoticed.
- If the ledger pauses for over 30 seconds (`--wait`) after such a page, the pages so far are filed
  as complete, and the rest as an incomplete report.
- It doesn't show that a page with no heading of its own belongs to this report. Such a page joins
  if its number is higher than the one before, and the paper can't show whether it's really from
  another report that lost its start.
- It says nothing of output that's switched by any other code, which goes to the screen.

## What's proved
- Every byte but the switching codes is routed to the screen or the printer, whichever is on, once
  and in order, however the output is cut into pieces.
- Splitting pages and joining reports never loses, repeats or reorders a byte. Each is in a report,
  or still held for the next one.
- Given what was read from its pages, a report is complete exactly when its pages run 1, 2, 3 up to
  any "of N", each brings forward just what the one before carried, the last either says that it's
  the last or carries nothing and wasn't cut off, and it doesn't stop at "continued" on a page that
  isn't marked as the last. Such a stop, or any difference in a carried total, makes it incomplete.
- A page that was read as ending in "continued" doesn't look finished, unless it's marked as the
  last. That a pause then leaves its report open is only tested.
- Filing a report writes and removes files only in a draft folder, and moves that into place by a
  rename that refuses to replace anything.

## What's only tested
- Resolving overprinting, reading headings, page numbers, totals and "continued" from a page, and
  leaving dates out of headings.
- Where pages and reports end, which report a page with no heading joins, and that only blank paper
  is still held when a session ends.
- Getting the routed bytes to the screen and the disk, with the verdict in the folder's name and in
  the documents.
- Recovery from kills, power cuts and a full disk, and sessions that share a folder, in simulation.
- Keys, signals, window sizes and restoring the terminal, on a real pseudo-terminal.
- Two reports of 10,000 pages, 40 MB in all, which take about 3 seconds and 50 MB of memory.
