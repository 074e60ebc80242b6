# Catch the Desk Printer

An old finance program, the *ledger*, prints its reports on a printer that's plugged into the
terminal. `deskprinter` stands in for both, on Linux. You work in the ledger as usual, and whatever
it sends between the printer codes `ESC [ 5 i` and `ESC [ 4 i` is saved in files. Each report is
checked for missing pages and wrong totals, and is filed under its heading. A reprint never
overwrites the original.

## Try it
These commands build the program, which takes a few minutes, and have a stand-in ledger print its
four reports. Leave out the `printf` to use its menu yourself.

    stet release -o out/deskprinter
    printf '1\n2\n3\n4\nq\n' | out/deskprinter --layouts demo/layouts.txt demo/ledger.sh

When the ledger ends, you're told what was filed:

    deskprinter: filed reports/day-book/0001
    deskprinter: filed reports/day-book/0002-INCOMPLETE
    deskprinter: filed reports/day-book/0003-INCOMPLETE
    deskprinter: filed reports/day-book/0004-INCOMPLETE

The first report is complete. The second has lost a page, the third carries a total that's a cent
out, and the fourth has lost an entry. Each of those says so at its top. A report's folder holds:

| File | Contents |
|-|-|
| `report.txt` | The report as plain text. |
| `report.html` | The same, with its bold and underlining. |
| `printed.prn` | The bytes that the printer got. |
| `entries.csv` | Its entries, if a layout adds them up. The name takes the folder's mark too. |

To use your own ledger, put its command in place of `demo/ledger.sh`.

## What "complete" means
A report is complete if all of these hold:
- Its pages are numbered 1, 2, 3 and so on, up to any "of N".
- Each page brings forward exactly the totals that the page before it carried, and they can be read.
  Where both have a two-digit year beside them, as in `31 JAN 12`, the years agree.
- Its last page promises no more, by a carried total or "continued", unless it's marked as the last
  by `PAGE 3 OF 3` or an *end mark* such as `END OF REPORT`.
- Printing wasn't cut off before its end mark, or before the form feed that ends `PAGE 3 OF 3`.
- Its entries add up to its totals, if you've given it a layout with `sum` columns.

Otherwise its folder is marked `-INCOMPLETE`, or `-UNCHECKED` if its only fault is to have no page
numbers. NOTES.md lists the wording that's recognized on a page.

## The limits that you're likeliest to meet
- **Entries aren't added up without a layout.** A total that's wrong in the same way on both pages
  passes.
- **Lost last pages can go unnoticed.** That happens after a page with no "of N", carried total or
  "continued", even if a sheet with only the end mark follows.
- **A long pause can tear a report.** If the printer is off for 30 seconds after such a page, or
  after a subtotal on it or on the last page, what has come so far can be filed as complete. The
  rest is then incomplete. Raise `--wait` for a slow ledger.
- **An unfinished report isn't filed at once.** One that stops at `PAGE 1 OF 2`, or partway down a
  page, waits until a page of another report has ended or you quit. So the lack of an alert doesn't
  show that your last report is complete.
- **Unknown wording isn't checked.** `Balance c/d`, for example, labels no total.
- **A grand total after subtotals marks a sound report** under a layout, as does a running total
  that isn't brought forward. `skip` the subtotals, and the entries are checked by the grand total.

The [rarer limits](#rarer-limits) are at the end.

## Options
Options go before the ledger's command.

| Option | Meaning |
|-|-|
| `--reports FOLDER` | Files reports there, and not in `./reports`. Several sessions can share it. |
| `--layouts FILE` | Reads your reports' headings and columns from this file. |
| `--heading-line N` | Takes each page's heading from this line. Use 2 if the company's name comes first. |
| `--wait TIME` | Sets the pause, 30s by default, that ends a report which looks finished. |
| `--alert` | Rings the bell when a report is filed as incomplete while the ledger runs, and sets the window's title to `Reprint day-book/0002-INCOMPLETE` or the like. |

Unfiled pages are kept in the *spool*, `reports/.spool`, so the next session files them after a
crash or a failure. If even that can't be written, the report is shown on the screen at the end.

The exit code is the ledger's, or 128 plus a signal's number. It's 125 if reports couldn't be filed
or the screen was lost, 126 or 127 if the ledger couldn't be run, and 2 for a wrong option or
layout.

## Layouts
A layout gives a report's heading and columns, so that its entries can be added up. A file can hold
any number of them. This is the demo's:

    # The day book that demo/ledger.sh prints.
    report DAY BOOK
    text Details 1-32
    sum Amount 33-44
    total Total

| Line | Meaning |
|-|-|
| `report HEADING` | Starts a layout, for reports that have this heading in their first three lines of words. |
| `text NAME 1-32` | Gives a column by its first and last character. Columns can't overlap. |
| `sum NAME 33-44` | Gives a column to add up. A layout with none only sets the heading. |
| `total WORDS` | Gives the words that start a total line. It may repeat. |
| `skip WORDS` | Gives the words that start a line to leave out, as in `skip Total for`. |

An *entry* is a line with cents that isn't brought, carried, a total or skipped. Each `sum` column
starts from a brought line or from zero, and adds the entries, across pages, up to a carried or
total line, which must equal it. The report is incomplete, and its top gives the page, if:
- a sum differs, or a carried total is brought forward in another column;
- entries reach a brought line or the end with no carried or total line;
- a `sum` cell isn't one amount, or an amount with cents isn't wholly inside one column.

The spreadsheet has a row for each entry:

    Page,Details,Amount
    1,Invoice 101,950.00

## What is proved and what is only tested
The compiler proves these statements for every input. **The checks are proved on the numbers, totals
and headings that were read from each page. The reading itself is only tested,** so a page that's
misread can get the wrong verdict. Taking the ledger's output and filing reports are each proved
alone. The handing over between them is only tested, and so is that the program can't crash.

**Nothing is lost or repeated.**
- Every byte that's read from the ledger, but for the printer codes, goes to the screen or to
  filing, once and in order, however it's cut into pieces. A screen that stops short is a failure.
- All that filing is given is filed, waiting or still open, once and in order, whichever writes
  fail. At the end, all but blank paper is filed, or else a failure is reported and the rest is in
  the spool or is handed back to be shown. A recovery that succeeds files all but blank paper too.
- printed.prn is saved with just its report's bytes. The report's text has each character that was
  struck, in its column, though an underscore may become underlining.
- The proofs trust the disk, and don't cover a crash or a rename that fails after taking effect. It
  is only tested that all the ledger's output is read, that the spool is kept up to date, and that
  the text reaches report.txt or the screen. So is the reading of printer commands and of bytes
  outside ASCII.

**A faulty report is marked.**
- A report is complete exactly when it meets the conditions under "What 'complete' means".
- Even with no page numbers, it's incomplete if a carried total differs, if an unmarked last page
  promises more, or if it's cut off partway down a page with no end mark.
- A sheet with only the end mark never stands in for a page that was promised.
- The folder's name and the top of the text give the verdict. The web page's header is made from the
  same verdict, but its words are only tested.

**Entries add up.**
- A report is added up just if its first page's layout has a `sum` column. It's then complete only
  if each entry is part of a total that's right to the cent in every column, and it fails to add up
  only for the faults that are listed under Layouts.
- The spreadsheet has a row for each entry, once and in order, and is saved before the report is
  filed.
- Adding up takes away no fault in the page numbers or carried totals, and no `total` or `skip`
  hides a brought or carried line that has cents.
- Reading the layouts, finding a page's layout, telling entries from totals, reading their cells and
  writing the rows to the file are only tested.

**Originals stay.** A report is written in a draft folder, and is moved into place by a rename that
refuses to replace anything. Only filing and the spool write or remove files. That the spool keeps
to its own folder is only tested.

**One report is filed as one.**
- A page joins the open report exactly when the rules in NOTES.md say so. No report has a page 1
  after its first page, or any page after its end mark.
- A pause ends the latest report only if its latest page is marked as the last, or was printed to
  its foot and promises no more. A `Carried forward` with no amount promises more, unless it's a
  column's title, whose words are on the report's first page too.
- With no layouts, a pause always ends such a report. With one, it doesn't while entries could still
  get their total.
- An interruption marks only the last report, and not one that has surely ended.
- Where pages end, which lines go with an end mark, which labels could be titles, timing the pause
  and noticing an interruption are only tested. So is that a report with a layout waits only
  while a total is due. The tests allow for the limits on mixed styles and end marks below, and for
  a report that has lost its first page.

**Alerts are true.** Filing gives one notice for each report, once it's in place, and only the
notices of incomplete reports become alerts, in order and at most once each. It's only tested that
alerts come at all, in time and only when they should, that they don't spoil the screen or change
what's filed, and that the window's title is put back.

**The rest is only tested.** That includes bold and underlining, leaving dates out of headings, and
whole sessions with kills, power cuts, a full disk or a shared folder, in simulation. Keys, signals,
window sizes and restoring the terminal are tested on a real pseudo-terminal. Two reports of 10,000
pages take about 5 seconds and 55 MB of memory, and adding one up takes twice as long as filing it,
and 130 MB. To run every check, use `stet prove --thorough` and `stet test --thorough --scripts`.

## Rarer limits
A report is *torn* if it's filed in pieces, and its first piece may then pass for complete.

### A faulty or torn report can be filed as complete
- A report with no carried totals is torn by a page that's printed twice, or by a heading that
  changes. One does if it names each page's account, or has a time such as `2:35p.m.`, `2:35p`,
  `14.35.22` or `14:35:22.10`.
- A page with no heading joins the open report if its number is higher, even if it's another's.
- A canceled print passes for a short report, if the ledger turns the printer off and the last page
  promises no more. If printing is cut off inside the next page's heading or number, only that
  scrap may be marked.
- Output is lost if a process prints it over half a second after the ledger has ended. Output that's
  switched by any other code, such as `ESC [ ? 5 i`, goes to the screen.
- An entry that ends in `PAGE 2`, in its own column, starts a page, and can stand in for a lost one.
  `Items on this page: 12` above a footer is taken for the page's number too, and tears the report.
- Without `sum` columns, a total's column isn't compared, and `**,***.**` passes beside a total that
  can be read. Totals on an unlabeled second line are never compared.
- The signs in `<  5.00 >` and a Unicode minus that's set apart are ignored, and the 1 in
  `1 234,56  Carried forward` passes for an account number.
- A footer with words under it starts a page if a carried total is under it too, or no form feed
  follows, unless its number is alone on its line.
- A header with an amount, or five lines, above its page number passes for a page with a footer,
  unless it comes again or the report has an end mark. Its entries can then go to the next report.
  If the page repeats its number in a footer, and has words above its entries, it's cut in two.
- Uncommon printer commands, such as `ESC # 6`, show as text, and a setting of 10 to 12 in one ends
  a line or a page. `ESC [ ! p`, `ESC D 12 24 0` or `ESC ) 0` in a heading tears the report, and the
  last also takes a letter. ANSI's `ESC \` at a line's end joins two lines, as does a setting of 13
  before a bare line feed on a raw terminal.

### Reports with no form feed between them can be cut wrongly
- With no end mark, reports in mixed styles are filed as one if either has no page numbers. If the
  second has more lines above its number, those go to the first, and the second may be torn. A lone
  page with a header is merged with a next page that has the same number in its footer.
- A report with no entries can pass for a footer of the page before.
- A closing remark under an end mark goes to the next report, and may name its folder or tear it. A
  next report with no cents, page number or end mark passes for a remark, and a second line of
  remarks that has an amount is filed as a report.
- A page number under an end mark can go to the wrong one of two reports that are numbered
  differently, which can tear one or stand in for a lost page 1.

### Adding up can't catch everything
- It misses mistakes that cancel out, entries of zero that are lost or repeated, and entries that
  are out of order, or are lost, repeated or left out together with their total.
- It misses the loss of all the entries between two equal totals, as two months' rent may be, and a
  section whose only entry and total are both stars.
- It doesn't check a `text` column, an opening balance, a skipped line or a line with no cents. An
  entry such as `Pens  R5.00` above the heading or a header's page number passes for a reference.
- Nothing is added up, and nothing says so, if the first page's heading differs, as `DAYBOOK` does,
  or if the file of layouts has only carriage returns to end its lines.
- Two reports with a layout's heading are told apart only by their page numbers, so another
  company's page can stand in for a lost one. With no numbers, a page that lacks the heading joins
  only by a carried total.
- A layout's heading that's a subheading on another report's later page tears that report, unless
  its page 1 has it too, its totals are carried, or its own layout's heading is higher on the page.

### A figure or a row can be wrong in a complete report
- Typed keys can be echoed into a report, so that `42` makes `5.00` into `425.00`. That happens if
  the ledger is silent for 10 seconds with the printer on, if a key comes just before the printer
  goes on, or if you type during one burst of printing and the next follows within a millisecond.
- A move up or down the page, such as `ESC [ 1 B`, is dropped, so figures can run together.
- A leader of dashes that runs into a `sum` column reverses a sign in the spreadsheet, and an
  unknown sign just outside the column is ignored.
- A figure with three decimals is read as thousands, so `0.500` is written as `500.00`.
- An entry such as `B/F Goodrich tyres` is taken for a brought line, and has no row if it's the
  first. A line such as `VAT rate 20.00` in a `text` column gets a row.

### A report can be filed twice, joined to another or misfiled
- After a crash, a kill or Ctrl-C twice during filing, the next session files that whole burst
  again. That may be thousands of reports, and nothing tells the copies from reprints.
- A report with no page numbers or end mark that's printed twice running is filed as one. Two
  reports that only a pause had parted may be recovered from the spool as one.
- A page number after `ON`, as in `TORONTO ON   PAGE 1 OF 3`, isn't read, so the report is only
  unchecked, even if it has lost a page.
- Some dates stay in the folder's name, such as `20270107`, `07 01 27`, `07/01/127`, `7 JAN`,
  `2027 JAN 06` and the weekday in `07/01/27 THU`.
- An end sheet after `PAGE 3 OF 3` is filed alone.

### A sound report can be marked incomplete
- That happens if it has no number on its first page, is boxed in code page 437's bars, carries
  `NIL` or a total with an unknown mark, has `Page total` on its carried line, or opens a page with
  an entry such as `Rent brought forward from March`.
- It happens if a total is carried on `31 DEC 26` and brought forward on `1 JAN 27`, since those
  years could be totals.
- It happens if column titles such as `Balance B/F` aren't on page 1, come under an amount, are
  followed by a whole number or are on a page with no amounts. The other way round, a real total
  that's blank, above its page's first amount, passes for a title if page 1 has its words.
- Under a layout, it happens with spaced leader dots, a supplier whose name starts as a total line
  does, or a reference such as `V2.10` in a `sum` column, which you can `skip`. The only currency
  marks that can be read are `$`, `£`, `€` and `¥`, so `R5.00`, `₹5.00` and `<5.00>` mark it too.
- Some moves of the print head aren't measured, such as any past column 10,000, and each leaves one
  space. Under a layout, a figure on that line marks the report unless it lands in a `sum` column.

### An alert or a report can be late, and files can be deleted
- Without form feeds, pages aren't read until a pause finds the latest report finished. Until then,
  an incomplete report above it isn't filed and gets no alert.
- An alert waits, perhaps until you quit, after the Linux console's `ESC ] R` or `ESC ] P`, a title
  that ends with the byte 0x9c, or a menu whose only byte outside ASCII is its last.
- One report that can't be filed holds back all later ones, and nothing is said until you quit. A
  file or a link with the name of its heading's folder does that.
- Recovered reports are named only before the ledger starts, so clearing the screen wipes that out.
- Filing slows as a heading's folder fills: 1,000 reports take 2 seconds in an empty one, and 24
  beside 50,000 others. After a signal it gets 2 minutes, and the rest stay in the spool, unlisted.
- If the ledger stops itself with SIGSTOP, the session hangs, and Ctrl-C doesn't end it.
- If the reports folder is renamed during a session, the list at the end gives the old paths.
- Anything else in that folder's `.draft`, or in a folder inside its `.spool`, is deleted without a
  word. So give the reports a folder of their own.
