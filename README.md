# Catch the Desk Printer

`deskprinter` pretends to be a terminal with a printer attached. It runs the ledger on a
pseudo-terminal, and the clerk works as usual. What the ledger sends between `ESC [ 5 i` and
`ESC [ 4 i` is split into pages, joined into reports, checked and filed. It's for Linux.

## Running it

    stet release -o out/deskprinter
    out/deskprinter --layouts demo/layouts.txt demo/ledger.sh

That's a stand-in ledger. Print its reports with 1 to 4, and quit with q. You then have:

    reports/day-book/0001/report.txt     plain text, with the overprinting resolved
    reports/day-book/0001/report.html    the same, with its bold and underlining
    reports/day-book/0001/printed.prn    the bytes that the printer got
    reports/day-book/0001/entries.csv    its entries, for a spreadsheet
    reports/day-book/0002-INCOMPLETE/    a page is missing, as the top of its report says
    reports/day-book/0003-INCOMPLETE/    a carried total is a cent out
    reports/day-book/0004-INCOMPLETE/    a line is lost, so the entries don't add up

A report with no page numbers is marked `-UNCHECKED`. Options go before the program's name:

| Option | |
|-|-|
| `--reports FOLDER` | Where to file reports, if not in `./reports`. Several sessions can share it. |
| `--layouts FILE` | Your reports' headings and columns, for adding up their entries. |
| `--heading-line N` | Which line of a page is its heading. Use 2 if the company's name comes first. |
| `--wait TIME` | The pause, 30s by default, that ends a report which looks finished but doesn't say so. Only time with the printer off and the screen not stalled counts. |
| `--alert` | Ring the bell and set the window's title as soon as a report is filed as incomplete. |

It adds nothing but alerts to the screen while the ledger runs, and lists what it filed at the end.
Unfiled pages are kept in `reports/.spool`, so after a crash or a failure to file, the next session
files them. If even that can't be written, the report is shown on the screen at the end.

The exit code is the ledger's, or 128 plus a signal's number. It's 125 if reports couldn't be filed
or the screen was lost, 126 or 127 if the ledger couldn't be run, and 2 for a wrong option or
layout. NOTES.md lists the wording that's recognized on a page.

## Moves of the print head
`ESC [ n C`, `ESC [ n a` and PCL's `ESC & a + n C` move n columns to the right. `ESC [ n G` and
``ESC [ n ` `` go to column n, and so does PCL's `ESC & a n C`, which counts from 0.

**Other moves along the line aren't measured, and each leaves one space.** Those are Epson's
`ESC $`, `ESC \` and `ESC f 0`, PCL's moves to the left or by less than a column, ANSI's
`ESC [ n D`, `H`, `I`, `Z`, `f` and `j`, and any move past column 10,000. Figures stay apart, but
the rest of that line may not be in its columns. So under a layout, any figure with cents on it that
doesn't land in a `sum` column makes the report incomplete.

## Alerts
With `--alert`, each report that's filed as incomplete while the ledger runs rings the bell once,
and the window's title names it:

    Reprint day-book/0002-INCOMPLETE

An alert is `BEL`, `ESC ] 2 ;`, the title and `BEL`, and goes to standard output whether or not
that's a terminal. It needs no key, and comes within a second if the ledger is sitting at its menu.
- **A report that's waiting for more pages, or that can't be filed yet, gets no alert until it's
  filed.** One that stops at `PAGE 1 OF 2` waits until a page of another report has ended, or you
  quit. So silence doesn't show that the last report is complete.
- Complete and unchecked reports get none. Nor do those that are recovered at the start, or filed
  once the ledger has ended, since they're named to you then.
- If the ledger has stopped partway through an escape sequence or a character, the alert waits for
  the rest, so that it doesn't spoil your screen. Only sequences that start with `ESC` are known.
- The title names the latest such report, unless the ledger sets its own. The list at the end has
  them all, and the title is then put back, on a terminal that can save it as xterm does.

## Layouts
A file of layouts describes any number of reports. The demo's is:

    # The day book that demo/ledger.sh prints.
    report DAY BOOK
    text Details 1-32
    sum Amount 33-44
    total Total

| Line | |
|-|-|
| `report HEADING` | Starts a layout. If one of a page's first three lines of words reads so, in any case, it's that page's heading, whatever `--heading-line` says. The highest such line wins, and a report uses its first page's layout. |
| `text NAME 1-32` | A column, by its first and last character once overprinting is resolved. Columns can't overlap. |
| `sum NAME 33-44` | A column to add up. A layout with none only sets the heading. |
| `total WORDS` | Whole words that start a total line, in any case and spacing. It may repeat. |
| `skip WORDS` | The same, for a line to leave out, as in `skip Total for`. The longest match wins, and `total` wins a tie. |

Blank lines and those that start with `#` are ignored. If the file can't be read or a line is at
fault, nothing is run or recovered.

A line counts if it holds an amount with cents, or in a `sum` column, any figure with cents,
whatever touches it. A date, a percentage and a heading's reference, such as `V2.10`, don't count.
Any line that counts and isn't brought, carried, a total or skipped is an entry.

Each `sum` column starts from a brought line or from zero, and adds the entries, across pages, up to
a carried or total line, which must equal it. So must any further one before the next entry or
brought line, where the sum starts again. A blank cell or a lone `-` is zero, and `CR` or `OD`
reverses a sign. The report is incomplete, and its top gives the page, if:
- a sum differs;
- a carried total is brought forward in another column;
- entries reach a brought line or the end with no carried or total line, which a pause waits for;
- on a line that counts and isn't skipped, a `sum` cell isn't one amount, or an amount with cents
  isn't wholly inside one column. The only currency marks that can be read are `$`, `£`, `€` and
  `¥`, so `R5.00`, `₹5.00` and `<5.00>` can't be, even if they'd add up.

Such a report is filed with entries.csv, which takes the folder's mark, as in
entries-INCOMPLETE.csv. It's in UTF-8, and has a row for each entry, with its page's number or else
its position:

    Page,Details,Amount
    1,Invoice 101,950.00

A `sum` cell is written as in `-1234.50`, or left empty. Other cells are as printed, but one that
starts with `=`, `+`, `-` or `@` and isn't an amount gets an apostrophe, so that it can't run.

### What adding up can't catch
- Mistakes that cancel out within one total, such as a lost entry and its lost reversal, or a lost
  or repeated entry of zero.
- Entries that are lost or repeated together with their total, or are out of order.
- The loss of all the entries between two totals that are equal, as two months' rent may be. The
  second total then passes for a repeat of the first.
- Anything wrong in a `text` column, even a running balance, or in an opening balance.
- An entry that the ledger itself left out of both the lines and the total.
- Anything on a skipped line, or on one with no cents. Neither is added up or put in the
  spreadsheet, so if it's really an entry, only the total can show that.
- A report whose heading isn't found on its first page. It's filed as if it had no layout, with no
  spreadsheet.

## What "complete" doesn't show
It means that no fault was found in the page numbers, the carried totals or any `sum` columns, and
that the last page promises no more.
- With no `sum` columns, it doesn't show that the entries add up. Totals are then only compared from
  one page to the next, so one that's wrong in the same way on both pages passes.
- It doesn't show that the last page arrived, unless that's marked, as by `PAGE 3 OF 3` or
  `END OF REPORT`. Pages lost after one with no "of N", carried total or "continued" go unnoticed,
  even if a sheet with only the end mark follows.
- If the ledger pauses with the printer off for over 30 seconds (`--wait`) after such a page, the
  pages so far are filed as complete, and the rest as an incomplete report. So they are if it pauses
  that way after a subtotal on such a page or on the last one, since any `TOTAL` may close a page.
- If printing is cut off inside the heading or the number of the page after such a page, only that
  scrap may be marked.
- It doesn't show that a page with no heading of its own belongs to this report. Such a page joins
  if its number is higher than the one before, and the paper can't show whether it's really from
  another report that lost its start.
- It says nothing of output that's switched by any other code, which goes to the screen.

## Limits
Besides what adding up can't catch and what "complete" doesn't show, above, these can put a wrong
report or figure on file, or file one twice.

### A faulty or torn report can be filed as complete
- **Mixed layouts without form feeds.** Unless the first report has an end mark, three cases are cut
  wrongly. If either has no page numbers, they're filed as one. If the second has more lines above
  its page number, they're taken for the foot of the first. Its pages then have the wrong heading,
  and unless totals tie page 1 to page 2, it may be filed alone. And a lone page with its number in
  the header is taken for one page with the next, if that has the same number in its footer.
- **Lines under an end mark,** with no form feed before the next report. The paper can't show a
  closing remark from a heading, so the rule is that **if a report follows, it gets every line but
  the page's own footer and any totals just under the mark.** A remark may then name its folder, and
  tears it if it has no page numbers. A report follows if there's another end mark, another page's
  number, or an amount with cents below the first line of words. So one that shows none of those
  passes for a remark, and a second line of remarks that has an amount is filed as a report.
- **A page number under an end mark** may be that page's footer or the next report's header. Where
  nothing shows which, it's the footer if it's alone under the mark on a page with no number.
  NOTES.md has the details. If that's wrong, the wrong page has the number, which can tear its
  report or stand in for a lost page 1. It takes two reports that are numbered differently, with no
  form feed between.
- **A header with an amount, or five lines, above its page number** passes for a page with a footer,
  unless it comes again or its report has an end mark. Its entries can then go to the next report.
  If the page repeats its number in a footer, and has words above its entries, it's cut in two.
- **A report with no entries** and no form feed before it can pass for a footer of the page before.
- **A footer with words under it** is taken to start a page if a carried total is under it too, or
  no form feed follows, unless its number is alone on its line. That tears the report, and its top
  may be filed as complete. Taking it for a footer would join two reports with no form feed between.
- **An overflowed field that keeps its punctuation,** as `**,***.**` does, passes beside a carried
  total that can be read, unless it's in a `sum` column. Only one that's all `*` or `#` is noticed.
- **An entry that ends in `PAGE 2`,** in its own column, starts a page even between form feeds. So
  it tears the report, or stands in for a lost page 2. `Items on this page: 12` above a footer is
  taken for the page's number too, and if it says 1, a later page may be filed alone as complete.
- **A heading that changes between pages** tears a report that carries no totals, and with no "of
  N", its start is complete. So does a page that's printed twice, as after a jam. A heading changes
  if it names each page's account, or has a time such as `2:35p.m.`, `2:35p`, `14.35.22` or
  `14:35:22.10`.
- **A print that's canceled** with Ctrl-C passes for a short report, if the ledger survives and
  turns the printer off, and the last page promises no more. So does one whose rest comes from a
  process that prints over half a second after the ledger has ended, since that's lost.
- **A total's column** isn't compared without `sum` columns, so 5.00 carried as a debit and brought
  as a credit passes if only the column shows that. Totals on an unlabeled second line aren't
  compared at all.
- **A total's sign or thousands** can be missed. The marks in `<  5.00 >` and a Unicode minus that's
  set apart are ignored, and the 1 in `1 234,56  Carried forward` passes for an account number.
- **A layout's heading** is taken at its word. Two reports that share it are told apart only by
  their page numbers, whatever is above it, so another company's page can stand in for a lost one.
  With no page numbers, a later page that lacks the heading joins only by a carried total.
- **A layout's heading as a subheading** of another report, among a later page's first three lines,
  starts a report unless page 1 has it too or the totals are carried. The rest is then incomplete,
  but the pages before it may be filed as complete. Giving the other report a layout of its own
  stops the subheading from tearing it, so long as its own heading is higher on that page.
- **A layout that isn't used,** because the heading is `DAYBOOK` or the file's lines end in a bare
  carriage return, adds nothing up, and nothing says so.
- **Entries that are lost with their total** after a brought line go unnoticed under a layout. So
  does a section whose only entry and total are both stars, and an entry such as `Pens  R5.00`
  that's above the layout's heading or a header's page number, where it passes for a reference.
- **Other wordings** than those in NOTES.md, such as `Balance c/d`, promise no page, label no total
  and mark no side.
- **Other printer commands** than the common ANSI, PCL and Epson ones, such as `ESC # 6`, show as
  text, and a setting of 10 to 12 in one ends a line or a page. In a heading, `ESC [ ! p` or
  `ESC D 12 24 0` tears the report, and so does `ESC ) 0`, which takes the next letter with it.
  ANSI's `ESC \`, which ends a string, is taken for Epson's move if a line ends just after it, which
  joins two lines. And on a raw terminal, a bare line feed just after a setting of 13 doesn't end
  its line.

### A figure or a row can be wrong in a complete report
- **Typed keys** can be echoed into a report, so that `42` makes `5.00` into `425.00`. That happens
  if the ledger is silent for 10 seconds with the printer on, if a key comes in the instant before
  the printer goes on, or if keys were typed during one burst and the next follows within a
  millisecond.
- **A move up or down the page,** such as `ESC [ 1 B`, is dropped, so the figures on either side of
  it run together.
- **A leader of dashes** that runs into a `sum` column reverses the sign of an entry or a total in
  the spreadsheet. An unknown sign that's just outside the column, as a Unicode minus may be, is
  ignored.
- **A figure with three decimals** is read as thousands, so `0.500` in a `sum` column is written as
  `500.00`.
- **An entry that starts with a label,** as `B/F Goodrich tyres` does, is taken for a brought line,
  and has no row if it's the first. A line such as `VAT rate 20.00` in a `text` column gets a row.

### A report can be filed twice, joined to another or misfiled
- **Stopping while reports are being filed,** by a crash, a kill or Ctrl-C twice, makes the next
  session file again all of that burst's reports that were already filed. That may be thousands, and
  nothing tells the copies from reprints.
- **A report with no page numbers or end mark** that's printed twice running is filed as one, with
  every row twice.
- **A page number after `ON`,** as in `TORONTO ON      PAGE 1 OF 3`, isn't read. The report is only
  unchecked, even if it has lost a page.
- **Some dates stay in the folder's name,** such as `20270107`, `07 01 27`, `07/01/127`, `7 JAN`,
  `2027 JAN 06` and the weekday in `07/01/27 THU`.
- **The spool doesn't remember pauses.** Two reports that only a pause had parted, and that couldn't
  be filed, may be recovered as one, under the first one's heading.

### A sound report can be marked incomplete
Under a layout, that happens if it has a grand total after its subtotals, or a running total that
isn't brought forward, since each sum starts again after a total. `skip` one kind or the other.
Skipping the subtotals keeps every entry checked against the grand total. What's skipped goes
unchecked itself.

A heading or a line of column titles, such as `Account   Balance B/F   Balance C/F`, labels no
total. **A line is taken for one if it has no amount, has its page's first amount still to come, and
has the words of a line on page 1.** So a real `Brought forward` whose amount is blank passes for a
title if page 1 has such a line too, and so does a blank `Carried forward` above page 1's first
amount. And a sound report is still marked incomplete if its titles aren't on page 1, come under an
amount, have a whole number after the label, as `Balance B/F 2026` does, or are on a page with no
amounts.

Under a layout, a report is incomplete if it has a reference such as `V2.10` in a `sum` column below
its heading, since nothing tells that from `R2.10`. `skip` that line. So it is with spaced leader
dots, or a supplier whose name starts as a total line does. With a layout or without, so it is if it
carries `NIL` or a total with an unknown mark, has `Page total` on its carried line, opens a page
with an entry such as `Rent brought forward from March`, is boxed in code page 437's bars, or has no
number on its first page.

A sound report can be marked incomplete at New Year, if it carries a total on `31 DEC 26` and brings
it forward on `1 JAN 27`. A two-digit year that a space sets off could be a total, so it's compared.

An end sheet after `PAGE 3 OF 3` is filed alone, since that page's form feed has filed the report.
To join it, every counted report would have to be held open for longer.

### An alert or a report can be late, and files can be deleted
- Without form feeds, pages aren't read until a pause finds the latest report finished. Until then,
  an incomplete report above it isn't filed and gets no alert.
- An alert waits, perhaps until you quit, after the Linux console's `ESC ] R` or `ESC ] P`, a title
  that ends with the byte 0x9c, or a menu whose only byte outside ASCII is its last.
- One report that can't be filed holds back all later ones, and nothing is said until you quit. A
  file or a link with the name of its heading's folder does that.
- Recovered reports are named only before the ledger starts, so clearing the screen wipes that out.
- Filing slows as a heading's folder fills: 1,000 reports take 2 seconds in an empty one, and 24
  beside 50,000 others. After a signal it gets 2 minutes, and the rest stay in the spool, unlisted.
- If the ledger stops itself with SIGSTOP, the session hangs, and Ctrl-C doesn't end it.
- If the reports folder is renamed during a session, the list at the end gives the old paths.
- Anything else in that folder's `.draft`, or in a folder inside its `.spool`, is deleted without a
  word. So give the reports a folder of their own.

## What's proved
Each part says where its proof stops, and the rule numbers are those of NOTES.md. Three gaps are
shared:
- That the program can't crash is only tested.
- So is reading a page. The checks are proved on the numbers, totals and headings that were read,
  so a page that's misread can still give a wrong verdict.
- So is the handing over between the *relay*, which reads the ledger and writes the screen, and
  *filing*, which saves reports. Each is proved alone.

**Nothing is lost or repeated (rule 1).**
- Of all that's read from the ledger, every byte but the switching codes goes to the screen or is
  passed on for filing, whichever is on, once and in order, however the output is cut into pieces.
  If the screen doesn't take it all, it gets the start, and the relay returns a failure.
- All that filing is given is in a filed report, waiting to be filed or still open, once and in
  order, whichever writes fail. A report's printed.prn is saved with just its bytes.
- Whenever filing counts the spool as up to date, the spool has been sent just what's unfiled. That
  it's kept up to date while you print, so that a crash loses nothing, is only tested.
- When a session ends, all is filed but for blank paper, on which no character is struck. Otherwise
  filing returns a failure, and keeps the rest in the spool or hands it back to be shown. A
  recovery that has no failure files all that it read from the spool, but for blank paper.
- A report's text has the rows of each line that has a character on it, in order, and each
  character that was struck is in its column of one of them. An underscore may become underlining,
  which only report.html shows. Its column follows the moves of the print head, as they were read.
- Only tested: that all the ledger's output is read, showing what's handed back, putting the text in
  report.txt, where a printer command ends, what move it makes, and how bytes outside ASCII are
  read.
- The proofs trust the disk to keep what it accepted, and a new spool to be empty. They don't cover
  a crash, or a rename that fails after taking effect, and either can file a report twice.

**A faulty report is marked (rules 2 and 3).**
- A report is complete exactly when all of these hold:
  - Its pages run 1, 2, 3, up to any "of N".
  - Each later page brings forward just what the one before carried, and those totals can be read.
    Where both have a two-digit year beside them, as in `31 JAN 12`, the years agree.
  - Its last page is marked as the last, or neither carries a total nor says "continued".
  - Any interruption came after its end mark, such as `END OF REPORT`, or after the form feed that
    ends `PAGE 3 OF 3`.
  - If it has `sum` columns, it adds up, as below.
- With page numbers or without, it's incomplete if a carried total or such a year differs, if an
  unmarked last page carries a total or says "continued", or if it's interrupted partway down a page
  with no end mark.
- A sheet with only the end mark isn't counted as a page, unless it's all there is. So it never
  stands in for a page that a count, a carried total or "continued" has promised.
- Its folder's name ends in `-INCOMPLETE`, `-UNCHECKED` or a digit, as the verdict calls for.
- Its text starts with `*** INCOMPLETE` or `*** UNCHECKED`, or if it's complete, has nothing added.
- Its web page starts with a header that's made from the same verdict.
- Only tested: the words in that header, and telling a column's title from a total's label. To test
  the reading of pages, reports are generated in many layouts with up to three totals a page. They
  lose any of their pages or a line of totals, or have a total that's a cent out, has overflowed, or
  has the wrong sign, side or year.

**Entries add up (rule 8).**
- A report is added up just if its first page's layout has a `sum` column, and then all that's read
  from each of its pages is used, once and in order.
- Such a report adds up exactly when its `sum` cells are readable, its amounts are in columns, its
  entries all reach a carried or total line, each of those lines equals its sums, and each total
  that's carried to the next page keeps its column. Otherwise it's incomplete.
- If it adds up, each entry is in an unbroken run of entries, perhaps after a brought line, that
  comes to the carried or total line just under it, to the cent and in every column.
- The spreadsheet has a row for each entry, once and in order, and no other but its first. It's
  saved before the report is filed, under a name with the verdict's mark.
- Adding up takes away none of the faults that are found in a report's page numbers and carried
  totals, and no `total` or `skip` changes or hides a brought or carried line that has cents.
- Only tested: reading the file of layouts, finding a page's layout, telling which lines count and
  which are totals, reading their cells, how a row is written, and putting the rows in the file. For
  that, books are generated in many layouts, and have an entry lost, repeated, a cent out or in the
  other column. Figures are drawn with any marks around them, and each has to count. A layout's
  heading also changes which pages join, and Limits says how that can hide a missing page.

**Originals stay (rule 4).**
- Filing a report writes and removes files only in a draft folder, and once its files are
  saved, moves that into place by a rename that refuses to replace anything.
- Only filing and the spool write or remove files, which the compiler checks. That the spool's
  writes stay in its own folder is only tested.

**One report is filed as one (rule 5).**
- A page joins the open report exactly when the rules in NOTES.md say that it should. No report has
  a page 1 after its first page, or any page after its end mark.
- A pause ends the open report if its latest page is marked as the last, or was printed to its foot
  and promises no more. Otherwise a pause ends nothing. Nor does it while entries await their total,
  unless the report has surely ended, by an end mark or a form feed after `PAGE 3 OF 3`. A
  `Carried forward` with no amount promises more too, unless its report's first page has its words.
- An interruption marks only the last report, and not one that has surely ended.
- Only tested: where pages end, which lines go with an end mark, that a report with `sum` columns is
  held open only while a total is due, timing the pause so that a stalled screen or a printer that's
  on doesn't count, and telling that a session was interrupted. The tests expect the exact split
  into reports, except where a first page is lost, or in the mixed layouts under Limits. In one of
  those, they let a page 1 be filed alone as complete. Where a number under an end mark could be
  either report's, they only expect that no report has another's entries.

**Alerts are true (rule 9).**
- Filing has one notice for each report that it files before the session closes, in order. A notice
  is made only once its report is in place, and gives that report's own folder and verdict.
- Besides the ledger's output, the relay writes only the alerts for the incomplete reports that it's
  told of, in order and at most once each, between the codes that save and restore the title.
- Nothing proves that you'll be alerted. That a faulty report is filed while the ledger runs, and
  that its alert arrives whole and in time, is only tested, and Limits has cases where it fails.
- Also only tested: that each notice reaches the relay just once, that no alert is sent without
  `--alert` or for a report that's filed after the ledger has ended, that none lands inside the
  ledger's sequences or characters, and that the title is put back. So is that alerts
  change nothing that's filed. For that, generated sessions are run with and without `--alert`, and
  alerts are sent to screens that are slow, stalled or closed.

## What else is only tested
- Bold and underlining, the pages of report.html, and leaving dates out of headings (rule 7).
- Whole generated sessions, from the ledger's output to the screen and the files, with pauses and a
  disk that fills up for a while.
- Recovery from kills, power cuts and a full disk, and sessions that share a folder, in simulation.
- Keys, signals, window sizes, a stalled screen, working while filing waits, and restoring the
  terminal (rule 6), on a real pseudo-terminal.
- Two reports of 10,000 pages, 40 MB in all, which take about 5 seconds and 55 MB of memory.
  Adding one up, with its 500,000 entries, takes about twice as long as filing it, and 130 MB.
