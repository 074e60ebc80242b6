# Reviews
Each review says what was so when it was made. Since then, bugs 1, 2 and 4 of the first and bugs 1,
2, 3 and 7 of the second have been fixed. README.md's limits have those that can still put a wrong
report or figure on file.

## 2027-01-07, after `--alert`
I ran the built program on the ticket's seven cases, which all pass, and on ordinary text that looks
like page numbers, totals and times. I also tried links, a reports folder that's moved or removed, a
session inside another, three sessions in one folder, a kill, 4,000 alerts in a burst, alerts on a
slow and busy terminal, reports of 10,000 pages, and 120 streams of random words and codes. Nothing
crashed or took more than seconds, and no printed byte was lost while the ledger ran.

Below, `;` parts lines, and a page in square brackets ends with a form feed.

### Bugs, worst first
1. **Two figures run together into a third, in a complete report.**
   - Input: [`STOCK LIST   PAGE 1 OF 1`; `Pens   10`, `ESC [ 8 C`, `5.00`]. That code moves the print
     head eight columns to the right.
   - Right: `10` and `5.00`, apart, as on paper. NOTES.md drops only font commands, and by README.md
     a command that isn't known shows as text.
   - Seen: report.txt and report.html say `Pens   105.00`, with no warning. report.txt is the same
     with ``ESC [ 30 ` ``, Epson's `ESC $` and PCL's `ESC & a 30 C`.
2. **A report is torn where its page number fills its field, and its start is filed as complete.**
   - Input: 102 pages, each [`DAY BOOK   PAGE%3d`; `Pens   5.00`], so `PAGE 99` leads to `PAGE100`.
   - Right: one report (rule 5), or at least no complete one that lacks pages (rule 2).
   - Seen: pages 1 to 99 are the complete `day-book/0001`. Each later page is filed alone, as in
     `day-book-page100/0001-UNCHECKED`. There's no alert, even if page 101 is lost. `PAGE NO.%2d`
     does the same at page 10.
3. **On paper without form feeds, an incomplete report can get no alert at all.**
   - Input, with `--alert --wait 1s` and no form feeds: `DAY BOOK   PAGE 2 OF 2`; `Ink   2.00`;
     `END OF REPORT`, and at once `STOCK LIST   PAGE 1 OF 2`; `Pens   5.00`;
     `STOCK LIST   PAGE 2 OF 2`; `Ink   2.00`. The ledger then sits for 5 seconds.
   - Right: an alert for `day-book/0001-INCOMPLETE` while it sits. NOTES.md and README.md say that a
     report is filed once a page of the next has ended, and the stock list's page 1 has.
   - Seen: no alert, and the report is only named on quitting. So it is if the day book is just
     `PAGE 1 OF 2` and an entry. With form feeds, both give an alert at once.
4. **A column's title is taken for a carried total, so a sound report is always incomplete.**
   - Input: [`TRIAL BALANCE   PAGE 1 OF 2`; `Account   Balance B/F   Movement   Balance C/F`;
     `Cash   1.00   2.00   3.00`], and the same as `PAGE 2 OF 2`.
   - Right: complete. Both pages are there, and no total is carried. README.md's limits don't list it.
   - Seen: incomplete, since "page 2 brings forward a total that can't be read", and an alert asks
     for a reprint, which can't help. A column titled `Balance forward` does the same, and so does
     the heading `LEAVE CARRIED FORWARD`.
5. **Some times stay in the heading, and tear a report when the clock moves on.**
   - Input: [`DAY BOOK  07/01/27 2:35p.m.  PAGE 1`; `Pens  5.00`], and the same with `2:36p.m.` and
     `PAGE 2`.
   - Right: one complete `day-book/0001`, since a heading leaves out times (NOTES.md, and rule 5).
   - Seen: page 1 is the complete `day-book-2-35p-m/0001`, and page 2 is
     `day-book-2-36p-m/0001-INCOMPLETE`. `2:35p` and `14:35:22.10` do the same.
6. **After the Linux console's reset code, an alert waits until the ledger ends.**
   - Input, with `--alert`: the ledger runs `tput -T linux reset`, which sends `ESC c ESC ] R`. It
     shows a plain `Menu`, prints the ticket's P2, and sits for 3 seconds.
   - Right: an alert within a second. On that console, `ESC ] R` is a whole sequence.
   - Seen: it comes only on quitting, even if more plain text is shown meanwhile. So it does after
     the palette code `ESC ] P 0000080`, and after a title that ends with the one-byte ST, 0x9c.

### For the owner to decide
I saw each of these. Most are named in README.md or NOTES.md, or follow from their rules, but they
could hurt.

**No alert while there's time to reprint**
- The last report that's printed stops at `PAGE 1 OF 2`, or its last page has no form feed, end mark
  or `TOTAL`. The ticket accepts the first, but it's just what a lost last page looks like.
- The menu's only byte outside ASCII is its last, as in a Latin-1 `Terminé`.
- One report that can't be filed holds back all later ones, whatever their headings. A plain file or
  a symbolic link named `day-book` does that, and nothing is said until the session ends.

**Filed as complete, though a page or a total is wrong**
- Pages are lost after one with no "of N", even if an end sheet follows.
- A report's start is torn off by a long pause, an interruption inside the next heading, a footer
  with words and a carried total under it, a layout's heading used as a subheading, or mixed layouts
  without form feeds.
- So it is by a time such as `14.35.22` that changes between pages, or by a command such as
  `ESC [ ! p` or Epson's `ESC D 12 24 0`. `ESC ) 0` before `DAY BOOK` tears it too, and takes the
  `D` out of report.txt.
- A lost page 2 is stood in for by an entry that ends in `PAGE 2`, by another report's page that has
  no heading, or by another company's page under the same layout. A report with no entries and no
  form feed before it is swallowed by the one before.
- A total differs but is labeled `Balance c/d` and `Balance b/d`, is on an unlabeled second line,
  changes column with no layout, or is `**,***.**` beside one that can be read. A sign that's
  `<  5.00 >`, or a Unicode minus set apart, is ignored.
- Under a layout, all the entries between two equal totals are lost, or all after the last brought
  line, or a section's only entry and its total are both stars.
- A heading that doesn't quite match its layout, as `DAYBOOK`, isn't added up, and nothing says so.

**Wrong rows in entries.csv**
- An entry such as `B/F Goodrich tyres  5.00` is taken for a brought line. If it's the first entry,
  the report is complete, and the row is missing.
- A line such as `VAT rate 20.00` in a `text` column gets a row.
- A report with no page numbers or end mark that's printed twice running is filed as one, with every
  row twice.

**A sound report is marked, misfiled or missed**
- It's incomplete if its first entry on a page says `Rent brought forward from March`, if a total is
  carried over New Year with a short year, or if it's boxed in code page 437's bars.
- `07/01/27 THU` and `2027 JAN 06` change the folder from day to day, despite rule 8.
- Printing that's switched by `ESC [ ? 5 i` goes to the screen. What a process prints over half a
  second after the ledger has ended is lost, and nothing says so.
- If the reports folder is renamed during a session, later reports follow it, but the list at the
  end gives their old paths, where there's nothing.
- Whatever else is in the reports folder's `.draft`, or in a folder inside its `.spool`, is deleted
  without a word. That matters if `--reports` names a folder that's also used for other things.

## 2027-01-07, a second look
The code is as it was, so all of the above still stands, and isn't repeated. I ran the built program
on reports with no form feed between them, deep headers, footers, many ways to write an amount, odd
files of layouts, and runs of up to 28,000 reports. On a real pseudo-terminal, I typed during
printing, and stopped, interrupted and killed sessions.

These held up: escaping in report.html and entries.csv, layouts with tabs, CRLF or a byte-order
mark, arguments and paths that aren't UTF-8, keys typed before the start, output that's sent just
before the ledger ends, a limit on file size, a spool that's removed while in use, and working or
starting a second session while 8,000 reports are filed.

The notation is as above. "The layout" is `report DAY BOOK`; `text Details 1-20`;
`sum Amount 21-34`; `total Total`, and under it, amounts end in column 34.

### Bugs, worst first
1. **An amount with an unknown mark isn't counted, so a report that doesn't add up is complete.**
   - Input, under the layout: [`DAY BOOK   PAGE 1 OF 1`; `Pens   ₹5.00`; `Total   ₹7.00`].
   - Right: incomplete, as it is with `£`. Either the sum differs or the cells can't be read (rule
     9). NOTES.md allows "a currency mark", and "What adding up can't catch" doesn't list this.
   - Seen: the complete `day-book/0001`, whose entries.csv has only its title row. So it is with
     `R5.00`, `US$5.00`, `#5.00`, `5.00F`, `<5.00>`, a Unicode minus, and the one-byte euro and
     pound signs 0x80, 0xa4 and 0x9c. Plain entries followed by a section of `Refund   <2.00>`;
     `Total   <9.00>` are complete too, and the refund has no row.
2. **`END OF REPORT` doesn't part two reports if either has no page numbers.**
   - Input: `STOCK LIST`; `Pens   5.00`; `END OF REPORT`, with no form feed or pause after it. Then
     [`DAY BOOK   PAGE 1`; `Ink   2.00`] and [`DAY BOOK   PAGE 2`; `Nibs   3.00`; `END OF REPORT`].
   - Right: `stock-list/0001-UNCHECKED` and a complete `day-book/0001` (rule 5). README.md's limit
     on mixed layouts applies only "unless the first report has an end mark".
   - Seen: `stock-list/0001` is complete, and holds the day book's page 1. The day book is
     incomplete, since "Page 1 is missing". Two unnumbered reports are filed as one.
   - The other way round, an unnumbered stock list vanishes into the complete day book before it.
     Under the layout, its entries get rows in the day book's entries.csv. And if it carries 5.00
     to a second page that brings forward 5.01, nothing is marked incomplete.
3. **With an amount or five lines above the page number, entries are filed in the next report.**
   - Input, with no form feeds: `STATEMENT`; `Ann   Credit limit 500.00`; `PAGE 1 OF 1`;
     `Pens   5.00`; `END OF REPORT`, and at once the same for Bob, with `900.00` and `Ink   2.00`.
   - Right: `statement/0001` and `statement/0002`, each with its own entry (rule 5). Both have the
     same layout and an end mark, so no limit in README.md applies.
   - Seen: `statement/0001` is complete, and has no entries. Ann's entry is at the top of Bob's
     statement, which is the complete `pens-5-00/0001`.
   - A letterhead of five lines, counting a rule, does the same to a report's last page, even if
     form feeds part its pages and only the one between the reports is left out. Four lines are fine.
4. **Keys that are typed during one burst are printed in the next, and change a figure.**
   - Input: the terminal echoes. The ledger prints two bursts, each [`DAY BOOK   PAGE n OF 2`;
     `Pens   5.00`], with the printer off for 0.1 ms between them. It waits just before `5.00`, for
     half a second in the first and 20 ms in the second. I type `42` early in the first wait.
   - Right: `Pens   5.00` on both pages, and `42` on the screen (rule 6). NOTES.md excepts only a key
     that's typed in the instant before the printer goes on, and these came long before.
   - Seen, in 17 runs of 20: page 2 of the complete report says `Pens   425.00`, and the screen never
     shows `42`. It depends on timing. I saw keys land in a report with gaps of 0.05 to 0.4 ms, and
     never with no gap, with 1 ms or more, or with a shell script for a ledger.
5. **A leader of dashes reverses every sign in the spreadsheet.**
   - Input, under the layout: [`DAY BOOK   PAGE 1 OF 1`; `Pens ------ 5.00`; `Ink ------ 2.00`;
     `Total ------ 7.00`], with the dashes running from the word to one space before the amount.
   - Right: rows of `5.00` and `2.00`, or else incomplete. A row of dashes isn't a lone minus.
   - Seen: complete, and entries.csv has `-5.00` and `-2.00`.
6. **A figure with three decimals is a thousand times too large in the spreadsheet.**
   - Input: `sum Kg 11-20` beside the column of amounts, and `Tea   0.500   5.00`;
     `Rice   1.250   2.00`; `Total   1.750   7.00` on `PAGE 1 OF 1`.
   - Right: incomplete, since an amount has two decimal places or none (NOTES.md). `1.250` could
     have a thousands mark, but `0.500` can't, least of all beside `5.00`.
   - Seen: complete, and entries.csv has `500.00` and `1250.00`.
7. **A rule or a date between a footer and the end mark tears the next report.**
   - Input, with no form feeds: `STOCK LIST`; `Pens   5.00`; `PAGE 1`; `----------`;
     `END OF REPORT`; `DAY BOOK`; `Ink   2.00`; `PAGE 1`; `DAY BOOK`; `Nibs   3.00`; `PAGE 2`;
     `END OF REPORT`.
   - Right: two complete reports, as there are without the rule. NOTES.md lets rules, dates and the
     end mark come under a footer.
   - Seen: the day book's page 1 is the complete `end-of-report/0001`, and its page 2 is
     `day-book/0001-INCOMPLETE`. `07/01/27` in place of the rule does the same.
8. **A count of a page's items is taken for its number.**
   - Input: [`STOCK LIST`; `Pens   5.00`; `Items on this page: 12`; `PAGE 1 OF 2`], and the same with
     `9` and `PAGE 2 OF 2`.
   - Right: one complete report (rule 5). README.md's limit covers only a `PAGE 2` in its own column.
   - Seen: four incomplete reports, two of them `untitled`, and one says "Pages 1 to 11 are missing".
     If both counts are 1, page 2 is filed alone as the complete `stock-list/0002` (rule 2).
9. **Stopping in the middle of a run of reports files hundreds of them twice.**
   - Input: 2,000 reports in one burst, each [`STATEMENT   PAGE 1 OF 1`; `Customer n`;
     `Pens   5.00`]. The session is killed after 3 seconds, and another is started.
   - Right: 2,000 reports, or 2,001. NOTES.md allows a second copy of one that's just being filed.
   - Seen: 3,036, with nothing to tell the copies from reprints. It needs no crash. If the ledger
     has ended, the screen stays silent while they're filed, and pressing Ctrl-C twice led to 3,368.

### For the owner to decide
I saw each of these too. They follow from the rules, or an owner could have wanted them.

**Filed as complete, though it's wrong or partial**
- Keys are echoed into the report if the ledger is silent for 10 seconds with the printer on, as in
  a slow search. Typing `42` then made `5.00` into `425.00`.
- A print that's canceled with Ctrl-C, if the ledger survives it and turns the printer off. The last
  page had no "of N", and ended in `Ink 2^C`.
- The start of a report with no "of N" and no carried totals, if a page is printed twice, as after a
  jam, or if the heading names each page's account. The rest is filed as incomplete.
- `1 234,56  Carried forward` against `2 234,56  Brought forward`, since the thousands pass for an
  account number.
- A file of layouts whose lines end in a bare carriage return is accepted, and nothing is added up.

**Not told**
- Recovered reports are named only just before the ledger starts, so a ledger that clears the screen
  wipes that out. They get no alert, and aren't in the list at the end.
- `TORONTO ON      PAGE 1 OF 3` has no page number, however wide the gap after `ON`. With page 2
  lost, the report is only unchecked, which gets no alert.

**A sound report is marked or misfiled**
- It's incomplete if its first page has no number and the next is `PAGE 2 OF 2`, if it carries `NIL`
  or an amount with a one-byte euro sign, or if `Page total 5.00` is on its carried line.
- Under a layout, so it is with spaced leader dots (`. . . 5.00`), one entry of `<2.00>`, or a
  supplier named `Total Oil Ltd`.
- The dates `20270107`, `07 01 27`, `07/01/127` and `7 JAN` stay in the folder's name (rule 8).

**Waiting**
- Filing slows as a heading's folder fills. 1,000 reports take 2 seconds in an empty one and 24 in
  one of 50,000, and a run of 20,000 takes over 2 minutes. A hang-up during a run of 28,000 ended the
  session after 2 minutes with no list, and left nearly all of them in the spool, as in bug 9.
- If the ledger answers Ctrl-Z by stopping itself with SIGSTOP, the session hangs, and neither
  Ctrl-C nor Ctrl-\ ends it.
