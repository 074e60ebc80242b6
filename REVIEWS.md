# Reviews

## 2027-01-07, after `--alert`
I ran the built program on the ticket's seven cases, which all pass, and on ordinary text that looks
like page numbers, totals and times. I also tried links, a reports folder that's moved or removed, a
session inside another, three sessions in one folder, a kill, 4,000 alerts in a burst, alerts on a
slow and busy terminal, reports of 10,000 pages, and 120 streams of random words and codes. Nothing
crashed or took more than seconds, and no printed byte was lost while the ledger ran.

Below, `;` parts lines, and a page in square brackets ends with a form feed.

### Bugs, worst first
1. **Two figures run together into a third, in a complete report.**
   - Input: [`STOCK LIST   PAGE 1 OF 1`; `Pens   10`, `ESC [ 8 C`, `5.00`]. That code moves the print
     head eight columns to the right.
   - Right: `10` and `5.00`, apart, as on paper. NOTES.md drops only font commands, and by README.md
     a command that isn't known shows as text.
   - Seen: report.txt and report.html say `Pens   105.00`, with no warning. report.txt is the same
     with ``ESC [ 30 ` ``, Epson's `ESC $` and PCL's `ESC & a 30 C`.
2. **A report is torn where its page number fills its field, and its start is filed as complete.**
   - Input: 102 pages, each [`DAY BOOK   PAGE%3d`; `Pens   5.00`], so `PAGE 99` leads to `PAGE100`.
   - Right: one report (rule 5), or at least no complete one that lacks pages (rule 2).
   - Seen: pages 1 to 99 are the complete `day-book/0001`. Each later page is filed alone, as in
     `day-book-page100/0001-UNCHECKED`. There's no alert, even if page 101 is lost. `PAGE NO.%2d`
     does the same at page 10.
3. **On paper without form feeds, an incomplete report can get no alert at all.**
   - Input, with `--alert --wait 1s` and no form feeds: `DAY BOOK   PAGE 2 OF 2`; `Ink   2.00`;
     `END OF REPORT`, and at once `STOCK LIST   PAGE 1 OF 2`; `Pens   5.00`;
     `STOCK LIST   PAGE 2 OF 2`; `Ink   2.00`. The ledger then sits for 5 seconds.
   - Right: an alert for `day-book/0001-INCOMPLETE` while it sits. NOTES.md and README.md say that a
     report is filed once a page of the next has ended, and the stock list's page 1 has.
   - Seen: no alert, and the report is only named on quitting. So it is if the day book is just
     `PAGE 1 OF 2` and an entry. With form feeds, both give an alert at once.
4. **A column's title is taken for a carried total, so a sound report is always incomplete.**
   - Input: [`TRIAL BALANCE   PAGE 1 OF 2`; `Account   Balance B/F   Movement   Balance C/F`;
     `Cash   1.00   2.00   3.00`], and the same as `PAGE 2 OF 2`.
   - Right: complete. Both pages are there, and no total is carried. README.md's limits don't list it.
   - Seen: incomplete, since "page 2 brings forward a total that can't be read", and an alert asks
     for a reprint, which can't help. A column titled `Balance forward` does the same, and so does
     the heading `LEAVE CARRIED FORWARD`.
5. **Some times stay in the heading, and tear a report when the clock moves on.**
   - Input: [`DAY BOOK  07/01/27 2:35p.m.  PAGE 1`; `Pens  5.00`], and the same with `2:36p.m.` and
     `PAGE 2`.
   - Right: one complete `day-book/0001`, since a heading leaves out times (NOTES.md, and rule 5).
   - Seen: page 1 is the complete `day-book-2-35p-m/0001`, and page 2 is
     `day-book-2-36p-m/0001-INCOMPLETE`. `2:35p` and `14:35:22.10` do the same.
6. **After the Linux console's reset code, an alert waits until the ledger ends.**
   - Input, with `--alert`: the ledger runs `tput -T linux reset`, which sends `ESC c ESC ] R`. It
     shows a plain `Menu`, prints the ticket's P2, and sits for 3 seconds.
   - Right: an alert within a second. On that console, `ESC ] R` is a whole sequence.
   - Seen: it comes only on quitting, even if more plain text is shown meanwhile. So it does after
     the palette code `ESC ] P 0000080`, and after a title that ends with the one-byte ST, 0x9c.

### For the owner to decide
I saw each of these. Most are named in README.md or NOTES.md, or follow from their rules, but they
could hurt.

**No alert while there's time to reprint**
- The last report that's printed stops at `PAGE 1 OF 2`, or its last page has no form feed, end mark
  or `TOTAL`. The ticket accepts the first, but it's just what a lost last page looks like.
- The menu's only byte outside ASCII is its last, as in a Latin-1 `Terminé`.
- One report that can't be filed holds back all later ones, whatever their headings. A plain file or
  a symbolic link named `day-book` does that, and nothing is said until the session ends.

**Filed as complete, though a page or a total is wrong**
- Pages are lost after one with no "of N", even if an end sheet follows.
- A report's start is torn off by a long pause, an interruption inside the next heading, a footer
  with words and a carried total under it, a layout's heading used as a subheading, or mixed layouts
  without form feeds.
- So it is by a time such as `14.35.22` that changes between pages, or by a command such as
  `ESC [ ! p` or Epson's `ESC D 12 24 0`. `ESC ) 0` before `DAY BOOK` tears it too, and takes the
  `D` out of report.txt.
- A lost page 2 is stood in for by an entry that ends in `PAGE 2`, by another report's page that has
  no heading, or by another company's page under the same layout. A report with no entries and no
  form feed before it is swallowed by the one before.
- A total differs but is labeled `Balance c/d` and `Balance b/d`, is on an unlabeled second line,
  changes column with no layout, or is `**,***.**` beside one that can be read. A sign that's
  `<  5.00 >`, or a Unicode minus set apart, is ignored.
- Under a layout, all the entries between two equal totals are lost, or all after the last brought
  line, or a section's only entry and its total are both stars.
- A heading that doesn't quite match its layout, as `DAYBOOK`, isn't added up, and nothing says so.

**Wrong rows in entries.csv**
- An entry such as `B/F Goodrich tyres  5.00` is taken for a brought line. If it's the first entry,
  the report is complete, and the row is missing.
- A line such as `VAT rate 20.00` in a `text` column gets a row.
- A report with no page numbers or end mark that's printed twice running is filed as one, with every
  row twice.

**A sound report is marked, misfiled or missed**
- It's incomplete if its first entry on a page says `Rent brought forward from March`, if a total is
  carried over New Year with a short year, or if it's boxed in code page 437's bars.
- `07/01/27 THU` and `2027 JAN 06` change the folder from day to day, despite rule 8.
- Printing that's switched by `ESC [ ? 5 i` goes to the screen. What a process prints over half a
  second after the ledger has ended is lost, and nothing says so.
- If the reports folder is renamed during a session, later reports follow it, but the list at the
  end gives their old paths, where there's nothing.
- Whatever else is in the reports folder's `.draft`, or in a folder inside its `.spool`, is deleted
  without a word. That matters if `--reports` names a folder that's also used for other things.
