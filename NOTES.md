# Notes

## Rules that must always hold
1. Everything that the ledger sends shows up on my screen or in a report, once and in order, even
   when a switching code arrives in pieces.
2. A report is never filed as complete if a page is missing, or if its last page promises another.
   A layout never hides a missing page.
3. A report whose carried total is off, even by one cent, is never filed as complete, whatever its
   layout says.
4. A reprint never overwrites or changes a report that's already filed.
5. One report is filed as one, even if it's printed in several bursts or has its heading only on
   page 1, and however long my screen holds it up. Two reports aren't filed as one: a page with
   another report's heading joins only if it brings forward the totals that were carried, and a
   report with an end mark keeps all of its own entries and gets none of the next one's.
6. I can keep working while a report prints, and I get my terminal back as it was.
7. The date that a report was printed on never changes the folder that it's filed under.
8. A report with `sum` columns is complete only if each entry is in its spreadsheet once, in order,
   and is part of a total that's right to the cent. No figure with cents in such a column escapes
   that, unless it's skipped or is a reference in a heading.
9. I'm alerted only to a report that's really filed as incomplete, and never twice to the same one.
   Alerts change nothing that's filed.

## Other rules
- Only `ESC [ 5 i` and `ESC [ 4 i` switch the printer.
- A page ends at a form feed. On paper without them, each page number starts a page, or ends one if
  it's in the footer, which may differ from one report to the next. Blank pages aren't counted, and
  blank paper after the last report isn't filed.
- A page number is `PAGE 2`, `PAGE NO. 2`, `PAGE 2 OF 5` or `PAGE 2/5`, in any case, and not after
  `TO`, `FROM`, `ON` or `SEE`. On a line with an amount, it has to end the line, in its own column.
  The number may touch `PAGE`, `NO.` or `#`, as in `PAGE100`, and then counts as it does after a
  space. The count may be in the footer alone, and may have commas, touch its `OF`, be in round
  brackets with it, or be followed by punctuation.
- A footer may repeat the header's number. Rules, dates, carried totals, "continued" and the end
  mark may come under it, and so may other words if only the footer has the number alone on its
  line.
- A line that repeats its page's number, with no amount or page number between it and the form feed,
  is a footer whatever words follow, unless an end mark comes above it on that page.
- A page number is in the header if it's within five lines of the top, with no amount above it. So
  is a deeper one whose header comes again under the page's entries, or whose report has amounts
  between its last page number and its end mark.
- Totals and further end marks just under an end mark stay with it. So do the other lines down to
  the form feed, unless they have another end mark, another page's number, or an amount or a figure
  with cents below their first line of words. They're then the next report's, all but the page's own
  footer and the lines above that.
- Where a report follows, a number under an end mark isn't a footer if it counts more pages, as
  `PAGE 1 OF 2` does, or is 1 and under nothing but the mark. On a page with no number, it's the
  footer if the next report has a number of its own, or if a heading follows and it's alone under
  the mark or above 1.
- There, a number that repeats its page's is the footer if the next report's comes at once, or that
  has the same header. So it is if two of these hold: the next report has a number of its own; this
  one is alone under the mark, and the page's first wasn't alone at its top; it's above 1. But one
  above 1 is a header if a brought total comes next.
- Stars, `|`, `!`, box-drawing characters and no-break spaces part words, as a space does.
- A heading leaves out page numbers, dates, times, "continued" and "continued from page 1". With
  none, it's `untitled`.
- A date is `06/01/27`, `2027-01-06`, `06-JAN-27`, `6 JAN 2027`, `JANUARY 6, 2027` or `06JAN27`, in
  brackets or not. The month is English, in full, its first three letters or `SEPT`, in any case,
  and the year has two or four digits. Where spaces part them, the day may end in `ST`, `ND`, `RD`
  or `TH`, and a comma before the year is optional. A weekday just before a date, in full or three
  letters, goes with it, as do the labels `RUN`, `DATE`, `TIME` and `PRINTED`.
- `1/ 6/27`, `JAN-06-27`, `2027-01-06T14:35` and `JAN 6 14:35:33 GMT 2027` are dates too. Three
  numbers that can't be a day, a month and a year, such as `10-20-300`, stay in a heading. So do
  `2027 JAN 06`, and a weekday or a time zone after a date.
- A month with no day names a period, and stays in the heading. A page's number isn't a day, and nor
  is a number above 31, or one with three or more spaces after it. Where two readings overlap, as in
  `WEEK 12 JAN 16, 2027`, the date is the one with fewer spaces, or else the one with a comma or a
  four-digit year, or else the first.
- A date beside a carried total isn't among its amounts. There, a number is only a year if it's at
  most one space from the rest of the date, and has two digits or begins with 19 or 20.
- Where a total's carried and brought lines both have a two-digit year that a space sets off, as in
  `31 JAN 12`, those must be equal. If a line has several different ones, they're compared in order.
- A page joins the report before it if its number is higher, or it has none, and it has the same
  heading as the page before or brings forward the totals that were carried. Page 1 always starts a
  report, and so does the page after one that's marked as the last.
- A page has no heading of its own if the line that would be its heading is absent, holds an amount
  with cents, counts under the report's layout, is the end mark, or has the same words as a line of
  the report's first page. Such a page also joins, but only if it has a number, and that's higher
  than the one before. A page before it with no number counts as page 1.
- A sheet with no page number and no words but the end mark belongs to the open report, and ends it.
  It isn't counted as a page, so if the page before promised more, the report stays incomplete. With
  no report open, it's filed alone. With a number, it's a page like any other.
- Each total that a page carries forward has to be the one that the next page brings forward.
  Entries are added up only under a layout with `sum` columns.
- Totals are labeled `CARRIED FORWARD`, `CARRY FORWARD`, `C/F`, `BROUGHT FORWARD`, `BALANCE FORWARD`
  or `B/F`, and `FWD` may stand for `FORWARD` or `F`. A page's first run of brought lines and its
  last run of carried lines count. Their amounts are compared in order, and under a layout with
  `sum` columns, by column too.
- A heading or a line of column titles labels no total. A line is one if it has no amount, its
  page's first amount is still to come, and it has the words of a line on the report's first page.
  For this, a figure such as `R5.00` is an amount, except in the heading, and so is a whole number
  after a label. A line whose total has overflowed is never one.
- A label may touch punctuation or an amount with cents, and may have a hyphen for its space, but
  `CARRY-FORWARD` and references such as `12/C/F` aren't labels. A whole number before a label is an
  account number, and one after `NEXT PAGE` or the like is a total.
- A side is `DR`, `DB`, `D`, `DEBIT`, `CR`, `C`, `CREDIT` or `OD`, and as a word of its own it may
  have a full stop or brackets. It goes with the amount before it, unless a line has one just before
  its first amount and none after its last. A lone minus goes with the next amount, unless there's
  none, or it's one space from the amount before and further from the next. It reverses the sign.
- `OD` equals only `OD`, and a total with both that and another side after it can't be read.
- `DEBIT` or `CREDIT` just before `BALANCE` gives its side to that line's totals that have none. If
  a line has both, each goes with the totals after it, or before it if a total comes first.
- After the label, a word of five or more `*` or `#` is a total that can't be read, unless the line
  starts with that mark too. It may touch the label. The stars in `*****5.00` are only padding.
- An amount has two decimal places or none. `-5.00`, `5.00-` and `(5.00)` are equal, and `5.00 CR`
  only equals `5.00 CR`. A total that can't be read, or that's on only one of the two pages, makes
  the report incomplete.
- The first page may bring an opening balance forward. The last may carry a closing one only if it's
  marked as the last, by `PAGE 3 OF 3`, `END OF REPORT` or `END OF LISTING`. Those two mark nothing
  if a word of letters follows after one space, as in `END OF REPORT PERIOD`.
- A page promises another if its last line of words is `CONTINUED`, `TO BE CONTINUED`, `CONT`,
  `CONTD`, `CONT'D` or `CONT/D`, alone or followed by `ON PAGE n`, `ON NEXT PAGE`,
  `ON THE NEXT PAGE` or `OVERLEAF`, in any case and with any punctuation. A date, a time or the
  page's own number may be beside it, and lines with only those don't count. If no page follows, the
  report is incomplete and its top names that page, unless the page is marked as the last.
- A footer that repeats the page's number doesn't hide a promise just above it, whatever its words.
- "(continued)" above a page's entries promises nothing. On paper without form feeds, one that
  could end a page or start the next is taken to end the first.
- A report needs no mark on its last page to be complete, so long as that page promises no more, by
  "page 2 of 3", a carried total, "continued" or entries that await their total.
- A report is filed when the form feed after its marked last page arrives, when a page of the next
  one has ended, or when the session ends. A pause of `--wait` files it too, if it promises no more
  and its last page has a form feed, an end mark or a closing `TOTAL`. That pause is 30 seconds by
  default, and pages that come after it are filed as another report.
- Only time with the printer off and the screen not stalled counts toward that pause, and it adds up
  from the last byte printed. The screen is stalled while it hasn't taken the ledger's output, and
  from Ctrl-S to Ctrl-Q if the ledger's terminal stops for those.
- If the session ends with the printer on, by a signal or with an exit code other than 0, the report
  that's open is incomplete, unless it has an end mark, or a form feed after `PAGE 3 OF 3`. So is
  one recovered after a crash.
- A crash or a disk failure while a burst's reports are filed may file them a second time. If a
  report is shown because it can't be saved, the next session still files any part that reached the
  spool. Recovery uses the recovering session's `--heading-line` and layouts. A spool that can't be
  recovered is named and left, and the ledger still starts.
- Once the ledger has ended, a process that it left behind is heard for only half a second.
- Different characters that are struck in one column are all kept, on extra lines. Font commands are
  dropped, and bytes that aren't UTF-8 are read as Latin-1. printed.prn has them all as they came.
- Moves along the line are as in README.md. In ANSI's, 0 or no number counts as 1. `ESC \` has two
  settings, unless the second would be printable ASCII, which no move is long enough for.
- The setting of a command that's dropped, such as the 12 in `ESC A 12`, never ends a line or a
  page. If a command ends in 13 and 10, those are one setting, since that's how a terminal sends 10.
- While the printer is on and the terminal echoes, typed keys wait, unless they include Ctrl-C or
  Ctrl-\ or the ledger has been silent for 10 seconds. A key that's typed in the instant before the
  printer goes on can still be echoed into the report, as on a real terminal.
- SIGTERM, SIGINT, SIGQUIT or a closed window hangs up on the ledger, which gets about 4 seconds to
  end. When standard input ends, the ledger gets Ctrl-D twice.

### Layouts
- The file is UTF-8, its keywords are in lower case, and its lines may be indented. A column's name
  may have several words. The first line at fault is named, which for an overlap or a repeat is the
  later one, and nothing is created in the reports folder.
- A layout's heading is read as a page's is, without dates, page numbers or "continued". One with no
  words left is malformed. It's only looked for in a page's first three lines of words, even if
  `--heading-line` points further down.
- A later page with a layout's heading doesn't join another report just because that one's first
  page has the same words somewhere. The line that `--heading-line` gives has to be there too.
- `total` and `skip` match a line's words as printed, or as stars, bars, leader dots and a colon
  part them. So `total Total` matches `** TOTAL:`, but not a line that starts with a date.

### Adding up
- Any line with a brought or carried label is one, wherever it is on the page and whatever `total`
  and `skip` say. Of several brought lines in a row, the sums start from the last.
- A figure with cents that's even partly in a `sum` column makes its line count, whatever touches it
  or is struck under it. A date or a code such as `06.01.27`, a time such as `2.35PM`, a percentage,
  and the number after a full stop that ends two or more letters, as in `NO.10`, aren't figures.
- In a heading, a figure with a letter in its word is a reference. For this, the heading reaches
  down to the layout's, or to a page number that's on or above the page's first line of words, or is
  within five lines of the top with amounts under it and none above.
- A figure that a `sum` column's edge cuts is at fault, unless the digits outside could be the next
  column's, as they could after another number or two letters.
- A `sum` cell has one amount, with or without cents, and nothing else but signs, `$`, `£`, `€` or
  `¥`, one side and padding. `C` and `CREDIT` reverse it as `CR` does. Bars and leader dots are
  blank, but stars alone can't be read, and nor can a cell in which different characters were
  struck.
- A column with a cell that can't be read isn't compared until it starts again.
- A minus, a bracket, `CR` or `OD` within two spaces of an amount is part of it, unless it's inside
  a column of its own.
- Columns are compared between the same carried and brought lines as amounts are, if those are
  equal. A zero may move from one `sum` column to another.
- Entries that await their total don't hold back a report that has an end mark, or a form feed after
  `PAGE 3 OF 3`. It's filed as incomplete.
- The spreadsheet's rows end in a line feed, and it has no byte-order mark. A column's name gets an
  apostrophe as a cell does.

### Alerts
- Each report that's filed as incomplete while the ledger runs gets one, in the order of filing.
  It's sent at once, even while the printer is on or after Ctrl-S.
- By rule 1, an alert never lands inside one of the ledger's escape sequences or UTF-8 characters.
  It waits until a piece of output ends outside them, or the ledger ends. If the last character
  outside ASCII wasn't UTF-8, the next isn't waited for, since it may be whole in Latin-1.
- `ESC [ 22 ; 2 t` saves the window's title just before the first alert, and `ESC [ 23 ; 2 t` puts
  it back when the session ends. A session with no alerts sends neither.
- An alert that the screen hasn't taken doesn't hold up printing, or stop a pause from counting.
  Once the ledger's output is over, the screen gets 3 seconds to take what's left.
- If an alert can't be written, no more are sent. That alone doesn't end the session or change its
  exit code.
