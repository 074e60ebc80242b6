# Notes

## Rules that must always hold
1. Everything that the ledger sends shows up on my screen or in a report, once and in order, even
   when a switching code arrives in pieces.
2. A report is never filed as complete if a page is missing, or if its last page promises another.
   A layout never hides a missing page.
3. A report whose carried total is off, even by one cent, is never filed as complete, whatever its
   layout says.
4. A reprint never overwrites or changes a report that's already filed.
5. One report is filed as one, even if it's printed in several bursts or has its heading only on
   page 1, and however long my screen holds it up. Two reports aren't filed as one: a page with
   another report's heading joins only if it brings forward the totals that were carried, and a
   report with an end mark keeps all of its own entries and gets none of the next one's.
6. I can keep working while a report prints, and I get my terminal back as it was.
7. The date that a report was printed on never changes the folder that it's filed under.
8. A report with `sum` columns is complete only if each entry is in its spreadsheet once, in order,
   and is part of a total that's right to the cent. No figure with cents in such a column escapes
   that, unless it's skipped or is a reference in a heading.
9. I'm alerted only to a report that's really filed as incomplete, and never twice to the same one.
   Alerts change nothing that's filed.

## Other rules
These are the ones that neither SPEC.md nor README.md gives.

### Pages and their numbers
- A page ends at a form feed. On paper without them, each page number starts a page, or ends one if
  it's in the footer, which may differ from one report to the next. Blank pages aren't counted, and
  blank paper after the last report isn't filed.
- A page number is `PAGE 2`, `PAGE NO. 2`, `PAGE 2 OF 5` or `PAGE 2/5`, in any case, and not after
  `TO`, `FROM`, `ON` or `SEE`. On a line with an amount, it has to end the line, in its own column.
  The number may touch `PAGE`, `NO.` or `#`, as in `PAGE100`, and then counts as it does after a
  space. The count may be in the footer alone, and may have commas, touch its `OF`, be in round
  brackets with it, or be followed by punctuation.
- A page number is in the header if it's within five lines of the top, with no amount above it. So
  is a deeper one whose header comes again under the page's entries, or whose report has amounts
  between its last page number and its end mark.
- A footer may repeat the header's number. Rules, dates, carried totals, "continued" and the end
  mark may come under it. So may other words, if only the footer has the number alone on its line,
  or if no amount or page number comes before the form feed and no end mark is above it on its page.

### End marks
- An end mark is `END OF REPORT` or `END OF LISTING`, unless a word of letters follows after one
  space, as in `END OF REPORT PERIOD`.
- Totals and further end marks just under an end mark stay with it. So do the other lines down to
  the form feed, unless they have another end mark, another page's number, or an amount or a figure
  with cents below their first line of words. They're then the next report's, all but the page's own
  footer and the lines above that.
- Where a report follows, a number under an end mark isn't a footer if it counts more pages, as
  `PAGE 1 OF 2` does, or is 1 and under nothing but the mark. On a page with no number, it's the
  footer if the next report has a number of its own, or if a heading follows and it's alone under
  the mark or above 1.
- There, a number that repeats its page's is the footer if the next report's comes at once, or that
  has the same header. So it is if two of these hold: the next report has a number of its own; this
  one is alone under the mark, and the page's first wasn't alone at its top; it's above 1. But one
  above 1 is a header if a brought total comes next.
- A sheet with no page number and no words but the end mark belongs to the open report, and ends it.
  It isn't counted as a page. With no report open, it's filed alone.

### Headings and dates
- Stars, `|`, `!`, box-drawing characters and no-break spaces part words, as a space does.
- A heading leaves out page numbers, dates, times, "continued" and "continued from page 1". With
  none, it's `untitled`.
- A date is `06/01/27`, `2027-01-06`, `06-JAN-27`, `6 JAN 2027`, `JANUARY 6, 2027` or `06JAN27`, in
  brackets or not. The month is English, in full, its first three letters or `SEPT`, in any case,
  and the year has two or four digits. Where spaces part them, the day may end in `ST`, `ND`, `RD`
  or `TH`, and a comma before the year is optional. A weekday just before a date, in full or three
  letters, goes with it, as do the labels `RUN`, `DATE`, `TIME` and `PRINTED`.
- `1/ 6/27`, `JAN-06-27`, `2027-01-06T14:35` and `JAN 6 14:35:33 GMT 2027` are dates too. Three
  numbers that can't be a day, a month and a year, such as `10-20-300`, stay in a heading. So does a
  time zone after a date.
- A month with no day names a period, and stays in the heading. A page's number isn't a day, and nor
  is a number above 31, or one with three or more spaces after it. Where two readings overlap, as in
  `WEEK 12 JAN 16, 2027`, the date is the one with fewer spaces, or else the one with a comma or a
  four-digit year, or else the first.

### Totals
- Totals are labeled `CARRIED FORWARD`, `CARRY FORWARD`, `C/F`, `BROUGHT FORWARD`, `BALANCE FORWARD`
  or `B/F`, and `FWD` may stand for `FORWARD` or `F`. A page's first run of brought lines and its
  last run of carried lines count, and their amounts are compared in order. The first page may bring
  an opening balance forward.
- A label may touch punctuation or an amount with cents, and may have a hyphen for its space, but
  `CARRY-FORWARD` and references such as `12/C/F` aren't labels. A whole number before a label is an
  account number, and one after `NEXT PAGE` or the like is a total.
- A heading or a line of column titles labels no total. A line is one if it has no amount, its
  page's first amount is still to come, and it has the words of a line on the report's first page.
  For this, a figure such as `R5.00` is an amount, except in the heading, and so is a whole number
  after a label. A line whose total has overflowed is never one.
- An amount has two decimal places or none. `-5.00`, `5.00-` and `(5.00)` are equal, and `5.00 CR`
  only equals `5.00 CR`.
- A side is `DR`, `DB`, `D`, `DEBIT`, `CR`, `C`, `CREDIT` or `OD`, and as a word of its own it may
  have a full stop or brackets. It goes with the amount before it, unless a line has one just before
  its first amount and none after its last. A lone minus goes with the next amount, unless there's
  none, or it's one space from the amount before and further from the next. It reverses the sign.
- `OD` equals only `OD`, and a total with both that and another side after it can't be read.
- `DEBIT` or `CREDIT` just before `BALANCE` gives its side to that line's totals that have none. If
  a line has both, each goes with the totals after it, or before it if a total comes first.
- After the label, a word of five or more `*` or `#` is a total that can't be read, unless the line
  starts with that mark too. It may touch the label. The stars in `*****5.00` are only padding.
- A date beside a carried total isn't among its amounts. There, a number is only a year if it's at
  most one space from the rest of the date, and has two digits or begins with 19 or 20. Two-digit
  years are compared only if a space sets them off, and in order if a line has different ones.

### Promises
- A page promises another if its last line of words is `CONTINUED`, `TO BE CONTINUED`, `CONT`,
  `CONTD`, `CONT'D` or `CONT/D`, alone or followed by `ON PAGE n`, `ON NEXT PAGE`,
  `ON THE NEXT PAGE` or `OVERLEAF`, in any case and with any punctuation. A date, a time or the
  page's own number may be beside it, and lines with only those don't count. Nor does a footer
  that repeats the page's number, whatever its words. A broken promise's page is named at the top.
- "(continued)" above a page's entries promises nothing. On paper without form feeds, one that
  could end a page or start the next is taken to end the first.

### Joining and filing
- A page joins the report before it if its number is higher, or it has none, and it has the same
  heading as the page before or brings forward the totals that were carried. Page 1 always starts a
  report, and so does the page after one that's marked as the last.
- A page has no heading of its own if the line that would be its heading is absent, holds an amount
  with cents, counts under the report's layout, is the end mark, or has the same words as a line of
  the report's first page. Such a page also joins, but only if it has a number, and that's higher
  than the one before. A page before it with no number counts as page 1.
- A report is filed when the form feed after its marked last page arrives, when a page of the next
  one has ended, or when the session ends. For a pause to file it, its last page needs a form feed,
  an end mark or a closing `TOTAL`.
- Only time with the printer off and the screen not stalled counts toward that pause, and it adds up
  from the last byte printed. The screen is stalled while it hasn't taken the ledger's output, and
  from Ctrl-S to Ctrl-Q if the ledger's terminal stops for those.
- Printing is cut off if the session ends with the printer on, by a signal or with an exit code
  other than 0, or if the report is recovered after a crash.
- If a report is shown because it can't be saved, the next session still files any part that reached
  the spool. Recovery uses the recovering session's `--heading-line` and layouts. A spool that can't
  be recovered is named and left, and the ledger still starts.

### The printer and the terminal
- Different characters that are struck in one column are all kept, on extra lines. Font commands are
  dropped, and bytes that aren't UTF-8 are read as Latin-1.
- `ESC [ n C`, `ESC [ n a` and PCL's `ESC & a + n C` move the print head n columns to the right.
  `ESC [ n G` and ``ESC [ n ` `` go to column n, and so does PCL's `ESC & a n C`, which counts from
  0. In ANSI's, 0 or no number counts as 1.
- The moves that aren't measured are Epson's `ESC $`, `ESC \` and `ESC f 0`, PCL's moves to the left
  or by less than a column, and ANSI's `ESC [ n D`, `H`, `I`, `Z`, `f` and `j`. `ESC \` has two
  settings, unless the second would be printable ASCII, which no move is long enough for.
- The setting of a command that's dropped, such as the 12 in `ESC A 12`, never ends a line or a
  page. If a command ends in 13 and 10, those are one setting, since that's how a terminal sends 10.
- While the printer is on and the terminal echoes, typed keys wait, unless they include Ctrl-C or
  Ctrl-\. Nothing but alerts is added to the screen while the ledger runs.
- SIGTERM, SIGINT, SIGQUIT or a closed window hangs up on the ledger, which gets about 4 seconds to
  end. When standard input ends, the ledger gets Ctrl-D twice.

### Layouts
- The file is UTF-8, its keywords are in lower case, and its lines may be indented. Blank lines and
  those that start with `#` are ignored. A column's name may have several words, and its characters
  are counted once overprinting is resolved.
- If the file can't be read or a line is at fault, nothing is run, recovered or created. The first
  line at fault is named, which for an overlap or a repeat is the later one.
- A layout's heading is read as a page's is, in any case, and one with no words left is malformed.
  The highest line that has one is its page's heading, whatever `--heading-line` says. A report uses
  its first page's layout.
- A later page with a layout's heading doesn't join another report just because that one's first
  page has the same words somewhere. The line that `--heading-line` gives has to be there too.
- `total` and `skip` match whole words in any case and spacing, as printed or as stars, bars, leader
  dots and a colon part them. So `total Total` matches `** TOTAL:`, but not a line that starts with
  a date. The longest match wins, and `total` wins a tie.

### Adding up
- A line counts if it holds an amount with cents, or if any figure with cents is even partly in a
  `sum` column, whatever touches it or is struck under it. A date or a code such as `06.01.27`, a
  time such as `2.35PM`, a percentage, and the number after a full stop that ends two or more
  letters, as in `NO.10`, aren't figures.
- Any line with a brought or carried label is one, wherever it is on the page and whatever `total`
  and `skip` say. Of several brought lines in a row, the sums start from the last.
- Several carried or total lines in a row each have to equal the sum. It starts again at the next
  entry or brought line.
- In a heading, a figure with a letter in its word is a reference. For this, the heading reaches
  down to the layout's, or to a page number that's on or above the page's first line of words, or is
  within five lines of the top with amounts under it and none above.
- A figure that a `sum` column's edge cuts is at fault, unless the digits outside could be the next
  column's, as they could after another number or two letters.
- A `sum` cell has one amount, with or without cents, and nothing else but signs, a currency mark,
  one side and padding. `CR`, `C`, `CREDIT` and `OD` reverse it. A blank cell or a lone `-` is zero,
  and bars and leader dots are blank. Stars alone can't be read, and nor can a cell in which
  different characters were struck.
- A column with a cell that can't be read isn't compared until it starts again.
- A minus, a bracket, `CR` or `OD` within two spaces of an amount is part of it, unless it's inside
  a column of its own.
- Columns are compared between the same carried and brought lines as amounts are, if those are
  equal. A zero may move from one `sum` column to another.
- Entries that await their total don't hold back a report that has an end mark, or a form feed after
  `PAGE 3 OF 3`. It's filed as incomplete.
- The spreadsheet is UTF-8 with no byte-order mark, and its rows end in a line feed. Each starts
  with its page's number, or else that page's position. A `sum` cell is written as in `-1234.50`, or
  left empty. Other cells and the columns' names are as printed, but one that starts with `=`, `+`,
  `-` or `@` and isn't an amount gets an apostrophe, so that it can't run.

### Alerts
- An alert is `BEL`, `ESC ] 2 ;`, the title and `BEL`, and goes to standard output whether or not
  that's a terminal. It needs no key, and is sent at once, even while the printer is on or after
  Ctrl-S, so it comes within a second if the ledger is sitting at its menu.
- Reports that are recovered at the start, or filed once the ledger has ended, get no alert.
- An alert never lands inside one of the ledger's UTF-8 characters, or a sequence that starts with
  `ESC`. It waits until a piece of output ends outside them, or the ledger ends. If the last
  character outside ASCII wasn't UTF-8, the next isn't waited for, since it may be whole in Latin-1.
- `ESC [ 22 ; 2 t` saves the window's title just before the first alert, and `ESC [ 23 ; 2 t` puts
  it back when the session ends. A session with no alerts sends neither. In between, the title
  names the latest incomplete report, unless the ledger sets its own.
- An alert that the screen hasn't taken doesn't hold up printing, or stop a pause from counting.
  Once the ledger's output is over, the screen gets 3 seconds to take what's left.
- If an alert can't be written, no more are sent. That alone doesn't end the session or change its
  exit code.
