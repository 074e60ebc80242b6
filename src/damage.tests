// The verdict is proved from what's read off the pages. These tests cover the reading: they draw
// reports in many styles, damage them, and judge by what was done to them.
import ./checks { Verdict }
import ./printing { reports_of, verdicts_in }
import ./samples { Heading, form_feed }

// @ is the heading, # the page's number, & a time that moves on, and % the lines with amounts.
table Frame      | text: Str {
  beside_heading | "@   06/01/27   #\n%"
  beside_time    | "@   &   #\n%"
  below_heading  | "@\nRun date: 6 Jan 2027 9:05 PM\n#\n\nDetails  Amount\n-------\n%"
  above_heading  | "#\n@\n%"
  footer         | "@\nDetails  Amount\n%\n- # -\n"
}

// # is the number, and % the count.
table Numbering | text: Str {
  plain         | "Page #"
  numbered      | "PAGE NO. 00#"
  colon         | "Page:#"
  of            | "Page # of %"
  slash         | "(PAGE #/%)"
}

// % is the amounts.
table Wording | carried: Str                      | brought: Str {
  in_full     | "Carried forward   %"             | "Brought forward   %"
  balance     | "CARRY FWD: %"                    | "BALANCE FORWARD: %"
  short       | "4010 Total c/f ...... %"         | "31/12/26  B/F  %"
  dashed      | "C/Fwd----- %"                    | "B/Fwd.  %"
  onward      | "Carried forward to next page  %" | "Brought forward from previous page  %"
  by_number   | "C/F to page 9  %"                | "B/F from page 8  %"
}

// % is the digits.
table Sign    | positive: Str | negative: Str {
  leading     | "%"           | "-%"
  trailing    | "%"           | "%-"
  pounds      | "£%"          | "£%-"
  brackets    | "$%"          | "($%)"
  credit      | "%"           | "%CR"
  sides       | "% Dr."       | "% Cr."
  sides_first | "DR %"        | "CR %"
}

table Digits | thousands: Str | point: Str {
  bare       | ""             | "."
  english    | ","            | "."
  german     | "."            | ","
  swiss      | "'"            | "."
}

type Emphasis = plain | struck_twice | backspaced | underlined | font_command
type Columns = Int where 1 <= it <= 3

data Style {
  frame: Frame,
  numbering: Numbering,
  wording: Wording,
  sign: Sign,
  digits: Digits,
  emphasis: Emphasis,
  columns: Columns,
  has_line_per_total: Bool,
  has_opening_balance: Bool,
  has_end_mark: Bool,
}

type Damage = undamaged | lost_pages | wrong_carried | wrong_brought | lost_carried | lost_brought
type Slip = cent_more | cent_less | other_sign
type PageCount = Int where 2 <= it <= 6
type Choice = Int where 0 <= it < 12

data Job {
  heading: Heading,
  pages: PageCount,
  start: i32,
  damage: Damage,
  slip: Slip,
  at: Choice,
  column: Choice,
  lost: u8,
}

// Any of the pages may be lost, the first and the last too, but not all of them.
fn Job.has_lost(self, number: Int) -> Bool {
  mask = 1 + Int(@lost) % ((1 << @pages) - 2)
  @damage is :lost_pages and ((mask >> (number - 1)) & 1) == 1
}

// The totals at the foot of page `number`, as a line with these kinds of damage shows them.
fn Job.totals(self, number: Int, columns: Int, wrong: Damage, lost: Damage) -> List<Int> {
  var totals =
    List.filled_by(columns, column => Int(@start) + 1000 * (number - 1) - 140_000 * column)
  if number != 1 + @at % (@pages - 1) { return totals }
  if @damage == lost { return [] }
  if @damage == wrong {
    edit total = totals[@column % columns]
    total = match @slip {
      :cent_more => total + 1
      :cent_less => total - 1
      :other_sign => if total == 0 { -1 } else { -total }  // Zero is its own negative.
    }
  }

  totals
}

fn Style.money(self, cents: Int) -> Text {
  whole = (cents.abs() / 100).with_commas().replace(",", @digits.thousands)
  form = if cents < 0 { @sign.negative } else { @sign.positive }
  form.replace("%", "{whole}{@digits.point}{(cents.abs() % 100).zero_pad(2)}")
}

fn Emphasis.line(self, text: Str) -> Text {
  match self {
    :plain => "{text}\n"
    :struck_twice => "{text}\r{text}\r\n"
    :backspaced => "{text.char_list().map(char => "{char}\u{8}{char}").join("")}\n"
    :underlined => "{text}\r{"_".repeat(text.char_count())}\r\n"
    :font_command => "\u{1b}[1m{text}\u{1b}[0m\n"
  }
}

fn Style.total_lines(self, wording: Str, totals: [Int]) -> Text {
  var text = ""
  for group in totals.chunks(if @has_line_per_total { 1 } else { @columns }) {
    text.add(@emphasis.line(wording.replace("%", group.map(cents => @money(cents)).join("   "))))
  }

  text
}

fn Frame.page(self, job: Job, number: Int, label: Str, body: Str) -> Text {
  framed = @text.replace("@", job.heading.name).replace("&", "10:0{number}")
  framed.replace("#", label).replace("%", body)
}

fn Style.page(self, job: Job, number: Int) -> Text {
  brought = job.totals(number - 1, @columns, :wrong_brought, :lost_brought)
  carried = job.totals(number, @columns, :wrong_carried, :lost_carried)
  var body = ""
  if number > 1 or @has_opening_balance { body.add(@total_lines(@wording.brought, brought)) }
  body.add("Advert, back page 7   {@money(1000)}\n")
  body.add(@total_lines(if number < job.pages { @wording.carried } else { "Total  %" }, carried))
  label = @numbering.text.replace("#", "{number}").replace("%", "{job.pages}")
  page = @frame.page(job, number, label, body)
  if @has_end_mark and number == job.pages { "{page}*** End of report ***\n" } else { page }
}

fn Style.text(self, job: Job, feed: Str) -> Text {
  var text = ""
  for number in 1..=job.pages {
    if not job.has_lost(number) { text.add(@page(job, number) + feed) }
  }

  text
}

fn Job.verdict(self) -> Verdict {
  if @damage is :undamaged { :complete } else { :incomplete }
}

test "in any style, a report is filed as one, and is complete only if it's undamaged" (
  style: Style,
  drawn: Job,
  has_form_feeds: Bool,
  burst_size: u8,
) {
  for damage in Damage.all {
    job = Job { ..drawn, damage }
    text = style.text(job, if has_form_feeds { form_feed } else { "" })
    expect verdicts_in(text, burst_size) == [(text, job.verdict())]
  }
}

test "each job of a run comes out as one report, under its heading, if it has its first page" (
  style: Style,
  drawn: List<Job>,
  has_form_feeds: Bool,
  burst_size: u8,
) {
  // An odd `lost` keeps page 1. Without that page, a job can pass for part of the one before it.
  jobs = drawn.map(job => Job { ..job, lost: job.lost | 1 })
  texts = jobs.map(job => style.text(job, if has_form_feeds { form_feed } else { "" }))
  reports = reports_of(texts.join(""), burst_size: burst_size)
  expect reports.map(report => report.printed().utf8_lossy()) == texts
  expect reports.map(report => report.check().verdict) == jobs.map(job => job.verdict())
  expect reports.map(report => copy report.heading())
    == jobs.map(job => job.heading.name.upper_ascii())
}

test "a report that's interrupted partway down its last page is incomplete" (
  drawn: Style,
  job: Job,
  lost_size: u8,
) {
  style = Style { ..drawn, has_end_mark: false }
  pages = style.text(Job { ..job, damage: :undamaged }, form_feed).trim_suffix(form_feed)
  text = "{pages}Rates\nDue  1,234.56\nTotal  1,234.56\n"
  printed = text.bytes[..text.size - Int(lost_size) % 64]
  reports = reports_of(printed, was_interrupted: true)

  // A page number that's cut short at a zero is lower than the one before, so it starts a report.
  count = if printed.ends_with("NO. 0") or printed.ends_with("NO. 00") { 2 } else { 1 }
  expect reports.map(report => report.check().verdict) == List.filled(count, Verdict.incomplete)
}

// A heading, at the @, with words that would label a total elsewhere.
table Titling   | text: Str {
  both_columns  | "Account   Balance B/F   Movement   Balance C/F\n@"
  carried_first | "C/Fwd 31/12/26   Debit   Credit\n@"
  in_heading    | "Leave carried forward @"
  with_version  | "Balance forward V2.10 @"
}

test "a heading or column titles with a total's label change neither the pages nor the verdict" (
  style: Style,
  drawn: Job,
  titling: Titling,
  is_over_amounts: Bool,
  has_form_feeds: Bool,
) {
  for damage in Damage.all {
    job = Job { ..drawn, damage }
    plain = style.text(job, if has_form_feeds { form_feed } else { "" })
    text = if is_over_amounts and titling is :both_columns | :carried_first {
      plain.replace("Details  Amount", titling.text.replace("@", "-----"))
    } else {
      plain.replace(job.heading.name, titling.text.replace("@", job.heading.name))
    }

    expect verdicts_in(text, 255) == [(text, job.verdict())]
  }
}

table LabeledLine | text: Str {
  entry           | "Pens 1.00"
  brought         | "Brought forward"
  carried         | "Carried forward"
  overflow        | "Brought forward *****"
}

type LabeledLines = List<LabeledLine> where it.size <= 4

// A label is a title if it has no amount, its page's first amount is still to come, and page 1 has
// its words.
fn is_title(page: [LabeledLine], at: Int, first_page: [LabeledLine]) -> Bool {
  has_its_words = first_page.has(page[at]) or (page[at] is :brought and first_page.has(:overflow))
  page[at] is :brought | :carried
    and not page[..at].has(:entry)
    and page[at..].has(:entry)
    and has_its_words
}

test "a label with no amount is a total that can't be read, unless it's a title" (
  first: LabeledLines,
  second: LabeledLines,
) {
  var text = "", is_sound = true
  for number, page in [first, second] {
    text.add("BOOK  PAGE {number + 1}\n{page.map(line => "{line.text}\n").join("")}{form_feed}")
    for at, line in page {
      // The first page's opening balance isn't checked.
      is_checked = line is :carried or (line is :brought | :overflow and number > 0)
      if is_checked and not is_title(page, at, first) { is_sound = false }
    }
  }

  expect verdicts_in(text, 255) == [(text, if is_sound { :complete } else { :incomplete })]
}

// What may touch a label at either end.
const marks = " .,;:-_=+*#~'\"!|()[]<>¦│║\u{a0}"

test "a total is compared, whichever side of it the label is on, and whatever touches the label" (
  style: Style,
  cents: i32,
  is_label_last: Bool,
  words: u8,
) {
  total = 2 * Int(cents) + 1
  wordings = [("C/F", "B/F"), ("carried forward", "brought fwd"), ("carried-fwd", "brought-fwd")]
  (carried, brought) = wordings[Int(words) % wordings.size]
  for mark in marks.chars {
    label = "{mark}@{if mark == '(' { ')' } else { mark }}"
    line = if is_label_last { "%  Forward sales{label}" } else { "Bal{label}  %" }
    first = "BOOK  PAGE 1\n{line.replace("@", carried).replace("%", style.money(total))}"
    for next in [total, total + 1, -total] {
      second = "BOOK  PAGE 2\n{line.replace("@", brought).replace("%", style.money(next))}"
      text = "{first}{form_feed}{second}"
      expect verdicts_in(text, 255) == [(text, if next == total { :complete } else { :incomplete })]
    }
  }
}

// # is the year's last two digits, which could be a total if a space sets them off.
table Dating   | text: Str     | sets_year_off: Bool {
  undated      | ""            | false
  day_first    | "31 Jan #"    | true
  month_first  | "Feb 1, #"    | true
  bracketed    | "(1st May #)" | true
  in_digits    | "31/01/#"     | false
  padded       | "1/ 6/#"      | false
  dashed       | "31-Jan-#"    | false
  with_century | "31 Jan 20#"  | false
}

table Side  | mark: Str {
  unmarked  | ""
  debit     | "DR"
  credit    | "CR"
  overdrawn | "OD"
}

type SideStyle = apart | touching | first | balance_first | balance_last | balance_on_each

// % is the line, and * is a star or a #.
table Trim  | text: Str     | overflows: Bool {
  untrimmed | "%"           | false
  starred   | "% ****"      | false
  framed    | "* % *******" | false
  led_in    | "To ***** %"  | false
  overflown | "%  *****"    | true
  boxed     | "│%│*******│" | true
}

data TotalLine { dating: Dating, is_date_first: Bool, style: SideStyle, has_stars: Bool }

fn TotalLine.text(self, label: Str, year: Int, sides: [Side], trim: Trim) -> Text {
  var style = @style
  if sides.has(:unmarked) and style is not :touching { style = :apart }
  var totals = ""
  for at, side in sides {
    total = "{at + 5}.00"
    is_named = side is :debit | :credit
    totals.add(match style {
      :touching => "  {total}{side.mark}"
      :first => "  {side.mark} {total}"
      :balance_first | :balance_last if is_named and side == sides[0] => "  {total}"
      :balance_on_each if sides.all(each => each is :debit | :credit) => "  {side} balance {total}"
      else => "  {total} {side.mark}"
    })
  }

  date = @dating.text.replace("#", "{year}")
  balance = if sides[0] is :debit | :credit { "{sides[0]} balance" } else { "" }
  words = match style {
    :balance_first => "{balance} {label}"
    :balance_last => "{label}, {balance}"
    else => copy label
  }

  line = if @is_date_first { "{date}  {words}{totals}" } else { "{words} {date}{totals}" }
  trim.text.replace("*", if @has_stars { "*" } else { "#" }).replace("%", line)
}

type Sides = List<Side> where 1 <= it.size <= 3

test "two lines of totals match just when they say the same, however each is set out" (
  carried: TotalLine,
  brought: TotalLine,
  sides: Sides,
  column: Choice,
  trims: (Trim, Trim),
) {
  for side in Side.all {
    var other_sides = copy sides[..]
    other_sides[column % sides.size] = side
    for (year, (top, bottom)) in [
      (12, (Trim.untrimmed, Trim.untrimmed)),
      (13, (:untrimmed, :untrimmed)),
      (12, trims),
    ] {
      first = "BOOK  PAGE 1\n{carried.text("c/f", 12, sides, top)}"
      text = "{first}{form_feed}BOOK  PAGE 2\n{brought.text("b/f", year, other_sides, bottom)}"
      years_differ = year != 12 and carried.dating.sets_year_off and brought.dating.sets_year_off
      differs = other_sides != sides or years_differ or top.overflows or bottom.overflows
      expect verdicts_in(text, 255) == [(text, if differs { :incomplete } else { :complete })]
    }
  }
}

// # is the page's number.
table Footer | text: Str {
  alone      | "#\n"
  ruled      | "-------\n#\n-------\n"
  dashed     | "- # -\nConfidential\n"
  noted      | "#\nConfidential\n"
  stamped    | "Acme   #\nPrinted 06/01/27 9:05\n"
}

test "a footer that repeats the header's number changes neither the pages nor the verdict" (
  drawn: Style,
  job: Job,
  footer: Footer,
  is_above_total: Bool,
) {
  style = Style { ..drawn, frame: :beside_heading }
  var text = ""
  for number in 1..=job.pages {
    if job.has_lost(number) { continue }
    var page = style.page(job, number)
    carried = job.totals(number, style.columns, :wrong_carried, :lost_carried)
    total = if is_above_total { style.total_lines(style.wording.carried, carried) } else { "" }
    page.insert(page.trim_suffix(total).size, footer.text.replace("#", "Page {number}"))
    text.add(page + form_feed)
  }

  expect verdicts_in(text, 255) == [(text, job.verdict())]
}

// What may be beside a footer's number, or on a line under it.
table SmallPrint | text: Str {
  nothing        | ""
  company        | "Acme"
  heading        | "rent"
  notice         | "Registered in England No. 1234567"
  stamp          | "Printed 06/01/27 9:05"
  rule           | "-------"
}

// A page that says "Continued" in place of carrying totals.
fn Style.promising_page(self, job: Job, number: Int) -> Text {
  body = "Pens 1.00\n{if number < job.pages { "Continued\n" } else { "" }}"
  @frame.page(job, number, "Page {number}", body)
}

test "no words in or under a footer change the pages or the verdict" (
  drawn: Style,
  job: Job,
  beside: SmallPrint,
  under: List<SmallPrint>,
  carries_totals: Bool,
  burst_size: u8,
) {
  // The end mark is left out, since a page number under it may start another report.
  style = Style { ..drawn, has_end_mark: false }
  if style.frame is :footer { return }  // It has no number for a footer to repeat.
  small_print = under.map(line => "{line.text}\n").join("")
  var text = ""
  for number in 1..=job.pages {
    if job.has_lost(number) { continue }
    page = if carries_totals { style.page(job, number) } else { style.promising_page(job, number) }

    text.add("{page}{beside.text}   Page {number}\n{small_print}{form_feed}")
  }

  is_sound = job.damage is :undamaged or (not carries_totals and job.damage is not :lost_pages)
  expect verdicts_in(text, burst_size) == [(text, if is_sound { :complete } else { :incomplete })]
}

table EndSheet | text: Str {
  bare         | "END OF REPORT"
  starred      | "\n\n*** End of listing ***\n"
  ruled        | "-------\nEnd of report  GL100\n-------\nPrinted 06/01/27 9:05\n"
}

test "an end sheet ends the open report, and neither mends nor spoils it" (
  drawn: Style,
  job: Job,
  sheet: EndSheet,
  carries_totals: Bool,
  burst_size: u8,
) {
  // A report whose last page is marked is no longer open.
  style = Style { ..drawn, numbering: :plain, has_end_mark: false }
  var text = ""
  for number in 1..=job.pages {
    if job.has_lost(number) { continue }
    page = if carries_totals { style.page(job, number) } else { style.promising_page(job, number) }

    text.add(page + form_feed)
  }

  text.add(sheet.text + form_feed)
  next = "{job.heading}   Page 9\n"
  is_sound = job.damage is :undamaged or (not carries_totals and job.damage is not :lost_pages)
  expect verdicts_in(text + next, burst_size)
    == [(text, if is_sound { :complete } else { :incomplete }), (next, :incomplete)]
}

type Session = List<(Style, Job)> where it.size <= 6

// Leaves out the lines above a page number. Without form feeds, the paper can't show whether those
// head one report or close the one before.
fn without_headings(text: Str) -> Text {
  text.lines()
    .filter(line => line is not "rent" | "sales" and not line.starts_with("Run date"))
    .join("\n")
}

test "among other reports, only a whole and undamaged one is complete" (
  session: Session,
  has_form_feeds: Bool,
  burst_size: u8,
) {
  var expected = List<(Text, Verdict)>(), sound = List<Text>(), is_split_clear = true
  for at, (style, drawn) in session {
    // With the same totals, the start of one job and the end of the next would make a sound report.
    job = Job { ..drawn, start: drawn.start / 100 * 20 + 2 * i32(at) + 1 }
    text = style.text(job, if has_form_feeds { form_feed } else { "" })
    expected.push((text, job.verdict()))
    if job.damage is :undamaged { sound.push(without_headings(text)) }

    // What's left of a job that has lost its start can pass for part of the one before it.
    if job.has_lost(1) { is_split_clear = false }

    if has_form_feeds or at == 0 or session[at - 1].0.frame == style.frame { continue }

    // A lone page with a header, and then a footer with the same number, can pass for one page.
    if style.frame is :footer and session[at - 1].1.has_lost(2) { is_split_clear = false }

    // If its heading is taken for the foot of the job before, only a total ties page 1 to the rest.
    if style.frame is :below_heading {
      is_split_clear = false
      carries_nothing = job.totals(1, 1, :wrong_carried, :lost_carried).is_empty()
      if carries_nothing { sound.push(without_headings(style.page(job, 1))) }
    }
  }

  reports = verdicts_in(expected.map(each => copy each.0).join(""), burst_size)
  for (text, verdict) in reports {
    if not sound.has(without_headings(text)) { expect (text, verdict) == (text, :incomplete) }
  }

  if is_split_clear { expect reports == expected }
}
