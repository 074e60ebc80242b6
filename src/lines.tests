fn page_of(text: Str) -> (Size, Size?)? {
  label = try read(text).label
  (label.number, label.of)
}

fn role_text(text: Str) -> Text {
  match read(text).role {
    :brought(totals) => "brought {totals_text(totals)}"
    :carried(totals) => "carried {totals_text(totals)}"
    :total => "total"
    :end_mark => "end mark"
    :other => "other"
  }
}

fn totals_text(totals: List<Amount>?) -> Text {
  (totals else return "unreadable").map(amount => amount.text()).join(" ")
}

test "a line's wording leaves out what varies from page to page" {
  text = each(
    "Profit & Loss",
    "*** PROFIT & LOSS ***   PAGE   12",
    "RUN DATE: 06/01/27  PROFIT & LOSS (continued)  TIME: 9:05 PM  Page 2 of 3",
    "06-Jan-27 14:30:59  --- PROFIT & LOSS ---\r\n",
    "P\u{8}PROFIT & LOSS\r_____________",
  )
  expect read(text).wording == "PROFIT & LOSS"
}

test "page numbers" {
  expect page_of(each("PAGE 2", "Ledger Page:0002", "PAGE NO. 2  LEDGER", "- page 2 -"))
    == (2, none)
  expect page_of(each("Page 2 of 5", "(PAGE 2/5)", "V 1.02  PAGE 2 / 5  06/01/27")) == (2, 5)
  expect page_of("Page 1,000 of 1,200") == (1000, 1200)
  expect page_of(each("Notes, page 2, apply", "Page 2,3")) is none
}

test "a page's number and count are read, however they're spaced and closed" (
  number: u16,
  of: u16,
) {
  for middle in [" of ", " of", " (of ", "/", " /", "/  ", " / "] {
    for mark in " .,;:-_=+*#~'\"!|()[]<>│".chars {
      line = read("Book  Page {number}{middle}{of}{mark}")
      expect (line.wording, line.label?.number, line.label?.of) == ("BOOK", Size(number), Size(of))
    }
  }
}

// @ is a page's label and number.
table Mention | text: Str {
  alone       | "@"
  header      | "Day book   06/01/27   @"
  counted     | "Day book   @ of 70,000"
  slashed     | "(@/70000)  Day book"
  framed      | "*@*....Day book"
  period      | "Budget  @ May 2027"
  promise     | "--Continued on @--"
  beside      | "Continued   @"
  resumed     | "Day book (continued from @)"
  carried     | "Carried forward to @   5.00"
  onward      | "C/F to next @"
  entry       | "Advert, back @   150.00"
  last_column | "Advert   150.00   @"
  end_mark    | "End of report @"
}

test "a number that touches its label reads just as it does after a space" (number: u16) {
  for label in ["Page", "PAGE NO.", "Page  no", "Page: No.", "page #"] {
    for digits in ["{number}", Int(number).with_commas()] {
      for mention in Mention.all {
        touching = mention.text.replace("@", "{label}{digits}")
        expect (touching, read(touching))
          == (touching, read(mention.text.replace("@", "{label} {digits}")))
      }
    }
  }
}

test "a word that only looks like a page's label and number stays as it is" {
  text = each("HOMEPAGE2", "PAGE2A", "PAGE5.00", "INVOICE NO.10")
  expect read(text).wording == text and page_of(text) is none
}

test "a mention of a page doesn't number this one" {
  text = each("Continued on page 3", "Back page 2  150.00", "PAGE TOTAL 5", "Homepage 2", "PAGE")
  expect page_of(text) is none
  expect page_of("PAGE 99999999999999999999") is none
}

test "carried totals" {
  expect role_text("Carried forward   1,200.00   35.10 CR") == "carried 1,200.00 35.10 CR"
  expect role_text("4010 Total c/f to page 3 ......$**12.00") == "carried 12.00"
  expect role_text("31/12/26  Balance brought forward:7.00") == "brought 7.00"
  expect role_text("7.00 CR  (B/F from page 1)") == "brought 7.00 CR"
  expect role_text("B/F  {each("00/00/00", "10-20-300")}  7.00") == "brought 7.00"
  expect role_text("B/FWD 1 234.56") == "brought 1.00 234.56"
  expect role_text("Carried forward-----5.00 -   6.00") == "carried -5.00 6.00"
  expect role_text(each("Invoice C/F123  5.00", "Balance forwarded  5.00")) == "other"
  expect role_text(each("Ref AC/F  5.00", "Ref 12/C/F  5.00", "Loss carry-forward")) == "other"
}

test "a total that can't be read isn't guessed at" {
  text = each("C/F", "C/F ********", "C/F 5.00 1O.00", "C/F 100.00\rC/F 100.01")
  expect role_text(text) == "carried unreadable"
}

test "a balance's side goes only to the totals that have none" {
  expect role_text("5.00  6.00 DR  Credit balance c/f") == "carried 5.00 CR 6.00 DR"
  expect role_text("(Debit balance forward)  5.00  6.00 OD") == "brought 5.00 DR 6.00 OD"
  expect role_text("C/F 5.00 debit balance  6.00 credit balance") == "carried 5.00 DR 6.00 CR"
}

test "the end of a report" {
  expect role_text("*** End of report ***") == "end mark"
  expect role_text("End of report fee  10.00") == "other"
  expect role_text("End of reporting period") == "other"
  expect role_text("Grand total:  10.00") == "total"
}

type Letter = u8 where 'a' <= it <= 'z'

test "an end mark has only a code, a stamp or another column after it" (rest: List<Letter>) {
  word = "x{rest.map(letter => "{Char(letter)}").join("")}"
  for mark in ["End of report", "*** END OF LISTING"] {
    for after in [" @", " @: 31/12/26", " @=12", " for @ ***"] {
      expect role_text(mark + after.replace("@", word)) == "other"
    }

    for after in ["   @", " - @", " *** @", " (@)", " @100", " printed 06/01/27", " page 2"] {
      expect role_text(mark + after.replace("@", word)) == "end mark"
    }
  }
}

test "no bytes cause a panic" (printed: List<u8>) { _ = read(printed) }

type Day = Int where 1 <= it <= 31
type Year = Int where 0 <= it <= 99
type Weekday = monday | tuesday | wednesday | thursday | friday | saturday | sunday

type Month =
  | january
  | february
  | march
  | april
  | may
  | june
  | july
  | august
  | september
  | sept
  | october
  | november
  | december

type DateForm =
  | day_first
  | month_first
  | run_together
  | dashed
  | dashed_month_first
  | in_digits
  | padded
  | iso
  | unix
  | unix_with_zone

data Date {
  form: DateForm,
  weekday: Weekday?,
  day: Day,
  month: Month,
  year: Year,
  has_short_names: Bool,
  has_century: Bool,
  has_ordinal: Bool,
  has_commas: Bool,
}

fn Date.text(self) -> Text {
  name_size = if @has_short_names { 3 } else { 9 }
  month = @month.name.first_bytes(name_size)
  ordinal = match @day {
    1 | 21 | 31 => "st"
    2 | 22 => "nd"
    3 | 23 => "rd"
    else => "th"
  }

  day = "{@day}{if @has_ordinal { ordinal } else { "" }}"
  year = "{if @has_century { "20" } else { "" }}{@year.zero_pad(2)}"
  comma = if @has_commas { "," } else { "" }
  date = match @form {
    :day_first => "{day} {month}{comma} {year}"
    :month_first => "{month} {day}{comma} {year}"
    :run_together => "{@day.zero_pad(2)}{month}{year}"
    :dashed => "{@day}-{month}-{year}"
    :dashed_month_first => "{month}-{@day}-{year}"
    :in_digits => "{@day}/01/{year}"
    :padded => "1/{"{@day}".pad_start(2)}/{year}"
    :iso => "{year}-01-{@day.zero_pad(2)}T14:35:33"
    :unix => "{month} {"{@day}".pad_start(2)} 14:35:33 20{@year.zero_pad(2)}"
    :unix_with_zone => "{@day} {month} 02:35:33 PM GMT 20{@year.zero_pad(2)}"
  }

  weekday = @weekday else return date
  "{weekday.name.first_bytes(name_size)}{comma} {date}"
}

// @ is where the date goes, and `undated` says the same without it.
table DatedLine | text: Str                          | undated: Str {
  alone         | "@"                                | "-"
  first         | "@ Day book Page 2"                | "Day book Page 2"
  middle        | "Day book   @   Page 2 of 3"       | "Day book   Page 2 of 3"
  labeled       | "Day book   Run date: @, 9:05 PM"  | "Day book"
  with_equals   | "Day book   Run date=@; 9:05 a.m." | "Day book"
  angled        | "Day book <@>"                     | "Day book"
  ruled         | "Day book ---@---"                 | "Day book"
  with_colon    | "@: Day book"                      | "Day book"
  bracketed     | "Day book (@)"                     | "Day book"
  with_time     | "Day book (@ 9:05 PM)"             | "Day book"
  after_page    | "Day book  Page 12 @"              | "Day book  Page 12"
  after_number  | "Store 12  @"                      | "Store 12"
  after_period  | "Budget May 27  @"                 | "Budget May 27"
  before_period | "@  May 2027 budget"               | "May 2027 budget"
  before_year   | "@  2027 budget"                   | "2027 budget"
  range         | "Day book @ to @   Page 2"         | "Day book - to -   Page 2"
  brought       | "Brought forward @ 2000"           | "Brought forward 2000"
  carried       | "Carried forward at @  12  5.00"   | "Carried forward at  12  5.00"
}

test "a date changes nothing that's read from a line, but for a short year beside a total" (
  date: Date,
) {
  is_set_off = date.form is :day_first | :month_first and not date.has_century
  for line in DatedLine.all {
    years = if is_set_off and line is :brought | :carried { date.year.zero_pad(2) } else { "" }
    expect read(line.text.replace("@", date.text())) == Line { ..read(line.undated), years }
  }
}

test "dates as ledgers space and punctuate them" {
  date =
    each("Jan  6,  2027", "6 MAY       2027", "MAY       16, 2027", "Jan 6,2027", "Wed. 6 Sept. 27")
  expect read("Day book   {date}").wording == "DAY BOOK"
  expect read("Week 12 Jan 16, 2027").wording == "WEEK 12"
}

test "what only looks like part of a date stays in the wording" {
  text = each(
    "BUDGET MAY 27",
    "ACCOUNT 45 MAY 2027",
    "STORE 12   MAY 2027",
    "SALES 6 MAY",
    "BRANCH 12: SALES",
    "6 MAYOR 27",
    "6 MAY 202",
    "6THJAN27",
    "SUN ALLIANCE",
    "FRIDAY MAY 2027",
    "RENT 6 JAN 27.00",
    "RENT JAN 12,50",
  )
  expect read(text).wording == text.words().list().join(" ")
}

test "three numbers stay in the wording unless they can be a day, a month and a year" {
  parts = ["00", "1", "12", "13", "31", "45", "300", "2027", "4010"]
  (a, b, c) = (each(parts), each(parts), each(parts))
  could_be_date = [(a, b, c), (b, a, c), (c, b, a)].any(((day, month, year)) => {
    day is "1" | "12" | "13" | "31" and month is "1" | "12" and (year.size == 2 or year == "2027")
  })

  for separator in ["-", "/", "."] {
    text = "ACCOUNT {[a, b, c].join(separator)}"
    expect read(text).wording == if could_be_date { "ACCOUNT" } else { text[..] }
  }
}

test "a page's number isn't the day of the period after it" {
  line = read("Budget  {each("Page 2", "Page 2 of 3")} May 2027")
  expect line.wording == "BUDGET MAY 2027" and line.label?.number == 2
}

test "a carried total isn't the year of a date" {
  expect role_text("C/F 31 Jan  2027  5.00") == "carried 31.00 2,027.00 5.00"
  expect role_text("C/F 31 Jan 1200 5.00") == "carried 31.00 1,200.00 5.00"
  expect role_text("C/F 31 Jan 9:05  2027") == "carried 31.00 2,027.00"
  expect role_text("C/F {each("1/ 5.00", "JAN-12.50")}  6.00") == "carried unreadable"
}
