// Recognizes dates in a line that's in capitals.
import ./amounts { is_number }
import ./characters { letters }

const months: List<Text> = [
  "JANUARY", "FEBRUARY", "MARCH", "APRIL", "MAY", "JUNE", "JULY", "AUGUST", "SEPTEMBER", "OCTOBER",
  "NOVEMBER", "DECEMBER",
]

const weekdays: List<Text> = [
  "MONDAY", "TUESDAY", "WEDNESDAY", "THURSDAY", "FRIDAY", "SATURDAY", "SUNDAY",
]

const digits = ascii_set("0123456789")
const alphanumerics = ascii_set_where(c => c is '0'..='9' | 'A'..='Z')
const separators = ascii_set("/-.")
const padding = ascii_set(" ,.")
pub const punctuation = ascii_set("()[]<>,.;:-=_")

// A number that's this many spaces away is in another column, as the 12 in "STORE 12   MAY 2027"
// is.
const column_gap = 3

// How many words the date at the start of `text` takes, if there is one. `is_among_totals` means
// that the line's other numbers are amounts to be checked, so none may be mistaken for a year.
pub fn word_count(text: Str, is_among_totals: Bool) -> Size? {
  bare = text.trim_start_chars(punctuation)
  word = bare.cut(' ').0.trim_end_chars(punctuation)
  if word.is_empty() { return none }

  // Every date starts with a digit or a month, which spares most words the rest.
  if not word[0].is_digit() and not is_month(word[..word.skip(0, letters)]) { return none }
  if is_in_one_word(without_time(word)) or (is_among_totals and has_date_shape(word)) { return 1 }
  if word.ends_with("/") { return padded_word_count(bare) }
  if unix_word_count(bare) is some(count) { return count }
  date = try spelled_at(bare)
  is_date = if is_among_totals { date.has_plain_year } else { not date.has_likelier_rival(bare) }
  if is_date { bare[..date.end].words().count() } else { none }
}

// The year of the date that has these words, if it's two digits that a space sets off.
pub fn short_year(date: [Str]) -> Str? {
  year = date[date.size - 1].trim_chars(punctuation)
  if year.size == 2 and is_number(year) { year } else { none }
}

pub fn is_weekday(word: Str) -> Bool { is_one_of(weekdays, word.trim_chars(punctuation)) }

pub fn is_time(word: Str) -> Bool {
  clock = word.trim_chars(punctuation).trim_suffix("AM").trim_suffix("PM")
  clock.has(':') and clock.split(':').all(part => is_number(part))
}

pub fn is_am_or_pm(word: Str) -> Bool {
  word.trim_chars(punctuation) is "AM" | "PM" | "A.M" | "P.M"
}

// What comes before the time in 2027-01-06T14:35 or 06/01/27-14:35.
fn without_time(word: Str) -> Str {
  colon = word.find(':') else return word
  start = word[..colon].trim_end_chars(digits)
  start.strip_suffix("T") else start.strip_suffix("-") else word
}

// The first words of `text`, up to `count` of them.
fn first_words(text: Str, count: Int) -> List<Str> {
  var words = List<Str>()
  for word in text.words() {
    if words.size == count { break }
    words.push(word.trim_end_chars(punctuation))
  }

  words
}

// 1/ 6/27, whose numbers are padded with spaces.
fn padded_word_count(text: Str) -> Size? {
  words = first_words(text, 3)
  last = try words.find_where(word => not word.ends_with("/"))
  if not words[last].has('.') and is_in_one_word(words[..=last].join("")) { last + 1 } else { none }
}

// JAN 6 14:35:33 2027, which may have PM and a time zone before its year.
fn unix_word_count(text: Str) -> Size? {
  start = part_at(text, 0).0
  if not is_day(start) and not is_month(start) { return none }
  words = first_words(text, 6)
  [first, second, time, ..] = words else return none
  is_date = (is_month(first) and is_day(second)) or (is_day(first) and is_month(second))
  if not is_date or not is_time(time) { return none }
  year_at = 3 + try words[3..].find_where(word => not is_am_or_pm(word) and not is_zone(word))
  follows_closely = text.contains("{words[year_at - 1]} {words[year_at]}")
  if is_full_year(words[year_at]) and follows_closely { year_at + 1 } else { none }
}

// As GMT and CEST do, nearly all end in T.
fn is_zone(word: Str) -> Bool {
  word == "UTC" or (word.size is 3 | 4 and word.ends_with("T"))
}

// 06/01/27, 2027-01-06, 06-JAN-27, JAN-06-27 or 06JAN27, but not the account 10-20-300.
fn is_in_one_word(word: Str) -> Bool {
  if word.find_in(separators) is none {
    month_at = word.skip(0, digits)
    year_at = word.skip(month_at, letters)
    return is_day(word[..month_at])
      and is_month(word[month_at..year_at])
      and is_year(word[year_at..])
  }

  [first, middle, last] = word.split_in(separators).list() else return false
  if is_month(first) and word.has('.') { return false }  // It ends in an amount, as JAN-12.50 does.

  // Any three letters will do in the middle, where the month needn't be English.
  is_month_in_middle = could_be_month(middle) or (middle.size == 3 and middle.skip(0, letters) == 3)
  (is_day(first) and is_month_in_middle and could_be_year(last))
    or (could_be_year(first) and is_month_in_middle and is_day(last))
    or (could_be_month(first) and is_day(middle) and could_be_year(last))
}

// As the blank date 00/00/00 has, and the amount 1.234.567 hasn't.
fn has_date_shape(word: Str) -> Bool {
  parts = word.split_in(separators).list()
  parts.size == 3 and parts[1].size <= 2 and parts.all(part => is_number(part))
}

fn could_be_month(word: Str) -> Bool {
  (word.size <= 2 and word.parse_digits(10) is some(1..=12)) or is_month(word)
}

fn could_be_year(word: Str) -> Bool { (word.size == 2 and is_number(word)) or is_full_year(word) }

// 6 JAN 2027 or JANUARY 6, 2027.
data Spelled {
  second_at: Int,
  year_at: Int,
  end: Int,
  spaces: Int,
  // Whether a comma or a century shows that the year isn't a day.
  has_marked_year: Bool,
  // Whether the year is unlike an amount: it follows closely, and any century is 19 or 20.
  has_plain_year: Bool,
}

fn spelled_at(text: Str) -> Spelled? {
  (first, first_gap, second_at) = part_at(text, 0)
  if not is_day(first) and not is_month(first) { return none }
  (second, second_gap, year_at) = part_at(text, second_at)
  year = part_at(text, year_at).0
  end = year_at + year.size
  ends_word = text.get(text.skip(end, punctuation)) is none | some(' ')
  if not is_year(year) or not ends_word or amounts.is_money(text[second_at..end]) { return none }

  // Any gap may follow the month, since ledgers pad its name to a fixed width.
  (day, after_day, month) = if is_day(first) {
    (first, first_gap, second)
  } else {
    (second, second_gap, first)
  }

  if not is_day(day) or not is_month(month) or after_day.count(" ") >= column_gap { return none }
  Spelled {
    second_at,
    year_at,
    end,
    spaces: text[..end].count(" "),
    has_marked_year: year.size == 4 or second_gap.has(','),
    has_plain_year: second_gap.count(" ") <= 1 and could_be_year(year),
  }
}

// The letters and digits at `at`, the padding after them, and where that ends.
fn part_at(text: Str, at: Int) -> (Str, Str, Int) {
  end = text.skip(at, alphanumerics)
  next = text.skip(end, padding)
  (text[at..end], text[end..next], next)
}

// Two readings overlap in "WEEK 12 JAN 16, 2027". The date is the one with a time inside it, or
// else the one that's set closer together, or else the one with a marked year, or else the first.
fn Spelled.has_likelier_rival(self, text: Str) -> Bool {
  [@second_at, @year_at].any(at => {
    if unix_word_count(text[at..]) is not none { return true }
    rival = spelled_at(text[at..]) else return false
    (rival.spaces, not rival.has_marked_year) < (@spaces, not @has_marked_year)
  })
}

fn is_day(word: Str) -> Bool {
  size = word.skip(0, digits)
  day = word[..size].parse_digits(10) else return false
  size <= 2 and 1 <= day <= 31 and word[size..] is "" | "ST" | "ND" | "RD" | "TH"
}

fn is_month(word: Str) -> Bool { word == "SEPT" or is_one_of(months, word) }

fn is_year(word: Str) -> Bool { word.size is 2 | 4 and is_number(word) }

fn is_full_year(word: Str) -> Bool {
  word.size == 4 and is_number(word) and word[..2] is "19" | "20"
}

// In full, or by its first three letters.
fn is_one_of(names: [Text], word: Str) -> Bool {
  names.any(name => word == name or word == name[..3])
}
