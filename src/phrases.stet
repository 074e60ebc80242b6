// Groups a line's words into phrases, so that what varies from page to page can be left out: dates,
// times and mentions of other pages.
import ./carry_labels
import ./characters { brackets }
import ./dates
import ./page_numbers
import ./wordings { is_continued }

type PhraseKind =
  | word
  | own_page    // "PAGE 2 OF 3"
  | other_page  // "PAGE 2", after a word such as TO
  | named_page  // the PAGE in "TO NEXT PAGE  12", where 12 is a total
  | date
  | time
  | am_or_pm

// It takes the line's words from `start` up to `end`.
data Phrase { kind: PhraseKind, start: Int, end: Int }

pub type Phrases { words: List<Str>, all: List<Phrase>, has_totals: Bool }

pub fn Phrases.new(spaced: Str) -> Phrases {
  words = spaced.words().list()
  has_totals = carry_labels.find_in_words(words, spaced) is not none
  var all = List<Phrase>(), at = 0, rest = spaced.trim_start()
  all.reserve(words.size)
  while at < words.size {
    (kind, size) = phrase_at(words, at, rest, has_totals)
    all.push(Phrase { kind, start: at, end: at + size })
    for word in words[at..at + size] { rest = rest[word.size..].trim_start() }
    at += size
  }

  Phrases { words, all, has_totals }
}

// Also returns how many words it takes. `rest` is the line's text from there, since a date is known
// by its spacing too. A page's number comes first, so that "PAGE 1  MAY 2027" has no date.
fn phrase_at(words: [Str], at: Int, rest: Str, has_totals: Bool) -> (PhraseKind, Size) {
  before: Str = if at > 0 { words[at - 1] } else { "" }
  if has_totals and page_numbers.is_page_word(words[at]) and names_a_page(before) {
    return (:named_page, 1)
  }

  if page_numbers.size_at(words[at..]) is some(size) {
    return (if before is "TO" | "FROM" | "ON" | "SEE" { :other_page } else { :own_page }, size)
  }

  if dates.word_count(rest, is_among_totals: has_totals) is some(size) { return (:date, size) }
  if dates.is_time(words[at]) { return (:time, 1) }
  (if dates.is_am_or_pm(words[at]) and dates.is_time(before) { :am_or_pm } else { :word }, 1)
}

fn names_a_page(word: Str) -> Bool {
  word.trim_chars(brackets) is "NEXT" | "FOLLOWING" | "THIS" | "LAST" | "PREVIOUS" | "PREV"
    | "PRECEDING" | "PRIOR"
}

// The plain words and the page's own number. What's left out takes any words that lead up to it.
pub fn Phrases.kept_words(self) -> List<Str> {
  var kept = List<Str>()
  kept.reserve(@words.size)
  for phrase in @all {
    match phrase.kind {
      :word | :own_page => kept.extend(@words[phrase.start..phrase.end])
      :other_page => drop_from(edit kept)
      :date => {
        if kept.last() is some(word) and dates.is_weekday(word) { _ = kept.pop() }
        drop_stamp_labels(edit kept)
      }
      :time => drop_stamp_labels(edit kept)
      :named_page | :am_or_pm => {}
    }
  }

  kept
}

// Or FROM would be the heading of a page that's "continued from page 1".
fn drop_from(edit words: List<Str>) {
  if words.last_items(2) is [word, "FROM"] and is_continued(word.trim_chars(brackets)) {
    _ = words.pop()
  }
}

fn drop_stamp_labels(edit words: List<Str>) {
  while words.last() is some("RUN" | "DATE" | "TIME" | "PRINTED") { _ = words.pop() }
}

// The years beside a line's totals that could be totals themselves, less any that repeat the last.
pub fn Phrases.short_years(self) -> Text {
  if not @has_totals { return "" }
  var years = @all
    .filter(phrase => phrase.kind is :date)
    .filter_map(date => dates.short_year(@words[date.start..date.end]))
  years.dedup()
  years.join(" and ")
}
