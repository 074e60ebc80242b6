// The folder of filed reports. Each heading has a folder, and each report a numbered one inside it,
// such as day-book/0002-INCOMPLETE.
import io
import tasks
import unicode
import ./checks { Verdict }
import ./documents
import ./pages { bytes_of }
import ./printer { Report }
import ./spreadsheet

// A report is written here, and then moved into place whole. No heading's folder has a dot.
const draft = ".draft"

// Well within a file system's limit of 255.
const max_name_bytes = 120

// Several clerks may share the folder, and this is how long one waits for another to file a report.
pub const lock_wait = 60s

// Only `file` makes one, so it shows that these bytes were saved at this path.
pub type Filed {
  pub readonly path: Text,
  pub readonly verdict: Verdict,
  pub readonly printed: ProofOnly<List<u8>>,
}
  claim is_named_for(@path, @verdict)

spec fn is_named_for(path: Str, verdict: Verdict) -> Bool {
  match verdict {
    :complete => path.bytes.last() is some('0'..='9')
    :incomplete => path.ends_with("-INCOMPLETE")
    :unchecked => path.ends_with("-UNCHECKED")
  }
}

spec fn spreadsheet_path(verdict: Verdict) -> Str {
  match verdict {
    :complete => ".draft/entries.csv"
    :incomplete => ".draft/entries-INCOMPLETE.csv"
    :unchecked => ".draft/entries-UNCHECKED.csv"
  }
}

pub fn file(archive: io.Folder, report: Report) -> Filed {
  // Nothing is written or removed outside the draft, and the draft only moves to a name that's
  // free.
  claim before io.Folder.save(_, path, _, _, _) { path.starts_with(".draft/") }
  claim before io.Folder.save_with(_, path, _, _, _) { path.starts_with(".draft/") }
  claim before io.Folder.remove_tree(_, path, _) { path == ".draft" }
  claim before io.Folder.rename_new(_, from, _, _, _) { from == ".draft" }
  claim never uses files except [
    io.Folder.lock,
    io.Folder.list_names,
    io.Folder.make_folders,
    io.Folder.save,
    io.Folder.save_with,
    io.Folder.remove_tree,
    io.Folder.rename_new,
  ]

  // The name that it moves to tells the verdict, and by then its documents are written.
  claim before io.Folder.rename_new(_, _, to, _, _) { is_named_for(to, report.check().verdict) }
  claim before io.Folder.rename_new(_, _, _, _, _) {
    io.Folder.save(path: ".draft/printed.prn", data: report.printed()) returned _
      and io.Folder.save_with(path: ".draft/report.txt") returned _
      and io.Folder.save_with(path: ".draft/report.html") returned _
  }

  // So is its spreadsheet if it has columns to add up, under a name that tells the verdict too.
  claim before io.Folder.rename_new(_, _, _, _, _) {
    report.book is none or any io.Folder.save_with(_, path, _, _, _) returned _ {
      path == spreadsheet_path(report.check().verdict)
    }
  }

  claim before spreadsheet.write(written, _) { written == report.book }
  claim before documents.write_text(written, _) { written == report }
  claim before documents.write_html(written, _) { written == report }
  claim if succeeds {
    any io.Folder.rename_new(_, _, to, _, _) returned _ { to == result.path }
  }

  claim if succeeds { result.printed == bytes_of(report.pages) }
  claim if succeeds { result.verdict == report.check().verdict }

  verdict = report.check().verdict
  _lock = archive.lock(lock_wait)
  archive.remove_tree(draft)
  archive.make_folders(draft)
  archive.save(".draft/printed.prn", report.printed())
  archive.save_with(".draft/report.txt", add => {
    documents.write_text(report, piece => add_and_yield(add, piece))
  })

  archive.save_with(".draft/report.html", add => {
    documents.write_html(report, piece => add_and_yield(add, piece))
  })

  if report.book is some(book) {
    archive.save_with(".draft/entries{suffix(verdict)}.csv", add => {
      spreadsheet.write(book, piece => add_and_yield(add, piece))
    })
  }

  folder = folder_name(report.heading())
  archive.make_folders(folder)
  path = "{folder}/{next_number(archive.list_names(folder)).zero_pad(4)}{suffix(verdict)}"
  archive.rename_new(draft, path)
  Filed { path, verdict, printed: proof_only(bytes_of(report.pages)) }
}

// Lets the clerk's screen have a turn between the pages of a long report.
fn add_and_yield(add: fn([u8]) fails io.Error, piece: [u8]) {
  add(piece)
  _ = tasks.yield_now()
}

table suffix(verdict: Verdict) -> Str {
  :complete   => ""
  :incomplete => "-INCOMPLETE"
  :unchecked  => "-UNCHECKED"
}

fn folder_name(heading: Str) -> Text {
  lower = unicode.lower(heading)
  words = unicode.split_where(lower, char => not (char.is_digit() or unicode.is_letter(char)))
  name = words.filter(word => not word.is_empty()).join("-")
  if name.is_empty() { "untitled" } else { name.first_bytes(max_name_bytes).trim_suffix("-") }
}

// Numbers only rise, so that the oldest of a heading's reports always comes first.
pub fn next_number(names: [Text]) -> Int {
  numbers = names.filter_map(name => Size.of(try name.cut('-').0.parse_digits(10)))
  (numbers.max() else 0) + 1
}
