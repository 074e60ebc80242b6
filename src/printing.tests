// Puts text through a printer, for the tests that look at the reports which come out.
import ./checks { Verdict }
import ./layouts { Layout }
import ./printer { Printer, Report }

// With a `burst_size`, the bytes come in pieces of one more than that.
pub fn reports_of(
  printed: [u8],
  layouts_file: Str = "",
  heading_line: Int = 1,
  burst_size: u8? = none,
  was_interrupted: Bool = false,
) -> List<Report> {
  var machine = Printer.new(heading_line, layouts_of(layouts_file)), reports = List<Report>()
  for burst in printed.chunks((burst_size.map(size => Int(size)) else printed.size) + 1) {
    reports.append(machine.print(burst))
  }

  reports + machine.finish(was_interrupted)
}

// The first report in `text`.
pub fn report_of(text: Str) -> Report { reports_of(text)[0] }

// Each report's text as it was printed, and its verdict.
pub fn verdicts_in(text: Str, burst_size: u8? = none) -> List<(Text, Verdict)> {
  reports_of(text, burst_size: burst_size)
    .map(report => (report.printed().utf8_lossy(), report.check().verdict))
}

pub fn layouts_of(file: Str) -> List<Layout> {
  layouts.parse(file) catch e { panic("{e.text()}") }
}
