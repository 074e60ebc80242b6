import ./samples { form_feed, report_of }

fn text_of(printed: Str) -> Text {
  report = report_of(printed)
  var out = List<u8>()
  write_text(report, report.check(), piece => out.extend(piece))
  out.utf8_lossy()
}

fn html_of(printed: Str) -> Text {
  report = report_of(printed)
  var out = List<u8>()
  write_html(report, report.check(), piece => out.extend(piece))
  out.utf8_lossy()
}

test "the text has the layout, without the overprinting" {
  expect text_of(
    "\r\n{form_feed}\r\nT\u{8}TAX  Page 1\r___\r\n\r\n  Due\r\n\r\n{form_feed}TAX  Page 2"
  ) == "\nTAX  Page 1\n\n  Due\n{form_feed}TAX  Page 2\n{form_feed}"
}

test "a report that isn't complete says so at the top" {
  expect text_of("TAX  Page 2")
    == "*** INCOMPLETE: do not rely on this report.\n*** Page 1 is missing.\n\nTAX  Page 2\n{form_feed}"
  expect text_of("Slip").starts_with("*** UNCHECKED")
  expect html_of("TAX  Page 2").contains("this report.</strong><p>Page 1 is missing.</p>")
}

test "the web page has the bold and underlining, and no markup from the ledger" {
  html = html_of("NET <i> 12\rNET\r___     __\n")
  expect html.ends_with("<pre>\n<b><u>NET</u></b> &lt;i&gt; <u>12</u>\n</pre>\n")
  expect html.contains("<title>NET &lt;I&gt; 12</title>")
}
