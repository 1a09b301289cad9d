// Writes the list at the end of a briefing, of the messages that it sets aside.
import ./entries { Entry }
import ./printing { explain, format_line, format_section, quote }
import ./report { Finding, FreeText, Report }
import ./sifting { Reason }
import ./summary { message_name }

pub fn format_list(entries: [Entry]) -> Text {
  claim every entry in entries {
    if entry.set_aside is some(reason) { result.contains(listing(entry.report, reason)) }
  }

  var lines = ""
  for entry in entries {
    if entry.set_aside is some(reason) { lines.add(listing(entry.report, reason)) }
  }

  lines
}

pub fn list_has_flag(entries: [Entry]) -> Bool {
  claim result == any entry in entries {
    entry.set_aside is some(:corrected | :replaced)
      and entry.report.opening is not :bracket
      and any finding in entry.report.findings { finding.concern is :codes_in_text }
  }

  entries.any(entry => {
    entry.set_aside is some(reason) and not listed_flags(entry.report, reason).is_empty()
  })
}

pub fn listing(report: Report, reason: Reason) -> Text {
  // The harm: another airport's notice vanishes with this message.
  claim if reason is :corrected | :replaced and report.opening is not :bracket {
    (every text in report.free_text { result.contains(undecoded_line(text)) })
      and (every text in report.stray_lines { result.contains(undecoded_line(text)) })
      and every finding in report.findings {
        if finding.concern is :codes_in_text { result.contains(indented_finding(finding)) }
      }
  }

  var output = "line {report.words[0].line.number}: {message_name(report)}: {reason.name}\n"
  output.add(format_flags(listed_flags(report, reason)))
  if is_listed_with_text(report, reason) { output.add(format_undecoded(report)) }
  output
}

// Outside brackets, nothing shows which message some text belongs to, so it may be another
// airport's notice. A repeat's words are all in its first copy.
fn is_listed_with_text(report: Report, reason: Reason) -> Bool {
  report.opening is not :bracket and reason is not :repeat
}

// Both the list and the exit code go by this, so that they agree.
fn listed_flags(report: Report, reason: Reason) -> List<Finding> {
  from report

  if not is_listed_with_text(report, reason) { return [] }
  report.findings.filter(finding => finding.concern is :codes_in_text)
}

fn format_flags(findings: [Finding]) -> Text {
  claim every finding in findings { result.contains(indented_finding(finding)) }

  var output = ""
  for finding in findings { output.add(indented_finding(finding)) }
  output
}

fn format_undecoded(report: Report) -> Text {
  claim every text in report.free_text { result.contains(undecoded_line(text)) }
  claim every text in report.stray_lines { result.contains(undecoded_line(text)) }

  var output = ""
  texts = (report.stray_lines + report.free_text).sorted_by(text => text.line_number)
  for text in texts { output.add(undecoded_line(text)) }
  output
}

fn indented_finding(finding: Finding) -> Text {
  format_section(explain([finding.concern], finding.quoted).map(line => "  {line}"))
}

fn undecoded_line(text: FreeText) -> Text {
  format_line("  Not decoded, {quote(text.line_number, text.written)}")
}
