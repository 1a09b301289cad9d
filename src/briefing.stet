// Writes the briefing on what's in force at a given time.
import ./board { board_rows, format_board }
import ./briefing_time { BriefingTime }
import ./placing { Place, place_of }
import ./report { Report }
import ./sifting { Message, Reason, sift }
import ./summary { message_name, summarize }

// A message, and what the briefing makes of it.
pub data Entry { report: read Report, place: Place?, set_aside: Reason? }

// A clean briefing has a row on its board, and no flag there or in a summary.
pub data Briefing { text: Text, is_clean: Bool }

pub fn brief(reports: [Report], at: BriefingTime) -> Briefing {
  entries = entries_for(reports, at)
  rows = board_rows(entries, at)
  printed = entries.filter(entry => entry.set_aside is none).map(entry => copy entry.report)
  listed = set_aside_lines(entries)

  var text = "=== Briefing for {at.describe()} ===\n\n{format_board(rows)}"
  if not printed.is_empty() { text.add("\n{summarize(printed)}") }
  if not listed.is_empty() { text.add("\n=== Set aside ===\n\n{listed}") }

  is_clean = not rows.is_empty()
    and rows.all(row => row.status is :current)
    and printed.all(report => report.flag_count() == 0)
  Briefing { text, is_clean }
}

fn entries_for(reports: [Report], at: BriefingTime) -> List<Entry> {
  messages = reports.map(report => message_of(report, at))
  reasons = sift(messages)
  List.filled_by(reports.size, index => {
    Entry { report: reports[index], place: messages[index].place, set_aside: reasons[index] }
  })
}

fn message_of(report: Report, at: BriefingTime) -> Message {
  Message {
    place: place_of(report, at),
    serial: report.serial?.to_int(),
    is_correction: report.is_correction,
    wording: report.words.map(word => word.text[..]).join(" "),
  }
}

fn set_aside_lines(entries: [Entry]) -> Text {
  var lines = ""
  for entry in entries {
    if entry.set_aside is some(reason) { lines.add(set_aside_line(entry.report, reason)) }
  }

  lines
}

fn set_aside_line(report: Report, reason: Reason) -> Text {
  "line {report.words[0].line.number}: {message_name(report)}: {reason.name}\n"
}
