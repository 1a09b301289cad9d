// Writes the briefing on what's in force at a given time.
import ./board { board_rows, format_board }
import ./briefing_time { BriefingTime }
import ./entries { entries_for, printed_reports }
import ./landing { Landing }
import ./report { Report }
import ./set_aside { format_list, list_has_flag, listing }
import ./summary { summarize }

// A clean briefing has a row on its board, and no flag there, in a summary or in its list.
pub data Briefing { text: Text, is_clean: Bool, has_landing_line: Bool }

// The reports have already been turned for any landing, so this only looks for its line.
pub fn brief(reports: [Report], at: BriefingTime, landing: Landing? = none) -> Briefing {
  // Every message is printed or listed.
  claim result.text.contains(summarize(printed_reports(entries_for(reports, at))))
  claim every entry in entries_for(reports, at) {
    match entry.set_aside {
      none => printed_reports(entries_for(reports, at)).has(entry.report)
      some(reason) => result.text.contains(listing(entry.report, reason))
    }
  }

  // The board is printed too, and the briefing is clean just when nothing printed has a flag.
  claim result.text.contains(format_board(board_rows(entries_for(reports, at), at)))
  claim result.is_clean
    == (board_rows(entries_for(reports, at), at).size > 0
      and (every row in board_rows(entries_for(reports, at), at) { row.status is :current })
      and (every report in printed_reports(entries_for(reports, at)) { not report.has_flag() })
      and every entry in entries_for(reports, at) {
        if entry.set_aside is some(:corrected | :replaced)
            and entry.report.opening is not :bracket {
          every finding in entry.report.findings { finding.concern is not :codes_in_text }
        }
      })

  // A line that's set aside doesn't count for a landing.
  claim result.has_landing_line
    == (landing is some(wanted) and wanted.has_line_in(printed_reports(entries_for(reports, at))))

  entries = entries_for(reports, at)
  rows = board_rows(entries, at)
  printed = printed_reports(entries)
  text = lay_out(at, format_board(rows), summarize(printed), format_list(entries))
  is_clean = not rows.is_empty()
    and rows.all(row => row.status is :current)
    and printed.all(report => report.flag_count() == 0)
    and not list_has_flag(entries)
  has_landing_line = landing is some(wanted) and wanted.has_line_in(printed)
  Briefing { text, is_clean, has_landing_line }
}

fn lay_out(at: BriefingTime, board: Str, summaries: Str, listed: Str) -> Text {
  claim result.contains(board) and result.contains(summaries) and result.contains(listed)

  var text = "=== Briefing for {at.describe()} ===\n\n{board}"
  if not summaries.is_empty() { text.add("\n{summaries}") }
  if not listed.is_empty() { text.add("\n=== Set aside ===\n\n{listed}") }
  text
}
