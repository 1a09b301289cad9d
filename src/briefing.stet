// Writes the briefing on what's in force at a given time.
import ./briefing_time { BriefingTime }
import ./report { Report }
import ./summary { summarize }

pub fn brief(reports: [Report], at: BriefingTime) -> Text {
  var text = "=== Briefing for {at.describe()} ===\n"
  if not reports.is_empty() { text.add("\n{summarize(reports)}") }
  text
}
