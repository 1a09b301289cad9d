// Places a message at an aerodrome and a time, if both are sure.
import ./briefing_time { BriefingTime }
import ./report { Report }

// The age is the minutes since the message's time.
pub data Place { aerodrome: Text, age: Int }

// Returns none if the message is unplaced.
pub fn place_of(report: Report, at: BriefingTime) -> Place? {
  aerodrome = try report.aerodrome
  if doubts_aerodrome(report) { return none }

  var ages = List<Int>()
  for line in report.runway_lines {
    if line.outcome is :decoded(runway) and runway.assessed is some(assessed) {
      ages.push(at.age_of(assessed))
    } else if report.heading_time is none {
      return none  // This line may be the latest.
    }
  }

  if report.heading_time is some(time) { ages.push(at.age_of(time)) }
  age = try ages.min()
  if age < 0 { none } else { Place { aerodrome, age } }
}

fn doubts_aerodrome(report: Report) -> Bool {
  report.findings.any(finding => finding.concern.doubts_aerodrome())
    or report.runway_lines.any(line => {
      line.outcome is :decoded(runway)
        and runway.concerns.any(concern => concern.doubts_aerodrome())
    })
}
