// Places a message at an aerodrome and a time, if both are sure.
import ./briefing_time { BriefingTime }
import ./report { Report }

// The age is the minutes since the message's time.
pub data Place { aerodrome: Text, age: Int }

// Returns none if the message is unplaced.
pub fn place_of(report: Report, at: BriefingTime) -> Place? {
  // The harm: a message sets others aside at an airport that may not be its own, or although one
  // of its times is still to come.
  claim if result is some(place) {
    report.aerodrome == :named(place.aerodrome)
      and place.age >= 0
      and (every finding in report.findings { not finding.concern.doubts_aerodrome() })
      and (if report.heading_time is some(time) { place.age <= at.age_of(time) })
      and every line in report.runway_lines {
        if line.outcome is :decoded(runway) {
          (every concern in runway.concerns { not concern.doubts_aerodrome() })
            and if runway.assessed is some(time) { place.age <= at.age_of(time) }
        }
      }
  }

  // The harm: a message is taken for newer than anything in it says.
  claim if result is some(place) {
    (report.heading_time is some(time) and place.age == at.age_of(time))
      or any line in report.runway_lines {
        line.outcome is :decoded(runway)
          and runway.assessed is some(time)
          and place.age == at.age_of(time)
      }
  }

  // The harm: a message that was cut short is set aside along with whatever came after it.
  claim if result is not none {
    every finding in report.findings { finding.concern is not :unclosed }
  }

  // The harm: a heading that a remark only cites is taken for a report, and hides or is hidden by
  // one.
  claim if result is not none { report.runway_lines.size > 0 }

  aerodrome = try report.aerodrome.name()
  is_in_doubt = report.has_concern(concern => concern.doubts_aerodrome() or concern is :unclosed)
  if is_in_doubt or report.runway_lines.is_empty() { return none }

  var ages = List<Int>()
  for index, line in report.runway_lines {
    invariant every done in report.runway_lines[..index] {
      if done.outcome is :decoded(runway) and runway.assessed is some(time) {
        ages.has(at.age_of(time))
      }
    }

    invariant every age in ages {
      any done in report.runway_lines {
        done.outcome is :decoded(runway)
          and runway.assessed is some(time)
          and age == at.age_of(time)
      }
    }

    if line.outcome is :decoded(runway) and runway.assessed is some(assessed) {
      ages.push(at.age_of(assessed))
    } else if report.heading_time is none {
      return none  // This line may be the latest.
    }
  }

  if report.heading_time is some(time) { ages.push(at.age_of(time)) }
  age = try ages.min()
  if age < 0 { none } else { Place { aerodrome, age } }
}
