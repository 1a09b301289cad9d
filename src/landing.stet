// Turns one runway's lines round, so that they're shown in the direction of landing.
import ./designator { Designator }
import ./report { Report, RunwayLine }
import ./shapes { is_letters }

pub data Landing { aerodrome: Text, end: Designator }

pub Landing is Shown {
  fn text(self) -> Text { "{@aerodrome}/{@end.name()}" }
}

pub Landing is FromText {
  misfit = "must be an aerodrome and a runway end in capitals, such as EFHK/22R"

  fn read(text: Str) -> Landing? {
    (aerodrome, some(end)) = text.cut('/') else return none
    if not is_letters(aerodrome, 4) or aerodrome != aerodrome.upper_ascii() { return none }
    Landing { aerodrome, end: try Designator.parse(end) }
  }
}

spec fn are_seen_from(end: Designator, before: [RunwayLine], after: [RunwayLine]) -> Bool {
  before.size == after.size and every index, line in before {
    after[index].quoted == line.quoted and match line.outcome {
      :decoded(runway) => after[index].outcome is :decoded(shown) and shown == runway.seen_from(end)
      :damaged(_) => after[index].outcome == line.outcome
    }
  }
}

pub fn turn_reports(take reports: List<Report>, landing: Landing?) -> List<Report> {
  claim if landing is none { result == old reports }

  // Nothing changes but the runway lines at the landing's aerodrome.
  claim result.size == (old reports).size
  claim every index, before in old reports {
    after = result[index]
    if landing is some(asked) and before.aerodrome == :named(asked.aerodrome) {
      after == Report { ..before, runway_lines: after.runway_lines }
        and are_seen_from(asked.end, before.runway_lines, after.runway_lines)
    } else {
      after == before
    }
  }

  wanted = landing else return reports
  var turned = reports
  for edit report in turned {
    if report.aerodrome.name() == wanted.aerodrome {
      turn_lines(edit report.runway_lines, wanted.end)
    }
  }

  turned
}

fn turn_lines(edit lines: List<RunwayLine>, end: Designator) {
  claim are_seen_from(end, old lines, lines)

  for edit line in lines {
    if edit line.outcome is :decoded(runway) { runway = runway.seen_from(end) }
  }
}

// Says whether a decoded line names either end of this runway, at this aerodrome.
pub fn Landing.has_line_in(self, reports: [Report]) -> Bool {
  claim result == any report in reports {
    report.aerodrome == :named(@aerodrome) and any line in report.runway_lines {
      line.outcome is :decoded(runway)
        and (runway.designator == @end or runway.designator == @end.other_end())
    }
  }

  reports.any(report => {
    report.aerodrome.name() == @aerodrome and report.runway_lines.any(line => {
      line.outcome is :decoded(runway) and runway.designator.lower_end() == @end.lower_end()
    })
  })
}
