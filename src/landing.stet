// Turns one runway's lines round, so that they're shown in the direction of landing.
import ./designator { Designator }
import ./report { Report, RunwayLine }
import ./source { is_letters }

pub data Landing { aerodrome: Text, end: Designator }

pub Landing is Shown {
  fn text(self) -> Text { "{@aerodrome}/{@end.name()}" }
}

pub Landing is FromText {
  misfit = "must be an aerodrome and a runway end in capitals, such as EFHK/22R"

  fn read(text: Str) -> Landing? {
    (aerodrome, some(end)) = text.cut('/') else return none
    if not is_letters(aerodrome, 4) or aerodrome != aerodrome.upper_ascii() { return none }
    Landing { aerodrome, end: try Designator.parse(end) }
  }
}

pub fn turn_reports(take reports: List<Report>, landing: Landing?) -> List<Report> {
  wanted = landing else return reports
  var turned = reports
  for edit report in turned {
    if report.aerodrome == wanted.aerodrome { turn_lines(edit report.runway_lines, wanted.end) }
  }

  turned
}

fn turn_lines(edit lines: List<RunwayLine>, end: Designator) {
  for edit line in lines {
    if edit line.outcome is :decoded(runway) { runway = runway.seen_from(end) }
  }
}

// Says whether a decoded line names either end of this runway, at this aerodrome.
pub fn Landing.has_line_in(self, reports: [Report]) -> Bool {
  reports.any(report => {
    report.aerodrome == @aerodrome and report.runway_lines.any(line => {
      line.outcome is :decoded(runway) and runway.designator.lower_end() == @end.lower_end()
    })
  })
}
