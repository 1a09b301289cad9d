// Writes the summary that the dispatcher reads.
import ./designator { Designator }
import ./printing { Section, explain, format_sections, notice, quote, quote_lines }
import ./remark { Remark, Subject }
import ./report { Report, RunwayLine }
import ./runway { Runway }
import ./thirds { Thirds }
import ./thirds_table { format_thirds }

pub fn summarize(reports: [Report]) -> Text {
  // No report is left out, and each is printed in one piece.
  claim every report in reports { result.contains(format_sections(sections(report))) }

  var output = ""
  for report in reports {
    if not output.is_empty() { output.add("\n") }
    output.add(format_sections(sections(report)))
  }

  output
}

spec fn shows(section: [Text], line: [u8]) -> Bool {
  any shown in section { shown.bytes == "  ".bytes + line }
}

// Says that a section gives each of a runway line's concerns, and then quotes all of its lines.
spec fn explains(section: [Text], line: RunwayLine) -> Bool {
  is_quoted = every quoted in line.quoted {
    shows(section, "line {quoted.number}: {quoted.text}".bytes)
  }

  match line.outcome {
    :decoded(runway) => every concern in runway.concerns {
      shows(section, "{concern.level.label}: {concern.message}.".bytes) and is_quoted
    }
    :damaged(damage) => shows(section, "!! NOT DECODED: {damage.message}.".bytes) and is_quoted
  }
}

spec fn is_headed_by(section: [Text], end: Designator) -> Bool {
  section.size > 0 and section[0].starts_with("Runway {end.name()}, ")
}

spec fn has_under(all_sections: [Section], heading: Str, line: [u8]) -> Bool {
  any section in all_sections {
    section.size > 0 and section[0] == heading and shows(section, line)
  }
}

// Says that a remark about `end` is shown under that end, or under the other with its own named.
spec fn has_under_runway(all_sections: [Section], end: Designator, meaning: Str) -> Bool {
  any section in all_sections {
    (is_headed_by(section, end) and shows(section, meaning.bytes))
      or (is_headed_by(section, end.other_end())
        and shows(section, "For {end.name()}: {meaning}".bytes))
  }
}

fn sections(report: Report) -> List<Section> {
  // The title comes first, and then a section for each runway line, with its flags and quotation.
  claim result.size > report.runway_lines.size and result[0] == title_section(report)
  claim every index, line in report.runway_lines { explains(result[index + 1], line) }
  claim every index, line in report.runway_lines {
    if line.outcome is :decoded(runway) {
      is_headed_by(result[index + 1], runway.designator)
        and every row in runway_body(runway) { shows(result[index + 1], row.bytes) }
    }
  }

  // No remark vanishes. Each is shown under what it's about, or else as written.
  claim every remark in report.remarks {
    match remark.subject {
      :runway(end) => has_under_runway(result, end, remark.meaning)
      :apron => has_under(result, "Aprons", remark.meaning.bytes)
      :taxiway => has_under(result, "Taxiways", remark.meaning.bytes)
      :aerodrome => has_under(result, "Whole aerodrome", remark.meaning.bytes)
    }
  }

  claim every text in report.free_text {
    has_under(
      result,
      "Not decoded, shown as written",
      "line {text.line_number}: {text.written}".bytes,
    )
  }

  var all_sections: List<Section> = [title_section(report)]
  all_sections.append(runway_sections(report))

  // Silence about an apron doesn't mean that it's clear, so an airport always gets this section.
  aprons = remarks_about(report, :apron) + free_text_about(report, :apron)
  if not aprons.is_empty() {
    all_sections.push(section("Aprons", aprons))
  } else if report.aerodrome is not :not_given or not report.runway_lines.is_empty() {
    all_sections.push(section("Aprons", ["No apron report found"]))
  }

  free_text = report.free_text.map(text => quote(text.line_number, text.written))
  optional_sections = [
    ("Taxiways", remarks_about(report, :taxiway)),
    ("Whole aerodrome", remarks_about(report, :aerodrome)),
    ("Not decoded, shown as written", free_text),
  ]
  for (heading, body) in optional_sections {
    if not body.is_empty() { all_sections.push(section(heading, body)) }
  }

  all_sections
}

spec fn has_remarks_of(runways: [Designator], all_sections: [Section], remarks: [Remark]) -> Bool {
  every remark in remarks {
    if remark.subject is :runway(end) and runways.has(end.lower_end()) {
      has_under_runway(all_sections, end, remark.meaning)
    }
  }
}

// A runway's remarks go below its first line, or in a section of their own if it has none.
fn runway_sections(report: Report) -> List<Section> {
  claim result.size >= report.runway_lines.size
  claim every index, line in report.runway_lines { explains(result[index], line) }
  claim every index, line in report.runway_lines {
    if line.outcome is :decoded(runway) {
      is_headed_by(result[index], runway.designator)
        and every row in runway_body(runway) { shows(result[index], row.bytes) }
    }
  }

  claim every remark in report.remarks {
    if remark.subject is :runway(end) { has_under_runway(result, end, remark.meaning) }
  }

  var all_sections = List<Section>(), shown = List<Designator>()
  for line in report.runway_lines {
    // Each runway that has a section so far has all its remarks there.
    invariant has_remarks_of(shown, all_sections, report.remarks)

    match line.outcome {
      :decoded(runway) => {
        var body = explain(runway.concerns, line.quoted) + runway_body(runway)
        if not shown.has(runway.designator.lower_end()) {
          shown.push(runway.designator.lower_end())
          body.append(runway_remarks(report, runway.designator))
        }

        all_sections.push(section(runway_heading(runway), body))
      }
      :damaged(damage) => {
        body = [notice(:unreadable, damage.message)] + quote_lines(line.quoted)
        all_sections.push(section("Runway line", body))
      }
    }
  }

  for remark in report.remarks {
    invariant has_remarks_of(shown, all_sections, report.remarks)

    if remark.subject is :runway(end) and not shown.has(end.lower_end()) {
      shown.push(end.lower_end())
      all_sections.push(
        section("Runway {end.name()}, no conditions decoded", runway_remarks(report, end))
      )
    }
  }

  all_sections
}

// Left, right and landing distance depend on the direction, so a remark about the other end says
// so.
fn runway_remarks(report: Report, end: Designator) -> List<Text> {
  claim every remark in report.remarks {
    if remark.subject is :runway(named) and named.lower_end() == end.lower_end() {
      result.has(if named == end { remark.meaning } else { "For {named.name()}: {remark.meaning}" })
    }
  }

  // The harm: a runway is given a remark that was made about another.
  claim every line in result {
    (any remark in report.remarks {
      remark.subject is :runway(named)
        and ((named == end and line == remark.meaning)
          or (named == end.other_end() and line == "For {named.name()}: {remark.meaning}"))
    })
      or any text in report.free_text {
        text.subjects.has(:runway(end.lower_end())) and line == "Not decoded: {text.written}"
      }
  }

  other_end = end.other_end()
  remarks_about(report, :runway(end))
    + remarks_about(report, :runway(other_end)).map(meaning => "For {other_end.name()}: {meaning}")
    + free_text_about(report, :runway(end.lower_end()))
}

fn remarks_about(report: Report, subject: Subject) -> List<Text> {
  report.remarks.filter(remark => remark.subject == subject).map(remark => remark.meaning)
}

fn free_text_about(report: Report, subject: Subject) -> List<Text> {
  report.free_text
    .filter(text => text.subjects.has(subject))
    .map(text => "Not decoded: {text.written}")
}

fn section(heading: Str, body: [Text]) -> Section {
  claim result.size == body.size + 1 and result[0] == heading
  claim every index, line in body { result[index + 1] == "  {line}" }
  claim every line in body { shows(result, line.bytes) }

  var lines: Section = [heading]
  for line in body { lines.push("  {line}") }
  lines
}

fn title_section(report: Report) -> Section {
  claim result.size > 0
  claim if report.aerodrome is :named(name) { result[0].starts_with("=== {name}") }
  claim if report.aerodrome is :disputed(one, other) {
    result[0].starts_with("=== {one} or {other}")
  }

  claim if report.has_flag() { result[0].ends_with(" (!!) ===") }

  // Each concern about the whole message is given, and its lines are quoted.
  claim every finding in report.findings {
    result.has("{finding.concern.level.label}: {finding.concern.message}.")
      and every quoted in finding.quoted { result.has("line {quoted.number}: {quoted.text}") }
  }

  var title = message_name(report)
  if report.is_correction { title.add(" (correction)") }
  if report.flag_count() > 0 {
    title.add(", {report.flag_count().with_noun("flag", "flags")} (!!)")
  }

  var lines: Section = ["=== {title} ==="]
  for finding in report.findings { lines.append(explain([finding.concern], finding.quoted)) }
  lines
}

pub fn message_name(report: Report) -> Text {
  var name: Text = report.aerodrome.label()
    else if report.is_other_text() { "Other text" } else { "Aerodrome not given" }
  if report.serial is some(serial) { name.add(", SNOWTAM {serial}") }
  name
}

fn runway_heading(runway: Runway) -> Text {
  when = if runway.assessed is some(time) {
    "assessed {time.describe()}"
  } else {
    "time of assessment unknown"
  }

  "Runway {runway.designator.name()}, {when}"
}

fn runway_body(runway: Runway) -> List<Text> {
  // The harm: one of two readings is shown as fact, or under the other's label.
  claim if runway.conditions is :two_ways(as_coverage, as_depth) {
    first = section("If the numbers are coverage:", table_lines(runway, as_coverage))
    second = section("If the numbers are depth:", table_lines(runway, as_depth))
    (first + second).is_prefix_of(result)
  }

  claim if runway.conditions is :certain(thirds) {
    table_lines(runway, thirds).is_prefix_of(result)
  }

  var lines = match runway.conditions {
    :certain(thirds) => table_lines(runway, thirds)
    :two_ways(as_coverage, as_depth) => section(
      "If the numbers are coverage:",
      table_lines(runway, as_coverage),
    ) + section("If the numbers are depth:", table_lines(runway, as_depth))
  }

  if runway.cleared_width is some(meters) { lines.push("The codes apply to a width of {meters} m") }
  lines
}

fn table_lines(runway: Runway, thirds: Thirds) -> List<Text> {
  start: Designator? = if runway.concerns.has(:which_end) { none } else { runway.designator }
  format_thirds(thirds, start).lines().map(line => copy line)
}
