// Writes the summary that the dispatcher reads.
import printf
import ./concern { Concern, Level }
import ./designator { Designator }
import ./report { Report, RunwayLine }
import ./runway { Runway }
import ./source { Line }
import ./thirds_table { format_thirds }

// A heading and the lines below it.
type Section = List<Text>

pub fn summarize(reports: [Report]) -> Text {
  var output = ""
  for report in reports {
    if not output.is_empty() { output.add("\n") }
    for index, section in sections(report) {
      if index > 0 { output.add("\n") }

      // All of the input's text passes through here, so none of it can drive the terminal.
      for line in section { output.add("{printf.replace_control_chars(line)}\n") }
    }
  }

  output
}

fn sections(report: Report) -> List<Section> {
  var all_sections: List<Section> = [title_section(report)]
  for line in report.runway_lines { all_sections.push(runway_section(line)) }
  if not report.free_text.is_empty() {
    all_sections.push(
      section(
        "Not decoded, shown as written",
        report.free_text.map(text => quote(text.line_number, text.written)),
      )
    )
  }

  all_sections
}

fn section(heading: Str, body: [Text]) -> Section {
  var lines: Section = [heading]
  for line in body { lines.push("  {line}") }
  lines
}

fn title_section(report: Report) -> Section {
  var title: Text = report.aerodrome else "Aerodrome not given"
  if report.serial is some(serial) { title.add(", SNOWTAM {serial}") }
  if report.is_correction { title.add(" (correction)") }
  if report.flag_count() > 0 {
    title.add(", {report.flag_count().with_noun("flag", "flags")} (!!)")
  }

  var lines: Section = ["=== {title} ==="]
  for finding in report.findings { lines.append(explain([finding.concern], finding.quoted)) }
  lines
}

fn runway_section(line: RunwayLine) -> Section {
  match line.outcome {
    :decoded(runway) =>
      section(runway_heading(runway), explain(runway.concerns, line.quoted) + runway_body(runway))
    :damaged(damage) =>
      section("Runway line", [notice(:unreadable, damage.message)] + quote_lines(line.quoted))
  }
}

fn runway_heading(runway: Runway) -> Text {
  when = if runway.assessed is some(time) {
    "assessed {time.describe()}"
  } else {
    "time of assessment unknown"
  }

  "Runway {runway.designator.name()}, {when}"
}

fn runway_body(runway: Runway) -> List<Text> {
  start: Designator? = if runway.concerns.has(:which_end) { none } else { runway.designator }
  var lines = match runway.conditions {
    :certain(thirds) => owned_lines(format_thirds(thirds, start))
    :two_ways(as_coverage, as_depth) => section(
      "If the numbers are coverage:",
      owned_lines(format_thirds(as_coverage, start)),
    ) + section("If the numbers are depth:", owned_lines(format_thirds(as_depth, start)))
  }

  if runway.cleared_width is some(meters) { lines.push("The codes apply to a width of {meters} m") }
  lines
}

fn owned_lines(text: Str) -> List<Text> { text.lines().map(line => copy line) }

// Lists the concerns, and then quotes the lines that they're about.
fn explain(concerns: [Concern], quoted: [Line]) -> List<Text> {
  if concerns.is_empty() { return [] }
  concerns.map(concern => notice(concern.level, concern.message)) + quote_lines(quoted)
}

fn notice(level: Level, message: Str) -> Text { "{level.label}: {message}." }

fn quote_lines(lines: [Line]) -> List<Text> { lines.map(line => quote(line.number, line.text)) }

fn quote(line_number: Int, text: Str) -> Text { "line {line_number}: {text}" }
