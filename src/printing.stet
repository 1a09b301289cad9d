// Writes lines, flags and quotations, in the same way for a summary and for the set-aside list.
import printf
import ./concern { Concern, Level }
import ./word { Line }

// A heading and the lines below it.
pub type Section = List<Text>

pub spec fn printed_form(section: [Text]) -> [u8] {
  section.flat_map(line => format_line(line).bytes)
}

pub fn format_sections(all_sections: [Section]) -> Text {
  // Each heading comes out with its own lines below it, and the first section comes first.
  claim every section in all_sections { result.bytes.contains(printed_form(section)) }
  claim if all_sections.first() is some(title) { result.bytes.starts_with(printed_form(title)) }

  var output = ""
  for index, section in all_sections {
    if index > 0 { output.add("\n") }
    output.add(format_section(section))
  }

  output
}

pub fn format_section(section: Section) -> Text {
  claim result.bytes == printed_form(section)

  var output = ""
  for line in section { output.add(format_line(line)) }
  output
}

// All of the input's text passes through here, so none of it can drive the terminal.
pub fn format_line(line: Str) -> Text { "{printf.replace_control_chars(line)}\n" }

// Lists the concerns, and then quotes the lines that they're about.
pub fn explain(concerns: [Concern], quoted: [Line]) -> List<Text> {
  if concerns.is_empty() { return [] }
  concerns.map(concern => notice(concern.level, concern.message)) + quote_lines(quoted)
}

pub fn notice(level: Level, message: Str) -> Text { "{level.label}: {message}." }

pub fn quote_lines(lines: [Line]) -> List<Text> { lines.map(line => quote(line.number, line.text)) }

pub fn quote(line_number: Int, text: Str) -> Text { "line {line_number}: {text}" }
