// Builds one message's report from its headers, runway lines and sentences.
import ./concern { Concern }
import ./extent { has_unclear_break }
import ./landmarks { Header, HeaderKind, holds_codes, holds_notam, is_aerodrome, starts_remark }
import ./remark { decode_sentence, subjects_named }
import ./report { Finding, FreeText, Report, RunwayLine }
import ./runway { read_runway }
import ./shapes { is_letters, is_number }
import ./word { Line, Word, lines_of }

// What a run of words was taken for, if it isn't a header. A lone word is an unknown one that has
// joined the last description from the next line.
pub type Piece = runway_line(has_lone_word: Bool) | standard_remarks | free_text

// A report that's still being read.
pub type Draft {
  report: Report = Report {},
  last_header: HeaderKind? = none,
  header_lines: List<Line> = [],
  last_line: Line? = none,
  is_inside_brackets: Bool = false,  // Its bracket has opened, and hasn't closed yet.
  has_other_text: Bool = false,      // Some words since its last name weren't understood.
  interrupts_message: Bool = false,  // Its aerodrome was named inside another message's brackets.
}

pub fn Draft.new() -> Draft { Draft {} }

pub fn Draft.has_only_free_text(self) -> Bool { @last_header is none and @report.is_other_text() }

fn Draft.is_named_again_by(self, header: Header) -> Bool {
  header.aerodrome is some(name) and @report.aerodrome.name() == name
}

pub fn Draft.is_continued_by(self, header: Header) -> Bool {
  match header.kind {
    :routing | :heading | :closing => false
    :snowtam => @last_header == :heading
      and @report.runway_lines.is_empty()
      and (header.serial is none or header.serial == @report.serial)
    :aerodrome => @is_named_again_by(header)
      or (@last_header == :snowtam
        and @report.aerodrome is :not_given
        and @report.runway_lines.is_empty()
        and @report.remarks.is_empty())
  }
}

// Begins the draft that `header` opens. Open text is a sentence that may not have ended yet.
pub fn Draft.successor(self, header: Header, words: [Word], follows_open_text: Bool) -> Draft {
  from words

  var next = Draft {}
  if header.kind is not :aerodrome { return next }
  if @is_inside_brackets or @interrupts_message {
    next.interrupts_message = true
  } else if follows_open_text and not @report.runway_lines.is_empty() {
    next.add_finding(:aerodrome_or_text, lines_of(words))
  }

  next
}

pub fn Draft.close(edit self, bracket: Word) {
  from bracket

  if @interrupts_message {
    // The bracket may be that of the message before, and then the name was only one of its words.
    @add_finding(:aerodrome_or_text, @header_lines)
  } else if not @is_inside_brackets and @report != Report {} {
    @add_finding(:unopened, [bracket.line])
  }

  @is_inside_brackets = false
}

// Outside brackets, text that we didn't understand may have named another airport.
fn Draft.may_have_left_aerodrome(self) -> Bool { @has_other_text and not @is_inside_brackets }

pub fn Draft.add_header(edit self, header: Header, words: [Word]) {
  from words

  @last_line = words.last()?.line
  if header.aerodrome is not none { @has_other_text = false }
  if header.kind is :aerodrome and @is_named_again_by(header) { return }
  @last_header = header.kind
  for line in lines_of(words) { @header_lines.push_unique(line) }
  if words[0].text.starts_with("(") {
    // A heading may end in a group of three letters that we don't know, such as CCA.
    has_text = not @report.remarks.is_empty()
      or @report.free_text.any(text => not is_letters(text.written, 3))
    @report.opening = if has_text { :text_then_bracket } else { :bracket }
    @is_inside_brackets = true
  }

  if header.is_correction { @report.is_correction = true }
  if header.serial is not none { @report.serial = header.serial }
  if header.time is not none { @report.heading_time = header.time }

  // Only the word SNOWTAM after a heading can bring a second name. Any other begins a new draft.
  name = header.aerodrome else return
  if @report.aerodrome is :named(earlier) and earlier != name {
    @report.aerodrome = :disputed(earlier, name)
    @report.findings.push(Finding { concern: :which_aerodrome, quoted: @header_lines })
  } else {
    @report.aerodrome = :named(name)
  }
}

pub fn Draft.add(edit self, piece: Piece, words: [Word]) {
  from words

  match piece {
    :runway_line(_) => @add_runway_line(words)
    :standard_remarks | :free_text => @add_sentence(words)
  }

  if @may_name_aerodrome(piece, words) { @has_other_text = true }
  if @may_be_stray(piece, words) { @report.stray_lines.push(as_free_text(words)) }
  @last_line = words.last()?.line
}

// Says whether the piece that was just added may hold the name of another aerodrome.
fn Draft.may_name_aerodrome(self, piece: Piece, words: [Word]) -> Bool {
  match piece {
    :runway_line(has_lone_word) => {
      // What stands in place of the time or the runway may be a name.
      has_odd_start = @report.runway_lines.last() is some(line)
        and line.outcome is :damaged(:runway)
        and not is_number(words[0].text)
      has_odd_start or has_lone_word or words.any(word => is_aerodrome(word.text))
    }
    :standard_remarks => false

    // Text at the top of a nameless report can't come between two airports.
    :free_text => @report.aerodrome is not :not_given
      or not @report.runway_lines.is_empty()
      or not @report.remarks.is_empty()
  }
}

// Says whether the piece that was just added may not be this message's, although it isn't kept as
// free text.
fn Draft.may_be_stray(self, piece: Piece, words: [Word]) -> Bool {
  match piece {
    :runway_line(_) => @may_end_in_notice(words)

    // The heading may only be cited, and then the remark goes on from the message above.
    :standard_remarks => @last_header == :heading and @report.runway_lines.is_empty()
    :free_text => false
  }
}

// Another airport's notice can pass for a damaged runway line, or for the end of a description.
fn Draft.may_end_in_notice(self, words: [Word]) -> Bool {
  line = @report.runway_lines.last() else return false
  is_garbled = match line.outcome {
    :decoded(runway) =>
      runway.conditions.readings().any(thirds => thirds[2].surface is :nonstandard(_))
    :damaged(_) => true
  }

  runs_on = words[1..].any(word => word.starts_line or starts_remark(word.text))
  is_garbled and (runs_on or @has_other_text) and not @is_inside_brackets
}

fn Draft.add_runway_line(edit self, words: [Word]) {
  from words

  // The line is kept whether or not it's damaged, and the lines before it are left alone.
  claim @report.runway_lines.size == (old @report.runway_lines).size + 1
  claim (old @report.runway_lines).is_prefix_of(@report.runway_lines)
  claim @report.aerodrome == old @report.aerodrome

  // It's kept with its own words' values, and with their lines to quote.
  claim @report.runway_lines.last() is some(line)
    and line.quoted == lines_of(words)
    and match line.outcome {
      :decoded(runway) => read_runway(words) returns read_alone
        and runway.designator == read_alone.designator
        and runway.conditions == read_alone.conditions
        and read_alone.concerns.is_prefix_of(runway.concerns)
      :damaged(_) => not (read_runway(words) returns _)
    }

  quoted = lines_of(words)
  var runway = read_runway(words) catch damage {
    @report.runway_lines.push(RunwayLine { outcome: :damaged(damage), quoted })
    return
  }

  if @may_have_left_aerodrome() { runway.add_concern(:after_other_text) }

  last_slash = words.find_last_where(word => word.text.has('/')) else 0
  if words[last_slash + 1..].any(word => word.follows_blank_line) {
    runway.add_concern(:after_blank_line)
  }

  if quoted.size > 1 { runway.add_concern(:wrapped) }
  @report.runway_lines.push(RunwayLine { outcome: :decoded(runway), quoted })
}

fn Draft.add_sentence(edit self, words: [Word]) {
  from words

  // A sentence is kept as its remarks or else word for word, and nothing before it is lost.
  claim @report.runway_lines == old @report.runway_lines
  claim match decode_sentence(words) {
    some(remarks) => @report.remarks == old @report.remarks + remarks
      and @report.free_text == old @report.free_text
    none => @report.remarks == old @report.remarks
      and @report.free_text.last() is some(text)
      and @report.free_text == old @report.free_text + [text]
      and text.written == words.map(word => word.written).join(" ")
  }

  if decode_sentence(words) is some(remarks) {
    @report.remarks.append(remarks)
    if @may_have_left_aerodrome() { @add_finding(:after_other_text, lines_of(words)) }
    return
  }

  if holds_codes(words) { @add_finding(:codes_in_text, lines_of(words)) }
  if has_unclear_break(words) { @add_finding(:one_remark_or_two, lines_of(words)) }
  @report.free_text.push(as_free_text(words))
}

fn as_free_text(words: [Word]) -> FreeText {
  FreeText {
    line_number: words[0].line.number,
    written: words.map(word => word.written).join(" "),
    subjects: subjects_named(words),
  }
}

// A sentence that lies on one line can raise two kinds of flag: codes_in_text and after_other_text.
// So an earlier flag for that line is among the last two, and a long message's others needn't be
// searched.
const flag_kinds_per_line = 2

// Several sentences on one line get one flag of each kind, so that the line isn't quoted for each.
pub fn Draft.add_finding(edit self, concern: Concern, take quoted: List<Line>) {
  from quoted

  finding = Finding { concern, quoted }
  if not @report.findings.last_items(flag_kinds_per_line).has(finding) {
    @report.findings.push(finding)
  }
}

// Returns the report, or nothing if the draft is empty.
pub fn Draft.finish(take self, words: [Word]) -> List<Report> {
  // Nothing that was read is dropped, or moved to another aerodrome.
  claim match result {
    [] => old @report == Report {}
    [finished] => finished.aerodrome == old @report.aerodrome
      and finished.remarks == old @report.remarks
      and finished.free_text == old @report.free_text
      and (old @report.findings).is_prefix_of(finished.findings)
      and are_kept(old @report.runway_lines, finished.runway_lines)
    else => false
  }

  var report = take @report
  if @last_header is none and report == Report {} { return [] }
  if @last_header is not none and report.runway_lines.is_empty() {
    report.findings.push(Finding { concern: :no_runways, quoted: @header_lines })
  }

  // A NOTAM's last bracket only seems to close a message that was cut short above it.
  is_unclosed = @is_inside_brackets or (report.opening is :bracket and holds_notam(words))
  if is_unclosed and @last_line is some(line) {
    report.findings.push(Finding { concern: :unclosed, quoted: [line] })
  }

  flag_repeats(edit report.runway_lines)
  report.words = words
  [report]
}

// Says that the lines are the same, apart from any concerns that were added.
spec fn are_kept(before: [RunwayLine], after: [RunwayLine]) -> Bool {
  before.size == after.size and every index, line in before {
    after[index].quoted == line.quoted and match line.outcome {
      :decoded(runway) => after[index].outcome is :decoded(kept)
        and kept.designator == runway.designator
        and kept.conditions == runway.conditions
        and runway.concerns.is_prefix_of(kept.concerns)
      :damaged(_) => after[index].outcome == line.outcome
    }
  }
}

fn flag_repeats(edit runway_lines: List<RunwayLine>) {
  claim are_kept(old runway_lines, runway_lines)

  var counts = Map<Text, Int>()
  for line in runway_lines {
    if line.outcome is :decoded(runway) { counts.increment(runway.designator.lower_end().name()) }
  }

  for edit line in runway_lines {
    if edit line.outcome is :decoded(runway)
        and counts.get(runway.designator.lower_end().name()) != 1 {
      runway.add_concern(:repeated_runway)
    }
  }
}
