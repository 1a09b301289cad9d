// What one message says, once it's been read.
import ./aerodrome { Aerodrome }
import ./assessed { Assessed }
import ./concern { Concern }
import ./remark { Remark, Subject }
import ./runway { Runway }
import ./thirds { Damage }
import ./word { Line, Word }

pub type Outcome = decoded(Runway) | damaged(Damage)

pub data RunwayLine { outcome: Outcome, quoted: List<Line> }

// A remark that isn't decoded.
pub data FreeText { line_number: Int, written: Text, subjects: List<Subject> }

// A concern about a whole message.
pub data Finding { concern: Concern, quoted: List<Line> }

// How a message begins, after any heading. This says nothing about whether its bracket is closed.
pub type Opening =
  | no_bracket
  | bracket
  | text_then_bracket  // The text may be no part of it, as when a remark cites its heading.

pub data Report {
  aerodrome: Aerodrome = :not_given,
  serial: Text? = none,
  heading_time: Assessed? = none,
  is_correction: Bool = false,
  opening: Opening = :no_bracket,
  runway_lines: List<RunwayLine> = [],
  remarks: List<Remark> = [],
  free_text: List<FreeText> = [],
  stray_lines: List<FreeText> = [],  // runway lines and remarks that may not be its own
  findings: List<Finding> = [],
  words: [Word] = [],  // all of the message, apart from its teletype envelope
}

pub fn Report.is_other_text(self) -> Bool {
  @aerodrome is :not_given and @serial is none and @runway_lines.is_empty() and @remarks.is_empty()
}

// Looks at the concerns about the whole message, and at those about its decoded lines.
pub fn Report.has_concern(self, matches: fn(Concern) -> Bool) -> Bool {
  @findings.any(finding => matches(finding.concern)) or @runway_lines.any(line => {
    line.outcome is :decoded(runway) and runway.concerns.any(concern => matches(concern))
  })
}

// Says that a line of the report is damaged, or that something has a concern that's more than a
// note.
pub spec fn Report.has_flag(self) -> Bool {
  (any finding in @findings { finding.concern.level != :note }) or any line in @runway_lines {
    match line.outcome {
      :decoded(runway) => any concern in runway.concerns { concern.level != :note }
      :damaged(_) => true
    }
  }
}

pub fn Report.flag_count(self) -> Int {
  claim (result > 0) == @has_flag()

  @findings.count(finding => finding.concern.level.is_flag)
    + @runway_lines.count(line => line.is_flagged())
}

fn RunwayLine.is_flagged(self) -> Bool {
  match @outcome {
    :decoded(runway) => runway.concerns.any(concern => concern.level.is_flag)
    :damaged(_) => true
  }
}
