// How a message reads, apart from its layout. Line breaks and full stops can make the same words
// read differently.
import ./assessed { Assessed }
import ./concern { Concern }
import ./conditions { Conditions }
import ./designator { Designator }
import ./remark { Remark }
import ./report { Report, RunwayLine }
import ./thirds { Damage }

pub data LineValues {
  designator: Designator,
  assessed: Assessed?,
  conditions: Conditions,
  cleared_width: Int?,
}

// Each kind of flag is listed once and in a fixed order, since wrapping can change how often it's
// raised.
pub data Reading {
  serial: Text? = none,
  heading_time: Assessed? = none,
  is_correction: Bool = false,
  lines: List<LineValues> = [],
  remarks: List<Remark> = [],
  flags: List<Concern> = [],
  damage: List<Damage> = [],
}

pub fn reading_of(report: Report) -> Reading {
  claim report.has_flag() == (result.flags.size > 0 or result.damage.size > 0)

  Reading {
    serial: report.serial,
    heading_time: report.heading_time,
    is_correction: report.is_correction,
    lines: report.runway_lines.filter_map(line => values_of(line)),
    remarks: report.remarks,
    flags: Concern.all.filter(kind => {
      kind.level.is_flag and report.has_concern(concern => concern == kind)
    }),
    damage: Damage.all.filter(damage => has_damage(report, damage)),
  }
}

// The harm: a copy with a flag is set aside as a repeat of one that looks clean.
pub proof fn a_repeat_hides_no_flag(first: Report, again: Report) {
  claim if reading_of(first) == reading_of(again) { first.has_flag() == again.has_flag() }
}

// The values are as written, so turning a line round doesn't change what's a repeat.
fn values_of(line: RunwayLine) -> LineValues? {
  :decoded(shown) = line.outcome else return none
  runway = shown.seen_from(shown.written_end)
  LineValues {
    designator: runway.designator,
    assessed: runway.assessed,
    conditions: runway.conditions,
    cleared_width: runway.cleared_width,
  }
}

fn has_damage(report: Report, damage: Damage) -> Bool {
  report.runway_lines.any(line => line.outcome == :damaged(damage))
}
