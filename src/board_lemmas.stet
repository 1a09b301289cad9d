// Rules that compare two rows of the board. They're proved, and are never run.
part of board

// The harm: a runway looks better or fresher from one end than from the other.
pub proof fn turning_keeps_lowest_age_and_status(
  bare: Row,
  runway: Runway,
  end: Designator,
  at: BriefingTime,
) {
  claim if runway_row(bare, runway, at) returns plain
      and runway_row(bare, runway.seen_from(end), at) returns turned {
    plain.codes is some(before)
      and turned.codes is some(after)
      and lowest(after) == lowest(before)
      and turned.age == plain.age
      and turned.status == plain.status
  }
}
