// Lays out a runway's thirds, one to a row.
import unicode
import ./designator { Designator }
import ./surface { Surface }
import ./thirds { Code, Millimeters, Percent, Third, Thirds }

// `start` is the end that the thirds are counted from, if that's known.
pub fn format_thirds(thirds: Thirds, start: Designator?) -> Text {
  unicode.format_table(rows(thirds, place_names(start)), [])
}

fn place_names(start: Designator?) -> [Text; 3] {
  // The first third lies at the end that the line names, and no end is named if that's in doubt.
  claim result[1] == "2 (middle)"
  claim match start {
    some(end) =>
      result[0] == "1 ({end.name()} end)" and result[2] == "3 ({end.other_end().name()} end)"
    none => result[0] == "1" and result[2] == "3"
  }

  match start {
    some(end) => ["1 ({end.name()} end)", "2 (middle)", "3 ({end.other_end().name()} end)"]
    none => ["1", "2 (middle)", "3"]
  }
}

fn rows(thirds: Thirds, places: [Text; 3]) -> List<List<Text>> {
  // The harm: a dispatcher sees a number where the airport gave no depth, or the other way around.
  claim result.size == 4 and result[0] == ["Third", "Code", "Coverage", "Depth", "Surface"]
  claim every index in 0..3 {
    result[index + 1].size == 5
      and (result[index + 1][3] == "not reported") == (thirds[index].depth is none)
  }

  // Each row is made from its own third, and a depth is shown as it was reported.
  claim every index in 0..3 {
    result[index + 1] == row(places[index], thirds[index])
      and if thirds[index].depth is some(millimeters) { result[index + 1][3] == "{millimeters} mm" }
  }

  [
    ["Third", "Code", "Coverage", "Depth", "Surface"],
    row(places[0], thirds[0]),
    row(places[1], thirds[1]),
    row(places[2], thirds[2]),
  ]
}

// The braking action for each code from 0 to 6. This repeats code_meaning, to check it.
const braking_actions = [
  "less than poor", "poor", "medium to poor", "medium", "good to medium", "good", "dry",
]

fn row(place: Str, third: Third) -> List<Text> {
  // Each cell says what its third holds.
  claim result.size == 5 and result[0] == place
  claim match third.code {
    some(code) => result[1] == "{code} {braking_actions[code]}"
    none => result[1] == "not reported"
  }

  claim match third.coverage {
    some(percent) => result[2] == "{percent}%"
    none => result[2] == "not reported"
  }

  claim match third.depth {
    some(millimeters) => result[3] == "{millimeters} mm"
    none => result[3] == "not reported"
  }

  claim match third.surface {
    :standard(condition) => result[4] == condition.words.lower_ascii()
    :nonstandard(description) => result[4] == "\"{description}\""
    :not_reported => result[4] == "not reported"
  }

  [
    place,
    code_text(third.code),
    coverage_text(third.coverage),
    depth_text(third.depth),
    surface_text(third.surface),
  ]
}

// A code stands for the braking action that a pilot can expect.
table code_meaning(code: Code) -> Str {
  6 => "dry"
  5 => "good"
  4 => "good to medium"
  3 => "medium"
  2 => "medium to poor"
  1 => "poor"
  0 => "less than poor"
}

pub fn code_text(code: Code?) -> Text {
  if code is some(number) { "{number} {code_meaning(number)}" } else { "not reported" }
}

fn coverage_text(coverage: Percent?) -> Text {
  if coverage is some(percent) { "{percent}%" } else { "not reported" }
}

fn depth_text(depth: Millimeters?) -> Text {
  if depth is some(millimeters) { "{millimeters} mm" } else { "not reported" }
}

fn surface_text(surface: Surface) -> Text {
  match surface {
    :not_reported => "not reported"
    :standard(condition) => condition.words.lower_ascii()
    :nonstandard(description) => "\"{description}\""
  }
}

test "each third has its own row" {
  thirds: Thirds = [
    Third { code: 0, coverage: 100, depth: none, surface: :standard(:wet_ice) },
    Third { code: 4, coverage: none, depth: 0, surface: :nonstandard("MUD") },
    Third { code: none, coverage: 25, depth: 12, surface: :not_reported },
  ]
  expect format_thirds(thirds, Designator.parse("09L")) == """
    Third        Code              Coverage      Depth         Surface
    1 (09L end)  0 less than poor  100%          not reported  wet ice
    2 (middle)   4 good to medium  not reported  0 mm          "MUD"
    3 (27R end)  not reported      25%           12 mm         not reported

    """
}
