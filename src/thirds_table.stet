// Lays out a runway's thirds, one to a row.
import unicode
import ./designator { Designator }
import ./surface { Surface }
import ./thirds { Code, Millimeters, Percent, Third, Thirds }

// `start` is the end that the thirds are counted from, if that's known.
pub fn format_thirds(thirds: Thirds, start: Designator?) -> Text {
  places: [Text; 3] = match start {
    some(end) => ["1 ({end.name()} end)", "2 (middle)", "3 ({end.other_end().name()} end)"]
    none => ["1", "2 (middle)", "3"]
  }

  unicode.format_table(rows(thirds, places), [])
}

fn rows(thirds: Thirds, places: [Text; 3]) -> List<List<Text>> {
  // The harm: a dispatcher sees a number where the airport gave no depth, or the other way around.
  claim result.size == 4 and result[0].size == 5 and result[0][3] == "Depth"
  claim every index in 0..3 {
    result[index + 1].size == 5
      and (result[index + 1][3] == "not reported") == (thirds[index].depth is none)
  }

  // Each row is made from its own third, and a depth is shown as it was reported.
  claim every index in 0..3 {
    result[index + 1] == row(places[index], thirds[index])
      and if thirds[index].depth is some(millimeters) { result[index + 1][3] == "{millimeters} mm" }
  }

  [
    ["Third", "Code", "Coverage", "Depth", "Surface"],
    row(places[0], thirds[0]),
    row(places[1], thirds[1]),
    row(places[2], thirds[2]),
  ]
}

fn row(place: Str, third: Third) -> List<Text> {
  [
    place,
    code_text(third.code),
    coverage_text(third.coverage),
    depth_text(third.depth),
    surface_text(third.surface),
  ]
}

// A code stands for the braking action that a pilot can expect.
table code_meaning(code: Code) -> Str {
  6 => "dry"
  5 => "good"
  4 => "good to medium"
  3 => "medium"
  2 => "medium to poor"
  1 => "poor"
  0 => "less than poor"
}

fn code_text(code: Code?) -> Text {
  if code is some(number) { "{number} {code_meaning(number)}" } else { "not reported" }
}

fn coverage_text(coverage: Percent?) -> Text {
  if coverage is some(percent) { "{percent}%" } else { "not reported" }
}

fn depth_text(depth: Millimeters?) -> Text {
  if depth is some(millimeters) { "{millimeters} mm" } else { "not reported" }
}

fn surface_text(surface: Surface) -> Text {
  match surface {
    :not_reported => "not reported"
    :standard(condition) => condition.words.lower_ascii()
    :nonstandard(description) => "\"{description}\""
  }
}

test "each third has its own row" {
  thirds: Thirds = [
    Third { code: 0, coverage: 100, depth: none, surface: :standard(:wet_ice) },
    Third { code: 4, coverage: none, depth: 0, surface: :nonstandard("MUD") },
    Third { code: none, coverage: 25, depth: 12, surface: :not_reported },
  ]
  expect format_thirds(thirds, Designator.parse("09L")) == """
    Third        Code              Coverage      Depth         Surface
    1 (09L end)  0 less than poor  100%          not reported  wet ice
    2 (middle)   4 good to medium  not reported  0 mm          "MUD"
    3 (27R end)  not reported      25%           12 mm         not reported

    """
}
