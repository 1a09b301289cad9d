// What lies on one third of a runway, which is item G of a SNOWTAM.

// The format's descriptions, and the two that Europe adds at the end. A depth is reported only for
// a loose contaminant.
pub table Condition          | words: Str                          | has_depth: Bool {
  dry                        | "DRY"                               | false
  wet                        | "WET"                               | false
  frost                      | "FROST"                             | false
  ice                        | "ICE"                               | false
  wet_ice                    | "WET ICE"                           | false
  compacted_snow             | "COMPACTED SNOW"                    | false
  standing_water             | "STANDING WATER"                    | true
  slush                      | "SLUSH"                             | true
  dry_snow                   | "DRY SNOW"                          | true
  wet_snow                   | "WET SNOW"                          | true
  dry_snow_on_ice            | "DRY SNOW ON TOP OF ICE"            | true
  wet_snow_on_ice            | "WET SNOW ON TOP OF ICE"            | true
  dry_snow_on_compacted_snow | "DRY SNOW ON TOP OF COMPACTED SNOW" | true
  wet_snow_on_compacted_snow | "WET SNOW ON TOP OF COMPACTED SNOW" | true
  water_on_compacted_snow    | "WATER ON TOP OF COMPACTED SNOW"    | true
  slippery_wet               | "SLIPPERY WET"                      | false
  specially_prepared         | "SPECIALLY PREPARED WINTER RUNWAY"  | false
}

pub type Surface = not_reported | standard(Condition) | nonstandard(Text)

// Only a whole description matches, so SLUSH ON TOP OF ICE is never taken for SLUSH.
pub fn Surface.from_description(description: Str) -> Surface {
  claim result.description() == description

  if description == "NR" { return :not_reported }
  for condition in Condition.all {
    if condition.words == description { return :standard(condition) }
  }

  :nonstandard(description)
}

// Returns the words that stand for this surface in a SNOWTAM.
pub fn Surface.description(self) -> Str {
  match self {
    :not_reported => "NR"
    :standard(condition) => condition.words
    :nonstandard(description) => description
  }
}

// A depth can only be ruled out on a surface that we know.
pub fn Surface.may_have_depth(self) -> Bool {
  match self {
    :standard(condition) => condition.has_depth
    :not_reported | :nonstandard(_) => true
  }
}

test "each standard description is recognized" {
  condition = each(Condition.all)
  expect Surface.from_description(condition.words) == :standard(condition)
}

expect Surface.from_description("NR") == :not_reported
expect Surface.from_description("SLUSH ON TOP OF ICE") == :nonstandard("SLUSH ON TOP OF ICE")
