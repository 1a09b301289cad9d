import ./source { split_words }

fn read(line: Str) -> Runway { read_runway(split_words(line)) }

fn surfaces(line: Str) -> List<Text> {
  read(line).conditions.readings()[0].map(third => copy third.surface.description())
}

test "a line with every item" {
  runway = read("02170225 09C 2/3/3 75/100/100 06/12/12 SLUSH/WET SNOW/WET SNOW 35")
  expect runway.designator.name() == "09C"
  expect runway.assessed?.describe() == "17 Feb 02:25 UTC"
  expect runway.conditions
    == read_conditions("2/3/3", ["75/100/100", "06/12/12"], "SLUSH/WET SNOW/WET SNOW")
  expect runway.cleared_width == 35
  expect runway.concerns == []
}

test "long descriptions stay with their thirds, whatever else is there" {
  time = each("02170225 ", "", "02170225 rwy ")
  groups = each("", "NR/NR/NR", "03/NR/10", "25/50/75 03/NR/10", "25 / 50 / 75  03/ NR /10")
  width = each("", " 40")
  expect surfaces(
    "{time}09 3/1/0 {groups} dry snow on top of compacted snow / WET ICE/WET SNOW ON TOP OF ICE{width}"
  ) == ["DRY SNOW ON TOP OF COMPACTED SNOW", "WET ICE", "WET SNOW ON TOP OF ICE"]
}

test "descriptions may all be NR" {
  runway = read("02170225 09 3/3/3 25/50/75 03/04/05 NR/NR/NR 30")
  expect runway.conditions == read_conditions("3/3/3", ["25/50/75", "03/04/05"], "NR/NR/NR")
  expect runway.concerns == []
}

test "each concern is raised" {
  cases: List<(Text, List<Concern>)> = [
    ("09 2/2/2 25/25/50 SLUSH/SLUSH/SLUSH", [:coverage_or_depth]),
    ("09 5/5/5 100/100/100 WET/WET/WET", [:read_as_coverage]),
    ("09 2/2/2 06/06/06 SLUSH/SLUSH/SLUSH", [:read_as_depth]),
    ("27 5/5/1 WET/WET/ICE", [:which_end]),
    ("27 5/1/5 WET/ICE/WET", []),
    ("09 5/5/5 WET/WET/WET SNOW BANKS AT EDGE", [:description_or_remark]),
    ("09 5/5/5 WET/WET/SLUSH 35 WORK IN PROGRESS", [:description_or_remark]),
    ("09 5/5/5 SLUSH ON TOP OF ICE/MUD/WET", [:odd_description]),
    ("09 5/5/5 12/12/12 25/25/25 SLUSH/SLUSH/SLUSH", [:odd_coverage]),
    ("09 5/5/5 NR/NR/NR 100/100/100 WET/WET/WET", [:odd_depth]),
    ("09 5/5/5 25/25/25 03/03/03", [:no_descriptions]),
    ("02300225 09 5/5/5 WET/WET/WET", [:impossible_time]),
  ]
  for (line, concerns) in cases { expect read(line).concerns == concerns }
}

test "a line that has lost a value or a slash is refused" {
  items = each(
    "25/25/25 03/03/03 WET/WET",
    "25/25/25 03/03/03 WET/WET/WET/WET",
    "25/25 03/03/03 WET/WET/WET",
    "25/25/25 03/03/ SLUSH",
    "25/25/25 NR/NR WET/WET",
    "25/25/25 03 SLUSH/SLUSH/SLUSH",
    "25/25/25 NR SLUSH/SLUSH/SLUSH",
  )
  expect read("02170225 09 5/5/5 {items}") fails Damage.descriptions
}

expect read("02170225 5/5/5 WET/WET/WET") fails Damage.runway
expect read("02170225 09") fails Damage.codes
expect read("02170225 09 100/100/100 WET/WET/WET") fails Damage.codes
