test "each third gets the values at its own position" {
  expect read_thirds("5/2/0", "100/50/NR", "NR/06/120", "WET/SLUSH/WET SNOW ON TOP OF ICE") == [
    Third { code: 5, coverage: 100, depth: none, surface: :standard(:wet) },
    Third { code: 2, coverage: 50, depth: 6, surface: :standard(:slush) },
    Third { code: 0, coverage: none, depth: 120, surface: :standard(:wet_snow_on_ice) },
  ]
}

test "a reported zero differs from NR" {
  thirds = read_thirds("NR/0/6", not_reported, "NR/00/NR", not_reported)
  expect thirds[0].code is none and thirds[0].depth is none
  expect thirds[1].code == 0 and thirds[1].depth == 0
}

test "an item needs exactly three valid values" {
  codes = each("5/5", "5/5/5/5", "5//5", "7/5/5", "05/5/5", "5/X/5", "")
  expect read_thirds(codes, not_reported, not_reported, not_reported) fails Damage.codes
}

expect read_thirds("5/5/5", "101/25/25", not_reported, not_reported) fails Damage.coverage
expect read_thirds("5/5/5", "06/06/06", "25/25/25", not_reported) fails Damage.coverage
expect read_thirds("5/5/5", not_reported, "1000/03/03", not_reported) fails Damage.depth
expect read_thirds("5/5/5", not_reported, "-1/03/03", not_reported) fails Damage.depth
expect read_thirds("5/5/5", not_reported, not_reported, "WET//WET") fails Damage.descriptions

test "a coverage or a depth needs exactly three values" {
  item = each("25/25", "25/25/25/25", "25//25", "25/X/25")
  expect read_thirds("5/5/5", item, not_reported, not_reported) fails Damage.coverage
  expect read_thirds("5/5/5", not_reported, item, not_reported) fails Damage.depth
}
