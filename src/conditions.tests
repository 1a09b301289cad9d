// Lists each reading as its coverages and its depths, with a dash for one that isn't reported.
fn numbers(groups: [Str], descriptions: Str) -> List<Text> {
  read_conditions("3/3/3", groups, descriptions).readings().map(thirds => {
    coverages = thirds.map(third => third.coverage.map(number => "{number}") else "-")
    depths = thirds.map(third => third.depth.map(number => "{number}") else "-")
    "{coverages.join(",")} {depths.join(",")}"
  })
}

const slush = "SLUSH/SLUSH/SLUSH"

test "two groups are coverage and then depth" {
  expect numbers(["25/50/75", "50/25/NR"], slush) == ["25,50,75 50,25,-"]
}

test "with no numbers, nothing is reported" {
  expect numbers([], slush) == ["-,-,- -,-,-"]
  expect numbers(["NR/NR/NR"], slush) == ["-,-,- -,-,-"]
}

test "a lone group that can't be coverage is the depth" {
  expect numbers(["NR/06/25"], "WET/SLUSH/SLUSH") == ["-,-,- -,6,25"]
  expect numbers(["03/03/NR"], "WET/WET/DRY") == ["-,-,- 3,3,-"]
  expect numbers(["100/101/100"], slush) == ["-,-,- 100,101,100"]
}

test "a lone group on surfaces that have no depth is the coverage" {
  expect numbers(["100/50/NR"], "WET/ICE/SLUSH") == ["100,50,- -,-,-"]
}

test "a lone group that fits both has two readings" {
  descriptions = each(slush, "ICE/ICE/DRY SNOW", "ICE/ICE/NR", "ICE/ICE/MUD")
  expect numbers(["25/NR/50"], descriptions) == ["25,-,50 -,-,-", "-,-,- 25,-,50"]
}

test "a lone group that isn't in quarters may still be the coverage" {
  expect numbers(["10/10/10"], slush) == ["10,10,10 -,-,-", "-,-,- 10,10,10"]
  expect numbers(["3/3/NR"], "WET/WET/DRY") == ["3,3,- -,-,-", "-,-,- 3,3,-"]
}

expect numbers(["30/30/30"], "ICE/ICE/ICE") fails Damage.lone_group
expect numbers(["25/25/25", "03/03/03", "03/03/03"], slush) fails Damage.extra_group

test "a lone group with a plain 0 in it may be the coverage of a bare third" {
  expect numbers(["0/0/50"], "DRY/DRY/SLUSH") == ["0,0,50 -,-,-", "-,-,- 0,0,50"]
  expect numbers(["0/0/0"], "DRY/DRY/DRY") == ["0,0,0 -,-,-", "-,-,- 0,0,0"]
  expect numbers(["00/00/50"], "DRY/DRY/SLUSH") == ["-,-,- 0,0,50"]
}

type AnyPercent = Int where 0 <= it <= 100

// The sender here leaves the depth out, and doesn't round the coverage to quarters.
test "a depth that was left out is never settled as a number" (percents: [AnyPercent?; 3]) {
  group = percents.map(percent => percent.map(number => "{number}") else "NR").join("/")
  descriptions = each(slush, "DRY/WET/ICE", "DRY/DRY/WET SNOW", "NR/NR/NR")
  conditions = read_conditions("3/3/3", [group], descriptions) catch _ { return }
  if conditions is :certain(thirds) { expect thirds.all(third => third.depth is none) }
}
