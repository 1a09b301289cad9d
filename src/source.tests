import ./word { lines_of }

fn texts(input: Str) -> Text {
  split_words(normalize(input)).map(word => word.text).join("|")
}

fn quotation(input: Str, from: Int, to: Int) -> List<Text> {
  lines_of(split_words(normalize(input))[from..to]).map(line => "{line.number}: {line.text}")
}

expect texts("\u{feff}\u{2}twy\tb\u{a0}poor.\r\r\nIce . x") == "TWY|B|POOR|ICE|X"

test "only the message's own bracket closes it" {
  expect texts("(SNOWTAM SNOW)") == "(SNOWTAM|SNOW|)"
  expect texts("(SNOWTAM POOR.) (SNOWTAM") == "(SNOWTAM|POOR|)|(SNOWTAM"
  expect texts("(SNOWTAM (SEE\nNOTAM)\n)") == "(SNOWTAM|(SEE|NOTAM)|)"
  expect texts("(SNOWTAM (UNTIL\n02170300 UTC)\n)") == "(SNOWTAM|(UNTIL|02170300|UTC)|)"
  expect texts("(SNOWTAM 5(5/5\n02170300 09l WET)") == "(SNOWTAM|5(5/5|02170300|09L|WET|)"
  expect texts("(SNOWTAM (NOTAM))") == "(SNOWTAM|(NOTAM)|)"
  expect texts("(SNOWTAM A) EADD") == "(SNOWTAM|A)|EADD"
  expect texts("(SNOWTAM SEE) WORK PLAN") == "(SNOWTAM|SEE)|WORK|PLAN"
  expect texts("(SNOWTAM ICE)X") == "(SNOWTAM|ICE)X"
}

test "a bracket closes its message when the next begins on the same line" {
  next = each("ZCZC", "FF", "gg", "ESSA", "ESSA 02170055")
  expect texts("(SNOWTAM WET) {next}").starts_with("(SNOWTAM|WET|)|")
}

test "a word knows its place" {
  words = split_words("A B.\n\nC D")
  expect words.map(word => word.starts_line) == [true, false, true, false]
  expect words.map(word => word.ends_sentence) == [false, true, false, false]
  expect words.map(word => word.follows_blank_line) == [false, false, true, false]
}

test "lines are quoted whole and as written" {
  line_end = each("\n", "\r\n", "\r\r\n", "\r")
  expect quotation(["a", "b  c", "d e)"].join(line_end), 2, 4) == ["2: b  c", "3: d e)"]
}

test "runways that share a line are quoted apart" {
  expect quotation("EADD 02170055 09L 5/5/5 02170135  09R 2/2/2", 1, 7)
    == ["1: EADD 02170055 09L 5/5/5", "1: 02170135  09R 2/2/2"]
}

test "messages that share a line are quoted apart" {
  expect quotation(
    "SWEA0001 EADD (SNOWTAM 0001) SWEA0002 EADD (SNOWTAM 0002) (SNOWTAM 0003)",
    0,
    13,
  ) == ["1: SWEA0001 EADD (SNOWTAM 0001)", "1: SWEA0002 EADD (SNOWTAM 0002)", "1: (SNOWTAM 0003)"]
}

test "runways that share a line are quoted apart, even if their numbers aren't written right" {
  expect quotation("02170055 9L 5/5/5 02170135 9R 2/2/2", 0, 6)
    == ["1: 02170055 9L 5/5/5", "1: 02170135 9R 2/2/2"]
}
