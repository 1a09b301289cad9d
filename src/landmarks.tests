import ./source { split_words }

fn header(input: Str) -> Header? { header_at(split_words(input)) }

test "the headers of a message" {
  expect header("GG EADBZQZX EADNZQZX\n170100 EADDYNYX\nSWEA0149")
    == Header { kind: :routing, word_count: 5 }
  expect header("GG EUECYIYN EDDFDLHO\nSWEA0149") == Header { kind: :routing, word_count: 3 }
  expect header("170100 EADDYNYX\nSWEA0149") == Header { kind: :routing, word_count: 2 }
  expect header("SWEA0149 EADD 02170055 COR (SNOWTAM") == Header {
    kind: :heading,
    word_count: 4,
    aerodrome: "EADD",
    serial: "0149",
    time: Assessed.parse("02170055"),
    is_correction: true,
  }

  expect header(each("(SNOWTAM 0149\nEADD\n02170055", "snowtam 0149 eadd 02170055 09"))
    == Header { kind: :snowtam, word_count: 3, aerodrome: "EADD", serial: "0149" }
  expect header(each("ESSA 02170055 01L", "ESSA 01L 5/5/5", "ESSA\nAPRON 2 POOR"))
    == Header { kind: :aerodrome, aerodrome: "ESSA" }
}

test "a remark isn't a header" {
  expect header(
    each(
      "SNOWTAM WILL BE UPDATED",
      "SNOWTAM 0148.",
      "SNOW\n02170055 09L",
      "CLSD.\n02170055 09L",
      "WORK IN PROGRESS",
      "170100 EXPECTED",
      "GG SLIPPERY AT TIMES",
      "GG UNUSABLE AT TIMES",
      "FF SLIPPERY\nAPRON 2 POOR",
      "GG SLIPPERY\nSWEA0149 EADD",
    )
  ) is none
}

test "damaged runway lines are still runway lines" {
  line = each(
    "02170055 09L",
    "09L 5/5/5",
    "RWY 09L 5/5/5",
    "02170055 RWY 09L 5/5/5",
    "0217OO55 O9L 5/5/5",
    "02170055 9L 5/55",
    "02Z70055 09L NR/NR/NR",
  )
  expect starts_runway(split_words(line))
}

test "a remark isn't a runway line" {
  expect not starts_runway(
    split_words(each("RWY 09L 35/40/38 SFH", "02170055 NEXT CHECK", "SEE\n5/5/5"))
  )
}
