// Writes messages from generated values, and expects those same values in the printed summary.
import ./helpers { Letter, cells_of, spell }
import ./sample_remark { SampleRemark }
import ./sample_runway { SampleRunway, Width, decode, wrap }

fn printed_rows(printed: Str) -> List<Text> {
  rows = printed.lines().filter(line => line.trim() is not "" and line.trim()[0].is_digit())
  rows.map(row => cells_of(row)[1..].join("|"))
}

type Ending = nothing | remarks | free_text

test "each third's printed row has that third's values" (
  runways: [SampleRunway; 2],
  width: Width,
  ending: Ending,
) {
  lines = [wrap(runways[0].line("09L"), width), wrap(runways[1].line("09R"), width)]
  tail = match ending {
    :nothing => ""
    :remarks => "\n" + wrap("RWY 09L LOOSE SAND. APRON NORTH POOR.", width)
    :free_text => "\n\nSNOW CLEARING IN PROGRESS."
  }

  printed = decode("(SNOWTAM 0001\nEADD\n{lines[0]}\n{lines[1]}{tail})")
  blocks = printed.split_text("\n\n")
  for index, runway in runways {
    block = blocks[index + 1]
    rows = printed_rows(block)
    expect block.contains("!!") == runway.is_ambiguous()
    expect block.contains("width of 30 m") == runway.has_width
    if runway.is_ambiguous() {
      expect rows.size == 6
      expect (if runway.has_coverage { rows[..3] } else { rows[3..] }) == runway.rows()
      for line in lines[index].lines() { expect block.contains(": {line}") }
    } else {
      expect rows == runway.rows()
    }
  }

  expect printed.contains("Apron NORTH: poor") == (ending == :remarks)
}

const vocabulary = [
  "(SNOWTAM",
  "0149",
  "SWEA0149",
  "EADD",
  "GG",
  "02170055",
  "09L",
  "27",
  "5/5/5",
  "25/25/25",
  "NR/NR/NR",
  "WET/WET/WET",
  "WET/",
  "SNOW",
  "ON",
  "35",
  "RWY",
  "TWY",
  "APRON",
  "POOR",
  "POOR.",
  "LOOSE SAND",
  ")",
  "(",
  ".",
  "\n",
  "\n\n",
  "\n02170055 09L 5/5/5 WET/WET/WET",
  "\n02170055 09L 5/5/5 25/25/25",
]

type VocabularyIndex = Int where 0 <= it < 29

test "a word that we don't know is shown, wherever it falls" (
  before: List<VocabularyIndex>,
  after: List<VocabularyIndex>,
) {
  words =
    before.map(index => vocabulary[index]) + ["CLOSED"] + after.map(index => vocabulary[index])
  expect decode(words.join(" ")).contains("CLOSED")
}

fn jumble(indexes: [VocabularyIndex]) -> Text { indexes.map(index => vocabulary[index]).join(" ") }

test "a standard remark is shown, decoded or as written, wherever it falls" (
  before: List<VocabularyIndex>,
  remark: SampleRemark,
  after: List<VocabularyIndex>,
) {
  example = remark.example()
  printed = decode("{jumble(before)} {example.written}. {jumble(after)}")
  expect printed.contains(example.meaning) or printed.contains(example.written)
}

// Some of these have the shape of an aerodrome, a serial number or a teletype address.
const unknown_words = ["CLOSED", "RUTS", "SLIPPERY", "1450", "Sanded", "(PATCHY)", "5CM", "ÖL"]

type UnknownIndex = Int where 0 <= it < 8

test "each of several unknown words is shown" (parts: List<(List<VocabularyIndex>, UnknownIndex)>) {
  printed =
    decode(parts.map(((known, index)) => "{jumble(known)} {unknown_words[index]}").join(" "))
  for (_, index) in parts { expect printed.contains(unknown_words[index]) }
}

test "a length in feet isn't shown as meters when its unit is wrapped" {
  printed = decode("EADD 02170055 09L 5/5/5 WET/WET/WET\nRWY 09L REDUCED TO 4500\nFEET.")
  expect not printed.contains("4500 m")
  expect printed.contains("Not decoded: RWY 09L REDUCED TO 4500 FEET.")
  expect printed.contains("!! AMBIGUOUS")
  expect printed.contains("line 2: RWY 09L REDUCED TO 4500\nline 3: FEET.\n")
}

// No word that opens a message or its remarks has five, apart from APRON.
type Letters = List<Letter> where it.size == 5

// Any word that we don't know may deny, limit or delay what a remark says.
test "a line break never parts a standard remark from a word that we don't know" (
  remark: SampleRemark,
  letters: Letters,
  is_before: Bool,
  is_double_spaced: Bool,
) {
  example = remark.example()
  word = spell(letters)
  if word == "APRON" and not is_before and remark is not :drifting_snow { return }
  (first, second) = if is_before { (word, example.written) } else { (example.written, word) }
  message = "(SNOWTAM 0001 EADD\n02170055 09L 5/5/5 WET/WET/WET.\n{first}\n{second}.)"
  printed = decode(if is_double_spaced { message.replace("\n", "\n\n") } else { message })
  expect not printed.contains(example.meaning)
  expect printed.contains("{first} {second}.")
}

const place_keywords = ["RWY", "TWY", "TWYS", "APRON", "APRONS"]

type KeywordIndex = Int where 0 <= it < 5

test "a remark that names its place needs no full stop before a line that opens with a place" (
  remark: SampleRemark,
  keyword: KeywordIndex,
  rest: List<UnknownIndex>,
) {
  example = remark.example()
  next = ([place_keywords[keyword]] + rest.map(index => unknown_words[index])).join(" ")
  message =
    "(SNOWTAM 0001 EADD\n02170055 09L 5/5/5 WET/WET/WET\n{example.written}|\n{next}.)".replace(
      "\n",
      each("\n", "\n\n"),
    )
  printed = decode(message.replace("|", ""))
  if remark is :drifting_snow {
    expect printed.contains("!! AMBIGUOUS") and not printed.contains(example.meaning)
  } else {
    expect printed.contains(example.meaning) and not printed.contains("!!")
    expect printed == decode(message.replace("|", "."))
  }
}

// An envelope is the one thing that's skipped, and it has a priority or a time, and eight letters.
test "no plain word is skipped as an envelope, even just before a message" (
  before: List<VocabularyIndex>,
) {
  lead = each("GG", "FF", "170300")
  word = each("UNUSABLE", "EXPECTED", "ANALYSIS", "BLOCKING", "SLIPPERY")
  next = each("SWES0007 ESSA", "(SNOWTAM 0007 ESSA", "GG EADBZQZX\nSWES0007 ESSA")
  expect decode("{jumble(before)} {lead} {word}\n{next}").contains("{lead} {word}")
}

test "a remark that closes two runways is repeated under both" {
  printed = decode("""
    EADD 02170055 09L 5/5/5 WET/WET/WET
    02170055 09R 5/5/5 WET/WET/WET
    RWY 09L AND 09R CLSD.
    """)
  for runway in printed.split_text("\n\n")[1..3] {
    expect runway.contains("Not decoded: RWY 09L AND 09R CLSD.")
  }
}

test "twice as many flagged messages on one line print about twice as much" {
  opening = each("", "EADD ", "ZCZC EADD ", "SNOWTAM 0001 EADD ")
  time = each("02170055", "0217OO55", "2702170055")
  runway = each("09L", "9L", "RWY 09L", "09L/27R", "O9L")
  line = "{opening}{time} {runway} 2/2/2 25/25/25 SLUSH/SLUSH/SLUSH "
  message = each(line, "ZCZC BOS RWY 09 FICON 5/5/5 WET NNNN ")
  expect decode(message.repeat(40)).size < decode(message.repeat(20)).size * 5 / 2
}
