// Writes messages from generated values, and expects those same values in the printed summary. The
// expected text comes from the values alone, and from none of the decoder's code.
import ./report { read_reports }
import ./source { normalize, split_words }

fn decode(input: Str) -> Text {
  text = normalize(input)
  words = split_words(text)
  summarize(read_reports(words))
}

const descriptions = [
  "DRY",
  "WET",
  "FROST",
  "ICE",
  "WET ICE",
  "COMPACTED SNOW",
  "SLIPPERY WET",
  "SPECIALLY PREPARED WINTER RUNWAY",
  // From here on, a surface may have a depth.
  "NR",
  "STANDING WATER",
  "SLUSH",
  "DRY SNOW",
  "WET SNOW",
  "DRY SNOW ON TOP OF ICE",
  "WET SNOW ON TOP OF ICE",
  "DRY SNOW ON TOP OF COMPACTED SNOW",
  "WET SNOW ON TOP OF COMPACTED SNOW",
  "WATER ON TOP OF COMPACTED SNOW",
]

const first_with_depth = 8

const braking = [
  "less than poor", "poor", "medium to poor", "medium", "good to medium", "good", "dry",
]

type SampleCode = Int where 0 <= it <= 6
type Quarters = Int where 1 <= it <= 4
type SampleDepth = Int where 0 <= it <= 120
type DescriptionIndex = Int where 0 <= it < 18

data SampleThird {
  code: SampleCode?,
  quarters: Quarters?,
  depth: SampleDepth?,
  description: DescriptionIndex,
}

data SampleRunway { thirds: [SampleThird; 3], has_coverage: Bool, has_depth: Bool, has_width: Bool }

fn SampleThird.percent(self) -> Int? { @quarters.map(quarters => quarters * 25) }

fn SampleThird.millimeters(self) -> Int? {
  if @description >= first_with_depth { @depth.map(depth => Int(depth)) } else { none }
}

fn group(numbers: [Int?], digits: Int) -> Text {
  numbers.map(number => number.map(n => n.zero_pad(digits)) else "NR").join("/")
}

fn SampleRunway.line(self, name: Str) -> Text {
  var items: List<Text> = [
    "02170055",
    name,
    group(@thirds.map(third => third.code.map(code => Int(code))), 1),
  ]
  if @has_coverage { items.push(group(@thirds.map(third => third.percent()), 1)) }
  if @has_depth {
    items.push(group(@thirds.map(third => third.millimeters()), 2))
  }

  items.push(@thirds.map(third => descriptions[third.description]).join("/"))
  if @has_width { items.push("30") }
  items.join(" ")
}

// The rows that a dispatcher should see, without their first column.
fn SampleRunway.rows(self) -> List<Text> {
  @thirds.map(third => {
    percent = if @has_coverage { third.percent() } else { none }
    millimeters = if @has_depth { third.millimeters() } else { none }
    description = descriptions[third.description]
    cells: List<Text> = [
      third.code.map(code => "{code} {braking[code]}") else "not reported",
      percent.map(number => "{number}%") else "not reported",
      millimeters.map(number => "{number} mm") else "not reported",
      if description == "NR" { "not reported" } else { description.lower_ascii() },
    ]
    cells.join("|")
  })
}

// Says whether another sender could have meant the line's one group as the other item.
fn SampleRunway.is_ambiguous(self) -> Bool {
  if @has_coverage == @has_depth { return false }
  if @has_coverage {
    return @thirds.any(
      third => third.quarters is not none and third.description >= first_with_depth
    )
  }

  depths = @thirds.filter_map(third => third.millimeters())
  not depths.is_empty() and depths.all(depth => [25, 50, 75, 100].has(depth))
}

fn printed_rows(printed: Str) -> List<Text> {
  printed.lines().filter(line => line.trim() is not "" and line.trim()[0].is_digit()).map(line => {
    cells =
      line.trim().split_text("  ").map(cell => cell.trim()).filter(cell => not cell.is_empty())
    cells[1..].join("|")
  })
}

// Breaks a line between words, as a teletype does.
fn wrap(line: Str, width: Int) -> Text {
  var lines: List<Text> = [""]
  for word in line.words() {
    edit last = lines[lines.size - 1]
    if last.is_empty() {
      last.add(word)
    } else if last.size + 1 + word.size <= width {
      last.add(" {word}")
    } else {
      lines.push(word)
    }
  }

  lines.join("\n")
}

type Width = Int where 1 <= it <= 120
type Ending = nothing | remarks | free_text

test "each third's printed row has that third's values" (
  runways: [SampleRunway; 2],
  width: Width,
  ending: Ending,
) {
  lines = [wrap(runways[0].line("09L"), width), wrap(runways[1].line("09R"), width)]
  tail = match ending {
    :nothing => ""
    :remarks => "\n" + wrap("RWY 09L LOOSE SAND. APRON NORTH POOR.", width)
    :free_text => "\n\nSNOW CLEARING IN PROGRESS."
  }

  printed = decode("(SNOWTAM 0001\nEADD\n{lines[0]}\n{lines[1]}{tail})")
  blocks = printed.split_text("\n\n")
  for index, runway in runways {
    block = blocks[index + 1]
    rows = printed_rows(block)
    expect block.contains("!!") == runway.is_ambiguous()
    expect block.contains("width of 30 m") == runway.has_width
    if runway.is_ambiguous() {
      expect rows.size == 6
      expect (if runway.has_coverage { rows[..3] } else { rows[3..] }) == runway.rows()
      for line in lines[index].lines() { expect block.contains(": {line}") }
    } else {
      expect rows == runway.rows()
    }
  }

  expect printed.contains("Apron NORTH: poor") == (ending == :remarks)
}

const vocabulary = [
  "(SNOWTAM",
  "0149",
  "SWEA0149",
  "EADD",
  "GG",
  "02170055",
  "09L",
  "27",
  "5/5/5",
  "25/25/25",
  "NR/NR/NR",
  "WET/WET/WET",
  "WET/",
  "SNOW",
  "ON",
  "35",
  "RWY",
  "TWY",
  "APRON",
  "POOR",
  "POOR.",
  "LOOSE SAND",
  ")",
  "(",
  ".",
  "\n",
  "\n\n",
  "\n02170055 09L 5/5/5 WET/WET/WET",
  "\n02170055 09L 5/5/5 25/25/25",
]

type VocabularyIndex = Int where 0 <= it < 29

test "a word that we don't know is shown, wherever it falls" (
  before: List<VocabularyIndex>,
  after: List<VocabularyIndex>,
) {
  words =
    before.map(index => vocabulary[index]) + ["CLOSED"] + after.map(index => vocabulary[index])
  expect decode(words.join(" ")).contains("CLOSED")
}
