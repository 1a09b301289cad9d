// Runway lines that are written from generated values, and the rows that those values should give.
// The expected text comes from the values alone, and from none of the decoder's code.
import ./reader { read_reports }
import ./source { normalize, split_words }
import ./summary { summarize }

pub fn decode(input: Str) -> Text {
  text = normalize(input)
  words = split_words(text)
  summarize(read_reports(words))
}

pub const descriptions = [
  "DRY",
  "WET",
  "FROST",
  "ICE",
  "WET ICE",
  "COMPACTED SNOW",
  "SLIPPERY WET",
  "SPECIALLY PREPARED WINTER RUNWAY",
  // From here on, a surface may have a depth.
  "NR",
  "STANDING WATER",
  "SLUSH",
  "DRY SNOW",
  "WET SNOW",
  "DRY SNOW ON TOP OF ICE",
  "WET SNOW ON TOP OF ICE",
  "DRY SNOW ON TOP OF COMPACTED SNOW",
  "WET SNOW ON TOP OF COMPACTED SNOW",
  "WATER ON TOP OF COMPACTED SNOW",
]

const first_with_depth = 8

const braking = [
  "less than poor", "poor", "medium to poor", "medium", "good to medium", "good", "dry",
]

type SampleCode = Int where 0 <= it <= 6
type Quarters = Int where 1 <= it <= 4
type SampleDepth = Int where 0 <= it <= 120
pub type DescriptionIndex = Int where 0 <= it < 18

pub data SampleThird {
  code: SampleCode?,
  quarters: Quarters?,
  depth: SampleDepth?,
  description: DescriptionIndex,
}

pub data SampleRunway {
  thirds: [SampleThird; 3],
  has_coverage: Bool,
  has_depth: Bool,
  has_width: Bool,
}

fn SampleThird.percent(self) -> Int? { @quarters.map(quarters => quarters * 25) }

fn SampleThird.millimeters(self) -> Int? {
  if @description >= first_with_depth { @depth.map(depth => Int(depth)) } else { none }
}

fn group(numbers: [Int?], digits: Int) -> Text {
  numbers.map(number => number.map(n => n.zero_pad(digits)) else "NR").join("/")
}

pub fn SampleRunway.line(self, name: Str) -> Text {
  var items: List<Text> = [
    "02170055",
    name,
    group(@thirds.map(third => third.code.map(code => Int(code))), 1),
  ]
  if @has_coverage { items.push(group(@thirds.map(third => third.percent()), 1)) }
  if @has_depth {
    items.push(group(@thirds.map(third => third.millimeters()), 2))
  }

  items.push(@thirds.map(third => descriptions[third.description]).join("/"))
  if @has_width { items.push("30") }
  items.join(" ")
}

// The rows that a dispatcher should see, without their first column.
pub fn SampleRunway.rows(self) -> List<Text> {
  @thirds.map(third => third.row(@sent_percent(third), @sent_millimeters(third)))
}

// The rows of the other reading, in which coverage and depth change places.
pub fn SampleRunway.swapped_rows(self) -> List<Text> {
  @thirds.map(third => third.row(@sent_millimeters(third), @sent_percent(third)))
}

fn SampleRunway.sent_percent(self, third: SampleThird) -> Int? {
  if @has_coverage { third.percent() } else { none }
}

fn SampleRunway.sent_millimeters(self, third: SampleThird) -> Int? {
  if @has_depth { third.millimeters() } else { none }
}

fn SampleThird.row(self, percent: Int?, millimeters: Int?) -> Text {
  description = descriptions[@description]
  cells: List<Text> = [
    @code.map(code => "{code} {braking[code]}") else "not reported",
    percent.map(number => "{number}%") else "not reported",
    millimeters.map(number => "{number} mm") else "not reported",
    if description == "NR" { "not reported" } else { description.lower_ascii() },
  ]
  cells.join("|")
}

// Says whether another sender could have meant the line's one group as the other item.
pub fn SampleRunway.is_ambiguous(self) -> Bool {
  if @has_coverage == @has_depth { return false }
  if @has_coverage {
    return @thirds.any(
      third => third.quarters is not none and third.description >= first_with_depth
    )
  }

  // A depth below 10 is written with a leading zero.
  depths = @thirds.filter_map(third => third.millimeters())
  not depths.is_empty() and depths.all(depth => 10 <= depth <= 100)
}

// Says whether the line's depths would be an unusual coverage.
pub fn SampleRunway.has_odd_percentages(self) -> Bool {
  @thirds
    .filter_map(third => @sent_millimeters(third))
    .any(depth => depth is not 25 | 50 | 75 | 100)
}

// Breaks a line between words, as a teletype does.
pub fn wrap(line: Str, width: Int) -> Text {
  var lines: List<Text> = [""]
  for word in line.words() {
    edit last = lines[lines.size - 1]
    if last.is_empty() {
      last.add(word)
    } else if last.size + 1 + word.size <= width {
      last.add(" {word}")
    } else {
      lines.push(word)
    }
  }

  lines.join("\n")
}

pub type Width = Int where 1 <= it <= 120
