// Compares a briefing with a slow model, which follows the rules in README.md and NOTES.md. It
// works on the values that a feed was written from, and calls none of the decoder's code.
import random
import ./briefing { Briefing, brief }
import ./helpers { briefed_at }
import ./landing { Landing, turn_reports }
import ./reader { read_reports }
import ./sample_feed { outline }
import ./source { split_words }
import ./summary { summarize }

// There are few of each thing, so that messages often meet. The briefing is at 1 January 03:00.
table Time   | written: Str | age: Int? {
  recent     | "01010200"   | 60
  last_year  | "12312330"   | 210
  just_fresh | "12311900"   | 480
  just_stale | "12311859"   | 481
  day_before | "12310200"   | 1500
  over_a_day | "12310159"   | 1501
  now        | "01010300"   | 0
  future     | "01010301"   | -1
  impossible | "01012400"   | none
  missing    | ""           | none
}

table End  | written: Str | lower: Str {
  near     | "04L"        | "04L"
  far      | "22R"        | "04L"
  parallel | "04R"        | "04R"
}

table Codes | written: Str | turned: Str | lowest: Str {
  good      | "5/5/5"      | "5/5/5"     | "5 good"
  mixed     | "5/1/5"      | "5/1/5"     | "1 poor"
  falling   | "5/3/2"      | "2/3/5"     | "2 medium to poor"
  partial   | "3/NR/3"     | "3/NR/3"    | "?"
  damaged   | "5/5"        | "5/5"       | "?"
}

table Airport | shown: Str     | in_heading: Str | in_body: Str {
  helsinki    | "EFHK"         | "EFHK"          | "EFHK"
  munich      | "EDDM"         | "EDDM"          | "EDDM"
  doubtful    | "EDDM or EFHK" | "EDDM"          | "EFHK"
  nameless    | "?"            | ""              | ""
}

// All but the last of these have the same words, but only the first two read the same.
table Ending | written: Str            | reads_as: Str | free_text: Str {
  plain      | "TWY B POOR LIGHTING\n" | "free text"   | "TWY B POOR LIGHTING"
  wrapped    | "TWY\nB POOR LIGHTING"  | "free text"   | "TWY B POOR LIGHTING"
  stopped    | "TWY B POOR.\nLIGHTING" | "a remark"    | "LIGHTING"
  unclear    | "TWY B POOR\nLIGHTING"  | "a flag"      | "TWY B POOR LIGHTING"
  coded      | "IT WAS ONCE 1/1/1\n"   | "codes"       | "IT WAS ONCE 1/1/1"
}

table Brackets | opening: Str | closing: Str {
  both         | "("          | ")"
  neither      | ""           | ""
  unclosed     | "("          | ""
  unopened     | ""           | ")"
}

data SentLine { time: Time, end: End, codes: Codes }
data Heading { time: Time, is_correction: Bool }
type SentLines = List<SentLine> where it.size <= 2
type Serial = Int where 1 <= it <= 3

data Sent {
  airport: Airport,
  heading: Heading?,
  serial: Serial?,
  lines: SentLines,
  ending: Ending,
  brackets: Brackets,
}

// A feed picks from a few messages, so that some are repeated, perhaps in another layout.
type Pool = List<Sent> where 1 <= it.size <= 8
type Picks = List<(u8, Ending)> where it.size <= 3

fn feed_of(pool: Pool, picks: Picks) -> List<Sent> {
  copies = picks.map(((pick, ending)) => Sent { ..pool[Int(pick) % pool.size], ending })
  (pool + copies).map(sent => sent.made_possible())
}

// A heading always has an aerodrome and a serial number, and it takes one to name two aerodromes.
fn Sent.made_possible(self) -> Sent {
  if @airport is :nameless {
    return Sent { ..self, heading: none, serial: @serial else 1 }
  }

  if @heading is not none { return Sent { ..self, serial: @serial else 1 } }
  if @airport is :doubtful { Sent { ..self, airport: :helsinki } } else { self }
}

fn Sent.serial_text(self) -> Text? { @serial.map(serial => serial.zero_pad(4)) }

// Each message takes seven lines: its envelope, heading and name, two runways and its ending.
fn Sent.write(self) -> Text {
  serial = @serial_text() else ""
  var lines: List<Text> = [
    "GG EADBZQZX",
    "",
    "{@brackets.opening}SNOWTAM {serial} {@airport.in_body}",
  ]
  if @heading is some(heading) {
    mark = if heading.is_correction { "COR" } else { "" }
    lines[1] = "SWXX{serial} {@airport.in_heading} {heading.time.written} {mark}"
  }

  for line in @lines {
    lines.push("{line.time.written} {line.end.written} {line.codes.written} WET/WET/WET.")
  }

  lines.grow_to(5, "")
  "{lines.join("\n")}\n{@ending.written}{@brackets.closing}\n"
}

// Any landing is at Helsinki.
fn landing_on(end: End?) -> Landing? { Landing.read("EFHK/{(try end).written}") }

fn briefing_of(feed: [Sent], landing_end: End?) -> Briefing {
  at = briefed_at("2027-01-01T03:00")
  input = feed.map(sent => sent.write()).join("")
  landing = landing_on(landing_end)
  brief(turn_reports(read_reports(split_words(input)), landing), at, landing)
}

fn Sent.decoded(self) -> List<SentLine> { @lines.filter(line => line.codes is not :damaged) }

fn Sent.age(self) -> Int? {
  ([@heading?.time else Time.missing][..] + @decoded().map(line => line.time))
    .filter_map(time => time.age)
    .min()
}

fn Sent.is_placed(self) -> Bool {
  if @airport is :doubtful | :nameless or (@age() else 0) < 0 { return false }
  if @brackets is :unclosed or @lines.is_empty() { return false }
  (@heading?.time else Time.missing).age is not none
    or @lines.all(line => line.codes is not :damaged and line.time.age is not none)
}

fn Sent.is_correction(self) -> Bool { @heading?.is_correction else false }

fn SentLine.could_run_either_way(self) -> Bool { @end is :far and @codes is :falling }

fn Sent.has_flag(self) -> Bool {
  @airport is :doubtful
    or @ending is :unclear | :coded
    or @brackets is :unclosed | :unopened
    or @lines.is_empty()
    or @lines.any(line => line.codes is :damaged or line.time is :impossible)
    or @lines.any(line => line.could_run_either_way())
    or (@lines is [first, second] and first.end.lower == second.end.lower)
}

fn rivals(feed: [Sent], sent: Sent) -> List<Sent> {
  feed.filter(other => sent.is_placed() and other.is_placed() and other.airport == sent.airport)
}

// Returns the reason to set each message aside, or "".
fn reasons_for(feed: [Sent]) -> List<Text> {
  var reasons = List<Text>()
  for index, sent in feed {
    is_corrected = not sent.is_correction() and rivals(feed, sent).any(other => {
      other.is_correction()
        and other.serial == sent.serial
        and (other.age() else 0) - (sent.age() else 0) <= 1440
    })

    is_repeat = rivals(feed[..index], sent).any(earlier => {
      Sent { ..earlier, ending: sent.ending } == sent
        and earlier.ending.reads_as == sent.ending.reads_as
    })

    reasons.push(if is_repeat { "repeat" } else if is_corrected { "corrected" } else { "" })
  }

  left = with_reason(feed, reasons, "")
  for index, sent in feed {
    is_replaced = rivals(left, sent).any(other => {
      (other.age() else 0) < (sent.age() else 0)
        or (other.age() == sent.age()
          and other.serial is some(higher)
          and sent.serial is some(own)
          and higher > own)
    })

    if reasons[index] == "" and is_replaced { reasons[index] = "replaced" }
  }

  reasons
}

fn with_reason(feed: [Sent], reasons: [Text], reason: Str) -> List<Sent> {
  var found = List<Sent>()
  for index, sent in feed {
    if reasons[index] == reason { found.push(sent) }
  }

  found
}

fn is_landed_on(sent: Sent, line: SentLine, landing_end: End?) -> Bool {
  sent.airport is :helsinki and landing_end?.lower == line.end.lower
}

fn row_for(sent: Sent, line: SentLine?, printed: [Sent], landing_end: End?) -> List<Text> {
  var row: List<Text> = [sent.airport.shown, "?", sent.serial_text() else "?", "?", "?", "?"]
  var oldest = sent.age() else 0
  if line is some(own) and own.codes is not :damaged {
    (row[1], row[3], row[4]) = (own.end.written, own.codes.written, own.codes.lowest)
    if landing_end is some(end)
        and end != own.end
        and is_landed_on(sent, own, end)
        and not own.could_run_either_way() {
      (row[1], row[3]) = (end.written, own.codes.turned)
    }

    if own.time.age is some(age) and age >= 0 {
      row[5] = "{age / 60}:{(age % 60).zero_pad(2)}"
      oldest = max(oldest, age)
    }
  }

  statuses = [
    ("!! unplaced", not sent.is_placed()),
    ("!! one of several", printed.count(other => other.airport.shown.contains(row[0])) > 1),
    ("!! over 8 hours", oldest > 480),
    ("!! see below", sent.has_flag()),
  ]
  row.push(statuses.first_where(status => status.1)?.0 else "current")
  row
}

fn board_for(printed: [Sent], replaced: [Sent], landing_end: End?) -> List<Text> {
  var rows = List<List<Text>>()
  for sent in printed {
    if sent.lines.is_empty() { rows.push(row_for(sent, none, printed, landing_end)) }
    for line in sent.lines { rows.push(row_for(sent, line, printed, landing_end)) }
  }

  for sent in replaced.filter(sent => (sent.age() else 0) <= 480) {
    for line in sent.decoded() {
      ends = End.all.filter(end => end.lower == line.end.lower).map(end => end.written)
      if not rows.any(row => row[0] == sent.airport.shown and ends.has(row[1])) {
        rows.push([sent.airport.shown, line.end.lower, "?", "?", "?", "?", "!! dropped"])
      }
    }
  }

  rows.sort_by(row => (row[0].replace("?", ""), row[1].replace("?", "")))
  rows.map(row => row.join("|"))
}

fn board_of(briefing: Briefing) -> List<Text> {
  copy outline(briefing.text.split_text("\n\n")[1])[1..]
}

fn Sent.listing(self, reason: Str, lines_above: Int) -> Text {
  serial = @serial_text().map(number => ", SNOWTAM {number}") else ""
  first_line = lines_above + if @heading is none { 3 } else { 2 }
  var text = "line {first_line}: {@airport.shown}{serial}: {reason}\n"
  if reason == "repeat" or @brackets.opening == "(" { return text }

  quoted = "line {lines_above + if @ending is :stopped { 7 } else { 6 }}: {@ending.free_text}\n"
  if @ending is :coded {
    text.add(
      "  !! CHECK: text that isn't decoded seems to hold runway condition codes.\n  {quoted}"
    )
  }

  "{text}  Not decoded, {quoted}"
}

fn expect_model(feed: [Sent], landing_end: End?) {
  reasons = reasons_for(feed)
  printed = with_reason(feed, reasons, "")
  board = board_for(printed, with_reason(feed, reasons, "replaced"), landing_end)
  briefing = briefing_of(feed, landing_end)
  expect board_of(briefing) == board
  expect briefing.has_landing_line
    == printed.any(sent => sent.decoded().any(line => is_landed_on(sent, line, landing_end)))

  // Blank lines stand in for what's set aside, so that the summaries quote the same line numbers.
  var rest = "", listed = ""
  for index, sent in feed {
    rest.add(if reasons[index] == "" { sent.write() } else { "\n".repeat(7) })
    if reasons[index] != "" { listed.add(sent.listing(reasons[index], index * 7)) }
  }

  expect briefing.is_clean
    == (board.all(row => row.ends_with("|current")) and not listed.contains("!!"))

  list = if listed.is_empty() { "" } else { "\n=== Set aside ===\n\n{listed}" }
  summaries = summarize(turn_reports(read_reports(split_words(rest)), landing_on(landing_end)))
  expect briefing.text.cut_text("\n\n").1?.cut_text("\n\n").1 == summaries + list
}

test "a briefing agrees with the model" (pool: Pool, picks: Picks, landing_end: End) {
  expect_model(feed_of(pool, picks), none)
  expect_model(feed_of(pool, picks), landing_end)
}

// One message that's unplaced hides every later status, so this leaves those out.
test "a briefing on placed messages agrees with the model" (
  pool: Pool,
  picks: Picks,
  landing_end: End,
) {
  feed = feed_of(pool, picks).filter(sent => sent.is_placed())
  if feed.is_empty() { return }
  expect_model(feed, none)
  expect_model(feed, landing_end)
}

test "a message and its correction agree with the model, at any two times" {
  line = SentLine { time: :missing, end: :near, codes: :good }
  feed = [false, true].map(is_correction => Sent {
    airport: :helsinki,
    heading: Heading { time: each(Time.all), is_correction },
    serial: 1,
    lines: [line],
    ending: :plain,
    brackets: :both,
  })

  expect_model(feed, none)
}

test "the list agrees with the model, for any reason, brackets and ending" {
  lines: SentLines = [SentLine { time: :last_year, end: :near, codes: :good }]
  (ending, brackets) = (each(Ending.all), each(Brackets.all))
  first = Sent { airport: :helsinki, heading: none, serial: 1, lines, ending, brackets }
  heading = Heading { time: :recent, is_correction: each(false, true) }
  expect_model([first, first, Sent { ..first, heading, ending: :plain, brackets: :both }], none)
}

test "the order of the messages doesn't change the board's rows" (
  pool: Pool,
  picks: Picks,
  seed: u64,
) {
  feed = feed_of(pool, picks)
  var shuffled = copy feed, rng = random.new(seed)
  rng.shuffle(edit shuffled)
  expect board_of(briefing_of(shuffled, none)).sorted()
    == board_of(briefing_of(feed, none)).sorted()
}
