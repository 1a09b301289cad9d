import ./assessed { Assessed }
import ./report { Outcome }
import ./runway { read_runway }
import ./sample_remark { SampleRemark }
import ./sample_runway { SampleRunway, Width, wrap }
import ./source { split_words }

// Sums up each report as its aerodrome, then its runways and its concerns.
fn digest(input: Str) -> List<Text> {
  read_reports(split_words(input)).map(report => {
    var parts: List<Text> = [report.aerodrome.label() else "?"]
    for line in report.runway_lines {
      match line.outcome {
        :decoded(runway) => {
          parts.push(runway.designator.name())
          for concern in runway.concerns { parts.push(concern.name) }
        }
        :damaged(_) => parts.push("damaged")
      }
    }

    for finding in report.findings { parts.push(finding.concern.name) }
    for text in report.free_text { parts.push("<{text.written}>") }
    parts.join(" ")
  })
}

const wet_line = "02170055 09 5/5/5 WET/WET/WET"
const icy_line = "02170055 01L 1/1/1 ICE/ICE/ICE"

test "messages stay apart, with line breaks or without" {
  input = "GG EADBZQZX EADNZQZX\n170100 EADDYNYX\nSWEA0149 EADD 02170055\n(SNOWTAM 0149\nEADD\n{wet_line}\n)\nNNNN\n"
    + "SWES0007 ESSA 02170055\n(SNOWTAM 0007\nESSA\n{icy_line}\nWork in progress.)"
  expect digest(input) == ["EADD 09", "ESSA 01L <Work in progress.>"]
  expect digest(input.replace("\nWork", ". Work").replace("\n", " ")) == digest(input)
}

test "a runway never falls under the airport before it" {
  expect digest("EADD {wet_line}{each("\n", " ")}ESSA {icy_line}") == ["EADD 09", "ESSA 01L"]
  expect digest("(SNOWTAM 0149 EADD {wet_line})\n{icy_line}") == ["EADD 09", "? 01L"]
  expect digest("(SNOWTAM 0149 EADD {wet_line}\nESSA\n{icy_line}")
    == ["EADD 09 unclosed", "ESSA 01L"]
  expect digest("EADD {wet_line}.\nStockholm:\n{icy_line}")
    == ["EADD 09 01L after_other_text <Stockholm:>"]
}

test "a word that joins the last description still casts doubt on the airport after it" {
  joined = "EADD 09 description_or_remark wrapped"
  expect digest("EADD {wet_line}\nStockholm:\n{icy_line}") == ["{joined} 01L after_other_text"]
  expect digest("EADD {wet_line}\nSTANDS CLSD {icy_line}") == [joined, "CLSD 01L aerodrome_or_text"]
  expect digest("EADD {wet_line}\nSN.\nESSA {icy_line}") == [joined, "ESSA 01L"]
  expect digest("EADD {wet_line}\n{each("SLUSH", "AND\nMUD")}\n{icy_line}") == ["{joined} 01L"]
  expect digest("(SNOWTAM 0149 EADD {wet_line}\nSN\n{icy_line})") == ["{joined} 01L"]
}

test "what follows a name that we missed is flagged" {
  name = each("Stockholm:", "E5SA", "ESSA")
  expect digest("EADD {wet_line}\n{name}\nRWY 09 LOOSE SAND. APRON 2 POOR.")
    == ["EADD 09 one_remark_or_two after_other_text <{name} RWY 09 LOOSE SAND.>"]
  expect digest("(SNOWTAM 0149 EADD {wet_line}\n{name}\nRWY 09 LOOSE SAND.)")
    == ["EADD 09 one_remark_or_two <{name} RWY 09 LOOSE SAND.>"]
  expect digest("EADD {wet_line}\n{name}.\nRWY 09 LOOSE SAND. APRON 2 POOR.")
    == ["EADD 09 description_or_remark wrapped after_other_text"]
  expect digest("EADD {wet_line}.\n{name}.\nRWY 09 LOOSE SAND. APRON 2 POOR.")
    == ["EADD 09 after_other_text <{name}.>"]
  expect digest("(SNOWTAM 0149 EADD {wet_line}.\n{name}.\nRWY 09 LOOSE SAND.)")
    == ["EADD 09 <{name}.>"]
}

test "a damaged line may hide the next airport's name" {
  expect digest("EADD {wet_line}\n{each("ESSA O1R", "E5SA 01R")} 1/1/1 ICE/ICE/ICE\n{icy_line}")
    == ["EADD 09 damaged 01L after_other_text"]
  expect digest("EADD {wet_line} ESSA 01R 1/1/1 ICE/ICE/ICE {icy_line}")
    == ["EADD damaged 01L after_other_text"]
  expect digest("EADD {wet_line} ESSA\n{icy_line}")
    == ["EADD 09 description_or_remark 01L after_other_text"]
}

test "a remark never falls under the airport after it" {
  expect digest("SNOWTAM 0149\nAPRON 2 POOR\nESSA {icy_line}") == ["? no_runways", "ESSA 01L"]
}

test "a word inside a message's brackets isn't taken for an aerodrome unflagged" {
  expect digest("(SNOWTAM 0149 EADD {wet_line}\nRUTS IN THE\nAREA\n{icy_line})")
    == ["EADD 09 unclosed <RUTS IN THE>", "AREA 01L aerodrome_or_text"]
  expect digest("(SNOWTAM 0149 EADD {wet_line}\n(SNOWTAM 0007 ESSA {icy_line})")
    == ["EADD 09 unclosed", "ESSA 01L"]
}

test "a line of many sentences is quoted once for each kind of flag" {
  expect digest("EADD {wet_line}\nIT WAS ONCE 5/5/5. TWY B POOR. NOW 1/1/1. TWY C POOR.")
    == ["EADD 09 codes_in_text after_other_text <IT WAS ONCE 5/5/5.> <NOW 1/1/1.>"]
}

test "an aerodrome may be repeated on each line" {
  expect digest("(SNOWTAM 0149\nEADD {wet_line}\nEADD {icy_line})") == ["EADD 09 01L"]
}

test "a damaged line leaves the others alone" {
  expect digest("EADD\n02170055 18 5/5 WET/WET\n{wet_line}\n02170055 99 5/5/5\n{icy_line}")
    == ["EADD damaged 09 damaged 01L"]
  expect digest("EADD 02170055 18\n09 5/5/5 WET/WET/WET") == ["EADD damaged 09"]
  expect digest("EADD {wet_line} 0217005 81 5/5/5 {icy_line}") == ["EADD 09 damaged 01L"]
  expect digest("EADD\n02170055 18 5/5/5 WET/\nRWY 18 LOOSE SAND.") == ["EADD damaged"]
}

test "a line that's cut off at four letters seems to name an aerodrome" {
  expect digest("(SNOWTAM 0149 EADD 02170055 18 5/5/5 SLUS {wet_line})")
    == ["EADD 18 no_descriptions unclosed", "SLUS 09 aerodrome_or_text"]
}

test "a stray bracket leaves the other runways decoded" {
  expect digest("(SNOWTAM 0149 EADD\n02170055 18 5(5/5\n{wet_line})") == ["EADD damaged 09"]
  expect digest("(SNOWTAM 0149 EADD\n02170055 18 5/)\n{wet_line}") == ["EADD damaged", "? 09"]
}

test "concerns about a message" {
  expect digest("SWEA0149 EADD 02170055\n(SNOWTAM 0149 ESSA {wet_line})")
    == ["EADD or ESSA 09 which_aerodrome"]
  expect digest("(SNOWTAM 0149 EADD)") == ["EADD no_runways"]
  expect digest("EADD {wet_line}\n{wet_line.replace("09", "27")}")
    == ["EADD 09 repeated_runway 27 repeated_runway"]
  expect digest("EADD {wet_line}\nSNOW") == ["EADD 09 wrapped"]
  expect digest("EADD {wet_line}\nICE\nBTN A AND B") == ["EADD 09 wrapped <BTN A AND B>"]
  expect digest("EADD {wet_line}\n\nICE") == ["EADD 09 after_blank_line wrapped"]
  expect digest("EADD {wet_line}\nC) 18 D) 1/1/1") == ["EADD 09 codes_in_text <C) 18 D) 1/1/1>"]
  expect digest("IT WAS ONCE 5/5/5. NOW 1/1/1")
    == ["? codes_in_text <IT WAS ONCE 5/5/5.> <NOW 1/1/1>"]
}

expect digest("\n \n") == []

test "a blank line sets off the remarks only if the message is single-spaced" {
  expect digest("EADD\n{wet_line}\n\nSNOW CLEARING") == ["EADD 09 <SNOW CLEARING>"]
  expect digest("EADD{each(" ", "\n\n")}{wet_line}\n\nSNOW CLEARING")
    == ["EADD 09 description_or_remark after_blank_line wrapped"]
}

test "the wrapped end of a description stays with its third, whatever is stuck to it" {
  ending = each("SNOW, RWY 09 LOOSE SAND.", "SNOW.RWY 09 LOOSE SAND.", "COMPACTED SNOW 35")
  expect digest("EADD {wet_line}\n{ending}") == ["EADD 09 description_or_remark wrapped"]
}

test "two airports whose names we missed aren't shown as one, unflagged" {
  expect digest("EADD:\n{wet_line}.\nESSA:\n{icy_line}")
    == ["? 09 01L after_other_text <EADD:> <ESSA:>"]
  expect digest("EADD:\n{wet_line}\nESSA:\n{icy_line}")
    == ["? 09 description_or_remark wrapped 01L after_other_text <EADD:>"]
}

test "a remark's last word isn't taken for an aerodrome unflagged" {
  expect digest("EADD {wet_line} RWY 09 CLSD {icy_line}")
    == ["EADD 09 <RWY 09>", "CLSD 01L aerodrome_or_text"]
}

test "a remark's own bracket doesn't move the rest of a message away from its airport unflagged" {
  expect digest("(SNOWTAM 0149 EADD {wet_line}\nPLOWING (SEE SNOWTAM 0148)\n{icy_line})")
    == ["EADD 09 01L <PLOWING (SEE SNOWTAM 0148)>"]
  expect digest("(SNOWTAM 0149 EADD {wet_line}\nPLOWING 1)\nAPRON 2 POOR.)")
    == ["EADD 09 <PLOWING 1>", "? unopened"]
  expect digest("SNOWTAM 0149 EADD {wet_line}\nRWY 09 1)\nCLSD\n{icy_line}")
    == ["EADD 09 unopened <RWY 09 1>", "CLSD 01L"]
}

test "a line right after its aerodrome's name isn't said to be another's" {
  expect digest("EADD {wet_line}.\nPLOWING.\nEADD {icy_line}") == ["EADD 09 01L <PLOWING.>"]
  expect digest("EADD {wet_line}\nPLOWING.\nEADD {icy_line}")
    == ["EADD 09 description_or_remark wrapped 01L"]
}

// Ways to begin and end a message. Only the first three are understood.
table Frame | opening: Str         | closing: Str {
  brackets  | "(SNOWTAM 0001 NAME" | ")"
  keyword   | "SNOWTAM 0001 NAME"  | ""
  name      | "NAME"               | ""
  colon     | "NAME:"              | ""
  starred   | "*** NAME ***"       | ""
  titled    | "NAME AIRPORT"       | ""
}

const asides = ["CLSD", "RUTTED", "1)", "(SEE SNOWTAM 0148)", "(PATCHY)", "\n"]

type AsideIndex = Int where 0 <= it < 6

// A message of two runway lines, which may have a remark between them.
data Sent { frame: Frame, aside: List<AsideIndex> }

fn Sent.write(self, name: Str, runways: [Str; 2], line_break: Str) -> Text {
  var lines: List<Text> = [@frame.opening.replace("NAME", name)]
  lines.push(wet_line.replace("09", runways[0]))
  if not @aside.is_empty() {
    words = @aside.map(index => asides[index]).join(" ")
    lines.push("RWY {runways[0]} {words}".lines().filter(line => not line.is_blank()).join("\n"))
  }

  lines.push(wet_line.replace("09", runways[1]) + @frame.closing)
  lines.join(line_break)
}

test "each airport's runways are shown together, and apart from another's, or there's a flag" (
  first: Sent,
  second: Sent,
) {
  line_break = each("\n", " ")
  input = [
    first.write("EADD", ["01", "02"], line_break),
    second.write("ESSA", ["03", "04"], line_break),
  ].join("\n")
  reports = read_reports(split_words(input))
  if reports.any(report => report.flag_count() > 0) { return }
  sizes = reports.map(report => report.runway_lines.size).filter(size => size > 0)
  expect sizes == [2, 2]
}

test "a remark's last words aren't skipped as a teletype address" {
  expect digest("EADD {wet_line}\nSTANDS EE, FF UNUSABLE\nSWES0007 ESSA 02170055\n{icy_line}")
    == ["EADD 09 <STANDS EE, FF UNUSABLE>", "ESSA 01L"]
}

test "codes that aren't decoded are flagged, even with a comma or spaces" {
  text = each("RWY 09 RWYCC NOW 1/1/1, CALL OPS.", "09R 1 / 1 / 1 ICE / ICE / ICE")
  expect digest("EADD {wet_line}\n{text}") == ["EADD 09 codes_in_text <{text}>"]
}

type AnyCode = Int where 0 <= it <= 6

test "three codes in free text are flagged, however they're punctuated" (codes: [AnyCode; 3]) {
  (before, after) = each(("", ""), ("", ","), ("(", ")"), (":", ";"), ("=", "!"), ("\"", "\""))
  written = codes.map(code => "{code}").join(each("/", " / ", "/ ", "/\n"))
  [report] = read_reports(
    split_words("EADD {wet_line}.\nIT WAS ONCE {before}{written}{after} I THINK.")
  ) else panic("the input has one aerodrome")
  expect report.findings.any(finding => finding.concern == :codes_in_text)
}

test "files that lack a last line break may be joined" {
  expect digest("(SNOWTAM 0149 EADD {wet_line}\nAPRON 2 POOR.)(SNOWTAM 0007\nESSA\n{icy_line})")
    == ["EADD 09", "ESSA 01L"]
}

test "a report keeps its own words, and none of the envelope" {
  first = "SWEA0149 EADD 02170055 (SNOWTAM 0149 EADD {wet_line} )"
  input =
    "ZCZC\nGG EADBZQZX\n170100 EADDYNYX\n{first}\nNNNN\nESSA {icy_line}\nEFHK {wet_line}\nNNNN\nBYE"
  expect read_reports(split_words(input))
      .map(report => report.words.map(word => word.text).join(" "))
    == [first, "ESSA {icy_line}", "EFHK {wet_line}", "BYE"]
}

type BeforeTime =
  | open_text(sample_remark.FreeText)
  | ended_text(sample_remark.FreeText)
  | standard(SampleRemark)

test "a time between a remark and a runway is the runway's, unless it could end free text" (
  before: BeforeTime,
  sample: SampleRunway,
  width: Width,
) {
  remark = match before {
    :open_text(text) => "{text.written.trim_suffix(".")} UNTIL"
    :ended_text(text) => copy text.written
    :standard(standard) => standard.example().written
  }

  (time, gap) = ("02170055", each(" ", "\n", "\n\n"))
  items = wrap(sample.line("18").trim_prefix(time), width)
  input = "(SNOWTAM 0149 EADD {wet_line}.\n{remark} {time}{gap}{items})"
  [report] = read_reports(split_words(input)) else panic("the input has one message")
  :decoded(runway) = report.runway_lines[1].outcome else panic("the line is in good order")
  expect runway.conditions == read_runway(split_words(sample.line("18"))).conditions

  if before is :open_text(_) and gap != " " {
    expect runway.assessed is none
    expect report.free_text.map(text => text.written) == ["{remark} {time}"]
    expect report.findings.map(finding => finding.concern.level) == [:ambiguous]
    expect report.findings[0].quoted.map(line => line.text)
      == input.lines().filter(line => not line.is_empty())[1..3]
  } else {
    expect runway.assessed == Assessed.parse(time) and report.findings == []
  }
}

test "free text keeps a time that isn't valid, and one ahead of a damaged line" {
  time = each("02170300", "02172400", "2702170300")
  (line, read_as) = each(("18 5/5/5 WET/WET/WET", "18"), ("18 5/5/5 WET/WET", "damaged"))
  expect digest("(SNOWTAM 0149 EADD {wet_line}\nPLOWING UNTIL {time}\n{line})")
    == ["EADD 09 {read_as} whose_time <PLOWING UNTIL {time}>"]
}

test "a time is the runway's if no free text comes before it on its line" {
  split = icy_line.replace(" 01L", "\n01L")
  expect digest("(SNOWTAM 0149 EADD {split})") == ["EADD 01L wrapped"]
  expect digest("(SNOWTAM 0149 EADD {wet_line}\nPLOWING UNTIL\n{split})")
    == ["EADD 09 01L wrapped <PLOWING UNTIL>"]
  expect digest("EADD {wet_line} {split}") == ["EADD 09 01L wrapped"]
  expect digest("(SNOWTAM 0149 EADD {wet_line}\nSN {split})")
    == ["EADD 09 description_or_remark wrapped 01L wrapped"]
  expect digest("EADD {wet_line} RWY 09 CLSD {split}")
    == ["EADD 09 <RWY 09>", "CLSD 01L wrapped aerodrome_or_text"]
}

fn last_outcomes(input: Str) -> List<Outcome>? {
  read_reports(split_words(input)).last()?.runway_lines.map(line => line.outcome)
}

test "a message's runway lines read as they do alone, whatever is above it" (
  sample: SampleRunway,
  blank_lines: [Bool; 3],
) {
  opening = each("SWEA0149 EADD", "(SNOWTAM 0149 EADD", "SNOWTAM 0149 EADD", "EADD", "")
  breaks = blank_lines.map(is_blank => if is_blank { "\n\n" } else { "\n" })
  (head, some(last_word)) = sample.line("18").cut_last(' ') else panic("the line has several words")
  message = "{opening} {head}{breaks[0]}{last_word} {wet_line}{breaks[1]}ICE {icy_line}{breaks[2]}TWY B POOR."

  for above in ["ZCZC", "NNNN\nZCZC", "GOOD MORNING.", "(SNOWTAM 0007\nESSA {icy_line})"] {
    for gap in ["\n", "\n\n", "\nZCZC "] {
      expect last_outcomes("{above}{gap}{message}") == last_outcomes(message)
    }
  }
}
