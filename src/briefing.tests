import ./helpers { briefing_text }
import ./sample_feed { Envelope, Layout, SampleMessage, write_feed }
import ./sample_remark { SampleRemark }

fn listed(input: Str) -> List<Text> {
  list = briefing_text(input).cut_text("\n=== Set aside ===\n\n").1 else ""
  list.lines().map(line => copy line)
}

const message = "(SNOWTAM 0001\nEFHK\n01060500 04 5/5/5 WET/WET/WET SNOW\nTWY B POOR.)"

test "a repeat may have another envelope, and be laid out another way" {
  again = each(
    message.lower_ascii(),
    message.replace("\n", "  "),
    message.replace("WET SNOW", "WET\nSNOW"),
    message.replace(".)", "\n)"),
  )
  expect listed("{message}\nZCZC\nFF EADBZQZX\n060501 EFHKYNYX\n{again}\nNNNN")
    == ["line 8: EFHK, SNOWTAM 0001: repeat"]
}

test "a copy that differs by a word, a heading or its closing bracket isn't a repeat" {
  other = each(
    message.replace("TWY B", "TWY C"),
    "SWEF0001 EFHK 01060500\n{message}",
    message.trim_suffix(")"),
  )
  expect listed("{other}\n{message}") == [] and listed("{message}\n{other}") == []
}

fn copy_ending(ending: Str) -> Text {
  "SWEF0001 EFHK 01060500 (SNOWTAM 0001 EFHK\n01060500 04 5/5/1 {ending})\n"
}

test "a copy with other values, remarks or kinds of flag isn't a repeat, whichever comes first" {
  (one, other) = each(
    ("WET/WET/WET. ICE", "WET/WET/WET ICE"),
    ("WET/WET/ICE. 35", "WET/WET/ICE 35"),
    ("WET/WET/ICE. NO. DRIFTING SNOW", "WET/WET/ICE. NO DRIFTING SNOW"),
    ("WET/WET/WET\n\nICE", "WET/WET/WET ICE"),
    ("MUD/WET/WET\n\nICE", "MUD/WET/WET ICE"),
    ("WET/WET/ICE. TWY B POOR\nLIGHTING", "WET/WET/ICE. TWY B POOR LIGHTING"),
    ("WET/WET. /ICE", "WET/WET /ICE"),
    ("101/25/25 NR/NR/NR. WET/ICE", "101/25/25 NR/NR/NR WET/ICE"),
  )
  expect listed(copy_ending(one) + copy_ending(other)) == []
  expect listed(copy_ending(other) + copy_ending(one)) == []
}

test "notes, free text and the number of flags of one kind don't stop a repeat" {
  (one, other) = each(
    ("MUD/WET/WET ICE", "MUD/WET/WET\nICE"),
    ("WET/WET ICE", "WET/WET\nICE"),
    ("WET/WET/ICE. CALL OPS. AT ONCE", "WET/WET/ICE. CALL OPS AT ONCE"),
    (
      "WET/WET/ICE. IT WAS ONCE 1/1/1. IT WAS THEN 2/2/2",
      "WET/WET/ICE. IT WAS ONCE 1/1/1.\nIT WAS THEN 2/2/2",
    ),
  )
  expect listed(copy_ending(one) + copy_ending(other)) == ["line 3: EFHK, SNOWTAM 0001: repeat"]
}

test "a closing bracket that nothing opened doesn't make a message unplaced" {
  input = "{message}\nEFHK 01060600 04 5/5/5 WET/WET/WET)"
  expect listed(input) == ["line 1: EFHK, SNOWTAM 0001: replaced"]
  expect briefing_text(input).contains("0:30  !! see below\n")
}

test "a message that's set aside is listed by name, with none of its values or flags" {
  input = "SWEF0000 EFHK 01060400 COR (SNOWTAM 0000 EFHK 01060400 04 1/1/1 MUD/ICE/ICE) {message}"
  expect listed(input) == ["line 1: EFHK, SNOWTAM 0000: replaced"]
  expect not briefing_text(input).contains("MUD") and not briefing_text(input).contains("!!")
}

// A time on the day that generated messages are from.
const sample_day = "2027-02-17T06:30"

// Each has the word RUTTED, which no generated message does.
const notices = [
  "EFTU RWY 08 CLSD DUE TO RUTTED.",
  "A) EFTU B) 01060512 C) 08 D) 1/1/1 G) ICE/ICE/ICE T) RUTTED",
  "!BOS 01/123 BOS RWY 09 FICON 1/1/1 100 PCT ICE RUTTED.",
  "!BOS 01/123 BOS RWY 09\nFICON 1/1/1 100 PCT ICE RUTTED.",
  "RSC 08 1/1/1 100 PCT ICE RUTTED.",
  "EFTU TURKU\n02170055 08 1/1 RUTTED",
  "ICE ON EFTU RWY 08 IS RUTTED.",
  "ICE AT TURKU IS RUTTED.",
  "TURKU RWY 08 IS RUTTED.",
  "RUTTED",
  "(EFTU RWY 08 RUTTED)",
  "(A1234/27 NOTAMR A1200/27\nQ) EFIN/QMRLC/IV/NBO/A\nA) EFTU B) 2702170500\nE) RWY 08 RUTTED)",
]

test "a notice below a message is shown, whatever becomes of that message" (
  above: SampleMessage,
  layout: Layout,
) {
  set_time_limit(120s)
  whole = write_feed([SampleMessage { ..above, envelope: each(Envelope.all) }], layout)
  first =
    each(whole, copy whole.trim_suffix(")"), whole.replace("(SNOWTAM", "SNOWTAM").trim_suffix(")"))
  for notice in notices {
    // Other words on a runway's own line are taken for its own.
    may_share_line = notice.contains("RWY") or notice.contains("EFTU")
    for gap in ["\n", "\n\n", " "] {
      if gap == " " and not may_share_line { continue }
      for heading in ["SWEA0101 EADD 02170600", "SWEA0100 EADD 02170100 COR"] {
        twice = "{first}{gap}{notice}\nNNNN\n".repeat(2)
        input = "{twice}{heading} 02170055 09L 5/5/5 WET/WET/WET"
        expect briefing_text(input, sample_day).contains("RUTTED")
      }
    }
  }
}

test "only flags for codes are listed, all above the text, and neither can drive the terminal" {
  older = "EFHK 01060400 04 5/5/5 MUD/WET/WET\nCALL OPS.\nIT WAS ONCE 1/1/1.\nIT WAS \u{1b} 2/2/2)"
  flag = "  !! CHECK: text that isn't decoded seems to hold runway condition codes."
  expect listed("{older}\n{message}") == [
    "line 1: EFHK: replaced",
    flag,
    "  line 3: IT WAS ONCE 1/1/1.",
    flag,
    "  line 4: IT WAS \u{fffd} 2/2/2)",
    "  Not decoded, line 2: CALL OPS.",
    "  Not decoded, line 3: IT WAS ONCE 1/1/1.",
    "  Not decoded, line 4: IT WAS \u{fffd} 2/2/2",
  ]
}

test "a remark of the only report is shown, whatever header is cited before it" (
  remark: SampleRemark,
) {
  example = remark.example()
  headings =
    ["01060300", "01060512", "01060600", "01060300 COR", ""].map(time => "SWEF0411 EFHK {time}")
  for cited in headings[..] + ["SNOWTAM 0411 EFHK", "(SNOWTAM 0411 EFHK)"] {
    body =
      "SNOWTAM 0412 EFHK 01060512 04 1/1/1 ICE/ICE/ICE\nTHIS REPLACES {cited}. {example.written}."
    for input in [body, "({body})"] {
      text = briefing_text(input)
      expect text.contains(example.meaning) or text.contains(example.written)
      expect text.contains("1/1/1")
    }
  }
}

test "text between a heading and any message below it is shown" (
  below: SampleMessage,
  remark: SampleRemark,
  layout: Layout,
) {
  older = write_feed([SampleMessage { ..below, envelope: each(Envelope.all) }], layout)
  newer = "SWEA0101 EADD 02170600 02170055 09L 5/5/5 WET/WET/WET"
  example = remark.example()
  texts = [("{example.written}.", example.meaning), (copy notices[0], "RUTTED")]
  for (written, meaning) in texts {
    input = "{newer}\nTHIS REPLACES SWEA0100 EADD 02170100. {written}\n{older}"
    text = briefing_text(input, sample_day)
    expect text.contains(meaning) or text.contains(written)
  }
}

test "a notice that's taken for a runway line, or for its end, is listed with the free text" {
  older = """
    SWEF0000 EFHK 01060400
    01060400 04 5/5 WET/WET
    01060400 08 1/1/1 THIN ICE/ICE/ICE
    EFHK 01060400 15 5/5/5 WET/WET/WET EFTU RWY 08 CLSD.
    !BOS 01/123 BOS RWY 09
    FICON 1/1/1 100 PCT ICE.
    """
  expect listed("{older}\n{message}") == [
    "line 1: EFHK, SNOWTAM 0000: replaced",
    "  Not decoded, line 4: 01060400 15 5/5/5 WET/WET/WET EFTU RWY 08 CLSD.",
    "  Not decoded, line 5: !BOS 01/123 BOS RWY 09",
    "  Not decoded, line 6: FICON 1/1/1 100 PCT ICE.",
  ]
}

test "a notice that joins a description is listed, even if it has no aerodrome's code" {
  ending = each(
    "WET\nTURKU",
    "WET\n\nICE AT TURKU",
    "WET\nICE AT TURKU 08/26",
    "WET TURKU RWY 08 CLOSED.",
    "MUD EFTU ICY.",
  )
  line = "01060400 04 5/5/5 WET/WET/{ending}"
  expect listed("SWEF0000 EFHK 01060400 {line}\n{message}") == [
    "line 1: EFHK, SNOWTAM 0000: replaced",
    "  Not decoded, line 1: {line.words().list().join(" ")}",
  ]
}

test "text below a heading is listed if the message itself only begins after it" {
  older =
    each("(SNOWTAM 0000 EFHK 01060400 04 5/5/5 WET/WET/WET)", "EFHK 01060400 04 5/5/5 WET/WET/WET")
  text = each("RWY 04 REDUCED TO 1500.", "EFTU RWY 08 CLSD.")
  newer = "SNOWTAM 0001 EFHK 01060500 04 5/5/5 WET/WET/WET"
  expect listed("{newer}\nTHIS REPLACES SWEF0000 EFHK 01060400. {text}\n{older}")
    == ["line 2: EFHK, SNOWTAM 0000: replaced", "  Not decoded, line 2: {text}"]
}

test "a group such as CCA is its heading's own, so a message in brackets is only listed" {
  older = "SWEF0000 EFHK 01060400 CCA\n(SNOWTAM 0000 EFHK 01060400 04 1/1/1 ICE/ICE/ICE. CALL OPS.)"
  expect listed("{older}\n{message}") == ["line 1: EFHK, SNOWTAM 0000: replaced"]
}

test "a message that's cut short isn't closed by the last bracket of a NOTAM below it" {
  older = "(SNOWTAM 0000 EFHK 01060400 04 5/5/5 WET/WET/WET"
  notam = "(A1234/27 NOTAMN\nA) EFTU B) 2701060500\nE) RWY 08 CLSD DUE TO ICE)"
  text = briefing_text("{older}\n\n{notam}\n\n{message}")
  expect text.contains("2:30  !! unplaced\n") and text.contains("RWY 08 CLSD DUE TO ICE")
}
