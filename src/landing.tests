import ./reader { read_reports }
import ./sample_feed {
  FarLanding, Layout, Messages, aerodromes, expected_outline, outline, write_feed,
}
import ./sample_remark { RunwayIndex, runway_ends }
import ./sample_runway { decode }
import ./source { split_words }
import ./summary { summarize }

test "a landing is four capitals, a slash and a runway end" {
  text = each("EFHK/22R", "EVRA/36", "EHAM/18C", "ENGM/01L")
  expect Landing.read(text)?.text() == text
}

test "any other form is refused" {
  text = each(
    "",
    "EFHK",
    "EFHK/",
    "/22R",
    "EFH/22R",
    "EFHKX/22R",
    "EF1K/22R",
    "EFÄ/22R",
    "EFHk/22R",
    "EFHK/22r",
    "EFHK/4L",
    "EFHK/+4",
    "EFHK/00",
    "EFHK/37",
    "EFHK/22X",
    "EFHK/04L/22R",
    "EFHK 22R",
    "EFHK/22R ",
  )
  expect Landing.read(text) is none
}

fn landing_on(text: Str) -> Landing { Landing.read(text) else panic("the landing is valid") }

fn decode_for(landing: Str, input: Str) -> Text {
  summarize(turn_reports(read_reports(split_words(input)), landing_on(landing)))
}

fn has_line(landing: Str, input: Str) -> Bool {
  landing_on(landing).has_line_in(read_reports(split_words(input)))
}

test "both readings of a lone group are turned, and the quotation isn't" {
  input = "EFHK 01060512 04L 5/3/2 25/50/NR SLUSH/WET SNOW/ICE"
  printed = decode_for("EFHK/22R", input)
  expect printed.contains("line 1: {input}\n")
  expect outline(printed.split_text("\n\n")[1]) == [
    "Runway 22R, assessed 6 Jan 05:12 UTC",
    "!! AMBIGUOUS: the one group of numbers could be coverage or depth.",
    "If the numbers are coverage:",
    "Third|Code|Coverage|Depth|Surface",
    "1 (22R end)|2 medium to poor|not reported|not reported|ice",
    "2 (middle)|3 medium|50%|not reported|wet snow",
    "3 (04L end)|5 good|25%|not reported|slush",
    "If the numbers are depth:",
    "Third|Code|Coverage|Depth|Surface",
    "1 (22R end)|2 medium to poor|not reported|not reported|ice",
    "2 (middle)|3 medium|not reported|50 mm|wet snow",
    "3 (04L end)|5 good|not reported|25 mm|slush",
  ]
}

test "every line for the runway is shown from the landing end, whichever end it names" {
  end = each("04L", "22R")
  input = "EFHK 01060512 04L 5/5/1 WET/WET/ICE\n01060512 22R 5/1/5 WET/ICE/WET"
  printed = decode_for("EFHK/{end}", input)
  expect printed.count("Runway {end}, ") == 2 and printed.count("1 ({end} end)") == 2
}

test "a line whose thirds could run from either end counts, but stays as it's written" {
  landing = each("EFHK/04L", "EFHK/22R")
  input = "EFHK 01060512 22R 5/3/1 {each("", "25/50/75")} WET/SLUSH/ICE\nRWY 04L LOOSE SAND."
  expect decode_for(landing, input) == decode(input) and has_line(landing, input)
  expect not decode(input).contains(" end)")
}

test "any other line is left alone, and doesn't count" {
  input = each(
    "EFHK 01060512 04R 5/5/1 WET/WET/ICE",
    "EFHK 01060512 04 5/5/1 WET/WET/ICE",
    "EKCH 01060512 04L 5/5/1 WET/WET/ICE",
    "01060512 04L 5/5/1 WET/WET/ICE",
    "SWEF0001 EFHK (SNOWTAM 0001 EKCH 01060512 04L 5/5/1 WET/WET/ICE)",
    "EFHK 01060512 04L 5/1 WET/ICE\nRWY 04L LOOSE SAND.",
  )
  expect decode_for("EFHK/22R", input) == decode(input) and not has_line("EFHK/22R", input)
}

test "a feed has one runway shown from the landing end, and the rest as it was" (
  messages: Messages,
  layout: Layout,
  pick: u8,
  index: RunwayIndex,
) {
  place = Int(pick) % messages.size
  (near, far) = runway_ends[index]
  feed = write_feed(messages, layout)
  expect decode_for("{aerodromes[place]}/{near}", feed) == decode(feed)

  landing = "{aerodromes[place]}/{far}"
  expect outline(decode_for(landing, feed))
    == expected_outline(messages, layout, FarLanding { place, index })
  expect has_line(landing, feed) == (index < messages[place].runways.size)
}
