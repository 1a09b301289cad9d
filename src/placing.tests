import ./helpers { briefed_at, sent, wet_thirds }
import ./reader { read_reports }
import ./source { split_words }

// Gives each message as its aerodrome and its age in minutes, or as ? if it's unplaced.
fn places(input: Str) -> List<Text> {
  at = briefed_at()
  read_reports(split_words(input)).map(report => {
    if place_of(report, at) is some(place) { "{place.aerodrome} {place.age}" } else { "?" }
  })
}

test "a message's time is the latest in its heading and its decoded lines" {
  expect places(sent("01060600", "01060500 04 {wet_thirds}")) == ["EFHK 30"]
  expect places(sent("01060500", "01060400 04 {wet_thirds}\n01060630 15 {wet_thirds}"))
    == ["EFHK 0"]
  expect places(sent("01060500", "01060620 04 5/5 WET/WET")) == ["EFHK 90"]
  expect places("EFHK 01060600 04 {wet_thirds}\n12312300 15 {wet_thirds}") == ["EFHK 30"]
}

test "a message with any time that's still to come is unplaced" {
  expect places(sent("01060631", "01060500 04 {wet_thirds}")) == ["?"]
  expect places(sent("01060500", "01060500 04 {wet_thirds}\n01060631 15 {wet_thirds}")) == ["?"]
}

test "without a valid heading time, a message needs lines that all have one" {
  body = each(
    "04 {wet_thirds}",
    "01060400 04 {wet_thirds}\n15 {wet_thirds}",
    "01060400 04 {wet_thirds}\n01320400 15 {wet_thirds}",
    "01060400 04 {wet_thirds}\n01060400 15 5/5 WET/WET",
  )
  expect places(sent("01060500", body)) == ["EFHK 90"]
  expect places(sent(each("", "01062500"), body)) == ["?"]
  expect places("(SNOWTAM 0001 EFHK\n{body})") == ["?"]
}

test "a message with no runway line is unplaced, whatever its heading says" {
  expect places(sent(each("01060500", "", "01062500"), "RWY 04 CLSD")) == ["?"]
  expect places("(SNOWTAM 0001 EFHK\nRWY 04 CLSD)") == ["?"]
}

test "a message whose aerodrome is missing or in doubt is unplaced" {
  line = "01060600 04 {wet_thirds}"
  expect places(line) == ["?"]
  expect places("SWEF0001 EFHK 01060600\n(SNOWTAM 0001 EFRO {line})") == ["?"]
  expect places("EFHK {line}.\nStockholm:\n01060600 15 {wet_thirds}") == ["?"]
  expect places("EFHK {line}.\nStockholm.\nAPRON 2 POOR.") == ["?"]
  expect places("(SNOWTAM 0001 EFHK {line}\nAREA {line})") == ["?", "?"]
}

test "a message that opens a bracket and doesn't close it is unplaced" {
  expect places("(SNOWTAM 0001 EFHK 01060600 04 5/5/5 MUD/WET/WET") == ["?"]
}

test "other flags leave a message placed" {
  expect places("(SNOWTAM 0001 EFHK 01060600 04 5/5/5 MUD/WET/WET)") == ["EFHK 30"]
  expect places("SNOWTAM 0001 EFHK 01060600 04 {wet_thirds})") == ["EFHK 30"]
}

test "a message that only cites a NOTAM is closed by its own bracket" {
  cited = each("(A1234/27 NOTAMR A1200/27)", "A1234/27 NOTAMN ITEM A) AND E)", "(NOTE A) BELOW")
  expect places("(SNOWTAM 0001 EFHK 01060600 04 {wet_thirds}. SEE {cited}.)") == ["EFHK 30"]
}
