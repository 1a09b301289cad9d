import ./report { read_reports }
import ./source { split_words }

// Gives each message as its aerodrome and its age in minutes, or as ? if it's unplaced.
fn places(input: Str) -> List<Text> {
  at = BriefingTime.read("2027-01-06T06:30") else panic("the time is valid")
  read_reports(split_words(input)).map(report => {
    if place_of(report, at) is some(place) { "{place.aerodrome} {place.age}" } else { "?" }
  })
}

const wet = "5/5/5 WET/WET/WET"

fn headed(time: Str, body: Str) -> Text { "SWEF0001 EFHK {time}\n(SNOWTAM 0001 EFHK\n{body})" }

test "a message's time is the latest in its heading and its decoded lines" {
  expect places(headed("01060600", "01060500 04 {wet}")) == ["EFHK 30"]
  expect places(headed("01060500", "01060400 04 {wet}\n01060630 15 {wet}")) == ["EFHK 0"]
  expect places(headed("01060500", "01060620 04 5/5 WET/WET")) == ["EFHK 90"]
  expect places("EFHK 01060600 04 {wet}\n12312300 15 {wet}") == ["EFHK 30"]
}

test "a message with any time that's still to come is unplaced" {
  expect places(headed("01060631", "01060500 04 {wet}")) == ["?"]
  expect places(headed("01060500", "01060500 04 {wet}\n01060631 15 {wet}")) == ["?"]
}

test "without a valid heading time, a message needs lines that all have one" {
  body = each(
    "04 {wet}",
    "01060400 04 {wet}\n15 {wet}",
    "01060400 04 {wet}\n01320400 15 {wet}",
    "01060400 04 {wet}\n01060400 15 5/5 WET/WET",
  )
  expect places(headed("01060500", body)) == ["EFHK 90"]
  expect places(headed(each("", "01062500"), body)) == ["?"]
  expect places("(SNOWTAM 0001 EFHK\n{body})") == ["?"]
}

test "a message with no runway line is unplaced, whatever its heading says" {
  expect places(headed(each("01060500", "", "01062500"), "RWY 04 CLSD")) == ["?"]
  expect places("(SNOWTAM 0001 EFHK\nRWY 04 CLSD)") == ["?"]
}

test "a message whose aerodrome is missing or in doubt is unplaced" {
  line = "01060600 04 {wet}"
  expect places(line) == ["?"]
  expect places("SWEF0001 EFHK 01060600\n(SNOWTAM 0001 EFRO {line})") == ["?"]
  expect places("EFHK {line}.\nStockholm:\n01060600 15 {wet}") == ["?"]
  expect places("EFHK {line}.\nStockholm.\nAPRON 2 POOR.") == ["?"]
  expect places("(SNOWTAM 0001 EFHK {line}\nAREA {line})") == ["?", "?"]
}

test "a message that opens a bracket and doesn't close it is unplaced" {
  expect places("(SNOWTAM 0001 EFHK 01060600 04 5/5/5 MUD/WET/WET") == ["?"]
}

test "other flags leave a message placed" {
  expect places("(SNOWTAM 0001 EFHK 01060600 04 5/5/5 MUD/WET/WET)") == ["EFHK 30"]
  expect places("SNOWTAM 0001 EFHK 01060600 04 {wet})") == ["EFHK 30"]
}

test "a message that only cites a NOTAM is closed by its own bracket" {
  cited = each("(A1234/27 NOTAMR A1200/27)", "A1234/27 NOTAMN ITEM A) AND E)", "(NOTE A) BELOW")
  expect places("(SNOWTAM 0001 EFHK 01060600 04 {wet}. SEE {cited}.)") == ["EFHK 30"]
}
