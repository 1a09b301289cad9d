import ./helpers { briefing_text, cells_of, sent, wet_thirds }

// Returns the board's rows, with bars between their columns.
fn board(messages: [Text]) -> List<Text> {
  text = briefing_text(messages.join("\n"))
  text.split_text("\n\n")[1].lines()[1..].map(row => cells_of(row).join("|"))
}

test "a row has its own line's codes and age" {
  body = "01060400 04 6 / 0 / 3 DRY/WET ICE/FROST\n15 NR/5/5 NR/WET/WET\n01052229 18 {wet_thirds}"
  expect board([sent("01060600", body)]) == [
    "EFHK|04|0001|6/0/3|0 less than poor|2:30|current",
    "EFHK|15|0001|NR/5/5|?|?|current",
    "EFHK|18|0001|5/5/5|5 good|8:01|!! over 8 hours",
  ]
}

test "a line with no time is as old as its message, for its status" {
  expect board([sent("01052230", "04 {wet_thirds}")]) == ["EFHK|04|0001|5/5/5|5 good|?|current"]
  expect board([sent("01052229", "04 {wet_thirds}")])
    == ["EFHK|04|0001|5/5/5|5 good|?|!! over 8 hours"]
  expect board([sent("01052229", "04 5/5")]) == ["EFHK|?|0001|?|?|?|!! over 8 hours"]
  expect board([sent("01052229", "RWY 04 CLSD")]) == ["EFHK|?|0001|?|?|?|!! unplaced"]
}

test "a flag anywhere in a message marks all of its rows" {
  expect board([sent("01060600", "01060600 04 {wet_thirds}\n01060600 33 5/5/1 WET/WET/ICE")]) == [
    "EFHK|04|0001|5/5/5|5 good|0:30|!! see below",
    "EFHK|33|0001|5/5/1|1 poor|0:30|!! see below",
  ]
}

test "a message that may be the airport's makes its other one of several, however old" {
  doubtful = "SWEF0002 {each("EFHK 01060600 (SNOWTAM 0002 EFRO", "EFRO (SNOWTAM 0002 EFHK")})"
  expect board([sent("01050600", "01050600 04 {wet_thirds}"), doubtful])[0]
    == "EFHK|04|0001|5/5/5|5 good|24:30|!! one of several"
}

test "rows are sorted by aerodrome and runway, with ? first, and then in input order" {
  rows = board([
    sent(
      "01060600",
      "27 {wet_thirds}\n07R {wet_thirds}\n07L {wet_thirds}\n07C {wet_thirds}\n01060600 18 5/5",
      "0002",
    ),
    sent("01060700", "07L {wet_thirds}", "0001"),
    sent("01060600", "18 {wet_thirds}", "0003", "EDDM"),
    "(SNOWTAM 0004 01060600 36 {wet_thirds})",
    "THE END.",
  ])
  expect rows.map(row => row.split('|').list()[..3].join(" ")) == [
    "? 36 0004",
    "EDDM 18 0003",
    "EFHK ? 0002",
    "EFHK 07C 0002",
    "EFHK 07L 0002",
    "EFHK 07L 0001",
    "EFHK 07R 0002",
    "EFHK 27 0002",
  ]
}

fn dropped(messages: [Text]) -> List<Text> {
  board(messages).filter(row => row.ends_with("!! dropped"))
}

test "a runway that only replaced messages have is dropped once, under its lower end" {
  older = [
    sent("01060400", "33R {wet_thirds}\n15L {wet_thirds}"),
    sent("01060500", "33R {wet_thirds}\n04 {wet_thirds}"),
  ]
  expect dropped(older[..] + [sent("01060600", "22 {wet_thirds}\n15R {wet_thirds}")])
    == ["EFHK|15L|?|?|?|?|!! dropped"]
}

test "it's the replaced message that has to be no older than 8:00, and not its line" {
  newest = sent("01060600", "04 {wet_thirds}")
  expect dropped([sent("01052230", "01050100 15 {wet_thirds}"), newest]).size == 1
  expect dropped([sent("01052229", "01052229 15 {wet_thirds}"), newest]) == []
}

test "a damaged line and a corrected message drop no runway" {
  newest = sent("01060600 COR", "04 {wet_thirds}", "0002")
  expect dropped([sent("01060500", "01060500 15 5/5"), newest]) == []
  expect dropped([sent("01060500", "15 {wet_thirds}", "0002"), newest]) == []
}

test "only a row of the same aerodrome stops a runway from being dropped" {
  feed = [sent("01060500", "15 {wet_thirds}"), sent("01060600", "04 {wet_thirds}")][..]
  expect dropped(feed + [sent("01060700", "33 {wet_thirds}")]) == []
  expect dropped(feed + [sent("01060600", "15 {wet_thirds}", aerodrome: "ESSA")]).size == 1
  expect dropped(feed + ["SWEF0002 EFHK (SNOWTAM 0002 EFRO 15 {wet_thirds})"]).size == 1
}
