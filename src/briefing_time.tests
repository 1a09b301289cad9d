expect BriefingTime.read("2027-01-06T06:30")?.describe() == "6 Jan 2027 06:30 UTC"
expect BriefingTime.read("2028-02-29T23:59")?.describe() == "29 Feb 2028 23:59 UTC"
expect BriefingTime.read("2027-12-31T00:00")?.text() == "2027-12-31T00:00"

test "any other form is refused" {
  text = each(
    "",
    "2027-01-06",
    "2027-01-06T",
    "2027-01-06 06:30",
    "2027-01-06t06:30",
    "2027-01-06T06:30Z",
    "2027-01-06T06:30:00",
    "2027-01-06T6:30",
    "2027-01-06T+6:30",
    "2027-01-06T06.30",
    "2027-1-6T06:30",
    "+027-01-06T06:30",
    "01060630",
  )
  expect BriefingTime.read(text) is none
}

test "an impossible time is refused" {
  text = each(
    "2027-02-29T06:30",
    "2100-02-29T06:30",
    "2027-13-01T06:30",
    "2027-01-00T06:30",
    "2027-01-06T24:00",
    "2027-01-06T06:60",
  )
  expect BriefingTime.read(text) is none
}

fn age(at: Str, written: Str) -> Int? {
  (try BriefingTime.read(at)).age_of(try Assessed.parse(written))
}

const day = 24 * 60

test age {
  "2027-01-06T06:30", "01060630" => 0
  "2027-01-06T06:30", "01060631" => -1
  "2027-01-01T03:00", "12311859" => 481
  "2026-12-31T23:50", "01010010" => -20
  "2027-03-01T01:00", "02282300" => 120
  "2028-03-01T01:00", "02282300" => 1560
  "2100-03-01T01:00", "02282300" => 120
  "0000-01-01T00:10", "12312350" => 20
  "9999-12-31T23:50", "01010010" => -20
}

test "29 February takes the nearest leap year" {
  expect age("2028-03-01T00:00", "02290000") == day
  expect age("2027-03-01T00:00", "02290000") == -365 * day
  expect age("2029-03-01T00:00", "02290000") == 366 * day
  expect age("2100-01-01T00:00", "02290000") == (307 + 3 * 365) * day
}

test "a time that's equally near in two years takes the earlier" {
  expect age("2027-07-02T12:00", "01010000") == 365 * day / 2
  expect age("2027-07-02T12:01", "01010000") == -(365 * day / 2 - 1)
}

// The feed's times cover less than half a year on either side.
type Offset = Int where -182 * 24 * 60 <= it <= 182 * 24 * 60
type Minute = Int where 0 <= it < 200 * 365 * 24 * 60

test "a time that's written without its year gets its age back" (now: Minute, offset: Offset) {
  at = time.format(Moment.from_seconds(now * 60))[..16]
  sent = time.format(Moment.from_seconds((now - offset) * 60))
  expect age(at, "{sent[5..7]}{sent[8..10]}{sent[11..13]}{sent[14..16]}") == offset
}
