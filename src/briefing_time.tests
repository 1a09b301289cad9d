expect BriefingTime.read("2027-01-06T06:30")?.describe() == "6 Jan 2027 06:30 UTC"
expect BriefingTime.read("2028-02-29T23:59")?.describe() == "29 Feb 2028 23:59 UTC"
expect BriefingTime.read("2027-12-31T00:00")?.text() == "2027-12-31T00:00"

test "any other form is refused" {
  text = each(
    "",
    "2027-01-06",
    "2027-01-06T",
    "2027-01-06 06:30",
    "2027-01-06t06:30",
    "2027-01-06T06:30Z",
    "2027-01-06T06:30:00",
    "2027-01-06T6:30",
    "2027-01-06T+6:30",
    "2027-01-06T06.30",
    "2027-1-6T06:30",
    "+027-01-06T06:30",
    "01060630",
  )
  expect BriefingTime.read(text) is none
}

test "an impossible time is refused" {
  text = each(
    "2027-02-29T06:30",
    "2100-02-29T06:30",
    "2027-13-01T06:30",
    "2027-01-00T06:30",
    "2027-01-06T24:00",
    "2027-01-06T06:60",
  )
  expect BriefingTime.read(text) is none
}
