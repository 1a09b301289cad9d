// The time of an assessment, which is written MMDDhhmm in UTC, with no year.
import time

pub table Month | title: Str | days: Int {
  january       | "Jan"      | 31
  february      | "Feb"      | 29
  march         | "Mar"      | 31
  april         | "Apr"      | 30
  may           | "May"      | 31
  june          | "Jun"      | 30
  july          | "Jul"      | 31
  august        | "Aug"      | 31
  september     | "Sep"      | 30
  october       | "Oct"      | 31
  november      | "Nov"      | 30
  december      | "Dec"      | 31
}

pub type Assessed { month: Month, day: Int, hour: Int, minute: Int }

pub fn Assessed.parse(word: Str) -> Assessed? {
  if word.size != 8 { return none }
  digits = try word.parse_digits(10)
  month = try Month.all.get(digits / 1_000_000 - 1)
  (day, hour, minute) = (digits / 10_000 % 100, digits / 100 % 100, digits % 100)
  if not (1 <= day <= month.days and hour < 24 and minute < 60) { return none }
  Assessed { month, day, hour, minute }
}

// Returns none for 29 February, unless it's a leap year.
pub fn Assessed.in_year(self, year: Int) -> Moment? {
  date = try time.Date.of(year, Int(@month) + 1, @day)
  date.at(try time.TimeOfDay.of(@hour, @minute, 0))
}

pub fn Assessed.describe(self) -> Text {
  "{@day} {@month.title} {@hour.zero_pad(2)}:{@minute.zero_pad(2)} UTC"
}

expect Assessed.parse("02290055")?.describe() == "29 Feb 00:55 UTC"
expect Assessed.parse("12312359")?.describe() == "31 Dec 23:59 UTC"

test "an impossible time is refused" {
  word = each("00170055", "13170055", "02000055", "02300055", "02172400", "02170060", "2170055")
  expect Assessed.parse(word) is none
}
