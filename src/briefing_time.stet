// The time that a briefing is for, in UTC.
import time
import ./assessed { Assessed, Month }

pub type BriefingTime { date: time.Date, clock: time.TimeOfDay }

pub BriefingTime is Shown {
  fn text(self) -> Text { "{@date}T{@hour_and_minute()}" }
}

pub BriefingTime is FromText {
  misfit = "must be a time in UTC, such as 2027-01-06T06:30"

  fn read(text: Str) -> BriefingTime? {
    (date, some(clock)) = text.cut('T') else return none
    if clock.size != "06:30".size { return none }
    BriefingTime { date: try time.Date.parse(date), clock: try time.TimeOfDay.parse(clock) }
  }
}

// Returns the minutes since a time in the feed, which takes the year that puts it nearest. They're
// negative if it's still to come.
pub fn BriefingTime.age_of(self, assessed: Assessed) -> Int {
  // The calendar repeats every 400 years. Moving to one cycle keeps the years on both sides in
  // range.
  year = 2000 + @date.year % 400
  now = time.Date { ..@date, year }.at(@clock)

  // Leap years are at most eight apart. The earlier year comes first, and so wins a tie.
  var ages = List<Int>()
  for nearby in year - 4..=year + 4 {
    if assessed.in_year(nearby) is some(moment) { ages.push((now - moment).seconds() / 60) }
  }

  ages.min_by(age => age.abs()) else panic("one of nine years in a row is a leap year")
}

pub fn BriefingTime.describe(self) -> Text {
  "{@date.day} {Month.all[@date.month - 1].title} {@date.year} {@hour_and_minute()} UTC"
}

fn BriefingTime.hour_and_minute(self) -> Text {
  "{@clock.hour.zero_pad(2)}:{@clock.minute.zero_pad(2)}"
}
