// The time that a briefing is for, in UTC.
import time
import ./assessed { Month }

pub type BriefingTime { date: time.Date, clock: time.TimeOfDay }

pub BriefingTime is Shown {
  fn text(self) -> Text { "{@date}T{@hour_and_minute()}" }
}

pub BriefingTime is FromText {
  misfit = "must be a time in UTC, such as 2027-01-06T06:30"

  fn read(text: Str) -> BriefingTime? {
    (date, some(clock)) = text.cut('T') else return none
    if clock.size != "06:30".size { return none }
    BriefingTime { date: try time.Date.parse(date), clock: try time.TimeOfDay.parse(clock) }
  }
}

pub fn BriefingTime.describe(self) -> Text {
  "{@date.day} {Month.all[@date.month - 1].title} {@date.year} {@hour_and_minute()} UTC"
}

fn BriefingTime.hour_and_minute(self) -> Text {
  "{@clock.hour.zero_pad(2)}:{@clock.minute.zero_pad(2)}"
}
