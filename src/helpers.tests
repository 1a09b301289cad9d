// Small helpers that the tests of several modules share.
import ./briefing { brief }
import ./briefing_time { BriefingTime }
import ./reader { read_reports }
import ./source { split_words }

const usual_time = "2027-01-06T06:30"

pub fn briefed_at(time: Str = usual_time) -> BriefingTime {
  BriefingTime.read(time) else panic("the time is valid")
}

pub fn briefing_text(input: Str, time: Str = usual_time) -> Text {
  brief(read_reports(split_words(input)), briefed_at(time)).text
}

// The codes and descriptions of a runway that's wet all along.
pub const wet_thirds = "5/5/5 WET/WET/WET"

// Writes a message that has a heading and brackets.
pub fn sent(time: Str, body: Str, serial: Str = "0001", aerodrome: Str = "EFHK") -> Text {
  "SWEF{serial} {aerodrome} {time}\n(SNOWTAM {serial} {aerodrome}\n{body})"
}

// Cuts a row of a printed table into its cells.
pub fn cells_of(row: Str) -> List<Str> {
  row.split_text("  ").map(cell => cell.trim()).filter(cell => not cell.is_empty())
}

pub type Letter = u8 where 'A' <= it <= 'Z'

pub fn spell(letters: [Letter]) -> Text { letters.map(letter => "{Char(letter)}").join("") }
