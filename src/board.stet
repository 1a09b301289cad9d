// Makes the board at the top of a briefing, which has a row for each runway line that's printed.
part board_lemmas

import unicode
import ./aerodrome { Aerodrome }
import ./briefing_time { BriefingTime }
import ./designator { Designator }
import ./entries { Entry }
import ./report { Report }
import ./runway { Runway }
import ./thirds { Code }
import ./thirds_table { code_text }

pub table Status | label: Str {
  unplaced       | "!! unplaced"
  one_of_several | "!! one of several"
  over_8_hours   | "!! over 8 hours"
  see_below      | "!! see below"
  current        | "current"
  dropped        | "!! dropped"
}

// Whatever isn't known is none. The age is in minutes.
pub data Row {
  aerodrome: Aerodrome,
  runway: Designator? = none,
  serial: Text? = none,
  codes: [Code?; 3]? = none,
  age: Int? = none,
  status: Status,
}

const max_fresh_age = 8 * 60

spec fn is_dropped(row: Row) -> Bool {
  row.status is :dropped and row.codes is none and row.age is none
}

pub fn board_rows(entries: [Entry], at: BriefingTime) -> List<Row> {
  // The board has the rows of each printed message. Any other row is for a dropped runway, and has
  // no values.
  claim every entry in entries {
    if entry.set_aside is none {
      every row in message_rows(entry, count_mentions(entries), at) { result.has(row) }
    }
  }

  claim every row in result {
    is_dropped(row) or any entry in entries {
      entry.set_aside is none and message_rows(entry, count_mentions(entries), at).has(row)
    }
  }

  var rows = printed_rows(entries, count_mentions(entries), at)
  rows.append(dropped_rows(entries, rows))
  rows.sort_by(row => (row.aerodrome.label() else "", row.runway?.name() else ""))
  rows
}

fn printed_rows(entries: [Entry], mentions: Map<Text, Int>, at: BriefingTime) -> List<Row> {
  claim every entry in entries {
    if entry.set_aside is none {
      every row in message_rows(entry, mentions, at) { result.has(row) }
    }
  }

  claim every row in result {
    any entry in entries {
      entry.set_aside is none and message_rows(entry, mentions, at).has(row)
    }
  }

  var rows = List<Row>()
  for entry in entries {
    if entry.set_aside is none { rows.append(message_rows(entry, mentions, at)) }
  }

  rows
}

// Counts the printed messages that name each aerodrome.
fn count_mentions(entries: [Entry]) -> Map<Text, Int> {
  var mentions = Map<Text, Int>()
  for entry in entries {
    if entry.set_aside is none {
      for name in entry.report.aerodrome.candidates() { mentions.increment(name) }
    }
  }

  mentions
}

fn message_rows(entry: Entry, mentions: Map<Text, Int>, at: BriefingTime) -> List<Row> {
  claim result.size
    == if entry.report.is_other_text() { 0 } else { max(entry.report.runway_lines.size, 1) }
  claim every row in result {
    row.aerodrome == entry.report.aerodrome and row.serial == entry.report.serial
  }

  // The harm: a runway looks better or fresher than its own line says.
  claim every index, row in result {
    if entry.report.runway_lines.get(index) is some(line) and line.outcome is :decoded(runway) {
      row.runway == runway.designator
        and row.codes is some(codes)
        and (any thirds in runway.conditions.readings() {
          every third in 0..3 { codes[third] == thirds[third].code }
        })
        and match runway.assessed {
          some(assessed) => (row.age is none or row.age == at.age_of(assessed))
            and (row.status is not :current or at.age_of(assessed) <= 480)
          none => row.age is none
        }
    } else {
      row.runway is none and row.codes is none and row.age is none
    }
  }

  // The harm: a message that's doubtful or old passes for current.
  claim every row in result {
    if row.status is :current {
      entry.place is some(place) and place.age <= 480 and not entry.report.has_flag()
    }
  }

  report = entry.report
  if report.is_other_text() { return [] }

  bare = Row {
    aerodrome: report.aerodrome,
    serial: report.serial,
    status: status_of(entry, mentions),
  }

  if report.runway_lines.is_empty() { return [bare] }
  report.runway_lines.map(line => match line.outcome {
    :decoded(runway) => runway_row(bare, runway, at)
    :damaged(_) => bare
  })
}

fn status_of(entry: Entry, mentions: Map<Text, Int>) -> Status {
  place = entry.place else return :unplaced
  if mentions.get(place.aerodrome) != 1 { return :one_of_several }
  if place.age > max_fresh_age { return :over_8_hours }
  if entry.report.flag_count() > 0 { :see_below } else { :current }
}

// Fills in its message's row with a line's own values. The line may be older than its message.
fn runway_row(bare: Row, runway: Runway, at: BriefingTime) -> Row {
  var row = Row { ..bare, runway: runway.designator, codes: runway.conditions.codes() }
  if runway.assessed is some(assessed) {
    age = at.age_of(assessed)
    if age >= 0 { row.age = age }
    if age > max_fresh_age and row.status is :see_below | :current { row.status = :over_8_hours }
  }

  row
}

// A newer message's silence about a runway doesn't mean that it's clear.
fn dropped_rows(entries: [Entry], rows: [Row]) -> List<Row> {
  claim every row in result { is_dropped(row) }

  // A row whose aerodrome is disputed may be the other one's, so it doesn't count.
  var named = Set<(Text, Designator)>(), dropped = List<Row>()
  for row in rows {
    if row.aerodrome is :named(aerodrome) and row.runway is some(end) {
      named.add((aerodrome, end.lower_end()))
    }
  }

  for entry in entries {
    place = entry.place else continue
    if entry.set_aside != :replaced or place.age > max_fresh_age { continue }
    for line in entry.report.runway_lines {
      :decoded(runway) = line.outcome else continue
      end = runway.designator.lower_end()
      if not named.has((place.aerodrome, end)) {
        named.add((place.aerodrome, end))
        dropped.push(Row { aerodrome: :named(place.aerodrome), runway: end, status: :dropped })
      }
    }
  }

  dropped
}

pub fn format_board(rows: [Row]) -> Text {
  headings: List<Text> = ["Aerodrome", "Runway", "SNOWTAM", "Codes", "Lowest", "Age", "Status"]
  unicode.format_table([headings] + rows.map(row => cells(row)), [])
}

fn cells(row: Row) -> List<Text> {
  claim result.size == 7

  // The harm: Lowest is better than one of the thirds, or is given although one isn't known.
  claim result[4] == "?"
    or (row.codes is some(codes) and any worst in codes {
      worst is some(least)
        and result[4] == code_text(least)
        and every code in codes { code is some(number) and least <= number }
    })

  claim match row.age {
    some(minutes) => result[5] == "{minutes / 60}:{(minutes % 60).zero_pad(2)}"
    none => result[5] == "?"
  }

  [
    row.aerodrome.label() else "?",
    row.runway?.name() else "?",
    row.serial else "?",
    if row.codes is some(codes) { codes_text(codes) } else { "?" },
    if row.codes is some(codes) and lowest(codes) is some(code) { code_text(code) } else { "?" },
    if row.age is some(minutes) { "{minutes / 60}:{(minutes % 60).zero_pad(2)}" } else { "?" },
    row.status.label,
  ]
}

fn codes_text(codes: [Code?; 3]) -> Text {
  "{written(codes[0])}/{written(codes[1])}/{written(codes[2])}"
}

fn written(code: Code?) -> Text {
  if code is some(number) { "{number}" } else { "NR" }
}

// A third that wasn't reported may be the worst.
fn lowest(codes: [Code?; 3]) -> Code? { min(try codes[0], min(try codes[1], try codes[2])) }
