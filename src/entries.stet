// Works out what a briefing makes of each message, for its board, its summaries and its list.
import ./briefing_time { BriefingTime }
import ./placing { Place, place_of }
import ./reading { reading_of }
import ./report { Report }
import ./sifting { Message, Reason, sift }

// A message, and what the briefing makes of it.
pub data Entry { report: read Report, place: Place?, set_aside: Reason? }

pub fn entries_for(reports: [Report], at: BriefingTime) -> List<Entry> {
  claim result.size == reports.size
  claim every index, entry in result {
    entry.report == reports[index]
      and entry.place == place_of(reports[index], at)
      and entry.set_aside == sift(reports.map(report => message_of(report, at)))[index]
  }

  messages = reports.map(report => message_of(report, at))
  reasons = sift(messages)
  List.filled_by(reports.size, index => {
    Entry { report: reports[index], place: messages[index].place, set_aside: reasons[index] }
  })
}

fn message_of(report: Report, at: BriefingTime) -> Message {
  Message {
    place: place_of(report, at),
    serial: report.serial?.to_int(),
    is_correction: report.is_correction,
    wording: report.words.map(word => word.text[..]).join(" "),
    reading: reading_of(report),
  }
}

pub fn printed_reports(entries: [Entry]) -> List<Report> {
  entries.filter(entry => entry.set_aside is none).map(entry => copy entry.report)
}
