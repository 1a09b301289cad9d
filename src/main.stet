// snowtam [--at TIME] [--landing AERODROME/END] [FILE]
import cli
import io
import ./briefing { brief }
import ./briefing_time { BriefingTime }
import ./landing { Landing, turn_reports }
import ./reader { read_reports }
import ./source { normalize, split_words }
import ./summary { summarize }

// An option is refused if it's given twice, unless it's a list. --at may be repeated, and its last
// time counts. This isn't said on the field, since the comments there are printed by --help.
type BriefingTimes = List<BriefingTime>

// Decodes SNOWTAM messages from FILE or standard input into runway and apron summaries.
// Exits with 1 if anything is flagged (!!), if there's no runway line, or if --landing finds none.
data Options {
  file: cli.FileOrDash?,
  at: BriefingTimes,  // brief on what's in force at this time in UTC, such as 2027-01-06T06:30
  landing: Landing?,  // show one runway in the direction of landing, such as EFHK/22R
}

Options is cli.Cli {
  file as "FILE", at as "--at TIME", landing as "--landing AERODROME/END"
}

fn main() -> u8 {
  // The harm: a script that looks only at the exit code takes a doubtful summary for a clean one.
  // Unless the output fails, the whole summary is printed, and the code says whether it's clean.
  claim if brief never called {
    every summarize(shown) returned whole {
      is_clean = shown.all(report => not report.has_flag())
        and shown.any(report => report.runway_lines.size > 0)
        and every cli.read<Options> returned parsed {
          if parsed.landing is some(wanted) { wanted.has_line_in(shown) }
        }

      result == 3 or (io.printed() == whole.bytes and result == if is_clean { 0 } else { 1 })
    }
  }

  // The same goes for a briefing.
  claim every brief(given, _, wanted) returned whole {
    is_clean = whole.is_clean
      and given.any(report => report.runway_lines.size > 0)
      and (wanted is none or whole.has_landing_line)
    result == 3 or (io.printed() == whole.text.bytes and result == if is_clean { 0 } else { 1 })
  }

  // Once the input has been read, the reports that were found in it are what's summarized, or with
  // --at, what the briefing is made from. They're only turned as --landing asks.
  claim after io.Reader.read_all(_, _) returned _ { summarize returned _ or brief returned _ }
  claim before summarize(shown) {
    (any read_reports(_) returned found {
      any cli.read<Options> returned parsed { shown == turn_reports(found, parsed.landing) }
    }) or any cli.read<Options> returned parsed { parsed.at.last() is not none }
  }

  claim brief returned _
    or summarize never called
    or any cli.read<Options> returned parsed { parsed.at.last() is none }

  claim before brief(given, at, wanted) {
    (any read_reports(_) returned found {
      any cli.read<Options> returned parsed { given == turn_reports(found, parsed.landing) }
    })
      and any cli.read<Options> returned parsed {
        parsed.at.last() == at and parsed.landing == wanted
      }
  }

  options = cli.read<Options>("snowtam", reject_repeats: true) catch e { return cli.report(e) }
  input = io.reader_or_stdin(options.file?.path()).read_all() catch e {
    return io.report(2, "snowtam: {e}")
  }

  text = normalize(input)
  words = split_words(text)
  landing = options.landing
  reports = turn_reports(read_reports(words), landing)
  briefing = options.at.last().map(at => brief(reports, at, landing))
  output = briefing?.text else summarize(reports)
  io.with_stdout(print => print(output)) catch e {
    return io.report(3, "snowtam: the output is incomplete: {e}")
  }

  is_clean = briefing?.is_clean else reports.all(report => report.flag_count() == 0)
  var code: u8 = if is_clean { 0 } else { 1 }
  if reports.all(report => report.runway_lines.is_empty()) {
    code = io.report(1, "snowtam: the input has no runway line")
  }

  if landing is some(wanted) and not (briefing?.has_landing_line else wanted.has_line_in(reports)) {
    code = io.report(1, "snowtam: no decoded line for {wanted}")
  }

  code
}
