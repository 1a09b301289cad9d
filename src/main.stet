// snowtam [--at TIME] [FILE]
import cli
import io
import ./briefing { brief }
import ./briefing_time { BriefingTime }
import ./report { read_reports }
import ./source { normalize, split_words }
import ./summary { summarize }

// Decodes SNOWTAM messages from FILE or standard input into runway and apron summaries.
// Exits with 1 if anything is flagged (!!), or if there's no runway line.
data Options {
  file: cli.FileOrDash?,
  at: BriefingTime?,  // brief on what's in force at this time in UTC, such as 2027-01-06T06:30
}

Options is cli.Cli { file as "FILE", at as "--at TIME" }

fn main() -> u8 {
  // The harm: a script that looks only at the exit code takes a doubtful summary for a clean one.
  // Unless the output fails, the whole summary is printed, and the code says whether it's clean.
  claim if brief never called {
    every summarize(shown) returned whole {
      is_clean = shown.all(report => not report.has_flag())
        and shown.any(report => report.runway_lines.size > 0)
      result == 3 or (io.printed() == whole.bytes and result == if is_clean { 0 } else { 1 })
    }
  }

  // The same goes for a briefing.
  claim every brief(given, _) returned whole {
    is_clean = whole.is_clean and given.any(report => report.runway_lines.size > 0)
    result == 3 or (io.printed() == whole.text.bytes and result == if is_clean { 0 } else { 1 })
  }

  // Once the input has been read, the reports that were found in it are what's summarized, or with
  // --at, what the briefing is made from.
  claim after io.Reader.read_all(_, _) returned _ { summarize returned _ or brief returned _ }
  claim before summarize(shown) {
    (any read_reports(_) returned found { found == shown })
      or any cli.read<Options> returned parsed { parsed.at is not none }
  }

  claim brief returned _
    or summarize never called
    or any cli.read<Options> returned parsed { parsed.at is none }

  claim before brief(given, at) {
    (any read_reports(_) returned found { found == given })
      and any cli.read<Options> returned parsed { parsed.at == at }
  }

  options = cli.read<Options>("snowtam") catch e { return cli.report(e) }
  input = io.reader_or_stdin(options.file?.path()).read_all() catch e {
    return io.report(2, "snowtam: {e}")
  }

  text = normalize(input)
  words = split_words(text)
  reports = read_reports(words)
  briefing = options.at.map(at => brief(reports, at))
  output = briefing?.text else summarize(reports)
  io.with_stdout(print => print(output)) catch e {
    return io.report(3, "snowtam: the output is incomplete: {e}")
  }

  if reports.all(report => report.runway_lines.is_empty()) {
    return io.report(1, "snowtam: the input has no runway line")
  }

  if briefing is some(given) {
    return if given.is_clean { 0 } else { 1 }
  }

  if reports.any(report => report.flag_count() > 0) { 1 } else { 0 }
}
