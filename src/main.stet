// snowtam [FILE]
import cli
import io
import ./report { read_reports }
import ./source { normalize, split_words }
import ./summary { summarize }

// Decodes SNOWTAM messages from FILE or standard input into runway and apron summaries.
// Exits with 1 if anything is flagged (!!), or if there's no runway line.
data Options { file: cli.FileOrDash? }

Options is cli.Cli { file as "FILE" }

fn main() -> u8 {
  options = cli.read<Options>("snowtam") catch e { return cli.report(e) }
  input = io.reader_or_stdin(options.file?.path()).read_all() catch e {
    return io.report(2, "snowtam: {e}")
  }

  text = normalize(input)
  words = split_words(text)
  reports = read_reports(words)
  io.with_stdout(print => print(summarize(reports))) catch e {
    return io.report(3, "snowtam: the output is incomplete: {e}")
  }

  if reports.all(report => report.runway_lines.is_empty()) {
    return io.report(1, "snowtam: the input has no runway line")
  }

  if reports.any(report => report.flag_count() > 0) { 1 } else { 0 }
}
