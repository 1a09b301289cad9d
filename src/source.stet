// Splits the input into words.
import ./landmarks { Part, is_time, is_time_and_runway, may_close_message, part_begun }
import ./word { Line, Word, closing_bracket, marks_each_line }

const teletype_controls = ["\u{1}", "\u{2}", "\u{3}", "\u{b}"]

// Evens out the line ends and spaces of teletypes, editors and web pages.
pub fn normalize(input: [u8]) -> Text {
  var text = input.utf8_lossy().replace("\u{feff}", "")
  for control in teletype_controls { text = text.replace(control, "") }
  for line_end in ["\r\r\n", "\r\n", "\r"] { text = text.replace(line_end, "\n") }
  text.replace("\t", " ").replace("\u{a0}", " ")
}

pub fn split_words(normalized: Str) -> List<Word> {
  claim marks_each_line(result)

  var words = List<Word>(), follows_blank_line = false, brackets = RemarkBrackets {}
  for index, whole_line in normalized.lines() {
    has_blank_above = follows_blank_line
    for text in split_joined(whole_line).flat_map(joined => split_run_on(joined)) {
      line = Line { number: index + 1, text: text.trim(), has_blank_above }
      line_words = text.words().list()
      for position, written in line_words {
        invariant position == 0 or words.last()?.line == line

        closes = brackets.closes_message(written, line_words[position + 1..])
        body = if closes { written.cut_last(')').0 } else { written }
        add_word(edit words, body, line, position == 0, follows_blank_line and position == 0)
        if closes {
          add_word(edit words, closing_bracket, line, body.is_empty() and position == 0, false)
        }
      }

      follows_blank_line = line_words.is_empty()
    }
  }

  words
}

// Counts the brackets that remarks have opened, to tell the message's own from theirs.
type RemarkBrackets { open_count: Int = 0 }

// Counts the next word's brackets, and says whether its last one closes the message.
fn RemarkBrackets.closes_message(edit self, written: Str, rest_of_line: [Str]) -> Bool {
  if written.equals_no_case_ascii("(SNOWTAM") {
    @open_count = 0
    return false
  }

  // A stray bracket on one runway's line mustn't pair up with the one after the last runway.
  // Testing for a time first saves copying every other word into capitals.
  if is_time(written)
      and is_time_and_runway(written, (rest_of_line.first() else "").upper_ascii()) {
    @open_count = 0
  }

  balance = @open_count + written.count("(") - written.count(")")
  @open_count = max(balance, 0)
  balance < 0 and may_close_message(written, rest_of_line)
}

fn add_word(
  edit words: List<Word>,
  written: Str,
  line: Line,
  starts_line: Bool,
  follows_blank_line: Bool,
) {
  from written, line

  if written.is_empty() { return }
  if written == "." and not starts_line and edit words.last() is some(previous) {
    previous.ends_sentence = true
    return
  }

  words.push(Word {
    written,
    text: written.trim_suffix(".").upper_ascii(),
    line,
    starts_line,
    follows_blank_line,
    ends_sentence: written.ends_with("."),
  })
}

// Cuts a line where one message touches the next, as happens when files are joined end to end.
fn split_joined(line: Str) -> List<Str> {
  var pieces = List<Str>(), piece_start = 0, at = 0
  spaced_words = line.split_inclusive(' ').list()
  for index, spaced in spaced_words {
    if spaced.trim_end().cut_last(')') is (before, some(after)) and not after.is_empty() {
      var following: List<Str> = [after]
      following.extend((spaced_words.get(index + 1) else "").words().list())
      if may_close_message(spaced[..=before.size], following) {
        cut = at + before.size + 1
        pieces.push(line[piece_start..cut])
        piece_start = cut
      }
    }

    at += spaced.size
  }

  pieces.push(line[piece_start..])
  pieces
}

// Some feeds drop the line breaks. This gives each message and each further runway its own line
// again, so that a quotation holds one runway and not the whole feed.
fn split_run_on(line: Str) -> List<Str> {
  var pieces = List<Str>(), piece_start = 0, last_part: Part? = none
  var starts = List<Int>(), texts = List<Text>(), at = 0
  for spaced in line.split_inclusive(' ') {
    if not spaced.is_blank() {
      starts.push(at)
      texts.push(spaced.trim().upper_ascii())
    }

    at += spaced.size
  }

  for index, start in starts {
    part = part_begun(texts[index..]) else continue
    if last_part is some(last) and Int(part) <= Int(last) {
      pieces.push(line[piece_start..start])
      piece_start = start
    }

    last_part = part
  }

  pieces.push(line[piece_start..])
  pieces
}
