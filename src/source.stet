// Splits the input into words.
import ./designator { Designator }
import ./shapes { is_digits, is_heading, is_letters, is_like_codes, is_like_time }
import ./word { Line, Word, closing_bracket, marks_each_line }

const teletype_controls = ["\u{1}", "\u{2}", "\u{3}", "\u{b}"]

// Evens out the line ends and spaces of teletypes, editors and web pages.
pub fn normalize(input: [u8]) -> Text {
  var text = input.utf8_lossy().replace("\u{feff}", "")
  for control in teletype_controls { text = text.replace(control, "") }
  for line_end in ["\r\r\n", "\r\n", "\r"] { text = text.replace(line_end, "\n") }
  text.replace("\t", " ").replace("\u{a0}", " ")
}

pub fn split_words(normalized: Str) -> List<Word> {
  claim marks_each_line(result)

  var words = List<Word>(), follows_blank_line = false
  var open_brackets = 0  // This counts those in remarks, and not the message's own.
  for index, whole_line in normalized.lines() {
    has_blank_above = follows_blank_line
    for text in split_joined(whole_line).flat_map(joined => split_run_on(joined)) {
      line = Line { number: index + 1, text: text.trim(), has_blank_above }
      line_words = text.words().list()
      for position, written in line_words {
        invariant position == 0 or words.last()?.line == line

        // A stray bracket on one runway's line mustn't pair up with the one after the last runway.
        starts_runway = is_digits(written, 8)
          and Designator.parse((line_words.get(position + 1) else "").upper_ascii()) is not none
        starts_afresh = starts_runway or written.equals_no_case_ascii("(SNOWTAM")
        open_brackets = if starts_afresh { 0 } else { open_brackets + written.count("(") }
        var body = written
        closes = written.count(")") > open_brackets
          and may_close_message(written, line_words[position + 1..])
        if closes { body = written.cut_last(')').0 }
        open_brackets = max(open_brackets - body.count(")"), 0)

        add_word(edit words, body, line, position == 0, follows_blank_line and position == 0)
        if closes {
          add_word(edit words, closing_bracket, line, body.is_empty() and position == 0, false)
        }
      }

      follows_blank_line = line_words.is_empty()
    }
  }

  words
}

fn add_word(
  edit words: List<Word>,
  written: Str,
  line: Line,
  starts_line: Bool,
  follows_blank_line: Bool,
) {
  from written, line

  if written.is_empty() { return }
  if written == "." and not starts_line and edit words.last() is some(previous) {
    previous.ends_sentence = true
    return
  }

  words.push(Word {
    written,
    text: written.trim_suffix(".").upper_ascii(),
    line,
    starts_line,
    follows_blank_line,
    ends_sentence: written.ends_with("."),
  })
}

fn is_snowtam(written: Str) -> Bool { written.trim_prefix("(").equals_no_case_ascii("SNOWTAM") }

// A bracket in the middle of a line is more likely to follow an item's letter or number, as in A).
// So it closes the message only if the rest of the line begins another.
fn may_close_message(written: Str, rest_of_line: [Str]) -> Bool {
  if not written.trim_suffix(".").ends_with(")") { return false }
  next = (rest_of_line.first() else return true).upper_ascii()
  if is_snowtam(next) or is_heading(next) or next is "GG" | "FF" | "ZCZC" | "NNNN" { return true }

  // The next message may have just its aerodrome's name ahead of a runway's time.
  is_item_label = written.size == 2
  leads_to_time = rest_of_line.size == 1 or is_digits(rest_of_line[1], 8)
  is_letters(next, 4) and leads_to_time and not is_item_label
}

// Cuts a line where one message touches the next, as happens when files are joined end to end.
fn split_joined(line: Str) -> List<Str> {
  var pieces = List<Str>(), piece_start = 0, at = 0
  spaced_words = line.split_inclusive(' ').list()
  for index, spaced in spaced_words {
    if spaced.trim_end().cut_last(')') is (before, some(after)) and not after.is_empty() {
      var following: List<Str> = [after]
      following.extend((spaced_words.get(index + 1) else "").words().list())
      if may_close_message(spaced[..=before.size], following) {
        cut = at + before.size + 1
        pieces.push(line[piece_start..cut])
        piece_start = cut
      }
    }

    at += spaced.size
  }

  pieces.push(line[piece_start..])
  pieces
}

// The parts of a message, in the order in which they come.
type Part = envelope | heading | snowtam | runway

// Some feeds drop the line breaks. This gives each message and each further runway its own line
// again, so that a quotation holds one runway and not the whole feed.
fn split_run_on(line: Str) -> List<Str> {
  var pieces = List<Str>(), piece_start = 0, last_part: Part? = none
  var starts = List<Int>(), texts = List<Text>(), at = 0
  for spaced in line.split_inclusive(' ') {
    if not spaced.is_blank() {
      starts.push(at)
      texts.push(spaced.trim().upper_ascii())
    }

    at += spaced.size
  }

  for index, start in starts {
    part = part_begun(texts[index..]) else continue
    if last_part is some(last) and Int(part) <= Int(last) {
      pieces.push(line[piece_start..start])
      piece_start = start
    }

    last_part = part
  }

  pieces.push(line[piece_start..])
  pieces
}

// Returns the part that begins with the first of these words. A runway line may be damaged.
fn part_begun(texts: [Text]) -> Part? {
  first = try texts.first()
  if first is "ZCZC" | "NNNN" { return :envelope }
  if is_heading(first) { return :heading }
  if first == "(SNOWTAM" { return :snowtam }
  has_runway = is_digits(first, 8) and Designator.parse(try texts.get(1)) is not none
  has_codes = is_like_time(first) and texts.first_items(4).any(text => is_like_codes(text))
  if has_runway or has_codes { :runway } else { none }
}
