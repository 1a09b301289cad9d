// Finds where a runway line or a sentence ends. Teletypes wrap lines at 69 characters, and some
// feeds drop line breaks altogether, so a line break alone doesn't say.
import ./designator { Designator }
import ./landmarks {
  has_runway_and_group, has_time_and_runway, header_at, starts_remark, starts_runway,
}
import ./passage { Passage }
import ./remark { decode_sentence, offset_meaning }
import ./runway { is_width }
import ./shapes { is_like_time }
import ./surface { Condition }
import ./word { Word, closing_bracket, first_line }

// Returns how many words belong to the runway line that `passage` begins with.
pub fn runway_size(passage: Passage) -> Int {
  require not passage.words.is_empty()
  claim 1 <= result <= passage.words.size

  words = passage.words
  var has_codes = false, has_description = false, line_has_slash = false
  for next in 1..words.size {
    (previous, rest) = (words[next - 1], words[next..])
    if previous.starts_line { line_has_slash = false }
    if previous.text.has('/') { (has_codes, line_has_slash) = (true, true) }
    if has_codes and has_long_word(previous.text) { has_description = true }

    if previous.ends_sentence or header_at(rest) is not none { return next }
    if has_time_and_runway(rest) or (has_codes and starts_runway(rest)) { return next }
    if Designator.parse(previous.text) is not none and has_runway_and_group(rest) { return next }
    if rest[0].starts_line {
      if not continues_over_break(passage, next, has_description) { return next }
    } else if starts_remark(rest[0].text) and line_has_slash and may_end_runway(previous.text) {
      // On a line with no slash, as in SNOW TWY B, the first word may be the remark's own. Then the
      // line is kept whole, and gets flagged.
      return next
    }
  }

  words.size
}

// `passage` begins with `text_size` words of free text. If a time comes next that could end that
// text or begin the next line's runway, this returns the size of that runway line without the time.
pub fn size_after_doubtful_time(passage: Passage, text_size: Int) -> Int? {
  (last_of_text, rest) = (passage.words[text_size - 1], passage.after(text_size))
  [time, next, ..] = rest.words else return none
  goes_on_from_text =
    time.line.number == last_of_text.line.number and not last_of_text.ends_sentence
  ends_line = next.line.number != time.line.number
  if not (goes_on_from_text and ends_line and starts_runway(rest.words)) { return none }
  size = runway_size(rest) - 1
  if size > 0 { size } else { none }
}

// Says whether a runway line goes on to the word at `next`, which starts a line.
fn continues_over_break(passage: Passage, next: Int, has_description: Bool) -> Bool {
  rest = passage.after(next)
  line = first_line(rest.words)
  (previous, first) = (passage.words[next - 1].text[..], line[0].text[..])
  if starts_remark(first) or is_like_time(first) { return false }
  if previous.ends_with("/") or first.starts_with("/") { return true }
  if not has_description {
    return line.any(word => word.text.has('/') and not names_both_ends(word.text))
      or Designator.parse(first) is not none
      or line.all(word => could_be_in_runway(word.text))
  }

  if is_width(previous) { return false }

  // A blank line sets off the remarks, unless the line after it has only a runway's words.
  if passage.starts_paragraph(next) and not line.all(word => could_be_in_runway(word.text)) {
    return false
  }

  is_width(first)
    or continues_description(last_part(previous), leading_letters(first))
    or opens_with_bare_description(rest.words)
    or opens_with_lone_word(rest)
}

// Says that a line begins with a description's words, and that no sentence goes on from them. They
// can hardly be a remark, even if they make no standard description with the line before.
fn opens_with_bare_description(words: [Word]) -> Bool {
  if words[0].text == "RUNWAY" { return false }  // Its number would pass for a width.

  for index, word in first_line(words) {
    if not is_description_word(leading_letters(word.text)) {
      return index > 0
        and not is_link(words[index - 1].text)
        and may_follow_description(words[index..])
    }

    if word.ends_sentence or word.written.has('.') { return true }
  }

  true
}

// Says that the first sentence is one unknown word, and perhaps a width. That may be the end of a
// description, unless it has a slash, which would make a fourth third.
fn opens_with_lone_word(passage: Passage) -> Bool {
  first = passage.words[0].text
  if first.is_empty() or first.has('/') or is_width(first) { return false }
  if is_description_word(leading_letters(first)) { return false }
  size = sentence_size(passage)
  size == 1 or (size == 2 and is_width(passage.words[1].text))
}

// Says whether a runway line has taken in such a word, which may have been free text after all.
pub fn has_lone_word(runway: Passage) -> Bool {
  words = runway.words
  last_slash = words.find_last_where(word => word.text.has('/')) else return false
  for next in last_slash + 1..words.size {
    previous = words[next - 1].text[..]
    if not words[next].starts_line { continue }
    has_to_join = previous.ends_with("/")
      or continues_description(last_part(previous), leading_letters(words[next].text))
    if not has_to_join and opens_with_lone_word(runway.after(next)) { return true }
  }

  false
}

fn may_follow_description(words: [Word]) -> Bool {
  first = words[0].text
  is_width(first) or starts_remark(first) or starts_runway(words) or header_at(words) is not none
}

// Leaves out whatever is stuck to the end of a word, such as a comma or the next third.
fn leading_letters(text: Str) -> Str {
  text[..(text.bytes.find_where(byte => not byte.is_letter()) else text.size)]
}

// Recognizes a runway's full name, such as 09L/27R, whose slash doesn't divide thirds.
fn names_both_ends(text: Str) -> Bool {
  (near, some(far)) = text.cut('/') else return false
  Designator.parse(near) is some(end) and Designator.parse(far) == end.other_end()
}

fn continues_description(previous: Str, next: Str) -> Bool {
  is_link(previous)
    or is_link(next)
    or Condition.all.any(known => " {known.words} ".contains(" {previous} {next} "))
}

// These words join the layers of a description, even one that the format doesn't list.
fn is_link(word: Str) -> Bool { word is "ON" | "TOP" | "OF" | "OVER" | "AND" | "WITH" }

fn is_description_word(word: Str) -> Bool {
  Condition.all.any(known => known.words.words().has(word))
}

fn could_be_in_runway(text: Str) -> Bool {
  text == closing_bracket
    or is_width(text)
    or text.split('/').all(part => part == "NR" or is_description_word(part))
}

fn may_end_runway(text: Str) -> Bool {
  last = last_part(text)
  last == "NR" or is_width(last) or (is_description_word(last) and not is_link(last))
}

fn last_part(text: Str) -> Str { text.cut_last('/').1 else text }

// The other items of a runway line have no more than two letters in a row.
fn has_long_word(text: Str) -> Bool {
  text.split('/').any(part => part.bytes.count(byte => byte.is_letter()) > 2)
}

// Returns how many words belong to the sentence that `passage` begins with.
pub fn sentence_size(passage: Passage) -> Int {
  require not passage.words.is_empty()
  claim 1 <= result <= passage.words.size

  words = passage.words
  var line_start = 0
  for next in 1..words.size {
    rest = words[next..]
    if words[next - 1].ends_sentence or passage.starts_paragraph(next) { return next }
    if is_cut_off_by_header(rest) or starts_runway(rest) { return next }
    if rest[0].starts_line {
      if break_between(words[line_start..next], first_line(rest)) is :parts { return next }
      line_start = next
    }
  }

  words.size
}

// Says whether a header begins at `rest`, although the sentence before it has had no full stop.
fn is_cut_off_by_header(rest: [Word]) -> Bool {
  header_at(rest) is some(header) and not header.could_be_text(rest)
}

// What a line break does to the words on either side, if no full stop comes before it.
type LineBreak = joins | parts | unclear

// Some airports give each remark a line, and no full stop. But words that we don't understand may
// deny or limit a standard remark next to them, so a line break parts those two only if the remark
// fills its line, and both it and the line after it name their own place.
fn break_between(line: [Word], next_line: [Word]) -> LineBreak {
  (last, first) = (line[line.size - 1].text[..], next_line[0].text[..])
  if is_connective(last) or is_connective(first) or offset_meaning(first) is not none {
    return :joins
  }

  next_size = (next_line.find_where(word => word.ends_sentence) else next_line.size - 1) + 1
  precedes_remark = decode_sentence(next_line[..next_size]) is not none
  if decode_sentence(line) is some(remarks) {
    stands_alone = line[0].starts_line and remarks is [remark] and remark.subject is not :aerodrome
    if stands_alone and first is "RWY" | "TWY" | "TWYS" | "APRON" | "APRONS" { return :parts }

    opens_free_text = leading_letters(first) is "RMK" | "REMARK" | "REMARKS"
    return if precedes_remark or opens_free_text { :parts } else { :unclear }
  }

  // DRIFTING SNOW names no place, so the words before it would say where, or how likely it is.
  if precedes_remark and first != "DRIFTING" and Designator.parse(last) is none {
    :unclear
  } else {
    :joins
  }
}

// Says whether one of a sentence's lines could also be a standard remark that lacks its full stop.
pub fn has_unclear_break(sentence: [Word]) -> Bool {
  var line = first_line(sentence), rest = sentence[line.size..]
  while not rest.is_empty() {
    next_line = first_line(rest)
    if break_between(line, next_line) is :unclear { return true }
    (line, rest) = (next_line, rest[next_line.size..])
  }

  false
}

const connectives =
  "NO NOT EXC EXCEPT BUT ONLY IF AND OR ON OF AT TO FM FROM BTN BETWEEN NEAR UNTIL TIL FT M"

fn is_connective(word: Str) -> Bool { connectives.words().has(word) }
