// Recognizes where a message, a runway line or a remark begins.
//
// Most of this looks at words. But the words' own line starts and closing brackets have to be found
// first, so `may_close_message` and `part_begun` look at the text of one line.
import ./assessed { Assessed }
import ./designator { Designator }
import ./shapes { is_digits, is_group, is_heading, is_letters, is_like_codes, is_like_time }
import ./word { Word, closing_bracket, first_line, text_at }

pub type HeaderKind =
  | routing    // a line of the teletype envelope, which says nothing about the airport
  | heading    // SWEA0149 EADD 02170055
  | snowtam    // (SNOWTAM 0149 EADD
  | aerodrome  // a location indicator ahead of a runway line
  | closing    // the final bracket

// A run of words that opens or closes a message.
pub data Header {
  kind: HeaderKind,
  word_count: Int = 1,
  aerodrome: Text? = none,
  serial: Text? = none,
  time: Assessed? = none,
  is_correction: Bool = false,
}

fn is_envelope_mark(text: Str) -> Bool { text is "ZCZC" | "NNNN" }

fn is_priority(text: Str) -> Bool { text is "GG" | "FF" }

fn is_snowtam(text: Str) -> Bool { text is "(SNOWTAM" | "SNOWTAM" }

pub fn is_time(text: Str) -> Bool { is_digits(text, 8) }

pub fn is_time_and_runway(first: Str, second: Str) -> Bool {
  is_time(first) and Designator.parse(second) is not none
}

// A bracket in the middle of a line is more likely to follow an item's letter or number, as in A).
// So it closes the message only if the rest of the line begins another. This asks for less than
// `header_at`, since the bracket is a sign too, and the rest of a header may be on the next line.
pub fn may_close_message(written: Str, rest_of_line: [Str]) -> Bool {
  if not written.trim_suffix(".").ends_with(")") { return false }
  next = (rest_of_line.first() else return true).upper_ascii()
  if is_snowtam(next) or is_heading(next) or is_priority(next) or is_envelope_mark(next) {
    return true
  }

  // The next message may have just its aerodrome's name ahead of a runway's time.
  is_item_label = written.size == 2
  leads_to_time = rest_of_line.size == 1 or is_time(rest_of_line[1])
  is_letters(next, 4) and leads_to_time and not is_item_label
}

// The parts of a message, in the order in which they come.
pub type Part = envelope | heading | snowtam | runway

// Returns the part that begins with the first of these texts, for a feed with no line breaks.
//
// This decides where lines start, so it can't use `header_at` or `starts_runway`, which go by that.
// It leaves out the headers that could be a remark's words: a name, a priority and a bare SNOWTAM.
// A runway line may be damaged, and its codes come fourth if RWY follows its time.
pub fn part_begun(texts: [Text]) -> Part? {
  first = try texts.first()
  if is_envelope_mark(first) { return :envelope }
  if is_heading(first) { return :heading }
  if first == "(SNOWTAM" { return :snowtam }
  has_runway = texts is [_, second, ..] and is_time_and_runway(first, second)
  has_codes = is_like_time(first) and texts.first_items(4).any(text => is_like_codes(text))
  if has_runway or has_codes { :runway } else { none }
}

// From here on, `words` is all the input that's left, and a function looks at its start.
pub fn header_at(words: [Word]) -> Header? {
  first = try words.first()
  if first.text == closing_bracket { return Header { kind: :closing } }
  heading_at(words) else snowtam_at(words) else routing_at(words) else aerodrome_at(words)
}

// Says whether the header that `words` begins with is just a word or two on a line of their own. A
// wrapped sentence can leave those too.
pub fn Header.could_be_text(self, words: [Word]) -> Bool {
  after = words[@word_count..]
  @kind is :snowtam | :aerodrome
    and @serial is none
    and not words[0].text.starts_with("(")
    and not (starts_runway(after) or has_runway_and_group(after))
}

fn heading_at(words: [Word]) -> Header? {
  if not (is_heading(words[0].text) and is_aerodrome(text_at(words, 1))) { return none }

  // A time that a runway follows is that runway's.
  has_time = is_time(text_at(words, 2)) and not has_time_and_runway(words[2..])
  size = if has_time { 3 } else { 2 }
  is_correction = text_at(words, size) is "COR" | "(COR)"
  Header {
    kind: :heading,
    word_count: if is_correction { size + 1 } else { size },
    aerodrome: words[1].text,
    serial: words[0].text[4..],
    time: if has_time { Assessed.parse(words[2].text) } else { none },
    is_correction,
  }
}

fn snowtam_at(words: [Word]) -> Header? {
  if not is_snowtam(words[0].text) { return none }
  var header = Header { kind: :snowtam }
  if is_digits(text_at(words, 1), 4) {
    header.serial = words[1].text
    header.word_count += 1
  }

  if is_aerodrome(text_at(words, header.word_count)) {
    header.aerodrome = words[header.word_count].text
    header.word_count += 1
  }

  // Without its bracket, the word may just be part of a remark.
  after = words[header.word_count..]
  fills_line = words[0].starts_line
    and (after.is_empty() or after[0].starts_line)
    and not words[header.word_count - 1].ends_sentence
  leads_to_runway = header.aerodrome is not none and has_time_and_runway(after)
  if words[0].text == "(SNOWTAM" or fills_line or leads_to_runway { header } else { none }
}

fn routing_at(words: [Word]) -> Header? {
  first = words[0].text
  if is_envelope_mark(first) { return Header { kind: :routing } }

  // A priority or a filing time is followed by eight-letter addresses. These are skipped, so the
  // first mustn't be a plain word, as in TWY FF UNUSABLE, and they have to lead into a message.
  if not (is_priority(first) or is_digits(first, 6)) { return none }
  if not is_sure_address(text_at(words, 1)) { return none }
  var size = 2
  while is_address(text_at(words, size)) { size += 1 }
  if is_digits(text_at(words, size), 6) and is_address(text_at(words, size + 1)) { size += 2 }
  next = text_at(words, size)
  if is_heading(next) or is_snowtam(next) {
    Header { kind: :routing, word_count: size }
  } else {
    none
  }
}

fn is_address(text: Str) -> Bool { is_letters(text, 8) }

// Most addresses end in the filler X, or in an office's code such as YNYN, as hardly any word does.
fn is_sure_address(text: Str) -> Bool {
  is_address(text) and (text[7] == 'X' or (text[4] is 'Y' | 'Z' and text[6] is 'Y' | 'Z'))
}

fn aerodrome_at(words: [Word]) -> Header? {
  first = words[0]
  if not is_aerodrome(first.text) or first.ends_sentence { return none }
  next = try words.get(1)
  shares_line = next.line.number == first.line.number
  leads_to_runway = if first.starts_line {
    starts_runway(words[1..]) or has_runway_and_group(words[1..])
  } else {
    shares_line and has_time_and_runway(words[1..])
  }

  stands_alone =
    (first.follows_blank_line or first.line.number == 1) and first.starts_line and not shares_line
  if leads_to_runway or stands_alone {
    Header { kind: :aerodrome, aerodrome: first.text }
  } else {
    none
  }
}

// The format's own four-letter words can end up alone on a line when a long line is wrapped.
pub fn is_aerodrome(text: Str) -> Bool {
  is_letters(text, 4) and text is not "SNOW" | "POOR" | "SAND" | "BANK" | "TWYS" | "NNNN"
}

// This is generous, so that a damaged runway line is flagged, and doesn't pass for a remark.
pub fn starts_runway(words: [Word]) -> Bool {
  if has_time_and_runway(words) or has_damaged_start(words) { return true }
  first = words.first() else return false
  if not first.starts_line { return false }

  opening = first_line(words.first_items(3))
  has_runway_and_group(opening)
    or opening.any(word => is_like_codes(word.text))
    or (is_time(first.text) and opening.any(word => word.text.has('/')))
}

pub fn has_time_and_runway(words: [Word]) -> Bool {
  [first, second, ..] = words else return false

  // A remark may have a time before RWY too, so then it takes a group of numbers to show a runway.
  if second.text == "RWY" {
    return is_time(first.text) and has_runway_and_group(words[2..])
  }

  is_time_and_runway(first.text, second.text)
}

// Condition codes soon after something like a time show a runway line, even in the middle of a
// line.
fn has_damaged_start(words: [Word]) -> Bool {
  is_like_time(text_at(words, 0))
    and words.first_items(3).any(word => is_like_codes(word.text) or word.text == "NR/NR/NR")
}

pub fn has_runway_and_group(words: [Word]) -> Bool {
  Designator.parse(text_at(words, 0)) is not none and is_group(text_at(words, 1))
}

// Looks for condition codes anywhere in a sentence, whatever spaces or punctuation surround them.
pub fn holds_codes(sentence: [Word]) -> Bool {
  text = sentence.map(word => word.text).join(" ").replace(" /", "/").replace("/ ", "/")
  text.split_in(separators).any(part => is_like_codes(part.trim_chars("/")))
}

const separators = ascii_set_where(byte => not (byte.is_letter() or byte.is_digit() or byte == '/'))

// Looks for a NOTAM that opens a bracket, as in (A1234/27 NOTAMN, and isn't just cited.
pub fn holds_notam(words: [Word]) -> Bool {
  var is_open = false
  for index, word in words {
    if word.text.starts_with("(") and text_at(words, index + 1) is "NOTAMN" | "NOTAMR" | "NOTAMC" {
      is_open = true
    }

    if is_open and word.text == "A)" { return true }
  }

  false
}

pub fn starts_remark(text: Str) -> Bool {
  text is "RWY" | "TWY" | "TWYS" | "APRON" | "APRONS" | "APN" | "ALL" | "DRIFTING"
    or text.starts_with("RMK")
    or text.starts_with("REMARK")
}
