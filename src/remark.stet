// Decodes the standard remarks, which are items I to R of a SNOWTAM.
import ./designator { Designator }
import ./landmarks { starts_remark }
import ./shapes { is_number }
import ./word { Word }

pub type Subject = runway(Designator) | apron | taxiway | aerodrome

pub data Remark { subject: Subject, meaning: Text }

// Returns the runways and aprons that a sentence mentions, whether or not we understand it.
pub fn subjects_named(words: [Word]) -> List<Subject> {
  text = words
    .map(word => word.text)
    .join(" ")
    .replace(",", " AND ")
    .replace("/", " AND ")
    .replace("&", " AND ")
  var subjects = List<Subject>(), awaits_name = false, follows_name = false
  for word in text.split_in(punctuation).filter(part => not part.is_empty()) {
    if word.contains("APRON") or word.starts_with("APN") { subjects.push_unique(:apron) }

    // A runway's name comes after a keyword, or goes on with a list, as in RWY 09L AND 09R.
    after_keyword = runway_keywords.filter_map(keyword => word.strip_prefix(keyword)).first()
    name = after_keyword else if awaits_name { word } else { "" }
    end = Designator.parse(name)
    if end is some(named) { subjects.push_unique(:runway(named.lower_end())) }
    awaits_name = after_keyword == "" or (word == "AND" and (follows_name or awaits_name))
    follows_name = end is not none
  }

  subjects
}

const runway_keywords = ["RWYS", "RWY", "RUNWAYS", "RUNWAY"]
const punctuation = ascii_set_where(byte => not (byte.is_letter() or byte.is_digit()))

// A sentence holds several remarks if full stops were left out. Returns none unless all of it is
// understood, because the other words might limit or deny what we do understand.
pub fn decode_sentence(words: [Word]) -> List<Remark>? {
  var remarks = List<Remark>(), start = 0
  for end in 1..=words.size {
    if end == words.size
        or (end - start >= 2 and starts_next_remark(words[end], words[start..end])) {
      remarks.push(try decode(words[start..end].map(word => word.text[..])))
      start = end
    }
  }

  remarks
}

// After a runway's remark on the same line, DRIFTING SNOW could be that runway's or everywhere.
fn starts_next_remark(word: Word, before: [Word]) -> Bool {
  if word.text == "DRIFTING" {
    word.starts_line and not (before is [keyword, _] and keyword.text == "RWY")
  } else {
    starts_remark(word.text)
  }
}

fn decode(words: [Str]) -> Remark? {
  match words {
    ["DRIFTING", "SNOW"] => Remark { subject: :aerodrome, meaning: "Drifting snow" }
    ["ALL", "APRON" | "APRONS", "POOR"] => Remark { subject: :apron, meaning: "All aprons: poor" }
    ["ALL", "TWY" | "TWYS", "POOR"] => Remark { subject: :taxiway, meaning: "All taxiways: poor" }
    ["RWY", name, ..] => Remark {
      subject: :runway(try Designator.parse(name)),
      meaning: try runway_meaning(words[2..]),
    }
    ["APRON" | "APN", ..] => {
      name = try place_name(try words[1..].strip_suffix(["POOR"]))
      Remark { subject: :apron, meaning: "Apron {name}: poor" }
    }
    ["TWY" | "TWYS", ..] => Remark { subject: :taxiway, meaning: try taxiway_meaning(words[1..]) }
    else => none
  }
}

fn runway_meaning(words: [Str]) -> Text? {
  match words {
    ["REDUCED", "TO", length] if is_number(length) and length.size is 3 | 4 =>
      "Landing distance available reduced to {try length.to_int()} m"
    ["DRIFTING", "SNOW"] => "Drifting snow"
    ["LOOSE", "SAND"] => "Loose sand"
    ["CHEMICALLY", "TREATED"] => "Chemically treated"
    ["ADJ", ..] if after_snowbank(words[1..]) is some([]) => "Snowbanks next to the runway"
    else => "Snowbank {try snowbank_position(try after_snowbank(words))}"
  }
}

fn taxiway_meaning(words: [Str]) -> Text? {
  if words.strip_suffix(["POOR"]) is some(name) { return "Taxiway {try taxiway_name(name)}: poor" }
  name_size = try words.find_where(word => word.starts_with("SNOW"))
  name = try taxiway_name(words[..name_size])
  position = try after_snowbank(words[name_size..])
  if position.is_empty() { return "Taxiway {name}: snowbank" }
  "Taxiway {name}: snowbank {try snowbank_position(position)}"
}

// Returns the words that follow SNOW BANK, however that's spelled.
fn after_snowbank(words: [Str]) -> [Str]? {
  match words {
    ["SNOW", "BANK" | "BANKS", ..] => words[2..]
    ["SNOWBANK" | "SNOWBANKS", ..] => words[1..]
    else => none
  }
}

fn snowbank_position(words: [Str]) -> Text? {
  [offset, "FM", "CL"] = words else return none
  offset_meaning(offset)
}

// Reads a snowbank's distance from the centerline, such as LR15.
pub fn offset_meaning(offset: Str) -> Text? {
  for (letters, side) in [("LR", "left and right"), ("L", "left"), ("R", "right")] {
    if offset.strip_prefix(letters) is some(digits) and digits.parse_digits(10) is some(meters) {
      return "{meters} m {side} of the centerline"
    }
  }

  none
}

// Nothing marks where a name ends, so a name of several words may only use words that are common in
// names. Otherwise APRON 2 NO LONGER POOR would be read as a poor apron.
fn place_name(words: [Str]) -> Text? {
  is_name = match words {
    [] => false
    [word] => word is not "NOT" | "VERY" | "PARTLY" | "STILL" | "CONDITION" | "CONDITIONS"
        | "SURFACE"
      and word.bytes.all(byte => byte.is_letter() or byte.is_digit() or byte is '-' | '/' | ',')
    else => words.all(word => is_name_word(word.trim_suffix(",")))
  }

  if is_name { words.join(" ") } else { none }
}

// An apron may be called anything, but a taxiway has a short name. So any other word is about the
// taxiways, as in TWY NO SNOWBANKS or TWY LIGHTING POOR.
fn taxiway_name(words: [Str]) -> Text? {
  if words is [word] and not word.split_in(punctuation).all(part => is_taxiway(part)) {
    return none
  }

  place_name(words)
}

fn is_taxiway(word: Str) -> Bool { (word.size <= 2 and word != "NO") or is_name_word(word) }

const spelled_letters = """
  ALFA ALPHA BRAVO CHARLIE DELTA ECHO FOXTROT GOLF HOTEL INDIA JULIET JULIETT KILO LIMA MIKE NOVEMBER
  OSCAR PAPA QUEBEC ROMEO SIERRA TANGO UNIFORM VICTOR WHISKEY XRAY YANKEE ZULU
  """

const name_words =
  "AND NORTH SOUTH EAST WEST NE NW SE SW CENTRAL MAIN CARGO TERMINAL REMOTE GA MIL DEICING DE-ICING"

fn is_name_word(word: Str) -> Bool {
  word.size == 1
    or word.bytes.any(byte => byte.is_digit())
    or name_words.words().has(word)
    or spelled_letters.words().has(word)
}
