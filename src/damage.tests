// Puts a damaged runway line into a generated feed, and expects all the other lines to be decoded
// as if it weren't there.
import ./sample_remark { runway_ends }
import ./sample_feed {
  ExtraLine, Layout, Messages, SampleMessage, aerodromes, expected_outline, outline, write_feed,
}
import ./sample_runway { SampleRunway, decode }

// A bracket may make a valid feed of other messages, so reader.tests tries those.
const noise = "0379ANOZ/ .-?"

type NoiseIndex = Int where 0 <= it < 13

type Slip =
  | lose_character
  | add_character(NoiseIndex)
  | change_character(NoiseIndex)
  | lose_word
  | repeat_word
  | cut_short

fn Slip.apply(self, line: Str, position: Int) -> Text {
  at = position % line.size
  (before, after) = (line[..at], line[at + 1..])
  var words = line.words().list()
  match self {
    :lose_character => before + after
    :add_character(index) => "{before}{noise[index..index + 1]}{line[at..]}"
    :change_character(index) => "{before}{noise[index..index + 1]}{after}"
    :lose_word => {
      words.remove(position % words.size)
      words.join(" ")
    }
    :repeat_word => {
      words.insert(position % words.size, words[position % words.size])
      words.join(" ")
    }
    :cut_short => line[..=at]
  }
}

// A line of the summary, with what it's shown under.
data Fact { aerodrome: Text, heading: Text, line: Text }

// Leaves out flags, since the damage may fairly add some.
fn facts_in(lines: [Text]) -> List<Fact> {
  var facts = List<Fact>(), aerodrome = "", heading = ""
  for line in lines {
    if line.starts_with("=== ") {
      aerodrome = line[4..8]
    } else if line.starts_with("Runway ")
        or line.starts_with("Not decoded, ")
        or line is "Aprons" | "Taxiways" | "Whole aerodrome" {
      heading = line
    } else if not line.starts_with("!! ") {
      facts.push(Fact { aerodrome, heading, line })
    }
  }

  facts
}

fn is_like_aerodrome(word: Str) -> Bool {
  word.size == 4 and word != "SNOW" and word.bytes.all(byte => byte.is_letter())
}

test "a damaged line leaves the others decoded, each under its own aerodrome" (
  drawn: Messages,
  layout: Layout,
  victim: SampleRunway,
  slip: Slip,
  position: u8,
  spot: (u8, u8),
) {
  // A slip such as SLUS for SLUSH can make a valid feed with one more aerodrome.
  text = slip.apply(victim.line("04"), position)
  if text.words().any(word => is_like_aerodrome(word.trim_suffix("."))) { return }

  var messages: List<SampleMessage> = drawn
  place = Int(spot.0) % messages.size
  var index = Int(spot.1) % (messages[place].runways.size + 1)

  // Without a bracket, it's the first runway's time and number that show a header to be one.
  has_start = text.starts_with("02170055 04 ")
  if not has_start and messages[place].envelope is :keyword | :aerodrome { index = max(index, 1) }

  // Nothing shows where a damaged line ends, so it may take in the sentence after it.
  if index == messages[place].runways.size {
    messages[place].remarks = []
    messages[place].free_text = []
  }

  // If nothing shows where it begins either, it's part of the runway before it, which is flagged.
  first = text.words().first() else ""
  may_join = not has_start and (layout is :no_breaks or first.size < 6 or first.has('/'))
  joined = if may_join and index > 0 { "Runway {runway_ends[index - 1].0}," } else { "no runway" }

  feed = write_feed(messages, layout, ExtraLine { place, index, text })
  printed = decode(feed)
  shown = facts_in(outline(printed))
  for fact in facts_in(expected_outline(messages, layout)) {
    is_joined = fact.aerodrome == aerodromes[place] and fact.heading.starts_with(joined)
    expect shown.has(fact) or (is_joined and printed.contains("!! "))
  }
}
