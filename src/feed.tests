// Decodes whole feeds, to see that everything lands under its own aerodrome and runway.
import ./helpers { Letter, spell }
import ./sample_feed { Layout, Messages, aerodromes, expected_outline, outline, write_feed }
import ./sample_runway { DescriptionIndex, decode, descriptions, wrap }

test "everything in a feed is shown under its own aerodrome and runway" (
  messages: Messages,
  layout: Layout,
) {
  expect outline(decode(write_feed(messages, layout))) == expected_outline(messages, layout)
}

test "a message may begin right at the closing bracket of the one before" (
  messages: Messages,
  layout: Layout,
) {
  var feed = write_feed(messages, layout)
  for opening in ["(SNOWTAM", "SNOWTAM", "SWEA", "ZCZC", "NNNN", "FF"][..] + aerodromes[..] {
    for gap in [" ", "\n", "\n\n"] { feed = feed.replace("){gap}{opening}", "){opening}") }
  }

  expect outline(decode(feed)) == expected_outline(messages, layout)
}

// Here a line break may fall anywhere, even between a runway's last word and what follows it.
test "a message that's wrapped as one paragraph never has a description cut short unflagged" {
  description = each(descriptions.filter(words => words.has(' ')))
  next = each(
    "RWY 09L LOOSE SAND.",
    "35 DRIFTING SNOW.",
    "02170135 09R 6/6/6 DRY/DRY/DRY",
    "ESSA 02170135 09R 6/6/6 DRY/DRY/DRY",
    ") (SNOWTAM 0002 ESSA",
  )
  line_break = each("\n", "\n\n")
  message = "EADD 02170055 09L 1/1/1 ICE/ICE/{description} {next}"
  for width in 1..=message.size {
    printed = decode(wrap(message, width).replace("\n", line_break))
    section = printed.split_text("\n\n")[1]
    expect section.contains("!! AMBIGUOUS")
      or "{section}\n".contains("  {description.lower_ascii()}\n")
  }
}

const description_words = ["WET", "DRY", "SNOW", "ICE", "SLUSH", "COMPACTED", "WATER", "FROST"]

type WordIndex = Int where 0 <= it < 8
type Phrase = List<WordIndex> where 1 <= it.size <= 3

const endings = [
  "",
  ".",
  ")",
  ",",
  ";",
  "=",
  "35",
  " 35",
  ")NNNN",
  ".TWY B POOR",
  " . CALL OPS",
  ", TWY B POOR",
  " TWY B POOR",
  " 02170135 09R 6/6/6 DRY/DRY/DRY",
  " ESSA 02170135 09R 6/6/6 DRY/DRY/DRY",
]

type EndingIndex = Int where 0 <= it < 15

fn write_phrase(phrase: Phrase) -> Text { phrase.map(index => description_words[index]).join(" ") }

test "the last third has all of its words, standard or not, or else it's flagged" (
  before: Phrase,
  after: Phrase,
  ending: EndingIndex,
) {
  (head, tail) = (write_phrase(before), write_phrase(after))
  printed = decode("EADD 02170055 09L 1/1/1 ICE/ICE/{head}\n{tail}{endings[ending]}")
  section = printed.split_text("\n\n")[1]
  is_whole = "{section}\n".contains("  {head} {tail}\n".lower_ascii())
  expect is_whole or (section.contains("!! ") and section.contains("line 2: {tail}"))
}

type Letters = List<Letter> where 1 <= it.size <= 9

const known_words = "RWY TWY TWYS APRON APRONS APN ALL DRIFTING SNOWTAM ZCZC NNNN"

fn is_known(word: Str) -> Bool {
  word.starts_with("RMK")
    or word.starts_with("REMARK")
    or known_words.words().has(word)
    or descriptions.any(description => description.words().has(word))
}

test "an unknown word that's a sentence of its own is shown with the last third, and flagged" (
  description: DescriptionIndex,
  letters: Letters,
  has_width: Bool,
) {
  (head, word) = (descriptions[description], spell(letters))
  ending = each(")", ".)", ". TWY B POOR.)", " . CALL OPS.)", "\n02170135 09R 6/6/6 DRY/DRY/DRY)")

  // Four letters ahead of a runway line name an aerodrome.
  if is_known(word) or (word.size == 4 and ending.starts_with("\n")) { return }

  first = "02170055 09L 1/1/1 ICE/ICE/{head}"
  second = word + if has_width { " 35" } else { "" }
  message = "(SNOWTAM 0001 EADD\n{first}\n{second}{ending}"
  for line_break in ["\n", "\n\n"] {
    section = decode(message.replace("\n", line_break)).split_text("\n\n")[1]
    expect section.contains(": {first}\n  line ") and section.contains(": {second}")
    if head == "NR" {
      expect section.contains("!! NOT DECODED")
    } else {
      expect section.contains("!! AMBIGUOUS") and section.contains("\"{head} {word}\"")
      expect section.contains("width of 35 m") == has_width
    }
  }
}
