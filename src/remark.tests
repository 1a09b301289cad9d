import ./helpers { Letter, spell }
import ./source { split_words }

fn meanings(sentence: Str) -> Text? {
  remarks = try decode_sentence(split_words(sentence))
  remarks
    .map(remark => match remark.subject {
      :runway(designator) => "{designator.name()}: {remark.meaning}"
      :apron | :taxiway | :aerodrome => remark.meaning
    })
    .join("; ")
}

test "each standard remark" {
  (sentence, meaning) = each(
    ("RWY 09L REDUCED TO 1450.", "09L: Landing distance available reduced to 1450 m"),
    ("DRIFTING SNOW.", "Drifting snow"),
    ("RWY 09L\nDRIFTING SNOW.", "09L: Drifting snow"),
    ("RWY 27 LOOSE SAND", "27: Loose sand"),
    ("rwy 09c chemically treated", "09C: Chemically treated"),
    ("RWY 09L SNOW BANK R20 FM CL", "09L: Snowbank 20 m right of the centerline"),
    ("RWY 09L SNOWBANK L08 FM CL", "09L: Snowbank 8 m left of the centerline"),
    ("RWY 09R ADJ SNOW BANKS", "09R: Snowbanks next to the runway"),
    ("TWY A SNOW BANK", "Taxiway A: snowbank"),
    ("TWY A SNOWBANKS LR15 FM CL", "Taxiway A: snowbank 15 m left and right of the centerline"),
    ("TWY A1, B AND C POOR", "Taxiway A1, B AND C: poor"),
    ("TWY AB/C-1 POOR", "Taxiway AB/C-1: poor"),
    ("TWY ALPHA POOR", "Taxiway ALPHA: poor"),
    ("ALL TWYS POOR", "All taxiways: poor"),
    ("APRON NORTH POOR", "Apron NORTH: poor"),
    ("APRON CARGO WEST 2 POOR", "Apron CARGO WEST 2: poor"),
    ("ALL APRONS POOR", "All aprons: poor"),
    ("TWY B POOR APRON 2 POOR", "Taxiway B: poor; Apron 2: poor"),
    ("DRIFTING\nSNOW\nDRIFTING SNOW", "Drifting snow; Drifting snow"),
  )
  expect meanings(sentence) == meaning
}

test "a sentence with any other words isn't decoded" {
  expect meanings(
    each(
      "NO DRIFTING SNOW",
      "DRIFTING SNOW RWY 09",
      "RWY 09 LOOSE SAND DRIFTING SNOW",
      "RWY 09 REDUCED TO 4500 FT",
      "RWY 09 NOT CHEMICALLY TREATED",
      "RWY 09 SNOW BANK",
      "RWY 09 SNOW BANK 20 FM CL",
      "RWY 09 35/40/38 SFH",
      "APRON POOR",
      "APRON NOT POOR",
      "APRON 2 NO LONGER POOR",
      "APRON 2 GOOD TWY B POOR",
      "ALL TWYS POOR EXC TWY A",
    )
  ) is none
}

type RunwayNumber = Int where 1 <= it <= 18
type RunwayNumbers = List<RunwayNumber> where 1 <= it.size <= 3

const keywords = ["RWY ", "RWY", "RWYS ", "RUNWAY ", "RMK/RWY ", "(RWY ", "RWY: "]
const separators = [" AND ", ", ", ",", "/", " & "]

test "free text is about each runway that it lists, and no other" (
  numbers: RunwayNumbers,
  choice: (u8, u8),
) {
  keyword = keywords[Int(choice.0) % keywords.size]
  separator = separators[Int(choice.1) % separators.size]
  names = numbers.map(number => "{number.zero_pad(2)}L").join(separator)
  ending = each(" CLSD.", ") CLSD", " 35/30/28 SFH", " CLSD AND 12 STANDS")
  subjects = subjects_named(split_words("{keyword}{names}{ending}"))
  named = subjects.filter_map(subject => if subject is :runway(end) { end.name() } else { none })
  expect Set.of(named) == Set.of(numbers.map(number => "{number.zero_pad(2)}L"))
}

test "a word about the taxiways isn't taken for one taxiway's name" {
  expect meanings(each("TWY NO SNOWBANKS", "TWY NIL SNOWBANKS", "TWY LIGHTING POOR")) is none
}

type PlainWord = List<Letter> where 3 <= it.size <= 10

test "a word that we don't know is never a taxiway's name" (letters: PlainWord) {
  word = spell(letters)
  if is_name_word(word) { return }
  expect meanings("TWY {word} {each("POOR", "SNOWBANKS")}") is none
}
