import ./source { split_words }

// A bar marks where the runway line should end.
fn ends_at_bar(marked: Str) -> Bool {
  runway_size(Passage(split_words(marked.replace("|", "")))) == split_words(marked.cut('|').0).size
}

test "a runway line may be wrapped at any space" {
  items = "02170055 09L 3/1/0 25/50/75 04/NR/10 STANDING WATER/WET ICE/DRY SNOW ON TOP OF COMPACTED SNOW 35".words()
    .list()
  at = each(1..items.size)
  line_break = each("\n", "\n\n")
  expect ends_at_bar(
    "{items[..at].join(" ")}{line_break}{items[at..].join(" ")}|\nWORK IN PROGRESS"
  )
}

test "where a runway line ends" {
  expect ends_at_bar(
    "02170055 09L 5/5/5 WET/WET/" + each(
      "WET|\n02170135 09R 5/5/5",
      "WET| 02170135 09R 5/5/5",
      "WET|\n09R 5/5/5",
      "WET|\nESSA 02170135 01L",
      "WET|)",
      "WET|\nRWY 09L LOOSE SAND.",
      "WET SNOW| RWY 09L LOOSE SAND.",
      "WET 35| DRIFTING SNOW.",
      "WET 35|\nON REQUEST",
      "WET.|\nSNOW CLEARING",
      "\nWET|\n\nSNOW CLEARING",
      "WET|\nWET SNOW ON STANDS",
      "SLUSH|\nSNOW/ICE ON STANDS",
      "SLUSH|\nICE ON APRON 2",
      "SLUSH|\nRUNWAY 09 CLOSED",
      "\nWET|",
      "WET\nSNOW|\n02170135 09R",
      "SLUSH\nON TOP OF ICE|",
      "SLUSH\nAND ICE|",
      "SLUSH\nWITH ICE PATCHES|",
    )
  )
}

test "words that may or may not be the description's are kept with it, to be flagged" {
  expect ends_at_bar(
    "02170055 09L 5/5/5 WET/WET/" + each(
      "WET\nICE PATCHES ON APRON 2.| TWY B POOR",
      "WET\nSNOW TWY B|",
      "WET NO DRIFTING SNOW|",
      "WET\n35 STANDS CLOSED|",
      "WET\n\nSNOW RWY 09L LOOSE SAND|",
      "WET\n\nSNOW CLEARING|",
      "\n\nWET\n\nSNOW PLOWING|",
    )
  )
}

test "a sentence runs over line breaks" {
  for rest in [". B", "\n\nB", ")", "\n02170055 09L", " (SNOWTAM"] {
    expect sentence_size(Passage(split_words("ICE ON\nSTANDS{rest}"))) == 3
  }
}

test "a standard remark on its own line needs no full stop" {
  next = each("TWY B POOR", "DRIFTING SNOW. SANDING", "RMK/ CALL OPS", "REMARKS: CALL OPS")
  expect sentence_size(Passage(split_words("APRON 2 POOR\n{next}"))) == 3
}

test "a standard remark and the text on the line next to it are kept together, to be flagged" {
  words = split_words(each("APRON 2 POOR\nCALL OPS. SANDING", "CALL OPS\nAPRON 2 POOR. SANDING"))
  expect sentence_size(Passage(words)) == 5
  expect has_unclear_break(words[..5])
}

test "only a remark that fills its line and names its place is ended by the next line's place" {
  (before, doubtful) = each(
    ("", "DRIFTING SNOW\nRWY 09 ONLY"),
    ("", "TWY K CLSD\nAPRON 1 POOR"),
    ("", "APRON 1 POOR\nAPN 2 CLSD"),
    ("", "TWY B POOR APRON 1 POOR\nAPRON 2 CLSD"),
    ("TWY B POOR. ", "APRON 1 POOR\nAPRON 2 CLSD"),
  )
  words = split_words(before + doubtful)
  sentence = words[split_words(before).size..]
  expect sentence_size(Passage(sentence)) == sentence.size and has_unclear_break(sentence)
}

test "a wrapped remark keeps the words that qualify it" {
  sentence = each(
    "NO\nDRIFTING SNOW",
    "RWY 09\nDRIFTING SNOW",
    "TWY B POOR\nBTN A AND C",
    "RWY 09 REDUCED TO 4500\nFT",
    "TWY A SNOW BANK\nLR20 FM CL",
    "RWY 09 HEAVY\nDRIFTING SNOW",
    "SEE NEXT\nSNOWTAM\nAT 0300",
    "APRON\nWEST\nPOOR",
  )
  words = split_words(sentence.replace("\n", each("\n", "\n\n")))
  expect sentence_size(Passage(words)) == words.size
}

test "an envelope doesn't take a sentence's last words" {
  sentence = each("TWY FF SLIPPERY", "TWY GG UNUSABLE", "UNTIL 170300 EXPECTED")
  expect sentence_size(Passage(split_words("{sentence}\n(SNOWTAM"))) == 3
}

test "the next message ends a sentence that has no full stop" {
  next = each(
    "GG EADBZQZX\nSWEA0149 EADD",
    "SNOWTAM 0149\nAPRON 2",
    "SNOWTAM\nESSA\n01L 5/5/5",
    "ESSA\n02170055 01L",
    "ESSA 01L 5/5/5",
  )
  expect sentence_size(Passage(split_words("CALL OPS\n{next}"))) == 2
}

test "descriptions that are all NR may end a runway line" {
  expect ends_at_bar(
    "02170055 09L 5/5/5 NR/NR/NR" + each(
      "|\n\nSNOW CLEARING",
      "|\nRUTS NEAR 09L/27R",
      "|\n02170055 02170055 04 5/5/5",
      "\nTHIN ICE/WET/WET|",
      "\n45|",
      "\nWET\nSNOW/WET/WET|",
    )
  )
}

test "a remark that opens with a runway's name is never part of the line before" {
  surface = each(Condition.all).words
  name = "{each("RWY", "RUNWAY")} {each("09", "09L", "18/36")}"
  expect ends_at_bar("02170055 09L 5/5/5 WET/WET/{surface}|\n{name} CLOSED.")
}

test "one unknown word on the next line belongs to the runway line" {
  expect ends_at_bar(
    "02170055 09L 5/5/5 WET/WET/" + each(
      "WET\nSN|",
      "WET\nSN|)",
      "WET\nSN.| CALL OPS",
      "WET\nSN 35|\n02170135 09R",
      "WET\nSN\n35.| CALL OPS",
      "WET\nSN|\n\nCALL OPS",
      "WET\nSNOW\nPATCHES|\n(SNOWTAM",
    )
  )
}

test "a longer sentence doesn't, nor a word that's set off or that begins something else" {
  expect ends_at_bar(
    "02170055 09L 5/5/5\nWET/WET/" + each(
      "ICE|\nTHIN PATCHES.",
      "ICE|\nPLOWING\nUNTIL 0300.",
      "ICE|\nPATCHES\nTWY B POOR.",
      "WET|\nSN 35 CALL OPS.",
      "WET 35|\nSN.",
      "WET.|\nSN.",
      "WET|\n\nSN.",
      "WET|\n.",
      "WET|\nN/A.",
      "WET|\nRMK.",
      "WET|\nREMARKS:NIL.",
      "WET|\nNNNN",
      "WET|\nSNOWTAM",
      "WET|\nESSA\n02170135 01L",
    )
  )
}
