# Notes

## Open questions
- Should a time also stay with a word that joins a description, as with `WET`, then `UNTIL 01060600`,
  then `15 5/5/5`? The ticket moves only a time that follows free text, so this one is still runway
  15's. The message is flagged and both lines are quoted, but that time can make it replace a newer one.
- Should a message be listed with its text if some comes between its heading and its opening bracket?
  The ticket has a message that opens a bracket only listed, but such text may be no part of it, so
  rule 4 wins and the text is shown.

## Rules that must always hold
1. Each third of a runway keeps its own code, coverage, depth and contaminant, even when optional
   items are missing or a description runs to several words or over a line break.
2. A depth that wasn't reported never shows up as zero, or as any other number.
3. A line that could be read two ways is flagged and quoted in full. Neither reading is shown as fact.
4. Nothing that the airport said about its pavement vanishes. What isn't decoded is shown as written.
   In a briefing, it's enough to list a message that's set aside. But text that may be no part of a
   message never vanishes because that message is set aside.
5. A condition is never shown under the wrong runway or the wrong airport.
6. A damaged line doesn't stop the other lines from being decoded.
7. A lone group that could be percentages is never shown as a depth for a fact.
8. A briefing prints or lists every message, and sets one aside only for another of the same airport
   that repeats, corrects or replaces it.
9. The board never shows a runway as better or fresher than its own line says.
10. The order of a feed's bracketed messages never decides which is current.
11. When a line is shown from the landing end, a third's code, coverage, depth and surface move
    together, and stay with the same stretch of pavement.
12. `--landing` never changes which messages are set aside, or a row's Lowest, Age or Status.
13. The spacing above a message never changes what its thirds hold.

## Other rules
- A lone group of standard coverages (25, 50, 75, 100 or NR) is flagged with both readings if any of
  its numbers falls on a surface that may have a depth, as in `100/50/75 WET/SLUSH/SLUSH`. Otherwise
  it's read as coverage, with a note.
- A lone group with a number that isn't a standard coverage is read as depth, with a note, only if
  one of its numbers has a leading zero or is over 100, as in `06/12/12`. Otherwise it's flagged with
  both readings, as `100/80/100` and `10/10/10` are. But if none of its surfaces has a depth and a
  number is over 3, the line isn't decoded, unless it could be percentages and has a plain `0`.
- NR and an item that's left out both show as "not reported". A depth written as 00 shows as 0 mm.
- NR is accepted as a condition code, and a runway line may leave out its time.
- A time that ends a line, after free text with no full stop between, stays with that text even if
  it could begin the next line's runway report, and even if it isn't valid. The runway's time is then
  unknown, and the message is flagged with both lines. A word that joins a description or names an
  aerodrome isn't free text, and has its own flags.
- A line that names the higher runway number, such as 27, is flagged, unless its first and last
  thirds are the same.
- Two digits after the last description are the width in meters.
- A standard description that's split by a line break, as with `WET` and then `ICE`, is joined, with
  a note that quotes both lines. It's flagged if more words follow on its line, or if a blank line
  comes between.
- A description that isn't standard stays with its third, in quotes, and is flagged. It's never
  shortened to a standard one. It takes in the next line if that begins with description words and no
  sentence goes on from them, as with `WET` and then `COMPACTED SNOW`.
- The last description also takes in a sentence of one unknown word that opens the next line, with
  or without a width, as with `WET` and then `SN 35`. It doesn't after a width, a full stop or a blank
  line that sets off the remarks. Nor does it take a word that has a slash, opens with RMK or REMARK,
  begins a message or names an aerodrome. After `WET/WET/NR` such a word leaves the line not decoded,
  as SLUSH would, and after `NR/NR/NR` it's free text. Outside brackets, a word that was taken in
  still counts as unknown text for what follows it.
- Two lines for one runway in one message are both shown, and both flagged.
- A sentence of remarks is decoded only if all of it is understood. Free text isn't flagged, unless
  it seems to hold condition codes, or one of its lines could be a standard remark.
- A standard remark at the end of a line needs no full stop if another standard remark, RMK or a
  blank line comes next. One that fills its line and names its own place, as DRIFTING SNOW doesn't,
  also needs none before the word RWY, TWY, TWYS, APRON or APRONS. If any other text is on the line
  before or after it, both are shown as written, and flagged unless a word such as NO, FT or EXC, or
  one that could be a runway's number before the remark, ties them together.
- A taxiway's name has one or two letters, a digit, or a word such as ALPHA or NORTH. A remark with
  any other name is shown as written. An apron's name may be almost any one word.
- A remark about a runway's other end is shown with that runway, and names the end.
- A blank line ends a sentence or a runway line only after two of the message's own lines with none
  between them. Otherwise the message may be double-spaced, and the blank line counts as a plain line
  break. Its heading is one of its own lines, and its envelope isn't. If it has no header, nor is free
  text that's all there is above its first runway line.
- A word of four letters names an aerodrome if a runway line follows it, or if it stands alone after
  a blank line and isn't in the middle of a sentence. It's flagged inside another message's
  brackets, and where it could be the last word of that message's free text.
- Outside brackets, a runway line or standard remark after unknown text is flagged, until the
  aerodrome's name is given again, since that text may have named another airport.
- A damaged line whose time and runway can't be found may be read as part of the runway line before
  it, mostly in a feed with no line breaks. One whose end can't be found may take in the sentence
  after it. Either way, those words are quoted. A stray `(` after the last runway's time hides the
  closing bracket, and a stray `)` at the end of a line closes the message.
- A message that opens a bracket and doesn't close it is flagged as perhaps cut short. One that
  closes a bracket without opening it is flagged too. A message counts as not closed if a NOTAM opens
  inside it, as in `(A1234/27 NOTAMN` and then an item `A)`, since the last bracket is the NOTAM's.
- A teletype envelope is skipped only if its first address ends in X or has an office's code, such as
  YNYN. Any other is shown as written.
- Small letters are read as capitals. A teletype's framing characters are dropped, and other control
  characters are shown as U+FFFD.

## Other rules for a briefing
- 29 February takes the nearest leap year. A time that's equally near in two years takes the earlier.
- Three flags doubt the aerodrome: the heading and the message name different ones, the name could be
  a word of the message before, and text that isn't understood may name another. A closing bracket
  that nothing opened doesn't make a message unplaced.
- A repeat may differ in capitals, spacing, line breaks and full stops, so long as it reads the same.
  The heading and the brackets count as words, so a copy that lacks either isn't a repeat.
- Two flags are of one kind if they give the same reason. How often a message has a kind, and on which
  lines, doesn't count towards a repeat. Nor does the way that its free text falls into sentences.
- Where the list shows a message's free text, it also shows a runway line that may hold another
  airport's notice, with no flag. That's one that's damaged, or whose last description isn't standard,
  if it follows unknown text or runs over a line break. So it is if the line has a word that could
  name an aerodrome, or goes on to one that opens a remark, such as RWY.
- Text between a heading and the rest of its message may belong to the message above. A standard
  remark there is listed as written, like free text. If a bracket opens after any such text, the list
  treats the message as one that opens none. Three letters, such as CCA, don't count as such text.
- At the same time, a message with no serial number neither replaces another nor is replaced.
- Runways are sorted as they're shown, so 07C comes before 07L, and 27 isn't moved to 09.
- A row under `EDDM or EDDF` belongs to neither aerodrome, so it doesn't stop a `!! dropped` row.
- A board with no rows still has its column headings.

## Other rules for `--landing`
- A line is at the aerodrome in its message's title, even if a flag doubts that. One under
  `EDDM or EDDF`, or under no name, isn't turned, and doesn't count as a line for the runway.
- Both readings of a lone group of numbers are turned.
- A line whose thirds could run from either end isn't turned, and still counts as a decoded line for
  its runway.
- If the input has no runway line at all, standard error says that as well as `no decoded line`.
