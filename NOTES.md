# Notes

## Rules that must always hold
README.md lists the known inputs on which the program falls short of these.

1. Each third of a runway keeps its own code, coverage, depth and contaminant, even when optional
   items are missing or a description runs to several words or over a line break. The spacing above
   a message never changes what its thirds hold.
2. A depth that wasn't reported never shows up as zero, or as any other number. So a lone group that
   could be percentages is never shown as a depth for a fact.
3. A line that could be read two ways is flagged and quoted in full. Neither reading is shown as fact.
4. Nothing that the airport said about its pavement vanishes. What isn't decoded is shown as written.
   A briefing prints or lists every message, and sets one aside only for another of the same airport
   that repeats, corrects or replaces it. Text that may be no part of a message never vanishes because
   that message is set aside.
5. A condition is never shown under the wrong runway or the wrong airport.
6. A damaged line doesn't stop the other lines from being decoded.
7. The board never shows a runway as better or fresher than its own line says.
8. The order of a feed's bracketed messages never decides which is current.
9. With `--landing`, a third's values move together, and stay with the same stretch of pavement. The
   option never changes which messages are set aside, or a row's Lowest, Age or Status.

## Runway lines
- A lone group of numbers after the codes is flagged with both readings, apart from these cases:
  - Standard coverages (25, 50, 75, 100 or NR) are read as coverage, with a note, if no number falls on
    a surface that may have a depth.
  - A group with a leading zero or a number over 100, as in `06/12/12`, is read as depth, with a note.
  - If a group isn't standard coverages, none of its surfaces has a depth and a number is over 3, the
    line isn't decoded, unless the group could be percentages and has a plain `0`.
- NR and an item that's left out both show as "not reported". A depth written as 00 shows as 0 mm.
- NR is accepted as a condition code, and a runway line may leave out its time.
- A time that ends a line, after free text with no full stop between, stays with that text even if it
  could begin the next line's runway report, and even if it isn't valid. The runway's time is then
  unknown, and the message is flagged with both lines. An aerodrome's name doesn't count as free text.
- A line that names the higher runway number, such as 27, is flagged, unless its first and last
  thirds are the same.
- Two digits after the last description are the width in meters.
- A description that isn't standard stays with its third, in quotes, and is flagged. It's never
  shortened to a standard one.
- A description takes in the next line if the two make a standard one, as `WET` and `ICE` do, or if
  that line begins with description words and no sentence goes on from them. A note quotes both lines.
  It's flagged if more words follow on that line, or if a blank line comes between.
- The last description also takes in a sentence of one unknown word that opens the next line, with
  or without a width, as with `WET` and then `SN 35`. It doesn't after a width, a full stop or a blank
  line that sets off the remarks. Nor does it take a word that has a slash, opens with RMK or REMARK,
  begins a message or names an aerodrome. After `WET/WET/NR` such a word leaves the line not decoded,
  and after `NR/NR/NR` it's free text.
- Two lines for one runway in one message are both shown, and both flagged.

## Remarks
- A sentence is decoded only if all of it is understood. Free text isn't flagged, unless it seems to
  hold condition codes, or one of its lines could be a standard remark. If it names an apron or a
  reported runway, it's repeated there.
- A standard remark at the end of a line needs no full stop if another standard remark, RMK or a
  blank line comes next. One that fills its line and names its own place, as DRIFTING SNOW doesn't,
  also needs none before the word RWY, TWY, TWYS, APRON or APRONS. If any other text is on the line
  before or after it, both are shown as written, and flagged unless a word such as NO, FT or EXC, or
  one that could be a runway's number before the remark, ties them together.
- A taxiway's name has one or two letters, a digit, or a word such as ALPHA or NORTH. A remark with
  any other name is shown as written. An apron's name may be almost any one word.

## Dividing up the input
- A blank line ends a sentence or a runway line only after two of the message's own lines with none
  between them. Otherwise the message may be double-spaced, and the blank line counts as a plain line
  break. Its heading is one of its own lines, and its envelope isn't. If it has no header, nor is free
  text that's all there is above its first runway line.
- A word of four letters names an aerodrome if a runway line follows it, or if it stands alone after
  a blank line and isn't in the middle of a sentence. Outside brackets, it's flagged where it could be
  the last word of the free text before it. Inside another message's brackets, it's flagged only if
  the closing bracket comes before any other header or name. Otherwise it names an aerodrome unflagged,
  and the message that it interrupts is flagged as not closed.
- Outside brackets, a runway line or standard remark after unknown text is flagged, until the
  aerodrome's name is given again, since that text may have named another airport. A lone word that a
  description took in counts as such text.
- A message that opens a bracket and doesn't close it is flagged as perhaps cut short. One that
  closes a bracket without opening it is flagged too. A message counts as not closed if a NOTAM opens
  inside it, as in `(A1234/27 NOTAMN` and then an item `A)`, since the last bracket is the NOTAM's.
- A heading begins a message even if a remark only cites it, as in `THIS REPLACES SWEF0411 EFHK`.
- A teletype envelope is skipped only if its first address ends in X or has an office's code, such as
  YNYN. Any other is shown as written.
- Small letters are read as capitals. A teletype's framing characters are dropped, and other control
  characters are shown as U+FFFD.

## A briefing
- Each time in the feed takes the year that puts it nearest to `--at`, or the earlier year in a tie.
  29 February takes the nearest leap year. A message's time is the latest valid one in its heading and
  its decoded runway lines.
- A message is unplaced if its aerodrome is missing or in doubt, it opens a bracket and doesn't close
  it, it has no runway line, or its time is after `--at`. So it is if its heading has no valid time,
  and a runway line is damaged or has no valid time.
- Three flags doubt the aerodrome: the heading and the message name different ones, the name could be
  a word of the message before, and text that isn't understood may name another.
- A message under `EDDM or EDDF` belongs to neither aerodrome, so it doesn't stop a `!! dropped` row.
  But it makes either one's other message `!! one of several`.
- A repeat has the same words, decoded values, decoded remarks and kinds of flag. The heading and the
  brackets count as words, and the envelope doesn't. It may differ in capitals, spacing, line breaks
  and full stops, except that a copy that's wrapped or spaced at a slash isn't a repeat. Two flags are
  of one kind if they give the same reason, however often and on whichever lines they're raised.
- At the same time, a message with no serial number neither replaces another nor is replaced.
- A `corrected` or `replaced` message is listed with its free text, below any flag that this seems to
  hold condition codes, if it opens no bracket or has text between its heading and its bracket. Three
  letters, such as CCA, don't count as such text. Two more things are then listed as written, unflagged:
  - A standard remark between a heading and the rest of its message.
  - A runway line outside brackets that may hold another airport's notice. That's one that's damaged,
    or whose last description isn't standard, if it follows unknown text, runs over a line break, has a
    word that could name an aerodrome, or goes on to one that opens a remark, such as RWY.
- The board has a row for each runway line that's printed, or one for a message that has none, and has
  its column headings even with no rows. Runways are sorted as they're shown, so 07C comes before 07L.
- A runway gets a `!! dropped` row, under its lower end, if a replaced message no older than 8:00 has
  a decoded line for it, and no other row of that aerodrome names either end.

## `--landing`
- A line is at the aerodrome in its message's title, even if a flag doubts that. One under
  `EDDM or EDDF`, or under no name, isn't turned, and doesn't count as a line for the runway.
- Both readings of a lone group of numbers are turned. On the board, a turned row is named and sorted
  by its landing end, and has its codes in that order.
- A line whose thirds could run from either end counts as a decoded line for its runway.
- If the input has no runway line at all, standard error says that as well as `no decoded line`.
