# snowtam

Decodes SNOWTAM messages in the ICAO Global Reporting Format into runway and apron summaries.

    stet build -o tmp/snowtam
    tmp/snowtam samples/eadd.txt
    echo 'EADD 02170055 09L 5/5/3 100/100/100 NR/NR/04 WET/WET/WET SNOW' | tmp/snowtam

The input is a file or standard input. It may hold any number of messages, with or without their
headers, and lines may be wrapped or run together. For samples/eadd.txt, the command prints:

```text
=== EADD, SNOWTAM 0151, 1 flag (!!) ===

Runway 09L, assessed 17 Feb 00:55 UTC
  Third        Code              Coverage  Depth         Surface
  1 (09L end)  5 good            100%      not reported  wet
  2 (middle)   5 good            100%      not reported  wet
  3 (27R end)  2 medium to poor  75%       6 mm          wet snow on top of ice
  The codes apply to a width of 35 m
  Snowbank 20 m right of the centerline

Runway 09R, assessed 17 Feb 01:35 UTC
  !! AMBIGUOUS: the one group of numbers could be coverage or depth.
  line 5: 02170135 09R 2/2/2 25/50/50 SLUSH/SLUSH/SLUSH
  If the numbers are coverage:
    Third        Code              Coverage  Depth         Surface
    1 (09R end)  2 medium to poor  25%       not reported  slush
    2 (middle)   2 medium to poor  50%       not reported  slush
    3 (27L end)  2 medium to poor  50%       not reported  slush
  If the numbers are depth:
    Third        Code              Coverage      Depth  Surface
    1 (09R end)  2 medium to poor  not reported  25 mm  slush
    2 (middle)   2 medium to poor  not reported  50 mm  slush
    3 (27L end)  2 medium to poor  not reported  50 mm  slush

Aprons
  Apron NORTH: poor

Taxiways
  Taxiway B: poor

Not decoded, shown as written
  line 7: PLOWING UNTIL 0300.
```

A flagged line is always quoted in full:

| Mark | Meaning |
|-|-|
| `!! AMBIGUOUS` | The line could be read two ways. |
| `!! NOT DECODED` | The runway line is damaged, so none of its values are shown. |
| `!! CHECK` | It's decoded, but something is odd or missing. |
| `Note` | This says how a line was read, and isn't a flag. |

The exit code is 0 if nothing is flagged, 1 if something is or if there's no runway line, 2 if the
arguments or the file can't be read, and 3 if the output can't be written. A closed pipe, as with
`| head`, ends the command with 141.

## A briefing
With `--at` and a time in UTC, the command shows what's in force at that time:

    tmp/snowtam --at 2027-01-06T06:30 samples/day.txt

```text
=== Briefing for 6 Jan 2027 06:30 UTC ===

Aerodrome  Runway  SNOWTAM  Codes  Lowest            Age   Status
EFHK       04L     0412     5/2/3  2 medium to poor  1:18  current
EFHK       15      ?        ?      ?                 ?     !! dropped

=== EFHK, SNOWTAM 0412 ===

Runway 04L, assessed 6 Jan 05:12 UTC
  Third        Code              Coverage  Depth         Surface
  1 (04L end)  5 good            100%      not reported  wet
  2 (middle)   2 medium to poor  100%      6 mm          slush
  3 (22R end)  3 medium          100%      6 mm          wet snow

Aprons
  Apron 1: poor

=== Set aside ===

line 1: EFHK, SNOWTAM 0411: replaced
```

Each time in the feed takes the year that puts it nearest to `--at`, and a message's time is the
latest valid one in its heading and its decoded runway lines. Each airport's messages are set aside in
three steps, and are then listed:

| Reason | Meaning |
|-|-|
| `repeat` | It has the same words as an earlier one, apart from the teletype envelope, and reads the same: it has the same decoded values, decoded remarks and kinds of flag. |
| `corrected` | It isn't a correction, and a correction has its serial number, and a time at most 24:00 before its own. |
| `replaced` | Another that's left has a later time, or the same time and a higher serial number. |

If a message opens no bracket, nothing shows where it ends, and its free text may be another airport's
notice. So when it's `corrected` or `replaced`, that text is shown under its entry, below any flag that
it seems to hold condition codes. So is a garbled runway line that may have taken in such a notice. The
same goes for a message with text between its heading and its bracket. Other messages are only listed.

```text
line 1: EFHK, SNOWTAM 0410: replaced
  Not decoded, line 5: EFTU RWY 08 CLSD DUE TO ICE.
```

The board has a row for each runway line that's printed, or one for a message that has none. Age is
the hours and minutes since the line's own time. Whatever isn't known is `?`, as Lowest is if any code
is NR. A row's status is the first of these that applies:

| Status | Meaning |
|-|-|
| `!! unplaced` | The aerodrome is missing or in doubt, a bracket is opened and not closed, there's no runway line, or the time is after `--at`. Or the heading has no valid time, and a runway line is damaged or has no valid time. Such a message is always printed, and sets nothing aside. |
| `!! one of several` | Another printed message names this aerodrome, even as `EDDM or EDDF`. |
| `!! over 8 hours` | The line or its message is older than 8:00. |
| `!! see below` | The message has a flag. |
| `current` | None of those applies. |

A runway gets a `!! dropped` row, under its lower end, if a replaced message no older than 8:00 has a
decoded line for it, and no other row of that aerodrome names either end.

The exit code is 1 if the board has no rows, or if it, a printed summary or the list has a flag, and
otherwise 0. Codes 2, 3 and 141 are as above. A briefing has these limits:
- Serial numbers restart each year, so a correction doesn't reach a message whose time is more than
  24:00 after its own. One that moves a time back further than that is itself replaced.
- Serial numbers only break ties. A message with a higher number and an earlier time is replaced.
- A heading that a remark cites, as in `THIS REPLACES SWEF0411 EFHK 01060300.`, still begins a message,
  and what follows is read as that message's. If no runway line follows, it's unplaced, and so printed.
- Words that go on from a description on the same line, as in `WET/WET/ICE AT TURKU`, are set aside with
  their message, unless one could be an aerodrome's code or opens a remark, as RWY does.
- A feed should span less than six months. A message from longer before `--at` is taken for a later
  year's, so it looks unplaced, or after a whole year even fresh.

## In the direction of landing
With `--landing`, an aerodrome and a runway end in capitals, that runway is shown from that end. The
option can be given once, with or without `--at`:

    echo 'EFHK 01060512 04L 5/3/2 100/75/50 NR/04/12 WET/WET SNOW/SLUSH RWY 04L SNOWBANK L20 FM CL' |
      tmp/snowtam --landing EFHK/22R

```text
=== EFHK ===

Runway 22R, assessed 6 Jan 05:12 UTC
  Third        Code              Coverage  Depth         Surface
  1 (22R end)  2 medium to poor  50%       12 mm         slush
  2 (middle)   3 medium          75%       4 mm          wet snow
  3 (04L end)  5 good            100%      not reported  wet
  For 04L: Snowbank 20 m left of the centerline

Aprons
  No apron report found
```

The thirds come in the order that the crew meets them. A remark about the other end names that end,
and its left and right aren't swapped. On the board, the row says 22R, is sorted as 22R and has the
codes `2/3/5`. Quotations, other runways and `!! dropped` rows don't change.

A line that's flagged because its thirds could run from either end, such as `22R 5/3/1`, isn't turned.
It's shown as it is without the option, with no end beside a third.

If no decoded line for that runway is printed, the command also writes `no decoded line for EFHK/22R`
on standard error, and exits with 1 in place of 0.

## What's decoded
- The aerodrome, the serial number, and whether the message is a correction.
- Runway lines (items B to H): the time, runway, condition codes, coverage, depth, descriptions and
  width. Europe's SLIPPERY WET and SPECIALLY PREPARED WINTER RUNWAY are included.
- The standard remarks (items I to R): reduced length, drifting snow, loose sand, chemical treatment,
  snowbanks, and poor taxiways and aprons.

## What's left out
- Measured friction (item S) and plain-language remarks (item T) are shown as written. One that names
  an apron or a reported runway is repeated there.
- These formats aren't decoded: the SNOWTAM from before 2021, messages that spell out their item
  letters, as in `D) 5/5/5`, and the US FICON and Canadian RSC. They're flagged or shown as written.
- A code isn't checked against its contaminant, since an airport may raise or lower it.
- Messages have no year, so without `--at` nothing is marked as old or replaced. Teletype addresses
  and the heading's time aren't shown.
- One unknown word on the line after a runway's last description joins it and is flagged, but a
  longer sentence is taken for a remark. So `ICE` and then `THIN PATCHES` shows plain ice, with those
  words as free text and no flag. A sentence with no full stop runs on over line breaks, so the same
  goes for `ICE`, `PATCHES` and `APRON 2 CLSD` on three lines, and for `WET`, `SN 35` and `TWY B POOR`.
- A time on its runway's own line is always the runway's, even after `CLSD UNTIL`. One that ends a
  line of free text, just above a runway with no time, stays with the text and is flagged.
- A blank line in a single-spaced message ends a description or a sentence. So `DRY SNOW`, a blank
  line and `ON TOP OF ICE. TWY B POOR.` shows dry snow, with the other words as free text and no flag.
  Only the message's own lines, including its heading, show that it's single-spaced.
- The input can't settle a slip such as `SNWO` just before a runway line, which outside brackets
  names an aerodrome with no flag. Nor can it settle whether free text such as `EXP.`, `FORECAST FOR`,
  `Stockholm.` or `FT` after a blank line changes what's next to it, so that's shown as it stands,
  and `EXP. DRIFTING SNOW.` shows drifting snow.

## What's proved and what's tested
The proofs cover the steps below, for every input on which they finish. Three jobs that the steps
rely on are only tested:
- Dividing up the input: finding where each message, runway line and sentence begins and ends, giving
  it to the right aerodrome, and flagging any doubt about that. Below, "a message" means whatever this
  job took for one, so a mistake here can still hide a remark or misplace a runway.
- Reading a time, choosing its year and working out its age.
- Writing out the final text: the layout and labels of the tables, the wording of the set-aside list,
  and replacing control characters in each line.

**Reading a runway line,** once it's been split into words:
- Each word goes to just one item, in order, whichever optional items are missing and however long
  the descriptions are. Only numbers and NR are taken for coverage or depth, and no number or NR
  hides among the words of the first two descriptions. A line in good order can always be cut into
  items. That its values are then accepted is only tested.
- Each third holds the code, coverage, depth and description at its own position. It has no number
  where the line has NR or leaves the item out.
- If a line has just one group of numbers after its codes, that's never settled as coverage where a
  number falls on a surface that may have a depth, going by the table in src/surface.stet. Nor is it
  settled as depth unless a number has a leading zero or is over 100. That such a group is then read
  as depth is only tested.
- A line is flagged if that group has both readings. Otherwise it's flagged if it has an unknown
  description, or names the higher runway number and has different first and last thirds. Raising the
  other flags is only tested.

**Keeping what was read:**
- Each runway line that's found is kept, damaged or not, along with the input lines to quote for it.
  That a quotation holds the whole of what was written is only tested.
- A sentence that isn't decoded is kept word for word, and one that is keeps its decoded remarks. That
  those say all that the sentence did, and about the right runway or apron, is only tested.
- Finishing a message drops none of that, and doesn't change its aerodrome. That every finished
  message is passed on is only tested.

**Turning a line for `--landing`:**
- A decoded line is turned exactly when it's at that aerodrome, names the runway's other end, and
  isn't flagged as running from either end. Only its end and the order of its thirds change, and
  nothing else in any message does. Reading the option is only tested.
- In each reading of a turned line, the first and last thirds change places whole, and the middle
  stays. That the table then names the right end beside each is only tested.
- Turning a line doesn't change its row's Lowest or Age. Nor does it change the row's Status, so long
  as the message's status stays the same. That it does stay, and that the same messages are set
  aside, is only tested.

**Printing a summary:**
- Every cell in a third's row says what that third holds, so a depth says "not reported" exactly when
  the third has none. Showing the time and the width is only tested.
- Each runway line's table is shown under its own runway, and two readings each have their own label.
- Every flag and note is printed in its section, with its quotation.
- Every decoded remark is shown under its runway, or with the aprons, the taxiways or the whole
  aerodrome, and all free text is shown as written. A runway's decoded remarks were all made about
  one of its two ends. That a section holds nothing more is only tested.
- Every message is printed in one piece, below a title that names its aerodrome.

**Briefing:**
- Every message is either printed or put on the set-aside list. If it's `corrected` or `replaced` and
  isn't in brackets, its entry has all its free text, and each flag that this seems to hold codes.
  Telling whether it's in brackets, and which other lines may not be its own, is only tested.
- A message is set aside exactly when the three steps say so, going by its aerodrome, time, serial
  number, words, decoded values and whether it's a correction. Collecting the last four is only tested.
  So none is `corrected` by a message that's more than 24:00 older.
- One that's replaced has a printed message of its own airport that comes after it. A flagged message
  never reads the same as one with no flag.
- An unplaced message is never set aside, and sets nothing aside. Any other has a runway line, and no
  flag for a missing closing bracket. It has the latest valid time in its heading and decoded lines,
  and that's not after `--at`. Beyond that, deciding which messages are unplaced is only tested.
- Each runway line of a printed message has a row. If it's decoded, the row has that line's runway
  and codes, and its age or `?`. Any other row has no codes and no age. Lowest is the lowest of the
  three codes or `?`, and is always `?` if one is NR.
- A row is never `current` if its message is unplaced or flagged, or if the message or the line is
  older than 8:00.
- The rest of the board is only tested: the other statuses, dropped runways, sorting, and that the
  order of the messages doesn't change which rows it has.

**The exit code:**
- Once the input has been read, the whole summary or briefing is printed, or else the code is 3,
  unless a closed pipe ends the command first.
- For a summary, it's 0 exactly when there's a runway line and nothing is flagged, and otherwise 1.
- For a briefing, it's 0 exactly when the input has a runway line, the board has rows that are all
  `current`, and neither a printed message nor the list has a flag. Other flags in messages that are
  set aside don't count.
- With `--landing`, 0 also needs a printed, decoded line for either end of that runway, at that
  aerodrome.

**The tests** write feeds from generated values, and compare the summary with those values:
- src/feed.tests has up to four messages, with six kinds of header, standard remarks and free text.
  They're wrapped at any width, double-spaced, or run together with no line breaks. It also puts an
  unknown word on the line after each description, and expects it to be flagged with that third.
- src/damage.tests puts a damaged runway line into such a feed, and expects the rest to be decoded,
  apart from the cases in NOTES.md where a line's start or end can't be found.
- src/summary.tests puts remarks and unknown words among jumbled words, and expects each to be shown.
  It also expects that no line break parts a standard remark from a word that may qualify it, and
  that one which names its place is complete before a line that opens with a place.
- src/report.tests writes two airports with odd names and stray brackets, and expects them to be kept
  apart or flagged. It puts a time between a remark and a runway line, and expects it to stay with
  free text that it could end. It also expects a message's runway lines to read the same below an
  envelope, other text or another message.
- src/briefing.tests puts another airport's notice below a message that's set aside, and a remark after
  a cited heading, and expects each to be shown.
- src/landing.tests lands on each end of one runway in such a feed, and expects only that one to turn.
- src/briefing_model.tests compares a whole briefing with a slow model's, with and without a landing,
  and shuffles its feed. Its copies of a message come in layouts that read the same or differently.

src/main.tests also takes an example of each flag through the whole command, and
test/large_briefing.sh briefs on 100,000 messages for one airport. The samples were written from
knowledge of the format, and no real feed has been tried.
