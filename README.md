# snowtam

A SNOWTAM is the terse notice that an airport issues about snow, ice and water on its pavement. This
command decodes those in the ICAO Global Reporting Format into runway and apron summaries for a flight
dispatcher. Each third of a runway keeps its own values, and a line that's in doubt is flagged.

## Decoding messages
Build the command, and give it a file or standard input. That may hold any number of messages, with or
without their headers, and its lines may be wrapped or run together.

    stet build -o tmp/snowtam
    tmp/snowtam samples/eadd.txt

```text
=== EADD, SNOWTAM 0151, 1 flag (!!) ===

Runway 09L, assessed 17 Feb 00:55 UTC
  Third        Code              Coverage  Depth         Surface
  1 (09L end)  5 good            100%      not reported  wet
  2 (middle)   5 good            100%      not reported  wet
  3 (27R end)  2 medium to poor  75%       6 mm          wet snow on top of ice
  The codes apply to a width of 35 m
  Snowbank 20 m right of the centerline

Runway 09R, assessed 17 Feb 01:35 UTC
  !! AMBIGUOUS: the one group of numbers could be coverage or depth.
  line 5: 02170135 09R 2/2/2 25/50/50 SLUSH/SLUSH/SLUSH
  If the numbers are coverage:
    Third        Code              Coverage  Depth         Surface
    1 (09R end)  2 medium to poor  25%       not reported  slush
    2 (middle)   2 medium to poor  50%       not reported  slush
    3 (27L end)  2 medium to poor  50%       not reported  slush
  If the numbers are depth:
    Third        Code              Coverage      Depth  Surface
    1 (09R end)  2 medium to poor  not reported  25 mm  slush
    2 (middle)   2 medium to poor  not reported  50 mm  slush
    3 (27L end)  2 medium to poor  not reported  50 mm  slush

Aprons
  Apron NORTH: poor

Taxiways
  Taxiway B: poor

Not decoded, shown as written
  line 7: PLOWING UNTIL 0300.
```

It decodes the aerodrome, the serial number, corrections, runway lines (items B to H, with Europe's two
extra descriptions) and the standard remarks (items I to R). A flagged line is quoted in full.
`!! AMBIGUOUS` means that it could be read two ways, `!! NOT DECODED` that it's too damaged to show, and
`!! CHECK` that something is odd or missing. A `Note` says how a line was read, and isn't a flag.

The exit code is 0 if nothing is flagged, and 1 if something is or if there's no runway line. It's 2 if
the arguments or the file can't be read, 3 if the output can't be written, and 141 for a closed pipe.

## A briefing
With `--at` and a time in UTC, the command shows what's in force at that time. If you give several
times, the last one counts.

    tmp/snowtam --at 2027-01-06T06:30 samples/day.txt

```text
=== Briefing for 6 Jan 2027 06:30 UTC ===

Aerodrome  Runway  SNOWTAM  Codes  Lowest            Age   Status
EFHK       04L     0412     5/2/3  2 medium to poor  1:18  current
EFHK       15      ?        ?      ?                 ?     !! dropped

=== EFHK, SNOWTAM 0412 ===

Runway 04L, assessed 6 Jan 05:12 UTC
  Third        Code              Coverage  Depth         Surface
  1 (04L end)  5 good            100%      not reported  wet
  2 (middle)   2 medium to poor  100%      6 mm          slush
  3 (22R end)  3 medium          100%      6 mm          wet snow

Aprons
  Apron 1: poor

=== Set aside ===

line 1: EFHK, SNOWTAM 0411: replaced
```

Each airport's messages are set aside in three steps, and are then listed:
1. A `repeat` has the same words as an earlier message, and reads the same.
2. A message is `corrected` if it isn't a correction, and a correction has its serial number and a time
   at most 24:00 before its own.
3. It's `replaced` if another that's left has a later time, or the same time and a higher serial number.

Text that may be another airport's notice is shown under its entry in the list. On the board, Age is the
time since the line's assessment, and `?` stands for what isn't known, as Lowest is if any code is NR. A
row's status is the first of these that applies:

| Status | Meaning |
|-|-|
| `!! dropped` | A replaced message had this runway, and no printed one does. |
| `!! unplaced` | The message's aerodrome, time or end isn't sure. It's printed, and sets nothing aside. |
| `!! one of several` | Another printed message names this aerodrome. |
| `!! over 8 hours` | The line or its message is older than 8:00. |
| `!! see below` | The message has a flag. |
| `current` | None of those applies. |

A briefing exits with 1 if its board is empty, or if anything that it prints has a flag.

## In the direction of landing
With `--landing` and one runway end in capitals, that runway's thirds come in the order that the crew
meets them. The option can be given once, with or without `--at`.

    tmp/snowtam --landing EADD/27R samples/eadd.txt

As in any summary, a remark about the other end is shown with its runway, names that end, and keeps its
left and right. A line whose thirds could run from either end, such as `22R 5/3/1`, isn't turned. If no
decoded line for the runway is printed, the command says so on standard error, and exits with 1.

## Limits
**These can mislead you with no flag and exit code 0,** so read the text under "Not decoded" too.
- A closed runway can be `current`, since `RWY 04L CLSD.` is only free text. So can a forecast, and it
  can replace a real report.
- A correction marked `CCA` in place of `COR` isn't known as one. If it moves the time back, the message
  that it corrects replaces it. So it does if a `COR` moves the time back by more than 24:00.
- A runway gets no `!! dropped` row if a correction leaves it out, or if its replaced line was damaged.
- A message with a higher serial number and an earlier time is `replaced`.
- A word of four letters before a runway line can be taken for its aerodrome. So `EFOU OULU` can be shown
  under OULU, while EFOU's older report stays `current`, and a slip such as `SNWO` does the same. Inside
  brackets, a runway after a longer name such as `Stockholm.` stays with the message's aerodrome.
- A lone `100/100/00` is read as depth, because `00` has a leading zero.
- Unbracketed reports in a row for one airport are one message, unless a heading or the word SNOWTAM
  parts them. So the newer doesn't replace the older.
- A time on a runway's own line is that runway's, even after `CLSD UNTIL`, and can make an old message
  replace a newer one.
- Words that would change a value can be left as free text. `ICE` and then `UNDER WET SNOW` on the next
  line shows plain ice, and a width of `75` and then `FT WIDE` shows 75 m. A blank line can likewise cut
  off `ON TOP OF ICE` or `FT`, and a full stop makes `EXP. DRIFTING SNOW.` show drifting snow.
- Some text is set aside with a message that it may be no part of. That goes for a runway line after a
  heading that a remark only cites, and for words that run on from a description on its line, as in
  `ICE AT TURKU`, unless one could be an aerodrome's code or opens a remark.
- A feed should span less than six months. An older message is taken for a later year's, so it looks
  unplaced, or after a whole year even fresh. Without `--at`, nothing is marked as old or replaced.

**These exit with 1, but the flag may not show what went wrong.**
- A time after a word that joins a description is the next runway's, as with `WET`, `UNTIL 01060600` and
  `15 5/5/5` on three lines. That can make an old message replace a newer one.
- After a message that ends abruptly, the next airport's runway can be shown as that message's. Inside
  brackets, a remark's last word, such as `CLSD`, can become an aerodrome with a `current` row.
- A stray bracket can end a message early or hide its end, and so can a remark's `( SEE NOTAM )`.
- A damaged line may join the runway line before it, or take in the sentence after it. Both are quoted.
- A line that's wrapped before a coverage of `25` makes up a runway 25, and one that's wrapped before
  depths such as `4/4/4` loses them. `APRON 1/2/3 POOR` at the start of a line is taken for a runway line.
- A copy that's wrapped at a slash isn't a repeat, so both are printed.
- On a turned line, a flag about "the last third" means the one in the first row.
- One very long line with many stray brackets or damaged runways is quoted for each, which can print
  many megabytes.

**Some things are left out.** Measured friction (item S) and plain language (item T) are shown as
written. The SNOWTAM from before 2021, messages with item letters such as `D) 5/5/5`, the US FICON and
the Canadian RSC are flagged or shown as written. Teletype addresses and the heading's time aren't shown.
A code isn't checked against its contaminant, since an airport may raise or lower it.

## What's proved and what's only tested
`stet prove` proves these for every input on which the steps finish:
- Once a runway line has been found, each third gets the code, coverage, depth and description at its
  own position, and no number where the line has none. Its row says just that, under its own runway.
- A lone group of numbers is never settled as coverage on a surface that may have a depth, nor as depth
  unless it has a leading zero or a number over 100. A line with two readings is flagged, and shows both.
- Each runway line and sentence that's added to a message is kept. A message's summary has all its
  remarks, its free text, and its flags with their quotations.
- `--landing` changes only that runway's lines at that aerodrome. The first and last thirds change
  places whole, and the row's Lowest and Age stay the same.
- A briefing prints or lists every message, and sets one aside exactly when the three steps say so. An
  unplaced message is never set aside, and a replaced one has a later one that's printed.
- Each printed runway line has a row, with its own codes if it's decoded. A row is never `current` if
  its message is unplaced or flagged, or if the message or the line is older than 8:00.
- Once the input has been read, exit code 0 means that everything was printed, that there's a runway
  line, and that no printed message, row or entry in the list has a flag.

The rest is only tested, including jobs that those proofs rely on:
- The tests alone check where each message, runway line and sentence begins and ends, whose it is,
  and that it's passed on. A mistake there can still hide a remark or misplace a runway.
- They also check that a good line is accepted, what a remark means, and when most flags are raised.
- So it is with times and ages, the facts that the three steps go by, which messages are unplaced, which
  text may be another airport's, the other statuses, dropped rows, sorting and the final layout.

`stet test --scripts` writes feeds from generated values, damages some, and compares the output with
those values. It also compares briefings with a slow model, and runs 100,000 messages through the built
command. The samples were written from knowledge of the format, and no real feed has been tried.

NOTES.md has the finer rules.
