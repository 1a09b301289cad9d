# snowtam

Decodes SNOWTAM messages in the ICAO Global Reporting Format into runway and apron summaries.

    stet build -o tmp/snowtam
    tmp/snowtam samples/eadd.txt
    echo 'EADD 02170055 09L 5/5/3 100/100/100 NR/NR/04 WET/WET/WET SNOW' | tmp/snowtam

The input is a file or standard input. It may hold any number of messages, with or without their
headers, and lines may be wrapped or run together. For samples/eadd.txt, the command prints:

```text
=== EADD, SNOWTAM 0151, 1 flag (!!) ===

Runway 09L, assessed 17 Feb 00:55 UTC
  Third        Code              Coverage  Depth         Surface
  1 (09L end)  5 good            100%      not reported  wet
  2 (middle)   5 good            100%      not reported  wet
  3 (27R end)  2 medium to poor  75%       6 mm          wet snow on top of ice
  The codes apply to a width of 35 m
  Snowbank 20 m right of the centerline

Runway 09R, assessed 17 Feb 01:35 UTC
  !! AMBIGUOUS: the one group of numbers could be coverage or depth.
  line 5: 02170135 09R 2/2/2 25/50/50 SLUSH/SLUSH/SLUSH
  If the numbers are coverage:
    Third        Code              Coverage  Depth         Surface
    1 (09R end)  2 medium to poor  25%       not reported  slush
    2 (middle)   2 medium to poor  50%       not reported  slush
    3 (27L end)  2 medium to poor  50%       not reported  slush
  If the numbers are depth:
    Third        Code              Coverage      Depth  Surface
    1 (09R end)  2 medium to poor  not reported  25 mm  slush
    2 (middle)   2 medium to poor  not reported  50 mm  slush
    3 (27L end)  2 medium to poor  not reported  50 mm  slush

Aprons
  Apron NORTH: poor

Taxiways
  Taxiway B: poor

Not decoded, shown as written
  line 7: PLOWING UNTIL 0300.
```

A flagged line is always quoted in full:

| Mark | Meaning |
|-|-|
| `!! AMBIGUOUS` | The line could be read two ways. |
| `!! NOT DECODED` | The runway line is damaged, so none of its values are shown. |
| `!! CHECK` | It's decoded, but something is odd or missing. |
| `Note` | This says how a line was read, and isn't a flag. |

The exit code is 0 if nothing is flagged, 1 if something is or if there's no runway line, 2 if the
arguments or the file can't be read, and 3 if the output can't be written.

## What's decoded
- The aerodrome, the serial number, and whether the message is a correction.
- Runway lines (items B to H): the time, runway, condition codes, coverage, depth, descriptions and
  width. Europe's SLIPPERY WET and SPECIALLY PREPARED WINTER RUNWAY are included.
- The standard remarks (items I to R): reduced length, drifting snow, loose sand, chemical treatment,
  snowbanks, and poor taxiways and aprons.

## What's left out
- Measured friction (item S) and plain-language remarks (item T) are shown as written. One that names
  an apron or a reported runway is repeated there.
- These formats aren't decoded: the SNOWTAM from before 2021, messages that spell out their item
  letters, as in `D) 5/5/5`, and the US FICON and Canadian RSC. They're flagged or shown as written.
- A code isn't checked against its contaminant, since an airport may raise or lower it.
- Messages have no year, so nothing is marked as expired or replaced. Teletype addresses and the
  heading's time aren't shown.

## What's proved and what's tested
These are proved for every runway line that's decoded, from the point where it's been cut into items:
- Each third holds the code, coverage, depth and description at its own position, whichever optional
  items are missing. It has no number where the line has NR or leaves the item out.
- A lone group of numbers is never settled as coverage where one of them may be a depth, going by the
  table of surfaces in src/surface.stet. Nor is it settled as depth if it's all valid coverage. A line
  that gets both readings carries the flag for that.
- Each row of a table is made from its own third. Its depth says "not reported" exactly when the third
  has none, and otherwise gives that third's millimeters.

The rest is only tested: finding messages and lines, cutting a line into items, that valid lines are
accepted, the other flags, the remarks, the wording of a row's other cells, and printing. One test
writes generated messages, wraps them at any width, and compares each printed row with the values
that it began with. The samples were written from knowledge of the format, and no real feed has been
tried.
