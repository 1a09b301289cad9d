# Reviews

## 6 January 2027, at 11f62c7
Six bugs. The first two lose a report from a briefing that exits 0.

In the inputs, `<wet>` stands for `5/5/5 100/100/100 NR/NR/NR WET/WET/WET`, and `<ice>` for
`1/1/1 100/100/100 NR/NR/NR ICE/ICE/ICE`. A briefing is `--at 2027-01-06T06:30`. Rule numbers are
those of NOTES.md.

### What I tried
- 3,000 feeds written from known values: wrapped at spaces or slashes, double-spaced and run together.
  None gave a wrong third with exit 0. For the 2,609 that decoded exactly, `--landing` turned just its
  runway, and neither it nor shuffling changed a row's Lowest, Age or Status. The rest were flagged.
- 12,000 feeds with random cuts, brackets, control characters and bad UTF-8. Nothing panicked.
- Ages of 0:00, 8:00 and 8:01, New Year, odd arguments, a full disk, and the output piped back in.
- Messages cut short, joined, repeated, citing each other, and mixed with other formats.
- 100,000 messages in nine layouts, which took 2 s at most. Output does grow with the square of a
  one-line feed whose runway lines are all odd, as with `4L NR/NR/NR` (59 KB printed 59 MB). I didn't
  count that, since I doubt that a real feed is like it.

### Bugs, worst first
**1. Another airport's notice vanishes with the replaced message above it.** Brief on:

    EFHK 01060300 04L <wet>

    A) EFTU B) 01060512 C) 08 D) 1/1/1 G) ICE/ICE/ICE

    SNOWTAM 0412 EFHK 01060512 04L <wet>

- Right: line 3 is flagged or shown, as README.md says of formats that aren't decoded, and as it is
  without `--at`. Only a message of the same airport may set one aside (rules 4 and 8).
- Seen: one `current` row for EFHK, `line 1: EFHK: replaced`, and exit 0. EFTU appears nowhere. The
  same happens with a FICON or `EFTU RWY 08 CLSD DUE TO ICE.` on line 3, and if line 1 opens a bracket
  and doesn't close it.

**2. A remark that cites an older heading hides the remarks after it.** Brief on:

    SNOWTAM 0412 EFHK 01060512 04L <wet>
    THIS REPLACES SWEF0411 EFHK 01060300. RWY 04L REDUCED TO 1500.

- Right: the reduced length is shown, or the line is flagged and quoted. It's part of the current
  message (rules 3 and 4).
- Seen: 04L is `current`, the free text is just `THIS REPLACES`, and the exit code is 0. The 1500 m
  appears nowhere, and the list has `line 2: EFHK, SNOWTAM 0411: replaced`. In brackets the remark
  isn't decoded either, and the message is flagged for a missing bracket that's there.

**3. After a message that ends abruptly, the next airport's runway is shown as its own.** Brief on:

    (SNOWTAM 0412 EFHK 01060512 04L <wet>)
    (SNOWTAM 0411 EFHK 01060300 04L <wet>

    EFTU TURKU
    01060600 08 <ice>

- Right: 08 is EFTU's, or is flagged as perhaps another aerodrome's, and 0412 is printed (rules 5 and 8).
- Seen: the board has `EFHK 08 0411 1/1/1`, and 0412, EFHK's newest, is set aside as `replaced`. The
  exit code is 1, but the only flag is for the missing bracket.
- Likewise without `--at`, when `cat` joins a file that has no final newline to another:
  `EFHK 01060512 04L <wet>EFTU 01060512 08 <ice>` shows 08 under EFHK. Only 04L's description is flagged.

**4. A line wrapped before a coverage of 25 makes up a runway 25.**

    EFHK 01060512 04L 3/3/3 100/100/
    25 NR/NR/NR COMPACTED SNOW/COMPACTED SNOW/FROST

- Right: one line for 04L, as it is with 50 in place of 25 (rules 1 and 5).
- Seen: 04L is `NOT DECODED`, and its surfaces are shown under `Runway 25`, which also gets a row in a
  briefing. If the first and last surfaces are the same, runway 25 has no flag or quotation. Exit 1.

**5. A message is replaced by its own heading, if their serial numbers disagree.** Brief on:

    SWEF0413 EFHK 01060512
    (SNOWTAM 0412 EFHK 01060512 04L <ice>)

- Right: the airport's only runway report is printed, with a flag. No other message replaces it (rule 8).
- Seen: 04L is `!! dropped`, the message is listed as `replaced`, and the ice appears nowhere. Exit 1.

**6. A copy that's wrapped at a slash isn't a repeat.** Brief on:

    (SNOWTAM 0412 EFHK 01060512 04L <wet>)
    (SNOWTAM 0412 EFHK 01060512 04L 5/5/5 100/100/100 NR/NR/NR WET/WET/
    WET)

- Right: one `current` row, a `repeat`, and exit 0. The ticket says that a copy that's merely wrapped
  differently is still a repeat, and NOTES.md allows other spacing and line breaks.
- Seen: both are printed with the same values, as `!! one of several`. Exit 1.

### For the owner to decide
These follow a ticket or a stated limit, but could hurt. I tried each.
- **Last year's correction hides today's report.** Serial numbers start again each year. Given a
  correction numbered 0003 from 20 November, then 0002 (wet, 03:00) and 0003 (ice, 06:00) from today,
  the ice is set aside as `corrected`. The wet one is `current`, with exit 0. Should a correction reach
  a message that's weeks newer?
- **A higher serial number with an earlier time is `replaced`,** with exit 0, even if it reports ice
  and the other wet. Should that be flagged?
- **`FORECAST FOR` above a runway line in brackets** leaves it `current`, with exit 0, and it replaces
  a real report of ice.
- **A closed runway is `current`.** `RWY 04L CLSD.` is shown below its table, but the board says
  `5 good`, with exit 0.
- **Unbracketed reports for one airport in a row are one message.** A 03:00 report on 04L and a 05:12
  report on 15 are both `current`, where in brackets 04L would be `!! dropped`. Neither README.md nor
  NOTES.md says so.
- **Words on the next line can change a value, with exit 0.** `ICE` and then `UNDER WET SNOW` shows
  plain ice. `WET`, `SN 35` and `TWY B POOR` shows wet. `REDUCED TO 4500`, a blank line and `FT` shows
  4500 m. A slip such as `SNWO` moves the next runway to an airport of that name.
- **`--landing` doesn't turn `22R 5/3/1`,** although the ticket says "whichever end it names". That's
  the open question in NOTES.md. The line is flagged, and I think that's the safer choice.
- **A flag on a turned line can point at the wrong third.** With `ICE PATCHES` last, it still speaks
  of "the last third's words", which are now in the first row.
