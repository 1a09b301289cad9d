# Reviews

## 6 January 2027, at 11f62c7
Six bugs. The first two lose a report from a briefing that exits 0.

In the inputs, `<wet>` stands for `5/5/5 100/100/100 NR/NR/NR WET/WET/WET`, and `<ice>` for
`1/1/1 100/100/100 NR/NR/NR ICE/ICE/ICE`. A briefing is `--at 2027-01-06T06:30`. Rule numbers are
those of NOTES.md.

### What I tried
- 3,000 feeds written from known values: wrapped at spaces or slashes, double-spaced and run together.
  None gave a wrong third with exit 0. For the 2,609 that decoded exactly, `--landing` turned just its
  runway, and neither it nor shuffling changed a row's Lowest, Age or Status. The rest were flagged.
- 12,000 feeds with random cuts, brackets, control characters and bad UTF-8. Nothing panicked.
- Ages of 0:00, 8:00 and 8:01, New Year, odd arguments, a full disk, and the output piped back in.
- Messages cut short, joined, repeated, citing each other, and mixed with other formats.
- 100,000 messages in nine layouts, which took 2 s at most. Output does grow with the square of a
  one-line feed whose runway lines are all odd, as with `4L NR/NR/NR` (59 KB printed 59 MB). I didn't
  count that, since I doubt that a real feed is like it.

### Bugs, worst first
**1. Another airport's notice vanishes with the replaced message above it.** Brief on:

    EFHK 01060300 04L <wet>

    A) EFTU B) 01060512 C) 08 D) 1/1/1 G) ICE/ICE/ICE

    SNOWTAM 0412 EFHK 01060512 04L <wet>

- Right: line 3 is flagged or shown, as README.md says of formats that aren't decoded, and as it is
  without `--at`. Only a message of the same airport may set one aside (rules 4 and 8).
- Seen: one `current` row for EFHK, `line 1: EFHK: replaced`, and exit 0. EFTU appears nowhere. The
  same happens with a FICON or `EFTU RWY 08 CLSD DUE TO ICE.` on line 3, and if line 1 opens a bracket
  and doesn't close it.

**2. A remark that cites an older heading hides the remarks after it.** Brief on:

    SNOWTAM 0412 EFHK 01060512 04L <wet>
    THIS REPLACES SWEF0411 EFHK 01060300. RWY 04L REDUCED TO 1500.

- Right: the reduced length is shown, or the line is flagged and quoted. It's part of the current
  message (rules 3 and 4).
- Seen: 04L is `current`, the free text is just `THIS REPLACES`, and the exit code is 0. The 1500 m
  appears nowhere, and the list has `line 2: EFHK, SNOWTAM 0411: replaced`. In brackets the remark
  isn't decoded either, and the message is flagged for a missing bracket that's there.

**3. After a message that ends abruptly, the next airport's runway is shown as its own.** Brief on:

    (SNOWTAM 0412 EFHK 01060512 04L <wet>)
    (SNOWTAM 0411 EFHK 01060300 04L <wet>

    EFTU TURKU
    01060600 08 <ice>

- Right: 08 is EFTU's, or is flagged as perhaps another aerodrome's, and 0412 is printed (rules 5 and 8).
- Seen: the board has `EFHK 08 0411 1/1/1`, and 0412, EFHK's newest, is set aside as `replaced`. The
  exit code is 1, but the only flag is for the missing bracket.
- Likewise without `--at`, when `cat` joins a file that has no final newline to another:
  `EFHK 01060512 04L <wet>EFTU 01060512 08 <ice>` shows 08 under EFHK. Only 04L's description is flagged.

**4. A line wrapped before a coverage of 25 makes up a runway 25.**

    EFHK 01060512 04L 3/3/3 100/100/
    25 NR/NR/NR COMPACTED SNOW/COMPACTED SNOW/FROST

- Right: one line for 04L, as it is with 50 in place of 25 (rules 1 and 5).
- Seen: 04L is `NOT DECODED`, and its surfaces are shown under `Runway 25`, which also gets a row in a
  briefing. If the first and last surfaces are the same, runway 25 has no flag or quotation. Exit 1.

**5. A message is replaced by its own heading, if their serial numbers disagree.** Brief on:

    SWEF0413 EFHK 01060512
    (SNOWTAM 0412 EFHK 01060512 04L <ice>)

- Right: the airport's only runway report is printed, with a flag. No other message replaces it (rule 8).
- Seen: 04L is `!! dropped`, the message is listed as `replaced`, and the ice appears nowhere. Exit 1.

**6. A copy that's wrapped at a slash isn't a repeat.** Brief on:

    (SNOWTAM 0412 EFHK 01060512 04L <wet>)
    (SNOWTAM 0412 EFHK 01060512 04L 5/5/5 100/100/100 NR/NR/NR WET/WET/
    WET)

- Right: one `current` row, a `repeat`, and exit 0. The ticket says that a copy that's merely wrapped
  differently is still a repeat, and NOTES.md allows other spacing and line breaks.
- Seen: both are printed with the same values, as `!! one of several`. Exit 1.

### For the owner to decide
These follow a ticket or a stated limit, but could hurt. I tried each.
- **Last year's correction hides today's report.** Serial numbers start again each year. Given a
  correction numbered 0003 from 20 November, then 0002 (wet, 03:00) and 0003 (ice, 06:00) from today,
  the ice is set aside as `corrected`. The wet one is `current`, with exit 0. Should a correction reach
  a message that's weeks newer?
- **A higher serial number with an earlier time is `replaced`,** with exit 0, even if it reports ice
  and the other wet. Should that be flagged?
- **`FORECAST FOR` above a runway line in brackets** leaves it `current`, with exit 0, and it replaces
  a real report of ice.
- **A closed runway is `current`.** `RWY 04L CLSD.` is shown below its table, but the board says
  `5 good`, with exit 0.
- **Unbracketed reports for one airport in a row are one message.** A 03:00 report on 04L and a 05:12
  report on 15 are both `current`, where in brackets 04L would be `!! dropped`. Neither README.md nor
  NOTES.md says so.
- **Words on the next line can change a value, with exit 0.** `ICE` and then `UNDER WET SNOW` shows
  plain ice. `WET`, `SN 35` and `TWY B POOR` shows wet. `REDUCED TO 4500`, a blank line and `FT` shows
  4500 m. A slip such as `SNWO` moves the next runway to an airport of that name.
- **`--landing` doesn't turn `22R 5/3/1`,** although the ticket says "whichever end it names". That's
  the open question in NOTES.md. The line is flagged, and I think that's the safer choice.
- **A flag on a turned line can point at the wrong third.** With `ICE PATCHES` last, it still speaks
  of "the last third's words", which are now in the first row.

## 6 January 2027, a second review, at 0b01343
Six more bugs, in the same code. The first two show wet for ice, and exit 0. The notation is as above.

### What I tried
- 2,000 messages with remarks, each in 13 layouts, such as a blank line or form feed at any space,
  wrapping in mid-word, indents and other line ends. Only blank lines gave a wrong third with exit 0.
- 1,000 feeds with envelopes and corrections, shuffled and joined in six ways. The board changed only
  when all line breaks were dropped. In those that I read, free text had joined a description, with a flag.
- Remarks that look like runway lines, or hold times, brackets, abbreviations or four-letter words.
- Links, a folder, closed streams, UTF-16, terminal escapes, and `--at` from year 0 to 9999. All fine.
- 18 shapes of large input, such as prose, JSON and FICONs on one line. 100,000 repeats took about 1 s
  at most, apart from the one in bug 4.

### Bugs, worst first
**1. A time at the end of a remark is given to the next runway, and an old message replaces a new one.**
Brief on:

    (SNOWTAM 0411 EFHK 01060300 04L <wet>
    RWY 04R CLSD UNTIL 01060600
    15 <wet>)
    (SNOWTAM 0412 EFHK 01060512 04L <ice>)

- Right: a flag, with 0412 printed. A runway line may leave out its time, so 06:00 could be the
  remark's or runway 15's, and neither may be shown as fact (rules 3 and 9).
- Seen: 04L is `5/5/5` and `current`, 15 is 0:30 old, and 0412 with its ice is set aside as `replaced`.
  The remark is cut to `RWY 04R CLSD UNTIL`. There's only a note that lines are read as one. Exit 0.

**2. In a double-spaced message, the line above it can turn wet ice into wet.**

    ZCZC
    (SNOWTAM 0412 EFHK 01060512 04L <wet>

    ICE 01060512 15 <wet>

    TWY B POOR.)

- Right: 04L's last third is wet ice, with a flag, as it is without line 1. NOTES.md says that a split
  description is joined, and flagged if a blank line comes between (also rules 1 and 3). Its rule on
  "two lines with none between them" shouldn't count a line that's no part of the message.
- Seen: plain wet, with `ICE` as free text at the bottom, no flag and exit 0. A line of other text in
  place of `ZCZC` does the same.

**3. A remark's last word becomes an airport, with no flag.** Brief on:

    (SNOWTAM 0412 EFHK 01060512 04L <wet> RWY 04R CLSD 01060512 15 <ice>

    RMKS
    TWY B POOR.)

- Right: 15 is EFHK's, or else `CLSD` is flagged and unplaced. NOTES.md says that such a name is flagged
  inside another message's brackets, and where it could end its free text. Both apply (also rule 5).
- Seen: the row `CLSD 15 ? 1/1/1 1 poor 1:18 current`, and a summary `=== CLSD ===` with no flag. EFHK's
  remark is cut to `RWY 04R`. Exit 1, for other flags. Line 1 alone does the same, but is rightly
  flagged if its `(` is removed.

**4. A remark's own brackets end the message, if there's a space before the `)`.** Brief on:

    (SNOWTAM 0412 EFHK 01060512 04L <wet>
    RMK SANDED ( SEE NOTAM ) RWY 04L CLSD.)

- Right: one message, with the closure repeated under 04L, as with `(SEE NOTAM)`. The bracket is neither
  stray nor at the end of a line, so the limit in NOTES.md doesn't cover it.
- Seen: EFHK is `current` and has no flag or closure. `RWY 04L CLSD.` is under `Other text`, and a
  reduced length after it goes under `Aerodrome not given`. Exit 1. Each such bracket also quotes its
  whole line again, so 16 KB of `A ( B )` on one line printed 32 MB.

**5. A report on three aprons is taken for a runway line, if it opens a line.**

    (SNOWTAM 0412 EFHK
    01060512 04L <wet>
    APRON 1/2/3 POOR.)

- Right: `Apron 1/2/3: poor`, as it is when `TWY B POOR.` comes first on that line.
- Seen: a `NOT DECODED` runway line that quotes it, and `No apron report found`, which is false. In a
  briefing the message is unplaced, so the one that it replaces stays on the board. Exit 1.

**6. A line that's wrapped before one-digit depths loses its depths and surfaces.**

    (SNOWTAM 0412 EFHK
    01060512 04L 2/2/2 100/100/100
    4/4/4 SLUSH/SLUSH/SLUSH)

- Right: 4 mm of slush on each third, as it is on one line (rule 1).
- Seen: 04L has no surfaces, and one of its two readings is a depth of 100 mm. Line 3 is a separate
  `NOT DECODED` runway line. Exit 1. This is like the first review's bug 4, but needs no runway number.

### For the owner to decide
These follow a ticket or a stated limit, but could hurt. I tried each, and each exits 0.
- **A town of four letters takes its airport's report.** Unbracketed, `EFOU OULU 01060512 12 <ice>` is
  shown under OULU, and EFOU's older `5/5/5` stays `current`. That's the limit on `SNWO`, but here nobody
  made a slip. Should two names in a row be flagged?
- **`2/2/6 100/100/00 SLUSH/SLUSH/DRY` shows 100 mm of slush for a fact,** since `00` has a leading zero.
  It may well mean no coverage on the dry third (rule 7). `100/080/100` is read as depth too.
- **A runway can leave the board with no `!! dropped` row.** It does if a correction leaves it out, or
  if its line in the replaced message was damaged. In both of my cases it had ice.
- **A correction marked `CCA` in place of `COR` isn't known for one.** If it moves the time back, the
  message that it corrects replaces it, and wet is `current` in place of ice.
- **A blank line in a single-spaced message, as from a page break, changes what's shown.** `DRY SNOW`
  and then `ON TOP OF ICE. TWY B POOR.` shows dry snow. `APRON 1 POOR. NO` and then `DRIFTING SNOW.`
  shows drifting snow. The other words are only free text.
- **An abbreviation's full stop cuts a remark.** `RWY 04L TEMP. CLSD.` is repeated under its runway as
  `RWY 04L TEMP.`, and `APRON NO. 2 POOR.` under Aprons as `APRON NO.` The rest is at the bottom.
- **A width of `75`, with `FT WIDE` on the next line, shows as 75 m.**
