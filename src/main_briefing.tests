// Runs the whole command with --at, to see its board, its ages and its unplaced messages.
import server/scenarios { CommandResult, run_command, write_file }
import ./main { expect_output, with_tool }

test "a briefing exits with 0 only if it has a row, and nothing that's printed has a flag"
    with scenarios {
  clean = "(SNOWTAM 0002 EFHK 01060600 04 5/5/5 WET/WET/WET)\n"
  (input, exit_code) = each(
    (clean, 0),
    ("GOOD MORNING.\n{clean}", 0),
    ("(SNOWTAM 0001 EFHK 01060500 04 5/5/5 MUD/WET/WET)\n{clean}", 0),
    ("IT WAS ONCE 1/1/1.\n{clean}", 1),
    (clean.replace("01060600", "01050600"), 1),
    ("(SNOWTAM 0001 EFHK 01060500 15 5/5/5 WET/WET/WET)\n{clean}", 1),
    ("GOOD MORNING.", 1),
  )
  with_tool(() => {
    expect run_command("--at 2027-01-06T06:30", input: input).exit_code == exit_code
  })
}

test "an empty feed has an empty board" with scenarios {
  stdout = """
    === Briefing for 6 Jan 2027 06:30 UTC ===

    Aerodrome  Runway  SNOWTAM  Codes  Lowest  Age  Status

    """
  expect_output(
    "--at 2027-01-06T06:30",
    "",
    stdout,
    exit_code: 1,
    stderr: "snowtam: the input has no runway line\n",
  )
}

test "a briefing shows damaged lines and dropped runways" with scenarios {
  input = """
    (SNOWTAM 0408
    EFHK
    01052229 12 5/5/5 100/100/100 NR/NR/NR WET/WET/WET)
    (SNOWTAM 0409
    EFHK
    01052230 33 1/1/1 100/100/100 NR/NR/NR ICE/ICE/ICE
    01052230 22R 5/5/5 100/100/100 NR/NR/NR WET/WET/WET)
    SWEF0410 EFHK 01060600
    (SNOWTAM 0410
    EFHK
    01060545 04L 2/2/2 25/50/50 SLUSH/SLUSH/SLUSH
    01060600 04R 1/1 100/100/100 NR/NR/NR ICE/ICE/ICE)

    """
  stdout = """
    === Briefing for 6 Jan 2027 06:30 UTC ===

    Aerodrome  Runway  SNOWTAM  Codes  Lowest            Age   Status
    EFHK       ?       0410     ?      ?                 ?     !! see below
    EFHK       04L     0410     2/2/2  2 medium to poor  0:45  !! see below
    EFHK       15      ?        ?      ?                 ?     !! dropped

    === EFHK, SNOWTAM 0410, 2 flags (!!) ===

    Runway 04L, assessed 6 Jan 05:45 UTC
      !! AMBIGUOUS: the one group of numbers could be coverage or depth.
      line 11: 01060545 04L 2/2/2 25/50/50 SLUSH/SLUSH/SLUSH
      If the numbers are coverage:
        Third        Code              Coverage  Depth         Surface
        1 (04L end)  2 medium to poor  25%       not reported  slush
        2 (middle)   2 medium to poor  50%       not reported  slush
        3 (22R end)  2 medium to poor  50%       not reported  slush
      If the numbers are depth:
        Third        Code              Coverage      Depth  Surface
        1 (04L end)  2 medium to poor  not reported  25 mm  slush
        2 (middle)   2 medium to poor  not reported  50 mm  slush
        3 (22R end)  2 medium to poor  not reported  50 mm  slush

    Runway line
      !! NOT DECODED: it needs three condition codes, each from 0 to 6 or NR.
      line 12: 01060600 04R 1/1 100/100/100 NR/NR/NR ICE/ICE/ICE)

    Aprons
      No apron report found

    === Set aside ===

    line 1: EFHK, SNOWTAM 0408: replaced
    line 4: EFHK, SNOWTAM 0409: replaced

    """
  expect_output("--at 2027-01-06T06:30", input, stdout, exit_code: 1)
}

test "a briefing reaches back over the new year, and 8:00 is still current" with scenarios {
  input = """
    (SNOWTAM 0001
    EFRO
    01010010 03 3/NR/3 100/NR/100 05/NR/05 DRY SNOW/NR/DRY SNOW)
    (SNOWTAM 0950
    EFRO
    12312350 03 5/5/5 100/100/100 NR/NR/NR WET/WET/WET)
    (SNOWTAM 0777
    EDDM
    12311900 08L 5/5/5 100/100/100 NR/NR/NR WET/WET/WET
    12311859 08R 5/5/5 100/100/100 NR/NR/NR WET/WET/WET)

    """
  stdout = """
    === Briefing for 1 Jan 2027 03:00 UTC ===

    Aerodrome  Runway  SNOWTAM  Codes   Lowest  Age   Status
    EDDM       08L     0777     5/5/5   5 good  8:00  current
    EDDM       08R     0777     5/5/5   5 good  8:01  !! over 8 hours
    EFRO       03      0001     3/NR/3  ?       2:50  current

    === EFRO, SNOWTAM 0001 ===

    Runway 03, assessed 1 Jan 00:10 UTC
      Third       Code          Coverage      Depth         Surface
      1 (03 end)  3 medium      100%          5 mm          dry snow
      2 (middle)  not reported  not reported  not reported  not reported
      3 (21 end)  3 medium      100%          5 mm          dry snow

    Aprons
      No apron report found

    === EDDM, SNOWTAM 0777 ===

    Runway 08L, assessed 31 Dec 19:00 UTC
      Third        Code    Coverage  Depth         Surface
      1 (08L end)  5 good  100%      not reported  wet
      2 (middle)   5 good  100%      not reported  wet
      3 (26R end)  5 good  100%      not reported  wet

    Runway 08R, assessed 31 Dec 18:59 UTC
      Third        Code    Coverage  Depth         Surface
      1 (08R end)  5 good  100%      not reported  wet
      2 (middle)   5 good  100%      not reported  wet
      3 (26L end)  5 good  100%      not reported  wet

    Aprons
      No apron report found

    === Set aside ===

    line 4: EFRO, SNOWTAM 0950: replaced

    """
  expect_output("--at 2027-01-01T03:00", input, stdout, exit_code: 1)
}

test "a briefing from a file counts the leap day" with scenarios {
  feed = """
    (SNOWTAM 0100
    BIKF
    02282300 01 5/5/5 100/100/100 NR/NR/NR WET/WET/WET)
    SWEN0300 ENGM 02292300
    (SNOWTAM 0300
    ENGM
    RWY 01L CLSD)

    """
  stdout = """
    === Briefing for 1 Mar 2028 01:00 UTC ===

    Aerodrome  Runway  SNOWTAM  Codes  Lowest  Age    Status
    BIKF       01      0100     5/5/5  5 good  26:00  !! over 8 hours
    ENGM       ?       0300     ?      ?       ?      !! unplaced

    === BIKF, SNOWTAM 0100 ===

    Runway 01, assessed 28 Feb 23:00 UTC
      Third       Code    Coverage  Depth         Surface
      1 (01 end)  5 good  100%      not reported  wet
      2 (middle)  5 good  100%      not reported  wet
      3 (19 end)  5 good  100%      not reported  wet

    Aprons
      No apron report found

    === ENGM, SNOWTAM 0300, 1 flag (!!) ===
    !! CHECK: this message has no runway line.
    line 4: SWEN0300 ENGM 02292300
    line 5: (SNOWTAM 0300
    line 6: ENGM

    Aprons
      No apron report found

    Not decoded, shown as written
      line 7: RWY 01L CLSD

    """
  with_tool(() => {
    write_file("feed.txt", feed)
    expect run_command("--at 2028-03-01T01:00 feed.txt") == CommandResult { exit_code: 1, stdout }
  })
}

test "unplaced messages are printed, and set nothing aside" with scenarios {
  input = """
    DOWNLOADED FOR FLIGHT 123.
    (SNOWTAM 0020
    EDDM
    01060450 08L 5/5/5 100/100/100 NR/NR/NR WET/WET/WET)
    (SNOWTAM 0021
    EDDM
    01060631 08L 5/5/5 100/100/100 NR/NR/NR WET/WET/WET)
    SWED0022 EDDM 01060600
    (SNOWTAM 0022
    EDDF
    01060600 07C 5/5/5 100/100/100 NR/NR/NR WET/WET/WET)
    (SNOWTAM 0019
    EDDM
    01060300 08L 1/1 100/100/100 NR/NR/NR ICE/ICE/ICE)
    01060500 03 5/5/5 100/100/100 NR/NR/NR WET/WET/WET

    """
  stdout = """
    === Briefing for 6 Jan 2027 06:30 UTC ===

    Aerodrome     Runway  SNOWTAM  Codes  Lowest  Age   Status
    ?             03      ?        5/5/5  5 good  1:30  !! unplaced
    EDDM          ?       0019     ?      ?       ?     !! unplaced
    EDDM          08L     0020     5/5/5  5 good  1:40  !! one of several
    EDDM          08L     0021     5/5/5  5 good  ?     !! unplaced
    EDDM or EDDF  07C     0022     5/5/5  5 good  0:30  !! unplaced

    === Other text ===

    Not decoded, shown as written
      line 1: DOWNLOADED FOR FLIGHT 123.

    === EDDM, SNOWTAM 0020 ===

    Runway 08L, assessed 6 Jan 04:50 UTC
      Third        Code    Coverage  Depth         Surface
      1 (08L end)  5 good  100%      not reported  wet
      2 (middle)   5 good  100%      not reported  wet
      3 (26R end)  5 good  100%      not reported  wet

    Aprons
      No apron report found

    === EDDM, SNOWTAM 0021 ===

    Runway 08L, assessed 6 Jan 06:31 UTC
      Third        Code    Coverage  Depth         Surface
      1 (08L end)  5 good  100%      not reported  wet
      2 (middle)   5 good  100%      not reported  wet
      3 (26R end)  5 good  100%      not reported  wet

    Aprons
      No apron report found

    === EDDM or EDDF, SNOWTAM 0022, 1 flag (!!) ===
    !! AMBIGUOUS: the heading and the message name different aerodromes.
    line 8: SWED0022 EDDM 01060600
    line 9: (SNOWTAM 0022
    line 10: EDDF

    Runway 07C, assessed 6 Jan 06:00 UTC
      Third        Code    Coverage  Depth         Surface
      1 (07C end)  5 good  100%      not reported  wet
      2 (middle)   5 good  100%      not reported  wet
      3 (25C end)  5 good  100%      not reported  wet

    Aprons
      No apron report found

    === EDDM, SNOWTAM 0019, 1 flag (!!) ===

    Runway line
      !! NOT DECODED: it needs three condition codes, each from 0 to 6 or NR.
      line 14: 01060300 08L 1/1 100/100/100 NR/NR/NR ICE/ICE/ICE)

    Aprons
      No apron report found

    === Aerodrome not given ===

    Runway 03, assessed 6 Jan 05:00 UTC
      Third       Code    Coverage  Depth         Surface
      1 (03 end)  5 good  100%      not reported  wet
      2 (middle)  5 good  100%      not reported  wet
      3 (21 end)  5 good  100%      not reported  wet

    Aprons
      No apron report found

    """
  expect_output("--at 2027-01-06T06:30", input, stdout, exit_code: 1)
}

test "a message that doesn't close its bracket is unplaced" with scenarios {
  input = """
    (SNOWTAM 0411
    EFHK 01060300 04L 5/5/5 100/100/100 NR/NR/NR WET/WET/WET

    EFTU RWY 08 CLSD DUE TO ICE.

    (SNOWTAM 0412 EFHK 01060512 04L 5/5/5 100/100/100 NR/NR/NR WET/WET/WET)

    """
  stdout = """
    === Briefing for 6 Jan 2027 06:30 UTC ===

    Aerodrome  Runway  SNOWTAM  Codes  Lowest  Age   Status
    EFHK       04L     0411     5/5/5  5 good  3:30  !! unplaced
    EFHK       04L     0412     5/5/5  5 good  1:18  !! one of several

    === EFHK, SNOWTAM 0411, 1 flag (!!) ===
    !! CHECK: the closing bracket is missing, so the message may be cut short.
    line 4: EFTU RWY 08 CLSD DUE TO ICE.

    Runway 04L, assessed 6 Jan 03:00 UTC
      Third        Code    Coverage  Depth         Surface
      1 (04L end)  5 good  100%      not reported  wet
      2 (middle)   5 good  100%      not reported  wet
      3 (22R end)  5 good  100%      not reported  wet

    Aprons
      No apron report found

    Not decoded, shown as written
      line 4: EFTU RWY 08 CLSD DUE TO ICE.

    === EFHK, SNOWTAM 0412 ===

    Runway 04L, assessed 6 Jan 05:12 UTC
      Third        Code    Coverage  Depth         Surface
      1 (04L end)  5 good  100%      not reported  wet
      2 (middle)   5 good  100%      not reported  wet
      3 (22R end)  5 good  100%      not reported  wet

    Aprons
      No apron report found

    """
  expect_output("--at 2027-01-06T06:30", input, stdout, exit_code: 1)
}

test "a NOTAM's last bracket doesn't close the message above it" with scenarios {
  input = """
    (SNOWTAM 0411 EFHK 01060300 04L 5/5/5 100/100/100 NR/NR/NR WET/WET/WET

    (A1234/27 NOTAMN
    A) EFTU B) 2701060500
    E) RWY 08 CLSD DUE TO ICE)

    (SNOWTAM 0412 EFHK 01060512 04L 1/1/1 100/100/100 NR/NR/NR ICE/ICE/ICE)

    """
  stdout = """
    === Briefing for 6 Jan 2027 06:30 UTC ===

    Aerodrome  Runway  SNOWTAM  Codes  Lowest  Age   Status
    EFHK       04L     0411     5/5/5  5 good  3:30  !! unplaced
    EFHK       04L     0412     1/1/1  1 poor  1:18  !! one of several

    === EFHK, SNOWTAM 0411, 1 flag (!!) ===
    !! CHECK: the closing bracket is missing, so the message may be cut short.
    line 5: E) RWY 08 CLSD DUE TO ICE)

    Runway 04L, assessed 6 Jan 03:00 UTC
      Third        Code    Coverage  Depth         Surface
      1 (04L end)  5 good  100%      not reported  wet
      2 (middle)   5 good  100%      not reported  wet
      3 (22R end)  5 good  100%      not reported  wet

    Aprons
      No apron report found

    Not decoded, shown as written
      line 3: (A1234/27 NOTAMN A) EFTU B) 2701060500 E) RWY 08 CLSD DUE TO ICE

    === EFHK, SNOWTAM 0412 ===

    Runway 04L, assessed 6 Jan 05:12 UTC
      Third        Code    Coverage  Depth         Surface
      1 (04L end)  1 poor  100%      not reported  ice
      2 (middle)   1 poor  100%      not reported  ice
      3 (22R end)  1 poor  100%      not reported  ice

    Aprons
      No apron report found

    """
  expect_output("--at 2027-01-06T06:30", input, stdout, exit_code: 1)
}

test "the remarks after a cited heading are shown" with scenarios {
  input = """
    SNOWTAM 0412 EFHK 01060512 04L 5/5/5 100/100/100 NR/NR/NR WET/WET/WET
    THIS REPLACES SWEF0411 EFHK 01060300. RWY 04L REDUCED TO 1500.

    """
  stdout = """
    === Briefing for 6 Jan 2027 06:30 UTC ===

    Aerodrome  Runway  SNOWTAM  Codes  Lowest  Age   Status
    EFHK       ?       0411     ?      ?       ?     !! unplaced
    EFHK       04L     0412     5/5/5  5 good  1:18  !! one of several

    === EFHK, SNOWTAM 0412 ===

    Runway 04L, assessed 6 Jan 05:12 UTC
      Third        Code    Coverage  Depth         Surface
      1 (04L end)  5 good  100%      not reported  wet
      2 (middle)   5 good  100%      not reported  wet
      3 (22R end)  5 good  100%      not reported  wet

    Aprons
      No apron report found

    Not decoded, shown as written
      line 2: THIS REPLACES

    === EFHK, SNOWTAM 0411, 1 flag (!!) ===
    !! CHECK: this message has no runway line.
    line 2: THIS REPLACES SWEF0411 EFHK 01060300. RWY 04L REDUCED TO 1500.

    Runway 04L, no conditions decoded
      Landing distance available reduced to 1500 m

    Aprons
      No apron report found

    """
  expect_output("--at 2027-01-06T06:30", input, stdout, exit_code: 1)
}

test "a time that ends a remark doesn't let an old message replace a newer one" with scenarios {
  input = """
    (SNOWTAM 0411 EFHK 01060300 04L 5/5/5 100/100/100 NR/NR/NR WET/WET/WET
    RWY 04R CLSD UNTIL 01060600
    15 5/5/5 100/100/100 NR/NR/NR WET/WET/WET)
    (SNOWTAM 0412 EFHK 01060512 04L 1/1/1 100/100/100 NR/NR/NR ICE/ICE/ICE)
    (SNOWTAM 0020 EDDM 01060450 08L 5/5/5 100/100/100 NR/NR/NR WET/WET/WET
    PLOWING IN PROGRESS. 01060455
    08R 5/5/5 100/100/100 NR/NR/NR WET/WET/WET)

    """
  stdout = """
    === Briefing for 6 Jan 2027 06:30 UTC ===

    Aerodrome  Runway  SNOWTAM  Codes  Lowest  Age   Status
    EDDM       08L     0020     5/5/5  5 good  1:40  current
    EDDM       08R     0020     5/5/5  5 good  1:35  current
    EFHK       04L     0411     5/5/5  5 good  3:30  !! unplaced
    EFHK       04L     0412     1/1/1  1 poor  1:18  !! one of several
    EFHK       15      0411     5/5/5  5 good  ?     !! unplaced

    === EFHK, SNOWTAM 0411, 1 flag (!!) ===
    !! AMBIGUOUS: the time could end the remark or begin the runway line.
    line 2: RWY 04R CLSD UNTIL 01060600
    line 3: 15 5/5/5 100/100/100 NR/NR/NR WET/WET/WET)

    Runway 04L, assessed 6 Jan 03:00 UTC
      Third        Code    Coverage  Depth         Surface
      1 (04L end)  5 good  100%      not reported  wet
      2 (middle)   5 good  100%      not reported  wet
      3 (22R end)  5 good  100%      not reported  wet

    Runway 15, time of assessment unknown
      Third       Code    Coverage  Depth         Surface
      1 (15 end)  5 good  100%      not reported  wet
      2 (middle)  5 good  100%      not reported  wet
      3 (33 end)  5 good  100%      not reported  wet

    Aprons
      No apron report found

    Not decoded, shown as written
      line 2: RWY 04R CLSD UNTIL 01060600

    === EFHK, SNOWTAM 0412 ===

    Runway 04L, assessed 6 Jan 05:12 UTC
      Third        Code    Coverage  Depth         Surface
      1 (04L end)  1 poor  100%      not reported  ice
      2 (middle)   1 poor  100%      not reported  ice
      3 (22R end)  1 poor  100%      not reported  ice

    Aprons
      No apron report found

    === EDDM, SNOWTAM 0020 ===

    Runway 08L, assessed 6 Jan 04:50 UTC
      Third        Code    Coverage  Depth         Surface
      1 (08L end)  5 good  100%      not reported  wet
      2 (middle)   5 good  100%      not reported  wet
      3 (26R end)  5 good  100%      not reported  wet

    Runway 08R, assessed 6 Jan 04:55 UTC
      Note: these lines are read as one.
      line 6: PLOWING IN PROGRESS. 01060455
      line 7: 08R 5/5/5 100/100/100 NR/NR/NR WET/WET/WET)
      Third        Code    Coverage  Depth         Surface
      1 (08R end)  5 good  100%      not reported  wet
      2 (middle)   5 good  100%      not reported  wet
      3 (26L end)  5 good  100%      not reported  wet

    Aprons
      No apron report found

    Not decoded, shown as written
      line 6: PLOWING IN PROGRESS.

    """
  expect_output("--at 2027-01-06T06:30", input, stdout, exit_code: 1)
}

test "a feed on one line is briefed on at the last time given, and quoted in pieces"
    with scenarios {
  input = "SWEF0412 EFHK 01060512 "
    + "(SNOWTAM 0412 EFHK 01060512 04L 5/5/5 100/100/100 NR/NR/NR WET/WET/WET "
    + "01060512 15 2/2/2 25/50/50 SLUSH/SLUSH/SLUSH APRON 1 POOR.)"
    + "(SNOWTAM 0020 EDDM 01060450 08L 5/5/5 100/100/100 NR/NR/NR WET/WET/WET) "
    + "ENGM 01060500 01L 1/1/1 100/100/100 NR/NR/NR ICE/ICE/ICE)"
  stdout = """
    === Briefing for 6 Jan 2027 06:30 UTC ===

    Aerodrome  Runway  SNOWTAM  Codes  Lowest            Age   Status
    EDDM       08L     0020     5/5/5  5 good            1:40  current
    EFHK       04L     0412     5/5/5  5 good            1:18  !! see below
    EFHK       15      0412     2/2/2  2 medium to poor  1:18  !! see below
    ENGM       01L     ?        1/1/1  1 poor            1:30  !! see below

    === EFHK, SNOWTAM 0412, 1 flag (!!) ===

    Runway 04L, assessed 6 Jan 05:12 UTC
      Third        Code    Coverage  Depth         Surface
      1 (04L end)  5 good  100%      not reported  wet
      2 (middle)   5 good  100%      not reported  wet
      3 (22R end)  5 good  100%      not reported  wet

    Runway 15, assessed 6 Jan 05:12 UTC
      !! AMBIGUOUS: the one group of numbers could be coverage or depth.
      line 1: 01060512 15 2/2/2 25/50/50 SLUSH/SLUSH/SLUSH APRON 1 POOR.)
      If the numbers are coverage:
        Third       Code              Coverage  Depth         Surface
        1 (15 end)  2 medium to poor  25%       not reported  slush
        2 (middle)  2 medium to poor  50%       not reported  slush
        3 (33 end)  2 medium to poor  50%       not reported  slush
      If the numbers are depth:
        Third       Code              Coverage      Depth  Surface
        1 (15 end)  2 medium to poor  not reported  25 mm  slush
        2 (middle)  2 medium to poor  not reported  50 mm  slush
        3 (33 end)  2 medium to poor  not reported  50 mm  slush

    Aprons
      Apron 1: poor

    === EDDM, SNOWTAM 0020 ===

    Runway 08L, assessed 6 Jan 04:50 UTC
      Third        Code    Coverage  Depth         Surface
      1 (08L end)  5 good  100%      not reported  wet
      2 (middle)   5 good  100%      not reported  wet
      3 (26R end)  5 good  100%      not reported  wet

    Aprons
      No apron report found

    === ENGM, 1 flag (!!) ===
    !! CHECK: a bracket closes a message that opened none, so a remark's bracket may have split a message.
    line 1: 01060500 01L 1/1/1 100/100/100 NR/NR/NR ICE/ICE/ICE)

    Runway 01L, assessed 6 Jan 05:00 UTC
      Third        Code    Coverage  Depth         Surface
      1 (01L end)  1 poor  100%      not reported  ice
      2 (middle)   1 poor  100%      not reported  ice
      3 (19R end)  1 poor  100%      not reported  ice

    Aprons
      No apron report found

    """
  expect_output("--at 2027-01-05T01:00 --at 2027-01-06T06:30", input, stdout, exit_code: 1)
}
