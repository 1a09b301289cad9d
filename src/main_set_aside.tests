// Runs the whole command with --at, to see which messages it sets aside, and how it lists them.
import server/scenarios
import ./main { expect_output }

test "a briefing shows each airport's newest message, and lists the rest" with scenarios {
  input = """
    SWEF0412 EFHK 01060512
    (SNOWTAM 0412
    EFHK
    01060512 04R 5/2/3 100/100/100 NR/06/06 WET/SLUSH/WET SNOW
    01060455 04L 5/5/5 100/100/100 NR/NR/NR WET/WET/WET
    APRON 1 POOR)
    GG EADBZQZX EADNZQZX
    060305 EFHKYNYX
    SWEF0411 EFHK 01060300
    (SNOWTAM 0411
    EFHK
    01060300 04L 2/2/2 25/50/50 SLUSH/SLUSH/SLUSH
    01060300 04R 5/5/5 100/100/100 NR/NR/NR WET/WET/WET)
    (SNOWTAM 0020
    EDDM
    01060630 08L 5/5/5 100/100/100 NR/NR/NR WET/WET/WET)
    GG EADBZQZX EADNZQZX
    060520 EFHKYNYX
    SWEF0412 EFHK 01060512
    (SNOWTAM 0412
    EFHK
    01060512 04R 5/2/3 100/100/100 NR/06/06 WET/SLUSH/WET SNOW
    01060455 04L 5/5/5 100/100/100 NR/NR/NR WET/WET/WET
    APRON 1 POOR)

    """
  stdout = """
    === Briefing for 6 Jan 2027 06:30 UTC ===

    Aerodrome  Runway  SNOWTAM  Codes  Lowest            Age   Status
    EDDM       08L     0020     5/5/5  5 good            0:00  current
    EFHK       04L     0412     5/5/5  5 good            1:35  current
    EFHK       04R     0412     5/2/3  2 medium to poor  1:18  current

    === EFHK, SNOWTAM 0412 ===

    Runway 04R, assessed 6 Jan 05:12 UTC
      Third        Code              Coverage  Depth         Surface
      1 (04R end)  5 good            100%      not reported  wet
      2 (middle)   2 medium to poor  100%      6 mm          slush
      3 (22L end)  3 medium          100%      6 mm          wet snow

    Runway 04L, assessed 6 Jan 04:55 UTC
      Third        Code    Coverage  Depth         Surface
      1 (04L end)  5 good  100%      not reported  wet
      2 (middle)   5 good  100%      not reported  wet
      3 (22R end)  5 good  100%      not reported  wet

    Aprons
      Apron 1: poor

    === EDDM, SNOWTAM 0020 ===

    Runway 08L, assessed 6 Jan 06:30 UTC
      Third        Code    Coverage  Depth         Surface
      1 (08L end)  5 good  100%      not reported  wet
      2 (middle)   5 good  100%      not reported  wet
      3 (26R end)  5 good  100%      not reported  wet

    Aprons
      No apron report found

    === Set aside ===

    line 9: EFHK, SNOWTAM 0411: replaced
    line 19: EFHK, SNOWTAM 0412: repeat

    """
  expect_output("--at 2027-01-06T06:30", input, stdout)
}

test "a copy that reads differently is printed, and one that's only wrapped is a repeat"
    with scenarios {
  input = """
    (SNOWTAM 0007
    ENGM
    01060500 01L 5/5/1 100/100/100 NR/NR/NR WET/WET/WET. ICE)
    (SNOWTAM 0007
    ENGM
    01060500 01L 5/5/1 100/100/100 NR/NR/NR WET/WET/WET ICE)
    (SNOWTAM 0007
    ENGM
    01060500 01L 5/5/1 100/100/100 NR/NR/NR WET/WET/WET
    ICE)

    """
  stdout = """
    === Briefing for 6 Jan 2027 06:30 UTC ===

    Aerodrome  Runway  SNOWTAM  Codes  Lowest  Age   Status
    ENGM       01L     0007     5/5/1  1 poor  1:30  !! one of several
    ENGM       01L     0007     5/5/1  1 poor  1:30  !! one of several

    === ENGM, SNOWTAM 0007 ===

    Runway 01L, assessed 6 Jan 05:00 UTC
      Third        Code    Coverage  Depth         Surface
      1 (01L end)  5 good  100%      not reported  wet
      2 (middle)   5 good  100%      not reported  wet
      3 (19R end)  1 poor  100%      not reported  wet

    Aprons
      No apron report found

    Not decoded, shown as written
      line 3: ICE

    === ENGM, SNOWTAM 0007 ===

    Runway 01L, assessed 6 Jan 05:00 UTC
      Third        Code    Coverage  Depth         Surface
      1 (01L end)  5 good  100%      not reported  wet
      2 (middle)   5 good  100%      not reported  wet
      3 (19R end)  1 poor  100%      not reported  wet ice

    Aprons
      No apron report found

    === Set aside ===

    line 7: ENGM, SNOWTAM 0007: repeat

    """
  expect_output("--at 2027-01-06T06:30", input, stdout, exit_code: 1)
}

test "a correction wins despite its earlier time, and serial numbers break ties" with scenarios {
  input = """
    SWEN0233 ENTC 01060500 COR
    (SNOWTAM 0233
    ENTC
    01060500 18 1/1/1 100/100/100 NR/NR/NR ICE/ICE/ICE)
    SWEN0233 ENTC 01060600
    (SNOWTAM 0233
    ENTC
    01060600 08 5/5/5 100/100/100 NR/NR/NR WET/WET/WET)
    (SNOWTAM 0032
    EVRA
    01060420 18 5/5/5 100/100/100 NR/NR/NR WET/WET/WET
    APRON 4 POOR)
    (SNOWTAM 0031
    EVRA
    01060420 18 5/5/5 100/100/100 NR/NR/NR WET/WET/WET)
    SWEV0030 EVRA 01060300 COR
    (SNOWTAM 0030
    EVRA
    01060300 18 5/5/5 100/100/100 NR/NR/NR WET/WET/WET)

    """
  stdout = """
    === Briefing for 6 Jan 2027 06:30 UTC ===

    Aerodrome  Runway  SNOWTAM  Codes  Lowest  Age   Status
    ENTC       18      0233     1/1/1  1 poor  1:30  current
    EVRA       18      0032     5/5/5  5 good  2:10  current

    === ENTC, SNOWTAM 0233 (correction) ===

    Runway 18, assessed 6 Jan 05:00 UTC
      Third       Code    Coverage  Depth         Surface
      1 (18 end)  1 poor  100%      not reported  ice
      2 (middle)  1 poor  100%      not reported  ice
      3 (36 end)  1 poor  100%      not reported  ice

    Aprons
      No apron report found

    === EVRA, SNOWTAM 0032 ===

    Runway 18, assessed 6 Jan 04:20 UTC
      Third       Code    Coverage  Depth         Surface
      1 (18 end)  5 good  100%      not reported  wet
      2 (middle)  5 good  100%      not reported  wet
      3 (36 end)  5 good  100%      not reported  wet

    Aprons
      Apron 4: poor

    === Set aside ===

    line 5: ENTC, SNOWTAM 0233: corrected
    line 13: EVRA, SNOWTAM 0031: replaced
    line 16: EVRA, SNOWTAM 0030: replaced

    """
  expect_output("--at 2027-01-06T06:30", input, stdout)
}

test "last year's correction doesn't hide today's message of the same number" with scenarios {
  input = """
    SWEF0003 EFHK 11200500 COR
    (SNOWTAM 0003 EFHK 11200500 04L 5/5/5 100/100/100 NR/NR/NR WET/WET/WET)
    (SNOWTAM 0002 EFHK 01060300 04L 5/5/5 100/100/100 NR/NR/NR WET/WET/WET)
    (SNOWTAM 0003 EFHK 01060600 04L 1/1/1 100/100/100 NR/NR/NR ICE/ICE/ICE)

    """
  stdout = """
    === Briefing for 6 Jan 2027 06:30 UTC ===

    Aerodrome  Runway  SNOWTAM  Codes  Lowest  Age   Status
    EFHK       04L     0003     1/1/1  1 poor  0:30  current

    === EFHK, SNOWTAM 0003 ===

    Runway 04L, assessed 6 Jan 06:00 UTC
      Third        Code    Coverage  Depth         Surface
      1 (04L end)  1 poor  100%      not reported  ice
      2 (middle)   1 poor  100%      not reported  ice
      3 (22R end)  1 poor  100%      not reported  ice

    Aprons
      No apron report found

    === Set aside ===

    line 1: EFHK, SNOWTAM 0003: replaced
    line 3: EFHK, SNOWTAM 0002: replaced

    """
  expect_output("--at 2027-01-06T06:30", input, stdout)
}

test "a correction reaches a message 24:00 after it, but not 24:01" with scenarios {
  input = """
    (SNOWTAM 0020 EDDM 01060500 08L 1/1/1 100/100/100 NR/NR/NR ICE/ICE/ICE)
    SWED0020 EDDM 01050500 COR
    (SNOWTAM 0020 EDDM 01050500 08L 5/5/5 100/100/100 NR/NR/NR WET/WET/WET)
    (SNOWTAM 0007 ENGM 01060501 01L 1/1/1 100/100/100 NR/NR/NR ICE/ICE/ICE)
    SWEN0007 ENGM 01050500 COR
    (SNOWTAM 0007 ENGM 01050500 01L 5/5/5 100/100/100 NR/NR/NR WET/WET/WET)

    """
  stdout = """
    === Briefing for 6 Jan 2027 06:30 UTC ===

    Aerodrome  Runway  SNOWTAM  Codes  Lowest  Age    Status
    EDDM       08L     0020     5/5/5  5 good  25:30  !! over 8 hours
    ENGM       01L     0007     1/1/1  1 poor  1:29   current

    === EDDM, SNOWTAM 0020 (correction) ===

    Runway 08L, assessed 5 Jan 05:00 UTC
      Third        Code    Coverage  Depth         Surface
      1 (08L end)  5 good  100%      not reported  wet
      2 (middle)   5 good  100%      not reported  wet
      3 (26R end)  5 good  100%      not reported  wet

    Aprons
      No apron report found

    === ENGM, SNOWTAM 0007 ===

    Runway 01L, assessed 6 Jan 05:01 UTC
      Third        Code    Coverage  Depth         Surface
      1 (01L end)  1 poor  100%      not reported  ice
      2 (middle)   1 poor  100%      not reported  ice
      3 (19R end)  1 poor  100%      not reported  ice

    Aprons
      No apron report found

    === Set aside ===

    line 1: EDDM, SNOWTAM 0020: corrected
    line 5: ENGM, SNOWTAM 0007: replaced

    """
  expect_output("--at 2027-01-06T06:30", input, stdout, exit_code: 1)
}

test "two messages that tie are both printed" with scenarios {
  input = """
    (SNOWTAM 0011
    ESSA
    01060420 01L 5/5/5 100/100/100 NR/NR/NR WET/WET/WET)
    (SNOWTAM 0011
    ESSA
    01060420 01L 1/1/0 100/100/100 NR/NR/NR ICE/ICE/WET ICE)
    ESSA 01060200 01L 5/5/5 100/100/100 NR/NR/NR WET/WET/WET

    """
  stdout = """
    === Briefing for 6 Jan 2027 06:30 UTC ===

    Aerodrome  Runway  SNOWTAM  Codes  Lowest            Age   Status
    ESSA       01L     0011     5/5/5  5 good            2:10  !! one of several
    ESSA       01L     0011     1/1/0  0 less than poor  2:10  !! one of several

    === ESSA, SNOWTAM 0011 ===

    Runway 01L, assessed 6 Jan 04:20 UTC
      Third        Code    Coverage  Depth         Surface
      1 (01L end)  5 good  100%      not reported  wet
      2 (middle)   5 good  100%      not reported  wet
      3 (19R end)  5 good  100%      not reported  wet

    Aprons
      No apron report found

    === ESSA, SNOWTAM 0011 ===

    Runway 01L, assessed 6 Jan 04:20 UTC
      Third        Code              Coverage  Depth         Surface
      1 (01L end)  1 poor            100%      not reported  ice
      2 (middle)   1 poor            100%      not reported  ice
      3 (19R end)  0 less than poor  100%      not reported  wet ice

    Aprons
      No apron report found

    === Set aside ===

    line 7: ESSA: replaced

    """
  expect_output("--at 2027-01-06T06:30", input, stdout, exit_code: 1)
}

test "a replaced message's free text is shown only if it opens no bracket" with scenarios {
  input = """
    SNOWTAM 0410
    EFHK 01060100 04L 5/5/5 100/100/100 NR/NR/NR WET/WET/WET
    APRON 1 POOR.

    EFTU RWY 08 CLSD DUE TO ICE. SANDING IN PROGRESS.

    (SNOWTAM 0411 EFHK 01060300 04L 5/5/5 100/100/100 NR/NR/NR WET/WET/WET
    PLOWING UNTIL 0400.)
    (SNOWTAM 0412 EFHK 01060512 04L 5/5/5 100/100/100 NR/NR/NR WET/WET/WET)

    """
  stdout = """
    === Briefing for 6 Jan 2027 06:30 UTC ===

    Aerodrome  Runway  SNOWTAM  Codes  Lowest  Age   Status
    EFHK       04L     0412     5/5/5  5 good  1:18  current

    === EFHK, SNOWTAM 0412 ===

    Runway 04L, assessed 6 Jan 05:12 UTC
      Third        Code    Coverage  Depth         Surface
      1 (04L end)  5 good  100%      not reported  wet
      2 (middle)   5 good  100%      not reported  wet
      3 (22R end)  5 good  100%      not reported  wet

    Aprons
      No apron report found

    === Set aside ===

    line 1: EFHK, SNOWTAM 0410: replaced
      Not decoded, line 5: EFTU RWY 08 CLSD DUE TO ICE.
      Not decoded, line 5: SANDING IN PROGRESS.
    line 7: EFHK, SNOWTAM 0411: replaced

    """
  expect_output("--at 2027-01-06T06:30", input, stdout)
}

test "another airport's codes are shown and flagged under the replaced message above them"
    with scenarios {
  input = """
    EFHK 01060300 04L 5/5/5 100/100/100 NR/NR/NR WET/WET/WET

    A) EFTU B) 01060512 C) 08 D) 1/1/1 G) ICE/ICE/ICE

    SNOWTAM 0412 EFHK 01060512 04L 5/5/5 100/100/100 NR/NR/NR WET/WET/WET

    """
  stdout = """
    === Briefing for 6 Jan 2027 06:30 UTC ===

    Aerodrome  Runway  SNOWTAM  Codes  Lowest  Age   Status
    EFHK       04L     0412     5/5/5  5 good  1:18  current

    === EFHK, SNOWTAM 0412 ===

    Runway 04L, assessed 6 Jan 05:12 UTC
      Third        Code    Coverage  Depth         Surface
      1 (04L end)  5 good  100%      not reported  wet
      2 (middle)   5 good  100%      not reported  wet
      3 (22R end)  5 good  100%      not reported  wet

    Aprons
      No apron report found

    === Set aside ===

    line 1: EFHK: replaced
      !! CHECK: text that isn't decoded seems to hold runway condition codes.
      line 3: A) EFTU B) 01060512 C) 08 D) 1/1/1 G) ICE/ICE/ICE
      Not decoded, line 3: A) EFTU B) 01060512 C) 08 D) 1/1/1 G) ICE/ICE/ICE

    """
  expect_output("--at 2027-01-06T06:30", input, stdout, exit_code: 1)
}

test "a notice that's taken for a runway line is listed in order with the free text"
    with scenarios {
  input = """
    SWEF0411 EFHK 01060300
    01060300 04L 5/5/5 100/100/100 NR/NR/NR WET/WET/WET
    EFTU RWY 08 CLSD.
    !BOS 01/123 BOS RWY 09
    FICON 1/1/1 100 PCT ICE.
    (SNOWTAM 0412 EFHK 01060512 04L 5/5/5 100/100/100 NR/NR/NR WET/WET/WET)

    """
  stdout = """
    === Briefing for 6 Jan 2027 06:30 UTC ===

    Aerodrome  Runway  SNOWTAM  Codes  Lowest  Age   Status
    EFHK       04L     0412     5/5/5  5 good  1:18  current

    === EFHK, SNOWTAM 0412 ===

    Runway 04L, assessed 6 Jan 05:12 UTC
      Third        Code    Coverage  Depth         Surface
      1 (04L end)  5 good  100%      not reported  wet
      2 (middle)   5 good  100%      not reported  wet
      3 (22R end)  5 good  100%      not reported  wet

    Aprons
      No apron report found

    === Set aside ===

    line 1: EFHK, SNOWTAM 0411: replaced
      Not decoded, line 3: EFTU RWY 08 CLSD.
      Not decoded, line 4: !BOS 01/123 BOS RWY 09
      Not decoded, line 5: FICON 1/1/1 100 PCT ICE.

    """
  expect_output("--at 2027-01-06T06:30", input, stdout)
}

test "a remark ahead of a message's bracket is listed, but a group such as CCA isn't"
    with scenarios {
  input = """
    SWEF0410 EFHK 01060100 CCA
    (SNOWTAM 0410 EFHK 01060100 04L 5/5/5 100/100/100 NR/NR/NR WET/WET/WET
    PLOWING UNTIL 0200.)
    SNOWTAM 0412 EFHK 01060512 04L 5/5/5 100/100/100 NR/NR/NR WET/WET/WET
    THIS REPLACES SWEF0411 EFHK 01060300. RWY 04L REDUCED TO 1500.
    (SNOWTAM 0411 EFHK 01060300 04L 5/5/5 100/100/100 NR/NR/NR WET/WET/WET)

    """
  stdout = """
    === Briefing for 6 Jan 2027 06:30 UTC ===

    Aerodrome  Runway  SNOWTAM  Codes  Lowest  Age   Status
    EFHK       04L     0412     5/5/5  5 good  1:18  current

    === EFHK, SNOWTAM 0412 ===

    Runway 04L, assessed 6 Jan 05:12 UTC
      Third        Code    Coverage  Depth         Surface
      1 (04L end)  5 good  100%      not reported  wet
      2 (middle)   5 good  100%      not reported  wet
      3 (22R end)  5 good  100%      not reported  wet

    Aprons
      No apron report found

    Not decoded, shown as written
      line 5: THIS REPLACES

    === Set aside ===

    line 1: EFHK, SNOWTAM 0410: replaced
    line 5: EFHK, SNOWTAM 0411: replaced
      Not decoded, line 5: RWY 04L REDUCED TO 1500.

    """
  expect_output("--at 2027-01-06T06:30", input, stdout)
}
