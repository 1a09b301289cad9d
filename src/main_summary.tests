// Runs the whole command with no option, to see its summaries: flags, then runways, then remarks.
import server/scenarios { CommandResult, run_command }
import ./concern { Concern }
import ./main { expect_output, with_tool }

test "doubtful lines are flagged and quoted in full" with scenarios {
  input = """
    EADD 02170055 09L 2/2/5  25/50/NR SLUSH/SLUSH/WET
    02170055 09R 5/5 WET/WET
    02170055 36 6/6/1 DRY/DRY/ICE
    """
  stdout = """
    === EADD, 3 flags (!!) ===

    Runway 09L, assessed 17 Feb 00:55 UTC
      !! AMBIGUOUS: the one group of numbers could be coverage or depth.
      line 1: EADD 02170055 09L 2/2/5  25/50/NR SLUSH/SLUSH/WET
      If the numbers are coverage:
        Third        Code              Coverage      Depth         Surface
        1 (09L end)  2 medium to poor  25%           not reported  slush
        2 (middle)   2 medium to poor  50%           not reported  slush
        3 (27R end)  5 good            not reported  not reported  wet
      If the numbers are depth:
        Third        Code              Coverage      Depth         Surface
        1 (09L end)  2 medium to poor  not reported  25 mm         slush
        2 (middle)   2 medium to poor  not reported  50 mm         slush
        3 (27R end)  5 good            not reported  not reported  wet

    Runway line
      !! NOT DECODED: it needs three condition codes, each from 0 to 6 or NR.
      line 2: 02170055 09R 5/5 WET/WET

    Runway 36, assessed 17 Feb 00:55 UTC
      !! AMBIGUOUS: the higher runway number is named, so the thirds could run from either end.
      line 3: 02170055 36 6/6/1 DRY/DRY/ICE
      Third       Code    Coverage      Depth         Surface
      1           6 dry   not reported  not reported  dry
      2 (middle)  6 dry   not reported  not reported  dry
      3           1 poor  not reported  not reported  ice

    Aprons
      No apron report found

    """
  expect_output("", input, stdout, exit_code: 1)
}

const wet_line = "02170055 09 5/5/5 WET/WET/WET"

// Returns an input that raises this concern, as its first lines and then those that must be quoted.
fn example_of(concern: Concern) -> (Text, Text) {
  match concern {
    :coverage_or_depth => ("", "09 2/2/2 25/25/50 Slush/Slush/Slush")
    :which_end => ("", "27 5/5/1 WET/WET/ICE")
    :description_or_remark => ("", "09 5/5/5 WET/WET/WET\nSNOW BANKS AT EDGE")
    :odd_description => ("", "09 5/5/5 MUD/WET/WET")
    :odd_coverage => ("", "09 5/5/5 12/12/12 NR/NR/NR WET/WET/WET")
    :odd_depth => ("", "09 5/5/5 NR/NR/NR 04/04/04 WET/WET/WET")
    :no_descriptions => ("", "09 5/5/5 25/25/25 03/03/03")
    :impossible_time => ("", "02300055 09 5/5/5 WET/WET/WET")
    :after_blank_line => ("", "{wet_line}\n\nSNOW")
    :one_remark_or_two => ("{wet_line}\n", "TWY B POOR\nLIGHTING.")
    :whose_time => ("{wet_line}\n", "PLOWING UNTIL 02170300\n18 5/5/5 WET/WET/WET")
    :which_aerodrome => ("", "SWEA0149 EADD 02170055\n(SNOWTAM 0149 ESSA {wet_line})")
    :aerodrome_or_text => ("(SNOWTAM 0149 EADD {wet_line}\n", "AREA {wet_line})")
    :after_other_text => ("EADD {wet_line}\nStockholm.\n", "TWY B\nPOOR.")
    :repeated_runway => ("", "{wet_line}\n{wet_line.replace("09", "27")}")
    :codes_in_text => ("{wet_line}\n", "IT WAS ONCE 1/1/1. CALL OPS.")
    :no_runways => ("EADD {wet_line}\n", "(SNOWTAM 0007\nESSA)")
    :unclosed => ("(SNOWTAM 0149\nEADD\n{wet_line}\n", "TWY B POOR. APRON")
    :unopened => ("(SNOWTAM 0149 EADD {wet_line})\n", "APRON 2 POOR.)")
    :wrapped => ("", "{wet_line}\nSNOW")
    :read_as_coverage => ("", "09 5/5/5 100/100/100 WET/WET/WET")
    :read_as_depth => ("", "09 2/2/2 06/06/06 SLUSH/SLUSH/SLUSH")
  }
}

test "each concern is printed with its whole lines, and each flag sets the exit code"
    with scenarios {
  concern = each(Concern.all)
  (lead, doubtful) = example_of(concern)
  with_tool(() => {
    CommandResult { exit_code, stdout, .. } = run_command("", input: lead + doubtful)
    is_note = concern is :wrapped | :read_as_coverage | :read_as_depth
    expect exit_code == if is_note { 0 } else { 1 }
    expect stdout.contains("!!") == not is_note

    sections = stdout.split_text("\n\n").filter(section => section.contains(concern.message))
    for index, line in doubtful.lines() {
      quotation = "line {lead.lines().size + index + 1}: {line}\n"
      expect line.is_empty() or sections.any(section => "{section}\n".contains(quotation))
    }
  })
}

test "the input can't drive the terminal" with scenarios {
  with_tool(() => {
    stdout = run_command("", input: "09 5/5/5 WET/WET/\u{1b}[2J\n\n\u{1b}[2J").stdout
    expect stdout.contains("line 3: \u{fffd}[2J") and not stdout.contains("\u{1b}")
  })
}

test "a lone group that could be percentages is shown with both readings" with scenarios {
  input = "EADD 02170055 09 2/2/2 100/80/100 SLUSH/SLUSH/SLUSH\n"
  stdout = """
    === EADD, 1 flag (!!) ===

    Runway 09, assessed 17 Feb 00:55 UTC
      !! AMBIGUOUS: the one group of numbers could be coverage or depth.
      !! CHECK: a coverage isn't 25, 50, 75 or 100, so the items may be out of order.
      line 1: EADD 02170055 09 2/2/2 100/80/100 SLUSH/SLUSH/SLUSH
      If the numbers are coverage:
        Third       Code              Coverage  Depth         Surface
        1 (09 end)  2 medium to poor  100%      not reported  slush
        2 (middle)  2 medium to poor  80%       not reported  slush
        3 (27 end)  2 medium to poor  100%      not reported  slush
      If the numbers are depth:
        Third       Code              Coverage      Depth   Surface
        1 (09 end)  2 medium to poor  not reported  100 mm  slush
        2 (middle)  2 medium to poor  not reported  80 mm   slush
        3 (27 end)  2 medium to poor  not reported  100 mm  slush

    Aprons
      No apron report found

    """
  expect_output("", input, stdout, exit_code: 1)
}

test "a lone group of small percentages and NR is shown with both readings" with scenarios {
  input = "ENTC 01060540 18 5/3/3 NR/10/25 WET/WET SNOW/WET SNOW\n"
  stdout = """
    === ENTC, 1 flag (!!) ===

    Runway 18, assessed 6 Jan 05:40 UTC
      !! AMBIGUOUS: the one group of numbers could be coverage or depth.
      !! CHECK: a coverage isn't 25, 50, 75 or 100, so the items may be out of order.
      line 1: ENTC 01060540 18 5/3/3 NR/10/25 WET/WET SNOW/WET SNOW
      If the numbers are coverage:
        Third       Code      Coverage      Depth         Surface
        1 (18 end)  5 good    not reported  not reported  wet
        2 (middle)  3 medium  10%           not reported  wet snow
        3 (36 end)  3 medium  25%           not reported  wet snow
      If the numbers are depth:
        Third       Code      Coverage      Depth         Surface
        1 (18 end)  5 good    not reported  not reported  wet
        2 (middle)  3 medium  not reported  10 mm         wet snow
        3 (36 end)  3 medium  not reported  25 mm         wet snow

    Aprons
      No apron report found

    """
  expect_output("", input, stdout, exit_code: 1)
}

test "a lone group with a leading zero or a number over 100 is shown as depth" with scenarios {
  input = """
    (SNOWTAM 0007
    EFRO
    01060500 03 3/3/3 06/12/12 WET SNOW/WET SNOW/WET SNOW
    01060500 12 3/3/3 120/100/90 DRY SNOW/DRY SNOW/DRY SNOW)

    """
  stdout = """
    === EFRO, SNOWTAM 0007 ===

    Runway 03, assessed 6 Jan 05:00 UTC
      Note: the one group of numbers is read as depth, since it isn't a standard coverage.
      line 3: 01060500 03 3/3/3 06/12/12 WET SNOW/WET SNOW/WET SNOW
      Third       Code      Coverage      Depth  Surface
      1 (03 end)  3 medium  not reported  6 mm   wet snow
      2 (middle)  3 medium  not reported  12 mm  wet snow
      3 (21 end)  3 medium  not reported  12 mm  wet snow

    Runway 12, assessed 6 Jan 05:00 UTC
      Note: the one group of numbers is read as depth, since it isn't a standard coverage.
      line 4: 01060500 12 3/3/3 120/100/90 DRY SNOW/DRY SNOW/DRY SNOW)
      Third       Code      Coverage      Depth   Surface
      1 (12 end)  3 medium  not reported  120 mm  dry snow
      2 (middle)  3 medium  not reported  100 mm  dry snow
      3 (30 end)  3 medium  not reported  90 mm   dry snow

    Aprons
      No apron report found

    """
  expect_output("", input, stdout)
}

test "one unknown word on the next line joins the last description" with scenarios {
  input = """
    (SNOWTAM 0008
    EFRO
    01060500 03 5/5/1 100/100/100 NR/NR/NR WET/WET/ICE
    PATCHES. TWY B POOR.)

    """
  stdout = """
    === EFRO, SNOWTAM 0008, 1 flag (!!) ===

    Runway 03, assessed 6 Jan 05:00 UTC
      !! AMBIGUOUS: the last third's words could be one description, or a description and a remark.
      Note: these lines are read as one.
      line 3: 01060500 03 5/5/1 100/100/100 NR/NR/NR WET/WET/ICE
      line 4: PATCHES. TWY B POOR.)
      Third       Code    Coverage  Depth         Surface
      1 (03 end)  5 good  100%      not reported  wet
      2 (middle)  5 good  100%      not reported  wet
      3 (21 end)  1 poor  100%      not reported  "ICE PATCHES"

    Aprons
      No apron report found

    Taxiways
      Taxiway B: poor

    """
  expect_output("", input, stdout, exit_code: 1)
}

test "one unknown word and a width join the runway line, but RMK doesn't" with scenarios {
  input = """
    (SNOWTAM 0009
    EDDM
    01060450 08L 5/5/3 100/100/100 NR/NR/NR WET/WET/WET
    SN 35
    01060445 08R 5/5/5 100/100/100 NR/NR/NR WET/WET/WET
    RMK/NIL)

    """
  stdout = """
    === EDDM, SNOWTAM 0009, 1 flag (!!) ===

    Runway 08L, assessed 6 Jan 04:50 UTC
      !! AMBIGUOUS: the last third's words could be one description, or a description and a remark.
      Note: these lines are read as one.
      line 3: 01060450 08L 5/5/3 100/100/100 NR/NR/NR WET/WET/WET
      line 4: SN 35
      Third        Code      Coverage  Depth         Surface
      1 (08L end)  5 good    100%      not reported  wet
      2 (middle)   5 good    100%      not reported  wet
      3 (26R end)  3 medium  100%      not reported  "WET SN"
      The codes apply to a width of 35 m

    Runway 08R, assessed 6 Jan 04:45 UTC
      Third        Code    Coverage  Depth         Surface
      1 (08R end)  5 good  100%      not reported  wet
      2 (middle)   5 good  100%      not reported  wet
      3 (26L end)  5 good  100%      not reported  wet

    Aprons
      No apron report found

    Not decoded, shown as written
      line 6: RMK/NIL

    """
  expect_output("", input, stdout, exit_code: 1)
}

test "a time after a word that joins a description is the next runway's" with scenarios {
  input = """
    (SNOWTAM 0411 EFHK 01060300 04L 5/5/5 100/100/100 NR/NR/NR WET/WET/WET
    UNTIL 01060600
    15 5/5/5 100/100/100 NR/NR/NR WET/WET/WET)

    """
  stdout = """
    === EFHK, SNOWTAM 0411, 1 flag (!!) ===

    Runway 04L, assessed 6 Jan 03:00 UTC
      !! AMBIGUOUS: the last third's words could be one description, or a description and a remark.
      Note: these lines are read as one.
      line 1: (SNOWTAM 0411 EFHK 01060300 04L 5/5/5 100/100/100 NR/NR/NR WET/WET/WET
      line 2: UNTIL 01060600
      Third        Code    Coverage  Depth         Surface
      1 (04L end)  5 good  100%      not reported  wet
      2 (middle)   5 good  100%      not reported  wet
      3 (22R end)  5 good  100%      not reported  "WET UNTIL"

    Runway 15, assessed 6 Jan 06:00 UTC
      Note: these lines are read as one.
      line 2: UNTIL 01060600
      line 3: 15 5/5/5 100/100/100 NR/NR/NR WET/WET/WET)
      Third       Code    Coverage  Depth         Surface
      1 (15 end)  5 good  100%      not reported  wet
      2 (middle)  5 good  100%      not reported  wet
      3 (33 end)  5 good  100%      not reported  wet

    Aprons
      No apron report found

    """
  expect_output("", input, stdout, exit_code: 1)
}

test "an envelope above a double-spaced message doesn't turn wet ice into wet" with scenarios {
  input = """
    ZCZC
    (SNOWTAM 0412 EFHK 01060512 04L 5/5/5 100/100/100 NR/NR/NR WET/WET/WET

    ICE 01060512 15 5/5/5 100/100/100 NR/NR/NR WET/WET/WET

    TWY B POOR.)

    """
  stdout = """
    === EFHK, SNOWTAM 0412, 1 flag (!!) ===

    Runway 04L, assessed 6 Jan 05:12 UTC
      !! AMBIGUOUS: the words after the blank line could end the runway line or be a remark.
      Note: these lines are read as one.
      line 2: (SNOWTAM 0412 EFHK 01060512 04L 5/5/5 100/100/100 NR/NR/NR WET/WET/WET
      line 4: ICE 01060512 15 5/5/5 100/100/100 NR/NR/NR WET/WET/WET
      Third        Code    Coverage  Depth         Surface
      1 (04L end)  5 good  100%      not reported  wet
      2 (middle)   5 good  100%      not reported  wet
      3 (22R end)  5 good  100%      not reported  wet ice

    Runway 15, assessed 6 Jan 05:12 UTC
      Third       Code    Coverage  Depth         Surface
      1 (15 end)  5 good  100%      not reported  wet
      2 (middle)  5 good  100%      not reported  wet
      3 (33 end)  5 good  100%      not reported  wet

    Aprons
      No apron report found

    Taxiways
      Taxiway B: poor

    """
  expect_output("", input, stdout, exit_code: 1)
}

test "each message's own lines say whether it's double-spaced" with scenarios {
  input = """
    GOOD MORNING.
    01060512 04L 5/5/5 100/100/100 NR/NR/NR WET/WET/WET

    ICE

    (SNOWTAM 0020
    EDDM
    01060450 08L 5/5/5 100/100/100 NR/NR/NR WET/WET/WET

    SNOW CLEARING IN PROGRESS.)

    """
  stdout = """
    === Aerodrome not given, 1 flag (!!) ===

    Runway 04L, assessed 6 Jan 05:12 UTC
      !! AMBIGUOUS: the words after the blank line could end the runway line or be a remark.
      Note: these lines are read as one.
      line 2: 01060512 04L 5/5/5 100/100/100 NR/NR/NR WET/WET/WET
      line 4: ICE
      Third        Code    Coverage  Depth         Surface
      1 (04L end)  5 good  100%      not reported  wet
      2 (middle)   5 good  100%      not reported  wet
      3 (22R end)  5 good  100%      not reported  wet ice

    Aprons
      No apron report found

    Not decoded, shown as written
      line 1: GOOD MORNING.

    === EDDM, SNOWTAM 0020 ===

    Runway 08L, assessed 6 Jan 04:50 UTC
      Third        Code    Coverage  Depth         Surface
      1 (08L end)  5 good  100%      not reported  wet
      2 (middle)   5 good  100%      not reported  wet
      3 (26R end)  5 good  100%      not reported  wet

    Aprons
      No apron report found

    Not decoded, shown as written
      line 10: SNOW CLEARING IN PROGRESS.

    """
  expect_output("", input, stdout, exit_code: 1)
}

test "each remark is shown with what it's about" with scenarios {
  input = """
    (SNOWTAM 0151 EADD
    02170055 09L 5/5/5 100/100/100 NR/NR/NR WET/WET/WET

    DRIFTING SNOW. RWY 09L SNOW BANK R20 FM CL. RWY 27R REDUCED TO 1450.
    RWY 09R LOOSE SAND. TWY B POOR. APRON NORTH POOR. APRON 2 CLSD.
    RWY 27R EDGE LIGHTS COVERED.)
    """
  stdout = """
    === EADD, SNOWTAM 0151 ===

    Runway 09L, assessed 17 Feb 00:55 UTC
      Third        Code    Coverage  Depth         Surface
      1 (09L end)  5 good  100%      not reported  wet
      2 (middle)   5 good  100%      not reported  wet
      3 (27R end)  5 good  100%      not reported  wet
      Snowbank 20 m right of the centerline
      For 27R: Landing distance available reduced to 1450 m
      Not decoded: RWY 27R EDGE LIGHTS COVERED.

    Runway 09R, no conditions decoded
      Loose sand

    Aprons
      Apron NORTH: poor
      Not decoded: APRON 2 CLSD.

    Taxiways
      Taxiway B: poor

    Whole aerodrome
      Drifting snow

    Not decoded, shown as written
      line 5: APRON 2 CLSD.
      line 6: RWY 27R EDGE LIGHTS COVERED.

    """
  expect_output("", input, stdout)
}

test "a standard remark on its own line is complete if the next line names a place" with scenarios {
  input = """
    (SNOWTAM 0010
    EDDM
    01060450 08L 5/5/5 100/100/100 NR/NR/NR WET/WET/WET
    RWY 08L REDUCED TO 2800
    RWY 08L EDGE LIGHTS BURIED.
    TWY A1 POOR
    APRON 1 POOR
    APRON 2 CLSD)

    """
  stdout = """
    === EDDM, SNOWTAM 0010 ===

    Runway 08L, assessed 6 Jan 04:50 UTC
      Third        Code    Coverage  Depth         Surface
      1 (08L end)  5 good  100%      not reported  wet
      2 (middle)   5 good  100%      not reported  wet
      3 (26R end)  5 good  100%      not reported  wet
      Landing distance available reduced to 2800 m
      Not decoded: RWY 08L EDGE LIGHTS BURIED.

    Aprons
      Apron 1: poor
      Not decoded: APRON 2 CLSD

    Taxiways
      Taxiway A1: poor

    Not decoded, shown as written
      line 5: RWY 08L EDGE LIGHTS BURIED.
      line 8: APRON 2 CLSD

    """
  expect_output("", input, stdout)
}

test "DRIFTING SNOW, and unknown text before a standard remark, are still flagged" with scenarios {
  input = """
    (SNOWTAM 0011
    EDDM
    01060450 08L 5/5/5 100/100/100 NR/NR/NR WET/WET/WET 45
    PLOWING.
    DRIFTING SNOW
    RWY 08L ONLY.
    TWY K CLSD
    APRON 1 POOR)

    """
  stdout = """
    === EDDM, SNOWTAM 0011, 2 flags (!!) ===
    !! AMBIGUOUS: these lines could be one remark, or a standard remark and other text.
    line 5: DRIFTING SNOW
    line 6: RWY 08L ONLY.
    !! AMBIGUOUS: these lines could be one remark, or a standard remark and other text.
    line 7: TWY K CLSD
    line 8: APRON 1 POOR)

    Runway 08L, assessed 6 Jan 04:50 UTC
      Third        Code    Coverage  Depth         Surface
      1 (08L end)  5 good  100%      not reported  wet
      2 (middle)   5 good  100%      not reported  wet
      3 (26R end)  5 good  100%      not reported  wet
      The codes apply to a width of 45 m
      Not decoded: DRIFTING SNOW RWY 08L ONLY.

    Aprons
      Not decoded: TWY K CLSD APRON 1 POOR

    Not decoded, shown as written
      line 4: PLOWING.
      line 5: DRIFTING SNOW RWY 08L ONLY.
      line 7: TWY K CLSD APRON 1 POOR

    """
  expect_output("", input, stdout, exit_code: 1)
}
