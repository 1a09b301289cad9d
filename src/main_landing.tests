// Runs the whole command with --landing, first for a summary and then for a briefing.
import server/scenarios { run_command }
import ./main { expect_output, with_tool }

test "--landing turns one runway at one aerodrome, and its remarks follow the heading"
    with scenarios {
  input = """
    (SNOWTAM 0412
    EFHK
    01060512 04L 5/3/2 100/75/50 NR/04/12 WET/WET SNOW/SLUSH 35
    01060455 04R 5/5/3 100/100/100 NR/NR/06 WET/WET/DRY SNOW
    RWY 04L SNOWBANK L20 FM CL. RWY 22R REDUCED TO 2400. APRON 1 POOR)
    (SNOWTAM 0031
    EKCH
    01060500 04L 5/5/2 100/100/100 NR/NR/05 WET/WET/SLUSH)

    """
  stdout = """
    === EFHK, SNOWTAM 0412 ===

    Runway 22R, assessed 6 Jan 05:12 UTC
      Third        Code              Coverage  Depth         Surface
      1 (22R end)  2 medium to poor  50%       12 mm         slush
      2 (middle)   3 medium          75%       4 mm          wet snow
      3 (04L end)  5 good            100%      not reported  wet
      The codes apply to a width of 35 m
      Landing distance available reduced to 2400 m
      For 04L: Snowbank 20 m left of the centerline

    Runway 04R, assessed 6 Jan 04:55 UTC
      Third        Code      Coverage  Depth         Surface
      1 (04R end)  5 good    100%      not reported  wet
      2 (middle)   5 good    100%      not reported  wet
      3 (22L end)  3 medium  100%      6 mm          dry snow

    Aprons
      Apron 1: poor

    === EKCH, SNOWTAM 0031 ===

    Runway 04L, assessed 6 Jan 05:00 UTC
      Third        Code              Coverage  Depth         Surface
      1 (04L end)  5 good            100%      not reported  wet
      2 (middle)   5 good            100%      not reported  wet
      3 (22R end)  2 medium to poor  100%      5 mm          slush

    Aprons
      No apron report found

    """
  expect_output("--landing EFHK/22R", input, stdout)
}

test "a landing on the end that the line names changes nothing" with scenarios {
  input = """
    EFHK 01060512 04L 5/3/2 100/75/50 NR/04/12 WET/WET SNOW/SLUSH
    RWY 04L LOOSE SAND.

    """
  stdout = """
    === EFHK ===

    Runway 04L, assessed 6 Jan 05:12 UTC
      Third        Code              Coverage  Depth         Surface
      1 (04L end)  5 good            100%      not reported  wet
      2 (middle)   3 medium          75%       4 mm          wet snow
      3 (22R end)  2 medium to poor  50%       12 mm         slush
      Loose sand

    Aprons
      No apron report found

    """
  expect_output("--landing EFHK/04L", input, stdout)
}

test "a wrapped line is turned, and quoted as written" with scenarios {
  input = """
    EVRA 01060420 18 3/2/1 100/50/25 06/12/NR DRY SNOW ON TOP OF COMPACTED
    SNOW/SLUSH/ICE

    """
  stdout = """
    === EVRA ===

    Runway 36, assessed 6 Jan 04:20 UTC
      Note: these lines are read as one.
      line 1: EVRA 01060420 18 3/2/1 100/50/25 06/12/NR DRY SNOW ON TOP OF COMPACTED
      line 2: SNOW/SLUSH/ICE
      Third       Code              Coverage  Depth         Surface
      1 (36 end)  1 poor            25%       not reported  ice
      2 (middle)  2 medium to poor  50%       12 mm         slush
      3 (18 end)  3 medium          100%      6 mm          dry snow on top of compacted snow

    Aprons
      No apron report found

    """
  expect_output("--landing EVRA/36", input, stdout)
}

test "a line whose thirds could run from either end isn't turned" with scenarios {
  input = """
    EFHK 01060512 22R 5/3/1 100/75/50 NR/04/NR WET/WET SNOW/ICE
    RWY 04L LOOSE SAND.

    """
  stdout = """
    === EFHK, 1 flag (!!) ===

    Runway 22R, assessed 6 Jan 05:12 UTC
      !! AMBIGUOUS: the higher runway number is named, so the thirds could run from either end.
      line 1: EFHK 01060512 22R 5/3/1 100/75/50 NR/04/NR WET/WET SNOW/ICE
      Third       Code      Coverage  Depth         Surface
      1           5 good    100%      not reported  wet
      2 (middle)  3 medium  75%       4 mm          wet snow
      3           1 poor    50%       not reported  ice
      For 04L: Loose sand

    Aprons
      No apron report found

    """
  expect_output("--landing EFHK/04L", input, stdout, exit_code: 1)
}

test "a parallel runway's line doesn't count for --landing" with scenarios {
  input = """
    EFHK 01060512 04L 5/3/2 100/75/50 NR/04/12 WET/WET SNOW/SLUSH

    """
  stdout = """
    === EFHK ===

    Runway 04L, assessed 6 Jan 05:12 UTC
      Third        Code              Coverage  Depth         Surface
      1 (04L end)  5 good            100%      not reported  wet
      2 (middle)   3 medium          75%       4 mm          wet snow
      3 (22R end)  2 medium to poor  50%       12 mm         slush

    Aprons
      No apron report found

    """
  expect_output(
    "--landing EFHK/22L",
    input,
    stdout,
    exit_code: 1,
    stderr: "snowtam: no decoded line for EFHK/22L\n",
  )
}

test "an empty feed has no line for the landing either" with scenarios {
  stderr = "snowtam: the input has no runway line\nsnowtam: no decoded line for EFHK/22R\n"
  expect_output("--landing EFHK/22R", "", "", exit_code: 1, stderr: stderr)
}

const two_for_helsinki = """
  (SNOWTAM 0411
  EFHK
  01060300 04L 5/5/5 100/100/100 NR/NR/NR WET/WET/WET
  01060300 15 5/5/3 100/100/100 NR/NR/04 WET/WET/WET SNOW)
  (SNOWTAM 0412
  EFHK
  01060512 04L 5/3/2 100/75/50 NR/04/12 WET/WET SNOW/SLUSH
  01060455 04R 5/5/3 100/100/100 NR/NR/06 WET/WET/DRY SNOW)

  """

test "a turned row is sorted by its landing end, and has its codes in that order" with scenarios {
  stdout = """
    === Briefing for 6 Jan 2027 06:30 UTC ===

    Aerodrome  Runway  SNOWTAM  Codes  Lowest            Age   Status
    EFHK       04R     0412     5/5/3  3 medium          1:35  current
    EFHK       15      ?        ?      ?                 ?     !! dropped
    EFHK       22R     0412     2/3/5  2 medium to poor  1:18  current

    === EFHK, SNOWTAM 0412 ===

    Runway 22R, assessed 6 Jan 05:12 UTC
      Third        Code              Coverage  Depth         Surface
      1 (22R end)  2 medium to poor  50%       12 mm         slush
      2 (middle)   3 medium          75%       4 mm          wet snow
      3 (04L end)  5 good            100%      not reported  wet

    Runway 04R, assessed 6 Jan 04:55 UTC
      Third        Code      Coverage  Depth         Surface
      1 (04R end)  5 good    100%      not reported  wet
      2 (middle)   5 good    100%      not reported  wet
      3 (22L end)  3 medium  100%      6 mm          dry snow

    Aprons
      No apron report found

    === Set aside ===

    line 1: EFHK, SNOWTAM 0411: replaced

    """
  expect_output("--landing EFHK/22R --at 2027-01-06T06:30", two_for_helsinki, stdout, exit_code: 1)
}

test "a line that's set aside doesn't count for --landing, and its dropped row isn't turned"
    with scenarios {
  stdout = """
    === Briefing for 6 Jan 2027 06:30 UTC ===

    Aerodrome  Runway  SNOWTAM  Codes  Lowest            Age   Status
    EFHK       04L     0412     5/3/2  2 medium to poor  1:18  current
    EFHK       04R     0412     5/5/3  3 medium          1:35  current
    EFHK       15      ?        ?      ?                 ?     !! dropped

    === EFHK, SNOWTAM 0412 ===

    Runway 04L, assessed 6 Jan 05:12 UTC
      Third        Code              Coverage  Depth         Surface
      1 (04L end)  5 good            100%      not reported  wet
      2 (middle)   3 medium          75%       4 mm          wet snow
      3 (22R end)  2 medium to poor  50%       12 mm         slush

    Runway 04R, assessed 6 Jan 04:55 UTC
      Third        Code      Coverage  Depth         Surface
      1 (04R end)  5 good    100%      not reported  wet
      2 (middle)   5 good    100%      not reported  wet
      3 (22L end)  3 medium  100%      6 mm          dry snow

    Aprons
      No apron report found

    === Set aside ===

    line 1: EFHK, SNOWTAM 0411: replaced

    """
  expect_output(
    "--landing EFHK/33 --at 2027-01-06T06:30",
    two_for_helsinki,
    stdout,
    exit_code: 1,
    stderr: "snowtam: no decoded line for EFHK/33\n",
  )
}

test "a clean briefing exits with 1 if it has no line for the landing" with scenarios {
  input = "EFHK 01060512 04L 5/5/1 WET/WET/ICE"
  with_tool(() => {
    expect run_command("--at 2027-01-06T06:30 --landing EFHK/22R", input: input).exit_code == 0
    expect run_command("--at 2027-01-06T06:30 --landing EFHK/22L", input: input).exit_code == 1
  })
}

test "a line under two aerodromes isn't turned, and doesn't stop a dropped row" with scenarios {
  input = """
    (SNOWTAM 0020 EDDM 01060300 08L 5/5/5 100/100/100 NR/NR/NR WET/WET/WET)
    (SNOWTAM 0021 EDDM 01060400 08R 5/5/5 100/100/100 NR/NR/NR WET/WET/WET)
    (SNOWTAM 0007 EDDF 01060400 07C 5/5/5 100/100/100 NR/NR/NR WET/WET/WET)
    SWED0022 EDDM 01060500
    (SNOWTAM 0022 EDDF 01060500 08L 5/5/1 100/100/100 NR/NR/NR WET/WET/ICE)

    """
  stdout = """
    === Briefing for 6 Jan 2027 06:30 UTC ===

    Aerodrome     Runway  SNOWTAM  Codes  Lowest  Age   Status
    EDDF          07C     0007     5/5/5  5 good  2:30  !! one of several
    EDDM          08L     ?        ?      ?       ?     !! dropped
    EDDM          08R     0021     5/5/5  5 good  2:30  !! one of several
    EDDM or EDDF  08L     0022     5/5/1  1 poor  1:30  !! unplaced

    === EDDM, SNOWTAM 0021 ===

    Runway 08R, assessed 6 Jan 04:00 UTC
      Third        Code    Coverage  Depth         Surface
      1 (08R end)  5 good  100%      not reported  wet
      2 (middle)   5 good  100%      not reported  wet
      3 (26L end)  5 good  100%      not reported  wet

    Aprons
      No apron report found

    === EDDF, SNOWTAM 0007 ===

    Runway 07C, assessed 6 Jan 04:00 UTC
      Third        Code    Coverage  Depth         Surface
      1 (07C end)  5 good  100%      not reported  wet
      2 (middle)   5 good  100%      not reported  wet
      3 (25C end)  5 good  100%      not reported  wet

    Aprons
      No apron report found

    === EDDM or EDDF, SNOWTAM 0022, 1 flag (!!) ===
    !! AMBIGUOUS: the heading and the message name different aerodromes.
    line 4: SWED0022 EDDM 01060500
    line 5: (SNOWTAM 0022 EDDF 01060500 08L 5/5/1 100/100/100 NR/NR/NR WET/WET/ICE)

    Runway 08L, assessed 6 Jan 05:00 UTC
      Third        Code    Coverage  Depth         Surface
      1 (08L end)  5 good  100%      not reported  wet
      2 (middle)   5 good  100%      not reported  wet
      3 (26R end)  1 poor  100%      not reported  ice

    Aprons
      No apron report found

    === Set aside ===

    line 1: EDDM, SNOWTAM 0020: replaced

    """
  expect_output(
    "--at 2027-01-06T06:30 --landing EDDM/26R",
    input,
    stdout,
    exit_code: 1,
    stderr: "snowtam: no decoded line for EDDM/26R\n",
  )
}
