# Notes

## Open questions about the spec
- **When does one group of numbers count as readable two ways?** Coverage and depth may each be left
  out, and nothing marks which one remains. We flag the line if the group is valid as coverage (25,
  50, 75, 100 or NR) and any of its numbers falls on a surface that may have a depth. So
  `100/50/75 WET/SLUSH/SLUSH` is flagged, though 100 mm on a wet third is unlikely. Is that too cautious?
- **Which end do the thirds start from if a line names the higher runway number,** such as 27? The
  format always uses the lower one. We flag the line, unless its first and last thirds are the same.

## Rules that must always hold
1. Each third of a runway keeps its own code, coverage, depth and contaminant, even when optional
   items are missing or a description runs to several words or over a line break.
2. A depth that wasn't reported never shows up as zero, or as any other number.
3. A line that could be read two ways is flagged and quoted in full. Neither reading is shown as fact.
4. Nothing that the airport said about its pavement vanishes. What isn't decoded is shown as written.
5. A condition is never shown under the wrong runway or the wrong airport.
6. A damaged line doesn't stop the other lines from being decoded.
