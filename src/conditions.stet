// Decides which of a runway line's groups of numbers is the coverage and which is the depth. Either
// may be left out, and nothing but position and value tells them apart.
import ./thirds {
  Code, Damage, Third, Thirds, has_own_values, is_written_as_coverage, not_reported, read_thirds,
}

pub type Conditions = certain(Thirds) | two_ways(as_coverage: Thirds, as_depth: Thirds)

spec fn is_reading(
  thirds: Thirds,
  codes: Str,
  coverage: Str,
  depth: Str,
  descriptions: Str,
) -> Bool {
  every index in 0..3 {
    has_own_values(thirds[index], index, codes, coverage, depth, descriptions)
  }
}

// Says that a group has a number that's padded or over 100, as no percentage is.
spec fn rules_out_percentages(group: Str) -> Bool {
  any written in group.split('/').list() {
    written.parse_digits(10) is some(number)
      and (number > 100 or (written.size > 1 and written.starts_with("0")))
  }
}

// `groups` holds the items between the condition codes and the descriptions.
pub fn read_conditions(codes: Str, groups: [Str], descriptions: Str) -> Conditions {
  // Each third keeps its own values, whichever items are missing.
  claim if succeeds {
    match result {
      :certain(thirds) => match groups {
        [] => is_reading(thirds, codes, "NR/NR/NR", "NR/NR/NR", descriptions)
        [group] => is_reading(thirds, codes, group, "NR/NR/NR", descriptions)
          or is_reading(thirds, codes, "NR/NR/NR", group, descriptions)
        [coverage, depth] => is_reading(thirds, codes, coverage, depth, descriptions)
        else => false
      }
      :two_ways(as_coverage, as_depth) => groups is [group]
        and is_reading(as_coverage, codes, group, "NR/NR/NR", descriptions)
        and is_reading(as_depth, codes, "NR/NR/NR", group, descriptions)
    }
  }

  // The harm: a lone group that may be the depth of slush, snow or water is passed off as coverage,
  // or one that may be coverage is passed off as a depth.
  claim if succeeds and groups.size == 1 and result is :certain(thirds) {
    every third in thirds { third.coverage is none or not third.surface.may_have_depth() }
      and (thirds.all(third => third.depth is none)
        or thirds.any(third => third.depth is some(depth) and depth is not 25 | 50 | 75 | 100))
  }

  // The harm: a sender who doesn't round the coverage to quarters has it passed off as a depth.
  claim if succeeds and groups is [group] and result is :certain(thirds) {
    thirds.all(third => third.depth is none) or rules_out_percentages(group)
  }

  match groups {
    [] => :certain(read_thirds(codes, not_reported, not_reported, descriptions))
    [group] => read_lone_group(codes, group, descriptions)
    [coverage, depth] => :certain(read_thirds(codes, coverage, depth, descriptions))
    else => fail Damage.extra_group
  }
}

fn read_lone_group(codes: Str, group: Str, descriptions: Str) -> Conditions {
  as_depth = read_thirds(codes, not_reported, group, descriptions)
  if as_depth.all(third => third.depth is none) { return :certain(as_depth) }

  // The format has no use for 0 as either item, but a sender may write it for a bare third's
  // coverage.
  if as_depth.any(third => third.depth == 0) and is_written_as_coverage(group) {
    return :two_ways(read_thirds(codes, group, not_reported, descriptions), as_depth)
  }

  is_in_quarters = as_depth.all(third => is_standard_coverage(third.depth))
  could_be_depth = as_depth.any(third => third.depth is not none and third.surface.may_have_depth())
  if not is_in_quarters {
    if not could_be_depth and as_depth.any(third => has_odd_depth(third)) { fail Damage.lone_group }

    // Not every sender rounds the coverage to quarters.
    if not is_written_as_coverage(group) { return :certain(as_depth) }
  }

  as_coverage = read_thirds(codes, group, not_reported, descriptions)
  if is_in_quarters and not could_be_depth { return :certain(as_coverage) }
  :two_ways(as_coverage, as_depth)
}

pub fn is_standard_coverage(percent: Int?) -> Bool {
  match percent {
    none => true
    some(number) => number is 25 | 50 | 75 | 100
  }
}

// A surface counts as wet under as much as 3 mm of water, and some airports report that depth.
pub fn has_odd_depth(third: Third) -> Bool {
  third.depth is some(millimeters) and millimeters > 3 and not third.surface.may_have_depth()
}

pub fn Conditions.readings(self) -> List<Thirds> {
  match self {
    :certain(thirds) => [thirds]
    :two_ways(as_coverage, as_depth) => [as_coverage, as_depth]
  }
}

// Returns the conditions as they're met from the other end.
pub fn Conditions.reversed(self) -> Conditions {
  match self {
    :certain(thirds) => :certain(last_to_first(thirds))
    :two_ways(as_coverage, as_depth) =>
      :two_ways(last_to_first(as_coverage), last_to_first(as_depth))
  }
}

fn last_to_first(thirds: Thirds) -> Thirds { [thirds[2], thirds[1], thirds[0]] }

// Two readings differ only in their coverage and depth.
pub fn Conditions.codes(self) -> [Code?; 3] {
  thirds = match self {
    :certain(only) => only
    :two_ways(as_coverage, _) => as_coverage
  }

  [thirds[0].code, thirds[1].code, thirds[2].code]
}
