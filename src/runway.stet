// Decodes one runway line, which is items B to H of a SNOWTAM:
//
//   time  runway  codes  [coverage]  [depth]  descriptions  [cleared width]
import ./assessed { Assessed }
import ./concern { Concern }
import ./conditions { Conditions, has_odd_depth, is_standard_coverage, read_conditions }
import ./designator { Designator }
import ./source { Word, is_digits, is_number }
import ./surface { Condition, Surface }
import ./thirds { Damage, not_reported }

pub data Runway {
  designator: Designator,
  assessed: Assessed?,
  conditions: Conditions,
  cleared_width: Int?,
  concerns: List<Concern>,
}

// A runway line, cut into its items.
data Items {
  time: Text?,
  designator: Designator,
  codes: Text,
  groups: List<Text>,
  descriptions: Text?,
  cleared_width: Int?,
}

pub fn read_runway(words: [Word]) -> Runway {
  // The line's own items are what's dealt out to its thirds.
  claim if succeeds {
    cut = cut_items(words)
    result.designator == cut.designator
      and result.conditions == read_conditions(
        cut.codes,
        cut.groups.map(group => group[..]),
        cut.descriptions else "NR/NR/NR",
      )
  }

  // Whenever there are two readings, the line is flagged.
  claim if succeeds and result.conditions is :two_ways(_, _) {
    result.concerns.has(:coverage_or_depth)
  }

  items = cut_items(words)
  conditions = read_conditions(
    items.codes,
    items.groups.map(group => group[..]),
    items.descriptions else not_reported,
  )
  assessed = if items.time is some(time) { Assessed.parse(time) } else { none }
  var concerns = concerns_about(conditions, items)
  if items.time is not none and assessed is none { concerns.push(:impossible_time) }
  Runway {
    designator: items.designator,
    assessed,
    conditions,
    cleared_width: items.cleared_width,
    concerns,
  }
}

fn cut_items(words: [Word]) -> Items {
  line = words.map(word => word.text).join(" ").replace(" /", "/").replace("/ ", "/")
  all_items = line.words().list()
  var rest = all_items[..], time: Text? = none
  if rest is [first, ..] and first.size > 3 and is_number(first) {
    time = first
    rest = rest[1..]
  }

  if rest is ["RWY", ..] { rest = rest[1..] }
  designator = Designator.parse(rest.first() else "") else fail Damage.runway
  codes = rest.get(1) else fail Damage.codes
  rest = rest[2..]

  var cleared_width: Int? = none
  if rest.last() is some(last) and is_width(last) {
    cleared_width = last.to_int()
    rest = rest[..rest.size - 1]
  }

  // Descriptions that are all NR look like one more group of numbers.
  var group_count = rest.find_where(item => not is_group(item)) else rest.size
  if group_count == rest.size and rest.last() == not_reported { group_count -= 1 }
  groups = rest[..group_count].map(group => copy group)
  if groups.any(group => group.count("/") != 2) { fail Damage.descriptions }

  var descriptions: Text? = none
  if group_count < rest.size {
    joined = rest[group_count..].join(" ")
    if has_stray_value(joined) { fail Damage.descriptions }
    descriptions = joined
  }

  Items { time, designator, codes, groups, descriptions, cleared_width }
}

pub fn is_width(text: Str) -> Bool { is_digits(text, 2) }

fn is_value(text: Str) -> Bool { text == "NR" or is_number(text) }

pub fn is_group(text: Str) -> Bool {
  text.has('/') and text.split('/').all(part => is_value(part))
}

// A number or an NR among the words of a description belongs to another item that has lost a slash,
// and then we can't tell which third anything is for. Only the last description may run on into a
// width or a remark.
fn has_stray_value(descriptions: Str) -> Bool {
  for index, description in descriptions.split('/').list() {
    if description == "NR" { continue }
    for position, word in description.words().list() {
      if is_value(word) and (index < 2 or position == 0) { return true }
    }
  }

  false
}

fn concerns_about(conditions: Conditions, items: Items) -> List<Concern> {
  var concerns = List<Concern>()
  thirds = match conditions {
    :certain(only) => only
    :two_ways(as_coverage, _) => as_coverage
  }

  if conditions is :two_ways(_, _) {
    concerns.push(:coverage_or_depth)
  } else if items.groups.size == 1 {
    if thirds.any(third => third.coverage is not none) { concerns.push(:read_as_coverage) }
    if thirds.any(third => third.depth is not none) { concerns.push(:read_as_depth) }
  }

  if not items.designator.is_lower_end() and thirds[0] != thirds[2] { concerns.push(:which_end) }
  if thirds.any(third => not is_standard_coverage(third.coverage)) { concerns.push(:odd_coverage) }
  if thirds.any(third => has_odd_depth(third)) { concerns.push(:odd_depth) }
  if items.descriptions is none { concerns.push(:no_descriptions) }
  for index, third in thirds {
    if third.surface is :nonstandard(description) {
      may_hide_remark =
        index == 2 and Condition.all.any(known => description.starts_with("{known.words} "))
      concerns.push_unique(if may_hide_remark { :description_or_remark } else { :odd_description })
    }
  }

  concerns
}
