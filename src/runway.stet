// Decodes one runway line, which is items B to H of a SNOWTAM:
//
//   time  runway  codes  [coverage]  [depth]  descriptions  [cleared width]
import ./assessed { Assessed }
import ./concern { Concern }
import ./conditions { Conditions, has_odd_depth, is_standard_coverage, read_conditions }
import ./designator { Designator }
import ./shapes { are_figures, is_digits, is_figure, is_group, is_number, is_numeral, is_value }
import ./surface { Condition, Surface }
import ./thirds { Damage, not_reported }
import ./word { Word }

// Other modules can add a concern or turn the line round, but can't drop a concern or change what
// was read.
pub type Runway {
  pub readonly designator: Designator,   // the end that the thirds are counted from
  pub readonly written_end: Designator,  // the end that the line names
  pub readonly assessed: Assessed?,
  pub readonly conditions: Conditions,
  pub readonly cleared_width: Int?,
  pub readonly concerns: List<Concern>,
}
  // Whenever there are two readings, the line is flagged.
  claim if @conditions is :two_ways(_, _) { @concerns.has(:coverage_or_depth) }

  // So is a line whose thirds would differ if they were counted from the other end.
  claim if @conditions is :certain(thirds) and @written_end.number > 18 and thirds[0] != thirds[2] {
    @concerns.has(:which_end)
  }

  // So is a line with a description that we don't know, which may have taken in other words.
  claim if @conditions is :certain(thirds)
      and thirds.any(third => third.surface is :nonstandard(_)) {
        @concerns.has(:odd_description) or @concerns.has(:description_or_remark)
      }

pub fn Runway.add_concern(edit self, concern: Concern) { @concerns.push(concern) }

// Turns the line round, if `end` is its runway's other end. A line whose thirds could run from
// either end stays as it's written, since turning it would pass one reading off as fact.
pub fn Runway.seen_from(take self, end: Designator) -> Runway {
  claim result.designator
    == if end == (old @designator).other_end() and not (old @concerns).has(:which_end) {
      end
    } else {
      old @designator
    }

  claim result.written_end == old @written_end
    and result.assessed == old @assessed
    and result.cleared_width == old @cleared_width
    and result.concerns == old @concerns

  // The harm: a value parts from its third, or a third moves to another stretch of pavement.
  claim result.conditions.readings().size == (old @conditions).readings().size
  claim every index, before in (old @conditions).readings() {
    after = result.conditions.readings()[index]
    every third in 0..3 {
      after[third] == before[if result.designator == old @designator { third } else { 2 - third }]
    }
  }

  if end != @designator.other_end() or @concerns.has(:which_end) { return self }
  Runway { ..self, designator: end, conditions: @conditions.reversed() }
}

// A runway line, cut into its items.
data Items {
  time: Text?,
  designator: Designator,
  codes: Text,
  groups: List<Text>,
  descriptions: Text?,
  cleared_width: Int?,
}

pub fn read_runway(words: [Word]) -> Runway {
  // The line's own items are what's dealt out to its thirds.
  claim if succeeds {
    cut = cut_items(words)
    result.designator == cut.designator
      and result.written_end == cut.designator
      and result.cleared_width == cut.cleared_width
      and result.conditions == read_conditions(
        cut.codes,
        cut.groups.map(group => group[..]),
        cut.descriptions else "NR/NR/NR",
      )
  }

  items = cut_items(words)
  conditions = read_conditions(
    items.codes,
    items.groups.map(group => group[..]),
    items.descriptions else not_reported,
  )
  assessed = if items.time is some(time) { Assessed.parse(time) } else { none }
  var concerns = concerns_about(conditions, items)
  if items.time is not none and assessed is none { concerns.push(:impossible_time) }
  Runway {
    designator: items.designator,
    written_end: items.designator,
    assessed,
    conditions,
    cleared_width: items.cleared_width,
    concerns,
  }
}

fn cut_items(words: [Word]) -> Items {
  line = words.map(word => word.text).join(" ").replace(" /", "/").replace("/ ", "/")
  name_items(line.words().list())
}

spec fn has_time(line: [Str]) -> Bool {
  line.size > 0 and line[0].size > 3 and is_numeral(line[0].bytes)
}

// Returns where the runway's number should be, which is after any time and the word RWY.
spec fn runway_position(line: [Str]) -> Int {
  after_time = if has_time(line) { 1 } else { 0 }
  if line.get(after_time) == "RWY" { after_time + 1 } else { after_time }
}

// Returns where the descriptions should end, which is before any width.
spec fn descriptions_end(line: [Str]) -> Int {
  has_width = line.size > runway_position(line) + 2
    and line[line.size - 1].size == 2
    and is_numeral(line[line.size - 1].bytes)
  if has_width { line.size - 1 } else { line.size }
}

// `line` holds the line's words, with no spaces left around a slash.
fn name_items(line: [Str]) -> Items {
  // Each word goes to just one item, in the order in which they were written.
  claim if succeeds {
    at = runway_position(line)
    (start, end) = (at + 2 + result.groups.size, descriptions_end(line))
    start <= end <= line.size
      and Designator.parse(line[at]) == result.designator
      and result.codes == line[at + 1]
      and every index, group in result.groups { group == line[at + 2 + index] }
      and match result.descriptions {
        some(descriptions) => start < end and descriptions == line[start..end].join(" ")
        none => start == end
      }
      and result.cleared_width == if end < line.size { line[end].to_int() } else { none }
  }

  // The harm: a description is taken for a group of numbers, or a group for the descriptions.
  claim if succeeds {
    every group in result.groups { are_figures(group.bytes) }
  }

  claim if succeeds and result.descriptions is some(descriptions) {
    descriptions == "NR/NR/NR"
      or not are_figures(line[runway_position(line) + 2 + result.groups.size].bytes)
  }

  // The harm: a value that has lost its slash hides in a description, and the thirds shift.
  claim if succeeds and result.descriptions is some(descriptions) {
    is_free_of_figures(descriptions.bytes)
  }

  // The time is the line's first word, if that's a long number.
  claim if succeeds {
    result.time == if has_time(line) { some(line[0]) } else { none }
  }

  // A line that's in good order is accepted, with any number of groups and words of description.
  claim if Designator.parse(line.get(runway_position(line)) else "") is not none {
    (first, end) = (runway_position(line) + 2, descriptions_end(line))
    every start in first..end {
      if every index in first..start {
        are_figures(line[index].bytes) and line[index].count("/") == 2
      }
          and not are_figures(line[start].bytes)
          and is_free_of_figures(line[start..end].join(" ").bytes) {
        succeeds
      }
    }
  }

  var rest = line, time: Text? = none
  if rest is [first, ..] and first.size > 3 and is_number(first) {
    time = first
    rest = rest[1..]
  }

  if rest is ["RWY", ..] { rest = rest[1..] }
  designator = Designator.parse(rest.first() else "") else fail Damage.runway
  codes = rest.get(1) else fail Damage.codes
  rest = rest[2..]

  var cleared_width: Int? = none
  if rest.last() is some(last) and is_width(last) {
    cleared_width = last.to_int()
    rest = rest[..rest.size - 1]
  }

  // Descriptions that are all NR look like one more group of numbers.
  var group_count = rest.find_where(item => not is_group(item)) else rest.size
  if group_count == rest.size and rest.last() == not_reported { group_count -= 1 }
  groups = rest[..group_count].map(group => copy group)
  if groups.any(group => group.count("/") != 2) { fail Damage.descriptions }

  var descriptions: Text? = none
  if group_count < rest.size {
    joined = rest[group_count..].join(" ")
    if has_stray_value(joined) { fail Damage.descriptions }
    descriptions = joined
  }

  Items { time, designator, codes, groups, descriptions, cleared_width }
}

pub fn is_width(text: Str) -> Bool { is_digits(text, 2) }

spec fn is_free_of_figures(descriptions: [u8]) -> Bool {
  every index, description in descriptions.parts('/') {
    description == "NR" or every position, word in description.word_list() {
      not is_figure(word) or (index >= 2 and position > 0)
    }
  }
}

// A number or an NR among the words of a description belongs to another item that has lost a slash,
// and then we can't tell which third anything is for. Only the last description may run on into a
// width or a remark.
fn has_stray_value(descriptions: Str) -> Bool {
  claim result == not is_free_of_figures(descriptions.bytes)

  for index, description in descriptions.split('/').list() {
    if description == "NR" { continue }
    for position, word in description.words().list() {
      if is_value(word) and (index < 2 or position == 0) { return true }
    }
  }

  false
}

fn concerns_about(conditions: Conditions, items: Items) -> List<Concern> {
  var concerns = List<Concern>()
  thirds = match conditions {
    :certain(only) => only
    :two_ways(as_coverage, _) => as_coverage
  }

  if conditions is :two_ways(_, _) {
    concerns.push(:coverage_or_depth)
  } else if items.groups.size == 1 {
    if thirds.any(third => third.coverage is not none) { concerns.push(:read_as_coverage) }
    if thirds.any(third => third.depth is not none) { concerns.push(:read_as_depth) }
  }

  if not items.designator.is_lower_end() and thirds[0] != thirds[2] { concerns.push(:which_end) }
  if thirds.any(third => not is_standard_coverage(third.coverage)) { concerns.push(:odd_coverage) }
  if thirds.any(third => has_odd_depth(third)) { concerns.push(:odd_depth) }
  if items.descriptions is none { concerns.push(:no_descriptions) }
  for index, third in thirds {
    if third.surface is :nonstandard(description) {
      may_hide_remark =
        index == 2 and Condition.all.any(known => description.starts_with("{known.words} "))
      concerns.push_unique(if may_hide_remark { :description_or_remark } else { :odd_description })
    }
  }

  concerns
}
