// Deals the slash-separated items of a runway line out to the runway's three thirds.
import ./surface { Surface }

pub type Code = Int where 0 <= it <= 6
pub type Percent = Int where 0 <= it <= 100
pub type Millimeters = Int where 0 <= it <= 999

// A number is none if it's NR, or if its whole item was left out.
pub data Third { code: Code?, coverage: Percent?, depth: Millimeters?, surface: Surface }

pub type Thirds = [Third; 3]

// The reasons why a runway line can't be decoded.
pub table Damage | message: Str {
  runway         | "it doesn't begin with a time and a runway number"
  codes          | "it needs three condition codes, each from 0 to 6 or NR"
  coverage       | "its coverage needs three percentages or NR"
  depth          | "its depth needs three numbers of millimeters or NR"
  extra_group    | "it has more groups of numbers than coverage and depth"
  lone_group     | "its one group of numbers fits neither coverage nor depth"
  descriptions   | "its values don't divide into three thirds"
}

// Says that `value` is what a slash-separated item gives for the third at `index`.
spec fn is_own_number(value: Int?, item: Str, index: Int) -> Bool {
  written = item.split('/').list().get(index) else return false
  match value {
    none => written == "NR"
    some(number) => written.parse_digits(10) is some(digits) and digits == number
  }
}

spec fn is_own_surface(surface: Surface, descriptions: Str, index: Int) -> Bool {
  descriptions.split('/').list().get(index) is some(written) and surface.description() == written
}

// Says that the third at `index` holds just what each item gives at that position.
pub spec fn has_own_values(
  third: Third,
  index: Int,
  codes: Str,
  coverage: Str,
  depth: Str,
  descriptions: Str,
) -> Bool {
  is_own_number(third.code, codes, index)
    and is_own_number(third.coverage, coverage, index)
    and is_own_number(third.depth, depth, index)
    and is_own_surface(third.surface, descriptions, index)
}

// An item that's left out says the same as this one.
pub const not_reported = "NR/NR/NR"

pub fn read_thirds(codes: Str, coverage: Str, depth: Str, descriptions: Str) -> Thirds {
  claim if succeeds {
    every index in 0..3 {
      has_own_values(result[index], index, codes, coverage, depth, descriptions)
    }
  }

  code_parts = split_in_three(codes) else fail Damage.codes
  coverage_parts = split_in_three(coverage) else fail Damage.coverage
  depth_parts = split_in_three(depth) else fail Damage.depth
  surface_parts = split_in_three(descriptions) else fail Damage.descriptions
  [
    read_third(code_parts[0], coverage_parts[0], depth_parts[0], surface_parts[0]),
    read_third(code_parts[1], coverage_parts[1], depth_parts[1], surface_parts[1]),
    read_third(code_parts[2], coverage_parts[2], depth_parts[2], surface_parts[2]),
  ]
}

fn split_in_three(item: Str) -> List<Str>? {
  parts = item.split('/').list()
  if parts.size == 3 and parts.all(part => not part.is_empty()) { parts } else { none }
}

fn read_third(code: Str, coverage: Str, depth: Str, description: Str) -> Third {
  Third {
    code: read_code(code),
    coverage: read_coverage(coverage),
    depth: read_depth(depth),
    surface: Surface.from_description(description),
  }
}

fn read_code(written: Str) -> Code? {
  if written == "NR" { return none }
  if written.size != 1 { fail Damage.codes }
  number = written.parse_digits(10) else fail Damage.codes
  some(Code.of(number) else fail Damage.codes)
}

fn read_coverage(written: Str) -> Percent? {
  if written == "NR" { return none }

  // Only a depth is padded, so 06 here means that the items are out of order.
  if written.size > 1 and written.starts_with("0") { fail Damage.coverage }
  number = written.parse_digits(10) else fail Damage.coverage
  some(Percent.of(number) else fail Damage.coverage)
}

pub fn is_written_as_coverage(item: Str) -> Bool {
  for written in item.split('/') {
    _ = read_coverage(written) catch _ { return false }
  }

  true
}

fn read_depth(written: Str) -> Millimeters? {
  if written == "NR" { return none }
  number = written.parse_digits(10) else fail Damage.depth
  some(Millimeters.of(number) else fail Damage.depth)
}
