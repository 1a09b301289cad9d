// The name of one end of a runway, such as 09L.

type Number = Int where 1 <= it <= 36

pub table Side | letter: Str {
  only         | ""
  left         | "L"
  center       | "C"
  right        | "R"
}

pub data Designator { number: Number, side: Side }

pub fn Designator.parse(word: Str) -> Designator? {
  claim if result is some(end) { end.name() == word }

  number = try Number.of(try (try word.slice(0, 2)).parse_digits(10))
  letter = try word.slice(2, word.size)
  Designator { number, side: try Side.all.first_where(side => side.letter == letter) }
}

pub fn Designator.name(self) -> Text { "{@number.zero_pad(2)}{@side.letter}" }

pub fn Designator.is_lower_end(self) -> Bool { @number <= 18 }

pub fn Designator.other_end(self) -> Designator {
  // The two ends face opposite ways, so what's on the left from one is on the right from the other.
  claim (result.number - @number).abs() == 18
  claim (result.side is :left) == (@side is :right) and (result.side is :right) == (@side is :left)
  claim (result.side is :center) == (@side is :center)

  Designator {
    number: if @is_lower_end() { @number + 18 } else { @number - 18 },
    side: match @side {
      :left => :right
      :right => :left
      :only | :center => @side
    },
  }
}

// Both ends of a runway give the same answer.
pub fn Designator.lower_end(self) -> Designator {
  if @is_lower_end() { self } else { @other_end() }
}

// The harm: a remark is matched with a parallel runway, or with any other that isn't its own.
pub proof fn only_its_own_ends_match(a: Designator, b: Designator) {
  claim (a.lower_end() == b.lower_end()) == (a == b or a == b.other_end())
}

test "a runway's two ends" {
  (near, far) = each(("09L", "27R"), ("18", "36"), ("01C", "19C"), ("36R", "18L"))
  expect Designator.parse(near)?.other_end().name() == far
}

test "other words aren't runways" {
  expect Designator.parse(each("", "9", "9L", "00", "37", "09X", "090", "0é")) is none
}
