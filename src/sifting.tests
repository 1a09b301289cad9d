fn placed(age: Int, serial: Int?, wording: Str = "", aerodrome: Str = "EFHK") -> Message {
  Message {
    place: Place { aerodrome, age },
    serial,
    is_correction: false,
    wording: "{age} {serial else 0} {wording}",
    reading: Reading {},
  }
}

fn correction(age: Int, serial: Int) -> Message {
  Message { ..placed(age, serial, "COR"), is_correction: true }
}

fn outcome(messages: [Message]) -> Text {
  sift(messages).map(reason => reason?.name else "printed").join(" ")
}

test "the later copy is the repeat, whatever becomes of the first" {
  expect outcome([placed(5, 1), placed(5, 1)]) == "printed repeat"
  expect outcome([placed(9, 1), placed(5, 2), placed(9, 1)]) == "replaced printed repeat"
}

test "a copy that reads differently goes on to the next two steps" {
  other = Message { ..placed(5, 1), reading: Reading { flags: [:after_blank_line] } }
  expect outcome([placed(5, 1), other, other, placed(5, 1)]) == "printed printed repeat repeat"
  expect outcome([placed(5, 1), other, correction(9, 1)]) == "corrected corrected printed"
  expect outcome([placed(5, 1), other, placed(1, 2)]) == "replaced replaced printed"
}

test "a correction sets aside only its own serial number, even if that has a later time" {
  expect outcome([correction(9, 1), placed(5, 1)]) == "printed corrected"
  expect outcome([correction(9, 1), placed(5, 2)]) == "replaced printed"
  expect outcome([correction(5, 1), correction(9, 1)]) == "printed replaced"
  expect outcome([placed(1, 2), correction(9, 2), placed(5, 1)]) == "corrected replaced printed"
}

test "a message is corrected if any correction reaches it, however much later that is" {
  expect outcome([correction(1445, 1), placed(5, 1)]) == "printed corrected"
  expect outcome([correction(1446, 1), placed(5, 1)]) == "replaced printed"
  expect outcome([correction(5, 1), placed(9000, 1)]) == "printed corrected"
  expect outcome([correction(9000, 1), correction(9, 1), correction(8000, 1), placed(5, 1)])
    == "replaced printed replaced corrected"
}

test "serial numbers only break ties" {
  expect outcome([placed(5, 1), placed(9, 950)]) == "printed replaced"
  expect outcome([placed(5, 2), placed(5, 1)]) == "printed replaced"
  expect outcome([placed(5, 1, "WET"), placed(5, 1, "ICE")]) == "printed printed"
  expect outcome([placed(5, none), placed(5, 1), placed(5, 2)]) == "printed replaced printed"
  expect outcome([placed(5, 2), placed(5, none), placed(5, 1)]) == "printed printed replaced"
}

test "neither an unplaced message nor another airport's sets anything aside" {
  unplaced = Message { ..each(placed(5, 1), correction(1, 1)), place: none }
  expect outcome([unplaced, placed(5, 1), unplaced]) == "printed printed printed"
  expect outcome([correction(1, 1), placed(5, 1, aerodrome: "ESSA")]) == "printed printed"
}

type Serial = Int where 1 <= it <= 2

// This doesn't go by the three steps, so it also judges any step that's added.
test "no message is set aside unless one that's at most 24:00 older is printed" (
  drawn: List<(u8, Serial, Bool)>,
) {
  messages = drawn.map(((hours, serial, is_correction)) => {
    if is_correction {
      correction(Int(hours) * 60, serial)
    } else {
      placed(Int(hours) * 60, serial)
    }
  })

  var printed_hours = List<Int>()
  for index, reason in sift(messages) {
    if reason is none { printed_hours.push(drawn[index].0) }
  }

  for (hours, _, _) in drawn { expect printed_hours.any(printed => printed - hours <= 24) }
}
