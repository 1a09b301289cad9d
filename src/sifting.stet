// Decides which messages a briefing sets aside. Each step makes a pass or two over the feed, since
// one airport may have all of its messages.
import ./placing { Place }
import ./reading { Reading }

// All that the decision goes by.
pub data Message {
  place: Place?,
  serial: Int?,
  is_correction: Bool,
  wording: Text,
  reading: Reading,
}

pub type Reason = repeat | corrected | replaced

// Serial numbers restart each year, so a correction only reaches this many minutes past its own
// time.
const correction_reach = 24 * 60

// Says that both messages are placed, and at the same airport.
spec fn share_airport(a: Message, b: Message) -> Bool {
  a.place is some(here) and b.place is some(there) and here.aerodrome == there.aerodrome
}

spec fn is_repeat(messages: [Message], index: Int) -> Bool {
  messages.get(index) is some(message) and any earlier in 0..index {
    share_airport(messages[earlier], message)
      and messages[earlier].wording == message.wording
      and messages[earlier].reading == message.reading
  }
}

spec fn is_at_most_a_day_older(a: Message, b: Message) -> Bool {
  a.place is some(here)
    and b.place is some(there)
    and here.aerodrome == there.aerodrome
    and here.age <= there.age + 1440
}

spec fn has_correction(messages: [Message], message: Message) -> Bool {
  not message.is_correction and message.serial is not none and any other in messages {
    is_at_most_a_day_older(other, message)
      and other.is_correction
      and other.serial == message.serial
  }
}

spec fn comes_after(a: Message, b: Message) -> Bool {
  a.place is some(here)
    and b.place is some(there)
    and here.aerodrome == there.aerodrome
    and (here.age < there.age
      or (here.age == there.age
        and a.serial is some(high)
        and b.serial is some(low)
        and high > low))
}

// Says that `reasons` follows the three steps, so that a message is set aside just when another of
// its airport repeats, corrects or replaces it.
pub spec fn is_sifted(messages: [Message], reasons: [Reason?]) -> Bool {
  reasons.size == messages.size and every index, message in messages {
    reasons[index]
      == if is_repeat(messages, index) {
        some(Reason.repeat)
      } else if has_correction(messages, message) {
        some(Reason.corrected)
      } else if any other in 0..messages.size {
        reasons[other] is none | some(:replaced) and comes_after(messages[other], message)
      } {
        some(Reason.replaced)
      } else {
        none
      }
  }
}

// Returns, for each message, the reason to set it aside, or none if it's to be printed.
pub fn sift(messages: [Message]) -> List<Reason?> {
  claim is_sifted(messages, result)

  // The harm: a message vanishes on the word of one that's doubtful or isn't itself shown.
  claim every index, message in messages {
    if message.place is none { result[index] is none }
  }

  claim every index, message in messages {
    if result[index] == :replaced {
      any other in 0..messages.size {
        result[other] is none and comes_after(messages[other], message)
      }
    }
  }

  var reasons = find_repeats(messages)
  mark_corrected(messages, edit reasons)
  mark_replaced(messages, edit reasons)
  reasons
}

fn find_repeats(messages: [Message]) -> List<Reason?> {
  claim result.size == messages.size
  claim every index in 0..messages.size {
    result[index] == if is_repeat(messages, index) { some(Reason.repeat) } else { none }
  }

  var reasons = List<Reason?>(), seen = Set<(Text, Text, Reading)>()
  for index, message in messages {
    invariant every key: (Text, Text, Reading) {
      seen.has(key) == any done in 0..index {
        messages[done].place is some(place)
          and place.aerodrome == key.0
          and messages[done].wording == key.1
          and messages[done].reading == key.2
      }
    }

    var reason: Reason? = none
    if message.place is some(place) {
      key = (place.aerodrome, message.wording, message.reading)
      if seen.has(key) { reason = :repeat } else { seen.add(key) }
    }

    reasons.push(reason)
  }

  reasons
}

fn mark_corrected(messages: [Message], edit reasons: List<Reason?>) {
  require reasons.size == messages.size
  claim reasons.size == messages.size
  claim every index, message in messages {
    is_corrected = (old reasons)[index] is none and has_correction(messages, message)
    reasons[index] == if is_corrected { some(Reason.corrected) } else { (old reasons)[index] }
  }

  corrections = newest_corrections(messages)
  for index, message in messages {
    if reasons[index] is not none or message.is_correction { continue }
    place = message.place else continue
    serial = message.serial else continue
    correction_age = corrections.get((place.aerodrome, serial)) else continue
    if correction_age - place.age <= correction_reach { reasons[index] = :corrected }
  }
}

// Returns the age of the newest correction for each aerodrome and serial number.
fn newest_corrections(messages: [Message]) -> Map<(Text, Int), Int> {
  claim every message in messages {
    if message.is_correction and message.place is some(place) and message.serial is some(serial) {
      result.get((place.aerodrome, serial)) is some(age) and age <= place.age
    }
  }

  claim every key, age in result {
    any message in messages {
      message.is_correction
        and message.place is some(place)
        and place.aerodrome == key.0
        and place.age == age
        and message.serial == key.1
    }
  }

  var ages = Map<(Text, Int), Int>()
  for message in messages {
    if message.is_correction and message.place is some(place) and message.serial is some(serial) {
      key = (place.aerodrome, serial)
      ages[key] = min(ages.get(key) else place.age, place.age)
    }
  }

  ages
}

fn mark_replaced(messages: [Message], edit reasons: List<Reason?>) {
  require reasons.size == messages.size
  claim reasons.size == messages.size
  claim every index, message in messages {
    is_replaced = (old reasons)[index] is none and any other in 0..messages.size {
      (old reasons)[other] is none and comes_after(messages[other], message)
    }

    reasons[index] == if is_replaced { some(Reason.replaced) } else { (old reasons)[index] }
  }

  claim every index, message in messages {
    if reasons[index] != (old reasons)[index] {
      any other in 0..messages.size {
        reasons[other] is none and comes_after(messages[other], message)
      }
    }
  }

  newest = find_newest(messages, reasons)
  for index, message in messages {
    invariant every at in 0..messages.size {
      is_replaced = at < index
        and (old reasons)[at] is none
        and messages[at].place is some(place)
        and comes_after(messages[newest[place.aerodrome]], messages[at])
      reasons[at] == if is_replaced { some(Reason.replaced) } else { (old reasons)[at] }
    }

    if reasons[index] is not none { continue }
    place = message.place else continue
    if messages[newest[place.aerodrome]].replaces(message) { reasons[index] = :replaced }
  }
}

// Says that `best` is a message of the same airport as `message`, and replaces all that it does.
spec fn is_no_older(best: Message, message: Message) -> Bool {
  best.place is some(here)
    and message.place is some(there)
    and here.aerodrome == there.aerodrome
    and (here.age < there.age
      or (here.age == there.age and match message.serial {
        some(low) => best.serial is some(high) and high >= low
        none => true
      }))
}

// Returns the position of each aerodrome's newest message, among those that are left.
fn find_newest(messages: [Message], reasons: [Reason?]) -> Map<Text, Int> {
  require reasons.size == messages.size
  claim every index, message in messages {
    if reasons[index] is none and message.place is some(place) {
      result.get(place.aerodrome) is some(best)
        and 0 <= best < messages.size
        and reasons[best] is none
        and is_no_older(messages[best], message)
    }
  }

  var newest = Map<Text, Int>()
  for index, message in messages {
    invariant every aerodrome, best in newest {
      0 <= best < index
        and reasons[best] is none
        and messages[best].place is some(place)
        and place.aerodrome == aerodrome
    }

    if reasons[index] is not none { continue }
    place = message.place else continue
    if newest.get(place.aerodrome) is some(best) and not message.outranks(messages[best]) {
      continue
    }

    newest[place.aerodrome] = index
  }

  newest
}

// This and `outranks` compare two messages of one airport.
fn Message.replaces(self, other: Message) -> Bool {
  (some(own), some(others)) = (@place?.age, other.place?.age) else return false
  if own != others { return own < others }
  @serial is some(high) and other.serial is some(low) and high > low
}

// At the same time, one with no serial number replaces nothing, so it mustn't hide one that does.
fn Message.outranks(self, other: Message) -> Bool {
  @replaces(other) or (@place?.age == other.place?.age and other.serial is none)
}
