// Decides which messages a briefing sets aside. Each step makes a pass or two over the feed, since
// one airport may have all of its messages.
import ./placing { Place }

// All that the decision goes by.
pub data Message { place: Place?, serial: Int?, is_correction: Bool, wording: Text }

pub type Reason = repeat | corrected | replaced

// Returns, for each message, the reason to set it aside, or none if it's to be printed.
pub fn sift(messages: [Message]) -> List<Reason?> {
  var reasons = find_repeats(messages)
  mark_corrected(messages, edit reasons)
  mark_replaced(messages, edit reasons)
  reasons
}

fn find_repeats(messages: [Message]) -> List<Reason?> {
  var reasons = List<Reason?>.filled(messages.size, none), seen = Set<(Text, Text)>()
  for index, message in messages {
    place = message.place else continue
    key = (place.aerodrome, message.wording)
    if seen.has(key) { reasons[index] = :repeat } else { seen.add(key) }
  }

  reasons
}

fn mark_corrected(messages: [Message], edit reasons: List<Reason?>) {
  var corrections = Set<(Text, Int)>()
  for message in messages {
    if message.is_correction and message.place is some(place) and message.serial is some(serial) {
      corrections.add((place.aerodrome, serial))
    }
  }

  for index, message in messages {
    if reasons[index] is not none or message.is_correction { continue }
    place = message.place else continue
    serial = message.serial else continue
    if corrections.has((place.aerodrome, serial)) { reasons[index] = :corrected }
  }
}

fn mark_replaced(messages: [Message], edit reasons: List<Reason?>) {
  var newest = Map<Text, Issue>()
  for index, message in messages {
    if reasons[index] is not none { continue }
    place = message.place else continue
    issue = Issue { age: place.age, serial: message.serial }
    if newest.get(place.aerodrome) is some(best) and not issue.outranks(best) { continue }
    newest[place.aerodrome] = issue
  }

  for index, message in messages {
    if reasons[index] is not none { continue }
    place = message.place else continue
    issue = Issue { age: place.age, serial: message.serial }
    if newest[place.aerodrome].replaces(issue) { reasons[index] = :replaced }
  }
}

// Where a message comes among those of its airport.
data Issue { age: Int, serial: Int? }

fn Issue.replaces(self, other: Issue) -> Bool {
  if @age != other.age { return @age < other.age }
  @serial is some(own) and other.serial is some(others) and own > others
}

// At the same time, one with no serial number replaces nothing, so it mustn't hide one that does.
fn Issue.outranks(self, other: Issue) -> Bool {
  @replaces(other) or (@age == other.age and other.serial is none)
}
