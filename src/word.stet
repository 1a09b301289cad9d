// A word of the input, which knows the line that it came from.

pub data Line { number: Int, text: Str, has_blank_above: Bool }

pub data Word {
  written: Str,  // as in the input, for quoting
  text: Text,    // in capitals and without its full stop, for matching
  line: Line,
  starts_line: Bool,
  follows_blank_line: Bool,
  ends_sentence: Bool,
}

// The bracket that closes a message becomes a word of its own, with this text.
pub const closing_bracket = ")"

// Says that each word lies on the line of the word before it, unless it's marked as starting one.
pub spec fn marks_each_line(words: [Word]) -> Bool {
  every index in 1..words.size {
    words[index].starts_line or words[index].line == words[index - 1].line
  }
}

// Returns, in full, every line that holds one of the words.
pub fn lines_of(words: [Word]) -> List<Line> {
  claim if marks_each_line(words) {
    every word in words { result.has(word.line) }
  }

  var lines = List<Line>()
  for index, word in words {
    if index == 0 or word.starts_line { lines.push(word.line) }
  }

  lines
}

// Past the last word, this returns "", which matches no keyword.
pub fn text_at(words: [Word], index: Int) -> Str {
  if words.get(index) is some(word) { word.text } else { "" }
}

// Returns the words up to the first line break.
pub fn first_line(words: [Word]) -> [Word] {
  var size = min(1, words.size)
  while size < words.size and not words[size].starts_line { size += 1 }
  words[..size]
}
