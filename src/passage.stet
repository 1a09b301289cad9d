// A run of the input's words, which knows where a blank line begins a paragraph of its message.
import ./word { Word }

pub type Passage { pub readonly words: [Word], first_line_number: Int }

// Takes the first of these words for the first of a message.
pub fn Passage.new(words: [Word]) -> Passage {
  Passage { words, first_line_number: words.first()?.line.number else 1 }
}

pub fn Passage.first(self, count: Int) -> Passage { Passage { ..self, words: @words[..count] } }

pub fn Passage.after(self, count: Int) -> Passage { Passage { ..self, words: @words[count..] } }

// In a double-spaced message, a blank line means no more than a line break. So it counts for more
// only after two of the message's own lines that have none between them.
pub fn Passage.starts_paragraph(self, index: Int) -> Bool {
  line_above = @words[index - 1].line
  @words[index].follows_blank_line
    and line_above.number > @first_line_number
    and not line_above.has_blank_above
}
