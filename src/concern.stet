// The things that a dispatcher should know about how a line was read.

// A note only explains. The other levels flag the line.
pub table Level | label: Str       | is_flag: Bool {
  ambiguous     | "!! AMBIGUOUS"   | true
  unreadable    | "!! NOT DECODED" | true
  check         | "!! CHECK"       | true
  note          | "Note"           | false
}

pub table Concern       | level: Level | message: Str {
  coverage_or_depth     | :ambiguous   | "the one group of numbers could be coverage or depth"
  which_end             | :ambiguous   | "the higher runway number is named, so the thirds could run from either end"
  description_or_remark | :ambiguous   | "the last third's words could be one description, or a description and a remark"
  odd_description       | :check       | "a description isn't a standard one, so it's shown as written"
  odd_coverage          | :check       | "a coverage isn't 25, 50, 75 or 100, so the items may be out of order"
  odd_depth             | :check       | "a depth is given for a surface that has none, so the items may be out of order"
  no_descriptions       | :check       | "the descriptions are missing, so the line may be cut short"
  impossible_time       | :check       | "the time of assessment isn't a valid date and time"
  after_blank_line      | :ambiguous   | "the words after the blank line could end the runway line or be a remark"
  one_remark_or_two     | :ambiguous   | "these lines could be one remark, or a standard remark and other text"
  whose_time            | :ambiguous   | "the time could end the remark or begin the runway line"
  which_aerodrome       | :ambiguous   | "the heading and the message name different aerodromes"
  aerodrome_or_text     | :ambiguous   | "the name could be an aerodrome's, or a word of the message before"
  after_other_text      | :check       | "text that isn't understood comes before this line, and may name another aerodrome"
  repeated_runway       | :check       | "this message has more than one line for this runway"
  codes_in_text         | :check       | "text that isn't decoded seems to hold runway condition codes"
  no_runways            | :check       | "this message has no runway line"
  unclosed              | :check       | "the closing bracket is missing, so the message may be cut short"
  unopened              | :check       | "a bracket closes a message that opened none, so a remark's bracket may have split a message"
  wrapped               | :note        | "these lines are read as one"
  read_as_coverage      | :note        | "the one group of numbers is read as coverage, since these surfaces have no depth"
  read_as_depth         | :note        | "the one group of numbers is read as depth, since it isn't a standard coverage"
}

pub fn Concern.doubts_aerodrome(self) -> Bool {
  self is :which_aerodrome | :aerodrome_or_text | :after_other_text
}

// The harm: a doubt about a line is demoted to a note, which neither shows !! nor sets the exit
// code.
pub proof fn only_explanations_are_notes(concern: Concern) {
  claim (concern.level == :note) == (concern is :wrapped | :read_as_coverage | :read_as_depth)
  claim concern.level.label.starts_with("!! ") == (concern.level != :note)
}
