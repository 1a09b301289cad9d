// The aerodrome that a message is about.

pub type Aerodrome = not_given | named(Text) | disputed(in_heading: Text, in_message: Text)

// A disputed message belongs to neither of its aerodromes, so this returns none for one.
pub fn Aerodrome.name(self) -> Str? {
  match self {
    :named(name) => name
    :not_given | :disputed(_, _) => none
  }
}

// Returns each aerodrome that the message may be about.
pub fn Aerodrome.candidates(self) -> List<Str> {
  match self {
    :not_given => []
    :named(name) => [name]
    :disputed(in_heading, in_message) => [in_heading, in_message]
  }
}

// This is only for showing and sorting.
pub fn Aerodrome.label(self) -> Text? {
  match self {
    :not_given => none
    :named(name) => name
    :disputed(in_heading, in_message) => "{in_heading} or {in_message}"
  }
}
