// Says what one word looks like, whatever is around it.

pub fn is_number(text: Str) -> Bool {
  not text.is_empty() and text.bytes.all(byte => byte.is_digit())
}

pub fn is_digits(text: Str, count: Int) -> Bool { text.size == count and is_number(text) }

pub fn is_letters(text: Str, count: Int) -> Bool {
  text.size == count and text.bytes.all(byte => byte.is_letter())
}

// Recognizes the first word of an abbreviated heading, such as SWEA0149.
pub fn is_heading(text: Str) -> Bool {
  text.starts_with("SW")
    and text.is_ascii()
    and text.size == 8
    and is_letters(text[..4], 4)
    and is_number(text[4..])
}

pub fn is_like_time(text: Str) -> Bool {
  text.size >= 6 and text.bytes.count(byte => byte.is_digit()) >= 6 and not text.has('/')
}

pub spec fn is_numeral(text: [u8]) -> Bool {
  text.size > 0 and every byte in text { '0' <= byte <= '9' }
}

// A code, a coverage or a depth, for one third.
pub spec fn is_figure(text: [u8]) -> Bool { text == "NR" or is_numeral(text) }

pub spec fn are_figures(text: [u8]) -> Bool {
  text.has('/') and every part in text.parts('/') { is_figure(part) }
}

pub fn is_value(text: Str) -> Bool {
  claim result == is_figure(text.bytes)

  text == "NR" or is_number(text)
}

pub fn is_group(text: Str) -> Bool {
  claim result == are_figures(text.bytes)

  text.has('/') and text.split('/').all(part => is_value(part))
}

pub fn is_like_codes(text: Str) -> Bool {
  is_group(text)
    and text != "NR/NR/NR"
    and text.count("/") == 2
    and text.split('/').all(part => part.size == 1 or part == "NR")
}
