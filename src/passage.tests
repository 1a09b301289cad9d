import ./source { split_words }

test "a blank line begins a paragraph only below two of the message's own lines" {
  words = split_words("ZCZC\nEADD\n\nICE")
  expect Passage(words).starts_paragraph(2) and Passage(words).after(1).starts_paragraph(1)
  expect not Passage(words[1..]).starts_paragraph(1)
  expect not Passage(split_words("ZCZC\n\nEADD\n\nICE")).starts_paragraph(2)
}
