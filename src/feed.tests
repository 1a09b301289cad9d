// Decodes whole feeds, to see that everything lands under its own aerodrome and runway.
import ./sample_feed { Layout, Messages, expected_outline, outline, write_feed }
import ./sample_runway { decode, descriptions, wrap }

test "everything in a feed is shown under its own aerodrome and runway" (
  messages: Messages,
  layout: Layout,
) {
  expect outline(decode(write_feed(messages, layout))) == expected_outline(messages, layout)
}

// Here a line break may fall anywhere, even between a runway's last word and what follows it.
test "a message that's wrapped as one paragraph never has a description cut short unflagged" {
  description = each(descriptions.filter(words => words.has(' ')))
  next = each(
    "RWY 09L LOOSE SAND.",
    "35 DRIFTING SNOW.",
    "02170135 09R 6/6/6 DRY/DRY/DRY",
    "ESSA 02170135 09R 6/6/6 DRY/DRY/DRY",
    ") (SNOWTAM 0002 ESSA",
  )
  line_break = each("\n", "\n\n")
  message = "EADD 02170055 09L 1/1/1 ICE/ICE/{description} {next}"
  for width in 1..=message.size {
    printed = decode(wrap(message, width).replace("\n", line_break))
    section = printed.split_text("\n\n")[1]
    expect section.contains("!! AMBIGUOUS")
      or "{section}\n".contains("  {description.lower_ascii()}\n")
  }
}
