// Decodes whole feeds, to see that everything lands under its own aerodrome and runway.
import ./sample_feed { Layout, Messages, expected_outline, outline, write_feed }
import ./sample_runway { decode }

test "everything in a feed is shown under its own aerodrome and runway" (
  messages: Messages,
  layout: Layout,
) {
  expect outline(decode(write_feed(messages, layout))) == expected_outline(messages)
}
