// Feeds of several messages that are written from generated values, and the summary that those
// values should give. The expected text comes from none of the decoder's code.
import ./helpers { cells_of }
import ./sample_remark { FreeText, Place, SampleRemark, runway_ends }
import ./sample_runway { SampleRunway, Width, wrap }

// What surrounds a message, from a whole teletype envelope down to just the aerodrome's name.
pub type Envelope = teletype | urgent | correction | brackets | keyword | aerodrome

type Runways = List<SampleRunway> where 1 <= it.size <= 3
type Remarks = List<SampleRemark> where it.size <= 6
type FreeTexts = List<FreeText> where it.size <= 3

pub data SampleMessage {
  envelope: Envelope,
  runways: Runways,
  remarks: Remarks,
  has_full_stops: Bool,  // Without them, each remark has a line of its own.
  free_text: FreeTexts,
}

pub type Messages = List<SampleMessage> where 1 <= it.size <= 4

pub type Layout = wrapped(Width) | double_spaced(Width) | no_breaks

// A message's place in the feed decides its aerodrome and its serial number.
pub const aerodromes = ["EADD", "ESSA", "SWKO", "EFHK"]

// A further line for the message at `place`, which goes ahead of its runway at `index`, or after
// all of them.
pub data ExtraLine { place: Int, index: Int, text: Text }

pub fn write_feed(messages: [SampleMessage], layout: Layout, extra: ExtraLine? = none) -> Text {
  var texts = List<Text>()
  for place, message in messages {
    frame = layout.wrap(envelope_text(message.envelope, place))
    texts.push(
      frame.replace(
        body_marker,
        message.body(layout, if extra?.place == place { extra } else { none }),
      )
    )
  }

  line_break = match layout {
    :wrapped(_) => "\n"
    :double_spaced(_) => "\n\n"
    :no_breaks => " "
  }

  texts.join("\n").replace("\n", line_break)
}

fn Layout.wrap(self, text: Str) -> Text {
  match self {
    :wrapped(width) | :double_spaced(width) =>
      text.lines().map(line => wrap(line, width)).join("\n")
    :no_breaks => text
  }
}

fn SampleMessage.body(self, layout: Layout, extra: ExtraLine?) -> Text {
  var lines = List<Text>()
  for index, runway in @runways { lines.push(layout.wrap(runway.line(runway_ends[index].0))) }
  if extra is some(line) { lines.insert(line.index, layout.wrap(line.text)) }
  remarks = @remarks.map(remark => remark.example().written)

  // Only a full stop or a line break can part DRIFTING SNOW from the remark before it.
  if @has_full_stops or (layout is :no_breaks and @remarks.has(:drifting_snow)) {
    if not remarks.is_empty() { lines.push(layout.wrap(remarks.join(". ") + ".")) }
  } else {
    lines.append(remarks.map(remark => layout.wrap(remark)))
  }

  if not @free_text.is_empty() {
    // Nothing else shows where free text begins, unless it starts the line after a runway's.
    edit last = lines[lines.size - 1]
    if not last.ends_with(".") and (layout is :no_breaks or not remarks.is_empty()) {
      last.add(".")
    }

    lines.push(layout.wrap(@free_text.map(text => text.written).join(" ")))
  }

  lines.join("\n")
}

const body_marker = "<body>"

fn envelope_text(envelope: Envelope, place: Int) -> Text {
  aerodrome = aerodromes[place]
  heading = "SWEA010{place} {aerodrome} 02170100"
  text = "SNOWTAM 010{place}\n{aerodrome}\n{body_marker}"
  match envelope {
    :teletype => "ZCZC\nGG EADBZQZX EADNZQZX\n170100 EADDYNYX\n{heading}\n({text})\nNNNN"
    :urgent => "FF EADBZQZX\n{heading}\n({text}\n)"
    :correction => "{heading} COR\n({text})"
    :brackets => "({text})"
    :keyword => text
    :aerodrome => "{aerodrome}\n{body_marker}"
  }
}

// A landing on the far end of the runway at `index`, in the message at `place`.
pub data FarLanding { place: Int, index: Int }

// Returns what `outline` should make of the feed's summary.
pub fn expected_outline(
  messages: [SampleMessage],
  layout: Layout,
  landing: FarLanding? = none,
) -> List<Text> {
  var lines = List<Text>()
  for place, message in messages {
    lines.push(message.title(place, layout))
    for index, runway in message.runways {
      is_far_end = landing == FarLanding { place, index }
      lines.append(runway_section(runway, index, is_far_end, layout))
      lines.append(message.runway_remarks(index, is_far_end))
    }

    lines.append(message.unreported_runways())
    aprons = message.meanings(:aprons) + message.repeated_text(text => text.names_apron)
    lines.append(
      section("Aprons", if aprons.is_empty() { ["No apron report found"] } else { aprons })
    )
    lines.append(section("Taxiways", message.meanings(:taxiways)))
    lines.append(section("Whole aerodrome", message.meanings(:whole_aerodrome)))
    lines.append(section(free_text_heading, message.free_text.map(text => copy text.written)))
  }

  lines
}

const free_text_heading = "Not decoded, shown as written"

fn section(heading: Str, body: List<Text>) -> List<Text> {
  if body.is_empty() { [] } else { [copy heading] + body }
}

fn SampleMessage.meanings(self, place: Place) -> List<Text> {
  examples = @remarks.map(remark => remark.example())
  examples.filter(example => example.place == place).map(example => example.meaning)
}

// Returns the remarks under a heading that names the near end or the far one.
fn SampleMessage.runway_remarks(self, index: Int, is_far_end: Bool) -> List<Text> {
  other_end = end_name(index, not is_far_end)
  @meanings(:runway(index, is_far_end))
    + @meanings(:runway(index, not is_far_end)).map(meaning => "For {other_end}: {meaning}")
    + @repeated_text(text => text.runway == index)
}

fn SampleMessage.repeated_text(self, belongs: fn(FreeText) -> Bool) -> List<Text> {
  @free_text.filter(belongs).map(text => "Not decoded: {text.written}")
}

// A runway that has remarks but no line goes by the end that its first remark names.
fn SampleMessage.unreported_runways(self) -> List<Text> {
  var lines = List<Text>(), seen = List<Int>()
  for remark in @remarks {
    if remark is :runway(index, is_far_end, _) and index >= @runways.size and not seen.has(index) {
      seen.push(index)
      heading = "Runway {end_name(index, is_far_end)}, no conditions decoded"
      lines.append(section(heading, @runway_remarks(index, is_far_end)))
    }
  }

  lines
}

fn end_name(index: Int, is_far_end: Bool) -> Text {
  if is_far_end { runway_ends[index].1 } else { runway_ends[index].0 }
}

fn SampleMessage.title(self, place: Int, layout: Layout) -> Text {
  serial = match @envelope {
    :aerodrome => ""
    :correction => ", SNOWTAM 010{place} (correction)"
    :teletype | :urgent | :brackets | :keyword => ", SNOWTAM 010{place}"
  }

  var flagged = 0
  for index, runway in @runways {
    if not flags_on(runway, index, layout).is_empty() { flagged += 1 }
  }

  flags = match flagged {
    0 => ""
    1 => ", 1 flag (!!)"
    count => ", {count} flags (!!)"
  }

  "=== {aerodromes[place]}{serial}{flags} ==="
}

fn flags_on(runway: SampleRunway, index: Int, layout: Layout) -> List<Text> {
  var flags = List<Text>()
  if runway.is_ambiguous() {
    flags.push("!! AMBIGUOUS: the one group of numbers could be coverage or depth.")
    if runway.has_odd_percentages() {
      flags.push("!! CHECK: a coverage isn't 25, 50, 75 or 100, so the items may be out of order.")
    }
  }

  written = layout.wrap(runway.line(runway_ends[index].0))
  if layout is :double_spaced(_) and written.cut_last('/').1 is some(last) and last.has('\n') {
    flags.push(
      "!! AMBIGUOUS: the words after the blank line could end the runway line or be a remark."
    )
  }

  flags
}

fn runway_section(
  runway: SampleRunway,
  index: Int,
  is_far_end: Bool,
  layout: Layout,
) -> List<Text> {
  var lines: List<Text> = ["Runway {end_name(index, is_far_end)}, assessed 17 Feb 00:55 UTC"]
  sent = table_of(runway.rows(), index, is_far_end)
  swapped = table_of(runway.swapped_rows(), index, is_far_end)
  lines.append(flags_on(runway, index, layout))
  if runway.is_ambiguous() {
    lines.push("If the numbers are coverage:")
    lines.extend(if runway.has_coverage { sent } else { swapped })
    lines.push("If the numbers are depth:")
    lines.extend(if runway.has_coverage { swapped } else { sent })
  } else {
    lines.append(sent)
  }

  if runway.has_width { lines.push("The codes apply to a width of 30 m") }
  lines
}

fn table_of(rows: [Text], index: Int, is_far_end: Bool) -> List<Text> {
  (first, last) = if is_far_end { (2, 0) } else { (0, 2) }
  [
    "Third|Code|Coverage|Depth|Surface",
    "1 ({end_name(index, is_far_end)} end)|{rows[first]}",
    "2 (middle)|{rows[1]}",
    "3 ({end_name(index, not is_far_end)} end)|{rows[last]}",
  ]
}

// Returns a summary's lines with bars between their columns. It leaves out what depends on how the
// feed was laid out: the notes, the lines that are quoted for a concern, and line numbers.
pub fn outline(printed: Str) -> List<Text> {
  var lines = List<Text>()
  for block in printed.split_text("\n\n") {
    for line in block.lines().map(indented => indented.trim()) {
      if line.starts_with("line ") {
        if block.starts_with(free_text_heading) { lines.push(line.cut_text(": ").1 else line) }
      } else if not line.starts_with("Note: ") {
        lines.push(cells_of(line).join("|"))
      }
    }
  }

  lines
}
