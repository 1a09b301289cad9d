// Divides the input's words into messages, and each of those into headers, runway lines and
// sentences.
import ./draft { Draft, Piece }
import ./extent { has_lone_word, runway_size, sentence_size, size_after_doubtful_time }
import ./landmarks { Header, has_runway_and_group, header_at, starts_runway }
import ./passage { Passage }
import ./remark { decode_sentence }
import ./report { Report }
import ./word { Word, lines_of }

// What was read last. Open text is a sentence that may not have ended yet.
type Previous = header | open_text | other

type Reader {
  rest: Passage,         // the words that haven't been read
  from_message: [Word],  // the words from the start of the draft's message to the end of the input
  draft: Draft = Draft(),
  previous: Previous = :other,
  reports: List<Report> = [],
}

// Returns a report for each message or aerodrome.
pub fn read_reports(words: [Word]) -> List<Report> {
  var reader = Reader { rest: Passage(words), from_message: words }
  while not reader.rest.words.is_empty() {
    if header_at(reader.rest.words) is some(header) {
      reader.read_header(header)
    } else if reader.is_at_runway_line() {
      reader.read_runway_line()
    } else {
      reader.read_sentence()
    }
  }

  reader.end_message()
  take reader.reports
}

fn Reader.read_header(edit self, header: Header) {
  (words, after) = (@rest.words[..header.word_count], @rest.words[header.word_count..])
  match header.kind {
    // An envelope is part of no message.
    :routing => {
      @end_message()
      @begin_message(after)
    }

    // A closing bracket is its message's last word.
    :closing => {
      @draft.close(words[0])
      @rest = @rest.after(words.size)
      @end_message()
      @begin_message(after)
    }
    :heading | :snowtam | :aerodrome => {
      if not @draft.is_continued_by(header) {
        @end_message(@draft.successor(header, words, @previous is :open_text))
        @begin_message(@rest.words)
      }

      @draft.add_header(header, words)
      @rest = @rest.after(words.size)
    }
  }

  @previous = :header
}

fn Reader.is_at_runway_line(self) -> Bool {
  starts_runway(@rest.words) or (@previous is :header and has_runway_and_group(@rest.words))
}

fn Reader.read_runway_line(edit self, known_size: Int? = none) {
  // With no header, nothing shows that the text above the first runway line is the message's, so
  // that text says nothing about its spacing.
  if @draft.has_only_free_text() { @rest = Passage(@rest.words) }
  size = known_size else runway_size(@rest)
  @add(:runway_line(has_lone_word(@rest.first(size))), size)
}

// If the sentence keeps a time that could be a runway's, this goes on to read that runway's line,
// which might not be recognized without its time.
fn Reader.read_sentence(edit self) {
  size = sentence_size(@rest)
  if decode_sentence(@rest.words[..size]) is not none {
    @add(:standard_remarks, size)
  } else if size_after_doubtful_time(@rest, size) is some(line_size) {
    time_and_runway = @rest.words[size..size + 2]
    @add(:free_text, size + 1)
    @draft.add_finding(:whose_time, lines_of(time_and_runway))
    @read_runway_line(line_size)
  } else {
    @add(:free_text, size)
  }
}

// Adds the next `size` words to the draft, and moves past them.
fn Reader.add(edit self, piece: Piece, size: Int) {
  @draft.add(piece, @rest.words[..size])

  // A word that joined the last description may be free text after all.
  is_open = piece is :free_text | :runway_line(true)
    and not @rest.words[size - 1].ends_sentence
    and size < @rest.words.size
    and not @rest.starts_paragraph(size)
  @previous = if is_open { :open_text } else { :other }
  @rest = @rest.after(size)
}

fn Reader.begin_message(edit self, words: [Word]) {
  from words

  @from_message = words
  @rest = Passage(words)
}

// Ends the message at the last word that was read.
fn Reader.end_message(edit self, take next: Draft = Draft()) {
  from next

  words = @from_message[..@from_message.size - @rest.words.size]
  @reports.append(replace(edit @draft, next).finish(words))
}
