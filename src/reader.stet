// Sorts the input's words into reports, one for each message or aerodrome.
import ./draft { Draft }
import ./extent { has_lone_word, runway_size, sentence_size, size_after_doubtful_time }
import ./landmarks { has_runway_and_group, header_at, starts_runway }
import ./passage { Passage }
import ./remark { decode_sentence }
import ./report { Report }
import ./source { Word, lines_of }

pub fn read_reports(words: [Word]) -> List<Report> {
  var reports = List<Report>(), draft = Draft {}, rest = Passage(words), follows_header = false
  var follows_open_text = false, draft_start = 0
  var timeless_size: Int? = none  // of the next runway line, if free text has kept its time
  while not rest.words.is_empty() {
    var size = 0, may_be_free_text = false
    header = header_at(rest.words)
    if header is some(found) {
      size = found.word_count
      if found.kind is :closing { draft.close(rest.words[0]) }
      if not draft.is_continued_by(found) {
        next = draft.successor(found, rest.words[..size], follows_open_text)

        // A closing bracket is its message's last word, and an envelope is part of no message.
        here = words.size - rest.words.size
        draft_end = if found.kind is :closing { here + size } else { here }
        reports.append(replace(edit draft, next).finish(words[draft_start..draft_end]))
        draft_start = if found.kind is :routing { here + size } else { draft_end }
        rest = Passage(rest.words)
      }

      draft.add_header(found, rest.words[..size])
    } else if timeless_size is not none
        or starts_runway(rest.words)
        or (follows_header and has_runway_and_group(rest.words)) {
      // With no header, nothing shows that the text above the first runway line is the message's.
      if draft.last_header is none and draft.report.is_other_text() { rest = Passage(rest.words) }
      size = timeless_size.take() else runway_size(rest)
      may_be_free_text = has_lone_word(rest.first(size))
      draft.add(:runway_line(may_be_free_text), rest.words[..size])
    } else {
      size = sentence_size(rest)
      may_be_free_text = decode_sentence(rest.words[..size]) is none
      if may_be_free_text { timeless_size = size_after_doubtful_time(rest, size) }
      if timeless_size is none {
        draft.add(if may_be_free_text { :free_text } else { :standard_remarks }, rest.words[..size])
      } else {
        draft.add(:free_text, rest.words[..=size])
        draft.add_finding(:whose_time, lines_of(rest.words[size..size + 2]))
        size += 1
      }
    }

    last = rest.words[size - 1]
    draft.last_line = last.line
    follows_header = header is not none
    follows_open_text = may_be_free_text
      and not last.ends_sentence
      and size < rest.words.size
      and not rest.starts_paragraph(size)
    rest = if header?.kind is some(:routing | :closing) {
      Passage(rest.words[size..])
    } else {
      rest.after(size)
    }
  }

  reports + draft.finish(words[draft_start..])
}
