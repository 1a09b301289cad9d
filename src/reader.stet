// Sorts the input's words into reports, one for each message or aerodrome.
import ./draft { Draft }
import ./extent {
  has_lone_word, runway_size, sentence_size, size_after_doubtful_time, starts_paragraph,
}
import ./landmarks { has_runway_and_group, header_at, starts_runway }
import ./remark { decode_sentence }
import ./report { Report }
import ./source { Word, lines_of }

pub fn read_reports(words: [Word]) -> List<Report> {
  var reports = List<Report>(), draft = Draft {}, rest = words, follows_header = false
  var follows_open_text = false, draft_start = 0
  var top = 1                     // the number of the message's first line
  var timeless_size: Int? = none  // of the next runway line, if free text has kept its time
  while not rest.is_empty() {
    var size = 0, may_be_free_text = false
    header = header_at(rest)
    if header is some(found) {
      size = found.word_count
      if found.kind is :closing { draft.close(rest[0]) }
      if not draft.is_continued_by(found) {
        next = draft.successor(found, rest[..size], follows_open_text)

        // A closing bracket is its message's last word, and an envelope is part of no message.
        here = words.size - rest.size
        draft_end = if found.kind is :closing { here + size } else { here }
        reports.append(replace(edit draft, next).finish(words[draft_start..draft_end]))
        draft_start = if found.kind is :routing { here + size } else { draft_end }
        if words.get(draft_start) is some(first) { top = first.line.number }
      }

      draft.add_header(found, rest[..size])
    } else if timeless_size is not none
        or starts_runway(rest)
        or (follows_header and has_runway_and_group(rest)) {
      // With no header, nothing shows that the text above the first runway line is the message's.
      if draft.last_header is none and draft.report.is_other_text() { top = rest[0].line.number }
      size = timeless_size.take() else runway_size(rest, top)
      may_be_free_text = has_lone_word(rest[..size], top)
      draft.add(:runway_line(may_be_free_text), rest[..size])
    } else {
      size = sentence_size(rest, top)
      may_be_free_text = decode_sentence(rest[..size]) is none
      if may_be_free_text {
        timeless_size = size_after_doubtful_time(rest[size - 1], rest[size..], top)
      }

      if timeless_size is none {
        draft.add(if may_be_free_text { :free_text } else { :standard_remarks }, rest[..size])
      } else {
        draft.add(:free_text, rest[..=size])
        draft.add_finding(:whose_time, lines_of(rest[size..size + 2]))
        size += 1
      }
    }

    last = rest[size - 1]
    rest = rest[size..]
    draft.last_line = last.line
    follows_header = header is not none
    follows_open_text = may_be_free_text
      and not last.ends_sentence
      and rest.first() is some(next)
      and not starts_paragraph(last, next, top)
  }

  reports + draft.finish(words[draft_start..])
}
