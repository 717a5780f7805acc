// Splits text into words, which are the pieces that a line may never divide. White space always
// divides words, and words/line_ends.stet has the rules for where else they divide.

part words/graphemes, words/line_ends, words/spec, words/proofs

import unicode
import ./characters {
  clings_to_next, clings_to_previous, is_chinese_or_japanese, is_direction_mark, is_full_width,
  is_gap, is_korean_letter, is_latin_or_digit, is_line_break, is_numeral, is_unit, is_wide_sign,
  separates_words, spells_words, zero_width_space,
}

// The bytes `start..end` of a text. A blank line is an empty word.
pub data Word { start: Size, end: Size } where start <= end

// The words between two line breaks that the author typed.
pub type Passage = List<Word>

// Returns the text's passages, in order. White space at either end of the text is left out, so a
// blank text has none.
pub fn passages(text: Str) -> List<Passage> {
  claim are_passages(text, result)
  claim if result.last() is some(last) {
    is_last(text, last[last.size - 1])
  } else {
    is_blank(text, 0, text.size)
  }

  var finished = List<Passage>(), words = Passage()
  var start = stretch_end(text, 0, of_gaps: true)
  while start < text.size {
    decreases text.size - start
    invariant are_passages(text, finished) and is_open(text, finished, words, start)
    invariant start < text.size or (finished.is_empty() and words.is_empty())

    end = stretch_end(text, start, of_gaps: false)
    add_words(edit words, text, start, end)
    start = stretch_end(text, end, of_gaps: true)
    if start == text.size { break }

    for at in end..start {
      invariant are_passages(text, finished) and is_open(text, finished, words, at)
      invariant finished.size > 0 or words.size > 0

      if not breaks_line(text, at) { continue }
      if words.is_empty() { words.push(Word { start: at, end: at }) }
      finished.push(replace(edit words, []))
    }
  }

  if not words.is_empty() { finished.push(words) }
  finished
}

// Returns where the white space that starts at `start` ends, or else where the next of it starts.
inline fn stretch_end(text: Str, start: Size, of_gaps: Bool) -> Size {
  proved require text.is_boundary(start)

  claim start <= result and text.is_boundary(result)
  claim if of_gaps { is_blank(text, start, result) } else { is_solid(text, start, result) }
  claim result == text.size or is_gap_at(text, result) != of_gaps

  var end = start
  while text.bytes.decode_char(end) is some((c, size)) and is_gap(c) == of_gaps {
    decreases text.size - end

    proof char_is_whole(text, end)
    end += size
  }

  end
}

// Says whether a line break starts at this byte. A CR LF is one line break.
inline fn breaks_line(text: Str, at: Size) -> Bool {
  claim result == is_break_at(text, at)

  text.bytes.decode_char(at) is some((c, _))
    and is_line_break(c)
    and not (c == '\n' and at > 0 and text[at - 1] == '\r')
}

// Adds the words of `text[start..end]`, which has no gaps. That's nearly always a single word.
fn add_words(edit words: List<Word>, text: Str, start: Size, end: Size) {
  require start < end
  proved require is_solid(text, start, end) and may_end_line(text, end)
  proved require is_passage(text, words)
  proved require if words.last() is some(last) { is_followed_at(text, last, start) }

  spec first_start = (old words).first()?.start else start

  claim words.size > 0 and is_passage(text, words)
  claim words[0].start == first_start < words[0].end
  claim words[words.size - 1].start < words[words.size - 1].end == end

  token = text[start..end]
  var word_start = start

  // A separator takes three bytes or more, and needs something to separate.
  if token.size > 3 and not token.is_ascii() {
    survey = Survey(token)
    var previous: Grapheme? = none, at = start
    for letters in unicode.graphemes(survey.visible else token) {
      invariant start <= word_start <= at <= end
      invariant survey.visible is not none or at + _rest.rest.size == end
      invariant text.is_boundary(at) and text.is_boundary(word_start)
      invariant if previous is some(before) {
        word_start <= before.start and before.end == at and is_grapheme(text, before)
      }

      invariant is_passage(text, words)
      invariant if words.last() is some(last) {
        is_followed_at(text, last, word_start) and words[0].start == first_start < words[0].end
      } else {
        word_start == first_start
      }

      next = survey.grapheme_end(text, at, end, letters)
      grapheme = read_grapheme(text, at, next, survey.is_korean)
      if previous is some(before) and is_word_boundary(text, before, grapheme) {
        words.push(Word { start: word_start, end: at })
        word_start = at
      }

      previous = grapheme
      at = next
    }
  }

  words.push(Word { start: word_start, end })
}
