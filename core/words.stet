// Splits text into words, which are the pieces that a line may never divide.

part words/spec, words/proofs

import unicode
import ./characters {
  clings_to_next, clings_to_previous, is_chinese_or_japanese, is_direction_mark, is_full_width,
  is_gap, is_korean_letter, is_latin_or_digit, is_line_break, is_numeral, is_unit, is_wide_sign,
  separates_words, spells_words, zero_width_space,
}

// The bytes `start..end` of a text. A blank line is an empty word.
pub data Word { start: Size, end: Size } where start <= end

// The words between two line breaks that the author typed.
pub type Passage = List<Word>

// The bytes `start..end` of a text, which a reader sees as one character. After any direction marks
// comes its `first` character, and any others are in `rest..end`.
data Grapheme { start: Size, end: Size, first: Char, rest: Size, is_separator: Bool = false }
  where start < rest <= end

// Returns the text's passages, in order. White space at either end of the text is left out, so a
// blank text has none.
pub fn passages(text: Str) -> List<Passage> {
  claim are_passages(text, result)
  claim if result.last() is some(last) {
    is_last(text, last[last.size - 1])
  } else {
    is_blank(text, 0, text.size)
  }

  var finished = List<Passage>(), words = Passage()
  var start = stretch_end(text, 0, of_gaps: true)
  while start < text.size {
    decreases text.size - start
    invariant are_passages(text, finished) and is_open(text, finished, words, start)
    invariant start < text.size or (finished.is_empty() and words.is_empty())

    end = stretch_end(text, start, of_gaps: false)
    add_words(edit words, text, start, end)
    start = stretch_end(text, end, of_gaps: true)
    if start == text.size { break }

    for at in end..start {
      invariant are_passages(text, finished) and is_open(text, finished, words, at)
      invariant finished.size > 0 or words.size > 0

      if not breaks_line(text, at) { continue }
      if words.is_empty() { words.push(Word { start: at, end: at }) }
      finished.push(replace(edit words, []))
    }
  }

  if not words.is_empty() { finished.push(words) }
  finished
}

// Returns where the white space that starts at `start` ends, or else where the next of it starts.
inline fn stretch_end(text: Str, start: Size, of_gaps: Bool) -> Size {
  proved require text.is_boundary(start)

  claim start <= result and text.is_boundary(result)
  claim if of_gaps { is_blank(text, start, result) } else { is_solid(text, start, result) }
  claim result == text.size or is_gap_at(text, result) != of_gaps

  var end = start
  while text.bytes.decode_char(end) is some((c, size)) and is_gap(c) == of_gaps {
    decreases text.size - end

    proof char_is_whole(text, end)
    end += size
  }

  end
}

// Says whether a line break starts at this byte. A CR LF is one line break.
inline fn breaks_line(text: Str, at: Size) -> Bool {
  claim result == is_break_at(text, at)

  text.bytes.decode_char(at) is some((c, _))
    and is_line_break(c)
    and not (c == '\n' and at > 0 and text[at - 1] == '\r')
}

// Adds the words of `text[start..end]`, which has no gaps. That's nearly always a single word.
fn add_words(edit words: List<Word>, text: Str, start: Size, end: Size) {
  require start < end
  proved require is_solid(text, start, end) and may_end_line(text, end)
  proved require is_passage(text, words)
  proved require if words.last() is some(last) { is_followed_at(text, last, start) }

  spec first_start = (old words).first()?.start else start

  claim words.size > 0 and is_passage(text, words)
  claim words[0].start == first_start < words[0].end
  claim words[words.size - 1].start < words[words.size - 1].end == end

  token = text[start..end]
  var word_start = start

  // A separator takes three bytes or more, and needs something to separate.
  if token.size > 3 and not token.is_ascii() {
    var is_korean = false, has_marks = false
    for c in token.chars {
      is_korean = is_korean or is_korean_letter(c)
      has_marks = has_marks or is_direction_mark(c)
    }

    // A direction mark would divide the grapheme that it's in, so they're found without the marks.
    // Each mark then goes with the character after it.
    unmarked: Text? = if has_marks { without_direction_marks(token) } else { none }
    var previous: Grapheme? = none, at = start
    for letters in unicode.graphemes(unmarked else token) {
      invariant start <= word_start <= at <= end and (has_marks or at + _rest.rest.size == end)
      invariant text.is_boundary(at) and text.is_boundary(word_start)
      invariant if previous is some(before) {
        word_start <= before.start and before.end == at and is_grapheme(text, before)
      }

      invariant is_passage(text, words)
      invariant if words.last() is some(last) {
        is_followed_at(text, last, word_start) and words[0].start == first_start < words[0].end
      } else {
        word_start == first_start
      }

      next = at + if has_marks { size_with_marks(text[at..end], letters) } else { letters.size }
      grapheme = read_grapheme(text, at, next, is_korean)
      if previous is some(before) and is_word_boundary(text, before, grapheme) {
        words.push(Word { start: word_start, end: at })
        word_start = at
      }

      previous = grapheme
      at = next
    }
  }

  words.push(Word { start: word_start, end })
}

fn without_direction_marks(text: Str) -> Text {
  var unmarked = ""
  for c in text.chars {
    if not is_direction_mark(c) { unmarked.push_char(c) }
  }

  unmarked
}

// Returns the size of the grapheme that starts the text, with the direction marks before and in it.
fn size_with_marks(text: Str, grapheme: Str) -> Size {
  claim result <= text.size and text.is_boundary(result)

  var size: Size = 0
  for _ in grapheme.chars {
    size = next_visible(text, size)?.1 else panic("the text has the grapheme's characters")
  }

  size
}

// Looks a grapheme up once, for the breaks on both sides of it.
inline fn read_grapheme(text: Str, start: Size, end: Size, is_korean: Bool) -> Grapheme {
  proved require text.is_boundary(start)
  require text.is_boundary(end)

  claim result.start == start and result.end == end and is_grapheme(text, result)

  prove every c: Char {
    if is_direction_mark(c) { not spells_words(c) }
  }

  (first, rest) = next_visible(text, start) else panic("a grapheme has a character")
  grapheme = Grapheme { start, end, first, rest }
  Grapheme { ..grapheme, is_separator: is_separator(text, grapheme, is_korean) }
}

// A letter with a stray skin tone after it is one grapheme, and is still part of its word.
inline fn is_separator(text: Str, grapheme: Grapheme, is_korean: Bool) -> Bool {
  proved require text.is_boundary(grapheme.rest)

  grapheme.has(text, c => separates_words(c) and not (is_korean and is_wide_sign(c)))
    and not grapheme.has(text, spells_words)
    and not (is_full_width(grapheme.first) and is_mark_in_word(text, grapheme))
}

// Says whether one of the grapheme's characters passes a test. Most have only one.
inline fn Grapheme.has(self, text: Str, test: fn(Char) -> Bool) -> Bool {
  proved require text.is_boundary(@rest)

  test(@first) or find_char(text, @rest, @end, test) is not none
}

// Says whether a line may end between two graphemes.
fn is_word_boundary(text: Str, before: Grapheme, after: Grapheme) -> Bool {
  proved require is_grapheme(text, before)
    and is_grapheme(text, after)
    and before.end == after.start
  proved require is_solid(text, before.start, after.end)

  claim if result { may_divide(text, after.start) }

  if not before.is_separator and not after.is_separator { return false }

  is_invited = before.first == zero_width_space and before.rest == before.end
  not before.has(text, clings_to_next)
    and not after.has(text, c => clings_to_previous(c, is_invited))
    and not (is_numeral(before.first) and is_unit(after.first))
    and (is_invited or not strands_sign(text, before, after))
}

// Says whether a line that ended here would strand one of the symbols that Chinese and Japanese use
// as punctuation.
fn strands_sign(text: Str, before: Grapheme, after: Grapheme) -> Bool {
  (before.first == '＜' and sign_clings(after.first, last_base(text[..before.start])))
    or (after.first is '＞' | '~' | '\u{ff5e}' | '_' | '＿'
      and sign_clings(before.first, next_visible(text, after.end)?.0))
}

// `across` is the sign's neighbor across the break, and `behind` is its other one. A wide sign
// counts too, so that ～～ and 」＞ stay together.
fn sign_clings(across: Char, behind: Char?) -> Bool {
  is_chinese_or_japanese(across)
    or is_wide_sign(across)
    or (behind is some(other) and is_chinese_or_japanese(other))
}

// Says whether a full-width mark is within a word or a number, as in Q＆A, 10：30 or
// ジャン＝ポール.
fn is_mark_in_word(text: Str, mark: Grapheme) -> Bool {
  before = text[..mark.start].last_bytes(4).chars.last() else return false
  (after, _) = next_visible(text, mark.rest) else return false
  if is_word_with(before, mark.first) and is_word_with(after, mark.first) { return true }
  joins_latin(mark.first)
    and is_latin_or_digit(after)
    and last_base(text[..mark.start]) is some(base)
    and is_latin_or_digit(base)
}

// Returns the first character from `start` on that isn't a direction mark, and where it ends.
inline fn next_visible(text: Str, start: Size) -> (Char, Size)? {
  claim if text.is_boundary(start) and result is some((c, end)) {
    text.is_boundary(end) and starts_with_visible(text, start, c, end)
  }

  var at = start
  while text.bytes.decode_char(at) is some((c, size)) {
    decreases text.size - at
    invariant start <= at and not has_visible(text, start, at)

    proof char_is_whole(text, at)
    if not is_direction_mark(c) { return (c, at + size) }
    at += size
  }

  none
}

// Returns the last character that's neither an accent nor a direction mark.
fn last_base(text: Str) -> Char? {
  var end = text.size
  while text[..end].last_bytes(4).chars.last() is some(c) {
    decreases end

    if unicode.category(c) != :nonspacing_mark and not is_direction_mark(c) { return c }
    end -= c.utf8_size()
  }

  none
}

fn joins_latin(mark: Char) -> Bool { mark is '＆' | '＠' | '＃' | '＋' | '＿' }

// Most marks only join full-width letters and digits, since Chinese puts them between narrow ones
// where English would have a space, as in "tea，cake" or "1，2，3".
fn is_word_with(c: Char, mark: Char) -> Bool {
  spells_words(c)
    and (is_full_width(c) or mark == '＝' or (mark is '\u{ff0e}' | '：' and unicode.is_digit(c)))
}

// Returns where the first character in `start..end` that passes a test is.
inline fn find_char(text: Str, start: Size, end: Size, test: fn(Char) -> Bool) -> Size? {
  proved require text.is_boundary(start)

  claim if result is some(at) {
    start <= at < end and char_at(text, at) is some(c) and test(c)
  } else {
    every at in start..end {
      if char_at(text, at) is some(c) { not test(c) }
    }
  }

  var at = start
  while at < end and text.bytes.decode_char(at) is some((c, size)) {
    decreases end - at
    invariant start <= at and text.is_boundary(at)

    if test(c) { return at }
    proof char_is_whole(text, at)
    at += size
  }

  none
}
