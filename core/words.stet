// Splits text into words, which are the pieces that a line may never divide.

import unicode
import extra/ucd/breaks

// The bytes `start..end` of a text. A blank line is an empty word.
pub data Word { start: Size, end: Size } where start <= end

// The words between two line breaks that the author typed.
pub type Passage = List<Word>

// Returns the text's passages, in order. White space at either end of the text is left out, so a
// blank text has none.
pub fn passages(text: Str) -> List<Passage> {
  var finished = List<Passage>(), words = Passage()
  var token_start: Size? = none
  for (at, c) in unicode.char_indices(text) {
    if not is_gap(c) {
      if token_start is none { token_start = at }
      continue
    }

    if token_start.take() is some(start) { add_words(edit words, text, start, at) }
    if not is_line_break(c) or (c == '\n' and text[..at].ends_with("\r")) { continue }
    if words.is_empty() {
      if finished.is_empty() { continue }
      words.push(Word { start: at, end: at })
    }

    finished.push(replace(edit words, []))
  }

  if token_start is some(start) { add_words(edit words, text, start, text.size) }
  if not words.is_empty() { finished.push(words) }
  while finished.last() is some([word]) and word.start == word.end { _ = finished.pop() }
  finished
}

// Adds the words of `text[start..end]`, which has no gaps. That's nearly always a single word.
fn add_words(edit words: List<Word>, text: Str, start: Size, end: Size) {
  token = text[start..end]
  var word_start = start
  if not token.is_ascii() {
    for segment in breaks.wrap_segments(token) {
      // `last` reads every character that it's given, so it only gets enough bytes for one.
      before = token[..segment.offset].last_bytes(4).chars.last() else continue
      after = token[segment.offset..].chars.first() else continue
      if separates_words(before) or separates_words(after) {
        words.push(Word { start: word_start, end: start + segment.offset })
        word_start = start + segment.offset
      }
    }
  }

  words.push(Word { start: word_start, end })
}

// Unicode also lets a line end after a hyphen or a slash, and between Korean syllables or katakana.
// Those would split a word, so only the breaks beside one of these characters are used.
fn separates_words(c: Char) -> Bool {
  c is '—' | '\u{200b}'
    or unicode.script(c) is :han | :hiragana
    or (unicode.char_width(c) == 2 and unicode.is_punctuation_or_symbol(c))
}

// White space that a line may end at, which is all but the no-break spaces.
fn is_gap(c: Char) -> Bool { c.is_space() and c is not '\u{a0}' | '\u{2007}' | '\u{202f}' }

fn is_line_break(c: Char) -> Bool { c is '\n'..='\r' | '\u{85}' | '\u{2028}' | '\u{2029}' }
