// Splits text into words, which are the pieces that a line may never divide.

import unicode

const small_kana = "ぁぃぅぇぉっゃゅょゎゕゖァィゥェォッャュョヮヵヶ"

// The bytes `start..end` of a text. A blank line is an empty word.
pub data Word { start: Size, end: Size } where start <= end

// The words between two line breaks that the author typed.
pub type Passage = List<Word>

// Returns the text's passages, in order. White space at either end of the text is left out, so a
// blank text has none.
pub fn passages(text: Str) -> List<Passage> {
  var finished = List<Passage>(), words = Passage()
  var token_start: Size? = none
  for (at, c) in unicode.char_indices(text) {
    if not is_gap(c) {
      if token_start is none { token_start = at }
      continue
    }

    if token_start.take() is some(start) { add_words(edit words, text, start, at) }
    if not is_line_break(c) or (c == '\n' and text[..at].ends_with("\r")) { continue }
    if words.is_empty() {
      if finished.is_empty() { continue }
      words.push(Word { start: at, end: at })
    }

    finished.push(replace(edit words, []))
  }

  if token_start is some(start) { add_words(edit words, text, start, text.size) }
  if not words.is_empty() { finished.push(words) }
  while finished.last() is some([word]) and word.start == word.end { _ = finished.pop() }
  finished
}

// Adds the words of `text[start..end]`, which has no gaps. That's nearly always a single word.
fn add_words(edit words: List<Word>, text: Str, start: Size, end: Size) {
  token = text[start..end]
  var word_start = start
  if not token.is_ascii() {
    var at = start, previous: Str? = none
    for grapheme in unicode.graphemes(token) {
      if previous is some(before) and is_word_boundary(before, grapheme) {
        words.push(Word { start: word_start, end: at })
        word_start = at
      }

      previous = grapheme
      at += grapheme.size
    }
  }

  words.push(Word { start: word_start, end })
}

// Says whether a line may end between two graphemes that have no space between them.
fn is_word_boundary(before: Str, after: Str) -> Bool {
  (is_separator(before) or is_separator(after))
    and not before.chars.any(clings_to_next)
    and not after.chars.any(clings_to_previous)
}

// A letter with a stray skin tone after it is one grapheme, and is still part of its word.
fn is_separator(grapheme: Str) -> Bool {
  grapheme.chars.any(separates_words) and not grapheme.chars.any(spells_words)
}

// A letter or a digit, in a script that doesn't wrap between characters.
fn spells_words(c: Char) -> Bool {
  unicode.script(c) is not :han | :hiragana and (unicode.is_letter(c) or unicode.is_digit(c))
}

// Hyphens, slashes, Korean syllables and katakana aren't among these, though browsers end lines
// beside them, because that would split a word.
fn separates_words(c: Char) -> Bool {
  c is '—' | '\u{200b}'
    or unicode.script(c) is :han | :hiragana
    or (unicode.char_width(c) == 2 and unicode.is_punctuation_or_symbol(c))
    or makes_emoji(c)
}

// The mark that turns a narrow symbol into an emoji, and the halves of a flag.
fn makes_emoji(c: Char) -> Bool { c is '\u{fe0f}' | '\u{1f1e6}'..='\u{1f1ff}' }

// A line can't end with one of these.
fn clings_to_next(c: Char) -> Bool {
  is_glue(c) or unicode.category(c) is :open_punctuation | :initial_punctuation | :currency_symbol
}

// A line can't start with one of these. The modifier letters include the marks that lengthen or
// repeat a Japanese syllable.
fn clings_to_previous(c: Char) -> Bool {
  is_glue(c)
    or c == '\u{200b}'
    or small_kana.chars.has(c)
    or unicode.category(c) is :close_punctuation | :final_punctuation | :other_punctuation
      | :dash_punctuation | :modifier_letter
}

// Straight quotes are here because they might either open or close.
fn is_glue(c: Char) -> Bool {
  is_no_break_space(c) or is_hyphen_or_slash(c) or c is '\u{2060}' | '\u{feff}' | '"' | '\''
}

fn is_hyphen_or_slash(c: Char) -> Bool { c is '-' | '\u{ad}' | '\u{2010}' | '\u{2011}' | '/' }

fn is_no_break_space(c: Char) -> Bool { c is '\u{a0}' | '\u{2007}' | '\u{202f}' }

// White space that a line may end at, which is all but the no-break spaces.
fn is_gap(c: Char) -> Bool { c.is_space() and not is_no_break_space(c) }

fn is_line_break(c: Char) -> Bool { c is '\n'..='\r' | '\u{85}' | '\u{2028}' | '\u{2029}' }
