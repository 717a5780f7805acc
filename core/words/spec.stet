// Says what the right words are, in terms of the text's own characters.

part of words

// The words are in order, with a line break between passages and nowhere else.
pub spec fn are_passages(text: Str, passages: [Passage]) -> Bool {
  every index, words in passages {
    words.size > 0
      and is_passage(text, words)
      and if index == 0 {
        is_first(text, words[0])
      } else {
        passages[index - 1].last() is some(before)
          and is_space(text, before.end, words[0].start, breaks: 1)
      }
  }
}

pub spec fn is_passage(text: Str, words: [Word]) -> Bool {
  every index, word in words {
    is_word(text, word) and (index == 0 or is_next(text, words[index - 1], word))
  }
}

// A word has no white space in it, and ends where a line may. A blank line is at its line break.
pub spec fn is_word(text: Str, word: Word) -> Bool {
  opaque

  text.is_boundary(word.start)
    and text.is_boundary(word.end)
    and is_solid(text, word.start, word.end)
    and (word.start < word.end or is_break_at(text, word.start))
    and may_end_line(text, word.end)
}

pub spec fn is_first(text: Str, word: Word) -> Bool {
  word.start < word.end and is_blank(text, 0, word.start)
}

pub spec fn is_last(text: Str, word: Word) -> Bool {
  word.start < word.end and is_blank(text, word.end, text.size)
}

// These are neighbors in a passage, so neither is a blank line.
pub spec fn is_next(text: Str, before: Word, after: Word) -> Bool {
  before.start < before.end
    and after.start < after.end
    and is_space(text, before.end, after.start, breaks: 0)
}

// There's only white space in `start..end`, with this many line breaks.
pub spec fn is_space(text: Str, start: Int, end: Int, breaks: Int) -> Bool {
  opaque

  start <= end and is_blank(text, start, end) and line_breaks(text, start, end) == breaks
}

pub spec fn line_breaks(text: Str, start: Int, end: Int) -> Int {
  decreases end - start
  claim result >= 0

  if end <= start { return 0 }
  line_breaks(text, start, end - 1) + if is_break_at(text, end - 1) { 1 } else { 0 }
}

pub spec fn is_blank(text: Str, start: Int, end: Int) -> Bool {
  every at in start..end {
    if char_at(text, at) is some(c) { is_gap(c) }
  }
}

spec fn is_solid(text: Str, start: Int, end: Int) -> Bool {
  every at in start..end { not is_gap_at(text, at) }
}

// The bytes `start..end` can be a line. They split no word, and have no line break, nor white space
// at either end.
pub spec fn is_line(text: Str, start: Int, end: Int) -> Bool {
  opaque

  start <= end
    and text.is_boundary(start)
    and text.is_boundary(end)
    and may_end_line(text, end)
    and line_breaks(text, start, end) == 0
    and (start == end or not is_gap_at(text, start))
    and every at in start..end {
      if char_in(text, at, end) is some(last) { not is_gap(last) }
    }
}

// A line that ends here doesn't split a word.
pub spec fn may_end_line(text: Str, at: Int) -> Bool {
  at == text.size or is_gap_at(text, at) or may_divide(text, at)
}

// Without a space, that takes a separator such as a Chinese character, and nothing that clings,
// even from behind direction marks.
spec fn may_divide(text: Str, at: Int) -> Bool {
  opaque

  is_invited = any earlier in 0..at { char_in(text, earlier, at) == zero_width_space }
  (any other in 0..text.size { is_separator_beside(text, other, at) })
    and (every later in at..text.size {
      if char_after(text, at, later) is some(after) { not clings_to_previous(after, is_invited) }
    })
    and every earlier in 0..at {
      if char_before(text, earlier, at) is some(before) { not clings_to_next(before) }
    }
}

// The character at `later`, if it's the first from `at` on that isn't a direction mark.
spec fn char_after(text: Str, at: Int, later: Int) -> Char? {
  if at <= later and is_visible_at(text, later) and not has_visible(text, at, later) {
    char_at(text, later)
  } else {
    none
  }
}

// The character at `earlier`, if it's the last before `at` that isn't a direction mark.
spec fn char_before(text: Str, earlier: Int, at: Int) -> Char? {
  if earlier < at and is_visible_at(text, earlier) and not has_visible(text, earlier + 1, at) {
    char_at(text, earlier)
  } else {
    none
  }
}

spec fn has_visible(text: Str, start: Int, end: Int) -> Bool {
  any at in start..end { is_visible_at(text, at) }
}

spec fn is_visible_at(text: Str, at: Int) -> Bool {
  char_at(text, at) is some(c) and not is_direction_mark(c)
}

// There's a separator at `other`, and no letter, digit or space from there to `at`.
spec fn is_separator_beside(text: Str, other: Int, at: Int) -> Bool {
  char_at(text, other) is some(separator)
    and separates_words(separator)
    and every between in min(other, at)..max(other + 1, at) {
      if char_at(text, between) is some(c) { not spells_words(c) and not is_gap(c) }
    }
}

// Whatever the separators are, a line never ends between two letters, or at a hyphen or a slash.
// Direction marks between them make no difference.
pub proof fn words_stay_whole(text: Str, earlier: Int, at: Int, later: Int) {
  claim if char_before(text, earlier, at) is some(before)
      and char_after(text, at, later) is some(after)
      and not is_gap(after)
      and may_end_line(text, at) {
    not (spells_words(before) and spells_words(after)) and every c in [before, after] {
      c is not '-' | '\u{ad}' | '\u{2010}' | '\u{2011}' | '/' | '\u{a0}' | '\u{2007}' | '\u{202f}'
        | '\u{2060}' | '\u{30a0}' | '\u{fe63}' | '\u{ff0d}' | '\u{ff0f}'
    }
  }

  prove every c: Char {
    if is_direction_mark(c) { not separates_words(c) }
  }
}

spec fn is_gap_at(text: Str, at: Int) -> Bool { char_at(text, at) is some(c) and is_gap(c) }

spec fn is_break_at(text: Str, at: Int) -> Bool {
  char_at(text, at) is some(c)
    and is_line_break(c)
    and not (c == '\n' and char_at(text, at - 1) == '\r')
}

// The character that starts at a byte offset, if one does.
spec fn char_at(text: Str, at: Int) -> Char? {
  // No real text is this long, but a proof's may be, and an importer has to show that it can be
  // decoded.
  if text.size > Size.max_items() { return none }
  if 0 <= at < text.size and text.bytes.decode_char(at) is some((c, _)) { c } else { none }
}

// The character that's the bytes `start..end`, if one is.
spec fn char_in(text: Str, start: Int, end: Int) -> Char? {
  if char_at(text, start) is some(c) and start + utf8_width(text[start]) == end { c } else { none }
}
