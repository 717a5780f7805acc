// The lemmas about words, and the terms that only the steps of a proof use.

part of words

pub proof fn word_is_line(text: Str, word: Word) {
  require is_word(text, word)

  claim is_line(text, word.start, word.end)
}

pub proof fn line_takes_word(text: Str, start: Int, before: Word, word: Word) {
  require start <= before.start,
    is_line(text, start, before.end),
    is_next(text, before, word),
    is_word(text, word)

  claim is_line(text, start, word.end)

  word_is_line(text, word)
  breaks_add_up(text, start, before.end, word.start)
  breaks_add_up(text, start, word.start, word.end)
}

proof fn breaks_add_up(text: Str, start: Int, middle: Int, end: Int) {
  require start <= middle <= end

  claim line_breaks(text, start, end)
    == line_breaks(text, start, middle) + line_breaks(text, middle, end)
}

// After any direction marks at `start` comes `first`, which ends at `end`.
spec fn starts_with_visible(text: Str, start: Int, first: Char, end: Int) -> Bool {
  end <= text.size and any at in start..end {
    char_after(text, start, at) == first and char_in(text, at, end) == first
  }
}

spec fn is_grapheme(text: Str, grapheme: Grapheme) -> Bool {
  spec start = grapheme.start
  spec end = grapheme.end
  text.is_boundary(grapheme.rest)
    and starts_with_visible(text, start, grapheme.first, grapheme.rest)
    and if grapheme.is_separator {
      (any at in start..end { char_at(text, at) is some(c) and separates_words(c) })
        and every at in start..end {
          if char_at(text, at) is some(c) { not spells_words(c) }
        }
    }
}

// `words` is the start of the passage after the finished ones, and the text is read as far as `at`.
spec fn is_open(text: Str, finished: [Passage], words: [Word], at: Int) -> Bool {
  is_passage(text, words)
    and if words.last() is some(last) {
      is_followed_at(text, last, at)
        and words[0].start < words[0].end
        and is_next_passage(text, finished, words[0].start)
    } else {
      is_next_passage(text, finished, at)
    }
}

spec fn is_followed_at(text: Str, word: Word, at: Int) -> Bool {
  word.start < word.end and is_space(text, word.end, at, breaks: 0)
}

spec fn is_next_passage(text: Str, finished: [Passage], at: Int) -> Bool {
  if finished.last() is some(words) {
    words.last() is some(last) and is_space(text, last.end, at, breaks: 1)
  } else {
    is_blank(text, 0, at)
  }
}

proof fn char_is_whole(text: Str, at: Int) {
  require text.is_boundary(at)

  claim if at < text.size {
    utf8_whole(text, at) and text.is_boundary(at + utf8_width(text[at]))
  }

  if at < text.size {
    utf8_chars_cut(text, at)
    utf8_rest(text.bytes[at..])
  }
}
