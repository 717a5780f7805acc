// Reads the characters of a grapheme, and those on either side of it.

part of words

// The bytes `start..end` of a text, which a reader sees as one character. After any direction marks
// comes its `first` character, and any others are in `rest..end`.
data Grapheme { start: Size, end: Size, first: Char, rest: Size, is_separator: Bool = false }
  where start < rest <= end

// Looks a grapheme up once, for the breaks on both sides of it.
inline fn read_grapheme(text: Str, start: Size, end: Size, is_korean: Bool) -> Grapheme {
  proved require text.is_boundary(start)
  require text.is_boundary(end)

  claim result.start == start and result.end == end and is_grapheme(text, result)

  prove every c: Char {
    if is_direction_mark(c) { not spells_words(c) }
  }

  (first, rest) = next_visible(text, start) else panic("a grapheme has a character")
  grapheme = Grapheme { start, end, first, rest }
  Grapheme { ..grapheme, is_separator: is_separator(text, grapheme, is_korean) }
}

// Says whether one of the grapheme's characters passes a test. Most have only one.
inline fn Grapheme.has(self, text: Str, test: fn(Char) -> Bool) -> Bool {
  proved require text.is_boundary(@rest)

  test(@first) or find_char(text, @rest, @end, test) is not none
}

// Returns where the first character in `start..end` that passes a test is.
inline fn find_char(text: Str, start: Size, end: Size, test: fn(Char) -> Bool) -> Size? {
  proved require text.is_boundary(start)

  claim if result is some(at) {
    start <= at < end and char_at(text, at) is some(c) and test(c)
  } else {
    every at in start..end {
      if char_at(text, at) is some(c) { not test(c) }
    }
  }

  var at = start
  while at < end and text.bytes.decode_char(at) is some((c, size)) {
    decreases end - at
    invariant start <= at and text.is_boundary(at)

    if test(c) { return at }
    proof char_is_whole(text, at)
    at += size
  }

  none
}

// Returns the first character from `start` on that isn't a direction mark, and where it ends.
inline fn next_visible(text: Str, start: Size) -> (Char, Size)? {
  claim if text.is_boundary(start) and result is some((c, end)) {
    text.is_boundary(end) and starts_with_visible(text, start, c, end)
  }

  var at = start
  while text.bytes.decode_char(at) is some((c, size)) {
    decreases text.size - at
    invariant start <= at and not has_visible(text, start, at)

    proof char_is_whole(text, at)
    if not is_direction_mark(c) { return (c, at + size) }
    at += size
  }

  none
}

// Returns the last character that's neither an accent nor a direction mark.
fn last_base(text: Str) -> Char? {
  var end = text.size
  while text[..end].last_bytes(4).chars.last() is some(c) {
    decreases end

    if unicode.category(c) != :nonspacing_mark and not is_direction_mark(c) { return c }
    end -= c.utf8_size()
  }

  none
}
