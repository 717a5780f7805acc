// Decides where a line may end in a token, which is text that has no white space.
//
// A line may end beside a separator, such as a Chinese character, unless punctuation clings there.
// The five rules in README.md's "Where a line may end" are exceptions to that. They're numbered
// here as they are there.

part of words

// Says whether a line may end between two graphemes.
inline fn is_word_boundary(text: Str, before: Grapheme, after: Grapheme) -> Bool {
  proved require is_grapheme(text, before)
    and is_grapheme(text, after)
    and before.end == after.start
  proved require is_solid(text, before.start, after.end)

  claim if result { may_divide(text, after.start) }

  if not before.is_separator and not after.is_separator { return false }

  is_invited = before.first == zero_width_space and before.rest == before.end
  not before.has(text, clings_to_next)
    and not after.has(text, c => clings_to_previous(c, is_invited))
    and not parts_number_from_unit(before, after)
    and (is_invited or not strands_sign(text, before, after))
}

// A letter with a stray skin tone after it is one grapheme, and is still part of its word.
inline fn is_separator(text: Str, grapheme: Grapheme, is_korean: Bool) -> Bool {
  proved require text.is_boundary(grapheme.rest)

  grapheme.has(text, c => separates_words(c) and not joins_korean_word(c, is_korean))
    and not grapheme.has(text, spells_words)
    and not joins_wide_word(text, grapheme)
    and not joins_latin_word(text, grapheme)
}

// What rules 1 and 5 need to know about a whole token. `visible` is the token without its direction
// marks, or none if it has none.
data Survey { is_korean: Bool, visible: Text? }

inline fn Survey.new(token: Str) -> Survey {
  var is_korean = false, has_direction_marks = false
  for c in token.chars {
    is_korean = is_korean or is_korean_letter(c)
    has_direction_marks = has_direction_marks or is_direction_mark(c)
  }

  visible: Text? = if has_direction_marks { without_direction_marks(token) } else { none }
  Survey { is_korean, visible }
}

// Rule 1: no wide symbol, bracket or wave dash divides a token that has a Korean letter in it.

inline fn joins_korean_word(c: Char, is_korean: Bool) -> Bool { is_korean and is_wide_sign(c) }

// Rule 2: a number stays with a unit or currency sign that's straight after it.

inline fn parts_number_from_unit(before: Grapheme, after: Grapheme) -> Bool {
  is_numeral(before.first) and is_unit(after.first)
}

// Rule 3: a wide ＆, ＠, ＃, ＋ or ＿ between two Latin letters or digits is part of their word.

// This looks back past any accents, since a Latin letter's may be characters of their own.
inline fn joins_latin_word(text: Str, sign: Grapheme) -> Bool {
  sign.first is '＆' | '＠' | '＃' | '＋' | '＿'
    and next_visible(text, sign.rest) is some((after, _))
    and is_latin_or_digit(after)
    and last_base(text[..sign.start]) is some(before)
    and is_latin_or_digit(before)
}

// Rule 4: beside a Chinese or Japanese character, no line starts with ＞, a tilde or an underscore,
// and none ends with ＜.

fn strands_sign(text: Str, before: Grapheme, after: Grapheme) -> Bool {
  (before.first == '＜' and sign_clings(after.first, last_base(text[..before.start])))
    or (after.first is '＞' | '~' | '\u{ff5e}' | '_' | '＿'
      and sign_clings(before.first, next_visible(text, after.end)?.0))
}

// `across` is the sign's neighbor across the break, and `behind` is its other one. A wide sign
// counts too, so that ～～ and 」＞ stay together.
fn sign_clings(across: Char, behind: Char?) -> Bool {
  is_chinese_or_japanese(across)
    or is_wide_sign(across)
    or (behind is some(other) and is_chinese_or_japanese(other))
}

// Rule 5: a direction mark neither adds a place where a line may end nor takes one away.
//
// One would divide the grapheme that it's in, so graphemes are found without them, and each then
// goes with the character after it. The other rules look past them, by next_visible and last_base.

fn without_direction_marks(text: Str) -> Text {
  var visible = ""
  for c in text.chars {
    if not is_direction_mark(c) { visible.push_char(c) }
  }

  visible
}

// Returns where the first grapheme of `text[start..end]` ends, given its visible `letters`.
inline fn Survey.grapheme_end(self, text: Str, start: Size, end: Size, letters: Str) -> Int {
  if @visible is none { return start + letters.size }
  start + size_with_direction_marks(text[start..end], letters)
}

// Returns the size of the grapheme that starts the text, with the direction marks before and in it.
fn size_with_direction_marks(text: Str, letters: Str) -> Size {
  claim result <= text.size and text.is_boundary(result)

  var size: Size = 0
  for _ in letters.chars {
    size = next_visible(text, size)?.1 else panic("the text has the grapheme's characters")
  }

  size
}

// NOTES.md has one more exception: full-width punctuation doesn't divide a word or a number such as
// Ｒ＆Ｄ, 10：30 or ジャン＝ポール.

// Unlike rule 3, this takes the very last character before the sign, so an accent that's a
// character of its own lets the line end. It can't be a direction mark, which would be in `sign`.
inline fn joins_wide_word(text: Str, sign: Grapheme) -> Bool {
  is_full_width(sign.first)
    and text[..sign.start].last_bytes(4).chars.last() is some(before)
    and is_joined_by(before, sign.first)
    and next_visible(text, sign.rest) is some((after, _))
    and is_joined_by(after, sign.first)
}

// Most signs only join full-width letters and digits, since Chinese puts them between narrow ones
// where English would have a space, as in "tea，cake" or "1，2，3".
fn is_joined_by(c: Char, sign: Char) -> Bool {
  spells_words(c)
    and (is_full_width(c) or sign == '＝' or (sign is '\u{ff0e}' | '：' and unicode.is_digit(c)))
}
