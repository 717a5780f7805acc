// Sorts single characters into the kinds that decide where a line may end. The claims take these
// kinds as given, so core/words.tests checks them against Unicode's tables.

import unicode

pub const zero_width_space: Char = '\u{200b}'

// The first and last code point of each range of symbols that are emoji without being marked.
const emoji_ranges: List<Int> =
  unicode.property_ranges("Emoji_Presentation") else panic("Unicode has this property")

// White space and invisible characters.

// White space that a line may end at, which is all but the no-break spaces.
pub fn is_gap(c: Char) -> Bool {
  // This is all that may be left out between lines.
  claim result
    == (c is ' ' | '\t'..='\r' | '\u{85}' | '\u{1680}' | '\u{2000}'..='\u{2006}'
      | '\u{2008}'..='\u{200a}' | '\u{2028}' | '\u{2029}' | '\u{205f}' | '\u{3000}')

  c.is_space() and not is_no_break_space(c)
}

pub fn is_line_break(c: Char) -> Bool { c is '\n'..='\r' | '\u{85}' | '\u{2028}' | '\u{2029}' }

// The invisible marks that set the direction of text, as around a name that's filled in.
pub fn is_direction_mark(c: Char) -> Bool {
  c is '\u{61c}' | '\u{200e}' | '\u{200f}' | '\u{202a}'..='\u{202e}' | '\u{2066}'..='\u{2069}'
}

fn is_no_break_space(c: Char) -> Bool { c is '\u{a0}' | '\u{2007}' | '\u{202f}' }

// Letters and numbers.

// A letter or a digit, in a script that doesn't wrap between characters.
pub fn spells_words(c: Char) -> Bool {
  (is_letter(c) or unicode.is_digit(c) or voices_kana(c)) and script(c) is not :han | :hiragana
}

// These turn カ into ガ and ハ into パ, though Unicode files them as symbols.
fn voices_kana(c: Char) -> Bool { c is '\u{309b}' | '\u{309c}' }

// A Latin letter or any script's digit, narrow or wide.
pub fn is_latin_or_digit(c: Char) -> Bool {
  unicode.is_digit(c) or (script(c) == :latin and is_letter(c))
}

// The ones that are listed lengthen, voice or repeat a syllable, or stand for a word. Unicode gives
// them no script.
pub fn is_chinese_or_japanese(c: Char) -> Bool {
  script(c) is :han | :hiragana | :katakana | :bopomofo
    or c is 'ー' | 'ｰ' | '\u{ff9e}' | '\u{ff9f}' | '\u{3031}'..='\u{3035}' | '〆' | '〼'
}

// Syllables and jamo. This is faster than looking up every character's script.
pub fn is_korean_letter(c: Char) -> Bool {
  c is '\u{1100}'..='\u{11ff}' | '\u{3131}'..='\u{318e}' | '\u{a960}'..='\u{a97c}'
    | '\u{ac00}'..='\u{d7fb}' | '\u{ffa0}'..='\u{ffdc}'
}

// A digit, or a fraction such as ½.
pub fn is_numeral(c: Char) -> Bool { category(c) is :decimal_number | :other_number }

// A currency sign, or a measure that's written in one square, such as ㎡ or ㌔.
pub fn is_unit(c: Char) -> Bool {
  c is '\u{32cc}'..='\u{32ce}' | '\u{3300}'..='\u{3357}' | '\u{3371}'..='\u{337a}'
      | '\u{3380}'..='\u{33df}' | '\u{33ff}'
    or category(c) == :currency_symbol
}

// Characters that a line may end beside, with no space.

// Hyphens, slashes, Korean syllables and katakana aren't among these, though browsers end lines
// beside them, because that would split a word.
pub fn separates_words(c: Char) -> Bool {
  if c < zero_width_space { return false }  // Most alphabets needn't be looked up.
  c == '—'
    or c == zero_width_space
    or script(c) is :han | :hiragana
    or (unicode.char_width(c) == 2 and unicode.is_punctuation_or_symbol(c))
    or makes_emoji(c)
}

// A wide symbol, bracket or wave dash, which is part of a Korean word. Unicode files ％, ＠ and
// their like with the punctuation that ends a clause.
pub fn is_wide_sign(c: Char) -> Bool {
  unicode.char_width(c) == 2 and match category(c) {
    :open_punctuation | :close_punctuation | :connector_punctuation => true
    :math_symbol | :currency_symbol | :modifier_symbol | :other_symbol =>
      script(c) is not :han | :hiragana and not is_emoji(c)
    :dash_punctuation | :other_punctuation =>
      "〜〰＃％＆＊＠\u{ff3c}﹟﹪﹠﹡﹫\u{fe68}".chars.has(c)
    else => false
  }
}

// The wide forms of ASCII's characters.
pub fn is_full_width(c: Char) -> Bool { c is '\u{ff01}'..='\u{ff5e}' }

fn is_emoji(c: Char) -> Bool {
  at = emoji_ranges.partition_point(code => code < Int(c))
  at % 2 == 1 or emoji_ranges.get(at) == Int(c)
}

// The mark that turns a narrow symbol into an emoji, and the halves of a flag.
fn makes_emoji(c: Char) -> Bool { c is '\u{fe0f}' | '\u{1f1e6}'..='\u{1f1ff}' }

// Characters that cling to a neighbor.

// A line can't end with one of these.
pub fn clings_to_next(c: Char) -> Bool {
  is_glue(c)
    or is_straight_quote(c)
    or opens_sentence(c)
    or category(c) is :open_punctuation | :initial_punctuation | :currency_symbol
}

// A line can't start with one of these. If the author invited a break with a zero-width space,
// punctuation gives way. The modifier letters include the marks that lengthen or repeat a Japanese
// syllable.
pub fn clings_to_previous(c: Char, is_invited: Bool) -> Bool {
  if is_glue(c) or c == zero_width_space { return true }
  if is_invited or opens_sentence(c) { return false }
  is_straight_quote(c)
    or is_small_kana(c)
    or voices_kana(c)
    or category(c) is :close_punctuation | :final_punctuation | :other_punctuation
      | :dash_punctuation | :modifier_letter
}

fn is_small_kana(c: Char) -> Bool {
  c is 'ぁ' | 'ぃ' | 'ぅ' | 'ぇ' | 'ぉ' | 'っ' | 'ゃ' | 'ゅ' | 'ょ' | 'ゎ' | 'ゕ' | 'ゖ' | 'ァ'
    | 'ィ' | 'ゥ' | 'ェ' | 'ォ' | 'ッ' | 'ャ' | 'ュ' | 'ョ' | 'ヮ' | 'ヵ' | 'ヶ'
}

// ¡, ¿ and their like, which Unicode puts in one category with ! and ?.
fn opens_sentence(c: Char) -> Bool { c is '¡' | '¿' | '\u{2e18}' | '\u{1e95e}' | '\u{1e95f}' }

// These cling on both sides, because they might either open or close.
fn is_straight_quote(c: Char) -> Bool { c is '"' | '\'' }

fn is_glue(c: Char) -> Bool {
  is_no_break_space(c) or is_hyphen_or_slash(c) or c is '\u{2060}' | '\u{feff}'
}

// Every script's hyphens, and the wide forms that Chinese and Japanese use.
pub fn is_hyphen_or_slash(c: Char) -> Bool {
  c is '-' | '\u{ad}' | '\u{58a}' | '\u{5be}' | '\u{1400}' | '\u{1806}' | '\u{2010}' | '\u{2011}'
    | '\u{2e17}' | '\u{2e1a}' | '\u{2e40}' | '\u{2e5d}' | '\u{30a0}' | '\u{fe63}' | '\u{ff0d}'
    | '\u{10d6e}' | '\u{10ead}' | '/' | '\u{ff0f}'
}

// Unicode's tables.
//
// These give just the answers that `unicode` does, but skip the lookup for the range that nearly
// all Chinese text is in.

inline fn script(c: Char) -> unicode.Script {
  if is_common_han(c) { :han } else { unicode.script(c) }
}

inline fn category(c: Char) -> unicode.Category {
  if is_common_han(c) { :other_letter } else { unicode.category(c) }
}

inline fn is_letter(c: Char) -> Bool { is_common_han(c) or unicode.is_letter(c) }

inline fn is_common_han(c: Char) -> Bool { c is '\u{4e00}'..='\u{9fff}' }
