import ./characters { is_hyphen_or_slash }

// Shows a | between words, and a / between passages.
fn split(text: Str) -> Text {
  passages(text).map(words => words.map(word => text[word.start..word.end]).join("|")).join("/")
}

test "words are separated by any white space" {
  expect split("one two   three\tfour\u{3000}five") == "one|two|three|four|five"
}

test "hyphens, slashes and no-break spaces don't separate words" {
  word = each(
    "Smith-Jones",
    "Müller-Lüdenscheid",
    "https://example.org/é/b",
    "extra\u{ad}ordinary",
    "10\u{a0}kg",
    "10\u{202f}000",
    "안녕하세요",
    "アレクサンダー",
    "สวัสดีครับ",
    "王\u{2060}小\u{2060}明",
    "👩‍👩‍👧",
  )

  expect passages(word) == [[Word { start: 0, end: word.size }]]
}

test "a stray skin tone doesn't take a letter from its word" {
  word = each("Hello\u{1f3fd}", "Hel\u{1f3fd}lo", "cafe\u{301}s\u{1f3fd}", "2027\u{16ff0}")
  expect split(word) == word
  expect split("ok☝\u{1f3fd}ok") == "ok|☝\u{1f3fd}|ok"
}

test "a line doesn't end at a hyphen or a slash, even in Chinese" {
  joiner = each("-", "\u{ad}", "\u{2010}", "\u{2011}", "/")
  expect split("北京{joiner}上海") == "北|京{joiner}上|海"
}

test "full-width marks don't split a name, a word or a number" {
  word = each(
    "ジャン\u{30a0}ポール",
    "ジャン＝ポール",
    "カ\u{309b}ラス",
    "Ｅ\u{ff0d}ｍａｉｌ",
    "Ｏ\u{ff07}Ｂｒｉｅｎ",
    "Ｒ＆Ｄ",
    "１，０００",
    "３\u{ff0e}１４",
    "10：30",
    "２０２７\u{ff0f}１\u{ff0f}６",
  )

  expect split(word) == word
}

test "full-width marks still separate clauses and the items of a list" {
  expect split("tea，cake：1，2") == "tea，|cake：|1，|2"
  expect split("です\u{ff0e}Linux") == "で|す\u{ff0e}|Linux"
  expect split("１２，好！（１）") == "１２，|好！|（１）"
  expect split("あ\u{309b}あ") == "あ\u{309b}|あ"
}

test "a line may end beside a flag, or an emoji that's made from a narrow symbol" {
  expect split("I❤\u{fe0f}tea") == "I|❤\u{fe0f}|tea"
  expect split("🇫🇷🇩🇪") == "🇫🇷|🇩🇪"
  expect split("Acme™") == "Acme™"
}

test "text without spaces wraps where its readers expect" {
  expect split("你好，世界。") == "你|好，|世|界。"
  expect split("「カメラ」を買う") == "「カメラ」|を|買|う"
  expect split("wait—what") == "wait—|what"
  expect split("สวัสดี\u{200b}ครับ") == "สวัสดี\u{200b}|ครับ"
  expect split("🎉🎉") == "🎉|🎉"
}

test "punctuation and small kana stay with their neighbors" {
  expect split("他说：“好”（￥5）吧") == "他|说：|“好”|（￥5）|吧"
  expect split("ちょっと人々") == "ちょっ|と|人々"
  expect split("字\u{a0}字\"字\"") == "字\u{a0}字\"字\""
}

test "Spanish's opening marks go with what follows" {
  expect split("🎉¡Felicidades!") == "🎉|¡Felicidades!"
  expect split("Espera—¿qué?") == "Espera—|¿qué?"
  expect split("¡🎉!") == "¡🎉!"
}

test "every kind of line break ends a passage" {
  line_break = each("\n", "\r\n", "\r", "\u{b}", "\u{c}", "\u{85}", "\u{2028}", "\u{2029}")
  expect split("a b{line_break}c") == "a|b/c"
  expect split("a {line_break} {line_break} b") == "a//b"
}

test "white space at either end takes no room" {
  expect split(" \n\n a \n \n") == "a"
  expect passages(each("", " ", "\n", " \r\n\t\n")).is_empty()
}

test "the words are in order, and only white space is left out" (picks: List<u8>, tail: Text) {
  alphabet = [
    "a",
    "é",
    "-",
    " ",
    "\n",
    "\r",
    "\t",
    "\u{a0}",
    "字",
    "。",
    "—",
    "\u{200b}",
    "\u{301}",
  ]
  text = picks.map(pick => alphabet[pick % alphabet.size]).join("") + tail
  var done = 0
  for words in passages(text) {
    expect not words.is_empty()
    for word in words {
      expect word.start < word.end or words.size == 1
      expect unicode.trim(text[done..word.start]).is_empty()
      expect not text[word.start..word.end].chars.any(c => c is ' ' | '\t' | '\n' | '\r')
      done = word.end
    }
  }

  expect unicode.trim(text[done..]).is_empty()
}

// The claims take the Unicode tables as they are, so these check them.

test "no two ASCII characters are divided, even in a word that has others" {
  for first in '!'..='~' {
    for second in '!'..='~' { expect passages("é{first}{second}é")[0].size == 1 }
  }
}

test "a word in any alphabet stays whole" {
  for code in 0..0x11_0000 {
    c = Char.of(code) else continue
    if unicode.is_letter(c) and unicode.script(c) is not :han | :hiragana {
      expect passages("{c}{c}\u{301}{c}")[0].size == 1
    }
  }
}

// No claim says that a break is never missed where there's no space, which would cost a size.
test "a line may end on either side of any Chinese character" {
  for code in 0..0x11_0000 {
    c = Char.of(code) else continue
    if unicode.script(c) == :han and unicode.category(c) == :other_letter {
      expect split("a{c}{c}b") == "a|{c}|{c}|b"
    }
  }
}

// Returns every character that has a Unicode property.
fn chars_with(property: Str) -> List<Char> {
  ranges = unicode.property_ranges(property) else panic("Unicode has this property")
  var chars = List<Char>()
  for range in ranges.chunks(2) {
    for code in range[0]..=range[1] { chars.push(Char.of(code) else continue) }
  }

  chars
}

test "a line doesn't end at any of Unicode's hyphens, or at any form of slash" {
  dashes =
    "\u{2012}\u{2013}\u{2014}\u{2015}\u{2e3a}\u{2e3b}\u{301c}\u{3030}\u{fe31}\u{fe32}\u{fe58}"
  hyphens = chars_with("Dash_Punctuation").filter(c => not dashes.chars.has(c))
  slashes = chars_with("Punctuation").filter(c => unicode.nfkc("{c}") == "/")
  for c in hyphens + slashes { expect split("字{c}字") == "字{c}字" }
}

test "nothing that's used to spell katakana divides a word of it" {
  for c in chars_with("scx=Katakana") {
    if unicode.category(c) is :other_letter | :modifier_letter | :nonspacing_mark
        | :modifier_symbol {
      expect split("カ{c}ラス") == "カ{c}ラス"
    }
  }
}

fn full_width(text: Str) -> Text {
  text.bytes.map(byte => "{Char.of(Int(byte) + 0xfee0) else panic("it's assigned")}").join("")
}

test "no mark divides full-width letters or digits, just as it doesn't divide narrow ones" {
  before = each("0", "9", "A", "Z", "a", "z")
  after = each("0", "9", "A", "Z", "a", "z")
  for mark in '!'..='~' {
    word = full_width("{before}{mark}{after}")
    expect split("字{word}字") == "字|{word}|字"
  }
}

test "a full-width point or colon doesn't divide any digits" {
  mark = full_width(each(".", ":"))
  for digit in chars_with("Decimal_Number") {
    expect split("{digit}{mark}{digit}") == "{digit}{mark}{digit}"
  }
}

test "a line may end after a zero-width space, unless what follows is there to join" {
  joiners = "\u{a0}\u{2007}\u{202f}\u{200b}\u{2060}\u{feff}"
  for c in chars_with("Assigned") {
    if c.is_space() or joiners.chars.has(c) or is_hyphen_or_slash(c) { continue }
    next = if direction_marks.chars.has(c) { "{c}b" } else { "{c}" }  // A mark alone is no word.
    expect split("a\u{200b}{next}") == "a\u{200b}|{next}"
  }

  for c in (joiners + "-/").chars { expect split("a\u{200b}{c}") == "a\u{200b}{c}" }
}

test "a mark that Unicode says opens a phrase stays with that phrase" {
  // With the opening brackets, these are the punctuation in class OP of its line breaking rules.
  inverted = "¡¿\u{2e18}\u{1e95e}\u{1e95f}".char_list()
  for c in chars_with("Open_Punctuation") + inverted { expect split("🎉{c}🎉") == "🎉|{c}🎉" }
}

test "a line may end on either side of any emoji, unless it's also a letter or punctuation" {
  for c in chars_with("Emoji") {
    is_part = c is '\u{1f1e6}'..='\u{1f1ff}' | '\u{1f3fb}'..='\u{1f3ff}'  // Flags and skin tones.
    if is_part or not unicode.category(c).label.starts_with("S") { continue }
    expect split("a{c}\u{fe0f}b") == "a|{c}\u{fe0f}|b"
  }

  for c in chars_with("Emoji_Presentation") {
    if unicode.grapheme_count("a{c}") == 2 { expect split("a{c}b") == "a|{c}|b" }
  }
}

test "a line may end after any hiragana" {
  for c in chars_with("Hiragana") { expect split("{c}あ") == "{c}|あ" }
}

// The claims would let a line end inside a flag, or between a character and its accent.
test "what a reader sees as one character is never divided" (picks: List<u8>) {
  alphabet = "a1カか字葛👩☝🇫🇷❤！—\u{200b}\u{200d}\u{301}\u{3099}\u{20e3}\u{fe0f}\u{1f3fd}\u{e0100}\u{e0067}\u{600}"
  chars = alphabet.char_list()
  text = picks.map(pick => "{chars[pick % chars.size]}").join("")
  for words in passages(text) {
    graphemes = words.flat_map(word => unicode.graphemes(text[word.start..word.end]).list())
    expect graphemes == unicode.graphemes(text).list()
  }
}

// Returns the wide characters that have a property, apart from emoji, Chinese and hiragana.
fn wide_chars_with(property: Str) -> List<Char> {
  emoji = Set.of(chars_with("Emoji_Presentation"))
  chars_with(property).filter(c => {
    unicode.char_width(c) == 2 and not emoji.has(c) and unicode.script(c) is not :han | :hiragana
  })
}

// Every wide symbol, bracket and wave dash.
fn wide_signs() -> List<Char> {
  kinds = ["Symbol", "Open_Punctuation", "Close_Punctuation", "Connector_Punctuation"]
  kinds.flat_map(kind => wide_chars_with(kind))
    + wide_chars_with("Punctuation").filter(c => "#%&*@\\〜〰".contains(unicode.nfkc("{c}")))
}

test "no wide symbol, bracket or wave dash divides a Korean word, wherever its Korean letter is" {
  for c in wide_signs() {
    for word in [
      "한{c}글",
      "{c}{c}한",
      "한{c}{c}",
      "A{c}3{c}b의",
      "ㄱ1{c}B",
      "{c}\u{1112}\u{1161}",
    ] {
      expect split(word) == word
    }
  }
}

test "any Korean letter makes a word Korean, and nothing else does" {
  for c in chars_with("Assigned") {
    is_korean = unicode.script(c) == :hangul and unicode.is_letter(c)
    expect split("A㈜B{c}").starts_with("A㈜B") == is_korean
  }

  expect split("한글 A㈜B 「ア」「イ」 한글") == "한글|A|㈜|B|「ア」|「イ」|한글"
}

test "a Korean word still divides at an emoji, a Chinese character or a clause's end" {
  for c in chars_with("Emoji_Presentation") {
    if unicode.grapheme_count("한{c}") == 2 { expect split("한{c}글") == "한|{c}|글" }
  }

  middle = each("㊗\u{fe0f}", "☝\u{1f3fd}", "字", "の", "⼀")
  expect split("한㈜{middle}㈜글") == "한㈜|{middle}|㈜글"
  for c in "，、。！？：；・—\u{200b}".chars { expect split("한{c}「글」") == "한{c}|「글」" }
}

test "a number stays with any unit or currency sign, in any language" {
  // The squared words that have Chinese characters are eras, a company, hours and dates.
  units = chars_with("Symbol").filter(c => {
    c is '\u{3300}'..='\u{33ff}'
      and not unicode.nfkc("{c}").chars.any(part => unicode.script(part) == :han)
  })

  number = each("84", "８４", "1.5", "٨٤", "1½")
  for c in units + "㋌㋍㋎％℃".char_list() + chars_with("Currency_Symbol") {
    expect split("は{number}{c}") == "は|{number}{c}"
  }
}

test "a line may end after a unit, before one with no number, and between a number and a symbol" {
  expect split("84㎡です") == "84㎡|で|す"
  expect split("約㎡A㎏") == "約|㎡|A|㎏"
  expect split("1㈱2＜3💲") == "1|㈱|2|＜|3|💲"
  expect split("84\u{200b}㎡") == "84\u{200b}|㎡"
}

test "a wide ＆, ＠, ＃, ＋ or ＿ doesn't divide any Latin letters or digits" {
  sign = each("＆", "＠", "＃", "＋", "＿")
  for c in chars_with("Latin").filter(unicode.is_letter) + chars_with("Decimal_Number") {
    for word in ["{c}{sign}a", "1{sign}{c}", "{c}\u{323}\u{302}{sign}Ａ{sign}{c}"] {
      expect split(word) == word
    }
  }
}

test "a wide ＆, ＠ or ＋ divides text that isn't Latin, and other wide signs divide Latin" {
  expect split("C＋＋") == "C|＋|＋"
  expect split("a＋字＠b") == "a|＋|字＠|b"
  expect split("ア＆イ＋α＋b") == "ア＆|イ|＋|α|＋|b"
  expect split("a＊b｜c％d") == "a＊|b|｜|c％|d"
}

const direction_marks =
  "\u{61c}\u{200e}\u{200f}\u{202a}\u{202b}\u{202c}\u{202d}\u{202e}\u{2066}\u{2067}\u{2068}\u{2069}"

// The text has no spaces. Each number that's given is a place for a mark, and which one it is.
fn check_marks_change_nothing(chars: [Char], insertions: [(u8, u8)]) {
  marks = direction_marks.char_list()
  var marked = copy chars
  for (place, pick) in insertions {
    marked.insert(place % (marked.size + 1), marks[pick % marks.size])
  }

  divided = split(text_of(marked))
  expect divided.replace("|", "") == text_of(marked)
  expect text_of(divided.char_list().filter(c => not marks.has(c))) == split(text_of(chars))
}

fn text_of(chars: [Char]) -> Text { chars.map(c => "{c}").join("") }

// This has a character of each kind that decides a break, and the parts of longer graphemes.
const mixed_alphabet = "a1Ａ字のカっ한\u{1112}\u{1161}，：「」㎡￦＆＜＞～_-—🎉🇫❤\u{a0}\u{200b}\u{200d}\u{2060}\u{301}\u{fe0f}\u{1f3fd}\u{600}"

test "direction marks neither add a break nor take one away" (
  picks: List<u8>,
  insertions: List<(u8, u8)>,
) {
  alphabet = mixed_alphabet.char_list()
  check_marks_change_nothing(picks.map(pick => alphabet[pick % alphabet.size]), insertions)
}

test "a direction mark changes no break, at any place among any three kinds of character" {
  alphabet = mixed_alphabet.char_list()
  first = each(alphabet)
  for pick, second in alphabet {
    for third in alphabet {
      for place in 0..=3 {
        check_marks_change_nothing([first, second, third], [(u8(place), u8(pick))])
      }
    }
  }
}

test "a tilde, an underscore, ＜ and ＞ cling beside any Chinese or Japanese character" {
  sign = each("＞", "~", "\u{ff5e}", "_", "＿", "＜")
  broken = if sign == "＜" { "{sign}|" } else { "|{sign}" }
  kana = chars_with("scx=Hiragana") + chars_with("scx=Katakana") + chars_with("Bopomofo")
  for c in chars_with("Han") + kana.filter(unicode.is_letter) {
    expect not split("{c}{sign}🎉").contains(broken)

    // A few combine with the sign before them, and so aren't beside it.
    if unicode.grapheme_count("{sign}{c}") == 2 { expect not split("🎉{sign}{c}").contains(broken) }
  }
}

test "a tilde, an underscore, ＜ and ＞ cling past an accent, a wide bracket or each other" {
  expect split("葛\u{e0100}\u{ff5e}か\u{3099}_") == "葛\u{e0100}\u{ff5e}|か\u{3099}_"
  expect split("書＜＜「案」＞＞") == "書|＜＜「案」＞＞"
  expect split("ねえ\u{ff5e}\u{ff5e}\u{ff5e}") == "ね|え\u{ff5e}\u{ff5e}\u{ff5e}"
  expect split("84㎡\u{ff5e}90㎡") == "84㎡\u{ff5e}|90㎡"
}

test "a tilde, an underscore, ＜ and ＞ cling on one side only, and not in other text" {
  expect split("書＜案＞書_書~書") == "書|＜案＞|書_|書~|書"
  expect split("書<案>") == "書|<|案|>"
  expect split("書\u{200b}_案") == "書\u{200b}|_|案"
  expect split("a＜b＞c") == "a|＜|b|＞|c"

  sign = each("＞", "~", "\u{ff5e}", "_", "＿")
  for other in ["🎉", "—", "，"] {
    expect split("書{other}{sign}{sign}").contains("{other}|{sign}")
  }

  expect split("＜🎉") == "＜|🎉"
}

test "the limits that README.md gives are true" {
  expect split("㈜LG 1万㎡ 100円 ＃tag") == "㈜|LG|1|万|㎡|100|円|＃|tag"
  expect split("3\u{ff5e}5名") == "3|\u{ff5e}|5|名"
  expect split("「ア」「イ」한") == "「ア」「イ」한"
  expect split("a \u{200e} b") == "a|\u{200e}|b"
  expect split("㈜\u{2060}LG") == "㈜\u{2060}LG"
}
