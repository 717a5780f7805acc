// Where lines end in text that has wide characters.

import textfit { Extent, Fit, Group, Paragraph, Sizes, fit, sizes_between }
import unicode
import ./helpers { box, plain, texts }

// A wide character is as wide as the type size, a narrow one is half that, and an invisible one has
// no width.
fn measure(text: Str, _font: Str, size: F64) -> F64 {
  F64(unicode.display_width(text)) * size / 2.0
}

fn set(text: Str, width: Extent, height: Extent, sizes: Sizes = [10]) -> Fit {
  fit(Group { boxes: [box("card", width, height, text, plain)], sizes }, measure)
}

// Returns the lines, with a / between them.
fn shown(card: Fit) -> Text { texts(card.boxes[0])[0] }

test "a Korean word isn't split at a wide symbol or bracket to gain a size" {
  area = set("전용면적 84㎡의 아파트", 110, 40, sizes_between(10, 24))
  expect shown(area) == "전용면적/84㎡의 아파트" and area.size == 16
  expect area.held_back?.text() == "card is too tall at 17"

  company = set("㈜한빛소프트", 100, 60, sizes_between(10, 24))
  expect shown(company) == "㈜한빛소프트" and company.size == 16
  expect company.held_back?.text() == "\"㈜한빛소프트\" is too wide for card at 17"

  law = set("「민법」에", 80, 40, sizes_between(10, 24))
  expect shown(law) == "「민법」에" and law.size == 16
  expect law.held_back?.text() == "\"「민법」에\" is too wide for card at 17"
}

test "a Korean word isn't split at a wave dash" {
  expect shown(set("정원 3～5명", 40, 50)) == "정원/3～5명"
}

test "a number isn't parted from its unit, by a cut or by a line's end" {
  cut = set("전용면적 1200㎡의 아파트", 70, 12)
  expect shown(cut) == "전용면적"
  expect cut.boxes[0].remainder == [Paragraph("1200㎡의 아파트", plain)]
  expect shown(set("面積は84㎡です", 40, 50)) == "面積は/84㎡です"
}

test "a line may end after a wide comma, or between Japanese brackets" {
  expect shown(set("tea，cake", 25, 50)) == "tea，/cake"
  expect shown(set("사과，배", 30, 50)) == "사과，/배"
  expect shown(set("「ケーキ」「アイス」", 50, 50)) == "「ケーキ」/「アイス」"
}

test "a Latin word isn't split at a wide sign to gain a size" {
  questions = set("Q＆A", 40, 50, sizes_between(10, 24))
  expect shown(questions) == "Q＆A" and questions.size == 20

  address = set("info＠example.co.jp", 140, 40, sizes_between(10, 24))
  expect shown(address) == "info＠example.co.jp" and address.size == 14
  expect shown(set("明日のQ＆Aです", 45, 50)) == "明日の/Q＆Aです"
}

test "an address isn't cut at its wide sign" {
  cut = set("info＠example.co.jp", 80, 12)
  expect cut.boxes[0].lines.is_empty()
  expect cut.held_back?.obstacle == :word_too_wide("info＠example.co.jp")
  expect cut.boxes[0].remainder == [Paragraph("info＠example.co.jp", plain)]
}

// A mark that's at a break may go on either line, so this leaves them out.
fn shown_without_marks(card: Fit) -> Text {
  shown(card).replace("\u{2068}", "").replace("\u{2069}", "").replace("\u{200e}", "")
}

test "a direction mark doesn't put punctuation at the wrong end of a line" {
  expect shown_without_marks(set("\u{2068}张三\u{2069}，你好", 20, 40)) == "张/三，/你好"
  expect shown_without_marks(set("好「\u{2068}张三\u{2069}」", 20, 40)) == "好/「张/三」"
  expect shown_without_marks(set("你好\u{200e}。", 20, 40)) == "你/好。"
}

test "a tilde, an underscore, ＜ and ＞ cling in Chinese and Japanese" {
  expect shown(set("ありがとう\u{ff5e}", 50, 40)) == "ありがと/う\u{ff5e}"
  expect shown(set("年度报告_终稿", 40, 40)) == "年度报/告_终稿"
  expect shown(set("说明书＜草案＞", 40, 50)) == "说明书/＜草案＞"
}

test "a full line of Chinese goes without its ellipsis" {
  card = textfit.TextBox {
    ..box("card", each(40, 44.999), 12, "天地玄黄宇宙", plain),
    ellipsis: true,
  }

  expect shown(fit(Group { boxes: [card], sizes: [10] }, measure)) == "天地玄黄"
}
