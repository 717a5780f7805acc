// Where lines end in text that has wide characters.

import textfit { Fit, sizes_between }
import unicode
import ./helpers { body, fit_box, shown }

// A wide character is as wide as the type size, a narrow one is half that, and an invisible one has
// no width.
fn measure(text: Str, _font: Str, size: F64) -> F64 {
  F64(unicode.display_width(text)) * size / 2.0
}

test "a Korean word isn't split at a wide symbol or bracket to gain a size" {
  area = fit_box([(110, 40)], [body("전용면적 84㎡의 아파트")], measure, sizes_between(10, 24))
  expect shown(area) == "전용면적/84㎡의 아파트" and area.size == 16
  expect area.held_back?.text() == "story is too tall at 17"

  company = fit_box([(100, 60)], [body("㈜한빛소프트")], measure, sizes_between(10, 24))
  expect shown(company) == "㈜한빛소프트" and company.size == 16
  expect company.held_back?.text() == "\"㈜한빛소프트\" is too wide for story at 17"

  law = fit_box([(80, 40)], [body("「민법」에")], measure, sizes_between(10, 24))
  expect shown(law) == "「민법」에" and law.size == 16
  expect law.held_back?.text() == "\"「민법」에\" is too wide for story at 17"
}

test "a Korean word isn't split at a wave dash" {
  expect shown(fit_box([(40, 50)], [body("정원 3～5명")], measure)) == "정원/3～5명"
}

test "a number isn't parted from its unit, by a cut or by a line's end" {
  cut = fit_box([(70, 12)], [body("전용면적 1200㎡의 아파트")], measure)
  expect shown(cut) == "전용면적"
  expect cut.boxes[0].remainder == [body("1200㎡의 아파트")]
  expect shown(fit_box([(40, 50)], [body("面積は84㎡です")], measure)) == "面積は/84㎡です"
}

test "a line may end after a wide comma, or between Japanese brackets" {
  expect shown(fit_box([(25, 50)], [body("tea，cake")], measure)) == "tea，/cake"
  expect shown(fit_box([(30, 50)], [body("사과，배")], measure)) == "사과，/배"
  expect shown(fit_box([(50, 50)], [body("「ケーキ」「アイス」")], measure))
    == "「ケーキ」/「アイス」"
}

test "a Latin word isn't split at a wide sign to gain a size" {
  questions = fit_box([(40, 50)], [body("Q＆A")], measure, sizes_between(10, 24))
  expect shown(questions) == "Q＆A" and questions.size == 20

  address = fit_box([(140, 40)], [body("info＠example.co.jp")], measure, sizes_between(10, 24))
  expect shown(address) == "info＠example.co.jp" and address.size == 14
  expect shown(fit_box([(45, 50)], [body("明日のQ＆Aです")], measure)) == "明日の/Q＆Aです"
}

test "an address isn't cut at its wide sign" {
  cut = fit_box([(80, 12)], [body("info＠example.co.jp")], measure)
  expect cut.boxes[0].lines.is_empty()
  expect cut.held_back?.obstacle == :word_too_wide("info＠example.co.jp")
  expect cut.boxes[0].remainder == [body("info＠example.co.jp")]
}

// A mark that's at a break may go on either line, so this leaves them out.
fn shown_without_marks(card: Fit) -> Text {
  shown(card).replace("\u{2068}", "").replace("\u{2069}", "").replace("\u{200e}", "")
}

test "a direction mark doesn't put punctuation at the wrong end of a line" {
  expect shown_without_marks(fit_box([(20, 40)], [body("\u{2068}张三\u{2069}，你好")], measure))
    == "张/三，/你好"
  expect shown_without_marks(fit_box([(20, 40)], [body("好「\u{2068}张三\u{2069}」")], measure))
    == "好/「张/三」"
  expect shown_without_marks(fit_box([(20, 40)], [body("你好\u{200e}。")], measure)) == "你/好。"
}

test "a tilde, an underscore, ＜ and ＞ cling in Chinese and Japanese" {
  expect shown(fit_box([(50, 40)], [body("ありがとう\u{ff5e}")], measure)) == "ありがと/う\u{ff5e}"
  expect shown(fit_box([(40, 40)], [body("年度报告_终稿")], measure)) == "年度报/告_终稿"
  expect shown(fit_box([(40, 50)], [body("说明书＜草案＞")], measure)) == "说明书/＜草案＞"
}

test "a full line of Chinese goes without its ellipsis" {
  cut = fit_box([(each(40, 44.999), 12)], [body("天地玄黄宇宙")], measure, ellipsis: true)
  expect shown(cut) == "天地玄黄"
}
