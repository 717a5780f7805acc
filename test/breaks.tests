// Where lines end in text that has wide or invisible characters.

import textfit { Fit, fit, sizes_between }
import ./helpers { body, box, fit_box, linked, shown, typewriter, wide_typewriter }

test "a Korean word isn't split at a wide symbol or bracket to gain a size" {
  area =
    fit_box([(110, 40)], [body("전용면적 84㎡의 아파트")], wide_typewriter, sizes_between(10, 24))
  expect shown(area) == "전용면적/84㎡의 아파트" and area.size == 16
  expect area.held_back?.text() == "story is too tall at 17"

  company = fit_box([(100, 60)], [body("㈜한빛소프트")], wide_typewriter, sizes_between(10, 24))
  expect shown(company) == "㈜한빛소프트" and company.size == 16
  expect company.held_back?.text() == "\"㈜한빛소프트\" is too wide for story at 17"

  law = fit_box([(80, 40)], [body("「민법」에")], wide_typewriter, sizes_between(10, 24))
  expect shown(law) == "「민법」에" and law.size == 16
  expect law.held_back?.text() == "\"「민법」에\" is too wide for story at 17"
}

test "a Korean word isn't split at a wave dash" {
  expect shown(fit_box([(40, 50)], [body("정원 3～5명")], wide_typewriter)) == "정원/3～5명"
}

test "a number isn't parted from its unit, by a cut or by a line's end" {
  cut = fit_box([(70, 12)], [body("전용면적 1200㎡의 아파트")], wide_typewriter)
  expect shown(cut) == "전용면적"
  expect cut.boxes[0].remainder == [body("1200㎡의 아파트")]
  expect shown(fit_box([(40, 50)], [body("面積は84㎡です")], wide_typewriter)) == "面積は/84㎡です"
}

test "a price in full-width digits isn't split to gain a size" {
  tag = fit(linked([box("price", 30, 500, "１，０００")]), typewriter)
  expect tag.size == 12 and tag.boxes[0].lines.size == 1
}

test "a zero-width space before punctuation lets text wrap to keep its size" {
  tags = fit(linked([box("tags", 50, 500, "#one\u{200b}#two\u{200b}#six")]), typewriter)
  expect tags.size == 20 and tags.boxes[0].lines.size == 3
}

test "a line may end after a wide comma, or between Japanese brackets" {
  expect shown(fit_box([(25, 50)], [body("tea，cake")], wide_typewriter)) == "tea，/cake"
  expect shown(fit_box([(30, 50)], [body("사과，배")], wide_typewriter)) == "사과，/배"
  expect shown(fit_box([(50, 50)], [body("「ケーキ」「アイス」")], wide_typewriter))
    == "「ケーキ」/「アイス」"
}

test "a Japanese name can be divided, unless it has a word joiner" {
  (name, lines) = each(("山田 太郎", "山田 太/郎"), ("山田 太\u{2060}郎", "山田/太\u{2060}郎"))
  badge = fit_box([(90, 50)], [body(name)], wide_typewriter, sizes_between(10, 40))
  expect shown(badge) == lines and badge.size == 25 and badge.tightening == 100
  expect badge.held_back?.text() == "story is too tall at 26"
}

test "a Latin word isn't split at a wide sign to gain a size" {
  questions = fit_box([(40, 50)], [body("Q＆A")], wide_typewriter, sizes_between(10, 24))
  expect shown(questions) == "Q＆A" and questions.size == 20

  address =
    fit_box([(140, 40)], [body("info＠example.co.jp")], wide_typewriter, sizes_between(10, 24))
  expect shown(address) == "info＠example.co.jp" and address.size == 14
  expect shown(fit_box([(45, 50)], [body("明日のQ＆Aです")], wide_typewriter)) == "明日の/Q＆Aです"
}

test "an address isn't cut at its wide sign" {
  cut = fit_box([(80, 12)], [body("info＠example.co.jp")], wide_typewriter)
  expect cut.boxes[0].lines.is_empty()
  expect cut.held_back?.obstacle == :word_too_wide("info＠example.co.jp")
  expect cut.boxes[0].remainder == [body("info＠example.co.jp")]
}

// A mark that's at a break may go on either line, so this leaves them out.
fn shown_without_marks(card: Fit) -> Text {
  shown(card).replace("\u{2068}", "").replace("\u{2069}", "").replace("\u{200e}", "")
}

test "a direction mark doesn't put punctuation at the wrong end of a line" {
  (text, lines) = each(
    ("\u{2068}张三\u{2069}，你好", "张/三，/你好"),
    ("好「\u{2068}张三\u{2069}」", "好/「张/三」"),
    ("你好\u{200e}。", "你/好。"),
  )

  expect shown_without_marks(fit_box([(20, 40)], [body(text)], wide_typewriter)) == lines
}

test "a direction mark at a cut goes in the remainder" {
  cut = fit_box([(20, 12)], [body("你好\u{2068}张三\u{2069}")], wide_typewriter)
  expect shown(cut) == "你好" and cut.boxes[0].cut_at?.offset == 6
  expect cut.boxes[0].remainder == [body("\u{2068}张三\u{2069}")]
}

test "a tilde, an underscore, ＜ and ＞ cling in Chinese and Japanese" {
  expect shown(fit_box([(50, 40)], [body("ありがとう\u{ff5e}")], wide_typewriter))
    == "ありがと/う\u{ff5e}"
  expect shown(fit_box([(40, 40)], [body("年度报告_终稿")], wide_typewriter)) == "年度报/告_终稿"
  expect shown(fit_box([(40, 50)], [body("说明书＜草案＞")], wide_typewriter)) == "说明书/＜草案＞"
}
