import textfit {
  BadMeasurement, Extent, FittedBox, Group, Line, Paragraph, Piece, Span, Style, TextBox, fit,
}
import ./helpers {
  body, box, fit_box, framed, marked, plain, shown, texts, typewriter, wide_typewriter,
}

const five_words = "aaaa bbbb cccc dddd eeee"

fn asking(frames: [(Extent, Extent)], paragraphs: [Paragraph]) -> TextBox {
  TextBox { ..framed(frames, paragraphs), ellipsis: true }
}

// Returns the text of each line that says that an ellipsis was added to it.
fn ended(fitted: FittedBox) -> List<Text> {
  lines = fitted.frames().flat_map(frame => frame.lines)
  lines.filter(line => line.has_added_ellipsis).map(line => line.text)
}

test "each linked box asks for itself, and only one that's cut gets an ellipsis" {
  boxes = [
    asking([(60, 24)], [body(five_words)]),
    box("quiet", 60, 24, five_words, plain),
    asking([(60, 24)], [body("Ann")]),
  ]

  row = fit(Group { boxes, sizes: [10] }, typewriter)
  expect row.boxes.flat_map(texts) == ["aaaa bbbb/cccc dddd…", "aaaa bbbb/cccc dddd", "Ann"]
  expect row.boxes[0].lines.map(line => line.width) == [45, 50]
  expect row.boxes.map(ended) == [["cccc dddd…"], [], []]
  expect row.boxes.map(fitted => fitted.remainder) == [[body("eeee")], [body("eeee")], []]
  expect row.tightening == 0 and row.held_back?.index == 0
  expect row.held_back?.text() == "story is too tall at 10"
}

test "a smaller size comes before an ellipsis" {
  whole = fit_box([(60, 24)], [body(five_words)], sizes: [8, 9, 10], ellipsis: true)
  expect whole.size == 8 and whole.tightening == 0
  expect texts(whole.boxes[0]) == ["aaaa bbbb cccc/dddd eeee"] and ended(whole.boxes[0]) == []
}

test "a frame whose text goes on in a later one has no ellipsis" {
  cut = fit_box([(60, 12), (60, 12)], [body(five_words)], ellipsis: true)
  expect cut.tightening == 0
  expect texts(cut.boxes[0]) == ["aaaa bbbb", "cccc dddd…"]
  expect ended(cut.boxes[0]) == ["cccc dddd…"]
  expect cut.boxes[0].remainder == [body("eeee")]
}

test "the last line of words needn't be in the last frame" {
  cut = fit_box([(40, 50), (30, 50)], [body("aa bb cccccccccc dd")], ellipsis: true)
  expect cut.tightening == 0
  expect texts(cut.boxes[0]) == ["aa bb…", ""] and cut.boxes[0].remainder == [body("cccccccccc dd")]

  middle =
    fit_box([(10, 12), (5, 12), (15, 12), (10, 12)], [body("aa bb cccccccccc")], ellipsis: true)
  expect middle.tightening == 0
  expect texts(middle.boxes[0]) == ["aa", "", "bb…", ""]
}

test "a box with no line of words has no ellipsis" {
  empty = fit_box([(40, 50), (30, 50)], [body("cccccccccc dd")], ellipsis: true)
  expect empty.tightening == 0
  expect empty.boxes[0].frames().all(frame => frame.lines.is_empty())
  expect empty.boxes[0].remainder == [body("cccccccccc dd")]
}

fn to_ann() -> Paragraph {
  spans = [Span { text: "To " }, Span { text: "Ann", font: "bold" }, Span { text: " and Bo" }]
  Paragraph.of_spans(spans, plain)
}

test "the ellipsis is part of the last piece, in its font" {
  cut = fit_box([(45, 12)], [to_ann()], ellipsis: true)
  expect cut.tightening == 0
  expect texts(cut.boxes[0]) == ["To Ann…"] and cut.boxes[0].lines[0].width == 35
  expect cut.boxes[0].lines[0].pieces == [
    Piece { text: "To ", font: "mono", left: 0 },
    Piece { text: "Ann…", font: "bold", left: 15 },
  ]

  expect cut.boxes[0].remainder == [body("and Bo")]
}

test "blank lines after the ellipsis stay blank" {
  cut = fit_box([(60, 24)], [body("one\n\ntwo")], ellipsis: true)
  expect cut.tightening == 0
  expect texts(cut.boxes[0]) == ["one…/"]
  expect ended(cut.boxes[0]) == ["one…"]
  expect cut.boxes[0].remainder == [body("two")]
  expect cut.boxes[0].lines[1].pieces.is_empty() and cut.boxes[0].lines[1].width == 0
}

test "the ellipsis comes before a marked paragraph that has moved to the remainder" {
  paragraphs = [body("aaaa"), marked("Head"), body("bbbb")]
  cut = fit_box([(60, 24)], paragraphs, ellipsis: true)
  expect cut.tightening == 0
  expect texts(cut.boxes[0]) == ["aaaa…"] and cut.boxes[0].remainder == paragraphs[1..]
}

test "the ellipsis follows a whole Korean word, in the frame that its heading moved to" {
  paragraphs = [body("안내"), marked("㈜한빛소프트"), body("전용면적 84㎡의 아파트")]
  cut = fit_box([(70, 24), (70, 24)], paragraphs, wide_typewriter, ellipsis: true)
  expect cut.tightening == 0
  expect texts(cut.boxes[0]) == ["안내", "㈜한빛소프트/전용면적…"]
  expect cut.boxes[0].further_frames[0].lines[1].width == 50
  expect cut.boxes[0].remainder == [body("84㎡의 아파트")]
}

test "punctuation before the ellipsis stays" {
  cut = fit_box([(40, 12)], [body("Done. Later")], ellipsis: true)
  expect cut.tightening == 0
  expect texts(cut.boxes[0]) == ["Done.…"]
  expect ended(cut.boxes[0]) == ["Done.…"]
  expect cut.boxes[0].remainder == [body("Later")]
}

test "a typed ellipsis gets no second one" {
  cut = fit_box([(40, 12)], [body("well… maybe")], ellipsis: true)
  expect cut.tightening == 0
  expect texts(cut.boxes[0]) == ["well…"]
  expect cut.boxes[0].lines[0].width == 25
  expect ended(cut.boxes[0]) == []
  expect cut.boxes[0].remainder == [body("maybe")]
}

test "only a line's very last character counts as a typed ellipsis" {
  word = each("so...", "“so…”", "…so", "so…\u{200b}", "\u{a0}")
  cut = fit_box([(40, 12)], [body("{word} lengthy")], ellipsis: true)
  expect cut.tightening == 0
  expect ended(cut.boxes[0]) == ["{word}…"]
}

test "the ellipsis is left off if the line has no room, and no word is given up for it" {
  roomy = fit_box([(50, 12)], [body(five_words)], ellipsis: true)
  expect roomy.tightening == 0
  expect texts(roomy.boxes[0]) == ["aaaa bbbb…"]

  width: Extent = each(45, 49.999)
  full = fit_box([(width, 12)], [body(five_words)], ellipsis: true)
  expect full.tightening == 0
  expect texts(full.boxes[0]) == ["aaaa bbbb"]
  expect ended(full.boxes[0]) == []
  expect full.boxes[0].lines[0].width == 45
  expect full.boxes[0].remainder == [body("cccc dddd eeee")]
}

test "a full line of Chinese goes without its ellipsis" {
  width: Extent = each(40, 44.999, 49.999)
  cut = fit_box([(width, 12)], [body("天地玄黄宇宙")], wide_typewriter, ellipsis: true)
  expect shown(cut) == "天地玄黄"
}

test "the ellipsis needs room in its line's own frame, and no earlier line takes it instead" {
  narrow_last = fit_box([(60, 12), (45, 12)], [body(five_words)], ellipsis: true)
  expect narrow_last.tightening == 0
  expect texts(narrow_last.boxes[0]) == ["aaaa bbbb", "cccc dddd"]

  wide_last = fit_box([(45, 12), (60, 12)], [body(five_words)], ellipsis: true)
  expect wide_last.tightening == 0
  expect texts(wide_last.boxes[0]) == ["aaaa bbbb", "cccc dddd…"]

  short_first = fit_box([(20, 24)], [body("aa bbbb cccc")], ellipsis: true)
  expect short_first.tightening == 0
  expect texts(short_first.boxes[0]) == ["aa/bbbb"]
}

test "the ellipsis is measured with the last piece, so kerning can make room for it" {
  group = Group { boxes: [asking([(32, 12)], [to_ann()])], sizes: [10] }
  kerned = fit(group, (text, font, size) => {
    typewriter(text, font, size) - if text == "Ann…" and font == "bold" { 3.0 } else { 0.0 }
  })

  expect texts(kerned.boxes[0]) == ["To Ann…"] and kerned.boxes[0].lines[0].width == 32
}

test "the ellipsis is at its line's size" {
  heading = Paragraph("Head", Style { ..plain, ratio: 2 })
  cut = fit_box([(60, 24)], [heading, body("text")], ellipsis: true)
  expect cut.tightening == 0
  expect texts(cut.boxes[0]) == ["Head…"] and cut.boxes[0].lines[0].width == 50
}

fn lacks_ellipsis(text: Str, font: Str, size: F64) -> F64 {
  if text.contains("…") { -1.0 } else { typewriter(text, font, size) }
}

test "a font with no width for the ellipsis is reported" {
  expect fit_box([(60, 12)], [to_ann()], lacks_ellipsis, ellipsis: true) fails BadMeasurement {
    text: " and…",
    font: "mono",
    size: 10,
  }
}

test "the ellipsis is only measured for a box that asks and is cut" {
  boxes = [asking([(60, 12)], [body("Ann")]), box("quiet", 60, 12, five_words)]
  group = Group { boxes, sizes: [10] }
  expect fit(group, lacks_ellipsis) == fit(group, typewriter)
}

test "a line can be written without saying that it has no ellipsis" {
  whole = fit_box([(60, 12)], [body("Ann")], ellipsis: true)
  expect whole.tightening == 0
  expect whole.boxes[0].lines == [
    Line {
      text: "Ann",
      pieces: [Piece { text: "Ann", font: "mono", left: 0 }],
      size: 10,
      top: 0,
      height: 12,
      width: 15,
      start: textfit.Position { paragraph: 0, offset: 0 },
    },
  ]
}
