import textfit {
  BadMeasurement, Extent, FittedBox, Group, Line, Paragraph, Piece, Span, Style, TextBox, fit,
}
import ./helpers { box, framed, plain, texts, typewriter }

const five_words = "aaaa bbbb cccc dddd eeee"

fn body(text: Str) -> Paragraph { Paragraph(text, plain) }

fn asking(frames: [(Extent, Extent)], paragraphs: [Paragraph]) -> TextBox {
  TextBox { ..framed(frames, paragraphs), ellipsis: true }
}

fn at_10(frames: [(Extent, Extent)], paragraphs: [Paragraph]) -> FittedBox {
  set = fit(Group { boxes: [asking(frames, paragraphs)], sizes: [10] }, typewriter)
  expect set.tightening == 0
  set.boxes[0]
}

// Returns the text of each line that says that an ellipsis was added to it.
fn ended(fitted: FittedBox) -> List<Text> {
  lines = fitted.frames().flat_map(frame => frame.lines)
  lines.filter(line => line.has_added_ellipsis).map(line => line.text)
}

test "each linked box asks for itself, and only one that's cut gets an ellipsis" {
  boxes = [
    asking([(60, 24)], [body(five_words)]),
    box("quiet", 60, 24, five_words, plain),
    asking([(60, 24)], [body("Ann")]),
  ]

  row = fit(Group { boxes, sizes: [10] }, typewriter)
  expect row.boxes.flat_map(texts) == ["aaaa bbbb/cccc dddd…", "aaaa bbbb/cccc dddd", "Ann"]
  expect row.boxes[0].lines.map(line => line.width) == [45, 50]
  expect row.boxes.map(ended) == [["cccc dddd…"], [], []]
  expect row.boxes.map(fitted => fitted.remainder) == [[body("eeee")], [body("eeee")], []]
  expect row.tightening == 0 and row.held_back?.index == 0
  expect row.held_back?.text() == "story is too tall at 10"
}

test "a smaller size comes before an ellipsis" {
  boxes = [asking([(60, 24)], [body(five_words)])]
  whole = fit(Group { boxes, sizes: [8, 9, 10] }, typewriter)
  expect whole.size == 8 and whole.tightening == 0
  expect texts(whole.boxes[0]) == ["aaaa bbbb cccc/dddd eeee"] and ended(whole.boxes[0]) == []
}

test "a frame whose text goes on in a later one has no ellipsis" {
  cut = at_10([(60, 12), (60, 12)], [body(five_words)])
  expect texts(cut) == ["aaaa bbbb", "cccc dddd…"] and ended(cut) == ["cccc dddd…"]
  expect cut.remainder == [body("eeee")]
}

test "the last line of words needn't be in the last frame" {
  cut = at_10([(40, 50), (30, 50)], [body("aa bb cccccccccc dd")])
  expect texts(cut) == ["aa bb…", ""] and cut.remainder == [body("cccccccccc dd")]

  middle = at_10([(10, 12), (5, 12), (15, 12), (10, 12)], [body("aa bb cccccccccc")])
  expect texts(middle) == ["aa", "", "bb…", ""]
}

test "a box with no line of words has no ellipsis" {
  empty = at_10([(40, 50), (30, 50)], [body("cccccccccc dd")])
  expect empty.frames().all(frame => frame.lines.is_empty())
  expect empty.remainder == [body("cccccccccc dd")]
}

fn to_ann() -> Paragraph {
  spans = [Span { text: "To " }, Span { text: "Ann", font: "bold" }, Span { text: " and Bo" }]
  Paragraph.of_spans(spans, plain)
}

test "the ellipsis is part of the last piece, in its font" {
  cut = at_10([(45, 12)], [to_ann()])
  expect texts(cut) == ["To Ann…"] and cut.lines[0].width == 35
  expect cut.lines[0].pieces == [
    Piece { text: "To ", font: "mono", left: 0 },
    Piece { text: "Ann…", font: "bold", left: 15 },
  ]

  expect cut.remainder == [body("and Bo")]
}

test "blank lines after it stay blank" {
  cut = at_10([(60, 24)], [body("one\n\ntwo")])
  expect texts(cut) == ["one…/"] and ended(cut) == ["one…"] and cut.remainder == [body("two")]
  expect cut.lines[1].pieces.is_empty() and cut.lines[1].width == 0
}

test "it comes before a marked paragraph that has moved to the remainder" {
  paragraphs = [
    body("aaaa"),
    Paragraph("Head", Style { ..plain, keep_with_next: true }),
    body("bbbb"),
  ]
  cut = at_10([(60, 24)], paragraphs)
  expect texts(cut) == ["aaaa…"] and cut.remainder == paragraphs[1..]
}

test "punctuation before it stays" {
  cut = at_10([(40, 12)], [body("Done. Later")])
  expect texts(cut) == ["Done.…"] and ended(cut) == ["Done.…"] and cut.remainder == [body("Later")]
}

test "a typed ellipsis gets no second one" {
  cut = at_10([(40, 12)], [body("well… maybe")])
  expect texts(cut) == ["well…"] and cut.lines[0].width == 25 and ended(cut) == []
  expect cut.remainder == [body("maybe")]
}

test "only a line's very last character counts as a typed ellipsis" {
  word = each("so...", "“so…”", "…so", "so…\u{200b}", "\u{a0}")
  expect ended(at_10([(40, 12)], [body("{word} lengthy")])) == ["{word}…"]
}

test "it's left off if the line has no room, and no word is given up for it" {
  expect texts(at_10([(50, 12)], [body(five_words)])) == ["aaaa bbbb…"]

  width: Extent = each(45, 49.999)
  full = at_10([(width, 12)], [body(five_words)])
  expect texts(full) == ["aaaa bbbb"] and ended(full) == [] and full.lines[0].width == 45
  expect full.remainder == [body("cccc dddd eeee")]
}

test "the room is that of the line's own frame, and no earlier line takes it instead" {
  expect texts(at_10([(60, 12), (45, 12)], [body(five_words)])) == ["aaaa bbbb", "cccc dddd"]
  expect texts(at_10([(45, 12), (60, 12)], [body(five_words)])) == ["aaaa bbbb", "cccc dddd…"]
  expect texts(at_10([(20, 24)], [body("aa bbbb cccc")])) == ["aa/bbbb"]
}

test "it's measured with the last piece, so kerning can make room for it" {
  group = Group { boxes: [asking([(32, 12)], [to_ann()])], sizes: [10] }
  kerned = fit(group, (text, font, size) => {
    typewriter(text, font, size) - if text == "Ann…" and font == "bold" { 3.0 } else { 0.0 }
  })

  expect texts(kerned.boxes[0]) == ["To Ann…"] and kerned.boxes[0].lines[0].width == 32
}

test "it's at its line's size" {
  cut = at_10([(60, 24)], [Paragraph("Head", Style { ..plain, ratio: 2 }), body("text")])
  expect texts(cut) == ["Head…"] and cut.lines[0].width == 50
}

fn lacks_ellipsis(text: Str, font: Str, size: F64) -> F64 {
  if text.contains("…") { -1.0 } else { typewriter(text, font, size) }
}

test "a font with no width for it is reported" {
  group = Group { boxes: [asking([(60, 12)], [to_ann()])], sizes: [10] }
  expect fit(group, lacks_ellipsis) fails BadMeasurement { text: " and…", font: "mono", size: 10 }
}

test "it's only measured for a box that asks and is cut" {
  boxes = [asking([(60, 12)], [body("Ann")]), box("quiet", 60, 12, five_words)]
  group = Group { boxes, sizes: [10] }
  expect fit(group, lacks_ellipsis) == fit(group, typewriter)
}

test "a line can be written without saying that it has no ellipsis" {
  expect at_10([(60, 12)], [body("Ann")]).lines == [
    Line {
      text: "Ann",
      pieces: [Piece { text: "Ann", font: "mono", left: 0 }],
      size: 10,
      top: 0,
      height: 12,
      width: 15,
      start: textfit.Position { paragraph: 0, offset: 0 },
    },
  ]
}
