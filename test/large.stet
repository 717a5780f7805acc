// Runs large and awkward inputs through the package. The limits are on how much text is measured,
// which shows work that has turned quadratic, whatever the machine's speed.

import textfit { Extent, Fit, Frame, Group, Paragraph, Sizes, Span, Style, TextBox, sizes_between }

data Unexpected { case: Text }

const body = Style { font: "body" }
const sentence = "The quick brown fox jumps over the lazy dog. "

fn box(width: Extent, height: Extent, take paragraph: Paragraph) -> TextBox {
  TextBox { name: "box", width, height, paragraphs: [paragraph] }
}

// Makes a box of `count` frames that are alike.
fn columns(
  count: Size,
  width: Extent,
  height: Extent,
  take paragraphs: List<Paragraph>,
) -> TextBox {
  further_frames = List.filled(count - 1, Frame { width, height })
  TextBox { name: "columns", width, height, paragraphs, further_frames }
}

// Fits the boxes at 129 sizes, and fails if more than `budget` bytes are measured.
fn run(case: Str, take boxes: List<TextBox>, budget: Int, is_right: fn(Fit) -> Bool) {
  run_at(case, sizes_between(8, 72, step: 0.5), boxes, budget, is_right)
}

fn run_at(
  case: Str,
  sizes: Sizes,
  take boxes: List<TextBox>,
  budget: Int,
  is_right: fn(Fit) -> Bool,
) {
  group = Group { boxes, sizes }
  var measured = 0
  started = Clock.monotonic()
  fit = textfit.fit(group, (text, _, size) => {
    measured += text.size
    F64(text.size) * size / 2.0
  })

  Console.print(
    "{case}: size {fit.size}, {measured} bytes measured in {Clock.monotonic() - started}"
  )
  if measured > budget or not is_right(fit) { fail Unexpected { case } }
}

fn words(count: Size, style: Style = body) -> Paragraph {
  Paragraph(List.filled(count, "aaaa").join(" "), style)
}

fn has_ten_by_ten(frame: textfit.FittedFrame) -> Bool {
  frame.lines.size == 10 and frame.lines.all(line => line.text.count("aaaa") == 10)
}

fn run_frames() {
  sizes = sizes_between(10, 20)

  // Four times the text has four times the budget.
  for count in [2000, 8000] {
    run_at(
      "{count} full frames",
      sizes,
      [columns(count, 250, 120, [words(count * 100)])],
      count * 25_000,
      fit => {
        fit.size == 10
          and fit.tightening == 0
          and fit.is_complete()
          and fit.held_back?.text() == "columns is too tall at 11"
          and fit.boxes[0].frames().count(has_ten_by_ten) == count
      },
    )
  }

  run_at(
    "1 MB in 2,000 frames at the tightest",
    sizes,
    [columns(2000, 250, 100, [words(200_000)])],
    700_000_000,
    fit => { fit.tightening == 100 and fit.is_complete() },
  )

  marked = Style { ..body, keep_with_next: true }
  headings = List.filled(20_000, words(10, marked))
  run_at(
    "1 MB of marked paragraphs in 2,000 frames",
    sizes,
    [columns(2000, 250, 120, headings)],
    1_000_000,
    fit => { fit.boxes[0].remainder == headings },
  )

  run_at(
    "the same in frames that nearly hold it",
    sizes,
    [columns(2000, 250, 190_000, headings)],
    200_000_000,
    fit => { fit.boxes[0].remainder == headings },
  )

  word = Paragraph("x".repeat(1_000_000), body)
  run_at(
    "a 1 MB word in 2,000 frames",
    sizes,
    [columns(2000, 250, 120, [word])],
    100_000_000,
    fit => { fit.boxes[0].remainder == [word] },
  )

  blanks = Paragraph("a{"\n".repeat(1_000_000)}b", body)
  run_at(
    "1 MB of blank lines in 2,000 frames",
    sizes,
    [columns(2000, 250, 120, [blanks])],
    1000,
    fit => {
      fit.size == 20 and fit.boxes[0].further_frames[0].lines[0].text == "b"
    },
  )

  var cards = List.filled(50_000, columns(2, 250, 120, [words(20)]))
  cards.push(columns(2, 250, 100, [words(200)]))
  run_at("50,000 linked boxes of two frames", sizes, cards, 100_000_000, fit => {
    fit.size == 10 and fit.tightening == 100
  })
}

fn run_ellipses() {
  card = TextBox { ..box(70, 24, words(20)), ellipsis: true }
  run("100,000 cards that are cut", List.filled(100_000, card), 20_000_000, fit => {
    fit.boxes.all(fitted => fitted.lines.last()?.text == "aaaa aaaa aaaa…")
  })

  // The last line of words is a long way back, behind blank lines and empty frames.
  blanks = Paragraph("a{"\n".repeat(1_000_000)}{"x".repeat(100)}", body)
  far_back = TextBox { ..columns(2000, 250, 100_000_000, [blanks]), ellipsis: true }
  run_at("an ellipsis before 1 MB of blank lines", [10], [far_back], 1000, fit => {
    fit.boxes[0].lines.size == 1_000_000 and fit.boxes[0].lines[0].text == "a…"
  })

  long = TextBox { ..box(20_000_010, 10, words(2_000_000)), ellipsis: true }
  run_at("an ellipsis on a line of 4 MB", [10], [long], 200_000_000, fit => {
    fit.boxes[0].lines[0].has_added_ellipsis
  })
}

// Each of these has a rule that looks along the text, and no space to stop at.
fn run_wide_marks() {
  korean = Paragraph("「A」㈜".repeat(300_000) + "한", body)
  run_at(
    "a 3 MB Korean word",
    [10],
    [box(200, 60, korean)],
    4_000_000,
    fit => fit.boxes[0].remainder == [korean],
  )

  marks = "\u{200e}".repeat(300_000)
  accents = "\u{301}".repeat(300_000)
  marked = Paragraph("{marks}Q{accents}{marks}＆{marks}A{marks}字{marks}＞{marks}", body)
  run_at(
    "6 MB of direction marks and accents",
    [10],
    [box(20_000_000, 60, marked)],
    50_000_000,
    fit => fit.boxes[0].lines.size == 2,
  )

  signs = Paragraph("\u{2068}书\u{2069}＜84㎡＞".repeat(200_000), body)
  run_at(
    "4 MB of signs that cling",
    [10],
    [box(100, 10_000_000, signs)],
    50_000_000,
    fit => fit.boxes[0].lines.size == 200_000,
  )
}

fn main() {
  var badges =
    List.filled_by(100_000, number => box(200, 60, Paragraph("Guest number {number}", body)))
  badges.push(box(200, 60, Paragraph(sentence.repeat(3), body)))
  run(
    "100,000 linked badges",
    badges,
    20_000_000,
    fit => fit.is_complete() and fit.held_back?.index == 100_000,
  )

  book = Paragraph(sentence.repeat(200_000), body)
  run("9 MB in a small box", [box(200, 60, book)], 100_000, fit => not fit.is_complete())
  run("9 MB in a tall box", [box(400, 1_000_000, book)], 2_000_000_000, fit => fit.is_complete())
  run("9 MB on one line", [box(100_000_000, 30, book)], 20_000_000_000, fit => fit.size == 22)

  word = Paragraph("x".repeat(5_000_000), body)
  run("a 5 MB word", [box(200, 60, word)], 700_000_000, fit => fit.boxes[0].remainder == [word])

  chinese = Paragraph("天地玄黄，宇宙洪荒。".repeat(100_000), body)
  run("3 MB without a space", [box(200, 60, chinese)], 100_000, fit => not fit.is_complete())

  spans = List.filled_by(200_000, number => Span { text: "word ", font: "font {number % 2}" })
  patchwork = Paragraph.of_spans(spans, body)
  run(
    "200,000 changes of font",
    [box(400, 100_000, patchwork)],
    200_000_000,
    fit => fit.is_complete(),
  )

  run_frames()
  run_ellipses()
  run_wide_marks()
}
