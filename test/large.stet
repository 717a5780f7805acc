// Runs large and awkward inputs through the package. The limits are on how much text is measured,
// which shows work that has turned quadratic, whatever the machine's speed.

import textfit { Extent, Fit, Group, Paragraph, Span, Style, TextBox, sizes_between }

data Unexpected { case: Text }

const body = Style { font: "body" }
const sentence = "The quick brown fox jumps over the lazy dog. "

fn box(width: Extent, height: Extent, take paragraph: Paragraph) -> TextBox {
  TextBox { name: "box", width, height, paragraphs: [paragraph] }
}

// Fits the boxes at 129 sizes, and fails if more than `budget` bytes are measured.
fn run(case: Str, take boxes: List<TextBox>, budget: Int, is_right: fn(Fit) -> Bool) {
  group = Group { boxes, sizes: sizes_between(8, 72, step: 0.5) }
  var measured = 0
  started = Clock.monotonic()
  fit = textfit.fit(group, (text, _, size) => {
    measured += text.size
    F64(text.size) * size / 2.0
  })

  Console.print(
    "{case}: size {fit.size}, {measured} bytes measured in {Clock.monotonic() - started}"
  )
  if measured > budget or not is_right(fit) { fail Unexpected { case } }
}

fn main() {
  var badges =
    List.filled_by(100_000, number => box(200, 60, Paragraph("Guest number {number}", body)))
  badges.push(box(200, 60, Paragraph(sentence.repeat(3), body)))
  run(
    "100,000 linked badges",
    badges,
    20_000_000,
    fit => fit.is_complete() and fit.held_back?.index == 100_000,
  )

  book = Paragraph(sentence.repeat(200_000), body)
  run("9 MB in a small box", [box(200, 60, book)], 100_000, fit => not fit.is_complete())
  run("9 MB in a tall box", [box(400, 1_000_000, book)], 2_000_000_000, fit => fit.is_complete())
  run("9 MB on one line", [box(100_000_000, 30, book)], 20_000_000_000, fit => fit.size == 22)

  word = Paragraph("x".repeat(5_000_000), body)
  run("a 5 MB word", [box(200, 60, word)], 700_000_000, fit => fit.boxes[0].remainder == [word])

  chinese = Paragraph("天地玄黄，宇宙洪荒。".repeat(100_000), body)
  run("3 MB without a space", [box(200, 60, chinese)], 100_000, fit => not fit.is_complete())

  spans = List.filled_by(200_000, number => Span { text: "word ", font: "font {number % 2}" })
  patchwork = Paragraph.of_spans(spans, body)
  run(
    "200,000 changes of font",
    [box(400, 100_000, patchwork)],
    200_000_000,
    fit => fit.is_complete(),
  )
}
