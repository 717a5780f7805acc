// Text that fits exactly, though its lengths have more than three places.

import textfit { Extent, Fit, Group, Paragraph, Sizes, Spacing, Span, Style, TextBox, fit }
import ./helpers { box, plain, texts, typewriter }

fn four_lines(height: Extent, sizes: Sizes) -> Fit {
  style = Style { font: "mono", spacing: Spacing { usual: 1.15, tightest: 1.15 } }
  fit(Group { boxes: [box("card", 100, height, "a\nb\nc\nd", style)], sizes }, typewriter)
}

test "lines that exactly fill their box lose neither a size nor the last line" {
  exact = four_lines(47.15, each([10, 10.25], [10.25]))
  expect exact.size == 10.25 and exact.held_back is none
  expect texts(exact.boxes[0]) == ["a/b/c/d"]

  short = four_lines(47.14, [10, 10.25])
  expect short.size == 10 and short.held_back?.text() == "card is too tall at 10.25"
}

fn two_thirds(text: Str, _font: Str, size: F64) -> F64 { F64(text.size) * size * 2.0 / 3.0 }

fn in_two_fonts(width: Extent) -> Fit {
  spans = [Span { text: "a" }, Span { text: "b", font: "bold" }, Span { text: "c" }]
  card = TextBox { name: "card", width, height: 20, paragraphs: [Paragraph.of_spans(spans, plain)] }
  fit(Group { boxes: [card], sizes: [9, 10] }, two_thirds)
}

test "a word in two fonts that's exactly as wide as its box keeps its size" {
  exact = in_two_fonts(20)
  expect exact.size == 10 and exact.held_back is none

  narrow = in_two_fonts(19.99)
  expect narrow.size == 9 and narrow.held_back?.text() == "\"abc\" is too wide for card at 10"
}
