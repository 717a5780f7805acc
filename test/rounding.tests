// Text that fits exactly, even if its lengths have more than three places.

import textfit {
  Extent, Fit, Group, Length, Multiple, Paragraph, Ratio, Sizes, Spacing, Span, Style, TextBox,
  Tightening, TypeSize, fit,
}
import ./helpers { box, fit_box, linked, plain, texts, typewriter }

test "lines that just fill their box fit it" {
  style = Style { font: "mono", spacing: Spacing { usual: 1.1, tightest: 1.1 } }
  expect fit(linked([box("a", 99, 36.3, "a\nb\nc", style)]), typewriter).size == 11
}

fn four_lines(height: Extent, sizes: Sizes) -> Fit {
  style = Style { font: "mono", spacing: Spacing { usual: 1.15, tightest: 1.15 } }
  fit(Group { boxes: [box("card", 100, height, "a\nb\nc\nd", style)], sizes }, typewriter)
}

test "lines that exactly fill their box lose neither a size nor the last line" {
  exact = four_lines(47.15, each([10, 10.25], [10.25]))
  expect exact.size == 10.25 and exact.held_back is none
  expect texts(exact.boxes[0]) == ["a/b/c/d"]

  short = four_lines(47.14, [10, 10.25])
  expect short.size == 10 and short.held_back?.text() == "card is too tall at 10.25"
}

test "a line that's partly tightened has its height rounded down" {
  style = Style { font: "mono", spacing: Spacing { usual: 1.15, tightest: 1.05 } }
  set = fit_box([(100, 33.5)], [Paragraph("a\nb\nc", style)], sizes: [10.25])
  expect set.tightening == 61 and set.boxes[0].height == 33.486
  expect set.boxes[0].lines.map(line => line.height) == [11.162, 11.162, 11.162]
  expect set.boxes[0].lines.map(line => line.top) == [0, 11.162, 22.324]
}

fn two_thirds(text: Str, _font: Str, size: F64) -> F64 { F64(text.size) * size * 2.0 / 3.0 }

fn in_two_fonts(width: Extent) -> Fit {
  spans = [Span { text: "a" }, Span { text: "b", font: "bold" }, Span { text: "c" }]
  card = TextBox { name: "card", width, height: 20, paragraphs: [Paragraph.of_spans(spans, plain)] }
  fit(Group { boxes: [card], sizes: [9, 10] }, two_thirds)
}

test "a word in two fonts that's exactly as wide as its box keeps its size" {
  exact = in_two_fonts(20)
  expect exact.size == 10 and exact.held_back is none

  narrow = in_two_fonts(19.99)
  expect narrow.size == 9 and narrow.held_back?.text() == "\"abc\" is too wide for card at 10"
}

// The tests below work out a frame from its text, in whole numbers and with no rounding.

type Thousandths = Int where 1 <= it <= 3000
type Count = Int where 1 <= it <= 9

data Block {
  ratio: Thousandths,
  tightest: Thousandths,
  slack: Thousandths,
  gap: Thousandths,
  lines: Count,
}

fn Block.paragraph(self) -> Paragraph {
  Paragraph("a\n".repeat(@lines), Style {
    font: "mono",
    ratio: Ratio.units(@ratio),
    spacing: Spacing { usual: Ratio.units(@tightest + @slack), tightest: Ratio.units(@tightest) },
    space_before: Multiple.units(@gap),
  })
}

// Returns each line's height and each gap, in hundred-millionths. The minimum size is 6.
fn unrounded_heights(blocks: [Block], body: TypeSize, percent: Tightening) -> List<Int> {
  var heights = List<Int>()
  for at, block in blocks {
    size = max((body.units * block.ratio + 500) / 1000, 6000)
    if at > 0 { heights.push(size * block.gap * 100) }
    heights.grow_by(block.lines, size * (block.tightest * 100 + block.slack * (100 - percent)))
  }

  heights
}

// The text goes in the box's own frame, or in a further one.
fn stacked(blocks: [Block], body: TypeSize, height: Extent, is_further: Bool) -> Fit {
  frames: List<(Extent, Extent)> = if is_further { [(0, 0), (99, height)] } else { [(99, height)] }
  fit_box(frames, blocks.map(block => block.paragraph()), sizes: [6, body])
}

test "lines that fit before rounding keep their size and spacing, and stay in their frame" (
  blocks: List<Block>,
  step: Thousandths,
  percent: Tightening,
  is_further: Bool,
) {
  body = TypeSize.units(6000 + step * 7)
  height = Extent.units(unrounded_heights(blocks, body, percent).sum().ceil_div(100_000))
  set = stacked(blocks, body, height, is_further)
  expect set.size == body and set.is_complete() and set.tightening <= percent

  var bottom: Length = 0
  for line in set.boxes[0].frames().flat_map(frame => frame.lines) {
    expect line.top >= bottom
    bottom = line.top + line.height
  }

  expect bottom <= height
}

test "lines that miss by a thousandth for each line and gap don't fit" (
  first: Block,
  others: List<Block>,
  step: Thousandths,
  is_further: Bool,
) {
  body = TypeSize.units(6000 + step * 7)
  heights = unrounded_heights([first] + others, body, 100)
  height = Extent.units(heights.sum() / 100_000 - heights.size)
  expect stacked([first] + others, body, height, is_further).size == 6
}

// Each piece has this many letters, and is in another font than the one before.
fn patchwork(pieces: [Count]) -> List<Span> {
  List.filled_by(pieces.size, at => Span { text: "a".repeat(pieces[at]), font: "font {at % 2}" })
}

test "a word fits if it does before rounding, and not if it misses by a thousandth a piece" (
  first: Count,
  others: List<Count>,
  per_em: Count,
  step: Thousandths,
) {
  pieces = [first] + others
  size = TypeSize.units(6000 + step * 7)
  exact = pieces.sum() * size.units  // This is still to be divided by `per_em`.
  paragraphs = [Paragraph.of_spans(patchwork(pieces), plain)]
  for (width, fits) in [(exact.ceil_div(per_em), true), (exact / per_em - pieces.size, false)] {
    frames: List<(Extent, Extent)> = [(Extent.units(width), 99)]
    set = fit_box(frames, paragraphs, (text, _, em) => F64(text.size) * em / F64(per_em), [size])
    expect set.is_complete() == fits
    expect set.boxes[0].lines.all(line => line.width.units <= width)
  }
}

test "an exact fit is kept however many pieces there are, each a hair under a thousandth" {
  paragraphs = [Paragraph.of_spans(patchwork(List.filled(10_000, 1)), plain)]
  expect fit_box([(9.999, 99)], paragraphs, (_, _, _) => 0.000_999_9).is_complete()
}

test "an ellipsis that exactly fills its line isn't left off" {
  paragraphs = [Paragraph.of_spans(patchwork([1, 1, 1]), plain), Paragraph("b", plain)]

  // The ellipsis is three bytes, and so three letters wide.
  expect texts(fit_box([(40, 10)], paragraphs, two_thirds, ellipsis: true).boxes[0]) == ["aaa…"]
}

test "noise in a float doesn't change a width that has three places" (
  count: u16,
  letter: Thousandths,
) {
  // This adds up a letter at a time, so the noise builds up.
  text = "a".repeat(1 + count % 2000)
  group = Group { boxes: [box("card", 99_999, 99, text)], sizes: [10] }
  set = fit(group, (part, _, _) => {
    var width = 0.0
    for _ in part.bytes { width += F64(letter) / 1000.0 }
    width
  })

  expect set.boxes[0].lines[0].width.units == text.size * letter
}
