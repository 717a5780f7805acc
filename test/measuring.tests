// The claims don't say when `fit` fails or panics, and leave out a measuring function with state.

import textfit { BadMeasurement, Extent, Frame, Group, Paragraph, Span, Style, TextBox, fit }
import ./helpers { airy, box, framed, linked, solid, typewriter }

// This is measured at several sizes and spacings, and again for the pieces of its lines.
fn cards() -> Group {
  spans = [Span { text: "To " }, Span { text: "Ann Lee", font: "bold" }, Span { text: ", hi" }]
  name = TextBox {
    name: "name",
    width: 80,
    height: 60,
    paragraphs: [Paragraph.of_spans(spans, solid)],
  }

  story = framed([(30, 30), (40, 30)], [Paragraph("Jam and fresh cream", airy)])
  linked([name, box("menu", 60, 30, "Tea and two scones"), story])
}

// The same, with a box that's cut and ends in an ellipsis.
fn cut_cards() -> Group {
  linked(cards().boxes + [TextBox { ..box("note", 40, 8, "Closed on Mondays"), ellipsis: true }])
}

fn count_measurements(group: Group) -> Int {
  var calls = 0
  _ = fit(group, (text, font, size) => {
    calls += 1
    typewriter(text, font, size)
  })

  calls
}

data FontLost {}

test "whichever measurement fails, so does fit" {
  group = each(cards(), cut_cards())
  unlucky = each(1..=count_measurements(group))
  var calls = 0
  expect fit(group, (text, font, size) => {
    calls += 1
    if calls == unlucky { fail FontLost {} }
    typewriter(text, font, size)
  }) fails FontLost {}
}

test "whichever measurement is unusable, it's reported" {
  group = each(cards(), cut_cards())
  unlucky = each(1..=count_measurements(group))
  width = each(-0.001, 0.0 / 0.0, F64.infinity())
  var calls = 0
  expect fit(group, (text, font, size) => {
    calls += 1
    if calls == unlucky { width } else { typewriter(text, font, size) }
  }) fails BadMeasurement { .. }
}

data NoSuchFont { name: Text }

test "the measuring function's own failure reaches the caller" {
  expect fit(linked([box("a", 50, 50, "x")]), (_, font, _) => fail NoSuchFont {
    name: font,
  }) fails NoSuchFont { name: "mono" }
}

test "a bad measurement says what was being measured" {
  expect BadMeasurement { text: "Ann", font: "bold", size: 10 }.text()
    == "the measuring function gave no usable width for \"Ann\" in bold at 10.000"
}

test "a cache in the measuring function changes nothing" {
  group = each(cards(), cut_cards())
  var cache = Map<Text, F64>()
  cached = fit(group, (text, font, size) => {
    cache.get_or_insert("{font} {size} {text}", typewriter(text, font, size))
  })

  expect cached == fit(group, typewriter)
}

test "any boxes, styles and sizes are fitted, if the widths are usable" (
  frames: List<(Extent, Extent, List<(Text, Style)>, List<Frame>, Bool)>,
  sizes: textfit.Sizes,
) {
  boxes = frames.map(((width, height, texts, further_frames, ellipsis)) => {
    TextBox {
      name: "",
      width,
      height,
      paragraphs: texts.map(((text, style)) => Paragraph(text, style)),
      further_frames,
      ellipsis,
    }
  })

  fitted = fit(Group { boxes, sizes }, typewriter)
  for index, frame in boxes {
    expect fitted.boxes[index].height <= frame.height
    expect fitted.boxes[index].lines.all(line => line.width <= frame.width)
    for at, further in frame.further_frames {
      expect fitted.boxes[index].further_frames[at].height <= further.height
      expect fitted.boxes[index].further_frames[at].lines.all(line => line.width <= further.width)
    }
  }
}

test "the loosest spacing of the most lines that a box holds doesn't overflow" {
  style = Style { font: "", ratio: 100, spacing: textfit.Spacing { usual: 100, tightest: 0.001 } }
  tall = box("tall", 100_000_000, 100_000_000, "a\n".repeat(2000), style)
  fitted = fit(Group { boxes: [tall], sizes: [1_000_000, 100_000_000] }, typewriter)
  expect fitted.size == 1_000_000 and fitted.tightening == 100
  expect fitted.boxes[0].lines.size == 1000
}
