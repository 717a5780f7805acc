import ./style { Spacing, fully_tight }

const at_10 = Scale { body: 10, minimum: 10 }

// At size 10, a character is 6 wide, and a line is 10 high at its tightest.
fn typewriter(text: Str, _font: Str, size: F64) -> F64 { F64(text.char_count()) * size * 0.6 }

fn box_of(text: Str, width: Extent, height: Extent) -> TextBox {
  TextBox { name: "", width, height, paragraphs: [Paragraph(text, Style { font: "mono" })] }
}

// Returns the rows with a | between them, and what stopped them.
fn wrapped(
  box: TextBox,
  start: Size = 0,
  tightening: Tightening = fully_tight,
) -> (Text, Obstacle?) {
  flow = Flow(box)
  wrapped = flow.fill(start, box.own_frame(), at_10, tightening, typewriter)
  lines = wrapped.rows.map(row => {
    flow.paragraph_of(row.first).text[flow.words[row.first].start..flow.words[row.end - 1].end]
  })

  (lines.join("|"), wrapped.obstacle)
}

test "each row takes as many words as fit" {
  expect wrapped(box_of("a b c d e f g hh i", 42, 100)) == ("a b c d|e f g|hh i", none)
  expect wrapped(box_of("a b c d e f g hh i", 41.999, 100)) == ("a b c|d e f|g hh i", none)
}

test "a line break ends a row, and a blank line takes one" {
  expect wrapped(box_of("a\nb\n\nc", 100, 40)) == ("a|b||c", none)
}

test "wrapping stops at the bottom of the box" {
  expect wrapped(box_of("one two three", 30, 30)) == ("one|two|three", none)
  expect wrapped(box_of("one two three", 30, 29.999)) == ("one|two", some(:too_tall))
}

test "wrapping stops at a word that's too wide" {
  expect wrapped(box_of("a lengthy b", 30, 100)) == ("a", some(:word_too_wide("lengthy")))
}

test "there's a gap between paragraphs, but not above the first or for a blank one" {
  style = Style { font: "mono", spacing: Spacing { usual: 1, tightest: 1 }, space_before: 0.5 }
  paragraphs = ["", "a", " ", "b"].map(text => Paragraph(text, style))
  box = TextBox { name: "", width: 100, height: 25, paragraphs }
  expect wrapped(box) == ("a|b", none)
  expect wrapped(TextBox { ..box, height: 24.999 }) == ("a", some(:too_tall))
}

test "a frame can start at any word, and has no gap at its top" {
  expect wrapped(box_of("a b c d e f", 18, 20), start: 1) == ("b c|d e", some(:too_tall))

  paragraphs = ["a", "b"].map(text => Paragraph(text, Style { font: "mono", space_before: 0.5 }))
  expect wrapped(TextBox { name: "", width: 100, height: 10, paragraphs }, start: 1) == ("b", none)
}

test "a frame takes fewer rows at a looser spacing" {
  box = box_of("a\nb\nc", 100, 33)
  expect wrapped(box, tightening: 50) == ("a|b|c", none)
  expect wrapped(box, tightening: 49) == ("a|b", some(:too_tall))
}

test "a row is measured whole, so kerning across a space counts" {
  box = box_of("A V", 25, 10)
  kerned = Flow(box).fill(0, box.own_frame(), at_10, fully_tight, (text, _, _) => if text == "A V" {
    25.0
  } else {
    10.0
  })

  expect kerned.rows == [Row { first: 0, end: 2, width: 25 }]
}

test "noise in a float doesn't cost a word its place" {
  box = box_of("a", 0.3, 10)
  expect Flow(box).fill(0, box.own_frame(), at_10, fully_tight, (_, _, _) => 0.1 + 0.2).obstacle
    is none
}

test "a width that makes no sense is reported" {
  width = each(-1.0, 0.0 / 0.0, F64.infinity(), 1.0e300)
  box = box_of("a", 100, 100)
  expect Flow(box)
    .fill(0, box.own_frame(), at_10, fully_tight, (_, _, _) => width) fails BadMeasurement {
      text: "a",
      font: "mono",
      size: 10,
    }
}

test "a very long row takes few measurements" {
  box = box_of("a ".repeat(10_000), 100_000, 10)
  var calls = 0
  long = Flow(box).fill(0, box.own_frame(), at_10, fully_tight, (text, font, size) => {
    calls += 1
    typewriter(text, font, size)
  })

  expect long.placed == 8333
  expect calls <= 30
}
