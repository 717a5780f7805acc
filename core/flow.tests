import ../test/helpers { box, plain, typewriter }
import ./style { Spacing, fully_tight }

// A character is then 5 wide, and a line is 10 high at its tightest.
const size_10 = Scale { body: 10, minimum: 10 }

// Returns the rows with a | between them, and what stopped them.
fn wrapped(
  card: TextBox,
  start: Size = 0,
  tightening: Tightening = fully_tight,
) -> (Text, Obstacle?) {
  flow = Flow(card)
  wrapped = flow.fill(start, card.own_frame(), size_10, tightening, typewriter)
  lines = wrapped.rows.map(row => {
    flow.paragraph_of(row.first).text[flow.words[row.first].start..flow.words[row.end - 1].end]
  })

  (lines.join("|"), wrapped.obstacle)
}

test "each row takes as many words as fit" {
  expect wrapped(box("", 35, 100, "a b c d e f g hh i", plain)) == ("a b c d|e f g|hh i", none)
  expect wrapped(box("", 34.999, 100, "a b c d e f g hh i", plain)) == ("a b c|d e f|g hh i", none)
}

test "a line break ends a row, and a blank line takes one" {
  expect wrapped(box("", 100, 40, "a\nb\n\nc", plain)) == ("a|b||c", none)
}

test "wrapping stops at the bottom of the box" {
  expect wrapped(box("", 25, 30, "one two three", plain)) == ("one|two|three", none)
  expect wrapped(box("", 25, 29.999, "one two three", plain)) == ("one|two", some(:too_tall))
}

test "wrapping stops at a word that's too wide" {
  expect wrapped(box("", 25, 100, "a lengthy b", plain)) == ("a", some(:word_too_wide("lengthy")))
}

test "there's a gap between paragraphs, but not above the first or for a blank one" {
  style = Style { font: "mono", spacing: Spacing { usual: 1, tightest: 1 }, space_before: 0.5 }
  paragraphs = ["", "a", " ", "b"].map(text => Paragraph(text, style))
  card = TextBox { name: "", width: 100, height: 25, paragraphs }
  expect wrapped(card) == ("a|b", none)
  expect wrapped(TextBox { ..card, height: 24.999 }) == ("a", some(:too_tall))
}

test "a frame can start at any word, and has no gap at its top" {
  expect wrapped(box("", 15, 20, "a b c d e f", plain), start: 1) == ("b c|d e", some(:too_tall))

  paragraphs = ["a", "b"].map(text => Paragraph(text, Style { font: "mono", space_before: 0.5 }))
  expect wrapped(TextBox { name: "", width: 100, height: 10, paragraphs }, start: 1) == ("b", none)
}

test "a frame takes fewer rows at a looser spacing" {
  card = box("", 100, 33, "a\nb\nc", plain)
  expect wrapped(card, tightening: 50) == ("a|b|c", none)
  expect wrapped(card, tightening: 49) == ("a|b", some(:too_tall))
}

test "a row is measured whole, so kerning across a space counts" {
  card = box("", 25, 10, "A V", plain)
  kerned = Flow(card)
    .fill(0, card.own_frame(), size_10, fully_tight, (text, _, _) => if text == "A V" {
      25.0
    } else {
      10.0
    })

  expect kerned.rows == [Row { first: 0, end: 2, width: 25 }]
}

test "noise in a float doesn't cost a word its place" {
  card = box("", 0.3, 10, "a", plain)
  expect Flow(card).fill(0, card.own_frame(), size_10, fully_tight, (_, _, _) => 0.1 + 0.2).obstacle
    is none
}

test "a width that makes no sense is reported" {
  width = each(-1.0, 0.0 / 0.0, F64.infinity(), 1.0e300)
  card = box("", 100, 100, "a", plain)
  expect Flow(card)
    .fill(0, card.own_frame(), size_10, fully_tight, (_, _, _) => width) fails BadMeasurement {
      text: "a",
      font: "mono",
      size: 10,
    }
}

test "a very long row takes few measurements" {
  card = box("", 83_333, 10, "a ".repeat(10_000), plain)
  var calls = 0
  long = Flow(card).fill(0, card.own_frame(), size_10, fully_tight, (text, font, size) => {
    calls += 1
    typewriter(text, font, size)
  })

  expect long.placed == 8333
  expect calls <= 30
}
