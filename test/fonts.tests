import textfit { BadMeasurement, Paragraph, Piece, Span }
import ./helpers { fit_box, plain, solid, typewriter }

// Bold is twice as wide. At size 10, a regular character is 5 wide.
fn measure(text: Str, font: Str, size: F64) -> F64 {
  typewriter(text, font, size) * if font == "bold" { 2.0 } else { 1.0 }
}

fn regular(text: Str) -> Span { Span { text } }
fn bold(text: Str) -> Span { Span { text, font: "bold" } }
fn joined(spans: [Span]) -> Paragraph { Paragraph.of_spans(spans, solid) }

test "a line comes in a piece for each font, measured in that font" {
  greeting = joined([regular("To "), bold("Ann Lee"), regular(", with love")])
  lines = fit_box([(60, 99)], [greeting], measure).boxes[0].lines
  expect lines.map(line => line.text) == ["To Ann", "Lee, with", "love"]
  expect lines.map(line => line.width) == [45, 60, 20]
  expect lines[1].pieces == [
    Piece { text: "Lee", font: "bold", left: 0 },
    Piece { text: ", with", font: "mono", left: 30 },
  ]
}

test "pieces are in the text's order, even in right-to-left text" {
  greeting = Paragraph.of_spans([regular("שלום "), bold("דנה")], plain)
  lines = fit_box([(200, 20)], [greeting]).boxes[0].lines
  expect lines.map(line => line.width) == [40]
  expect lines[0].pieces == [
    Piece { text: "שלום ", font: "mono", left: 0 },
    Piece { text: "דנה", font: "bold", left: 25 },
  ]
}

test "a change of font doesn't divide a word" {
  cut = fit_box([(45, 99)], [joined([regular("un"), bold("tidy")])], measure)
  expect cut.held_back?.obstacle == :word_too_wide("untidy")
}

test "a remainder keeps its fonts" {
  cut = fit_box([(50, 10)], [joined([regular("To "), bold("Ann Lee"), regular(", hi")])], measure)
  expect cut.boxes[0].remainder == [joined([bold("Lee"), regular(", hi")])]
}

test "neighbors in the same font are joined, and empty spans are dropped" {
  paragraph = joined([regular("A"), bold(""), Span { text: "V", font: "mono" }, bold("!")])
  expect paragraph.spans() == [Span { text: "AV", font: "mono" }, bold("!")]
}

test "a blank line has nothing to draw" {
  lines = fit_box([(99, 99)], [joined([regular("a\n\nb")])], measure).boxes[0].lines
  expect lines[1].pieces.is_empty()
}

test "widths that are too large to add up are reported" {
  paragraphs = [joined([regular("a"), bold("b")])]
  expect fit_box([(99, 99)], paragraphs, (_, _, _) => 9.0e15) fails BadMeasurement {
    text: "b",
    font: "bold",
    size: 10,
  }
}
