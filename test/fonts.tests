import textfit { BadMeasurement, Group, Paragraph, Piece, Span, TextBox, fit }
import ./helpers { solid, typewriter }

// Bold is twice as wide.
fn measure(text: Str, font: Str, size: F64) -> F64 {
  typewriter(text, font, size) * if font == "bold" { 2.0 } else { 1.0 }
}

fn plain(text: Str) -> Span { Span { text } }
fn bold(text: Str) -> Span { Span { text, font: "bold" } }

// One box at size 10, where a plain character is 5 wide and a line is 10 high.
fn group_of(spans: [Span], width: textfit.Extent, height: textfit.Extent) -> Group {
  paragraphs = [Paragraph.of_spans(spans, solid)]
  Group { boxes: [TextBox { name: "a", width, height, paragraphs }], sizes: [10] }
}

test "a line comes in a piece for each font, measured in that font" {
  lines = fit(
    group_of([plain("To "), bold("Ann Lee"), plain(", with love")], 60, 99),
    measure,
  ).boxes[0].lines
  expect lines.map(line => line.text) == ["To Ann", "Lee, with", "love"]
  expect lines.map(line => line.width) == [45, 60, 20]
  expect lines[1].pieces == [
    Piece { text: "Lee", font: "bold", left: 0 },
    Piece { text: ", with", font: "mono", left: 30 },
  ]
}

test "a change of font doesn't divide a word" {
  cut = fit(group_of([plain("un"), bold("tidy")], 45, 99), measure)
  expect cut.held_back?.obstacle == :word_too_wide("untidy")
}

test "a remainder keeps its fonts" {
  cut = fit(group_of([plain("To "), bold("Ann Lee"), plain(", hi")], 50, 10), measure)
  expect cut.boxes[0].remainder == [Paragraph.of_spans([bold("Lee"), plain(", hi")], solid)]
}

test "neighbors in the same font are joined, and empty spans are dropped" {
  paragraph =
    Paragraph.of_spans([plain("A"), bold(""), Span { text: "V", font: "mono" }, bold("!")], solid)
  expect paragraph.spans() == [Span { text: "AV", font: "mono" }, bold("!")]
}

test "a blank line has nothing to draw" {
  expect fit(group_of([plain("a\n\nb")], 99, 99), measure).boxes[0].lines[1].pieces.is_empty()
}

test "a bad measurement says what was being measured" {
  expect BadMeasurement { text: "Ann", font: "bold", size: 10 }.text()
    == "the measuring function gave no usable width for \"Ann\" in bold at 10.000"
}

test "widths that are too large to add up are reported" {
  expect fit(group_of([plain("a"), bold("b")], 99, 99), (_, _, _) => 9.0e15) fails BadMeasurement {
    text: "b",
    font: "bold",
    size: 10,
  }
}
