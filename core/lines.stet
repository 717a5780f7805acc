// Turns a box's rows into the lines that the caller draws, and the remainder.

import ./flow { Flow, Row, Wrapped }
import ./paragraph { BadMeasurement, Paragraph, Piece }
import ./style { Length, Scale, Tightening }

// A line fills a band of its box, from `top` down to `top + height`.
pub data Line {
  text: Text,           // This has no white space at either end.
  pieces: List<Piece>,  // The same text, divided where its font changes. A blank line has none.
  size: Length,
  top: Length,
  height: Length,
  width: Length,
  start: Position,
}

// A place in a box's text: a paragraph's index, and a byte offset in that paragraph.
pub data Position { paragraph: Size, offset: Size }

pub data FittedBox {
  name: Text,
  lines: List<Line>,
  height: Length,              // How much of the box's height the lines use.
  cut_at: Position?,           // Where the remainder starts, if there is one.
  remainder: List<Paragraph>,  // The text that didn't fit, ready to go in another box.
}

pub fn set_box<E>(
  flow: Flow,
  wrapped: Wrapped,
  scale: Scale,
  tightening: Tightening,
  measure: fn(Str, Str, F64) -> F64 fails E,
) -> FittedBox fails E | BadMeasurement {
  var lines = List<Line>(), bottom: Length = 0
  for row in wrapped.rows {
    bottom += flow.advance(row.first, scale, tightening)
    lines.push(set_line(flow, row, bottom, scale, tightening, measure))
  }

  cut_at = find_cut(flow, wrapped.placed)
  remainder = if cut_at is some(cut) { text_from(flow.box.paragraphs, cut) } else { [] }
  FittedBox { name: flow.box.name, lines, height: bottom, cut_at, remainder }
}

fn set_line<E>(
  flow: Flow,
  row: Row,
  bottom: Length,
  scale: Scale,
  tightening: Tightening,
  measure: fn(Str, Str, F64) -> F64 fails E,
) -> Line fails E | BadMeasurement {
  first = flow.words[row.first]
  last = flow.words[row.end - 1]
  paragraph = flow.paragraph_of(row.first)
  size = paragraph.style.size(scale)
  height = paragraph.style.line_height(scale, tightening)
  Line {
    text: paragraph.text[first.start..last.end],
    pieces: paragraph.pieces(first.start, last.end, size, measure),
    size,
    top: bottom - height,
    height,
    width: row.width,
    start: Position { paragraph: first.paragraph, offset: first.start },
  }
}

// A paragraph that has no line in the box is returned whole, with any white space that it starts
// with.
fn find_cut(flow: Flow, placed: Size) -> Position? {
  next = try flow.words.get(placed)
  Position {
    paragraph: next.paragraph,
    offset: if flow.starts_paragraph(placed) { 0 } else { next.start },
  }
}

fn text_from(paragraphs: [Paragraph], cut: Position) -> List<Paragraph> {
  [paragraphs[cut.paragraph].rest(cut.offset)] + paragraphs[cut.paragraph + 1..]
}
