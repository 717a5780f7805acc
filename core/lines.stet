// Turns a box's rows into the lines that the caller draws.

import ./flow { Flow, Row, Wrapped }
import ./style { Length, Scale, Tightening }

// A line fills a band of its box, from `top` down to `top + height`.
pub data Line {
  text: Text,  // This has no white space at either end.
  font: Text,
  size: Length,
  top: Length,
  height: Length,
  width: Length,
  paragraph: Size,  // The index of the paragraph that the line comes from.
  offset: Size,     // Where in that paragraph's text the line starts, in bytes.
}

pub data FittedBox {
  name: Text,
  lines: List<Line>,
  height: Length,  // How much of the box's height the lines use.
}

pub fn set_box(flow: Flow, wrapped: Wrapped, scale: Scale, tightening: Tightening) -> FittedBox {
  var lines = List<Line>(), bottom: Length = 0
  for row in wrapped.rows {
    bottom += flow.advance(row.first, scale, tightening)
    lines.push(set_line(flow, row, bottom, scale, tightening))
  }

  FittedBox { name: flow.box.name, lines, height: bottom }
}

fn set_line(flow: Flow, row: Row, bottom: Length, scale: Scale, tightening: Tightening) -> Line {
  first = flow.words[row.first]
  paragraph = flow.paragraph_of(row.first)
  height = paragraph.style.line_height(scale, tightening)
  Line {
    text: paragraph.text[first.start..flow.words[row.end - 1].end],
    font: paragraph.style.font,
    size: paragraph.style.size(scale),
    top: bottom - height,
    height,
    width: row.width,
    paragraph: first.paragraph,
    offset: first.start,
  }
}
