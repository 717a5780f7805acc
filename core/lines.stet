// Turns a box's rows into the lines that the caller draws, and the remainder.

import ./flow { BoxWord, Flow, Place, Row, TextBox, Filled, follows, is_blank_between }
import ./paragraph { BadMeasurement, Paragraph, Piece }
import ./style { Length, Scale, Tightening }
import ./words { is_line }

// A line fills a band of its box, from `top` down to `top + height`.
pub data Line {
  text: Text,           // This has no white space at either end.
  pieces: List<Piece>,  // The same text, divided where its font changes. A blank line has none.
  size: Length,
  top: Length,
  height: Length,
  width: Length,
  start: Position,
}

// A place in a box's text: a paragraph's index, and a byte offset in that paragraph.
pub data Position { paragraph: Size, offset: Size }

pub data FittedBox {
  name: Text,
  lines: List<Line>,
  height: Length,              // How much of the box's height the lines use.
  cut_at: Position?,           // Where the remainder starts, if there is one.
  remainder: List<Paragraph>,  // The text that didn't fit, ready to go in another box.
}

// The lines are inside the box, in their places and in their styles, and the remainder is exact.
pub spec fn is_well_set(
  fitted: FittedBox,
  box: TextBox,
  scale: Scale,
  tightening: Tightening,
) -> Bool {
  opaque

  fitted.name == box.name
    and is_inside(fitted.lines, box)
    and is_stacked(fitted.lines, box, scale, tightening)
    and fitted.height.units == height_of(fitted.lines, box, scale, tightening)
    and (every line in fitted.lines { is_styled(line, box, scale, tightening) })
    and if fitted.cut_at is some(cut) {
      is_rest_of(fitted.remainder, box.paragraphs, cut)
    } else {
      fitted.remainder.is_empty()
    }
}

// No line sticks out of the box, or overlaps the one above it.
spec fn is_inside(lines: [Line], box: TextBox) -> Bool {
  every index, line in lines {
    line.width <= box.width
      and line.top >= 0
      and line.top.units + line.height.units <= box.height.units
      and (index == 0
        or lines[index - 1].top.units + lines[index - 1].height.units <= line.top.units)
  }
}

// Nothing lies between lines but the gap above a paragraph.
spec fn is_stacked(lines: [Line], box: TextBox, scale: Scale, tightening: Tightening) -> Bool {
  every index, line in lines {
    line.top.units + line.height.units == height_of(lines[..index + 1], box, scale, tightening)
  }
}

// How high these lines would be at some tightening, in thousandths.
pub spec fn height_of(lines: [Line], box: TextBox, scale: Scale, tightening: Tightening) -> Int {
  opaque

  last = lines.last() else return 0
  above = lines[..lines.size - 1]
  height_of(above, box, scale, tightening)
    + box.room(last.start.paragraph, above.last()?.start.paragraph, scale, tightening)
}

// A line's size and height depend only on its style, the scale and the tightening.
spec fn is_styled(line: Line, box: TextBox, scale: Scale, tightening: Tightening) -> Bool {
  box.paragraphs.get(line.start.paragraph) is some(paragraph)
    and line.size == paragraph.style.size(scale)
    and line.size >= scale.minimum
    and line.height == paragraph.style.line_height(scale, tightening)
}

pub spec fn are_measured<E>(
  lines: [Line],
  box: TextBox,
  measure: fn(Str, Str, F64) -> F64 fails E,
) -> Bool {
  opaque

  every line in lines { is_measured(line, box, measure) }
}

// A line's pieces are its text in its own fonts, side by side, and its width is the sum of theirs.
spec fn is_measured<E>(
  line: Line,
  box: TextBox,
  measure: fn(Str, Str, F64) -> F64 fails E,
) -> Bool {
  opaque

  start = line.start.offset
  end = start + line.text.size
  box.paragraphs.get(line.start.paragraph) is some(paragraph)
    and paragraph.are_pieces(line.pieces, start, end, line.size, measure)
    and line.width.units == paragraph.exact_width(start, end, line.size, measure)
}

// The remainder is the text from the cut on, byte for byte, and in the same styles and fonts.
spec fn is_rest_of(remainder: [Paragraph], paragraphs: [Paragraph], cut: Position) -> Bool {
  cut.paragraph < paragraphs.size
    and remainder.size == paragraphs.size - cut.paragraph
    and cut.offset <= paragraphs[cut.paragraph].text.size
    and remainder[0].text.bytes == paragraphs[cut.paragraph].text.bytes[cut.offset..]
    and remainder[0].style == paragraphs[cut.paragraph].style
    and (every at in 0..remainder[0].text.size {
      remainder[0].font_at(at) == paragraphs[cut.paragraph].font_at(cut.offset + at)
    })
    and every later in 1..remainder.size { remainder[later] == paragraphs[cut.paragraph + later] }
}

// There's a line for each row, and the cut is at the first word that no row holds.
pub spec fn shows(fitted: FittedBox, box: TextBox, words: [BoxWord], wrapped: Filled) -> Bool {
  opaque

  fitted.lines.size == wrapped.rows.size
    and (every at, row in wrapped.rows { is_line_of(fitted.lines[at], row, box, words) })
    and if words.get(wrapped.placed) is some(next) {
      spec is_first = wrapped.placed == 0 or words[wrapped.placed - 1].paragraph != next.paragraph
      fitted.cut_at is some(cut)
        and cut.paragraph == next.paragraph
        and cut.offset == if is_first { 0 } else { next.start }
    } else {
      fitted.cut_at is none
    }
}

spec fn is_line_of(line: Line, row: Row, box: TextBox, words: [BoxWord]) -> Bool {
  words.get(row.first) is some(first)
    and words.get(row.end - 1) is some(last)
    and box.paragraphs.get(first.paragraph) is some(paragraph)
    and first.start <= last.end <= paragraph.text.size
    and line.text.bytes == paragraph.text.bytes[first.start..last.end]
    and line.width == row.width
    and line.start.paragraph == first.paragraph
    and line.start.offset == first.start
}

// The lines are whole words of the box's text, in order. All that's left out before each, and
// from the last one to the cut or the end, is white space. This doesn't mention the word finder.
pub spec fn keeps_text(fitted: FittedBox, box: TextBox) -> Bool {
  opaque

  stop = fitted.cut_at?.place() else Place { paragraph: box.paragraphs.size, offset: 0 }
  is_blank_between(box.paragraphs, end_of(fitted.lines.last()), stop)
    and every at, line in fitted.lines { is_next_line(box, fitted.lines.get(at - 1), line) }
}

spec fn is_next_line(box: TextBox, previous: Line?, line: Line) -> Bool {
  opaque

  start = line.start.offset
  end = start + line.text.size
  box.paragraphs.get(line.start.paragraph) is some(paragraph)
    and end <= paragraph.text.size
    and line.text.bytes == paragraph.text.bytes[start..end]
    and is_line(paragraph.text, start, end)
    and is_blank_between(box.paragraphs, end_of(previous), line.start.place())
}

spec fn Position.place(self) -> Place { Place { paragraph: @paragraph, offset: @offset } }

spec fn end_of(previous: Line?) -> Place {
  line = previous else return Place { paragraph: 0, offset: 0 }
  Place { paragraph: line.start.paragraph, offset: line.start.offset + line.text.size }
}

proof fn shown_text_is_kept(fitted: FittedBox, flow: Flow, wrapped: Filled) {
  require shows(fitted, flow.box, flow.words, wrapped)
  require flow.covers(wrapped.rows, 0, wrapped.placed)

  claim keeps_text(fitted, flow.box)

  prove every at, row in wrapped.rows {
    identical(end_of(fitted.lines[at]), Place {
      paragraph: flow.words[row.end - 1].paragraph,
      offset: flow.words[row.end - 1].end,
    })
  } by {
    flow.words_make_line(row.first, row.end - 1)
  }

  prove every at, row in wrapped.rows {
    is_next_line(flow.box, fitted.lines.get(at - 1), fitted.lines[at])
  } by {
    flow.words_make_line(row.first, row.end - 1)
    prove follows(
      flow.box.paragraphs,
      flow.words.get(row.first - 1),
      flow.words[row.first],
      row.first,
    )
  }
}

// The lines and the rows are as high as each other, at any tightening.
pub spec fn has_height_of(lines: [Line], flow: Flow, rows: [Row], scale: Scale) -> Bool {
  opaque

  every tightening: Tightening {
    height_of(lines, flow.box, scale, tightening) == flow.exact_height(rows, 0, scale, tightening)
  }
}

proof fn line_takes_rows_room(lines: [Line], line: Line, flow: Flow, rows: [Row], scale: Scale) {
  require rows.size == lines.size + 1 and flow.covers(rows, 0, rows[lines.size].end)
  require has_height_of(lines, flow, rows[..lines.size], scale)
  require line.start.paragraph == flow.words[rows[lines.size].first].paragraph
  require if lines.last() is some(last) {
    last.start.paragraph == flow.words[rows[lines.size - 1].first].paragraph
  }

  claim has_height_of(lines + [line], flow, rows, scale)

  if rows.get(lines.size - 1) is some(above) { flow.words_make_line(above.first, above.end - 1) }
}

pub fn set_box<E>(
  flow: Flow,
  wrapped: Filled,
  scale: Scale,
  tightening: Tightening,
  measure: fn(Str, Str, F64) -> F64 fails E,
) -> FittedBox fails E | BadMeasurement {
  proved require flow.covers(wrapped.rows, 0, wrapped.placed)

  spec rows = wrapped.rows

  claim if succeeds and flow.holds(rows, 0, flow.box.own_frame(), scale, tightening) {
    is_well_set(result, flow.box, scale, tightening)
  }

  claim if succeeds { has_height_of(result.lines, flow, rows, scale) }
  claim if succeeds { shows(result, flow.box, flow.words, wrapped) }
  claim if succeeds { keeps_text(result, flow.box) } by {
    shown_text_is_kept(result, flow, wrapped)
  }

  claim if succeeds and flow.are_full(rows, flow.box.own_frame(), scale, measure) {
    are_measured(result.lines, flow.box, measure)
  }

  claim if succeeds {
    result.remainder.is_empty() == (wrapped.placed >= flow.words.size)
  }

  var lines = List<Line>(), bottom: Length = 0
  for at, row in wrapped.rows {
    invariant lines.size == at
      and bottom >= 0
      and bottom.units == flow.exact_height(rows[..at], 0, scale, tightening)
    invariant has_height_of(lines, flow, rows[..at], scale)
      and is_stacked(lines, flow.box, scale, tightening)
    invariant every line in lines { is_styled(line, flow.box, scale, tightening) }
    invariant every index, line in lines { is_line_of(line, rows[index], flow.box, flow.words) }

    invariant every index, line in lines {
      line.top >= 0
        and line.top.units + line.height.units <= bottom.units
        and (index == 0
          or lines[index - 1].top.units + lines[index - 1].height.units <= line.top.units)
    }

    bottom += flow.advance(row.first, 0, scale, tightening)
    line = set_line(flow, row, bottom, scale, tightening, measure)
    proof line_takes_rows_room(lines, line, flow, rows[..at + 1], scale)
    lines.push(line)
  }

  cut_at = find_cut(flow, wrapped.placed)
  remainder = if cut_at is some(cut) { text_from(flow.box.paragraphs, cut) } else { [] }
  FittedBox { name: flow.box.name, lines, height: bottom, cut_at, remainder }
}

fn set_line<E>(
  flow: Flow,
  row: Row,
  bottom: Length,
  scale: Scale,
  tightening: Tightening,
  measure: fn(Str, Str, F64) -> F64 fails E,
) -> Line fails E | BadMeasurement {
  proved require row.first < row.end <= flow.words.size
    and row.end <= flow.words[row.first].passage_end

  claim if succeeds and flow.is_full(row, flow.box.own_frame(), scale, measure) {
    is_measured(result, flow.box, measure)
  }

  first = flow.words[row.first]
  last = flow.words[row.end - 1]
  paragraph = flow.paragraph_of(row.first)
  size = paragraph.style.size(scale)
  height = paragraph.style.line_height(scale, tightening)
  Line {
    text: flow.text(row.first, row.end),
    pieces: paragraph.pieces(first.start, last.end, size, measure),
    size,
    top: bottom - height,
    height,
    width: row.width,
    start: Position { paragraph: first.paragraph, offset: first.start },
  }
}

// A paragraph that has no line in the box is returned whole, with any white space that it starts
// with.
fn find_cut(flow: Flow, placed: Size) -> Position? {
  next = try flow.words.get(placed)
  Position {
    paragraph: next.paragraph,
    offset: if flow.starts_paragraph(placed) { 0 } else { next.start },
  }
}

fn text_from(paragraphs: [Paragraph], cut: Position) -> List<Paragraph> {
  [paragraphs[cut.paragraph].rest(cut.offset)] + paragraphs[cut.paragraph + 1..]
}
