// Says what a box's lines and remainder have to be.

part of lines

// The lines are inside their frames, in their places and in their styles, and the remainder is
// exact.
pub spec fn is_well_set(
  fitted: FittedBox,
  box: TextBox,
  scale: Scale,
  tightening: Tightening,
) -> Bool {
  opaque

  fitted.name == box.name
    and fitted.further_frames.size == box.further_frames.size
    and (every index in 0..=box.further_frames.size {
      is_well_placed(fitted.frame(index), box.frame(index), box, scale, tightening)
    })
    and if fitted.cut_at is some(cut) {
      is_rest_of(fitted.remainder, box.paragraphs, cut)
    } else {
      fitted.remainder.is_empty()
    }
}

spec fn is_well_placed(
  fitted: FittedFrame,
  frame: Frame,
  box: TextBox,
  scale: Scale,
  tightening: Tightening,
) -> Bool {
  opaque

  is_inside(fitted.lines, frame)
    and is_stacked(fitted.lines, box, scale, tightening)
    and fitted.height.units == height_of(fitted.lines, box, scale, tightening)
    and every line in fitted.lines { is_styled(line, box, scale, tightening) }
}

// No line sticks out of the frame, or overlaps the one above it.
spec fn is_inside(lines: [Line], frame: Frame) -> Bool {
  every index, line in lines {
    line.width <= frame.width
      and line.top >= 0
      and line.top.units + line.height.units <= frame.height.units
      and (index == 0
        or lines[index - 1].top.units + lines[index - 1].height.units <= line.top.units)
  }
}

// Nothing lies between lines but the gap above a paragraph.
spec fn is_stacked(lines: [Line], box: TextBox, scale: Scale, tightening: Tightening) -> Bool {
  every index, line in lines {
    line.top.units + line.height.units == height_of(lines[..index + 1], box, scale, tightening)
  }
}

// How high these lines would be at some tightening, in thousandths.
pub spec fn height_of(lines: [Line], box: TextBox, scale: Scale, tightening: Tightening) -> Int {
  opaque

  last = lines.last() else return 0
  above = lines[..lines.size - 1]
  height_of(above, box, scale, tightening)
    + box.room(last.start.paragraph, above.last()?.start.paragraph, scale, tightening)
}

// A line's size and height depend only on its style, the scale and the tightening.
spec fn is_styled(line: Line, box: TextBox, scale: Scale, tightening: Tightening) -> Bool {
  box.paragraphs.get(line.start.paragraph) is some(paragraph)
    and line.size == paragraph.style.size(scale)
    and line.size >= scale.minimum
    and line.height == paragraph.style.line_height(scale, tightening)
}

pub spec fn are_measured<E>(
  fitted: FittedBox,
  box: TextBox,
  measure: fn(Str, Str, F64) -> F64 fails E,
) -> Bool {
  opaque

  every index in 0..=fitted.further_frames.size {
    is_frame_measured(fitted.frame(index), box, measure)
  }
}

spec fn is_frame_measured<E>(
  fitted: FittedFrame,
  box: TextBox,
  measure: fn(Str, Str, F64) -> F64 fails E,
) -> Bool {
  opaque

  every line in fitted.lines { is_measured(line, box, measure) }
}

// A line's pieces are its text in its own fonts, side by side, and its width is the sum of theirs.
spec fn is_measured<E>(
  line: Line,
  box: TextBox,
  measure: fn(Str, Str, F64) -> F64 fails E,
) -> Bool {
  opaque

  start = line.start.offset
  end = start + line.own_text().size
  box.paragraphs.get(line.start.paragraph) is some(paragraph)
    and if line.has_added_ellipsis {
      any own: List<Piece> {
        paragraph.are_pieces(own, start, end, line.size, measure)
          and ellipsis.ends_pieces(line, own, measure)
      }
    } else {
      paragraph.are_pieces(line.pieces, start, end, line.size, measure)
        and line.width.units == paragraph.summed_width(start, end, line.size, measure)
    }
}

// The remainder is the text from the cut on, byte for byte, and in the same styles and fonts.
spec fn is_rest_of(remainder: [Paragraph], paragraphs: [Paragraph], cut: Position) -> Bool {
  cut.paragraph < paragraphs.size
    and remainder.size == paragraphs.size - cut.paragraph
    and cut.offset <= paragraphs[cut.paragraph].text.size
    and remainder[0].text.bytes == paragraphs[cut.paragraph].text.bytes[cut.offset..]
    and remainder[0].style == paragraphs[cut.paragraph].style
    and (every at in 0..remainder[0].text.size {
      remainder[0].font_at(at) == paragraphs[cut.paragraph].font_at(cut.offset + at)
    })
    and every later in 1..remainder.size { remainder[later] == paragraphs[cut.paragraph + later] }
}

// Each frame shows its share, and the cut is at the first word that's left out.
pub spec fn shows(fitted: FittedBox, box: TextBox, words: [BoxWord], wrapped: Wrapped) -> Bool {
  opaque

  placed = wrapped.placed()
  fitted.further_frames.size == wrapped.further.size
    and (every index in 0..=wrapped.further.size {
      are_lines_of(fitted.frame(index).lines, wrapped.share(index).rows, box, words)
    })
    and if words.get(placed) is some(next) {
      spec is_first = placed == 0 or words[placed - 1].paragraph != next.paragraph
      fitted.cut_at is some(cut)
        and cut.paragraph == next.paragraph
        and cut.offset == if is_first { 0 } else { next.start }
    } else {
      fitted.cut_at is none
    }
}

spec fn are_lines_of(lines: [Line], rows: [Row], box: TextBox, words: [BoxWord]) -> Bool {
  opaque

  lines.size == rows.size and every at, row in rows { is_line_of(lines[at], row, box, words) }
}

spec fn is_line_of(line: Line, row: Row, box: TextBox, words: [BoxWord]) -> Bool {
  words.get(row.first) is some(first)
    and words.get(row.end - 1) is some(last)
    and box.paragraphs.get(first.paragraph) is some(paragraph)
    and first.start <= last.end <= paragraph.text.size
    and line.own_text() == paragraph.text.bytes[first.start..last.end]
    and (line.has_added_ellipsis or line.width == row.width)
    and line.start.paragraph == first.paragraph
    and line.start.offset == first.start
}

// Read frame by frame, the lines are whole words of the box's text, in order. All that's left out
// before each, and from the last one to the cut or the end, is white space. This doesn't mention
// the word finder.
pub spec fn keeps_text(fitted: FittedBox, box: TextBox) -> Bool {
  opaque

  stop = fitted.cut_at?.place() else Place { paragraph: box.paragraphs.size, offset: 0 }
  is_blank_between(box.paragraphs, reach(fitted, fitted.further_frames.size + 1), stop)
    and every index in 0..=fitted.further_frames.size {
      go_on_from(fitted.frame(index).lines, reach(fitted, index), box)
    }
}

// Where the last line in the first `count` frames ends.
spec fn reach(fitted: FittedBox, count: Int) -> Place {
  decreases count

  if count <= 0 { return Place { paragraph: 0, offset: 0 } }
  fitted.frame(count - 1).lines.last()?.end() else reach(fitted, count - 1)
}

spec fn go_on_from(lines: [Line], from: Place, box: TextBox) -> Bool {
  opaque

  every at, line in lines { is_next_line(box, lines.get(at - 1)?.end() else from, line) }
}

spec fn is_next_line(box: TextBox, from: Place, line: Line) -> Bool {
  opaque

  start = line.start.offset
  end = start + line.own_text().size
  box.paragraphs.get(line.start.paragraph) is some(paragraph)
    and end <= paragraph.text.size
    and line.own_text() == paragraph.text.bytes[start..end]
    and is_line(paragraph.text, start, end)
    and is_blank_between(box.paragraphs, from, line.start.place())
}

// If a frame's last line is in a "keep with next" paragraph, there's no word after it in the box.
pub spec fn keeps_with_next(fitted: FittedBox, box: TextBox) -> Bool {
  opaque

  every index in 0..=fitted.further_frames.size {
    if fitted.frame(index).lines.last() is some(last) { may_end_frame(last, box) }
  }
}

spec fn may_end_frame(line: Line, box: TextBox) -> Bool {
  opaque

  box.paragraphs.get(line.start.paragraph) is some(paragraph)
    and if paragraph.style.keep_with_next {
      is_blank_between(box.paragraphs, line.end(), Place {
        paragraph: box.paragraphs.size,
        offset: 0,
      })
    }
}
