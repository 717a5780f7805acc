// Turns a box's rows into the lines that the caller draws, and the remainder.

import ./ellipsis
import ./fitted { FittedBox, FittedFrame, Line, Position }
import ./flow { BoxWord, Flow, Frame, Place, Row, TextBox, end_of, follows, is_blank_between }
import ./frames { Share, Wrapped }
import ./paragraph { BadMeasurement, Paragraph, Piece, measured }
import ./style { Length, Scale, Tightening }
import ./words { is_line }

// The lines are inside their frames, in their places and in their styles, and the remainder is
// exact.
pub spec fn is_well_set(
  fitted: FittedBox,
  box: TextBox,
  scale: Scale,
  tightening: Tightening,
) -> Bool {
  opaque

  fitted.name == box.name
    and fitted.further_frames.size == box.further_frames.size
    and (every index in 0..=box.further_frames.size {
      is_well_placed(fitted.frame(index), box.frame(index), box, scale, tightening)
    })
    and if fitted.cut_at is some(cut) {
      is_rest_of(fitted.remainder, box.paragraphs, cut)
    } else {
      fitted.remainder.is_empty()
    }
}

internal spec fn is_well_placed(
  fitted: FittedFrame,
  frame: Frame,
  box: TextBox,
  scale: Scale,
  tightening: Tightening,
) -> Bool {
  opaque

  is_inside(fitted.lines, frame)
    and is_stacked(fitted.lines, box, scale, tightening)
    and fitted.height.units == height_of(fitted.lines, box, scale, tightening)
    and every line in fitted.lines { is_styled(line, box, scale, tightening) }
}

// No line sticks out of the frame, or overlaps the one above it.
spec fn is_inside(lines: [Line], frame: Frame) -> Bool {
  every index, line in lines {
    line.width <= frame.width
      and line.top >= 0
      and line.top.units + line.height.units <= frame.height.units
      and (index == 0
        or lines[index - 1].top.units + lines[index - 1].height.units <= line.top.units)
  }
}

// Nothing lies between lines but the gap above a paragraph.
spec fn is_stacked(lines: [Line], box: TextBox, scale: Scale, tightening: Tightening) -> Bool {
  every index, line in lines {
    line.top.units + line.height.units == height_of(lines[..index + 1], box, scale, tightening)
  }
}

// How high these lines would be at some tightening, in thousandths.
pub spec fn height_of(lines: [Line], box: TextBox, scale: Scale, tightening: Tightening) -> Int {
  opaque

  last = lines.last() else return 0
  above = lines[..lines.size - 1]
  height_of(above, box, scale, tightening)
    + box.room(last.start.paragraph, above.last()?.start.paragraph, scale, tightening)
}

// A line's size and height depend only on its style, the scale and the tightening.
spec fn is_styled(line: Line, box: TextBox, scale: Scale, tightening: Tightening) -> Bool {
  box.paragraphs.get(line.start.paragraph) is some(paragraph)
    and line.size == paragraph.style.size(scale)
    and line.size >= scale.minimum
    and line.height == paragraph.style.line_height(scale, tightening)
}

pub spec fn are_measured<E>(
  fitted: FittedBox,
  box: TextBox,
  measure: fn(Str, Str, F64) -> F64 fails E,
) -> Bool {
  opaque

  every index in 0..=fitted.further_frames.size {
    is_frame_measured(fitted.frame(index), box, measure)
  }
}

spec fn is_frame_measured<E>(
  fitted: FittedFrame,
  box: TextBox,
  measure: fn(Str, Str, F64) -> F64 fails E,
) -> Bool {
  opaque

  every line in fitted.lines { is_measured(line, box, measure) }
}

// A line's pieces are its text in its own fonts, side by side, and its width is the sum of theirs.
spec fn is_measured<E>(
  line: Line,
  box: TextBox,
  measure: fn(Str, Str, F64) -> F64 fails E,
) -> Bool {
  opaque

  start = line.start.offset
  end = start + line.own_text().size
  box.paragraphs.get(line.start.paragraph) is some(paragraph)
    and if line.has_added_ellipsis {
      any own: List<Piece> {
        paragraph.are_pieces(own, start, end, line.size, measure)
          and ends_pieces(line, own, measure)
      }
    } else {
      paragraph.are_pieces(line.pieces, start, end, line.size, measure)
        and line.width.units == paragraph.exact_width(start, end, line.size, measure)
    }
}

// The line has these pieces, but the last has an ellipsis, which is measured together with it.
internal spec fn ends_pieces<E>(
  line: Line,
  own: [Piece],
  measure: fn(Str, Str, F64) -> F64 fails E,
) -> Bool {
  opaque

  own.last() is some(bare)
    and line.pieces.last() is some(last)
    and line.pieces[..line.pieces.size - 1] == own[..own.size - 1]
    and last.text.bytes == bare.text.bytes + "…".bytes
    and last.font == bare.font
    and last.left == bare.left
    and line.width.units == last.left.units + measured(last.text, last.font, line.size, measure)
}

// The remainder is the text from the cut on, byte for byte, and in the same styles and fonts.
spec fn is_rest_of(remainder: [Paragraph], paragraphs: [Paragraph], cut: Position) -> Bool {
  cut.paragraph < paragraphs.size
    and remainder.size == paragraphs.size - cut.paragraph
    and cut.offset <= paragraphs[cut.paragraph].text.size
    and remainder[0].text.bytes == paragraphs[cut.paragraph].text.bytes[cut.offset..]
    and remainder[0].style == paragraphs[cut.paragraph].style
    and (every at in 0..remainder[0].text.size {
      remainder[0].font_at(at) == paragraphs[cut.paragraph].font_at(cut.offset + at)
    })
    and every later in 1..remainder.size { remainder[later] == paragraphs[cut.paragraph + later] }
}

// Each frame shows its share, and the cut is at the first word that's left out.
pub spec fn shows(fitted: FittedBox, box: TextBox, words: [BoxWord], wrapped: Wrapped) -> Bool {
  opaque

  placed = wrapped.placed()
  fitted.further_frames.size == wrapped.further.size
    and (every index in 0..=wrapped.further.size {
      are_lines_of(fitted.frame(index).lines, wrapped.share(index).rows, box, words)
    })
    and if words.get(placed) is some(next) {
      spec is_first = placed == 0 or words[placed - 1].paragraph != next.paragraph
      fitted.cut_at is some(cut)
        and cut.paragraph == next.paragraph
        and cut.offset == if is_first { 0 } else { next.start }
    } else {
      fitted.cut_at is none
    }
}

internal spec fn are_lines_of(lines: [Line], rows: [Row], box: TextBox, words: [BoxWord]) -> Bool {
  opaque

  lines.size == rows.size and every at, row in rows { is_line_of(lines[at], row, box, words) }
}

spec fn is_line_of(line: Line, row: Row, box: TextBox, words: [BoxWord]) -> Bool {
  words.get(row.first) is some(first)
    and words.get(row.end - 1) is some(last)
    and box.paragraphs.get(first.paragraph) is some(paragraph)
    and first.start <= last.end <= paragraph.text.size
    and line.own_text() == paragraph.text.bytes[first.start..last.end]
    and (line.has_added_ellipsis or line.width == row.width)
    and line.start.paragraph == first.paragraph
    and line.start.offset == first.start
}

// Read frame by frame, the lines are whole words of the box's text, in order. All that's left out
// before each, and from the last one to the cut or the end, is white space. This doesn't mention
// the word finder.
pub spec fn keeps_text(fitted: FittedBox, box: TextBox) -> Bool {
  opaque

  stop = fitted.cut_at?.place() else Place { paragraph: box.paragraphs.size, offset: 0 }
  is_blank_between(box.paragraphs, reach(fitted, fitted.further_frames.size + 1), stop)
    and every index in 0..=fitted.further_frames.size {
      go_on_from(fitted.frame(index).lines, reach(fitted, index), box)
    }
}

// Where the last line in the first `count` frames ends.
spec fn reach(fitted: FittedBox, count: Int) -> Place {
  decreases count

  if count <= 0 { return Place { paragraph: 0, offset: 0 } }
  fitted.frame(count - 1).lines.last()?.end() else reach(fitted, count - 1)
}

spec fn go_on_from(lines: [Line], from: Place, box: TextBox) -> Bool {
  opaque

  every at, line in lines { is_next_line(box, lines.get(at - 1)?.end() else from, line) }
}

spec fn is_next_line(box: TextBox, from: Place, line: Line) -> Bool {
  opaque

  start = line.start.offset
  end = start + line.own_text().size
  box.paragraphs.get(line.start.paragraph) is some(paragraph)
    and end <= paragraph.text.size
    and line.own_text() == paragraph.text.bytes[start..end]
    and is_line(paragraph.text, start, end)
    and is_blank_between(box.paragraphs, from, line.start.place())
}

// If a frame's last line is in a "keep with next" paragraph, there's no word after it in the box.
pub spec fn keeps_with_next(fitted: FittedBox, box: TextBox) -> Bool {
  opaque

  every index in 0..=fitted.further_frames.size {
    if fitted.frame(index).lines.last() is some(last) { may_end_frame(last, box) }
  }
}

spec fn may_end_frame(line: Line, box: TextBox) -> Bool {
  opaque

  box.paragraphs.get(line.start.paragraph) is some(paragraph)
    and if paragraph.style.keep_with_next {
      is_blank_between(box.paragraphs, line.end(), Place {
        paragraph: box.paragraphs.size,
        offset: 0,
      })
    }
}

proof fn shown_text_is_kept(fitted: FittedBox, flow: Flow, wrapped: Wrapped) {
  require shows(fitted, flow.box, flow.words, wrapped), frames.covers(flow, wrapped)

  claim keeps_text(fitted, flow.box) and keeps_with_next(fitted, flow.box)

  count = wrapped.further.size + 1
  frames_keep_text(fitted, flow, wrapped, count)
}

// The first `count` frames have the text as far as their shares go.
proof fn frames_keep_text(fitted: FittedBox, flow: Flow, wrapped: Wrapped, count: Int) {
  require shows(fitted, flow.box, flow.words, wrapped), frames.covers(flow, wrapped)
  require 1 <= count <= wrapped.further.size + 1
  decreases count

  spec end = wrapped.share(count - 1).end

  claim end <= flow.words.size
  claim is_blank_between(flow.box.paragraphs, reach(fitted, count), end_of(flow.words.get(end - 1)))
  claim every index in 0..count {
    go_on_from(fitted.frame(index).lines, reach(fitted, index), flow.box)
      and if fitted.frame(index).lines.last() is some(last) { may_end_frame(last, flow.box) }
  }

  share = wrapped.share(count - 1)
  from = reach(fitted, count - 1)
  if count > 1 {
    frames_keep_text(fitted, flow, wrapped, count - 1)
    before = wrapped.share(count - 2).end
    blank_lines_hide_nothing(flow, from, before, share.start)
  }

  frame_keeps_text(fitted.frame(count - 1).lines, flow, share, from)
}

proof fn blank_lines_hide_nothing(flow: Flow, from: Place, first: Size, end: Size) {
  require first <= end, first <= flow.words.size
  require every at in first..end { frames.is_blank_line(flow, at) }
  require is_blank_between(flow.box.paragraphs, from, end_of(flow.words.get(first - 1)))
  decreases end

  claim end <= flow.words.size
  claim is_blank_between(flow.box.paragraphs, from, end_of(flow.words.get(end - 1)))

  if first < end {
    blank_lines_hide_nothing(flow, from, first, end - 1)
    prove follows(flow.box.paragraphs, flow.words.get(end - 2), flow.words[end - 1], end - 1)
  }
}

proof fn frame_keeps_text(lines: [Line], flow: Flow, share: Share, from: Place) {
  require are_lines_of(lines, share.rows, flow.box, flow.words)
  require flow.covers(share.rows, share.start, share.end), not frames.is_tied(flow, share.end)
  require share.start <= flow.words.size
  require is_blank_between(flow.box.paragraphs, from, end_of(flow.words.get(share.start - 1)))

  claim share.end <= flow.words.size
  claim go_on_from(lines, from, flow.box)
  claim is_blank_between(
    flow.box.paragraphs,
    lines.last()?.end() else from,
    end_of(flow.words.get(share.end - 1)),
  )
  claim if lines.last() is some(last) { may_end_frame(last, flow.box) }

  prove every at, row in share.rows {
    identical(lines[at].end(), end_of(flow.words.get(row.end - 1)))
  } by {
    flow.words_make_line(row.first, row.end - 1)
  }

  prove every at, row in share.rows {
    is_next_line(flow.box, lines.get(at - 1)?.end() else from, lines[at])
  } by {
    flow.words_make_line(row.first, row.end - 1)
    previous = flow.words.get(row.first - 1)
    prove follows(flow.box.paragraphs, previous, flow.words[row.first], row.first)
  }
}

internal spec fn has_no_ellipsis(fitted: FittedBox) -> Bool {
  opaque

  every index in 0..=fitted.further_frames.size { are_bare(fitted.frame(index).lines) }
}

spec fn are_bare(lines: [Line]) -> Bool {
  every line in lines { not line.has_added_ellipsis }
}

// The lines and the rows are as high as each other, at any tightening.
pub spec fn has_height_of(
  lines: [Line],
  flow: Flow,
  rows: [Row],
  start: Int,
  scale: Scale,
) -> Bool {
  opaque

  every tightening: Tightening {
    height_of(lines, flow.box, scale, tightening)
      == flow.exact_height(rows, start, scale, tightening)
  }
}

proof fn line_takes_rows_room(
  lines: [Line],
  line: Line,
  flow: Flow,
  rows: [Row],
  start: Int,
  scale: Scale,
) {
  require rows.size == lines.size + 1 and flow.covers(rows, start, rows[lines.size].end)
  require has_height_of(lines, flow, rows[..lines.size], start, scale)
  require line.start.paragraph == flow.words[rows[lines.size].first].paragraph
  require if lines.last() is some(last) {
    last.start.paragraph == flow.words[rows[lines.size - 1].first].paragraph
  }

  claim has_height_of(lines + [line], flow, rows, start, scale)

  if rows.get(lines.size - 1) is some(above) { flow.words_make_line(above.first, above.end - 1) }
}

pub fn set_box<E>(
  flow: Flow,
  wrapped: Wrapped,
  scale: Scale,
  tightening: Tightening,
  measure: fn(Str, Str, F64) -> F64 fails E,
) -> FittedBox fails E | BadMeasurement {
  proved require frames.covers(flow, wrapped)

  claim if succeeds and frames.holds(flow, wrapped, scale, tightening) {
    is_well_set(result, flow.box, scale, tightening)
  }

  claim if succeeds {
    has_height_of(result.lines, flow, wrapped.own.rows, 0, scale)
  }

  claim if succeeds { ellipsis.is_only_where_due(result, flow.box) }
  claim if succeeds { ellipsis.is_never_missing(result, flow.box, measure) }
  claim if succeeds { shows(result, flow.box, flow.words, wrapped) }
  claim if succeeds {
    keeps_text(result, flow.box) and keeps_with_next(result, flow.box)
  } by {
    shown_text_is_kept(result, flow, wrapped)
  }

  claim if succeeds and frames.are_full(flow, wrapped, scale, measure) {
    are_measured(result, flow.box, measure)
  }

  claim if succeeds {
    result.remainder.is_empty() == (wrapped.placed() >= flow.words.size)
  }

  FittedFrame { lines, height } = set_frame(flow, wrapped.own, scale, tightening, measure)

  var further_frames = List<FittedFrame>()
  for done, share in wrapped.further {
    invariant further_frames.size == done

    invariant if frames.holds(flow, wrapped, scale, tightening) {
      every at, fitted in further_frames {
        is_well_placed(fitted, flow.box.further_frames[at], flow.box, scale, tightening)
      }
    }

    invariant if frames.are_full(flow, wrapped, scale, measure) {
      every fitted in further_frames { is_frame_measured(fitted, flow.box, measure) }
    }

    further_frames.push(set_frame(flow, share, scale, tightening, measure))
  }

  cut_at = find_cut(flow, wrapped.placed())
  remainder = if cut_at is some(cut) { text_from(flow.box.paragraphs, cut) } else { [] }
  var whole = FittedBox { name: flow.box.name, lines, height, cut_at, remainder, further_frames }
  spec bare = whole
  prove has_no_ellipsis(bare)
  if flow.box.ellipsis and not whole.remainder.is_empty() {
    ellipsis.add(edit whole, flow.box, measure)
    proof ellipsis.changes_nothing_else(whole, bare, flow, wrapped, scale, tightening)
  }

  whole
}

fn set_frame<E>(
  flow: Flow,
  share: Share,
  scale: Scale,
  tightening: Tightening,
  measure: fn(Str, Str, F64) -> F64 fails E,
) -> FittedFrame fails E | BadMeasurement {
  proved require flow.covers(share.rows, share.start, share.end)

  spec rows = share.rows

  claim if succeeds { has_height_of(result.lines, flow, rows, share.start, scale) }
  claim if succeeds { are_lines_of(result.lines, rows, flow.box, flow.words) }
  claim if succeeds { are_bare(result.lines) }

  claim every frame: Frame {
    if succeeds and flow.holds(rows, share.start, frame, scale, tightening) {
      is_well_placed(result, frame, flow.box, scale, tightening)
    }
  }

  claim every frame: Frame {
    if succeeds and flow.are_full(rows, frame, scale, measure) {
      is_frame_measured(result, flow.box, measure)
    }
  }

  var lines = List<Line>(), bottom: Length = 0
  lines.reserve(share.rows.size)
  for at, row in share.rows {
    invariant are_bare(lines)
    invariant lines.size == at
      and bottom >= 0
      and bottom.units == flow.exact_height(rows[..at], share.start, scale, tightening)
    invariant has_height_of(lines, flow, rows[..at], share.start, scale)
      and is_stacked(lines, flow.box, scale, tightening)
    invariant every index, line in lines { is_line_of(line, rows[index], flow.box, flow.words) }

    // No line overlaps the one above it, or the space that's left.
    invariant every index, line in lines {
      line.top >= 0
        and line.top.units + line.height.units <= bottom.units
        and (index == 0
          or lines[index - 1].top.units + lines[index - 1].height.units <= line.top.units)
    }

    bottom += flow.advance(row.first, share.start, scale, tightening)
    line = set_line(flow, row, bottom, scale, tightening, measure)
    proof line_takes_rows_room(lines, line, flow, rows[..at + 1], share.start, scale)
    lines.push(line)
  }

  FittedFrame { lines, height: bottom }
}

fn set_line<E>(
  flow: Flow,
  row: Row,
  bottom: Length,
  scale: Scale,
  tightening: Tightening,
  measure: fn(Str, Str, F64) -> F64 fails E,
) -> Line fails E | BadMeasurement {
  proved require row.first < row.end <= flow.words.size
    and row.end <= flow.words[row.first].passage_end

  claim if succeeds and row.width.units == flow.exact_width(row.first, row.end, scale, measure) {
    is_measured(result, flow.box, measure)
  }

  first = flow.words[row.first]
  last = flow.words[row.end - 1]
  paragraph = flow.paragraph_of(row.first)
  size = paragraph.style.size(scale)
  height = paragraph.style.line_height(scale, tightening)
  Line {
    text: flow.text(row.first, row.end),
    pieces: paragraph.pieces(first.start, last.end, size, measure),
    size,
    top: bottom - height,
    height,
    width: row.width,
    start: Position { paragraph: first.paragraph, offset: first.start },
  }
}

// A paragraph that has no line in the box is returned whole, with any white space that it starts
// with.
fn find_cut(flow: Flow, placed: Size) -> Position? {
  next = try flow.words.get(placed)
  Position {
    paragraph: next.paragraph,
    offset: if flow.starts_paragraph(placed) { 0 } else { next.start },
  }
}

fn text_from(paragraphs: [Paragraph], cut: Position) -> List<Paragraph> {
  [paragraphs[cut.paragraph].rest(cut.offset)] + paragraphs[cut.paragraph + 1..]
}
