// Turns a box's rows into the lines that the caller draws, and the remainder.

part lines/spec, lines/proofs

import ./ellipsis
import ./fitted { FittedBox, FittedFrame, Line, Position }
import ./flow { BoxWord, Flow, Frame, Place, Row, TextBox, end_of, follows, is_blank_between }
import ./frames { Share, Wrapped }
import ./paragraph { BadMeasurement, Paragraph, Piece, measured }
import ./style { Length, Scale, Tightening }
import ./words { is_line }

pub fn set_box<E>(
  flow: Flow,
  wrapped: Wrapped,
  scale: Scale,
  tightening: Tightening,
  measure: fn(Str, Str, F64) -> F64 fails E,
) -> FittedBox fails E | BadMeasurement {
  proved require frames.covers(flow, wrapped)

  claim if succeeds and frames.holds(flow, wrapped, scale, tightening) {
    is_well_set(result, flow.box, scale, tightening)
  }

  claim if succeeds {
    has_height_of(result.lines, flow, wrapped.own.rows, 0, scale)
  }

  claim if succeeds { ellipsis.is_only_where_due(result, flow.box) }
  claim if succeeds { ellipsis.is_never_missing(result, flow.box, measure) }
  claim if succeeds { shows(result, flow.box, flow.words, wrapped) }
  claim if succeeds {
    keeps_text(result, flow.box) and keeps_with_next(result, flow.box)
  } by {
    shown_text_is_kept(result, flow, wrapped)
  }

  claim if succeeds and frames.are_full(flow, wrapped, scale, measure) {
    are_measured(result, flow.box, measure)
  }

  claim if succeeds {
    result.remainder.is_empty() == (wrapped.placed() >= flow.words.size)
  }

  FittedFrame { lines, height } = set_frame(flow, wrapped.own, scale, tightening, measure)

  var further_frames = List<FittedFrame>()
  for done, share in wrapped.further {
    invariant further_frames.size == done

    invariant if frames.holds(flow, wrapped, scale, tightening) {
      every at, fitted in further_frames {
        is_well_placed(fitted, flow.box.further_frames[at], flow.box, scale, tightening)
      }
    }

    invariant if frames.are_full(flow, wrapped, scale, measure) {
      every fitted in further_frames { is_frame_measured(fitted, flow.box, measure) }
    }

    further_frames.push(set_frame(flow, share, scale, tightening, measure))
  }

  cut_at = find_cut(flow, wrapped.placed())
  remainder = if cut_at is some(cut) { text_from(flow.box.paragraphs, cut) } else { [] }
  var whole = FittedBox { name: flow.box.name, lines, height, cut_at, remainder, further_frames }
  spec bare = whole
  prove ellipsis.has_no_ellipsis(bare)
  if flow.box.ellipsis and not whole.remainder.is_empty() {
    ellipsis.add(edit whole, flow.box, measure)
    proof ellipsis_changes_nothing_else(whole, bare, flow, wrapped, scale, tightening)
    proof ellipsis_leaves_lines_measured(whole, bare, flow.box, measure)
  }

  whole
}

fn set_frame<E>(
  flow: Flow,
  share: Share,
  scale: Scale,
  tightening: Tightening,
  measure: fn(Str, Str, F64) -> F64 fails E,
) -> FittedFrame fails E | BadMeasurement {
  proved require flow.covers(share.rows, share.start, share.end)

  spec rows = share.rows

  claim if succeeds { has_height_of(result.lines, flow, rows, share.start, scale) }
  claim if succeeds { are_lines_of(result.lines, rows, flow.box, flow.words) }
  claim if succeeds { ellipsis.are_bare(result.lines) }

  claim every frame: Frame {
    if succeeds and flow.holds(rows, share.start, frame, scale, tightening) {
      is_well_placed(result, frame, flow.box, scale, tightening)
    }
  }

  claim every frame: Frame {
    if succeeds and flow.are_full(rows, frame, scale, measure) {
      is_frame_measured(result, flow.box, measure)
    }
  }

  var lines = List<Line>(), bottom: Length = 0
  lines.reserve(share.rows.size)
  for at, row in share.rows {
    invariant ellipsis.are_bare(lines)
    invariant lines.size == at
      and bottom >= 0
      and bottom.units == flow.summed_height(rows[..at], share.start, scale, tightening)
    invariant has_height_of(lines, flow, rows[..at], share.start, scale)
      and is_stacked(lines, flow.box, scale, tightening)
    invariant every index, line in lines { is_line_of(line, rows[index], flow.box, flow.words) }

    // No line overlaps the one above it, or the space that's left.
    invariant every index, line in lines {
      line.top >= 0
        and line.top.units + line.height.units <= bottom.units
        and (index == 0
          or lines[index - 1].top.units + lines[index - 1].height.units <= line.top.units)
    }

    bottom += flow.advance(row.first, share.start, scale, tightening)
    line = set_line(flow, row, bottom, scale, tightening, measure)
    proof line_takes_rows_room(lines, line, flow, rows[..at + 1], share.start, scale)
    lines.push(line)
  }

  FittedFrame { lines, height: bottom }
}

fn set_line<E>(
  flow: Flow,
  row: Row,
  bottom: Length,
  scale: Scale,
  tightening: Tightening,
  measure: fn(Str, Str, F64) -> F64 fails E,
) -> Line fails E | BadMeasurement {
  proved require row.first < row.end <= flow.words.size
    and row.end <= flow.words[row.first].passage_end

  claim if succeeds and row.width.units == flow.summed_width(row.first, row.end, scale, measure) {
    is_measured(result, flow.box, measure)
  }

  first = flow.words[row.first]
  last = flow.words[row.end - 1]
  paragraph = flow.paragraph_of(row.first)
  size = paragraph.style.size(scale)
  height = paragraph.style.line_height(scale, tightening)
  Line {
    text: flow.text(row.first, row.end),
    pieces: paragraph.pieces(first.start, last.end, size, measure),
    size,
    top: bottom - height,
    height,
    width: row.width,
    start: Position { paragraph: first.paragraph, offset: first.start },
  }
}

// A paragraph that has no line in the box is returned whole, with any white space that it starts
// with.
fn find_cut(flow: Flow, placed: Size) -> Position? {
  next = try flow.words.get(placed)
  Position {
    paragraph: next.paragraph,
    offset: if flow.starts_paragraph(placed) { 0 } else { next.start },
  }
}

fn text_from(paragraphs: [Paragraph], cut: Position) -> List<Paragraph> {
  [paragraphs[cut.paragraph].rest(cut.offset)] + paragraphs[cut.paragraph + 1..]
}
