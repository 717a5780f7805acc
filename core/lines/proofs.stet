// The lemmas about lines, and the terms that only the steps of a proof use.

part of lines

proof fn shown_text_is_kept(fitted: FittedBox, flow: Flow, wrapped: Wrapped) {
  require shows(fitted, flow.box, flow.words, wrapped), frames.covers(flow, wrapped)

  claim keeps_text(fitted, flow.box) and keeps_with_next(fitted, flow.box)

  count = wrapped.further.size + 1
  frames_keep_text(fitted, flow, wrapped, count)
}

// The first `count` frames have the text as far as their shares go.
proof fn frames_keep_text(fitted: FittedBox, flow: Flow, wrapped: Wrapped, count: Int) {
  require shows(fitted, flow.box, flow.words, wrapped), frames.covers(flow, wrapped)
  require 1 <= count <= wrapped.further.size + 1
  decreases count

  spec end = wrapped.share(count - 1).end

  claim end <= flow.words.size
  claim is_blank_between(flow.box.paragraphs, reach(fitted, count), end_of(flow.words.get(end - 1)))
  claim every index in 0..count {
    go_on_from(fitted.frame(index).lines, reach(fitted, index), flow.box)
      and if fitted.frame(index).lines.last() is some(last) { may_end_frame(last, flow.box) }
  }

  share = wrapped.share(count - 1)
  from = reach(fitted, count - 1)
  if count > 1 {
    frames_keep_text(fitted, flow, wrapped, count - 1)
    before = wrapped.share(count - 2).end
    blank_lines_hide_nothing(flow, from, before, share.start)
  }

  frame_keeps_text(fitted.frame(count - 1).lines, flow, share, from)
}

proof fn blank_lines_hide_nothing(flow: Flow, from: Place, first: Size, end: Size) {
  require first <= end, first <= flow.words.size
  require every at in first..end { frames.is_blank_line(flow, at) }
  require is_blank_between(flow.box.paragraphs, from, end_of(flow.words.get(first - 1)))
  decreases end

  claim end <= flow.words.size
  claim is_blank_between(flow.box.paragraphs, from, end_of(flow.words.get(end - 1)))

  if first < end {
    blank_lines_hide_nothing(flow, from, first, end - 1)
    prove follows(flow.box.paragraphs, flow.words.get(end - 2), flow.words[end - 1], end - 1)
  }
}

proof fn frame_keeps_text(lines: [Line], flow: Flow, share: Share, from: Place) {
  require are_lines_of(lines, share.rows, flow.box, flow.words)
  require flow.covers(share.rows, share.start, share.end), not frames.is_tied(flow, share.end)
  require share.start <= flow.words.size
  require is_blank_between(flow.box.paragraphs, from, end_of(flow.words.get(share.start - 1)))

  claim share.end <= flow.words.size
  claim go_on_from(lines, from, flow.box)
  claim is_blank_between(
    flow.box.paragraphs,
    lines.last()?.end() else from,
    end_of(flow.words.get(share.end - 1)),
  )
  claim if lines.last() is some(last) { may_end_frame(last, flow.box) }

  prove every at, row in share.rows {
    identical(lines[at].end(), end_of(flow.words.get(row.end - 1)))
  } by {
    flow.words_make_line(row.first, row.end - 1)
  }

  prove every at, row in share.rows {
    is_next_line(flow.box, lines.get(at - 1)?.end() else from, lines[at])
  } by {
    flow.words_make_line(row.first, row.end - 1)
    previous = flow.words.get(row.first - 1)
    prove follows(flow.box.paragraphs, previous, flow.words[row.first], row.first)
  }
}

// The lines and the rows are as high as each other, at any tightening.
pub spec fn has_height_of(
  lines: [Line],
  flow: Flow,
  rows: [Row],
  start: Int,
  scale: Scale,
) -> Bool {
  opaque

  every tightening: Tightening {
    height_of(lines, flow.box, scale, tightening)
      == flow.summed_height(rows, start, scale, tightening)
  }
}

proof fn line_takes_rows_room(
  lines: [Line],
  line: Line,
  flow: Flow,
  rows: [Row],
  start: Int,
  scale: Scale,
) {
  require rows.size == lines.size + 1 and flow.covers(rows, start, rows[lines.size].end)
  require has_height_of(lines, flow, rows[..lines.size], start, scale)
  require line.start.paragraph == flow.words[rows[lines.size].first].paragraph
  require if lines.last() is some(last) {
    last.start.paragraph == flow.words[rows[lines.size - 1].first].paragraph
  }

  claim has_height_of(lines + [line], flow, rows, start, scale)

  if rows.get(lines.size - 1) is some(above) { flow.words_make_line(above.first, above.end - 1) }
}

// All that's known of a box's layout and text still holds once it has its ellipsis.
proof fn ellipsis_changes_nothing_else(
  fitted: FittedBox,
  bare: FittedBox,
  flow: Flow,
  wrapped: Wrapped,
  scale: Scale,
  tightening: Tightening,
) {
  require ellipsis.is_box_like(fitted, bare, flow.box), frames.covers(flow, wrapped)
  require shows(bare, flow.box, flow.words, wrapped)
  require has_height_of(bare.lines, flow, wrapped.own.rows, 0, scale)

  claim if is_well_set(bare, flow.box, scale, tightening) {
    is_well_set(fitted, flow.box, scale, tightening)
  }

  claim shows(fitted, flow.box, flow.words, wrapped)
  claim has_height_of(fitted.lines, flow, wrapped.own.rows, 0, scale)

  box = flow.box
  if is_well_set(bare, box, scale, tightening) {
    prove every index in 0..=box.further_frames.size {
      is_well_placed(fitted.frame(index), box.frame(index), box, scale, tightening)
    } by {
      frame_stays_placed(
        fitted.frame(index),
        bare.frame(index),
        box.frame(index),
        box,
        scale,
        tightening,
      )
    }
  }

  prove every index in 0..=box.further_frames.size {
    are_lines_of(fitted.frame(index).lines, wrapped.share(index).rows, box, flow.words)
  }

  prove ellipsis.are_lines_like(fitted.frame(0).lines, bare.frame(0).lines, box.frame(0).width)

  // The lines are just as high at any other tightening, so the group's is still the loosest.
  prove every other: Tightening {
    height_of(fitted.lines, box, scale, other) == height_of(bare.lines, box, scale, other)
  }
}

proof fn frame_stays_placed(
  fitted: FittedFrame,
  bare: FittedFrame,
  frame: Frame,
  box: TextBox,
  scale: Scale,
  tightening: Tightening,
) {
  require fitted.height == bare.height,
    ellipsis.are_lines_like(fitted.lines, bare.lines, frame.width)
  require is_well_placed(bare, frame, box, scale, tightening)

  claim is_well_placed(fitted, frame, box, scale, tightening)

  prove every at in 0..bare.lines.size {
    height_of(fitted.lines[..at + 1], box, scale, tightening)
      == height_of(bare.lines[..at + 1], box, scale, tightening)
  }
}

proof fn ellipsis_leaves_lines_measured<E>(
  fitted: FittedBox,
  bare: FittedBox,
  box: TextBox,
  measure: fn(Str, Str, F64) -> F64 fails E,
) {
  require ellipsis.has_no_ellipsis(bare), ellipsis.is_box_like(fitted, bare, box)

  claim if are_measured(bare, box, measure)
      and ellipsis.is_measured_with_last_piece(fitted, bare, measure) {
    are_measured(fitted, box, measure)
  }
}
