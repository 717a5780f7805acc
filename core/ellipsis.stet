// Ends the text of a box that's cut with an ellipsis. It comes after everything else is settled, so
// it changes no size, spacing, line break or remainder.

import ./fitted { FittedBox, FittedFrame, Line }
import ./flow { Flow, Frame, TextBox }
import ./frames { Wrapped }
import ./lines { has_no_ellipsis, height_of }
import ./paragraph { BadMeasurement, measured, width_after }
import ./style { Extent, Scale, Tightening }

const mark = "…"

// Adds an ellipsis to the last line of words in a box that asks for one and has a remainder.
pub fn add<E>(edit fitted: FittedBox, box: TextBox, measure: fn(Str, Str, F64) -> F64 fails E)
    fails E | BadMeasurement {
  claim if succeeds and is_ready(old fitted, box) { is_box_like(fitted, old fitted, box) }
  claim if succeeds and is_ready(old fitted, box) { is_only_where_due(fitted, box) }
  claim if succeeds and is_ready(old fitted, box) { is_never_missing(fitted, box, measure) }
  claim if succeeds and is_ready(old fitted, box) and lines.are_measured(old fitted, box, measure) {
    lines.are_measured(fitted, box, measure)
  }

  if fitted.further_frames.find_last_where(frame => frame.lines.any(has_words)) is some(index) {
    add_to_frame(edit fitted.further_frames[index].lines, box.further_frames[index].width, measure)
  } else {
    add_to_frame(edit fitted.lines, box.width, measure)
  }
}

fn add_to_frame<E>(
  edit lines: List<Line>,
  frame_width: Extent,
  measure: fn(Str, Str, F64) -> F64 fails E,
) fails E | BadMeasurement {
  at = lines.find_last_where(has_words) else return
  add_to_line(edit lines[at], frame_width, measure)
}

fn add_to_line<E>(edit line: Line, frame_width: Extent, measure: fn(Str, Str, F64) -> F64 fails E)
    fails E | BadMeasurement {
  claim if succeeds and not (old line).has_added_ellipsis {
    is_line_like(line, old line, frame_width)
  }

  claim if succeeds and not (old line).has_added_ellipsis {
    if line.has_added_ellipsis {
      lines.ends_pieces(line, (old line).pieces, measure)
    } else {
      ends_in_typed(line) or has_no_room(line, frame_width, measure)
    }
  }

  if line.text.ends_with(mark) { return }

  edit piece = line.pieces[line.pieces.size - 1]
  text = piece.text + mark
  width = width_after(piece.left, text, piece.font, line.size, measure)

  // No line may leave its frame, and no word that fits may be cut to make room.
  if width > frame_width { return }

  piece.text = text
  line.text += mark
  line.width = width
  line.has_added_ellipsis = true
}

fn has_words(line: Line) -> Bool { not line.text.is_empty() }

// The rest of this file says where an ellipsis belongs, and proves that it changes nothing else.

// An ellipsis is only ever on the line that's due one, straight after its text.
pub spec fn is_only_where_due(fitted: FittedBox, box: TextBox) -> Bool {
  opaque

  every index in 0..=fitted.further_frames.size {
    every at, line in fitted.frame(index).lines {
      if line.has_added_ellipsis {
        is_due(fitted, box, index, at) and line.text.bytes == line.own_text() + "…".bytes
      }
    }
  }
}

// The line that's due an ellipsis has one, unless that would take it out of its frame.
pub spec fn is_never_missing<E>(
  fitted: FittedBox,
  box: TextBox,
  measure: fn(Str, Str, F64) -> F64 fails E,
) -> Bool {
  opaque

  every index in 0..=fitted.further_frames.size {
    every at, line in fitted.frame(index).lines {
      if is_due(fitted, box, index, at) {
        line.has_added_ellipsis or has_no_room(line, box.frame(index).width, measure)
      }
    }
  }
}

// It's the last line of words in a box that asks and is cut, and it has no typed ellipsis.
spec fn is_due(fitted: FittedBox, box: TextBox, index: Int, at: Int) -> Bool {
  box.ellipsis
    and not fitted.remainder.is_empty()
    and fitted.frame(index).lines.get(at) is some(line)
    and line.own_text().size > 0
    and not ends_in_typed(line)
    and is_blank_from(fitted.frame(index).lines, at + 1)
    and every later in index + 1..=fitted.further_frames.size {
      is_blank_from(fitted.frame(later).lines, 0)
    }
}

spec fn is_blank_from(lines: [Line], first: Int) -> Bool {
  every at, line in lines { at < first or line.text.size == 0 }
}

spec fn ends_in_typed(line: Line) -> Bool {
  opaque

  text = line.own_text()
  text[max(text.size - "…".size, 0)..] == "…".bytes
}

spec fn has_no_room<E>(
  line: Line,
  frame_width: Extent,
  measure: fn(Str, Str, F64) -> F64 fails E,
) -> Bool {
  opaque

  line.pieces.last() is some(last) and any longer: Text {
    longer.bytes == last.text.bytes + "…".bytes
      and last.left.units + measured(longer, last.font, line.size, measure) > frame_width.units
  }
}

// No two lines have an added ellipsis, and none does unless the box asked and has a remainder.
pub spec fn is_sparing(fitted: FittedBox, box: TextBox) -> Bool {
  opaque

  every index in 0..=fitted.further_frames.size {
    every at, line in fitted.frame(index).lines {
      if line.has_added_ellipsis {
        box.ellipsis
          and not fitted.remainder.is_empty()
          and every other_index in 0..=fitted.further_frames.size {
            every other_at, other in fitted.frame(other_index).lines {
              if other.has_added_ellipsis { other_index == index and other_at == at }
            }
          }
      }
    }
  }
}

// The box asks and is cut. It has a result for each frame, and no ellipsis yet.
pub spec fn is_ready(fitted: FittedBox, box: TextBox) -> Bool {
  box.ellipsis
    and not fitted.remainder.is_empty()
    and fitted.further_frames.size == box.further_frames.size
    and has_no_ellipsis(fitted)
}

// They're the same, apart from an ellipsis that stays in its frame.
pub spec fn is_box_like(fitted: FittedBox, bare: FittedBox, box: TextBox) -> Bool {
  opaque

  fitted.name == bare.name
    and fitted.cut_at == bare.cut_at
    and identical(fitted.remainder, bare.remainder)
    and fitted.further_frames.size == bare.further_frames.size
    and every index in 0..=bare.further_frames.size {
      fitted.frame(index).height == bare.frame(index).height
        and are_lines_like(
          fitted.frame(index).lines,
          bare.frame(index).lines,
          box.frame(index).width,
        )
    }
}

spec fn are_lines_like(ended: [Line], bare: [Line], frame_width: Extent) -> Bool {
  opaque

  ended.size == bare.size and every at, line in ended { is_line_like(line, bare[at], frame_width) }
}

spec fn is_line_like(line: Line, bare: Line, frame_width: Extent) -> Bool {
  identical(line, bare)
    or (line.has_added_ellipsis
      and line.text.bytes == bare.own_text() + "…".bytes
      and line.own_text() == bare.own_text()
      and not ends_in_typed(line)
      and line.width <= frame_width
      and line.size == bare.size
      and line.top == bare.top
      and line.height == bare.height
      and line.start == bare.start)
}

// All that's known of a box's layout and text still holds once it has its ellipsis.
pub proof fn changes_nothing_else(
  fitted: FittedBox,
  bare: FittedBox,
  flow: Flow,
  wrapped: Wrapped,
  scale: Scale,
  tightening: Tightening,
) {
  require is_box_like(fitted, bare, flow.box), frames.covers(flow, wrapped)
  require lines.shows(bare, flow.box, flow.words, wrapped)
  require lines.has_height_of(bare.lines, flow, wrapped.own.rows, 0, scale)

  claim if lines.is_well_set(bare, flow.box, scale, tightening) {
    lines.is_well_set(fitted, flow.box, scale, tightening)
  }

  claim lines.shows(fitted, flow.box, flow.words, wrapped)
  claim lines.has_height_of(fitted.lines, flow, wrapped.own.rows, 0, scale)

  box = flow.box
  if lines.is_well_set(bare, box, scale, tightening) {
    prove every index in 0..=box.further_frames.size {
      lines.is_well_placed(fitted.frame(index), box.frame(index), box, scale, tightening)
    } by {
      frame_stays_placed(
        fitted.frame(index),
        bare.frame(index),
        box.frame(index),
        box,
        scale,
        tightening,
      )
    }
  }

  prove every index in 0..=box.further_frames.size {
    lines.are_lines_of(fitted.frame(index).lines, wrapped.share(index).rows, box, flow.words)
  }

  prove are_lines_like(fitted.frame(0).lines, bare.frame(0).lines, box.frame(0).width)

  // The lines are just as high at any other tightening, so the group's is still the loosest.
  prove every other: Tightening {
    height_of(fitted.lines, box, scale, other) == height_of(bare.lines, box, scale, other)
  }
}

proof fn frame_stays_placed(
  fitted: FittedFrame,
  bare: FittedFrame,
  frame: Frame,
  box: TextBox,
  scale: Scale,
  tightening: Tightening,
) {
  require fitted.height == bare.height, are_lines_like(fitted.lines, bare.lines, frame.width)
  require lines.is_well_placed(bare, frame, box, scale, tightening)

  claim lines.is_well_placed(fitted, frame, box, scale, tightening)

  takes_same_room(fitted.lines, bare.lines, box, scale, tightening)
  prove every at in 0..bare.lines.size {
    height_of(fitted.lines[..at + 1], box, scale, tightening)
      == height_of(bare.lines[..at + 1], box, scale, tightening)
  }
}

proof fn takes_same_room(
  ended: [Line],
  bare: [Line],
  box: TextBox,
  scale: Scale,
  tightening: Tightening,
) {
  require ended.size == bare.size, every at, line in ended { line.start == bare[at].start }
  decreases bare.size

  claim height_of(ended, box, scale, tightening) == height_of(bare, box, scale, tightening)

  if bare.size > 0 {
    takes_same_room(ended[..bare.size - 1], bare[..bare.size - 1], box, scale, tightening)
  }
}

pub proof fn due_is_sparing(fitted: FittedBox, box: TextBox) {
  require is_only_where_due(fitted, box)

  claim is_sparing(fitted, box)
}
