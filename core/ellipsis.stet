// Ends the text of a box that's cut with an ellipsis. It comes after everything else is settled, so
// it changes no size, spacing, line break or remainder.

part ellipsis/spec

import ./fitted { FittedBox, Line }
import ./flow { TextBox }
import ./paragraph { BadMeasurement, Piece, measured, width_after }
import ./style { Extent }

const mark = "…"

// Adds an ellipsis to the last line of words in a box that asks for one and has a remainder.
pub fn add<E>(edit fitted: FittedBox, box: TextBox, measure: fn(Str, Str, F64) -> F64 fails E)
    fails E | BadMeasurement {
  claim if succeeds and is_ready(old fitted, box) { is_box_like(fitted, old fitted, box) }
  claim if succeeds and is_ready(old fitted, box) { is_only_where_due(fitted, box) }
  claim if succeeds and is_ready(old fitted, box) { is_never_missing(fitted, box, measure) }
  claim if succeeds and is_ready(old fitted, box) {
    is_measured_with_last_piece(fitted, old fitted, measure)
  }

  if fitted.further_frames.find_last_where(frame => frame.lines.any(has_words)) is some(index) {
    add_to_frame(edit fitted.further_frames[index].lines, box.further_frames[index].width, measure)
  } else {
    add_to_frame(edit fitted.lines, box.width, measure)
  }
}

fn add_to_frame<E>(
  edit lines: List<Line>,
  frame_width: Extent,
  measure: fn(Str, Str, F64) -> F64 fails E,
) fails E | BadMeasurement {
  at = lines.find_last_where(has_words) else return
  add_to_line(edit lines[at], frame_width, measure)
}

fn add_to_line<E>(edit line: Line, frame_width: Extent, measure: fn(Str, Str, F64) -> F64 fails E)
    fails E | BadMeasurement {
  claim if succeeds and not (old line).has_added_ellipsis {
    is_line_like(line, old line, frame_width)
  }

  claim if succeeds and not (old line).has_added_ellipsis {
    if line.has_added_ellipsis {
      ends_pieces(line, (old line).pieces, measure)
    } else {
      ends_in_typed(line) or has_no_room(line, frame_width, measure)
    }
  }

  if line.text.ends_with(mark) { return }

  edit piece = line.pieces[line.pieces.size - 1]
  text = piece.text + mark
  width = width_after(piece.left, text, piece.font, line.size, measure)

  // No line may leave its frame, and no word that fits may be cut to make room.
  if width > frame_width { return }

  piece.text = text
  line.text += mark
  line.width = width
  line.has_added_ellipsis = true
}

fn has_words(line: Line) -> Bool { not line.text.is_empty() }
