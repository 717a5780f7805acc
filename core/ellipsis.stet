// Ends the text of a box that's cut with an ellipsis. It comes after everything else is settled, so
// it changes no size, spacing, line break or remainder.

import hint
import ./flow { TextBox }
import ./lines { FittedBox, Line }
import ./paragraph { BadMeasurement, width_after }
import ./style { Extent }

const mark = "…"

// Adds an ellipsis to the box's last line of words, if the box asks for one and has a remainder.
pub fn add_if_cut<E>(
  edit fitted: FittedBox,
  box: TextBox,
  measure: fn(Str, Str, F64) -> F64 fails E,
) fails E | BadMeasurement {
  if box.ellipsis and not fitted.remainder.is_empty() { add_to_box(edit fitted, box, measure) }
}

fn add_to_box<E>(edit fitted: FittedBox, box: TextBox, measure: fn(Str, Str, F64) -> F64 fails E)
    fails E | BadMeasurement {
  hint.no_inline()  // Inlined in `fit`, this slows small groups that don't ask for it by 5%.

  if fitted.further_frames.find_last_where(frame => frame.lines.any(has_words)) is some(index) {
    add_to_frame(edit fitted.further_frames[index].lines, box.further_frames[index].width, measure)
  } else {
    add_to_frame(edit fitted.lines, box.width, measure)
  }
}

fn add_to_frame<E>(
  edit lines: List<Line>,
  frame_width: Extent,
  measure: fn(Str, Str, F64) -> F64 fails E,
) fails E | BadMeasurement {
  at = lines.find_last_where(has_words) else return
  add_to_line(edit lines[at], frame_width, measure)
}

fn add_to_line<E>(edit line: Line, frame_width: Extent, measure: fn(Str, Str, F64) -> F64 fails E)
    fails E | BadMeasurement {
  if line.text.ends_with(mark) { return }

  edit piece = line.pieces[line.pieces.size - 1]
  text = piece.text + mark
  width = width_after(piece.left, text, piece.font, line.size, measure)

  // No line may leave its frame, and no word that fits may be cut to make room.
  if width > frame_width { return }

  piece.text = text
  line.text += mark
  line.width = width
  line.has_added_ellipsis = true
}

fn has_words(line: Line) -> Bool { not line.text.is_empty() }
