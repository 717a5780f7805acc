// Says where an ellipsis belongs, how it's measured, and that it changes nothing else.

part of ellipsis

// An ellipsis is only ever on the line that's due one, straight after its text.
pub spec fn is_only_where_due(fitted: FittedBox, box: TextBox) -> Bool {
  opaque

  every index in 0..=fitted.further_frames.size {
    every at, line in fitted.frame(index).lines {
      if line.has_added_ellipsis {
        is_due(fitted, box, index, at) and line.text.bytes == line.own_text() + "…".bytes
      }
    }
  }
}

// The line that's due an ellipsis has one, unless that would take it out of its frame.
pub spec fn is_never_missing<E>(
  fitted: FittedBox,
  box: TextBox,
  measure: fn(Str, Str, F64) -> F64 fails E,
) -> Bool {
  opaque

  every index in 0..=fitted.further_frames.size {
    every at, line in fitted.frame(index).lines {
      if is_due(fitted, box, index, at) {
        line.has_added_ellipsis or has_no_room(line, box.frame(index).width, measure)
      }
    }
  }
}

// It's the last line of words in a box that asks and is cut, and it has no typed ellipsis.
spec fn is_due(fitted: FittedBox, box: TextBox, index: Int, at: Int) -> Bool {
  box.ellipsis
    and not fitted.remainder.is_empty()
    and fitted.frame(index).lines.get(at) is some(line)
    and line.own_text().size > 0
    and not ends_in_typed(line)
    and is_blank_from(fitted.frame(index).lines, at + 1)
    and every later in index + 1..=fitted.further_frames.size {
      is_blank_from(fitted.frame(later).lines, 0)
    }
}

spec fn is_blank_from(lines: [Line], first: Int) -> Bool {
  every at, line in lines { at < first or line.text.size == 0 }
}

spec fn ends_in_typed(line: Line) -> Bool {
  opaque

  text = line.own_text()
  text[max(text.size - "…".size, 0)..] == "…".bytes
}

spec fn has_no_room<E>(
  line: Line,
  frame_width: Extent,
  measure: fn(Str, Str, F64) -> F64 fails E,
) -> Bool {
  opaque

  line.pieces.last() is some(last) and any longer: Text {
    longer.bytes == last.text.bytes + "…".bytes
      and last.left.units + measured(longer, last.font, line.size, measure) > frame_width.units
  }
}

// No two lines have an added ellipsis, and none does unless the box asked and has a remainder.
pub spec fn is_sparing(fitted: FittedBox, box: TextBox) -> Bool {
  opaque

  every index in 0..=fitted.further_frames.size {
    every at, line in fitted.frame(index).lines {
      if line.has_added_ellipsis {
        box.ellipsis
          and not fitted.remainder.is_empty()
          and every other_index in 0..=fitted.further_frames.size {
            every other_at, other in fitted.frame(other_index).lines {
              if other.has_added_ellipsis { other_index == index and other_at == at }
            }
          }
      }
    }
  }
}

pub proof fn due_is_sparing(fitted: FittedBox, box: TextBox) {
  require is_only_where_due(fitted, box)

  claim is_sparing(fitted, box)
}

// Each line that has gained an ellipsis has it measured with the last of the pieces that it had.
pub spec fn is_measured_with_last_piece<E>(
  fitted: FittedBox,
  bare: FittedBox,
  measure: fn(Str, Str, F64) -> F64 fails E,
) -> Bool {
  opaque

  every index in 0..=fitted.further_frames.size {
    every at, line in fitted.frame(index).lines {
      if line.has_added_ellipsis {
        bare.frame(index).lines.get(at) is some(before)
          and ends_pieces(line, before.pieces, measure)
      }
    }
  }
}

// The line has these pieces, but the last has an ellipsis, which is measured together with it.
pub spec fn ends_pieces<E>(
  line: Line,
  own: [Piece],
  measure: fn(Str, Str, F64) -> F64 fails E,
) -> Bool {
  opaque

  own.last() is some(bare)
    and line.pieces.last() is some(last)
    and line.pieces[..line.pieces.size - 1] == own[..own.size - 1]
    and last.text.bytes == bare.text.bytes + "…".bytes
    and last.font == bare.font
    and last.left == bare.left
    and line.width.units == last.left.units + measured(last.text, last.font, line.size, measure)
}

// The box asks and is cut. It has a result for each frame, and no ellipsis yet.
pub spec fn is_ready(fitted: FittedBox, box: TextBox) -> Bool {
  box.ellipsis
    and not fitted.remainder.is_empty()
    and fitted.further_frames.size == box.further_frames.size
    and has_no_ellipsis(fitted)
}

pub spec fn has_no_ellipsis(fitted: FittedBox) -> Bool {
  opaque

  every index in 0..=fitted.further_frames.size { are_bare(fitted.frame(index).lines) }
}

pub spec fn are_bare(lines: [Line]) -> Bool {
  every line in lines { not line.has_added_ellipsis }
}

// They're the same, apart from an ellipsis that stays in its frame.
pub spec fn is_box_like(fitted: FittedBox, bare: FittedBox, box: TextBox) -> Bool {
  opaque

  fitted.name == bare.name
    and fitted.cut_at == bare.cut_at
    and identical(fitted.remainder, bare.remainder)
    and fitted.further_frames.size == bare.further_frames.size
    and every index in 0..=bare.further_frames.size {
      fitted.frame(index).height == bare.frame(index).height
        and are_lines_like(
          fitted.frame(index).lines,
          bare.frame(index).lines,
          box.frame(index).width,
        )
    }
}

pub spec fn are_lines_like(ended: [Line], bare: [Line], frame_width: Extent) -> Bool {
  opaque

  ended.size == bare.size and every at, line in ended { is_line_like(line, bare[at], frame_width) }
}

spec fn is_line_like(line: Line, bare: Line, frame_width: Extent) -> Bool {
  identical(line, bare)
    or (line.has_added_ellipsis
      and line.text.bytes == bare.own_text() + "…".bytes
      and line.own_text() == bare.own_text()
      and not ends_in_typed(line)
      and line.width <= frame_width
      and line.size == bare.size
      and line.top == bare.top
      and line.height == bare.height
      and line.start == bare.start)
}
