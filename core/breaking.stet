// Proves that filling each line in turn is the best way to break lines, so that it never costs a
// size. This module has no code.

import ./flow { Flow, Row }
import ./frames
import ./style { Scale, Tightening, fully_tight }

// These rows get all of the words into the box, whoever chose them.
pub spec fn is_layout<E>(
  rows: [Row],
  flow: Flow,
  scale: Scale,
  tightening: Tightening,
  measure: fn(Str, Str, F64) -> F64 fails E,
) -> Bool {
  flow.covers(rows, 0, flow.words.size)
    and flow.exact_height(rows, 0, scale, tightening) <= flow.box.height.units
    and every row in rows {
      flow.exact_width(row.first, row.end, scale, measure) <= flow.box.width.units
    }
}

// Adding a word to either end of a line never makes it narrower.
pub spec fn words_widen<E>(
  flow: Flow,
  scale: Scale,
  measure: fn(Str, Str, F64) -> F64 fails E,
) -> Bool {
  opaque

  every first, word in flow.words {
    every end in first + 2..=word.passage_end {
      width = flow.exact_width(first, end, scale, measure)
      flow.exact_width(first + 1, end, scale, measure) <= width
        and flow.exact_width(first, end - 1, scale, measure) <= width
    }
  }
}

// If there's any way to get the words in, at any spacing, then wrapping gets them in.
pub proof fn wrap_is_best<E>(
  flow: Flow,
  other: [Row],
  scale: Scale,
  tightening: Tightening,
  measure: fn(Str, Str, F64) -> F64 fails E,
) {
  require flow.box.further_frames.is_empty()
  require words_widen(flow, scale, measure), is_layout(other, flow, scale, tightening, measure)

  claim if frames.wrap(flow, scale, fully_tight, measure) returns wrapped {
    wrapped.obstacle is none
  }

  if frames.wrap(flow, scale, fully_tight, measure) returns wrapped
      and wrapped.obstacle is not none {
    stays_ahead(
      flow,
      wrapped.own.rows,
      wrapped.placed(),
      other,
      flow.words.size,
      scale,
      tightening,
      measure,
    )
  }
}

// Full rows that stop at the word `next` have room for it, if other rows that include it fit.
proof fn stays_ahead<E>(
  flow: Flow,
  full: [Row],
  next: Size,
  other: [Row],
  end: Size,
  scale: Scale,
  tightening: Tightening,
  measure: fn(Str, Str, F64) -> F64 fails E,
) {
  require words_widen(flow, scale, measure)
  require flow.covers(full, 0, next), flow.are_full(full, flow.box.own_frame(), scale, measure)
  require flow.covers(other, 0, end), next < end
  require every row in other {
    flow.exact_width(row.first, row.end, scale, measure) <= flow.box.width.units
  }

  decreases other.size

  claim flow.exact_width(next, next + 1, scale, measure) <= flow.box.width.units
  claim flow.exact_height(full, 0, scale, fully_tight) + flow.room(next, 0, scale, fully_tight)
    <= flow.exact_height(other, 0, scale, tightening)

  last = other[other.size - 1]
  above = other[..other.size - 1]
  if next < last.first {
    stays_ahead(flow, full, next, above, last.first, scale, tightening, measure)
  } else {
    part_is_narrower(flow, last.first, next, next + 1, last.end, scale, measure)
    takes_no_more_room(flow, last.first, next, scale, tightening)
    if full.last() is some(row) {
      // A full row that started within `last` would have taken the rest of it.
      if row.first >= last.first {
        flow.words_make_line(last.first, row.first)
        part_is_narrower(flow, last.first, row.first, next + 1, last.end, scale, measure)
      }

      stays_ahead(
        flow,
        full[..full.size - 1],
        row.first,
        above,
        last.first,
        scale,
        tightening,
        measure,
      )
    }
  }
}

// The words `from..to` are no wider than the words `first..end` that they're among.
proof fn part_is_narrower<E>(
  flow: Flow,
  first: Size,
  from: Size,
  to: Size,
  end: Size,
  scale: Scale,
  measure: fn(Str, Str, F64) -> F64 fails E,
) {
  require words_widen(flow, scale, measure)
  require first <= from < to <= end <= flow.words.size, end <= flow.words[first].passage_end
  decreases end - first

  claim flow.exact_width(from, to, scale, measure) <= flow.exact_width(first, end, scale, measure)

  if first < from {
    part_is_narrower(flow, first + 1, from, to, end, scale, measure)
  } else if to < end {
    part_is_narrower(flow, first, from, to, end - 1, scale, measure)
  }
}

// A line that starts later in the same passage, at the tightest spacing, is no taller.
proof fn takes_no_more_room(
  flow: Flow,
  first: Size,
  later: Size,
  scale: Scale,
  tightening: Tightening,
) {
  require first <= later < flow.words.size, later < flow.words[first].passage_end

  claim flow.room(later, 0, scale, fully_tight) <= flow.room(first, 0, scale, tightening)

  if first < later { flow.words_make_line(first, later - 1) }
}
