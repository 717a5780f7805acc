// Proves that filling each line and each frame in turn is the best way to break them, so that it
// never costs a size or cuts more text. This module has no code.

import ./flow { Filled, Flow, Frame, Row }
import ./frames { Share, Wrapped, is_tied }
import ./style { Scale, Tightening, fully_tight }

// These rows get the first words into the box's frames, whoever chose them. No frame ends where it
// may not.
pub spec fn is_layout<E>(
  layout: Wrapped,
  flow: Flow,
  scale: Scale,
  tightening: Tightening,
  measure: fn(Str, Str, F64) -> F64 fails E,
) -> Bool {
  frames.covers(flow, layout) and every index in 0..=layout.further.size {
    goes_in(layout.share(index), flow.box.frame(index), flow, scale, tightening, measure)
  }
}

spec fn goes_in<E>(
  share: Share,
  frame: Frame,
  flow: Flow,
  scale: Scale,
  tightening: Tightening,
  measure: fn(Str, Str, F64) -> F64 fails E,
) -> Bool {
  opaque

  flow.summed_height(share.rows, share.start, scale, tightening) <= frame.height.units
    and every row in share.rows {
      flow.summed_width(row.first, row.end, scale, measure) <= frame.width.units
    }
}

// Adding a word to either end of a line never makes it narrower.
pub spec fn words_widen<E>(
  flow: Flow,
  scale: Scale,
  measure: fn(Str, Str, F64) -> F64 fails E,
) -> Bool {
  opaque

  every first, word in flow.words {
    every end in first + 2..=word.passage_end {
      width = flow.summed_width(first, end, scale, measure)
      flow.summed_width(first + 1, end, scale, measure) <= width
        and flow.summed_width(first, end - 1, scale, measure) <= width
    }
  }
}

// However the words go in, at any spacing, wrapping at the tightest gets at least as far. So if
// there's any way to get them all in, it does.
pub proof fn wrap_is_best<E>(
  flow: Flow,
  other: Wrapped,
  scale: Scale,
  tightening: Tightening,
  measure: fn(Str, Str, F64) -> F64 fails E,
) {
  require words_widen(flow, scale, measure), is_layout(other, flow, scale, tightening, measure)

  claim if frames.wrap(flow, scale, fully_tight, measure) returns wrapped {
    wrapped.placed() >= other.placed()
      and (wrapped.obstacle is none or other.placed() < flow.words.size)
  }

  if frames.wrap(flow, scale, fully_tight, measure) returns wrapped {
    frames_stay_ahead(flow, wrapped, other, other.further.size, scale, tightening, measure)
  }
}

proof fn frames_stay_ahead<E>(
  flow: Flow,
  full: Wrapped,
  other: Wrapped,
  index: Int,
  scale: Scale,
  tightening: Tightening,
  measure: fn(Str, Str, F64) -> F64 fails E,
) {
  require words_widen(flow, scale, measure), is_layout(other, flow, scale, tightening, measure)
  require frames.covers(flow, full), frames.are_filled(flow, full, scale, fully_tight, measure)
  require 0 <= index <= other.further.size
  decreases index

  claim full.share(index).end >= other.share(index).end

  ours = full.share(index)
  theirs = other.share(index)
  if index > 0 {
    frames_stay_ahead(flow, full, other, index - 1, scale, tightening, measure)
    prove frames.is_next_share(flow, full.share(index - 1).end, ours)
  }

  frame_stays_ahead(
    flow,
    ours.start,
    ours.end,
    theirs,
    flow.box.frame(index),
    scale,
    tightening,
    measure,
  )
}

// A frame that starts no earlier, and takes all that it can, ends no earlier.
proof fn frame_stays_ahead<E>(
  flow: Flow,
  start: Size,
  end: Size,
  other: Share,
  frame: Frame,
  scale: Scale,
  tightening: Tightening,
  measure: fn(Str, Str, F64) -> F64 fails E,
) {
  require words_widen(flow, scale, measure), other.start <= start <= end
  require frames.is_filled(flow, start, end, frame, scale, fully_tight, measure)
  require flow.covers(other.rows, other.start, other.end), not is_tied(flow, other.end)
  require goes_in(other, frame, flow, scale, tightening, measure)

  claim end >= other.end

  prove every filled: Filled {
    if frames.takes_all_it_can(flow, filled, start, frame, scale, fully_tight, measure) {
      filled.placed >= other.end
    }
  } by {
    if filled.placed < other.end {
      stays_ahead(
        flow, filled.rows, start, filled.placed, other.rows, other.start, other.end, frame, scale,
        tightening, measure,
      )
    }
  }
}

// Full rows that stop at the word `next` have room for it, if other rows that include it fit, and
// those start no later.
proof fn stays_ahead<E>(
  flow: Flow,
  full: [Row],
  start: Size,
  next: Size,
  other: [Row],
  other_start: Size,
  end: Size,
  frame: Frame,
  scale: Scale,
  tightening: Tightening,
  measure: fn(Str, Str, F64) -> F64 fails E,
) {
  require words_widen(flow, scale, measure)
  require flow.covers(full, start, next), flow.are_full(full, frame, scale, measure)
  require flow.covers(other, other_start, end), other_start <= start <= next < end
  require every row in other {
    flow.summed_width(row.first, row.end, scale, measure) <= frame.width.units
  }

  decreases other.size

  claim flow.summed_width(next, next + 1, scale, measure) <= frame.width.units
  claim flow.summed_height(full, start, scale, fully_tight)
      + flow.room(next, start, scale, fully_tight)
    <= flow.summed_height(other, other_start, scale, tightening)

  last = other[other.size - 1]
  above = other[..other.size - 1]
  if next < last.first {
    stays_ahead(
      flow, full, start, next, above, other_start, last.first, frame, scale, tightening, measure,
    )
  } else {
    part_is_narrower(flow, last.first, next, next + 1, last.end, scale, measure)
    takes_no_more_room(flow, last.first, other_start, next, start, scale, tightening)
    if full.last() is some(row) {
      // A full row that started within `last` would have taken the rest of it.
      if row.first >= last.first {
        flow.words_make_line(last.first, row.first)
        part_is_narrower(flow, last.first, row.first, next + 1, last.end, scale, measure)
      }

      stays_ahead(
        flow,
        full[..full.size - 1],
        start,
        row.first,
        above,
        other_start,
        last.first,
        frame,
        scale,
        tightening,
        measure,
      )
    }
  }
}

// The words `from..to` are no wider than the words `first..end` that they're among.
proof fn part_is_narrower<E>(
  flow: Flow,
  first: Size,
  from: Size,
  to: Size,
  end: Size,
  scale: Scale,
  measure: fn(Str, Str, F64) -> F64 fails E,
) {
  require words_widen(flow, scale, measure)
  require first <= from < to <= end <= flow.words.size, end <= flow.words[first].passage_end
  decreases end - first

  claim flow.summed_width(from, to, scale, measure) <= flow.summed_width(first, end, scale, measure)

  if first < from {
    part_is_narrower(flow, first + 1, from, to, end, scale, measure)
  } else if to < end {
    part_is_narrower(flow, first, from, to, end - 1, scale, measure)
  }
}

// A line that starts later in the same passage, at the tightest spacing, is no taller. Nor is it
// if its frame starts later.
proof fn takes_no_more_room(
  flow: Flow,
  first: Size,
  start: Size,
  later: Size,
  later_start: Size,
  scale: Scale,
  tightening: Tightening,
) {
  require first <= later < flow.words.size, later < flow.words[first].passage_end
  require start <= later_start

  claim flow.room(later, later_start, scale, fully_tight)
    <= flow.room(first, start, scale, tightening)

  if first < later { flow.words_make_line(first, later - 1) }
}
