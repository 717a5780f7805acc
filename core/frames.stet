// Runs one box's text through its frames, at one size and spacing.

import ./flow { Filled, Flow, Frame, Obstacle, Row, follows }
import ./paragraph { BadMeasurement }
import ./style { Scale, Tightening }

// The words `start..end`, which are in one frame.
pub data Share { start: Size, end: Size, rows: List<Row> }

// Each frame has a share. If they leave words out, the obstacle is what the last frame met. The
// box's own share isn't in the list, so that a box of one frame doesn't have to allocate one.
pub data Wrapped { own: Share, further: List<Share>, obstacle: Obstacle? }

// Returns the index of the first word that's left out.
pub fn Wrapped.placed(self) -> Size { @further.last()?.end else @own.end }

pub spec fn Wrapped.share(self, index: Int) -> Share { @further.get(index - 1) else @own }

// Fills each frame in turn.
pub fn wrap<E>(
  flow: Flow,
  scale: Scale,
  tightening: Tightening,
  measure: fn(Str, Str, F64) -> F64 fails E,
) -> Wrapped fails E | BadMeasurement {
  claim if succeeds { is_sound(flow, result, scale, tightening) }
  claim if succeeds { are_full(flow, result, scale, measure) }
  claim if succeeds { are_filled(flow, result, scale, tightening, measure) }

  // It only stops short for the reason that it gives.
  claim if succeeds { has_true_obstacle(flow, result, scale, tightening, measure) }

  first = fill_frame(flow, 0, flow.box.own_frame(), scale, tightening, measure)
  own = Share { start: 0, end: first.placed, rows: take first.rows }
  if flow.box.further_frames.is_empty() {
    return Wrapped { own, further: [], obstacle: take first.obstacle }
  }

  var further = List<Share>(), placed = own.end, obstacle = take first.obstacle

  // For each size of frame that has taken nothing, this has the word that it stopped at. Without
  // it, every frame in a long row would try the same huge word or marked paragraph.
  var refusals = Map<Frame, Size>()
  for index, frame in flow.box.further_frames {
    invariant further.size == index and placed == (further.last()?.end else own.end)
    invariant not is_tied(flow, placed)
    invariant every at, share in further {
      is_next_share(flow, further.get(at - 1)?.end else own.end, share)
    }

    invariant every refusing, at in refusals {
      is_filled(flow, at, at, refusing, scale, tightening, measure)
    }

    invariant if index == flow.box.further_frames.size {
      (obstacle is none) == (placed >= flow.words.size)
    }

    invariant if index == flow.box.further_frames.size {
      is_stopped_by(
        flow,
        obstacle,
        further[index - 1].start,
        flow.box.further_frames[index - 1],
        scale,
        tightening,
        measure,
      )
    }

    start = skip_blank_lines(flow, placed)

    // The last frame is always tried, since it gives the obstacle.
    if index + 1 < flow.box.further_frames.size and refusals.get(frame) == start {
      placed = start
      further.push(Share { start, end: start, rows: [] })
      continue
    }

    filled = fill_frame(flow, start, frame, scale, tightening, measure)
    if filled.placed == start and filled.obstacle is not none { refusals[frame] = start }
    placed = filled.placed
    obstacle = take filled.obstacle
    further.push(Share { start, end: placed, rows: take filled.rows })
  }

  Wrapped { own, further, obstacle }
}

// Fills a frame, and then gives back the rows that have to be kept with what didn't go in.
fn fill_frame<E>(
  flow: Flow,
  start: Size,
  frame: Frame,
  scale: Scale,
  tightening: Tightening,
  measure: fn(Str, Str, F64) -> F64 fails E,
) -> Filled fails E | BadMeasurement {
  claim if succeeds { flow.covers(result.rows, start, result.placed) }
  claim if succeeds { flow.holds(result.rows, start, frame, scale, tightening) }
  claim if succeeds { flow.are_full(result.rows, frame, scale, measure) }
  claim if succeeds { result.placed == start or not is_tied(flow, result.placed) }
  claim if succeeds {
    is_filled(flow, start, result.placed, frame, scale, tightening, measure)
  }

  claim if succeeds {
    (result.obstacle is none) == (result.placed >= flow.words.size)
  }

  claim if succeeds {
    is_stopped_by(flow, result.obstacle, start, frame, scale, tightening, measure)
  }

  var filled = flow.fill(start, frame, scale, tightening, measure)
  spec full = filled
  while is_kept_with_previous(flow, filled.placed) and filled.rows.pop() is some(row) {
    decreases filled.rows.size
    invariant flow.covers(filled.rows, start, filled.placed)

    // The frame may not end anywhere in the rows that were given back.
    invariant every later in filled.placed + 1..=full.placed { is_tied(flow, later) }

    proof row_is_tied(flow, row)
    filled.placed = row.first
  }

  filled
}

// A row is in one paragraph, so if a frame may not end after it, nor may one end inside it.
proof fn row_is_tied(flow: Flow, row: Row) {
  require row.first < row.end <= flow.words.size, row.end <= flow.words[row.first].passage_end
  require is_tied(flow, row.end)

  claim every at in row.first + 1..=row.end { is_tied(flow, at) } by {
    flow.words_make_line(row.first, at - 1)
    flow.words_make_line(row.first, row.end - 1)
  }
}

fn is_kept_with_previous(flow: Flow, word: Size) -> Bool {
  claim result == is_tied(flow, word)

  0 < word < flow.words.size and flow.paragraph_of(word - 1).style.keep_with_next
}

fn skip_blank_lines(flow: Flow, from: Size) -> Size {
  claim is_start(flow, from, result)
  claim is_tied(flow, from) or not is_tied(flow, result)

  var start = from
  while flow.words.get(start) is some(word) and word.start == word.end {
    decreases flow.words.size - start

    // If a frame may end before these blank lines, it may end after them too.
    invariant is_tied(flow, from) or not is_tied(flow, start)

    start += 1
  }

  start
}

// A frame starts where the last one stopped, which is at `from`, but after any blank lines.
pub spec fn is_start(flow: Flow, from: Int, start: Int) -> Bool {
  from <= start
    and not is_blank_line(flow, start)
    and every at in from..start { is_blank_line(flow, at) }
}

pub spec fn is_blank_line(flow: Flow, at: Int) -> Bool {
  flow.words.get(at) is some(word) and word.start == word.end
}

// No frame may end just before this word, since the one before it is in a marked paragraph.
pub spec fn is_tied(flow: Flow, at: Int) -> Bool {
  at < flow.words.size
    and flow.words.get(at - 1) is some(before)
    and flow.box.paragraphs.get(before.paragraph) is some(paragraph)
    and paragraph.style.keep_with_next
}

// The frames hold the first words at this spacing. There's an obstacle exactly if a word was left
// out.
pub spec fn is_sound(flow: Flow, wrapped: Wrapped, scale: Scale, tightening: Tightening) -> Bool {
  covers(flow, wrapped)
    and holds(flow, wrapped, scale, tightening)
    and (wrapped.obstacle is none) == (wrapped.placed() >= flow.words.size)
}

// The shares hold the first words, in order and once each, apart from the blank lines between them.
// None ends where it may not.
pub spec fn covers(flow: Flow, wrapped: Wrapped) -> Bool {
  opaque

  wrapped.further.size == flow.box.further_frames.size
    and wrapped.own.start == 0
    and flow.covers(wrapped.own.rows, 0, wrapped.own.end)
    and not is_tied(flow, wrapped.own.end)
    and every index, share in wrapped.further {
      is_next_share(flow, wrapped.share(index).end, share)
    }
}

pub spec fn is_next_share(flow: Flow, from: Int, share: Share) -> Bool {
  opaque

  is_start(flow, from, share.start)
    and flow.covers(share.rows, share.start, share.end)
    and not is_tied(flow, share.end)
}

// Each share fits its own frame.
pub spec fn holds(flow: Flow, wrapped: Wrapped, scale: Scale, tightening: Tightening) -> Bool {
  opaque

  every index in 0..=wrapped.further.size {
    share = wrapped.share(index)
    flow.holds(share.rows, share.start, flow.box.frame(index), scale, tightening)
  }
}

// Every row is as long as its own frame allows.
pub spec fn are_full<E>(
  flow: Flow,
  wrapped: Wrapped,
  scale: Scale,
  measure: fn(Str, Str, F64) -> F64 fails E,
) -> Bool {
  opaque

  every index in 0..=wrapped.further.size {
    flow.are_full(wrapped.share(index).rows, flow.box.frame(index), scale, measure)
  }
}

// Each frame has taken all that it can.
pub spec fn are_filled<E>(
  flow: Flow,
  wrapped: Wrapped,
  scale: Scale,
  tightening: Tightening,
  measure: fn(Str, Str, F64) -> F64 fails E,
) -> Bool {
  opaque

  every index in 0..=wrapped.further.size {
    share = wrapped.share(index)
    is_filled(flow, share.start, share.end, flow.box.frame(index), scale, tightening, measure)
  }
}

// It could only have taken more by ending where it may not.
pub spec fn is_filled<E>(
  flow: Flow,
  start: Size,
  end: Size,
  frame: Frame,
  scale: Scale,
  tightening: Tightening,
  measure: fn(Str, Str, F64) -> F64 fails E,
) -> Bool {
  opaque

  any filled: Filled {
    takes_all_it_can(flow, filled, start, frame, scale, tightening, measure)
      and every later in end + 1..=filled.placed { is_tied(flow, later) }
  }
}

// These are full rows from `start` on, as far as the end of the text or a true obstacle.
pub spec fn takes_all_it_can<E>(
  flow: Flow,
  filled: Filled,
  start: Size,
  frame: Frame,
  scale: Scale,
  tightening: Tightening,
  measure: fn(Str, Str, F64) -> F64 fails E,
) -> Bool {
  opaque

  flow.covers(filled.rows, start, filled.placed)
    and flow.are_full(filled.rows, frame, scale, measure)
    and (filled.obstacle is none) == (filled.placed >= flow.words.size)
    and flow.has_true_obstacle(filled, start, frame, scale, tightening, measure)
}

// The obstacle is the one that the last frame really met, before it gave back any rows.
pub spec fn has_true_obstacle<E>(
  flow: Flow,
  wrapped: Wrapped,
  scale: Scale,
  tightening: Tightening,
  measure: fn(Str, Str, F64) -> F64 fails E,
) -> Bool {
  opaque

  start = wrapped.share(wrapped.further.size).start
  frame = flow.box.frame(wrapped.further.size)
  is_stopped_by(flow, wrapped.obstacle, start, frame, scale, tightening, measure)
}

spec fn is_stopped_by<E>(
  flow: Flow,
  obstacle: Obstacle?,
  start: Size,
  frame: Frame,
  scale: Scale,
  tightening: Tightening,
  measure: fn(Str, Str, F64) -> F64 fails E,
) -> Bool {
  opaque

  flow.fill(start, frame, scale, tightening, measure) returns filled
    and filled.obstacle == obstacle
    and flow.has_true_obstacle(filled, start, frame, scale, tightening, measure)
}
