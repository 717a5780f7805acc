// Chooses the line spacing that a group of linked boxes shares.

import ./flow { Flow }
import ./frames { Wrapped }
import ./paragraph { BadMeasurement }
import ./style { Scale, Tightening, fully_tight }

// `refills` has the boxes that were wrapped again at this tightening, by their indexes. The others
// keep the rows that they had at the tightest spacing.
pub data Choice { tightening: Tightening, refills: Map<Size, Wrapped> }

// A refusal has the index of a box whose text doesn't get as far.
type Trial = accepted(Map<Size, Wrapped>) | refused(Size)

// Returns the least tightening at which every box's text gets as far as it does in `wraps`, which
// were made at the tightest spacing.
pub fn choose<E>(
  flows: [Flow],
  wraps: [Wrapped],
  scale: Scale,
  measure: fn(Str, Str, F64) -> F64 fails E,
) -> Choice fails E | BadMeasurement {
  require wraps.size == flows.size

  claim if succeeds and result.tightening == fully_tight { result.refills.is_empty() }
  claim if succeeds and result.tightening < fully_tight {
    all_keep_up(flows, wraps, result.refills, scale, result.tightening, measure)
  }

  claim if succeeds { is_loosest(flows, wraps, scale, result.tightening, measure) }

  var suspect: Size = 0
  for tightening in 0..fully_tight {
    match try_tightening(flows, wraps, scale, tightening, suspect, measure) {
      :accepted(refills) => return Choice { tightening, refills }
      :refused(index) => suspect = index
    }
  }

  Choice { tightening: fully_tight, refills: Map() }
}

// Tries the boxes until one falls short. It starts at the suspect, which fell short at the previous
// tightening and usually does again, and comes round to the boxes before it last.
fn try_tightening<E>(
  flows: [Flow],
  wraps: [Wrapped],
  scale: Scale,
  tightening: Tightening,
  suspect: Size,
  measure: fn(Str, Str, F64) -> F64 fails E,
) -> Trial fails E | BadMeasurement {
  require wraps.size == flows.size and suspect <= flows.size

  claim if succeeds and result is :accepted(refills) {
    all_keep_up(flows, wraps, refills, scale, tightening, measure)
  }

  claim if succeeds and result is :refused(index) {
    index < flows.size and falls_short(flows[index], wraps[index], scale, tightening, measure)
  }

  var refills = Map<Size, Wrapped>()
  for turn in suspect..suspect + flows.size {
    index = if turn < flows.size { turn } else { turn - flows.size }
    flow = flows[index]

    // A box of one frame has the same rows at any spacing that holds them.
    if flow.box.further_frames.is_empty() {
      height = flow.height(wraps[index].own.rows, 0, scale, tightening)
      if height > flow.box.height { return :refused(index) }
    } else {
      refill = frames.wrap(flow, scale, tightening, measure)
      if refill.placed() != wraps[index].placed() { return :refused(index) }
      refills[index] = refill
    }
  }

  :accepted(refills)
}

pub spec fn all_keep_up<E>(
  flows: [Flow],
  wraps: [Wrapped],
  refills: Map<Size, Wrapped>,
  scale: Scale,
  tightening: Tightening,
  measure: fn(Str, Str, F64) -> F64 fails E,
) -> Bool {
  wraps.size == flows.size and every index, flow in flows {
    keeps_up(flow, wraps[index], refills.get(index), scale, tightening, measure)
  }
}

// The text gets as far as it did at the tightest spacing.
pub spec fn keeps_up<E>(
  flow: Flow,
  tightest: Wrapped,
  refill: Wrapped?,
  scale: Scale,
  tightening: Tightening,
  measure: fn(Str, Str, F64) -> F64 fails E,
) -> Bool {
  opaque

  if refill is some(loose) {
    not flow.box.further_frames.is_empty()
      and frames.wrap(flow, scale, tightening, measure) returns wrapped
      and identical(wrapped, loose)
      and frames.is_sound(flow, loose, scale, tightening, measure)
      and loose.placed() == tightest.placed()
  } else {
    flow.box.further_frames.is_empty()
      and flow.exact_height(tightest.own.rows, 0, scale, tightening) <= flow.box.height.units
  }
}

// With any less tightening, some box's text doesn't get as far.
pub spec fn is_loosest<E>(
  flows: [Flow],
  wraps: [Wrapped],
  scale: Scale,
  tightening: Tightening,
  measure: fn(Str, Str, F64) -> F64 fails E,
) -> Bool {
  opaque

  wraps.size == flows.size and every looser in 0..tightening {
    any index, flow in flows { falls_short(flow, wraps[index], scale, looser, measure) }
  }
}

pub spec fn falls_short<E>(
  flow: Flow,
  tightest: Wrapped,
  scale: Scale,
  tightening: Tightening,
  measure: fn(Str, Str, F64) -> F64 fails E,
) -> Bool {
  opaque

  if flow.box.further_frames.is_empty() {
    flow.exact_height(tightest.own.rows, 0, scale, tightening) > flow.box.height.units
  } else {
    frames.wrap(flow, scale, tightening, measure) returns wrapped
      and wrapped.placed() != tightest.placed()
  }
}
