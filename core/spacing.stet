// Chooses the line spacing that a group of linked boxes shares.

import ./flow { Flow }
import ./frames { Wrapped }
import ./paragraph { BadMeasurement }
import ./style { Scale, Tightening, fully_tight }

// `refills` has the boxes that were wrapped again at this tightening, by their indexes. The others
// keep the rows that they had at the tightest spacing.
pub data Choice { tightening: Tightening, refills: Map<Size, Wrapped> }

// Returns the least tightening at which every box's text gets as far as it does in `wraps`, which
// were made at the tightest spacing.
pub fn choose<E>(
  flows: [Flow],
  wraps: [Wrapped],
  scale: Scale,
  measure: fn(Str, Str, F64) -> F64 fails E,
) -> Choice fails E | BadMeasurement {
  require wraps.size == flows.size

  claim if succeeds and result.tightening == fully_tight { result.refills.is_empty() }
  claim if succeeds and result.tightening < fully_tight {
    all_keep_up(flows, wraps, result.refills, scale, result.tightening, measure)
  }

  claim if succeeds { is_loosest(flows, wraps, scale, result.tightening, measure) }

  for tightening in 0..fully_tight {
    if try_tightening(flows, wraps, scale, tightening, measure) is some(refills) {
      return Choice { tightening, refills }
    }
  }

  Choice { tightening: fully_tight, refills: Map() }
}

// Returns none if some box's text doesn't get as far. A box of one frame has the same rows at any
// spacing that holds them, so only the others are wrapped again.
fn try_tightening<E>(
  flows: [Flow],
  wraps: [Wrapped],
  scale: Scale,
  tightening: Tightening,
  measure: fn(Str, Str, F64) -> F64 fails E,
) -> Map<Size, Wrapped>? fails E | BadMeasurement {
  require wraps.size == flows.size

  claim if succeeds and result is some(refills) {
    all_keep_up(flows, wraps, refills, scale, tightening, measure)
  }

  claim if succeeds and result is none {
    any index, flow in flows { falls_short(flow, wraps[index], scale, tightening, measure) }
  }

  var refills = Map<Size, Wrapped>()
  for index, flow in flows {
    if flow.box.further_frames.is_empty() {
      if flow.height(wraps[index].own.rows, 0, scale, tightening) > flow.box.height { return none }
    } else {
      refill = frames.wrap(flow, scale, tightening, measure)
      if refill.placed() != wraps[index].placed() { return none }
      refills[index] = refill
    }
  }

  refills
}

pub spec fn all_keep_up<E>(
  flows: [Flow],
  wraps: [Wrapped],
  refills: Map<Size, Wrapped>,
  scale: Scale,
  tightening: Tightening,
  measure: fn(Str, Str, F64) -> F64 fails E,
) -> Bool {
  wraps.size == flows.size and every index, flow in flows {
    keeps_up(flow, wraps[index], refills.get(index), scale, tightening, measure)
  }
}

// The text gets as far as it did at the tightest spacing.
pub spec fn keeps_up<E>(
  flow: Flow,
  tightest: Wrapped,
  refill: Wrapped?,
  scale: Scale,
  tightening: Tightening,
  measure: fn(Str, Str, F64) -> F64 fails E,
) -> Bool {
  opaque

  if refill is some(loose) {
    not flow.box.further_frames.is_empty()
      and frames.wrap(flow, scale, tightening, measure) returns wrapped
      and identical(wrapped, loose)
      and frames.is_sound(flow, loose, scale, tightening, measure)
      and loose.placed() == tightest.placed()
  } else {
    flow.box.further_frames.is_empty()
      and flow.exact_height(tightest.own.rows, 0, scale, tightening) <= flow.box.height.units
  }
}

// With any less tightening, some box's text doesn't get as far.
pub spec fn is_loosest<E>(
  flows: [Flow],
  wraps: [Wrapped],
  scale: Scale,
  tightening: Tightening,
  measure: fn(Str, Str, F64) -> F64 fails E,
) -> Bool {
  opaque

  wraps.size == flows.size and every looser in 0..tightening {
    any index, flow in flows { falls_short(flow, wraps[index], scale, looser, measure) }
  }
}

pub spec fn falls_short<E>(
  flow: Flow,
  tightest: Wrapped,
  scale: Scale,
  tightening: Tightening,
  measure: fn(Str, Str, F64) -> F64 fails E,
) -> Bool {
  opaque

  if flow.box.further_frames.is_empty() {
    flow.exact_height(tightest.own.rows, 0, scale, tightening) > flow.box.height.units
  } else {
    frames.wrap(flow, scale, tightening, measure) returns wrapped
      and wrapped.placed() != tightest.placed()
  }
}
