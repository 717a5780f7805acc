// Chooses the line spacing that a group of linked boxes shares.

import ./flow { Flow }
import ./frames { Wrapped }
import ./paragraph { BadMeasurement }
import ./sizing
import ./style { Scale, Tightening, fully_tight }

// `wraps` has each box's rows at this tightening.
pub data Choice { tightening: Tightening, wraps: List<Wrapped> }

// The boxes that were wrapped again at some tightening, by their indexes. The others keep the rows
// that they had at the tightest spacing, which saves copying them for each trial.
type Refills = Map<Size, Wrapped>

// A refusal has the index of a box whose text doesn't get as far.
type Trial = accepted(Refills) | refused(Size)

// Returns the least tightening at which every box's text gets as far as it does in `wraps`, which
// were made at the tightest spacing.
pub fn choose<E>(
  flows: [Flow],
  take wraps: List<Wrapped>,
  scale: Scale,
  measure: fn(Str, Str, F64) -> F64 fails E,
) -> Choice fails E | BadMeasurement {
  require wraps.size == flows.size

  spec tightest = old wraps

  claim if succeeds { result.wraps.size == flows.size }
  claim if succeeds and sizing.are_sound(tightest, flows, scale) {
    every index, flow in flows {
      gets_as_far(flow, result.wraps[index], tightest[index], scale, result.tightening)
    }
  }

  claim if succeeds and sizing.are_wraps_of(tightest, flows, scale, measure) {
    every index, flow in flows {
      is_spaced(flow, result.wraps[index], scale, result.tightening, measure)
    }
  }

  claim if succeeds {
    is_loosest(flows, tightest, scale, result.tightening, measure)
  }

  var suspect: Size = 0
  for tightening in 0..fully_tight {
    // Every looser spacing has been refused.
    invariant every looser in 0..tightening {
      any_falls_short(flows, wraps, scale, looser, measure)
    }

    match try_tightening(flows, wraps, scale, tightening, suspect, measure) {
      :accepted(refills) => return Choice { tightening, wraps: refilled(wraps, refills) }
      :refused(index) => suspect = index
    }
  }

  Choice { tightening: fully_tight, wraps }
}

fn refilled(take wraps: List<Wrapped>, take refills: Refills) -> List<Wrapped> {
  claim result.size == (old wraps).size
  claim every index, wrapped in result { identical(wrapped, latest(old wraps, old refills, index)) }

  for index in 0..wraps.size {
    invariant every at in 0..wraps.size {
      identical(latest(wraps, refills, at), latest(old wraps, old refills, at))
        and (at >= index or not refills.has(at))
    }

    if refills.swap_remove(index) is some(refill) { wraps[index] = refill }
  }

  wraps
}

// Tries the boxes until one falls short. It starts at the suspect, which fell short at the previous
// tightening and usually does again, and comes round to the boxes before it last.
fn try_tightening<E>(
  flows: [Flow],
  wraps: [Wrapped],
  scale: Scale,
  tightening: Tightening,
  suspect: Size,
  measure: fn(Str, Str, F64) -> F64 fails E,
) -> Trial fails E | BadMeasurement {
  require wraps.size == flows.size and suspect <= flows.size

  claim if succeeds and result is :accepted(refills) {
    every index, flow in flows {
      if frames.is_sound(flow, wraps[index], scale, fully_tight) {
        gets_as_far(flow, latest(wraps, refills, index), wraps[index], scale, tightening)
      }
    }
  }

  claim if succeeds and result is :accepted(refills) {
    every index, flow in flows {
      if is_spaced(flow, wraps[index], scale, fully_tight, measure) {
        is_spaced(flow, latest(wraps, refills, index), scale, tightening, measure)
      }
    }
  }

  claim if succeeds and result is :refused(index) { index < flows.size }
  claim if succeeds and result is :refused(index) {
    falls_short(flows[index], wraps[index], scale, tightening, measure)
  }

  var refills = Refills()
  for turn in suspect..suspect + flows.size {
    invariant every at, flow in flows {
      if flow.box.further_frames.is_empty() { not refills.has(at) }
    }

    invariant every at, flow in flows {
      if (suspect <= at < turn or at + flows.size < turn)
          and frames.is_sound(flow, wraps[at], scale, fully_tight) {
        gets_as_far(flow, latest(wraps, refills, at), wraps[at], scale, tightening)
      }
    }

    invariant every at, flow in flows {
      if (suspect <= at < turn or at + flows.size < turn)
          and is_spaced(flow, wraps[at], scale, fully_tight, measure) {
        is_spaced(flow, latest(wraps, refills, at), scale, tightening, measure)
      }
    }

    index = if turn < flows.size { turn } else { turn - flows.size }
    flow = flows[index]

    // A box of one frame has the same rows at any spacing that holds them.
    if flow.box.further_frames.is_empty() {
      height = flow.height(wraps[index].own.rows, 0, scale, tightening)
      if height > flow.box.height { return :refused(index) }
    } else {
      refill = frames.wrap(flow, scale, tightening, measure)
      if refill.placed() != wraps[index].placed() { return :refused(index) }
      refills[index] = refill
    }
  }

  :accepted(refills)
}

// A box's refill, or else the rows that it had at the tightest spacing.
spec fn latest(wraps: [Wrapped], refills: Refills, index: Size) -> Wrapped {
  require index < wraps.size

  refills.get(index) else wraps[index]
}

// The frames hold the text at this spacing, and it stops where it did at the tightest.
pub spec fn gets_as_far(
  flow: Flow,
  spaced: Wrapped,
  tightest: Wrapped,
  scale: Scale,
  tightening: Tightening,
) -> Bool {
  opaque

  frames.is_sound(flow, spaced, scale, tightening) and spaced.placed() == tightest.placed()
}

// The box is filled at this spacing. If it has one frame, it keeps the rows of the tightest.
pub spec fn is_spaced<E>(
  flow: Flow,
  spaced: Wrapped,
  scale: Scale,
  tightening: Tightening,
  measure: fn(Str, Str, F64) -> F64 fails E,
) -> Bool {
  opaque

  filled_at = if flow.box.further_frames.is_empty() { fully_tight } else { tightening }
  frames.wrap(flow, scale, filled_at, measure) returns wrapped
    and identical(wrapped, spaced)
    and frames.are_full(flow, spaced, scale, measure)
}

// With any less tightening, some box's text doesn't get as far.
pub spec fn is_loosest<E>(
  flows: [Flow],
  wraps: [Wrapped],
  scale: Scale,
  tightening: Tightening,
  measure: fn(Str, Str, F64) -> F64 fails E,
) -> Bool {
  opaque

  wraps.size == flows.size
    and every looser in 0..tightening { any_falls_short(flows, wraps, scale, looser, measure) }
}

pub spec fn any_falls_short<E>(
  flows: [Flow],
  wraps: [Wrapped],
  scale: Scale,
  tightening: Tightening,
  measure: fn(Str, Str, F64) -> F64 fails E,
) -> Bool {
  opaque

  wraps.size == flows.size
    and any index, flow in flows { falls_short(flow, wraps[index], scale, tightening, measure) }
}

pub spec fn falls_short<E>(
  flow: Flow,
  tightest: Wrapped,
  scale: Scale,
  tightening: Tightening,
  measure: fn(Str, Str, F64) -> F64 fails E,
) -> Bool {
  opaque

  if flow.box.further_frames.is_empty() {
    flow.summed_height(tightest.own.rows, 0, scale, tightening) > flow.box.height.units
  } else {
    frames.wrap(flow, scale, tightening, measure) returns wrapped
      and wrapped.placed() != tightest.placed()
  }
}
