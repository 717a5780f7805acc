// Chooses the size that a group of linked boxes shares.

import ./flow { Flow, Obstacle }
import ./frames { Wrapped }
import ./paragraph { BadMeasurement }
import ./style { Scale, TypeSize, fully_tight }

// The permitted body sizes, in any order. The smallest is the minimum for every style.
pub type Sizes = List<TypeSize> where it.size > 0, "no size is permitted"

// A box that doesn't fit at `size`. `index` is its position in the group.
pub data HeldBack { index: Size, name: Text, size: TypeSize, obstacle: Obstacle }

HeldBack is Shown {
  fn text(self) -> Text {
    match @obstacle {
      :too_tall => "{@name} is too tall at {@size.text().without_trailing_zeros()}"
      :word_too_wide(word) =>
        "\"{word}\" is too wide for {@name} at {@size.text().without_trailing_zeros()}"
    }
  }
}

// `wraps` has each box's rows at the chosen size. They come from the trial that chose it, so the
// lines and the blame agree even if the measuring function wouldn't repeat its answers.
pub data Choice { scale: Scale, wraps: List<Wrapped>, held_back: HeldBack? }

type Trial = fits(List<Wrapped>) | refused(HeldBack)

pub spec fn all_fit<E>(
  flows: [Flow],
  scale: Scale,
  measure: fn(Str, Str, F64) -> F64 fails E,
) -> Bool {
  every flow in flows {
    frames.wrap(flow, scale, fully_tight, measure) returns wrapped and wrapped.obstacle is none
  }
}

// This is more than `not all_fit`, which a measuring function that fails would also make true.
pub spec fn any_overflows<E>(
  flows: [Flow],
  scale: Scale,
  measure: fn(Str, Str, F64) -> F64 fails E,
) -> Bool {
  any flow in flows {
    frames.wrap(flow, scale, fully_tight, measure) returns wrapped and wrapped.obstacle is not none
  }
}

// This doesn't mention the measuring function, so it's known even of one that keeps a cache.
pub spec fn are_sound(wraps: [Wrapped], flows: [Flow], scale: Scale) -> Bool {
  wraps.size == flows.size
    and every index, flow in flows { frames.is_sound(flow, wraps[index], scale, fully_tight) }
}

// These are the boxes' rows at this scale, and at the tightest spacing.
pub spec fn are_wraps_of<E>(
  wraps: [Wrapped],
  flows: [Flow],
  scale: Scale,
  measure: fn(Str, Str, F64) -> F64 fails E,
) -> Bool {
  wraps.size == flows.size and every index, flow in flows {
    frames.are_full(flow, wraps[index], scale, measure)
      and frames.wrap(flow, scale, fully_tight, measure) returns wrapped
      and identical(wrapped, wraps[index])
  }
}

// The box is one of these, and doesn't fit, for the reason that's given.
pub spec fn is_to_blame<E>(
  blamed: HeldBack,
  flows: [Flow],
  minimum: TypeSize,
  measure: fn(Str, Str, F64) -> F64 fails E,
) -> Bool {
  blamed.index < flows.size
    and blamed.name == flows[blamed.index].box.name
    and frames.wrap(
      flows[blamed.index],
      Scale { body: blamed.size, minimum },
      fully_tight,
      measure,
    ) returns wrapped
    and wrapped.obstacle == blamed.obstacle
    and frames.has_true_obstacle(
      flows[blamed.index],
      wrapped,
      Scale { body: blamed.size, minimum },
      fully_tight,
      measure,
    )
}

// Returns the largest size at which every box fits, or else the minimum.
pub fn choose<E>(flows: [Flow], sizes: Sizes, measure: fn(Str, Str, F64) -> F64 fails E) -> Choice
    fails E | BadMeasurement {
  claim if succeeds {
    sizes.has(result.scale.body) and sizes.has(result.scale.minimum)
  }

  claim if succeeds {
    every size in sizes { result.scale.minimum <= size }
  }

  claim if succeeds { are_sound(result.wraps, flows, result.scale) }
  claim if succeeds { are_wraps_of(result.wraps, flows, result.scale, measure) }

  claim if succeeds {
    all_fit(flows, result.scale, measure) or result.scale.body == result.scale.minimum
  }

  claim if succeeds {
    every body in sizes {
      if body > result.scale.body {
        any_overflows(flows, Scale { ..result.scale, body }, measure)
      }
    }
  }

  claim if succeeds and result.held_back is none { all_fit(flows, result.scale, measure) }

  claim if succeeds and result.held_back is none {
    every size in sizes { size <= result.scale.body }
  }

  claim if succeeds and result.held_back is some(blamed) {
    is_to_blame(blamed, flows, result.scale.minimum, measure)
      and sizes.has(blamed.size)
      and (blamed.size > result.scale.body) == all_fit(flows, result.scale, measure)
      and every size in sizes { size <= result.scale.body or size >= blamed.size }
  }

  claim if succeeds {
    (result.held_back is some(blamed) and blamed.size <= result.scale.body)
      == result.wraps.any(wrapped => wrapped.obstacle is not none)
  }

  var ascending = sizes.sorted()
  ascending.dedup()
  minimum = ascending[0]

  // This can't bisect. A hinted or optically sized font may fit at 12 and not at 11.
  var held_back: HeldBack? = none
  for at, body in reverse ascending {
    // Every larger size has been refused.
    invariant every tried in at..ascending.size {
      any_overflows(flows, Scale { body: ascending[tried], minimum }, measure)
    }

    // Some box is blamed once a size has been tried.
    invariant at > 0 and (held_back is none) == (at == ascending.size)

    // The blame is for the size just above.
    invariant if held_back is some(blamed) { minimum < blamed.size == ascending[at] }
    invariant if held_back is some(blamed) { is_to_blame(blamed, flows, minimum, measure) }

    if body == minimum { break }
    scale = Scale { body, minimum }
    match try_size(flows, scale, held_back?.index, measure) {
      :fits(wraps) => return Choice { scale, wraps, held_back }
      :refused(blamed) => held_back = blamed
    }
  }

  // There's no smaller size to try, so every box is wrapped, whether or not it fits.
  scale = Scale { body: minimum, minimum }
  wraps = flows.map(flow => frames.wrap(flow, scale, fully_tight, measure))
  for index, wrapped in wraps {
    if blame(flows, index, wrapped, scale) is some(blamed) {
      return Choice { scale, wraps, held_back: blamed }
    }
  }

  Choice { scale, wraps, held_back }
}

// Wraps the boxes until one doesn't fit. The suspect, which didn't fit the previous size, is tried
// first, since it usually settles the matter without the others being wrapped.
fn try_size<E>(
  flows: [Flow],
  scale: Scale,
  suspect: Size?,
  measure: fn(Str, Str, F64) -> F64 fails E,
) -> Trial fails E | BadMeasurement {
  claim if succeeds and result is :fits(wraps) {
    all_fit(flows, scale, measure) and are_wraps_of(wraps, flows, scale, measure)
  }

  claim if succeeds and result is :fits(wraps) {
    are_sound(wraps, flows, scale) and every wrapped in wraps { wrapped.obstacle is none }
  }

  claim if succeeds and result is :refused(blamed) { blamed.size == scale.body }
  claim if succeeds and result is :refused(blamed) {
    is_to_blame(blamed, flows, scale.minimum, measure)
  }

  if suspect is some(index) {
    wrapped = frames.wrap(flows[index], scale, fully_tight, measure)
    if blame(flows, index, wrapped, scale) is some(blamed) { return :refused(blamed) }
  }

  var wraps = List<Wrapped>()
  for index, flow in flows {
    wrapped = frames.wrap(flow, scale, fully_tight, measure)
    if blame(flows, index, wrapped, scale) is some(blamed) { return :refused(blamed) }
    wraps.push(wrapped)
  }

  :fits(wraps)
}

// Returns none if the box fits.
fn blame(flows: [Flow], index: Size, wrapped: Wrapped, scale: Scale) -> HeldBack? {
  obstacle = try wrapped.obstacle
  HeldBack { index, name: flows[index].box.name, size: scale.body, obstacle }
}
