// Chooses the size that a group of linked boxes shares.

import ./flow { Flow, Obstacle }
import ./paragraph { BadMeasurement }
import ./style { Scale, TypeSize }

// The permitted body sizes, in any order. The smallest is the minimum for every style.
pub type Sizes = List<TypeSize> where it.size > 0, "no size is permitted"

// A box that doesn't fit at `size`. `index` is its position in the group.
pub data HeldBack { index: Size, name: Text, size: TypeSize, obstacle: Obstacle }

HeldBack is Shown {
  fn text(self) -> Text {
    match @obstacle {
      :too_tall => "{@name} is too tall at {@size.text().without_trailing_zeros()}"
      :word_too_wide(word) =>
        "\"{word}\" is too wide for {@name} at {@size.text().without_trailing_zeros()}"
    }
  }
}

pub data Choice { scale: Scale, held_back: HeldBack? }

pub spec fn all_fit<E>(
  flows: [Flow],
  scale: Scale,
  measure: fn(Str, Str, F64) -> F64 fails E,
) -> Bool {
  every flow in flows {
    flow.wrap(scale, measure) returns wrapped and wrapped.obstacle is none
  }
}

// The box is one of these, and doesn't fit, for the reason that's given.
pub spec fn is_to_blame<E>(
  blamed: HeldBack,
  flows: [Flow],
  minimum: TypeSize,
  measure: fn(Str, Str, F64) -> F64 fails E,
) -> Bool {
  blamed.index < flows.size
    and blamed.name == flows[blamed.index].box.name
    and flows[blamed.index].wrap(Scale { body: blamed.size, minimum }, measure) returns wrapped
    and wrapped.obstacle == blamed.obstacle
}

// Returns the largest size at which every box fits, or else the minimum.
pub fn choose<E>(flows: [Flow], sizes: Sizes, measure: fn(Str, Str, F64) -> F64 fails E) -> Choice
    fails E | BadMeasurement {
  claim if succeeds {
    sizes.has(result.scale.body) and sizes.has(result.scale.minimum)
  }

  claim if succeeds {
    every size in sizes { result.scale.minimum <= size }
  }

  claim if succeeds {
    all_fit(flows, result.scale, measure) or result.scale.body == result.scale.minimum
  }

  claim if succeeds {
    every body in sizes {
      if body > result.scale.body { not all_fit(flows, Scale { ..result.scale, body }, measure) }
    }
  }

  claim if succeeds and result.held_back is none {
    all_fit(flows, result.scale, measure) and every size in sizes { size <= result.scale.body }
  }

  claim if succeeds and result.held_back is some(blamed) {
    is_to_blame(blamed, flows, result.scale.minimum, measure)
      and sizes.has(blamed.size)
      and (blamed.size > result.scale.body) == all_fit(flows, result.scale, measure)
      and every size in sizes { size <= result.scale.body or size >= blamed.size }
  }

  ascending = sizes.sorted()
  minimum = ascending[0]

  // This can't bisect. A hinted or optically sized font may fit at 12 and not at 11.
  var held_back: HeldBack? = none
  for at, body in reverse ascending {
    invariant every tried in at..ascending.size {
      not all_fit(flows, Scale { body: ascending[tried], minimum }, measure)
    }

    invariant (held_back is none) == (at == ascending.size)
    invariant if held_back is some(blamed) {
      blamed.size == ascending[at] and is_to_blame(blamed, flows, minimum, measure)
    }

    scale = Scale { body, minimum }
    misfit = find_misfit(flows, scale, held_back?.index, measure)
    if misfit is none { return Choice { scale, held_back } }
    held_back = misfit
  }

  Choice { scale: Scale { body: minimum, minimum }, held_back }
}

// Returns a box that doesn't fit. The one that didn't fit the previous size is tried first, since
// it usually settles the matter without the others being wrapped.
fn find_misfit<E>(
  flows: [Flow],
  scale: Scale,
  suspect: Size?,
  measure: fn(Str, Str, F64) -> F64 fails E,
) -> HeldBack? fails E | BadMeasurement {
  claim if succeeds and result is none { all_fit(flows, scale, measure) }
  claim if succeeds and result is some(blamed) {
    blamed.size == scale.body and is_to_blame(blamed, flows, scale.minimum, measure)
  }

  if suspect is some(index) and try_box(flows, index, scale, measure) is some(misfit) {
    return misfit
  }

  for index in 0..flows.size {
    invariant all_fit(flows[..index], scale, measure)

    if index != suspect and try_box(flows, index, scale, measure) is some(misfit) { return misfit }
  }

  none
}

fn try_box<E>(
  flows: [Flow],
  index: Size,
  scale: Scale,
  measure: fn(Str, Str, F64) -> F64 fails E,
) -> HeldBack? fails E | BadMeasurement {
  obstacle = try flows[index].wrap(scale, measure).obstacle
  HeldBack { index, name: flows[index].box.name, size: scale.body, obstacle }
}
