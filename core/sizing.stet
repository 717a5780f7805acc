// Chooses the size that a group of linked boxes shares.

import ./flow { Flow, Obstacle }
import ./paragraph { BadMeasurement }
import ./style { Scale, TypeSize }

// The permitted body sizes, in any order. The smallest is the minimum for every style.
pub type Sizes = List<TypeSize> where it.size > 0, "no size is permitted"

// A box that doesn't fit at `size`. `index` is its position in the group.
pub data HeldBack { index: Size, name: Text, size: TypeSize, obstacle: Obstacle }

HeldBack is Shown {
  fn text(self) -> Text {
    match @obstacle {
      :too_tall => "{@name} is too tall at {@size.text().without_trailing_zeros()}"
      :word_too_wide(word) =>
        "\"{word}\" is too wide for {@name} at {@size.text().without_trailing_zeros()}"
    }
  }
}

pub data Choice { scale: Scale, held_back: HeldBack? }

// Returns the largest size at which every box fits, or else the minimum.
pub fn choose<E>(flows: [Flow], sizes: Sizes, measure: fn(Str, Str, F64) -> F64 fails E) -> Choice
    fails E | BadMeasurement {
  ascending = sizes.sorted()
  minimum = ascending[0]

  // This can't bisect. A hinted or optically sized font may fit at 12 and not at 11.
  var held_back: HeldBack? = none
  for body in reverse ascending {
    scale = Scale { body, minimum }
    misfit = find_misfit(flows, scale, held_back?.index, measure)
    if misfit is none { return Choice { scale, held_back } }
    held_back = misfit
  }

  Choice { scale: Scale { body: minimum, minimum }, held_back }
}

// Returns a box that doesn't fit. The one that didn't fit the previous size is tried first, since
// it usually settles the matter without the others being wrapped.
fn find_misfit<E>(
  flows: [Flow],
  scale: Scale,
  suspect: Size?,
  measure: fn(Str, Str, F64) -> F64 fails E,
) -> HeldBack? fails E | BadMeasurement {
  if suspect is some(index) and try_box(flows, index, scale, measure) is some(misfit) {
    return misfit
  }

  for index in 0..flows.size {
    if index != suspect and try_box(flows, index, scale, measure) is some(misfit) { return misfit }
  }

  none
}

fn try_box<E>(
  flows: [Flow],
  index: Size,
  scale: Scale,
  measure: fn(Str, Str, F64) -> F64 fails E,
) -> HeldBack? fails E | BadMeasurement {
  obstacle = try flows[index].wrap(scale, measure).obstacle
  HeldBack { index, name: flows[index].box.name, size: scale.body, obstacle }
}
