// Chooses the line spacing that a group of linked boxes shares.

import ./flow { Flow, Filled }
import ./style { Scale, Tightening, fully_tight }

// Returns the least tightening at which every box holds its rows. They were wrapped at the tightest
// spacing, so that always holds them.
pub fn choose(flows: [Flow], wraps: [Filled], scale: Scale) -> Tightening {
  require wraps.size == flows.size

  claim every index, flow in flows {
    if flow.is_sound(wraps[index], scale) {
      flow.holds(wraps[index].rows, 0, flow.box.own_frame(), scale, result)
    }
  }

  claim is_loosest(flows, wraps, scale, result)

  for tightening in 0..fully_tight {
    if all_hold(flows, wraps, scale, tightening) { return tightening }
  }

  fully_tight
}

// With any less tightening, some box's rows are too tall for it.
pub spec fn is_loosest(
  flows: [Flow],
  wraps: [Filled],
  scale: Scale,
  tightening: Tightening,
) -> Bool {
  opaque

  wraps.size == flows.size and every looser in 0..tightening {
    any index, flow in flows {
      flow.exact_height(wraps[index].rows, 0, scale, looser) > flow.box.height.units
    }
  }
}

fn all_hold(flows: [Flow], wraps: [Filled], scale: Scale, tightening: Tightening) -> Bool {
  require wraps.size == flows.size

  claim result == every index, flow in flows {
    flow.exact_height(wraps[index].rows, 0, scale, tightening) <= flow.box.height.units
  }

  for index, flow in flows {
    if flow.height(wraps[index].rows, 0, scale, tightening) > flow.box.height { return false }
  }

  true
}
