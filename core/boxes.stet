// The first and last steps of `fit`, which find the words of a group's boxes and set their lines.

part boxes/spec, boxes/proofs

import ./ellipsis
import ./fitted { FittedBox }
import ./flow { Flow, Obstacle, TextBox }
import ./frames { Wrapped }
import ./lines
import ./paragraph { BadMeasurement }
import ./spacing
import ./style { Scale, Tightening, fully_tight }

// This is a loop, since the prover doesn't reliably carry Flow's claims through a `map`.
pub fn flows_of(boxes: [TextBox]) -> List<Flow> {
  claim are_flows_of(result, boxes)

  var flows = List<Flow>()
  flows.reserve(boxes.size)
  for box in boxes { flows.push(Flow(box)) }
  flows
}

// Turns each box's rows into its lines and its remainder.
pub fn set_boxes<E>(
  flows: [Flow],
  wraps: [Wrapped],
  scale: Scale,
  tightening: Tightening,
  measure: fn(Str, Str, F64) -> F64 fails E,
) -> List<FittedBox> fails E | BadMeasurement {
  require wraps.size == flows.size
  proved require every at, box_flow in flows {
    frames.is_sound(box_flow, wraps[at], scale, tightening)
  }

  claim if succeeds { result.size == flows.size }
  claim if succeeds {
    every at, fitted in result { is_set(fitted, flows[at], wraps[at], scale, tightening) }
  }

  claim if succeeds {
    every at, fitted in result {
      has_true_widths(fitted, flows[at], wraps[at], scale, measure)
    }
  }

  var boxes = List<FittedBox>()
  boxes.reserve(flows.size)
  for at, box_flow in flows {
    invariant boxes.size == at

    fitted = lines.set_box(box_flow, wraps[at], scale, tightening, measure)
    proof ellipsis.due_is_sparing(fitted, box_flow.box)
    boxes.push(fitted)
  }

  boxes
}
