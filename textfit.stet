// Finds the largest type size at which text fits its box, keeping linked boxes at matching sizes
// and tightening spacing before anything is cut.

pub module

import ./core/boxes {
  boxes_are_wrapped, fits, flows_of, is_reason_for_overflow, is_too_loose, is_wrapped, overflows,
  set_boxes,
}
import ./core/ellipsis
import ./core/fitted
import ./core/flow
import ./core/lines
import ./core/paragraph
import ./core/sizing
import ./core/spacing
import ./core/style { Scale }

pub type Length = style.Length
pub type Extent = style.Extent
pub type TypeSize = style.TypeSize
pub type Multiple = style.Multiple
pub type Ratio = style.Ratio
pub type Spacing = style.Spacing
pub type Style = style.Style
pub type Span = paragraph.Span
pub type Piece = paragraph.Piece
pub type Paragraph = paragraph.Paragraph
pub type BadMeasurement = paragraph.BadMeasurement
pub type Frame = flow.Frame
pub type TextBox = flow.TextBox
pub type Obstacle = flow.Obstacle
pub type Sizes = sizing.Sizes
pub type HeldBack = sizing.HeldBack
pub type Tightening = style.Tightening
pub type Position = fitted.Position
pub type Line = fitted.Line
pub type FittedFrame = fitted.FittedFrame
pub type FittedBox = fitted.FittedBox

// Boxes that are linked, and the body sizes that they may have. A box that stands alone is a group
// of one.
pub data Group { boxes: List<TextBox>, sizes: Sizes }

// How a group was set.
pub data Fit {
  // The body size.
  size: TypeSize,

  // How far every style's line spacing went from its usual toward its tightest, in percent.
  tightening: Tightening,

  // A box that doesn't fit the next permitted size up, or that doesn't even fit the minimum. It's
  // none if the group fits the largest size.
  held_back: HeldBack?,

  // One for each of the group's boxes, in the same order.
  boxes: List<FittedBox>,
}

// Says whether all of the text was placed, so that no box has a remainder.
pub fn Fit.is_complete(self) -> Bool { @boxes.all(box => box.remainder.is_empty()) }

// Returns the sizes from `smallest` to `largest`, `step` apart. Both ends are always included.
pub fn sizes_between(smallest: TypeSize, largest: TypeSize, step: TypeSize = 1) -> Sizes {
  require smallest <= largest

  claim result[0] == smallest and result[result.size - 1] == largest
  claim every at in 0..result.size - 1 { result[at].units == smallest.units + at * step.units }

  // No size is out of range or repeated, and none is skipped.
  claim every size in result { smallest <= size <= largest }
  claim every at in 1..result.size { 0 < result[at].units - result[at - 1].units <= step.units }

  var sizes = List<TypeSize>()
  for units in smallest.units..largest.units by step.units { sizes.push(TypeSize.units(units)) }
  sizes + [largest]
}

// Sets a group at the largest permitted size at which all of its boxes fit, and then at the
// loosest spacing that gets their text as far. If no size will do, it's set at the minimum, and
// what's left over is in each box's `remainder`.
//
// `measure` returns the width of some text in a font at a size, in the boxes' unit. It has to give
// the same answer each time. If it fails, so does this.
pub fn fit<E>(group: Group, measure: fn(text: Str, font: Str, size: F64) -> F64 fails E) -> Fit
    fails E | BadMeasurement {
  spec minimum = group.sizes.min() else group.sizes[0]

  // The size is the largest permitted one at which every box fits, or else the minimum.
  claim if succeeds {
    group.sizes.has(result.size) and result.boxes.size == group.boxes.size
  }

  claim if succeeds {
    every body in group.sizes {
      if body > result.size {
        any box in group.boxes { overflows(box, Scale { body, minimum }, measure) }
      }
    }
  }

  // A box is only cut if it doesn't fit at the minimum, with the tightest spacing.
  claim if succeeds {
    every at, box in group.boxes {
      result.boxes[at].remainder.is_empty()
          == fits(box, Scale { body: result.size, minimum }, measure)
        and (result.boxes[at].remainder.is_empty() or result.size == minimum)
    }
  }

  // Nothing sticks out, every box has the same scale and tightening, and remainders are exact.
  claim if succeeds {
    every at, box in group.boxes {
      lines.is_well_set(
        result.boxes[at],
        box,
        Scale { body: result.size, minimum },
        result.tightening,
      )
    }
  }

  // At any looser spacing, some box's text wouldn't get as far.
  claim if succeeds {
    every looser in 0..result.tightening {
      any at, box in group.boxes {
        is_too_loose(result.boxes[at], box, Scale { body: result.size, minimum }, looser, measure)
      }
    }
  }

  // The lines are the box's own words, as they wrap at that size, and the cut is where they stop.
  claim if succeeds {
    every at, box in group.boxes {
      is_wrapped(
        result.boxes[at],
        box,
        Scale { body: result.size, minimum },
        result.tightening,
        measure,
      )
    }
  }

  // No word is split, and no text is lost or repeated.
  claim if succeeds {
    every at, box in group.boxes { lines.keeps_text(result.boxes[at], box) }
  }

  // No frame ends inside a "keep with next" paragraph, or between it and the next word.
  claim if succeeds {
    every at, box in group.boxes { lines.keeps_with_next(result.boxes[at], box) }
  }

  // Each line's pieces and width are what `measure` gives for its text and fonts.
  claim if succeeds {
    every at, box in group.boxes { lines.are_measured(result.boxes[at], box, measure) }
  }

  // A box has one added ellipsis at most, and only if it asked for one and has a remainder.
  claim if succeeds {
    every at, box in group.boxes { ellipsis.is_sparing(result.boxes[at], box) }
  }

  // It's on the last line of words, unless that has a typed one or no room, and never elsewhere.
  claim if succeeds {
    every at, box in group.boxes { ellipsis.is_only_where_due(result.boxes[at], box) }
  }

  claim if succeeds {
    every at, box in group.boxes { ellipsis.is_never_missing(result.boxes[at], box, measure) }
  }

  // The box that's blamed doesn't fit the next size up, or the minimum if text was cut.
  claim if succeeds and result.held_back is some(blamed) {
    group.boxes.get(blamed.index) is some(box)
      and box.name == blamed.name
      and overflows(box, Scale { body: blamed.size, minimum }, measure)
      and group.sizes.has(blamed.size)
      and (blamed.size > result.size) == result.is_complete()
      and every size in group.sizes { size <= result.size or size >= blamed.size }
  }

  // The reason that's given is the true one.
  claim if succeeds and result.held_back is some(blamed) {
    group.boxes.get(blamed.index) is some(box)
      and is_reason_for_overflow(
        blamed.obstacle,
        box,
        Scale { body: blamed.size, minimum },
        measure,
      )
  }

  claim if succeeds and result.held_back is none {
    result.is_complete() and every size in group.sizes { size <= result.size }
  }

  claim terminates

  flows = flows_of(group.boxes)
  sizing.Choice { scale, wraps, held_back } = sizing.choose(flows, group.sizes, measure)
  spec tightest = wraps
  spacing.Choice { tightening, wraps: spaced } = spacing.choose(flows, wraps, scale, measure)
  boxes = set_boxes(flows, spaced, scale, tightening, measure)

  proof boxes_are_wrapped(boxes, group.boxes, flows, spaced, tightest, scale, tightening, measure)
  prove boxes.all(box => box.remainder.is_empty())
    == not tightest.any(wrapped => wrapped.obstacle is not none)
  Fit { size: scale.body, tightening, held_back, boxes }
}

// Fits each group on its own, and returns their results in the same order.
pub fn fit_all<E>(
  groups: [Group],
  measure: fn(text: Str, font: Str, size: F64) -> F64 fails E,
) -> List<Fit> fails E | BadMeasurement {
  // Each result is just what `fit` gives, so all of its claims hold, and no group affects another.
  claim succeeds == every group in groups { fit(group, measure) returns _ }
  claim if succeeds {
    result.size == groups.size
      and every at, group in groups { fit(group, measure) returns alone and result[at] == alone }
  }

  claim terminates

  groups.map(group => fit(group, measure))
}
