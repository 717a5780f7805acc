// The lemmas about a group's boxes, and the terms that only the steps of a proof use.

part of boxes

spec fn are_flows_of(flows: [Flow], boxes: [TextBox]) -> Bool {
  flows.size == boxes.size and every at, box in boxes { is_flow_of(flows[at], box) }
}

spec fn is_flow_of(box_flow: Flow, box: TextBox) -> Bool {
  identical(box_flow.box, box) and Flow(box) returns _ and identical(box_flow, Flow(box))
}

// This doesn't mention the measuring function, so it's known even of one that keeps a cache.
spec fn is_set(
  fitted: FittedBox,
  box_flow: Flow,
  wrapped: Wrapped,
  scale: Scale,
  tightening: Tightening,
) -> Bool {
  shows_rows(fitted, box_flow, wrapped, scale)
    and lines.is_well_set(fitted, box_flow.box, scale, tightening)
    and lines.keeps_text(fitted, box_flow.box)
    and lines.keeps_with_next(fitted, box_flow.box)
    and ellipsis.is_only_where_due(fitted, box_flow.box)
    and ellipsis.is_sparing(fitted, box_flow.box)
}

spec fn has_true_widths<E>(
  fitted: FittedBox,
  box_flow: Flow,
  wrapped: Wrapped,
  scale: Scale,
  measure: fn(Str, Str, F64) -> F64 fails E,
) -> Bool {
  ellipsis.is_never_missing(fitted, box_flow.box, measure)
    and if frames.are_full(box_flow, wrapped, scale, measure) {
      lines.are_measured(fitted, box_flow.box, measure)
    }
}

// The lines are these rows, and there's a remainder just if they leave a word out.
spec fn shows_rows(fitted: FittedBox, box_flow: Flow, wrapped: Wrapped, scale: Scale) -> Bool {
  lines.shows(fitted, box_flow.box, box_flow.words, wrapped)
    and lines.has_height_of(fitted.lines, box_flow, wrapped.own.rows, 0, scale)
    and fitted.remainder.is_empty() == (wrapped.placed() >= box_flow.words.size)
}

// What's known of the boxes' flows and rows is true of the boxes themselves.
pub proof fn boxes_are_wrapped<E>(
  fitted: [FittedBox],
  boxes: [TextBox],
  flows: [Flow],
  spaced: [Wrapped],
  tightest: [Wrapped],
  scale: Scale,
  tightening: Tightening,
  measure: fn(Str, Str, F64) -> F64 fails E,
) {
  require are_flows_of(flows, boxes), fitted.size == spaced.size == tightest.size == flows.size
  require spacing.is_loosest(flows, tightest, scale, tightening, measure)
  require every at, box_flow in flows {
    spaced[at].placed() == tightest[at].placed()
      and spacing.is_spaced(box_flow, tightest[at], scale, fully_tight, measure)
      and spacing.is_spaced(box_flow, spaced[at], scale, tightening, measure)
      and shows_rows(fitted[at], box_flow, spaced[at], scale)
  }

  claim every at, box in boxes { is_wrapped(fitted[at], box, scale, tightening, measure) }
  claim every looser in 0..tightening {
    any at, box in boxes { is_too_loose(fitted[at], box, scale, looser, measure) }
  }
}
