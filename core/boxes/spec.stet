// The terms that `fit`'s claims use for how a box fits a size and a spacing.

part of boxes

pub spec fn fits<E>(box: TextBox, scale: Scale, measure: fn(Str, Str, F64) -> F64 fails E) -> Bool {
  frames.wrap(Flow(box), scale, fully_tight, measure) returns wrapped and wrapped.obstacle is none
}

// core/breaking.stet proves that no other line breaks would get such a box's words in.
pub spec fn overflows<E>(
  box: TextBox,
  scale: Scale,
  measure: fn(Str, Str, F64) -> F64 fails E,
) -> Bool {
  frames.wrap(Flow(box), scale, fully_tight, measure) returns wrapped
    and wrapped.obstacle is not none
}

// The frames are filled at the group's spacing, and the text stops where it would at the tightest.
// A box of one frame keeps the very rows that it has at the tightest.
pub spec fn is_wrapped<E>(
  fitted: FittedBox,
  box: TextBox,
  scale: Scale,
  tightening: Tightening,
  measure: fn(Str, Str, F64) -> F64 fails E,
) -> Bool {
  opaque

  filled_at = if box.further_frames.is_empty() { fully_tight } else { tightening }
  frames.wrap(Flow(box), scale, filled_at, measure) returns wrapped
    and lines.shows(fitted, box, Flow(box).words, wrapped)
    and frames.wrap(Flow(box), scale, fully_tight, measure) returns tightest
    and wrapped.placed() == tightest.placed()
}

// At this spacing, the lines of a box of one frame would run past its bottom. The text of any other
// box wouldn't stop where it does at the tightest.
pub spec fn is_too_loose<E>(
  fitted: FittedBox,
  box: TextBox,
  scale: Scale,
  tightening: Tightening,
  measure: fn(Str, Str, F64) -> F64 fails E,
) -> Bool {
  opaque

  if box.further_frames.is_empty() {
    lines.height_of(fitted.lines, box, scale, tightening) > box.height.units
  } else {
    frames.wrap(Flow(box), scale, tightening, measure) returns wrapped
      and frames.wrap(Flow(box), scale, fully_tight, measure) returns tightest
      and wrapped.placed() != tightest.placed()
  }
}

// At the tightest spacing, this is what the text meets in the last frame, and it really does.
pub spec fn is_reason_for_overflow<E>(
  obstacle: Obstacle,
  box: TextBox,
  scale: Scale,
  measure: fn(Str, Str, F64) -> F64 fails E,
) -> Bool {
  frames.wrap(Flow(box), scale, fully_tight, measure) returns wrapped
    and wrapped.obstacle == obstacle
    and frames.has_true_obstacle(Flow(box), wrapped, scale, fully_tight, measure)
}
