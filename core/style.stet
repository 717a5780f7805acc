// Lengths and styles, and what a style comes to at a given size.
//
// Lengths are decimals, so that three lines of 14.4 fit a box of 43.2, which in floats they don't.
// Line heights and gaps that have more places are rounded down, so that no exact fit is lost.
// The upper limits keep size x ratio x spacing from overflowing.

// A length in the caller's own unit, such as points or pixels.
pub type Length = Decimal(3)

// A box's width or height.
pub type Extent = Length where 0 <= it <= 100_000_000

pub type TypeSize = Length where 0 < it <= 100_000_000
pub type Multiple = Decimal(3) where 0 <= it <= 100
pub type Ratio = Multiple where it > 0

// How far line spacing has gone from a style's usual toward its tightest, in percent.
pub type Tightening = Int where 0 <= it <= 100

pub const fully_tight: Tightening = 100

// The height of a line, as a multiple of its type size.
pub data Spacing { usual: Ratio, tightest: Ratio }
  where tightest <= usual, "the tightest spacing is looser than the usual one"

pub data Style {
  font: Text,        // A name that's only passed on, to the measuring function and to the result.
  ratio: Ratio = 1,  // This style's size, as a multiple of the body's.
  spacing: Spacing = Spacing { usual: 1.2, tightest: 1 },
  space_before: Multiple = 0,  // The gap above a paragraph, as a multiple of its type size.

  // No frame ends inside a paragraph in this style, or between it and the next word.
  keep_with_next: Bool = false,
}

// A body size to try, and the size that no text may go below.
pub data Scale { body: TypeSize, minimum: TypeSize }

internal fn Style.size(self, scale: Scale) -> Length {
  claim result >= scale.minimum
  claim result.units * 1000 > scale.body.units * @ratio.units - 500
  claim result == scale.minimum or is_nearest_product(result, scale.body, @ratio)
  claim result <= 10_000_000_000
  claim never panics
  claim if @ratio == 1 and scale.body >= scale.minimum { result == scale.body }

  max(times_nearest(scale.body, @ratio), scale.minimum)
}

internal fn Style.line_height(self, scale: Scale, tightening: Tightening) -> Length {
  claim is_rounded_down(
    result,
    @size(scale),
    @spacing.usual.units * (100 - tightening) + @spacing.tightest.units * tightening,
    per: 100_000,
  )

  // It's never tighter than the style's limit, or looser than its usual spacing.
  claim 0 <= @size(scale).units * @spacing.tightest.units / 1000 <= result.units
  claim result.units * 1000 <= @size(scale).units * @spacing.usual.units
  claim never panics

  size = @size(scale)

  // The formula below gives the same answer. This is quicker, and every size is tried at this
  // spacing.
  if tightening == fully_tight { return times_down(size, @spacing.tightest) }

  // This is size x spacing / 100,000, in two parts so that it can't overflow.
  spacing = @spacing.usual.units * (100 - tightening) + @spacing.tightest.units * tightening
  Length.units(size.units / 100_000 * spacing + size.units % 100_000 * spacing / 100_000)
}

internal fn Style.gap(self, scale: Scale) -> Length {
  claim result >= 0
  claim is_rounded_down(result, @size(scale), @space_before.units, per: 1000)
  claim never panics

  times_down(@size(scale), @space_before)
}

// Multiplies, and rounds down to a thousandth.
fn times_down(size: Length, multiple: Multiple) -> Length {
  require 0 <= size <= 10_000_000_000

  Length.units(size.units * multiple.units / 1000)
}

// Multiplies, and rounds to the nearest thousandth.
fn times_nearest(length: Length, multiple: Multiple) -> Length {
  require 0 <= length <= 10_000_000_000

  claim is_nearest_product(result, length, multiple)
  claim never panics

  Length.units((length.units * multiple.units + 500) / 1000)
}

// It's the nearest thousandth, or the larger of two that are as near.
spec fn is_nearest_product(product: Length, length: Length, multiple: Multiple) -> Bool {
  -500 < product.units * 1000 - length.units * multiple.units <= 500
}

// The room is size x parts / per, rounded down to a thousandth. It's never more than that, so an
// exact fit isn't lost.
spec fn is_rounded_down(room: Length, size: Length, parts: Int, per: Int) -> Bool {
  0 <= size.units * parts - room.units * per < per
}
