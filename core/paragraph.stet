// Paragraphs, and the one place that calls the caller's measuring function.

import ./style { Length, Style }

pub type Paragraph { pub readonly text: Text, pub readonly style: Style }

pub Paragraph is Equal

// The measuring function gave a width that's negative, not a number, or too large for a Length.
pub data BadMeasurement { text: Text, font: Text, size: Length }

BadMeasurement is Shown {
  fn text(self) -> Text {
    "the measuring function gave no usable width for \"{@text}\" in {@font} at {@size}"
  }
}

pub fn Paragraph.new(take text: Text, take style: Style) -> Paragraph { Paragraph { text, style } }

// Returns the part of the paragraph from a byte offset on.
internal fn Paragraph.rest(self, offset: Size) -> Paragraph {
  Paragraph { text: @text[offset..], style: @style }
}

// Measures `text[start..end]` as a whole, so that kerning and ligatures count.
internal fn Paragraph.width<E>(
  self,
  start: Size,
  end: Size,
  size: Length,
  measure: fn(Str, Str, F64) -> F64 fails E,
) -> Length fails E | BadMeasurement {
  if start == end { return 0 }
  text = @text[start..end]
  to_length(measure(text, @style.font, F64(size)))
    else fail BadMeasurement { text, font: @style.font, size }
}

// Rounding forgives the noise in a float, so that text which is just as wide as its box fits.
fn to_length(width: F64) -> Length? {
  if width < 0.0 { return none }
  Length.units(try (width * 1000.0).round().to_int())
}
