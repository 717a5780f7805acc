// Paragraphs, and the one place that calls the caller's measuring function.

import ./style { Length, Style }

// Part of a paragraph. It's in the style's font, unless it names another.
pub data Span { text: Text, font: Text? = none }

// The bytes `start..end` of a paragraph's text, which are in one font.
data Run { start: Size, end: Size, font: Text }

// The runs cover the text in order. None is empty, and neighbors have different fonts.
pub type Paragraph { pub readonly text: Text, pub readonly style: Style, runs: List<Run> }

pub Paragraph is Equal

// Part of a line that's in one font. `left` is its distance from the start of the line.
pub data Piece { text: Text, font: Text, left: Length }

// The measuring function gave a width that's negative, not a number, or too large for a Length.
pub data BadMeasurement { text: Text, font: Text, size: Length }

BadMeasurement is Shown {
  fn text(self) -> Text {
    "the measuring function gave no usable width for \"{@text}\" in {@font} at {@size}"
  }
}

pub fn Paragraph.new(text: Str, style: Style) -> Paragraph {
  Paragraph.of_spans([Span { text }], style)
}

// Makes a paragraph that changes font along the way, as for a name in bold. A change of font in
// the middle of a word doesn't divide the word.
pub fn Paragraph.of_spans(spans: [Span], take style: Style) -> Paragraph {
  var text = "", runs = List<Run>()
  for span in spans {
    if span.text.is_empty() { continue }
    font = span.font else style.font
    start = text.size
    text.add(span.text)
    if edit runs.last() is some(last) and last.font == font {
      last.end = text.size
    } else {
      runs.push(Run { start, end: text.size, font })
    }
  }

  Paragraph { text, style, runs }
}

// Returns the text with its fonts. Each span names its font, even if that's the style's.
pub fn Paragraph.spans(self) -> List<Span> {
  @runs.map(run => Span { text: @text[run.start..run.end], font: run.font })
}

// Returns the part of the paragraph from a byte offset on.
internal fn Paragraph.rest(self, offset: Size) -> Paragraph {
  runs = @runs_touching(offset, @text.size).map(run => {
    Run { start: max(run.start - offset, 0), end: run.end - offset, font: run.font }
  })

  Paragraph { text: @text[offset..], style: @style, runs }
}

// Measures `text[start..end]`. Each font's part is measured whole, so kerning and ligatures count.
internal fn Paragraph.width<E>(
  self,
  start: Size,
  end: Size,
  size: Length,
  measure: fn(Str, Str, F64) -> F64 fails E,
) -> Length fails E | BadMeasurement {
  var width: Length = 0
  for run in @runs_touching(start, end) {
    width = width_after(width, @text_of(run, start, end), run.font, size, measure)
  }

  width
}

// Divides `text[start..end]` where its font changes.
internal fn Paragraph.pieces<E>(
  self,
  start: Size,
  end: Size,
  size: Length,
  measure: fn(Str, Str, F64) -> F64 fails E,
) -> List<Piece> fails E | BadMeasurement {
  var pieces = List<Piece>(), left: Length = 0
  for run in @runs_touching(start, end) {
    if pieces.last() is some(last) {
      left = width_after(left, last.text, last.font, size, measure)
    }

    pieces.push(Piece { text: @text_of(run, start, end), font: run.font, left })
  }

  pieces
}

fn Paragraph.runs_touching(self, start: Size, end: Size) -> [Run] {
  if start == end { return [] }
  first = @runs.partition_point(run => run.end <= start)
  @runs[first..@runs.partition_point(run => run.start < end)]
}

// Returns as much of a run's text as lies in `start..end`.
fn Paragraph.text_of(self, run: Run, start: Size, end: Size) -> Str {
  @text[max(run.start, start)..min(run.end, end)]
}

// Returns how wide a line of this `width` is once `text` is added to it.
fn width_after<E>(
  width: Length,
  text: Str,
  font: Str,
  size: Length,
  measure: fn(Str, Str, F64) -> F64 fails E,
) -> Length fails E | BadMeasurement {
  added = to_length(measure(text, font, F64(size)))
  added?.checked_add(width) else fail BadMeasurement { text, font, size }
}

// Rounding forgives the noise in a float, so that text which is just as wide as its box fits.
fn to_length(width: F64) -> Length? {
  if width < 0.0 { return none }
  Length.units(try (width * 1000.0).round().to_int())
}
