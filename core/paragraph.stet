// Paragraphs, and the one place that calls the caller's measuring function.

import ./style { Length, Style }

// Part of a paragraph. It's in the style's font, unless it names another.
pub data Span { text: Text, font: Text? = none }

// The bytes `start..end` of a paragraph's text, which are in one font.
data Run { start: Size, end: Size, font: Text }

pub type Paragraph { pub readonly text: Text, pub readonly style: Style, runs: List<Run> }
  claim are_runs_of(@runs, @text)

pub Paragraph is Equal

// Part of a line that's in one font. `left` is its distance from the start of the line.
pub data Piece { text: Text, font: Text, left: Length }

// The measuring function gave a width that's negative, not a number, or too large for a Length.
pub data BadMeasurement { text: Text, font: Text, size: Length }

BadMeasurement is Shown {
  fn text(self) -> Text {
    "the measuring function gave no usable width for \"{@text}\" in {@font} at {@size}"
  }
}

pub fn Paragraph.new(text: Str, style: Style) -> Paragraph {
  claim result.text == text and result.style == style
  claim every at in 0..text.size { result.font_at(at) == style.font }

  Paragraph.of_spans([Span { text }], style)
}

// Makes a paragraph that changes font along the way, as for a name in bold. A change of font in
// the middle of a word doesn't divide the word.
pub fn Paragraph.of_spans(spans: [Span], take style: Style) -> Paragraph {
  claim result.text.bytes == spans.flat_map(span => span.text.bytes) and result.style == old style
  claim every index, span in spans {
    is_in_font(
      result.runs,
      size_of(spans[..index]),
      span.text.size,
      span.font else result.style.font,
    )
  }

  var text = "", runs = List<Run>()
  for done, span in spans {
    invariant are_runs_of(runs, text) and text.size == size_of(spans[..done])

    if span.text.is_empty() { continue }
    font = span.font else style.font
    start = text.size
    spec before = runs
    text.add(span.text)
    if edit runs.last() is some(last) and last.font == font {
      last.end = text.size
    } else {
      runs.push(Run { start, end: text.size, font })
    }

    prove every at in 0..text.size {
      font_in(runs, at) == if at < start { font_in(before, at) } else { font }
    }
  }

  Paragraph { text, style, runs }
}

// Returns the text with its fonts. Each span names its font, even if that's the style's.
pub fn Paragraph.spans(self) -> List<Span> {
  claim result.flat_map(span => span.text.bytes) == @text.bytes
  claim every index, span in result {
    span.font is some(font) and is_in_font(@runs, size_of(result[..index]), span.text.size, font)
  }

  spans = @runs.map(run => Span { text: @text[run.start..run.end], font: run.font })
  prove every count in 0..=spans.size {
    size_of(spans[..count]) == (@runs.get(count - 1)?.end else 0)
  }

  prove every count in 0..=spans.size {
    spans[..count].flat_map(span => span.text.bytes)
      == @text.bytes[..(@runs.get(count - 1)?.end else 0)]
  }

  spans
}

// Returns the part of the paragraph from a byte offset on.
internal fn Paragraph.rest(self, offset: Size) -> Paragraph {
  claim result.text.bytes == @text.bytes[offset..] and result.style == @style
  claim every at in 0..result.text.size { result.font_at(at) == @font_at(offset + at) }

  runs = @runs_touching(offset, @text.size).map(run => {
    Run { start: max(run.start - offset, 0), end: run.end - offset, font: run.font }
  })

  Paragraph { text: @text[offset..], style: @style, runs }
}

// Measures `text[start..end]`. Each font's part is measured whole, so kerning and ligatures count.
internal fn Paragraph.width<E>(
  self,
  start: Size,
  end: Size,
  size: Length,
  measure: fn(Str, Str, F64) -> F64 fails E,
) -> Length fails E | BadMeasurement {
  proved require @text.is_boundary(start) and @text.is_boundary(end) and start <= end

  claim if succeeds { result.units == @summed_width(start, end, size, measure) }

  var width: Length = 0
  runs = @runs_touching(start, end)
  for done, run in runs {
    invariant width.units
      == runs[..done].sum(earlier => @width_in(earlier, start, end, size, measure))

    width = width_after(width, @text_of(run, start, end), run.font, size, measure)
  }

  proof @other_runs_add_nothing(start, end, size, measure)
  width
}

// Divides `text[start..end]` where its font changes.
internal fn Paragraph.pieces<E>(
  self,
  start: Size,
  end: Size,
  size: Length,
  measure: fn(Str, Str, F64) -> F64 fails E,
) -> List<Piece> fails E | BadMeasurement {
  proved require @text.is_boundary(start) and @text.is_boundary(end) and start <= end

  claim if succeeds { @are_pieces(result, start, end, size, measure) }

  var pieces = List<Piece>(), left: Length = 0
  runs = @runs_touching(start, end)
  for done, run in runs {
    spec reached = if done == 0 { start } else { min(runs[done - 1].end, end) }

    invariant pieces.size == done and left == (pieces.last()?.left else 0)
    invariant done == 0 or pieces[done - 1].font == runs[done - 1].font
    invariant pieces.sum(piece => piece.text.size) == reached - start
    invariant pieces.flat_map(piece => piece.text.bytes) == @text.bytes[start..reached]
    invariant width_of(pieces, size, measure)
      == runs[..done].sum(earlier => @width_in(earlier, start, end, size, measure))

    if pieces.last() is some(last) {
      left = width_after(left, last.text, last.font, size, measure)
    }

    pieces.push(Piece { text: @text_of(run, start, end), font: run.font, left })
  }

  proof @other_runs_add_nothing(start, end, size, measure)
  pieces
}

fn Paragraph.runs_touching(self, start: Size, end: Size) -> [Run] {
  claim if start <= end <= @text.size {
    (result.size == 0) == (start == end) and every index, run in result {
      run.start < end
        and start < run.end
        and run.start < run.end
        and (index > 0 or run.start <= start)
        and (index < result.size - 1 or end <= run.end)
        and (index == 0
          or (result[index - 1].end == run.start and result[index - 1].font != run.font))
        and is_in_font(@runs, run.start, run.end - run.start, run.font)
    }
  }

  if start == end { return [] }
  if @runs.size == 1 { return @runs }  // Most paragraphs have one font, and needn't be searched.
  first = @runs.partition_point(run => run.end <= start)
  @runs[first..@runs.partition_point(run => run.start < end)]
}

// Returns as much of a run's text as lies in `start..end`.
fn Paragraph.text_of(self, run: Run, start: Size, end: Size) -> Str {
  @text[max(run.start, start)..min(run.end, end)]
}

// Returns how wide a line of this `width` is once `text` is added to it.
internal fn width_after<E>(
  width: Length,
  text: Str,
  font: Str,
  size: Length,
  measure: fn(Str, Str, F64) -> F64 fails E,
) -> Length fails E | BadMeasurement {
  claim if succeeds {
    result.units == width.units + measured(text, font, size, measure)
  }

  // `measured` counts a failure or an unusable width as 0, so this says that neither gets through.
  claim if succeeds {
    measure(text, font, F64(size)) returns answer and to_length(answer) is not none
  }

  added = to_length(measure(text, font, F64(size)))
  added?.checked_add(width) else fail BadMeasurement { text, font, size }
}

// Rounds down, so that pieces which are together just as wide as their frame fit it. It first adds
// a part in a trillion, or the noise in a float would turn 0.1 + 0.7 into 0.799.
fn to_length(width: F64) -> Length? {
  // It's less by under a thousandth, or more by under two parts in a trillion. Across the widest
  // frame, those can't add up to a thousandth, so an exact fit isn't lost.
  claim if 0.0 <= width <= 1e9 {
    result is some(length)
      and width * 1000.0 < F64(length.units + 1)
      and F64(length.units) <= width * 1000.000_000_002
  }

  claim if result is some(length) { length >= 0 and width >= 0.0 }

  // Anything wider is still too wide for the widest box.
  claim if width > 1e9 and result is some(length) { length > 100_000_000 }

  if width < 0.0 { return none }
  Length.units(try (width * 1000.000_000_001).to_int())
}

// The width of `text[start..end]` in thousandths. It's the sum of its parts in each font, which are
// each rounded down.
internal spec fn Paragraph.summed_width<E>(
  self,
  start: Int,
  end: Int,
  size: Length,
  measure: fn(Str, Str, F64) -> F64 fails E,
) -> Int {
  opaque

  @runs.sum(run => @width_in(run, start, end, size, measure))
}

spec fn Paragraph.width_in<E>(
  self,
  run: Run,
  start: Int,
  end: Int,
  size: Length,
  measure: fn(Str, Str, F64) -> F64 fails E,
) -> Int {
  from = max(run.start, start)
  to = min(run.end, end)
  if from < to and @text.slice(from, to) is some(part) {
    measured(part, run.font, size, measure)
  } else {
    0
  }
}

// What the measuring function says, in thousandths.
internal spec fn measured<E>(
  text: Str,
  font: Str,
  size: Length,
  measure: fn(Str, Str, F64) -> F64 fails E,
) -> Int {
  opaque

  if measure(text, font, F64(size)) returns width and to_length(width) is some(length) {
    length.units
  } else {
    0
  }
}

// The pieces are `text[start..end]`, divided just where its font changes.
internal spec fn Paragraph.are_pieces<E>(
  self,
  pieces: [Piece],
  start: Int,
  end: Int,
  size: Length,
  measure: fn(Str, Str, F64) -> F64 fails E,
) -> Bool {
  opaque

  0 <= start <= end <= @text.size
    and pieces.flat_map(piece => piece.text.bytes) == @text.bytes[start..end]
    and width_of(pieces, size, measure) == @summed_width(start, end, size, measure)
    and every index, piece in pieces { @is_piece(piece, pieces[..index], start, size, measure) }
}

spec fn Paragraph.is_piece<E>(
  self,
  piece: Piece,
  before: [Piece],
  start: Int,
  size: Length,
  measure: fn(Str, Str, F64) -> F64 fails E,
) -> Bool {
  piece.text.size > 0
    and is_in_font(
      @runs,
      start + before.sum(earlier => earlier.text.size),
      piece.text.size,
      piece.font,
    )
    and piece.font != before.last()?.font
    and piece.left.units == width_of(before, size, measure)
}

spec fn width_of<E>(
  pieces: [Piece],
  size: Length,
  measure: fn(Str, Str, F64) -> F64 fails E,
) -> Int {
  pieces.sum(piece => measured(piece.text, piece.font, size, measure))
}

proof fn Paragraph.other_runs_add_nothing<E>(
  self,
  start: Size,
  end: Size,
  size: Length,
  measure: fn(Str, Str, F64) -> F64 fails E,
) {
  require start <= end <= @text.size

  claim @summed_width(start, end, size, measure)
    == @runs_touching(start, end).sum(run => @width_in(run, start, end, size, measure))

  if start < end {
    first = @runs.partition_point(run => run.end <= start)
    last = @runs.partition_point(run => run.start < end)
    prove first <= last and @runs_touching(start, end) == @runs[first..last]
    prove every run in @runs[..first] { run.end <= start }
    prove every run in @runs[last..] { run.start >= end }
    prove @runs[..first].sum(run => @width_in(run, start, end, size, measure)) == 0
    prove @runs[last..].sum(run => @width_in(run, start, end, size, measure)) == 0
  }
}

// The font of the byte at an offset.
pub spec fn Paragraph.font_at(self, at: Int) -> Text? { font_in(@runs, at) }

spec fn font_in(runs: [Run], at: Int) -> Text? {
  opaque

  claim if are_in_order(runs) {
    every run in runs {
      if run.start <= at < run.end { result == run.font }
    }
  }

  claim if are_in_order(runs) and 0 <= at < (runs.last()?.end else 0) {
    any run in runs { run.start <= at < run.end }
  }

  last = runs.last() else return none
  if at >= last.start { last.font } else { font_in(runs[..runs.size - 1], at) }
}

// The runs cover the text in order. None is empty, and neighbors have different fonts.
spec fn are_runs_of(runs: [Run], text: Str) -> Bool {
  opaque

  are_in_order(runs) and (runs.last()?.end else 0) == text.size and every index, run in runs {
    text.is_boundary(run.start) and (index == 0 or runs[index - 1].font != run.font)
  }
}

spec fn are_in_order(runs: [Run]) -> Bool {
  every index, run in runs {
    run.start < run.end
      and run.start == (runs.get(index - 1)?.end else 0)
      and every earlier in 0..index { runs[earlier].end <= run.start }
  }
}

spec fn size_of(spans: [Span]) -> Int { spans.sum(span => span.text.size) }

spec fn is_in_font(runs: [Run], start: Int, size: Int, font: Text) -> Bool {
  every at in start..start + size { font_in(runs, at) == font }
}
