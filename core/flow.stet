// Wraps one box's text at one size.

import ./paragraph { BadMeasurement, Paragraph }
import ./style { Extent, Length, Scale, Style, Tightening, fully_tight }
import ./words

pub data TextBox { name: Text, width: Extent, height: Extent, paragraphs: List<Paragraph> }

// The bytes `start..end` of one of a box's paragraphs. A line that starts with this word has to end
// before the word whose index is `passage_end`, since a line break or the paragraph's end is there.
pub data BoxWord { paragraph: Size, start: Size, end: Size, passage_end: Size }

// A box with its words, which are found once and then wrapped at each size.
pub type Flow { pub readonly box: read TextBox, pub readonly words: List<BoxWord> }
  claim every index, word in @words { index < word.passage_end <= @words.size }

// The words `first..end` of a Flow, which share a line.
pub data Row { first: Size, end: Size, width: Length }

// Why text doesn't fit: there's no room for another line, or this word is wider than the box.
pub type Obstacle = too_tall | word_too_wide(Text)

// The rows hold the first `placed` words. There's an obstacle if those aren't all of them.
pub data Wrapped { rows: List<Row>, placed: Size, obstacle: Obstacle? }

pub fn Flow.new(box: TextBox) -> Flow {
  claim identical(result.box, box)

  var found = List<BoxWord>()
  for index, paragraph in box.paragraphs {
    for passage in words.passages(paragraph.text) {
      passage_end = found.size + passage.size
      for word in passage {
        found.push(BoxWord { paragraph: index, start: word.start, end: word.end, passage_end })
      }
    }
  }

  Flow { box, words: found }
}

// Fills the box at the tightest spacing. It stops at the first obstacle, so the work depends on how
// much the box holds, and not on how much text there is.
pub fn Flow.wrap<E>(self, scale: Scale, measure: fn(Str, Str, F64) -> F64 fails E) -> Wrapped
    fails E | BadMeasurement {
  claim if succeeds {
    result.placed <= @words.size and covers(result.rows, result.placed)
  }

  claim if succeeds {
    every row in result.rows { @is_full(row, scale, measure) }
  }

  claim if succeeds { @is_sound(result, scale) }

  // It only stops short for the reason that it gives.
  claim if succeeds and result.obstacle is some(:too_tall) {
    @exact_height(result.rows, scale, fully_tight)
        + @advance(result.placed, scale, fully_tight).units
      > @box.height.units
  }

  claim if succeeds and result.obstacle is some(:word_too_wide(_)) {
    @width(result.placed, result.placed + 1, scale, measure) > @box.width
  }

  var rows = List<Row>(), placed: Size = 0, height: Length = 0
  while placed < @words.size {
    decreases @words.size - placed
    invariant height.units == @exact_height(rows, scale, fully_tight) and height <= @box.height

    height += @advance(placed, scale, fully_tight)
    if height > @box.height { return Wrapped { rows, placed, obstacle: :too_tall } }

    row = @fill_row(placed, scale, measure)
    if row.end == placed {
      return Wrapped { rows, placed, obstacle: :word_too_wide(@text(placed, placed + 1)) }
    }

    rows.push(row)
    placed = row.end
  }

  Wrapped { rows, placed, obstacle: none }
}

// The rows hold the first `count` words, in order and once each.
pub spec fn covers(rows: [Row], count: Int) -> Bool {
  count == (if rows.size == 0 { 0 } else { rows[rows.size - 1].end }) and every index, row in rows {
    row.first < row.end and row.first == if index == 0 { 0 } else { rows[index - 1].end }
  }
}

// The row fits across the box, and wouldn't with another word of its passage.
pub spec fn Flow.is_full<E>(
  self,
  row: Row,
  scale: Scale,
  measure: fn(Str, Str, F64) -> F64 fails E,
) -> Bool {
  row.first < row.end <= @words.size
    and row.end <= @words[row.first].passage_end
    and row.width <= @box.width
    and (if @width(row.first, row.end, scale, measure) returns width { width == row.width })
    and (row.end == @words[row.first].passage_end
      or if @width(row.first, row.end + 1, scale, measure) returns longer { longer > @box.width })
}

// The rows fit at the tightest spacing, and there's an obstacle exactly if a word was left out.
pub spec fn Flow.is_sound(self, wrapped: Wrapped, scale: Scale) -> Bool {
  @holds(wrapped.rows, scale, fully_tight)
    and (wrapped.obstacle is none) == (wrapped.placed >= @words.size)
}

// The rows fit both across the box and down it.
pub spec fn Flow.holds(self, rows: [Row], scale: Scale, tightening: Tightening) -> Bool {
  @exact_height(rows, scale, tightening) <= @box.height.units
    and every row in rows { row.width <= @box.width }
}

pub spec fn Flow.exact_height(self, rows: [Row], scale: Scale, tightening: Tightening) -> Int {
  rows.sum(row => @advance(row.first, scale, tightening).units)
}

// Returns the longest row that starts at `first`, which is empty if that word is too wide.
fn Flow.fill_row<E>(
  self,
  first: Size,
  scale: Scale,
  measure: fn(Str, Str, F64) -> F64 fails E,
) -> Row fails E | BadMeasurement {
  require first < @words.size

  claim if succeeds { result.first == first }
  claim if succeeds {
    if result.end == first {
      @width(first, first + 1, scale, measure) > @box.width
    } else {
      @is_full(result, scale, measure)
    }
  }

  // Each trial measures the whole row, so adding a word at a time would be quadratic. This doubles
  // the row until it's too long, and then bisects.
  var row = Row { first, end: first, width: 0 }, too_far = @words[first].passage_end + 1
  while row.end + 1 < too_far {
    decreases too_far - row.end
    invariant row.first == first and first <= row.end < too_far <= @words[first].passage_end + 1
    invariant row.end == first
      or (row.width <= @box.width and @width(first, row.end, scale, measure) == row.width)
    invariant too_far > @words[first].passage_end
      or @width(first, too_far, scale, measure) > @box.width

    end = min(row.end + max(row.end - first, 1), (row.end + too_far) / 2)
    width = @width(first, end, scale, measure)
    if width <= @box.width { row = Row { first, end, width } } else { too_far = end }
  }

  row
}

// Measures the words `first..end`, with the spaces between them.
pub fn Flow.width<E>(
  self,
  first: Size,
  end: Size,
  scale: Scale,
  measure: fn(Str, Str, F64) -> F64 fails E,
) -> Length fails E | BadMeasurement {
  paragraph = @paragraph_of(first)
  paragraph.width(@words[first].start, @words[end - 1].end, paragraph.style.size(scale), measure)
}

pub fn Flow.height(self, rows: [Row], scale: Scale, tightening: Tightening) -> Length {
  Length.units(rows.sum(row => @advance(row.first, scale, tightening).units))
}

// Returns how far down the box a row that starts at `first` takes the text.
pub fn Flow.advance(self, first: Size, scale: Scale, tightening: Tightening) -> Length {
  style = @paragraph_of(first).style
  has_gap = first > 0 and @starts_paragraph(first)
  style.line_height(scale, tightening) + if has_gap { style.gap(scale) } else { 0 }
}

pub fn Flow.starts_paragraph(self, word: Size) -> Bool {
  word == 0 or @words[word - 1].paragraph != @words[word].paragraph
}

pub fn Flow.paragraph_of(self, word: Size) -> read Paragraph {
  @box.paragraphs[@words[word].paragraph]
}

// Returns the words `first..end`, with the spaces between them.
pub fn Flow.text(self, first: Size, end: Size) -> Str {
  @paragraph_of(first).text[@words[first].start..@words[end - 1].end]
}
