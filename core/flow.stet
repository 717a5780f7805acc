// Wraps one box's text at one size.

import ./paragraph { BadMeasurement, Paragraph }
import ./style { Extent, Length, Scale, Style, Tightening, fully_tight }
import ./words

pub data TextBox { name: Text, width: Extent, height: Extent, paragraphs: List<Paragraph> }

// The bytes `start..end` of one of a box's paragraphs. A line that starts with this word has to end
// before the word whose index is `passage_end`, since a line break or the paragraph's end is there.
pub data BoxWord { paragraph: Size, start: Size, end: Size, passage_end: Size }

// A box with its words, which are found once and then wrapped at each size.
pub type Flow { pub readonly box: read TextBox, pub readonly words: List<BoxWord> }

// The words `first..end` of a Flow, which share a line.
pub data Row { first: Size, end: Size, width: Length }

// Why text doesn't fit: there's no room for another line, or this word is wider than the box.
pub type Obstacle = too_tall | word_too_wide(Text)

// The rows hold the first `placed` words. There's an obstacle if those aren't all of them.
pub data Wrapped { rows: List<Row>, placed: Size, obstacle: Obstacle? }

pub fn Flow.new(box: TextBox) -> Flow {
  var found = List<BoxWord>()
  for index, paragraph in box.paragraphs {
    for passage in words.passages(paragraph.text) {
      passage_end = found.size + passage.size
      for word in passage {
        found.push(BoxWord { paragraph: index, start: word.start, end: word.end, passage_end })
      }
    }
  }

  Flow { box, words: found }
}

// Fills the box at the tightest spacing. It stops at the first obstacle, so the work depends on how
// much the box holds, and not on how much text there is.
pub fn Flow.wrap<E>(self, scale: Scale, measure: fn(Str, Str, F64) -> F64 fails E) -> Wrapped
    fails E | BadMeasurement {
  var rows = List<Row>(), placed: Size = 0, height: Length = 0
  while placed < @words.size {
    height += @advance(placed, scale, fully_tight)
    if height > @box.height { return Wrapped { rows, placed, obstacle: :too_tall } }

    row = @fill_row(placed, scale, measure)
    if row.end == placed {
      return Wrapped { rows, placed, obstacle: :word_too_wide(@word_text(placed)) }
    }

    rows.push(row)
    placed = row.end
  }

  Wrapped { rows, placed, obstacle: none }
}

// Returns the longest row that starts at `first`, which is empty if that word is too wide.
fn Flow.fill_row<E>(
  self,
  first: Size,
  scale: Scale,
  measure: fn(Str, Str, F64) -> F64 fails E,
) -> Row fails E | BadMeasurement {
  // Each trial measures the whole row, so adding a word at a time would be quadratic. This doubles
  // the row until it's too long, and then bisects.
  var row = Row { first, end: first, width: 0 }, too_far = @words[first].passage_end + 1
  while row.end + 1 < too_far {
    end = min(row.end + max(row.end - first, 1), (row.end + too_far) / 2)
    width = @width(first, end, scale, measure)
    if width <= @box.width { row = Row { first, end, width } } else { too_far = end }
  }

  row
}

// Measures the words `first..end`, with the spaces between them.
pub fn Flow.width<E>(
  self,
  first: Size,
  end: Size,
  scale: Scale,
  measure: fn(Str, Str, F64) -> F64 fails E,
) -> Length fails E | BadMeasurement {
  paragraph = @paragraph_of(first)
  paragraph.width(@words[first].start, @words[end - 1].end, paragraph.style.size(scale), measure)
}

pub fn Flow.height(self, rows: [Row], scale: Scale, tightening: Tightening) -> Length {
  Length.units(rows.sum(row => @advance(row.first, scale, tightening).units))
}

// Returns how far down the box a row that starts at `first` takes the text.
pub fn Flow.advance(self, first: Size, scale: Scale, tightening: Tightening) -> Length {
  style = @paragraph_of(first).style
  has_gap = first > 0 and @starts_paragraph(first)
  style.line_height(scale, tightening) + if has_gap { style.gap(scale) } else { 0 }
}

pub fn Flow.starts_paragraph(self, word: Size) -> Bool {
  word == 0 or @words[word - 1].paragraph != @words[word].paragraph
}

pub fn Flow.paragraph_of(self, word: Size) -> read Paragraph {
  @box.paragraphs[@words[word].paragraph]
}

fn Flow.word_text(self, word: Size) -> Str {
  @paragraph_of(word).text[@words[word].start..@words[word].end]
}
