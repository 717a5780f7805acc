// Finds a box's words, and fills one frame with them.

import ./paragraph { BadMeasurement, Paragraph }
import ./style { Extent, Length, Scale, Style, Tightening }
import ./words { Passage, Word }

pub data Frame { width: Extent, height: Extent }

// Text that the box's own frame can't take goes on in each of its further frames in turn.
pub data TextBox {
  name: Text,
  width: Extent,
  height: Extent,
  paragraphs: List<Paragraph>,
  further_frames: List<Frame> = [],

  // If the box has a remainder, its last line of words ends in "…", where there's room for that.
  ellipsis: Bool = false,
}

pub fn TextBox.own_frame(self) -> Frame { Frame { width: @width, height: @height } }

// The box's own frame has the index 0.
internal spec fn TextBox.frame(self, index: Int) -> Frame {
  @further_frames.get(index - 1) else @own_frame()
}

// The bytes `start..end` of one of a box's paragraphs. A line that starts with this word has to end
// before the word whose index is `passage_end`, since a line break or the paragraph's end is there.
pub data BoxWord { paragraph: Size, start: Size, end: Size, passage_end: Size } where start <= end

// A box with its words, which are found once and then wrapped at each size.
pub type Flow { pub readonly box: read TextBox, pub readonly words: List<BoxWord> }
  claim every index, word in @words { index < word.passage_end <= @words.size }
  claim are_in_order(@words, @box.paragraphs)
  claim is_read_to(@words, @box.paragraphs, @box.paragraphs.size)

// The words `first..end` of a Flow, which share a line.
pub data Row { first: Size, end: Size, width: Length }

// Why text doesn't fit: there's no room for another line, or this word is wider than the frame.
pub type Obstacle = too_tall | word_too_wide(Text)

// One frame's rows, which stop before the word `placed`. There's an obstacle unless the text ends.
pub data Filled { rows: List<Row>, placed: Size, obstacle: Obstacle? }

pub fn Flow.new(box: TextBox) -> Flow {
  claim identical(result.box, box)

  var found = List<BoxWord>()
  for index, _ in box.paragraphs { add_paragraph(edit found, box.paragraphs, index) }

  Flow { box, words: found }
}

// Adds a paragraph's words after those of the paragraphs before it.
fn add_paragraph(edit found: List<BoxWord>, paragraphs: [Paragraph], index: Size) {
  require index < paragraphs.size
  proved require every at, word in found { at < word.passage_end <= found.size }
  proved require are_in_order(found, paragraphs) and is_read_to(found, paragraphs, index)

  claim every at, word in found { at < word.passage_end <= found.size }
  claim are_in_order(found, paragraphs) and is_read_to(found, paragraphs, index + 1)

  passages = words.passages(paragraphs[index].text)
  for done, passage in passages {
    invariant every at, word in found { at < word.passage_end <= found.size }
    invariant are_in_order(found, paragraphs)
    invariant if done == 0 {
      is_read_to(found, paragraphs, index)
    } else {
      found.last() is some(last)
        and last.paragraph == index
        and passages[done - 1].last() == last.bytes()
    }

    passage_end = found.size + passage.size
    spec earlier = found
    for placed, word in passage {
      invariant found.size + passage.size - placed == passage_end
      invariant every at, each_word in found { at < each_word.passage_end <= passage_end }
      invariant are_in_order(found, paragraphs)
      invariant if placed == 0 {
        found == earlier
      } else {
        found.last() is some(last)
          and last.paragraph == index
          and passage[placed - 1] == last.bytes()
          and last.passage_end == passage_end
      }

      box_word = BoxWord { paragraph: index, start: word.start, end: word.end, passage_end }
      prove follows(paragraphs, found.last(), box_word, found.size)
      found.push(box_word)
    }
  }
}

// Each is a word of its paragraph, and there's only white space before it, back to the last one.
pub spec fn are_in_order(found: [BoxWord], paragraphs: [Paragraph]) -> Bool {
  opaque

  every at, word in found { follows(paragraphs, found.get(at - 1), word, at) }
}

// `word` has the index `at`. A passage ends at each line break and paragraph's end, and nowhere
// else.
pub spec fn follows(paragraphs: [Paragraph], previous: BoxWord?, word: BoxWord, at: Int) -> Bool {
  opaque

  paragraphs.get(word.paragraph) is some(paragraph)
    and words.is_word(paragraph.text, word.bytes())
    and is_blank_between(paragraphs, end_of(previous), Place {
      paragraph: word.paragraph,
      offset: word.start,
    })
    and if previous is some(before) and before.paragraph == word.paragraph {
      if before.passage_end == at {
        words.is_space(paragraph.text, before.end, word.start, breaks: 1)
      } else {
        before.passage_end == word.passage_end
          and words.is_next(paragraph.text, before.bytes(), word.bytes())
      }
    } else {
      word.start < word.end
        and if previous is some(before) { before.start < before.end and before.passage_end == at }
    }
}

// The first `count` paragraphs have no words after these.
pub spec fn is_read_to(found: [BoxWord], paragraphs: [Paragraph], count: Int) -> Bool {
  opaque

  is_blank_between(paragraphs, end_of(found.last()), Place { paragraph: count, offset: 0 })
    and if found.last() is some(last) { last.start < last.end and last.paragraph < count }
}

// Any words of one passage make a line.
pub proof fn Flow.words_make_line(self, first: Size, last: Size) {
  require first <= last < @words.size and last < @words[first].passage_end
  decreases last

  claim @words[last].paragraph == @words[first].paragraph < @box.paragraphs.size
  claim @words[last].passage_end == @words[first].passage_end
    and @words[first].start <= @words[last].start
  claim words.is_line(
    @box.paragraphs[@words[first].paragraph].text,
    @words[first].start,
    @words[last].end,
  )

  text = @box.paragraphs[@words[last].paragraph].text
  if first == last {
    words.word_is_line(text, @words[last].bytes())
  } else {
    @words_make_line(first, last - 1)
    words.line_takes_word(text, @words[first].start, @words[last - 1].bytes(), @words[last].bytes())
  }
}

// A Position, for claims.
pub spec data Place { paragraph: Int, offset: Int }

pub spec fn end_of(word: BoxWord?) -> Place {
  Place { paragraph: word?.paragraph else 0, offset: word?.end else 0 }
}

pub spec fn BoxWord.bytes(self) -> Word { Word { start: @start, end: @end } }

// `to` isn't before `from`, and there's only white space between them.
pub spec fn is_blank_between(paragraphs: [Paragraph], from: Place, to: Place) -> Bool {
  (from.paragraph < to.paragraph or (from.paragraph == to.paragraph and from.offset <= to.offset))
    and every index, paragraph in paragraphs {
      if from.paragraph <= index <= to.paragraph {
        words.is_blank(
          paragraph.text,
          if index == from.paragraph { from.offset } else { 0 },
          if index == to.paragraph { to.offset } else { paragraph.text.size },
        )
      }
    }
}

// Fills a frame from the word `start` on. It stops at the first obstacle, so the work depends on
// how much the frame holds, and not on how much text there is.
pub fn Flow.fill<E>(
  self,
  start: Size,
  frame: Frame,
  scale: Scale,
  tightening: Tightening,
  measure: fn(Str, Str, F64) -> F64 fails E,
) -> Filled fails E | BadMeasurement {
  claim if succeeds { @covers(result.rows, start, result.placed) }
  claim if succeeds { @are_full(result.rows, frame, scale, measure) }
  claim if succeeds { @holds(result.rows, start, frame, scale, tightening) }

  // It only stops short for the reason that it gives.
  claim if succeeds { (result.obstacle is none) == (result.placed >= @words.size) }
  claim if succeeds {
    @has_true_obstacle(result, start, frame, scale, tightening, measure)
  }

  var rows = List<Row>(), placed = start, height: Length = 0
  while placed < @words.size {
    decreases @words.size - placed

    // The rows so far hold the next words, and none has room for another.
    invariant @covers(rows, start, placed) and @are_full(rows, frame, scale, measure)
    invariant height.units == @summed_height(rows, start, scale, tightening)
      and height <= frame.height

    height += @advance(placed, start, scale, tightening)
    if height > frame.height { return Filled { rows, placed, obstacle: :too_tall } }

    row = @fill_row(placed, frame, scale, measure)
    if row.end == placed {
      return Filled { rows, placed, obstacle: :word_too_wide(@text(placed, placed + 1)) }
    }

    rows.push(row)
    placed = row.end
  }

  Filled { rows, placed, obstacle: none }
}

// The rows hold the words `start..end`, in order and once each. None runs past a line break.
pub spec fn Flow.covers(self, rows: [Row], start: Int, end: Int) -> Bool {
  opaque

  end == (rows.last()?.end else start) and every index, row in rows {
    row.first == (rows.get(index - 1)?.end else start)
      and start <= row.first < row.end <= @words.size
      and row.end <= @words[row.first].passage_end
  }
}

// Every row is as long as the frame allows.
pub spec fn Flow.are_full<E>(
  self,
  rows: [Row],
  frame: Frame,
  scale: Scale,
  measure: fn(Str, Str, F64) -> F64 fails E,
) -> Bool {
  opaque

  every row in rows { @is_full(row, frame, scale, measure) }
}

// The row fits across the frame, and wouldn't with another word of its passage.
pub spec fn Flow.is_full<E>(
  self,
  row: Row,
  frame: Frame,
  scale: Scale,
  measure: fn(Str, Str, F64) -> F64 fails E,
) -> Bool {
  row.first < row.end <= @words.size
    and row.end <= @words[row.first].passage_end
    and row.width <= frame.width
    and row.width.units == @summed_width(row.first, row.end, scale, measure)
    and (row.end == @words[row.first].passage_end
      or @summed_width(row.first, row.end + 1, scale, measure) > frame.width.units)
}

// Another line really is too tall, or the word that's named is the next one and really is too wide.
pub spec fn Flow.has_true_obstacle<E>(
  self,
  filled: Filled,
  start: Int,
  frame: Frame,
  scale: Scale,
  tightening: Tightening,
  measure: fn(Str, Str, F64) -> F64 fails E,
) -> Bool {
  opaque

  next = filled.placed
  match filled.obstacle {
    none => true
    some(:too_tall) => @summed_height(filled.rows, start, scale, tightening)
        + @room(next, start, scale, tightening)
      > frame.height.units
    some(:word_too_wide(text)) => @words.get(next) is some(word)
      and @box.paragraphs.get(word.paragraph)?.text.slice(word.start, word.end) == text
      and @summed_width(next, next + 1, scale, measure) > frame.width.units
  }
}

// The rows fit both across the frame and down it.
pub spec fn Flow.holds(
  self,
  rows: [Row],
  start: Int,
  frame: Frame,
  scale: Scale,
  tightening: Tightening,
) -> Bool {
  @summed_height(rows, start, scale, tightening) <= frame.height.units
    and every row in rows { row.width <= frame.width }
}

// The width of the words `first..end` in thousandths, with the spaces between them. Each font's
// part is rounded down.
pub spec fn Flow.summed_width<E>(
  self,
  first: Int,
  end: Int,
  scale: Scale,
  measure: fn(Str, Str, F64) -> F64 fails E,
) -> Int {
  opaque

  from = @words.get(first) else return 0
  to = @words.get(end - 1) else return 0
  paragraph = @box.paragraphs.get(from.paragraph) else return 0
  paragraph.summed_width(from.start, to.end, paragraph.style.size(scale), measure)
}

// The rows' height in thousandths. It's the sum of their lines and gaps, which are each rounded
// down.
pub spec fn Flow.summed_height(
  self,
  rows: [Row],
  start: Int,
  scale: Scale,
  tightening: Tightening,
) -> Int {
  rows.sum(row => @room(row.first, start, scale, tightening))
}

// The room that a line takes if its first word is `first`, in a frame whose first word is `start`.
pub spec fn Flow.room(self, first: Int, start: Int, scale: Scale, tightening: Tightening) -> Int {
  opaque

  claim result >= 0

  word = @words.get(first) else return 0
  above = if first > start { @words.get(first - 1)?.paragraph } else { none }
  @box.room(word.paragraph, above, scale, tightening)
}

// A line of a paragraph takes its style's line height, and its gap if the line above is another's.
internal spec fn TextBox.room(
  self,
  paragraph: Size,
  above: Size?,
  scale: Scale,
  tightening: Tightening,
) -> Int {
  opaque

  claim result >= 0

  style = @paragraphs.get(paragraph)?.style else return 0
  has_gap = above is some(other) and other != paragraph
  style.line_height(scale, tightening).units + if has_gap { style.gap(scale).units } else { 0 }
}

// Returns the longest row that starts at `first`, which is empty if that word is too wide.
fn Flow.fill_row<E>(
  self,
  first: Size,
  frame: Frame,
  scale: Scale,
  measure: fn(Str, Str, F64) -> F64 fails E,
) -> Row fails E | BadMeasurement {
  require first < @words.size

  claim if succeeds { result.first == first }
  claim if succeeds {
    if result.end == first {
      @summed_width(first, first + 1, scale, measure) > frame.width.units
    } else {
      @is_full(result, frame, scale, measure)
    }
  }

  // Each trial measures the whole row, so adding a word at a time would be quadratic. This doubles
  // the row until it's too long, and then bisects.
  var row = Row { first, end: first, width: 0 }, too_far = @words[first].passage_end + 1
  while row.end + 1 < too_far {
    decreases too_far - row.end
    invariant row.first == first and first <= row.end < too_far <= @words[first].passage_end + 1
    invariant row.end == first
      or (row.width <= frame.width
        and @summed_width(first, row.end, scale, measure) == row.width.units)
    invariant too_far > @words[first].passage_end
      or @summed_width(first, too_far, scale, measure) > frame.width.units

    end = min(row.end + max(row.end - first, 1), (row.end + too_far) / 2)
    width = @width(first, end, scale, measure)
    if width <= frame.width { row = Row { first, end, width } } else { too_far = end }
  }

  row
}

// Measures the words `first..end`, with the spaces between them.
pub fn Flow.width<E>(
  self,
  first: Size,
  end: Size,
  scale: Scale,
  measure: fn(Str, Str, F64) -> F64 fails E,
) -> Length fails E | BadMeasurement {
  proved require first < end <= @words.size and end <= @words[first].passage_end

  claim if succeeds { result.units == @summed_width(first, end, scale, measure) }

  proof @words_make_line(first, end - 1)
  paragraph = @paragraph_of(first)
  paragraph.width(@words[first].start, @words[end - 1].end, paragraph.style.size(scale), measure)
}

pub fn Flow.height(self, rows: [Row], start: Size, scale: Scale, tightening: Tightening) -> Length {
  claim result.units == @summed_height(rows, start, scale, tightening)

  Length.units(rows.sum(row => @advance(row.first, start, scale, tightening).units))
}

// Returns how far down a row that starts at `first` takes the text. There's no gap above `start`,
// which is the frame's first word.
pub fn Flow.advance(
  self,
  first: Size,
  start: Size,
  scale: Scale,
  tightening: Tightening,
) -> Length {
  claim result.units == @room(first, start, scale, tightening)

  style = @paragraph_of(first).style
  has_gap = first > start and @starts_paragraph(first)
  style.line_height(scale, tightening) + if has_gap { style.gap(scale) } else { 0 }
}

pub fn Flow.starts_paragraph(self, word: Size) -> Bool {
  word == 0 or @words[word - 1].paragraph != @words[word].paragraph
}

pub fn Flow.paragraph_of(self, word: Size) -> read Paragraph {
  @box.paragraphs[@words[word].paragraph]
}

// Returns the words `first..end`, with the spaces between them.
pub fn Flow.text(self, first: Size, end: Size) -> Str {
  @paragraph_of(first).text[@words[first].start..@words[end - 1].end]
}
