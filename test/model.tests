// Compares the package with a slow version that's written from the spec, on generated groups. The
// model works in whole thousandths, and calls none of the package's code.

import random
import textfit {
  Extent, FittedBox, Frame, Group, Line, Paragraph, Ratio, Spacing, Span, Style, TextBox, TypeSize,
}

table Look | ratio: Int | usual: Int | tightest: Int | gap: Int {  // In tenths.
  heading  | 15         | 12         | 9             | 5
  body     | 10         | 15         | 10            | 2
  caption  | 7          | 11         | 11            | 0
}

table Separator | text: Str {
  space         | " "
  spaces        | "  "
  line_break    | "\n"
  blank_line    | " \n\n"
}

type Letters = Int where 1 <= it <= 6
type Room = Int where 0 <= it <= 15
type Step = Int where 0 <= it <= 12

data Token { letters: Letters, is_bold: Bool, trails_off: Bool, after: Separator }
data Block { look: Look, is_kept: Bool, tokens: List<Token> } where tokens.size <= 9
data Column { width: Room, height: Room }

data Card { own: Column, further: List<Column>, blocks: List<Block>, ellipsis: Bool }
  where further.size <= 3 and blocks.size <= 3

data Case { cards: List<Card>, first_step: Step, steps: List<Step> } where cards.size <= 3

fn Column.wide(self) -> Int { 20_000 + @width * 7_000 }
fn Column.high(self) -> Int { @height * 12_000 }
fn Case.sizes(self) -> List<Int> { (@steps + [@first_step]).map(step => 6_000 + step * 500) }

fn Token.word(self) -> Text {
  "wo-rds"[..@letters] + if @trails_off { "…" } else { "" }
}

// Whole sizes are narrower, as in a hinted font, so a larger size may fit where a smaller doesn't.
fn letter_width(is_bold: Bool, size: Int) -> Int {
  tenths = if is_bold { 7 } else { 6 }
  size * (if size % 1000 == 0 { tenths - 1 } else { tenths }) / 10
}

fn measure(text: Str, font: Str, size: F64) -> F64 {
  thousandths = (size * 1000.0).round().to_int() else panic("a size is finite")
  F64(text.size * letter_width(font == "bold", thousandths)) / 1000.0
}

// The model.

// A word, or a blank line if it has no text. `space` is none if it has to start a line.
data Item { text: Text, is_bold: Bool, space: Text?, block: Int }

// `first` is the index of the line's first item.
data ModelLine {
  text: Text,
  width: Int,
  size: Int,
  bottom: Int,
  first: Int,
  is_ended: Bool = false,
}

// `next` is the index of the first item that's left out.
data Poured { frames: List<List<ModelLine>>, next: Int, obstacle: textfit.Obstacle? }

fn items_of(card: Card) -> List<Item> {
  var items = List<Item>()
  for block, Block { tokens, .. } in card.blocks {
    var before: Separator? = none
    for token in tokens {
      if before == :blank_line {
        items.push(Item { text: "", is_bold: false, space: none, block })
      }

      space: Text? = if before is some(:space | :spaces) { before?.text } else { none }
      items.push(Item { text: token.word(), is_bold: token.is_bold, space, block })
      before = token.after
    }
  }

  items
}

// Places a word at a time. A line that's both too low and too wide is too tall.
fn model_pour(card: Card, body: Int, minimum: Int, percent: Int) -> Poured {
  items = items_of(card)
  var poured = Poured { frames: [], next: 0, obstacle: none }
  for column in [card.own] + card.further {
    while items.get(poured.next)?.text == "" { poured.next += 1 }
    var lines = List<ModelLine>()
    poured.obstacle = none
    while poured.obstacle is none and items.get(poured.next) is some(item) {
      look = card.blocks[item.block].look
      size = max(body * look.ratio / 10, minimum)
      width = item.text.size * letter_width(item.is_bold, size)
      if item.space is some(space)
          and edit lines.last() is some(line)
          and line.width + space.size * letter_width(false, size) + width <= column.wide() {
        line.text += "{space}{item.text}"
        line.width += space.size * letter_width(false, size) + width
        poured.next += 1
        continue
      }

      has_gap = lines.last() is some(above) and items[above.first].block != item.block
      bottom = (lines.last()?.bottom else 0) + model_advance(look, size, has_gap, percent)
      if bottom > column.high() {
        poured.obstacle = :too_tall
      } else if width > column.wide() {
        poured.obstacle = :word_too_wide(item.text)
      } else {
        lines.push(ModelLine { text: item.text, width, size, bottom, first: poured.next })
        poured.next += 1
      }
    }

    // Marked paragraphs at the foot of the frame go on with the word that didn't go in.
    if poured.obstacle is not none {
      count = (lines.find_last_where(line => not card.blocks[items[line.first].block].is_kept)
          else -1)
        + 1
      poured.next = lines.get(count)?.first else poured.next
      lines.truncate(count)
    }

    poured.frames.push(lines)
  }

  poured
}

// Returns each frame's lines, with an ellipsis after the last word that was placed, if one is due.
fn model_show(card: Card, poured: Poured) -> List<List<ModelLine>> {
  items = items_of(card)
  if not card.ellipsis or poured.next == items.size { return poured.frames }
  last = items[..poured.next].find_last_where(item => item.text != "") else return poured.frames
  if items[last].text.ends_with("…") { return poured.frames }

  var frames = poured.frames
  index = frames.find_last_where(lines => lines.any(line => line.first <= last))
    else panic("the word was placed")
  edit line = frames[index].last_where(line => line.first <= last) else panic("it has a line")
  width = line.width + "…".size * letter_width(items[last].is_bold, line.size)
  if width <= ([card.own] + card.further)[index].wide() {
    line = ModelLine { ..line, text: "{line.text}…", width, is_ended: true }
  }

  frames
}

// A line's height is rounded down.
fn model_advance(look: Look, size: Int, has_gap: Bool, percent: Int) -> Int {
  usual = size * look.usual / 10
  tightest = size * look.tightest / 10
  gap = if has_gap { size * look.gap / 10 } else { 0 }
  gap + (usual * (100 - percent) + tightest * percent) / 100
}

fn model_fits(card: Card, body: Int, minimum: Int) -> Bool {
  model_pour(card, body, minimum, 100).next == items_of(card).size
}

// The same case, as the package takes it.

fn paragraph_of(block: Block) -> Paragraph {
  look = block.look
  style = Style {
    font: look.name,
    ratio: Ratio.units(look.ratio * 100),
    spacing: Spacing {
      usual: Ratio.units(look.usual * 100),
      tightest: Ratio.units(look.tightest * 100),
    },
    space_before: textfit.Multiple.units(look.gap * 100),
    keep_with_next: block.is_kept,
  }

  var spans = List<Span>()
  for token in block.tokens {
    spans.push(Span { text: token.word(), font: if token.is_bold { "bold" } else { none } })
    spans.push(Span { text: token.after.text })
  }

  Paragraph.of_spans(spans, style)
}

fn frame_of(column: Column) -> Frame {
  Frame { width: Extent.units(column.wide()), height: Extent.units(column.high()) }
}

fn group_of(case: Case) -> Group {
  boxes = case.cards.map(card => TextBox {
    name: "card",
    width: frame_of(card.own).width,
    height: frame_of(card.own).height,
    paragraphs: card.blocks.map(paragraph_of),
    further_frames: card.further.map(frame_of),
    ellipsis: card.ellipsis,
  })

  Group { boxes, sizes: case.sizes().map(size => TypeSize.units(size)) }
}

test "the size, the spacing, the lines and the blame agree with the model" (case: Case) {
  compare_with_model(case)
}

test "boxes of one frame agree with the model" (case: Case) {
  compare_with_model(Case { ..case, cards: case.cards.map(card => Card { ..card, further: [] }) })
}

// Generated cases lean toward little text, which seldom gets past a box's first frame.
test "crowded frames agree with the model" {
  var rng = random.new(u64(each(0..300)))
  compare_with_model(Case {
    cards: [crowded_card(edit rng), crowded_card(edit rng)],
    first_step: 0,
    steps: [rng.below(13), rng.below(13), rng.below(13)],
  })
}

fn crowded_card(edit rng: random.Rng) -> Card {
  columns =
    List.filled_by(1 + rng.below(4), _ => Column { width: rng.below(4), height: rng.below(6) })
  blocks = List.filled_by(3, _ => Block {
    look: Look.all[rng.below(3)],
    is_kept: rng.below(3) == 0,
    tokens: List.filled_by(rng.below(6), _ => Token {
      letters: 1 + rng.below(6),
      is_bold: rng.below(2) == 0,
      trails_off: rng.below(8) == 0,
      after: Separator.all[rng.below(4)],
    }),
  })

  Card { own: columns[0], further: columns[1..], blocks, ellipsis: rng.below(2) == 0 }
}

fn compare_with_model(case: Case) {
  fitted = textfit.fit(group_of(case), measure)

  sizes = case.sizes()
  minimum = sizes.min() else panic("there's a size")
  best = sizes.filter(size => case.cards.all(card => model_fits(card, size, minimum))).max()
  body = best else minimum
  expect fitted.size.units == body
  expect fitted.is_complete() == (best is not none)

  refused = if best is none { some(minimum) } else { sizes.filter(size => size > body).min() }
  expect fitted.held_back?.size.units == refused
  if fitted.held_back is some(blamed) {
    expect not model_fits(case.cards[blamed.index], blamed.size.units, minimum)
    expect blamed.obstacle
      == model_pour(case.cards[blamed.index], blamed.size.units, minimum, 100).obstacle
  }

  var percent = 0
  while case.cards.any(
    card => model_pour(card, body, minimum, percent).next
      < model_pour(card, body, minimum, 100).next
  ) {
    percent += 1
  }

  expect fitted.tightening == percent

  expect fitted.boxes.size == case.cards.size
  for index, card in case.cards {
    shown = model_show(card, model_pour(card, body, minimum, percent))
    frames = fitted.boxes[index].frames()
    expect frames.size == shown.size
    for at, frame in frames {
      expect frame.height.units == (shown[at].last()?.bottom else 0)
      expect frame.lines.map(
        line => (line.text, line.width.units, line.size.units, (line.top + line.height).units)
      ) == shown[at].map(line => (line.text, line.width, line.size, line.bottom))
      expect frame.lines.map(line => line.has_added_ellipsis)
        == shown[at].map(line => line.is_ended)
    }
  }
}

test "asking for an ellipsis changes nothing but the line that gets one" (case: Case) {
  quiet = textfit.fit(group_asking(case, false), measure)
  asked = textfit.fit(group_asking(case, true), measure)
  expect textfit.Fit { ..asked, boxes: quiet.boxes } == quiet
  for index, fitted in asked.boxes {
    before = quiet.boxes[index]
    expect fitted.cut_at == before.cut_at and fitted.remainder == before.remainder
    for number, frame in before.frames() {
      after = fitted.frames()[number]
      expect after.height == frame.height and after.lines.size == frame.lines.size
      for at, line in after.lines {
        expect line == frame.lines[at]
          or (line.has_added_ellipsis and line.text == "{frame.lines[at].text}…")
      }
    }
  }
}

fn group_asking(case: Case, ellipsis: Bool) -> Group {
  group_of(Case { ..case, cards: case.cards.map(card => Card { ..card, ellipsis }) })
}

test "the first box that doesn't fit is named, if the font widens with its size" (case: Case) {
  // The model's font does, from one whole size to the next, apart from its headings and captions.
  cards = case.cards.map(card => Card {
    ..card,
    blocks: card.blocks.map(block => Block { ..block, look: :body }),
  })

  whole = Case { cards, first_step: 0, steps: case.steps.map(step => step - step % 2) }
  blamed = textfit.fit(group_of(whole), measure).held_back else return
  expect blamed.index == cards.find_where(card => not model_fits(card, blamed.size.units, 6_000))
}

// Returns a line's pieces as spans, without an ellipsis that it says was added.
fn own_spans(line: Line) -> List<Span> {
  var spans = line.pieces.map(piece => Span { text: piece.text, font: piece.font })
  if line.has_added_ellipsis { expect spans[spans.size - 1].text.pop() == '…' }
  spans
}

// Puts a box's text back together from its lines, the white space between them, and its remainder.
fn reassembled(box: TextBox, fitted: FittedBox) -> List<Text> {
  var texts = List<Text>.filled(box.paragraphs.size, "")
  for line in fitted.frames().flat_map(frame => frame.lines) {
    pad(
      edit texts[line.start.paragraph],
      box.paragraphs[line.start.paragraph].text,
      line.start.offset,
    )
    for span in own_spans(line) { texts[line.start.paragraph].add(span.text) }
  }

  first_left = box.paragraphs.size - fitted.remainder.size
  for index, paragraph in box.paragraphs {
    rest = fitted.remainder.get(index - first_left)?.text else ""
    pad(edit texts[index], paragraph.text, paragraph.text.size - rest.size)
    texts[index].add(rest)
  }

  texts
}

// Copies white space, and nothing else, until `text` reaches `offset`.
fn pad(edit text: Text, original: Str, offset: Int) {
  skipped = original[text.size..offset]
  if skipped.chars.all(c => c.is_space()) { text.add(skipped) }
}

test "no text is lost or repeated, whatever it is" (
  texts: List<(Text, Text)>,
  width: Room,
  height: Room,
  further: List<(Room, Room)>,
  ellipsis: Bool,
) {
  paragraphs = texts.map(((plain, bold)) => {
    Paragraph.of_spans([Span { text: plain }, Span { text: bold, font: "bold" }], Style {
      font: "",
    })
  })

  box = TextBox {
    name: "",
    width: Extent(width * 10),
    height: Extent(height * 10),
    paragraphs,
    further_frames: further.map(((wide, high)) => {
      Frame { width: Extent(wide * 10), height: Extent(high * 10) }
    }),
    ellipsis,
  }

  fitted = textfit.fit(Group { boxes: [box], sizes: [8, 10] }, measure).boxes[0]
  expect reassembled(box, fitted) == paragraphs.map(paragraph => paragraph.text)
}

test "no text is lost or repeated, wherever it's cut" (case: Case) {
  group = group_of(case)
  for index, fitted in textfit.fit(group, measure).boxes {
    box = group.boxes[index]
    expect reassembled(box, fitted) == box.paragraphs.map(paragraph => paragraph.text)
  }
}

// Returns the font of each byte.
fn fonts_of(spans: [Span]) -> List<Text?> {
  spans.flat_map(span => List.filled(span.text.size, span.font))
}

test "a remainder has the fonts that it had before the cut" (case: Case) {
  group = group_of(case)
  for index, fitted in textfit.fit(group, measure).boxes {
    cut = fitted.cut_at else continue
    whole = group.boxes[index].paragraphs[cut.paragraph]
    expect fonts_of(fitted.remainder[0].spans()) == fonts_of(whole.spans())[cut.offset..]
  }
}

test "a line's pieces stand side by side, each in its own font" (case: Case) {
  group = group_of(case)
  for index, fitted in textfit.fit(group, measure).boxes {
    for line in fitted.frames().flat_map(frame => frame.lines) {
      whole = group.boxes[index].paragraphs[line.start.paragraph]
      own_size = line.text.size - if line.has_added_ellipsis { "…".size } else { 0 }
      expect fonts_of(own_spans(line)) == fonts_of(whole.spans())[line.start.offset..][..own_size]
      expect line.pieces.map(piece => piece.text).join("") == line.text

      var left = 0
      for piece in line.pieces {
        expect piece.left.units == left
        left += piece.text.size * letter_width(piece.font == "bold", line.size.units)
      }

      expect line.width.units == left
    }
  }
}
