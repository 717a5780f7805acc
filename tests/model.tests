// Compares the package with a slow version that's written from the spec, on generated groups. The
// model works in whole thousandths, and calls none of the package's code.

import textfit {
  Extent, FittedBox, Group, Paragraph, Ratio, Spacing, Span, Style, TextBox, TypeSize,
}

table Look | ratio: Int | usual: Int | tightest: Int | gap: Int {  // In tenths.
  heading  | 15         | 12         | 9             | 5
  body     | 10         | 15         | 10            | 2
  caption  | 7          | 11         | 11            | 0
}

table Separator | text: Str {
  space         | " "
  spaces        | "  "
  line_break    | "\n"
  blank_line    | " \n\n"
}

type Letters = Int where 1 <= it <= 6
type Room = Int where 0 <= it <= 15
type Step = Int where 0 <= it <= 12

data Token { letters: Letters, is_bold: Bool, after: Separator }
data Block { look: Look, tokens: List<Token> } where tokens.size <= 9
data Card { width: Room, height: Room, blocks: List<Block> } where blocks.size <= 3
data Case { cards: List<Card>, first_step: Step, steps: List<Step> } where cards.size <= 3

fn Card.wide(self) -> Int { 20_000 + @width * 7_000 }
fn Card.high(self) -> Int { @height * 12_000 }
fn Case.sizes(self) -> List<Int> { (@steps + [@first_step]).map(step => 6_000 + step * 500) }
fn Token.word(self) -> Str { "wo-rds"[..@letters] }

// Whole sizes are narrower, as in a hinted font, so a larger size may fit where a smaller doesn't.
fn letter_width(is_bold: Bool, size: Int) -> Int {
  tenths = if is_bold { 7 } else { 6 }
  size * (if size % 1000 == 0 { tenths - 1 } else { tenths }) / 10
}

fn measure(text: Str, font: Str, size: F64) -> F64 {
  thousandths = (size * 1000.0).round().to_int() else panic("a size is finite")
  F64(text.size * letter_width(font == "bold", thousandths)) / 1000.0
}

// The model.

data ModelLine { text: Text, width: Int, size: Int, look: Look, has_gap: Bool }

// Wraps a word at a time, with no regard for the box. A word that's too wide gets its own line.
fn model_lines(card: Card, body: Int, minimum: Int) -> List<ModelLine> {
  var lines = List<ModelLine>()
  for block in card.blocks {
    size = max(body * block.look.ratio / 10, minimum)
    blank = ModelLine { text: "", width: 0, size, look: block.look, has_gap: false }
    var before: Separator? = none
    for token in block.tokens {
      width = token.letters * letter_width(token.is_bold, size)
      space = before?.text else ""
      joined = space.size * letter_width(false, size) + width
      if before is some(:space | :spaces)
          and edit lines.last() is some(line)
          and line.width + joined <= card.wide() {
        line.text += "{space}{token.word()}"
        line.width += joined
      } else {
        if before == :blank_line { lines.push(blank) }
        has_gap = before is none and not lines.is_empty()
        lines.push(ModelLine { ..blank, text: token.word(), width, has_gap })
      }

      before = token.after
    }
  }

  lines
}

fn model_height(lines: [ModelLine], percent: Int) -> Int {
  lines.sum(line => {
    usual = line.size * line.look.usual / 10
    tightest = line.size * line.look.tightest / 10
    gap = if line.has_gap { line.size * line.look.gap / 10 } else { 0 }
    gap + usual - (usual - tightest) * percent / 100
  })
}

fn model_holds(card: Card, lines: [ModelLine]) -> Bool {
  lines.all(line => line.width <= card.wide()) and model_height(lines, 100) <= card.high()
}

fn model_fits(card: Card, body: Int, minimum: Int) -> Bool {
  model_holds(card, model_lines(card, body, minimum))
}

fn model_shown(card: Card, body: Int, minimum: Int) -> List<ModelLine> {
  var lines = model_lines(card, body, minimum)
  while not model_holds(card, lines) { _ = lines.pop() }
  lines
}

// Looks at the first line that's left out. One that's both too low and too wide is too tall.
fn model_obstacle(card: Card, body: Int, minimum: Int) -> textfit.Obstacle {
  lines = model_lines(card, body, minimum)
  next = model_shown(card, body, minimum).size
  if model_height(lines[..=next], 100) > card.high() {
    :too_tall
  } else {
    :word_too_wide(lines[next].text)
  }
}

// The same case, as the package takes it.

fn paragraph_of(block: Block) -> Paragraph {
  look = block.look
  style = Style {
    font: look.name,
    ratio: Ratio.units(look.ratio * 100),
    spacing: Spacing {
      usual: Ratio.units(look.usual * 100),
      tightest: Ratio.units(look.tightest * 100),
    },
    space_before: textfit.Multiple.units(look.gap * 100),
  }

  var spans = List<Span>()
  for token in block.tokens {
    spans.push(Span { text: token.word(), font: if token.is_bold { "bold" } else { none } })
    spans.push(Span { text: token.after.text })
  }

  Paragraph.of_spans(spans, style)
}

fn group_of(case: Case) -> Group {
  boxes = case.cards.map(card => TextBox {
    name: "card",
    width: Extent.units(card.wide()),
    height: Extent.units(card.high()),
    paragraphs: card.blocks.map(paragraph_of),
  })

  Group { boxes, sizes: case.sizes().map(size => TypeSize.units(size)) }
}

test "the size, the spacing, the lines and the blame agree with the model" (case: Case) {
  fitted = textfit.fit(group_of(case), measure)

  sizes = case.sizes()
  minimum = sizes.min() else panic("there's a size")
  best = sizes.filter(size => case.cards.all(card => model_fits(card, size, minimum))).max()
  body = best else minimum
  expect fitted.size.units == body
  expect fitted.is_complete() == (best is not none)

  refused = if best is none { some(minimum) } else { sizes.filter(size => size > body).min() }
  expect fitted.held_back?.size.units == refused
  if fitted.held_back is some(blamed) {
    expect not model_fits(case.cards[blamed.index], blamed.size.units, minimum)
    expect blamed.obstacle == model_obstacle(case.cards[blamed.index], blamed.size.units, minimum)
  }

  var percent = 0
  while case.cards.any(
    card => model_height(model_shown(card, body, minimum), percent) > card.high()
  ) {
    percent += 1
  }

  expect fitted.tightening == percent

  expect fitted.boxes.size == case.cards.size
  for index, card in case.cards {
    lines = fitted.boxes[index].lines
    shown = model_shown(card, body, minimum)
    expect lines.map(line => (line.text, line.width.units, line.size.units))
      == shown.map(line => (line.text, line.width, line.size))

    expect fitted.boxes[index].height.units == model_height(shown, percent)
    for at, line in lines {
      expect (line.top + line.height).units == model_height(shown[..=at], percent)
    }
  }
}

test "the first box that doesn't fit is named, if the font widens with its size" (case: Case) {
  // The model's font does, from one whole size to the next, apart from its headings and captions.
  cards = case.cards.map(card => Card {
    ..card,
    blocks: card.blocks.map(block => Block { ..block, look: :body }),
  })

  whole = Case { cards, first_step: 0, steps: case.steps.map(step => step - step % 2) }
  blamed = textfit.fit(group_of(whole), measure).held_back else return
  expect blamed.index == cards.find_where(card => not model_fits(card, blamed.size.units, 6_000))
}

// Puts a box's text back together from its lines, the white space between them, and its remainder.
fn reassembled(box: TextBox, fitted: FittedBox) -> List<Text> {
  var texts = List<Text>.filled(box.paragraphs.size, "")
  for line in fitted.lines {
    pad(
      edit texts[line.start.paragraph],
      box.paragraphs[line.start.paragraph].text,
      line.start.offset,
    )
    for piece in line.pieces { texts[line.start.paragraph].add(piece.text) }
  }

  first_left = box.paragraphs.size - fitted.remainder.size
  for index, paragraph in box.paragraphs {
    rest = fitted.remainder.get(index - first_left)?.text else ""
    pad(edit texts[index], paragraph.text, paragraph.text.size - rest.size)
    texts[index].add(rest)
  }

  texts
}

// Copies white space, and nothing else, until `text` reaches `offset`.
fn pad(edit text: Text, original: Str, offset: Int) {
  skipped = original[text.size..offset]
  if skipped.chars.all(c => c.is_space()) { text.add(skipped) }
}

test "no text is lost or repeated, whatever it is" (
  texts: List<(Text, Text)>,
  width: Room,
  height: Room,
) {
  paragraphs = texts.map(((plain, bold)) => {
    Paragraph.of_spans([Span { text: plain }, Span { text: bold, font: "bold" }], Style {
      font: "",
    })
  })

  box = TextBox { name: "", width: Extent(width * 10), height: Extent(height * 10), paragraphs }
  fitted = textfit.fit(Group { boxes: [box], sizes: [8, 10] }, measure).boxes[0]
  expect reassembled(box, fitted) == paragraphs.map(paragraph => paragraph.text)
}

test "no text is lost or repeated, wherever it's cut" (case: Case) {
  group = group_of(case)
  for index, fitted in textfit.fit(group, measure).boxes {
    box = group.boxes[index]
    expect reassembled(box, fitted) == box.paragraphs.map(paragraph => paragraph.text)
  }
}

// Returns the font of each byte.
fn fonts_of(spans: [Span]) -> List<Text?> {
  spans.flat_map(span => List.filled(span.text.size, span.font))
}

test "a remainder has the fonts that it had before the cut" (case: Case) {
  group = group_of(case)
  for index, fitted in textfit.fit(group, measure).boxes {
    cut = fitted.cut_at else continue
    whole = group.boxes[index].paragraphs[cut.paragraph]
    expect fonts_of(fitted.remainder[0].spans()) == fonts_of(whole.spans())[cut.offset..]
  }
}

test "a line's pieces stand side by side, each in its own font" (case: Case) {
  group = group_of(case)
  for index, fitted in textfit.fit(group, measure).boxes {
    for line in fitted.lines {
      whole = group.boxes[index].paragraphs[line.start.paragraph]
      drawn = line.pieces.map(piece => Span { text: piece.text, font: piece.font })
      expect fonts_of(drawn) == fonts_of(whole.spans())[line.start.offset..][..line.text.size]

      var left = 0
      for piece in line.pieces {
        expect piece.left.units == left
        left += piece.text.size * letter_width(piece.font == "bold", line.size.units)
      }

      expect line.width.units == left
    }
  }
}
