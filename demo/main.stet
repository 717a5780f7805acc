// Prints a slide as SVG, with a title, a row of linked cards, a story in two columns, a card that's
// cut and a row of linked badges. A note under each row says what held it back.

import markup
import textfit {
  Fit, FittedFrame, Frame, Group, Length, Paragraph, Spacing, Span, Style, TextBox, sizes_between,
}
import ./helvetica { bold, regular }

const body = Style {
  font: regular,
  spacing: Spacing { usual: 1.4, tightest: 1.15 },
  space_before: 0.5,
}

const heading = Style {
  font: bold,
  ratio: 1.4,
  spacing: Spacing { usual: 1.15, tightest: 1.05 },
  space_before: 0.5,
  keep_with_next: true,
}

const caption = Style { font: regular, ratio: 0.6, space_before: 0.3 }

const margin: Length = 36
const padding: Length = 16
const gutter: Length = 18

fn title() -> Group {
  paragraphs = [Paragraph("Open day at the Harbor Street Observatory", Style { font: bold })]
  Group {
    boxes: [TextBox { name: "title", width: 856, height: 56, paragraphs }],
    sizes: [28, 32, 36, 40, 44, 48],
  }
}

fn card(name: Str, spans: [Span]) -> TextBox {
  paragraphs = [Paragraph(name, heading), Paragraph.of_spans(spans, body)]
  TextBox { name, width: 252, height: 190, paragraphs }
}

fn cards() -> Group {
  boxes = [
    card("Sunspots", [Span { text: "See them safely from the roof, all afternoon." }]),
    card("Grind your own mirror", [
      Span { text: "Start with a disk of plain glass, and leave with the heart of a telescope. " },
      Span { text: "Book ahead,", font: bold },
      Span { text: " since the workshop only has twelve benches." },
    ]),
    card("Saturn", [Span { text: "The big refractor opens at dusk.\nBring a warm coat." }]),
  ]

  Group { boxes, sizes: sizes_between(12, 28, step: 0.5) }
}

// There's room for the second heading at the foot of the first column, but not for its text.
fn story() -> Group {
  paragraphs = [
    Paragraph("Getting here", heading),
    Paragraph(
      "Take the number 9 tram to the end of the line, and follow the lamps up the hill.",
      body,
    ),
    Paragraph("If it's cloudy", heading),
    Paragraph(
      "The dome stays shut, and we show last winter's pictures in the library instead. "
        + "Your ticket is then good for any clear night this year.",
      body,
    ),
  ]

  column = Frame { width: 403, height: 140 }
  box = TextBox {
    name: "story",
    width: column.width,
    height: column.height,
    paragraphs,
    further_frames: [column],
  }

  Group { boxes: [box], sizes: sizes_between(12, 28) }
}

// This has too much text even for its smallest size, so it ends in an ellipsis.
fn shop() -> Group {
  paragraphs = [
    Paragraph("In the shop", heading),
    Paragraph(
      "Star charts for every month, red flashlights that spare your night vision, postcards of "
        + "the dome and secondhand eyepieces. Members pay a tenth less.",
      body,
    ),
  ]

  box = TextBox { name: "shop", width: 856, height: 76, paragraphs, ellipsis: true }
  Group { boxes: [box], sizes: sizes_between(18, 28) }
}

fn badge(name: Str, role: Str) -> TextBox {
  paragraphs = [Paragraph(name, Style { font: bold }), Paragraph(role, caption)]
  TextBox { name, width: 176.5, height: 70, paragraphs }
}

fn badges() -> Group {
  boxes = [
    badge("Bo Li", "Director"),
    badge("Priya Venkataraghavan", "Optics"),
    badge("Sam Okafor", "Night guide"),
    badge("Ida Marsh", "Keeper of the clocks"),
  ]

  Group { boxes, sizes: sizes_between(12, 32) }
}

// Draws a frame with its corner at (x, y), and its lines inside that.
fn draw(frame: Frame, fitted: FittedFrame, x: Length, y: Length) -> Html {
  var texts = List<Html>()
  for line in fitted.lines {
    // This puts a capital letter in the middle of the line's band.
    baseline = F64(line.top) + F64(line.height) / 2.0 + F64(line.size) * 0.36
    for piece in line.pieces {
      weight = if piece.font == bold { "bold" } else { "normal" }
      texts.push("""
        <text x="{piece.left}" y="{baseline.to_fixed(2)}" font-size="{line.size}" font-weight="{weight}">{piece.text}</text>
        """)
    }
  }

  """
    <rect x="{x}" y="{y}" width="{frame.width + padding * 2}" height="{frame.height + padding * 2}" rx="10" fill="#fdf8ee"/>
    <g transform="translate({x + padding} {y + padding})">{texts}</g>
    """
}

// Says what the group came to, and why.
fn describe(fit: Fit) -> Text {
  reason = fit.held_back?.text() else "that's the largest"
  var note =
    "Size {fit.size.text().without_trailing_zeros()}, {fit.tightening}% tightened: {reason}."
  for box in fit.boxes {
    for paragraph in box.remainder { note.add(" Left out of {box.name}: {paragraph.text}") }
  }

  note
}

fn main() {
  groups = [title(), cards(), story(), shop(), badges()]
  var drawn = List<Html>(), y = margin
  for index, fit in textfit.fit_all(groups, helvetica.measure) {
    var x = margin, bottom = y
    for at, box in groups[index].boxes {
      frames = [box.own_frame()] + box.further_frames
      for number, fitted in fit.boxes[at].frames() {
        frame = frames[number]
        drawn.push(draw(frame, fitted, x, y))
        x += frame.width + padding * 2 + gutter
        bottom = max(bottom, y + frame.height + padding * 2)
      }
    }

    drawn.push("""
      <text x="{margin + padding}" y="{bottom + 19}" font-size="13" fill="#b9c3e6">{describe(fit)}</text>
      """)
    y = bottom + margin
  }

  slide: Html = """
    <svg xmlns="http://www.w3.org/2000/svg" width="960" height="{y + 12}" font-family="Helvetica, Arial, sans-serif" fill="#1d2747" xml:space="preserve">
    <rect width="960" height="{y + 12}"/>{drawn}</svg>
    """

  Console.print(slide.text())
}
