// The styles, fonts and boxes that the tests share.

import textfit { Extent, Fit, FittedBox, Frame, Group, Paragraph, Sizes, Spacing, Style, TextBox }
import unicode

// A style whose lines can be tightened from 1.2 times its size to 1.
pub const plain = Style { font: "mono" }

// A style whose lines are just as high as its size, and can't be tightened.
pub const solid = Style { font: "mono", spacing: Spacing { usual: 1, tightest: 1 } }

// A style whose lines can be tightened from 1.5 times its size to 1.
pub const airy = Style { font: "mono", spacing: Spacing { usual: 1.5, tightest: 1 } }

// Each character is half as wide as the type size.
pub fn typewriter(text: Str, _font: Str, size: F64) -> F64 { F64(text.char_count()) * size / 2.0 }

// A wide character or "…" is as wide as the type size, a narrow one is half that, and an invisible
// one has no width.
pub fn wide_typewriter(text: Str, _font: Str, size: F64) -> F64 {
  F64(unicode.display_width(text) + text.count("…")) * size / 2.0
}

pub fn body(text: Str) -> Paragraph { Paragraph(text, plain) }
pub fn marked(text: Str) -> Paragraph { Paragraph(text, Style { ..plain, keep_with_next: true }) }

pub fn box(name: Str, width: Extent, height: Extent, text: Str, style: Style = solid) -> TextBox {
  TextBox { name, width, height, paragraphs: [Paragraph(text, style)] }
}

// Makes a box whose frames have these widths and heights.
pub fn framed(sizes: [(Extent, Extent)], take paragraphs: List<Paragraph>) -> TextBox {
  further_frames = sizes[1..].map(((width, height)) => Frame { width, height })
  TextBox { name: "story", width: sizes[0].0, height: sizes[0].1, paragraphs, further_frames }
}

// Links boxes, with the whole sizes from 8 to 20.
pub fn linked(boxes: [TextBox]) -> Group { Group { boxes, sizes: textfit.sizes_between(8, 20) } }

// Fits one box, which is named "story", and whose frames have these widths and heights.
pub fn fit_box(
  frames: [(Extent, Extent)],
  paragraphs: [Paragraph],
  measure: fn(Str, Str, F64) -> F64 = typewriter,
  sizes: Sizes = [10],
  ellipsis: Bool = false,
) -> Fit {
  story = TextBox { ..framed(frames, paragraphs), ellipsis }
  textfit.fit(Group { boxes: [story], sizes }, measure)
}

// Returns each frame's lines, with a / between them.
pub fn texts(fitted: FittedBox) -> List<Text> {
  fitted.frames().map(frame => frame.lines.map(line => line.text).join("/"))
}

// Returns the lines of a group that has one box of one frame, with a / between them.
pub fn shown(set: Fit) -> Text { texts(set.boxes[0])[0] }
