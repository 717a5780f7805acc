// What the caller gets for each box: its frames, their lines, and the remainder.

import ./flow { Place }
import ./paragraph { Paragraph, Piece }
import ./style { Length }

// A line fills a band of its frame, from `top` down to `top + height`.
pub data Line {
  text: Text,           // This has no white space at either end.
  pieces: List<Piece>,  // The same text, divided where its font changes. A blank line has none.
  size: Length,
  top: Length,
  height: Length,
  width: Length,
  start: Position,

  // The text, the last piece and the width include a "…" that isn't in the paragraph.
  has_added_ellipsis: Bool = false,
}

// A place in a box's text: a paragraph's index, and a byte offset in that paragraph.
pub data Position { paragraph: Size, offset: Size }

// A frame's lines, and how much of its height they use, measured from its own top.
pub data FittedFrame { lines: List<Line>, height: Length }

// As in a TextBox, the first frame is the box's own. `lines` and `height` are only that frame's.
pub data FittedBox {
  name: Text,
  lines: List<Line>,
  height: Length,
  cut_at: Position?,           // Where the remainder starts, if there is one.
  remainder: List<Paragraph>,  // The text that didn't fit, ready to go in another box.
  further_frames: List<FittedFrame> = [],
}

// Returns every frame in order, starting with the box's own.
pub fn FittedBox.frames(self) -> List<FittedFrame> {
  claim result.size == @further_frames.size + 1
  claim every index, frame in result { frame == @frame(index) }

  [FittedFrame { lines: @lines, height: @height }] + @further_frames
}

// The rest of this file is for claims to read these records by.

// The box's own frame has the index 0.
internal spec fn FittedBox.frame(self, index: Int) -> FittedFrame {
  @further_frames.get(index - 1) else FittedFrame { lines: @lines, height: @height }
}

// The line's text, without an ellipsis that was added to it.
internal spec fn Line.own_text(self) -> [u8] {
  @text.bytes[..if @has_added_ellipsis { max(@text.size - "…".size, 0) } else { @text.size }]
}

internal spec fn Position.place(self) -> Place { Place { paragraph: @paragraph, offset: @offset } }

internal spec fn Line.end(self) -> Place {
  Place { paragraph: @start.paragraph, offset: @start.offset + @own_text().size }
}
