import ../test/helpers { framed, plain, typewriter }
import ./paragraph { Paragraph }
import ./style { Extent, fully_tight }

// Returns each frame's rows with a / between them, and what stopped the text. A character is 5
// wide, and a line is 10 high at its tightest.
fn poured(
  text: Str,
  frames: [(Extent, Extent)],
  tightening: Tightening = fully_tight,
) -> (List<Text>, Obstacle?) {
  box = framed(frames, [Paragraph(text, plain)])
  flow = Flow(box)
  wrapped = wrap(flow, Scale { body: 10, minimum: 10 }, tightening, typewriter)
  texts = ([wrapped.own] + wrapped.further).map(share => {
    share.rows.map(row => flow.text(row.first, row.end)).join("/")
  })

  (texts, wrapped.obstacle)
}

test "rows wrap to the width of their own frame" {
  expect poured("a b c d e f g", [(15, 20), (25, 20)]) == (["a b/c d", "e f g"], none)
}

test "a frame that can take nothing stays empty, as do those that aren't needed" {
  expect poured("a bb", [(4, 99), (99, 9), (99, 99), (99, 99)]) == (["", "", "a bb", ""], none)
}

test "the text never goes back to a frame that had room" {
  expect poured("a long b", [(10, 99), (20, 10)]) == (["a", "long"], some(:too_tall))
}

test "the obstacle is the last frame's" {
  expect poured("a long", [(10, 99), (99, 9)]) == (["a", ""], some(:too_tall))
  expect poured("a long", [(25, 10), (10, 99)]) == (["a", ""], some(:word_too_wide("long")))
}

test "a frame like one that took nothing is tried again once the text has moved on" {
  expect poured("a long b c", [(5, 10), (5, 10), (5, 10), (20, 10), (5, 10), (5, 10)])
    == (["a", "", "", "long", "b", "c"], none)
}

test "the last frame gives the obstacle, even if one like it took nothing" {
  expect poured("long", [(5, 10), (5, 10), (99, 9), (5, 10)])
    == (["", "", "", ""], some(:word_too_wide("long")))
}

test "blank lines may end a frame, but don't start one" {
  expect poured("a\n\n\n\nb\n\nc", [(99, 20), (99, 30)]) == (["a/", "b//c"], none)
}

test "a looser spacing moves rows on to the next frame" {
  expect poured("a b c d", [(5, 33), (5, 33)], tightening: 50) == (["a/b/c", "d"], none)
  expect poured("a b c d", [(5, 33), (5, 33)], tightening: 49) == (["a/b", "c/d"], none)
}
