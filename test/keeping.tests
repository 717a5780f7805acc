import textfit { Extent, Position }
import ./helpers { body, fit_box, marked, texts }

test "a heading can be stranded unless it's marked" {
  frames: List<(Extent, Extent)> = [(20, 24), (20, 36)]
  stranded = fit_box(frames, [body("aaaa"), body("Head"), body("bbbb cccc")], sizes: [8, 10])
  expect texts(stranded.boxes[0]) == ["aaaa/Head", "bbbb/cccc"]
  expect stranded.size == 10 and stranded.tightening == 0

  kept = fit_box(frames, [body("aaaa"), marked("Head"), body("bbbb cccc")], sizes: [8, 10])
  expect texts(kept.boxes[0]) == ["aaaa", "Head/bbbb/cccc"]
  expect kept.size == 10 and kept.tightening == 0
}

test "a heading is kept with the next word even if that costs a size" {
  kept =
    fit_box([(20, 24), (20, 24)], [body("aaaa"), marked("Head"), body("bbbb cccc")], sizes: [8, 10])
  expect kept.size == 8 and kept.tightening == 100
  expect texts(kept.boxes[0]) == ["aaaa/Head/bbbb", "cccc"]
  expect kept.held_back?.text() == "story is too tall at 10"
}

test "several marked paragraphs in a row start the remainder together, still marked" {
  paragraphs = [body("aaaa"), marked("Part"), marked("Head"), body(""), body("bbbb")]
  cut = fit_box([(20, 33)], paragraphs)
  expect texts(cut.boxes[0]) == ["aaaa"] and cut.tightening == 0
  expect cut.held_back?.text() == "story is too tall at 10"
  expect cut.boxes[0].remainder == paragraphs[1..]
  expect cut.boxes[0].cut_at == Position { paragraph: 1, offset: 0 }

  whole = fit_box([(20, 33)], paragraphs[..3])
  expect texts(whole.boxes[0]) == ["aaaa/Part/Head"] and whole.tightening == 50
}

test "a marked paragraph moves whole, even if that leaves a frame empty" {
  moved = fit_box([(20, 24), (20, 36), (20, 48)], [marked("Long\n\nhead"), body("text")])
  expect texts(moved.boxes[0]) == ["", "", "Long//head/text"]
}

test "a marked paragraph with no word after it only stays whole" {
  last = fit_box([(20, 24), (20, 24)], [body("aaaa"), marked("Long head"), body(" ")])
  expect texts(last.boxes[0]) == ["aaaa", "Long/head"] and last.is_complete()
}

test "a blank marked paragraph keeps nothing" {
  apart = fit_box([(20, 12), (20, 24)], [body("aaaa"), marked(each("", " \n ")), body("bbbb")])
  expect texts(apart.boxes[0]) == ["aaaa", "bbbb"]
}

test "the reason for moving a marked paragraph is that of the line that wouldn't go in" {
  paragraphs = [marked(" Head"), body("lengthy")]
  cut = fit_box([(20, 99)], paragraphs)
  expect cut.held_back?.obstacle == :word_too_wide("lengthy")
  expect texts(cut.boxes[0]) == [""] and cut.boxes[0].remainder == paragraphs
}
