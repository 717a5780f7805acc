import textfit {
  FittedBox, Group, HeldBack, Length, Paragraph, Position, Style, fit, sizes_between,
}
import ./helpers { body, box, fit_box, framed, plain, texts, typewriter }

fn tops(fitted: FittedBox) -> List<List<Length>> {
  fitted.frames().map(frame => frame.lines.map(line => line.top))
}

const seven_words = "aaaa bbbb cccc dddd eeee ffff gggg"

test "two columns share the largest size at which the text goes through both" {
  alone = fit_box([(60, 30), (60, 30)], [body(seven_words)], sizes: sizes_between(8, 14))
  expect alone.size == 13 and alone.tightening == 24 and alone.is_complete()
  expect texts(alone.boxes[0]) == ["aaaa bbbb/cccc dddd", "eeee ffff/gggg"]
  expect tops(alone.boxes[0]) == [[0, 14.976], [0, 14.976]]
  expect alone.boxes[0].frames()[1].lines[0].start == Position { paragraph: 0, offset: 20 }
  expect alone.held_back == HeldBack { index: 0, name: "story", size: 14, obstacle: :too_tall }
}

test "a box with frames is linked to a plain one" {
  story = framed([(60, 30), (60, 30)], [body(seven_words)])
  boxes = [story, box("tag", 40, 11, "Ann", plain)]
  both = fit(Group { boxes, sizes: sizes_between(8, 14) }, typewriter)
  expect both.size == 11 and both.tightening == 100
  expect texts(both.boxes[0]) == ["aaaa bbbb/cccc dddd", "eeee ffff/gggg"]
  expect tops(both.boxes[0]) == [[0, 11], [0, 11]]
  expect both.held_back == HeldBack { index: 1, name: "tag", size: 12, obstacle: :too_tall }
}

test "there's no tightening while a later frame has room" {
  roomy = fit_box([(20, 33), (20, 33)], [body("aaaa bbbb cccc dddd")])
  expect roomy.tightening == 0 and texts(roomy.boxes[0]) == ["aaaa/bbbb", "cccc/dddd"]
  expect roomy.boxes[0].frames().map(frame => frame.height) == [24, 24]
}

test "the frames are filled at the least tightening that gets the text in" {
  tight = fit_box([(20, 33), (20, 33)], [body("aaaa bbbb cccc dddd eeee")])
  expect tight.tightening == 50 and texts(tight.boxes[0]) == ["aaaa/bbbb/cccc", "dddd/eeee"]
  expect tops(tight.boxes[0])[0] == [0, 11, 22]
}

test "a box's frames are filled at the tightening that another box needs" {
  story = framed([(20, 33), (20, 33)], [body("aaaa bbbb cccc dddd")])
  both = fit(Group { boxes: [story, box("tag", 40, 11, "Ann", plain)], sizes: [10] }, typewriter)
  expect both.tightening == 50 and texts(both.boxes[0]) == ["aaaa/bbbb/cccc", "dddd"]
}

test "a box that needs no tightening is filled again, wherever it is in its group" {
  story = framed([(20, 33), (20, 33)], [body("aaaa bbbb cccc dddd")])
  boxes = [story, box("loose", 40, 11.5, "Bo", plain), box("tag", 40, 11, "Ann", plain), story]
  row = fit(Group { boxes, sizes: [10] }, typewriter)
  expect row.tightening == 50 and row.boxes[0] == row.boxes[3]
  expect texts(row.boxes[0]) == ["aaaa/bbbb/cccc", "dddd"]
}

test "a wide word goes to the next frame that can take it" {
  passed = fit_box([(25, 50), (100, 5), (60, 50), (60, 50)], [body("aa bb cccccccc dd ee")])
  expect texts(passed.boxes[0]) == ["aa bb", "", "cccccccc dd/ee", ""]
  expect passed.boxes[0].frames().map(frame => frame.height) == [12, 0, 24, 0]
  expect passed.held_back is none
}

test "the first frame is left empty if that gains a size" {
  paragraphs = [body("Congratulations to all of you")]
  large = fit_box([(80, 100), (200, 100)], paragraphs, sizes: sizes_between(10, 24))
  expect large.size == 24 and large.tightening == 0 and large.held_back is none
  expect texts(large.boxes[0]) == ["", "Congratulations/to all of you"]
}

test "what the last frame can't take is the remainder" {
  cut = fit_box([(25, 50), (30, 50)], [body("aa bb cccccccc dd ee")])
  expect texts(cut.boxes[0]) == ["aa bb", ""]
  expect cut.boxes[0].remainder == [body("cccccccc dd ee")]
  expect cut.held_back?.text() == "\"cccccccc\" is too wide for story at 10"
}

test "no frame starts with a gap or a blank line" {
  spaced = Style { ..plain, space_before: 0.5 }
  opening: List<Paragraph> = if each(true, false) {
    [body("one"), Paragraph("two", spaced)]
  } else {
    [body("one\n\n\ntwo")]
  }

  set = fit_box([(50, 15), (50, 40)], opening + [Paragraph("three", spaced)])
  expect set.tightening == 0 and texts(set.boxes[0]) == ["one", "two/three"]
  expect tops(set.boxes[0]) == [[0], [0, 17]]
}

test "a remainder only starts with blank lines if the last frame has a line" {
  expect fit_box([(20, 10), (20, 10)], [body("a\n\nb\n\nc")]).boxes[0].remainder[0].text == "\nc"
  expect fit_box([(20, 10), (20, 9)], [body("a\n\nb\n\nc")]).boxes[0].remainder[0].text == "b\n\nc"
}

test "the result for a box of one frame can be written without further frames" {
  fitted = fit_box([(20, 12)], [body("aaaa")]).boxes[0]
  expect fitted
    == FittedBox { name: "story", lines: fitted.lines, height: 12, cut_at: none, remainder: [] }
}
