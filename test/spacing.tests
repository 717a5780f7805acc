import textfit { Group, Paragraph, Spacing, Style, TextBox, fit, sizes_between }
import ./helpers { airy, body, box, fit_box, linked, shown, solid, typewriter }

test "lines say what to draw, and where" {
  heading = Style { font: "bold", ratio: 1.5 }
  paragraphs = [
    Paragraph("Tea", heading),
    Paragraph(" and two  scones", Style { ..airy, space_before: 0.5 }),
  ]
  group = Group {
    boxes: [TextBox { name: "card", width: 40, height: 99, paragraphs }],
    sizes: [10],
  }

  card = fit(group, typewriter).boxes[0]
  expect card.name == "card" and card.height == 53
  expect card.lines.map(
    line => (line.text, line.pieces[0].font, line.start.paragraph, line.start.offset)
  ) == [("Tea", "bold", 0, 0), ("and two", "mono", 1, 1), ("scones", "mono", 1, 10)]

  expect card.lines.map(line => line.size) == [15, 10, 10]
  expect card.lines.map(line => line.top) == [0, 23, 38]
  expect card.lines.map(line => line.height) == [18, 15, 15]
  expect card.lines.map(line => line.width) == [22.5, 35, 30]
}

test "spacing stays as usual while there's room" {
  expect fit(linked([box("a", 99, 60, "a\nb", airy)]), typewriter).tightening == 0
}

test "spacing is tightened to keep a size, but no more than it has to be" {
  tight = fit(linked([box("a", 99, 50, "a\nb", airy)]), typewriter)
  expect tight.size == 20 and tight.tightening == 50
  expect tight.boxes[0].lines.map(line => line.top) == [0, 25]
}

test "the size drops once the spacing is at its limit" {
  expect fit(linked([box("a", 99, 40, "a\nb", airy)]), typewriter).tightening == 100
  smaller = fit(linked([box("a", 99, 39.999, "a\nb", airy)]), typewriter)
  expect smaller.size == 19 and smaller.tightening == 90
}

test "linked boxes share their spacing, and each style keeps to its own limit" {
  boxes = [
    box("full", 99, 50, "a\nb", airy),
    box("roomy", 99, 99, "a", airy),
    box("solid", 99, 99, "a", solid),
  ]
  expect fit(linked(boxes), typewriter).boxes.map(each_box => each_box.lines[0].height)
    == [25, 25, 20]
}

test "a blank line is worth tightening for, even if the text is cut just after it" {
  paragraphs = [body("one\ntwo\n\nthree")]
  tight = fit_box([(60, 30)], paragraphs)
  expect tight.tightening == 100 and shown(tight) == "one/two/"
  expect tight.boxes[0].remainder == [body("three")]

  loose = fit_box([(60, 29)], paragraphs)
  expect loose.tightening == 0 and shown(loose) == "one/two"
  expect loose.boxes[0].remainder == [body("\nthree")]
}

test "at a spacing below 1, only a line's band has to fit" {
  style = Style { font: "mono", spacing: Spacing { usual: 0.8, tightest: 0.8 } }
  badge = fit_box([(100, 16)], [Paragraph("Ann", style)], sizes: sizes_between(10, 24))
  expect badge.size == 20 and badge.boxes[0].lines.map(line => line.height) == [16]
  expect badge.held_back?.text() == "story is too tall at 21"
}
