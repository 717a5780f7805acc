import textfit { Paragraph, Position, Style, TextBox, fit }
import ./helpers { airy, box, linked, shown, solid, typewriter }

test "text that fits leaves no remainder" {
  whole = fit(linked([box("a", 99, 8, "Tea \n\n")]), typewriter)
  expect whole.is_complete() and whole.boxes[0].cut_at is none
}

test "the remainder starts at the first word left out, and keeps its white space" {
  cut = fit(linked([box("a", 20, 16, "un été  très\tchaud \r\n")]), typewriter)
  expect not cut.is_complete() and cut.size == 8
  expect shown(cut) == "un/été"
  expect cut.boxes[0].cut_at == Position { paragraph: 0, offset: 10 }
  expect cut.boxes[0].remainder == [Paragraph("très\tchaud \r\n", solid)]
}

test "spacing is tightened before anything is cut" {
  cut = fit(linked([box("a", 99, 24, "a\nb\nc\nd", airy)]), typewriter)
  expect cut.tightening == 100 and shown(cut) == "a/b/c"
}

test "a word that's too wide at the minimum starts the remainder, whole" {
  cut = fit(linked([box("a", 40, 99, "Al Featherstone Jr", airy)]), typewriter)
  expect shown(cut) == "Al"
  expect cut.boxes[0].remainder == [Paragraph("Featherstone Jr", airy)]
  expect cut.tightening == 0
}

test "later paragraphs are returned whole, in their own styles" {
  paragraphs = [
    Paragraph("Tea", Style { ..solid, ratio: 2 }),
    Paragraph(" and", airy),
    Paragraph("", solid),
  ]
  cut = fit(linked([TextBox { name: "a", width: 99, height: 20, paragraphs }]), typewriter)
  expect shown(cut) == "Tea" and cut.boxes[0].remainder == paragraphs[1..]
}

test "a box with no room returns all of its text" {
  full = box("a", 0, 0, " Tea ")
  expect fit(linked([full]), typewriter).boxes[0].remainder == full.paragraphs
}

test "a cut at a blank line doesn't divide a CR LF" {
  cut = fit(linked([box("a", 99, 8, "a\r\n\r\nb")]), typewriter)
  expect cut.boxes[0].remainder[0].text == "\r\nb"
}

test "only the boxes that overflow have a remainder" {
  row = fit(linked([box("a", 20, 8, "Tea"), box("b", 20, 8, "Tea cake")]), typewriter)
  expect row.boxes.map(fitted => fitted.remainder.size) == [0, 1]
}

test "a remainder can be poured into the next box" {
  var page = box("page", 40, 8, "one two three four five six"), pages = List<Text>()
  while not page.paragraphs.is_empty() {
    set = fit(linked([page]), typewriter)
    pages.push(shown(set))
    page.paragraphs = set.boxes[0].remainder
  }

  expect pages == ["one two", "three four", "five six"]
}
