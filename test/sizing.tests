import textfit { Group, HeldBack, Paragraph, Style, TextBox, fit, fit_all, sizes_between }
import ./helpers { box, linked, solid, typewriter }

test "text with room to spare gets the largest size, and nothing holds it back" {
  roomy = fit(linked([box("a", 500, 500, "Hello")]), typewriter)
  expect roomy.size == 20 and roomy.held_back is none
}

test "linked boxes share the size of the fullest, which is named" {
  cards = [
    box("short", 60, 30, "Tea"),
    box("long", 60, 30, "Tea and two scones"),
    box("middling", 60, 30, "Tea and cake"),
  ]

  expect cards.map(card => fit(linked([card]), typewriter).size) == [20, 12, 15]
  row = fit(linked(cards), typewriter)
  expect row.size == 12
  expect row.held_back == HeldBack { index: 1, name: "long", size: 13, obstacle: :too_tall }
  expect row.held_back?.text() == "long is too tall at 13"
}

test "of two boxes that hold a group back equally, the first is named" {
  boxes = [box("a", 99, 15, "x"), box("b", 99, 10, "x"), box("c", 99, 10, "x")]
  expect fit(linked(boxes), typewriter).held_back?.name == "b"
}

test "a long word isn't split to gain a size" {
  badge = fit(linked([box("name", 60, 500, "Al Featherstone")]), typewriter)
  expect badge.size == 10
  expect badge.held_back?.text() == "\"Featherstone\" is too wide for name at 11"
}

test "a heading holds the body back by its ratio" {
  paragraphs = [Paragraph("Heading", Style { ..solid, ratio: 2 }), Paragraph("Body", solid)]
  card = TextBox { name: "card", width: 70, height: 500, paragraphs }
  expect fit(linked([card]), typewriter).size == 10
}

test "text that fits no size gets the minimum, and its box is named" {
  tiny = fit(linked([box("fine", 99, 99, "x"), box("tiny", 99, 7, "x")]), typewriter)
  expect tiny.size == 8
  expect tiny.held_back == HeldBack { index: 1, name: "tiny", size: 8, obstacle: :too_tall }
}

test "sizes can be in any order, and repeated" {
  group = Group { boxes: [box("a", 99, 13, "x")], sizes: [10.5, 24, 9, 14, 10.5, 14] }
  chosen = fit(group, typewriter)
  expect chosen.size == 10.5 and chosen.held_back?.size == 14
}

test "the largest size is found even if smaller ones don't fit" {
  hinted =
    fit(linked([box("a", 50, 50, "x")]), (_, _, size) => if size == 19.0 { 50.0 } else { 51.0 })
  expect hinted.size == 19
}

test "a box that fitted a larger size is tried again at a smaller one" {
  boxes = [box("a", 50, 50, "a"), box("b", 50, 19, "b")]
  hinted =
    fit(linked(boxes), (text, _, size) => if text == "a" and size == 19.0 { 51.0 } else { 50.0 })
  expect hinted.size == 18 and hinted.held_back?.name == "a"
}

test "a cut is always blamed on a box, even if the measuring function changes its answer" {
  honest_calls = each(0..4)
  var calls = 0
  fickle = fit(Group { boxes: [box("a", 50, 50, "x")], sizes: [8, 9] }, (_, _, _) => {
    calls += 1
    if calls <= honest_calls { 1.0 } else { 99.0 }
  })

  expect fickle.is_complete() or (fickle.size == 8 and fickle.held_back?.name == "a")
}

test "a group with no boxes or no text gets the largest size" {
  expect fit(linked([]), typewriter).size == 20
  expect fit(linked([box("empty", 0, 0, "")]), typewriter).size == 20
}

test "each group has its own size, and its own box to blame" {
  title = Group { boxes: [box("title", 200, 30, "Menu")], sizes: [24, 36] }
  cards = linked([box("left", 99, 99, "Tea"), box("right", 99, 12, "Cake")])
  fits = fit_all([title, cards], typewriter)
  expect fits.map(fitted => fitted.size) == [24, 12]
  expect fits.filter_map(fitted => fitted.held_back?.name) == ["title", "right"]
}

test "a range of sizes has both of its ends" {
  expect sizes_between(8, 9.5, step: 0.5) == [8, 8.5, 9, 9.5]
  expect sizes_between(8, 13, step: 2) == [8, 10, 12, 13]
  expect sizes_between(8, 8) == [8]
}

test "a step that's larger than the range leaves just its ends" {
  expect sizes_between(0.001, 100_000_000, step: 100_000_000) == [0.001, 100_000_000]
}

test "no groups give no results, and one group's failure fails them all" {
  expect fit_all([], typewriter).is_empty()

  groups = [linked([box("a", 50, 50, "x")]), linked([box("b", 50, 50, "?")])]
  expect fit_all(groups, (text, _, _) => if text == "?" {
    -1.0
  } else {
    1.0
  }) fails textfit.BadMeasurement { text: "?", font: "mono", size: 20 }
}
