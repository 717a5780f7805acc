const at_12 = Scale { body: 12, minimum: 8 }

test "a style's size is the body's times its ratio" {
  expect Style { font: "" }.size(at_12) == 12
  expect Style { font: "", ratio: 1.618 }.size(at_12) == 19.416
  expect Style { font: "", ratio: 1.333 }.size(Scale { body: 10.5, minimum: 8 }) == 13.997
}

test "a caption stops shrinking at the minimum" {
  caption = Style { font: "", ratio: 0.75 }
  expect caption.size(at_12) == 9
  expect caption.size(Scale { body: 10, minimum: 8 }) == 8
}

test "tightening goes evenly from the usual spacing to the tightest" {
  style = Style { font: "", spacing: Spacing { usual: 1.5, tightest: 1 } }
  expect style.line_height(at_12, 0) == 18
  expect style.line_height(at_12, 25) == 16.5
  expect style.line_height(at_12, fully_tight) == 12
}

test "the gap above a paragraph follows its size" {
  expect Style { font: "", ratio: 2, space_before: 0.5 }.gap(at_12) == 12
}

test "the largest numbers don't overflow" {
  spacing = Spacing { usual: 100, tightest: 0.001 }
  style = Style { font: "", ratio: 100, spacing, space_before: 100 }
  scale = Scale { body: 100_000_000, minimum: 1 }
  expect style.line_height(scale, 0) == 1_000_000_000_000
  expect style.line_height(scale, fully_tight) == 10_000_000
  expect style.gap(scale) == 1_000_000_000_000
}
