test "each row of the slide fits, and says what held it back" {
  notes = textfit.fit_all([title(), cards(), story(), badges()], helvetica.measure).map(describe)
  expect notes == [
    "Size 40, 0% tightened: title is too tall at 44.",
    "Size 20.5, 95% tightened: Grind your own mirror is too tall at 21.",
    "Size 21, 92% tightened: story is too tall at 22.",
    "Size 21, 0% tightened: \"Venkataraghavan\" is too wide for Priya Venkataraghavan at 22.",
  ]
}

test "the second heading starts the second column, and would be stranded without its mark" {
  kept = textfit.fit(story(), helvetica.measure).boxes[0]
  expect kept.further_frames[0].lines[0].text == "If it's cloudy"

  var unmarked = story()
  unmarked.boxes[0].paragraphs[2] =
    Paragraph("If it's cloudy", Style { ..heading, keep_with_next: false })
  expect textfit.fit(unmarked, helvetica.measure).boxes[0].lines.last()?.text == "If it's cloudy"
}

test "the shop's card is cut, and ends in an ellipsis" {
  cut = textfit.fit(shop(), helvetica.measure)
  expect cut.boxes[0].lines.map(line => line.has_added_ellipsis) == [false, true]
  expect describe(cut)
    == "Size 18, 0% tightened: shop is too tall at 18. "
      + "Left out of shop: secondhand eyepieces. Members pay a tenth less."

  drawn = draw(shop().boxes[0].own_frame(), cut.boxes[0].frames()[0], 0, 0)
  expect drawn.text().contains("postcards of the dome and…</text></g>")
}
