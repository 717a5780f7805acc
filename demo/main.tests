test "each row of the slide fits, and says what held it back" {
  notes = textfit.fit_all([title(), cards(), badges()], helvetica.measure).map(describe)
  expect notes == [
    "Size 40, 0% tightened: title is too tall at 44.",
    "Size 20.5, 95% tightened: Grind your own mirror is too tall at 21.",
    "Size 21, 0% tightened: \"Venkataraghavan\" is too wide for Priya Venkataraghavan at 22.",
  ]
}
