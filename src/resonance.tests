// Neighboring curves approximate one function, so a mistyped coefficient shows as a jump.
test "the curves for a half-day orbit meet where one takes over from another" {
  for index, low in cubics(low_g, 0.65) { expect low.is_near(cubics(high_g, 0.65)[index], 0.01) }
  expect cubic(g520_curve(0.65), 0.65).is_near(cubic(g520_curve(0.66), 0.65), 0.01)
  expect g520_curve(0.65) != g520_curve(0.66)
}
