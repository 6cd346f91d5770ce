// Other tests know an organ's mark by its class. These work out what the style sheet makes of that.
import ./drawing

test "the thick stretch of an unobserved stem is dashed too" {
  rules = drawing.shapes.text().lines()
  expect rules.any(rule => rule.contains(".unobserved .swelling") and rule.contains("dasharray"))
}
