import test_tabs { TestColor, css, open_tab, wait }

with test_tabs

test "the poles are drawn where the course has them" {
  tab = open_tab("/")
  wait(100ms)
  plate = TestColor { r: 0xf2, g: 0xc4, b: 0x6b, a: 255 }

  // A centimeter is 4/3 of a pixel, and the head's pole is 38% of the way across.
  expect tab.color_at(css("canvas"), 593.0, 500.0) == plate
  expect tab.color_at(css("canvas"), 646.0, 500.0) != plate
}
