import test_tabs { BrowserTab, css, wait }
import ../building { build, lay, spot }
import ../draw/ink
import ../playing { pixel_color, plate_color }

with test_tabs

// The color at that many centimeters above the middle lane's ground, over a column of the plan. At
// 1280 by 800 the two line up, with 0.7 of a pixel to a centimeter.
fn color_over(tab: BrowserTab, column: Int, height: F64) -> Text {
  wait(300ms)
  (frame, under) = (tab.bounding_box(css("canvas")), tab.bounding_box(spot("middle {column}")))
  x = under.x + under.width / 2.0 - frame.x
  pixel_color(tab, (x, frame.height - 0.7 * (55.0 + height)))
}

test "the picture shows each edit, and scrolls with the plan" {
  set_time_limit(2m)
  tab = build("0000.0")
  expect color_over(tab, 5, 100.0) == plate_color and color_over(tab, 4, 100.0) != plate_color
  lay(tab, "middle", ".....9")
  expect color_over(tab, 5, 217.0) == plate_color and color_over(tab, 5, 100.0) != plate_color
  tab.press("e")
  expect color_over(tab, 5, 228.0) == ink.red

  for key in ["end", "3"] { tab.press(key) }
  expect color_over(tab, 59, 139.0) == plate_color and color_over(tab, 58, 139.0) != plate_color
}

test "the drum brings its own sky and lion" {
  set_time_limit(2m)
  tab = build("0000")
  var skies = Set<Text>(), lions = Set<Text>()
  for drum in ["Slow", "Medium", "Fast"] {
    tab.click(drum)
    skies.add(color_over(tab, 9, 380.0))
    lions.add(color_over(tab, 0, 175.0))
  }

  expect skies.size == 3 and lions.size == 3
}
