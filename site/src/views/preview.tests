import test_tabs { BrowserTab, css, wait }
import ../building { build, lay, spot }
import ../draw/ink

with test_tabs

const plate = "#f2c46b"

// The color at that many centimeters above the middle lane's ground, over a column of the plan. At
// 1280 by 800 the two line up, with 0.7 of a pixel to a centimeter.
fn color_over(tab: BrowserTab, column: Int, height: F64) -> Text {
  wait(300ms)
  (frame, under) = (tab.bounding_box(css("canvas")), tab.bounding_box(spot("middle {column}")))
  x = under.x + under.width / 2.0 - frame.x
  color = tab.color_at(css("canvas"), x, frame.height - 0.7 * (55.0 + height))
  "#{color.r.hex(2)}{color.g.hex(2)}{color.b.hex(2)}"
}

test "the picture shows each edit, and scrolls with the plan" {
  set_time_limit(2m)
  tab = build("0000.0")
  expect color_over(tab, 5, 100.0) == plate and color_over(tab, 4, 100.0) != plate
  lay(tab, "middle", ".....9")
  expect color_over(tab, 5, 217.0) == plate and color_over(tab, 5, 100.0) != plate
  tab.press("e")
  expect color_over(tab, 5, 228.0) == ink.red

  for key in ["end", "3"] { tab.press(key) }
  expect color_over(tab, 59, 139.0) == plate and color_over(tab, 58, 139.0) != plate
}

test "the drum brings its own sky and lion" {
  set_time_limit(2m)
  tab = build("0000")
  var skies = Set<Text>(), lions = Set<Text>()
  for drum in ["Slow", "Medium", "Fast"] {
    tab.click(drum)
    skies.add(color_over(tab, 9, 380.0))
    lions.add(color_over(tab, 0, 175.0))
  }

  expect skies.size == 3 and lions.size == 3
}
