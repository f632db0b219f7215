import test_tabs { wait }
import ../playing { color_at, open_game, plate_color, start }

with test_tabs

test "the poles are drawn where the course has them" {
  tab = open_game()
  wait(500ms)
  expect color_at(tab, (160.0, 100.0), start) == plate_color
    and color_at(tab, (560.0, 113.0), start) == plate_color
  expect color_at(tab, (200.0, 100.0), start) != plate_color
    and color_at(tab, (480.0, 113.0), start) != plate_color
}
