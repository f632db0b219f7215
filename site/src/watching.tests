// "Watch it", which replays the game's own dance of a built course.
import test_tabs { css, wait }
import ./building { follow_advice, ruling, start_from_copy }
import ./playing { applause, clock, open_game, play, to_the_card }

with test_tabs

test "Watch it replays three stars and sets no record, and the advice then earns two" {
  set_time_limit(4m)
  tab = open_game()
  tab.resize(390, 500)
  start_from_copy(tab, "Temple Courtyard")
  expect ruling(tab) == "Ready"
  tab.click("Watch it")
  expect tab.name_of(css(".stars")) == "3 of 3 stars" and tab.has_text(css(".goal"), "no record")
  wait(3100ms)
  expect clock(tab) == "0:03" and applause(tab) != "0"
  tab.press_in("Replay position", "end")
  expect tab.texts(css(".total")) == ["{applause(tab)} applause"]
  tab.click("Put the card away")
  expect not tab.is_visible("Back to the builder")
  tab.click("Bring the card back")
  tab.click("Back to the builder")
  expect tab.count(css(".best")) == 0

  tab.click("Watch it")
  tab.click("Dance it")
  follow_advice(tab)
  play(tab, to_the_card)
  expect tab.name_of(css(".stars")) == "2 of 3 stars" and tab.is_visible("Dance again")
  tab.click("Courses")
  expect tab.count(css(".kept .lit")) == 2 and tab.stored(:local, "records") is none
}
