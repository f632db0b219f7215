// "Watch it", which replays the game's own dance of a built course.
import test_tabs { css, wait }
import ./building { back_to_builder, build, follow_advice, ruling, start_from_copy, try_from }
import ./playing { applause, clock, four_and_a_lift, open_game, play, to_the_card, whereabouts }

with test_tabs

test "Watch it replays three stars and sets no record, and the advice then earns two" {
  set_time_limit(4m)
  tab = open_game()
  tab.resize(390, 500)
  start_from_copy(tab, "Temple Courtyard")
  expect ruling(tab) == "Ready"
  tab.click("Watch it")
  expect tab.name_of(css(".stars")) == "3 of 3 stars" and tab.has_text(css(".goal"), "no record")
  wait(3100ms)
  expect clock(tab) == "0:03" and applause(tab) != "0"
  tab.press_in("Replay position", "end")
  expect tab.texts(css(".total")) == ["{applause(tab)} applause"]
  tab.click("Put the card away")
  expect not tab.is_visible("Back to the builder")
  tab.click("Bring the card back")
  tab.click("Back to the builder")
  expect tab.count(css(".best")) == 0

  tab.click("Watch it")
  tab.click("Dance it")
  follow_advice(tab)
  play(tab, to_the_card)
  expect tab.name_of(css(".stars")) == "2 of 3 stars" and tab.is_visible("Dance again")
  tab.click("Courses")
  expect tab.count(css(".kept .lit")) == 2 and tab.stored(:local, "records") is none
}

test "after a trial, Watch it and its Dance it both go from the course's own start" {
  set_time_limit(2m)
  tab = build("000000")
  tab.resize(390, 500)
  try_from(tab, "middle 4")
  back_to_builder(tab)
  tab.click("Watch it")
  expect tab.name_of(css(".stars")) == "3 of 3 stars"
  expect tab.texts(css(".total, .goal"))
    == ["930 applause", "This is the game's own dance, and sets no record."]

  tab.click("Dance it")
  expect whereabouts(tab).starts_with("Head on middle 1, partner on middle 0,")
  play(tab, "{four_and_a_lift} {to_the_card}")
  expect tab.texts(css(".total")) == ["640 applause"]
  expect tab.has_text(css(".goal"), "The next star takes 770.")
  tab.click("Back to the builder")
  expect tab.texts(css(".best")) == ["Best 640"]
}

test "a course in the last four columns is judged and watched like any other" {
  set_time_limit(2m)
  empty = ".".repeat(56)
  tab = build(empty + "00.0", near: empty + "..a")
  expect ruling(tab) == "Ready" and tab.is_visible("Two stars take 770, and three take 920.")
  tab.click("Watch it")
  expect tab.texts(css(".total")) == ["930 applause"]
  expect tab.texts(css("tbody tr")) == [
    "Footwork 1 10", "Lift 1 200", "Blink 1 60", "Peer 1 60", "Hesitate 1 20", "Red envelope 1 80",
    "Lettuce 1 500",
  ]
}
