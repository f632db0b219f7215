// The dance's rules as the page plays them, and which course is on the stage.
import test_tabs { css, wait }
import ./building { build, dance_it, lay, start_afresh, try_from }
import ./draw/ink
import ./playing {
  advice, applause, beat, begin_dance, choose_course, chosen_courses, clock, color_at, leap_every,
  on_to_the_lettuce, open_game, play, to_the_card, to_the_gap, trust, whereabouts,
}

with test_tabs

test "leaps on the beat earn trust, applause and then a lift" {
  set_time_limit(2m)
  tab = begin_dance()
  play(tab, "space space space")
  expect whereabouts(tab) == "Head on middle 4, partner on middle 3, aiming at middle 5"
  expect applause(tab) == "60" and trust(tab) == "3" and tab.is_disabled("Lift")
  play(tab, "space")
  tab.click("Lift")
  play(tab, ". .")
  expect applause(tab) == "140" and trust(tab) == "1" and clock(tab) == "1:26"

  // A lift runs into a third beat. Its button is locked again by then, and still has the focus.
  play(tab, ". space")
  expect trust(tab) == "2"
}

test "a leap between beats loses trust, and earns nothing" {
  tab = begin_dance()
  play(tab, "space space")
  wait(beat / 2)
  play(tab, "space")
  expect applause(tab) == "30" and trust(tab) == "1"
}

test "on Moon Ladder, a leap on the beat is made while a late great leap is still in the air" {
  set_time_limit(2m)
  tab = open_game()
  choose_course(tab, "Moon Ladder")
  tab.click("Begin the dance")
  tab.resize(390, 500)
  for _ in 0..6 {
    for key in ["left", "left", "space"] { tab.press(key) }
    wait(600ms)
  }

  wait(100ms)
  for key in ["right", "right", "space"] { tab.press(key) }
  expect whereabouts(tab).starts_with("Head on middle 5,") and trust(tab) == "4"
  wait(500ms)
  for key in ["right", "down", "space"] { tab.press(key) }
  expect whereabouts(tab).starts_with("Head on middle 7,") and trust(tab) == "5"
}

test "a glowing gesture is worth three, a repeat nothing, and Space still leaps after a click" {
  set_time_limit(2m)
  tab = begin_dance()
  expect tab.name_of(css(".wanted")) == "Blink"
  for _ in 0..2 {
    tab.click("Blink")
    wait(beat)
    expect applause(tab) == "60"
      and tab.is_visible("Suspense ×2")
      and tab.count(css(".wanted")) == 0
  }

  play(tab, "s . d . space")
  expect applause(tab) == "110" and tab.is_visible("Suspense ×4")
}

test "at the gap the partner signals and holds on, until the head leaves them a pole" {
  set_time_limit(2m)
  tab = begin_dance()
  head = (1040.0, 139.0)
  bubble = (876.0, 299.0)
  play(tab, "{to_the_gap} space .")
  expect whereabouts(tab) == "Head on middle 13, partner on middle 12, aiming at middle 16"
  expect advice(tab).starts_with("Your partner has no footing!")

  // The aimed pole flashes on the beat, so its colors are read between beats.
  wait(600ms)
  expect color_at(tab, (1280.0, 139.0), head) == ink.red
    and color_at(tab, bubble, head) == "#ff4d5e"

  play(tab, "right")
  expect color_at(tab, (1360.0, 139.0), head) == "#ffffff"
    and color_at(tab, (1258.0, 139.0), head) == ink.jade
  expect color_at(tab, bubble, head) != "#ff4d5e"
  play(tab, "space")
  expect whereabouts(tab).starts_with("Head on middle 17, partner on middle 16")
}

test "the chosen course is the one that's danced, to its own drum" {
  tab = open_game()
  choose_course(tab, "Moon Ladder")
  expect chosen_courses(tab) == ["Moon Ladder"]
  tab.click("Begin the dance")
  leap_every(tab, 600ms, 3)
  expect trust(tab) == "3"
}

test "a built course is danced to its own drum, and can be started over" {
  set_time_limit(2m)
  tab = build("..0000000")
  tab.click("Fast")
  dance_it(tab)
  leap_every(tab, 600ms, 3)
  expect trust(tab) == "3" and whereabouts(tab).starts_with("Head on middle 6,")
  tab.press("escape")
  tab.click("Start over")
  expect whereabouts(tab) == "Head on middle 3, partner on middle 2, aiming at middle 4"
  tab.press("escape")
  tab.click("Courses")
  tab.click("Begin the dance")
  expect whereabouts(tab) == "Head on middle 1, partner on middle 0, aiming at middle 2"
}

test "the chosen course outlasts a trial, and nothing of the trial is left in its dance" {
  set_time_limit(2m)
  tab = open_game()
  tab.resize(390, 500)
  choose_course(tab, "Harbor Bridge")
  start_afresh(tab)
  lay(tab, "middle", "000000")
  try_from(tab, "middle 4")
  tab.press("escape")
  expect tab.is_visible("Back to the builder")
  tab.click("Courses")
  expect chosen_courses(tab) == ["Harbor Bridge"]

  tab.click("Begin the dance")
  leap_every(tab, 660ms, 3)
  expect whereabouts(tab) == "Head on middle 4, partner on middle 3, aiming at far 5"
  expect trust(tab) == "3" and applause(tab) == "60"
  tab.press("escape")
  expect tab.is_visible("Resume") and not tab.is_visible("Back to the builder")
}

test "Next course begins the next one, which is then the chosen course" {
  set_time_limit(4m)
  tab = begin_dance()
  tab.resize(390, 500)
  play(tab, "{to_the_gap} {on_to_the_lettuce} f {to_the_card}")
  tab.click("Next course")
  leap_every(tab, 660ms, 3)
  expect whereabouts(tab) == "Head on middle 4, partner on middle 3, aiming at far 5"
  expect trust(tab) == "3"
  tab.press("escape")
  tab.click("Courses")
  expect chosen_courses(tab) == ["Harbor Bridge"]
}
