import test_tabs { css, wait }
import ./draw/ink
import ./playing {
  advice, applause, beat, begin_dance, clock, color_at, open_game, plate_color, play, start,
  to_the_gap, trust, whereabouts,
}

with test_tabs

test "the poles are drawn where the course has them" {
  tab = open_game()
  wait(500ms)
  expect color_at(tab, (160.0, 100.0), start) == plate_color
    and color_at(tab, (560.0, 113.0), start) == plate_color
  expect color_at(tab, (200.0, 100.0), start) != plate_color
    and color_at(tab, (480.0, 113.0), start) != plate_color
}

test "leaps on the beat earn trust, applause and then a lift" {
  set_time_limit(2m)
  tab = begin_dance()
  play(tab, "space space space")
  expect whereabouts(tab) == "Head on middle 4, partner on middle 3, aiming at middle 5"
  expect applause(tab) == "60" and trust(tab) == "3" and tab.is_disabled("Lift")
  play(tab, "space")
  tab.click("Lift")
  play(tab, ". .")
  expect applause(tab) == "140" and trust(tab) == "1" and clock(tab) == "1:26"

  // A lift runs into a third beat. Its button is locked again by then, and still has the focus.
  play(tab, ". space")
  expect trust(tab) == "2"
}

test "a leap between beats loses trust, and earns nothing" {
  tab = begin_dance()
  play(tab, "space space")
  wait(beat / 2)
  play(tab, "space")
  expect applause(tab) == "30" and trust(tab) == "1"
}

test "on Moon Ladder, a leap on the beat is made while a late great leap is still in the air" {
  set_time_limit(2m)
  tab = open_game()
  tab.click(css(".courses button", showing: "Moon Ladder"))
  tab.click("Begin the dance")
  tab.resize(390, 500)
  for _ in 0..6 {
    for key in ["left", "left", "space"] { tab.press(key) }
    wait(600ms)
  }

  wait(100ms)
  for key in ["right", "right", "space"] { tab.press(key) }
  expect whereabouts(tab).starts_with("Head on middle 5,") and trust(tab) == "4"
  wait(500ms)
  for key in ["right", "down", "space"] { tab.press(key) }
  expect whereabouts(tab).starts_with("Head on middle 7,") and trust(tab) == "5"
}

test "a held key leaps once, and so does a double click" {
  tab = begin_dance()
  tab.key_down("space")
  wait(beat)
  tab.key_repeat("space")
  tab.key_up("space")
  wait(beat)
  tab.double_click("Leap")
  expect whereabouts(tab).starts_with("Head on middle 3,")
}

test "the arrow keys steer to an envelope, which is then gone" {
  set_time_limit(2m)
  tab = begin_dance()
  wait(beat)
  expect color_at(tab, (341.0, 155.0), start) == ink.red
  play(tab, "space space up,space")
  expect whereabouts(tab).starts_with("Head on far 4, partner on middle 3")
  expect applause(tab) == "140"
  play(tab, "space space space . .")
  expect color_at(tab, (341.0, 155.0), (640.0, 126.0)) != ink.red
}

test "the pointer aims at a pole, and a press leaps to it" {
  tab = begin_dance()
  tab.point_at(css("canvas"), 460.0, 545.0)
  expect whereabouts(tab) == "Head on middle 1, partner on middle 0, aiming at near 1"
  tab.pointer_down()
  tab.pointer_up()
  expect whereabouts(tab).starts_with("Head on near 1, partner on middle 1")
}

test "a finger leaps to the pole that it touches, even if the touch is interrupted" {
  tab = begin_dance()
  tab.finger_down(css("canvas"), 515.0, 455.0)
  tab.cancel_touch()
  expect whereabouts(tab) == "Head on far 1, partner on middle 1, aiming at middle 2"
}

test "Enter presses a move's button" {
  tab = begin_dance()
  tab.press_in("Blink", "enter")
  wait(beat)
  expect applause(tab) == "60"
}

test "a glowing gesture is worth three, a repeat nothing, and Space still leaps after a click" {
  set_time_limit(2m)
  tab = begin_dance()
  expect tab.name_of(css(".wanted")) == "Blink"
  for _ in 0..2 {
    tab.click("Blink")
    wait(beat)
    expect applause(tab) == "60"
      and tab.is_visible("Suspense ×2")
      and tab.count(css(".wanted")) == 0
  }

  play(tab, "s . d . space")
  expect applause(tab) == "110" and tab.is_visible("Suspense ×4")
}

test "at the gap the partner signals and holds on, until the head leaves them a pole" {
  set_time_limit(2m)
  tab = begin_dance()
  head = (1040.0, 139.0)
  bubble = (876.0, 299.0)
  play(tab, "{to_the_gap} space .")
  expect whereabouts(tab) == "Head on middle 13, partner on middle 12, aiming at middle 16"
  expect advice(tab).starts_with("Your partner has no footing!")

  // The aimed pole flashes on the beat, so its colors are read between beats.
  wait(600ms)
  expect color_at(tab, (1280.0, 139.0), head) == ink.red
    and color_at(tab, bubble, head) == "#ff4d5e"

  play(tab, "right")
  expect color_at(tab, (1360.0, 139.0), head) == "#ffffff"
    and color_at(tab, (1258.0, 139.0), head) == ink.jade
  expect color_at(tab, bubble, head) != "#ff4d5e"
  play(tab, "space")
  expect whereabouts(tab).starts_with("Head on middle 17, partner on middle 16")
}

test "muting is remembered, and Space doesn't undo it" {
  tab = begin_dance()
  tab.click("Mute")
  play(tab, "space")
  expect applause(tab) == "10"
  tab.reload()
  tab.click("Begin the dance")
  tab.click("Turn the sound on")
  expect tab.is_visible("Mute")
}

test "random use doesn't break the page" {
  set_time_limit(4m)
  tab = begin_dance()
  tab.resize(720, 480)
  tab.run_random_steps(40)
}

test "a phone shows the way to begin without scrolling, whichever way it's held" {
  tab = open_game()
  for (width, height) in [(390, 700), (700, 390)] {
    tab.resize(width, height)
    button = tab.bounding_box("Begin the dance")
    expect button.y + button.height <= F64(height) and not tab.overflows_horizontally(css("html"))
  }
}
