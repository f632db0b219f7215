import test_tabs { wait }
import ./playing { applause, beat, begin_dance, whereabouts }

with test_tabs

test "a held key leaps once, and so does a double click" {
  tab = begin_dance()
  tab.key_down("space")
  wait(beat)
  tab.key_repeat("space")
  tab.key_up("space")
  wait(beat)
  tab.double_click("Leap")
  expect whereabouts(tab).starts_with("Head on middle 3,")
}

test "Enter presses a move's button" {
  tab = begin_dance()
  tab.press_in("Blink", "enter")
  wait(beat)
  expect applause(tab) == "60"
}
