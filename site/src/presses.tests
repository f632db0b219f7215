import test_tabs { wait }
import ./playing { beat, open_game, play, trust, whereabouts }

with test_tabs

// On the phone, Leap appears just where Begin was.
test "a double click on Begin or Resume doesn't leap" {
  set_time_limit(2m)
  (width, height) = each((1280, 800), (390, 700))
  tab = open_game()
  tab.resize(width, height)
  tab.double_click("Begin the dance")
  expect whereabouts(tab).starts_with("Head on middle 1,") and trust(tab) == "0"
  play(tab, "space space space")
  tab.press("escape")
  tab.double_click("Resume")
  expect whereabouts(tab).starts_with("Head on middle 4,") and trust(tab) == "3"
}

test "a double tap on Begin doesn't leap, and each tap on Leap after it does, once" {
  set_time_limit(2m)
  tab = open_game()
  tab.resize(390, 700)
  begin = tab.bounding_box("Begin the dance")
  tab.tap("Begin the dance")
  wait(150ms)
  leap = tab.bounding_box("Leap")
  tab.finger_down(
    "Leap",
    begin.x + begin.width / 2.0 - leap.x,
    begin.y + begin.height / 2.0 - leap.y,
  )
  tab.finger_up()
  expect whereabouts(tab).starts_with("Head on middle 1,")
  wait(beat - 150ms)
  for pole in ["middle 2", "middle 3"] {
    tab.tap("Leap")
    wait(beat)
    expect whereabouts(tab).starts_with("Head on {pole},")
  }

  expect trust(tab) == "2"
}
