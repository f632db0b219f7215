import test_tabs { BrowserTab, css, wait }
import ../playing { applause, beat, begin_dance, open_game, play, trust, whereabouts }

with test_tabs

fn setting(tab: BrowserTab) -> Text { tab.texts(css("#delay")).join("") }

test "the sound delay starts at 0, goes to 400 in tens, and is kept" {
  tab = open_game()
  tab.click("How to dance")
  expect setting(tab) == "0 ms"
  for (key, shown) in [("right", "10 ms"), ("end", "400 ms"), ("left", "390 ms")] {
    tab.press_in("Sound delay", key)
    expect setting(tab) == shown
  }

  tab.type("Sound delay", "200")
  tab.reload()
  tab.click("How to dance")
  expect setting(tab) == "200 ms" and tab.value("Sound delay") == "200"
}

test "a saved delay that the slider couldn't give counts as 0" {
  tab = open_game()
  for (saved, shown) in [("30", "30 ms"), ("410", "0 ms"), ("-10", "0 ms"), ("205", "0 ms")] {
    tab.store(:local, "sound_delay", saved)
    tab.reload()
    tab.click("How to dance")
    expect setting(tab) == shown
  }
}

test "whatever the sound delay, the same presses make the same dance and the same applause" {
  set_time_limit(2m)
  tab = begin_dance()
  tab.resize(390, 500)
  tab.press("escape")
  tab.type("Sound delay", each("0", "200", "400"))
  tab.click("Start over")
  play(tab, "a space space")
  wait(beat - 200ms)
  play(tab, "space")

  // That's 60 for the blink and 30 for two steady leaps. The third was early.
  expect whereabouts(tab).starts_with("Head on middle 4,")
  expect applause(tab) == "90" and trust(tab) == "1"
}
