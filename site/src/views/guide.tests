import test_tabs { css, role, wait }
import ../playing { applause, beat, begin_dance, clock, open_game, play, trust, whereabouts }

with test_tabs

test "a pause stops the music and the lion, and the beat goes on from where it stopped" {
  tab = begin_dance()
  play(tab, "space escape a .")
  wait(beat / 2)
  expect tab.is_visible(role(:dialog, "Paused")) and clock(tab) == "1:30"
  tab.click("Resume")
  play(tab, "space")
  expect applause(tab) == "30" and trust(tab) == "2"
}

test "leaving the tab pauses the dance, and the Space that resumes it doesn't leap" {
  tab = begin_dance()
  tab.hide()
  wait(2m)
  tab.show()
  expect tab.is_visible(role(:dialog, "Paused")) and clock(tab) == "1:30"
  tab.press("space")
  expect not tab.is_visible(role(:dialog)) and whereabouts(tab).starts_with("Head on middle 1,")
}

test "after the Pause button has been used, Space leaps and doesn't press it again" {
  tab = begin_dance()
  tab.click("Pause")
  tab.press("escape")
  play(tab, "space")
  expect not tab.is_visible(role(:dialog)) and applause(tab) == "10"
}

test "starting over forgets the show and the aim" {
  tab = begin_dance()
  play(tab, "space up,escape")
  tab.click("Start over")
  expect whereabouts(tab) == "Head on middle 1, partner on middle 0, aiming at middle 2"
  expect applause(tab) == "0" and not tab.is_visible(role(:dialog))
}

test "the guide opens from the first screen, and lists the keys" {
  tab = open_game()
  tab.click("How to dance")
  expect tab.has_text(css("dl.shortcuts"), "Hesitate")
  tab.click("Close")
  tab.click("Begin the dance")
  play(tab, "d escape")
  expect applause(tab) == "20"
  tab.click("Courses")
  expect tab.is_visible("Begin the dance") and not tab.is_visible(role(:dialog))
}

test "Esc pauses for someone who has just read that on the Pause button" {
  tab = begin_dance()
  tab.hover("Pause")
  wait(beat)
  tab.press("escape")
  expect tab.is_visible(role(:dialog, "Paused"))
}

test "holding Esc down leaves the dance paused" {
  tab = begin_dance()
  tab.key_down("escape")
  tab.key_repeat("escape")
  tab.key_up("escape")
  expect tab.is_visible(role(:dialog, "Paused"))
}

test "each press of Esc pauses or resumes, whichever button is at hand and however long it's held" {
  set_time_limit(2m)
  repeats = each(0, 3)
  tab = begin_dance()
  tab.resize(720, 480)
  for button in ["Mute", "Pause", "Blink", "Peer", "Hesitate", "Lift", "Leap"] {
    tab.hover(button)
    tab.focus(button)
    for should_pause in [true, false] {
      wait(beat)
      tab.key_down("escape")
      for _ in 0..repeats { tab.key_repeat("escape") }
      tab.key_up("escape")
      expect tab.is_visible(role(:dialog, "Paused")) == should_pause
    }
  }
}
