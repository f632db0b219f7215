import test_tabs
import ../playing { applause, begin_dance, play }

with test_tabs

test "muting is remembered, and Space doesn't undo it" {
  tab = begin_dance()
  tab.click("Mute")
  play(tab, "space")
  expect applause(tab) == "10"
  tab.reload()
  tab.click("Begin the dance")
  tab.click("Turn the sound on")
  expect tab.is_visible("Mute")
}
