import test_tabs { BrowserTab, css, wait }
import ./building { back_to_builder, build, dance_it, lay, open_course, ruling }
import ./playing { applause, four_and_a_lift, open_game, play, to_the_card, trust, whereabouts }

with test_tabs

fn bests(tab: BrowserTab) -> List<Text> { tab.texts(css(".best")) }

fn win_four_poles(tab: BrowserTab) {
  dance_it(tab)
  play(tab, four_and_a_lift)
  back_to_builder(tab)
}

test "a best outlasts a reload and a new name, and Undo brings back one that an edit cleared" {
  set_time_limit(4m)
  tab = build("0000")
  tab.resize(390, 500)
  dance_it(tab)
  play(tab, "{four_and_a_lift} {to_the_card}")
  expect tab.texts(css(".total")) == ["580 applause"] and not tab.is_visible("Next course")
  expect tab.has_text(css(".goal"), "The next star takes 720.")
  tab.click("Back to the builder")
  expect bests(tab) == ["Best 580"] and ruling(tab) == "Ready"
  expect tab.is_visible("Two stars take 720, and three take 860.")

  tab.reload()
  expect tab.texts(css(".kept .best")) == ["Best 580"] and tab.count(css(".stars .lit")) == 1
  expect tab.stored(:local, "records") is none
  open_course(tab, "My course")
  tab.type("Name", "Four")
  expect bests(tab) == ["Best 580"]
  lay(tab, "middle", "..1")
  tab.click("Courses")
  expect bests(tab) == []
  open_course(tab, "Four")
  tab.click("Undo")
  expect bests(tab) == ["Best 580"]
  tab.click("Redo")
  expect bests(tab) == []
  tab.click("Undo")
  tab.reload()
  expect bests(tab) == ["Best 580"]
}

test "undoing a new name keeps a best that was set after it" {
  set_time_limit(2m)
  tab = build("0000")
  tab.resize(390, 500)
  tab.type("Name", "Four")
  win_four_poles(tab)
  tab.click("Undo")
  expect tab.value("Name") == "My course" and bests(tab) == ["Best 580"]
  tab.click("Undo")
  expect bests(tab) == []
  tab.click("Redo")
  expect bests(tab) == ["Best 580"]
}

test "a win isn't entered for a course that another tab has changed meanwhile" {
  set_time_limit(2m)
  tab = build("0000")
  other = open_game()
  open_course(other, "My course")
  tab.resize(390, 500)
  dance_it(tab)
  other.click("Fast")
  play(tab, "{four_and_a_lift} .")
  expect applause(tab) == "580" and bests(other) == []
}

test "a built course is danced to its own drum, and can be started over" {
  set_time_limit(2m)
  tab = build("..0000000")
  tab.click("Fast")
  dance_it(tab)
  for _ in 0..3 {
    tab.press("space")
    wait(600ms)
  }

  expect trust(tab) == "3" and whereabouts(tab).starts_with("Head on middle 6,")
  tab.press("escape")
  tab.click("Start over")
  expect whereabouts(tab) == "Head on middle 3, partner on middle 2, aiming at middle 4"
  tab.press("escape")
  tab.click("Courses")
  tab.click("Begin the dance")
  expect whereabouts(tab) == "Head on middle 1, partner on middle 0, aiming at middle 2"
}

test "with the keyboard alone, a course can be named, built and danced" {
  set_time_limit(2m)
  tab = open_game()
  tab_to(tab, "Build a course", key: "shift+tab")
  tab.press("enter")
  tab.press("enter")
  tab_to(tab, "Name")
  tab.press("ctrl+a")
  for letter in "a sad fall".chars {
    tab.press(if letter == ' ' { "space" } else { "{letter}" })
  }

  expect tab.value("Name") == "a sad fall" and tab.count(css(".spot span")) == 0
  tab_to(tab, css("#spot-middle-0"))
  for key in "0 right 0 right 0 right 0".split(' ') { tab.press(key) }

  expect ruling(tab) == "Ready"
  tab_to(tab, "Dance it")
  tab.press("space")
  expect whereabouts(tab).starts_with("Head on middle 1,") and applause(tab) == "0"
  play(tab, "{four_and_a_lift} .")
  expect applause(tab) == "580"
}

fn tab_to(tab: BrowserTab, target: Str, key: Str = "tab") {
  for _ in 0..20 {
    if not tab.is_focused(target) { tab.press(key) }
  }

  expect tab.is_focused(target)
}
