import test_tabs { BrowserTab, css }
import ./building { back_to_builder, build, dance_it, lay, listed, open_course, poles, ruling }
import ./playing { applause, four_and_a_lift, open_game, play, to_the_card }

with test_tabs

fn bests(tab: BrowserTab) -> List<Text> { tab.texts(css(".best")) }

fn win_four_poles(tab: BrowserTab) {
  dance_it(tab)
  play(tab, four_and_a_lift)
  back_to_builder(tab)
}

test "a course is kept as of its last edit, finished or not" {
  tab = build("0a")
  tab.type("Name", "Half done")
  tab.click("Fast")
  tab.reload()
  expect listed(tab) == ["Half done"] and tab.is_visible("A fast drum and 2 poles")
  open_course(tab, "Half done")
  expect poles(tab) == ["middle 0, height 0, partner", "middle 1, height 0, envelope, head"]
  expect tab.value("Name") == "Half done" and tab.attribute("Fast", "aria-pressed") == "true"
}

test "a best outlasts a reload and a new name, and Undo brings back one that an edit cleared" {
  set_time_limit(4m)
  tab = build("0000")
  tab.resize(390, 500)
  dance_it(tab)
  play(tab, "{four_and_a_lift} {to_the_card}")
  expect tab.texts(css(".total")) == ["580 applause"] and not tab.is_visible("Next course")
  expect tab.has_text(css(".goal"), "The next star takes 720.")
  tab.click("Back to the builder")
  expect bests(tab) == ["Best 580"] and ruling(tab) == "Ready"
  expect tab.is_visible("Two stars take 720, and three take 860.")

  tab.reload()
  expect tab.texts(css(".kept .best")) == ["Best 580"] and tab.count(css(".stars .lit")) == 1
  expect tab.stored(:local, "records") is none
  open_course(tab, "My course")
  tab.type("Name", "Four")
  expect bests(tab) == ["Best 580"]
  lay(tab, "middle", "..1")
  tab.click("Courses")
  expect bests(tab) == []
  open_course(tab, "Four")
  tab.click("Undo")
  expect bests(tab) == ["Best 580"]
  tab.click("Redo")
  expect bests(tab) == []
  tab.click("Undo")
  tab.reload()
  expect bests(tab) == ["Best 580"]
}

test "undoing a new name keeps a best that was set after it" {
  set_time_limit(2m)
  tab = build("0000")
  tab.resize(390, 500)
  tab.type("Name", "Four")
  win_four_poles(tab)
  tab.click("Undo")
  expect tab.value("Name") == "My course" and bests(tab) == ["Best 580"]
  tab.click("Undo")
  expect bests(tab) == []
  tab.click("Redo")
  expect bests(tab) == ["Best 580"]
}

test "a win isn't entered for a course that another tab has changed meanwhile" {
  set_time_limit(2m)
  tab = build("0000")
  other = open_game()
  open_course(other, "My course")
  tab.resize(390, 500)
  dance_it(tab)
  other.click("Fast")
  play(tab, "{four_and_a_lift} .")
  expect applause(tab) == "580" and bests(other) == []
}
