import test_tabs { css, role }
import ../building {
  build, dance_it, fill_shelf, lay, listed, poles, ruling, start_afresh, start_from_copy,
}
import ../playing { applause, on_to_the_lettuce, open_game, play, to_the_gap }

with test_tabs

test "a copy of Temple Courtyard dances as it does, and has a record of its own" {
  set_time_limit(4m)
  tab = open_game()
  old_record = `{"best":{"temple":{"applause":900,"stars":1}}}`
  tab.store(:local, "records", old_record)
  tab.resize(390, 500)
  start_from_copy(tab, "Temple Courtyard")
  expect tab.value("Name") == "Copy of Temple Courtyard" and tab.count(css(".best")) == 0
  dance_it(tab)
  play(tab, "{to_the_gap} {on_to_the_lettuce} f .")
  expect applause(tab) == "1,390"
  tab.reload()
  expect tab.texts(css(".best")) == ["Best 900", "Best 1,390"]
    and tab.stored(:local, "records") == old_record

  // A copy of that starts with no best, and editing it leaves the first as it was.
  start_from_copy(tab, "Copy of Temple Courtyard")
  expect poles(tab).size == 37 and tab.count(css(".best")) == 0
  lay(tab, "far", "0")
  tab.click("Courses")
  expect tab.texts(css(".kept small"))
    == ["A slow drum and 37 poles", "Best 1,390", "A slow drum and 38 poles"]
}

test "a copy has its course's drum, and is ready" {
  (name, drum) = each(("Harbor Bridge", "Medium"), ("Moon Ladder", "Fast"))
  tab = open_game()
  start_from_copy(tab, name)
  expect tab.attribute(drum, "aria-pressed") == "true" and ruling(tab) == "Ready"
}

test "deleting asks first, and the classic courses can't be deleted" {
  tab = open_game()
  fill_shelf(tab, 3)
  tab.click("Delete Course 2")
  tab.click("Cancel")
  expect listed(tab) == ["Course 1", "Course 2", "Course 3"]
  tab.click("Delete Course 2")
  tab.click("Delete")
  tab.reload()
  expect listed(tab) == ["Course 1", "Course 3"] and tab.count(css("[aria-label^=Delete]")) == 2
}

test "a course that another tab deletes can't be edited back to life" {
  tab = build("0000")
  other = open_game()
  other.click("Delete My course")
  other.click("Delete")
  expect tab.is_visible("This course has been deleted in another tab.")
  tab.press("ctrl+z")
  tab.click("Courses")
  expect listed(tab) == []
}

test "a 21st course is refused with a reason, even if another tab has just taken the last place" {
  set_time_limit(2m)
  tab = open_game()
  fill_shelf(tab, 19)
  tab.click("Build a course")
  other = open_game()
  start_afresh(other)
  tab.click("Start afresh")
  expect tab.has_text(role(:alert), "already keeps 20 courses") and listed(tab).size == 20

  tab.reload()
  tab.click("Build a course")
  expect tab.has_text(role(:alert), "already keeps 20 courses")
    and not tab.is_visible("Start afresh")
  tab.click("Delete Course 7")
  tab.click("Delete")
  expect not tab.is_visible(role(:alert))
  start_from_copy(tab, "Course 1")
  tab.click("Courses")
  expect listed(tab).size == 20 and listed(tab).last() == "Copy of Course 1"
}
