// Helpers for page tests of the builder.
import json
import test_tabs { BrowserTab, css, wait }
import ./playing { open_game, open_on_phone }
import ./rules/design { Design }
import ./rules/shelf { Draft, Shelf }

pub fn start_afresh(tab: BrowserTab) {
  tab.click("Build a course")
  tab.click("Start afresh")
}

pub fn start_from_copy(tab: BrowserTab, name: Str) {
  tab.click("Build a course")
  tab.click("Copy {name}")
}

// Gives the browser that many courses, which are called Course 1 and so on.
pub fn fill_shelf(tab: BrowserTab, count: Int) {
  var shelf = Shelf()
  for number in 1..=count { _ = shelf.add(Draft { name: "Course {number}" }) }

  tab.store(:local, "courses", json.encode(shelf))
}

pub fn spot(name: Str) -> Text { css("#spot-{name.replace(" ", "-")}") }

// Types a lane into the plan, in the ticket's notation.
pub fn lay(tab: BrowserTab, lane: Str, marks: Str) {
  for column, mark in marks.bytes {
    if mark == '.' { continue }
    tab.focus(spot("{lane} {column}"))
    tab.press("{if mark.is_digit() { mark - '0' } else { mark - 'a' }}")
    if not mark.is_digit() { tab.press("e") }
  }
}

pub fn build(middle: Str, far: Str = "") -> BrowserTab {
  tab = open_game()
  start_afresh(tab)
  lay(tab, "middle", middle)
  lay(tab, "far", far)
  tab
}

// The builder, with that course in it.
pub fn build_on_phone(design: Design, size: (Int, Int)) -> BrowserTab {
  tab = open_on_phone(size)
  var shelf = Shelf()
  _ = shelf.add(Draft { name: "My course", design })
  tab.store(:local, "courses", json.encode(shelf))
  open_course(tab, "My course")
  tab
}

// What a screen reader says of each spot that has a pole.
pub fn poles(tab: BrowserTab) -> List<Text> {
  var found = List<Text>()
  for i, text in tab.texts(css(".spot")) {
    lane = ["far", "middle", "near"][i / 60]
    if text != "" { found.push(tab.name_of(spot("{lane} {i % 60}"))) }
  }

  found
}

pub fn listed(tab: BrowserTab) -> List<Text> { tab.texts(css(".kept b")) }
pub fn open_course(tab: BrowserTab, name: Str) { tab.click(css(".kept .plain", showing: name)) }

pub fn ruling(tab: BrowserTab) -> Text {
  wait(50ms)
  tab.texts(css(".verdict")).join("")
}

pub fn dance_it(tab: BrowserTab) {
  expect ruling(tab) == "Ready"
  tab.click("Dance it")
}
