// Helpers for page tests of the builder.
import json
import test_tabs { BrowserTab, css, wait }
import ./playing { advice, open_game, open_on_touch_screen, play, whereabouts }
import ./rules/design { Design }
import ./rules/sample_courses { dead_end }
import ./rules/shelf { Draft, Shelf }

pub fn start_afresh(tab: BrowserTab) {
  tab.click("Build a course")
  tab.click("Start afresh")
}

pub fn start_from_copy(tab: BrowserTab, name: Str) {
  tab.click("Build a course")
  tab.click("Copy {name}")
}

// Gives the browser that many courses, which are called Course 1 and so on.
pub fn fill_shelf(tab: BrowserTab, count: Int) {
  var shelf = Shelf()
  for number in 1..=count { _ = shelf.add(Draft { name: "Course {number}" }) }

  tab.store(:local, "courses", json.encode(shelf))
}

pub fn spot(name: Str) -> Text { css("#spot-{name.replace(" ", "-")}") }

// Types a lane into the plan, from column 0. A dot skips a spot, a digit is a pole's height, and
// the letters a to j are the same heights with an envelope.
pub fn lay(tab: BrowserTab, lane: Str, row: Str) {
  for column, symbol in row.bytes {
    if symbol == '.' { continue }
    tab.focus(spot("{lane} {column}"))
    tab.press("{if symbol.is_digit() { symbol - '0' } else { symbol - 'a' }}")
    if not symbol.is_digit() { tab.press("e") }
  }
}

// Starts afresh, and types in that design's poles. The drum stays slow.
pub fn build_design(design: Design) -> BrowserTab {
  tab = open_game()
  start_afresh(tab)
  lay(tab, "middle", design.middle)
  lay(tab, "far", design.far)
  lay(tab, "near", design.near)
  tab
}

pub fn build(middle: Str, far: Str = "", near: Str = "") -> BrowserTab {
  build_design(Design { far, middle, near })
}

// The builder, with that course already in it.
pub fn build_on_touch_screen(design: Design, size: (Int, Int)) -> BrowserTab {
  tab = open_on_touch_screen(size)
  var shelf = Shelf()
  _ = shelf.add(Draft { name: "My course", design })
  tab.store(:local, "courses", json.encode(shelf))
  open_course(tab, "My course")
  tab
}

// What a screen reader says of each spot that has a pole.
pub fn poles(tab: BrowserTab) -> List<Text> {
  var found = List<Text>()
  for i, text in tab.texts(css(".spot")) {
    lane = ["far", "middle", "near"][i / 60]
    if text != "" { found.push(tab.name_of(spot("{lane} {i % 60}"))) }
  }

  found
}

pub fn listed(tab: BrowserTab) -> List<Text> { tab.texts(css(".kept b")) }
pub fn open_course(tab: BrowserTab, name: Str) { tab.click(css(".kept .plain", showing: name)) }

pub fn ruling(tab: BrowserTab) -> Text {
  wait(50ms)
  tab.texts(css(".verdict")).join("")
}

pub fn dance_it(tab: BrowserTab) {
  expect ruling(tab) == "Ready"
  tab.click("Dance it")
}

pub fn try_from(tab: BrowserTab, pole: Str) {
  _ = ruling(tab)
  tab.click("Try from here")
  tab.click(spot(pole))
}

// From a dance or a trial, by way of the pause guide.
pub fn back_to_builder(tab: BrowserTab) {
  tab.press("escape")
  tab.click("Back to the builder")
}

// Does as a built course's advice says on each beat, by the keyboard, until the lion has the
// lettuce.
pub fn follow_advice(tab: BrowserTab) {
  for _ in 0..120 {
    words = advice(tab)
    if words == "The lion has the lettuce!" { return }
    if words.strip_prefix("Steer to ") is some(rest) { steer_to(tab, rest.cut(',').0) }
    keys = [
      ("Ask for a lift", "f"), ("Blink", "a"), ("Peer", "s"), ("Hesitate", "d"),
      ("eap on", "space"),
    ]
    play(tab, keys.first_where(it => words.contains(it.0))?.1 else ".")
  }
}

fn place_of(pole: Str) -> (Int, Int) {
  (lane, some(column)) = pole.cut(' ') else panic("that isn't a pole")
  (
    column.to_int() else panic("that isn't a column"),
    if lane == "far" { 1 } else if lane == "near" { -1 } else { 0 },
  )
}

pub fn steer_to(tab: BrowserTab, pole: Str) {
  goal = place_of(pole)
  for turn in 0..12 {
    white = place_of(whereabouts(tab).cut_text("aiming at ").1 else panic("there's always an aim"))
    if white == goal { return }
    if white.0 != goal.0 and (white.1 == goal.1 or turn % 3 != 2) {
      tab.press(if white.0 < goal.0 { "right" } else { "left" })
    } else {
      tab.press(if white.1 < goal.1 { "up" } else { "down" })
    }
  }

  panic("the arrows didn't get there")
}

pub fn stuck_on_phone() -> BrowserTab {
  tab = build_on_touch_screen(dead_end, (390, 500))
  dance_it(tab)
  play(tab, ". space space space")
  expect tab.is_visible("Start over")
  tab
}
