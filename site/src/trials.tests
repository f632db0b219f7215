// "Try from here", which starts a dance on any pole of a built course.
import test_tabs { BrowserTab, css, role, wait }
import ./building {
  back_to_builder, build, build_design, dance_it, lay, open_course, poles, ruling, spot,
  start_from_copy, try_from,
}
import ./playing {
  advice, applause, clock, four_and_a_lift, open_game, play, to_the_card, trust, whereabouts,
}
import ./rules/sample_courses { dead_end }

with test_tabs

fn temple_copy() -> BrowserTab {
  tab = open_game()
  tab.resize(390, 500)
  start_from_copy(tab, "Temple Courtyard")
  tab
}

fn is_opening(tab: BrowserTab, head: Str, partner: Str) -> Bool {
  whereabouts(tab).starts_with("Head on {head}, partner on {partner},")
    and (trust(tab), applause(tab), clock(tab)) == (some("0"), "0", "1:30")
}

fn refusal(tab: BrowserTab) -> Text { tab.texts(role(:alert)).join("") }

test "a trial's card gives the applause and no stars, and nothing is saved" {
  set_time_limit(2m)
  (head, partner, earned) = each(("middle 26", "middle 24", 610), ("middle 29", "middle 28", 550))
  tab = temple_copy()
  saved = tab.stored(:local, "courses")
  try_from(tab, head)
  expect is_opening(tab, head, partner)
  play(tab, "{four_and_a_lift} {to_the_card}")
  expect tab.texts(css("h1, .total, .goal")) == [
    "The trial is won",
    "{earned} applause",
    "This was a trial from {head}, and sets no record.",
  ]
  expect tab.count(css(".stars")) == 0 and tab.is_visible("Pause the replay")

  tab.click("Back to the builder")
  expect tab.count(css(".best")) == 0 and tab.is_disabled("Undo")
  tab.reload()
  expect tab.count(css(".best")) == 0 and tab.stored(:local, "courses") == saved
  expect tab.stored(:local, "records") is none
}

test "a trial that beats the best leaves it, the thresholds and the link as they were" {
  set_time_limit(2m)
  tab = build("0000")
  tab.resize(390, 500)
  dance_it(tab)
  play(tab, four_and_a_lift)
  back_to_builder(tab)
  tab.click("Share")
  link = tab.value("Link")
  tab.click("Close")

  try_from(tab, "middle 1")
  play(tab, "a {four_and_a_lift} {to_the_card}")
  expect tab.texts(css(".total")) == ["690 applause"]
  tab.click("Back to the builder")
  expect tab.texts(css(".thresholds, .best"))
    == ["Two stars take 720, and three take 860.", "Best 580"]
  tab.click("Share")
  expect tab.value("Link") == link
}

test "an envelope on the starting pole earns nothing, and stays in the plan" {
  set_time_limit(2m)
  (head, earned) = each(("middle 4", 690), ("middle 5", 580))
  tab = build("00000a00")
  tab.resize(390, 500)
  try_from(tab, head)
  play(tab, "{four_and_a_lift} {to_the_card}")
  expect tab.texts(css(".total")) == ["{earned} applause"]
  tab.click("Back to the builder")
  expect poles(tab).has("middle 5, height 0, envelope")
}

test "the partner starts on the nearest pole in an earlier column, and far wins a tie" {
  set_time_limit(2m)
  (head, partner) = each(("middle 4", "far 3"), ("far 3", "middle 2"))
  tab = build("000.000", far: "...0", near: "...0")
  try_from(tab, head)
  expect is_opening(tab, head, partner)
}

test "a trial in a dead end says at once that the lion is stuck, and has a card when time is up" {
  set_time_limit(4m)
  tab = build_design(dead_end)
  tab.resize(390, 500)
  try_from(tab, "middle 5")
  expect advice(tab).starts_with("The lion is stuck.")
  play(tab, "space")
  tab.click("Start over")
  expect is_opening(tab, "middle 5", "middle 4")
  wait(91s)
  expect tab.is_visible("The trial ran out of music") and tab.count(css(".stars")) == 0
  expect tab.has_text(css(".goal"), "This was a trial from middle 5")
}

test "a trial is repeated from its pole and returns to it, and leaves Dance it and Undo alone" {
  set_time_limit(2m)
  tab = temple_copy()
  tab.click(spot("near 2"))
  try_from(tab, "middle 26")
  play(tab, "space")
  tab.press("escape")
  tab.click("Start over")
  expect is_opening(tab, "middle 26", "middle 24")
  play(tab, "{four_and_a_lift} {to_the_card}")
  tab.click("Dance again")
  expect is_opening(tab, "middle 26", "middle 24")

  back_to_builder(tab)
  box = tab.bounding_box(spot("middle 26"))
  expect tab.is_focused(spot("middle 26"))
  expect 68.0 <= box.x <= 390.0 - box.width and 0.0 <= box.y <= 500.0 - box.height

  dance_it(tab)
  expect is_opening(tab, "middle 1", "middle 0")
  back_to_builder(tab)
  expect tab.is_focused(css("h1")) and tab.name_of(spot("near 2")) == "near 2, height 0"
  tab.click("Undo")
  expect tab.name_of(spot("near 2")) == "near 2, empty" and tab.is_disabled("Undo")
}

test "if a trial can't start, the builder says why until the player moves on or edits" {
  set_time_limit(2m)
  (middle, pressed, reason) = each(
    ("0000", "far 2", "There's no pole there."),
    ("00007777", "middle 2", "The course isn't ready. The rules of the dance leave no way"),
    ("0000", "middle 0", "There's no pole in an earlier column"),
    ("0000..0000", "middle 6", "Your partner's pole would be middle 3, which is over 2 m away."),
  )
  tab = build(middle)
  saved = tab.stored(:local, "courses")
  try_from(tab, pressed)
  expect refusal(tab).starts_with("A trial can't start on {pressed}. {reason}")
  expect tab.is_visible("Build a course") and tab.stored(:local, "courses") == saved
  tab.press(each("right", "1"))
  expect refusal(tab) == ""
}

test "T starts a trial in the plan, and only types in the name" {
  set_time_limit(2m)
  tab = temple_copy()
  tab.type("Name", "Tt")
  tab.press("t")
  expect tab.value("Name") == "Ttt"
  for _ in 0..4 { tab.press("tab") }
  for key in ["pagedown", "pagedown", "pagedown", "left", "left", "left", "left"] { tab.press(key) }
  tab.press(each("t", "shift+t"))
  expect is_opening(tab, "middle 26", "middle 24")
  play(tab, "{four_and_a_lift} .")
  expect applause(tab) == "610"
}

test "T just after an edit goes by the plan as it is now" {
  tab = build("00000")
  expect ruling(tab) == "Ready"
  level = each("1", "9")
  tab.press(level)
  expect tab.is_visible("Checking…")
  tab.press("t")
  if level == "1" {
    expect is_opening(tab, "middle 4", "middle 3")
  } else {
    expect refusal(tab).contains("The course isn't ready.")
  }
}

test "a double click on a pole starts a trial and makes no move" {
  tab = build("00000000", far: "0000000")
  _ = ruling(tab)
  tab.click("Try from here")
  tab.double_click(spot("far 6"))
  expect is_opening(tab, "far 6", "far 5")
}

test "a trial goes on while another tab edits its course, and neither disturbs the other" {
  set_time_limit(2m)
  tab = build("0000")
  other = open_game()
  open_course(other, "My course")
  tab.resize(390, 500)
  try_from(tab, "middle 3")
  lay(other, "middle", "....0")
  saved = other.stored(:local, "courses")
  play(tab, "{four_and_a_lift} .")
  expect applause(tab) == "550" and other.stored(:local, "courses") == saved
  back_to_builder(tab)
  expect poles(tab).size == 5
}
