import test_tabs { BrowserTab, css, role }
import ./building {
  build, lay, listed, open_course, poles, ruling, spot, start_afresh, start_from_copy,
}
import ./playing { applause, four_and_a_lift, open_game, play, whereabouts }

with test_tabs

test "a press on a spot does what the chosen tool does" {
  tab = open_game()
  start_afresh(tab)
  for name in ["middle 0", "middle 1", "middle 3", "far 2", "near 2"] { tab.click(spot(name)) }

  tab.click("Envelope")
  for name in ["far 2", "far 3", "middle 3", "middle 3"] { tab.click(spot(name)) }

  tab.click("Height 7")
  tab.click(spot("far 2"))
  tab.click("Erase")
  tab.click(spot("near 2"))
  expect poles(tab) == [
    "far 2, height 7, envelope",
    "middle 0, height 0, partner",
    "middle 1, height 0, head",
    "middle 3, height 0, lettuce",
  ]
  expect tab.texts(css(".spot span")) == ["7", "0", "0", "0"]
    and tab.count(css(".has-envelope")) == 1
}

test "the keys reach every spot of 60 columns, and no further" {
  tab = build("0")
  for key in ["left", "up", "up", "1", "end", "right", "2", "e", "down", "down", "down", "3"] {
    tab.press(key)
  }

  for key in ["pageup", "4", "left", "5", "delete", "home", "pagedown", "enter", "x"] {
    tab.press(key)
  }

  expect poles(tab) == [
    "far 0, height 1", "far 59, height 2, envelope", "middle 0, height 0, partner",
    "near 10, height 0", "near 49, height 4", "near 59, height 3",
  ]
  expect tab.count(css(".spot")) == 180 and tab.count(css(".spot[tabindex='0']")) == 1
}

test "a name that's empty or too long is refused, and the last good one stays" {
  tab = build("")
  tab.type("Name", "🦁".repeat(24))
  expect not tab.is_visible(role(:alert))

  // It's typed a letter at a time, so a long name is good until its 25th.
  (bad, last_good) = each(("", "🦁"), ("  ", "🦁"), ("a".repeat(25), "a"))
  tab.type("Name", bad)
  expect tab.has_text(role(:alert), "1 to 24 characters") and tab.value("Name") == bad
  tab.click("Courses")
  expect listed(tab) == [last_good.repeat(24)]
}

fn all_of(tab: BrowserTab) -> Text {
  "{tab.value("Name")}; {tab.texts(css(".drum [aria-pressed=true]"))[0]}; {poles(tab).join("; ")}"
}

test "Undo and Redo go through every edit, of which a spell of typing is one" {
  set_time_limit(2m)
  tab = build("")
  expect tab.is_disabled("Undo") and tab.is_disabled("Redo")
  var stages: List<Text> = [all_of(tab)]
  for step in 0..7 {
    match step {
      0 => tab.click(spot("near 4"))
      1 => tab.press("e")
      2 => tab.type("Name", "First")
      3 => tab.click("Medium")
      4 => tab.type("Name", "Second")
      5 => tab.press_in(spot("near 4"), "9")
      else => tab.press("delete")
    }

    stages.push(all_of(tab))
  }

  // A press that changes nothing isn't an edit, and a look at the first screen loses none.
  tab.press("delete")
  tab.click("Courses")
  open_course(tab, "Second")
  for stage in reverse stages[..7] {
    tab.click("Undo")
    expect all_of(tab) == stage
  }

  expect tab.is_disabled("Undo") and Set.of(stages).size == 8
  for stage in stages[1..] {
    tab.press("ctrl+shift+z")
    expect all_of(tab) == stage
  }

  tab.press("ctrl+z")
  expect all_of(tab) == stages[6] and not tab.is_disabled("Redo")
  lay(tab, "far", "1")
  expect tab.is_disabled("Redo")
}

test "each course has its own Undo, which outlasts editing another" {
  set_time_limit(2m)
  tab = build("000")
  tab.press_in(spot("middle 2"), "backspace")
  tab.press_in(spot("middle 1"), ".")
  expect poles(tab) == ["middle 0, height 0, partner"]
  tab.click("Courses")
  start_from_copy(tab, "Moon Ladder")
  expect tab.is_disabled("Undo")
  tab.click("Slow")
  tab.click("Courses")

  open_course(tab, "My course")
  for _ in 0..2 { tab.press("ctrl+z") }
  expect poles(tab)
    == ["middle 0, height 0, partner", "middle 1, height 0, head", "middle 2, height 0, lettuce"]
  tab.press("ctrl+y")
  expect poles(tab) == ["middle 0, height 0, partner", "middle 1, height 0, head"]
  tab.click("Courses")
  open_course(tab, "Copy of Moon Ladder")
  expect tab.attribute("Slow", "aria-pressed") == "true"
}

test "two tabs can edit at once, and Undo in one never erases the other's work" {
  set_time_limit(2m)
  first = build("00")
  second = open_game()
  start_afresh(second)
  second.type("Name", "Other")
  expect not first.is_disabled("Undo")

  second.click("Courses")
  open_course(second, "My course")
  lay(second, "far", "5")
  expect first.is_disabled("Undo")
  first.press("ctrl+z")
  lay(first, "near", "7")
  expect poles(first).size == 4 and poles(second) == poles(first)
  first.click("Undo")
  expect poles(second).size == 3 and first.is_disabled("Undo")
  first.click("Courses")
  expect listed(first) == ["My course", "Other"]
}

fn marked_poles(tab: BrowserTab) -> List<Text> {
  poles(tab).filter(it => it.ends_with(", marked")).map(it => it.cut(',').0)
}

test "a fault is explained and its poles are marked, after a reload too" {
  set_time_limit(2m)
  (middle, far, words, spots) = each<(Str, Str, Str, List<Text>)>(
    ("00", "", "needs at least three poles", ["middle 0", "middle 1"]),
    ("0..000", "", "are over 2 m apart", ["middle 0", "middle 3"]),
    ("0700", "", "differ by over 0.8 m", ["middle 0", "middle 1"]),
    ("0a00", "", "can't hold an envelope", ["middle 0", "middle 1"]),
    ("0000", "...0", "lettuce's column", ["far 3"]),
    ("0000..0", "", "no way to the lettuce", ["middle 3"]),
  )
  tab = build(middle, far)
  expect ruling(tab).contains(words) and marked_poles(tab) == spots
  tab.reload()
  open_course(tab, "My course")
  expect ruling(tab).contains(words) and marked_poles(tab) == spots
  expect tab.count(css(".marked")) == spots.size
    and ["Dance it", "Watch it", "Share"].all(it => tab.is_disabled(it))
  tab.click("Go to {spots[0]}")
  expect tab.is_focused(spot(spots[0]))
}

test "editing doesn't wait for the verdict, and an old verdict is never shown for a new plan" {
  tab = build("0000...0000")
  expect ruling(tab).contains("no way") and marked_poles(tab) == ["middle 3"]
  lay(tab, "far", "......0")
  expect tab.is_visible("Checking…") and poles(tab).size == 9 and marked_poles(tab) == []
  expect ruling(tab) == "Ready"
  tab.press("ctrl+z")
  expect not tab.is_visible("Ready") and ruling(tab).contains("no way")
}

test "with the keyboard alone, a course can be named, built and danced" {
  set_time_limit(2m)
  tab = open_game()
  tab_to(tab, "Build a course", key: "shift+tab")
  tab.press("enter")
  tab.press("enter")
  tab_to(tab, "Name")
  tab.press("ctrl+a")
  for letter in "a sad fall".chars {
    tab.press(if letter == ' ' { "space" } else { "{letter}" })
  }

  expect tab.value("Name") == "a sad fall" and tab.count(css(".spot span")) == 0
  tab_to(tab, css("#spot-middle-0"))
  for key in "0 right 0 right 0 right 0".split(' ') { tab.press(key) }

  expect ruling(tab) == "Ready"
  tab_to(tab, "Dance it")
  tab.press("space")
  expect whereabouts(tab).starts_with("Head on middle 1,") and applause(tab) == "0"
  play(tab, "{four_and_a_lift} .")
  expect applause(tab) == "580"
}

fn tab_to(tab: BrowserTab, target: Str, key: Str = "tab") {
  for _ in 0..20 {
    if not tab.is_focused(target) { tab.press(key) }
  }

  expect tab.is_focused(target)
}

test "random use doesn't break the builder" {
  set_time_limit(4m)
  tab = build("0000")
  tab.resize(720, 480)
  tab.run_random_steps(60)
}
