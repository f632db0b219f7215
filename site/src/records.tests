import test_tabs { css, wait }
import ./playing { advice, begin_dance, on_to_the_lettuce, open_game, play, to_the_gap, trust }

with test_tabs

test "each course shows its own record, including one that another tab sets" {
  tab = open_game()
  expect tab.count(css(".best")) == 0
  tab.store(:local, "records", `{"best":{"harbor":{"applause":2450,"stars":2}}}`)
  expect tab.texts(css(".courses > :nth-child(2) .best")) == ["Best 2,450"]
  expect tab.count(css(".best")) == 1 and tab.count(css(".stars .lit")) == 2
}

test "the chosen course is the one that's danced, to its own drum" {
  tab = open_game()
  tab.click(css(".courses button", showing: "Moon Ladder"))
  expect tab.texts(css("[aria-pressed=true] b")) == ["Moon Ladder"]
  tab.click("Begin the dance")
  for _ in 0..3 {
    tab.press("space")
    wait(600ms)
  }

  expect trust(tab) == "3"
}

test "a win is kept even if the player leaves while the lion is still eating" {
  set_time_limit(4m)
  tab = begin_dance()
  tab.resize(390, 500)
  play(tab, "{to_the_gap} {on_to_the_lettuce} f .")
  expect advice(tab) == "The lion has the lettuce!"
  tab.press("escape")
  tab.click("Courses")
  expect tab.texts(css(".best")) == ["Best 1,390"]
  tab.reload()
  expect tab.texts(css(".best")) == ["Best 1,390"]
}
