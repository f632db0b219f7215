import test_tabs { css, wait }
import ./playing { open_game, trust }

with test_tabs

test "each course shows its own record, including one that another tab sets" {
  tab = open_game()
  expect tab.count(css(".best")) == 0
  tab.store(:local, "records", `{"best":{"harbor":{"applause":2450,"stars":2}}}`)
  expect tab.texts(css(".courses > :nth-child(2) .best")) == ["Best 2,450"]
  expect tab.count(css(".best")) == 1 and tab.count(css(".stars .lit")) == 2
}

test "the chosen course is the one that's danced, to its own drum" {
  tab = open_game()
  tab.click(css(".courses button", showing: "Moon Ladder"))
  expect tab.texts(css("[aria-pressed=true] b")) == ["Moon Ladder"]
  tab.click("Begin the dance")
  for _ in 0..3 {
    tab.press("space")
    wait(600ms)
  }

  expect trust(tab) == "3"
}
