import test_tabs { css }
import ./playing {
  advice, begin_dance, on_to_the_lettuce, open_game, play, to_the_card, to_the_gap,
}

with test_tabs

test "each course shows its own record, including one that another tab sets" {
  tab = open_game()
  expect tab.count(css(".best")) == 0
  tab.store(:local, "records", `{"best":{"harbor":{"applause":2450,"stars":2}}}`)
  expect tab.texts(css(".courses > :nth-child(2) .best")) == ["Best 2,450"]
  expect tab.count(css(".best")) == 1 and tab.count(css(".stars .lit")) == 2
}

test "a win is kept even if the player leaves while the lion is still eating" {
  set_time_limit(4m)
  tab = begin_dance()
  tab.resize(390, 500)
  play(tab, "{to_the_gap} {on_to_the_lettuce} f .")
  expect advice(tab) == "The lion has the lettuce!"
  tab.press("escape")
  tab.click("Courses")
  expect tab.texts(css(".best")) == ["Best 1,390"]
  tab.reload()
  expect tab.texts(css(".best")) == ["Best 1,390"]
}

test "a poorer show leaves the record as it was" {
  set_time_limit(4m)
  tab = begin_dance()
  tab.resize(390, 800)
  tab.store(:local, "records", `{"best":{"temple":{"applause":2000,"stars":2}}}`)
  play(tab, "{to_the_gap} {on_to_the_lettuce} f {to_the_card}")
  expect tab.is_visible("The lettuce is won") and not tab.overflows_horizontally(css("html"))
  tab.click("Courses")
  expect tab.texts(css(".best")) == ["Best 2,000"]
}
