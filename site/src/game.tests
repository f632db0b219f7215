import test_tabs { BrowserTab, css, wait }
import ./building { back_to_builder, build_design, dance_it, ruling, spot, start_from_copy }
import ./draw/marks { violet }
import ./playing {
  advice, applause, beat, clock, color_at, open_game, play, press_at, to_the_card, trust,
  whereabouts,
}
import ./rules/design { Design }
import ./rules/sample_courses { dead_end, roundabout }

with test_tabs

// Does as the advice says on each beat, by the keyboard, until the lion has the lettuce.
fn follow_advice(tab: BrowserTab) {
  for _ in 0..120 {
    words = advice(tab)
    if words == "The lion has the lettuce!" { return }
    if words.strip_prefix("Steer to ") is some(rest) { steer_to(tab, rest.cut(',').0) }
    keys = [
      ("Ask for a lift", "f"), ("Blink", "a"), ("Peer", "s"), ("Hesitate", "d"),
      ("eap on", "space"),
    ]
    play(tab, keys.first_where(it => words.contains(it.0))?.1 else ".")
  }
}

fn place_of(pole: Str) -> (Int, Int) {
  (lane, some(column)) = pole.cut(' ') else panic("that isn't a pole")
  (
    column.to_int() else panic("that isn't a column"),
    if lane == "far" { 1 } else if lane == "near" { -1 } else { 0 },
  )
}

fn steer_to(tab: BrowserTab, pole: Str) {
  goal = place_of(pole)
  for turn in 0..12 {
    white = place_of(whereabouts(tab).cut_text("aiming at ").1 else panic("there's always an aim"))
    if white == goal { return }
    if white.0 != goal.0 and (white.1 == goal.1 or turn % 3 != 2) {
      tab.press(if white.0 < goal.0 { "right" } else { "left" })
    } else {
      tab.press(if white.1 < goal.1 { "up" } else { "down" })
    }
  }

  panic("the arrows didn't get there")
}

test "before a dead end the advice names a pole, and in it the lion is stuck and can start over" {
  set_time_limit(4m)
  tab = build_design(dead_end)
  dance_it(tab)
  play(tab, "space space")
  expect whereabouts(tab).starts_with("Head on middle 3,") and not tab.is_visible("Start over")
  expect advice(tab) == "Steer to far 2, and leap on the beat."
  play(tab, "space")
  expect whereabouts(tab).starts_with("Head on middle 4,")
    and advice(tab).starts_with("The lion is stuck.")

  // A press that's refused doesn't hide that.
  wait(beat)
  press_at(tab, (800.0, 217.0), (320.0, 100.0))
  expect advice(tab).starts_with("The lion is stuck.")

  // The second click lands on the stage, and isn't a move.
  tab.double_click("Start over")
  expect whereabouts(tab).starts_with("Head on middle 1,")
    and trust(tab) == "0"
    and applause(tab) == "0"
  tab.hover("Pause")
  tab.resize(390, 500)
  follow_advice(tab)
  expect advice(tab) == "The lion has the lettuce!"
}

test "the pole that the advice names has a violet ring, until it's aimed at" {
  set_time_limit(2m)
  tab = build_design(dead_end)
  dance_it(tab)
  play(tab, "space space .")
  rim = (154.0, 183.5)
  head = (240.0, 100.0)
  expect advice(tab).starts_with("Steer to far 2") and color_at(tab, rim, head) == violet
  steer_to(tab, "far 2")
  wait(250ms)
  expect advice(tab).starts_with("Leap on the drumbeat") and color_at(tab, rim, head) != violet
}

test "in front of every lion, that ring and its label are violet with a white edge" {
  set_time_limit(4m)
  tab = build_design(dead_end)
  for drum in ["Slow", "Medium", "Fast"] {
    tab.click(drum)
    tab.press_in(spot("middle 3"), "t")
    wait(250ms)

    // These are the ring and its edge, and the label's end and its edge.
    spots = [(153.0, 183.5), (149.0, 183.5), (157.0, 154.5), (181.0, 143.2)]
    expect spots.map(it => color_at(tab, it, (240.0, 100.0)))
      == [violet, "#ffffff", violet, "#ffffff"]
    back_to_builder(tab)
  }
}

test "following the advice wins where the old advice goes round in a circle" {
  set_time_limit(4m)
  tab = build_design(roundabout)
  tab.resize(390, 500)
  dance_it(tab)
  follow_advice(tab)
  play(tab, ". . . . . .")
  expect tab.name_of(css(".stars")) == "2 of 3 stars"
}

test "following the advice wins a trial, from before a dead end or where no dance could get to" {
  set_time_limit(4m)
  (design, pole) =
    each((dead_end, "middle 3"), (Design { far: "..99.4", middle: "0000000" }, "far 3"))
  tab = build_design(design)
  tab.resize(390, 500)
  expect ruling(tab) == "Ready"
  tab.press_in(spot(pole), "t")
  follow_advice(tab)
  expect advice(tab) == "The lion has the lettuce!"
}

test "Watch it replays three stars and sets no record, and the advice then earns two" {
  set_time_limit(4m)
  tab = open_game()
  tab.resize(390, 500)
  start_from_copy(tab, "Temple Courtyard")
  expect ruling(tab) == "Ready"
  tab.click("Watch it")
  expect tab.name_of(css(".stars")) == "3 of 3 stars" and tab.has_text(css(".goal"), "no record")
  wait(3100ms)
  expect clock(tab) == "0:03" and applause(tab) != "0"
  tab.press_in("Replay position", "end")
  expect tab.texts(css(".total")) == ["{applause(tab)} applause"]
  tab.click("Put the card away")
  expect not tab.is_visible("Back to the builder")
  tab.click("Bring the card back")
  tab.click("Back to the builder")
  expect tab.count(css(".best")) == 0

  tab.click("Watch it")
  tab.click("Dance it")
  follow_advice(tab)
  play(tab, to_the_card)
  expect tab.name_of(css(".stars")) == "2 of 3 stars" and tab.is_visible("Dance again")
  tab.click("Courses")
  expect tab.count(css(".kept .lit")) == 2 and tab.stored(:local, "records") is none
}
