// The advice on built courses. rules/coach.tests has the classic courses'.
import test_tabs { css, wait }
import ./building { back_to_builder, build_design, dance_it, follow_advice, ruling, spot, steer_to }
import ./draw/overlay { violet }
import ./playing { advice, applause, beat, color_at, play, press_at, trust, whereabouts }
import ./rules/design { Design }
import ./rules/sample_courses { dead_end, roundabout }

with test_tabs

test "before a dead end the advice names a pole, and in it the lion is stuck and can start over" {
  set_time_limit(4m)
  tab = build_design(dead_end)
  dance_it(tab)
  play(tab, "space space")
  expect whereabouts(tab).starts_with("Head on middle 3,") and not tab.is_visible("Start over")
  expect advice(tab) == "Steer to far 2, and leap on the beat."
  play(tab, "space")
  expect whereabouts(tab).starts_with("Head on middle 4,")
    and advice(tab).starts_with("The lion is stuck.")

  // A press that's refused doesn't hide that.
  wait(beat)
  press_at(tab, (800.0, 217.0), (320.0, 100.0))
  expect advice(tab).starts_with("The lion is stuck.")

  // The second click lands on the stage, and isn't a move.
  tab.double_click("Start over")
  expect whereabouts(tab).starts_with("Head on middle 1,")
    and trust(tab) == "0"
    and applause(tab) == "0"
  tab.hover("Pause")
  tab.resize(390, 500)
  follow_advice(tab)
  expect advice(tab) == "The lion has the lettuce!"
}

test "the pole that the advice names has a violet ring, until it's aimed at" {
  set_time_limit(2m)
  tab = build_design(dead_end)
  dance_it(tab)
  play(tab, "space space .")
  rim = (154.0, 183.5)
  head = (240.0, 100.0)
  expect advice(tab).starts_with("Steer to far 2") and color_at(tab, rim, head) == violet
  steer_to(tab, "far 2")
  wait(250ms)
  expect advice(tab).starts_with("Leap on the drumbeat") and color_at(tab, rim, head) != violet
}

test "in front of every lion, a named pole's ring and label are violet with a white edge" {
  set_time_limit(4m)
  tab = build_design(dead_end)
  for drum in ["Slow", "Medium", "Fast"] {
    tab.click(drum)
    tab.press_in(spot("middle 3"), "t")
    wait(250ms)

    // These are the ring and its edge, and the label's end and its edge.
    spots = [(153.0, 183.5), (149.0, 183.5), (157.0, 154.5), (181.0, 143.2)]
    expect spots.map(it => color_at(tab, it, (240.0, 100.0)))
      == [violet, "#ffffff", violet, "#ffffff"]
    back_to_builder(tab)
  }
}

test "following the advice wins where the coach would go round in a circle" {
  set_time_limit(4m)
  tab = build_design(roundabout)
  tab.resize(390, 500)
  dance_it(tab)
  follow_advice(tab)
  play(tab, ". . . . . .")
  expect tab.name_of(css(".stars")) == "2 of 3 stars"
}

test "following the advice wins a trial, from before a dead end or where no dance could get to" {
  set_time_limit(4m)
  (design, pole) =
    each((dead_end, "middle 3"), (Design { far: "..99.4", middle: "0000000" }, "far 3"))
  tab = build_design(design)
  tab.resize(390, 500)
  expect ruling(tab) == "Ready"
  tab.press_in(spot(pole), "t")
  follow_advice(tab)
  expect advice(tab) == "The lion has the lettuce!"
}
