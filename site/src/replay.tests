import test_tabs { BrowserTab, becomes_true, css, wait }
import ./building { build, dance_it }
import ./draw/dancers { head_shirt, partner_shirt }
import ./playing {
  advice, applause, begin_dance, clock, color_at, four_and_a_lift, on_to_the_lettuce, plate_color,
  play, start, to_the_card, to_the_gap, trust, whereabouts,
}

with test_tabs

// The colors at the middle of each dancer's back, while they stand on the first two poles.
fn shirts(tab: BrowserTab) -> List<Text> {
  wait(300ms)
  [(73.0, 194.0), (10.0, 180.0)].map(it => color_at(tab, it, start))
}

// Whether the lettuce is drawn on its string, while the lion stands under it.
fn is_lettuce_hanging(tab: BrowserTab) -> Bool {
  color_at(tab, (2334.0, 407.0), (2320.0, 191.0)) == "#97e05a"
}

test "the lettuce is won once, and the replay then shows the same dance from inside" {
  set_time_limit(4m)
  tab = begin_dance()
  play(tab, "{to_the_gap} {on_to_the_lettuce} .")
  expect advice(tab) == "Ask for a lift, and take the lettuce!" and is_lettuce_hanging(tab)

  // That's 660 for 23 steady leaps, 40 for two strides, 60 for the great leap, 80 for the envelope
  // that's on the way, 50 for the lift and 500 for the lettuce.
  play(tab, "f f f f f")
  expect applause(tab) == "1,390" and not tab.is_visible("Replay")
  play(tab, "f .")
  expect tab.is_visible("Replay") and tab.is_visible("Pause the replay") and applause(tab) == "0"
  tab.press("space")
  expect tab.texts(css("tbody tr")) == [
    "Footwork 23 660", "Stride 2 40", "Great leap 1 60", "Lift 1 50", "Red envelope 1 80",
    "Lettuce 1 500",
  ]
  expect tab.texts(css(".total")) == ["1,390 applause"]
    and tab.name_of(css(".stars")) == "1 of 3 stars"
  expect tab.has_text(css(".goal"), "The next star takes 1,800.")

  wait(1s)
  tab.type("Replay position", "0")
  expect shirts(tab) == [head_shirt, partner_shirt]
  rims = [102.0, -22.0].map(x => color_at(tab, (x, 100.0), start))
  expect rims == [head_shirt, partner_shirt]
  tab.click("See inside")
  expect shirts(tab).all(it => it != head_shirt and it != partner_shirt)

  tab.type("Replay position", "20")
  expect applause(tab) == "60" and trust(tab) == "3" and clock(tab) == "0:02"
  tab.click("Slow motion")
  tab.click("Play the replay")
  wait(3500ms)
  expect clock(tab) == "0:03"

  tab.press_in("Replay position", "end")
  wait(300ms)
  expect applause(tab) == "1,390" and not is_lettuce_hanging(tab)
  tab.click("Play the replay")
  expect clock(tab) == "0:00"

  tab.click("Next course")
  expect applause(tab) == "0" and trust(tab) == "0" and clock(tab) == "1:30"
  tab.reload()
  expect tab.texts(css(".courses > :first-child .best")) == ["Best 1,390"]
}

test "if the music runs out there's still a replay, but no star and no record" {
  set_time_limit(4m)
  tab = begin_dance()
  tab.resize(390, 500)
  play(tab, "space")
  wait(88500ms)
  expect clock(tab) == "0:01"
  wait(1100ms)
  expect tab.is_visible("The music ran out") and tab.is_visible("Pause the replay")
  expect tab.name_of(css(".stars")) == "0 of 3 stars" and not tab.is_visible("Next course")
  expect tab.stored(:local, "records") is none
  wait(1s)
  tab.click("Dance again")
  expect applause(tab) == "0" and clock(tab) == "1:30"
}

// Whether "No footing!" is drawn over a lion at the edge of the gap. The bubble sways, and dips in
// a balk, so this looks for its color down a line.
fn is_signal_drawn(tab: BrowserTab) -> Bool {
  [292.0, 296.0, 300.0].any(height => color_at(tab, (876.0, height), (1040.0, 139.0)) == "#ff4d5e")
}

test "the partner's signal shows during a balk, and again when the replay gets to it" {
  set_time_limit(4m)
  tab = begin_dance()
  play(tab, "{to_the_gap} .")

  // The balk runs from 9 s to 9.45 s. The aim moves to a good pole, so it isn't the signal's cause.
  tab.press("space")
  tab.press("right")
  wait(300ms)
  expect whereabouts(tab).ends_with("aiming at middle 17") and is_signal_drawn(tab)
  wait(450ms)
  expect not is_signal_drawn(tab)

  play(tab, "{on_to_the_lettuce} f {to_the_card}")
  for _ in 0..2 {
    for tenths in [89, 90, 94, 95] {
      tab.type("Replay position", "{tenths}")
      wait(300ms)
      expect is_signal_drawn(tab) == (tenths is 90 | 94)
    }

    tab.click("See inside")
  }
}

test "the card can be put away to see the poles ahead, and comes back as it was" {
  set_time_limit(4m)
  tab = begin_dance()
  play(tab, "{to_the_gap} {on_to_the_lettuce} f {to_the_card}")
  (card, box) = (tab.texts(css(".scorecard")), tab.bounding_box(css(".scorecard")))
  tab.click("Put the card away")
  expect not tab.is_visible("The lettuce is won") and not tab.is_visible("Dance again")
  wait(1s)
  expect clock(tab) == "0:02" and tab.is_visible("Pause the replay")

  // Middle 5 is drawn where the card was.
  tab.type("Replay position", "0")
  wait(300ms)
  expect color_at(tab, (400.0, 113.0), start) == plate_color and box.x < 913.0

  tab.click("Bring the card back")
  expect tab.is_visible("The lettuce is won") and tab.texts(css(".scorecard")) == card
  expect tab.bounding_box(css(".scorecard")) == box

  tab.click("Dance again")
  tab.resize(390, 500)
  play(tab, "{to_the_gap} {on_to_the_lettuce} f {to_the_card}")
  expect tab.is_visible("The lettuce is won") and tab.is_visible("Put the card away")

  // On an upright phone the card is under the stage, which then takes its room.
  tab.click("Put the card away")
  player = tab.bounding_box(css(".player"))
  expect not tab.is_visible("Dance again") and player.y + player.height == 500.0
}

test "the replay opens a second before the first move, and is played again from there" {
  set_time_limit(2m)
  tab = build("0000")
  tab.resize(390, 500)
  dance_it(tab)
  wait(10500ms)
  play(tab, four_and_a_lift)
  expect becomes_true(10s, () => tab.is_visible("Replay"))
  expect clock(tab) == "0:09" and tab.value("Replay position") == "95"
  expect tab.texts(css(".total")) == ["580 applause"]
  wait(10s)
  expect clock(tab) == "0:18"
  tab.click("Play the replay")
  expect clock(tab) == "0:09" and tab.value("Replay position") == "95"
}
