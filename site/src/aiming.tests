import test_tabs { BrowserTab, css, wait }
import ./draw/ink
import ./playing {
  advice, applause, beat, begin_dance, color_at, plate_color, play, point_at, press_at, press_pixel,
  start, to_the_gap, trust, whereabouts,
}
import ./rules/course { temple }
import ./rules/design { Spot }

with test_tabs

// Where the plates beside the head are drawn. Each is 40 cm wide in the picture, and 15 cm tall.
const near_plate = (59.0, 68.5)
const far_plate = (101.0, 131.5)

fn is_aiming_at(tab: BrowserTab, pole: Str) -> Bool {
  whereabouts(tab).ends_with("aiming at {pole}")
}

test "the arrow keys steer to an envelope, which is then gone" {
  set_time_limit(2m)
  tab = begin_dance()
  wait(beat)
  expect color_at(tab, (341.0, 155.0), start) == ink.red
  play(tab, "space space up,space")
  expect whereabouts(tab).starts_with("Head on far 4, partner on middle 3")
  expect applause(tab) == "140"
  play(tab, "space space space . .")
  expect color_at(tab, (341.0, 155.0), (640.0, 126.0)) != ink.red
}

test "the pointer aims at a pole, and a press leaps to it" {
  tab = begin_dance()
  tab.point_at(css("canvas"), 460.0, 545.0)
  expect whereabouts(tab) == "Head on middle 1, partner on middle 0, aiming at near 1"
  tab.pointer_down()
  tab.pointer_up()
  expect whereabouts(tab).starts_with("Head on near 1, partner on middle 1")
}

test "a finger leaps to the pole that it touches, even if the touch is interrupted" {
  tab = begin_dance()
  tab.finger_down(css("canvas"), 515.0, 455.0)
  tab.cancel_touch()
  expect whereabouts(tab) == "Head on far 1, partner on middle 1, aiming at middle 2"
}

test "every edge of a plate aims at its pole" {
  set_time_limit(2m)
  tab = begin_dance()
  for (right, up) in [(-20.0, 0.0), (20.0, 0.0), (0.0, -7.5), (0.0, 7.5)] {
    for (pole, plate) in [("near 1", near_plate), ("middle 1", start), ("far 1", far_plate)] {
      point_at(tab, (plate.0 + right, plate.1 + up), start)
      expect is_aiming_at(tab, pole)
    }
  }
}

test "a press within 75 cm of a plate leaps to it, and one further off does nothing" {
  (miss, landing) = each((74.0, "near 1"), (76.0, "middle 1"))
  tab = begin_dance()
  press_at(tab, (near_plate.0 + 0.6 * miss, near_plate.1 - 0.8 * miss), start)
  expect whereabouts(tab).starts_with("Head on {landing},") and trust(tab) == "0"
}

test "a press on a plate's rim still finds it once the camera has moved on" {
  tab = begin_dance()
  play(tab, "space space . .")
  press_at(tab, (361.0, 144.5), (240.0, 100.0))
  expect whereabouts(tab).starts_with("Head on far 4,")
}

test "on a phone, a finger that lands 40 pixels off a plate leaps to it" {
  tab = begin_dance()
  tab.resize(372, 700)

  // A centimeter is 0.6 of a pixel here, which puts the near plate at (129, 414).
  tab.finger_down(css("canvas"), 105.0, 446.0)
  tab.finger_up()
  expect whereabouts(tab).starts_with("Head on near 1,")
}

test "the pointer and the arrows take the aim from each other, and leaving the stage drops it" {
  tab = begin_dance()
  point_at(tab, near_plate, start)
  tab.press("up")
  expect is_aiming_at(tab, "middle 1")
  point_at(tab, far_plate, start)
  expect is_aiming_at(tab, "far 1")
  tab.hover("Pause")
  expect is_aiming_at(tab, "middle 2")
}

test "a mouse that rests on a pole after pressing it still aims at it" {
  tab = begin_dance()
  press_at(tab, start, start)
  wait(beat)
  expect is_aiming_at(tab, "middle 1")
}

test "wherever the mouse rests, each press leaps to the aimed pole, or the advice says why not" {
  set_time_limit(2m)
  tab = begin_dance()
  point_at(tab, (each(60.0, 180.0, 340.0), each(65.0, 140.0)), start)
  for _ in 0..3 {
    aimed = whereabouts(tab).cut_text("aiming at ").1 else panic("there's always an aim")
    before = whereabouts(tab)
    tab.pointer_down()
    tab.pointer_up()
    if ["That pole is too far.", "That's your partner's"].any(it => advice(tab).starts_with(it)) {
      expect whereabouts(tab) == before
    } else {
      expect whereabouts(tab).starts_with("Head on {aimed},")
    }

    wait(beat)
  }
}

test "a press on a post means its pole, and one on a pole that can't be had moves nobody" {
  set_time_limit(2m)

  // The first leap is on the beat, so a leap on the spot shows in the trust.
  (x, y, stance, earned, reason) = each(
    (458.0, 660.0, "Head on near 1, partner on middle 1", "0", "Leap on"),
    (486.0, 580.0, "Head on middle 1, partner on middle 0", "1", "All eyes"),
    (380.0, 500.0, "Head on middle 1, partner on middle 0", "0", "That's your partner's pole."),
    (806.0, 483.0, "Head on middle 1, partner on middle 0", "0", "That pole is too far."),
    (768.0, 200.0, "Head on middle 1, partner on middle 0", "0", "All eyes"),
  )
  tab = begin_dance()
  press_pixel(tab, :mouse, (x, y))
  expect whereabouts(tab).starts_with(stance) and trust(tab) == earned
  expect advice(tab).starts_with(reason)
}

test "a press on a pole that's too far across the gap loses nothing, and the advice says why" {
  set_time_limit(2m)
  tab = begin_dance()
  tab.resize(390, 500)
  play(tab, "{to_the_gap} d . .")
  tab.resize(1280, 800)
  press_at(tab, (1440.0, 152.0), (1040.0, 139.0))
  expect whereabouts(tab).starts_with("Head on middle 13, partner on middle 12")
  expect trust(tab) == "8" and tab.is_visible("Suspense ×2")
  expect advice(tab).starts_with("That pole is too far.")

  // A balk would still be going on, and this leap would be dropped.
  tab.press("right")
  tab.press("space")
  expect whereabouts(tab).starts_with("Head on middle 17,")
}

// Where a press on that spot takes the head at the start of a new dance, if it leaps at all.
fn first_landing(tab: BrowserTab, spot: (F64, F64)) -> Text? {
  tab.press("escape")
  tab.click("Start over")
  press_at(tab, spot, start)
  landing = (try whereabouts(tab).strip_prefix("Head on ")).cut(',').0
  if landing == "middle 1" and trust(tab) == "0" { none } else { landing }
}

test "wherever a pole is pressed, from its plate to its foot, the head goes there or nowhere" {
  set_time_limit(4m)
  tab = begin_dance()
  in_reach = ["far 1", "middle 1", "near 1", "middle 2"]
  for pole in temple.layout().poles.filter(it => it.x <= 400) {
    name = Spot.of(pole).name()
    (x, ground) = (F64(pole.x) + 0.3 * F64(pole.depth), 0.45 * F64(pole.depth))
    top = F64(pole.height)
    for (right, up) in [(18.0, top), (4.0, top / 2.0), (4.0, 20.0), (-12.0, 0.0)] {
      landing = first_landing(tab, (x + right, ground + up))
      expect landing == if in_reach.has(name) { some(name) } else { none }
    }
  }
}

test "where two poles overlap, a press means the one that's drawn in front" {
  set_time_limit(2m)
  tab = begin_dance()
  wait(600ms)

  // These are near 1's plate, just over middle 1's post, and that post just beside it.
  expect color_at(tab, (76.5, 68.5), start) == plate_color
  expect color_at(tab, (83.0, 68.5), start) == "#b3242b"
  expect first_landing(tab, (76.5, 68.5)) == "near 1"
  expect first_landing(tab, (83.0, 68.5)) == "middle 1"

  // These are middle 1's plate, just over far 1's post, and that post just beside it.
  expect first_landing(tab, (98.0, 100.0)) == "middle 1"
  expect first_landing(tab, (103.0, 100.0)) == "far 1"
}

test "a refused press keeps the aim, and its advice lasts until the player aims or moves again" {
  set_time_limit(2m)
  tab = begin_dance()
  tab.press("up")
  for (x, y) in [(806.0, 483.0), (768.0, 200.0)] {
    tab.finger_down(css("canvas"), x, y)
    tab.finger_up()
    wait(300ms)
    expect is_aiming_at(tab, "far 1") and advice(tab).starts_with("That pole is too far.")
  }

  for next in ["point", "down", "a", "space"] {
    press_pixel(tab, :mouse, (1126.0, 483.0))
    tab.point_at(css("canvas"), 1130.0, 480.0)
    expect advice(tab).starts_with("That pole is too far.")
    if next == "point" { point_at(tab, near_plate, start) } else { tab.press(next) }
    expect not advice(tab).starts_with("That pole")
    wait(300ms)
  }
}
