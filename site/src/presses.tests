import test_tabs { BrowserTab, css, wait }
import ./building { build_on_touch_screen, dance_it }
import ./playing {
  Device, advice, beat, begin_on_phone, hold, let_go, middle_of, open_game, play, press_pixel,
  trust, whereabouts,
}
import ./rules/design { Design }
import ./rules/sample_courses { dead_end }

with test_tabs

// On the phone, Leap appears just where Begin was.
test "a double click on Begin or Resume doesn't leap" {
  set_time_limit(2m)
  (width, height) = each((1280, 800), (390, 700))
  tab = open_game()
  tab.resize(width, height)
  tab.double_click("Begin the dance")
  expect whereabouts(tab).starts_with("Head on middle 1,") and trust(tab) == "0"
  play(tab, "space space space")
  tab.press("escape")
  tab.double_click("Resume")
  expect whereabouts(tab).starts_with("Head on middle 4,") and trust(tab) == "3"
}

test "a double tap on Begin doesn't leap, and each tap on Leap after it does, once" {
  set_time_limit(2m)
  tab = open_game()
  tab.resize(390, 700)
  begin = tab.bounding_box("Begin the dance")
  tab.tap("Begin the dance")
  wait(150ms)
  leap = tab.bounding_box("Leap")
  tab.finger_down(
    "Leap",
    begin.x + begin.width / 2.0 - leap.x,
    begin.y + begin.height / 2.0 - leap.y,
  )
  tab.finger_up()
  expect whereabouts(tab).starts_with("Head on middle 1,")
  wait(beat - 150ms)
  for pole in ["middle 2", "middle 3"] {
    tab.tap("Leap")
    wait(beat)
    expect whereabouts(tab).starts_with("Head on {pole},")
  }

  expect trust(tab) == "2"
}

test "a tap on the post of a dead end lands there, and only a new tap starts the dance over" {
  set_time_limit(2m)
  tab = build_on_touch_screen(dead_end, (667, 375))
  dance_it(tab)
  play(tab, ". space space")
  hold(tab, :finger, (303.0, 275.0))
  wait(each(60ms, 400ms))
  let_go(tab, :finger)
  expect whereabouts(tab).starts_with("Head on middle 4,")
  expect advice(tab).starts_with("The lion is stuck.")
  tab.tap("Start over")
  expect whereabouts(tab).starts_with("Head on middle 1,")
}

test "a tap on the plate of a low dead end lands there" {
  set_time_limit(2m)
  design = Design { far: "....9.9.9.9", middle: "6666........99", near: ".....0" }
  tab = build_on_touch_screen(design, (667, 375))
  dance_it(tab)
  play(tab, ". space space .")
  press_pixel(tab, :finger, (340.0, 286.0))
  expect whereabouts(tab).starts_with("Head on near 5, partner on middle 3,")
  expect advice(tab).starts_with("The lion is stuck.")
}

// Holds a press where each of those buttons is about to appear, has the key bring them up, and lets
// go. `go_back` returns to before the key.
fn expect_no_late_press(tab: BrowserTab, key: Str, buttons: Str, go_back: fn()) {
  device = each(Device.all)
  tab.press(key)
  for box in tab.bounding_boxes(css(buttons)) {
    go_back()
    wait(1s)
    hold(tab, device, middle_of(box))
    tab.press(key)
    expect tab.bounding_boxes(css(buttons)).has(box)
    shown = tab.screen()
    let_go(tab, device)
    expect tab.screen() == shown
  }
}

test "a press that began before the lion was stuck doesn't work Start over" {
  set_time_limit(2m)
  tab = build_on_touch_screen(dead_end, each((667, 375), (390, 800)))
  dance_it(tab)
  play(tab, ". space space")
  expect_no_late_press(tab, "space", "button.primary:not(.moves *)", () => {
    tab.click("Start over")
    play(tab, ". space space")
  })
}

test "a press that began in the dance works nothing in the guide" {
  set_time_limit(2m)
  tab = begin_on_phone()
  expect_no_late_press(tab, "escape", "dialog .row button", () => tab.press("escape"))
}

test "a press that began in the guide works nothing in the dance" {
  set_time_limit(2m)
  tab = begin_on_phone()
  tab.press("escape")
  expect_no_late_press(tab, "escape", ".stage button, canvas", () => tab.press("escape"))
}
