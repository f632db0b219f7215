import random
import test_tabs { css, role, wait }
import ../building { build_on_touch_screen, poles, ruling, spot }
import ../playing { Device, is_in_view, middle_of, press_pixel, scroll_to_foot, whereabouts }
import ../rules/course { temple }
import ../rules/design { Design }

with test_tabs

test "at the foot of the page, four taps along a lane mend it, and the plan never moves" {
  set_time_limit(2m)
  gap = each(350ms, 1500ms)
  tab = build_on_touch_screen(Design { middle: "00007777" }, (390, 800))
  expect ruling(tab).contains("no way")

  // Building that far has scrolled the plan along.
  tab.focus(spot("middle 7"))
  scroll_to_foot(tab)
  plan = tab.bounding_box(css(".plan"))
  places = [4, 5, 6, 7].map(it => middle_of(tab.bounding_box(spot("middle {it}"))))
  for place in places {
    press_pixel(tab, :finger, place)
    expect tab.bounding_box(css(".plan")) == plan
    wait(gap)
    expect tab.bounding_box(css(".plan")) == plan
  }

  expect ruling(tab) == "Ready" and tab.is_visible("middle 7, height 0, lettuce")
  expect poles(tab).size == 8
    and poles(tab).all(it => it.starts_with("middle") and it.contains("height 0"))
}

test "at the foot of the page, one press on a pole works after a refused trial" {
  set_time_limit(4m)
  (size, device, pole) = each(
    ((1280, 800), Device.mouse, "middle 4"),
    ((390, 800), Device.finger, "middle 4"),
    ((667, 375), Device.finger, "near 4"),
  )
  tab = build_on_touch_screen(temple.design, size)
  expect ruling(tab) == "Ready"
  tab.click("Try from here")
  plan = tab.bounding_box(css(".plan"))
  press_pixel(tab, device, middle_of(tab.bounding_box(spot("far 2"))))
  expect is_in_view(tab, css(".refusal"), size.1) and tab.bounding_box(css(".plan")) == plan

  is_edit = each(false, true)
  scroll_to_foot(tab)
  if is_edit { tab.click("Height 5") }
  press_pixel(tab, device, middle_of(tab.bounding_box(spot(pole))))
  if is_edit {
    expect tab.name_of(spot(pole)) == "{pole}, height 5"
  } else {
    expect whereabouts(tab).starts_with("Head on {pole}, partner on middle 3,")
  }
}

// What to focus, and the key to press there. No trial can start on the empty far lane.
const errands: List<(Text, Text)> = [
  (spot("middle 4"), "0"), (spot("middle 4"), "9"), (spot("middle 1"), "e"),
  (spot("middle 2"), "delete"), (spot("far 2"), "t"), (spot("far 3"), "t"),
  (spot("far 2"), "ctrl+z"), ("Undo", "enter"), ("Redo", "enter"), ("Fast", "enter"),
  ("Slow", "enter"), ("Try from here", "enter"), ("Height 0", "enter"),
]

test "however the page is scrolled, no edit, verdict or refusal moves the plan" {
  set_time_limit(8m)
  size = each((390, 800), (667, 375), (568, 320), (1280, 800))
  tab = build_on_touch_screen(Design { middle: "00009000" }, size)
  var rng = random.new(size.0)
  for _ in 0..3 {
    var round = copy errands
    rng.shuffle(edit round)
    for (target, key) in round {
      tab.focus(target)
      scroll_to_foot(tab)
      if rng.below(3) == 0 { tab.scroll_by(css("html"), 0.0, -F64(rng.below(400))) }
      plan = tab.bounding_box(css(".plan"))
      tab.press(key)
      expect tab.bounding_box(css(".plan")) == plan
      _ = ruling(tab)
      expect tab.bounding_box(css(".plan")) == plan
      if key == "t" { expect is_in_view(tab, css(".refusal"), size.1) }
    }
  }

  // The keys still scroll to their spot.
  tab.focus(spot("middle 0"))
  scroll_to_foot(tab)
  for key in ["up", "end"] { tab.press(key) }
  box = tab.bounding_box(spot("far 59"))
  expect box.y > -1.0 and box.x + box.width <= F64(size.0)
}

test "a name that's refused, and then mended, doesn't move the plan" {
  set_time_limit(2m)
  size = each((390, 800), (667, 375), (1280, 800))
  tab = build_on_touch_screen(Design { middle: "0000" }, size)
  plan = tab.bounding_box(css(".plan"))
  tab.type("Name", "")
  expect is_in_view(tab, role(:alert), size.1) and tab.bounding_box(css(".plan")) == plan
  tab.type("Name", "Mended")
  expect not tab.is_visible(role(:alert)) and tab.bounding_box(css(".plan")) == plan
}
