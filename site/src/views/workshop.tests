import test_tabs { BrowserTab, css, wait }
import ../building { build_on_phone, poles, ruling, spot }
import ../playing { Device, middle_of, press_pixel, whereabouts }
import ../rules/course { temple }
import ../rules/design { Design }

with test_tabs

fn scroll_to_foot(tab: BrowserTab) { tab.scroll_by(css("html"), 0.0, 5000.0) }

fn is_in_view(tab: BrowserTab, target: Str, window_height: Int) -> Bool {
  box = tab.bounding_box(target)
  box.y >= 0.0 and box.y + box.height <= F64(window_height)
}

test "at the foot of the page, four taps along a lane mend it, and the plan never moves" {
  set_time_limit(2m)
  gap = each(350ms, 1500ms)
  tab = build_on_phone(Design { middle: "00007777" }, (390, 800))
  expect ruling(tab).contains("no way")
  scroll_to_foot(tab)
  plan = tab.bounding_box(css(".plan"))
  places = [4, 5, 6, 7].map(it => middle_of(tab.bounding_box(spot("middle {it}"))))
  for place in places {
    press_pixel(tab, :finger, place)
    expect tab.bounding_box(css(".plan")) == plan
    wait(gap)
    expect tab.bounding_box(css(".plan")) == plan
  }

  expect ruling(tab) == "Ready" and tab.is_visible("middle 7, height 0, lettuce")
  expect poles(tab).size == 8
    and poles(tab).all(it => it.starts_with("middle") and it.contains("height 0"))
}

test "at the foot of the page, one press on a pole works after a refused trial" {
  set_time_limit(4m)
  (size, device, pole) = each(
    ((1280, 800), Device.mouse, "middle 4"),
    ((390, 800), Device.finger, "middle 4"),
    ((667, 375), Device.finger, "near 4"),
  )
  tab = build_on_phone(temple.design, size)
  expect ruling(tab) == "Ready"
  tab.click("Try from here")
  plan = tab.bounding_box(css(".plan"))
  press_pixel(tab, device, middle_of(tab.bounding_box(spot("far 2"))))
  expect is_in_view(tab, css(".refusal"), size.1) and tab.bounding_box(css(".plan")) == plan

  is_edit = each(false, true)
  scroll_to_foot(tab)
  if is_edit { tab.click("Height 5") }
  press_pixel(tab, device, middle_of(tab.bounding_box(spot(pole))))
  if is_edit {
    expect tab.name_of(spot(pole)) == "{pole}, height 5"
  } else {
    expect whereabouts(tab).starts_with("Head on {pole}, partner on middle 3,")
  }
}
