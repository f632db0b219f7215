// The notice that says that a save has failed.
import test_tabs { css, role, wait }
import ./building { build_on_touch_screen, ruling, spot, stuck_on_phone }
import ./playing {
  Device, advice, beat, crowded_sizes, fail_to_save, held_back_on_phone, is_in_view, middle_of,
  open_on_touch_screen, press_pixel, scroll_to_foot, trust, whereabouts,
}
import ./rules/design { Design }

with test_tabs

test "the notice of a failed save leaves Leap to be pressed, and dismissing it makes no move" {
  set_time_limit(2m)
  (size, device) =
    each(((390, 800), Device.finger), ((667, 375), Device.finger), ((1280, 800), Device.mouse))
  tab = open_on_touch_screen(size)
  tab.set_storage_full(true)
  tab.click("Begin the dance")
  tab.click("Mute")
  wait(beat)
  press_pixel(tab, device, middle_of(tab.bounding_box("Leap")))
  expect whereabouts(tab).starts_with("Head on middle 2,")
  expect tab.has_text(role(:alert), "couldn't be saved")
  expect tab.bounding_box(css("html")).height == F64(size.1)
  notice = tab.bounding_box(css("#notices"))
  expect not tab.bounding_boxes(css(".gauge, .advice, .stage button"))
    .any(it => it.overlaps(notice))

  wait(beat)
  before = (whereabouts(tab), trust(tab), advice(tab))
  press_pixel(tab, device, middle_of(tab.bounding_box("Dismiss")))
  expect not tab.is_visible(role(:alert)) and (whereabouts(tab), trust(tab), advice(tab)) == before
}

test "from a small phone to a laptop, a notice covers no gauge, advice or button of the dance" {
  set_time_limit(4m)
  tab = if each(false, true) { stuck_on_phone() } else { held_back_on_phone() }
  fail_to_save(tab)
  expect crowded_sizes(tab, ".gauge, .advice, .stage button, #notices") == []
}

test "the notice of a failed save can be scrolled clear of, and moves nothing as it comes and goes" {
  set_time_limit(2m)
  tab = build_on_touch_screen(Design { middle: "0000" }, (390, 800))
  tab.set_storage_full(true)
  plan = tab.bounding_box(css(".plan"))
  tab.tap(spot("middle 4"))
  expect tab.is_visible("Dismiss") and tab.bounding_box(css(".plan")) == plan

  expect ruling(tab) == "Ready"
  scroll_to_foot(tab)
  expect not tab.bounding_box(css("#notices")).overlaps(tab.bounding_box("Dance it"))
  scrolled = tab.bounding_box(css(".plan"))
  tab.tap("Dismiss")
  expect not tab.is_visible("Dismiss") and tab.bounding_box(css(".plan")) == scrolled
}

test "a refused trial isn't hidden by the notice of a failed save" {
  set_time_limit(2m)
  tab = build_on_touch_screen(Design { middle: "0000" }, (667, 375))
  tab.set_storage_full(true)
  tab.press_in(spot("far 1"), "0")
  tab.press_in(spot("far 2"), "t")
  expect is_in_view(tab, css(".refusal"), 375)
  expect not tab.bounding_box(css("#notices")).overlaps(tab.bounding_box(css(".refusal")))
}
