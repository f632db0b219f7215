// Helpers for page tests, which play the first course with the keyboard.
import test_tabs { BoundingBox, BrowserTab, css, open_blank_tab, open_tab, role, wait }

pub const beat = 750ms

// The top of the head's first pole, as `color_at` and `point_at` take it.
pub const start = (80.0, 100.0)

pub const plate_color = "#f2c46b"

// Moves are timed by the clock, so a few frames a second are enough.
pub fn open_game() -> BrowserTab {
  tab = open_tab("/")
  tab.set_frame_rate(4)
  tab
}

pub fn begin_dance() -> BrowserTab {
  tab = open_game()
  tab.click("Begin the dance")
  tab
}

// The controls are larger on a touch screen, whatever its size.
pub fn open_on_touch_screen(size: (Int, Int)) -> BrowserTab {
  tab = open_blank_tab()
  tab.add_touch_screen()
  tab.visit("/")
  tab.set_frame_rate(4)
  tab.resize(size.0, size.1)
  tab
}

pub fn begin_on_phone() -> BrowserTab {
  tab = open_on_touch_screen((390, 500))
  tab.click("Begin the dance")
  tab
}

// Each word takes one beat, and has the keys to press on it, with commas between. A dot is a rest.
pub fn play(tab: BrowserTab, routine: Str) {
  for word in routine.split(' ') {
    for key in word.split(',') {
      if key != "." { tab.press(key) }
    }

    wait(beat)
  }
}

pub const to_the_gap = "space space space space space space space space space space space"

pub const on_to_the_lettuce =
  "right,space space space space space space space space space space space space"

// That earns the trust for a lift, so it wins from up to four poles before the lettuce.
pub const four_and_a_lift = "space space space space f"

// The winning lift, the feast, and the second in which the replay takes no presses.
pub const to_the_card = ". . . . . . . ."

pub fn whereabouts(tab: BrowserTab) -> Text { tab.name_of(css("canvas")) }
pub fn applause(tab: BrowserTab) -> Text { tab.texts(css("#applause")).join("") }
pub fn advice(tab: BrowserTab) -> Text { tab.texts(css(".advice")).join("") }
pub fn clock(tab: BrowserTab) -> Text { tab.texts(role(:timer)).join("") }
pub fn trust(tab: BrowserTab) -> Text? { tab.attribute(css(".trust"), "aria-valuenow") }

// The pixel that shows a spot, given in centimeters along the course and above the ground, once the
// camera has settled on a head at that x and height. This is worked out apart from the camera's own
// code, for a window of 1280 by 800, in which a centimeter is 4/3 of a pixel.
fn pixel_of(spot: (F64, F64), head: (F64, F64)) -> (F64, F64) {
  x = 486.4 + (spot.0 - head.0) * 4.0 / 3.0
  y = 400.0 + (175.0 + 0.65 * (head.1 - 100.0) - spot.1) * 4.0 / 3.0
  (x, y)
}

pub fn point_at(tab: BrowserTab, spot: (F64, F64), head: (F64, F64)) {
  (x, y) = pixel_of(spot, head)
  tab.point_at(css("canvas"), x, y)
}

pub fn press_at(tab: BrowserTab, spot: (F64, F64), head: (F64, F64)) {
  press_pixel(tab, :mouse, pixel_of(spot, head))
}

pub fn color_at(tab: BrowserTab, spot: (F64, F64), head: (F64, F64)) -> Text {
  pixel_color(tab, pixel_of(spot, head))
}

// The color of that pixel of the canvas, as CSS writes it.
pub fn pixel_color(tab: BrowserTab, pixel: (F64, F64)) -> Text {
  color = tab.color_at(css("canvas"), pixel.0, pixel.1)
  "#{color.r.hex(2)}{color.g.hex(2)}{color.b.hex(2)}"
}

pub type Device = finger | mouse

pub fn middle_of(box: BoundingBox) -> (F64, F64) {
  (box.x + box.width / 2.0, box.y + box.height / 2.0)
}

// Presses that pixel of the window, whatever is there, until `let_go`.
pub fn hold(tab: BrowserTab, device: Device, pixel: (F64, F64)) {
  whole = if tab.is_visible(css("dialog")) { css("dialog") } else { css("html") }
  box = tab.bounding_box(whole)
  (x, y) = (pixel.0 - box.x, pixel.1 - box.y)
  if device == :finger { return tab.finger_down(whole, x, y) }
  tab.point_at(whole, x, y)
  tab.pointer_down()
}

pub fn let_go(tab: BrowserTab, device: Device) {
  if device == :finger { tab.finger_up() } else { tab.pointer_up() }
}

pub fn press_pixel(tab: BrowserTab, device: Device, pixel: (F64, F64)) {
  hold(tab, device, pixel)
  let_go(tab, device)
}

// The sizes of window, upright and sideways, in which some two of those parts overlap.
pub fn crowded_sizes(tab: BrowserTab, parts: Str) -> List<(Int, Int)> {
  var found = List<(Int, Int)>()
  for (short, long) in [(320, 568), (340, 640), (375, 667), (390, 844), (600, 800), (800, 1280)] {
    for (width, height) in [(short, long), (long, short)] {
      tab.resize(width, height)
      boxes = tab.bounding_boxes(css(parts))
      if boxes.any(box => boxes.count(it => it.overlaps(box)) > 1) { found.push((width, height)) }
    }
  }

  found
}

// Brings up the notice that says so.
pub fn fail_to_save(tab: BrowserTab) {
  tab.set_storage_full(true)
  tab.click("Mute")
  expect tab.has_text(role(:alert), "couldn't be saved")
}

// No advice is longer than this.
pub fn held_back_on_phone() -> BrowserTab {
  tab = begin_on_phone()
  play(tab, "{to_the_gap} a")
  expect advice(tab).starts_with("Your partner has no footing!") and tab.is_visible("Suspense ×2")
  tab
}

pub fn scroll_to_foot(tab: BrowserTab) { tab.scroll_by(css("html"), 0.0, 5000.0) }

pub fn is_in_view(tab: BrowserTab, target: Str, window_height: Int) -> Bool {
  box = tab.bounding_box(target)
  box.y >= 0.0 and box.y + box.height <= F64(window_height)
}

// Presses Space that many times, to another course's drum.
pub fn leap_every(tab: BrowserTab, gap: Duration, times: Int) {
  for _ in 0..times {
    tab.press("space")
    wait(gap)
  }
}

pub fn choose_course(tab: BrowserTab, title: Str) {
  tab.click(css(".courses button", showing: title))
}

pub fn chosen_courses(tab: BrowserTab) -> List<Text> { tab.texts(css("[aria-pressed=true] b")) }
