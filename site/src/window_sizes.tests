// What can be seen and pressed, in windows of different sizes.
import test_tabs { BoundingBox, BrowserTab, css, wait }
import ./building { build_on_touch_screen, dance_it, ruling, spot, stuck_on_phone }
import ./draw/overlay { violet }
import ./playing {
  advice, beat, begin_dance, begin_on_phone, crowded_sizes, fail_to_save, held_back_on_phone,
  middle_of, on_to_the_lettuce, open_game, pixel_color, play, press_pixel, to_the_card, to_the_gap,
  whereabouts,
}
import ./rules/course { Classic }
import ./rules/design { Design }

with test_tabs

// A part of the picture, in centimeters ahead of the top of the head's pole, and above it.
data Part { name: Text, left: F64, right: F64, bottom: F64, top: F64 }

// These were measured in a picture, with room for the sway.
const lettuce = Part { name: "lettuce", left: -22.0, right: 50.0, bottom: 204.0, top: 250.0 }
const lion = Part { name: "lion", left: -140.0, right: 74.0, bottom: -8.0, top: 210.0 }

// Where that is in a window, with the head at rest on a pole of that height. This is worked out
// apart from the camera's own code.
fn Part.box(self, size: (Int, Int), pole_height: F64) -> BoundingBox {
  (width, height) = (F64(size.0), F64(size.1))
  scale = min(width / 620.0, height / 600.0)
  BoundingBox {
    x: 0.38 * width + @left * scale,
    y: height / 2.0 + (110.0 - 0.35 * pole_height - @top) * scale,
    width: (@right - @left) * scale,
    height: (@top - @bottom) * scale,
  }
}

// The parts that are covered or cut off, in a window of that size.
fn hidden(tab: BrowserTab, parts: [Part], size: (Int, Int), pole_height: F64) -> List<Text> {
  tab.resize(size.0, size.1)
  covers = tab.bounding_boxes(css(".gauge, .suspense, .advice, button, #notices"))
  parts
    .filter(part => {
      box = part.box(size, pole_height)
      is_cut_off = box.x < 0.0
        or box.y < 0.0
        or box.x + box.width > F64(size.0)
        or box.y + box.height > F64(size.1)
      is_cut_off or covers.any(it => it.overlaps(box))
    })
    .map(it => "{it.name} at {size.0} by {size.1}")
}

test "on a sideways phone, nothing covers the lettuce or the lion on the last pole" {
  set_time_limit(4m)
  tab = begin_on_phone()
  play(tab, "{to_the_gap} {on_to_the_lettuce} .")
  expect advice(tab) == "Ask for a lift, and take the lettuce!"
  for size in [(667, 375), (568, 320)] {
    expect hidden(tab, [lettuce, lion], size, 191.0) == []

    // The lettuce really is drawn there.
    play(tab, ".")
    box = lettuce.box(size, 191.0)
    color = tab.color_at(css("canvas"), box.x + box.width / 2.0, box.y + 0.75 * box.height)
    expect color.g > 180 and color.g > color.r
  }
}

// A partner who trails stands two poles back, and one step lower.
const trailing = Part { name: "partner", left: -220.0, right: 0.0, bottom: -21.0, top: 140.0 }

test "on any phone or laptop, the end of every course is in view, even with the longest advice" {
  set_time_limit(4m)
  tab = begin_on_phone()
  play(tab, "{to_the_gap} {on_to_the_lettuce} .")
  wait(beat / 2)
  play(tab, "space space space space space a")
  expect advice(tab).starts_with("The lettuce is out of reach.") and tab.is_visible("Suspense ×2")

  // A built course's last pole is from 100 to 217 cm high.
  heights = Classic.all.map(it => F64(it.course().layout().lettuce.height)) + [100.0, 217.0]
  var found = List<Text>()
  for (short, long) in [(320, 568), (340, 640), (375, 667), (390, 844), (430, 932), (800, 1280)] {
    for size in [(short, long), (long, short)] {
      for height in heights {
        found += hidden(tab, [lettuce, lion, trailing], size, height)
      }
    }
  }

  expect found == []
}

const sideways_phones = [(667, 375), (844, 390)]

// The plate, ring and label of a pole at that depth, which is that many centimeters ahead of the
// head's and higher. A label keeps its size in pixels, so these are for the smaller phone, and for
// "near 59" or "middle 59".
fn parts_of_pole(ahead: Int, depth: Int, higher: Int) -> [Part; 3] {
  (x, y) = (F64(ahead) + 0.3 * F64(depth), F64(higher) + 0.45 * F64(depth))
  half = if depth == 0 { 70.0 } else { 58.0 }
  [
    Part { name: "plate", left: x - 20.0, right: x + 20.0, bottom: y - 11.0, top: y + 7.5 },
    Part { name: "ring", left: x - 35.0, right: x + 35.0, bottom: y - 19.0, top: y + 19.0 },
    Part { name: "label", left: x - half, right: x + half, bottom: y - 55.5, top: y - 18.0 },
  ]
}

const low_detour = Design { far: "....9", middle: "6666.....0000", near: ".....0.0" }

test "on a sideways phone, a low pole that the advice names can be seen and pressed" {
  set_time_limit(2m)
  size = each(sideways_phones)
  tab = build_on_touch_screen(low_detour, size)
  dance_it(tab)
  play(tab, ". space space .")
  expect advice(tab).starts_with("Steer to near 5") and whereabouts(tab).ends_with("at far 4")
  [plate, ring, label] = parts_of_pole(160, -70, -78)
  aimed = parts_of_pole(80, 70, 39)[0]
  expect hidden(tab, [plate, ring, label, aimed], size, 178.0) == []

  // The label really is drawn there, and goes no lower.
  box = label.box(size, 178.0)
  (x, foot) = (middle_of(box).0, box.y + box.height)
  expect pixel_color(tab, (x, foot - 4.0)) == violet
  expect tab.color_at(css("canvas"), x, foot + 1.5).b < 150

  press_pixel(tab, :finger, middle_of(plate.box(size, 178.0)))
  expect whereabouts(tab).starts_with("Head on near 5,")
}

test "on a sideways phone, the white aim can be seen on a low pole" {
  set_time_limit(2m)
  size = each(sideways_phones)
  tab = build_on_touch_screen(Design { middle: "6666....0000", near: "....0.0" }, size)
  expect ruling(tab) == "Ready"
  tab.press_in(spot("middle 3"), "t")
  expect whereabouts(tab).ends_with("aiming at near 4")
  expect hidden(tab, [parts_of_pole(80, -70, -78)[0]], size, 178.0) == []
}

// The parts of every pole that could be within a great leap, from any lane, of a head at that
// level.
fn parts_in_reach(head_level: Int) -> List<Part> {
  var found = List<Part>()
  for head_depth in [-70, 0, 70] {
    for depth in [-70, 0, 70] {
      for ahead in -320..=320 by 80 {
        further = depth - head_depth
        if ahead * ahead + further * further > 330 * 330 { continue }
        for level in max(head_level - 6, 0)..=min(head_level + 6, 9) {
          found.extend(parts_of_pole(ahead, depth, 13 * (level - head_level)))
        }
      }
    }
  }

  found
}

test "in a low window, every pole in reach can be seen, with the longest advice or when stuck" {
  set_time_limit(4m)
  tab = if each(false, true) { stuck_on_phone() } else { held_back_on_phone() }
  fail_to_save(tab)
  var found = Set<Text>()
  for size in sideways_phones[..] + [(1024, 576), (1280, 650)] {
    for level in 0..=9 {
      for part in hidden(tab, parts_in_reach(level), size, F64(100 + 13 * level)) {
        found.add(part)
      }
    }
  }

  expect found == Set()
}

test "the advice is above the poles only in a window up to 720 high that's 3:2 or wider" {
  set_time_limit(2m)
  tab = begin_dance()
  for (width, height) in [(1280, 720), (1080, 720)] {
    tab.resize(width, height)
    box = tab.bounding_box(css(".advice"))
    expect box.y + box.height <= F64(height) / 4.0
  }

  for (width, height) in [(1280, 721), (1079, 720)] {
    tab.resize(width, height)
    box = tab.bounding_box(css(".advice"))
    expect 0.0 <= tab.bounding_box(css(".moves")).y - (box.y + box.height) <= 10.0
  }
}

test "a phone shows the way to begin without scrolling, whichever way it's held" {
  tab = open_game()
  for (width, height) in [(390, 700), (700, 390)] {
    tab.resize(width, height)
    button = tab.bounding_box("Begin the dance")
    expect button.y + button.height <= F64(height) and not tab.overflows_horizontally(css("html"))
  }
}

test "on a phone that's held sideways, the replay's switches can be pressed" {
  set_time_limit(4m)
  tab = begin_on_phone()
  play(tab, "{to_the_gap} {on_to_the_lettuce} f {to_the_card}")
  tab.resize(667, 375)
  tab.click("See inside")
  tab.click("Slow motion")
  expect not tab.is_checked("See inside") and tab.is_checked("Slow motion")
}

test "from a small phone to a laptop, no gauge, control or card covers another" {
  set_time_limit(4m)
  tab = begin_on_phone()
  expect crowded_sizes(tab, ".gauge, .advice, button") == []
  tab.resize(390, 500)
  play(tab, "{to_the_gap} {on_to_the_lettuce} f {to_the_card}")
  fail_to_save(tab)
  expect crowded_sizes(tab, ".gauge, .player, .scorecard, #notices") == []
}
