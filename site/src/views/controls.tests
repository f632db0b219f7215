import test_tabs { BoundingBox, BrowserTab, css, wait }
import ../playing { advice, beat, begin_on_phone, on_to_the_lettuce, play, to_the_gap }
import ../rules/course { Classic }

with test_tabs

// A part of the picture, in centimeters ahead of the top of the head's pole, and above it.
data Part { name: Text, left: F64, right: F64, bottom: F64, top: F64 }

// These were measured in a picture, with room for the sway.
const lettuce = Part { name: "lettuce", left: -22.0, right: 50.0, bottom: 204.0, top: 250.0 }
const lion = Part { name: "lion", left: -140.0, right: 74.0, bottom: -8.0, top: 210.0 }

// Where that is in a window, with the head at rest on a pole of that height. This is worked out
// apart from the camera's own code.
fn Part.box(self, size: (Int, Int), pole_height: F64) -> BoundingBox {
  (width, height) = (F64(size.0), F64(size.1))
  scale = min(width / 620.0, height / 600.0)
  BoundingBox {
    x: 0.38 * width + @left * scale,
    y: height / 2.0 + (110.0 - 0.35 * pole_height - @top) * scale,
    width: (@right - @left) * scale,
    height: (@top - @bottom) * scale,
  }
}

// The parts that are covered or cut off, in a window of that size.
fn hidden(tab: BrowserTab, parts: [Part], size: (Int, Int), pole_height: F64) -> List<Text> {
  tab.resize(size.0, size.1)
  covers = tab.bounding_boxes(css(".gauge, .suspense, .advice, button"))
  parts
    .filter(part => {
      box = part.box(size, pole_height)
      box.x < 0.0 or box.y < 0.0 or covers.any(it => it.overlaps(box))
    })
    .map(it => "{it.name} at {size.0} by {size.1}")
}

test "on a sideways phone, nothing covers the lettuce or the lion on the last pole" {
  set_time_limit(4m)
  tab = begin_on_phone()
  play(tab, "{to_the_gap} {on_to_the_lettuce} .")
  expect advice(tab) == "Ask for a lift, and take the lettuce!"
  for size in [(667, 375), (568, 320)] {
    expect hidden(tab, [lettuce, lion], size, 191.0) == []

    // The lettuce really is drawn there.
    play(tab, ".")
    box = lettuce.box(size, 191.0)
    color = tab.color_at(css("canvas"), box.x + box.width / 2.0, box.y + 0.75 * box.height)
    expect color.g > 180 and color.g > color.r
  }
}

// A partner who trails stands two poles back, and one step lower.
const trailing = Part { name: "partner", left: -220.0, right: 0.0, bottom: -21.0, top: 140.0 }

test "on any phone or laptop, the end of every course is in view, even with the longest advice" {
  set_time_limit(4m)
  tab = begin_on_phone()
  play(tab, "{to_the_gap} {on_to_the_lettuce} .")
  wait(beat / 2)
  play(tab, "space space space space space a")
  expect advice(tab).starts_with("The lettuce is out of reach.") and tab.is_visible("Suspense ×2")

  // A built course's last pole is from 100 to 217 cm high.
  heights = Classic.all.map(it => F64(it.course().layout().lettuce.height)) + [100.0, 217.0]
  var found = List<Text>()
  for (short, long) in [(320, 568), (340, 640), (375, 667), (390, 844), (430, 932), (800, 1280)] {
    for size in [(short, long), (long, short)] {
      for height in heights {
        found += hidden(tab, [lettuce, lion, trailing], size, height)
      }
    }
  }

  expect found == []
}
