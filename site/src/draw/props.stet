// The poles, and the prizes on and above them.
import browser
import ../rules/pole { Pole }
import ./camera { Camera }
import ./ink { Pen }
import ./space { Place, Point, at, curve, top_of }

// A pole's parts, each as half its width and half its height in the picture.
const plate = at(20.0, 7.5)
const base = at(14.0, 5.0)

const plate_thickness = 3.5
const post_radius = 5.0

// The pointer picks a pole that it isn't on, if its top is within this many centimeters.
const pointer_range = 75.0

// The pole that a press on that spot means. The poles are in the order that they're painted in.
pub fn pole_meant(poles: [Pole], spot: Point) -> Pole? {
  if poles.last_where(it => is_drawn_at(it, spot)) is some(pressed) { return pressed }
  nearest = try poles.min_by(it => (top_of(it).point() - spot).length())
  if (top_of(nearest).point() - spot).length() <= pointer_range { nearest } else { none }
}

fn is_drawn_at(pole: Pole, spot: Point) -> Bool {
  from_top = spot - top_of(pole).point()
  height = F64(pole.height)
  (from_top.x.abs() <= post_radius and 0.0 <= from_top.y <= height)
    or is_in_oval(from_top, plate)
    or is_in_oval(from_top - at(0.0, plate_thickness), plate)
    or is_in_oval(from_top - at(0.0, height), base)
}

// An oval's blurred edge counts as part of it.
fn is_in_oval(from_center: Point, radii: Point) -> Bool {
  at(from_center.x / (radii.x + 0.5), from_center.y / (radii.y + 0.5)).length() <= 1.0
}

pub fn draw_pole(pen: Pen, pole: Pole) {
  top = top_of(pole).point()
  height = F64(pole.height)
  foot = top + at(0.0, height)

  // Nearer lanes are brighter, which helps to tell them apart.
  paint = if pole.depth > 0 { "#7d1c2b" } else if pole.depth == 0 { "#b3242b" } else { "#de3d33" }
  ink.oval(pen, foot + at(0.0, 2.0), 22.0, 7.0, "#00000050")
  ink.oval(pen, foot, base.x, base.y, "#8a5a26")
  ink.box(pen, top - at(post_radius, 0.0), 2.0 * post_radius, height, paint)
  ink.box(pen, top - at(3.5, 0.0), 2.5, height, "#ffffff30")
  for drop in [14.0, 21.0, height - 14.0] {
    ink.box(pen, top + at(-post_radius, drop), 2.0 * post_radius, 3.0, "#d99a3a")
  }

  ink.oval(pen, top + at(0.0, plate_thickness), plate.x, plate.y, "#8a5a26")
  ink.oval(pen, top, plate.x, plate.y, "#f2c46b")
  ink.ring(pen, top, 14.0, 5.0, 1.0, "#c98f3a")
}

pub fn draw_envelope(pen: Pen, pole: Pole, seconds: F64) {
  center = top_of(pole).point() - at(0.0, 17.0 + 2.0 * (seconds * 3.0).sin())
  ink.glow(pen, center, 38.0, ink.gold)
  ink.placed(pen, center, 0.15 * (seconds * 2.0).sin(), () => {
    ink.box(pen, at(-10.5, -14.5), 21.0, 29.0, ink.gold)
    ink.box(pen, at(-9.5, -13.5), 19.0, 27.0, ink.red)
    ink.line(pen, [at(-9.0, -12.0), at(0.0, -5.0), at(9.0, -12.0)], 1.0, ink.gold)
    ink.disc(pen, at(0.0, -5.0), 3.2, ink.gold)
  })
}

// The lettuce hangs where the lion's mouth comes to in a lift.
pub fn lettuce_place(pole: Pole) -> Place { top_of(pole) + Place { x: 14.0, height: 228.0 } }

pub fn draw_hanging_lettuce(pen: Pen, pole: Pole, is_taken: Bool, seconds: F64) {
  hook = lettuce_place(pole).point() - at(0.0, 62.0)
  bamboo = curve(at(hook.x + 150.0, 0.0), at(hook.x + 170.0, hook.y - 30.0), hook, 14)
  ink.line(pen, bamboo, 5.0, "#b9a653")
  for joint in bamboo { ink.disc(pen, joint, 3.3, "#7f7433") }
  ink.placed(pen, hook, 0.07 * (seconds * 1.7).sin(), () => {
    ink.line(pen, [at(0.0, 0.0), at(0.0, 48.0)], 1.5, ink.red)
    if not is_taken {
      ink.glow(pen, at(0.0, 62.0), 70.0, "#c8ff8a")
      draw_lettuce(pen, at(0.0, 62.0))
    }
  })
}

pub fn draw_lettuce(pen: Pen, center: Point) {
  leaves = [
    (-0.75, "#3f9b3a"), (0.75, "#3f9b3a"), (-0.38, "#63c244"), (0.38, "#63c244"), (0.0, "#97e05a"),
  ]
  for (turn, green) in leaves {
    ink.placed(pen, center - at(0.0, 17.0), turn, () => {
      ink.oval(pen, at(0.0, 17.0), 9.5, 17.0, green)
      for x in [-6.0, 0.0, 6.0] { ink.disc(pen, at(x, 32.0 - x.abs()), 5.5, green) }
      ink.line(pen, [at(0.0, 1.0), at(0.0, 24.0)], 1.6, "#e2ffc0")
    })
  }

  ink.oval(pen, center - at(0.0, 16.0), 6.0, 3.0, ink.red)
}

// Until the lettuce comes into view, a small one at the edge says how far off it is.
pub fn draw_signpost(pen: Pen, camera: Camera, lettuce: Pole, head: Pole) {
  if F64(lettuce.x) < camera.right() { return }

  size = camera.text_size()
  below_buttons = camera.corner.y + max(0.3 * camera.height, 150.0 / camera.scale)
  ink.placed(pen, at(camera.right() - 3.6 * size, below_buttons), 0.0, () => {
    ink.words(pen, signpost_text(lettuce, head), at(0.0, 2.0 * size), size, "#c8ff8a")
    pen.scale(size / 19.0, size / 19.0)
    draw_lettuce(pen, at(0.0, 0.0))
  })
}

fn signpost_text(lettuce: Pole, head: Pole) -> Text { "{(lettuce.x - head.x + 50) / 100} m →" }

expect signpost_text(Pole { x: 2320 }, Pole { x: 160 }) == "22 m →"
