// The rings, paths and labels that show where the head is aiming, what the partner makes of it, and
// who stands where.
import browser
import ../rules/design { Spot }
import ../rules/pole { Pole }
import ../rules/show { Show }
import ../rules/steering
import ./camera { Camera }
import ./dancers { head_shirt, partner_shirt }
import ./ink { Pen }
import ./pose { Pose }
import ./space { Point, at, curve, top_of }

pub const alarm = "#ff4d5e"

// No lion wears this. It's dark against their cloth and fur, and has a white edge for the night.
pub const violet = "#3d0fc4"

// These lie on the plates, under the dancers' feet.
pub fn draw_on_poles(pen: Pen, show: Show, aim: Pole) {
  for choice in steering.choices(show) {
    top = top_of(choice).point()
    ink.ring(pen, top, 21.0, 8.2, 1.8, "#ffffffd0")
    if choice == aim { ink.oval(pen, top, 20.0, 7.5, "white") }
    if show.plan(choice) is :no_footing {
      for slope in [-4.5, 4.5] {
        ink.line(pen, [top - at(10.0, slope), top + at(10.0, slope)], 3.6, ink.red)
      }
    }
  }

  if show.plan(aim) is :ready(leap) {
    draw_rim(pen, leap.to.tail, partner_shirt)
    draw_path(pen, leap.from.tail, leap.to.tail, partner_shirt)
    draw_path(pen, leap.from.head, aim, "white")
  }
}

// Rings each pole that holds a dancer, in the color of that dancer's shirt.
pub fn draw_footing(pen: Pen, pose: Pose) {
  if pose.front.footing is some(held) { draw_rim(pen, held, head_shirt) }
  if pose.back.footing is some(held) { draw_rim(pen, held, partner_shirt) }
}

pub fn draw_names(pen: Pen, camera: Camera, pose: Pose, head_name: Str) {
  size = camera.text_size()
  ahead = at(if pose.facing.x < 0.0 { -1.0 } else { 1.0 }, 0.0)
  ink.words(pen, head_name, pose.front.hip.point() + ahead * (58.0 + size), size, head_shirt)
  ink.words(
    pen,
    "Partner",
    pose.back.hip.point() - ahead * (22.0 + 2.4 * size),
    size,
    partner_shirt,
  )
}

// The stage doesn't number its poles, so the one that the advice names gets a label.
pub fn draw_named(pen: Pen, camera: Camera, pole: Pole) {
  (top, size) = (top_of(pole).point(), camera.text_size())
  (name, center) = (Spot.of(pole).name(), top + at(0.0, 16.0 + size))
  half = at(0.27 * size * F64(name.size), 0.0)
  for (edge, color) in [(4.0, "white"), (0.0, violet)] {
    ink.ring(pen, top, 28.0, 12.0, 0.45 * size + edge, color)
    ink.line(pen, [center - half, center + half], 1.6 * size + edge, color)
  }

  ink.words(pen, name, center, size, "white")
}

fn draw_rim(pen: Pen, pole: Pole, color: Str) {
  ink.ring(pen, top_of(pole).point(), 22.0, 8.8, 5.0, color)
}

fn draw_path(pen: Pen, from: Pole, to: Pole, color: Str) {
  (start, end) = (top_of(from).point(), top_of(to).point())
  length = (end - start).length()
  count = 2 + (length / 11.0).to_int_clamped(0, 99)
  for dot in curve(start, (start + end) / 2.0 - at(0.0, 0.42 * length), end, count) {
    ink.disc(pen, dot, 1.7, color)
  }
}

// The ring closes on the plate at each drumbeat.
pub fn draw_beat(pen: Pen, show: Show, aim: Pole) {
  top = top_of(aim).point()
  gone = F64(show.now % show.course.beat()) / F64(show.course.beat())
  color = if show.plan(aim) is :no_footing { alarm } else { "#ffffff" }
  size = 1.0 + 1.9 * (1.0 - gone)
  ink.faded(pen, 0.15 + gone, () => ink.ring(pen, top, 21.0 * size, 8.2 * size, 3.0, color))
  ink.faded(pen, 1.0 - 3.0 * gone, () => ink.glow(pen, top, 60.0, color))

  if aim == show.stance().head { return }
  tip = top - at(0.0, 6.0 + 130.0 * gone * (1.0 - gone))
  ink.shape(pen, [tip, tip + at(-8.0, -13.0), tip + at(8.0, -13.0)], color)
}

pub fn draw_signal(pen: Pen, camera: Camera, pose: Pose, seconds: F64) {
  ink.placed(pen, pose.back.hip.point() + at(6.0, -52.0), 0.04 * (seconds * 16.0).sin(), () => {
    pen.scale(camera.text_size() / 13.0, camera.text_size() / 13.0)
    ink.shape(pen, [at(0.0, 0.0), at(-24.0, -20.0), at(-6.0, -20.0)], alarm)
    ink.line(pen, [at(-72.0, -32.0), at(2.0, -32.0)], 28.0, alarm)
    ink.words(pen, "No footing!", at(-35.0, -31.5), 13.0, "white")
  })
}
