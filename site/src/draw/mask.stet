// The lion's head. Its features are placed round an upright axis, so that it can really turn.
import browser
import math { pi, tau }
import ./fur
import ./ink { Pen }
import ./pose { Pose }
import ./space { Point, at, curve }
import ./theme { Coat }

const green = "#159a6c"

// A `turn` of 0 looks straight at the viewer.
data Mask { turn: F64, nod: F64, coat: Coat }

// `around` is the angle from the nose, `out` is the distance from the axis, and `height` is from
// the middle of the head.
fn Mask.spot(self, around: F64, out: F64, height: F64) -> Point {
  (side, ahead) = (out * around.sin(), out * around.cos())
  tipped = ahead * @nod.cos() + height * @nod.sin()
  at(side * @turn.cos() + tipped * @turn.sin(), ahead * @nod.sin() - height * @nod.cos())
}

// A line round the mouth, whose front hangs lower than its corners by `drop`.
fn Mask.lip(self, out: F64, height: F64, drop: F64) -> List<Point> {
  List.filled_by(15, i => {
    around = F64(i - 7) * 0.2
    front = (around * 1.1).cos()
    @spot(around, out - 8.0 + 8.0 * front, height - drop * front)
  })
}

// A feature looks narrower the further round it has turned.
fn Mask.narrowing(self, around: F64) -> F64 { 0.35 + 0.65 * max((around + @turn).cos(), 0.0) }

pub fn draw(pen: Pen, pose: Pose, coat: Coat, seconds: F64) {
  face = pose.expression

  // Like any performer, the lion keeps its face partly toward the audience.
  mask = Mask { turn: pose.facing.x * (0.62 + face.turn), nod: 0.5 * face.nod, coat }
  ink.placed(pen, pose.mask.point(), face.tilt + 0.6 * face.nod * pose.facing.x, () => {
    draw_skull(pen, mask, seconds)
    draw_mouth(pen, mask, face.mouth_open.clamp(0.0, 1.0))
    near = if mask.turn > 0.0 { -1.0 } else { 1.0 }
    for side in [-near, near] { draw_eye(pen, mask, side, face.eyes_shut.clamp(0.0, 1.0)) }
    draw_nose(pen, mask, seconds)
  })
}

fn draw_skull(pen: Pen, mask: Mask, seconds: F64) {
  coat = mask.coat
  for side in [-1.0, 1.0] {
    ink.placed(
      pen,
      mask.spot(side * 1.6, 39.0, 38.0),
      side * (0.7 + 0.15 * (seconds * 7.0).sin()),
      () => {
        fur.draw(pen, arch(9.0, 14.0, 0.0, tau, 12), 4.5, coat)
        ink.oval(pen, at(0.0, 0.0), 7.0, 12.0, coat.trim)
      },
    )
  }

  fur.draw(
    pen,
    arch(44.0, 38.0, -0.9, pi + 0.9, 24).map(it => it + mask.spot(pi, 8.0, 0.0)),
    8.0,
    coat,
  )
  ink.oval(pen, at(0.0, -5.0), 43.0, 38.0, coat.shade)
  ink.oval(pen, mask.spot(0.0, 6.0, 9.0), 38.0, 34.0, coat.cloth)
  for i in -5..=5 {
    around = 0.42 * F64(i)
    if (around + mask.turn).cos() < 0.2 { continue }
    stripe = curve(
      mask.spot(around, 12.0, 40.0),
      mask.spot(around, 39.0, 33.0),
      mask.spot(around, 40.0, 4.0),
      7,
    )
    ink.line(pen, stripe, 3.0, if i % 2 == 0 { coat.trim } else { green })
    ink.disc(pen, mask.spot(around, 40.0, -3.0), 2.6, ink.black)
  }

  draw_horn(pen, mask)
}

// The horn and the mirror under it are there to frighten evil spirits.
fn draw_horn(pen: Pen, mask: Mask) {
  tip = mask.spot(0.0, 24.0, 63.0)
  base = mask.spot(0.0, 10.0, 39.0)
  bend = mask.spot(0.0, 4.0, 60.0)
  wide = at(9.0, 0.0)
  ink.shape(
    pen,
    curve(base - wide, bend - wide / 2.0, tip, 6) + curve(tip, bend + wide / 2.0, base + wide, 6),
    mask.coat.trim,
  )
  fur.draw(pen, [tip], 4.0, mask.coat)

  mirror = mask.spot(0.0, 31.0, 34.0)
  ink.oval(pen, mirror, 8.5 * mask.narrowing(0.0), 8.5, mask.coat.trim)
  ink.oval(pen, mirror, 6.0 * mask.narrowing(0.0), 6.0, "#cfe9f5")
  ink.line(pen, [mirror + at(-2.5, 1.0), mirror + at(1.0, -3.0)], 1.6, "white")
}

fn draw_mouth(pen: Pen, mask: Mask, open: F64) {
  gape = 14.0 + 24.0 * open
  jaw = mask.lip(44.0, -15.0, gape)
  ink.shape(pen, mask.lip(46.0, -9.0, 6.0) + jaw.reversed(), "#4a0c18")
  ink.oval(pen, mask.spot(0.0, 24.0, -9.0 - gape * 0.9), 16.0, 4.0 + 5.0 * open, "#f0566b")
  fur.draw(pen, mask.lip(40.0, -27.0, gape + 4.0)[5..10], 6.5, mask.coat)
  fur.draw(pen, mask.lip(44.0, -21.0, gape), 6.0, mask.coat)
  ink.line(pen, jaw, 5.5, mask.coat.trim)
  for tooth in mask.lip(44.0, -16.0, 7.0)[3..12] { ink.oval(pen, tooth, 3.0, 4.5, "white") }
  ink.line(pen, mask.lip(46.0, -5.0, 4.0), 10.0, mask.coat.trim)
  fur.draw(pen, mask.lip(49.0, -9.0, 7.0), 5.4, mask.coat)
}

fn draw_eye(pen: Pen, mask: Mask, side: F64, shut: F64) {
  ink.placed(pen, mask.spot(side * 0.56, 38.0, 13.0), side * 0.04, () => {
    narrowing = mask.narrowing(side * 0.56)
    fur.draw(pen, arch(16.0 * narrowing, 16.5, 0.15, pi - 0.15, 8), 5.0, mask.coat)
    pen.scale(narrowing, 1)
    pupil = at(4.0 * mask.turn, 0.5 + 10.0 * mask.nod)
    ink.disc(pen, at(0.0, 0.0), 14.5, green)
    ink.disc(pen, at(0.0, 0.0), 12.7, ink.black)
    ink.disc(pen, at(0.0, 0.0), 11.5, "white")
    ink.disc(pen, pupil, 8.0, "#e8781c")
    ink.disc(pen, pupil, 6.0, ink.black)
    ink.disc(pen, pupil + at(2.4, -2.4), 2.1, "white")
    if shut == 0.0 { return }

    edge = (1.0 - 1.9 * shut).asin()
    lid = arch(12.0, 12.0, edge, pi - edge, 16)
    ink.shape(pen, lid, mask.coat.shade)
    ink.line(pen, [lid[0], lid[15]], 1.8, ink.black)
  })
}

fn draw_nose(pen: Pen, mask: Mask, seconds: F64) {
  nose = mask.spot(0.0, 49.0, -3.0)
  for side in [-1.0, 1.0] {
    ink.disc(pen, mask.spot(side * 0.2, 48.0, -6.0), 5.5, "#0c7350")
  }

  ink.oval(pen, nose, 9.0, 8.0, green)
  ink.oval(pen, nose + at(1.5, -3.5), 3.5, 2.0, "#ffffff80")
  for side in [-1.0, 1.0] {
    pompom = mask.spot(side * 0.42, 58.0, -1.0 + 2.0 * (seconds * 9.0 + side).sin())
    fur.draw(pen, [pompom], 5.2, Coat { ..mask.coat, fur: "#ff6b8b", fur_shade: "#c22a55" })
  }
}

// Points on an ellipse, between two angles that are counted up and over from the right.
fn arch(across: F64, high: F64, from: F64, to: F64, count: Size) -> List<Point> {
  List.filled_by(count, i => {
    angle = from + (to - from) * F64(i) / F64(count - 1)
    at(across * angle.cos(), -high * angle.sin())
  })
}
