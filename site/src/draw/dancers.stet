// The two people inside the costume, whom the replay shows.
import browser
import ./ink { Pen }
import ./pose { Body, Pose }
import ./space { Place, Point, at, up }

pub const head_shirt = "#fff1d0"
pub const partner_shirt = ink.jade

pub const skin = "#f0b98d"
const far_skin = "#c98f68"
const forearm_length = 27.0

pub fn draw(pen: Pen, pose: Pose) {
  grip = pose.mask + pose.facing * 26.0 - up * 16.0
  if pose.facing.depth > 0.0 { draw_dancer(pen, pose.front, grip, pose.facing, head_shirt) }
  draw_dancer(pen, pose.back, pose.front.hip + up * 8.0, pose.facing, partner_shirt)
  if pose.facing.depth <= 0.0 { draw_dancer(pen, pose.front, grip, pose.facing, head_shirt) }
}

fn draw_dancer(pen: Pen, body: Body, grip: Place, facing: Place, shirt: Str) {
  spine = (body.shoulders - body.hip).direction()
  waist = (body.hip + spine * 8.0).point()
  draw_arm(pen, body.shoulders + up * 3.0, grip + up * 6.0, far_skin, shirt)
  ink.line(pen, [(body.hip + spine * 16.0).point(), body.shoulders.point()], 25.0, shirt)

  across = at(-spine.point().y, spine.point().x) * 11.0
  ink.line(pen, [waist - across, waist + across], 8.0, ink.red)
  ink.line(pen, [waist, waist + at(-5.0, 12.0), waist + at(-4.0, 22.0)], 4.5, ink.red)

  draw_face(pen, (body.shoulders + spine * 17.0 + up * 7.0).point(), facing.x)
  draw_arm(pen, body.shoulders, grip, skin, shirt)
}

// The hand goes as near to the grip as the arm allows.
fn draw_arm(pen: Pen, shoulder: Place, grip: Place, color: Str, shirt: Str) {
  half = min((grip - shoulder).length() / 2.0, forearm_length)
  middle = shoulder + (grip - shoulder).direction() * half
  elbow = middle - up * (forearm_length * forearm_length - half * half).sqrt()
  hand = middle * 2.0 - shoulder
  ink.line(pen, [shoulder.point(), elbow.point(), hand.point()], 8.5, color)
  ink.disc(pen, hand.point(), 5.5, color)
  sleeve = [shoulder.point(), (shoulder * 0.65 + elbow * 0.35).point()]
  ink.line(pen, sleeve, 14.0, "#00000028")
  ink.line(pen, sleeve, 12.0, shirt)
}

// `gaze` is 1 for a dancer who faces right, and -1 for left.
pub fn draw_face(pen: Pen, center: Point, gaze: F64) {
  ink.placed(pen, center, 0.0, () => {
    ink.disc(pen, at(-1.5 * gaze, -2.0), 13.5, ink.black)
    ink.disc(pen, at(2.5 * gaze, 2.0), 11.0, skin)
    ink.line(pen, [at(-13.0, -5.0), at(12.0, -5.0)], 3.6, ink.red)
    ink.line(pen, [at(-13.0 * gaze, -5.0), at(-22.0 * gaze, 1.0)], 2.6, ink.red)
    for x in [-3.2, 3.2] { ink.disc(pen, at(6.0 * gaze + x, 1.5), 1.4, ink.black) }
    ink.line(
      pen,
      [at(6.0 * gaze - 2.5, 6.5), at(6.0 * gaze, 7.7), at(6.0 * gaze + 2.5, 6.5)],
      1.1,
      "#8c3b2a",
    )
  })
}
