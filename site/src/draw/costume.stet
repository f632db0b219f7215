// The lion's legs, body and tail.
import browser
import ./fur
import ./ink { Pen }
import ./pose { Leg, Pose }
import ./space { Point, at }
import ./theme { Coat }

pub fn draw_legs(pen: Pen, pose: Pose, coat: Coat) {
  for body in [pose.back, pose.front].sorted_by(it => -it.hip.depth) {
    for i, leg in body.legs {
      draw_leg(pen, leg, pose.facing.x, if i == 0 { coat.shade } else { coat.cloth }, coat)
    }
  }
}

fn draw_leg(pen: Pen, leg: Leg, heading: F64, color: Str, coat: Coat) {
  (hip, knee, ankle) = (leg.hip.point(), leg.knee.point(), leg.foot.point() - at(0.0, 10.0))
  ink.line(pen, [hip, knee], 24.0, color)
  ink.line(pen, [knee, ankle], 18.0, color)

  paw = leg.foot.point() + at(3.0 * heading, -4.0)
  ink.oval(pen, paw, 12.5, 6.0, coat.trim)
  for claw in [-3.5, 0.0, 3.5] {
    ink.oval(pen, paw + at(6.0 * heading + claw, 2.5), 1.4, 2.8, ink.cream)
  }

  draw_ruff(pen, hip, knee, 0.55, 10.0, coat)
  draw_ruff(pen, knee, ankle, 0.25, 8.0, coat)
  draw_ruff(pen, knee, ankle, 0.9, 7.5, coat)
}

// A band of fur across a limb, that share of the way down it.
fn draw_ruff(pen: Pen, from: Point, to: Point, share: F64, half: F64, coat: Coat) {
  along = to - from
  across = at(-along.y, along.x) * (half / max(along.length(), 1.0))
  fur.draw(pen, [-1.0, -0.33, 0.33, 1.0].map(it => from + along * share + across * it), 4.2, coat)
}
