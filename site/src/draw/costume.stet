// The lion's legs, body and tail.
import browser
import ./fur
import ./ink { Pen }
import ./mask
import ./pose { Leg, Pose }
import ./space { Point, at, curve, up }
import ./theme { Coat }

// Draws all that hides the dancers. Their trousers are the lion's legs, and are drawn apart.
pub fn draw_cover(pen: Pen, pose: Pose, coat: Coat, seconds: F64) {
  draw_tail(pen, pose, coat, seconds)
  draw_cloth(pen, pose, coat, seconds)
  mask.draw(pen, pose, coat, seconds)
}

fn draw_tail(pen: Pen, pose: Pose, coat: Coat, seconds: F64) {
  root = pose.back.hip + up * 20.0 - pose.facing * 16.0
  wag = pose.facing * (8.0 * (seconds * 6.0).sin())
  plume = curve(
    root.point(),
    (root - pose.facing * 26.0 + up * 6.0).point(),
    (root - pose.facing * 16.0 + up * 32.0 + wag).point(),
    7,
  )
  fur.draw(pen, plume, 7.0, coat)
  fur.draw(pen, plume[4..], 10.0, coat)
  ink.line(pen, plume[..6], 5.0, coat.trim)
}

// The cloth hangs in three scalloped tiers from a line over both dancers' backs.
fn draw_cloth(pen: Pen, pose: Pose, coat: Coat, seconds: F64) {
  rump = (pose.back.hip + up * 20.0 - pose.facing * 8.0).point()
  neck = (pose.mask - up * 8.0 - pose.facing * 10.0).point()
  spine = curve(rump, (pose.back.shoulders + up * 12.0 + pose.facing * 14.0).point(), neck, 9)

  // The tiers lie toward the belly, which faces forward when the lion rears.
  slope = (neck - rump) / max((neck - rump).length(), 1.0)
  down = at(-0.8 * slope.y * pose.facing.x * slope.y.abs(), 0.4 + 0.6 * slope.x.abs())

  bib = [pose.front.hip.point(), pose.front.shoulders.point()]
  ink.line(pen, bib, 40.0, coat.shade)
  fur.draw(
    pen,
    curve(bib[0] + at(-20.0, 5.0), bib[0] + at(0.0, 28.0), bib[0] + at(21.0, 3.0), 8),
    5.2,
    coat,
  )

  for tier in reverse 0..3 {
    drape = List.filled_by(
      spine.size,
      i => spine[i] + down * (F64(tier) * (15.5 + 0.9 * (seconds * 6.0 + F64(i)).sin())),
    )
    ink.line(pen, drape, 29.0, if tier == 1 { coat.trim } else { coat.cloth })
    fur.draw(pen, hem(drape, down * 13.5), 4.3, coat)
  }

  for point in spine {
    ink.ring(pen, point - at(0.0, 2.0), 4.2, 4.2, 1.8, coat.shade)
    ink.disc(pen, point - at(0.0, 2.0), 1.7, coat.trim)
  }

  fur.draw(pen, hem(spine, down * -15.5), 5.0, coat)
}

// A wavy line that runs beside these points.
fn hem(points: [Point], shift: Point) -> List<Point> {
  var found = List<Point>()
  for i in 1..points.size {
    along = points[i] - points[i - 1]
    for (share, wave) in [(-0.5, -1.2), (-0.17, 1.0), (0.17, 1.0)] {
      found.push(points[i - 1] + along * share + shift + at(0.0, wave))
    }
  }

  found
}

pub fn draw_legs(pen: Pen, pose: Pose, coat: Coat) {
  for body in [pose.back, pose.front].sorted_by(it => -it.hip.depth) {
    for i, leg in body.legs {
      draw_leg(pen, leg, pose.facing.x, if i == 0 { coat.shade } else { coat.cloth }, coat)
    }
  }
}

fn draw_leg(pen: Pen, leg: Leg, heading: F64, color: Str, coat: Coat) {
  (hip, knee, ankle) = (leg.hip.point(), leg.knee.point(), leg.foot.point() - at(0.0, 10.0))
  ink.line(pen, [hip, knee], 24.0, color)
  ink.line(pen, [knee, ankle], 18.0, color)

  paw = leg.foot.point() + at(3.0 * heading, -4.0)
  ink.oval(pen, paw, 12.5, 6.0, coat.trim)
  for claw in [-3.5, 0.0, 3.5] {
    ink.oval(pen, paw + at(6.0 * heading + claw, 2.5), 1.4, 2.8, ink.cream)
  }

  draw_ruff(pen, hip, knee, 0.55, 10.0, coat)
  draw_ruff(pen, knee, ankle, 0.25, 8.0, coat)
  draw_ruff(pen, knee, ankle, 0.9, 7.5, coat)
}

// A band of fur across a limb, that share of the way down it.
fn draw_ruff(pen: Pen, from: Point, to: Point, share: F64, half: F64, coat: Coat) {
  along = to - from
  across = at(-along.y, along.x) * (half / max(along.length(), 1.0))
  fur.draw(pen, [-1.0, -0.33, 0.33, 1.0].map(it => from + along * share + across * it), 4.2, coat)
}
