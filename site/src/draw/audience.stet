// The crowd and the drummer.
import browser
import math { pi }
import ../rules/show { Show }
import ./backdrop { horizon }
import ./camera { Camera }
import ./dancers
import ./ink { Pen }
import ./space { Point, at, ease, scatter }

const jackets = ["#6e2b45", "#3c4470", "#75503a", "#2f5a5c", "#57396b"]
const faces = ["#a87a6c", "#93665c", "#b58a76"]
const silhouette = "#0d0618"

// From 0 to 1, how worked up the crowd is by what it has just seen.
pub fn excitement(show: Show, time: Int) -> F64 {
  var total = 0.0
  for cheer in show.crowd.cheers {
    age = F64(time - cheer.at)
    total += F64(cheer.points) / 130.0 * ease(age, 0.0, 250.0) * (1.0 - ease(age, 800.0, 3600.0))
  }

  min(total, 1.0)
}

// The keenest people put their arms up first.
fn eagerness(index: Int, excited: F64) -> F64 {
  ease(excited - 0.75 * scatter(index, 9), 0.0, 0.25)
}

pub fn draw_far_side(pen: Pen, camera: Camera, excited: F64, beats: F64) {
  for (i, x) in camera.row(21.0, 0.75) {
    eager = eagerness(i, excited)
    hop = (1.5 + 6.0 * eager) * (pi * beats * 2.0 + 6.0 * scatter(i, 10)).sin().abs()
    feet = at(x + 9.0 * scatter(i, 11), horizon + 4.0 * F64(i.floor_mod(2)))
    neck = feet - at(0.0, 15.0 + 11.0 * scatter(i, 12) + hop)
    draw_body(pen, neck, feet, 6.0, eager, jackets[(i * i + i / 3).floor_mod(jackets.size)])
    ink.disc(pen, neck - at(0.0, 6.0), 6.0, "#1d1022")
    ink.disc(pen, neck - at(0.0, 4.3), 4.8, faces[i.floor_mod(faces.size)])
  }
}

pub fn draw_near_side(pen: Pen, camera: Camera, excited: F64, beats: F64) {
  for (i, x) in camera.row(52.0, 1.35) {
    eager = eagerness(i, excited)
    hop = (2.0 + 10.0 * eager) * (pi * beats + 6.0 * scatter(i, 10)).sin().abs()

    // People duck out of the way of the drum.
    duck = 60.0 * (1.0 - ease((x + 10.0 - drum_spot(camera).x).abs(), 45.0, 95.0))
    neck =
      at(x + 20.0 * scatter(i, 11), camera.bottom() - 14.0 - 20.0 * scatter(i, 12) - hop + duck)
    draw_body(pen, neck, at(neck.x, camera.bottom() + 30.0), 19.0, eager, silhouette)
    ink.disc(pen, neck - at(0.0, 12.0), 14.5, silhouette)
  }
}

fn draw_body(pen: Pen, neck: Point, feet: Point, half: F64, arms_up: F64, color: Str) {
  chest = neck + at(0.0, half)
  ink.line(pen, [chest, feet], 2.2 * half, color)
  if arms_up == 0.0 { return }

  hand = 1.5 - 4.3 * arms_up
  arms = [at(-1.4, hand), at(-1.3, hand / 4.0), at(0.0, 0.3), at(1.3, hand / 4.0), at(1.4, hand)]
  ink.line(pen, arms.map(it => chest + it * half), 0.5 * half, color)
}

// The drum rides on a cart that keeps pace with the lion.
fn drum_spot(camera: Camera) -> Point {
  at(camera.corner.x + 0.1 * camera.width + 16.0, min(camera.bottom() - 22.0, 135.0))
}

pub fn draw_drummer(pen: Pen, camera: Camera, beats: F64) {
  flash = 1.0 - 2.0 * beats.floor_mod(1.0)
  neck = at(0.0, -84.0 - 3.0 * (pi * beats).sin().abs())
  ink.placed(pen, drum_spot(camera), 0.0, () => {
    ink.faded(pen, flash, () => ink.glow(pen, at(0.0, -52.0), 85.0, ink.gold))
    ink.line(pen, [neck + at(0.0, 16.0), at(0.0, -40.0)], 32.0, dancers.head_shirt)
    dancers.draw_face(pen, neck - at(0.0, 11.0), 0.8)
    draw_drum(pen)

    // The sticks take turns, a beat each.
    draw_arm(pen, neck, -1.0, (pi * beats / 2.0).sin().abs())
    draw_arm(pen, neck, 1.0, (pi * beats / 2.0).cos().abs())
  })
}

fn draw_arm(pen: Pen, neck: Point, side: F64, raised: F64) {
  elbow = at(side * 29.0, -68.0 - 6.0 * raised)
  hand = at(side * 25.0, -62.0 - 30.0 * raised)
  stick = at(side * (-18.0 + 22.0 * raised), 9.0 - 30.0 * raised)
  ink.line(pen, [hand, hand + stick], 3.0, ink.gold)
  ink.line(pen, [neck + at(side * 14.0, 11.0), elbow, hand], 7.0, dancers.skin)
}

fn draw_drum(pen: Pen) {
  ink.shape(
    pen,
    [
      at(-32.0, -52.0), at(-36.0, -32.0), at(-28.0, -6.0), at(28.0, -6.0), at(36.0, -32.0),
      at(32.0, -52.0),
    ],
    "#b3242b",
  )
  ink.oval(pen, at(0.0, -52.0), 32.0, 8.0, "#ecd6a8")
  for i in -3..=3 {
    ink.disc(pen, at(9.5 * F64(i), -39.0 - 0.5 * F64(i * i)), 1.7, ink.gold)
  }

  ink.ring(pen, at(0.0, -23.0), 6.0, 6.0, 2.0, ink.gold)
  ink.line(pen, [at(-38.0, -4.0), at(38.0, -4.0)], 6.0, "#5c3a1e")
  for x in [-25.0, 25.0] { ink.ring(pen, at(x, 4.0), 6.5, 6.5, 3.5, "#8a5a26") }
}
