// The night, the town and the lanterns behind the poles.
import browser
import ./camera { Camera }
import ./ink { Pen }
import ./space { Point, at, curve, scatter }
import ./theme { Sky }

pub const horizon = -62.0

pub fn draw(pen: Pen, camera: Camera, sky: Sky, seconds: F64) {
  ink.wash(pen, camera.corner, camera.width, horizon - camera.corner.y, [
    sky.top,
    sky.middle,
    sky.horizon,
  ])
  draw_stars(pen, camera, seconds)
  draw_moon(pen, camera.corner + at(camera.width * 0.6, camera.height * 0.25), sky.moon_size)
  draw_hills(pen, camera, sky)
  for (i, x) in camera.row(170.0, 0.3) { draw_house(pen, i, x, sky) }
  ink.wash(pen, at(camera.corner.x, horizon - 1.0), camera.width, camera.bottom() - horizon + 1.0, [
    sky.town,
    sky.hills,
    sky.top,
  ])
  for (i, x) in camera.row(420.0, 0.6) { draw_lanterns(pen, i, at(x, -468.0), seconds) }
}

fn draw_stars(pen: Pen, camera: Camera, seconds: F64) {
  for (i, x) in camera.row(17.0, 0.02) {
    size = 1.2 + 0.6 * (seconds * 2.0 + F64(i)).sin() * scatter(i, 2)
    ink.box(
      pen,
      at(x, camera.corner.y + scatter(i, 1) * camera.height * 0.45),
      size,
      size,
      "#fff6e0a0",
    )
  }
}

fn draw_moon(pen: Pen, center: Point, radius: F64) {
  ink.glow(pen, center, radius * 3.2, "#ffe9b8")
  ink.disc(pen, center, radius, "#fdf0cf")
  for (x, y, size) in [(-0.3, -0.25, 0.26), (0.35, 0.1, 0.17), (-0.05, 0.5, 0.13)] {
    ink.disc(pen, center + at(x, y) * radius, size * radius, "#f0dfb8")
  }
}

fn draw_hills(pen: Pen, camera: Camera, sky: Sky) {
  for (i, x) in camera.row(120.0, 0.1) {
    (half, height) = (85.0 + 35.0 * scatter(i, 3), 170.0 + 200.0 * scatter(i, 4))
    outline = curve(at(x - half, horizon), at(x, horizon - height), at(x + half, horizon), 21)
    ink.shape(pen, outline, "{sky.hills}b0")
  }
}

// Most houses have one or two floors, and every fifth is a pagoda.
fn draw_house(pen: Pen, index: Int, x: F64, sky: Sky) {
  is_pagoda = index.floor_mod(5) == 2
  floors = if is_pagoda { 5 } else { 1 + index.floor_mod(2) }
  var half = if is_pagoda { 34.0 } else { 52.0 + 14.0 * scatter(index, 5) }
  ink.box(pen, at(x - 86.0, horizon - 22.0), 172.0, 22.0, sky.town)
  for floor in 0..floors {
    eaves = at(x, horizon - 50.0 - 35.0 * F64(floor))
    ink.box(pen, eaves - at(half, 0.0), 2.0 * half, 30.0, sky.town)
    draw_roof(pen, eaves, half, sky)
    for pane in -1..=1 {
      if scatter(index * 7 + pane, floor) < 0.35 { continue }
      ink.box(pen, eaves + at(F64(pane) * half * 0.55 - 3.5, 7.0), 7.0, 10.0, "#ffb85c70")
    }

    half *= 0.86
  }
}

fn draw_roof(pen: Pen, eaves: Point, half: F64, sky: Sky) {
  (tip, ridge) = (half + 19.0, half * 0.6)
  outline = curve(at(-tip, -9.0), at(-half, -2.0), at(-ridge, -19.0), 5)
    + curve(at(ridge, -19.0), at(half, -2.0), at(tip, -9.0), 5)
    + [at(half + 6.0, 2.0), at(-half - 6.0, 2.0)]
  ink.shape(pen, outline.map(it => it + eaves), sky.town)
}

fn draw_lanterns(pen: Pen, index: Int, start: Point, seconds: F64) {
  cord = curve(start, start + at(210.0, 95.0), start + at(420.0, 0.0), 11)
  ink.line(pen, cord, 1.0, "#00000070")
  for i in 1..cord.size by 2 {
    ink.placed(pen, cord[i], 0.09 * (seconds * 1.4 + F64(i + 3 * index)).sin(), () => {
      body = at(0.0, 15.0)
      ink.glow(pen, body, 36.0, "#ff8a3d")
      ink.line(pen, [at(0.0, 0.0), at(0.0, 36.0)], 1.4, "#d99a3a")
      ink.box(pen, at(-5.0, 3.5), 10.0, 23.0, "#d99a3a")
      ink.oval(pen, body, 13.0, 10.0, "#dc3a2c")
      ink.oval(pen, body, 8.0, 10.0, "#f5693a")
      ink.oval(pen, body, 3.0, 9.5, "#ffab5c")
    })
  }
}
