// The words and the confetti that answer each move.
import browser
import ../rules/crowd { Cheer }
import ../rules/rapport { Steadiness }
import ../rules/show { Show }
import ./camera { Camera }
import ./expression { chewing_time }
import ./ink { Pen }
import ./pose { Pose }
import ./props
import ./space { Point, at, ease, scatter, top_of, up }

const paper = [ink.gold, ink.red, ink.cream, "#ff6b8b"]
const leaves = ["#63c244", "#97e05a", "#3f9b3a"]
const dull = "#d8c8dc"

table remark(steadiness: Steadiness) -> Str {
  :steady  => "On the beat"
  :swerved => "Sharp turn"
  :early   => "Early"
  :late    => "Late"
}

pub fn draw(pen: Pen, camera: Camera, show: Show, time: Int, pose: Pose) {
  draw_steadiness(pen, camera, show, time)
  if show.has_lettuce() { draw_feast(pen, show, time, pose) }

  for i, cheer in show.crowd.cheers {
    age = F64(time - cheer.at) / 1000.0
    if not (0.0 <= age < 3.0) { continue }

    origin = top_of(show.act_at(cheer.at - 1).move.to.head).point() - at(0.0, 140.0)
    if cheer.points >= 80 { draw_burst(pen, origin, age, cheer.points / 4, 3.5, paper) }

    // Cheers for the same landing are stacked.
    row = F64(show.crowd.cheers[..i].count(it => it.at == cheer.at))
    size = 1.2 * camera.text_size()
    x = max(origin.x - 35.0 - 5.0 * size, camera.corner.x + 6.5 * size)
    spot = at(x, origin.y - 1.35 * size * row - 50.0 * (1.0 + age))
    color = if cheer.points > 0 { ink.gold } else { dull }
    ink.faded(
      pen,
      1.0 - ease(age, 0.6, 1.1),
      () => ink.words(pen, caption(cheer), spot, size, color),
    )
  }
}

fn caption(cheer: Cheer) -> Text {
  if cheer.points == 0 { "They've just seen that" } else { "{cheer.feat.label} +{cheer.points}" }
}

expect caption(Cheer { feat: :great_leap, points: 120, at: 0 }) == "Great leap +120"
expect caption(Cheer { feat: :blink, points: 0, at: 0 }) == "They've just seen that"

fn draw_steadiness(pen: Pen, camera: Camera, show: Show, time: Int) {
  act = show.act_at(time)
  steadiness = act.steadiness else return
  spot = top_of(act.move.to.head).point() + at(0.0, 32.0)
  ink.faded(pen, 1.0 - ease(F64(time - act.start), 500.0, 900.0), () => {
    ink.words(
      pen,
      remark(steadiness),
      spot,
      camera.text_size(),
      if steadiness == :steady { ink.jade } else { "#ff9aa4" },
    )
  })
}

// The lettuce goes from its string into the lion's mouth, and comes out again in shreds.
fn draw_feast(pen: Pen, show: Show, time: Int, pose: Pose) {
  lift = show.last_act()
  if time < lift.middle() { return }

  mouth = (pose.mask + pose.facing * 26.0 - up * 40.0).point()
  chewed = F64(time - lift.end()) / 1000.0
  if chewed >= chewing_time {
    return draw_burst(pen, mouth - at(0.0, 20.0), chewed - chewing_time, 50, 7.0, leaves)
  }

  hanging = props.lettuce_place(show.layout.lettuce).point()
  ink.placed(
    pen,
    hanging + (mouth - hanging) * ease(F64(time - lift.middle()), 0.0, 200.0),
    0.0,
    () => {
      size = 1.0 - 0.7 * ease(chewed, 0.0, chewing_time)
      pen.scale(size, size)
      props.draw_lettuce(pen, at(0.0, 0.0))
    },
  )
}

// Scraps that were thrown up that many seconds ago, and flutter down.
fn draw_burst(pen: Pen, origin: Point, age: F64, count: Int, size: F64, colors: [Str]) {
  flown = 1.0 - (-2.8 * age).exp()
  ink.faded(pen, 1.0 - ease(age, 1.6, 2.6), () => {
    for i in 0..count {
      (angle, speed) = (3.6 * scatter(i, 13) - 0.3, 60.0 + 260.0 * scatter(i, 14))
      spot =
        origin + at(angle.cos(), -0.7 * angle.sin()) * (speed * flown) + at(0.0, 55.0 * age * age)
      spin = 7.0 * age + F64(i)
      ink.oval(
        pen,
        spot,
        size,
        0.6 * size * spin.sin().abs(),
        colors[i % colors.size],
        turn: spin / 2.0,
      )
    }
  })
}
