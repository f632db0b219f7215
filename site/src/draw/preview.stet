// A still picture of a course as it will look, even if it isn't finished.
import browser
import ../rules/course { Course }
import ../rules/design { Design, Spot }
import ../rules/show { Show }
import ../rules/verdict
import ./backdrop
import ./camera { Camera }
import ./costume
import ./ink
import ./overlay
import ./pose { Pose }
import ./props
import ./scene
import ./space { Point, at, top_of }
import ./theme

// In centimeters, from the nearest foot to the highest lettuce.
const least_height = 540.0
const below_ground = 55.0

// The picture is centered on `center`, in centimeters along the course. `scale` is the most CSS
// pixels that a centimeter may take, so that it shows at least as much as the plan does.
pub data Framing { size: Point, center: F64, scale: F64 }

pub fn paint(canvas: HTMLCanvasElement, design: Design, marked: [Spot], framing: Framing) {
  pen = canvas.get_context("2d") else return
  scale = max(min(framing.scale, framing.size.y / least_height), 0.01)
  (width, height) = (framing.size.x / scale, framing.size.y / scale)
  corner = at(framing.center - width / 2.0, below_ground - height)
  camera = Camera { corner, width, height, scale }
  scene.prepare(pen, camera)

  backdrop.draw(pen, camera, theme.sky_of(design.drum), 0.0)
  envelopes = design.envelopes()
  for pole in design.poles() {
    props.draw_pole(pen, pole)
    if marked.has(Spot.of(pole)) {
      ink.ring(pen, top_of(pole).point(), 24.0, 10.0, 7.0, overlay.alarm)
    }

    if envelopes.has(pole) { props.draw_envelope(pen, pole, 0.0) }
  }

  if design.middle_poles() is [_, _, .., last] { props.draw_hanging_lettuce(pen, last, false, 0.0) }
  if not verdict.has_room_for_lion(design) { return }
  pose = Pose.at_time(Show(Course.unrated(design)), 0)
  costume.draw_legs(pen, pose, theme.coat_of(design.drum))
  costume.draw_cover(pen, pose, theme.coat_of(design.drum), 0.0)
}
