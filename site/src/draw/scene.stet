// Puts the picture together. It depends only on the show and the time, so a replay is exact.
import browser
import ../rules/pole { Pole }
import ../rules/show { Show }
import ./audience
import ./backdrop
import ./camera { Camera }
import ./costume
import ./dancers
import ./effects
import ./ink { Pen }
import ./overlay
import ./pose { Pose }
import ./props
import ./space { at }
import ./theme { Coat }

// `quiet` leaves out the cheers, `aiming` adds the aim's rings and the pole that the advice
// names, and `inside` sees through the costume and labels the dancers.
pub type Lens = quiet | plain | aiming(Pole, named: Pole?) | inside(head_name: Text)

fn Lens.aim(self) -> Pole? {
  if self is :aiming(pole, _) { pole } else { none }
}

pub fn paint(
  canvas: HTMLCanvasElement,
  spare: HTMLCanvasElement,
  show: Show,
  time: Int,
  lens: Lens,
) {
  pen = canvas.get_context("2d") else return
  camera = Camera.following(show, time, at(F64(canvas.client_width), F64(canvas.client_height)))
  prepare(pen, camera)

  seconds = F64(time) / 1000.0
  beats = F64(time) / F64(show.course.beat())
  excited = audience.excitement(show, time)
  backdrop.draw(pen, camera, theme.sky_of(show.course.design.drum), seconds)
  audience.draw_far_side(pen, camera, excited, beats)
  draw_poles(pen, camera, show, time)
  if lens is :aiming(aim, _) { overlay.draw_on_poles(pen, show, aim) }

  pose = Pose.at_time(show, time)
  draw_lion(pen, spare, pose, theme.coat_of(show.course.design.drum), lens, seconds)
  is_taken = show.has_lettuce() and time >= show.last_act().middle()
  props.draw_hanging_lettuce(pen, show.layout.lettuce, is_taken, seconds)
  audience.draw_near_side(pen, camera, excited, beats)
  audience.draw_drummer(pen, camera, beats)

  if lens is :aiming(aim, named) {
    if named is some(pole) { overlay.draw_named(pen, camera, pole) }
    overlay.draw_beat(pen, show, aim)
    props.draw_signpost(pen, camera, show.layout.lettuce, show.stance().head)
  }

  if lens is :inside(head_name) { overlay.draw_names(pen, camera, pose, head_name) }
  if lens is not :quiet { effects.draw(pen, camera, show, time, pose) }
  if show.is_signaling(time, lens.aim()) { overlay.draw_signal(pen, camera, pose, seconds) }
}

fn draw_lion(pen: Pen, spare: HTMLCanvasElement, pose: Pose, coat: Coat, lens: Lens, seconds: F64) {
  if lens is :inside(_) {
    overlay.draw_footing(pen, pose)
    ink.ghosted(pen, spare, 0.42, layer => costume.draw_cover(layer, pose, coat, seconds))
    costume.draw_legs(pen, pose, coat)
    dancers.draw(pen, pose)
  } else {
    costume.draw_legs(pen, pose, coat)
    costume.draw_cover(pen, pose, coat, seconds)
  }
}

// Gives the canvas as many pixels as it covers, and makes the pen draw in the world's centimeters.
pub fn prepare(pen: Pen, camera: Camera) {
  zoom = camera.scale * min(window.device_pixel_ratio, 2.0)
  width = (camera.width * zoom).round().to_int_clamped(low: 1)
  height = (camera.height * zoom).round().to_int_clamped(low: 1)
  canvas = pen.canvas
  if canvas.width != width { canvas.width = width }
  if canvas.height != height { canvas.height = height }
  pen.set_transform(zoom, 0, 0, zoom, -camera.corner.x * zoom, -camera.corner.y * zoom)
  pen.line_cap = :round
  pen.line_join = :round
}

// The layout lists the far lane first, which is the order to paint them in.
fn draw_poles(pen: Pen, camera: Camera, show: Show, time: Int) {
  for pole in show.layout.poles {
    if not (camera.corner.x - 80.0 < F64(pole.x) < camera.right() + 80.0) { continue }
    props.draw_pole(pen, pole)
    if show.layout.envelopes.has(pole) and not show.has_visited(pole, time) {
      props.draw_envelope(pen, pole, F64(time) / 1000.0)
    }
  }
}
