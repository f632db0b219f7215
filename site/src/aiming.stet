// Which pole the player is aiming at, with the arrows or a pointer.
import ./draw/camera { Camera }
import ./draw/props
import ./draw/space { Point, at }
import ./game
import ./rules/coach { Advice }
import ./rules/pole { Pole }
import ./rules/steering { Direction }

// The pole that the arrows have picked.
var steered: Pole? = none

// Where a pointer is on the canvas, and the canvas's size.
data Pointer { position: Point, size: Point }

// It's none unless it's the pointer that steers.
var pointer: Pointer? = none

// Why the last press on a pole did nothing. It's shown until the player aims or moves again.
pub var refusal: Advice? = none

pub live aim = steering.aim(game.show, pointed_pole() else @steered)

fn Pointer.new(event: PointerEvent) -> Pointer {
  Pointer { position: at(event.x, event.y), size: at(event.width, event.height) }
}

fn pointed_pole() -> Pole? { pole_under(try @pointer) }

fn pole_under(place: Pointer) -> Pole? {
  camera = Camera.following(game.show, game.show.now, place.size)
  props.pole_meant(game.show.layout.poles, camera.corner + place.position / camera.scale)
}

pub fn steer(direction: Direction) {
  @steered = steering.next_aim(steering.choices(game.show), @aim, direction)
  (@pointer, @refusal) = (none, none)
}

pub fn point(event: PointerEvent) {
  (@steered, @pointer) = (none, Pointer(event))
  if pointed_pole() == @aim { @refusal = none }
}

pub fn stop_pointing() { @pointer = none }

pub fn leap_at(event: PointerEvent) {
  if game.show.has_lettuce() { return }
  pressed = pole_under(Pointer(event)) else return
  @refusal = coach.objection(game.show, pressed)
  if @refusal is not none { return }
  game.leap_to(pressed)

  // A leap forgets the aim. But a mouse stays where it is, and its next press will go there too.
  if not event.touch { point(event) }
}

pub fn forget() { (@steered, @pointer, @refusal) = (none, none, none) }
pub fn forget_refusal() { @refusal = none }
