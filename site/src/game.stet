// The state of the page, and all that the player can do to it.
import ./draw/camera { Camera }
import ./draw/props
import ./draw/space { Point, at }
import ./library
import ./records
import ./replay
import ./rules/coach { Advice }
import ./rules/course { Classic, Course, music_length }
import ./rules/gesture { Gesture }
import ./rules/pilot { Charted }
import ./rules/pole { Pole }
import ./rules/show { Show }
import ./rules/steering { Direction }
import ./rules/verdict { Ready }
import ./sound/band
import ./stopwatch { Stopwatch }

pub type Phase = title | building | dancing | replay

pub var phase = Phase.title
pub var is_paused = false

// A built course that's on the stage. `id` is its place on the shelf. If the player is only
// watching, the show is the game's own.
pub data Visit {
  id: Int,
  ready: Frozen<Ready>,
  is_watching: Bool = false,
  trial: Frozen<Charted>? = none,
}

// Unless there's a visit, the stage has the old course that was last chosen.
pub var visit: Visit? = none
pub var classic = Classic.temple
pub var show = warm_up(Classic.temple.course())

// The player can leave at any time, so there's no moment at which a win isn't on record.
tested claim if @show.has_lettuce() and @visit is none {
  records.best_on(@classic) is some(best) and best.applause >= @show.crowd.applause(@show.length())
}

// That goes for a built course too, unless it's a trial, or another tab has changed or deleted it.
tested claim if @show.has_lettuce()
    and @visit is some(built)
    and not built.is_watching
    and built.trial is none {
  if library.shelf.courses.get(built.id) is some(kept)
      and kept.draft.design == @show.course.design {
    kept.best is some(best) and best.applause >= @show.crowd.applause(@show.length())
  }
}

// How far through its warm-up the lion on the first screen is.
pub var waiting_time = 0

// A player may still be keeping the beat when a dance gives way to its replay. So for this long,
// the replay takes no presses.
const settling_time = 1s

var settles_at: MonotonicTime? = none
pub live is_settling = @phase == :replay and @settles_at is not none

var watch = Stopwatch(Clock.monotonic())
var steered: Pole? = none

// Where a pointer is on the canvas, and the canvas's size.
data Pointer { position: Point, size: Point }

// It's none unless it's the pointer that steers.
var pointer: Pointer? = none

// Why the last press on a pole did nothing. It's shown until the player aims or moves again.
var refusal: Advice? = none

pub live aim = steering.aim(@show, pointed_pole() else @steered)
pub live advice = if @counsel == :stuck { @counsel } else { @refusal else @counsel }

live charted = @visit?.trial else @visit?.ready.charted

live counsel = if @charted is some(charted) {
  charted.advise(@show, @aim)
} else {
  coach.advise(@show, @aim)
}

fn Pointer.new(event: PointerEvent) -> Pointer {
  Pointer { position: at(event.x, event.y), size: at(event.width, event.height) }
}

fn pointed_pole() -> Pole? { pole_under(try @pointer) }

fn pole_under(place: Pointer) -> Pole? {
  camera = Camera.following(@show, @show.now, place.size)
  props.pole_meant(@show.layout.poles, camera.corner + place.position / camera.scale)
}

// A show in which the lion only looks about.
fn warm_up(course: Course) -> Show {
  var rehearsal = Show(course)
  while not rehearsal.is_over() {
    for gesture in Gesture.all {
      rehearsal.advance(2600)
      rehearsal.make_gesture(gesture)
    }
  }

  rehearsal
}

pub fn wait_at(chosen: Classic) {
  @visit = none
  (@classic, @show, @phase, @is_paused) = (chosen, warm_up(chosen.course()), :title, false)
}

pub fn go_to_builder() {
  wait_at(@classic)
  @phase = :building
}

pub fn begin(chosen: Classic) {
  (@classic, @visit) = (chosen, none)
  start_over()
}

pub fn begin_visit(id: Int, ready: Frozen<Ready>, trial: Frozen<Charted>? = none) {
  @visit = Visit { id, ready, trial }
  start_over()
}

pub fn watch_showpiece(id: Int, ready: Frozen<Ready>) {
  (@visit, @show) = (Visit { id, ready, is_watching: true }, ready.showpiece)
  @show.advance(@show.length())
  open_replay()
  resume()
}

pub fn start_over() {
  if edit @visit is some(built) { built.is_watching = false }
  @show = Show(@charted?.course else @classic.course())
  @phase = :dancing
  (@steered, @pointer, @refusal) = (none, none, none)
  band.start_from(0)
  resume()
}

pub fn pause() {
  tick()
  @is_paused = true
}

pub fn resume() {
  (@is_paused, @watch) = (false, Stopwatch(Clock.monotonic()))
  band.tune_up()
  play_along()
}

task pause_when_left {
  run while @phase == :dancing

  loop {
    await Window.wait_for(["blur", "visibilitychange"])
    pause()
  }
}

// Each frame calls this. So does each move, so that it's judged by its own time and not a frame's.
pub fn tick() {
  if @settles_at is some(moment) and Clock.monotonic() >= moment { @settles_at = none }
  if @is_paused { return }
  passed = @watch.lap(Clock.monotonic(), if @phase == :replay { replay.slowdown } else { 1 })
  match @phase {
    :title => @waiting_time = (@waiting_time + passed) % music_length
    :building => {}
    :dancing => dance_on(passed)
    :replay => if replay.is_playing {
      replay.advance(passed)
      if replay.is_slow { band.rest_until(replay.time) } else { band.follow(@show, replay.time) }
    }
  }
}

fn dance_on(milliseconds: Size) {
  @show.advance(milliseconds)
  band.follow(@show, @show.now)
  if @show.is_over() { open_replay() }
}

fn open_replay() {
  @settles_at = if @phase == :dancing { Clock.monotonic() + settling_time } else { none }
  @phase = :replay
  replay.open(@show.acts.get(1)?.start else 0, @show.length())
}

pub fn steer(direction: Direction) {
  @steered = steering.next_aim(steering.choices(@show), @aim, direction)
  (@pointer, @refusal) = (none, none)
}

pub fn point(event: PointerEvent) {
  (@steered, @pointer) = (none, Pointer(event))
  if pointed_pole() == @aim { @refusal = none }
}

pub fn stop_pointing() { @pointer = none }

pub fn leap_at(event: PointerEvent) {
  if @show.has_lettuce() { return }
  pressed = pole_under(Pointer(event)) else return
  @refusal = coach.objection(@show, pressed)
  if @refusal is not none { return }
  leap_to(pressed)

  // A leap forgets the aim. But a mouse stays where it is, and its next press will go there too.
  if not event.touch { point(event) }
}

pub fn leap() { leap_to(@aim) }

fn leap_to(target: Pole) {
  tick()
  if @phase != :dancing or not @show.is_ready_to_leap() { return }
  @show.leap_to(target)
  answer_move()
  (@steered, @pointer) = (none, none)
}

pub fn lift() {
  tick()
  @show.lift()
  answer_move()
  if @visit is some(built) {
    library.enter(built.id, @show)
  } else {
    records.enter(@classic, @show)
  }
}

pub fn make_gesture(gesture: Gesture) {
  tick()
  @show.make_gesture(gesture)
  answer_move()
}

fn answer_move() {
  @refusal = none
  play_along()
}

// The notes that answer a press are already due, so they don't wait for the next frame.
fn play_along() {
  if @phase == :dancing { band.follow(@show, @show.now) }
}
