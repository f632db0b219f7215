// Which screen is showing, what's on the stage, and the moves that the player makes there.
import ./aiming
import ./library
import ./records
import ./replay
import ./rules/coach
import ./rules/course { Classic, Course, music_length }
import ./rules/gesture { Gesture }
import ./rules/pilot { Charted }
import ./rules/pole { Pole }
import ./rules/show { Show }
import ./rules/verdict { Ready }
import ./sound/band
import ./stopwatch { Stopwatch }

pub type Phase = title | building | dancing | replay

pub var phase = Phase.title
pub var is_paused = false

// The classic course that was last chosen. It stays chosen while a built course has the stage.
pub var classic = Classic.temple

// That classic course, a built one, a trial of one, or the game's own dance of one for "Watch it".
// An `id` is a course's place on the shelf.
pub type OnStage =
  | classic
  | built(id: Int, charted: Frozen<Charted>)
  | trial(Frozen<Charted>)
  | showpiece(id: Int, charted: Frozen<Charted>)

pub var on_stage = OnStage.classic
pub var show = warm_up(Classic.temple.course())

// The player can leave at any time, so there's no moment at which a win isn't on record.
tested claim if @show.has_lettuce() and @on_stage is :classic {
  records.best_on(@classic) is some(best) and best.applause >= @show.crowd.applause(@show.length())
}

// That goes for a built course too, unless another tab has changed or deleted it.
tested claim if @show.has_lettuce() and @on_stage is :built(id, _) {
  if library.shelf.courses.get(id) is some(kept) and kept.draft.design == @show.course.design {
    kept.best is some(best) and best.applause >= @show.crowd.applause(@show.length())
  }
}

// How far through its warm-up the lion on the first screen is.
pub var waiting_time = 0

var watch = Stopwatch(Clock.monotonic())

pub live advice = if @coaching == :stuck { @coaching } else { aiming.refusal else @coaching }

live coaching = match @on_stage {
  :classic => coach.advise(@show, aiming.aim)
  :built(_, charted) | :trial(charted) | :showpiece(_, charted) => charted.advise(@show, aiming.aim)
}

// A show in which the lion only looks about.
fn warm_up(course: Course) -> Show {
  var idling = Show(course)
  while not idling.is_over() {
    for gesture in Gesture.all {
      idling.advance(2600)
      idling.make_gesture(gesture)
    }
  }

  idling
}

pub fn wait_at(chosen: Classic) {
  (@classic, @on_stage, @show) = (chosen, :classic, warm_up(chosen.course()))
  (@phase, @is_paused) = (:title, false)
}

pub fn go_to_builder() {
  wait_at(@classic)
  @phase = :building
}

pub fn begin_classic(chosen: Classic) {
  @classic = chosen
  begin(:classic, chosen.course())
}

pub fn begin_built(id: Int, charted: Frozen<Charted>) { begin(:built(id, charted), charted.course) }
pub fn begin_trial(charted: Frozen<Charted>) { begin(:trial(charted), charted.course) }

// After a showpiece, it's the player's turn on the same course.
pub fn start_over() {
  match @on_stage {
    :classic => begin_classic(@classic)
    :built(id, charted) | :showpiece(id, charted) => begin_built(id, charted)
    :trial(charted) => begin_trial(charted)
  }
}

fn begin(next: OnStage, course: Course) {
  (@on_stage, @show, @phase) = (next, Show(course), :dancing)
  aiming.forget()
  band.start_from(0)
  resume()
}

pub fn watch_showpiece(id: Int, ready: Frozen<Ready>) {
  (@on_stage, @show) = (:showpiece(id, ready.charted), ready.showpiece)
  @show.advance(@show.length())
  open_replay()
  resume()
}

pub fn pause() {
  tick()
  @is_paused = true
}

pub fn resume() {
  (@is_paused, @watch) = (false, Stopwatch(Clock.monotonic()))
  band.tune_up()
  play_along()
}

task pause_when_left {
  run while @phase == :dancing

  loop {
    await Window.wait_for(["blur", "visibilitychange"])
    pause()
  }
}

// Each frame calls this. So does each move, so that it's judged by its own time and not a frame's.
pub fn tick() {
  if @is_paused { return }
  passed = @watch.lap(Clock.monotonic(), if @phase == :replay { replay.slowdown } else { 1 })
  match @phase {
    :title => @waiting_time = (@waiting_time + passed) % music_length
    :building => {}
    :dancing => dance_on(passed)
    :replay => if replay.is_playing {
      replay.advance(passed)
      if replay.is_slow { band.rest_until(replay.time) } else { band.follow(@show, replay.time) }
    }
  }
}

fn dance_on(milliseconds: Size) {
  @show.advance(milliseconds)
  band.follow(@show, @show.now)
  if @show.is_over() { open_replay() }
}

fn open_replay() {
  @phase = :replay
  replay.open(@show.acts.get(1)?.start else 0, @show.length())
}

pub fn leap_to(target: Pole) {
  tick()
  if @phase != :dancing or not @show.is_ready_to_leap() { return }
  @show.leap_to(target)
  answer_move()
  aiming.forget()
}

pub fn lift() {
  tick()
  @show.lift()
  answer_move()
  match @on_stage {
    :classic => records.enter(@classic, @show)
    :built(id, _) => library.enter(id, @show)
    :trial(_) | :showpiece(_, _) => {}
  }
}

pub fn make_gesture(gesture: Gesture) {
  tick()
  @show.make_gesture(gesture)
  answer_move()
}

fn answer_move() {
  aiming.forget_refusal()
  play_along()
}

// The notes that answer a press are already due, so they don't wait for the next frame.
fn play_along() {
  if @phase == :dancing { band.follow(@show, @show.now) }
}
