// Where the replay has got to, and how it's being shown.
import ./sound/band
import ./stopwatch { Slowdown }

const slow_motion = 3

// The times are in milliseconds of the show.
pub var time = 0
pub var length = 0
pub var is_playing = false
pub var is_slow = false
pub var shows_dancers = true
pub var shows_card = true

pub live slowdown: Slowdown = if @is_slow { slow_motion } else { 1 }

// The replay opens a moment before the lion's first move, however long that was in coming.
var opening = 0

pub fn open(first_move: Int, show_length: Int) {
  @opening = max(first_move - 1000, 0)
  @length = show_length
  wind_to(@opening)
  (@is_playing, @is_slow, @shows_dancers, @shows_card) = (true, false, true, true)
}

pub fn advance(milliseconds: Int) {
  @time = min(@time + milliseconds, @length)
  @is_playing = @time < @length
}

pub fn play_or_pause() {
  if @time == @length { wind_to(@opening) }
  @is_playing = not @is_playing
}

pub fn seek(to: Int) {
  wind_to(to.clamp(0, @length))
  @is_playing = false
}

fn wind_to(moment: Int) {
  @time = moment
  band.start_from(moment)
}

pub fn set_slow(is_on: Bool) { @is_slow = is_on }
pub fn set_shows_dancers(is_on: Bool) { @shows_dancers = is_on }
pub fn toggle_card() { @shows_card = not @shows_card }
