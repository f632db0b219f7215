// Plays the music through Web Audio. Every sound is made from tones and noise.
import browser
import random
import storage
import ../rules/show { Show }
import ./cue { Cue }
import ./music { Note }

// Notes are sent this many milliseconds early, so that a late frame can't make the drum late.
const lookahead = 80

// A note waits this many milliseconds for speakers that are still waking up.
const waking_time = 300

pub const longest_delay = 400
pub const delay_step = 10

// How many milliseconds a sound takes to reach the player's ears.
pub type Delay = Int where 0 <= it <= longest_delay and it % delay_step == 0

live delay_setting = storage.slot<Delay>("sound_delay", 0)
pub live delay = @delay_setting.value

live sound_setting = storage.slot("sound", true)
pub live is_on = @sound_setting.value

data Studio { context: AudioContext, noise: AudioBuffer, output: DynamicsCompressorNode }

var studio: Studio? = none
var show_cue = Cue(0)

// A browser only allows sound to start from a click or a key press, and a phone may stop it again
// while the page is out of sight.
pub action tune_up() {
  restart if running

  if @studio is none and window.supports("AudioContext") { @studio = Studio() }
  ready = @studio else return

  // If the browser refuses, the dance goes on in silence.
  await ready.context.resume() catch _ { return }
}

fn Studio.new() -> Studio {
  context = AudioContext()
  noise = context.create_buffer(1, 44_100, 44_100)
  var rng = random.new(8)
  noise.copy_to_channel(List.filled_by(noise.length, _ => F32(2.0 * rng.float() - 1.0)), 0)
  output = context.create_dynamics_compressor()
  output.connect(context.destination)
  Studio { context, noise, output }
}

pub fn toggle() { @sound_setting.set(not @is_on) }
pub fn set_delay(chosen: Delay) { @delay_setting.set(chosen) }

// Call this whenever the show jumps to another time, as it does when it starts.
pub fn start_from(time: Int) { @show_cue = Cue(time) }

// Lets the show go by in silence.
pub fn rest_until(time: Int) { @show_cue.skip_to(time) }

// Call this in each frame and after each move, for as long as the show is running at its own speed.
pub fn follow(show: Show, time: Int) {
  perform(edit @show_cue, time, (from, to) => music.notes_between(show, from, to))
}

// The same for the guide's drum. That has a cue of its own, so a paused show keeps its place.
pub fn keep_beat(edit cue: Cue, beat: Int, time: Int) {
  perform(edit cue, time, (from, to) => music.drumbeats_between(beat, from, to))
}

fn perform(edit cue: Cue, time: Int, notes_between: fn(Int, Int) -> List<Note>) {
  if not @is_on { return cue.skip_to(time) }
  ready = running_studio() else return cue.skip_to(time - waking_time)

  // A sound that starts now is heard at this time of the music.
  heard = time + @delay
  for note in cue.pick_unsent(notes_between(cue.from, heard + lookahead), time) {
    ready.play(note, ready.context.current_time + F64(max(note.at - heard, 0)) / 1000.0)
  }
}

// A suspended context would save its notes up, and play them all at once.
fn running_studio() -> Studio? {
  ready = try @studio
  if ready.context.state == :running { ready } else { none }
}

// How a sound swells and dies away. The times are in seconds.
data Swell { start: F64, peak: F64, length: F64, attack: F64 = 0.003 }

fn Studio.play(self, note: Note, start: F64) {
  volume = note.volume
  match note.instrument {
    :drum => {
      @tone(165.0, 62.0, Swell { start, peak: 0.8 * volume, length: 0.4 })
      @hiss(700.0, Swell { start, peak: 0.6 * volume, length: 0.08 })
    }
    :rim => @tone(1150.0, 820.0, Swell { start, peak: 0.4 * volume, length: 0.06 })
    :cymbals => @hiss(5200.0, Swell { start, peak: 0.35 * volume, length: 0.45 })
    :gong => for pitch in [196.0, 311.0, 467.0] {
      @tone(pitch, pitch * 0.94, Swell { start, peak: 0.13 * volume, length: 2.2 })
    }
    :chime => for i, pitch in [880.0, 1320.0] {
      @tone(pitch, pitch, Swell { start: start + 0.08 * F64(i), peak: 0.07, length: 0.5 })
    }
    :clapping => for i in 0..(6.0 + 30.0 * volume).to_int_clamped() {
      lag = 0.04 * F64(i) + 0.03 * F64(i * i).sin().abs()
      @hiss(1500.0 + 500.0 * F64(i).sin(), Swell { start: start + lag, peak: 0.25, length: 0.09 })
    }
  }
}

fn Studio.tone(self, pitch: F64, last_pitch: F64, swell: Swell) {
  source = OscillatorNode(@context)
  source.frequency.set_value_at_time(pitch, swell.start)
  source.frequency.exponential_ramp_to_value_at_time(last_pitch, swell.start + swell.length / 2.0)
  source.connect(@fader(swell))
  source.start(swell.start)
  source.stop(swell.start + swell.length)
}

fn Studio.hiss(self, pitch: F64, swell: Swell) {
  source = AudioBufferSourceNode(@context, buffer: @noise)
  filter = BiquadFilterNode(@context, frequency: pitch, type: :bandpass)
  source.connect(filter)
  filter.connect(@fader(swell))
  source.start(swell.start)
  source.stop(swell.start + swell.length)
}

fn Studio.fader(self, swell: Swell) -> GainNode {
  fader = GainNode(@context, gain: 0)
  fader.gain.set_value_at_time(0, swell.start)
  fader.gain.linear_ramp_to_value_at_time(swell.peak, swell.start + swell.attack)
  fader.gain.exponential_ramp_to_value_at_time(0.001, swell.start + swell.length)
  fader.connect(@output)
  fader
}
