// The guide's setting for headphones that play the drum late, and a drum to set it by.
import ../game
import ../sound/band
import ../sound/cue { Cue }
import ../stopwatch { Stopwatch }

pub view SoundDelay() {
  var is_drumming = false
  var time = 0

  live beat = game.show.course.beat()

  task drum {
    run while @is_drumming

    // The ring starts wide open, so the first stroke comes when it has closed once.
    var watch = Stopwatch(Clock.monotonic()), place = Cue(@beat)
    @time = 0
    loop {
      _ = await Window.next_frame()
      @time += watch.lap(Clock.monotonic(), 1)
      band.keep_beat(edit place, @beat, @time)
    }
  }

  fn start_or_stop() {
    @is_drumming = not @is_drumming
    band.tune_up()
  }

  <div class="delay">
    <label>
      <span><b>"Sound delay"</b> " " <span id="delay">"{band.delay} ms"</span></span>
      <input
        type="range"
        aria-label="Sound delay"
        aria-valuetext="{band.delay} ms"
        min="0"
        max={band.longest_delay}
        step={band.delay_step}
        value={band.delay}
        on.input={band.set_delay(value)}
      />
      <small>
        "Wireless headphones are late. Raise this until you hear the drum as the ring closes."
      </small>
    </label>
    <button on.click={start_or_stop()}>
      if @is_drumming { "Stop the drum" } else { "Play the drum" }
    </button>
    <Ring gone={if @is_drumming { F64(@time % @beat) / F64(@beat) } else { none }}/>
    if not band.is_on {
      <button on.click={band.toggle()}>"Unmute to hear it"</button>
    }
  </div>
}

// As on the stage, a ring closes on a plate, which flashes. `gone` is how much of the beat has
// gone.
view Ring(gone: F64?) {
  <svg viewBox="-32 -32 64 64" role="img" aria-label="A ring that closes on each drumbeat">
    <circle r="10" fill="#f2c46b"/>
    if gone is some(share) {
      <circle r="13" fill="white" opacity={max(1.0 - 3.0 * share, 0.0)}/>
      <circle
        class="ring"
        r={10.0 + 19.0 * (1.0 - share)}
        fill="none"
        stroke="white"
        stroke-width="2"
      />
    }
  </svg>
}
