// The guide's setting for headphones that play the drum late.
import ../sound/band

pub view SoundDelay() {
  <div class="delay">
    <label>
      <span><b>"Sound delay"</b> " " <span id="delay">"{band.delay} ms"</span></span>
      <input
        type="range"
        aria-label="Sound delay"
        aria-valuetext="{band.delay} ms"
        min="0"
        max={band.longest_delay}
        step={band.delay_step}
        value={band.delay}
        on.input={band.set_delay(value)}
      />
      <small>
        "Wireless headphones play the drum late. Raise this, and the band plays earlier."
      </small>
    </label>
  </div>
}
