// What's laid over the stage during the replay.
import icons { Icon }
import ../game
import ../replay
import ./controls { Applause, SoundButton, TrustMeter, clock_text }

pub view Player() {
  live card_label = if replay.shows_card { "Put the card away" } else { "Bring the card back" }

  <header class="gauges">
    <Applause time={replay.time}></Applause>
    <TrustMeter trust={game.show.act_at(replay.time).rapport.trust}/>
    <div class="gauge">
      <small>"Replay"</small>
      <strong role="timer">{clock_text(replay.time / 1000)}</strong>
    </div>
  </header>
  <footer class="player">
    <button
      class="icon"
      aria-label={if replay.is_playing { "Pause the replay" } else { "Play the replay" }}
      on.click={replay.play_or_pause()}
    >
      <Icon name={if replay.is_playing { icons.pause } else { icons.play }}/>
    </button>
    <input
      type="range"
      aria-label="Replay position"
      min="0"
      max={replay.length.ceil_div(100)}
      value={replay.time.ceil_div(100)}
      on.input={replay.seek(100 * value)}
    />
    <label>
      <input
        type="checkbox"
        role="switch"
        checked={replay.shows_dancers}
        on.change={replay.set_shows_dancers(checked)}
      />
      "See inside"
    </label>
    <label>
      <input
        type="checkbox"
        role="switch"
        checked={replay.is_slow}
        on.change={replay.set_slow(checked)}
      />
      "Slow motion"
    </label>
    <button class="card-button" aria-label={@card_label} on.click={replay.toggle_card()}>
      <Icon
        name={if replay.shows_card { icons.panel_right_close } else { icons.panel_right_open }}
      />
      <span>{@card_label}</span>
    </button>
    <SoundButton/>
  </footer>
}
