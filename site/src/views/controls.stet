// What's laid over the stage during the dance.
import icons { Icon }
import widgets/shortcuts { KeyCaps }
import ../game
import ../keys { Order }
import ../presses
import ../rules/course { music_length }
import ../rules/gesture { Gesture }
import ../rules/move { Kind }
import ../rules/rapport { Trust, full_trust, trust_needed }
import ../sound/band

const rewards: List<(Kind, Text)> = [
  (:stride, "Stride"), (:lift, "Lift"), (:great_leap, "Great leap"),
]

pub fn clock_text(seconds: Int) -> Text { "{seconds / 60}:{(seconds % 60).zero_pad(2)}" }

pub view Controls() {
  live seconds_left = max(music_length - game.show.now, 0).ceil_div(1000)

  <header class="gauges">
    <Applause time={game.show.now}>
      if game.show.crowd.suspense > 0 {
        <span class="suspense">"Suspense ×{game.show.crowd.suspense + 1}"</span>
      }
    </Applause>
    <TrustMeter trust={game.show.rapport().trust}/>
    <div class="gauge" class.urgent={@seconds_left <= 15}>
      <small>"Music"</small>
      <strong role="timer">{clock_text(@seconds_left)}</strong>
    </div>
  </header>
  <div class="corner">
    <SoundButton/>
    <button
      class="icon"
      aria-label="Pause"
      title="Pause, and see how to dance (Esc)"
      on.click={game.pause()}
    >
      <Icon name={icons.pause}/>
    </button>
  </div>
  <footer class="controls">
    <div class="advice-bar">
      <p role="status" class="advice" class.urgent={game.advice is :leave_room | :stuck}>
        {game.advice.text()}
      </p>
      if game.advice == :stuck {
        <button
          class="primary"
          on.pointerup={presses.release_opener(event)}
          on.click={game.start_over()}
        >
          "Start over"
        </button>
      }
    </div>
    <div class="moves">
      for pause in Gesture.all {
        <MoveButton order={:gesture(pause)} is_wanted={gesture.is_wanted(game.show, pause)}/>
      }
      <MoveButton
        order={:lift}
        is_wanted={game.advice is :lift | :spend_trust}
        is_locked={not game.show.rapport().allows(:lift)}
      />
      <MoveButton order={:leap}/>
    </div>
  </footer>
}

pub view SoundButton() {
  live label = if band.is_on { "Mute" } else { "Turn the sound on" }

  <button class="icon" aria-label={@label} on.click={band.toggle()}>
    <Icon name={if band.is_on { icons.volume_2 } else { icons.volume_x }}/>
  </button>
}

pub view Applause(time: Int, children: view()) {
  <div class="gauge">
    <small>"Applause"</small>
    <strong id="applause">{game.show.crowd.applause(time).with_commas()}</strong>
    children()
  </div>
}

pub view TrustMeter(trust: Trust) {
  <div
    class="gauge trust"
    role="meter"
    aria-label="Partner's trust"
    aria-valuenow={trust}
    aria-valuemax={full_trust}
  >
    <small>"Partner's trust"</small>
    <div class="beads">
      for level in 1..=full_trust {
        <span class.lit={level <= trust}>
          if rewards.first_where(it => trust_needed(it.0) == level) is some(reward) {
            <b>{reward.1}</b>
          }
        </span>
      }
    </div>
  </div>
}

// Timing matters, so a pointer acts as it goes down. A click with no count comes from a key.
// A locked button isn't `disabled`, since in some browsers one that had the focus would swallow
// keys.
view MoveButton(order: Order, is_wanted: Bool = false, is_locked: Bool = false) {
  command = keys.dance_commands.first_where(it => it.id == order) else return

  <button
    aria-label={command.label}
    class.primary={order == :leap}
    class.wanted={is_wanted}
    aria-disabled={is_locked}
    on.pointerdown={if presses.is_touch(event) { keys.obey(order) }}
    on.mousedown={if presses.is_click(event) { keys.obey(order) }}
    on.click={if event.click_count == 0 { keys.obey(order) }}
  >
    {command.label}
    <KeyCaps keys={command.keys}/>
  </button>
}
