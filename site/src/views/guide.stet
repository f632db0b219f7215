// How to dance. It's shown from the first screen, and whenever the dance is paused.
import widgets/dialog { Dialog }
import widgets/shortcuts
import ../game
import ../keys
import ./sound_delay { SoundDelay }

pub view Guide() {
  live title = if game.phase == :dancing { "Paused" } else { "How to dance" }

  // The Esc that opened the guide mustn't close it again just by being held.
  <Dialog
    class="guide"
    aria-label={@title}
    on.close={game.resume()}
    on.keydown.escape={if event.repeat { event.prevent_default() }}
  >
    <h2>{@title}</h2>
    <div class="row">
      if game.phase == :dancing {
        <button class="primary" autofocus on.click={game.resume()}>"Resume"</button>
        <button on.click={game.start_over()}>"Start over"</button>
        if game.on_stage is not :classic {
          <button on.click={game.go_to_builder()}>"Back to the builder"</button>
        }
        <button class="ghost" on.click={game.wait_at(game.classic)}>"Courses"</button>
      } else {
        <button class="primary" autofocus on.click={game.resume()}>"Close"</button>
      }
    </div>
    <SoundDelay/>
    <div class="columns">
      <ul class="tips wide">
        <li>
          <b>"White is your aim, and green is your partner's."</b>
          " A red cross means that they'd have no footing, and will hold you back."
        </li>
        <li>
          <b>"A leap on the beat earns trust,"</b>
          " unless it's a sharp turn. One off the beat loses some, and lifts and great leaps spend it."
          " Leap on your own pole to stamp and win it back."
        </li>
        <li>
          <b>"Gestures build suspense,"</b>
          " which multiplies the applause for your next long leap or lift."
          " A glowing gesture is worth triple. Move on before you repeat one."
        </li>
        <li>
          <b>"Only a lift reaches the lettuce,"</b>
          " from the last pole. Pick up red envelopes on the way."
        </li>
      </ul>
      <shortcuts.Sheet commands={keys.dance_commands}/>
    </div>
  </Dialog>
}
