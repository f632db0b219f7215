// A lion dance on high poles. The player is the head, and the computer is the back legs.
import router
import widgets/dialog { ConfirmDialog }
import ./game
import ./keys
import ./presses
import ./rules/link
import ./views/controls { Controls }
import ./views/guide { Guide }
import ./views/invitation { Invitation }
import ./views/player { Player }
import ./views/scorecard { Scorecard }
import ./views/stage { Stage }
import ./views/steady_page { SteadyPage }
import ./views/title { Title }
import ./views/workshop { Workshop }

view Page() {
  <main
    class="dark is-{game.phase.name}"
    class.is-settling={presses.is_settling}
    on.keydown={keys.press(event)}
    on.pointerup={presses.release(event)}
  >
    if game.phase == :building {
      <SteadyPage><Workshop/></SteadyPage>
    } else {
      <div class="stage">
        <Stage/>
        if game.phase == :dancing { <Controls/> }
      </div>
    }
    if game.phase == :replay {
      <Player/>
      <Scorecard/>
    }
    if game.phase == :title { <Title/> }
    if game.is_paused { <Guide/> }
    if link.is_link(router.fragment()) {
      <Invitation key={router.fragment()} fragment={router.fragment()}/>
    }
    <ConfirmDialog/>
  </main>
}
