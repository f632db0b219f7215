// The canvas, and the loop that keeps it painted.
import browser
import ../aiming
import ../draw/scene
import ../game
import ../presses
import ../rules/design { Spot }
import ../replay

fn animate(canvas: HTMLCanvasElement) {
  spare = document.create_element("canvas")
  loop {
    _ = await Window.next_frame()
    game.tick()
    (time, lens) = shot()
    scene.paint(canvas, spare, game.show, time, lens)
  }
}

// Which moment of the show to paint, and how.
fn shot() -> (Int, scene.Lens) {
  match game.phase {
    :title | :building => (game.waiting_time, :quiet)
    :dancing => (
      game.show.now,
      if game.show.has_lettuce() { :plain } else { :aiming(aiming.aim, game.advice.pole()) },
    )
    :replay => (replay.time, if replay.shows_dancers { :inside(head_name()) } else { :plain })
  }
}

fn head_name() -> Text {
  if game.on_stage is :showpiece(_, _) { "Head" } else { "You" }
}

pub view Stage() {
  live stance = game.show.stance()
  live description = match game.phase {
    :title | :building => "A dancing lion waits on tall poles."
    :replay => "A replay of the dance"
    :dancing => "Head on {Spot.of(@stance.head).name()}, partner on {Spot.of(@stance.tail).name()}, aiming at {Spot.of(aiming.aim).name()}"
  }

  <canvas
    role="img"
    aria-label={@description}
    on.mount={await animate(element)}
    on.pointermove={aiming.point(event)}
    on.pointerleave={aiming.stop_pointing()}
    on.pointerdown={if presses.is_touch(event) { aiming.leap_at(event) }}
    on.mousedown={if presses.is_click(event) { aiming.leap_at(event) }}
  ></canvas>
}
