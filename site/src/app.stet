import browser
import ./draw/scene
import ./rules/show { Show }

var show = Show(:temple)

fn animate(canvas: HTMLCanvasElement) {
  loop {
    now = await Window.next_frame()
    scene.paint(canvas, @show, now.to_int_clamped())
  }
}

view Page() {
  <main class="dark">
    <canvas role="img" aria-label="The poles" on.mount={await animate(element)}></canvas>
  </main>
}
