// The poles as they'll look. The picture scrolls along with the plan.
import browser
import ../draw/preview { Framing }
import ../draw/space { at }
import ../rules/design { Design, Spot, column_spacing }

pub view Preview(design: Design, marked: List<Spot> = []) {
  live subject = (design, marked)

  fn keep_painted(canvas: HTMLCanvasElement) {
    var painted: ((Design, List<Spot>), Framing)? = none
    loop {
      _ = await Window.next_frame()
      framing = framing_of(canvas)
      if painted == (@subject, framing) { continue }
      preview.paint(canvas, @subject.0, @subject.1, framing)
      painted = (@subject, framing)
    }
  }

  <div class="preview">
    <canvas
      role="img"
      aria-label="The poles as they'll look"
      on.mount={await keep_painted(element)}
    ></canvas>
  </div>
}

fn framing_of(canvas: HTMLCanvasElement) -> Framing {
  first = document.element("button#spot-middle-0").get_bounding_client_rect()
  frame = canvas.get_bounding_client_rect()
  scale = first.width / F64(column_spacing)
  center = (frame.x + frame.width / 2.0 - first.x - first.width / 2.0) / scale
  Framing { size: at(frame.width, frame.height), center, scale }
}
