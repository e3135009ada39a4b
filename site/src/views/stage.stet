// The main canvas.
import browser

import ../game
import ../scene/layout { scene_height }
import ../scene/pen { clean_pen }
import ../scene/scene { Frame }

pub view Stage() {
  <canvas
    class="stage"
    role="img"
    aria-label="The stand"
    on.mount={await animate(element)}
  ></canvas>
}

fn animate(canvas: HTMLCanvasElement) {
  loop {
    now = await Window.next_frame()
    frame = begin_frame(canvas, now / 1000.0) else continue
    frame.draw_morning(game.career.street(), game.stack)
  }
}

fn begin_frame(canvas: HTMLCanvasElement, seconds: F64) -> Frame? {
  if canvas.client_height == 0 { return none }
  pen = try clean_pen(canvas)
  scale = F64(canvas.client_height) / scene_height
  pen.scale(scale, scale)
  Frame { pen, width: F64(canvas.client_width) / scale, seconds }
}
