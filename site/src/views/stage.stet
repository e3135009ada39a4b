// The main canvas.
import browser

import ../game
import ../hand
import ../motion
import ../scene/layout { scene_height }
import ../scene/pen { clean_pen }
import ../scene/restaurant { draw_confetti }
import ../scene/scene { Frame }

pub view Stage() {
  // The buttons that begin a night or a morning may be far down the page.
  task come_into_view {
    restart on game.street.seed, game.street.day, game.night is none

    Window.scroll("html", 0, 0)
    Window.scroll_into_view("stage")
  }

  <canvas
    id="stage"
    class="stage"
    role="application"
    tabindex="0"
    aria-label={
      if game.is_swapping {
        "The cone. The arrow keys choose a layer, and Enter swaps its meat."
      } else {
        "The cone. Up and Down choose a tier, and Left and Right work on it."
      }
    }
    on.pointerdown={hand.press(event)}
    on.pointermove={hand.follow(event)}
    on.pointerup={hand.release(event)}
    on.pointercancel={hand.release(event)}
    on.pointerleave={hand.leave()}
    on.blur={hand.leave()}
    on.keydown={hand.press_key(event)}
    on.mount={await animate(element)}
  ></canvas>
}

fn animate(canvas: HTMLCanvasElement) {
  var last_frame = await Window.next_frame()
  loop {
    now = await Window.next_frame()
    frame = begin_frame(canvas, motion.seconds) else continue

    // A hidden tab gets no frames, so a long gap counts as a short one.
    motion.advance(min(now - last_frame, 250.0) / 1000.0, frame.width)
    last_frame = now
    if game.night is some(night) and motion.pavement is some(pavement) {
      frame.draw_night(night, game.quoted_wait, pavement.walkers, motion.cuts, hand.cursor)
    } else {
      frame.draw_morning(game.street, game.stack, hand.cursor, game.is_swapping)
    }

    if game.is_open and game.is_paused { frame.draw_pause() }
    if game.is_celebrating { draw_confetti(frame.pen, frame.width, frame.seconds) }
  }
}

fn begin_frame(canvas: HTMLCanvasElement, seconds: F64) -> Frame? {
  if canvas.client_height == 0 { return none }
  pen = try clean_pen(canvas)
  scale = F64(canvas.client_height) / scene_height
  pen.scale(scale, scale)
  has_restaurant = game.career.owned.has(:restaurant)
  Frame { pen, width: F64(canvas.client_width) / scale, seconds, has_restaurant }
}
