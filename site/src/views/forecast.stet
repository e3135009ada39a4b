// Who is expected tonight, and when.
import browser

import ../game
import ../rules/crowd { Crowd }
import ../rules/units { clock_text, ticks_a_minute }
import ../scene/chart { Chart, crowd_color, sales_color }
import ../scene/pen { clean_pen }
import ./swatch { Swatch }

pub view Forecast() {
  task redraw {
    restart on game.street,
      game.night?.served(),
      game.night.map(night => night.tick / ticks_a_minute)

    loop {
      await next_draw()
      draw()
      await Window.wait_for(["resize"])
    }
  }

  <figure class="forecast">
    <figcaption>
      <b>
        if game.street.is_rainy() {
          "Forecast: rain, so fewer people"
        } else {
          "Forecast to pass by"
        }
      </b>
      for crowd in Crowd.all {
        <span>
          <Swatch color={crowd_color(crowd)}/>" {crowd.label} {game.street.expected(crowd)}"
        </span>
      }
      if game.night is not none { <span><Swatch color={sales_color}/>" Sold"</span> }
    </figcaption>
    <canvas
      id="chart"
      role="img"
      aria-label="People in each half hour. The concert lets out at {clock_text(game.street.concert_end())}."
    ></canvas>
  </figure>
}

fn draw() {
  canvas = document.element("canvas#chart")
  pen = clean_pen(canvas) else return
  (width, height) = (F64(canvas.client_width), F64(canvas.client_height))
  chart = Chart { pen, width, height, street: game.street }
  chart.draw_forecast()
  if game.night is some(night) { chart.draw_sales(night) }
  chart.draw_numbers()
}
