// The panel for while the stand is open.
import icons { Icon }

import ../game
import ../rules/grill { Grill }
import ../rules/meat { Meat }
import ../rules/night { Night, rested_arm }
import ../rules/units { clock_text, grams_text, wait_text }
import ../rules/wait { cooking_pace }
import ../scene/cone { raw_color }
import ./burners { Burners }
import ./coupons { CouponSwitch }
import ./figure { Figure }
import ./price { PriceControl }
import ./swatch { Swatch }

pub view Service(night: Night) {
  <section class="panel" aria-label="Service">
    <div class="clock">
      <h2>{clock_text(night.tick)}</h2>
      <Speed/>
    </div>
    <PriceControl/>
    <CouponSwitch night={night}/>
    <Burners flames={night.grill.flames}/>
    <dl class="figures">
      <Figure name="Meat left">{grams_text(night.grill.unsold())}</Figure>
      <Figure name="Shaved, in the tray">{grams_text(night.grill.tray.grams())}</Figure>
      for meat in Meat.all {
        <Figure name={meat.label} class="in-tray">
          <Swatch color={raw_color(meat)}/>" {grams_text(night.grill.tray.grams_of(meat))}"
        </Figure>
      }
      <Figure name="The outside is">{outside_text(night.grill)}</Figure>
      <Figure name="The outside cooks">"{cooking_pace(night.grill)} an hour"</Figure>
      <Figure name="{night.line.size} in line">{wait_text(game.quoted_wait)}</Figure>
      <Figure name="Your arm, for swiping down the cone">
        <progress aria-label="Your arm" max={rested_arm} value={night.arm}></progress>
      </Figure>
    </dl>
    <Tally night={night}/>
    <div class="last">
      <button on.click={game.close_early()}>"Close early"</button>
    </div>
  </section>
}

fn outside_text(grill: Grill) -> Text {
  meat = Meat.all.max_by(it => grill.showing(it)) else panic("there are three meats")
  if grill.showing(meat) == 0 { "bare" } else { "{grill.showing(meat)}% {meat.name}" }
}

view Speed() {
  <button
    class="small"
    class.primary={game.is_paused}
    on.click={game.set_paused(not game.is_paused)}
  >
    if game.is_paused {
      <Icon name={icons.play}/>"Resume"
    } else {
      <Icon name={icons.pause}/>"Pause"
    }
  </button>
  <div class="segmented" role="group" aria-label="Speed">
    for speed in [1, 2, 4] {
      <button class="small" aria-pressed={game.speed == speed} on.click={game.set_speed(speed)}>
        "{speed}×"
      </button>
    }
  </div>
}

// What became of everyone who has come by.
pub view Tally(night: Night) {
  live turnout = night.turnout_in_all()

  <dl class="tally">
    <Figure name="Served" class="good">"{@turnout.served}"</Figure>
    <Figure name="Too pricey">"{@turnout.too_dear}"</Figure>
    <Figure name="Too slow">"{@turnout.too_slow}"</Figure>
    if night.is_closed or @turnout.too_late > 0 {
      <Figure name="Too late">"{@turnout.too_late}"</Figure>
    }
  </dl>
}
