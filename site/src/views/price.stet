// The price of a kebab, which can be changed in the morning and all night.
import icons { Icon }

import ../game
import ../rules/price { highest_price, lowest_price }
import ../rules/units { dollars }

pub const price_step = 50

pub view PriceControl() {
  <div class="price">
    <p><small>"Price "</small><b>{dollars(game.price)}</b></p>
    <button
      class="icon"
      aria-label="Lower the price"
      on.click={game.set_price(game.price - price_step)}
    >
      <Icon name={icons.minus}/>
    </button>
    <input
      type="range"
      aria-label="Price of a kebab"
      aria-valuetext={dollars(game.price)}
      min={lowest_price}
      max={highest_price}
      step={price_step}
      value={game.price}
      on.input={game.set_price(value)}
    />
    <button
      class="icon"
      aria-label="Raise the price"
      on.click={game.set_price(game.price + price_step)}
    >
      <Icon name={icons.plus}/>
    </button>
  </div>
}
