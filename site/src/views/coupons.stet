// The switch that hands out the night's coupons.
import ../game
import ../rules/night { Night }

pub view CouponSwitch(night: Night) {
  <div class="coupons">
    <label>
      <input
        type="checkbox"
        role="switch"
        aria-describedby="coupons-left"
        checked={night.offers_coupons}
        on.change={game.offer_coupons(checked)}
      />
      "Hand out coupons"
    </label>
    <b id="coupons-left">"{night.coupons_left()} left"</b>
  </div>
}
