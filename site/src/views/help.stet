// How to play, and the way to start again.
import widgets/dialog
import widgets/shortcuts

import ../game
import ../keys
import ../rules/career { least_cash }
import ../rules/crowd { Crowd }
import ../rules/gear { Upgrade }
import ../rules/night { coupon_cents, coupons_a_night }
import ../rules/stars { cents_a_star, quorum }
import ../rules/units { kebab_grams, short_dollars }
import ../rules/visit { tipping_grams }
import ../saving

pub view Help(on.close) {
  fn ask_to_start_over() {
    detail = "Your cash, gear and books will be lost."
    if await dialog.confirm(
      "Start a new game?",
      detail: detail,
      accept: "Start over",
      is_destructive: true,
    ) {
      saving.start_over()
      await on.close()
    }
  }

  <dialog.Dialog class="reading" aria-label="How to play" on.close={on.close()}>
    <h2 tabindex="-1" autofocus>"How to play"</h2>
    <ol class="steps">
      <li>
        <b>"Stack. "</b>
        "The outside sells first, so put chicken there for the office crowd, with lamb under it "
        "for the concert. Each crowd pays more while its favorite is showing. Heat rises, so a "
        "cone that's wider at the top wears down evenly. To change a layer where it is, turn on "
        "Swap meat and press it, or choose it with the arrow keys and press Enter."
      </li>
      <li>
        <b>"Cook. "</b>
        "Only the outer layer cooks, and the thinner the cone, the less of it there is. High is "
        "quick, but High and Med burn meat that nobody buys. Low never does."
      </li>
      <li>
        <b>"Shave. "</b>
        "A kebab takes {kebab_grams} g. The owner shaves for the line, and you can swipe down the "
        "cone to help him, or to fill the tray before a rush."
      </li>
      <li>
        <b>"Price. "</b>
        "People join only if both the price and the wait on the board suit them. Charge more when "
        "you can't keep up, and less near 2 am, when the leftovers are lost. Office workers are "
        "in a hurry, regulars are patient but thrifty, and concertgoers spend the most."
      </li>
      <li>
        <b>"Coupons. "</b>
        "Each night has {coupons_a_night}, free, and they don't carry over. While Hand out coupons "
        "is on, someone who finds the price too high by {short_dollars(coupon_cents)} or less gets "
        "{short_dollars(coupon_cents)} off. A coupon is used when they join the line, and never comes back. "
        "Someone who'd get a coupon but won't wait uses none, and counts as too slow."
      </li>
      <li>
        <b>"Tips. "</b>
        "A kebab takes its buyer's favorite from the tray first, and then beef, chicken and lamb. "
        "With {tipping_grams} g of it, an office worker tips {short_dollars(Crowd.office.tip)} for "
        "chicken, a concertgoer {short_dollars(Crowd.concert.tip)} for lamb, and a regular "
        "{short_dollars(Crowd.regulars.tip)} for beef. Nobody waits for a favorite."
      </li>
      <li>
        <b>"Stars. "</b>
        "Each crowd gives you one to five. Each above three adds {short_dollars(cents_a_star)} to "
        "what it will pay, and each below takes that off. At closing, it counts those who were "
        "served, too slow or too late. The share who tipped is its rating: 1 under 20%, 2 from "
        "20%, and so on to 5 from 80%. Its stars move one step toward that, if {quorum} or more "
        "were counted. If you close early or the meat runs out, anyone in line or yet to come "
        "counts as too late, whatever the price, which can cost you stars."
      </li>
      <li>
        <b>"Grow. "</b>
        "Buy the {short_dollars(Upgrade.restaurant.cost)} restaurant to win. End a night with under "
        "{short_dollars(least_cash)}, and you're out of business."
      </li>
    </ol>
    <shortcuts.Sheet commands={keys.commands}/>
    <div class="buttons">
      <button on.click={await ask_to_start_over()}>"New game"</button>
      <button class="primary" on.click={on.close()}>"Done"</button>
    </div>
  </dialog.Dialog>
}
