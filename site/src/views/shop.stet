// What profits can buy, and the page that the last purchase earns.
import ../game
import ../rules/career { meat_reserve }
import ../rules/gear { Upgrade }
import ../rules/units { dollars, grams_text, short_dollars }
import ./figure { Figure }

pub view Shop() {
  <ul class="shop" tabindex="-1">
    for upgrade in game.career.offers() { <Offer upgrade={upgrade}/> }
  </ul>
  <p class="hint">"A purchase has to leave {short_dollars(meat_reserve)} in the box for meat."</p>
  if not game.career.owned.is_empty() {
    <p class="hint good">"Yours: {game.career.owned.map(upgrade => upgrade.label).join(", ")}."</p>
  }
}

view Offer(upgrade: Upgrade) {
  live shortfall = game.career.shortfall(upgrade)

  <li>
    <b>{upgrade.label}</b>
    <button
      class="small"
      class.primary={@shortfall == 0}
      aria-label="Buy {upgrade.label} for {short_dollars(upgrade.cost)}"
      disabled={@shortfall > 0}
      on.click={game.buy(upgrade)}
    >
      {short_dollars(upgrade.cost)}
    </button>
    <p class="hint">{upgrade.pitch}</p>
    if @shortfall > 0 {
      <progress
        aria-label="Saved so far"
        max={upgrade.cost + meat_reserve}
        value={game.career.cash}
      ></progress>
      <small>"{short_dollars(@shortfall)} to go"</small>
    }
  </li>
}

pub view Victory() {
  live books = game.career.books

  <section class="panel victory" aria-label="Victory">
    <h2>"Your name over the door!"</h2>
    <p role="status">
      "From a back alley to a restaurant of your own in {@books.size.with_noun("night", "nights")}."
    </p>
    <dl class="figures">
      <Figure name="Kebabs sold">{@books.sum(entry => entry.served).with_commas()}</Figure>
      <Figure name="Meat stacked">{grams_text(@books.sum(entry => entry.stacked))}</Figure>
      <Figure name="Meat discarded">{grams_text(@books.sum(entry => entry.wasted))}</Figure>
      <Figure name="Best night">{dollars(@books.map(entry => entry.profit).max() else 0)}</Figure>
    </dl>
    <div class="last">
      <button class="primary" on.click={game.stop_celebrating()}>"Keep the stand going"</button>
    </div>
  </section>
}
