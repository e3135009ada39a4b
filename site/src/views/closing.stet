// The panel that accounts for a night's money and meat.
import ../game
import ../rules/advice { lesson }
import ../rules/ending { ending }
import ../rules/grill { Grill }
import ../rules/night { Night }
import ../rules/units { clock_text, dollars, grams_text }
import ../saving
import ./balance { Balance }
import ./crowds { Verdicts }
import ./figure { Figure }
import ./service { Tally }

pub view Closing(night: Night) {
  <section class="panel" aria-label="Closing">
    <div class="headline">
      <hgroup>
        <h2>{headline(night)}</h2>
        <p>
          "{if night.is_out_of_meat() { "The meat ran out" } else { "You closed" }} at {clock_text(night.tick)}."
        </p>
      </hgroup>
      <dl><Figure name="Coupons used">"{night.coupon_holders.size}"</Figure></dl>
    </div>
    <Tally night={night}/>
    <Verdicts night={night}/>
    <Money night={night}/>
    <Grams grill={night.grill}/>
    <p class="advice" role="status">
      if game.career.is_bust() { "There isn't enough in the cash box for another cone. " }
      {lesson(night).text}
    </p>
    <div class="last">
      if game.career.is_bust() {
        <button class="primary" on.click={saving.start_over()}>"Start over"</button>
      } else {
        <button class="primary" on.click={game.next_morning()}>"Next morning"</button>
      }
    </div>
  </section>
}

fn headline(night: Night) -> Text {
  if game.career.is_bust() { "Out of business" } else { ending(night).headline }
}

view Money(night: Night) {
  <dl class="figures money">
    <Figure name="Takings">{dollars(night.takings())}</Figure>
    <Figure name="Tips">{dollars(night.tips())}</Figure>
    <Figure name="Meat">{dollars(-night.meat_bill)}</Figure>
    <Figure name="Gas">{dollars(-night.gas_bill())}</Figure>
    <Figure name="Rent">{dollars(-night.street.corner.rent)}</Figure>
    <Figure name="Profit" class="total"><Balance cents={night.profit()}/></Figure>
  </dl>
}

table Fate  | label: Str {
  sold      | "Sold"
  dripped   | "Dripped away"
  burnt     | "Discarded, burnt"
  left_over | "Discarded at closing"
}

fn grams_of(grill: Grill, fate: Fate) -> Int {
  match fate {
    :sold => grill.sold
    :dripped => grill.dripped
    :burnt => grill.burnt
    :left_over => grill.left_over
  }
}

view Grams(grill: Grill) {
  <div class="shares" aria-hidden="true">
    for fate in Fate.all {
      <i class="swatch-{fate.name}" style.flex-grow={grams_of(grill, fate)}></i>
    }
  </div>
  <dl class="figures grams">
    for fate in Fate.all {
      <Figure name={fate.label}>
        "{grams_text(grams_of(grill, fate))} "<i class="swatch swatch-{fate.name}"></i>
      </Figure>
    }
    <Figure name="Stacked" class="total">{grams_text(grill.stacked)}</Figure>
  </dl>
}
