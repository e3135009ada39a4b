// The panel for before the stand opens.
import icons { Icon }
import widgets/tabs

import ../game
import ../rules/crowd { Crowd }
import ../rules/grill { Grill }
import ../rules/meat { Meat }
import ../rules/stack { Stack }
import ../rules/units { dollars, grams_text, short_dollars }
import ../rules/wait { knife_pace, top_pace }
import ../scene/cone { raw_color }
import ./crowds { Prospects }
import ./figure { Figure }
import ./price { PriceControl }
import ./shop { Shop }
import ./swatch { Swatch }

type Tab = cone | shop

pub view Morning() {
  var tab = Tab.cone
  live affordable = game.career.offers().count(upgrade => game.career.shortfall(upgrade) == 0)

  <section class="panel" aria-label="Morning">
    <tabs.Tabs
      id="morning"
      aria-label="Morning jobs"
      items={Tab.all}
      selected={@tab}
      on.select={@tab = value}
    >
      view label(item) {
        match item {
          :cone => "Cone"
          :shop => if @affordable > 0 { "Shop ({@affordable})" } else { "Shop" }
        }
      }
    </tabs.Tabs>
    <tabs.Panel id="morning">
      match @tab {
        :cone => <Stacking/>
        :shop => <Shop/>
      }
    </tabs.Panel>
    <Opening/>
  </section>
}

view Stacking() {
  <div class="stacking">
    <h2>"Stack tonight's cone"</h2>
    <label>
      <input
        type="checkbox"
        role="switch"
        checked={game.is_swapping}
        on.change={game.set_swapping(checked)}
      />
      "Swap meat"
    </label>
    <p class="hint">
      if game.is_swapping {
        "Press or drag on layers to make them {game.meat.name}. Or use the arrow keys and Enter."
      } else {
        "Drag on the cone to shape it. The outside sells first, and a fat cone serves faster."
      }
    </p>
  </div>
  <div class="meats" role="group" aria-label="Meat for new layers">
    for meat in Meat.all { <MeatButton meat={meat}/> }
  </div>
  for spit in 0..game.stack.spits() { <LayerButtons spit={spit}/> }
  <div class="buttons">
    <button class="small" on.click={game.restack(game.career.suggested_stack())}>
      "House cone"
    </button>
    <button class="small" on.click={game.restack(Stack.bare(game.stack.spits()))}>
      "Start bare"
    </button>
    <button class="small" disabled={not game.can_undo} on.click={game.undo_stacking()}>
      "Undo"
    </button>
  </div>
  <dl class="figures">
    <Figure name="Weight">{grams_text(game.stack.grams())}</Figure>
    <Figure name="Makes up to">{game.stack.kebabs().with_noun("kebab", "kebabs")}</Figure>
    <Figure name="At first, cooks up to">"{top_pace(Grill(game.stack))} an hour"</Figure>
    <Figure name="{game.career.knife().label} shaves">
      "{knife_pace(game.career.knife())} an hour"
    </Figure>
  </dl>
  <PriceControl/>
  <Prospects/>
}

view Opening() {
  live cost = game.stack.cost()

  <div class="last">
    <p class="hint" role="status">
      if @cost > game.career.cash {
        <b class="bad">
          "That's {dollars(@cost - game.career.cash)} more than the cash box holds."
        </b>
      } else if game.stack.kebabs() == 0 {
        "Wrap some meat round the spit first."
      } else {
        "Gas and {short_dollars(game.street.corner.rent)} rent are due at closing."
      }
    </p>
    <button
      class="primary"
      disabled={not game.career.can_open(game.stack)}
      on.click={game.open_stand()}
    >
      "Bet {dollars(@cost)} and open"
    </button>
  </div>
}

view MeatButton(meat: Meat) {
  <button class="plain meat" aria-pressed={game.meat == meat} on.click={game.choose_meat(meat)}>
    <Swatch color={raw_color(meat)}/>
    <b>{meat.label}</b>
    if Crowd.all.first_where(crowd => crowd.favorite == meat) is some(fans) {
      <small>"{fans.label} pay +{short_dollars(fans.bonus)}"</small>
    }
    <span>"{short_dollars(meat.cents_a_kilo)}/kg"</span>
  </button>
}

view LayerButtons(spit: Int) {
  live target = if game.stack.spits() == 1 {
    "a layer"
  } else if spit == 0 {
    "left"
  } else {
    "right"
  }

  <div class="buttons">
    <button on.click={game.wrap(spit)}><Icon name={icons.plus}/>"Wrap {@target}"</button>
    <button on.click={game.peel(spit)}><Icon name={icons.minus}/>"Peel {@target}"</button>
  </div>
}
