// A knob for each burner, laid out as they are on the spits, and one for them all.
import ../game
import ../rules/flame { Flame, burners_a_spit }

const heights: List<Text> = ["Bottom", "Middle", "Top"]

pub view Burners(flames: List<Flame>) {
  live sides: List<Text> = if flames.size > burners_a_spit { [" left", " right"] } else { [""] }
  live shared = Flame.all.first_where(flame => flames.all(other => other == flame))

  <div class="burners" role="group" aria-label="Burners">
    <div>
      <b>"Burners"</b>
      <Knob name="All burners" chosen={@shared} on.turn={game.set_all_flames(value)}/>
    </div>
    if @sides.size > 1 {
      <div class="sides"><span></span><span>"Left"</span><span>"Right"</span></div>
    }
    for level in [2, 1, 0] {
      <div>
        <span>{heights[level]}</span>
        for spit, side in @sides key spit {
          burner = spit * burners_a_spit + level
          <Knob
            name="{heights[level]}{side} burner"
            chosen={flames.get(burner)}
            on.turn={game.set_flame(burner, value)}
          />
        }
      </div>
    }
  </div>
}

view Knob(name: Str, chosen: Flame?, on.turn: Flame) {
  <div class="knob">
    for flame in Flame.all {
      <button
        class="plain flame-{flame.name}"
        aria-label="{name} {flame.name}"
        aria-pressed={chosen == flame}
        on.click={on.turn(flame)}
      >
        {flame.label}
      </button>
    }
  </div>
}
