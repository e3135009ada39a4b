// The keyboard's shortcuts.
import widgets/shortcuts { Command }

import ./game
import ./rules/flame { Flame }
import ./views/price { price_step }

pub type Shortcut = pause | reprice(Int) | burners(Flame)

pub live commands: List<Command<Shortcut>> = [
  Command { id: :pause, label: "Pause or resume", keys: "p" },
  Command { id: :reprice(-price_step), label: "Lower the price", keys: "s" },
  Command { id: :reprice(price_step), label: "Raise the price", keys: "w" },
  Command { id: :burners(:off), label: "All burners off", keys: "0" },
  Command { id: :burners(:low), label: "All burners low", keys: "1" },
  Command { id: :burners(:medium), label: "All burners medium", keys: "2" },
  Command { id: :burners(:high), label: "All burners high", keys: "3" },
]

var listener = shortcuts.Listener()

pub fn press(event: KeyEvent) {
  shortcut = @listener.press(event, @commands) else return
  match shortcut {
    :pause => game.set_paused(not game.is_paused)
    :reprice(change) => game.set_price(game.price + change)
    :burners(flame) => game.set_all_flames(flame)
  }
}
