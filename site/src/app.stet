import icons { Icon }
import widgets/dialog
import widgets/tooltips

import ./game
import ./rules/units { dollars }
import ./saving
import ./views/books { Books }
import ./views/closing { Closing }
import ./views/forecast { Forecast }
import ./views/morning { Morning }
import ./views/service { Service }
import ./views/shop { Victory }
import ./views/stage { Stage }

var shows_books = false

fn open_books() {
  game.set_paused(true)
  @shows_books = true
}

view Page() {
  <div class="game dark">
    <TopBar/>
    <main>
      <Stage/>
      match game.night {
        none if game.is_celebrating => <Victory/>
        none => <Morning/>
        some(night) if night.is_closed => <Closing night={night}/>
        some(night) => <Service night={night}/>
      }
      <Forecast/>
    </main>
    if @shows_books { <Books on.close={@shows_books = false}/> }
    <dialog.ConfirmDialog/>
    <tooltips.Tooltips/>
  </div>
}

view TopBar() {
  <header class="top-bar">
    <h1>"Down to the Spit"</h1>
    <p class="day">"Day {game.street.day} · {game.street.weekday().label}"</p>
    if saving.has_failed {
      <p class="bad" role="alert">"This browser isn't saving your game."</p>
    }
    <p class="cash"><small>"Cash box "</small><b>{dollars(game.cash_box)}</b></p>
    <nav aria-label="Game">
      <button class="ghost icon" aria-label="Books" data-tip="The books" on.click={open_books()}>
        <Icon name={icons.book_open}/>
      </button>
    </nav>
  </header>
}
