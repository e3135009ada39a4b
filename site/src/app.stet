import icons { Icon }
import widgets/dialog
import widgets/tooltips

import ./game
import ./hand
import ./keys
import ./motion
import ./notice
import ./rules/career { Career }
import ./rules/night { Night }
import ./saving
import ./sound
import ./views/advice { AdviceStrip }
import ./views/balance { Balance }
import ./views/books { Books }
import ./views/closing { Closing }
import ./views/forecast { Forecast }
import ./views/help { Help }
import ./views/morning { Morning }
import ./views/service { Service }
import ./views/shop { Victory }
import ./views/stage { Stage }

// The page gets a new night only by betting on it.
claim never uses Night.new except [Career.open]

// A night ends by the clock or for want of meat, or else the player has said to throw it away.
claim never uses Night.close except [Night.advance, game.close_for_the_night]
claim before game.close_for_the_night() { dialog.confirm returned true }

// Each tick is followed by a chance to enter the night in the books.
claim never uses Night.advance except [game.play_tick]

// When one game replaces another, nothing goes on pointing at the old one's tiers or people.
claim before game.restore(_) { hand.let_go called and motion.reset called }

type Reading = books | help

var reading: Reading? = none

fn show(wanted: Reading) {
  game.set_paused(true)
  @reading = wanted
}

view Page() {
  <div class="game dark" on.keydown={keys.press(event)}>
    if notice.shown is some(shown) { <NoticeBar text={shown.text}/> }
    <TopBar/>
    <main class.evening={game.night is not none} class.serving={game.is_open}>
      <Stage/>
      match game.night {
        none if game.is_celebrating => <Victory/>
        none => <Morning/>
        some(night) if night.is_closed => <Closing night={night}/>
        some(night) => {
          <AdviceStrip night={night}/>
          <Service night={night}/>
        }
      }
      <Forecast/>
    </main>
    if @reading == :books { <Books on.close={@reading = none}/> }
    if @reading == :help { <Help on.close={@reading = none}/> }
    <dialog.ConfirmDialog/>
    <tooltips.Tooltips/>
  </div>
}

view NoticeBar(text: Str) {
  <div class="refusal">
    <p role="alert">{text}</p>
    <button on.click={notice.dismiss()}>"OK"</button>
  </div>
}

view TopBar() {
  <header class="top-bar">
    <h1>"Down to the Spit"</h1>
    <p class="day">"Day {game.street.day} · {game.street.weekday().label}"</p>
    if saving.has_failed {
      <p class="bad" role="alert">"This browser isn't saving your game."</p>
    }
    <p class="cash"><small>"Cash box "</small><Balance cents={game.cash_box}/></p>
    <nav aria-label="Game">
      <button
        class="ghost icon"
        aria-label="Mute"
        data-tip="Mute"
        aria-pressed={sound.is_muted}
        on.click={sound.toggle()}
      >
        <Icon name={if sound.is_muted { icons.volume_x } else { icons.volume_2 }}/>
      </button>
      <button class="ghost icon" aria-label="Books" data-tip="The books" on.click={show(:books)}>
        <Icon name={icons.book_open}/>
      </button>
      <button class="small" on.click={show(:help)}>"How to play"</button>
    </nav>
  </header>
}
