// The game's state, and everything that changes it.
import extra/undo
import widgets/dialog

import ./rules/career { Career }
import ./rules/flame { Flame }
import ./rules/meat { Meat }
import ./rules/night { Night }
import ./rules/price { Price, highest_price, lowest_price }
import ./rules/snapshot { Snapshot }
import ./rules/stack { Stack }
import ./rules/gear { Upgrade }

// The page starts with this game, and keeps it if there's no save to restore.
var initial = new_game()

pub var career = @initial.career
pub var stack = @initial.stack

// A late discount doesn't carry over to the next evening.
var opening_price: Price = @initial.opening_price

// This is none in the morning. A night that has closed stays here until the player moves on.
pub var night: Night? = @initial.night

// A night is in the books as soon as it has closed, and not before.
tested claim if @night is some(night) {
  @career.books.size == night.street.day - (if night.is_closed { 0 } else { 1 })
}

pub live is_open = @night is some(night) and not night.is_closed
pub live price = @night?.price else @opening_price
pub live street = @night?.street else @career.street()

// This can take milliseconds, so it's worked out when the night changes, and not for each frame.
pub live quoted_wait: Int? = @night?.quoted_wait()

// The meat is paid for in the morning, and the gas and the rent at closing.
pub live cash_box = if @is_open and @night is some(night) {
  @career.cash - night.meat_bill + night.takings() + night.tips()
} else {
  @career.cash
}

pub var speed = 1
pub var is_paused = false
pub var is_celebrating = false

// New layers are made of this.
pub var meat = Meat.chicken

// While this is on, the cone keeps its shape, and the layers that are touched become `meat`.
pub var is_swapping = false
tested claim if @is_swapping { @night is none }

var history = undo.History<Stack>.new(max_steps: 100)
pub live can_undo = @history.can_undo()

pub fn new_game() -> Snapshot { Snapshot.first_morning(Random.below(1_000_000)) }

pub fn choose_meat(choice: Meat) { @meat = choice }

pub fn set_swapping(swaps: Bool) { @is_swapping = swaps }

// One Undo takes back a whole drag, so its later changes say `joins_last`.
pub fn restack(next: Stack, joins_last: Bool = false) {
  if next == @stack { return }
  if not joins_last { @history.record(@stack) }
  @stack = next
}

pub fn wrap(spit: Int) { @history.change(edit @stack, it => it.wrap(spit, @meat)) }

pub fn peel(spit: Int) { @history.change(edit @stack, it => it.peel(spit)) }

pub fn undo_stacking() { @history.undo(edit @stack) }

pub fn buy(upgrade: Upgrade) {
  if @night is not none or not @career.buy(upgrade) { return }
  @is_celebrating = upgrade == :restaurant
  if upgrade == :second_spit {
    @stack.tiers.append(Stack.bare(1).tiers)
    @history.clear()
  }
}

pub fn stop_celebrating() { @is_celebrating = false }

pub fn set_price(cents: Int) {
  allowed = cents.clamp(lowest_price, highest_price)
  if edit @night is some(night) { night.price = allowed } else { @opening_price = allowed }
}

pub fn offer_coupons(offers: Bool) {
  if edit @night is some(night) { night.offers_coupons = offers }
}

pub fn open_stand() {
  if @night is not none { return }
  @night = @career.open(@stack, @price)
  @is_swapping = false
  @is_paused = false
  @speed = 1
}

pub fn set_flame(burner: Int, flame: Flame) {
  if edit @night is some(night) { night.set_flame(burner, flame) }
}

pub fn set_all_flames(flame: Flame) {
  for burner in 0..(@night?.grill.flames.size else 0) { set_flame(burner, flame) }
}

// Returns whether any meat came off.
pub fn shave(tier: Int) -> Bool {
  if not @is_paused and edit @night is some(night) { night.shave_by_hand(tier) > 0 } else { false }
}

pub fn set_paused(pauses: Bool) { @is_paused = pauses }

pub fn set_speed(times: Int) {
  @speed = times
  @is_paused = false
}

// Returns the tier that the owner shaved, if any.
pub fn play_tick() -> Int? {
  claim after Night.advance returned _ { Career.settle called }

  if edit @night is some(night) {
    shaved = night.advance()
    @career.settle(night)
    return shaved
  }

  none
}

pub action close_early() {
  skip if running

  (was_paused, asked_about) = (@is_paused, @street)
  @is_paused = true
  detail = "All the meat that's left will be thrown away. "
    + "Anyone in line or yet to come counts as too late, which can cost you stars."
  is_sure = await dialog.confirm(
    "Close for the night?",
    detail: detail,
    accept: "Close now",
    decline: "Stay open",
  )

  // Meanwhile, another tab may have gone on to a new night.
  if @street != asked_about { return }
  @is_paused = was_paused
  if is_sure { close_for_the_night() }
}

pub fn close_for_the_night() {
  claim after Night.close returned _ { Career.settle called }

  if edit @night is some(night) {
    night.close()
    @career.settle(night)
  }
}

// Yesterday's stack stays as the plan for today's.
pub fn next_morning() {
  if not @is_open { @night = none }
}

pub fn snapshot() -> Snapshot {
  Snapshot { career: @career, stack: @stack, opening_price: @opening_price, night: @night }
}

pub fn restore(saved: Snapshot) {
  @career = saved.career
  @stack = saved.stack
  @opening_price = saved.opening_price
  @night = saved.night
  @is_celebrating = false
  @is_swapping = false
  @is_paused = true
  @history.clear()
}
