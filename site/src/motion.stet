// Turns the screen's frames into the game's ticks, and moves the things that are only for show.
import ./game
import ./scene/effects { Cut, falling_seconds }
import ./scene/walkers { Pavement }
import ./sound

// At normal speed, a night takes two minutes and forty seconds.
const ticks_a_second = 12.0

// The time for which the picture has been moving.
pub var seconds = 0.0

pub var pavement: Pavement? = none
pub var cuts: List<Cut> = []

// How far the clock is toward the next tick, from 0 to 1.
var part_tick = 0.0

pub fn advance(elapsed: F64, scene_width: F64) {
  passed = if game.is_open and game.is_paused { 0.0 } else { elapsed }
  ticks = passed * ticks_a_second * F64(game.speed)
  @seconds += passed
  @cuts.retain(cut => game.is_open and @seconds - cut.seconds < falling_seconds)
  served = game.night?.served()
  run_clock(ticks)
  if game.night?.served() != served { sound.ring_till() }
  move_people(ticks, min(scene_width - 50.0, 820.0))
}

pub fn reset() {
  @pavement = none
  @cuts = []
}

pub fn show_cut(tier: Int, is_by_hand: Bool = false) {
  @cuts.push(Cut { tier, seconds: @seconds, is_by_hand })
  if is_by_hand { sound.slice() }
}

fn run_clock(ticks: F64) {
  @part_tick = if game.is_open { @part_tick + ticks } else { 0.0 }
  while game.is_open and @part_tick >= 1.0 {
    @part_tick -= 1.0
    if game.play_tick() is some(tier) { show_cut(tier) }
  }
}

fn move_people(ticks: F64, board_x: F64) {
  night = game.night else {
    @pavement = none
    return
  }

  if @pavement is none { @pavement = Pavement(night) }
  if edit @pavement is some(pavement) { pavement.advance(night, ticks, board_x) }
}
