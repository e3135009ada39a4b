// Turns the screen's frames into the game's ticks, and moves the things that are only for show.
import ./game
import ./scene/walkers { Pavement }

// At normal speed, a night takes two minutes and forty seconds.
const ticks_a_second = 12.0

// The time for which the picture has been moving.
pub var seconds = 0.0

pub var pavement: Pavement? = none

// How far the clock is toward the next tick, from 0 to 1.
var part_tick = 0.0

pub fn advance(elapsed: F64, scene_width: F64) {
  passed = if game.is_open and game.is_paused { 0.0 } else { elapsed }
  ticks = passed * ticks_a_second * F64(game.speed)
  @seconds += passed
  run_clock(ticks)
  move_people(ticks, min(scene_width - 50.0, 820.0))
}

fn run_clock(ticks: F64) {
  @part_tick = if game.is_open { @part_tick + ticks } else { 0.0 }
  while game.is_open and @part_tick >= 1.0 {
    @part_tick -= 1.0
    _ = game.play_tick()
  }
}

fn move_people(ticks: F64, board_x: F64) {
  night = game.night else {
    @pavement = none
    return
  }

  if @pavement is none { @pavement = Pavement(night) }
  if edit @pavement is some(pavement) { pavement.advance(night, ticks, board_x) }
}
