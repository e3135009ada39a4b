// Moves people about the pavement. They only act out what the night has decided.
import ../rules/crowd { Customer }
import ../rules/night { Night }
import ../rules/visit { Outcome }
import ./layout { hatch_x }

// People set off this many ticks before they reach the stand, from beyond the edge of the picture.
const lead_ticks = 60
const step_a_tick = 11.0

// People pass behind the line, and then come forward to get round the counter.
const line_y = 553.0
const behind_line_y = 506.0
const past_counter_y = 548.0

pub type Errand = approaching | waiting | leaving(Outcome)

// `x` and `y` are where their feet are. `stride` is how far they've walked since they last stood
// still, and `ticks_since` is how long ago they turned to leave. `tip` is the cents that they left.
// `coupon` says which of the night's coupons they used, counting from 0.
pub data Walker {
  customer: Customer,
  x: F64,
  y: F64 = behind_line_y,
  errand: Errand = :approaching,
  stride: F64 = 0.0,
  ticks_since: F64 = 0.0,
  tip: Int = 0,
  coupon: Int? = none,
}

// The walkers are in order from back to front.
pub type Pavement { pub readonly walkers: List<Walker>, next_arrival: Int }

pub fn Pavement.new(night: Night) -> Pavement {
  walkers = List.filled_by(night.line.size, place => {
    Walker { customer: night.line[place].customer, x: place_x(place, night.line.size), y: line_y }
  })

  Pavement { walkers, next_arrival: night.tick }
}

// Moves everyone on by `ticks`. They make up their minds at `board_x`, within sight of the board.
pub fn Pavement.advance(edit self, night: Night, ticks: F64, board_x: F64) {
  while not night.is_closed and @next_arrival < night.tick + lead_ticks {
    if night.street.passer_by(@next_arrival) is some(customer) {
      ticks_away = F64(customer.arrival - night.tick) + ticks
      @walkers.push(Walker { customer, x: board_x + ticks_away * step_a_tick })
    }

    @next_arrival += 1
  }

  for edit walker in @walkers { walker.advance(night, ticks) }
  @walkers.retain(walker => walker.x > -40.0)
  @walkers.sort_by(walker => (walker.errand == :waiting, walker.y.to_int_clamped()))
}

fn Walker.advance(edit self, night: Night, ticks: F64) {
  arrival = @customer.arrival
  @coupon = night.coupon_holders.find(@customer)
  if night.line.find_where(ticket => ticket.customer.arrival == arrival) is some(place) {
    @errand = :waiting
    @walk(place_x(place, night.line.size), line_y, 2.0 * step_a_tick * ticks)
    return
  }

  if @errand is :leaving(_) {
    @ticks_since += ticks
  } else if night.visits.last_where(visit => visit.customer.arrival == arrival) is some(visit) {
    // A kebab can be ready before its buyer has got to the hatch.
    if visit.outcome is :paid(_) and @x > place_x(0, 1) + 1.0 {
      @walk(place_x(0, 1), line_y, 2.0 * step_a_tick * ticks)
      return
    }

    @errand = :leaving(visit.outcome)
    @tip = visit.tip()
  }

  // People leave at different speeds, so that one doesn't hide another all the way.
  haste = if @errand is :leaving(_) { 0.85 + 0.1 * F64(arrival % 5) } else { 1.0 }
  lane = if @x < hatch_x or @errand is :leaving(:paid(_)) { past_counter_y } else { behind_line_y }
  @walk(-100.0, lane + F64(arrival % 3) * 3.0, haste * step_a_tick * ticks)
}

// A long line bunches up.
fn place_x(place: Int, length: Int) -> F64 {
  hatch_x + 30.0 + F64(place) * min(40.0, 340.0 / F64(length))
}

fn Walker.walk(edit self, x: F64, y: F64, distance: F64) {
  step = (x - @x).clamp(-distance, distance)
  @x += step
  @y += (y - @y).clamp(-distance / 3.0, distance / 3.0)
  @stride = if (x - @x).abs() < 0.1 { 0.0 } else { @stride + step.abs() }
}
