// Who comes by on a given night. It all follows from a seed, so reloading can't change the luck.
import json { Json }
import random

import ./crowd { Crowd, Customer, budgets, patience_minutes }
import ./gear { Corner }
import ./units { closing_tick, ticks_a_minute }

// The forecast is in half hours.
pub const ticks_a_slot = 30 * ticks_a_minute
pub const slots = closing_tick / ticks_a_slot

// A crowd's real turnout is within this percentage of its forecast, before chance has its say.
const luck_percent = 20

// How many people pass the alley in each half hour. The concert's are counted from when its doors
// open, and it lets out three hours later.
const office_flow: List<Int> = [2, 9, 11, 7, 3, 1]
const concert_flow: List<Int> = [5, 1, 0, 0, 0, 1, 18, 10, 3]
const regulars_flow: List<Int> = [1, 1, 2, 2, 2, 3, 3, 3, 2, 2, 2, 3, 4, 5, 4, 2]
const concert_slots = 6

// Each crowd's size, as a percentage.
pub table Weekday | label: Str  | office: Int | concert: Int | regulars: Int {
  monday          | "Monday"    | 100         | 80           | 90
  tuesday         | "Tuesday"   | 120         | 50           | 90
  wednesday       | "Wednesday" | 110         | 100          | 100
  thursday        | "Thursday"  | 130         | 80           | 110
  friday          | "Friday"    | 90          | 130          | 140
  saturday        | "Saturday"  | 20          | 155          | 160
  sunday          | "Sunday"    | 10          | 100          | 110
}

table footfall_percent(corner: Corner, crowd: Crowd) -> Int {
  :alley   | _        => 100
  :station | :office  => 230
  :station | _        => 150
  :arena   | :concert => 330
  :arena   | _        => 210
}

const bands: List<Text> = [
  "The Flatbreads",
  "Sumac Attack",
  "Garlic Regret",
  "Donna & the Skewers",
  "Extra Chili",
  "Night Bus Choir",
  "Pickled Turnip",
  "Slow Rotation",
  "Napkin Shortage",
]

// The first day is day 1, and a Monday.
pub data Street { seed: Int, day: Int, corner: Corner }
pub Street is Json

// Each use of chance has numbers of its own, so that one can't disturb another.
fn Street.dice(self, purpose: Int) -> random.Rng {
  random.new((i128(@seed) * 100_000 + @day) * 10_000 + purpose)
}

const weather_dice = closing_tick
const concert_dice = closing_tick + 1
const turnout_dice = closing_tick + 2

fn Street.roll(self, purpose: Int, sides: Int) -> Int {
  var dice = @dice(purpose)
  dice.below(sides)
}

pub fn Street.weekday(self) -> Weekday { Weekday.all[(@day - 1).floor_mod(7)] }

pub fn Street.band(self) -> Text { bands[(@seed + @day * 4).floor_mod(bands.size)] }

// Rain keeps three people in ten at home. A new owner gets two dry nights.
pub fn Street.is_rainy(self) -> Bool { @day > 2 and @roll(weather_dice, 5) == 0 }

fn Street.doors_slot(self) -> Int { 2 + @roll(concert_dice, 4) }

pub fn Street.concert_start(self) -> Int { (@doors_slot() + 1) * ticks_a_slot }

pub fn Street.concert_end(self) -> Int { (@doors_slot() + concert_slots) * ticks_a_slot }

// How many of a crowd are forecast to pass in a half hour.
pub fn Street.forecast(self, crowd: Crowd, slot: Int) -> F64 {
  (people, day_percent) = match crowd {
    :office => (office_flow.get(slot), @weekday().office)
    :concert => (concert_flow.get(slot - @doors_slot()), @weekday().concert)
    :regulars => (regulars_flow.get(slot), @weekday().regulars)
  }

  weather = if @is_rainy() { 0.7 } else { 1.0 }
  F64((people else 0) * day_percent * footfall_percent(@corner, crowd)) / 10_000.0 * weather
}

// How many of a crowd are forecast for the whole night.
pub fn Street.expected(self, crowd: Crowd) -> Int {
  List.filled_by(slots, slot => @forecast(crowd, slot)).sum().round().to_int_clamped()
}

pub fn Street.expected_in_all(self) -> Int { Crowd.all.sum(crowd => @expected(crowd)) }

fn Street.turnout(self, crowd: Crowd) -> F64 {
  F64(100 - luck_percent + @roll(turnout_dice + Int(crowd), 2 * luck_percent + 1)) / 100.0
}

// Whoever reaches the stand at this tick.
pub fn Street.passer_by(self, tick: Int) -> Customer? {
  claim if result is some(customer) { customer.arrival == tick and 0 <= tick < closing_tick }

  if not (0 <= tick < closing_tick) { return none }
  var dice = @dice(tick)
  flows = Crowd.all.map(crowd => @forecast(crowd, tick / ticks_a_slot) * @turnout(crowd))
  if dice.float() * F64(ticks_a_slot) >= flows.sum() { return none }

  crowd = Crowd.all[try dice.weighted(flows)]
  (least, most) = budgets(crowd)
  (shortest, longest) = patience_minutes(crowd)
  budget = dice.between(least, most)
  Customer {
    arrival: tick,
    crowd,
    budget,
    patience: dice.between(shortest, longest) * ticks_a_minute,
  }
}

// How many people reach the stand from this tick on.
pub spec fn Street.yet_to_come(self, from: Int) -> Int {
  range_list(from, closing_tick).count(tick => @passer_by(tick) is not none)
}
