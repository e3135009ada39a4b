// The rules count in whole grams, cents and ticks, so that nothing is lost to rounding.

pub const kebab_grams = 120

pub const ticks_a_minute = 4
pub const ticks_an_hour = 60 * ticks_a_minute

// The stand is open from six in the evening until two in the morning.
pub const closing_tick = 8 * ticks_an_hour
const opening_hour = 18

pub fn dollars(cents: Int) -> Text {
  sign = if cents < 0 { "−" } else { "" }
  "{sign}${(cents.abs() / 100).with_commas()}.{(cents.abs() % 100).zero_pad(2)}"
}

// Leaves off the cents if there are none.
pub fn short_dollars(cents: Int) -> Text { dollars(cents).replace(".00", "") }

pub fn grams_text(grams: Int) -> Text { "{grams.with_commas()} g" }

pub fn clock_text(tick: Int) -> Text {
  minutes = opening_hour * 60 + tick / ticks_a_minute
  hour = minutes / 60 % 24
  "{(hour + 11) % 12 + 1}:{(minutes % 60).zero_pad(2)} {if hour < 12 { "am" } else { "pm" }}"
}

pub fn wait_text(ticks: Int?) -> Text {
  if ticks is some(wait) { "{wait.ceil_div(ticks_a_minute)} min wait" } else { "no orders" }
}

expect wait_text(5) == "2 min wait" and wait_text(none) == "no orders"
expect dollars(123_405) == "$1,234.05" and dollars(-50) == "−$0.50"
expect short_dollars(100_000) == "$1,000" and short_dollars(750) == "$7.50"
expect clock_text(0) == "6:00 pm" and clock_text(closing_tick) == "2:00 am"
expect clock_text(1439) == "11:59 pm" and clock_text(1440) == "12:00 am"
