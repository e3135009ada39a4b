// A sentence of coaching, during a night and after it.
import ./night { Night }
import ./street { ticks_a_slot }
import ./tier { cooked_heat }
import ./units { closing_tick, kebab_grams, ticks_an_hour }

pub table Advice | text: Str {
  smoking        | "It's about to burn! Turn that burner down to Low, or swipe the meat into the tray."
  cold           | "The burners are off, so nothing new is cooking."
  warming        | "Only the outside cooks. A tier can be shaved once it shows a green tick."
  rush_soon      | "The concert lets out soon. Get the outside cooked, and swipe the tray full."
  slow_knife     | "The knife is holding up the line. Swipe down the cone to help."
  slow_cone      | "People won't wait this long. Turn up the burners, or charge more."
  last_orders    | "Whatever is left at 2 am is thrown away, so any price beats none."
  dear           | "Most people are balking at the price. That's fine if you're saving meat for later."
  steady         | "The owner shaves for the line. Low keeps cooked meat warm, and never burns it."
}

pub fn advice(night: Night) -> Advice {
  grill = night.grill
  recent = night.visits.filter(visit => night.tick - visit.tick < ticks_a_slot)
  if is_about_to_burn(night) { return :smoking }
  if grill.flames.all(flame => flame == :off) { return :cold }
  if night.tick < ticks_a_slot { return :warming }
  if 0 < night.street.concert_end() - night.tick <= ticks_a_slot { return :rush_soon }
  if recent.count(visit => visit.outcome == :missed(:too_slow)) >= 2 {
    return if grill.tiers.count(tier => tier.heat >= cooked_heat) > 2 {
      :slow_knife
    } else {
      :slow_cone
    }
  }

  if closing_tick - night.tick < 2 * ticks_an_hour { return :last_orders }
  balked = recent.count(visit => visit.outcome == :missed(:too_dear))
  if balked >= 3 and 2 * balked > recent.size { :dear } else { :steady }
}

fn is_about_to_burn(night: Night) -> Bool {
  for index, tier in night.grill.tiers {
    if tier.doneness() == :smoking and night.grill.flame_at(index) is :medium | :high {
      return true
    }
  }

  false
}

pub table Lesson | text: Str {
  burnt          | "A lot of meat burnt. Turn the burners down to Low when the street is quiet."
  left_over      | "A lot was left over. Stack less, or drop the price sooner."
  slow           | "Many wouldn't wait. Keep the cone fat for the rush, turn up the heat, or get a better knife."
  ran_out        | "Many came after the meat had gone. Stack more, or charge more."
  well_judged    | "That was well judged: little was wasted, and few went hungry."
}

// Whatever cost the most grams. Only about half of those who were missed would have bought a kebab.
pub fn lesson(night: Night) -> Lesson {
  // A night is praised only if it sold over twice what it threw away, and fed most who wanted it.
  spec wasted = night.grill.burnt + night.grill.left_over
  spec hungry = night.visits.count(visit => visit.outcome is :missed(:too_slow | :gave_up))
    + night.visits.count(visit => visit.outcome is :missed(:too_late))
  claim if result == :well_judged { night.grill.sold > 2 * wasted and night.served() > hungry }

  // A busy night with small losses always is.
  claim if night.served() >= 25 and wasted <= 4 * kebab_grams and hungry <= 8 {
    result == :well_judged
  }

  turnout = night.turnout_in_all()

  // After an early closing, the leftovers could have fed some of those who came too late.
  shortage = turnout.too_late * kebab_grams / 2 - night.grill.left_over
  losses = [
    (Lesson.burnt, night.grill.burnt),
    (Lesson.left_over, night.grill.left_over),
    (Lesson.slow, turnout.too_slow * kebab_grams / 2),
    (Lesson.ran_out, if night.served() > 0 { shortage } else { 0 }),
  ]
  (worst, grams) = losses.max_by(loss => loss.1) else panic("there are four losses")
  forgivable = min(5 * kebab_grams + night.grill.sold / 20, night.grill.sold / 6)
  if grams < forgivable { :well_judged } else { worst }
}
