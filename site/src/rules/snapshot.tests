import json

import ./helpers { play_out }

// The first version of the game saved this at 6:31 pm, with one kebab sold and someone in line.
const first_version: Str = embed "samples/first_version.json"

// The version before tips saved this when a night was closed early.
const closed_before_tips: Str = embed "samples/before_tips_closed.json"

test "a night that the first version saved can be played to its end" {
  saved = json.decode<Snapshot>(first_version)
  var night = saved.night else panic("the night was lost")
  expect (night.tick, night.takings(), night.line.size) == (124, 600, 1)
  play_out(edit night)
  expect night.served() > 1
}

test "those who were too late are still saved as no_meat, which older versions read" {
  saved = json.decode<Snapshot>(closed_before_tips)
  too_late = saved.night?.turnout_in_all().too_late else panic("the night was lost")
  expect too_late > 0
    and json.encode(saved).split_text(`{"missed":"no_meat"}`).list().size == too_late + 1
}

test "a save is refused if meat is missing from under the outside" {
  hollow =
    first_version.replace(`"grams": 40`, `"grams": 39`).replace(`"dripped": 44`, `"dripped": 47`)
  expect json.try_decode<Snapshot>(hollow) is none
}

test "a save is refused if a burner is missing" {
  expect json.try_decode<Snapshot>(first_version.replace(`["medium", `, "[")) is none
}

test "a saved night is accepted just if it's today's, on this stand's grill, and within its hours" {
  (day, tiers, burners) = (each(0, 1, 2), each(9, 10, 18), each(0, 2, 3, 4, 6))
  tick = each(-1, 124, 1919, 1920)
  text = first_version
    .replace(`"day": 1`, `"day": ` + "{day}")
    .replace(`"tick": 124`, `"tick": ` + "{tick}")
    .replace(`"medium", "medium", "medium"`, List<Text>.filled(burners, `"medium"`).join(","))
    .replace(`      "tiers": [`, `"tiers": [` + `{"layers": []},`.repeat(tiers - 9))
  expect (json.try_decode<Snapshot>(text) is not none)
    == ((day, tiers, burners) == (1, 9, 3) and 0 <= tick < 1920)
}

test "a save is refused unless its stars are from one to five" {
  stars = each(0..=6)
  text = first_version.replace(`"books": []`, `"books": [], "stars": {"concert": ` + "{stars}}")
  expect json.try_decode<Snapshot>(text)?.career.stars.concert
    == if 1 <= stars <= 5 { some(stars) } else { none }
}

test "a save is refused if it has used more than ten coupons" {
  used = each(0, 10, 11)
  holder = `{"arrival": 1, "crowd": "office", "budget": 700, "patience": 40}`
  holders = List<Text>.filled(used, holder).join(",")
  text = first_version.replace(`"tick": 124`, `"tick": 124, "coupon_holders": ` + "[{holders}]")
  expect json.try_decode<Snapshot>(text)?.night?.coupons_left()
    == if used <= 10 { some(10 - used) } else { none }
}

test "every new game has the cone that the README's first night begins with" (seed: u32) {
  stack = Snapshot.first_morning(seed).stack
  expect (stack.grams(), stack.cost()) == (6800, 15_768)
}
