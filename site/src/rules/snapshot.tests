import json

// The first version of the game saved this at 6:31 pm, with one kebab sold and someone in line.
const first_version: Str = embed "samples/first_version.json"

test "a night that the first version saved can be played to its end" {
  saved = json.decode<Snapshot>(first_version)
  var night = saved.night else panic("the night was lost")
  expect (night.tick, night.takings(), night.line.size) == (124, 600, 1)
  while not night.is_closed { _ = night.advance() }
  expect night.served() > 1
}

test "a save is refused if meat is missing from under the outside" {
  hollow =
    first_version.replace(`"grams": 40`, `"grams": 39`).replace(`"dripped": 44`, `"dripped": 47`)
  expect json.try_decode<Snapshot>(hollow) is none
}

test "a save is refused if a burner is missing" {
  expect json.try_decode<Snapshot>(first_version.replace(`["medium", `, "[")) is none
}
