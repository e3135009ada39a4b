import ./helpers { grill_on, plain_cone, roast_for }
import ./stack { house_cone }

test "a fat cone serves a rush quickly, while a thin one keeps people waiting" {
  (fat, thin) = (Grill(plain_cone(:beef, 12)), Grill(plain_cone(:beef, 3)))

  // On high, nine tiers take 1,167 heat a tick between them, which is 28 layers an hour.
  expect (top_pace(fat), top_pace(thin)) == (53, 16)
  expect (cooking_pace(fat), cooking_pace(thin)) == (32, 10)
  expect expected_wait(fat, :electric, 9, 0) is some(quick) and quick < 135
  expect expected_wait(thin, :electric, 9, 0) is some(slow) and slow > 300
}

test "the first kebab waits for the top tier to cook, and then for two strokes of the knife" {
  // It's cooked at tick 105, and the strokes come at 108 and 112.
  expect expected_wait(Grill(plain_cone(:beef, 12)), :old, 0, 0) == 112
}

test "once there's plenty cooked, the knife sets the wait" {
  var grill = Grill(plain_cone(:beef, 12))
  roast_for(edit grill, 160)

  // The carver's sixth stroke finishes two kebabs, which are wrapped one after the other.
  expect Knife.all.map(knife => expected_wait(grill, knife, 9, 0) else -1) == [80, 44, 26]
  expect Knife.all.map(knife_pace) == [30, 55, 100]
}

test "the wait ends on a whole stroke, though the meat comes a scrap at a time" {
  var grill = Grill(house_cone(2, 99_999, 5))
  grill.set_flame(1, :high)
  expect expected_wait(grill, :sharp, 0, 0) == 92
}

test "there's no end to the wait if the burners are off, or the line will eat it all" {
  grill = Grill(plain_cone(:beef, 1))
  expect expected_wait(grill, :old, 1, 0) is not none and expected_wait(grill, :old, 2, 0) is none
  expect expected_wait(grill_on(plain_cone(:beef, 1), :off), :old, 0, 0) is none
}
