// When the owner and the player shave the cone.
part of night

// The player's own strokes tire their arm, which regains one point at each tick.
const stroke_effort = 6
pub const rested_arm = tiers_a_spit * stroke_effort

// A stroke of the player's own, on top of those that the owner makes. Returns the grams that fell.
pub fn Night.shave_by_hand(edit self, tier: Int) -> Int {
  claim only_cooked_meat_shaved(old @grill, @grill)
    and shavings_keep_their_kind(old @grill, @grill)
    and @grill.tray.grams() == old @grill.tray.grams() + result
  claim every at, before in old @grill.tiers { at == tier or @grill.tiers[at] == before }
  claim identical(self, Night { ..old self, grill: @grill, arm: @arm })

  // It takes all that the knife, the cooked meat and the room in the tray allow.
  claim result
    == if @is_closed or old @arm < stroke_effort {
      0
    } else {
      min(
        min(@knife.stroke_grams, tray_grams - old @grill.tray.grams()),
        old @grill.tiers[tier].cooked_mass(),
      )
    }

  if @is_closed or @arm < stroke_effort { return 0 }
  grams = @grill.shave(tier, @knife.stroke_grams)
  if grams > 0 { @arm -= stroke_effort }
  grams
}

// The owner shaves only what the line needs.
fn Night.carve(edit self) -> Int? {
  require not @is_closed
  claim only_cooked_meat_shaved(old @grill, @grill) and shavings_keep_their_kind(old @grill, @grill)
  claim @grill.sold == old @grill.sold
  claim identical(self, Night { ..old self, grill: @grill })

  // When a stroke is due and the line is short of meat, he cuts all that he can.
  spec is_wanted =
    old @tick % ticks_a_stroke == 0 and old @grill.tray.grams() < old @line.size * kebab_grams
  spec most = min(
    min(old @knife.stroke_grams, tray_grams - old @grill.tray.grams()),
    old @grill.cooked_mass(),
  )
  claim @grill.tray.grams() == old @grill.tray.grams() + (if is_wanted { most } else { 0 })

  if @tick % ticks_a_stroke != 0 or @grill.tray.grams() >= @line.size * kebab_grams { return none }
  @grill.carve(@knife.stroke_grams)
}
