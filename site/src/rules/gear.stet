// What profits can buy. Money is in cents.

pub table Knife | label: Str        | stroke_grams: Int {
  old           | "Old knife"       | 60
  sharp         | "Sharp knife"     | 110
  electric      | "Electric carver" | 200
}

// People will pay a corner's `premium` on top of their usual budget.
pub table Corner | label: Str      | rent: Int | premium: Int {
  alley          | "Back Alley"    | 2000      | 0
  station        | "Station Steps" | 6000      | 75
  arena          | "Arena Gate"    | 14_000    | 175
}

pub data Gear { knife: Knife = :old, corner: Corner = :alley, has_second_spit: Bool = false }

pub fn Gear.spits(self) -> Int {
  if @has_second_spit { 2 } else { 1 }
}
