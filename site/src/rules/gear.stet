// What profits can buy. Money is in cents.
import json { Json }

pub table Knife | label: Str        | stroke_grams: Int {
  old           | "Old knife"       | 60
  sharp         | "Sharp knife"     | 110
  electric      | "Electric carver" | 200
}

pub Knife is Json

// People will pay a corner's `premium` on top of their usual budget.
pub table Corner | label: Str      | rent: Int | premium: Int {
  alley          | "Back Alley"    | 2000      | 0
  station        | "Station Steps" | 6000      | 75
  arena          | "Arena Gate"    | 14_000    | 175
}

pub Corner is Json

pub table Upgrade | label: Str            | cost: Int | pitch: Str {
  sharp_knife     | "Sharp knife"         | 9000      | "Shaves 55 kebabs an hour, up from 30."
  carver          | "Electric carver"     | 22_000    | "Shaves 100 kebabs an hour, up from 55."
  station         | "Station Steps"       | 30_000    | "Over twice the office crowd, and everyone pays $0.75 more. Rent is $60."
  second_spit     | "Second spit"         | 35_000    | "Twice the surface, or a fat cone in reserve for the rush."
  arena           | "Arena Gate"          | 60_000    | "Twice the concert crowd, and everyone pays another $1. Rent is $140."
  restaurant      | "Your own restaurant" | 400_000   | "A roof, some tables and your name over the door. This wins the game."
}

pub Upgrade is Json

// What has to be bought first.
pub table prerequisite(upgrade: Upgrade) -> Upgrade? {
  :carver => :sharp_knife
  :arena  => :station
  else    => none
}
