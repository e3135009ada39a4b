// What a night is called once it has closed, on the stand's sign and in the report.
import ./night { Night }
import ./units { kebab_grams }

pub table Ending | sign: Str    | headline: Str {
  meat_left      | "Good night" | "Shutters down"
  sold_out       | "Sold out"   | "Down to the spit!"
  up_in_smoke    | "No meat"    | "Up in smoke"
}

pub fn ending(night: Night) -> Ending {
  spec grill = night.grill
  spec has_run_out = grill.stacked - grill.sold - grill.dripped - grill.burnt < kebab_grams
  claim (result == :meat_left) == not has_run_out
  claim (result == :sold_out) == (has_run_out and grill.sold > grill.burnt)

  // A night on which nobody paid is never celebrated.
  claim if result == :sold_out { night.visits.count(visit => visit.outcome is :paid(_)) > 0 }

  if not night.is_out_of_meat() { return :meat_left }
  if night.grill.sold > night.grill.burnt { :sold_out } else { :up_in_smoke }
}
