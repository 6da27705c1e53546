// What the forms for a fleet, a part and a part's limits have in common.
import ./refusal { Refusal }

// The field of a part's or a fleet's form that's at fault, if there's just one.
pub fn field_at_fault(refusal: Refusal) -> Str? {
  match refusal {
    :fleet_name_taken(_) | :part_name_taken(_) | :semicolon_in_fleet_name => "name"
    :minimum_above_maximum(_, _) | :minimums_too_high => "minimum"
    :no_fleet => "fleets"
    :too_many_fleets | :too_many_parts | :too_much_in_repair | :mixed_up_ids => none
  }
}
