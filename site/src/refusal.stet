// Why a change to the airline is refused, in the buyer's words.
import ./airline { Stock, max_fleets, max_in_repair, max_minimums, max_parts }

pub type Refusal =
  | fleet_name_taken(Text)
  | part_name_taken(Text)
  | semicolon_in_fleet_name
  | no_fleet
  | too_many_fleets
  | too_many_parts
  | too_much_in_repair
  | minimum_above_maximum(minimum: Stock, maximum: Stock)
  | minimums_too_high
  | mixed_up_ids

pub fn Refusal.explain(self) -> Text {
  match self {
    :fleet_name_taken(name) => "There's already a fleet called “{name}”."
    :part_name_taken(name) => "There's already a part called “{name}”. Tick all its fleets there, so that it's stocked once."
    :semicolon_in_fleet_name =>
      "A fleet's name can't have a semicolon, since those go between fleets in a CSV file."
    :no_fleet => "Tick at least one fleet that uses it."
    :too_many_fleets => "This page plans for up to {max_fleets} fleets."
    :too_many_parts => "This page plans for up to {max_parts} parts."
    :too_much_in_repair => "That would put over {max_in_repair.with_commas()} units in repair at once, which is more than this page plans for. Check the failure rates and flying hours."
    :minimum_above_maximum(minimum, maximum) => "A minimum stock of {minimum.with_commas()} would be above the maximum of {maximum.with_commas()}. Enter a lower minimum or a higher maximum."
    :minimums_too_high => "The minimums would add up to over {max_minimums.with_commas()}, which is more than this page plans for. Enter a lower minimum."
    :mixed_up_ids => "Its fleets, parts and weightings are mixed up."
  }
}
