// Whether an airline is fit to plan for.
part of airline

// Only a file that has been edited can come near this, which leaves room below a u32's limit.
const max_id = 4_000_000_000

// Fails unless the airline is fit to plan for. The page calls this after every change and on all
// that it loads, and keeps only what passes.
pub fn Airline.check(self) {
  // A part that was entered twice would be stocked twice.
  claim if succeeds { all_differ(@parts.map(it => it.name)) }

  // Fleets that had one id would share their parts and their weight.
  claim if succeeds {
    every later, fleet in @fleets { @fleets[..later].all(it => it.id != fleet.id) }
  }

  // A change to one part mustn't go to another.
  claim if succeeds {
    every later, part in @parts { @parts[..later].all(it => it.id != part.id) }
  }

  // There are ids left for the largest import, and a new fleet comes with no parts and no weights.
  claim if succeeds {
    @last_id + max_parts <= u32.max_value() and every id: Int {
      id <= @last_id
        or @parts.all(it => not it.fleets.has(id))
          and not @weights.by_fleet.has(id)
          and @weightings.all(it => not it.weights.by_fleet.has(id))
    }
  }

  // Every minimum could be met, and they can't make the list too long.
  claim if succeeds {
    @parts.all(part => limits_agree(part)) and @parts.sum(it => Int(it.minimum else 0)) <= 10_000
  }

  // What's refused isn't loaded either, so an airline that's within the limits has to pass.
  claim succeeds
    or @fleets.size > 24
    or @parts.size > 500
    or @in_repair() > 10_000.0
    or @parts.any(part => not limits_agree(part))
    or @parts.sum(it => Int(it.minimum else 0)) > 10_000
    or not all_differ(@fleets.map(it => it.name))
    or not all_differ(@parts.map(it => it.name))
    or @fleets.any(fleet => fleet.name.has(';'))
    or not @has_sound_ids()

  if @fleets.size > max_fleets { fail Refusal.too_many_fleets }
  if @parts.size > max_parts { fail Refusal.too_many_parts }
  if repeated_name(@fleets.map(it => it.name)) is some(name) { fail Refusal.fleet_name_taken(name) }
  if repeated_name(@parts.map(it => it.name)) is some(name) { fail Refusal.part_name_taken(name) }
  if @fleets.any(fleet => fleet.name.has(';')) { fail Refusal.semicolon_in_fleet_name }
  if @in_repair() > F64(max_in_repair) { fail Refusal.too_much_in_repair }
  for part in @parts { part.check_limits() }
  if total_of_minimums(@parts) > max_minimums { fail Refusal.minimums_too_high }
  if not @has_sound_ids() { fail Refusal.mixed_up_ids }
}

fn Airline.in_repair(self) -> F64 {
  var total = 0.0
  for part in @parts { total += part.in_repair(@fleets) }
  total
}

fn Airline.has_sound_ids(self) -> Bool {
  ids = @fleets.map(it => it.id) + @parts.map(it => it.id) + @weightings.map(it => it.id)
  Set.of(ids).size == ids.size
    and ids.all(id => unsaved < id <= @last_id)
    and @last_id <= max_id
    and @parts.all(part => part.fleets.all(id => id <= @last_id))
    and @weights.has_no_id_above(@last_id)
    and @weightings.all(it => it.weights.has_no_id_above(@last_id))
}

fn Weights.has_no_id_above(self, last_id: Int) -> Bool { @by_fleet.all((id, _) => id <= last_id) }

pub spec fn limits_agree(part: Part) -> Bool {
  if part.minimum is some(minimum) and part.maximum is some(maximum) {
    minimum <= maximum
  } else {
    true
  }
}

pub fn Part.check_limits(self) {
  claim succeeds == limits_agree(self)

  if @minimum is some(minimum) and @maximum is some(maximum) and minimum > maximum {
    fail Refusal.minimum_above_maximum(minimum, maximum)
  }
}

pub fn total_of_minimums(parts: [Part]) -> Int { parts.sum(part => Int(part.minimum else 0)) }
