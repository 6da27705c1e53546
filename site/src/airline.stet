// Everything that the buyer enters, and the ways in which she can change it.
import json { Json }
import ./money { Budget, Charge, Price }
import ./names { all_differ, is_same_name, repeated_name, told_apart }
import ./poisson
import ./refusal { Refusal }

// These keep the page quick. The list is built a unit at a time, so a failure rate with a slipped
// decimal point could otherwise make it millions long.
pub const max_fleets = 24
pub const max_parts = 500
pub const max_in_repair = 10_000
pub const max_minimums = 10_000

pub const max_name_length = 60
pub const max_weight = 10
pub const usual_weight = 1

// A record that has this id is given one of its own when it's saved.
pub const unsaved = 0

// Only a file that has been edited can come near this, which leaves room below a u32's limit.
const max_id = 4_000_000_000

pub type FourPlaces = Decimal(4)

pub type Name = Text
  where not it.is_blank() and it.char_count() <= max_name_length,
    "Enter a name of up to 60 characters."

pub type Aircraft = Int where 1 <= it <= 2000, "Enter a whole number from 1 to 2,000."
pub type YearlyHours = Int where 1 <= it <= 8760, "Enter a whole number from 1 to 8,760."
pub type FailureRate = FourPlaces where 0 <= it <= 1000, "Enter a rate from 0 to 1,000."
pub type RepairDays = Int where 1 <= it <= 730, "Enter a whole number from 1 to 730."
pub type Stock = Int where 0 <= it <= 1_000_000, "Enter a whole number from 0 to 1,000,000."
pub type Weight = Int where 0 <= it <= max_weight

// `hours` is what each aircraft flies in a year.
pub data Fleet { key id: Int = unsaved, name: Name, aircraft: Aircraft, hours: YearlyHours }

// `failure_rate` is per 1,000 hours flown by an aircraft, and `fleets` has the ids of those that
// use the part. `minimum` and `maximum` count what's owned plus what's bought.
pub data Part {
  key id: Int = unsaved,
  name: Name,
  price: Price,
  failure_rate: FailureRate,
  repair_days: RepairDays,
  owned: Stock = 0,
  fleets: List<Int> = [],
  minimum: Stock? = none,
  maximum: Stock? = none,
}

// A part's minimum and maximum, for changing them without the rest of it.
pub data Limits { minimum: Stock? = none, maximum: Stock? = none }

// How much a day of each fleet's waiting counts for, by the fleet's id.
pub data Weights { by_fleet: Map<Int, Weight> = Map() }

pub data Weighting { key id: Int, name: Name, weights: Weights }

// `last_id` is the highest id that has been given out. It never falls, even when a change is undone
// or the airline is replaced, so an id that an open form holds can't come to mean something else.
//
// A delivery charge of $0 is kept as none, which isn't written. So a tab that still has the page
// from before there was a charge can read the save.
pub data Airline {
  fleets: List<Fleet> = [],
  parts: List<Part> = [],
  budget: Budget = 1_000_000,
  weights: Weights = Weights {},
  weightings: List<Weighting> = [],
  last_id: u32 = 0,
  delivery_charge: Charge? = none,
}

pub Airline is Json

pub fn Fleet.flying_hours(self) -> Int { @aircraft * @hours }

// The yearly flying that can wear out this part, in one fleet and in all of them.
pub spec fn hours_in(part: Part, fleet: Fleet) -> Int {
  if part.fleets.has(fleet.id) { fleet.aircraft * fleet.hours } else { 0 }
}

pub spec fn pooled_hours(part: Part, fleets: [Fleet]) -> Int {
  fleets.sum(fleet => hours_in(part, fleet))
}

// The yearly hours of all the fleets that use the part.
pub fn Part.flying_hours(self, fleets: [Fleet]) -> Int {
  claim result == pooled_hours(self, fleets)

  fleets.sum(fleet => if @fleets.has(fleet.id) { fleet.flying_hours() } else { 0 })
}

// A part in a form may still have the ids of fleets that have gone.
pub fn Part.has_fleet(self, fleets: [Fleet]) -> Bool { fleets.any(fleet => @fleets.has(fleet.id)) }

pub fn Part.fleet_names(self, fleets: [Fleet]) -> List<Text> {
  fleets.filter(fleet => @fleets.has(fleet.id)).map(fleet => fleet.name)
}

pub fn Part.limits(self) -> Limits { Limits { minimum: @minimum, maximum: @maximum } }

pub fn Part.with_limits(self, limits: Limits) -> Part {
  Part { ..self, minimum: limits.minimum, maximum: limits.maximum }
}

pub fn Part.has_limit(self) -> Bool { @minimum is not none or @maximum is not none }

pub spec fn limits_agree(part: Part) -> Bool {
  if part.minimum is some(minimum) and part.maximum is some(maximum) {
    minimum <= maximum
  } else {
    true
  }
}

pub fn Part.check_limits(self) {
  claim succeeds == limits_agree(self)

  if @minimum is some(minimum) and @maximum is some(maximum) and minimum > maximum {
    fail Refusal.minimum_above_maximum(minimum, maximum)
  }
}

pub fn total_of_minimums(parts: [Part]) -> Int { parts.sum(part => Int(part.minimum else 0)) }

pub fn Part.failures_a_year(self, fleets: [Fleet]) -> F64 {
  F64(@failure_rate) * F64(@flying_hours(fleets)) / 1000.0
}

// The average number of units that are away for repair.
pub fn Part.in_repair(self, fleets: [Fleet]) -> F64 {
  // That's the failures in a day, in all the fleets together, times the days that each is away.
  spec a_day = F64(@failure_rate.units) / 1e7 * (F64(@flying_hours(fleets)) / 365.0)
  claim (result - a_day * F64(@repair_days)).abs() <= 1e-12 * result + 1e-12

  @failures_a_year(fleets) * F64(@repair_days) / F64(poisson.days_a_year)
}

pub fn Weights.of(self, fleet_id: Int) -> Weight { @by_fleet.get(fleet_id) else usual_weight }

pub fn Weights.in_order(self, fleets: [Fleet]) -> List<Weight> {
  // Each fleet gets its own weight, which is 1 if it hasn't been given any.
  claim result.size == fleets.size
  claim every at, fleet in fleets { result[at] == (@by_fleet.get(fleet.id) else 1) }

  fleets.map(it => @of(it.id))
}

// Fails unless the airline is fit to plan for. The page calls this after every change and on all
// that it loads, and keeps only what passes.
pub fn Airline.check(self) {
  // A part that was entered twice would be stocked twice.
  claim if succeeds { all_differ(@parts.map(it => it.name)) }

  // Fleets that had one id would share their parts and their weight.
  claim if succeeds {
    every later, fleet in @fleets { @fleets[..later].all(it => it.id != fleet.id) }
  }

  // A change to one part mustn't go to another.
  claim if succeeds {
    every later, part in @parts { @parts[..later].all(it => it.id != part.id) }
  }

  // There are ids left for the largest import, and a new fleet comes with no parts and no weights.
  claim if succeeds {
    @last_id + max_parts <= u32.max_value() and every id: Int {
      id <= @last_id
        or @parts.all(it => not it.fleets.has(id))
          and not @weights.by_fleet.has(id)
          and @weightings.all(it => not it.weights.by_fleet.has(id))
    }
  }

  // Every minimum could be met, and they can't make the list too long.
  claim if succeeds {
    @parts.all(part => limits_agree(part)) and @parts.sum(it => Int(it.minimum else 0)) <= 10_000
  }

  // What's refused isn't loaded either, so an airline that's within the limits has to pass.
  claim succeeds
    or @fleets.size > 24
    or @parts.size > 500
    or @in_repair() > 10_000.0
    or @parts.any(part => not limits_agree(part))
    or @parts.sum(it => Int(it.minimum else 0)) > 10_000
    or not all_differ(@fleets.map(it => it.name))
    or not all_differ(@parts.map(it => it.name))
    or @fleets.any(fleet => fleet.name.has(';'))
    or not @has_sound_ids()

  if @fleets.size > max_fleets { fail Refusal.too_many_fleets }
  if @parts.size > max_parts { fail Refusal.too_many_parts }
  if repeated_name(@fleets.map(it => it.name)) is some(name) { fail Refusal.fleet_name_taken(name) }
  if repeated_name(@parts.map(it => it.name)) is some(name) { fail Refusal.part_name_taken(name) }
  if @fleets.any(fleet => fleet.name.has(';')) { fail Refusal.semicolon_in_fleet_name }
  if @in_repair() > F64(max_in_repair) { fail Refusal.too_much_in_repair }
  for part in @parts { part.check_limits() }
  if total_of_minimums(@parts) > max_minimums { fail Refusal.minimums_too_high }
  if not @has_sound_ids() { fail Refusal.mixed_up_ids }
}

fn Airline.in_repair(self) -> F64 {
  var total = 0.0
  for part in @parts { total += part.in_repair(@fleets) }
  total
}

fn Airline.has_sound_ids(self) -> Bool {
  ids = @fleets.map(it => it.id) + @parts.map(it => it.id) + @weightings.map(it => it.id)
  Set.of(ids).size == ids.size
    and ids.all(id => unsaved < id <= @last_id)
    and @last_id <= max_id
    and @parts.all(part => part.fleets.all(id => id <= @last_id))
    and @weights.has_no_id_above(@last_id)
    and @weightings.all(it => it.weights.has_no_id_above(@last_id))
}

fn Weights.has_no_id_above(self, last_id: Int) -> Bool { @by_fleet.all((id, _) => id <= last_id) }

// These all have defaults, so a file that lacked them would be taken for an empty airline.
const sections = ["fleets", "parts", "budget", "weights", "weightings", "last_id"]

pub fn Airline.from_json(text: Str) -> Airline? {
  claim if result is some(loaded) { all_differ(loaded.parts.map(it => it.name)) }

  document = json.parse(text) catch _ { return none }
  if not sections.all(name => document.at(name).has_value()) { return none }

  var airline = json.decode_strict<Airline>(text) catch _ { return none }
  for at, name in told_apart(airline.fleets.map(it => it.name)) { airline.fleets[at].name = name }
  for at, name in told_apart(airline.parts.map(it => it.name)) { airline.parts[at].name = name }
  airline.check() catch _ { return none }
  airline
}

pub fn Airline.charge(self) -> Charge { @delivery_charge else 0 }

pub fn Airline.set_charge(edit self, charge: Charge) {
  claim @charge() == charge
  claim identical(self, Airline { ..old self, delivery_charge: @delivery_charge })

  @delivery_charge = if charge == 0 { none } else { charge }
}

fn Airline.new_id(edit self) -> Int {
  @last_id += 1
  @last_id
}

// Goes back or forward to another version of this airline, whose ids mean what they do here.
pub fn Airline.restore(edit self, version: Airline) {
  claim identical(self, Airline { ..version, last_id: @last_id })
  claim @last_id >= old @last_id and @last_id >= version.last_id

  self = Airline { ..version, last_id: max(@last_id, version.last_id) }
}

// The same airline, with the ids that follow `last_id`. Two that differ only in their ids come out
// equal.
pub fn Airline.numbered_after(self, last_id: u32) -> Airline {
  // No id that had been given out is used again.
  claim result.last_id >= last_id
  claim result.fleets.all(it => last_id < it.id <= result.last_id)
  claim result.parts.all(it => last_id < it.id <= result.last_id)

  // The fleets and parts are otherwise as they were, and each part has the same fleets.
  claim result.fleets.size == @fleets.size and result.parts.size == @parts.size
  claim every at, fleet in result.fleets { fleet == Fleet { ..@fleets[at], id: fleet.id } }
  claim every at, part in result.parts {
    part == Part { ..@parts[at], id: part.id, fleets: part.fleets }
      and every n, fleet in result.fleets {
        part.fleets.has(fleet.id) == @parts[at].fleets.has(@fleets[n].id)
      }
  }

  first_fleet = Int(last_id) + 1
  first_part = first_fleet + @fleets.size
  first_weighting = first_part + @parts.size
  Airline {
    ..self,
    fleets: List.filled_by(@fleets.size, at => Fleet { ..@fleets[at], id: first_fleet + at }),
    parts: List.filled_by(@parts.size, at => Part {
      ..@parts[at],
      id: first_part + at,
      fleets: @parts[at].fleets_numbered_from(first_fleet, @fleets),
    }),
    weights: @weights.numbered_from(first_fleet, @fleets),
    weightings: List.filled_by(@weightings.size, at => Weighting {
      ..@weightings[at],
      id: first_weighting + at,
      weights: @weightings[at].weights.numbered_from(first_fleet, @fleets),
    }),
    last_id: u32(first_weighting + @weightings.size - 1),
  }
}

fn Part.fleets_numbered_from(self, first: Int, fleets: [Fleet]) -> List<Int> {
  claim every at, fleet in fleets { result.has(first + at) == @fleets.has(fleet.id) }

  var ids = List<Int>()
  for at, fleet in fleets {
    invariant ids.all(id => id < first + at)

    if @fleets.has(fleet.id) { ids.push(first + at) }
  }

  ids
}

fn Weights.numbered_from(self, first: Int, fleets: [Fleet]) -> Weights {
  var numbered = Weights {}
  for at, fleet in fleets {
    if @by_fleet.get(fleet.id) is some(weight) { numbered.by_fleet[first + at] = weight }
  }

  numbered
}

// Whatever comes in is new, even if it has the name of something that goes.
pub fn Airline.replace_with(edit self, other: Airline) {
  spec is_same = (old self).numbered_after(0) == other.numbered_after(0)
  claim identical(self, if is_same { old self } else { other.numbered_after(old @last_id) })

  if @numbered_after(0) != other.numbered_after(0) { self = other.numbered_after(@last_id) }
}

// Replaces the fleet that has this id, or else adds it.
pub fn Airline.save_fleet(edit self, fleet: Fleet) {
  claim identical(self, Airline { ..old self, fleets: @fleets, last_id: @last_id })
  claim @last_id >= old @last_id
  claim match (old @fleets).find_where(it => it.id == fleet.id) {
    some(at) => @fleets == (old @fleets).with_item_at(at, fleet)
    none => @fleets == old @fleets + [Fleet { ..fleet, id: @last_id }] and @last_id > old @last_id
  }

  match @fleets.find_where(it => it.id == fleet.id) {
    some(at) => @fleets[at] = fleet
    none => {
      id = @new_id()
      @fleets.push(Fleet { ..fleet, id })
    }
  }
}

// The fleet's parts stay, since other fleets may use them.
pub fn Airline.remove_fleet(edit self, id: Int) {
  claim @fleets == (old @fleets).filter(fleet => fleet.id != id) and @budget == old @budget
  claim @last_id == old @last_id and @delivery_charge == old @delivery_charge
  claim every at, weighting in old @weightings {
    (@weightings[at].id, @weightings[at].name) == (weighting.id, weighting.name)
  }

  claim @parts.size == old @parts.size and @weightings.size == old @weightings.size
  claim every at, part in old @parts {
    @parts[at] == Part { ..part, fleets: part.fleets.filter(user => user != id) }
  }

  // The other fleets keep their weights, in every weighting too.
  claim every fleet in @fleets {
    @weights.of(fleet.id) == (old @weights).of(fleet.id)
      and every at, weighting in old @weightings {
        @weightings[at].weights.of(fleet.id) == weighting.weights.of(fleet.id)
      }
  }

  @fleets.retain(fleet => fleet.id != id)
  for edit part in @parts { part.fleets.retain(user => user != id) }
  _ = @weights.by_fleet.swap_remove(id)
  for edit weighting in @weightings { _ = weighting.weights.by_fleet.swap_remove(id) }
}

// Replaces the part that has this id, or else adds it.
pub fn Airline.save_part(edit self, part: Part) {
  // It's saved as it was entered, with those of its fleets that exist.
  spec saved = Part {
    ..part,
    fleets: (old @fleets).map(it => it.id).filter(id => part.fleets.has(id)),
  }

  claim identical(self, Airline { ..old self, parts: @parts, last_id: @last_id })
  claim @last_id >= old @last_id
  claim match (old @parts).find_where(it => it.id == part.id) {
    some(at) => @parts == (old @parts).with_item_at(at, saved)
    none => @parts == old @parts + [Part { ..saved, id: @last_id }] and @last_id > old @last_id
  }

  fleets = @fleets.map(fleet => fleet.id).filter(id => part.fleets.has(id))
  match @parts.find_where(it => it.id == part.id) {
    some(at) => @parts[at] = Part { ..part, fleets }
    none => {
      id = @new_id()
      @parts.push(Part { ..part, id, fleets })
    }
  }
}

// Saves a part from its form, which unlike an import can't leave it with no fleet.
pub fn Airline.enter_part(edit self, part: Part) {
  claim succeeds == (old @fleets).any(fleet => part.fleets.has(fleet.id))
  claim if fails { identical(self, old self) }
  claim identical(self, Airline { ..old self, parts: @parts, last_id: @last_id })
  claim @last_id >= old @last_id
  claim every at, other in old @parts { other.id == part.id or @parts[at] == other }
  claim every saved in @parts { (old @parts).has(saved) or saved.has_fleet(@fleets) }

  if not part.has_fleet(@fleets) { fail Refusal.no_fleet }
  @save_part(part)
}

// Changes only the limits of the part that has this id. If that has been removed, it's added again.
pub fn Airline.set_limits(edit self, part: Part, limits: Limits) {
  claim identical(self, Airline { ..old self, parts: @parts, last_id: @last_id })
  claim @last_id >= old @last_id
  claim if (old @parts).find_where(it => it.id == part.id) is some(at) {
    changed = Part { ..(old @parts)[at], minimum: limits.minimum, maximum: limits.maximum }
    @parts == (old @parts).with_item_at(at, changed)
  } else {
    @parts[..@parts.size - 1] == old @parts
      and @parts.last()?.id == Int(@last_id)
      and @last_id > old @last_id
  }

  match @parts.find_where(it => it.id == part.id) {
    some(at) => @parts[at] = @parts[at].with_limits(limits)
    none => @save_part(part.with_limits(limits))
  }
}

pub fn Airline.remove_part(edit self, id: Int) {
  claim identical(self, Airline { ..old self, parts: @parts })
  claim @parts == (old @parts).filter(part => part.id != id)

  @parts.retain(part => part.id != id)
}

// Saves the current weights, in place of any weighting that has this name.
pub fn Airline.save_weighting(edit self, name: Name) {
  claim identical(self, Airline { ..old self, weightings: @weightings, last_id: @last_id })
  claim @last_id >= old @last_id
  claim any saved in @weightings {
    (saved.name == name or is_same_name(saved.name, name)) and identical(saved.weights, @weights)
  }

  claim every at, other in old @weightings {
    is_same_name(other.name, name) or at < @weightings.size and identical(@weightings[at], other)
  }

  match @weightings.find_where(it => is_same_name(it.name, name)) {
    some(at) => @weightings[at].weights = @weights
    none => {
      id = @new_id()
      @weightings.push(Weighting { id, name, weights: @weights })
    }
  }
}

pub fn Airline.remove_weighting(edit self, id: Int) {
  claim identical(self, Airline { ..old self, weightings: @weightings })
  claim @weightings == (old @weightings).filter(it => it.id != id)

  @weightings.retain(it => it.id != id)
}

pub fn Airline.is_using(self, weighting: Weighting) -> Bool {
  @fleets.all(fleet => @weights.of(fleet.id) == weighting.weights.of(fleet.id))
}
