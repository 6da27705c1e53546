// The ways in which the buyer can change an airline. The workbook checks what each leaves.
part of airline

pub fn Airline.set_charge(edit self, charge: Charge) {
  claim @charge() == charge
  claim identical(self, Airline { ..old self, delivery_charge: @delivery_charge })

  @delivery_charge = if charge == 0 { none } else { charge }
}

// Replaces the fleet that has this id, or else adds it.
pub fn Airline.save_fleet(edit self, fleet: Fleet) {
  claim identical(self, Airline { ..old self, fleets: @fleets, last_id: @last_id })
  claim @last_id >= old @last_id
  claim match (old @fleets).find_where(it => it.id == fleet.id) {
    some(at) => @fleets == (old @fleets).with_item_at(at, fleet)
    none => @fleets == old @fleets + [Fleet { ..fleet, id: @last_id }] and @last_id > old @last_id
  }

  match @fleets.find_where(it => it.id == fleet.id) {
    some(at) => @fleets[at] = fleet
    none => {
      id = @new_id()
      @fleets.push(Fleet { ..fleet, id })
    }
  }
}

// The fleet's parts stay, since other fleets may use them.
pub fn Airline.remove_fleet(edit self, id: Int) {
  claim @fleets == (old @fleets).filter(fleet => fleet.id != id) and @budget == old @budget
  claim @last_id == old @last_id and @delivery_charge == old @delivery_charge
  claim every at, weighting in old @weightings {
    (@weightings[at].id, @weightings[at].name) == (weighting.id, weighting.name)
  }

  claim @parts.size == old @parts.size and @weightings.size == old @weightings.size
  claim every at, part in old @parts {
    @parts[at] == Part { ..part, fleets: part.fleets.filter(user => user != id) }
  }

  // The other fleets keep their weights, in every weighting too.
  claim every fleet in @fleets {
    @weights.of(fleet.id) == (old @weights).of(fleet.id)
      and every at, weighting in old @weightings {
        @weightings[at].weights.of(fleet.id) == weighting.weights.of(fleet.id)
      }
  }

  @fleets.retain(fleet => fleet.id != id)
  for edit part in @parts { part.fleets.retain(user => user != id) }
  _ = @weights.by_fleet.swap_remove(id)
  for edit weighting in @weightings { _ = weighting.weights.by_fleet.swap_remove(id) }
}

// Replaces the part that has this id, or else adds it, even if it has no fleet. An import may do
// that.
pub fn Airline.put_part(edit self, part: Part) {
  // It's saved as it was entered, with those of its fleets that exist.
  spec saved = Part {
    ..part,
    fleets: (old @fleets).map(it => it.id).filter(id => part.fleets.has(id)),
  }

  claim identical(self, Airline { ..old self, parts: @parts, last_id: @last_id })
  claim @last_id >= old @last_id
  claim match (old @parts).find_where(it => it.id == part.id) {
    some(at) => @parts == (old @parts).with_item_at(at, saved)
    none => @parts == old @parts + [Part { ..saved, id: @last_id }] and @last_id > old @last_id
  }

  fleets = @fleets.map(fleet => fleet.id).filter(id => part.fleets.has(id))
  match @parts.find_where(it => it.id == part.id) {
    some(at) => @parts[at] = Part { ..part, fleets }
    none => {
      id = @new_id()
      @parts.push(Part { ..part, id, fleets })
    }
  }
}

// Puts in a part from its form, which can't leave it with no fleet.
pub fn Airline.save_part(edit self, part: Part) {
  claim succeeds == (old @fleets).any(fleet => part.fleets.has(fleet.id))
  claim if fails { identical(self, old self) }
  claim identical(self, Airline { ..old self, parts: @parts, last_id: @last_id })
  claim @last_id >= old @last_id
  claim every at, other in old @parts { other.id == part.id or @parts[at] == other }
  claim every saved in @parts { (old @parts).has(saved) or saved.has_fleet(@fleets) }

  if not part.has_fleet(@fleets) { fail Refusal.no_fleet }
  @put_part(part)
}

// Changes only the limits of the part that has this id. If that has been removed, it's added again.
pub fn Airline.set_limits(edit self, part: Part, limits: Limits) {
  claim identical(self, Airline { ..old self, parts: @parts, last_id: @last_id })
  claim @last_id >= old @last_id
  claim if (old @parts).find_where(it => it.id == part.id) is some(at) {
    changed = Part { ..(old @parts)[at], minimum: limits.minimum, maximum: limits.maximum }
    @parts == (old @parts).with_item_at(at, changed)
  } else {
    @parts[..@parts.size - 1] == old @parts
      and @parts.last()?.id == Int(@last_id)
      and @last_id > old @last_id
  }

  match @parts.find_where(it => it.id == part.id) {
    some(at) => @parts[at] = @parts[at].with_limits(limits)
    none => @put_part(part.with_limits(limits))
  }
}

pub fn Airline.remove_part(edit self, id: Int) {
  claim identical(self, Airline { ..old self, parts: @parts })
  claim @parts == (old @parts).filter(part => part.id != id)

  @parts.retain(part => part.id != id)
}

// Saves the current weights, in place of any weighting that has this name.
pub fn Airline.save_weighting(edit self, name: Name) {
  claim identical(self, Airline { ..old self, weightings: @weightings, last_id: @last_id })
  claim @last_id >= old @last_id
  claim any saved in @weightings {
    (saved.name == name or is_same_name(saved.name, name)) and identical(saved.weights, @weights)
  }

  claim every at, other in old @weightings {
    is_same_name(other.name, name) or at < @weightings.size and identical(@weightings[at], other)
  }

  match @weightings.find_where(it => is_same_name(it.name, name)) {
    some(at) => @weightings[at].weights = @weights
    none => {
      id = @new_id()
      @weightings.push(Weighting { id, name, weights: @weights })
    }
  }
}

pub fn Airline.remove_weighting(edit self, id: Int) {
  claim identical(self, Airline { ..old self, weightings: @weightings })
  claim @weightings == (old @weightings).filter(it => it.id != id)

  @weightings.retain(it => it.id != id)
}
