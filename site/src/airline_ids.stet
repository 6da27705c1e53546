// Giving out ids, so that none is used twice even if the airline is restored or replaced.
part of airline

fn Airline.new_id(edit self) -> Int {
  @last_id += 1
  @last_id
}

// Goes back or forward to another version of this airline, whose ids mean what they do here.
pub fn Airline.restore(edit self, version: Airline) {
  claim identical(self, Airline { ..version, last_id: @last_id })
  claim @last_id >= old @last_id and @last_id >= version.last_id

  self = Airline { ..version, last_id: max(@last_id, version.last_id) }
}

// The same airline, with the ids that follow `last_id`.
fn Airline.numbered_after(self, last_id: u32) -> Airline {
  // No id that had been given out is used again.
  claim result.last_id >= last_id
  claim result.fleets.all(it => last_id < it.id <= result.last_id)
  claim result.parts.all(it => last_id < it.id <= result.last_id)

  // The fleets and parts are otherwise as they were, and each part has the same fleets.
  claim result.fleets.size == @fleets.size and result.parts.size == @parts.size
  claim every at, fleet in result.fleets { fleet == Fleet { ..@fleets[at], id: fleet.id } }
  claim every at, part in result.parts {
    part == Part { ..@parts[at], id: part.id, fleets: part.fleets }
      and every n, fleet in result.fleets {
        part.fleets.has(fleet.id) == @parts[at].fleets.has(@fleets[n].id)
      }
  }

  first_fleet = Int(last_id) + 1
  first_part = first_fleet + @fleets.size
  first_weighting = first_part + @parts.size
  Airline {
    ..self,
    fleets: List.filled_by(@fleets.size, at => Fleet { ..@fleets[at], id: first_fleet + at }),
    parts: List.filled_by(@parts.size, at => Part {
      ..@parts[at],
      id: first_part + at,
      fleets: @parts[at].fleets_numbered_from(first_fleet, @fleets),
    }),
    weights: @weights.numbered_from(first_fleet, @fleets),
    weightings: List.filled_by(@weightings.size, at => Weighting {
      ..@weightings[at],
      id: first_weighting + at,
      weights: @weightings[at].weights.numbered_from(first_fleet, @fleets),
    }),
    last_id: u32(first_weighting + @weightings.size - 1),
  }
}

fn Part.fleets_numbered_from(self, first: Int, fleets: [Fleet]) -> List<Int> {
  claim every at, fleet in fleets { result.has(first + at) == @fleets.has(fleet.id) }

  var ids = List<Int>()
  for at, fleet in fleets {
    invariant ids.all(id => id < first + at)

    if @fleets.has(fleet.id) { ids.push(first + at) }
  }

  ids
}

fn Weights.numbered_from(self, first: Int, fleets: [Fleet]) -> Weights {
  var numbered = Weights {}
  for at, fleet in fleets {
    if @by_fleet.get(fleet.id) is some(weight) { numbered.by_fleet[first + at] = weight }
  }

  numbered
}

// Two airlines that differ only in their ids come out equal.
pub fn Airline.numbered_from_one(self) -> Airline { @numbered_after(0) }

fn Airline.is_same_but_for_ids(self, other: Airline) -> Bool {
  @numbered_from_one() == other.numbered_from_one()
}

// Their ids don't matter, and nor do their budgets, delivery charges, weights or weightings.
pub fn Airline.has_same_fleets_and_parts(self, other: Airline) -> Bool {
  // This is asked after every change, and the count usually settles it.
  if @parts.size != other.parts.size { return false }

  (mine, theirs) = (@numbered_from_one(), other.numbered_from_one())
  mine.fleets == theirs.fleets and mine.parts == theirs.parts
}

// Whatever comes in is new, even if it has the name of something that goes.
pub fn Airline.replace_with(edit self, other: Airline) {
  spec is_same = (old self).numbered_after(0) == other.numbered_after(0)
  claim identical(self, if is_same { old self } else { other.numbered_after(old @last_id) })

  if not @is_same_but_for_ids(other) { self = other.numbered_after(@last_id) }
}
