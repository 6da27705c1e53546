// Builds the shopping list, one unit at a time.
import ./money { Charge, Funds, Price, Usd }

// Seconds of waiting a year.
pub type Saving = Int where 0 <= it <= 900_000_000

// There's always some chance that one more spare would be used, so the list has to stop somewhere.
// It leaves out any that would prevent less than a minute of waiting a year, among the fleets that
// have any weight.
pub const least_saving = 60

// The yearly hours of the fleets that use a part, by which its waiting is divided. `counted` has
// only those of fleets that have any weight, and `weighted` has each fleet's times its weight.
pub data Flying { all: Int, counted: Int, weighted: Int } where all > 0 and weighted >= 0

// A part that could be bought. `savings[n]` is what one more spare prevents when n are in stock,
// for all the fleets that use it. `minimum` and `maximum` count what's owned plus what's bought.
pub data Candidate {
  price: Price,
  owned: Size,
  savings: List<Saving>,
  flying: Flying,
  minimum: Size = 0,
  maximum: Size? = none,
}

// One unit on the list. `part` is its candidate's position, and `held` is how many were in stock
// just before it was bought. `saving` is weighted, and rounded down. `spent` is the cost of the
// list up to and including it, with the delivery charge. A required unit is one that brings its
// part up to its minimum.
pub data Purchase {
  part: Size,
  held: Size,
  price: Price,
  saving: Saving,
  spent: Usd,
  is_required: Bool = false,
}

const million = 1_000_000

// The next unit of a part. The weighted waiting that it prevents for each cent is `gain / outlay`,
// and `rough` is that in whole millionths.
type NextUnit {
  held: Size,
  price: Price,
  has_room: Bool,
  is_required: Bool,
  qualifies: Bool,
  gain: Int,
  outlay: Int,
  rough: Int,
}
  claim @outlay > 0 and @rough * @outlay <= @gain * million < (@rough + 1) * @outlay

fn Candidate.next_unit(self, held: Size) -> NextUnit {
  saving: Int = @savings.get(held) else 0
  (gain, outlay) = (saving * @flying.weighted, @price.units * @flying.all)
  NextUnit {
    held,
    price: @price,
    has_room: not (@maximum is some(maximum) and held >= maximum),
    is_required: held < @minimum,
    qualifies: saving * @flying.counted >= least_saving * @flying.all,
    gain,
    outlay,
    rough: Int(i128(gain) * million / outlay),
  }
}

// While any part is short of its minimum, only required units are open.
fn NextUnit.is_open(self, money_left: Usd, is_short: Bool) -> Bool {
  @price <= money_left and (if is_short { @is_required } else { @qualifies }) and @has_room
}

// This is exact, since any rounding would let the size of the weights settle a close call.
fn NextUnit.beats(self, other: NextUnit) -> Bool {
  claim result == (@gain * other.outlay > other.gain * @outlay)

  // Products this large are slow in a browser, and are seldom needed.
  if @rough != other.rough { return @rough > other.rough }
  if @outlay == other.outlay { return @gain > other.gain }
  i128(@gain) * other.outlay > i128(other.gain) * @outlay
}

// Of units that are equally good, the first is taken.
fn best_unit(next_units: [NextUnit], money_left: Usd, is_short: Bool) -> Size? {
  claim (result is none) == next_units.all(unit => not unit.is_open(money_left, is_short))
  claim if result is some(best) {
    best < next_units.size
      and next_units[best].is_open(money_left, is_short)
      and next_units.all(
        unit => not (unit.is_open(money_left, is_short) and unit.beats(next_units[best]))
      )
      and next_units[..best].all(
        unit => not unit.is_open(money_left, is_short) or next_units[best].beats(unit)
      )
  }

  var best: Size? = none
  for at, unit in next_units {
    if not unit.is_open(money_left, is_short) { continue }
    if best is some(leader) and not unit.beats(next_units[leader]) { continue }
    best = at
  }

  best
}

spec fn cost_of(list: [Purchase]) -> Int { list.sum(purchase => purchase.price.units) }

// A part's stock counts both what's owned and what's on the list.
spec fn stock_after(list: [Purchase], parts: [Candidate], part: Int) -> Int {
  parts[part].owned + list.count(purchase => purchase.part == part)
}

spec fn next_saving(list: [Purchase], parts: [Candidate], part: Int) -> Int {
  parts[part].savings.get(stock_after(list, parts, part)) else 0
}

spec fn next_qualifies(list: [Purchase], parts: [Candidate], part: Int) -> Bool {
  next_saving(list, parts, part) * parts[part].flying.counted
    >= least_saving * parts[part].flying.all
}

pub spec fn next_gain(list: [Purchase], parts: [Candidate], part: Int) -> Int {
  next_saving(list, parts, part) * parts[part].flying.weighted
}

pub spec fn outlay_for(part: Candidate) -> Int { part.price.units * part.flying.all }

pub spec fn next_is_required(list: [Purchase], parts: [Candidate], part: Int) -> Bool {
  stock_after(list, parts, part) < parts[part].minimum
}

pub spec fn is_any_short(list: [Purchase], parts: [Candidate]) -> Bool {
  any part in 0..parts.size { next_is_required(list, parts, part) }
}

spec fn next_has_room(list: [Purchase], parts: [Candidate], part: Int) -> Bool {
  if parts[part].maximum is some(maximum) { stock_after(list, parts, part) < maximum } else { true }
}

// Whether one more unit of a part is called for, is within its maximum, and could be afforded.
pub spec fn could_add(
  list: [Purchase],
  parts: [Candidate],
  part: Int,
  budget: Funds,
  charge: Charge,
) -> Bool {
  (next_is_required(list, parts, part)
      or not is_any_short(list, parts) and next_qualifies(list, parts, part))
    and next_has_room(list, parts, part)
    and charge.units + cost_of(list) + parts[part].price.units <= budget.units
}

// Whether `next` is the right unit to add to the list, and says the right things about itself.
pub spec fn is_best_next(
  next: Purchase,
  list: [Purchase],
  parts: [Candidate],
  budget: Funds,
  charge: Charge,
) -> Bool {
  next.part < parts.size
    and could_add(list, parts, next.part, budget, charge)
    and next.held == stock_after(list, parts, next.part)
    and next.is_required == next_is_required(list, parts, next.part)
    and next.price == parts[next.part].price
    and next.saving == next_gain(list, parts, next.part) / parts[next.part].flying.all
    and next.spent.units == charge.units + cost_of(list) + next.price.units
    and every rival in 0..parts.size {
      if could_add(list, parts, rival, budget, charge) {
        lead = next_gain(list, parts, next.part) * outlay_for(parts[rival])
          - next_gain(list, parts, rival) * outlay_for(parts[next.part])
        lead > 0 or lead == 0 and next.part <= rival
      }
    }
}

pub fn shop(parts: [Candidate], budget: Funds, charge: Charge) -> List<Purchase> {
  // The list never exceeds the budget, even with its delivery.
  claim result.is_empty() or charge.units + cost_of(result) <= budget.units

  // Each unit prevents the most waiting for its price, of all those that could be added.
  // A tie goes to the part that's listed first.
  claim every step in 0..result.size {
    is_best_next(result[step], result[..step], parts, budget, charge)
  }

  // The list only ends when there's none that could be added.
  claim every part in 0..parts.size { not could_add(result, parts, part, budget, charge) }

  var next_units = parts.map(part => part.next_unit(part.owned))

  // No spare can be had without the delivery, so that comes out of the budget first.
  var list = List<Purchase>(), spent: Usd = charge
  var is_short = next_units.any(unit => unit.is_required)
  while best_unit(next_units, budget - spent, is_short) is some(part) {
    invariant spent.units == charge.units + cost_of(list) and (list.is_empty() or spent <= budget)
    invariant next_units.size == parts.size
    invariant is_short == is_any_short(list, parts)
    invariant every at, unit in next_units {
      unit.held == stock_after(list, parts, at)
        and unit.price == parts[at].price
        and unit.has_room == next_has_room(list, parts, at)
        and unit.is_required == next_is_required(list, parts, at)
        and unit.qualifies == next_qualifies(list, parts, at)
        and unit.gain == next_gain(list, parts, at)
        and unit.outlay == outlay_for(parts[at])
    }

    // The prover can do without this, but it says why the finished list is right.
    invariant every step in 0..list.size {
      is_best_next(list[step], list[..step], parts, budget, charge)
    }

    NextUnit { held, price, gain, is_required, .. } = next_units[part]
    saving = Saving(gain / parts[part].flying.all)
    spent += price
    list.push(Purchase { part, held, price, saving, spent, is_required })
    next_units[part] = parts[part].next_unit(held + 1)
    if is_short { is_short = next_units.any(unit => unit.is_required) }
  }

  list
}
