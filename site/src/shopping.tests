import ./money { Budget }

fn part(price: Price, savings: List<Saving>, owned: Size = 0) -> Candidate {
  Candidate { price, owned, savings, flying: Flying { all: 1, counted: 1, weighted: 1 } }
}

fn parts_bought(parts: [Candidate], budget: Budget, charge: Charge = 0) -> List<Int> {
  shop(parts, budget, charge).map(purchase => Int(purchase.part))
}

test "forty valves or one generator, whichever prevents more for the money" {
  valves = part(100, List.filled(40, 1000))
  expect parts_bought([part(4000, [39_000]), valves], 4000) == List.filled(40, 1)
  expect parts_bought([part(4000, [41_000]), valves], 4000) == [0]
}

test "parts take turns as each one's next spare matters less" {
  expect parts_bought([part(10, [900, 500, 100]), part(20, [1400, 600])], 1000) == [0, 1, 0, 1, 0]
}

test "when the best buy doesn't fit, the money goes to the next best" {
  parts = [part(4000, [90_000]), part(100, [1000, 900, 800])]
  expect parts_bought(parts, 250) == [1, 1]
  expect parts_bought(parts, 3999.99) == [1, 1, 1]
  expect parts_bought(parts, 4100) == [0, 1]
}

test "stock that's owned has already prevented the worst of the waiting" {
  list = shop([part(10, [900, 500, 100], owned: 2), part(10, [300])], 10, 0)
  expect list == [Purchase { part: 1, held: 0, price: 10, saving: 300, spent: 10 }]
  expect parts_bought([part(10, [900], owned: 5)], 1000) == []
}

test "a tie goes to the part that's listed first" {
  expect parts_bought([part(20, [200]), part(10, [100])], 20) == [0]
}

test "money isn't spent on a spare that prevents under a minute a year" {
  expect parts_bought([part(1, [60, 59])], 1000) == [0]
}

test "toward the minute, a fleet counts once if it has any weight, and otherwise not at all" {
  // A quarter of the flying is by a fleet that has some weight.
  flying = Flying { all: 4, counted: 1, weighted: each(1, 10) }
  expect parts_bought([Candidate { ..part(1, [240, 239]), flying }], 1000) == [0]
}

test "nothing is bought with no money or no parts" {
  expect parts_bought([part(0.01, [900])], 0) == []
  expect parts_bought([], 1000) == []
}

test "a spare is only bought if its delivery fits too" {
  parts = [part(100, [1000, 900])]
  expect parts_bought(parts, 250, charge: 50) == [0, 0]
  expect parts_bought(parts, 250, charge: 50.01) == [0]
  expect parts_bought(parts, 250, charge: each(150.01, 1_000_000)) == []
}

// With the charge in its price, the first spare would be the costly one.
test "spares are ranked by their own prices, and the money spent includes the charge" {
  list = shop([part(4000, [39_000]), part(100, [1000])], 10_000, 5000)
  expect list.map(it => (Int(it.part), it.price, it.spent)) == [(1, 100, 5100), (0, 4000, 9100)]
}

type Small = Int where 1 <= it <= 12

// A part whose every spare prevents no more than the one before, as a real one's does.
fn small_part(dollars: Small, hundreds: [Small]) -> Candidate {
  price = Price.of(Usd.units(dollars * 100)) else panic("that's a price")
  part(price, hundreds.sorted().reversed().map(count => Saving(count * 100)))
}

// The most that any choice of units could prevent, found by trying them all.
fn best_possible(parts: [Candidate], money: Usd) -> Int {
  first = parts.first() else return 0
  var best = 0
  for units in 0..=first.savings.size {
    if first.price * units > money { break }
    rest = best_possible(parts[1..], money - first.price * units)
    best = max(best, first.savings[..units].sum() + rest)
  }

  best
}

test "until a part doesn't fit, no other list prevents more for the same money" (
  drawn: [(Small, [Small; 3]); 3],
) {
  parts = drawn.map(((dollars, hundreds)) => small_part(dollars, hundreds))
  var prevented = 0
  for purchase in shop(parts, 1000, 0) {
    prevented += purchase.saving
    expect prevented == best_possible(parts, purchase.spent)
  }
}

test "a list falls short of the best by less than the first unit that didn't fit" (
  drawn: [(Small, [Small; 3]); 3],
) {
  parts = drawn.map(((dollars, hundreds)) => small_part(dollars, hundreds))
  without_budget = shop(parts, 1000, 0)
  for dollars in 0..60 {
    budget = Budget.of(Usd.units(dollars * 100)) else panic("that's a budget")
    list = shop(parts, budget, 0)
    fitting = without_budget.count(purchase => purchase.spent <= budget)

    // The chart, and the marks on the top-ups, rely on this.
    expect list[..fitting] == without_budget[..fitting]

    missed = without_budget.get(fitting) else break
    expect best_possible(parts, budget) - list.sum(purchase => purchase.saving) < missed.saving
  }
}

test "spares that each prevent under a minute are left out, even if they'd add up to more" {
  parts = [part(3, [60]), part(1, [59, 59, 59])]
  expect parts_bought(parts, 3) == [0] and best_possible(parts, 3) == 177
}

test "a larger budget never prevents less" (drawn: [(Small, [Small; 3]); 3]) {
  parts = drawn.map(((dollars, hundreds)) => small_part(dollars, hundreds))
  var before = 0
  for dollars in 0..60 {
    budget = Budget.of(Usd.units(dollars * 100)) else panic("that's a budget")
    prevented = shop(parts, budget, 0).sum(purchase => purchase.saving)
    expect prevented >= before
    before = prevented
  }
}
