// How much waiting a part causes in a year, for each number of spares that could be in stock.
import ./poisson { PartOfYear }

// Item n is the waiting, in seconds a year, with n spares. With more than are listed, there's none.
pub type Shortage { waiting: List<Int> }
  claim every stock in 0..@waiting.size { @waiting[stock] >= 0 }
  claim every more in 0..@waiting.size {
    every fewer in 0..more { @waiting[more] <= @waiting[fewer] }
  }

// The seconds a year for which more than `stock` units are in repair, so that an aircraft waits.
spec fn time_short(spells: [PartOfYear], stock: Int) -> Int {
  spells[min(stock + 1, spells.size)..].sum()
}

// `spells[n]` is how much of the year has exactly n units in repair.
pub fn Shortage.of(spells: [PartOfYear]) -> Shortage {
  // One more spare gets one aircraft going whenever the stock would have run out without it.
  claim every stock in 0..spells.size {
    result.prevented_by_next(stock) == time_short(spells, stock)
  }

  claim result.waiting_with(spells.size) == 0

  // So no spare prevents more than the one before it.
  claim every stock in 1..spells.size {
    result.prevented_by_next(stock) <= result.prevented_by_next(stock - 1)
  }

  var waiting = List.filled(spells.size, 0), short = 0, total = 0
  for stock in reverse 0..spells.size {
    invariant short == spells[stock..].sum()
    invariant waiting.size == spells.size and total == (waiting.get(stock) else 0)
    invariant every later in stock..spells.size {
      waiting[later] == (waiting.get(later + 1) else 0) + time_short(spells, later)
    }

    total += short
    waiting[stock] = total
    short += spells[stock]
  }

  Shortage { waiting }
}

// The waiting in seconds a year, added up over all the aircraft that wait.
pub fn Shortage.waiting_with(self, stock: Size) -> Int {
  claim result >= 0

  @waiting.get(stock) else 0
}

// The waiting that one more spare would prevent.
pub fn Shortage.prevented_by_next(self, stock: Size) -> Int {
  claim result >= 0
  claim every more: Size {
    if more == stock + 1 { result == @waiting_with(stock) - @waiting_with(more) }
  }

  if stock >= @waiting.size { return 0 }
  @waiting_with(stock) - @waiting_with(stock + 1)
}

// A stock that's large enough for there to be no waiting at all.
pub fn Shortage.ample_stock(self) -> Size {
  claim @waiting_with(result) == 0

  @waiting.size
}

pub proof fn more_spares_never_wait_longer(shortage: Shortage, fewer: Size, more: Size) {
  require fewer <= more
  claim shortage.waiting_with(more) <= shortage.waiting_with(fewer)
}
