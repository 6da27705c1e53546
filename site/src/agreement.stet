// What several plans have in common.

pub type Verdict = always | sometimes | not_at_all

// The fewest and the most units of a part that any of the plans buys.
pub data Agreement { fewest: Size, most: Size }

// `quantities` has what each plan buys of one part.
pub fn Agreement.of(quantities: [Size]) -> Agreement {
  // No plan is overbought by ordering the fewest, and no more could be ordered safely.
  claim every quantity in quantities { result.fewest <= quantity <= result.most }
  claim quantities.is_empty() or quantities.has(result.fewest) and quantities.has(result.most)

  claim (result.verdict() is :always)
    == (not quantities.is_empty() and quantities.all(it => it > 0))
  claim (result.verdict() is :not_at_all) == quantities.all(it => it == 0)

  Agreement { fewest: quantities.min() else 0, most: quantities.max() else 0 }
}

pub fn Agreement.verdict(self) -> Verdict {
  if @fewest > 0 { :always } else if @most > 0 { :sometimes } else { :not_at_all }
}

expect Agreement.of([3, 1, 2]) == Agreement { fewest: 1, most: 3 }
expect Agreement.of([3, 1]).verdict() == :always
expect Agreement.of([3, 0]).verdict() == :sometimes
expect Agreement.of([0, 0]).verdict() == :not_at_all
