// Replacing the whole airline, and the question that comes before that.
import widgets/toasts
import ./airline { Airline }
import ./example { example_airline, is_example }
import ./history
import ./workbook

// An airline to put in place of this one, with what to ask before that and what to say after it.
pub data Replacement { airline: Airline, question: Text, report: Text }

// The replacement that the buyer is being asked about.
pub var proposed: Replacement? = none

pub fn open_backup(restored: Airline, name: Str) {
  propose(Replacement { airline: restored, question: "Open “{name}”?", report: "Opened “{name}”." })
}

pub fn load_example() {
  propose(Replacement {
    airline: example_airline,
    question: "Load the example?",
    report: "Loaded the example.",
  })
}

pub fn clear() {
  propose(Replacement {
    airline: Airline {},
    question: "Clear everything?",
    report: "Cleared everything.",
  })
}

// Asks first, unless the buyer has no airline of her own to lose.
fn propose(replacement: Replacement) {
  current = workbook.newest()
  if current.is_empty() or is_example(current) {
    carry_out(replacement)
  } else {
    @proposed = replacement
  }
}

pub fn accept() {
  if @proposed.take() is some(replacement) { carry_out(replacement) }
}

pub fn cancel() { @proposed = none }

fn carry_out(replacement: Replacement) {
  if history.change(it => it.replace_with(replacement.airline)) {
    history.show_with_undo(replacement.report)
  } else {
    toasts.show(replacement.report)
  }
}
