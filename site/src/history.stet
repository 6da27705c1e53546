// Undo and Redo. Every change to the workbook goes through `change`, which makes it a step.
import extra/undo
import widgets/toasts
import ./airline { Airline }
import ./refusal { Refusal }
import ./workbook

// A slider's movements are undone together, until it has rested for this long.
const slider_rest = 1s

pub type Slider = budget | weight(fleet_id: Int)

type Direction = back | forward

var steps = undo.History<Airline>.new(max_steps: 100)
var last_slide: (Slider, Moment)? = none

pub live can_undo = @steps.can_undo()
pub live can_redo = @steps.can_redo()

// Returns whether anything changed.
pub fn change(
  make_change: pure fn(edit Airline) fails Refusal,
  slider: Slider? = none,
) -> ignorable Bool fails Refusal {
  before = workbook.save(make_change) else return false

  now = Clock.now()
  is_same_slide = @last_slide is some((last, at)) and slider == last and now - at < slider_rest
  if not is_same_slide { @steps.record(before) }
  end_step()
  @last_slide = slider.map(moved => (moved, now))
  true
}

// Tells of the change that has just been made, in a toast that can undo it.
pub action show_with_undo(message: Text) {
  restart if running

  if await toasts.show_with_button(message, "Undo") { go(:back) }
}

// A toast's Undo is for the latest step, so it goes once that's no longer the one that it names.
fn end_step() {
  show_with_undo.stop()
  @last_slide = none
}

// Another tab has saved, and going back from here would erase its work.
pub fn forget() {
  @steps.clear()
  end_step()
}

pub fn undo_step() {
  end_step()
  go(:back)
}

pub fn redo_step() {
  end_step()
  go(:forward)
}

fn go(direction: Direction) {
  // If this finds another tab's save, the steps are forgotten and there's nowhere to go.
  var version = workbook.newest()
  has_moved = match direction {
    :back => @steps.undo(edit version)
    :forward => @steps.redo(edit version)
  }

  if has_moved { workbook.restore(version) }
}
