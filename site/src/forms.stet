// What the forms for a fleet, a part and a part's limits have in common.
//
// Each form has its own <form> tag, since that has to be in the view that holds its draft. One that
// edits a record reads a `calls.Edit`, which has it stop and show what has been changed elsewhere
// since it opened.
import calls
import widgets/dialog
import ./refusal { Refusal }

// A stray click outside mustn't throw away a form that's half filled.
pub view FormDialog(title: Str, children: view(), on.close) {
  <dialog.AlertDialog aria-label={title} on.close={on.close()}>
    <h2>{title}</h2>
    children()
  </dialog.AlertDialog>
}

pub view FormButtons(save_label: Str, on.cancel) {
  <footer>
    <button type="button" on.click={on.cancel()}>"Cancel"</button>
    <button class="primary">{save_label}</button>
  </footer>
}

// Where a form shows a refusal. One that's about no single field always goes at the end.
pub type Place = under_its_field | at_the_end

// Runs a form's command. If that's refused, this fails, so the form stays open and shows why.
pub fn submit(place: Place, command: fn() fails Refusal) {
  command() catch refused {
    field = if place == :under_its_field { field_at_fault(refused) } else { none }
    fail calls.invalid(refused.explain(), field: field)
  }
}

// The field of a part's or a fleet's form that's at fault, if there's just one.
fn field_at_fault(refused: Refusal) -> Str? {
  match refused {
    :fleet_name_taken(_) | :part_name_taken(_) | :semicolon_in_fleet_name => "name"
    :minimum_above_maximum(_, _) | :minimums_too_high => "minimum"
    :no_fleet => "fleets"
    :too_many_fleets | :too_many_parts | :too_much_in_repair | :mixed_up_ids => none
  }
}

// A list's form, which may be open to add a record or to edit one.
pub type FormState<T> = closed | adding | editing(T)

// Draws the form while it's open, with the record that it was opened for, or none for a new one.
pub view OpenForm<T: Owned + Copy>(state: FormState<T>, form_for: view(T?)) {
  match state {
    :closed => {}
    :adding => form_for(none)
    :editing(opened) => form_for(opened)
  }
}
