import calls
import editing { Draft }
import form_state
import widgets/dialog
import ./airline { Fleet }
import ./commands
import ./forms

// Edits a fleet, or adds one if it's given none.
pub view FleetDialog(fleet: Fleet?, on.close) {
  var draft = Draft.of(fleet)
  live title = if fleet is none { "Add a fleet" } else { "Edit fleet" }

  fn save(entered: Fleet) {
    commands.save_fleet(Fleet { ..entered, name: entered.name.trim() }) catch refusal {
      fail calls.invalid(refusal.explain(), field: forms.field_at_fault(refusal))
    }

    on.close()
  }

  // Taking an Edit has the form stop and show what has been changed elsewhere since it opened.
  fn update(change: calls.Edit<Fleet>) { save(form_state.typed(change)) }

  // A stray click outside mustn't throw away a form that's half filled.
  <dialog.AlertDialog aria-label={@title} on.close={on.close()}>
    <h2>{@title}</h2>
    <form
      edits={edit @draft}
      key={fleet?.id}
      on.submit={if fleet is none { save(form) } else { update(form) }}
    >
      <label>"Name" <input autocomplete="off" value={edit @draft.name}/></label>
      <div class="field-pair">
        <div>
          <label>"Aircraft" <input inputmode="numeric" value={edit @draft.aircraft}/></label>
        </div>
        <div>
          <label>
            "Hours each flies a year"
            <input inputmode="numeric" value={edit @draft.hours}/>
          </label>
        </div>
      </div>
      <footer>
        <button type="button" on.click={on.close()}>"Cancel"</button>
        <button class="primary">"Save fleet"</button>
      </footer>
    </form>
  </dialog.AlertDialog>
}
