import calls
import editing { Draft }
import form_state
import ./airline { Fleet }
import ./commands
import ./forms { FormButtons, FormDialog }

// Edits a fleet, or adds one if it's given none.
pub view FleetDialog(fleet: Fleet?, on.close) {
  var draft = Draft.of(fleet)

  fn save(entered: Fleet) {
    trimmed = Fleet { ..entered, name: entered.name.trim() }
    forms.submit(:under_its_field, () => commands.save_fleet(trimmed))
    on.close()
  }

  fn update(change: calls.Edit<Fleet>) { save(form_state.typed(change)) }

  <FormDialog
    title={if fleet is none { "Add a fleet" } else { "Edit fleet" }}
    on.close={on.close()}
  >
    <form
      edits={edit @draft}
      key={fleet?.id}
      on.submit={if fleet is none { save(form) } else { update(form) }}
    >
      <label>"Name" <input autocomplete="off" value={edit @draft.name}/></label>
      <div class="field-pair">
        <div>
          <label>"Aircraft" <input inputmode="numeric" value={edit @draft.aircraft}/></label>
        </div>
        <div>
          <label>
            "Hours each flies a year"
            <input inputmode="numeric" value={edit @draft.hours}/>
          </label>
        </div>
      </div>
      <FormButtons save_label="Save fleet" on.cancel={on.close()}/>
    </form>
  </FormDialog>
}
