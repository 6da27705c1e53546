import calls
import editing { Draft }
import form_state
import ./airline { Limits, Part }
import ./commands
import ./forms { FormButtons, FormDialog }
import ./limit_fields { LimitFields }
import ./workbook

var opened: Part? = none

pub fn open(part: Part) { @opened = part }

// This is drawn outside Plan, which goes if another tab leaves nothing to plan.
pub view OpenLimits() {
  if @opened is some(part) {
    <LimitsDialog part={workbook.latest_part(part)} on.close={@opened = none}/>
  }
}

// Edits a part's minimum and maximum stock.
view LimitsDialog(part: Part, on.close) {
  var draft = Draft.of(part.limits())

  fn save(change: calls.Edit<Limits>) {
    forms.submit(:at_the_end, () => commands.set_limits(part, form_state.typed(change)))
    on.close()
  }

  <FormDialog title="Limits for {part.name}" on.close={on.close()}>
    <form edits={edit @draft} key={part.id} on.submit={save(form)}>
      <p>
        "You own {part.owned.with_commas()}."
        if not part.has_fleet(workbook.fleets) { " No fleet uses this part, so it's never bought." }
      </p>
      <LimitFields minimum={edit @draft.minimum} maximum={edit @draft.maximum}/>
      <FormButtons save_label="Save limits" on.cancel={on.close()}/>
    </form>
  </FormDialog>
}
