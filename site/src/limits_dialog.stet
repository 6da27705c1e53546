import calls
import editing { Draft }
import form_state
import widgets/dialog
import ./airline { Limits, Part }
import ./commands
import ./limit_fields { LimitFields }
import ./workbook

var opened: Part? = none

pub fn open(part: Part) { @opened = part }

// This is drawn outside Plan, which goes if another tab leaves nothing to plan.
pub view OpenLimits() {
  if @opened is some(part) {
    <LimitsDialog part={workbook.latest_part(part)} on.close={@opened = none}/>
  }
}

// Edits a part's minimum and maximum stock.
view LimitsDialog(part: Part, on.close) {
  var draft = Draft.of(part.limits())

  // Taking an Edit has the form stop and show what has been changed elsewhere since it opened.
  fn save(change: calls.Edit<Limits>) {
    commands.set_limits(part, form_state.typed(change)) catch refusal {
      fail calls.invalid(refusal.explain())
    }

    on.close()
  }

  <dialog.AlertDialog aria-label="Limits for {part.name}" on.close={on.close()}>
    <h2>"Limits for {part.name}"</h2>
    <form edits={edit @draft} key={part.id} on.submit={save(form)}>
      <p>
        "You own {part.owned.with_commas()}."
        if not part.has_fleet(workbook.fleets) { " No fleet uses this part, so it's never bought." }
      </p>
      <LimitFields minimum={edit @draft.minimum} maximum={edit @draft.maximum}/>
      <footer>
        <button type="button" on.click={on.close()}>"Cancel"</button>
        <button class="primary">"Save limits"</button>
      </footer>
    </form>
  </dialog.AlertDialog>
}
