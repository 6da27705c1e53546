import calls
import editing { Draft }
import form_state
import ./airline { Part }
import ./commands
import ./forms { FormButtons, FormDialog }
import ./limit_fields { LimitFields }
import ./part_preview { PartPreview }
import ./show
import ./workbook

// Edits a part, or adds one if it's given none.
pub view PartDialog(part: Part?, on.close) {
  var draft = Draft.of(part)

  // The name and the price make no difference to a forecast.
  fn part_so_far() -> Part? {
    Part {
      name: "Preview",
      price: 1,
      failure_rate: try @draft.failure_rate.value(),
      repair_days: try @draft.repair_days.value(),
      owned: @draft.owned.value() else 0,
      fleets: @draft.fleets.value() else [],
    }
  }

  fn save(entered: Part) {
    trimmed = Part { ..entered, name: entered.name.trim() }
    forms.submit(:under_its_field, () => commands.save_part(trimmed))
    on.close()
  }

  fn update(change: calls.Edit<Part>) { save(form_state.typed(change)) }

  <FormDialog title={if part is none { "Add a part" } else { "Edit part" }} on.close={on.close()}>
    <form
      edits={edit @draft}
      key={part?.id}
      on.submit={if part is none { save(form) } else { update(form) }}
    >
      <label>"Name" <input autocomplete="off" value={edit @draft.name}/></label>
      <div class="field-pair">
        <div>
          <label>"Price in dollars" <input inputmode="decimal" value={edit @draft.price}/></label>
        </div>
        <div>
          <label>
            "Spares already owned"
            <input inputmode="numeric" aria-describedby="owned-hint" value={edit @draft.owned}/>
            <small id="owned-hint" aria-hidden="true">"Count any that are away for repair."</small>
          </label>
        </div>
      </div>
      <div class="field-pair">
        <div>
          <label>
            "Failures per 1,000 flight hours"
            <input
              inputmode="decimal"
              aria-describedby="rate-hint"
              value={edit @draft.failure_rate}
            />
            <small id="rate-hint" aria-hidden="true">
              "On one aircraft, however many it has fitted."
            </small>
          </label>
        </div>
        <div>
          <label>
            "Days to repair" <input inputmode="numeric" value={edit @draft.repair_days}/>
          </label>
        </div>
      </div>
      <LimitFields minimum={edit @draft.minimum} maximum={edit @draft.maximum}/>
      <fieldset name="fleets">
        <legend>"Fleets that use it"</legend>
        <div class="row">
          if workbook.fleets.is_empty() { <span class="muted">"There are no fleets now."</span> }
          for at, fleet in workbook.fleets {
            <label class="fleet-{show.color_of(at)}">
              <input type="checkbox" value={fleet.id} checked={edit @draft.fleets}/>
              <span class="swatched">{fleet.name}</span>
            </label>
          }
        </div>
      </fieldset>
      <PartPreview part={part_so_far()}/>
      <FormButtons save_label="Save part" on.cancel={on.close()}/>
    </form>
  </FormDialog>
}
