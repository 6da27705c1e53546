// The saved weightings as buttons, and a form that saves the current one.
import ./airline { Name }
import ./commands
import ./names { is_same_name }
import ./workbook

// The form comes and goes as the sliders move, so the name is kept outside it.
var typed = ""

pub view WeightingPicker() {
  <section class="weightings" tabindex="-1">
    <h2>"Saved weightings"</h2>
    if not workbook.weightings.is_empty() {
      <div class="chips">
        for weighting in workbook.weightings {
          <button
            class="small"
            aria-pressed={workbook.is_using(weighting)}
            on.click={commands.use_weighting(weighting)}
          >
            {weighting.name}
          </button>
        }
      </div>
    }
    if not workbook.weightings.any(weighting => workbook.is_using(weighting)) { <SaveForm/> }
  </section>
}

view SaveForm() {
  live name = Name.of(@typed.trim())
  live is_taken = workbook.weightings.any(it => is_same_name(it.name, @typed))

  fn save() {
    commands.save_weighting(@name else return)
    @typed = ""
  }

  <form on.submit={save()}>
    <input
      aria-label="Name for these weights"
      placeholder="Name these weights"
      autocomplete="off"
      maxlength={airline.max_name_length}
      value={edit @typed}
    />
    <button class="primary" disabled={@name is none}>
      if @is_taken { "Replace" } else { "Save" }
    </button>
  </form>
}
