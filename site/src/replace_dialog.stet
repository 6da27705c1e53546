// The question that comes before the whole airline is replaced.
import icons { Icon }
import widgets/dialog
import ./replacing
import ./transfers
import ./workbook

pub view ReplaceDialog() {
  replacement = replacing.proposed else return

  // These follow the saved airline, which another tab may change while the question is open.
  fleets = workbook.fleets.size.with_noun("fleet")
  parts = workbook.parts.size.with_noun("part")
  weightings = workbook.weightings.size.with_noun("weighting")

  <dialog.AlertDialog
    aria-label={replacement.question}
    aria-describedby="what-would-go"
    on.close={replacing.cancel()}
  >
    <h2>{replacement.question}</h2>
    <p id="what-would-go">
      "Your {fleets}, {parts} and {weightings} would go. Undo can bring them back, but not after a reload."
    </p>
    <footer>
      <button on.click={transfers.download_backup()}>
        <Icon name={icons.save}/>"Save a backup"
      </button>
      // The focus starts here, so that Enter alone doesn't go on.
      <button autofocus on.click={replacing.cancel()}>"Cancel"</button>
      <button class="primary danger" on.click={replacing.accept()}>"Go on"</button>
    </footer>
  </dialog.AlertDialog>
}
