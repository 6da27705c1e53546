// Buttons for moving all the data in and out of the page, and for starting over.
import icons { Icon }
import uploads { FileButton }
import ./replacing
import ./transfers

pub view DataPanel() {
  <section class="panel">
    <hgroup>
      <h2>"Your data"</h2>
      <p>
        "It's kept in this browser, and isn't sent anywhere. To bring in many parts, export these as a pattern. An imported row updates the part that has its name."
      </p>
    </hgroup>
    <div class="row">
      <FileButton
        accept=".csv,.tsv,.txt"
        multiple={false}
        on.files={for file in value { transfers.import_parts(file) }}
      >
        <Icon name={icons.upload}/>
        "Import parts from CSV"
      </FileButton>
      <button on.click={transfers.download_parts()}>
        <Icon name={icons.download}/>"Export parts"
      </button>
      <FileButton
        accept=".json"
        multiple={false}
        on.files={for file in value { transfers.open_backup(file) }}
      >
        <Icon name={icons.folder_open}/>
        "Open a backup"
      </FileButton>
      <button on.click={transfers.download_backup()}>
        <Icon name={icons.save}/>"Save a backup"
      </button>
      <button class="ghost end" on.click={replacing.load_example()}>"Load the example"</button>
      <button class="ghost danger" on.click={replacing.clear()}>"Clear everything"</button>
    </div>
  </section>
}
