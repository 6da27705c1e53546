// Saved data that the page couldn't read, which it keeps for download until the buyer discards it.
//
// The workbook's slot leaves such a text where it is until the next save. It then copies it to
// "airline.unread", or "airline.unread.2" and so on, and doesn't save unless there's room for that.
import browser
import storage
import widgets/dialog
import ./airline { Airline }
import ./workbook { storage_key }

var texts = find_texts()

live other_tabs = storage.watch(storage_key, on.outside_change: look_again())

fn look_again() { @texts = find_texts() }

// Each key that holds such a text, with the text.
fn find_entries() -> List<(Text, Text)> {
  Storage.keys(:local).filter_map(key => {
    text = try Storage.get(:local, key)
    is_unread = key.starts_with("{storage_key}.unread")
      or key == storage_key and Airline.from_json(text) is none
    if is_unread { some((key, text)) } else { none }
  })
}

// They're sorted, so that they keep their places when the slot moves one.
fn find_texts() -> List<Text> { Set.of(find_entries().map(entry => entry.1)).keys().sorted() }

pub fn discard(text: Str) {
  for (key, found) in find_entries() {
    if found == text { _ = Storage.set(:local, key, none) }
  }

  look_again()
}

action ask_to_discard(text: Text) {
  skip if running

  is_sure = await dialog.confirm(
    "Discard the data that couldn't be read?",
    detail: "This can't be undone. Download it first if you may want it.",
    accept: "Discard for good",
    is_destructive: true,
  )

  if is_sure { discard(text) }
}

pub view UnreadWarnings() {
  <div>
    for text in @texts {
      <div class="alert warning unread" role="alert">
        <span>
          "What this browser had saved ({text.size.with_noun("byte")}) couldn't be read"
          if workbook.is_unreadable { ", so this is the example" }
          ". It's kept until you discard it."
        </span>
        <button class="small" on.click={Files.download(File([text], "spares-unread.txt"))}>
          "Download it"
        </button>
        <button class="small" on.click={ask_to_discard(text)}>"Discard it"</button>
      </div>
    }
  </div>
}
