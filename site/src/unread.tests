import random
import test_tabs { BrowserTab, becomes_true, css, open_tab, role, wait }
import ./pages { enter, last_download, open_with, undo_button }

with test_tabs

fn open_damaged(text: Str) -> BrowserTab {
  tab = open_tab("/")
  tab.store(:local, "airline", text)
  tab.reload()
  tab
}

test "data that can't be read is kept through changes and reloads, until it's discarded" {
  damaged = `{"fleets": [`
  tab = open_damaged(damaged)
  expect tab.has_text(role(:alert), "couldn't be read")
  tab.click("Download it")
  expect last_download(tab) == damaged

  enter(tab, "Budget", "5000")
  tab.reload()
  tab.click("Fleets and parts")
  tab.click("Clear everything")
  tab.reload()
  tab.click("Download it")
  expect tab.downloads().map(file => file.text()) == [damaged, damaged]

  tab.click("Discard it")
  tab.click("Discard for good")
  tab.reload()
  expect tab.count(role(:alert)) == 0 and not tab.is_visible("Download it")
}

const damages = ["", "\u{feff}\{\"fleets\": [\r\n  \"Démarreur ✈\" \n", "\{}"]

type Step = damage | discard | decline | change | clear | undo | reload

fn warning_button(at: Int, which: Str) -> Text {
  css(".unread:nth-child({at + 1}) button:{which}-of-type")
}

fn download_all(tab: BrowserTab) -> List<Text> {
  var files = List<Text>()
  for at in 0..tab.count(css(".unread")) {
    // A download waits its turn if ten others have just begun.
    earlier = tab.downloads().size
    tab.click(warning_button(at, "first"))
    expect becomes_true(2s, () => tab.downloads().size > earlier)
    files.push(last_download(tab))
  }

  files
}

test "whatever happens, each text that couldn't be read can be downloaded until she discards it" {
  set_time_limit(5m)
  tab = open_damaged(damages[1])
  var kept = Set.of([Text(damages[1])])
  var dice = random.new(each(0..4))
  for number in 0..70 {
    (step, which) = (Step.all[dice.below(Step.all.size)], dice.below(damages.size))
    match step {
      :damage => {
        // This is another program's write, which may take the only copy of an earlier text.
        earlier = tab.stored(:local, "airline")
        copies = tab.stored_keys(:local).count(key => tab.stored(:local, key) == earlier)
        if earlier is some(text) and copies == 1 { _ = kept.swap_remove(text) }
        tab.store(:local, "airline", damages[which])
        kept.add(damages[which])
      }
      :discard | :decline => {
        at = download_all(tab).find(damages[which]) else continue
        tab.click(warning_button(at, "last"))
        tab.click(if step is :discard { "Discard for good" } else { "Cancel" })
        if step is :discard { _ = kept.swap_remove(damages[which]) }
      }
      :change => {
        tab.click("Plan")
        if tab.is_visible("Load the example") { tab.click("Load the example") }
        enter(tab, "Budget", "{number}")
      }
      :clear => {
        tab.click("Fleets and parts")
        tab.click("Clear everything")
      }
      :undo => if tab.is_enabled(undo_button) { tab.click(undo_button) }
      :reload => tab.reload()
    }

    expect download_all(tab).sorted() == kept.keys().sorted()
  }
}

test "Escape and Enter don't discard data that couldn't be read" {
  tab = open_damaged("\{damaged")
  for key in ["escape", "enter"] {
    tab.click("Discard it")
    tab.press(key)
    expect tab.count(css("dialog")) == 0 and download_all(tab) == ["\{damaged"]
  }
}

test "the warning only speaks of the example until there's been a change" {
  tab = open_damaged("\{damaged")
  expect tab.has_text(role(:alert), "(8 bytes) couldn't be read, so this is the example.")
  enter(tab, "Budget", "5000")
  expect tab.has_text(role(:alert), "couldn't be read. It's kept until you discard it.")
}

test "what an earlier version set aside can be downloaded, and discarding it keeps the airline" {
  tab = open_with()
  tab.store(:local, "airline.unread", "\{damaged")
  tab.reload()
  expect download_all(tab) == ["\{damaged"]
  tab.click("Discard it")
  tab.click("Discard for good")
  tab.reload()
  expect download_all(tab) == [] and tab.value("Budget") == "10,000"
}

test "data that couldn't be read is kept when there's no room to set it aside" {
  tab = open_damaged("\{damaged")
  tab.set_storage_full(true)
  enter(tab, "Budget", "5000")
  tab.reload()
  expect download_all(tab) == ["\{damaged"]
}

test "a discard takes only what was asked about, whatever another tab does meanwhile" {
  first = open_damaged("\{damaged")
  second = open_tab("/")
  first.click("Discard it")
  enter(second, "Budget", "5000")
  second.store(:local, "airline.unread.2", "\{later")
  wait(1s)
  first.click("Discard for good")
  wait(1s)
  for tab in [first, second] {
    expect download_all(tab) == ["\{later"] and tab.value("Budget") == "5,000"
  }
}
