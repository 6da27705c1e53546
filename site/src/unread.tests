import test_tabs { BrowserTab, css, open_tab, role }
import ./pages { enter, last_download }

with test_tabs

fn open_damaged(text: Str) -> BrowserTab {
  tab = open_tab("/")
  tab.store(:local, "airline", text)
  tab.reload()
  tab
}

test "data that can't be read is offered through changes and reloads, until it's discarded" {
  damaged = `{"fleets": [`
  tab = open_damaged(damaged)
  expect tab.has_text(role(:alert), "couldn't be read")
  tab.click("Download it")
  expect last_download(tab) == damaged

  enter(tab, "Budget", "5000")
  tab.reload()
  tab.click("Fleets and parts")
  tab.click("Clear everything")
  tab.reload()
  tab.click("Download it")
  expect tab.downloads().map(file => file.text()) == [damaged, damaged]

  tab.click("Discard it")
  tab.click("Discard for good")
  tab.reload()
  expect tab.count(role(:alert)) == 0 and not tab.is_visible("Download it")
}
