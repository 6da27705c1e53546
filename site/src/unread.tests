import test_tabs { BrowserTab, css, open_tab, role }
import ./pages { enter, last_download }

with test_tabs

fn open_damaged(text: Str) -> BrowserTab {
  tab = open_tab("/")
  tab.store(:local, "airline", text)
  tab.reload()
  tab
}

test "data that can't be read is offered through changes and reloads, until it's discarded" {
  damaged = `{"fleets": [`
  tab = open_damaged(damaged)
  expect tab.has_text(role(:alert), "couldn't be read")
  tab.click("Download it")
  expect last_download(tab) == damaged

  enter(tab, "Budget", "5000")
  tab.reload()
  tab.click("Fleets and parts")
  tab.click("Clear everything")
  tab.reload()
  tab.click("Download it")
  expect tab.downloads().map(file => file.text()) == [damaged, damaged]

  tab.click("Discard it")
  tab.click("Discard for good")
  tab.reload()
  expect tab.count(role(:alert)) == 0 and not tab.is_visible("Download it")
}

const damages = ["", "\u{feff}\{\"fleets\": [\r\n  \"Démarreur ✈\" \n", "\{}"]

type Which = Int where 0 <= it < 3
type Step = damage(Which) | discard(Which) | decline(Which) | change | clear | undo | reload

fn offer_button(at: Int, which: Str) -> Text {
  css(".unread:nth-child({at + 1}) button:{which}-of-type")
}

fn offered(tab: BrowserTab) -> List<Text> {
  var texts = List<Text>()
  for at in 0..tab.count(css(".unread")) {
    tab.click(offer_button(at, "first"))
    texts.push(last_download(tab))
  }

  texts
}

test "whatever happens, each text that couldn't be read is offered until she discards it" (
  steps: [Step; 8],
) {
  set_time_limit(5m)
  tab = open_damaged(damages[1])
  var kept = Set.of([Text(damages[1])])
  for number, step in steps {
    match step {
      :damage(which) => {
        tab.store(:local, "airline", damages[which])
        kept.add(damages[which])
      }
      :discard(which) | :decline(which) => {
        at = offered(tab).find(damages[which]) else continue
        tab.click(offer_button(at, "last"))
        tab.click(if step is :discard(_) { "Discard for good" } else { "Cancel" })
        if step is :discard(_) { _ = kept.swap_remove(damages[which]) }
      }
      :change => if tab.is_visible("Budget") { enter(tab, "Budget", "{number}") }
      :clear => {
        tab.click("Fleets and parts")
        tab.click("Clear everything")
      }
      :undo => tab.press("control+z")
      :reload => tab.reload()
    }

    expect offered(tab).sorted() == kept.keys().sorted()
  }
}
