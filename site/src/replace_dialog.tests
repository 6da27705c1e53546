import json
import test_tabs { BrowserTab, css, role }
import ./airline { Airline }
import ./pages { choose_file, open_with, rows }
import ./samples { jets_and_seal }

with test_tabs

fn open_data(airline: Airline = jets_and_seal()) -> BrowserTab {
  tab = open_with(airline)
  tab.click("Fleets and parts")
  tab
}

fn names_shown(tab: BrowserTab) -> List<Text> {
  tab.texts(css(".fleets strong")) + rows(tab, "parts").map(row => Text(row.cut('|').0.trim()))
}

test "pressing Load the example and reloading doesn't lose the airline" {
  tab = open_data()
  tab.click("Load the example")
  tab.reload()
  tab.click("Fleets and parts")
  expect names_shown(tab) == ["Jets", "Seal"]
}

fn saved(tab: BrowserTab) -> Airline {
  text = tab.stored(:local, "airline") else panic("nothing is saved")
  Airline.from_json(text) else panic("what's saved can't be read")
}

fn names_in(airline: Airline) -> List<Text> {
  airline.fleets.map(it => it.name)
    + airline.parts.map(it => it.name)
    + airline.weightings.map(it => it.name)
}

// The screen's text has each button's label in brackets, with its state after a comma.
fn enabled_buttons(tab: BrowserTab) -> List<Text> {
  screen = tab.screen()
  labels = screen.split('[').list()[1..].map(piece => piece.cut(']').0)
  labels.filter(it => not it.ends_with(", disabled")).map(it => it.replace(", on", ""))
}

test "no button, with Enter after it, loses more than the one thing that it names" {
  set_time_limit(120s)
  mine = samples.with_weightings([[5, 1]])
  tab = open_with(mine)
  screen = each("Plan", "Compare", "Fleets and parts")
  tab.click(screen)
  buttons = enabled_buttons(tab).filter(label => tab.count(role(:button, label)) == 1)
  expect buttons.has("How it works")
  for button in buttons {
    tab.store(:local, "airline", json.encode(mine))
    tab.reload()
    tab.click(screen)
    if ["Open a backup", "Import parts from CSV"].has(button) {
      choose_file(tab, button, json.encode(jets_and_seal()))
    } else {
      tab.click(role(:button, button))
    }

    if tab.count(css("dialog")) > 0 { tab.press("enter") }
    kept = names_in(saved(tab))
    expect (button, names_in(mine).filter(it => not kept.has(it) and button != "Remove {it}"))
      == (button, [])
  }
}
