import test_tabs { BrowserTab, css }
import ./airline { Airline }
import ./pages { open_with, rows }
import ./samples { jets_and_seal }

with test_tabs

fn open_data(airline: Airline = jets_and_seal()) -> BrowserTab {
  tab = open_with(airline)
  tab.click("Fleets and parts")
  tab
}

fn names_shown(tab: BrowserTab) -> List<Text> {
  tab.texts(css(".fleets strong")) + rows(tab, "parts").map(row => Text(row.cut('|').0.trim()))
}

test "pressing Load the example and reloading doesn't lose the airline" {
  tab = open_data()
  tab.click("Load the example")
  tab.reload()
  tab.click("Fleets and parts")
  expect names_shown(tab) == ["Jets", "Seal"]
}
