import json
import test_tabs { BrowserTab, css, open_tab }
import ./pages {
  choose_file, enter, expect_headline, import_sheet, last_download, open_fleets_and_parts,
  open_with, rows, saved, undo_button,
}
import ./samples { charged, crowded_airline, header, jets_and_seal, limited, with_weightings }

with test_tabs

test "the shopping list and the agreed order can be downloaded" {
  tab = open_with(with_weightings([[5, 1], [1, 1]]))
  tab.click("Download the list")
  expect last_download(tab).lines()[1..]
    == ["Valve,8,500.00,4000.00", "Propeller,2,3000.00,6000.00"]
  tab.click("Compare")
  tab.click("Download the safe order")
  expect last_download(tab).lines()[1..]
    == ["Valve,6,500.00,3000.00", "Propeller,1,3000.00,3000.00"]
}

test "importing a sheet twice doesn't stock its parts twice" {
  tab = open_fleets_and_parts()
  sheet = "{header}Seal,12.50,0.25,73,0,Jets; Props\nGenerator,4000,0.1667,73,1,Jets"
  import_sheet(tab, sheet)
  expect tab.is_visible("Added 1 part and updated 1.")
  import_sheet(tab, sheet)
  expect tab.is_visible("Those parts were all here already.")
  expect rows(tab, "parts").size == 4
  expect rows(tab, "parts")[0] == "Generator | Jets | $4,000 | 0.1667 | 73 | 1 | 1.0 | 134 | "
  tab.click("Export parts")
  expect last_download(tab).lines().last() == `"Seal","12.50","0.2500","73","0","Jets; Props","",""`
}

test "an import updates a part that another tab has added, even if this one hadn't heard of it" {
  tab = open_fleets_and_parts(Airline { ..jets_and_seal(), parts: [] })
  tab.store(:local, "airline", json.encode(jets_and_seal()), is_heard: false)
  import_sheet(tab, "{header}Seal,5,1,40,7,Jets")
  expect tab.is_visible("Added 0 parts and updated 1.")
  expect saved(tab).parts.map(part => (part.id, Int(part.owned))) == [(2, 7)]
}

test "importing what was exported changes nothing" {
  tab = open_tab("/")
  tab.click("Fleets and parts")
  tab.click("Export parts")
  import_sheet(tab, last_download(tab))
  expect tab.is_visible("Those parts were all here already.")
}

test "one bad row stops the whole import" {
  tab = open_fleets_and_parts()
  import_sheet(tab, "{header}Seal,1,1,1,0,Jets\nPump,1,1000,730,0,Jets")
  expect tab.has_text(css(".toast"), "Nothing was taken from “chosen.txt”. That would put over")
  expect rows(tab, "parts").size == 3
}

test "a backup brings everything back" {
  tab = open_with(with_weightings([[1, 1], [5, 1]]))
  enter(tab, "Budget", "7500")
  list = rows(tab, "shopping-list")
  tab.click("Fleets and parts")
  tab.click("Save a backup")
  tab.click("Clear everything")
  tab.click("Go on")
  choose_file(tab, "Open a backup", "not a backup")
  expect tab.is_visible("There are no parts yet.")
  choose_file(tab, "Open a backup", last_download(tab))
  tab.click("Plan")
  expect rows(tab, "shopping-list") == list and tab.texts(css(".chips button")).size == 2
}

test "some other program's JSON isn't taken for an empty airline" {
  tab = open_fleets_and_parts()
  choose_file(tab, "Open a backup", `{"name": "something else"}`)
  expect tab.has_text(css(".toast"), "It isn't a backup from this page.")
  expect rows(tab, "parts").size == 3
}

test "a file that has nothing in it doesn't erase the airline" {
  tab = open_fleets_and_parts()
  choose_file(tab, "Open a backup", each("\{}", `{"budget": 5}`))
  expect rows(tab, "parts").size == 3
  expect tab.has_text(css(".toast"), "It isn't a backup from this page.")
}

test "a blank cell in an import doesn't take a part off the list" {
  tab = open_fleets_and_parts()
  import_sheet(tab, "{header}Valve,650,0.5,73,2,")
  expect rows(tab, "parts")[1].starts_with("Valve | Jets Props | $500 |")
  expect tab.has_text(css(".toast"), "“Valve” has no fleets")
}

test "an import takes prices and rates as a spreadsheet writes them" {
  tab = open_fleets_and_parts(jets_and_seal())
  sheet = [`Pump,"$1,200.50",0.166667,73,0,Jets`, `Fan,"12,000",0.00005,73,0,Jets`].join("\n")
  import_sheet(tab, header + sheet)
  expect tab.is_visible("Added 2 parts and updated 0.")
  expect rows(tab, "parts")[1].starts_with("Pump | Jets | $1,200.50 | 0.1667 |")
  expect rows(tab, "parts")[2].starts_with("Fan | Jets | $12,000 | 0.0001 |")
}

test "a number that's unclear imports nothing, and is explained in a buyer's words" {
  tab = open_fleets_and_parts(jets_and_seal())
  (row, column) = each(
    (`Pump,"12,50",0.25,73,0,Jets`, "price"),
    (`Pump,"0,500",0.25,73,0,Jets`, "price"),
    ("Pump,5k,0.25,73,0,Jets", "price"),
    ("Pump,1200,0.00004,73,0,Jets", "failures per 1000 hours"),
    ("Pump;1,200;0.25;73;0;Jets", "price"),
    ("Pump;1.200;0.25;73;0;Jets", "price"),
  )

  heading = header.replace(",", if row.has(';') { ";" } else { "," })
  import_sheet(tab, heading + row)
  expect rows(tab, "parts").size == 1
  expect tab.has_text(css(".toast"), "Line 2, column “{column}”: ")
  expect tab.has_text(css(".toast"), "Enter ") and not tab.has_text(css(".toast"), "RecordOptions")
}

fn exported(tab: BrowserTab) -> List<Text> {
  tab.click("Export parts")
  last_download(tab).lines().map(line => Text(line))
}

test "limits are exported, outlast a reload and a backup, and follow an import" {
  set_time_limit(120s)
  tab = open_with(crowded_airline())
  pages.set_limits(tab, "Valve", minimum: "10", maximum: "12")
  tab.reload()
  tab.click("Fleets and parts")
  tab.click("Save a backup")
  tab.click("Clear everything")
  tab.click("Go on")
  choose_file(tab, "Open a backup", last_download(tab))
  expect exported(tab) == [
    "{header.trim()},minimum stock,maximum stock",
    "Generator,96000.00,0.1300,55,0,Jets,,",
    "Valve,2400.00,0.9500,40,9,Jets,10,12",
  ]

  import_sheet(tab, "{header}Valve,2500,0.95,40,9,Jets")
  expect exported(tab)[2] == "Valve,2500.00,0.9500,40,9,Jets,10,12"
  import_sheet(tab, "{header.trim()},minimum stock,maximum stock\nValve,2500,0.95,40,9,Jets,,12")
  expect exported(tab)[2] == "Valve,2500.00,0.9500,40,9,Jets,,12"
}

test "a bad limit refuses the whole sheet" {
  tab = open_fleets_and_parts(limited(crowded_airline(), "Valve", maximum: 12))
  import_sheet(tab, "{header.trim()},minimum stock\nValve,2400,0.95,40,9,Jets,13")
  expect tab.has_text(css(".toast"), "Line 2, column “minimum stock”: A minimum stock of 13 would")
  expect tab.is_disabled(undo_button)
}

test "both downloads end with the delivery charge, until it's blanked" {
  var airline = crowded_airline(50_000)
  airline.save_weighting("Only")
  tab = open_with(airline)
  valves = "Valve,9,2400.00,21600.00"
  for (typed, last_rows) in [("$750.50", "\nDelivery charge,,,750.50"), ("", "")] {
    enter(tab, "Delivery charge", typed)
    tab.click("Download the list")
    expect last_download(tab).lines()[1..].join("\n") == valves + last_rows
    tab.click("Compare")
    tab.click("Download the safe order")
    expect last_download(tab).lines()[1..].join("\n") == valves + last_rows
    tab.click("Plan")
  }
}

// This begins and ends on Fleets and parts.
fn shown_charge(tab: BrowserTab) -> Text {
  tab.click("Plan")
  charge = tab.value("Delivery charge")
  tab.click("Fleets and parts")
  charge
}

test "the delivery charge outlasts a reload, an import and a backup, and isn't exported" {
  set_time_limit(120s)
  tab = open_fleets_and_parts(crowded_airline(50_000))
  parts = exported(tab)
  tab.click("Plan")
  enter(tab, "Delivery charge", "$750.50")
  tab.reload()
  expect shown_charge(tab) == "750.50" and exported(tab) == parts
  import_sheet(tab, "{header}Valve,2500,0.95,40,9,Jets")
  expect tab.is_visible("Added 0 parts and updated 1.") and shown_charge(tab) == "750.50"

  tab.click("Save a backup")
  tab.click("Load the example")
  tab.click("Go on")
  expect shown_charge(tab) == "0"
  choose_file(tab, "Open a backup", last_download(tab))
  expect shown_charge(tab) == "750.50"
}

test "a backup from before there was a delivery charge opens with none" {
  older = `{"fleets":[{"id":1,"name":"Jets","aircraft":10,"hours":3000}],"parts":[{"id":2,"name":"Seal","price":1200.00,"failure_rate":0.2500,"repair_days":73,"owned":0,"fleets":[1]}],"budget":1000000.00,"weights":{"by_fleet":[]},"weightings":[],"last_id":2}`
  tab = open_fleets_and_parts(charged(crowded_airline(), 750.50))
  choose_file(tab, "Open a backup", older)
  tab.click("Go on")
  expect rows(tab, "parts")[0].starts_with("Seal") and shown_charge(tab) == "0"
}

test "clearing everything clears the delivery charge" {
  tab = open_fleets_and_parts(charged(crowded_airline(), 750.50))
  tab.click("Clear everything")
  tab.click("Go on")
  expect saved(tab).charge() == 0
}

// Imports the valve as it is, with some more columns.
fn import_valve(headings: Str, cells: Str) -> BrowserTab {
  tab = open_fleets_and_parts(crowded_airline(50_000))
  sheet = "{header.trim()},{headings}\nValve,2400,0.95,40,9,Jets,{cells}"
  import_sheet(tab, sheet)
  tab.click("Plan")
  tab
}

test "a limit can be imported under Plan's own heading" {
  tab = import_valve("Maximum", "12")
  expect tab.is_visible("Added 0 parts and updated 1.")
  expect rows(tab, "limits") == ["Valve | 9 | 3 | – | 12 | "]
  expect tab.has_text(css(".headline"), "$7,200 buys 3 spares")
}

test "an import says which column it ignored" {
  tab = import_valve("max", "12")
  expect tab.is_visible("Those parts were all here already. The column “max” was ignored.")
  expect tab.count(css("#limits table")) == 0
}

test "a sheet that has both headings for a limit imports nothing" {
  tab = import_valve("maximum,maximum stock", "12,12")
  expect tab.has_text(css(".toast"), "It has both a “maximum” and a “maximum stock” column.")
  expect tab.is_disabled(undo_button)
}

test "one import can set both limits under mixed headings, and ignore other columns" {
  tab = import_valve("MINIMUM,maximum stock,Notes,Bin", "11,12,x,y")
  expect tab.is_visible("Added 0 parts and updated 1. The columns “Notes” and “Bin” were ignored.")
  expect rows(tab, "limits") == ["Valve | 9 | 3 | 11 | 12 | "]
  expect_headline(tab, "$7,200 buys 3 spares")
}

test "a sheet that repeats a heading imports nothing, even if that column would be ignored" {
  tab = open_fleets_and_parts(crowded_airline(50_000))
  import_sheet(tab, "{header.trim()},Notes,notes\nValve,2500,0.95,40,9,Jets,x,y")
  expect tab.has_text(css(".toast"), "Nothing was taken from “chosen.txt”.")
  expect tab.has_text(css(".toast"), "two columns have the same name")
  expect_headline(tab, "$21,600 buys 9 spares")
}

test "a file of 2,000,000 bytes is read, and one that's a byte longer is too large" {
  set_time_limit(120s)
  tab = open_fleets_and_parts(crowded_airline(50_000))
  start = "{header.trim()},\nValve,2500,0.95,40,9,Jets,"
  import_sheet(tab, start + "x".repeat(2_000_001 - start.size))
  expect tab.is_visible("Nothing was taken from “chosen.txt”. It's too large.")
  expect saved(tab) == crowded_airline(50_000)
  import_sheet(tab, start + "x".repeat(2_000_000 - start.size))
  expect tab.is_visible("Added 0 parts and updated 1.")
}

const extra_headings = [
  "Minimum", "minimum stock", " MAXIMUM ", "Maximum Stock", "", " ", "max", "Min", "maximum stocks",
  "Notes", "Supplier", "Bin no.", "Qté",
]

// The headings that a message has in quotes.
fn quoted(message: Str) -> List<Text> {
  message.split_text("“").list()[1..].map(piece => Text(piece.cut_text("”").0))
}

// The extra columns come first, after the mark that a spreadsheet begins its files with.
test "every column that has a heading is either taken or reported" (
  is_there: [Bool; 13],
  is_repriced: Bool,
  has_tabs: Bool,
) {
  set_time_limit(120s)
  headings = List.filled_by(13, at => at).filter(at => is_there[at]).map(at => extra_headings[at])
  sheet = headings.map(it => "{it},").join("")
    + header
    + "12,".repeat(headings.size)
    + "Valve,{if is_repriced { 2500 } else { 2400 }},0.95,40,9,Jets"
  tab = open_fleets_and_parts(crowded_airline())
  import_sheet(tab, "\u{feff}" + sheet.replace(",", if has_tabs { "\t" } else { "," }))
  message = tab.texts(css(".toast")).join("")
  after = saved(tab)

  if is_there[0] and is_there[1] or is_there[2] and is_there[3] {
    expect after == crowded_airline() and message.contains("It has both")
    return
  }

  expect after.parts[1].minimum == if is_there[0] or is_there[1] { some(12) } else { none }
  expect after.parts[1].maximum == if is_there[2] or is_there[3] { some(12) } else { none }
  ignored = headings.filter(it => extra_headings[6..].has(it)).map(it => Text(it))
  expect quoted(message) == ignored[..min(ignored.size, 5)]
  expect message.contains("ignored") == not ignored.is_empty()
  expect message.contains(" and {ignored.size - 5} more ") == (ignored.size > 5)
}
