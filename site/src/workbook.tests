import test_tabs { role }
import ./pages { open_with }
import ./samples { small_airline }

with test_tabs

test "what was saved isn't loaded if it has a part twice" {
  var twice = small_airline()
  twice.parts[2].name = "valve"
  tab = open_with(twice)
  expect tab.has_text(role(:alert), "couldn't be read") and tab.value("Budget") == "900,000"
}
