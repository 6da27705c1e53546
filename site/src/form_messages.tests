// Where the forms put their messages.
import test_tabs { BrowserTab, css, role }
import ./pages { open_with, rate_field, set_limits }
import ./samples { crowded_airline }

with test_tabs

// This is on a laptop, and then on a phone.
fn open_form(button: Str) -> BrowserTab {
  tab = open_with()
  tab.resize(each(1366, 360), 800)
  tab.click("Fleets and parts")
  tab.click(button)
  tab
}

// Each message in turn is in its field's column, below it, and with no other field between them.
fn expect_messages_under(tab: BrowserTab, fields: [Str]) {
  messages = tab.bounding_boxes(css("dialog .field-error"))
  inputs = tab.bounding_boxes(css("dialog input"))
  expect messages.size == fields.size
  for at, message in messages {
    field = tab.bounding_box(role(:field, fields[at]))
    expect message.x.is_near(field.x, 1.0) and message.y >= field.y + field.height
    expect not inputs.any(it => it.x.is_near(field.x, 1.0) and field.y < it.y < message.y)
  }
}

test "an empty part's messages are each under their own field" {
  set_time_limit(120s)
  tab = open_form("Add a part")
  tab.click("Save part")
  expect_messages_under(tab, ["Name", "Price in dollars", rate_field, "Days to repair"])
}

test "a part's message is under its own field when the field beside it has none" {
  set_time_limit(120s)
  tab = open_form("Edit Valve")
  fields = ["Spares already owned", "Days to repair", "Maximum stock"]
  for field in fields { tab.type(field, "-1") }
  tab.click("Save part")
  expect_messages_under(tab, fields)
}

test "an empty fleet's messages are each under their own field" {
  set_time_limit(120s)
  tab = open_form("Add a fleet")
  tab.click("Save fleet")
  expect_messages_under(tab, ["Name", "Aircraft", "Hours each flies a year"])
}

test "a part that's refused has the reason under the field at fault" {
  set_time_limit(120s)
  tab = open_form("Edit Generator")
  tab.type("Name", "valve")
  tab.type("Minimum stock", "3")
  tab.type("Maximum stock", "2")
  tab.click("Jets")
  tab.click("Save part")
  expect tab.texts(css("fieldset .field-error")) == ["Tick at least one fleet that uses it."]
  tab.click("Jets")
  tab.click("Save part")
  expect_messages_under(tab, ["Name"])
  expect tab.is_focused(role(:field, "Name")) and tab.bounding_box(role(:field, "Name")).y >= 0.0
  tab.type("Name", "Generator")
  tab.click("Save part")
  expect_messages_under(tab, ["Minimum stock"])

  // Mending the other limit will do too.
  tab.type("Maximum stock", "3")
  tab.click("Save part")
  expect tab.count(css("dialog")) == 0
}

test "a fleet's name that's refused has the reason under it" {
  set_time_limit(120s)
  tab = open_form(each("Edit Jets", "Add a fleet"))
  tab.type("Aircraft", "5")
  tab.type("Hours each flies a year", "2000")
  for name in ["props", "Jets; Cargo"] {
    tab.type("Name", name)
    tab.click("Save fleet")
    expect_messages_under(tab, ["Name"])
  }
}

test "limits that clash are refused at the form's end on Plan, but under the minimum in a part" {
  set_time_limit(120s)
  refusal = "A minimum stock of 13 would be above the maximum of 12. Enter a lower minimum or a higher maximum."
  tab = open_with(crowded_airline(50_000))
  set_limits(tab, "Valve", minimum: "13", maximum: "12")
  expect tab.texts(css("dialog .form-error")) == [refusal] and tab.count(css(".field-error")) == 0
  buttons = tab.bounding_box(css("dialog footer"))
  expect tab.bounding_box(css("dialog .form-error")).y >= buttons.y + buttons.height

  tab.click("Cancel")
  tab.click("Fleets and parts")
  tab.click("Edit Valve")
  tab.type("Minimum stock", "13")
  tab.type("Maximum stock", "12")
  tab.click("Save part")
  expect tab.texts(css("dialog .field-error")) == [refusal] and tab.count(css(".form-error")) == 0
  expect_messages_under(tab, ["Minimum stock"])
}
