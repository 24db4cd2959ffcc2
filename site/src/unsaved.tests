// The Job and Flood screens have no Save button, so what's typed there is taken to be on the form.
import test_tabs { BrowserTab, css }
import ./rules/fixtures { cottage }
import ./steps { open_house }

with test_tabs

type Way = link | back | reload

const job_fields: List<Text> = [
  "Address", "Meter number", "Date of the flood", "Electrician", "License number", "Inspector",
  "Limit for Insulation resistance", "Limit for Ground continuity", "Limit for RCD trip time",
]

// Returns whether the page asked or said anything as the screen was left.
fn type_and_leave(tab: BrowserTab, field: Str, text: Str, way: Way) -> Bool {
  asked = tab.browser_messages().size
  tab.type(field, text)
  match way {
    :link => tab.click("Labels")
    :back => tab.back()
    :reload => tab.reload()
  }

  if tab.count(css("#notices button")) == 0 { return tab.browser_messages().size > asked }
  tab.click(css("#notices button"))
  true
}

fn try_fields(step: Str, fields: [Text], way: Way) {
  tab = open_house(cottage(40), "labels")
  tab.set_allowed(:dialogs, true)
  tab.click(step)
  expect tab.count(css("main input")) == fields.size
  for field in fields {
    texts = if field == "Date of the flood" {
      ["2027-02-26", "2027-03-02"]
    } else {
      ["150", "160 or so"]
    }

    for text in texts {
      was_warned = type_and_leave(tab, field, text, way)
      tab.click("Labels")
      tab.click(step)
      expect was_warned == (tab.value(field) != text)
    }
  }
}

test "however the Job screen is left, it warns just if what was typed is lost" {
  set_time_limit(120s)
  try_fields("Job", job_fields, each(Way.link, Way.back, Way.reload))
}

test "however the Flood screen is left, it warns just if what was typed is lost" {
  set_time_limit(120s)
  try_fields(
    "Flood",
    ["Water in Kitchen", "Water in Bedroom"],
    each(Way.link, Way.back, Way.reload),
  )
}
