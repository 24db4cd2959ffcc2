import test_tabs { becomes_true, css, open_tab }
import ./steps { open_example }

with test_tabs

test "the example is listed with its figures, and is still there after a reload" {
  tab = open_tab("/")
  tab.click("Try the example")
  tab.click("All houses")
  tab.reload()
  expect tab.texts(css("tbody td"))
    == ["14 Ferry Lane (example)", "215 cm", "4", "3 of 6", "0", "Partial reconnection"]
}

test "the first visit explains the form, and the list takes over once there's a house" {
  tab = open_tab("/")
  expect tab.texts(css("h1")) == ["Which circuits can have their power back?"]
  tab.click("Start a house")
  tab.type("Address", "2 Mill Road")
  tab.click("Start")
  tab.click("All houses")
  tab.click("Try the example")
  tab.click("All houses")
  tab.type("Search by address", "mill")
  expect becomes_true(2s, () => {
    tab.texts(css("tbody td"))
      == ["2 Mill Road", "Not measured", "0", "0 of 0", "0", "No circuit is ready"]
  })
}

test "a saved house that can't be read is counted, and the others are still listed" {
  tab = open_example("All houses")
  tab.store_file("houses/damaged", "not a house".bytes)
  tab.reload()
  expect tab.texts(css(".row-link")) == ["14 Ferry Lane (example)"]
  expect tab.is_visible("This version of the page can't read 1 saved house.")
}

test "an address that the page doesn't have says so" {
  expect open_tab("/nowhere").texts(css("h1")) == ["There's nothing at this address"]
}

test "the page opens without a signal after its first visit" {
  tab = open_tab("/")
  tab.click("Try the example")
  tab.set_network(:offline)
  tab.reload()
  expect tab.title() == "Flood · 14 Ferry Lane (example)"
  expect tab.texts(css(".rooms strong"))
    == ["Hall", "Kitchen", "Living room", "Bedroom", "Bathroom", "Cellar"]
}

test "every screen fits a phone" {
  set_time_limit(120s)
  tab = open_tab("/")
  tab.resize(360, 740)
  expect not tab.overflows_horizontally(css("html"))
  tab.click("Try the example")
  for step in ["Job", "Flood", "Circuits", "Request", "Labels", "All houses"] {
    tab.click(step)
    expect not tab.overflows_horizontally(css("html"))
  }
}

test "the brand is in the same place on the first screen as in a house" {
  tab = open_tab("/")
  tab.resize(each(1280, 390), 800)
  first = tab.bounding_box(css(".brand"))
  tab.click("Try the example")
  expect tab.bounding_box(css(".brand")).x == first.x
}
