import test_tabs { css, open_tab }

with test_tabs

test "the example is listed with its figures, and is still there after a reload" {
  tab = open_tab("/")
  tab.click("Try the example")
  tab.click("All houses")
  tab.reload()
  expect tab.texts(css("tbody td"))
    == ["14 Ferry Lane (example)", "215 cm", "4", "3 of 6", "Partial reconnection"]
}
