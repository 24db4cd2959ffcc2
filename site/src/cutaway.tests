import test_tabs { BrowserTab, css }
import ./elevation
import ./example
import ./rules/house { Room }
import ./steps { open_example, open_house }

with test_tabs

fn middle_of(tab: BrowserTab, tip: Str) -> Point {
  box = tab.bounding_box(css(".marker[data-tip=\"{tip}\"] circle"))
  Point { x: box.x + box.width / 2.0, y: box.y + box.height / 2.0 }
}

test "water and parts are drawn to one scale, in their own room" {
  tab = open_example("Flood")
  room = tab.bounding_box(css("[data-room=\"3\"] .air"))
  water = tab.bounding_box(css("[data-room=\"3\"] .water"))
  outlet = middle_of(tab, "Sofa outlet: Submerged")
  centimeter = room.height / 250.0
  expect (water.height / centimeter).round() == 48.0
  expect ((room.y + room.height - outlet.y) / centimeter).round() == 30.0
  expect room.x < outlet.x < room.x + room.width
}

test "each part has a marker and a wire in the color of its standing" {
  tab = open_example("Flood")
  for (standing, count) in [
    ("submerged", 3), ("unchecked", 1), ("replaced", 2), ("checked", 3), ("disconnected", 2),
  ] {
    expect tab.count(css(".marker[data-standing={standing}]")) == count
    expect tab.count(css(".wire[data-standing={standing}]")) == count
  }

  expect tab.count(css(".water")) == 4
}

test "a wire comes from its part's feeder, or from the panel" {
  home = example.house(Moment.epoch())
  drawing = elevation.of(home)
  expect source_point(home.circuits[0], 0, drawing) == drawing.panel
  expect source_point(home.circuits[0], 2, drawing) == drawing.parts.get((1, 1))
  expect source_point(home.circuits[0], 3, drawing) == drawing.parts.get((1, 3))
}

test "the floors are stacked in order, with only the cellar below the ground" {
  drawing = elevation.of(example.house(Moment.epoch()))
  expect drawing.rooms.sorted_by(box => box.bottom).map(box => box.id) == [4, 5, 1, 2, 3, 6]
  expect drawing.rooms.filter(box => box.bottom > drawing.ground).map(box => box.id) == [6]
}

test "a drawing says that it scrolls just when it's cut off" {
  set_time_limit(120s)
  is_large = each(false, true)
  var home = example.house(Moment.epoch())
  for id in 7..=if is_large { 10 } else { 6 } {
    home.rooms.push(Room { id, name: "Store room {id}", floor: :ground, water: 0 })
  }

  tab = open_house(home, "flood")
  for width in [1280, 390] {
    tab.resize(width, 800)
    is_cut_off = tab.bounding_box(css(".sheet")).width > tab.bounding_box(css(".scroller")).width
    expect is_cut_off == is_large
    expect (tab.bounding_box(css(".scroll-hint")).height > 0.0) == is_cut_off
  }
}
