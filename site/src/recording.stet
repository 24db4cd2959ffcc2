// Saves the entries that the screens record. Each is for the typed time, or else for just now.
import ./houses
import ./rules/house { Action, Part }
import ./rules/logbook { Measurement }
import ./when_field

pub fn work(house_key: Str, circuit_id: Int, part: Part, action: Action, typed: Moment?) {
  houses.change_with_undo(house_key, it => {
    logbook.record_work(edit it, circuit_id, part.id, action, when_field.read(it, typed))
    "{action.label}: {part.name}"
  })
}

pub fn wired_in(house_key: Str, circuit_id: Int, part: Part, typed: Moment?) {
  houses.change_with_undo(house_key, it => {
    logbook.record_wired_in(edit it, circuit_id, part.id, when_field.read(it, typed))
    "Replaced and reconnected: {part.name}"
  })
}

pub fn readings(house_key: Str, circuit_id: Int, measurements: [Measurement], typed: Moment?) {
  houses.change_with_undo(house_key, it => {
    logbook.record_readings(edit it, circuit_id, measurements, when_field.read(it, typed))
    "Recorded {measurements.size.with_noun("reading", "readings")}"
  })
}

pub fn new_panel(house_key: Str, typed: Moment?) {
  houses.change_with_undo(house_key, it => {
    logbook.record_new_panel(edit it, when_field.read(it, typed))
    "Replaced: Panel"
  })
}
