// Readings and repairs are often copied in from a notebook, so each form can say when they were.
import locale
import time { Date, TimeOfDay }
import ./rules/house { House }
import ./rules/timing { Day, TypedTime, When }

// Gathers all that dates a new entry in this house. A blank field means just now.
pub fn read(home: House, typed: Moment?) -> When {
  When { clock: Clock.now(), typed: typed.map(read_time), flood: home.flood_date.map(read_date) }
}

// Returns all that a typed time might mean. It gives only the minute, and when the clocks go back
// that minute comes twice. The field is read as the first.
fn read_time(first: Moment) -> TypedTime {
  claim result.earliest == first

  later_offset = offset_at(first + 24h)
  again = first + (offset_at(first) - later_offset)
  last = if again > first and offset_at(again) == later_offset { again } else { first }
  TypedTime(first, last + 59_999ms)
}

pub fn read_date(date: Date) -> Day {
  midnight = TimeOfDay.from_ms_since_midnight(0)
  began = locale.moment_at(date, midnight) else panic("the device knows its own time zone")
  Day { date, began }
}

pub fn date_at(at: Moment) -> Date {
  locale.local_date(at) else panic("the device knows its own time zone")
}

fn offset_at(at: Moment) -> Duration {
  locale.utc_offset(at) else panic("the device knows its own time zone")
}

pub view WhenField(label: Str) {
  <label>
    {label}
    <input type="datetime-local" name="typed" aria-label={label}/>
    <small>"Leave this blank for just now."</small>
  </label>
}
