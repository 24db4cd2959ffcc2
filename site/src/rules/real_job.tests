// Compares the form with what really happened to one circuit, whose first part was under water.
// It may feed another that was, which nobody replaces.
// Some of the job is entered on the spot, and some is typed in later, to the minute.
import ./fixtures { at_clock, cottage, kitchen, minute }
import ./history
import ./house { House, Spot }
import ./logbook { Measurement }
import ./readiness
import ./timing { TypedTime }

type Deed =
  | replace
  | wire_in_new
  | disconnect
  | reconnect
  | rewire
  | check
  | new_panel
  | pass
  | failure

// A mistake never happened. It's typed in, and struck out at the end.
type Entering = on_the_spot | typed_at_once | typed_at_the_end | by_mistake

data Event { deed: Deed, entering: Entering, starts_a_minute: Bool }
type Events = List<Event> where it.size <= 5

fn is_really_safe(events: [Event], feeds_wet_part: Bool) -> Bool {
  var is_new = false, is_connected = true, has_passed = false
  for event in events {
    if event.entering == :by_mistake { continue }
    if event.deed is :replace | :wire_in_new { is_new = true }
    if event.deed == :disconnect { is_connected = false }
    if event.deed is :wire_in_new | :reconnect | :rewire { is_connected = true }
    if event.deed != :check { has_passed = event.deed == :pass }
  }

  ((is_new and not feeds_wet_part) or not is_connected) and has_passed
}

fn enter(edit home: House, deed: Deed, clock: Moment, typed: TypedTime?) {
  when = at_clock(clock, typed: typed)
  match deed {
    :replace => logbook.record_work(edit home, 1, 10, :replaced, when)
    :wire_in_new => logbook.record_wired_in(edit home, 1, 10, when)
    :disconnect => logbook.record_work(edit home, 1, 10, :disconnected, when)
    :reconnect => logbook.record_work(edit home, 1, 10, :reconnected, when)
    :rewire => logbook.record_work(edit home, 1, 10, :rewired, when)
    :check => logbook.record_work(edit home, 1, 10, :checked, when)
    :new_panel => logbook.record_new_panel(edit home, when)
    :pass | :failure => {
      measurements = [
        Measurement { test: :insulation, value: if deed == :pass { 50.0 } else { 0.1 } },
        Measurement { test: :continuity, value: 0.2 },
      ]
      logbook.record_readings(edit home, 1, measurements, when)
    }
  }
}

fn is_ready_on_the_form(events: [Event], feeds_wet_part: Bool) -> Bool {
  var home = cottage(40)
  home.circuits[0].parts.truncate(if feeds_wet_part { 2 } else { 1 })
  home.circuits[0].parts[0].spot = Spot { room: kitchen, height: 30 }

  var clock = minute(0), late = List<(Deed, TypedTime)>(), mistakes = List<history.Entry>()
  for event in events {
    clock += if event.starts_a_minute { 1m } else { 7s }
    typed = TypedTime(clock.round_down(1m), clock.round_down(1m) + 59_999ms)
    match event.entering {
      :on_the_spot => enter(edit home, event.deed, clock, none)
      :typed_at_once => enter(edit home, event.deed, clock, typed)
      :typed_at_the_end => late.push((event.deed, typed))
      :by_mistake => {
        before = history.of(home, home.circuits[0])
        enter(edit home, event.deed, clock, typed)
        mistakes += history.of(home, home.circuits[0]).filter(entry => not before.has(entry))
      }
    }
  }

  // A reconnection that's refused is tried again, in case a mistake was in its way.
  var refused = List<(Deed, TypedTime)>()
  for _, (deed, typed) in reverse late {
    enter(edit home, deed, clock + 1h, typed) catch :cut_off_since { refused.push((deed, typed)) }
  }

  for mistake in mistakes { history.strike_out(edit home, 1, mistake) }
  for (deed, typed) in refused {
    enter(edit home, deed, clock + 1h, typed) catch :cut_off_since {}
  }

  readiness.is_ready(home, home.circuits[0])
}

// Most jobs end with a pass, and one that doesn't is seldom ready.
fn with_and_without_a_retest(events: [Event]) -> List<List<Event>> {
  [events.list(), events + [Event { deed: :pass, entering: :on_the_spot, starts_a_minute: true }]]
}

test "a circuit that isn't really safe is never ready" (events: Events, feeds_wet_part: Bool) {
  for job in with_and_without_a_retest(events) {
    expect is_really_safe(job, feeds_wet_part) or not is_ready_on_the_form(job, feeds_wet_part)
  }
}

test "the form is exactly right if no two things happened in one minute" (
  events: Events,
  feeds_wet_part: Bool,
) {
  for job in with_and_without_a_retest(events.map(it => Event { ..it, starts_a_minute: true })) {
    expect is_ready_on_the_form(job, feeds_wet_part) == is_really_safe(job, feeds_wet_part)
  }
}

test "no three things that happen in one minute make an unsafe circuit ready" {
  set_time_limit(120s)
  feeds_wet_part = each(false, true)
  choices = Deed.all.flat_map(deed => {
    Entering.all.map(entering => Event { deed, entering, starts_a_minute: false })
  })

  for first in choices {
    for second in choices {
      for third in choices {
        for job in with_and_without_a_retest([first, second, third]) {
          expect is_really_safe(job, feeds_wet_part)
            or not is_ready_on_the_form(job, feeds_wet_part)
        }
      }
    }
  }
}
