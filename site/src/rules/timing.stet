// When something happened, going by the time that was typed for it or else by the device's clock.
import time { Date }
import ./house { House, Refusal }
import ./repairs

// It happened somewhere between these two times.
pub data Span { earliest: Moment, latest: Moment } where @earliest <= @latest

// All that a typed time might mean. It gives only the minute, so it covers at least the whole of
// that.
pub type TypedTime { pub readonly earliest: Moment, pub readonly latest: Moment }
  claim @latest >= @earliest + 59_999ms

pub fn TypedTime.new(earliest: Moment, latest: Moment) -> TypedTime {
  proved require latest >= earliest + 59_999ms

  TypedTime { earliest, latest }
}

// A date, and the moment when it began in the device's zone.
pub data Day { date: Date, began: Moment }

// All that dates a new entry. It happened at the typed time, or else just now. The rules don't know
// the device's zone, so if the house has a flood date, `flood` has to say when that day began.
pub data When { clock: Moment, typed: TypedTime?, flood: Day? }

// Returns the time of the newest repair or reading on any circuit.
fn newest_entry(home: House) -> Moment? {
  claim every time: Moment {
    (result is not some(at) or at <= time) == is_all_by(home, time)
  }

  var newest: Moment? = none
  for circuit in home.circuits {
    for reading in circuit.readings { newest = max(newest else reading.latest(), reading.latest()) }
    if repairs.latest_repair(home, circuit) is some(at) { newest = max(newest else at, at) }
  }

  newest
}

// Returns the time for something that has just been done. It's never before an earlier entry, even
// if the device's clock has been put back.
pub fn just_now(home: House, clock: Moment) -> Moment {
  claim result >= clock and is_all_by(home, result)
  claim if is_all_by(home, clock) { result <= clock + 1ms }

  max(clock, (newest_entry(home) else return clock) + 1ms)
}

// A typed time stands for as much of what it might mean as has passed.
pub fn span_of(home: House, when: When) -> Span {
  proved require when.flood?.date == home.flood_date
  claim fails == is_impossible(home, when)
  claim if succeeds { is_dated(result, home, when) }

  When { clock, typed, flood } = when
  now = just_now(home, clock)
  if flood is some(day) and (typed?.earliest else now) < day.began {
    fail Refusal.before_the_flood(day.date)
  }

  meant = typed else return Span { earliest: now, latest: now }
  if meant.earliest > clock { fail Refusal.in_the_future }

  // An entry that's dated after the clock shows that one of them is wrong, and then a typed time
  // might be later than anything on the form.
  if newest_entry(home) is some(at) and at > clock {
    return Span { earliest: meant.earliest, latest: now }
  }

  Span { earliest: meant.earliest, latest: min(meant.latest, now) }
}

// Whether a new entry's span covers every time at which it might have happened, and no more.
pub spec fn is_dated(span: Span, home: House, when: When) -> Bool {
  now = just_now(home, when.clock)
  meant = when.typed else return span.earliest == now and span.latest == now
  span.earliest == meant.earliest
    and span.latest == if is_all_by(home, when.clock) { min(meant.latest, now) } else { now }
}

// Whether a new entry's time is still to come, or is before the day of the flood.
pub spec fn is_impossible(home: House, when: When) -> Bool {
  When { clock, typed, flood } = when
  (typed is some(meant) and meant.earliest > clock)
    or (flood is some(day) and (typed?.earliest else just_now(home, clock)) < day.began)
}

// Whether a recorded time is certainly later than what's being entered. It has to be past all that
// the typed time might mean, and not still to come. Nothing is later than an entry for just now.
pub spec fn is_surely_later(time: Moment, when: When) -> Bool {
  when.typed is some(meant) and meant.latest < time <= when.clock
}

// Whether every circuit's repairs and readings were over by this time.
pub spec fn is_all_by(home: House, time: Moment) -> Bool {
  every circuit in home.circuits {
    (every reading in circuit.readings { reading.at <= time and reading.latest() <= time })
      and (every at in home.panel_replacements { at <= time })
      and (every moved in circuit.moved_repairs { moved.at <= time })
      and (every part in circuit.parts {
        every work in part.work { work.action == :checked or work.at <= time }
      })
  }
}

// Whether nothing on the form can have happened before this time.
pub spec fn is_all_since(home: House, start: Moment) -> Bool {
  (every at in home.panel_replacements { at >= start })
    and (every circuit in home.circuits {
      (every reading in circuit.readings { reading.at >= start })
        and (every moved in circuit.moved_repairs { moved.at >= start })
        and (every part in circuit.parts {
          every work in part.work { work.at >= start and (work.not_before else work.at) >= start }
        })
    })
}
