// Which meter readings count, and whether they meet the inspector's limits.
import ./house { Amount, Circuit, House, Reading, Test }
import ./repairs

// Every case but the first has the reading that decides the test.
pub type Outcome =
  | untested
  | outdated(Reading)
  | no_limit(Reading)
  | failed(Reading)
  | passed(Reading)

pub fn Outcome.reading(self) -> Reading? {
  match self {
    :untested => none
    :outdated(reading) | :no_limit(reading) | :failed(reading) | :passed(reading) => reading
  }
}

// Unticking a circuit's RCD doesn't make a trip time that was measured go away.
pub fn needs(circuit: Circuit, test: Test) -> Bool {
  test != :trip_time or circuit.has_rcd or circuit.readings.any(it => it.test == :trip_time)
}

pub fn is_within(reading: Reading, limit: Amount) -> Bool {
  if reading.test.has_minimum { reading.value >= limit } else { reading.value <= limit }
}

pub fn is_outdated(home: House, circuit: Circuit, reading: Reading) -> Bool {
  claim result == not repairs.is_after_repairs(home, circuit, reading.at)

  repairs.latest_repair(home, circuit) is some(repaired_at) and reading.at <= repaired_at
}

// The newest reading decides a test. Any other that might be as new has to pass too.
pub fn outcome(home: House, circuit: Circuit, test: Test) -> Outcome {
  claim (result is :passed(_)) == has_passed(home, circuit, test)

  // The request prints this reading as its evidence.
  claim if result is :passed(reading) {
    circuit.readings.has(reading)
      and reading.test == test
      and meets_limit(home, reading)
      and repairs.is_after_repairs(home, circuit, reading.at)
      and (every other in circuit.readings { other.test != test or other.at <= reading.at })
  }

  taken = circuit.readings.filter(reading => reading.test == test)
  newest = taken.max_by(reading => reading.at) else return :untested
  if is_outdated(home, circuit, newest) { return :outdated(newest) }
  limit = home.limits.of(test) else return :no_limit(newest)
  match taken.first_where(
    reading => reading.latest() >= newest.at and not is_within(reading, limit)
  ) {
    some(bad) => :failed(bad)
    none => :passed(newest)
  }
}

pub spec fn meets_limit(home: House, reading: Reading) -> Bool {
  match reading.test {
    :insulation => home.limits.insulation is some(least) and reading.value >= least
    :continuity => home.limits.continuity is some(most) and reading.value <= most
    :trip_time => home.limits.trip_time is some(most) and reading.value <= most
  }
}

// Some reading was taken after every repair, and neither it nor any that might have come since has
// missed its limit.
pub spec fn has_passed(home: House, circuit: Circuit, test: Test) -> Bool {
  any reading in circuit.readings {
    reading.test == test
      and repairs.is_after_repairs(home, circuit, reading.at)
      and (every other in circuit.readings {
        might_be_since = other.at >= reading.at or (other.not_after else other.at) >= reading.at
        if other.test == test and might_be_since { meets_limit(home, other) }
      })
  }
}
