// Compares a rack with a logbook, on drawn records.
import random
import ./conditions { Place }
import ./logbook { Event, Log, Logbook, Record }
import ./rack { Rack }
import ./samples { all_conditions, monday }

fn apply(edit rack: Rack, record: Record) {
  at = monday(1s * record.second)
  match record.event {
    :collect => rack.collect(record.tube, at, [])
    :move(to) => rack.move(record.tube, at, :move(:kept(to)))
    :freeze(to) => rack.move(record.tube, at, :freeze(to))
    :thaw(to) => rack.move(record.tube, at, :thaw(to))
    :untracked => rack.move(record.tube, at, :move(:unrecorded))
    :divide(portion) => rack.divide(record.tube, at, portion)
    :discard => rack.discard(record.tube, at)
  }
}

// Most records are for the first few tubes, so that those get long histories.
fn random_record(edit rng: random.Rng, second: Int) -> Record {
  to = all_conditions[rng.below(all_conditions.size)]
  event: Event = match rng.below(32) {
    0..=2 => :collect
    3..=6 => :move(to)
    7..=13 => :freeze(to)
    14..=19 => :thaw(to)
    20..=25 => :untracked
    26..=30 => :divide("T{rng.below(8)}")
    else => :discard
  }

  Record { second, tube: "T{rng.below(3) * rng.below(3)}", event }
}

fn expect_agreement(rack: Rack, book: Logbook) {
  expect rack.tubes.map((id, _) => "{id}") == book.logs.keys()
  for id, tube in rack.tubes {
    log = book.logs[id]
    history = tube.history
    first = log.records[0].second
    last = log.records[log.records.size - 1].second
    expect history.thaws >= log.certain_thaws()
    expect history.thaws == log.thaws()
    expect history.place == log.place_at(last)
    expect history.collected == monday(1s * first) and history.as_of == monday(1s * last)
    expect tube.is_discarded == log.is_discarded()

    var spent = Map<Place, Duration>()
    for second in first..last { spent.get_or_insert(log.place_at(second), 0s) += 1s }
    exposures = history.exposures.filter(exposure => exposure.time > 0s)
    expect Map.of(exposures, exposure => (exposure.place, exposure.time)) == spent
  }
}

// Gives both the same records, some of which are impossible or out of order.
fn compare_on_random_records(edit rng: random.Rng) -> Logbook {
  var rack = Rack(), book = Logbook {}
  for step in 0..60 {
    second = step / 2 + rng.below(2)
    record = random_record(edit rng, second)
    if book.accepts(record) {
      book.add(record)
      apply(edit rack, record)
    } else {
      expect apply(edit rack, record) fails _
    }

    expect_agreement(rack, book)
  }

  book
}

// Whether the tube went from the freezer to a gap, was divided in it, and then had a thaw recorded.
fn thaws_after_division_in_gap(log: Log) -> Bool {
  events = log.records.map(record => record.event)
  any i in 0..events.size {
    events[i..] is [:freeze(_), :untracked, :divide(_), :thaw(_), ..]
  }
}

test "500 racks agree with the model after every record" {
  set_time_limit(120s)
  var rng = random.new(1), divided_in_gap = 0, presumed = 0
  for _ in 0..500 {
    logs = compare_on_random_records(edit rng).logs
    divided_in_gap += logs.count((_, log) => thaws_after_division_in_gap(log))
    presumed += logs.count((_, log) => log.thaws() > log.certain_thaws())
  }

  // The comparison would show little if these cases never came up.
  expect divided_in_gap >= 10 and presumed >= 50
}

test "a fresh rack agrees with the model after every record" (seed: u32) {
  var rng = random.new(seed)
  _ = compare_on_random_records(edit rng)
}
