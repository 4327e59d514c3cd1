// Draws a lab in Berlin and its tubes' events, around a weekend on which the clocks change, and
// writes them as the command's two files. Times are in seconds from midnight UTC on that Thursday.
import random { Rng }
import time
import ./conditions { Condition }
import ./logbook { Event, Logbook, Record }
import ./samples { all_conditions, bench, moment }

pub const hour = 3600
pub const day = 24 * hour
const day_names: [Str; 7] = ["Thu", "Fri", "Sat", "Sun", "Mon", "Tue", "Wed"]
const clocks_change = 3 * day + hour

// With the hours that the clocks are ahead of UTC, before and after they change.
pub table Season | thursday: Str          | before: Int | after: Int {
  spring         | "2027-03-25T00:00:00Z" | 1           | 2
  autumn         | "2027-10-28T00:00:00Z" | 2           | 1
}

// Limits are in minutes.
pub data Test { name: Text, limits: Map<Condition, Int>, max_thaws: Int }

pub data Batch { id: Text, start: Int, tests: List<Text> }

// Days count from Thursday, and times are in seconds on the lab's clocks.
pub data Rota { days: List<Int>, opens: Int, closes: Int }

pub data DrawnLab {
  season: Season,
  conditions: List<Condition> = all_conditions,
  tests: List<Test> = [],
  rotas: List<Rota> = [],
  closed_day: Int,
  runs: List<Batch> = [],
  // In order of time.
  records: List<Record> = [],
  // The tests that the file lists for a tube. A portion may have no list.
  listed_tests: Map<Text, List<Text>> = Map(),
  now: Int = 0,
}

pub fn DrawnLab.new(edit rng: Rng) -> DrawnLab {
  var lab = DrawnLab { season: Season.all[rng.below(2)], closed_day: rng.below(14) }
  rng.shuffle(edit lab.conditions)
  for i in 0..3 { lab.tests.push(random_test(edit rng, "test {i}")) }
  for _ in 0..2 {
    days = [0, 1, 2, 3, 4, 5, 6].filter(number => number == 6 or rng.below(4) > 0)
    lab.rotas.push(Rota { days, opens: rng.below(48) * hour / 2, closes: rng.below(48) * hour / 2 })
  }

  lab.now = day + rng.below(2 * day)
  lab.add_random_records(edit rng)

  // Runs start on the hour, so some start together.
  for i in 0..8 {
    start = (lab.now / hour + rng.below(40) - 2) * hour
    tests = lab.random_names(edit rng).first_items(if i < 2 { 3 } else { 1 })
    lab.runs.push(Batch { id: "R{i}", start, tests })
  }

  lab
}

fn random_test(edit rng: Rng, name: Text) -> Test {
  var limits = Map<Condition, Int>()
  for condition in all_conditions {
    hours = match condition.kind {
      :ambient => 24
      :chilled => 120
      :frozen => 480
    }

    if condition == bench or rng.below(7) > 0 { limits[condition] = 1 + rng.below(hours * 60) }
  }

  Test { name, limits, max_thaws: rng.below(4) }
}

fn DrawnLab.random_names(self, edit rng: Rng) -> List<Text> {
  var names = @tests.map(test => test.name)
  rng.shuffle(edit names)
  names.filter(_ => rng.below(3) > 0)
}

// Moves `now` on as it goes, and keeps only the records that are possible.
fn DrawnLab.add_random_records(edit self, edit rng: Rng) {
  var book = Logbook {}
  for _ in 0..24 {
    fresh = "T{book.logs.size}"
    to = all_conditions[rng.below(all_conditions.size)]
    event: Event = match if book.logs.is_empty() { 0 } else { rng.below(30) } {
      0 => :collect
      1..=4 => :move(bench)
      5..=8 => :move(to)
      9..=14 => :freeze(to)
      15..=21 => :thaw(to)
      22..=24 => :untracked
      25..=28 => :divide(fresh)
      else => :discard
    }

    tube = if event is :collect { fresh } else { "T{rng.below(book.logs.size)}" }
    record = Record { second: @now, tube, event }
    if not book.accepts(record) { continue }

    book.add(record)
    @records.push(record)
    if event is :collect or (event is :divide(_) and rng.below(2) == 0) {
      @listed_tests[fresh] = @random_names(edit rng)
    }

    if rng.below(4) > 0 { @now += rng.below(hour) }
  }
}

pub fn DrawnLab.tube_ids(self) -> List<Text> {
  @records.filter_map(record => match record.event {
    :collect => some(record.tube)
    :divide(portion) => some(portion)
    else => none
  })
}

pub fn DrawnLab.moment_of(self, second: Int) -> Moment { moment(@season.thursday) + 1s * second }

// What the lab's clocks show at this second, as a report has it.
pub fn DrawnLab.shown(self, second: Int) -> Text {
  ahead = if second < clocks_change { @season.before } else { @season.after }
  wall = second + ahead * hour
  zone_name = if ahead == 1 { "CET" } else { "CEST" }
  "{day_names[wall / day % 7]} {time.date(@moment_of(wall))} {clock_face(wall)} {zone_name}"
}

// The first second at which the lab's clocks show `wall` or later.
pub fn DrawnLab.first_showing(self, wall: Int) -> Int {
  by_old_clocks = wall - @season.before * hour
  if by_old_clocks < clocks_change { return by_old_clocks }
  max(wall - @season.after * hour, clocks_change)
}

fn clock_face(second: Int) -> Text {
  [second % day / hour, second % hour / 60, second % 60].map(part => part.zero_pad(2)).join(":")
}

fn quoted(text: Str) -> Text { "\"{text}\"" }

fn json_list(items: [Text]) -> Text { "[{items.join(", ")}]" }

fn json_names(names: [Text]) -> Text { json_list(names.map(name => quoted(name))) }

fn json_object(members: [(Text, Text)]) -> Text {
  "\{{members.map(((name, value)) => "{quoted(name)}: {value}").join(", ")}}"
}

pub fn DrawnLab.lab_json(self) -> Text {
  tests = @tests.map(test => {
    limits = test.limits.map((condition, minutes) => ("{condition.name}", quoted("{minutes}m")))
    (test.name, json_object([("limits", json_object(limits)), ("max_thaws", "{test.max_thaws}")]))
  })

  rotas = @rotas.map(rota => json_object([
    ("days", json_names(rota.days.map(number => day_names[number].lower_ascii()))),
    ("opens", quoted(clock_face(rota.opens))),
    ("closes", quoted(clock_face(rota.closes))),
  ]))

  runs = @runs.map(run => json_object([
    ("id", quoted(run.id)),
    ("start", @json_time(run.start)),
    ("tests", json_names(run.tests)),
  ]))

  kinds = @conditions.map(condition => ("{condition.name}", quoted(condition.kind.name)))
  json_object([
    ("time_zone", quoted("Europe/Berlin")),
    ("conditions", json_object(kinds)),
    ("tests", json_object(tests)),
    ("hours", json_list(rotas)),
    ("closed", json_names(["{time.date(@moment_of(@closed_day * day))}"])),
    ("runs", json_list(runs)),
  ])
}

// The offset from UTC varies, and has nothing to do with the lab's.
fn DrawnLab.json_time(self, second: Int) -> Text {
  ahead = second % 7
  wall = second + ahead * hour
  quoted("{time.date(@moment_of(wall))}T{clock_face(wall)}+0{ahead}:00")
}

// The events are out of order, except that those with the same time keep theirs.
pub fn DrawnLab.tubes_json(self) -> Text {
  json_list(@records.sorted_by(record => record.second % 11).map(record => @json_event(record)))
}

fn DrawnLab.json_event(self, record: Record) -> Text {
  var members: List<(Text, Text)> = match record.event {
    :collect => [("event", quoted("collect")), ("tests", json_names(@listed_tests[record.tube]))]
    :move(to) => [("event", quoted("move")), ("to", quoted(to.name))]
    :freeze(to) => [("event", quoted("freeze")), ("to", quoted(to.name))]
    :thaw(to) => [("event", quoted("thaw")), ("to", quoted(to.name))]
    :untracked => [("event", quoted("untracked"))]
    :divide(portion) => [("event", quoted("divide")), ("portion", quoted(portion))]
    :discard => [("event", quoted("discard"))]
  }

  if record.event is :divide(portion) and @listed_tests.get(portion) is some(names) {
    members.push(("tests", json_names(names)))
  }

  members.push(("at", @json_time(record.second)))
  members.push(("tube", quoted(record.tube)))
  json_object(members)
}
