// Works out the whole report for a drawn lab, with none of the library's arithmetic or its time
// zones. It finds each expiry and deadline by searching for the moment at which the life is used
// up.
import ./conditions { Condition, Place }
import ./drawn_lab { Batch, DrawnLab, Test, day, hour }
import ./logbook { Logbook }

// Moments are in microseconds here, unless they're called seconds or belong to the DrawnLab.
const micros = 1_000_000

// No drawn tube lasts this many days.
const horizon = 28

// The last number from `low` to `high` that passes, if `low` does and none passes after one fails.
fn last_passing(low: Int, high: Int, passes: fn(Int) -> Bool) -> Int {
  var good = low, bad = high + 1
  while bad - good > 1 {
    middle = (good + bad) / 2
    if passes(middle) { good = middle } else { bad = middle }
  }

  good
}

fn last_open_second(lab: DrawnLab, from: Int, to: Int) -> Int? {
  var ends = List<Int>()
  for date in from / day - 1..=to / day + 1 {
    for rota in lab.rotas {
      if date == lab.closed_day or not rota.days.has(date.floor_mod(7)) { continue }
      closing_date = if rota.closes > rota.opens { date } else { date + 1 }
      end = min(lab.first_showing(closing_date * day + rota.closes), to)
      if end >= max(lab.first_showing(date * day + rota.opens), from) { ends.push(end) }
    }
  }

  ends.max()
}

fn is_open(lab: DrawnLab, second: Int) -> Bool { last_open_second(lab, second, second) is not none }

fn next_run(lab: DrawnLab, test: Test) -> Batch? {
  lab.runs
    .filter(run => run.tests.has(test.name) and run.start >= lab.now and is_open(lab, run.start))
    .min_by(run => run.start)
}

// The tube may be moved from the moment `earliest` until the second `deadline`.
data Window { to: Condition, earliest: Int, deadline: Int }

// A tube at the time of the report.
data Sample {
  lab: read DrawnLab,
  tests: List<Test>,
  place: Place,
  thaws: Int,
  seconds_in: Map<Place, Int>,
}

fn Sample.now(self) -> Int { @lab.now * micros }

fn Sample.is_frozen(self) -> Bool { @place is :kept(condition) and condition.kind is :frozen }

// The fraction of a life that these stays use, or none if one of them has no limit.
fn share_of(test: Test, stays: [(Place, Int)]) -> (i128, i128)? {
  var product: i128 = 1, used: i128 = 0
  for _, minutes in test.limits { product *= minutes }
  for (place, time) in stays {
    if time == 0 { continue }
    minutes = match place {
      :kept(condition) => try test.limits.get(condition)
      :unrecorded => try test.limits.values().min()
    }

    used += product / minutes * time
  }

  (used, product * 60 * micros)
}

fn Sample.past(self) -> List<(Place, Int)> {
  @seconds_in.map((place, seconds) => (place, seconds * micros))
}

fn Sample.lasts(self, test: Test, until: Int, moved: Int, to: Place) -> Bool {
  stays = @past() + [(@place, min(moved, until) - @now()), (to, max(until - moved, 0))]
  share_of(test, stays) is some((used, whole)) and used <= whole
}

fn Sample.expiry(self, test: Test, moved: Int, to: Place) -> Int {
  last_passing(@now(), horizon * day * micros, until => @lasts(test, until, moved, to))
}

fn Sample.makes_run(self, test: Test, moved: Int, to: Place) -> Bool {
  run = next_run(@lab, test) else return false
  @thaws <= test.max_thaws and @lasts(test, run.start * micros, moved, to)
}

// A window for each test that this condition would save. None of them loses a test.
fn Sample.windows_in(self, to: Condition) -> List<Window> {
  cold: Place = :kept(to)
  safe = @tests.filter(test => @makes_run(test, @now(), @place))
  too_soon = last_passing(
    @now() - 1,
    horizon * day * micros,
    moved => safe.any(test => not @makes_run(test, moved, cold)),
  )
  earliest = too_soon + 1

  @tests.filter_map(test => {
    if safe.has(test) or not @makes_run(test, @now(), cold) { return none }
    last = last_passing(@lab.now, horizon * day, second => @makes_run(test, second * micros, cold))
    Window { to, earliest, deadline: try last_open_second(@lab, earliest.ceil_div(micros), last) }
  })
}

fn Sample.best_window(self) -> Window? {
  if @is_frozen() { return none }

  windows = @lab.conditions.filter(to => to.kind is :chilled).flat_map(to => @windows_in(to))
  windows.max_by(window => {
    runs = @tests.count(test => @makes_run(test, window.deadline * micros, :kept(window.to)))
    (runs, window.deadline)
  })
}

// The tube's thaws once it's ready for a run at this second.
fn Sample.thaws_at(self, second: Int) -> Int {
  if not @is_frozen() { return @thaws }

  var earlier = Set<Int>()
  for test in @tests {
    run = next_run(@lab, test) else continue
    if run.start < second
        and @makes_run(test, @now(), @place)
        and @thaws_at(run.start) <= test.max_thaws {
      earlier.add(run.start)
    }
  }

  @thaws + earlier.size + 1
}

fn thaws_text(thaws: Int) -> Text {
  if thaws == 1 { "1 thaw" } else { "{thaws} thaws" }
}

fn Sample.booking_text(self, test: Test, expiry: Int) -> Text {
  run = next_run(@lab, test) else return "NO RUN: none is scheduled in bench hours"
  if run.start > expiry {
    return "NO RUN: it runs out before {run.id} at {@lab.shown(run.start)}"
  }

  if @thaws_at(run.start) > test.max_thaws {
    return "NO RUN: after its earlier runs, {run.id} would be a thaw too many"
  }

  "run {run.id} at {@lab.shown(run.start)}"
}

fn Sample.finding_text(self, test: Test, chill: Window?) -> Text {
  (used, whole) = share_of(test, @past()) else {
    unlisted = @past().filter(stay => share_of(test, [stay]) is none)
    return "UNUSABLE: kept in {unlisted[0].0.name()}, which has no limit for this test"
  }

  tenths = (used * 1000 + whole - 1) / whole
  share = "{tenths / 10}.{tenths % 10}% used"
  if used > whole { return "{share}, EXPIRED" }
  if @thaws_at(@lab.now) > test.max_thaws {
    return "{share}, UNUSABLE: running it would mean more than {thaws_text(test.max_thaws)}"
  }

  if_left = @expiry(test, @now(), @place)
  expiry = match chill {
    none => if_left
    some(window) => min(
      @expiry(test, window.earliest, :kept(window.to)),
      @expiry(test, window.deadline * micros, :kept(window.to)),
    )
  }

  second = expiry / micros
  unchilled = if expiry == if_left {
    ""
  } else {
    " if chilled, or {@lab.shown(if_left / micros)} if not"
  }

  closure = match last_open_second(@lab, @lab.now, second) {
    none => "\n    the bench is closed until after then"
    some(open) if open < second =>
      "\n    the bench is closed then, and last open {@lab.shown(open)}"
    some(_) => ""
  }

  "{share}, {@booking_text(test, second)}\n    runs out {@lab.shown(second)}{unchilled}{closure}"
}

fn Sample.text(self) -> Text {
  var text = "{@place.name()}, {thaws_text(@thaws)}\n"
  stays = @seconds_in.filter_map((place, seconds) => {
    if seconds == 0 { return none }
    hours = if seconds >= hour { "{seconds / hour}h" } else { "" }
    minutes = if seconds >= 60 { "{seconds % hour / 60}m" } else { "" }
    "{place.name()} {hours}{minutes}{seconds % 60}s"
  })

  if not stays.is_empty() { text.add("  so far: {stays.join(", ")}\n") }

  chill = @best_window()
  if chill is some(window) {
    text.add("  CHILL in {window.to.name} by {@lab.shown(window.deadline)}")
    if window.earliest > @now() {
      text.add(", but not before {@lab.shown(window.earliest.ceil_div(micros))}")
    }

    text.add("\n")
  }

  for test in @tests { text.add("  {test.name}: {@finding_text(test, chill)}\n") }
  text
}

fn parent_of(lab: DrawnLab, id: Text) -> Text? {
  lab.records.first_where(record => record.event == :divide(id))?.tube
}

fn tests_of(lab: DrawnLab, id: Text) -> List<Test> {
  names = lab.listed_tests.get(id)
    else return tests_of(lab, parent_of(lab, id) else panic("only a portion has no list of tests"))

  names.flat_map(name => lab.tests.filter(test => test.name == name))
}

pub fn expected_report(lab: DrawnLab) -> Text {
  var text = "As of {lab.shown(lab.now)}\n", book = Logbook {}
  for run in lab.runs.filter(run => run.start >= lab.now and not is_open(lab, run.start)) {
    text.add("Run {run.id} at {lab.shown(run.start)} takes no tubes: the bench is closed.\n")
  }

  for record in lab.records { book.add(record) }
  for id, log in book.logs {
    if log.is_discarded() { continue }

    sample = Sample {
      lab,
      tests: tests_of(lab, id),
      place: log.place_at(lab.now),
      thaws: log.thaws(),
      seconds_in: log.seconds_in_each_place(lab.now),
    }

    origin = if parent_of(lab, id) is some(parent) { " (from {parent})" } else { "" }
    text.add("\nTube {id}{origin}: {sample.text()}")
  }

  text
}
