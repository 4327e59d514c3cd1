// Finds each test's next run.

import ./conditions { Name }
import ./lab { Lab, Run }

// A lab's runs as they stand at one moment. Life is never restored, so a tube that can't last until
// a test's next run can't last until a later one, and only the next one is kept.
pub type Schedule {
  pub readonly lab: read Lab,
  pub readonly now: Moment,
  next_runs: Map<Name, Run>,
}
  claim every name, run in @next_runs { @lab.runs.has(run) and can_take(@lab, @now, run, name) }
  // No run that could take a tube is overlooked, whatever the test.
  claim every name: Name { is_soonest(@next_runs.get(name), @lab, @now, name) }

// Whether a run is for this test, hasn't started yet, and starts within bench hours.
pub spec fn is_offered(lab: Lab, now: Moment, run: Run, test_name: Str) -> Bool {
  run.start >= now
    and lab.hours.is_staffed(run.start)
    and any name in run.tests { name == test_name }
}

pub fn can_take(lab: Lab, now: Moment, run: Run, test_name: Str) -> Bool {
  claim if result { is_offered(lab, now, run, test_name) }

  // That `is_open` finds every opening is only tested.
  claim if is_offered(lab, now, run, test_name) and lab.hours.is_open(run.start) { result }

  run.tests.any(name => name == test_name) and run.start >= now and lab.hours.is_open(run.start)
}

// Whether no run for the test starts before `next`, or there's no run at all if that's none.
pub spec fn is_soonest(next: Run?, lab: Lab, now: Moment, test_name: Str) -> Bool {
  opaque

  every run in lab.runs {
    if can_take(lab, now, run, test_name) returns true {
      next is some(first) and first.start <= run.start
    }
  }
}

pub fn Schedule.new(lab: Lab, now: Moment) -> Schedule {
  claim result.now == now and identical(result.lab, lab)

  var next_runs = Map<Name, Run>()
  for name in Set.of(lab.runs.flat_map(run => run.tests)) {
    if earliest_run(lab, now, name) is some(run) { next_runs[name] = run }
  }

  Schedule { lab, now, next_runs }
}

// Of runs that start together, this returns the one that's listed first.
fn earliest_run(lab: Lab, now: Moment, test_name: Str) -> Run? {
  claim if result is some(run) { lab.runs.has(run) and can_take(lab, now, run, test_name) }
  claim is_soonest(result, lab, now, test_name)

  lab.runs.filter(run => can_take(lab, now, run, test_name)).min_by(run => run.start)
}

pub fn Schedule.next_run(self, test_name: Name) -> read Run? {
  claim if result is some(run) { @lab.runs.has(run) and can_take(@lab, @now, run, test_name) }
  claim is_soonest(result, @lab, @now, test_name)

  @next_runs.get(test_name)
}

// The coming runs that take no tubes, because the bench is closed when they start.
pub fn Schedule.runs_while_closed(self) -> List<Run> {
  @lab.runs.filter(run => run.start >= @now and not @lab.hours.is_open(run.start))
}
