// Why a frozen tube's thaws are counted exactly. `thaws_for_runs` judges each test by the thaws
// found so far, and `for_tube` by all of them. They agree because the tests are taken in order of
// start. After that comes why chilling loses no run.
part of plan

// Whether a run is given or refused by the thaws in `times` that come before it.
spec fn Outlook.counts_thaws(self, assay: Assay, history: History, times: [Moment]) -> Bool {
  :usable(projection) = self else return true
  match projection.booking {
    :assigned(run) => thaws_at(run.start, history, times) <= assay.max_thaws
    :needs_extra_thaw(run) => thaws_at(run.start, history, times) > assay.max_thaws
    :too_late(_) | :no_run => true
  }
}

spec fn thaws_at(start: Moment, history: History, times: [Moment]) -> Int {
  history.thaws + if history.place.is_frozen() { times.count(at => at < start) + 1 } else { 0 }
}

// When a frozen tube that's thawed at `times` is run for this test, if it is.
spec fn start_from_frozen(
  assay: Assay,
  history: History,
  schedule: Schedule,
  times: [Moment],
) -> Moment? {
  opaque

  claim if result is some(at) { at == next_start(assay, schedule) }

  start = try schedule.next_run(assay.name)?.start
  is_run =
    lasts_until(assay.limits, history, start) and thaws_at(start, history, times) <= assay.max_thaws
  if is_run { start } else { none }
}

// Whether `times` are just the times at which a frozen tube that's thawed at them is run.
spec fn are_thaw_times(
  times: [Moment],
  assays: [Frozen<Assay>],
  history: History,
  schedule: Schedule,
) -> Bool {
  each_is_needed = every at in times {
    any assay in assays { start_from_frozen(assay, history, schedule, times) == at }
  }

  each_is_needed and every assay in assays {
    if start_from_frozen(assay, history, schedule, times) is some(at) { times.has(at) }
  }
}

proof fn later_thaw_changes_nothing(
  assays: [Frozen<Assay>],
  history: History,
  schedule: Schedule,
  times: [Moment],
  later: Moment,
) {
  require every assay in assays { next_start(assay, schedule) <= later }

  claim every assay in assays {
    start_from_frozen(assay, history, schedule, times + [later])
      == start_from_frozen(assay, history, schedule, times)
  }
}

proof fn same_number_before(starts: SpecSet<Moment>, times: [Moment], start: Moment) {
  require times.all_distinct(at => at), every at: Moment { starts.has(at) == times.has(at) }

  claim starts.filter(at => at < start).size() == times.count(at => at < start)

  from_set = starts.filter(at => at < start).keys()
  from_list = times.filter(at => at < start)
  pigeonhole(from_set, at => at, from_list)
  pigeonhole(from_list, at => at, from_set)
}

proof fn thaw_times_are_run_starts(
  plan: Plan,
  assays: [Frozen<Assay>],
  schedule: Schedule,
  times: [Moment],
) {
  require times.all_distinct(at => at), plan.findings.size == assays.size
  require if plan.history.place.is_frozen() {
    are_thaw_times(times, assays, plan.history, schedule)
  }

  require if plan.history.place.is_frozen() {
    every i, assay in assays {
      plan.findings[i].outlook.run()?.start
        == start_from_frozen(assay, plan.history, schedule, times)
    }
  }

  claim every start: Moment { plan.thaws_by(start) == thaws_at(start, plan.history, times) }

  if plan.history.place.is_frozen() {
    prove every start: Moment { plan.thaws_by(start) == thaws_at(start, plan.history, times) } by {
      same_number_before(plan.run_starts(), times, start)
    }
  }
}

// Whether the test is among the waits, if the tube is still good for it and it has a run.
spec fn is_waiting(assay: Assay, found: [Wait], history: History, schedule: Schedule) -> Bool {
  run = schedule.next_run(assay.name) else return true
  if lasts_until(assay.limits, history, history.as_of)
      and fewest_thaws(history) <= assay.max_thaws {
    any wait in found { wait.life.limits == assay.limits and wait.until == run.start }
  } else {
    true
  }
}

// Chilling spares every wait, and a test that could lose its run is one of them.
proof fn no_run_is_lost(
  finding: Finding,
  waiting: [Wait],
  history: History,
  chill: Chilling?,
  schedule: Schedule,
) {
  require finding.outlook.is_true_of(finding.assay, history, chill, schedule)
  require every wait in waiting { wait.life.history == history }
  require is_waiting(finding.assay, waiting, history, schedule)
  require if chill is some(window) {
    every wait in waiting { wait.allows_move(history, window.earliest, :kept(window.to)) }
  }

  claim finding.keeps_its_run(history)

  :usable(projection) = finding.outlook else return
  :too_late(run) = projection.booking else return
  limits = finding.assay.limits
  window = chill else return
  prove every moved: Moment {
    if window.earliest <= moved {
      not spoils(limits, history, moved, :kept(window.to), run.start)
    }
  }

  prove every moved: Moment {
    if window.earliest <= moved and lasts_until(limits, history, run.start) {
      lasts_if_moved(limits, history, moved, :kept(window.to), run.start)
    }
  }
}
