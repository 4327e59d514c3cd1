// Says which run can still take a tube for each of its tests, and when it must be chilled.

part proofs/plan

import ./chilling { Chilling, Wait, spoils }
import ./conditions { Place }
import ./history { History }
import ./lab { Assay, Run }
import ./life { Life, lasts_if_moved, lasts_until }
import ./limits { Share }
import ./rack { Refusal, Tube }
import ./schedule { Schedule, can_take, is_offered }

pub data Plan {
  // The tube's history up to the schedule's `now`.
  history: History,
  // It's none unless chilling gets the tube to a run that it would otherwise miss.
  chilling: Chilling?,
  // One for each of the tube's tests, in the same order.
  findings: List<Finding>,
}

// The share is none if the tube has been in a condition that the test has no limit for.
pub data Finding { assay: Frozen<Assay>, share: Share?, outlook: Outlook }

pub type Outlook = usable(Projection) | expired | kept_unlisted(Place) | out_of_thaws

pub data Projection {
  // When the life runs out if the tube stays where it is.
  expires_if_left: Moment,
  // The soonest that it can run out if the plan's chilling is done. With none, it's the same.
  expires: Moment,
  // The last moment by then at which the bench is open, if there's one to come.
  last_open: Moment?,
  booking: Booking,
}

// What happens about the test's next run.
pub type Booking = assigned(Run) | too_late(Run) | needs_extra_thaw(Run) | no_run

// The run that the tube is assigned to for this test.
pub fn Outlook.run(self) -> Run? {
  if self is :usable(projection) and projection.booking is :assigned(run) { run } else { none }
}

// Whether the tube is within its life at `at`, whenever in its window it's chilled.
pub spec fn lasts_as_planned(assay: Assay, history: History, chill: Chilling?, at: Moment) -> Bool {
  match chill {
    none => lasts_until(assay.limits, history, at)
    some(window) => every moved: Moment {
      if window.earliest <= moved <= window.latest {
        lasts_if_moved(assay.limits, history, moved, :kept(window.to), at)
      }
    }
  }
}

// The thaws that a tube will have had at its first run.
pub spec fn fewest_thaws(history: History) -> Int {
  history.thaws + if history.place.is_frozen() { 1 } else { 0 }
}

// What must be true of any run that a tube is assigned to.
pub spec fn is_safe(assay: Assay, history: History, chill: Chilling?, run: Run) -> Bool {
  lasts_as_planned(assay, history, chill, run.start) and fewest_thaws(history) <= assay.max_thaws
}

// Whether both expiries are exact, and any reason that's given for having no run is true.
pub spec fn Outlook.is_true_of(
  self,
  assay: Assay,
  history: History,
  chill: Chilling?,
  schedule: Schedule,
) -> Bool {
  opaque

  match self {
    :kept_unlisted(place) => assay.limits.is_ruled_out_by(place, history)
    :expired => not lasts_until(assay.limits, history, history.as_of)
    :out_of_thaws => fewest_thaws(history) > assay.max_thaws
    :usable(projection) => lasts_until(assay.limits, history, history.as_of)
      and fewest_thaws(history) <= assay.max_thaws
      and projection.has_exact_expiries(assay, history, chill)
      and projection.follows(schedule, assay)
  }
}

pub spec fn Projection.has_exact_expiries(
  self,
  assay: Assay,
  history: History,
  chill: Chilling?,
) -> Bool {
  every at: Moment {
    (at <= @expires_if_left) == lasts_until(assay.limits, history, at)
      and (at <= @expires) == lasts_as_planned(assay, history, chill, at)
  }
}

// Whether the booking is about the test's next run, which is too late only if it's after the
// expiry, and any last opening is within bench hours and the tube's life.
pub spec fn Projection.follows(self, schedule: Schedule, assay: Assay) -> Bool {
  next = schedule.next_run(assay.name)
  is_about_next = match @booking {
    :no_run => next is none
    :too_late(run) => next == run and run.start > @expires
    :assigned(run) | :needs_extra_thaw(run) => next == run and run.start <= @expires
  }

  is_about_next
    and (@last_open is not some(at)
      or (schedule.now <= at <= @expires and schedule.lab.hours.is_staffed(at)))
}

// Whether a run is too late only if it would be with no chilling too.
pub spec fn Finding.keeps_its_run(self, history: History) -> Bool {
  :usable(projection) = @outlook else return true
  projection.booking is not :too_late(run) or not lasts_until(@assay.limits, history, run.start)
}

// The times at which the tube is assigned to a run.
pub spec fn Plan.run_starts(self) -> SpecSet<Moment> {
  SpecSet.of(@findings.filter_map(finding => finding.outlook.run()?.start))
}

// The thaws that the tube will have had once it's ready for a run at `start`. A frozen one needs a
// thaw for that run, and one for each earlier time at which it's assigned to any.
pub spec fn Plan.thaws_by(self, start: Moment) -> Int {
  earlier = @run_starts().filter(at => at < start).size()
  @history.thaws + if @history.place.is_frozen() { earlier + 1 } else { 0 }
}

// Fails if the tube has been discarded, or has a record that's later than the schedule's `now`.
pub fn for_tube(tube: Tube, schedule: Schedule) -> Plan {
  claim fails == (tube.is_discarded or schedule.now < tube.history.as_of)
  claim if succeeds { result.history == tube.history.until(schedule.now) }

  // There's one finding for each of the tube's own tests, in their order.
  claim if succeeds { result.findings.map(finding => finding.assay) == tube.assays }

  // Each has the exact share and expiries.
  claim if succeeds {
    every finding in result.findings {
      finding.assay.limits.is_exact_share(finding.share, result.history)
        and finding.outlook.is_true_of(finding.assay, result.history, result.chilling, schedule)
    }
  }

  // No tube is assigned to a run that starts after it expires, or outside bench hours.
  claim if succeeds {
    every finding in result.findings {
      if finding.outlook.run() is some(run) {
        is_safe(finding.assay, result.history, result.chilling, run)
          and can_take(schedule.lab, schedule.now, run, finding.assay.name)
          and is_offered(schedule.lab, schedule.now, run, finding.assay.name)
          and schedule.lab.runs.has(run)
      }
    }
  }

  // No run takes a tube past its thaw limit, and none is refused for a thaw that's within it.
  claim if succeeds {
    every finding in result.findings {
      if finding.outlook is :usable(projection) {
        match projection.booking {
          :assigned(run) => result.thaws_by(run.start) <= finding.assay.max_thaws
          :needs_extra_thaw(run) => result.thaws_by(run.start) > finding.assay.max_thaws
          :too_late(_) | :no_run => true
        }
      }
    }
  }

  // Chilling never costs a test a run that the tube would have lasted until.
  claim if succeeds {
    every finding in result.findings { finding.keeps_its_run(result.history) }
  }

  claim if succeeds and result.chilling is some(window) {
    window.is_possible(schedule.lab, schedule.now) and not tube.history.place.is_frozen()
  }

  if tube.is_discarded { fail Refusal.discarded }

  history = tube.history.until(schedule.now)
  waiting = waits(tube.assays, history, schedule)
  chill = chilling.advise(waiting, history, schedule.lab)
  thaw_times = thaws_for_runs(tube.assays, history, schedule)
  findings = tube.assays.map(assay => Finding {
    assay,
    share: assay.limits.share_used(history),
    outlook: assess(assay, history, schedule, chill, thaw_times),
  })

  prove every finding in findings { finding.keeps_its_run(history) } by {
    no_run_is_lost(finding, waiting, history, chill, schedule)
  }

  plan = Plan { history, chilling: chill, findings }
  proof thaw_times_are_run_starts(plan, tube.assays, schedule, thaw_times)
  plan
}

// The tests that the tube is still good for and that have a run to wait for.
fn waits(assays: [Frozen<Assay>], history: History, schedule: Schedule) -> List<Wait> {
  claim every wait in result { wait.life.history == history and wait.until >= schedule.now }
  claim every assay in assays { is_waiting(assay, result, history, schedule) }

  var found = List<Wait>()
  for assay in assays {
    life = Life.of(assay.limits, history) else continue
    run = schedule.next_run(assay.name) else continue
    if has_thaws_for(assay, history, 0) { found.push(Wait { life, until: run.start }) }
  }

  found
}

fn assess(
  assay: Assay,
  history: History,
  schedule: Schedule,
  chill: Chilling?,
  thaw_times: [Moment],
) -> Outlook {
  claim result.is_true_of(assay, history, chill, schedule)
  claim result.counts_thaws(assay, history, thaw_times)
  claim if history.place.is_frozen() and chill is none and history.as_of == schedule.now {
    result.run()?.start == start_from_frozen(assay, history, schedule, thaw_times)
  }

  claim if result.run() is some(run) {
    is_safe(assay, history, chill, run) and can_take(schedule.lab, schedule.now, run, assay.name)
  }

  if assay.limits.unlisted_place(history) is some(place) { return :kept_unlisted(place) }
  life = Life.of(assay.limits, history) else return :expired
  if not has_thaws_for(assay, history, 0) { return :out_of_thaws }

  expires_if_left = life.expiry()
  expires = match chill {
    none => expires_if_left
    some(window) => life.expiry_if_moved_between(window.earliest, window.latest, :kept(window.to))
  }

  booking: Booking = match schedule.next_run(assay.name) {
    none => :no_run
    some(run) if run.start > expires => :too_late(run)
    some(run) if not has_thaws_for(assay, history, thaw_times.count(at => at < run.start)) =>
      :needs_extra_thaw(run)
    some(run) => :assigned(run)
  }

  :usable(Projection {
    expires_if_left,
    expires,
    last_open: schedule.lab.hours.last_open(schedule.now, expires),
    booking,
  })
}

// A frozen tube has to be thawed for a run, on top of its thaws for any earlier runs.
fn has_thaws_for(assay: Assay, history: History, earlier_runs: Size) -> Bool {
  to_come = if history.place.is_frozen() { earlier_runs + 1 } else { 0 }
  history.thaws <= assay.max_thaws - to_come
}

// The times at which a frozen tube is thawed for runs. It goes back to the freezer between them.
fn thaws_for_runs(assays: [Frozen<Assay>], history: History, schedule: Schedule) -> List<Moment> {
  proved require history.as_of == schedule.now

  claim result.all_distinct(at => at)
  claim if history.place.is_frozen() { are_thaw_times(result, assays, history, schedule) }

  if not history.place.is_frozen() { return [] }

  var times = List<Moment>()
  by_start = assays.sorted_by(assay => next_start(assay, schedule))
  for done, assay in by_start {
    invariant are_thaw_times(times, by_start[..done], history, schedule)

    proof later_thaw_changes_nothing(
      by_start[..done + 1],
      history,
      schedule,
      times,
      next_start(assay, schedule),
    )
    if assess(assay, history, schedule, none, times).run() is some(run) {
      times.push_unique(run.start)
    }
  }

  times
}

fn next_start(assay: Assay, schedule: Schedule) -> Moment {
  schedule.next_run(assay.name)?.start else schedule.now
}
