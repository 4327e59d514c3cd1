// Writes plans for people to read, in the lab's local time.

import time
import zone { Zone }
import ./chilling { Chilling }
import ./plan { Booking, Finding, Projection }
import ./rack { Rack, Tube }
import ./schedule { Schedule }

// Reports on every tube that hasn't been discarded, in the order that they came into being.
pub fn write(rack: Rack, schedule: Schedule) -> Text {
  clocks = schedule.lab.hours.zone
  var text = "As of {show(schedule.now, clocks)}\n"
  for run in schedule.runs_while_closed() {
    text.add("Run {run.id} at {show(run.start, clocks)} takes no tubes: the bench is closed.\n")
  }

  for _, tube in rack.tubes {
    if not tube.is_discarded { add_tube(edit text, tube, schedule) }
  }

  text
}

fn add_tube(edit text: Text, tube: Tube, schedule: Schedule) {
  clocks = schedule.lab.hours.zone
  planned = plan.for_tube(tube, schedule)
  history = planned.history
  origin = if tube.parent is some(parent) { " (from {parent})" } else { "" }
  text.add(
    "\nTube {tube.id}{origin}: {history.place.name()}, {history.thaws.with_noun("thaw", "thaws")}\n"
  )

  spent = history.exposures
    .filter(exposure => exposure.time > 0s)
    .map(exposure => "{exposure.place.name()} {time.format_duration(exposure.time)}")
  if not spent.is_empty() { text.add("  so far: {spent.join(", ")}\n") }
  if planned.chilling is some(window) { text.add("  {instruction(window, schedule)}\n") }

  for finding in planned.findings {
    share = if finding.share is some(used) { "{used.percent()} used, " } else { "" }
    text.add("  {finding.assay.name}: {share}{verdict(finding, clocks)}\n")
    if finding.outlook is :usable(projection) { add_expiry(edit text, projection, clocks) }
  }
}

fn instruction(window: Chilling, schedule: Schedule) -> Text {
  clocks = schedule.lab.hours.zone
  deadline = "CHILL in {window.to.name} by {show(window.latest, clocks)}"
  if window.earliest == schedule.now { return deadline }
  "{deadline}, but not before {show(window.earliest.round_up(1s), clocks)}"
}

fn verdict(finding: Finding, clocks: Zone) -> Text {
  match finding.outlook {
    :usable(projection) => booking_text(projection.booking, clocks)
    :expired => "EXPIRED"
    :kept_unlisted(place) => "UNUSABLE: kept in {place.name()}, which has no limit for this test"
    :out_of_thaws => "UNUSABLE: running it would mean more than {finding.assay.max_thaws.with_noun("thaw", "thaws")}"
  }
}

fn booking_text(booking: Booking, clocks: Zone) -> Text {
  match booking {
    :assigned(run) => "run {run.id} at {show(run.start, clocks)}"
    :too_late(run) => "NO RUN: it runs out before {run.id} at {show(run.start, clocks)}"
    :needs_extra_thaw(run) => "NO RUN: after its earlier runs, {run.id} would be a thaw too many"
    :no_run => "NO RUN: none is scheduled in bench hours"
  }
}

fn add_expiry(edit text: Text, projection: Projection, clocks: Zone) {
  text.add("    runs out {show(projection.expires, clocks)}")
  if projection.expires != projection.expires_if_left {
    text.add(" if chilled, or {show(projection.expires_if_left, clocks)} if not")
  }

  shown = projection.expires.round_down(1s)
  text.add(match projection.last_open {
    none => "\n    the bench is closed until after then\n"
    some(open) if open < shown and is_in_calendar(shown) =>
      "\n    the bench is closed then, and last open {show(open, clocks)}\n"
    some(_) => "\n"
  })
}

// Drops any fraction of a second, so a deadline is never shown later than it is.
fn show(at: Moment, clocks: Zone) -> Text {
  if is_in_calendar(at) { clocks.format("%a %F %T %Z", at) } else { "after the year 9999" }
}

fn is_in_calendar(at: Moment) -> Bool { at.ms() <= time.max_millis }
