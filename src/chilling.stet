// Chooses when a tube must be chilled. A tube is in one place for all its tests, so they share one
// answer.

import ./conditions { Condition, Place }
import ./history { History }
import ./lab { Lab }
import ./limits { Limits }
import ./life { Life, lasts_if_moved, lasts_until }

// Move the tube to this condition at any time from `earliest` to `latest`. The bench is open at
// `latest`.
pub data Chilling { to: Condition, earliest: Moment, latest: Moment }
  where earliest <= latest and to.kind is :chilled

// Whether staff can do as they're told: the condition is one of the lab's, the window hasn't
// passed and has a whole second in it, and its deadline is within bench hours.
pub spec fn Chilling.is_possible(self, lab: Lab, now: Moment) -> Bool {
  lab.conditions.has(@to)
    and now <= @earliest
    and @earliest.round_up(1s) <= @latest
    and lab.hours.is_staffed(@latest)
}

// A test's life, and the start of the run that it has to last until.
pub data Wait { life: Life, until: Moment }

// Whether a tube that would last until `at` where it is doesn't, if it's moved at `moved`.
pub spec fn spoils(limits: Limits, history: History, moved: Moment, to: Place, at: Moment) -> Bool {
  opaque

  lasts_until(limits, history, at) and not lasts_if_moved(limits, history, moved, to, at)
}

// Whether no move from `earliest` on costs the test its run, if its life is this history's.
pub spec fn Wait.allows_move(self, history: History, earliest: Moment, to: Place) -> Bool {
  every moved: Moment {
    if @life.history == history and earliest <= moved {
      not spoils(@life.limits, history, moved, to, @until)
    }
  }
}

data Rescue { chilling: Chilling, tests_saved: Size }

// Picks the chilled condition that saves the most tests, and then the one that leaves most time.
pub fn advise(waits: [Wait], history: History, lab: Lab) -> Chilling? {
  // Taking a tube out of the freezer would cost it a thaw.
  claim if history.place.is_frozen() { result is none }
  claim if result is some(window) { window.is_possible(lab, history.as_of) }
  claim if result is some(window) {
    every wait in waits { wait.allows_move(history, window.earliest, :kept(window.to)) }
  }

  if history.place.is_frozen() { return none }

  lab.conditions
    .filter_map(condition => rescue_in(condition, waits, history, lab))
    .max_by(rescue => (rescue.tests_saved, rescue.chilling.latest))?.chilling
}

// The window that saves every test that this condition can save, and loses none.
fn rescue_in(condition: Condition, waits: [Wait], history: History, lab: Lab) -> Rescue? {
  claim if result?.chilling is some(window) {
    window.to == condition
      and history.as_of <= window.earliest
      and window.earliest.round_up(1s) <= window.latest
      and lab.hours.is_staffed(window.latest)
  }

  claim if result?.chilling is some(window) {
    every wait in waits { wait.allows_move(history, window.earliest, :kept(window.to)) }
  }

  if condition.kind is not :chilled { return none }

  now = history.as_of
  cold: Place = :kept(condition)
  var earliest = now, deadlines = List<Moment>()
  for wait in waits {
    proof longest_stay_is_safe(wait, cold)
    if wait.life.longest_stay(cold, history.place, wait.until - now) is some(in_cold) {
      // This test makes its run as things are, and may not stand being chilled for longer.
      earliest = max(earliest, wait.until - in_cold)
    } else if wait.life.longest_stay(history.place, cold, wait.until - now) is some(in_place) {
      // Deadlines are whole seconds, so that a window is still one when it's printed.
      deadlines.push((now + in_place).round_down(1s))
    }
  }

  // A shift may close partway through a second, and the window still needs a whole one in it.
  staffed = deadlines.filter_map(deadline => lab.hours.last_open(earliest.round_up(1s), deadline))
  Rescue {
    chilling: Chilling { to: condition, earliest, latest: try staffed.min() },
    tests_saved: staffed.size,
  }
}

// A move can only cost a test its run by keeping the tube in `to` for longer than it can stay.
proof fn longest_stay_is_safe(wait: Wait, to: Place) {
  claim every moved: Moment {
    life = wait.life
    total = wait.until - life.history.as_of
    if moved >= life.history.as_of and spoils(life.limits, life.history, moved, to, wait.until) {
      moved < wait.until
        and life.survives(to, 0, life.history.place, total)
        and not life.survives(to, wait.until.micros() - moved.micros(), life.history.place, total)
    }
  }
}
