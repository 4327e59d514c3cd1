// Projects when a tube's life for one test runs out.

import big { Integer }
import ./conditions { Place }
import ./history { History }
import ./limits { Limits, time_uses_life }

// The life that's left in a tube that hasn't expired.
pub type Life {
  pub readonly limits: read Limits,
  pub readonly history: read History,
  left: Integer,
}
  claim @left.value() == @limits.whole.value() - @limits.cost(@history) and @left.value() >= 0

// Returns none if the tube has expired. One that has used exactly its whole life still has this
// moment.
pub fn Life.of(limits: Limits, history: History) -> Life? {
  claim (result is none) == (limits.cost(history) > limits.whole.value())
  claim if result is some(life) { life.limits == limits and life.history == history }

  left = limits.whole.sub(limits.used(history))
  if is_negative(left) { none } else { Life { limits, history, left } }
}

// Whether a tube is within its life at `at`, if it stays where it is until then.
pub spec fn lasts_until(limits: Limits, history: History, at: Moment) -> Bool {
  limits.cost(history) + limits.price(history.place) * (at.micros() - history.as_of.micros())
    <= limits.whole.value()
}

// The same, if it's moved at `moved`, which may be later than `at`.
pub spec fn lasts_if_moved(
  limits: Limits,
  history: History,
  moved: Moment,
  to: Place,
  at: Moment,
) -> Bool {
  if at <= moved { return lasts_until(limits, history, at) }

  limits.cost(history)
      + limits.price(history.place) * (moved.micros() - history.as_of.micros())
      + limits.price(to) * (at.micros() - moved.micros())
    <= limits.whole.value()
}

// The last moment at which the tube is within its life, if it stays where it is.
pub fn Life.expiry(self) -> Moment {
  claim result >= @history.as_of
  claim every at: Moment { (at <= result) == lasts_until(@limits, @history, at) }

  @history.as_of + time_to_spend(@left, @limits.rate(@history.place))
}

// The last moment at which the tube is within its life, if it's moved at `moved`.
pub fn Life.expiry_if_moved(self, moved: Moment, to: Place) -> Moment {
  require moved >= @history.as_of

  claim every at: Moment {
    (at <= result) == lasts_if_moved(@limits, @history, moved, to, at)
  }

  left = @left_after(@history.place, moved - @history.as_of)
  if is_negative(left) { return @expiry() }

  // These steps keep the proof quick.
  prove (moved - @history.as_of).micros() == moved.micros() - @history.as_of.micros()
  prove every at: Moment {
    if at <= moved { lasts_until(@limits, @history, at) }
  }

  moved + time_to_spend(left, @limits.rate(to))
}

// The last moment at which the tube is sure to be within its life, if it's moved at some time from
// `earliest` to `latest`.
pub fn Life.expiry_if_moved_between(self, earliest: Moment, latest: Moment, to: Place) -> Moment {
  require @history.as_of <= earliest <= latest

  claim every at: Moment {
    every moved: Moment {
      if at <= result and earliest <= moved <= latest {
        lasts_if_moved(@limits, @history, moved, to, at)
      }
    }
  }

  // It's no earlier than it has to be.
  claim every at: Moment {
    if lasts_if_moved(@limits, @history, earliest, to, at)
        and lasts_if_moved(@limits, @history, latest, to, at) {
      at <= result
    }
  }

  // Moving later either always uses more life or always uses less, so the worst case is at an end.
  min(@expiry_if_moved(earliest, to), @expiry_if_moved(latest, to))
}

// Whether the tube lasts for `total`, with `micros` of that in `place` and the rest in `other`.
pub spec fn Life.survives(self, place: Place, micros: Int, other: Place, total: Duration) -> Bool {
  @limits.cost(@history)
      + @limits.price(place) * micros
      + @limits.price(other) * (total.micros() - micros)
    <= @limits.whole.value()
}

// How much of `total` the tube can spend in `place`, if it spends the rest in `other`. Returns none
// if it wouldn't last even with all of that time in `other`.
pub fn Life.longest_stay(self, place: Place, other: Place, total: Duration) -> Duration? {
  require total >= 0s

  claim (result is none) == not @survives(place, 0, other, total)
  claim if result is some(stay) {
    0s <= stay <= total and every micros in 0..=total.micros() {
      (micros <= stay.micros()) == @survives(place, micros, other, total)
    }
  }

  spare = @left_after(other, total)
  if is_negative(spare) { return none }
  if not is_negative(@left_after(place, total)) { return total }

  extra_rate = @limits.rate(place).sub(@limits.rate(other))
  time_to_spend(spare, extra_rate)
}

fn is_negative(units: Integer) -> Bool {
  claim result == (units.value() < 0)

  units.compare(Integer.from_int(0)) < 0
}

// The units that are left after more time in a place, which are negative if it's too long.
fn Life.left_after(self, place: Place, time: Duration) -> Integer {
  claim result.value() == @left.value() - @limits.price(place) * time.micros()

  @left.sub(@limits.rate(place).mul_int(time.micros()))
}

// The longest time that `units` pay for, at `rate` for each microsecond.
fn time_to_spend(units: Integer, rate: Integer) -> Duration {
  proved require units.value() >= 0 and rate.value() > 0

  claim result >= 0s
  claim every micros: Int {
    (micros <= result.micros()) == (rate.value() * micros <= units.value())
  }

  division = units.div_rem_floor(rate) else panic("a rate is positive")
  micros = division.quotient.to_int() else panic("no tube outlasts its longest limit")
  Duration.checked_from_micros(micros) else panic("no tube outlasts its longest limit")
}

// What's projected is what the history will say, once the move and the time are recorded.
pub fn projection_comes_true(
  limits: Limits,
  history: History,
  moved: Moment,
  to: Place,
  at: Moment,
) -> ProofOnly<Bool> {
  require history.as_of <= moved <= at

  claim succeeds and result

  after_move = history.moved(moved, to)
  later = after_move.until(at)
  proof time_uses_life(limits, history, moved)
  proof time_uses_life(limits, after_move, at)
  prove limits.cost(after_move) == limits.cost(history.until(moved))
  prove limits.cost(later)
    == limits.cost(after_move) + limits.price(to) * (at.micros() - moved.micros())
  proof_only(
    lasts_if_moved(limits, history, moved, to, at) == (limits.cost(later) <= limits.whole.value())
  )
}
