// A test's stability limits, and the share of its life that a history has used.
//
// An hour in a condition with a four-hour limit uses a quarter of the life. To add such shares
// without rounding, life is counted in units so small that a microsecond in any listed condition
// costs a whole number of them.

import big { Integer }
import error { Sentence }
import ./conditions { Condition, Place }
import ./history { Exposure, History }

// How long a fresh tube lasts in one condition.
pub data Limit { condition: Condition, lasts: Duration } where lasts > 0s

// What a microsecond costs under a limit.
type Rate { limit: Limit, units: Integer }

pub type Limits {
  // The units in a whole life, which is the product of the limits.
  pub readonly whole: Integer,
  rates: List<Rate>,
}
  claim @whole.value() > 0 and @rates.size > 0
  claim every rate in @rates {
    rate.units.value() * rate.limit.lasts.micros() == @whole.value()
  }

pub table BadLimits | message: Sentence {
  empty             | "needs a limit for at least one condition"
  repeated          | "has two limits for one condition"
}

pub fn Limits.new(limits: [Limit]) -> Limits fails BadLimits {
  claim if succeeds { result.listed() == limits }

  // No limit is hidden by another for the same condition, and no sound list is refused.
  claim succeeds == (limits.size > 0 and limits.all_distinct(limit => limit.condition))

  if limits.is_empty() { fail BadLimits.empty }
  if Set.of(limits.map(limit => limit.condition)).size < limits.size { fail BadLimits.repeated }

  var whole = Integer.from_int(1), rates = List<Rate>()
  for done, limit in limits {
    invariant rates.size == done and every i in 0..done { rates[i].limit == limits[i] }

    micros = limit.lasts.micros()
    rates = rates.map(rate => Rate { limit: rate.limit, units: rate.units.mul_int(micros) })
    rates.push(Rate { limit, units: whole })
    whole = whole.mul_int(micros)
  }

  Limits { whole, rates }
}

pub fn Limits.listed(self) -> List<Limit> { @rates.map(rate => rate.limit) }

// Whether the test has a limit that covers time in this place.
pub fn Limits.allows(self, place: Place) -> Bool {
  claim result == (@price(place) <= @whole.value())

  place is not :kept(condition) or @rates.any(rate => rate.limit.condition == condition)
}

// What a microsecond in this place costs. Its claims give its meaning in the lab's own terms.
pub spec fn Limits.price(self, place: Place) -> Int {
  opaque

  claim result > 0

  // In a listed condition, a whole life goes in exactly the listed time. In any other, it goes at
  // once.
  claim if place is :kept(condition) {
    if @rates.first_where(rate => rate.limit.condition == condition) is some(rate) {
      result * rate.limit.lasts.micros() == @whole.value()
    } else {
      result > @whole.value()
    }
  }

  // In unrecorded time, it goes in exactly the shortest listed time.
  claim if place is :unrecorded {
    (every rate in @rates { result * rate.limit.lasts.micros() >= @whole.value() })
      and any rate in @rates { result * rate.limit.lasts.micros() == @whole.value() }
  }

  found = match place {
    :kept(condition) => @rates.first_where(rate => rate.limit.condition == condition)
    :unrecorded => @rates.min_by(rate => rate.limit.lasts)
  }

  if found is some(rate) { rate.units.value() } else { @whole.value() + 1 }
}

// The units that a microsecond in this place costs.
pub fn Limits.rate(self, place: Place) -> Integer {
  claim result.value() == @price(place)

  found = match place {
    :kept(condition) => @rates.first_where(rate => rate.limit.condition == condition)
    :unrecorded => @rates.min_by(rate => rate.limit.lasts)
  }

  if found is some(rate) { rate.units } else { @whole.add_int(1) }
}

spec fn Limits.cost_of(self, exposure: Exposure) -> Int {
  @price(exposure.place) * exposure.time.micros()
}

pub spec fn Limits.cost(self, history: History) -> Int {
  history.exposures.sum(exposure => @cost_of(exposure))
}

// The units that a history has used.
pub fn Limits.used(self, history: History) -> Integer {
  claim result.value() == @cost(history)

  var used = Integer.from_int(0)
  for exposure in history.exposures {
    used = used.add(@rate(exposure.place).mul_int(exposure.time.micros()))
  }

  used
}

// An exact fraction of a test's life. It's above 1 once the tube has expired.
pub data Share { used: Integer, whole: Integer } where whole.sign() > 0

// Whether the tube has spent time in this place, and the test has no limit for it. Only in such a
// place does one microsecond cost more than a whole life.
pub spec fn Limits.is_ruled_out_by(self, place: Place, history: History) -> Bool {
  @price(place) > @whole.value()
    and any exposure in history.exposures { exposure.place == place and exposure.time > 0s }
}

// Whether this is the exact share that a history has used, or none if the test is ruled out.
pub spec fn Limits.is_exact_share(self, share: Share?, history: History) -> Bool {
  is_ruled_out = any exposure in history.exposures { @is_ruled_out_by(exposure.place, history) }
  match share {
    none => is_ruled_out
    some(known) => not is_ruled_out
      and known.used.value() == @cost(history)
      and known.whole.value() == @whole.value()
  }
}

// Returns none if the tube has been in a condition that has no limit to measure it against.
pub fn Limits.share_used(self, history: History) -> Share? {
  claim @is_exact_share(result, history)

  if @unlisted_place(history) is not none { return none }
  Share { used: @used(history), whole: @whole }
}

// The first place in which the tube has spent time that the test doesn't allow.
pub fn Limits.unlisted_place(self, history: History) -> Place? {
  claim match result {
    some(place) => @is_ruled_out_by(place, history) and @cost(history) > @whole.value()
    none => every exposure in history.exposures { not @is_ruled_out_by(exposure.place, history) }
  }

  history.exposures.first_where(
    exposure => exposure.time > 0s and not @allows(exposure.place)
  )?.place
}

// The share as a percentage, rounded up to a tenth so that an expired tube never shows 100.0%.
pub fn Share.percent(self) -> Text {
  tenths = @used.mul_int(1000).div_rounded(@whole, :ceiling) else panic("a whole life isn't 0")
  digits = tenths.decimal().pad_start(2, '0')
  "{digits[..digits.size - 1]}.{digits[digits.size - 1..]}%"
}

// Time only ever adds to the life that's used, at the rate of the place where it was spent.
pub proof fn time_uses_life(limits: Limits, history: History, at: Moment) {
  require at >= history.as_of

  claim limits.cost(history.until(at))
    == limits.cost(history) + limits.price(history.place) * (at - history.as_of).micros()

  before = history.exposures
  after = history.until(at).exposures
  added = Exposure { place: history.place, time: at - history.as_of }
  if before.find_where(exposure => exposure.place == history.place) is some(i) {
    prove after[i].place == history.place and before[i].place == history.place
    prove after[i].time.micros() == before[i].time.micros() + added.time.micros()
    prove limits.cost_of(after[i]) == limits.cost_of(before[i]) + limits.cost_of(added)
  }
}
