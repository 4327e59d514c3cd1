// When the bench is staffed.

import time { Date, TimeOfDay }
import zone { LocalTime, Zone }

// 1 is Monday and 7 is Sunday.
pub type Weekday = Int where 1 <= it <= 7

// A weekly opening, in local time. If it doesn't close later than it opens, it closes the next day.
pub data Shift { day: Weekday, opens: TimeOfDay, closes: TimeOfDay }

// No shift opens on a date that's in `closed`.
pub data Hours { zone: Zone, shifts: List<Shift>, closed: Set<Date> } where shifts.size > 0

// One shift on one date. The bench is open at both of its ends.
data Opening { from: Moment, to: Moment }

// Whether a moment is within bench hours: in one of the shifts, on a date that isn't closed.
// - When the lab's clocks show a shift's times is left to `reaches`, which is only tested.
pub spec fn Hours.is_staffed(self, at: Moment) -> Bool {
  opaque

  any date: Date { @is_staffed_by_shift_of(date, at) }
}

spec fn Hours.is_staffed_by_shift_of(self, date: Date, at: Moment) -> Bool {
  not @closed.has(date) and any shift in @shifts { @covers(shift, date, at) }
}

spec fn Hours.covers(self, shift: Shift, date: Date, at: Moment) -> Bool {
  is_same_day = shift.opens.ms_since_midnight() < shift.closes.ms_since_midnight()
  closing_date = (if is_same_day { some(date) } else { date.plus_days(1) }) else return false
  shift.day == date.weekday()
    and @reaches(date, shift.opens) returns _
    and @reaches(closing_date, shift.closes) returns _
    and @reaches(date, shift.opens) <= at <= @reaches(closing_date, shift.closes)
}

pub fn Hours.is_open(self, at: Moment) -> Bool {
  claim if result { @is_staffed(at) }

  @last_open(at, at) is not none
}

// The last moment from `earliest` to `latest` at which the bench is open.
pub fn Hours.last_open(self, earliest: Moment, latest: Moment) -> Moment? {
  claim if result is some(at) { earliest <= at <= latest and @is_staffed(at) }

  // Where clocks go back over midnight, the next date's shift may already have opened.
  last_date = @zone.to_local(latest).date
  var date = last_date.plus_days(1) else last_date
  var found: Moment? = none
  loop {
    for opening in @openings_on(date) {
      end = min(opening.to, latest)
      if end >= opening.from and end >= (found else earliest) { found = end }
    }

    // The shifts of earlier dates have all closed by the end of this one.
    if date.plus_days(1) is some(next) and @zone.start_of_day(next) < (found else earliest) {
      return found
    }

    date = date.plus_days(-1) else return found
  }
}

fn Hours.openings_on(self, date: Date) -> List<Opening> {
  claim every opening in result {
    every at: Moment {
      if opening.from <= at <= opening.to { @is_staffed_by_shift_of(date, at) }
    }
  }

  if @closed.has(date) { return [] }

  @shifts.filter_map(shift => {
    if shift.day != date.weekday() { return none }
    is_overnight = shift.closes.ms_since_midnight() <= shift.opens.ms_since_midnight()
    closing_date = if is_overnight { try date.plus_days(1) } else { date }
    Opening { from: @reaches(date, shift.opens), to: @reaches(closing_date, shift.closes) }
  })
}

// The first moment at which the lab's clocks show this time or a later one. Opening and closing
// both go by it, so shifts that meet still meet on the night that the clocks change.
fn Hours.reaches(self, date: Date, clock: TimeOfDay) -> Moment {
  match @zone.to_moment(LocalTime { date, time: clock }) {
    :unique(at) | :ambiguous(at, _) => at
    :skipped(before, _) => @zone.next_change(before) else panic("a change skipped this time")
  }
}
