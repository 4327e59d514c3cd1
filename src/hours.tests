import tzdata
import ./samples { moment, monday }

fn shift(day: Weekday, opens: Str, closes: Str) -> Shift {
  Shift {
    day,
    opens: TimeOfDay.parse(opens) else panic("not a time"),
    closes: TimeOfDay.parse(closes) else panic("not a time"),
  }
}

fn in_berlin(shifts: List<Shift>) -> Hours {
  Hours { zone: tzdata.load("Europe/Berlin") else panic("no such zone"), shifts, closed: Set() }
}

test "the bench is open from its opening to its closing, in local time" {
  hours = in_berlin([shift(1, "08:00", "17:00")])
  expect hours.is_open(monday(7h)) and hours.is_open(monday(16h))
  expect not hours.is_open(monday(7h - 1us)) and not hours.is_open(monday(16h + 1us))
  expect hours.is_open(moment("2027-07-05T06:00:00Z"))
  expect not hours.is_open(moment("2027-07-05T16:00:00Z"))
}

test "the last opening is found across a weekend and a holiday" {
  var hours = in_berlin([shift(1, "08:00", "17:00"), shift(5, "08:00", "13:00")])
  hours.closed.add(time.date(monday(0s)))
  expect hours.last_open(monday(-200h), monday(12h)) == moment("2027-01-01T13:00:00+01:00")
  expect hours.last_open(monday(0s), monday(12h)) is none
}

test "a shift that ends in the hour that the clocks skip ends when they jump" {
  hours = in_berlin([shift(6, "22:00", "02:30")])
  expect hours.last_open(moment("2027-03-27T00:00:00Z"), moment("2027-03-29T00:00:00Z"))
    == moment("2027-03-28T03:00:00+02:00")
}

test "shifts that meet in the hour that the clocks repeat leave no gap" {
  hours = in_berlin([shift(6, "22:00", "02:30"), shift(7, "02:30", "08:00")])
  expect hours.is_open(moment("2027-10-30T22:00:00Z") + 15m * each(0..24))
}

test "the search ends at both ends of the calendar" {
  hours = in_berlin([shift(1, "08:00", "17:00")])
  first = moment("0000-01-01T00:00:00Z")
  last = moment("9999-12-31T23:59:59Z")
  expect hours.last_open(first, first + 1h) is none
  expect hours.last_open(first, last) == moment("9999-12-27T17:00:00+01:00")
}

type Hour = Int where 0 <= it <= 23
type HourOfFortnight = Int where 0 <= it <= 335
type DayOfFortnight = Int where 0 <= it <= 13

test "agrees with marking each open hour of a fortnight" (
  weekly: List<(Weekday, Hour, Hour)>,
  holidays: List<DayOfFortnight>,
  earliest: HourOfFortnight,
  latest: HourOfFortnight,
) {
  if weekly.is_empty() { return }

  var open = Set<Int>()
  for day in -1..14 {
    for (weekday, opens, closes) in weekly {
      if day.floor_mod(7) + 1 != weekday or holidays.any(holiday => holiday == day) { continue }
      length = if closes > opens { closes - opens } else { closes + 24 - opens }
      for hour in 0..=length { open.add(day * 24 + opens + hour) }
    }
  }

  var expected: Moment? = none
  for hour in earliest..=latest {
    if open.has(hour) { expected = monday(1h * hour) }
  }

  hours = Hours {
    zone: Zone.new_utc(),
    shifts: weekly.map(
      ((day, opens, closes)) => shift(day, "{opens.zero_pad(2)}:00", "{closes.zero_pad(2)}:00")
    ),
    closed: Set.of(holidays.map(day => time.date(monday(24h * day)))),
  }

  expect hours.last_open(monday(1h * earliest), monday(1h * latest)) == expected
}

// A zone, and the start of the day in UTC on which its clocks make that change.
table OddChange      | zone_name: Str        | day: Str {
  skips_midnight     | "America/Sao_Paulo"   | "2018-11-04T00:00:00Z"
  repeats_midnight   | "America/Havana"      | "2018-11-04T00:00:00Z"
  back_over_midnight | "America/St_Johns"    | "2010-11-07T00:00:00Z"
  skips_half_an_hour | "Australia/Lord_Howe" | "2018-10-06T00:00:00Z"
  skips_a_date       | "Pacific/Apia"        | "2011-12-30T00:00:00Z"
}

type NearbyDay = Int where -1 <= it <= 1

// From 22:00 to 03:00, counted from midnight.
type QuarterHour = Int where -8 <= it <= 12

// Finds when the clocks first show a time or a later one, by reading them every minute.
fn watch_for(wall: Moment, clocks: Zone) -> Moment {
  var at = wall - 15h
  loop {
    if moment(clocks.format("%FT%TZ", at)) >= wall { return at }
    at += 1m
  }
}

test "agrees with watching the clocks, where they change in odd ways" (
  change: OddChange,
  days_after: NearbyDay,
  opens: QuarterHour,
  closes: QuarterHour,
) {
  clocks = tzdata.load(change.zone_name) else panic("no such zone")
  midnight = moment(change.day) + 24h * days_after
  start = midnight + 15m * opens
  end = midnight + 15m * closes + (if closes > opens { 0h } else { 24h })
  only = Shift {
    day: time.date(start).weekday(),
    opens: time.time_of_day(start),
    closes: time.time_of_day(end),
  }

  hours = Hours { zone: clocks, shifts: [only], closed: Set() }
  opened = watch_for(start, clocks)
  closed = watch_for(end, clocks)
  for step in -4..110 {
    at = opened + 15m * step
    expect hours.last_open(opened - 24h, at)
      == if at < opened { none } else { some(min(at, closed)) }
  }
}
