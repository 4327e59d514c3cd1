import time
import ./conditions { Condition }
import ./lab { Lab }
import ./samples { assay, bench, day_lab, freezer, fridge, ice, monday, run }

// A tube for all the lab's tests, collected at 09:00 on Monday and put straight in one condition.
fn tube_in(condition: Condition, lab: Lab) -> Tube {
  history = History(monday(9h)).moved(monday(9h), :kept(condition))
  Tube { id: "A", parent: none, assays: lab.assays, history }
}

fn plan_at(now: Duration, tube: Tube, lab: Lab) -> Plan {
  for_tube(tube, Schedule(lab, monday(now)))
}

fn bookings(plan: Plan) -> List<Booking?> {
  plan.findings.map(finding => if finding.outlook is :usable(projection) {
    some(projection.booking)
  } else {
    none
  })
}

test "a run takes a tube at the moment that it expires, and not a microsecond later" {
  on_time = run("on time", 13h, "glucose")
  late = run("late", 13h + 1us, "iron")
  lab = day_lab([assay("glucose", [(bench, 4h)]), assay("iron", [(bench, 4h)])], [on_time, late])
  expect bookings(plan_at(10h, tube_in(bench, lab), lab)) == [:assigned(on_time), :too_late(late)]
}

test "a tube that runs out overnight has until the bench closes" {
  lab = day_lab([assay("glucose", [(bench, 12h)])], [run("evening", 18h, "glucose")])
  expect plan_at(10h, tube_in(bench, lab), lab).findings[0].outlook == :usable(Projection {
    expires_if_left: monday(21h),
    expires: monday(21h),
    last_open: monday(17h),
    booking: :no_run,
  })
}

test "a tube gets a scheduled run for a test that the lab's list doesn't have" {
  noon = run("noon", 12h, "iron")
  lab = day_lab([assay("glucose", [(bench, 4h)])], [noon])
  tube = Tube { ..tube_in(bench, lab), assays: [assay("iron", [(bench, 4h)])] }
  expect bookings(plan_at(10h, tube, lab)) == [:assigned(noon)]
}

test "each test is judged by its own limits" {
  lab = day_lab(
    [
      assay("short", [(bench, 1h), (freezer, 100h)]),
      assay("no freezer", [(bench, 8h)]),
      assay("no thaws", [(bench, 8h), (freezer, 100h)], max_thaws: 0),
      assay("hardy", [(bench, 8h), (freezer, 100h)]),
    ],
    [],
  )
  var tube = tube_in(bench, lab)
  tube.history = tube.history.frozen(monday(11h), freezer)

  findings = plan_at(12h, tube, lab).findings
  expect findings.map(finding => finding.share?.percent() else "none")
    == ["201.0%", "none", "26.0%", "26.0%"]
  expect findings[..3].map(finding => finding.outlook)
    == [:expired, :kept_unlisted(:kept(freezer)), :out_of_thaws]
  expect findings[3].outlook is :usable(_)
}

test "a frozen tube is thawed once for each time that a run takes it" {
  runs: List<Run> = [run("a", 14h, "a"), run("b", 12h, "b"), run("c", 12h, "c"), run("d", 15h, "d")]
  limits = [(freezer, 100h)]
  lab = day_lab(
    [assay("a", limits), assay("b", limits), assay("c", limits), assay("d", limits, max_thaws: 2)],
    runs,
  )
  expect bookings(plan_at(10h, tube_in(freezer, lab), lab))
    == [:needs_extra_thaw(runs[0]), :assigned(runs[1]), :assigned(runs[2]), :assigned(runs[3])]
}

test "there's no plan for a discarded tube, or for a time before its last record" {
  lab = day_lab([], [])
  expect plan_at(
    10h,
    Tube { ..tube_in(fridge, lab), is_discarded: true },
    lab,
  ) fails Refusal.discarded
  expect plan_at(8h, tube_in(fridge, lab), lab) fails :out_of_order
}

fn window(earliest: Duration, latest: Duration) -> Chilling {
  Chilling { to: fridge, earliest: monday(earliest), latest: monday(latest) }
}

test "a tube is chilled in time to keep enough life for the wait in the fridge" {
  // Two hours on the bench use half, and 22 in the fridge use the other half.
  tuesday = run("tuesday", 33h, "glucose")
  lab = day_lab([assay("glucose", [(bench, 4h), (fridge, 44h)])], [tuesday])
  plan = plan_at(10h, tube_in(bench, lab), lab)
  expect plan.chilling == window(10h, 11h)
  expect plan.findings[0].outlook == :usable(Projection {
    expires_if_left: monday(13h),
    expires: monday(33h),
    last_open: monday(33h),
    booking: :assigned(tuesday),
  })

  too_late = plan_at(11h + 1s, tube_in(bench, lab), lab)
  expect too_late.chilling is none and bookings(too_late) == [:too_late(tuesday)]
}

test "a tube is chilled before the bench closes, and can't be once it has" {
  tuesday = run("tuesday", 33h, "glucose")
  lab = day_lab([assay("glucose", [(bench, 20h), (fridge, 200h)])], [tuesday])
  expect plan_at(10h, tube_in(bench, lab), lab).chilling == window(10h, 17h)

  evening = plan_at(18h, tube_in(bench, lab), lab)
  expect evening.chilling is none and bookings(evening) == [:too_late(tuesday)]
}

test "chilling waits for the run of a test that the fridge would spoil" {
  assays: List<Frozen<Assay>> = [
    assay("potassium", [(bench, 6h)]),
    assay("glucose", [(bench, 4h), (fridge, 44h)]),
  ]
  tuesday = run("tuesday", 33h, "glucose")

  early = day_lab(assays, [run("early", 10h + 30m, "potassium"), tuesday])
  both = plan_at(10h, tube_in(bench, early), early)
  expect both.chilling == window(10h + 30m, 11h)
  expect bookings(both) == [:assigned(early.runs[0]), :assigned(tuesday)]

  late = day_lab(assays, [run("late", 12h, "potassium"), tuesday])
  one = plan_at(10h, tube_in(bench, late), late)
  expect one.chilling is none and bookings(one) == [:assigned(late.runs[0]), :too_late(tuesday)]
}

test "a window with no whole second in it isn't advised, since it would be printed backwards" {
  var lab = day_lab(
    [assay("potassium", [(bench, 20h)]), assay("glucose", [(bench, 20h), (fridge, 200h)])],
    [run("last", 17h - 500ms, "potassium"), run("tuesday", 33h, "glucose")],
  )
  expect plan_at(10h, tube_in(bench, lab), lab).chilling == window(17h - 500ms, 17h)

  lab.hours.shifts[0].closes = time.time_of_day(monday(17h - 1ms))
  plan = plan_at(10h, tube_in(bench, lab), lab)
  expect plan.chilling is none
  expect bookings(plan) == [:assigned(lab.runs[0]), :too_late(lab.runs[1])]
}

test "a frozen tube is never thawed to be chilled" {
  lab = day_lab(
    [assay("glucose", [(freezer, 4h), (fridge, 44h)])],
    [run("tuesday", 33h, "glucose")],
  )
  expect plan_at(10h, tube_in(freezer, lab), lab).chilling is none
}

test "of two chilled conditions that save as many tests, the one with the later deadline is advised" {
  var lab = day_lab(
    [assay("glucose", [(bench, 4h), (ice, 33h), (fridge, 44h)])],
    [run("tuesday", 33h, "glucose")],
  )
  lab.conditions.insert(each(0, 3), ice)
  expect plan_at(10h, tube_in(bench, lab), lab).chilling == window(10h, 11h)
}
