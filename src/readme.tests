// What README.md says that a caller can do, with only the names that a caller sees.
import stability { Assay, Condition, Hours, Lab, Limit, Limits, Plan, Rack, Run, Schedule, Shift }
import time
import zone { Zone }
import ./samples { moment }

fn plan_portion(lab_json: [u8], drawn: Moment) -> Plan {
  lab = stability.parse_lab(lab_json)
  var tubes = Rack()
  tubes.collect("A", drawn, lab.assays)
  tubes.move("A", drawn + 10m, :move(:kept(lab.conditions[0])))
  tubes.divide("A", drawn + 30m, "A1")
  stability.plan_for(tubes.tubes["A1"], Schedule(lab, drawn + 1h))
}

const example_lab: [u8] = embed "../examples/lab.json"

test "the README's portion makes a run for each of its tests" {
  portion = plan_portion(example_lab, moment("2027-01-08T11:00:00+01:00"))
  expect portion.findings.map(finding => finding.outlook.run()?.id else "none")
    == ["chem-1", "immuno-2", "chem-1"]
  expect portion.chilling?.earliest == moment("2027-01-08T14:00:00+01:00")
}

test "a lab needn't come from JSON" {
  drawn = moment("2027-01-04T09:00:00Z")
  bench = Condition { name: "bench", kind: :ambient }
  limits = Limits([Limit { condition: bench, lasts: 4h }])
  shift = Shift { day: 1, opens: time.time_of_day(drawn), closes: time.time_of_day(drawn + 8h) }
  noon = Run { id: "noon", start: drawn + 3h, tests: ["iron"] }
  lab = Lab {
    conditions: [bench],
    assays: [Frozen.of(Assay { name: "iron", limits, max_thaws: 0 })],
    hours: Hours { zone: Zone.new_utc(), shifts: [shift], closed: Set() },
    runs: [noon],
  }

  var tubes = Rack()
  tubes.collect("A", drawn, lab.assays)
  finding = stability.plan_for(tubes.tubes["A"], Schedule(lab, drawn + 1h)).findings[0]
  expect finding.share?.percent() == "25.0%" and finding.outlook.run() == noon
}
