// The library example in README.md, as it's written there.
import ./lab_file
import ./plan { Plan }
import ./rack { Rack }
import ./samples { moment }
import ./schedule { Schedule }

fn plan_portion(lab_json: [u8], drawn: Moment) -> Plan {
  lab = lab_file.parse(lab_json)
  var tubes = Rack()
  tubes.collect("A", drawn, lab.assays)
  tubes.move("A", drawn + 10m, :move(:kept(lab.conditions[0])))
  tubes.divide("A", drawn + 30m, "A1")
  plan.for_tube(tubes.tubes["A1"], Schedule(lab, drawn + 1h))
}

const example_lab: [u8] = embed "../examples/lab.json"

test "the README's portion makes a run for each of its tests" {
  portion = plan_portion(example_lab, moment("2027-01-08T11:00:00+01:00"))
  expect portion.findings.map(finding => finding.outlook.run()?.id else "none")
    == ["chem-1", "immuno-2", "chem-1"]
  expect portion.chilling?.earliest == moment("2027-01-08T14:00:00+01:00")
}
