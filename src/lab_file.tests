import ./samples { bench, freezer, fridge, moment }

const example: [u8] = embed "../examples/lab.json"

// What's wrong with the example once a part of it has been replaced.
fn complaint(part: Str, replacement: Str) -> Text {
  _ = parse(example.replace(part, replacement)) catch e { return describe(e) }
  "nothing"
}

test "the example lab is read in full" {
  lab = parse(example)
  expect lab.conditions == [bench, fridge, freezer]
  expect lab.assays.map(assay => (assay.name, assay.max_thaws))
    == [("glucose", 2), ("insulin", 1), ("potassium", 0)]
  expect lab.assays[0].limits.listed() == [
    Limit { condition: bench, lasts: 8h },
    Limit { condition: fridge, lasts: 72h },
    Limit { condition: freezer, lasts: 2160h },
  ]
  expect lab.runs.size == 3
  expect lab.runs[0]
    == Run { id: "chem-1", start: moment("2027-01-08T13:00:00Z"), tests: ["glucose", "potassium"] }
  expect lab.hours.is_open(moment("2027-01-09T09:00:00+01:00"))
  expect not lab.hours.is_open(moment("2027-01-10T10:00:00+01:00"))
  expect not lab.hours.is_open(moment("2027-01-06T10:00:00+01:00"))
}

test "a bench may close at 24:00" {
  expect parse(example.replace("17:00", "24:00")).hours.is_open(moment("2027-01-08T23:59:59+01:00"))
}

test "a mistake is reported with its place in the file" {
  expect complaint(`"8h"`, `"0h"`)
    == `tests.glucose.limits.bench: must be a positive length of time, such as 90m, 4h or 7d`
  expect complaint(`"fridge": "3d"`, `"frige": "3d"`)
    == `tests.glucose.limits.frige: isn't one of the lab's conditions`
  expect complaint(`{"bench": "6h"}`, `{}`)
    == `tests.potassium.limits: needs a limit for at least one condition`
  expect complaint(`"max_thaws": 2`, `"max_thaws": -1`).starts_with(`tests.glucose.max_thaws: `)
  expect complaint(`"closed"`, `"shut"`).contains("shut")
  expect complaint("Berlin", "Atlantis") == `time_zone: must be a time zone such as Europe/Berlin`
  expect complaint(`"sat"`, `"6"`)
    == `hours[1].days[0]: must be mon, tue, wed, thu, fri, sat or sun`
  expect complaint("immuno-2", "chem-1") == `runs[2].id: is the id of an earlier run`
  expect complaint("chem-1", `chem\n1`)
    == `runs[0].id: must not be blank or have control characters`
  expect complaint(`["insulin"]`, `["iron"]`) == `runs[1].tests[0]: isn't one of the lab's tests`
  expect complaint(`["insulin"]`, `["insulin", "insulin"]`) == `runs[1].tests[1]: is listed twice`
  expect complaint("14:00:00+01:00", "14:00:00")
    == `runs[0].start: must be a time such as 2027-01-08T09:30:00+01:00`
}

test "a bench that never opens is refused" {
  never_open = example.replace(`"mon", "tue", "wed", "thu", "fri"`, "").replace(`"sat"`, "")
  expect parse(never_open) fails json.Error { path: "hours", .. }
}
