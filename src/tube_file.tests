import random
import ./drawn_lab { DrawnLab }
import ./history { Exposure }
import ./logbook { Logbook }
import ./samples { bench, freezer, fridge, moment }

const example_lab: [u8] = embed "../examples/lab.json"
const example: [u8] = embed "../examples/tubes.json"

fn parse_at_noon(source: [u8]) -> Rack {
  parse(source, lab_file.parse(example_lab), moment("2027-01-08T12:00:00+01:00"))
}

// What's wrong with the example once a part of it has been replaced.
fn complaint(part: Str, replacement: Str) -> Text {
  _ = parse_at_noon(example.replace(part, replacement)) catch e { return lab_file.describe(e) }
  "nothing"
}

test "events are applied in order of time, and ties in the file's order" {
  rack = parse_at_noon(example)
  expect rack.tubes.keys() == ["A", "C", "A1", "B"]
  expect rack.tubes["A1"].parent == "A" and rack.tubes["A1"].history.thaws == 1
  expect rack.tubes["A1"].assays.map(assay => assay.name) == ["insulin"]
  expect rack.tubes["A1"].history.exposures == [
    Exposure { place: :unrecorded, time: 30m },
    Exposure { place: :kept(freezer), time: 96h + 30m },
    Exposure { place: :kept(bench), time: 30m },
  ]
  expect rack.tubes["C"].history.exposures
    == [Exposure { place: :unrecorded, time: 10h }, Exposure { place: :kept(fridge), time: 6h }]
}

test "a portion that lists no tests has its parent's" {
  rack = parse_at_noon(example.replace(`, "tests": ["insulin"]`, ""))
  expect rack.tubes["A1"].assays.map(assay => assay.name) == ["glucose"]
}

test "a mistake is reported with its event" {
  expect complaint("11:15", "12:15") == "[5].at: is later than the time of the report"
  expect complaint("11:15", "10:15")
    == "[5]: no tube with this id has been collected or divided off by then"
  expect complaint("untracked", "discard") == "[9]: the tube has been discarded"
  expect complaint(`"freezer"`, `"fridge"`) == "[1]: a freeze has to go to a frozen condition"
  expect complaint(`"freezer"`, `"attic"`) == "[1].to: isn't one of the lab's conditions"
  expect complaint(`"A1"`, `"C"`) == "[3]: another tube has this id"
  expect complaint("untracked", "shake").starts_with("[8].event: ")
  expect complaint(`"untracked"`, `"untracked", "patient": "Ann"`).contains("patient")
}

test "a shuffled file of events gives each tube its place and its thaws" (seed: u32) {
  var rng = random.new(seed), book = Logbook {}
  drawn = DrawnLab(edit rng)
  for record in drawn.records { book.add(record) }

  lab = lab_file.parse(drawn.lab_json())
  rack = parse(drawn.tubes_json(), lab, drawn.moment_of(drawn.now))
  expect rack.tubes.map((id, tube) => ("{id}", tube.history.place, tube.history.thaws))
    == book.logs.map((id, log) => (id, log.place_at(drawn.now), log.thaws()))
}
