import ./samples { assay, bench, day_lab, monday, run }

fn next_id(lab: Lab, now: Duration, test_name: Name) -> Name? {
  Schedule(lab, monday(now)).next_run(test_name)?.id
}

test "the next run is the test's earliest that hasn't started and finds the bench open" {
  lab = day_lab(
    [assay("glucose", [(bench, 4h)]), assay("iron", [(bench, 4h)])],
    [
      run("tuesday", 33h, "glucose"),
      run("evening", 20h, "glucose"),
      run("noon", 12h, "glucose"),
      run("also noon", 12h, "glucose"),
      run("iron", 10h, "iron"),
    ],
  )

  expect next_id(lab, 9h, "glucose") == "noon"
  expect next_id(lab, 12h, "glucose") == "noon"
  expect next_id(lab, 12h + 1us, "glucose") == "tuesday"
  expect next_id(lab, 11h, "iron") is none
  expect Schedule(lab, monday(9h)).runs_while_closed() == [run("evening", 20h, "glucose")]
  expect Schedule(lab, monday(21h)).runs_while_closed().is_empty()
}
