// These tests go the whole way from drawn files to the printed report.
import random
import ./drawn_lab { DrawnLab }
import ./lab_file
import ./report_model { expected_report }
import ./tube_file

fn printed_report(drawn: DrawnLab) -> Text {
  now = drawn.moment_of(drawn.now)
  lab = lab_file.parse(drawn.lab_json())
  write(tube_file.parse(drawn.tubes_json(), lab, now), Schedule(lab, now))
}

const every_kind_of_line: List<Text> = [
  "takes no tubes",
  "(from ",
  "3 thaws\n  so far",
  "CHILL in fridge",
  "CHILL in ice",
  "but not before",
  "used, run ",
  "EXPIRED",
  "has no limit",
  "running it would mean",
  "it runs out before",
  "a thaw too many",
  "none is scheduled",
  "if chilled",
  "closed until after then",
  "last open",
]

test "reports on 1,000 drawn labs are the model's, to the letter" {
  set_time_limit(120s)
  var rng = random.new(1), reports = List<Text>()
  for _ in 0..1000 {
    drawn = DrawnLab(edit rng)
    printed = printed_report(drawn)
    expect printed == expected_report(drawn)
    reports.push(printed)
  }

  // The comparison would show little about a kind of line that seldom came up.
  expect every_kind_of_line.filter(words => reports.count(text => text.contains(words)) < 10) == []
}
