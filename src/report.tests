// These tests go the whole way from drawn files to the printed report.
import random
import ./drawn_lab { DrawnLab }
import ./lab_file
import ./logbook { Record }
import ./report_model { expected_report }
import ./samples { moment }
import ./tube_file

fn printed_report(drawn: DrawnLab) -> Text {
  now = drawn.moment_of(drawn.now)
  lab = lab_file.parse(drawn.lab_json())
  write(tube_file.parse(drawn.tubes_json(), lab, now), Schedule(lab, now))
}

const every_kind_of_line: List<Text> = [
  "takes no tubes",
  "(from ",
  "3 thaws\n  so far",
  "CHILL in fridge",
  "CHILL in ice",
  "but not before",
  "used, run ",
  "EXPIRED",
  "has no limit",
  "running it would mean",
  "it runs out before",
  "a thaw too many",
  "none is scheduled",
  "if chilled",
  "closed until after then",
  "last open",
]

test "reports on 1,000 drawn labs are the model's, to the letter" {
  set_time_limit(120s)
  var rng = random.new(1), reports = List<Text>()
  for _ in 0..1000 {
    drawn = DrawnLab(edit rng)
    printed = printed_report(drawn)
    expect printed == expected_report(drawn)
    reports.push(printed)
  }

  // The comparison would show little about a kind of line that seldom came up.
  expect every_kind_of_line.filter(words => reports.count(text => text.contains(words)) < 10) == []
}

// Reads a time such as "Fri 2027-03-26 10:48:58 CET" that follows these words.
fn second_after(words: Str, line: Str, drawn: DrawnLab) -> Int? {
  [_, date, clock, zone_name, ..] = (try line.cut_text(words).1).words().list() else return none
  offset = if zone_name.starts_with("CEST") { "+02:00" } else { "+01:00" }
  (moment("{date}T{clock}{offset}") - drawn.moment_of(0)).seconds()
}

// The first and last moves that a line tells staff they may make.
fn moves_advised(line: Str, tube: Str, drawn: DrawnLab) -> List<Record> {
  to = drawn.conditions.first_where(cold => line.starts_with("  CHILL in {cold.name} "))
    else return []
  first = second_after(" not before ", line, drawn) else drawn.now
  last = second_after(" by ", line, drawn) else panic("there's no deadline")
  [first, last].map(second => Record { second, tube, event: :move(to) })
}

fn lines_on(tube: Str, printed: Str) -> List<Text> {
  section = printed.split_text("\n\n")
      .first_where(part => part.starts_with("Tube {tube}:") or part.starts_with("Tube {tube} ("))
    else return []
  section.lines().map(line => "{line}")
}

// Records the move, if it comes before the line's run, and asks again as that run starts.
fn expect_run_is_made(line: Str, move: Record, drawn: DrawnLab) {
  (test_name, _) = line.cut(':')
  run = line.cut(',').1 else panic("there's no run")
  var later = copy drawn
  later.now = second_after(" at ", line, drawn) else panic("the run has no start")
  if move.second <= later.now { later.records.push(move) }

  lines = lines_on(move.tube, printed_report(later))
  expect lines.any(again => again.starts_with(test_name) and again.ends_with(run))
}

test "a tube that's chilled at either printed time makes every run that it was given" {
  set_time_limit(120s)
  var rng = random.new(2), runs_made = 0
  for _ in 0..400 {
    drawn = DrawnLab(edit rng)
    printed = printed_report(drawn)
    for tube in drawn.tube_ids() {
      lines = lines_on(tube, printed)
      for move in lines.flat_map(line => moves_advised(line, tube, drawn)) {
        for line in lines.filter(line => line.contains("used, run ")) {
          expect_run_is_made(line, move, drawn)
          runs_made += 1
        }
      }
    }
  }

  expect runs_made >= 300
}
