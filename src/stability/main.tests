// These tests run the real main on a simulated machine.
import random
import tasks
import server/scenarios { CommandResult, run_command, start_command, write_file }
import ../drawn_lab { DrawnLab }
import ../report_model { expected_report }
import ../samples { moment }

const example_lab: [u8] = embed "../../examples/lab.json"
const example_tubes: [u8] = embed "../../examples/tubes.json"
const example_report: [u8] = embed "../../examples/report.txt"
const at_noon = "lab tubes --at 2027-01-08T12:00:00+01:00"

fn with_examples(scene: fn()) {
  scenarios.run(
    main,
    autostart: false,
    files: [("lab", example_lab), ("tubes", example_tubes)],
    scene,
  )
}

// The report on one tube that was collected and put in a condition at 11:00.
fn report_on(tests: Str, condition: Str, now: Str) -> Text {
  start = `"at": "2027-01-08T11:00:00+01:00", "tube": "T"`
  write_file(
    "tubes",
    "[\{{start}, \"event\": \"collect\", \"tests\": [{tests}]}, \{{start}, \"event\": \"move\", \"to\": \"{condition}\"}]",
  )
  run_command("lab tubes --at 2027-01-08T{now}:00+01:00").stdout
}

test "the example prints its report" with scenarios {
  with_examples(() => {
    expect run_command(at_noon) == CommandResult { stdout: example_report.utf8_lossy() }
  })
}

test "drawn files print the model's report" (seed: u32) with scenarios {
  var rng = random.new(seed)
  drawn = DrawnLab(edit rng)
  with_examples(() => {
    write_file("lab", drawn.lab_json())
    write_file("tubes", drawn.tubes_json())
    expect run_command("lab tubes --at {drawn.moment_of(drawn.now)}")
      == CommandResult { stdout: expected_report(drawn) }
  })
}

test "a discarded tube is left out, and its portion isn't" with scenarios {
  with_examples(() => {
    discard = `[{"at": "2027-01-08T11:00:00+01:00", "tube": "A", "event": "discard"},`
    write_file("tubes", concat([discard, example_tubes[1..]]))
    printed = run_command(at_noon).stdout
    expect not printed.contains("Tube A:") and printed.contains("Tube A1 (from A):")
  })
}

test "a test that gets no run says why" with scenarios {
  with_examples(() => {
    expect report_on(`"potassium"`, "fridge", "12:00")
      .ends_with("  potassium: UNUSABLE: kept in fridge, which has no limit for this test\n")
    expect report_on(`"potassium"`, "bench", "15:00")
      .contains("66.7% used, NO RUN: none is scheduled in bench hours\n")
    expect report_on(`"insulin"`, "bench", "14:30")
      .contains("87.5% used, NO RUN: it runs out before immuno-2 at Sat 2027-01-09 10:00:00 CET\n")
    expect report_on(`"glucose"`, "bench", "18:00").ends_with(
      "    runs out Fri 2027-01-08 19:00:00 CET\n    the bench is closed until after then\n"
    )
    expect report_on(`"glucose", "insulin"`, "freezer", "12:00").contains(
      "insulin: 0.1% used, NO RUN: after its earlier runs, immuno-2 would be a thaw too many\n"
    )

    write_file("lab", example_lab.replace(`"max_thaws": 1`, `"max_thaws": 0`))
    expect report_on(`"insulin"`, "freezer", "12:00")
      .ends_with("UNUSABLE: running it would mean more than 0 thaws\n")
  })
}

test "the bench isn't called closed at an expiry that's shown as its closing time" with scenarios {
  with_examples(() => {
    write_file("lab", example_lab.replace(`"6h"`, `"6h0.5s"`))
    expect report_on(`"potassium"`, "bench", "12:00")
      .ends_with("    runs out Fri 2027-01-08 17:00:00 CET\n")

    write_file("lab", example_lab.replace(`"6h"`, `"6h1s"`))
    expect report_on(`"potassium"`, "bench", "12:00")
      .ends_with("    the bench is closed then, and last open Fri 2027-01-08 17:00:00 CET\n")
  })
}

test "an expiry beyond the calendar isn't shown as a date" with scenarios {
  with_examples(() => {
    write_file("lab", example_lab.replace("90d", "9000y"))
    expect report_on(`"glucose"`, "freezer", "12:00")
      .ends_with("    runs out after the year 9999\n")
  })
}

test "without --at, the report is as of the clock" with scenarios {
  with_examples(() => {
    write_file("lab", example_lab.replace("Europe/Berlin", "UTC"))
    write_file("tubes", "[]")
    expect run_command("lab tubes").stdout.contains(" {time.date(Clock.now())} ")
  })
}

test "each mistake has its exit code, and prints no report" with scenarios {
  with_examples(() => {
    expect run_command("lab tubes --at 2027-01-08T11:10:00+01:00") == CommandResult {
      exit_code: 1,
      stderr: "stability: in the tubes file, [5].at: is later than the time of the report\n",
    }

    expect run_command("tubes tubes").exit_code == 1
    expect run_command("lab x")
      == CommandResult { exit_code: 2, stderr: "stability: \"x\": no such file or folder\n" }
    expect run_command("lab tubes --at noon").exit_code == 2
    expect run_command("--help").stdout.contains("usage")
  })
}

test "a reader that goes away ends the tool with 141" with scenarios {
  with_examples(() => {
    process = start_command(at_noon)
    process.close_output()
    expect process.wait_for_exit(1m) == 141
  })
}

// Changes one byte of a file, or cuts it off there.
fn damaged(source: [u8], position: u16, new_byte: u8?) -> List<u8> {
  var bytes = copy source
  index = Int(position) % bytes.size
  if new_byte is some(byte) { bytes[index] = byte } else { bytes.truncate(index) }
  bytes
}

fn report_size(lab_source: [u8], tube_source: [u8]) -> Int {
  now = moment("2027-01-08T12:00:00+01:00")
  lab = stability.parse_lab(lab_source) catch _ { return 0 }
  rack = stability.parse_tubes(tube_source, lab, now) catch _ { return 0 }
  stability.write_report(rack, Schedule(lab, now)).size
}

test "a damaged file is refused or reported on, with no panic or hang" (
  position: u16,
  new_byte: u8?,
) {
  _ = tasks.isolated(limits: tasks.Limits { cpu: :total(1s), memory: 1 << 28 }, () => {
    report_size(damaged(example_lab, position, new_byte), example_tubes)
      + report_size(example_lab, damaged(example_tubes, position, new_byte))
  })
}
