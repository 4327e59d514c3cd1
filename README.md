# Sample Stability Time Left

A library, with a small command, that counts how much of a specimen's usable life is spent for each
test. It projects when that runs out, and says which scheduled run can still take each tube and when
the tube must be chilled.

An hour in a condition with a four-hour limit uses 25% of a test's life. Shares from different
conditions add up exactly, and the tube expires when they pass 100%.

## The command

    stet build
    tmp/main examples/lab.json examples/tubes.json --at 2027-01-08T12:00:00+01:00

That prints [examples/report.txt](examples/report.txt), which has this in it:

    Tube A1 (from A): bench, 1 thaw
      so far: unrecorded 30m0s, freezer 96h30m0s, bench 2h0m0s
      CHILL in fridge by Fri 2027-01-08 12:30:55 CET
      insulin: 64.8% used, run immuno-2 at Sat 2027-01-09 10:00:00 CET
        runs out Sat 2027-01-09 10:00:15 CET if chilled, or Fri 2027-01-08 13:24:38 CET if not

Without `--at`, the report is as of now. The exit code is 0 for a report, whatever it says, 1 for a
mistake in a file, 2 for a wrong option or an unreadable file, and 3 if output was lost. A million
events on 100,000 tubes take about 5 seconds and 500 MB.

**The lab file** ([example](examples/lab.json)) has:

| Field | What it holds |
|-|-|
| `time_zone` | The IANA zone of the bench hours and the report |
| `conditions` | The lab's names for them, each `ambient`, `chilled` or `frozen` |
| `tests` | For each, `max_thaws`, and `limits` by condition, such as `90m` (minutes), `4h`, `7d` or `1y` |
| `hours` | Weekly shifts. One that doesn't close later than it opens runs into the next day |
| `closed` | Dates on which no shift opens. It's optional |
| `runs` | Each run's `id`, `start` and `tests` |

**The tubes file** ([example](examples/tubes.json)) is a list of events, each with `at`, `tube` and
`event`. Every time needs its offset from UTC.

| `event` | Other fields | What happened |
|-|-|-|
| `collect` | `tests` | A new specimen. Its time is unrecorded until its first move |
| `move`, `freeze`, `thaw` | `to` | It went to a condition. Any move out of frozen is a thaw |
| `untracked` | | Nobody knows where it was from here until its next move |
| `divide` | `portion`, and optionally `tests` | A smaller tube, with that id, was taken from it |
| `discard` | | It was used up or thrown away |

[NOTES.md](NOTES.md) has the finer rules, and the open questions.

## The library

Only src/main.stet touches files or the clock. From another module in src/:

    import ./lab_file
    import ./plan { Plan }
    import ./rack { Rack }
    import ./schedule { Schedule }

    fn plan_portion(lab_json: [u8], drawn: Moment) -> Plan {
      lab = lab_file.parse(lab_json)
      var tubes = Rack()
      tubes.collect("A", drawn, lab.assays)
      tubes.move("A", drawn + 10m, :move(:kept(lab.conditions[0])))
      tubes.divide("A", drawn + 30m, "A1")
      plan.for_tube(tubes.tubes["A1"], Schedule(lab, drawn + 1h))
    }

A `Plan` has the tube's `history`, any `chilling`, and `findings`, with a share and an outlook for
each test. A `Lab` is plain data, so it needn't come from JSON.

## What's proved

These hold for every call that returns.

- A tube is assigned only to a run that's for that test, hasn't started, and starts by the time the
  tube expires. If it has to be chilled, that holds for every moment in the chilling window.
- An assigned tube is within its thaw limit, counting the thaw that a frozen one still needs.
- A portion starts with exactly its parent's history and thaws. Moving a tube changes no other.
- No move takes away exposure or thaws, and time anywhere only adds to the life that's used.
- Every moment since collection is counted once, in the place where the records put the tube.
- A listed condition uses a whole life in exactly its limit, and unrecorded time in exactly the
  test's shortest limit.
- The expiry of a tube that's left where it is is exact to the microsecond.

## What's only tested

- That a tube gets the earliest run that it can make, that chilling saves as many tests as it can and
  loses none, and the thaws of a frozen tube that goes to several runs. These are compared with a
  model that tries every second.
- Bench hours, with holidays, night shifts and clock changes, and that deadlines and runs are in them.
- How a `thaw` after unrecorded time is counted.
- Reading the two files, and the printed report, with its rounding.
