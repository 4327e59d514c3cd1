# Sample Stability Time Left

A library, with a small command, that counts how much of a specimen's usable life is spent for each
test. It projects when that runs out, and says which scheduled run can still take each tube and when
the tube must be chilled.

An hour in a condition with a four-hour limit uses 25% of a test's life. Shares from different
conditions add up exactly, and the tube expires when they pass 100%.

## The command

    stet build src/stability/main.stet
    tmp/stability examples/lab.json examples/tubes.json --at 2027-01-08T12:00:00+01:00

That prints [examples/report.txt](examples/report.txt), which has this in it:

    Tube A1 (from A): bench, 1 thaw
      so far: unrecorded 30m0s, freezer 96h30m0s, bench 2h0m0s
      CHILL in fridge by Fri 2027-01-08 12:30:55 CET
      insulin: 64.8% used, run immuno-2 at Sat 2027-01-09 10:00:00 CET
        runs out Sat 2027-01-09 10:00:15 CET if chilled, or Fri 2027-01-08 13:24:38 CET if not

Without `--at`, the report is as of now. The exit code is 0 for a report, whatever it says, 1 for a
mistake in a file, 2 for a wrong option or an unreadable file, and 3 if output was lost. A closed
pipe ends it quietly with 141. A million events on 100,000 tubes take about 5 seconds and 500 MB.

**The lab file** ([example](examples/lab.json)) has:

| Field | What it holds |
|-|-|
| `time_zone` | The IANA zone of the bench hours and the report |
| `conditions` | The lab's names for them, each `ambient`, `chilled` or `frozen` |
| `tests` | For each, `max_thaws`, and `limits` by condition, such as `90m` (minutes), `4h`, `7d` or `1y` |
| `hours` | Weekly shifts. One that doesn't close later than it opens runs into the next day |
| `closed` | Dates on which no shift opens. It's optional |
| `runs` | Each run's `id`, `start` and `tests` |

**The tubes file** ([example](examples/tubes.json)) is a list of events, each with `at`, `tube` and
`event`. Every time needs its offset from UTC.

| `event` | Other fields | What happened |
|-|-|-|
| `collect` | `tests` | A new specimen. Its time is unrecorded until its first move |
| `move`, `freeze`, `thaw` | `to` | It went to a condition. Any move out of frozen is a thaw |
| `untracked` | | Nobody knows where it was from here until its next move |
| `divide` | `portion`, and optionally `tests` | A smaller tube, with that id, was taken from it |
| `discard` | | It was used up or thrown away |

[NOTES.md](NOTES.md) has the finer rules, and the open questions.

## The library

[stability.stet](stability.stet) lists all that it offers, and none of that touches files or the
clock. In your own project, run `stet add DIR lab/stability`, where DIR is this folder. Then:

    import lab/stability { Plan, Rack, Schedule }

    fn plan_portion(lab_json: [u8], drawn: Moment) -> Plan {
      lab = stability.parse_lab(lab_json)
      var tubes = Rack()
      tubes.collect("A", drawn, lab.assays)
      tubes.move("A", drawn + 10m, :move(:kept(lab.conditions[0])))
      tubes.divide("A", drawn + 30m, "A1")
      stability.plan_for(tubes.tubes["A1"], Schedule(lab, drawn + 1h))
    }

A `Plan` has the tube's `history`, any `chilling`, and `findings`, with a share and an outlook for
each test. A `Lab` is plain data, so it needn't come from JSON.

## What's proved

These hold for every call that returns. The proofs start at a `Lab` and the calls on a `Rack`, and
stop at a `Plan`.

**Tubes**
- A new tube has no exposure and no thaws, and its time is unrecorded until it's moved.
- A move, a freeze or a thaw leaves the tube in the place that it names. It adds exactly one thaw if
  the tube stops being frozen, or if it's a `thaw` that wasn't counted when its gap began, and
  otherwise none.
- A portion starts with exactly its parent's history and thaws, and its parent's tests unless it's
  given its own.
- Collecting, moving, dividing and discarding change no other tube, and none of them takes away
  exposure or thaws. Each is refused only if it doesn't fit the records, and then changes nothing.
- Every moment since collection is counted once, in the place where those calls put the tube.

**Life**
- A listed condition uses a whole life in exactly its limit, and unrecorded time in exactly the
  test's shortest limit. Time anywhere only adds to the life that's used.

**Plans**
- A plan has one finding for each of the tube's own tests, in their order. Its share is exact, and
  its expiries, as the tube is and if it's chilled, are exact to the microsecond.
- A tube is assigned only to one of the lab's runs that's for that test, hasn't started, and starts
  by the time the tube expires. If it has to be chilled, that holds for every moment in the window.
- An assigned tube is within its thaw limit. A frozen one counts a thaw for that run, and one for
  each earlier time at which the plan assigns it to any.
- Any reason that's given for having no run is true. If there's no such reason, the tube gets the
  test's next run, which is the soonest that finds the bench open. Both rely on the bench never being
  taken for closed when it's open, which is only tested.
- A chilling window is for one of the lab's chilled conditions, hasn't passed, has a whole second in
  it, and is never given to a frozen tube.
- Chilling never costs a test a run that the tube would have lasted until as it is.
- A chilling deadline and the start of an assigned run are within a shift that didn't open on a
  closed date. A night shift may still run into one. Turning a shift's local times into moments is
  only tested.

## What's only tested

- That chilling is advised when it helps, and saves as many tests as it can, with the best condition
  and the latest deadline. Plans are compared with a model that has two chilled and two frozen
  conditions, and tries every second.
- That the rules for thaws, taken together, never count fewer than a tube's records show. Racks are
  compared with a model on drawn records, with gaps and divisions inside them.
- Finding every opening of the bench, with holidays, night shifts and clock changes.
- Reading the two files, the order of events, and the printed report, with its rounding. Drawn files,
  set around Berlin's clock changes, have to print a model's report to the letter, and a tube that's
  chilled at a printed time has to make its runs.

## What's checked at run time

A library caller's `Limit` has to be positive, its `Hours` need a shift, a name can't be blank or have
control characters, and a move that's projected with a `Life` can't be in the past. Breaking one of
those panics. The command refuses such a file instead. A `Chilling`, an `Exposure` or a `Share` that
you build yourself is checked in the same way.
