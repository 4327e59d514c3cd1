# Notes

## Open questions about the spec
- **What is unrecorded time?** A move holds until the tube's next record. So time is unrecorded only
  from collection to the first move, and from an `untracked` event to the next move.
- **Does a frozen tube thaw in unrecorded time?** Here it does, once, even if it's next seen frozen.
  The time counts at the worst condition, so the thaw count takes the worst case too.
- **Is a `thaw` that ends such a gap another one?** It's the same one, unless the tube was divided in
  the gap. Only a thawed tube can be divided, so then it froze again, and the `thaw` is a second.
  The stricter choice is always two, since it may have thawed and frozen again unseen.
- **What if a test has no limit for a condition?** Then the lab hasn't validated it, and any time in
  that condition rules the test out. "The worst listed condition" is the test's shortest limit.
  So **a test that lists only the freezer counts unrecorded time at the freezer's rate**, and a tube
  that was lost for a day still gets its run. The alternative is that a gap rules such a test out.
- **What do bench hours restrict?** Starting a run, and chilling a tube. Life is used at all hours,
  and recorded events may have any time.
- **Is a closed date closed from midnight?** No. A night shift from the day before runs to its end,
  and takes runs. The alternative is to cut it off at midnight.
- **What if chilling helps one of a tube's tests and harms another?** A test that would make its run
  without chilling is never given up. The chilling waits until it's safe for that test.
  But a test with no run within reach isn't protected, so chilling may shorten or end its life, and
  the report shows both expiries. The alternative is to withhold that advice.
- **Must a tube with no run be chilled?** Here chilling is advised only when it gets the tube to a run
  that it would miss, so such a tube runs out on the bench. It could be chilled by closing time instead.
- **Does a frozen tube go back to the freezer between runs?** Here it does, even for five minutes. It
  needs a thaw for each start time, and earlier runs get the thaws first, so a later test may be
  refused. The alternative is to thaw it once, and count the wait on the bench or in the fridge.
- **Do new limits apply to tubes already collected?** The command reads both files afresh, so they
  do. But a tube in a library caller's `Rack` keeps the limits that it was given, even if it's planned
  with a stricter `Lab`. The alternative is to look them up by name in that `Lab`.

## Rules that must always hold
1. No tube is assigned to a run that starts after it expires, or that takes it past its thaw limit.
2. A smaller tube starts with all its parent's exposure and its exact count of thaws.
3. Chilling never restores life already used, and nor does anything else.
4. Unrecorded time counts at the test's worst listed condition.
5. Every moment since collection is counted once, and shares of life add up without rounding.
6. If I chill a tube when I'm told to, it makes every run that it was assigned to.
7. A deadline for chilling, and the start of an assigned run, are always within bench hours.

## Other rules
- A run that starts at the very moment of expiry still takes the tube. The bench is open at its
  opening and closing times.
- Only a run's start matters. Runs have no capacity, and running, thawing and moving take no time.
- Each test is offered its earliest run in bench hours. Of runs that start together, it's the first
  listed.
- Freezing and warming are never advised, and nor is moving a frozen tube.
- Of several chilled conditions, the one advised saves the most tests, and then has the latest deadline.
  Of those that tie, it's the first listed.
- A parent stays in use, with its own tests, until it's discarded. A portion with no `tests` field has
  its parent's, and one with an empty list has none.
- Events apply in order of time, and ties in the file's order.
- One mistake refuses the whole file. That includes an unknown field, an event later than the report,
  an id that's used again, dividing a frozen tube, and a `thaw` of a tube known not to be frozen.
- Percentages are rounded up to a tenth. Deadlines are rounded down to a second, and the start of a
  chilling window up. A window with no whole second in it isn't advised.
- When the clocks change, a shift's time means the first moment that they show it or a later time.
