As of Fri 2027-01-08 12:00:00 CET
Run immuno-1 at Fri 2027-01-08 18:00:00 CET takes no tubes: the bench is closed.

Tube A: bench, 1 thaw
  so far: unrecorded 30m0s, freezer 96h30m0s, bench 2h0m0s
  glucose: 35.8% used, run chem-1 at Fri 2027-01-08 14:00:00 CET
    runs out Fri 2027-01-08 17:08:33 CET
    the bench is closed then, and last open Fri 2027-01-08 17:00:00 CET

Tube C: fridge, 0 thaws
  so far: unrecorded 10h0m0s, fridge 10h0m0s
  glucose: 138.9% used, EXPIRED

Tube A1 (from A): bench, 1 thaw
  so far: unrecorded 30m0s, freezer 96h30m0s, bench 2h0m0s
  CHILL in fridge by Fri 2027-01-08 12:30:55 CET
  insulin: 64.8% used, run immuno-2 at Sat 2027-01-09 10:00:00 CET
    runs out Sat 2027-01-09 10:00:15 CET if chilled, or Fri 2027-01-08 13:24:38 CET if not

Tube B: bench, 0 thaws
  so far: unrecorded 15m0s, bench 45m0s
  CHILL in fridge by Fri 2027-01-08 14:10:26 CET, but not before Fri 2027-01-08 14:00:00 CET
  potassium: 16.7% used, run chem-1 at Fri 2027-01-08 14:00:00 CET
    runs out Fri 2027-01-08 14:00:00 CET if chilled, or Fri 2027-01-08 17:00:00 CET if not
  insulin: 25.0% used, run immuno-2 at Sat 2027-01-09 10:00:00 CET
    runs out Sat 2027-01-09 10:00:02 CET if chilled, or Fri 2027-01-08 15:00:00 CET if not
