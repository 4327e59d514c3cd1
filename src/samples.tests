// Values that several modules' tests use.
import time
import ./conditions { Condition, Place }

pub const bench = Condition { name: "bench", kind: :ambient }
pub const fridge = Condition { name: "fridge", kind: :chilled }
pub const freezer = Condition { name: "freezer", kind: :frozen }

pub fn moment(text: Str) -> Moment { time.parse(text) else panic("that isn't a timestamp") }

// A time after midnight UTC on Monday, 4 January 2027.
pub fn monday(after: Duration) -> Moment { moment("2027-01-04T00:00:00Z") + after }

// Few enough places that generated histories come back to them.
pub type Spot = on_bench | in_fridge | in_freezer | nowhere

pub fn Spot.place(self) -> Place {
  match self {
    :on_bench => :kept(bench)
    :in_fridge => :kept(fridge)
    :in_freezer => :kept(freezer)
    :nowhere => :unrecorded
  }
}
