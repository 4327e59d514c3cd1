// Values that several modules' tests use.
import time { TimeOfDay }
import zone { Zone }
import ./conditions { Condition, Name, Place }
import ./hours { Hours, Shift }
import ./lab { Assay, Lab, Run }
import ./limits { Limit, Limits }

pub const bench = Condition { name: "bench", kind: :ambient }
pub const fridge = Condition { name: "fridge", kind: :chilled }
pub const ice = Condition { name: "ice", kind: :chilled }
pub const freezer = Condition { name: "freezer", kind: :frozen }
pub const dry_ice = Condition { name: "dry ice", kind: :frozen }
pub const all_conditions: List<Condition> = [bench, fridge, ice, freezer, dry_ice]

pub fn moment(text: Str) -> Moment { time.parse(text) else panic("that isn't a timestamp") }

// A time after midnight UTC on Monday, 4 January 2027.
pub fn monday(after: Duration) -> Moment { moment("2027-01-04T00:00:00Z") + after }

// Few enough places that generated histories come back to them.
pub type Spot = on_bench | in_fridge | on_ice | in_freezer | on_dry_ice | nowhere

pub fn Spot.place(self) -> Place {
  match self {
    :on_bench => :kept(bench)
    :in_fridge => :kept(fridge)
    :on_ice => :kept(ice)
    :in_freezer => :kept(freezer)
    :on_dry_ice => :kept(dry_ice)
    :nowhere => :unrecorded
  }
}

pub fn assay(name: Name, limits: [(Condition, Duration)], max_thaws: Size = 1) -> Frozen<Assay> {
  listed = limits.map(((condition, lasts)) => Limit { condition, lasts })
  Frozen.of(Assay { name, limits: Limits(listed) catch _ { panic("bad limits") }, max_thaws })
}

pub fn run(id: Name, after: Duration, test_name: Name) -> Run {
  Run { id, start: monday(after), tests: [test_name] }
}

// A lab whose bench is open from 08:00 to 17:00 UTC on Mondays and Tuesdays.
pub fn day_lab(assays: List<Frozen<Assay>>, runs: List<Run>) -> Lab {
  opens = time.time_of_day(monday(8h))
  closes = time.time_of_day(monday(17h))
  shifts: List<Shift> = [Shift { day: 1, opens, closes }, Shift { day: 2, opens, closes }]
  hours = Hours { zone: Zone.new_utc(), shifts, closed: Set() }
  Lab { conditions: [bench, fridge, freezer], assays, hours, runs }
}
