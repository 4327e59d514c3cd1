// Counts how much of a specimen's life is used for each test, and says which run can still take it
// and when it must be chilled. This is all that a caller sees of the modules in src/.

pub module

import json
import ./src/chilling
import ./src/conditions
import ./src/history
import ./src/hours
import ./src/lab as labs
import ./src/lab_file
import ./src/limits
import ./src/plan
import ./src/rack as racks
import ./src/report
import ./src/schedule as schedules
import ./src/tube_file

// What a lab supplies.
pub type Lab = labs.Lab
pub type Assay = labs.Assay
pub type Run = labs.Run
pub type Name = conditions.Name
pub type Condition = conditions.Condition
pub type Kind = conditions.Kind
pub type Limit = limits.Limit
pub type Limits = limits.Limits
pub type BadLimits = limits.BadLimits
pub type Hours = hours.Hours
pub type Shift = hours.Shift
pub type Weekday = hours.Weekday

// Its tubes, and what they've been through.
pub type Rack = racks.Rack
pub type Tube = racks.Tube
pub type Move = racks.Move
pub type Refusal = racks.Refusal
pub type Place = conditions.Place
pub type History = history.History
pub type Exposure = history.Exposure
pub type Contradiction = history.Contradiction

// What can be done with a tube.
pub type Schedule = schedules.Schedule
pub type Plan = plan.Plan
pub type Chilling = chilling.Chilling
pub type Finding = plan.Finding
pub type Share = limits.Share
pub type Outlook = plan.Outlook
pub type Projection = plan.Projection
pub type Booking = plan.Booking

// Reads a lab file, as README.md describes it.
pub fn parse_lab(source: [u8]) -> Lab fails json.Error { lab_file.parse(source) }

// Reads a tubes file. It's refused if any event is later than `now`.
pub fn parse_tubes(source: [u8], lab: Lab, now: Moment) -> Rack fails json.Error {
  tube_file.parse(source, lab, now)
}

// Says what's wrong with one of those files, and where.
pub fn describe(mistake: json.Error) -> Text { lab_file.describe(mistake) }

// Fails if the tube has been discarded, or has a record that's later than the schedule's `now`.
pub fn plan_for(tube: Tube, schedule: Schedule) -> Plan fails Contradiction | Refusal {
  plan.for_tube(tube, schedule)
}

// The plans for all the tubes in use, as the command prints them.
pub fn write_report(rack: Rack, schedule: Schedule) -> Text fails Contradiction | Refusal {
  report.write(rack, schedule)
}
