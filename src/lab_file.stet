// Reads a lab from JSON. Unknown names are refused, so that a misspelled limit can't go unnoticed.

import json { Node }
import time { Date, TimeOfDay }
import tzdata
import ./conditions { Condition, Kind, Name }
import ./hours { Hours, Shift, Weekday }
import ./lab { Assay, Lab, Run }
import ./limits { Limit, Limits }

const day_names: [Str; 7] = ["mon", "tue", "wed", "thu", "fri", "sat", "sun"]

// Fails with a json.Error that says where the mistake is.
pub fn parse(source: [u8]) -> Lab {
  document = json.parse(source)
  root = document.root()
  root.deny_unknown_names(["time_zone", "conditions", "tests", "hours", "closed", "runs"])

  var conditions = List<Condition>()
  for member in root.at("conditions").entries() {
    conditions.push(Condition { name: name_of(member), kind: member.value.decode<Kind>() })
  }

  var assays = List<Frozen<Assay>>()
  for member in root.at("tests").entries() {
    assays.push(Frozen.of(read_assay(member, conditions)))
  }

  Lab { conditions, assays, hours: read_hours(root), runs: read_runs(root.at("runs"), assays) }
}

// An error's own text is meant for logs, and hides the names of tests and conditions in its path.
pub fn describe(mistake: json.Error) -> Text {
  if mistake.path.is_empty() { "{mistake}" } else { "{mistake.path}: {mistake.reason}" }
}

fn name_of(member: json.Member) -> Name {
  Name.of(member.name) else fail member.value.error("must not be blank or have control characters")
}

pub fn find_condition(conditions: [Condition], name: Str, node: Node) -> Condition {
  conditions.first_where(condition => condition.name == name)
    else fail node.error("isn't one of the lab's conditions")
}

// Reads a list of the names of tests.
pub fn read_tests(node: Node, assays: [Frozen<Assay>]) -> List<Frozen<Assay>> {
  var found = List<Frozen<Assay>>()
  for item in node.items() {
    name = item.text()
    if found.any(assay => assay.name == name) { fail item.error("is listed twice") }
    found.push(
      assays.first_where(assay => assay.name == name)
        else fail item.error("isn't one of the lab's tests")
    )
  }

  found
}

pub fn read_moment(node: Node) -> Moment {
  time.parse(node.text()) else fail node.error("must be a time such as 2027-01-08T09:30:00+01:00")
}

fn read_assay(member: json.Member, conditions: [Condition]) -> Assay {
  node = member.value
  node.deny_unknown_names(["limits", "max_thaws"])

  var listed = List<Limit>()
  for limit in node.at("limits").entries() {
    condition = find_condition(conditions, limit.name, limit.value)
    listed.push(Limit { condition, lasts: read_length(limit.value) })
  }

  Assay {
    name: name_of(member),
    limits: Limits(listed) catch e { fail node.at("limits").error(e.message) },
    max_thaws: node.at("max_thaws").decode<Size>(),
  }
}

fn read_length(node: Node) -> Duration {
  if time.parse_duration(node.text()) is some(length) and length > 0s { return length }
  fail node.error("must be a positive length of time, such as 90m, 4h or 7d")
}

fn read_hours(root: Node) -> Hours {
  zone = tzdata.load(root.at("time_zone").text())
    else fail root.at("time_zone").error("must be a time zone such as Europe/Berlin")

  var shifts = List<Shift>()
  for node in root.at("hours").items() {
    node.deny_unknown_names(["days", "opens", "closes"])
    opens = node.at("opens").decode<TimeOfDay>()
    closes = read_closing(node.at("closes"))
    for day in node.at("days").items() {
      shifts.push(Shift { day: read_weekday(day), opens, closes })
    }
  }

  if shifts.is_empty() {
    fail root.at("hours").error("must open the bench on at least one day")
  }

  var closed = Set<Date>()
  if root.get("closed") is some(dates) { closed.extend(dates.decode<List<Date>>()) }
  Hours { zone, shifts, closed }
}

fn read_closing(node: Node) -> TimeOfDay {
  if node.text() == "24:00" { return TimeOfDay { hour: 0, minute: 0, second: 0, ms: 0 } }
  node.decode<TimeOfDay>()
}

fn read_weekday(node: Node) -> Weekday {
  name = node.text()
  index = day_names.find_where(day => day == name)
    else fail node.error("must be mon, tue, wed, thu, fri, sat or sun")
  index + 1
}

fn read_runs(list: Node, assays: [Frozen<Assay>]) -> List<Run> {
  var runs = List<Run>(), ids = Set<Name>()
  for node in list.items() {
    node.deny_unknown_names(["id", "start", "tests"])
    id = node.at("id").decode<Name>()
    if ids.has(id) { fail node.at("id").error("is the id of an earlier run") }
    ids.add(id)
    tests = read_tests(node.at("tests"), assays).map(assay => assay.name)
    runs.push(Run { id, start: read_moment(node.at("start")), tests })
  }

  runs
}
