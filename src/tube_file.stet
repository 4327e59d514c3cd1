// Reads tubes' histories from a JSON list of events. Unknown names are refused, which also keeps a
// field with a patient's details from being accepted.

import json { Json, Node }
import ./conditions { Condition, Name }
import ./history { Contradiction }
import ./lab { Lab }
import ./lab_file { find_condition, read_moment, read_tests }
import ./rack { Rack, Refusal }

type Event = collect | move | freeze | thaw | untracked | divide | discard

Event is Json

table fields_of(event: Event) -> List<Str> {
  :collect                  => ["tests"]
  :move or :freeze or :thaw => ["to"]
  :divide                   => ["portion", "tests"]
  :untracked or :discard    => []
}

// Applies the events in order of time, and those with the same time in the order that they're
// listed. Fails with a json.Error that says which event is wrong.
pub fn parse(source: [u8], lab: Lab, now: Moment) -> Rack {
  document = json.parse(source)
  var events = List<(Moment, Node)>()
  for node in document.root().items() {
    at = read_moment(node.at("at"))

    // Skipping it could hide a thaw or a gap behind a mistyped date.
    if at > now {
      fail node.at("at").error("is later than the time of the report")
    }

    events.push((at, node))
  }

  events.sort_by(event => event.0)

  var rack = Rack()
  for (at, node) in events {
    apply(edit rack, at, node, lab) catch e {
      match e {
        Refusal(refusal) => fail node.error(refusal.message)
        Contradiction(contradiction) => fail node.error(contradiction.message)
        json.Error(mistake) => fail mistake
      }
    }
  }

  rack
}

fn apply(edit rack: Rack, at: Moment, node: Node, lab: Lab) {
  event = node.at("event").decode<Event>()
  node.deny_unknown_names(["at", "tube", "event"] + fields_of(event))
  id = node.at("tube").decode<Name>()
  match event {
    :collect => rack.collect(id, at, read_tests(node.at("tests"), lab.assays))
    :move => rack.move(id, at, :move(:kept(destination(node, lab))))
    :freeze => rack.move(id, at, :freeze(destination(node, lab)))
    :thaw => rack.move(id, at, :thaw(destination(node, lab)))
    :untracked => rack.move(id, at, :move(:unrecorded))
    :divide => {
      assays = if node.get("tests") is some(tests) {
        some(read_tests(tests, lab.assays))
      } else {
        none
      }

      rack.divide(id, at, node.at("portion").decode<Name>(), assays)
    }
    :discard => rack.discard(id, at)
  }
}

fn destination(node: Node, lab: Lab) -> Condition {
  find_condition(lab.conditions, node.at("to").text(), node.at("to"))
}
