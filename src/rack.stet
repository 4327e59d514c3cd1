// The lab's tubes, and the events that change them.

import error { Sentence }
import ./conditions { Condition, Name, Place }
import ./history { Contradiction, History }
import ./lab { Assay }

pub data Tube {
  id: Name,
  // The tube that it was divided from.
  parent: Name?,
  // The tests that it's wanted for.
  assays: List<Frozen<Assay>>,
  history: History,
  is_discarded: Bool = false,
}

// A discarded tube stays here, so that its id can't be given to a fresh one.
pub type Rack { pub readonly tubes: Map<Name, Tube> = Map() }
  // No event loses a tube, takes away its exposure or its thaws, or undoes its discarding.
  claim every method {
    every id: Name {
      if (old @tubes).get(id) is some(was) { @tubes.get(id) is some(now) and now.keeps_past(was) }
    }
  }

pub spec fn Tube.keeps_past(self, was: Tube) -> Bool {
  @history.thaws >= was.history.thaws
    and (@is_discarded or not was.is_discarded)
    and every place: Place { @history.micros_in(place) >= was.history.micros_in(place) }
}

pub type Move = move(Place) | freeze(Condition) | thaw(Condition)

// The place that the record names.
pub spec fn Move.place(self) -> Place {
  match self {
    :move(place) => place
    :freeze(condition) | :thaw(condition) => :kept(condition)
  }
}

// Whether a tube that's in this place can make the move.
pub spec fn Move.is_possible_from(self, place: Place) -> Bool {
  match self {
    :move(_) => true
    :freeze(to) => to.kind is :frozen
    :thaw(to) => to.kind is not :frozen and (place.is_frozen() or place is :unrecorded)
  }
}

// Any move out of frozen is a thaw, and so is a recorded thaw that wasn't already presumed.
pub spec fn Move.adds_thaw_to(self, was: History) -> Bool {
  if was.place.is_frozen() { return not @place().is_frozen() }
  self is :thaw(_) and not was.is_presumed_thawed
}

pub table Refusal | message: Sentence {
  id_in_use       | "another tube has this id"
  unknown_tube    | "no tube with this id has been collected or divided off by then"
  discarded       | "the tube has been discarded"
  divided_frozen  | "a frozen tube can't be divided, so a thaw is missing from its history"
}

pub fn Rack.new() -> Rack { Rack {} }

// Whether the tube is in use, and has no record that's later than `at`.
pub spec fn Rack.takes_record(self, id: Name, at: Moment) -> Bool {
  @tubes.get(id) is some(tube) and not tube.is_discarded and at >= tube.history.as_of
}

pub fn Rack.collect(edit self, id: Name, at: Moment, take assays: List<Frozen<Assay>>)
    fails Refusal {
  // A tube's history can't be wiped by collecting it again.
  claim fails == (old @tubes).has(id)
  claim if fails { identical(self, old self) }

  // A new tube has no exposure and no thaws, and its time is unrecorded from `at`.
  claim if succeeds {
    @tubes[id]
      == Tube { id, parent: none, assays: old assays, history: History(at), is_discarded: false }
  }

  claim every other: Name {
    other == id or identical(@tubes.get(other), (old @tubes).get(other))
  }

  if @tubes.has(id) { fail Refusal.id_in_use }
  @tubes[id] = Tube { id, parent: none, assays, history: History(at) }
}

pub fn Rack.move(edit self, id: Name, at: Moment, move: Move) fails Contradiction | Refusal {
  claim succeeds
    == ((old self).takes_record(id, at) and move.is_possible_from((old @tubes)[id].history.place))

  // The tube ends up in the place that the record names, with its exact count of thaws.
  claim if succeeds {
    was = (old @tubes)[id].history
    now = @tubes[id].history
    now.continues(was, at, move.place())
      and now.thaws == was.thaws + (if move.adds_thaw_to(was) { 1 } else { 0 })
      and now.is_presumed_thawed
        == (now.place is :unrecorded and (was.place.is_frozen() or was.is_presumed_thawed))
  }

  // Nothing about it changes but its history.
  claim if succeeds {
    identical(@tubes[id], Tube { ..(old @tubes)[id], history: @tubes[id].history })
  }

  // No kind of move takes away exposure or thaws.
  claim if succeeds {
    was = (old @tubes)[id].history
    @tubes[id].history.exposures == was.until(at).exposures
      and @tubes[id].history.thaws >= was.thaws
  }

  // Moving one tube leaves its parent and its portions as they were.
  claim every other: Name {
    other == id or identical(@tubes.get(other), (old @tubes).get(other))
  }

  claim if fails { identical(self, old self) }

  before = @in_use(id).history
  after = match move {
    :move(place) => before.moved(at, place)
    :freeze(condition) => before.frozen(at, condition)
    :thaw(condition) => before.thawed(at, condition)
  }

  set_history(edit @tubes, id, after)
}

// Divides a portion off a tube. It starts where its parent is, and the parent stays in use. With no
// tests of its own, it's wanted for its parent's.
pub fn Rack.divide(
  edit self,
  parent: Name,
  at: Moment,
  portion: Name,
  take assays: List<Frozen<Assay>>? = none,
) fails Contradiction | Refusal {
  claim if succeeds {
    inherited = (old @tubes)[parent].history.divided(at)
    @tubes[portion].history == inherited and @tubes[parent].history == inherited
  }

  claim if succeeds {
    @tubes[portion].history.thaws == (old @tubes)[parent].history.thaws
  }

  // The parent keeps its own tests, and both tubes are in use.
  claim if succeeds {
    was = (old @tubes)[parent]
    shared_past = @tubes[parent].history
    @tubes[parent] == Tube { ..was, history: shared_past }
      and @tubes[portion] == Tube {
        id: portion,
        parent,
        assays: (old assays) else was.assays,
        history: shared_past,
        is_discarded: false,
      }
  }

  claim every other: Name {
    other == parent or other == portion or identical(@tubes.get(other), (old @tubes).get(other))
  }

  claim if fails { identical(self, old self) }
  claim succeeds
    == ((old self).takes_record(parent, at)
      and not (old @tubes)[parent].history.place.is_frozen()
      and not (old @tubes).has(portion))

  source = @in_use(parent)
  if @tubes.has(portion) { fail Refusal.id_in_use }
  if source.history.place.is_frozen() { fail Refusal.divided_frozen }

  history = source.history.divided(at)
  @tubes[portion] = Tube { id: portion, parent, assays: assays else source.assays, history }
  set_history(edit @tubes, parent, history)
}

// Records that a tube was used up or thrown away.
pub fn Rack.discard(edit self, id: Name, at: Moment) fails Contradiction | Refusal {
  claim succeeds == (old self).takes_record(id, at)
  claim if fails { identical(self, old self) }
  claim if succeeds {
    was = (old @tubes)[id]
    @tubes[id] == Tube { ..was, history: was.history.until(at), is_discarded: true }
  }

  // Its parent and its portions stay in use.
  claim every other: Name {
    other == id or identical(@tubes.get(other), (old @tubes).get(other))
  }

  tube = @in_use(id)
  @tubes[id] = Tube { ..tube, history: tube.history.until(at), is_discarded: true }
}

fn Rack.in_use(self, id: Name) -> read Tube {
  tube = @tubes.get(id) else fail Refusal.unknown_tube
  if tube.is_discarded { fail Refusal.discarded }
  tube
}

// This isn't a method, since by itself it wouldn't keep a tube's past.
fn set_history(edit tubes: Map<Name, Tube>, id: Name, take history: History) {
  edit tube = tubes.get(id) else panic("the tube was just found")
  tube.history = history
}
