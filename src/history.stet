// What a tube has been through: its time in each place, and its thaws.

import error { Sentence }
import ./conditions { Condition, Place }

// All the time that a tube has spent in one place.
pub data Exposure { place: Place, time: Duration } where time >= 0s

// A history is a plain value, so a portion inherits one by taking a copy.
pub type History {
  pub readonly collected: Moment,
  pub readonly as_of: Moment,
  pub readonly place: Place = :unrecorded,
  pub readonly exposures: List<Exposure> = [],
  pub readonly thaws: Int = 0,
  // Whether the tube went from frozen to unrecorded and hasn't been seen or divided since. That was
  // counted as a thaw, so a recorded thaw that ends the gap is the same one.
  pub readonly is_presumed_thawed: Bool = false,
}
  // Every moment since collection is counted once.
  claim @exposures.sum(exposure => exposure.time.micros()) == @as_of.micros() - @collected.micros()
  // A thaw is presumed only while its gap lasts, so it can't stand in for a later one.
  claim if @is_presumed_thawed { @place is :unrecorded }

pub table Contradiction | message: Sentence {
  out_of_order          | "this is earlier than the tube's last record"
  freeze_not_frozen     | "a freeze has to go to a frozen condition"
  thaw_to_frozen        | "a thaw can't go to a frozen condition"
  thaw_without_freezing | "the tube isn't frozen, so a freeze is missing from its history"
}

// The history of a tube that has just been collected. Its place is unrecorded until it's moved.
pub fn History.new(collected: Moment) -> History {
  claim result.collected == collected and result.as_of == collected
  claim result.place is :unrecorded and result.thaws == 0 and not result.is_presumed_thawed
  claim result.exposures.is_empty()

  History { collected, as_of: collected }
}

// The time spent in a place, in microseconds.
pub spec fn History.micros_in(self, place: Place) -> Int {
  @exposures.sum(exposure => if exposure.place == place { exposure.time.micros() } else { 0 })
}

// Returns the history at a later time, with the tube left where it is.
pub fn History.until(self, at: Moment) -> History fails Contradiction {
  claim fails == (at < @as_of)
  claim if succeeds {
    result.as_of == at
      and result.collected == @collected
      and result.place == @place
      and result.thaws == @thaws
      and result.is_presumed_thawed == @is_presumed_thawed
  }

  claim if succeeds {
    every place: Place {
      result.micros_in(place)
        == @micros_in(place) + if place == @place { (at - @as_of).micros() } else { 0 }
    }
  }

  if at < @as_of { fail Contradiction.out_of_order }
  History { ..self, as_of: at, exposures: with_more(@exposures, @place, at - @as_of) }
}

fn with_more(take exposures: List<Exposure>, place: Place, time: Duration) -> List<Exposure> {
  require time >= 0s

  if exposures.find_where(exposure => exposure.place == place) is some(at) {
    exposures[at] = Exposure { place, time: exposures[at].time + time }
  } else {
    exposures.push(Exposure { place, time })
  }

  exposures
}

// Whether this is the history `was`, with the tube left where it was until `at` and then put in
// `to`. It says nothing of thaws.
pub spec fn History.continues(self, was: History, at: Moment, to: Place) -> Bool {
  @collected == was.collected and @as_of == at and @place == to and every place: Place {
    @micros_in(place)
      == was.micros_in(place) + if place == was.place { (at - was.as_of).micros() } else { 0 }
  }
}

// Returns the history after a move. Going from frozen to anything else is a thaw, whatever the
// record calls it.
pub fn History.moved(self, at: Moment, to: Place) -> History fails Contradiction {
  claim fails == (at < @as_of)
  claim if succeeds {
    result.continues(self, at, to) and result.exposures == @until(at).exposures
  }

  claim if succeeds {
    result.thaws == @thaws + if @place.is_frozen() and not to.is_frozen() { 1 } else { 0 }
  }

  // No thaw is missed or made up, going by the lab's own kinds and not by `is_frozen`.
  claim if succeeds and @place is :kept(from) and to is :kept(into) {
    (result.thaws > @thaws) == (from.kind is :frozen and into.kind is :ambient | :chilled)
  }

  claim if succeeds {
    result.is_presumed_thawed == (to is :unrecorded and (@place.is_frozen() or @is_presumed_thawed))
  }

  is_thaw = @place.is_frozen() and not to.is_frozen()
  History {
    ..@until(at),
    place: to,
    thaws: if is_thaw { @thaws + 1 } else { @thaws },
    is_presumed_thawed: to is :unrecorded and (is_thaw or @is_presumed_thawed),
  }
}

// A move that's recorded as a freeze.
pub fn History.frozen(self, at: Moment, to: Condition) -> History fails Contradiction {
  claim succeeds == (at >= @as_of and to.kind is :frozen)
  claim if succeeds {
    result.continues(self, at, :kept(to)) and result.thaws == @thaws
  }

  if to.kind is not :frozen { fail Contradiction.freeze_not_frozen }
  @moved(at, :kept(to))
}

// A move that's recorded as a thaw. After a gap, it shows that the tube had been frozen.
pub fn History.thawed(self, at: Moment, to: Condition) -> History fails Contradiction {
  claim succeeds
    == (at >= @as_of and to.kind is not :frozen and (@place.is_frozen() or @place is :unrecorded))
  claim if succeeds { result.continues(self, at, :kept(to)) }

  // Every recorded thaw is counted, unless it was counted when its gap began.
  claim if succeeds {
    result.thaws == @thaws + if @is_presumed_thawed { 0 } else { 1 }
  }

  if to.kind is :frozen { fail Contradiction.thaw_to_frozen }
  if @place is :kept(_) and not @place.is_frozen() { fail Contradiction.thaw_without_freezing }

  after = @moved(at, :kept(to))
  was_frozen_unseen = @place is :unrecorded and not @is_presumed_thawed
  if was_frozen_unseen { History { ..after, thaws: after.thaws + 1 } } else { after }
}

// Returns the history that a tube and its portion both have after a division. Only a thawed tube
// can be divided, so a thaw that's recorded later isn't one that was presumed before.
pub fn History.divided(self, at: Moment) -> History fails Contradiction {
  claim fails == (at < @as_of)
  claim if succeeds {
    result.continues(self, at, @place) and result.exposures == @until(at).exposures
  }

  claim if succeeds { result.thaws == @thaws and not result.is_presumed_thawed }

  History { ..@until(at), is_presumed_thawed: false }
}
