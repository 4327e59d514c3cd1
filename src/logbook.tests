// A model of a rack. It keeps every tube's whole list of records, gives a portion a copy of its
// parent's, and counts from the start each time.
import ./conditions { Condition, Place }

pub type Event =
  | collect
  | move(Condition)
  | freeze(Condition)
  | thaw(Condition)
  | untracked
  | divide(portion: Text)
  | discard

pub data Record { second: Int, tube: Text, event: Event }

// A tube's records since its specimen was collected, including its ancestors'.
pub data Log { records: List<Record> }

// Where the tube was during this second.
pub fn Log.place_at(self, second: Int) -> Place {
  var place: Place = :unrecorded
  for record in @records.filter(record => record.second <= second) {
    match record.event {
      :move(to) | :freeze(to) | :thaw(to) => place = :kept(to)
      :untracked => place = :unrecorded
      :collect | :divide(_) | :discard => {}
    }
  }

  place
}

// The places are in the order that the tube first came to them.
pub fn Log.seconds_in_each_place(self, until: Int) -> Map<Place, Int> {
  var spent = Map<Place, Int>()
  for i, record in @records {
    place = Log { records: @records[..i + 1] }.place_at(record.second)
    spent.get_or_insert(place, 0) += (@records.get(i + 1)?.second else until) - record.second
  }

  spent
}

type State = solid | liquid | unseen

fn Log.states(self) -> List<State> {
  var states = List<State>()
  for record in @records {
    match record.event {
      :move(to) | :freeze(to) => states.push(if to.kind is :frozen { :solid } else { :liquid })
      :untracked => states.push(:unseen)
      :divide(_) => states.push(:liquid)
      :thaw(_) => {
        // It's taken to have been frozen since it was last seen.
        while states.last() == State.unseen { _ = states.pop() }
        states.extend([:solid, :liquid])
      }
      :collect | :discard => {}
    }
  }

  states
}

fn count_thaws(states: [State]) -> Int {
  var count = 0
  for i in 1..states.size {
    if states[i - 1] is :solid and states[i] is not :solid { count += 1 }
  }

  count
}

pub fn Log.thaws(self) -> Int { count_thaws(@states()) }

// The thaws that must have happened, whatever went on while the tube was unseen.
pub fn Log.certain_thaws(self) -> Int {
  count_thaws(@states().filter(state => state is not :unseen))
}

pub fn Log.is_discarded(self) -> Bool { @records.any(record => record.event is :discard) }

pub data Logbook { logs: Map<Text, Log> = Map() }

pub fn Logbook.accepts(self, record: Record) -> Bool {
  log = @logs.get(record.tube) else return record.event is :collect
  if log.is_discarded() or log.records.any(past => past.second > record.second) { return false }

  place = log.place_at(record.second)
  is_frozen = place is :kept(condition) and condition.kind is :frozen
  match record.event {
    :collect => false
    :freeze(to) => to.kind is :frozen
    :thaw(to) => to.kind is not :frozen and (is_frozen or place is :unrecorded)
    :divide(portion) => not is_frozen and not @logs.has(portion)
    :move(_) | :untracked | :discard => true
  }
}

pub fn Logbook.add(edit self, record: Record) {
  @logs.get_or_insert(record.tube, Log { records: [] }).records.push(record)
  if record.event is :divide(portion) { @logs[portion] = @logs[record.tube] }
}
