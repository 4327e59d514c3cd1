import ./history { Exposure }
import ./limits { Limit, Limits }
import ./samples { bench, freezer, fridge, monday }

fn assay(name: Name) -> Frozen<Assay> {
  Frozen.of(Assay { name, limits: Limits([Limit { condition: bench, lasts: 4h }]), max_thaws: 1 })
}

// Tube A, on the bench at 11:00 after one thaw.
fn thawed_once() -> Rack {
  var rack = Rack()
  rack.collect("A", monday(8h), [assay("glucose")])
  rack.move("A", monday(9h), :freeze(freezer))
  rack.move("A", monday(11h), :thaw(bench))
  rack
}

test "a portion of a portion has all its ancestors' exposure and thaws" {
  var rack = thawed_once()
  rack.divide("A", monday(12h), "A1")
  rack.move("A1", monday(13h), :freeze(freezer))
  rack.move("A1", monday(14h), :thaw(fridge))
  rack.divide("A1", monday(15h), "A1a")

  history = rack.tubes["A1a"].history
  expect history.thaws == 2 and history.collected == monday(8h) and history.place == :kept(fridge)
  expect history.exposures == [
    Exposure { place: :unrecorded, time: 1h },
    Exposure { place: :kept(freezer), time: 3h },
    Exposure { place: :kept(bench), time: 2h },
    Exposure { place: :kept(fridge), time: 1h },
  ]
  expect rack.tubes["A"].history.thaws == 1
}

test "a thaw after a division in a gap is a second one, since the tube was thawed to be divided" {
  var rack = Rack()
  rack.collect("A", monday(8h), [])
  rack.move("A", monday(9h), :freeze(freezer))
  rack.move("A", monday(10h), :move(:unrecorded))
  rack.divide("A", monday(11h), "A1")
  expect rack.tubes.map((_, tube) => tube.history.thaws) == [1, 1]

  rack.move("A1", monday(12h), :thaw(bench))
  expect rack.tubes.map((_, tube) => tube.history.thaws) == [1, 2]

  rack.move("A", monday(12h), :thaw(bench))
  expect rack.tubes.map((_, tube) => tube.history.thaws) == [2, 2]
}

test "a portion is for its parent's tests unless it has its own" {
  var rack = thawed_once()
  rack.divide("A", monday(12h), "A1")
  rack.divide("A", monday(12h), "A2", [assay("insulin")])
  expect rack.tubes.map((_, tube) => tube.assays[0].name) == ["glucose", "glucose", "insulin"]
}

test "a parent's past can't be changed once a portion has inherited it" {
  var rack = thawed_once()
  rack.divide("A", monday(13h), "A1")
  expect rack.move("A", monday(12h), :move(:unrecorded)) fails :out_of_order
}

test "an id is never used twice, even after its tube is discarded" {
  var rack = thawed_once()
  rack.divide("A", monday(12h), "A1")
  rack.discard("A1", monday(12h))
  expect rack.collect("A1", monday(13h), []) fails :id_in_use
  expect rack.divide("A", monday(13h), each("A", "A1")) fails :id_in_use
}

test "an unknown, discarded or frozen tube can't be divided" {
  var rack = thawed_once()
  expect rack.divide("B", monday(12h), "B1") fails :unknown_tube
  rack.move("A", monday(12h), :freeze(freezer))
  expect rack.divide("A", monday(12h), "A1") fails :divided_frozen
  rack.discard("A", monday(13h))
  expect rack.divide("A", monday(13h), "A1") fails :discarded
  expect rack.move("A", monday(13h), :thaw(bench)) fails :discarded
}
