import ./samples { bench, freezer, fridge, monday }

fn in_freezer() -> History { History(monday(8h)).frozen(monday(9h), freezer) }

test "time is added up for each place, and is unrecorded until the first move" {
  history = History(monday(8h))
    .moved(monday(8h + 20m), :kept(bench))
    .moved(monday(9h), :kept(fridge))
    .moved(monday(12h), :kept(bench))
    .until(monday(13h))

  expect history.exposures == [
    Exposure { place: :unrecorded, time: 20m },
    Exposure { place: :kept(bench), time: 100m },
    Exposure { place: :kept(fridge), time: 3h },
  ]
}

test "leaving the freezer is one thaw, whatever the record calls it" {
  expect in_freezer().thaws == 0
  expect in_freezer().thawed(monday(10h), bench).thaws == 1
  expect in_freezer().moved(monday(10h), :kept(fridge)).thaws == 1
  expect in_freezer().moved(monday(10h), :kept(freezer)).thaws == 0
}

test "a frozen tube that goes unrecorded has thawed once, however it's next seen" {
  lost = in_freezer().moved(monday(10h), :unrecorded).moved(monday(11h), :unrecorded)
  expect lost.thaws == 1
  expect lost.thawed(monday(12h), bench).thaws == 1
  expect lost.moved(monday(12h), :kept(bench)).thaws == 1
  expect lost.frozen(monday(12h), freezer).thaws == 1
  expect lost.frozen(monday(12h), freezer).thawed(monday(13h), bench).thaws == 2
}

test "a thaw counts even if the freezing was in unrecorded time" {
  expect History(monday(8h)).thawed(monday(9h), bench).thaws == 1

  lost_after_a_thaw = in_freezer().thawed(monday(10h), bench).moved(monday(11h), :unrecorded)
  expect lost_after_a_thaw.thawed(monday(12h), bench).thaws == 2
}

test "records that contradict the history are refused" {
  on_bench = History(monday(8h)).moved(monday(9h), :kept(bench))
  expect on_bench.moved(monday(9h - 1us), :kept(fridge)) fails :out_of_order
  expect on_bench.frozen(monday(10h), fridge) fails :freeze_not_frozen
  expect on_bench.thawed(monday(10h), fridge) fails :thaw_without_freezing
  expect in_freezer().thawed(monday(10h), freezer) fails :thaw_to_frozen
}
