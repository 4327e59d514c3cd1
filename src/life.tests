import ./limits { Limit }
import ./samples { bench, freezer, fridge, monday }

fn glucose() -> Limits {
  Limits([Limit { condition: bench, lasts: 4h }, Limit { condition: fridge, lasts: 72h }])
}

fn on_bench_for(time: Duration) -> History {
  History(monday(0s)).moved(monday(0s), :kept(bench)).until(monday(time))
}

test "the life that's left lasts longer in the fridge, but never the whole limit" {
  limits = glucose()
  history = on_bench_for(1h)
  life = Life.of(limits, history) else panic("it hasn't expired")
  expect life.expiry() == monday(4h)
  expect life.expiry_if_moved(monday(1h), :kept(fridge)) == monday(1h + 54h)
  expect life.expiry_if_moved(monday(3h), :kept(fridge)) == monday(3h + 18h)
}

test "chilling doesn't bring back a tube that has run out" {
  limits = glucose()
  history = on_bench_for(1h)
  life = Life.of(limits, history) else panic("it hasn't expired")
  expect life.expiry_if_moved(monday(5h), :kept(fridge)) == monday(4h)
  expect Life.of(limits, history.moved(monday(5h), :kept(fridge)).until(monday(6h))) is none
}

test "a tube is usable at the very end of its life, and not after" {
  expect Life.of(glucose(), on_bench_for(4h))?.expiry() == monday(4h)
  expect Life.of(glucose(), on_bench_for(4h + 1us)) is none
}

test "a move to a condition with no limit ends the life there and then" {
  expect Life.of(glucose(), on_bench_for(1h))?.expiry_if_moved(monday(2h), :kept(freezer))
    == monday(2h)
}

test "the longest limit that there is doesn't overflow" {
  limits = Limits([Limit { condition: bench, lasts: Duration.from_seconds(Int.max_value()) }])
  expect Life.of(limits, on_bench_for(0s))?.expiry() == Moment.checked_from_micros(1 << 59)
}
