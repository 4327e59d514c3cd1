import ./samples { Spot, bench, freezer, fridge, monday }

fn glucose() -> Limits {
  Limits([Limit { condition: fridge, lasts: 72h }, Limit { condition: bench, lasts: 4h }])
}

fn on_bench() -> History { History(monday(0s)).moved(monday(0s), :kept(bench)) }

fn percent(limits: Limits, history: History) -> Text? { limits.share_used(history)?.percent() }

test "shares from different conditions add up" {
  chilled = on_bench().moved(monday(1h), :kept(fridge))
  expect percent(glucose(), on_bench()) == "0.0%"
  expect percent(glucose(), chilled) == "25.0%"
  expect percent(glucose(), chilled.until(monday(37h))) == "75.0%"
}

test "three thirds are exactly a whole life, and a microsecond more is over" {
  limits = Limits([
    Limit { condition: bench, lasts: 3h },
    Limit { condition: fridge, lasts: 24h * 21 },
    Limit { condition: freezer, lasts: 24h * 3003 },
  ])
  history = on_bench().moved(monday(1h), :kept(fridge)).frozen(monday(1h + 24h * 7), freezer)
  end = monday(1h + 24h * 1008)
  expect limits.used(history.until(end)) == limits.whole
  expect percent(limits, history.until(end)) == "100.0%"
  expect percent(limits, history.until(end + 1us)) == "100.1%"
}

test "unrecorded time counts at the shortest limit, even if that's the fridge's" {
  unseen = History(monday(0s)).until(monday(1h))
  cold_labile =
    Limits([Limit { condition: bench, lasts: 48h }, Limit { condition: fridge, lasts: 2h }])
  expect percent(glucose(), unseen) == "25.0%"
  expect percent(cold_labile, unseen) == "50.0%"
}

test "any time in a condition with no limit uses more than the whole life" {
  frozen = on_bench().frozen(monday(1h), freezer)
  expect percent(glucose(), frozen) == "25.0%"

  later = frozen.until(monday(1h + 1us))
  expect glucose().unlisted_place(later) == :kept(freezer)
  expect percent(glucose(), later) is none
  expect glucose().used(later).compare(glucose().whole) > 0
}

test "limits can't be empty, or name a condition twice" {
  expect Limits([]) fails :empty
  expect Limits([
    Limit { condition: bench, lasts: 1h },
    Limit { condition: bench, lasts: 2h },
  ]) fails :repeated
}

test "a gap never uses less life than a stay in a listed condition" (stays: List<(Spot, u16)>) {
  var known = History(monday(0s))
  for (spot, minutes) in stays {
    place = spot.place()
    if glucose().allows(place) {
      known = known.moved(known.as_of, place).until(known.as_of + 1m * minutes)
    }
  }

  unseen = History(monday(0s)).until(known.as_of)
  expect glucose().used(unseen).compare(glucose().used(known)) >= 0
}
