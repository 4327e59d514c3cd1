// Compares plans with a model that steps through a small world a second at a time, and tries every
// second for chilling. The model shares no arithmetic with the library.
import random
import time
import zone { Zone }
import ./conditions { Condition }
import ./history { History }
import ./hours { Hours, Shift }
import ./lab { Lab, Run }
import ./plan
import ./rack { Tube }
import ./samples { Spot, assay, bench, freezer, fridge, monday }
import ./schedule { Schedule }

// Limits are in seconds, and `runs` has the second at which each of the test's runs starts.
data Order { bench: Int, fridge: Int?, freezer: Int?, max_thaws: Size, runs: List<Int> }

// The tube was at `past[n]` during second n, and is now at `here`.
data World { past: List<Spot>, here: Spot, orders: List<Order>, shifts: List<(Int, Int)> }

fn random_spot(edit rng: random.Rng) -> Spot {
  spots: [Spot; 6] = [:on_bench, :on_bench, :on_bench, :in_fridge, :in_freezer, :nowhere]
  spots[rng.below(6)]
}

fn random_world(edit rng: random.Rng) -> World {
  var world = World { past: [], here: random_spot(edit rng), orders: [], shifts: [] }
  for _ in 0..rng.below(5) { world.past.push(random_spot(edit rng)) }
  for _ in 0..1 + rng.below(3) {
    world.orders.push(Order {
      bench: 1 + rng.below(25),
      fridge: if rng.below(6) == 0 { none } else { some(1 + rng.below(90)) },
      freezer: if rng.below(6) == 0 { none } else { some(1 + rng.below(300)) },
      max_thaws: rng.below(4),
      runs: [rng.below(40), rng.below(40), rng.below(40)],
    })
  }

  world.shifts.push((rng.below(6), 6 + rng.below(10)))
  world.shifts.push((14 + rng.below(10), 30 + rng.below(10)))
  world
}

fn World.now(self) -> Int { @past.size }

fn World.is_open(self, second: Int) -> Bool {
  @shifts.any(((opens, closes)) => opens <= second <= closes)
}

fn World.next_run(self, order: Order) -> Int? {
  order.runs.filter(start => start >= @now() and @is_open(start)).min()
}

fn World.thaws(self) -> Int {
  var count = 0
  for second, spot in @past {
    next = @past.get(second + 1) else @here
    if spot is :in_freezer and next is not :in_freezer { count += 1 }
  }

  count
}

fn Order.limit(self, spot: Spot) -> Int? {
  match spot {
    :on_bench => @bench
    :in_fridge => @fridge
    :in_freezer => @freezer
    :nowhere => min(@bench, min(@fridge else @bench, @freezer else @bench))
  }
}

// Whether the tube is good at second `until`, if it's moved to the fridge at second `chilled`.
fn World.lasts(self, order: Order, until: Int, chilled: Int? = none) -> Bool {
  whole = order.bench * (order.fridge else 1) * (order.freezer else 1)
  var used = 0
  for second in 0..until {
    later: Spot = if chilled is some(at) and second >= at { :in_fridge } else { @here }
    limit = order.limit(@past.get(second) else later) else return false
    used += whole / limit
  }

  used <= whole
}

// The second at which each test is run, if it is.
fn World.outcome(self, chilled: Int?) -> List<Int?> {
  var starts: List<Int?> = @orders.map(_ => none), thaws = @thaws()
  for second in @now()..40 {
    needed = if @here is :in_freezer { thaws + 1 } else { thaws }
    for i, order in @orders {
      if @next_run(order) == second
          and needed <= order.max_thaws
          and @lasts(order, second, chilled) {
        starts[i] = second
        thaws = needed
      }
    }
  }

  starts
}

// The open seconds at which chilling saves the most tests, saving at least one and losing none.
fn World.best_seconds_to_chill(self) -> List<Int> {
  if @here is :in_freezer { return [] }

  as_is = @outcome(none)
  var best = List<Int>(), most = as_is.count(start => start is not none) + 1
  for second in @now()..40 {
    outcome = @outcome(second)
    var loses_one = false
    for i, start in as_is {
      if start is not none and outcome[i] is none { loses_one = true }
    }

    count = outcome.count(start => start is not none)
    if loses_one or count < most or not @is_open(second) { continue }
    if count > most { best.clear() }
    most = count
    best.push(second)
  }

  best
}

fn at_second(second: Int) -> Moment { monday(1s * second) }

fn second_of(at: Moment) -> Int { (at - monday(0s)).seconds() }

fn World.lab(self) -> Lab {
  shifts = @shifts.map(((opens, closes)) => Shift {
    day: 1,
    opens: time.time_of_day(at_second(opens)),
    closes: time.time_of_day(at_second(closes)),
  })

  hours = Hours { zone: Zone.new_utc(), shifts, closed: Set() }
  var lab = Lab { conditions: [bench, fridge, freezer], assays: [], hours, runs: [] }
  for i, order in @orders {
    var limits: List<(Condition, Duration)> = [(bench, 1s * order.bench)]
    if order.fridge is some(limit) { limits.push((fridge, 1s * limit)) }
    if order.freezer is some(limit) { limits.push((freezer, 1s * limit)) }
    lab.assays.push(assay("test {i}", limits, order.max_thaws))
    for start in order.runs {
      lab.runs.push(Run { id: "run {lab.runs.size}", start: at_second(start), tests: ["test {i}"] })
    }
  }

  lab
}

fn World.real_plan(self) -> plan.Plan {
  lab = @lab()
  var history = History(at_second(0))
  for second, spot in @past + [@here] { history = history.moved(at_second(second), spot.place()) }
  plan.for_tube(
    Tube { id: "A", parent: none, assays: lab.assays, history },
    Schedule(lab, at_second(@now())),
  )
}

fn expect_agreement(world: World, real: plan.Plan) {
  expect real.history.thaws == world.thaws()

  assigned = real.findings.map(finding => finding.outlook.run().map(run => second_of(run.start)))
  best = world.best_seconds_to_chill()
  expect real.chilling?.latest == best.last().map(second => at_second(second))
  if real.chilling is some(window) {
    for second in 0..40 {
      is_inside = window.earliest <= at_second(second) <= window.latest
      expect best.has(second) == (is_inside and world.is_open(second))
      if not is_inside { continue }

      // Chilling while the bench is closed may save a test that the plan couldn't count on.
      for i, start in world.outcome(second) {
        if assigned[i] is not none or world.is_open(second) { expect start == assigned[i] }
      }
    }
  } else {
    expect world.outcome(none) == assigned
  }

  for i, order in world.orders {
    match real.findings[i].outlook {
      :usable(projection) => {
        last_good = second_of(projection.expires_if_left)
        expect world.lasts(order, last_good) and not world.lasts(order, last_good + 1)
      }
      :expired | :kept_unlisted(_) => expect not world.lasts(order, world.now())
      :out_of_thaws =>
        expect world.thaws() + (if world.here is :in_freezer { 1 } else { 0 }) > order.max_thaws
    }
  }
}

test "plans agree with the model in 3,000 small worlds" {
  set_time_limit(120s)
  var rng = random.new(1), chilled = 0, delayed = 0
  for _ in 0..3000 {
    world = random_world(edit rng)
    real = world.real_plan()
    expect_agreement(world, real)
    if real.chilling is some(window) {
      chilled += 1
      if window.earliest > at_second(world.now()) { delayed += 1 }
    }
  }

  // The comparison would show little if these cases never came up.
  expect chilled >= 300 and delayed >= 10
}

test "plans agree with the model in a fresh world" (seed: u32) {
  var rng = random.new(seed)
  world = random_world(edit rng)
  expect_agreement(world, world.real_plan())
}
