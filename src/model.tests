// Compares plans with a model that steps through a small world a second at a time, and tries every
// second for chilling, in each chilled condition. The model shares no arithmetic with the library.
import random
import time
import zone { Zone }
import ./conditions { Condition }
import ./history { History }
import ./hours { Hours, Shift }
import ./lab { Lab, Run }
import ./plan
import ./rack { Tube }
import ./samples { Spot, all_conditions, assay, monday }
import ./schedule { Schedule }

// Limits are in seconds, and `runs` has the second at which each of the test's runs starts.
data Order { limits: List<(Spot, Int)>, max_thaws: Size, runs: List<Int> }

// The tube was at `past[n]` during second n, and is now at `here`.
data World {
  conditions: List<Condition>,
  past: List<Spot>,
  here: Spot,
  orders: List<Order>,
  shifts: List<(Int, Int)>,
}

data Chill { to: Spot, second: Int }

// The open seconds at which moving the tube to one spot gets it the most runs.
data Advice { to: Spot, runs: Int, seconds: List<Int> }

fn is_frozen(spot: Spot) -> Bool { spot is :in_freezer | :on_dry_ice }

fn random_spot(edit rng: random.Rng) -> Spot {
  if rng.below(5) < 2 { :on_bench } else { Spot.all[rng.below(Spot.all.size)] }
}

fn random_limits(edit rng: random.Rng) -> List<(Spot, Int)> {
  var limits: List<(Spot, Int)> = [(:on_bench, 1 + rng.below(25))]
  for spot in [Spot.in_fridge, :on_ice, :in_freezer, :on_dry_ice] {
    longest = if is_frozen(spot) { 300 } else { 90 }
    if rng.below(6) > 0 { limits.push((spot, 1 + rng.below(longest))) }
  }

  limits
}

fn random_world(edit rng: random.Rng) -> World {
  var world = World {
    conditions: all_conditions,
    past: [],
    here: random_spot(edit rng),
    orders: [],
    shifts: [],
  }

  rng.shuffle(edit world.conditions)
  for _ in 0..rng.below(5) { world.past.push(random_spot(edit rng)) }
  for _ in 0..1 + rng.below(3) {
    world.orders.push(Order {
      limits: random_limits(edit rng),
      max_thaws: rng.below(4),
      runs: [rng.below(40), rng.below(40), rng.below(40)],
    })
  }

  world.shifts.push((rng.below(6), 6 + rng.below(10)))
  world.shifts.push((14 + rng.below(10), 30 + rng.below(10)))
  world
}

fn World.now(self) -> Int { @past.size }

fn World.is_open(self, second: Int) -> Bool {
  @shifts.any(((opens, closes)) => opens <= second <= closes)
}

fn World.next_run(self, order: Order) -> Int? {
  order.runs.filter(start => start >= @now() and @is_open(start)).min()
}

fn World.thaws(self) -> Int {
  var count = 0
  for second, spot in @past {
    next = @past.get(second + 1) else @here
    if is_frozen(spot) and not is_frozen(next) { count += 1 }
  }

  count
}

fn Order.limit(self, spot: Spot) -> Int? {
  if spot is :nowhere { return @limits.map(limit => limit.1).min() }
  @limits.first_where(limit => limit.0 == spot).map(limit => limit.1)
}

// Whether the tube is good at second `until`, if it's chilled like this.
fn World.lasts(self, order: Order, until: Int, chilled: Chill? = none) -> Bool {
  var whole = 1, used = 0
  for (_, limit) in order.limits { whole *= limit }
  for second in 0..until {
    later = if chilled is some(chill) and second >= chill.second { chill.to } else { @here }
    limit = order.limit(@past.get(second) else later) else return false
    used += whole / limit
  }

  used <= whole
}

// The second at which each test is run, if it is.
fn World.outcome(self, chilled: Chill?) -> List<Int?> {
  var starts: List<Int?> = @orders.map(_ => none), thaws = @thaws()
  next_runs = @orders.map(order => @next_run(order))
  for second in @now()..40 {
    needed = if is_frozen(@here) { thaws + 1 } else { thaws }
    for i, order in @orders {
      if next_runs[i] == second and needed <= order.max_thaws and @lasts(order, second, chilled) {
        starts[i] = second
        thaws = needed
      }
    }
  }

  starts
}

// Returns none unless a move to this spot can save at least one test and lose none.
fn World.advice_for(self, to: Spot) -> Advice? {
  if is_frozen(@here) { return none }

  as_is = @outcome(none)
  var best = List<Int>(), most = as_is.count(start => start is not none) + 1
  for second in @now()..40 {
    outcome = @outcome(Chill { to, second })
    var loses_one = false
    for i, start in as_is {
      if start is not none and outcome[i] is none { loses_one = true }
    }

    count = outcome.count(start => start is not none)
    if loses_one or count < most or not @is_open(second) { continue }
    if count > most { best.clear() }
    most = count
    best.push(second)
  }

  if best.is_empty() { none } else { Advice { to, runs: most, seconds: best } }
}

// The chilled spots that would help, in the lab's order.
fn World.choices(self) -> List<Advice> {
  chilled = [Spot.in_fridge, :on_ice]
  @conditions.filter_map(
    condition => @advice_for(try chilled.first_where(spot => spot.place() == :kept(condition)))
  )
}

fn Advice.deadline(self) -> Int { @seconds[@seconds.size - 1] }

fn best_of(choices: [Advice]) -> Advice? {
  most = try choices.map(choice => choice.runs).max()
  saving_most = choices.filter(choice => choice.runs == most)
  latest = try saving_most.map(choice => choice.deadline()).max()
  saving_most.first_where(choice => choice.deadline() == latest)
}

fn at_second(second: Int) -> Moment { monday(1s * second) }

fn second_of(at: Moment) -> Int { (at - monday(0s)).seconds() }

fn World.lab(self) -> Lab {
  shifts = @shifts.map(((opens, closes)) => Shift {
    day: 1,
    opens: time.time_of_day(at_second(opens)),
    closes: time.time_of_day(at_second(closes)),
  })

  hours = Hours { zone: Zone.new_utc(), shifts, closed: Set() }
  var lab = Lab { conditions: @conditions, assays: [], hours, runs: [] }
  for i, order in @orders {
    limits = order.limits.map(((spot, limit)) => {
      :kept(condition) = spot.place() else panic("a limit is for a condition")
      (condition, 1s * limit)
    })

    lab.assays.push(assay("test {i}", limits, order.max_thaws))
    for start in order.runs {
      lab.runs.push(Run { id: "run {lab.runs.size}", start: at_second(start), tests: ["test {i}"] })
    }
  }

  lab
}

fn World.real_plan(self) -> plan.Plan {
  lab = @lab()
  var history = History(at_second(0))
  for second, spot in @past + [@here] { history = history.moved(at_second(second), spot.place()) }
  plan.for_tube(
    Tube { id: "A", parent: none, assays: lab.assays, history },
    Schedule(lab, at_second(@now())),
  )
}

fn expect_agreement(world: World, real: plan.Plan, choices: [Advice]) {
  expect real.history.thaws == world.thaws()

  assigned = real.findings.map(finding => finding.outlook.run().map(run => second_of(run.start)))
  advice = best_of(choices)
  expect real.chilling?.latest == advice.map(best => at_second(best.deadline()))
  if real.chilling is some(window) and advice is some(best) {
    expect best.to.place() == :kept(window.to)
    for second in 0..40 {
      is_inside = window.earliest <= at_second(second) <= window.latest
      expect best.seconds.has(second) == (is_inside and world.is_open(second))
      if not is_inside { continue }

      // Chilling while the bench is closed may save a test that the plan couldn't count on.
      for i, start in world.outcome(Chill { to: best.to, second }) {
        if assigned[i] is not none or world.is_open(second) { expect start == assigned[i] }
      }
    }
  } else {
    expect world.outcome(none) == assigned
  }

  for i, order in world.orders {
    match real.findings[i].outlook {
      :usable(projection) => {
        last_good = second_of(projection.expires_if_left)
        expect world.lasts(order, last_good) and not world.lasts(order, last_good + 1)
      }
      :expired | :kept_unlisted(_) => expect not world.lasts(order, world.now())
      :out_of_thaws =>
        expect world.thaws() + (if is_frozen(world.here) { 1 } else { 0 }) > order.max_thaws
    }
  }
}

test "plans agree with the model in 3,000 small worlds" {
  set_time_limit(120s)
  var rng = random.new(1), chilled = 0, delayed = 0, ties = 0, by_deadline = 0, despite_deadline = 0
  for _ in 0..3000 {
    world = random_world(edit rng)
    real = world.real_plan()
    choices = world.choices()
    expect_agreement(world, real, choices)
    if real.chilling is some(window) {
      chilled += 1
      if window.earliest > at_second(world.now()) { delayed += 1 }
    }

    [a, b] = choices else continue
    if a.runs == b.runs and a.deadline() == b.deadline() { ties += 1 }
    if a.runs == b.runs and a.deadline() != b.deadline() { by_deadline += 1 }
    if (a.runs - b.runs) * (a.deadline() - b.deadline()) < 0 { despite_deadline += 1 }
  }

  // The comparison would show little if these cases never came up.
  expect chilled >= 300 and delayed >= 10
  expect ties >= 10 and by_deadline >= 100 and despite_deadline >= 10
}

test "plans agree with the model in a fresh world" (seed: u32) {
  var rng = random.new(seed)
  world = random_world(edit rng)
  expect_agreement(world, world.real_plan(), world.choices())
}
