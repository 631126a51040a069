// If something outside changes for good during a check or a diagnosis, that's reported, and what
// was found before it is withdrawn.
import random
import savecheck { Computation, Diagnosis, Options, Place, Report, Trial }
import ./support/door { Act, Change, Door, Script, World, random_scripts, some_save }
import ./support/glitches { Action, Gauge, Glitches, Plan, faulty_look, scripts_only }
import ./support/outlines { ends }

const acts: List<Act> = [:take_key, :drop_key, :turn]

// A given continuation that has every input, so the made-up ones are each input by itself.
const given: Script = [:turn, :turn, :drop_key, :take_key]
const continuations: List<Script> = [given, [:take_key], [:drop_key], [:turn]]

const single_inputs = Options { breadth: 3, depth: 1, confirmations: 1 }

fn check(door: Door, scripts: [Script]) -> Report<Act, (Bool, Bool)> {
  savecheck.check(door, scripts, [given], single_inputs)
}

fn diagnose(door: Door, scripts: [Script]) -> Diagnosis<Act, (Bool, Bool)> {
  savecheck.diagnose(door, scripts, [given], single_inputs)
}

fn expect_noticed(door: Door, scripts: [Script], altered: [Act], from_save: Int) {
  with World = Change { view_after: copy altered, from_save } {
    expect check(door, scripts) is :nondeterministic(found)
      and found.inputs == altered
      and found.first is :observed((_, false))
      and found.second is :observed((_, true))
  }
}

test "a change is noticed anywhere in a continuation from either end of a script" (
  forgets_key: Bool,
  can_duplicate: Bool,
  seed: Int,
) {
  door = Door { forgets_key, can_duplicate, is_stiff: true }
  var rng = random.new(seed), quiet = Change {}
  scripts = random_scripts(edit rng, acts)
  with World = edit quiet { _ = check(door, scripts) }

  script = scripts[rng.below(scripts.size)]
  for point in [0, script.size] {
    for continuation in continuations {
      altered = script[..point] + continuation[..1 + rng.below(continuation.size)]
      expect_noticed(door, scripts, altered, some_save(edit rng, quiet.saves))
    }
  }
}

test "beyond the breadth, a change is noticed in the continuations that a script would get alone" (
  forgets_key: Bool,
  can_duplicate: Bool,
  seed: Int,
) {
  door = Door { forgets_key, can_duplicate, is_stiff: true }

  // Alone, a script of one kind of input gets that input held.
  scripts: List<Script> = [[:take_key], [:drop_key], [:turn]]
  for script in scripts {
    for lead_in in [script[..0], script[..]] {
      view_after = lead_in + List.filled(3, script[0])
      with World = Change { view_after } {
        report = savecheck.check(door, scripts, [], Options { breadth: 1, depth: 3, seed })
        expect report is :nondeterministic(found) and found.inputs == view_after
      }
    }
  }
}

test "a change is noticed anywhere in the uninterrupted run of a failure that was found" (
  can_duplicate: Bool,
  seed: Int,
) {
  door = Door { forgets_key: true, can_duplicate, is_stiff: true }
  var rng = random.new(seed), quiet = Change {}, failed = List<Script>()
  scripts = random_scripts(edit rng, acts)
  with World = edit quiet {
    failed = check(door, scripts).failures().map(failure => failure.trial.inputs())
  }

  for inputs in failed {
    for count in 0..=inputs.size { expect_noticed(door, scripts, inputs[..count], quiet.saves) }
  }
}

test "whenever a change comes, it's reported or else each failure replays" {
  door = Door { forgets_key: true, can_duplicate: each(false, true), is_stiff: true }
  scripts: List<Script> = [[:take_key, :take_key, :drop_key]]
  var quiet = Change {}
  with World = edit quiet { expect check(door, scripts).failures().size == 2 }

  view_after: Script = each([:take_key, :turn, :turn], [:take_key, :take_key, :turn, :turn])
  for from_save in 1..=quiet.saves {
    with World = Change { view_after, from_save } {
      expect check(door, scripts)
        .failures()
        .all(failure => { savecheck.replay(door, failure.trial) == failure.difference })
    }
  }
}

test "a change at a diagnosis's last save is noticed in a cause's run, or in one of its check's" (
  can_duplicate: Bool,
  seed: Int,
) {
  door = Door { forgets_key: true, can_duplicate, is_stiff: true }
  var rng = random.new(seed), quiet = Change {}, runs = List<Script>()
  scripts = random_scripts(edit rng, acts)
  with World = edit quiet {
    diagnosis = diagnose(door, scripts)
    runs = diagnosis.causes.map(cause => cause.trial.inputs())
      + diagnosis.report.failures().map(failure => failure.trial.inputs())
  }

  for inputs in runs + [given, scripts[rng.below(scripts.size)] + given] {
    altered = inputs[..rng.below(inputs.size + 1)]
    with World = Change { view_after: copy altered, from_save: quiet.saves } {
      diagnosis = diagnose(door, scripts)
      expect diagnosis.report is :nondeterministic(found) and found.inputs == altered
      expect diagnosis.causes.is_empty()
    }
  }
}

test "whenever a change comes to a cause's run, it's reported or else the cause replays" {
  door = Door { forgets_key: true, can_duplicate: each(false, true), is_stiff: true }
  scripts: List<Script> = [[:drop_key, :take_key, :take_key, :drop_key]]
  view_after: Script = [:take_key, :turn, :turn]
  var quiet = Change {}
  with World = edit quiet {
    expect diagnose(door, scripts).causes is [cause] and cause.trial.inputs() == view_after
  }

  for from_save in 1..=quiet.saves {
    with World = Change { view_after, from_save } {
      causes = diagnose(door, scripts).causes
      expect causes.all(cause => savecheck.replay(door, cause.trial) == cause.difference)
    }
  }
}

// Each save damages the run at once, so the search never gets as far as a continuation.
data Quotient {}

Quotient is Computation {
  fn start(self) -> F64 { 0.0 }
  fn step(self, edit value: F64, divisor: F64) { value /= divisor }

  fn save(self, edit value: F64) -> F64 {
    value += 1.0
    value
  }

  fn restore(self, saved: F64) -> F64 { saved }
  fn observe(self, value: F64) -> F64 { value }
}

test "a continuation that shows a NaN both before and after the search isn't a change" {
  report = savecheck.check(Quotient {}, [[2.0]], [[0.0]])
  expect ends(report) == [(0, 1)]
}

test "a drift after the very last save withdraws the findings, whichever script shows it" {
  gauge = Gauge { restore_is_broken: each(false, true) }
  var scripts: List<List<Action>> = [[:wait], [:wait], [:wait]]
  scripts[each(0..3)] = [:look]

  var steady = Plan {}
  with Glitches = edit steady {
    report = savecheck.check(gauge, scripts, options: scripts_only)
    expect if gauge.restore_is_broken { report is :unsafe(_) } else { report is :safe }
  }

  with Glitches = Plan { drifts_after_saves: steady.saves } {
    expect savecheck.check(gauge, scripts, options: scripts_only) == :nondeterministic(faulty_look)
  }
}

port Market {
  price() -> Int
}

// The price rises for good after some purchases, which are counted over all runs.
shared type Prices { rises_after: Int = Int.max_value(), purchases: Int = 0 }

Prices is Market {
  fn price(edit self) -> Int {
    @purchases += 1
    if @purchases <= @rises_after { 10 } else { 20 }
  }
}

// A shop reads its price from outside, and only a continuation buys anything.
type Errand = wait | coupon | buy
data Shop { forgets_coupon: Bool }
data Basket { spent: Int = 0, has_coupon: Bool = false }

Shop is Computation {
  fn start(self) -> Basket { Basket {} }

  fn step(self, edit basket: Basket, action: Errand) {
    match action {
      :wait => {}
      :coupon => basket.has_coupon = true
      :buy => basket.spent += Market.price() - if basket.has_coupon { 3 } else { 0 }
    }
  }

  fn save(self, edit basket: Basket) -> Basket {
    Basket { ..basket, has_coupon: basket.has_coupon and not @forgets_coupon }
  }

  fn restore(self, saved: Basket) -> Basket { saved }
  fn observe(self, basket: Basket) -> Int { basket.spent }
}

fn Shop.check(self, options: Options = Options {}) -> Report<Errand, Int> {
  savecheck.check(self, [[:wait, :coupon, :wait]], [[:buy]], options)
}

const given_only = Options { breadth: 0 }

test "a complete save is safe while the price holds" with Market = Prices {} {
  expect Shop { forgets_coupon: false }.check() is :safe
}

test "a price rise doesn't pass as safe" {
  with Market = Prices { rises_after: each(2, 50, 100) } {
    expect Shop { forgets_coupon: false }.check() is :nondeterministic(_)
  }
}

test "a forgotten coupon is found while the price holds" with Market = Prices {} {
  shop = Shop { forgets_coupon: true }
  report = shop.check(given_only)
  expect report.stretches() is [stretch]
    and (stretch.saving, stretch.first, stretch.last) == (:resume, 2, 3)
    and stretch.opened_by == :coupon
    and stretch.closed_by is none

  expect report.failures().all(each => savecheck.replay(shop, each.trial) == each.difference)
}

test "a price rise withdraws the failures that were found before it" {
  with Market = Prices { rises_after: each(50, 60, 100) } {
    expect Shop { forgets_coupon: true }.check(given_only) is :nondeterministic(_)
  }
}

test "a price rise is reported whenever a check meets both prices" {
  shop = Shop { forgets_coupon: each(false, true) }
  options = each(given_only, Options { breadth: 3, depth: 2, confirmations: 1 })
  var steady = Prices {}
  with Market = edit steady { _ = shop.check(options) }

  for rises_after in 1..steady.purchases {
    with Market = Prices { rises_after } { expect shop.check(options) is :nondeterministic(_) }
  }
}

fn diagnose_coupon() -> Diagnosis<Errand, Int> {
  savecheck.diagnose(Shop { forgets_coupon: true }, [[:wait, :coupon, :wait]], [[:buy]], given_only)
}

test "a forgotten coupon is one cause while the price holds" with Market = Prices {} {
  expect diagnose_coupon().causes is [cause]
    and cause.places == [Place { script: 0, first: 2, last: 3 }]
    and cause.trial == Trial<Errand>.new([:coupon], [:buy])
    and cause.difference.expected == :observed(7)
    and cause.difference.actual == :observed(10)
}

test "a price rise withdraws the causes whenever a diagnosis meets both prices" {
  var steady = Prices {}
  with Market = edit steady { _ = diagnose_coupon() }

  for rises_after in 1..steady.purchases {
    with Market = Prices { rises_after } {
      diagnosis = diagnose_coupon()
      expect diagnosis.report is :nondeterministic(_) and diagnosis.causes.is_empty()
      expect "{diagnosis}" == "{diagnosis.report}"
    }
  }
}

// It shows the price only just after a purchase.
data Till {}

Till is Computation {
  fn start(self) -> Int { 0 }

  fn step(self, edit shown: Int, action: Errand) {
    shown = if action == :buy { Market.price() } else { 0 }
  }

  fn save(self, edit shown: Int) -> Int { shown }
  fn restore(self, saved: Int) -> Int { saved }
  fn observe(self, shown: Int) -> Int { shown }
}

test "a price rise is reported if only the middle of a script shows it" {
  scripts: List<List<Errand>> = [[:buy, :wait]]
  var steady = Prices {}
  with Market = edit steady { _ = savecheck.check(Till {}, scripts, [[:wait]], given_only) }

  for rises_after in 1..steady.purchases {
    with Market = Prices { rises_after } {
      expect savecheck.check(Till {}, scripts, [[:wait]], given_only) is :nondeterministic(_)
    }
  }
}
