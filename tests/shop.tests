// A shop reads its price from outside, and only a continuation buys anything.
import savecheck { Computation, Diagnosis, Options, Place, Report, Trial }

port Market {
  price() -> Int
}

// The price rises for good after some purchases, which are counted over all runs.
shared type Prices { rises_after: Int = Int.max_value(), purchases: Int = 0 }

Prices is Market {
  fn price(edit self) -> Int {
    @purchases += 1
    if @purchases <= @rises_after { 10 } else { 20 }
  }
}

type Action = wait | coupon | buy
data Shop { forgets_coupon: Bool }
data Basket { spent: Int = 0, has_coupon: Bool = false }

Shop is Computation {
  fn start(self) -> Basket { Basket {} }

  fn step(self, edit basket: Basket, action: Action) {
    match action {
      :wait => {}
      :coupon => basket.has_coupon = true
      :buy => basket.spent += Market.price() - if basket.has_coupon { 3 } else { 0 }
    }
  }

  fn save(self, edit basket: Basket) -> Basket {
    Basket { ..basket, has_coupon: basket.has_coupon and not @forgets_coupon }
  }

  fn restore(self, saved: Basket) -> Basket { saved }
  fn observe(self, basket: Basket) -> Int { basket.spent }
}

fn Shop.check(self, options: Options = Options {}) -> Report<Action, Int> {
  savecheck.check(self, [[:wait, :coupon, :wait]], [[:buy]], options)
}

const given_only = Options { breadth: 0 }

test "a complete save is safe while the price holds" with Market = Prices {} {
  expect Shop { forgets_coupon: false }.check() is :safe
}

test "a price rise doesn't pass as safe" {
  with Market = Prices { rises_after: each(2, 50, 100) } {
    expect Shop { forgets_coupon: false }.check() is :nondeterministic(_)
  }
}

test "a forgotten coupon is found while the price holds" with Market = Prices {} {
  shop = Shop { forgets_coupon: true }
  report = shop.check(given_only)
  expect report.stretches() is [stretch]
    and (stretch.saving, stretch.first, stretch.last) == (:resume, 2, 3)
    and stretch.opened_by == :coupon
    and stretch.closed_by is none

  expect report.failures().all(each => savecheck.replay(shop, each.trial) == each.difference)
}

test "a price rise withdraws the failures that were found before it" {
  with Market = Prices { rises_after: each(50, 60, 100) } {
    expect Shop { forgets_coupon: true }.check(given_only) is :nondeterministic(_)
  }
}

test "a price rise is reported whenever a check meets both prices" {
  shop = Shop { forgets_coupon: each(false, true) }
  options = each(given_only, Options { breadth: 3, depth: 2, confirmations: 1 })
  var steady = Prices {}
  with Market = edit steady { _ = shop.check(options) }

  for rises_after in 1..steady.purchases {
    with Market = Prices { rises_after } { expect shop.check(options) is :nondeterministic(_) }
  }
}

fn diagnose_coupon() -> Diagnosis<Action, Int> {
  savecheck.diagnose(Shop { forgets_coupon: true }, [[:wait, :coupon, :wait]], [[:buy]], given_only)
}

test "a forgotten coupon is one cause while the price holds" with Market = Prices {} {
  expect diagnose_coupon().causes is [cause]
    and cause.places == [Place { script: 0, first: 2, last: 3 }]
    and cause.trial == Trial<Action>.new([:coupon], [:buy])
    and cause.difference.expected == :observed(7)
    and cause.difference.actual == :observed(10)
}

test "a price rise withdraws the causes whenever a diagnosis meets both prices" {
  var steady = Prices {}
  with Market = edit steady { _ = diagnose_coupon() }

  for rises_after in 1..steady.purchases {
    with Market = Prices { rises_after } {
      diagnosis = diagnose_coupon()
      expect diagnosis.report is :nondeterministic(_) and diagnosis.causes.is_empty()
      expect "{diagnosis}" == "{diagnosis.report}"
    }
  }
}

// It shows the price only just after a purchase.
data Till {}

Till is Computation {
  fn start(self) -> Int { 0 }

  fn step(self, edit shown: Int, action: Action) {
    shown = if action == :buy { Market.price() } else { 0 }
  }

  fn save(self, edit shown: Int) -> Int { shown }
  fn restore(self, saved: Int) -> Int { saved }
  fn observe(self, shown: Int) -> Int { shown }
}

test "a price rise is reported if only the middle of a script shows it" {
  scripts: List<List<Action>> = [[:buy, :wait]]
  var steady = Prices {}
  with Market = edit steady { _ = savecheck.check(Till {}, scripts, [[:wait]], given_only) }

  for rises_after in 1..steady.purchases {
    with Market = Prices { rises_after } {
      expect savecheck.check(Till {}, scripts, [[:wait]], given_only) is :nondeterministic(_)
    }
  }
}
