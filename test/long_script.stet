// Checks a script of thousands of inputs, whose damage stays hidden until its last one.
import savecheck { Computation }

type Order = work | discount | bill

data Job {}
data Account { hours: Int = 0, has_discount: Bool = false, billed: Int = 0 }

Job is Computation {
  fn start(self) -> Account { Account {} }

  fn step(self, edit account: Account, order: Order) {
    match order {
      :work => account.hours += 1
      :discount => account.has_discount = true
      :bill => {
        account.billed = if account.has_discount { account.hours / 2 } else { account.hours }
        account.has_discount = false
      }
    }
  }

  fn save(self, edit account: Account) -> (Int, Int) { (account.hours, account.billed) }
  fn restore(self, saved: (Int, Int)) -> Account { Account { hours: saved.0, billed: saved.1 } }
  fn observe(self, account: Account) -> Int { account.billed }
  fn duplicate(self, account: Account) -> Account? { account }
}

const half = 1_500

fn main() -> u8 {
  shift = List.filled(half - 1, Order.work)
  report = savecheck.check(Job {}, [shift + [Order.discount] + shift + [Order.bill]])
  Console.print("{report}")

  [stretch] = report.stretches() else return 1
  found = (stretch.first, stretch.last, stretch.hidden_for())
  if found == (half, 2 * half - 1, (1, half)) { 0 } else { 1 }
}
