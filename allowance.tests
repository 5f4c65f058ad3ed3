import ./helpers { at }

// Pays for as many searches as it can, up to 100, and returns how many that was.
fn Allowance.drain(edit self, limit: SearchLimit, now: MonotonicTime) -> Int {
  var paid = 0
  while paid < 100 and @can_pay(limit, now) {
    @pay(limit, now)
    paid += 1
  }

  paid
}

type Small = Int where 1 <= it <= 5
type Step = pay | drain | refund | wait(Small)

test "an allowance agrees with one that's topped up every microsecond" (
  count: Small,
  price: Small,
  steps: List<Step>,
) {
  limit = SearchLimit { count, interval: price * 1us }
  var allowance = Allowance.new(), now = MonotonicTime.distant_past(), level = count * price
  for step in steps {
    match step {
      :pay => if level >= price {
        allowance.pay(limit, now)
        level -= price
      }
      :drain => {
        expect allowance.drain(limit, now) == level / price
        level %= price
      }
      :refund => {
        allowance.refund()
        level += price
      }
      :wait(micros) => {
        now += micros * 1us
        level += micros
      }
    }

    level = min(level, count * price)
    expect allowance.can_pay(limit, now) == (level >= price)
  }
}

test "with a zero interval the allowance is always full" {
  var allowance = Allowance.new()
  for now in [at(1s), at(0s), MonotonicTime.distant_future()] {
    expect allowance.drain(SearchLimit { count: 1, interval: 0s }, now) == 100
  }
}

test "a clock that steps back takes nothing away, and earns nothing twice" {
  limit = SearchLimit { count: 3, interval: 1s }
  var allowance = Allowance.new()
  allowance.pay(limit, at(1h))
  refunds = each(0, 1)
  for _ in 0..refunds { allowance.refund() }
  expect allowance.drain(limit, at(0s)) == 2 + refunds
  expect allowance.drain(limit, at(1h + 1s - 1us)) == 0
  expect allowance.drain(limit, at(1h + 1s)) == 1
}

test "the largest limits are exact, up to the end of time" {
  (start, end) = (MonotonicTime.distant_past(), MonotonicTime.distant_future())
  limit = SearchLimit { count: 50, interval: end - start }
  var allowance = Allowance.new()
  expect allowance.drain(limit, start) == 50 and allowance.drain(limit, end - 1us) == 0
  expect allowance.drain(limit, end) == 1

  endless = SearchLimit { count: Int.max_value(), interval: each(1us, end - start) }
  allowance = Allowance.new()
  for now in [start, end] { expect allowance.drain(endless, now) == 100 }
}
