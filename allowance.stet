// How many searches a host may still open. It needs no timer, since a refill is worked out when the
// next search is paid for.

pub data SearchLimit {
  count: Int where it >= 1,           // The most searches that are open, and the full allowance.
  interval: Duration where it >= 0s,  // The allowance regains one search in this time.
}

// At the time `since`, the allowance was `spent` short of full. A single time couldn't stand for
// both, because `count * interval` may be longer than any Duration.
pub type Allowance {
  spent: Int where it >= 0 = 0,
  since: MonotonicTime = MonotonicTime.distant_past(),
}

pub fn Allowance.new() -> Allowance { Allowance {} }

pub fn Allowance.can_pay(self, limit: SearchLimit, now: MonotonicTime) -> Bool {
  @shortfall(limit, now) < limit.count
}

internal fn Allowance.pay(edit self, limit: SearchLimit, now: MonotonicTime) {
  proved require @can_pay(limit, now)

  // Part of an interval counts toward the next refill, unless the allowance is full.
  shortfall = @shortfall(limit, now)
  if shortfall == 0 {
    @since = max(@since, now)
  } else {
    @since += (@spent - shortfall) * limit.interval
  }

  @spent = shortfall + 1
}

pub fn Allowance.refund(edit self) {
  if @spent > 0 { @spent -= 1 }
}

// How far the allowance is from full, rounded up. A clock that has stepped back earns nothing.
fn Allowance.shortfall(self, limit: SearchLimit, now: MonotonicTime) -> Int {
  if limit.interval == 0s { return 0 }
  earned = max(now - @since, 0s) / limit.interval
  max(@spent - earned, 0)
}
