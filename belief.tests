import ./helpers { at }
import ./test/common { mac }

test "a confirmation and a failure each lapse on time" {
  expect Belief.answered(mac(2), at(9s), :search).status(at(9s - 1us)) == :confirmed(mac(2))
  expect Belief.answered(mac(2), at(9s), :search).status(at(9s)) == :stale(mac(2))
  expect Belief.failed_unknown(at(9s)).status(at(9s - 1us)) == :failed
  expect Belief.failed_unknown(at(9s)).status(at(9s)) is none
}

test "an answer that comes after the inquiry has failed is used, but not trusted" {
  expect Belief.failed_unknown(at(9s)).judge(mac(2), true, at(0s)) is :note
}

test "a stale owner gives way to a new host's own words, but not to a late answer" {
  stale = each(Belief.answered(mac(2), at(0s), :search), :overheard(mac(2)))
  expect stale.judge(mac(3), false, at(0s)) == :replace(mac(2))
  expect stale.judge(mac(3), true, at(0s)) == :dispute(mac(2))
}

test "an owner that's being rechecked has its chance to answer" {
  expect Belief.rechecking(mac(2), :refresh).judge(mac(3), each(true, false), at(0s))
    == :dispute(mac(2))
}
