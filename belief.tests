import ./helpers { announcement, at, probe, reply, request }
import ./test/common { ip, mac }

test "a confirmation and a failure each lapse on time" {
  expect Belief.answered(mac(2), at(9s), :search).status(at(9s - 1us)) == :confirmed(mac(2))
  expect Belief.answered(mac(2), at(9s), :search).status(at(9s)) == :stale(mac(2))
  expect Belief.failed_unknown(at(9s)).status(at(9s - 1us)) == :failed
  expect Belief.failed_unknown(at(9s)).status(at(9s)) is none
}

test "a probe claims nothing, and only a message for this host is an answer or a question" {
  expect occasion_of(probe(mac(2), ip(1)), ip(1)) is none
  expect occasion_of(reply(mac(2), ip(2)), ip(1)) == :answer
  expect occasion_of(request(mac(2), ip(2), ip(1)), ip(1)) == :question
  message = each(reply(mac(2), ip(2)), request(mac(2), ip(2), ip(1)), announcement(mac(2), ip(2)))
  expect occasion_of(message, ip(3)) == :aside
}

test "an answer that comes after the inquiry has failed is used, but not trusted" {
  expect judge(Belief.failed_unknown(at(9s)), mac(2), :answer, at(0s)) is :note
}

test "an address with no entry, or whose failure has lapsed, is only noted for its question" {
  belief = each<Belief?>(none, :failed_unknown(at(9s)), :failed_known(at(9s)))
  expect judge(belief, mac(2), :question, at(9s)) is :note
  expect judge(belief, mac(2), each(:answer, :aside), at(9s)) is :ignore
}

test "a confirmed owner's rival starts a challenge, unless a challenge is what confirmed it" {
  (purpose, occasion) = (each(Purpose.all), each(Occasion.all))
  expect judge(Belief.answered(mac(2), at(9s), purpose), mac(3), occasion, at(0s))
    == if purpose is :challenge { :dispute(mac(2)) } else { :challenge(mac(2)) }
}

test "a stale owner gives way to a new host's own words, but not to a late answer" {
  stale = each(Belief.answered(mac(2), at(0s), :search), :overheard(mac(2)))
  expect judge(stale, mac(3), each(:question, :aside), at(0s)) == :replace(mac(2))
  expect judge(stale, mac(3), :answer, at(0s)) == :report(mac(2))
}

test "an owner that's being rechecked, or is disputed, has its chance to answer" {
  belief = each(Belief.rechecking(mac(2), :refresh), :disputed(mac(2)))
  expect judge(belief, mac(3), each(Occasion.all), at(0s)) == :report(mac(2))
}
