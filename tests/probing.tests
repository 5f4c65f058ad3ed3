// How a host probes for an address of its own, and wins it or is refused.
import ../arp { Message }
import ../helpers { announcement, probe, reply }
import ../neighbors { Host, Ip, Settings }
import ../test/common { ip, mac }
import ./rig { Ending, Rig, broadcast, rival, win_of }

test "a host probes three times, and then announces its address twice" {
  var rig = Rig.probing()
  probing = broadcast(probe(mac(1), ip(1)))
  announcing = broadcast(announcement(mac(1), ip(1)))
  expect rig.wait(1h)
    == [probing, probing, probing, announcing, :notice(:address_won(ip(1))), announcing]
  expect rig.host.standing() == :using(ip(1))
}

test "a host sends as many probes as the settings say, and then waits as long as they say" {
  (probes, defense_wait) = (each(5, 1, 300), each(7s, 1us, 1h))
  var rig = Rig.probing(Settings { probes, defense_wait })
  expect 0s <= rig.wait_for_probe(1) <= 1s
  for _ in 1..probes { expect 1s <= rig.wait_for_probe(1) <= 2s }
  expect rig.wait_exactly(defense_wait) == win_of(1)
  expect rig.wait_exactly(2s) == [broadcast(announcement(mac(1), ip(1)))]
  expect rig.host.next_deadline() is none
}

test "a late first tick doesn't shorten the wait, and the settings hold for the next claim" {
  var rig = Rig.probing(Settings { probes: 1, defense_wait: 100ms })
  rig.now += 1h
  expect rig.tick() == [broadcast(probe(mac(1), ip(1)))]
  expect rig.wait_exactly(100ms) == win_of(1)

  expect rig.claim_address(2) == [] and rig.wait_for_probe(2) <= 1s
  expect rig.wait_exactly(100ms) == win_of(2)
}

test "late ticks send one probe each, and skip none" {
  var rig = Rig.probing(Settings { probes: 5, defense_wait: 7s })
  for _ in 0..5 {
    rig.now += 1h
    expect rig.tick() == [broadcast(probe(mac(1), ip(1)))] and rig.tick() == []
  }

  expect rig.wait_exactly(7s) == win_of(1)
}

test "a host never uses an address that was defended" {
  var rig = Rig.probing()
  _ = rig.wait(each(0s, 1s, 4s - 1us))
  owner = mac(each(2, 1))  // The second is a clone of this host.
  expect rig.hear(announcement(owner, ip(1))) == [:notice(:address_refused(ip(1), owner))]
  expect rig.wait(1h) == [] and rig.host.standing() is :no_address
}

test "a rival ends a longer probe at any stage, up to the win" {
  var rig = Rig.probing(Settings { probes: 5, defense_wait: 7s })
  for _ in 0..each(0..=5) { _ = rig.wait_for_probe(1) }
  rig.now += each(0s, 7s - 1us, 1h)  // Even after the wait, only a tick wins the address.
  message = each(Message { ..reply(mac(2), ip(1)), target_ip: Ip(0) }, probe(mac(2), ip(1)))
  expect rig.hear(message) == [:notice(:address_refused(ip(1), mac(2)))]
  expect rig.wait(1h) == [] and rig.host.standing() is :no_address
}

test "a probe that's ended leaves no deadline" {
  var rig = Rig.probing()
  expect rig.host.next_deadline() is not none
  if each(true, false) {
    _ = rig.release_address()
  } else {
    _ = rig.hear(announcement(mac(2), ip(1)))
  }

  expect rig.host.next_deadline() is none
}

test "a new claim owes nothing to the probes of the last one" {
  var rig = Rig.probing()
  _ = rig.wait(each(0s, 1s, 3s, 4s - 1us))
  rig.end_claim(each(Ending.all))

  n = each(2, 1)
  (probing, announcing) = (broadcast(probe(mac(1), ip(n))), broadcast(announcement(mac(1), ip(n))))
  expect rig.claim_address(n) == [] and rig.wait(1s) == [probing]
  expect rig.wait(1h) == [probing, probing, announcing, :notice(:address_won(ip(n))), announcing]
}

test "after ten conflicts, claiming again doesn't put the first probe off" {
  var rig = Rig { host: Host<Int>.new(mac(1)) }
  for second in 0..10 {
    expect rig.wait_until(second * 1s) == [] and rig.claim_address(1) == []
    expect rig.hear(announcement(mac(rival), ip(1)))
      == [:notice(:address_refused(ip(1), mac(rival)))]
  }

  for time in [10s, 40s] {
    expect rig.wait_until(time) == [] and rig.claim_address(2) == []
  }

  _ = rig.wait_for_probe(2)
  expect rig.now == 69s

  expect rig.wait_until(70s) == [] and rig.claim_address(2) == []
  expect rig.wait_for_probe(2) <= 1s
  for _ in 0..2 { _ = rig.wait_for_probe(2) }
  expect rig.wait_exactly(2s) == win_of(2) and 74s <= rig.now <= 77s
}
