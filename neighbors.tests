import ./helpers { announcement, at, reply }
import ./test/common { ip, mac }
import ./tests/rig { Ending, Rig, defense_of, gateway, limited, recheck, rival, who_has }

test "a group's address can't be a host's own" {
  expect Host<Int>.new(Mac.broadcast()) fails NotUnicast {}
  var rig = Rig.ready()
  expect rig.host.claim_address(Ip(each(0, 0xe000_0001)), at(0s), _ => {}) fails NotUnicast {}
  expect rig.host.standing() == :using(ip(1))
}

test "a frame that can't be read is refused" {
  var rig = Rig.ready()
  expect rig.host.receive([1, 2, 3], at(0s), _ => {}) fails :too_short
}

test "a packet that there's no room for is reported" {
  var rig = Rig.ready(Settings { max_neighbors: 1, max_parked: 1 })
  _ = rig.send(ip(2), 1)
  expect rig.send(ip(2), 2) == [:dropped(ip(2), 1, :store_full)]
  expect rig.send(ip(3), 3) == [:dropped(ip(3), 3, :too_many_inquiries)]
}

test "a host has all of the room that the settings give it" {
  var rig = Rig.ready(Settings { max_neighbors: 300, max_parked: 400 })
  for n in 2..302 { expect rig.send(ip(n), n) == [who_has(n)] }
  expect rig.send(ip(302), 0) == [:dropped(ip(302), 0, :too_many_inquiries)]
  for _ in 0..100 { expect rig.send(ip(3), 0) == [] }
  expect rig.send(ip(3), 0) == [:dropped(ip(2), 2, :store_full)]
}

test "a host that loses its address drops its packets, and sends no more" {
  var rig = Rig.ready()
  _ = rig.send(ip(2), 1)
  _ = rig.send(ip(3), 2)
  _ = rig.hear(reply(mac(3), ip(3)))
  _ = rig.hear(announcement(mac(rival), ip(1)))
  expect rig.hear(announcement(mac(rival), ip(1)))
    == [:dropped(ip(2), 1, :no_address), :notice(:address_lost(ip(1), mac(rival)))]

  expect rig.send(ip(3), 3) == [:dropped(ip(3), 3, :no_address)]
  expect rig.host.next_deadline() is none
}

test "releasing or changing the address reports the parked packets, oldest first" {
  var rig = Rig.ready()
  for packet, n in [3, 2, 3] { _ = rig.send(ip(n), packet) }
  outputs = if each(true, false) { rig.release_address() } else { rig.claim_address(5) }
  expect outputs == [
    :dropped(ip(3), 0, :no_address),
    :dropped(ip(2), 1, :no_address),
    :dropped(ip(3), 2, :no_address),
  ]
  expect rig.status(2) is none and rig.send(ip(2), 3) == [:dropped(ip(2), 3, :no_address)]
}

unique type Buffer { number: Int } must finish

fn finish(take out: Output<Buffer>, edit finished: List<Int>) {
  match take out {
    :packet(_, buffer) | :dropped(_, buffer, _) => {
      Buffer { number } = take buffer
      finished.push(number)
    }
    :arp(_, _) | :notice(_) => {}
  }
}

test "packets that can't be copied or discarded come back when the host is closed" {
  var host = Host<Buffer>.new(mac(1)), finished = List<Int>()
  host.claim_address(ip(1), at(0s), (take out) => finish(out, edit finished)) catch e {
    panic("{e}")
  }

  while host.next_deadline() is some(due) {
    host.tick(due, (take out) => finish(out, edit finished))
  }

  for number in [2, 3] {
    host.send(ip(number), Buffer { number }, at(10s), (take out) => finish(out, edit finished))
  }

  expect finished == []
  host.close((take out) => finish(out, edit finished))
  expect finished == [2, 3]
}

test "a search that's answered is refunded, and one that fails isn't" {
  var rig = Rig.ready(limited(2, 1h))
  for n in 100..200 {
    expect rig.send(ip(n), n) == [who_has(n)] and rig.wait(2ms) == []
    expect rig.hear(reply(mac(n), ip(n))) == [:packet(mac(n), n)] and rig.wait(8ms) == []
  }

  _ = rig.wait_until(30s)
  for n in [2, 3] { expect rig.send(ip(n), n) == [who_has(n)] }
  expect rig.send(ip(4), 4) == [:dropped(ip(4), 4, :rate_limited)]
  _ = rig.wait_until(32s)
  expect rig.wait_exactly(1s) == [
    :dropped(ip(2), 2, :unreachable),
    :notice(:neighbor_failed(ip(2))),
    :dropped(ip(3), 3, :unreachable),
    :notice(:neighbor_failed(ip(3))),
  ]
  expect rig.wait_until(34s) == [] and rig.send(ip(2), 5) == [:dropped(ip(2), 5, :unreachable)]
  expect rig.wait_until(38s) == [] and rig.send(ip(2), 6) == [:dropped(ip(2), 6, :rate_limited)]
}

test "a known neighbor's inquiries aren't limited, and earn no refund" {
  var rig = Rig.with_stale([gateway], limited(1, 1h))
  expect rig.send(ip(gateway), 1) == [:packet(mac(gateway), 1), recheck(gateway)]
  for _ in 0..2 { expect rig.wait_exactly(1s) == [recheck(gateway)] }
  expect rig.wait_until(62.5s) == [] and rig.send(ip(2), 2) == [who_has(2)]
  expect rig.wait_exactly(500ms) == [who_has(gateway)]
  expect rig.status(2) == :unresolved and rig.host.search_count() == 1
  expect rig.wait_until(63.1s) == [] and rig.send(ip(gateway), 3) == []
  expect rig.wait_until(63.2s) == []
  expect rig.hear(reply(mac(rival), ip(gateway))) == [:packet(mac(rival), 3)]
  expect rig.wait_until(63.3s) == [] and rig.send(ip(3), 4) == [:dropped(ip(3), 4, :rate_limited)]
}

test "a change of address gives nothing back, and doesn't hold up the refill" {
  var rig = Rig.ready(limited(1, 1m))
  expect rig.send(ip(2), 1) == [who_has(2)]
  expect rig.hear(announcement(mac(rival), ip(1))) == defense_of(1)
  rig.end_claim(each(Ending.all))
  _ = rig.claim_address(1)
  _ = rig.wait(1m - 1us)
  expect rig.send(ip(2), 2) == [:dropped(ip(2), 2, :rate_limited)]
  expect rig.wait(1us) == [] and rig.send(ip(2), 3) == [who_has(2)]
}

test "a new search replaces the one that was opened first, which is never reported as failed" {
  var rig = Rig.ready(limited(2, 0s))
  expect rig.send(ip(2), 1) == [who_has(2)] and rig.send(ip(2), 2) == []
  expect rig.wait_until(20.5s) == [] and rig.send(ip(3), 3) == [who_has(3)]
  expect rig.wait_until(21.2s) == [who_has(2)]
  expect rig.send(ip(4), 4)
    == [:dropped(ip(2), 1, :crowded_out), :dropped(ip(2), 2, :crowded_out), who_has(4)]
  expect rig.host.search_count() == 2
  expect rig.wait_until(21.3s) == [] and rig.hear(reply(mac(2), ip(2))) == []
  expect rig.status(2) is none

  expect rig.wait_until(23.2s) == [who_has(3), who_has(4), who_has(3), who_has(4)]
  for (n, time) in [(3, 300ms), (4, 700ms)] {
    expect rig.wait_exactly(time)
      == [:dropped(ip(n), n, :unreachable), :notice(:neighbor_failed(ip(n)))]
  }

  expect rig.wait(1h) == []
}

test "no search gives way to one that can't be paid for" {
  var rig = Rig.ready(limited(2, 1s))
  expect rig.send(ip(2), 1) == [who_has(2)] and rig.send(ip(3), 2) == [who_has(3)]
  expect rig.send(ip(4), 3) == [:dropped(ip(4), 3, :rate_limited)]
  expect rig.send(ip(2), 4) == [] and rig.host.parked_count() == 3
  expect rig.wait(1s - 1us) == [] and rig.send(ip(4), 5) == [:dropped(ip(4), 5, :rate_limited)]
  expect rig.wait(1us) == [who_has(2), who_has(3)]
  expect rig.send(ip(4), 6)
    == [:dropped(ip(2), 1, :crowded_out), :dropped(ip(2), 4, :crowded_out), who_has(4)]
}

test "an address that was crowded out can be asked for again at once" {
  var rig = Rig.ready(limited(1, 0s))
  _ = rig.send(ip(2), 1)
  expect rig.send(ip(3), 2) == [:dropped(ip(2), 1, :crowded_out), who_has(3)]
  expect rig.send(ip(2), 3) == [:dropped(ip(3), 2, :crowded_out), who_has(2)]
}

test "when every entry is an open inquiry, a search gives way and a recheck doesn't" {
  var rig = Rig.with_stale([gateway], Settings { ..limited(8, 0s), max_neighbors: 2 })
  expect rig.send(ip(gateway), 1) == [:packet(mac(gateway), 1), recheck(gateway)]
  expect rig.send(ip(2), 2) == [who_has(2)]
  expect rig.send(ip(3), 3) == [:dropped(ip(2), 2, :crowded_out), who_has(3)]
}

test "with no search to replace, the packet is dropped at no cost" {
  settings = Settings { ..limited(8, each(0s, 1h)), max_neighbors: 2 }
  var rig = Rig.with_stale([gateway, 2], settings)
  for n in [gateway, 2] {
    expect rig.send(ip(n), n) == [:packet(mac(n), n), recheck(n)]
  }

  for _ in 0..10 {
    expect rig.send(ip(3), 3) == [:dropped(ip(3), 3, :too_many_inquiries)]
  }

  expect rig.hear(reply(mac(2), ip(2))) == [] and rig.send(ip(3), 4) == [who_has(3)]
}

test "with a limit, searches that hold half of a full store lose their own packets" {
  var rig = Rig.with_stale([gateway], Settings { ..limited(8, 0s), max_parked: 4 })
  expect rig.send(ip(gateway), 0) == [:packet(mac(gateway), 0), recheck(gateway)]
  expect rig.wait_until(63.1s).last() == who_has(gateway) and rig.send(ip(gateway), 1) == []
  for n in 2..=4 { expect rig.send(ip(n), n) == [who_has(n)] }
  expect rig.send(ip(5), 5) == [who_has(5), :dropped(ip(2), 2, :store_full)]
  expect rig.send(ip(gateway), 6) == [:dropped(ip(3), 3, :store_full)]
  expect rig.host.search_count() == 4 and rig.wait_until(63.2s) == []
  expect rig.hear(reply(mac(gateway), ip(gateway)))
    == [:packet(mac(gateway), 1), :packet(mac(gateway), 6)]
}

test "with no limit, a search's packet pushes out a known neighbor's older one" {
  var rig = Rig.with_stale([gateway], Settings { max_parked: 4 })
  _ = rig.send(ip(gateway), 0)
  _ = rig.wait(3s)
  for n in [gateway, 2, 3, 4] { _ = rig.send(ip(n), n) }
  expect rig.send(ip(5), 5) == [who_has(5), :dropped(ip(gateway), gateway, :store_full)]
}

test "a forgotten neighbor is searched for, and its new owner is no rival" {
  var rig = Rig.with_confirmed([gateway, 3])
  expect rig.wait_until(25s) == [] and rig.forget(ip(gateway)) == []
  expect rig.status(gateway) is none and rig.status(3) == :confirmed(mac(3))
  expect rig.wait_until(25.1s) == [] and rig.send(ip(gateway), 1) == [who_has(gateway)]
  expect rig.host.parked_count() == 1 and rig.host.search_count() == 1
  expect rig.wait_until(25.2s) == []
  expect rig.hear(reply(mac(rival), ip(gateway))) == [:packet(mac(rival), 1)]
  expect rig.status(gateway) == :confirmed(mac(rival)) and rig.wait(1h) == []
}

test "forgetting a neighbor ends its recheck, and a late reply is ignored" {
  var rig = Rig.with_stale([gateway])
  expect rig.send(ip(gateway), 1) == [:packet(mac(gateway), 1), recheck(gateway)]
  expect rig.wait_until(60.5s) == [] and rig.forget(ip(gateway)) == []
  expect rig.host.next_deadline() is none
  expect rig.wait_until(60.6s) == [] and rig.hear(reply(mac(gateway), ip(gateway))) == []
  expect rig.status(gateway) is none and rig.wait(1h) == [] and rig.tick() == []
}

test "a failed neighbor that's forgotten gets a whole new search at once" {
  var rig = Rig.with_confirmed([gateway])
  expect rig.send(ip(2), 1) == [who_has(2)]
  expect rig.wait_until(23s).has(:dropped(ip(2), 1, :unreachable))
  expect rig.wait_until(24s) == [] and rig.forget(ip(2)) == []
  expect rig.send(ip(2), 2) == [who_has(2)]
  for _ in 0..2 { expect rig.wait_exactly(1s) == [who_has(2)] }
  expect rig.wait_exactly(1s)
    == [:dropped(ip(2), 2, :unreachable), :notice(:neighbor_failed(ip(2)))]
}

test "forgetting an address that's no neighbor's does nothing" {
  var rig = Rig.with_confirmed([gateway])
  _ = rig.wait_until(21s)
  for address in [ip(2), ip(1), Ip(0), Ip(0xffff_ffff), Ip(0xe000_0001)] {
    expect rig.forget(address) == []
    expect rig.host.standing() == :using(ip(1)) and rig.status(gateway) == :confirmed(mac(gateway))
  }
}

test "forgetting the address that a host wants changes no probe, nor the time of its win" {
  var rig = Rig.probing(), twin = Rig.probing()
  while twin.host.next_deadline() is some(due) {
    expect rig.forget(ip(1)) == [] and rig.view() == twin.view()
    time = due - at(twin.now)
    expect rig.wait_exactly(time) == twin.wait(time)
  }

  expect rig.host.standing() == :using(ip(1))
}

test "a host with no address has nothing to forget" {
  var rig = Rig.with_every_status()
  rig.end_claim(:released)
  before = rig.view()
  expect rig.forget(ip(each(1..=6))) == [] and rig.view() == before
}

test "a forgotten neighbor's entry is free for another" {
  var rig = Rig.with_confirmed([gateway], Settings { max_neighbors: 2 })
  expect rig.wait_until(21s) == [] and rig.send(ip(3), 1) == [who_has(3)]
  expect rig.hear(reply(mac(3), ip(3))) == [:packet(mac(3), 1)]
  expect rig.wait_until(22s) == [] and rig.forget(ip(3)) == []
  expect rig.send(ip(2), 2) == [who_has(2)] and rig.host.parked_count() == 1
  expect rig.status(gateway) == :confirmed(mac(gateway))
}

test "a forgotten neighbor's search has to be paid for, like any other" {
  var rig = Rig.with_confirmed([gateway], limited(1, 1h))
  expect rig.wait_until(21s) == [] and rig.send(ip(2), 1) == [who_has(2)]
  expect rig.wait_until(21.5s) == [] and rig.forget(ip(gateway)) == []
  expect rig.send(ip(gateway), 2) == [:dropped(ip(gateway), 2, :rate_limited)]
  expect rig.host.search_count() == 1
  for time in [500ms, 1s] { expect rig.wait_exactly(time) == [who_has(2)] }
  expect rig.wait_exactly(1s)
    == [:dropped(ip(2), 1, :unreachable), :notice(:neighbor_failed(ip(2)))]
}

test "forgetting a search neither spends nor refunds, even if its answer then comes" {
  var rig = Rig.ready(limited(2, 1h))
  for packet in 0..2 {
    expect rig.send(ip(2), packet) == [who_has(2)]
    expect rig.forget(ip(2)) == [:dropped(ip(2), packet, :forgotten)]
    expect rig.host.search_count() == 0 and rig.hear(reply(mac(2), ip(2))) == []
  }

  expect rig.send(ip(2), 2) == [:dropped(ip(2), 2, :rate_limited)]
}

test "a forgotten neighbor's packets are dropped in order, and never go to its entry's next user" {
  var rig = Rig.with_stale([gateway], Settings { max_neighbors: 2 })
  _ = rig.send(ip(gateway), 0)
  _ = rig.wait(each(3s, 11s))  // The packets wait after a failed recheck, or after a failure.
  if each(false, true) { expect rig.forget(ip(gateway)) == [] }  // Or else for a search.
  for packet, n in [gateway, 2, gateway] { _ = rig.send(ip(n), packet) }
  expect rig.forget(ip(gateway))
    == [:dropped(ip(gateway), 0, :forgotten), :dropped(ip(gateway), 2, :forgotten)]
  expect rig.forget(ip(gateway)) == [] and rig.send(ip(3), 3) == [who_has(3)]
  expect rig.hear(reply(mac(3), ip(3))) == [:packet(mac(3), 3)]
  expect rig.hear(reply(mac(2), ip(2))) == [:packet(mac(2), 1)] and rig.wait(1h) == []
}

test "a late reply is ignored too if the neighbor's failure had lapsed when it was forgotten" {
  var rig = Rig.ready()
  _ = rig.send(ip(2), 1)
  _ = rig.wait(8s)
  expect rig.status(2) is none and rig.forget(ip(2)) == []
  expect rig.hear(reply(mac(2), ip(2))) == [] and rig.status(2) is none
}

test "whoever claims a forgotten address first gets its traffic" {
  var rig = Rig.with_confirmed([2])
  _ = rig.forget(ip(2))
  first = mac(each(2, 66))  // The old owner, or a liar.
  expect rig.send(ip(2), 1) == [who_has(2)] and rig.hear(reply(first, ip(2))) == [:packet(first, 1)]
  expect rig.hear(reply(mac(rival), ip(2))).has(:notice(:duplicate_claim(ip(2), first, mac(rival))))
  expect rig.send(ip(2), 2) == [:packet(first, 2)]
}

test "a full directory forgets an address whose search failed before a known neighbor that did" {
  var rig = Rig.with_failed_gateway(Settings { ..limited(1, 0s), max_neighbors: 2 })
  expect rig.wait_until(67s) == [] and rig.send(ip(2), 1) == [who_has(2)]
  expect rig.wait_until(70s).last() == :notice(:neighbor_failed(ip(2)))
  expect rig.wait_until(71s) == [] and rig.send(ip(3), 2) == [who_has(3)]
  expect rig.status(2) is none
  expect rig.wait_until(72s) == [who_has(3)] and rig.send(ip(gateway), 3) == [who_has(gateway)]
  expect rig.status(3) == :unresolved and rig.host.search_count() == 1
  expect rig.host.parked_count() == 2
}

test "a known neighbor that's found after a failure earns no refund" {
  var rig = Rig.with_failed_gateway(limited(1, 1h))
  expect rig.wait(5s) == [] and rig.send(ip(2), 1) == [who_has(2)]
  expect rig.send(ip(gateway), 2) == [who_has(gateway)]
  expect rig.hear(reply(mac(rival), ip(gateway))) == [:packet(mac(rival), 2)]
  expect rig.send(ip(3), 3) == [:dropped(ip(3), 3, :rate_limited)]
}

test "a forgotten neighbor's late reply is ignored, even after a search for it has failed" {
  var rig = Rig.with_stale([gateway])
  expect rig.send(ip(gateway), 1) == [:packet(mac(gateway), 1), recheck(gateway)]
  expect rig.forget(ip(gateway)) == [] and rig.send(ip(gateway), 2) == [who_has(gateway)]
  expect rig.wait_until(63s).last() == :notice(:neighbor_failed(ip(gateway)))
  expect rig.wait_until(69s) == [] and rig.hear(reply(mac(gateway), ip(gateway))) == []
  expect rig.status(gateway) is none
  expect rig.send(ip(gateway), 3) == [who_has(gateway)] and rig.host.search_count() == 1
}
