import ./helpers { announcement, at, probe, reply, request }
import ./test/common { ip, mac }
import ./tests/rig {
  Ending, Rig, answer_to, defense_of, duplicate_of, gateway, limited, recheck, rival, unicast,
  who_has,
}

test "a group's address can't be a host's own" {
  expect Host<Int>.new(Mac.broadcast()) fails NotUnicast {}
  var rig = Rig.ready()
  expect rig.host.claim_address(Ip(each(0, 0xe000_0001)), at(0s), _ => {}) fails NotUnicast {}
  expect rig.host.standing() == :using(ip(1))
}

test "a frame that can't be read is refused" {
  var rig = Rig.ready()
  expect rig.host.receive([1, 2, 3], at(0s), _ => {}) fails :too_short
}

test "packets share one inquiry, and go out in order when it's answered" {
  var rig = Rig.ready()
  expect rig.status(2) is none
  expect rig.send(ip(2), 1) == [who_has(2)]
  expect rig.send(ip(3), 2) == [who_has(3)]
  expect rig.send(ip(2), 3) == [] and rig.status(2) == :unresolved
  expect rig.hear(reply(mac(2), ip(2))) == [:packet(mac(2), 1), :packet(mac(2), 3)]
  expect rig.status(2) == :confirmed(mac(2)) and rig.host.parked_count() == 1
  expect rig.send(ip(2), 4) == [:packet(mac(2), 4)]
}

test "a neighbor that doesn't answer fails, and is left alone for a while" {
  var rig = Rig.ready()
  _ = rig.send(ip(2), 1)
  expect rig.wait(3s - 1us) == [who_has(2), who_has(2)]
  expect rig.wait(1us) == [:dropped(ip(2), 1, :unreachable), :notice(:neighbor_failed(ip(2)))]
  expect rig.wait(5s - 1us) == [] and rig.status(2) == :failed
  expect rig.send(ip(2), 2) == [:dropped(ip(2), 2, :unreachable)]
  _ = rig.wait(1us)
  expect rig.send(ip(2), 3) == [who_has(2)]
}

test "an inquiry asks as many questions as the settings say, and as far apart" {
  (tries, retry_interval) = (each(1, 2, 4, 5, 300), each(100ms, 1s, 1h))
  var rig = Rig.ready(Settings { tries, retry_interval })
  expect rig.send(ip(2), 1) == [who_has(2)]
  for _ in 1..tries { expect rig.wait_exactly(retry_interval) == [who_has(2)] }
  expect rig.wait_exactly(retry_interval)
    == [:dropped(ip(2), 1, :unreachable), :notice(:neighbor_failed(ip(2)))]
}

test "a failure lasts as long as the settings say" {
  failed_for = each(100ms, 1h)
  var rig = Rig.ready(Settings { failed_for })
  _ = rig.send(ip(2), 1)
  _ = rig.wait(3s)
  expect rig.wait(failed_for - 1us) == [] and rig.status(2) == :failed
  expect rig.wait(1us) == [] and rig.status(2) is none
}

test "a neighbor's own message releases its packets, but doesn't confirm it" {
  var rig = Rig.ready()
  _ = rig.send(ip(2), 1)
  expect rig.hear(announcement(mac(2), ip(2))) == [:packet(mac(2), 1)]
  expect rig.status(2) == :stale(mac(2))
}

test "a stranger only gets an entry by asking for this host" {
  var rig = Rig.ready()
  _ = rig.hear(each(reply(mac(2), ip(2)), announcement(mac(2), ip(2)), probe(mac(2), ip(1))))
  expect rig.status(2) is none
  _ = rig.hear(request(mac(2), ip(2), ip(1)))
  expect rig.status(2) == :stale(mac(2))
}

test "a packet that there's no room for is reported" {
  var rig = Rig.ready(Settings { max_neighbors: 1, max_parked: 1 })
  _ = rig.send(ip(2), 1)
  expect rig.send(ip(2), 2) == [:dropped(ip(2), 1, :store_full)]
  expect rig.send(ip(3), 3) == [:dropped(ip(3), 3, :too_many_inquiries)]
}

test "a host has all of the room that the settings give it" {
  var rig = Rig.ready(Settings { max_neighbors: 300, max_parked: 400 })
  for n in 2..302 { expect rig.send(ip(n), n) == [who_has(n)] }
  expect rig.send(ip(302), 0) == [:dropped(ip(302), 0, :too_many_inquiries)]
  for _ in 0..100 { expect rig.send(ip(3), 0) == [] }
  expect rig.send(ip(3), 0) == [:dropped(ip(2), 2, :store_full)]
}

test "only a neighbor's address is asked about" {
  var rig = Rig.ready()
  expect rig.send(Ip(0xffff_ffff), 1) == [:packet(Mac.broadcast(), 1)]
  to = each(Ip(0), ip(1))
  expect rig.send(to, 2) == [:dropped(to, 2, :not_a_neighbor)]
}

test "a host that loses its address drops its packets, and sends no more" {
  var rig = Rig.ready()
  _ = rig.send(ip(2), 1)
  _ = rig.send(ip(3), 2)
  _ = rig.hear(reply(mac(3), ip(3)))
  _ = rig.hear(announcement(mac(rival), ip(1)))
  expect rig.hear(announcement(mac(rival), ip(1)))
    == [:dropped(ip(2), 1, :no_address), :notice(:address_lost(ip(1), mac(rival)))]

  expect rig.send(ip(3), 3) == [:dropped(ip(3), 3, :no_address)]
  expect rig.host.next_deadline() is none
}

test "releasing or changing the address reports the parked packets, oldest first" {
  var rig = Rig.ready()
  for packet, n in [3, 2, 3] { _ = rig.send(ip(n), packet) }
  outputs = if each(true, false) { rig.release_address() } else { rig.claim_address(5) }
  expect outputs == [
    :dropped(ip(3), 0, :no_address),
    :dropped(ip(2), 1, :no_address),
    :dropped(ip(3), 2, :no_address),
  ]
  expect rig.status(2) is none and rig.send(ip(2), 3) == [:dropped(ip(2), 3, :no_address)]
}

test "a stale neighbor is rechecked with no broadcast, and no packet waits" {
  var rig = Rig.with_confirmed([2])
  expect rig.wait(30s - 1us) == [] and rig.send(ip(2), 1) == [:packet(mac(2), 1)]
  expect rig.wait(1us) == [] and rig.status(2) == :stale(mac(2))
  expect rig.send(ip(2), 2) == [:packet(mac(2), 2), recheck(2)]
  expect rig.send(ip(2), 3) == [:packet(mac(2), 3)]
  expect rig.hear(reply(mac(2), ip(2))) == [] and rig.status(2) == :confirmed(mac(2))
  expect rig.wait(1h) == []
}

test "when the old owner is gone, everyone is asked" {
  var rig = Rig.with_confirmed([2])
  _ = rig.wait(30s)
  _ = rig.send(ip(2), 1)
  expect rig.wait(3s) == [recheck(2), recheck(2), who_has(2)]
  expect rig.send(ip(2), 2) == []
  expect rig.hear(reply(mac(rival), ip(2))) == [:packet(mac(rival), 2)]
}

test "a recheck gets all of the tries, and so does the broadcast after it" {
  tries = each(1, 5, 300)
  var rig = Rig.with_confirmed([2], Settings { tries })
  _ = rig.wait(30s)
  expect rig.send(ip(2), 1) == [:packet(mac(2), 1), recheck(2)]
  for _ in 1..tries { expect rig.wait_exactly(1s) == [recheck(2)] }
  for _ in 0..tries { expect rig.wait_exactly(1s) == [who_has(2)] }
  expect rig.wait_exactly(1s) == [:notice(:neighbor_failed(ip(2)))]
}

test "an answer is trusted as long as the settings say" {
  confirmed_for = each(100ms, 1h)
  var rig = Rig.with_confirmed([2], Settings { confirmed_for })
  expect rig.wait(confirmed_for - 1us) == [] and rig.status(2) == :confirmed(mac(2))
  expect rig.wait(1us) == [] and rig.status(2) == :stale(mac(2))
}

test "a late answer doesn't refresh an entry" {
  var rig = Rig.with_confirmed([2])
  _ = rig.wait(29s)
  expect rig.hear(reply(mac(2), ip(2))) == []
  _ = rig.wait(1s)
  expect rig.hear(reply(mac(2), ip(2))) == [] and rig.status(2) == :stale(mac(2))
}

test "a second claim on a confirmed neighbor is reported, and the owner keeps its traffic" {
  var rig = Rig.with_confirmed([2])
  message = each(reply(mac(rival), ip(2)), announcement(mac(rival), ip(2)))
  duplicate = Output<Int>.notice(:duplicate_claim(ip(2), mac(2), mac(rival)))
  expect rig.hear(message) == [duplicate, recheck(2)]
  expect rig.hear(message) == [duplicate]
  expect rig.send(ip(2), 1) == [:packet(mac(2), 1)]
  expect rig.hear(reply(mac(2), ip(2))) == [] and rig.status(2) == :confirmed(mac(2))
}

test "a stale entry follows its address to a new owner" {
  var rig = Rig.with_confirmed([2])
  _ = rig.wait(30s)
  expect rig.hear(announcement(mac(rival), ip(2)))
    == [:notice(:neighbor_moved(ip(2), mac(2), mac(rival)))]
  expect rig.status(2) == :stale(mac(rival))
}

test "strangers that contradict each other don't crowd out the caller's packets" {
  var rig = Rig.ready(Settings { max_neighbors: 2 })
  for n in [10, 11] {
    _ = rig.hear(request(mac(n), ip(n), ip(1)))
    expect rig.hear(reply(mac(99), ip(n))).has(:notice(:duplicate_claim(ip(n), mac(n), mac(99))))
  }

  if each(false, true) { expect rig.wait(1h) == [] }
  expect rig.send(ip(2), 1) == [who_has(2)]
}

unique type Buffer { number: Int } must finish

fn finish(take out: Output<Buffer>, edit finished: List<Int>) {
  match take out {
    :packet(_, buffer) | :dropped(_, buffer, _) => {
      Buffer { number } = take buffer
      finished.push(number)
    }
    :arp(_, _) | :notice(_) => {}
  }
}

test "packets that can't be copied or discarded come back when the host is closed" {
  var host = Host<Buffer>.new(mac(1)), finished = List<Int>()
  host.claim_address(ip(1), at(0s), (take out) => finish(out, edit finished)) catch e {
    panic("{e}")
  }

  while host.next_deadline() is some(due) {
    host.tick(due, (take out) => finish(out, edit finished))
  }

  for number in [2, 3] {
    host.send(ip(number), Buffer { number }, at(10s), (take out) => finish(out, edit finished))
  }

  expect finished == []
  host.close((take out) => finish(out, edit finished))
  expect finished == [2, 3]
}

test "a search is counted until it's answered or fails, or the host gives up its address" {
  var rig = Rig.ready()
  for n in [2, 3, 3, 4] { _ = rig.send(ip(n), 0) }
  expect rig.host.search_count() == 3
  _ = rig.hear(each(reply(mac(2), ip(2)), announcement(mac(2), ip(2))))
  _ = rig.wait(3s - 1us)
  expect rig.host.search_count() == 2
  _ = rig.wait(1us)
  expect rig.host.search_count() == 0

  _ = rig.wait(5s)
  expect rig.send(ip(3), 0) == [who_has(3)] and rig.host.search_count() == 1
  rig.end_claim(:released)
  expect rig.host.search_count() == 0
}

test "neither a recheck nor the broadcast after it is a search" {
  var rig = Rig.with_confirmed([2])
  _ = rig.wait(30s)
  expect rig.send(ip(2), 1).has(recheck(2)) and rig.host.search_count() == 0
  expect rig.wait(each(3s, 4s)).has(who_has(2)) and rig.send(ip(2), 2) == []
  expect rig.status(2) == :unresolved and rig.host.search_count() == 0
}

test "a search that's answered is refunded, and one that fails isn't" {
  var rig = Rig.ready(limited(2, 1h))
  for n in 100..200 {
    expect rig.send(ip(n), n) == [who_has(n)] and rig.wait(2ms) == []
    expect rig.hear(reply(mac(n), ip(n))) == [:packet(mac(n), n)] and rig.wait(8ms) == []
  }

  _ = rig.wait_until(30s)
  for n in [2, 3] { expect rig.send(ip(n), n) == [who_has(n)] }
  expect rig.send(ip(4), 4) == [:dropped(ip(4), 4, :rate_limited)]
  _ = rig.wait_until(32s)
  expect rig.wait_exactly(1s) == [
    :dropped(ip(2), 2, :unreachable),
    :notice(:neighbor_failed(ip(2))),
    :dropped(ip(3), 3, :unreachable),
    :notice(:neighbor_failed(ip(3))),
  ]
  expect rig.wait_until(34s) == [] and rig.send(ip(2), 5) == [:dropped(ip(2), 5, :unreachable)]
  expect rig.wait_until(38s) == [] and rig.send(ip(2), 6) == [:dropped(ip(2), 6, :rate_limited)]
}

test "a known neighbor's inquiries aren't limited, and earn no refund" {
  var rig = Rig.with_stale([gateway], limited(1, 1h))
  expect rig.send(ip(gateway), 1) == [:packet(mac(gateway), 1), recheck(gateway)]
  for _ in 0..2 { expect rig.wait_exactly(1s) == [recheck(gateway)] }
  expect rig.wait_until(62.5s) == [] and rig.send(ip(2), 2) == [who_has(2)]
  expect rig.wait_exactly(500ms) == [who_has(gateway)]
  expect rig.status(2) == :unresolved and rig.host.search_count() == 1
  expect rig.wait_until(63.1s) == [] and rig.send(ip(gateway), 3) == []
  expect rig.wait_until(63.2s) == []
  expect rig.hear(reply(mac(rival), ip(gateway))) == [:packet(mac(rival), 3)]
  expect rig.wait_until(63.3s) == [] and rig.send(ip(3), 4) == [:dropped(ip(3), 4, :rate_limited)]
}

test "a change of address gives nothing back, and doesn't hold up the refill" {
  var rig = Rig.ready(limited(1, 1m))
  expect rig.send(ip(2), 1) == [who_has(2)]
  expect rig.hear(announcement(mac(rival), ip(1))) == defense_of(1)
  rig.end_claim(each(Ending.all))
  _ = rig.claim_address(1)
  _ = rig.wait(1m - 1us)
  expect rig.send(ip(2), 2) == [:dropped(ip(2), 2, :rate_limited)]
  expect rig.wait(1us) == [] and rig.send(ip(2), 3) == [who_has(2)]
}

test "a new search replaces the one that was opened first, which is never reported as failed" {
  var rig = Rig.ready(limited(2, 0s))
  expect rig.send(ip(2), 1) == [who_has(2)] and rig.send(ip(2), 2) == []
  expect rig.wait_until(20.5s) == [] and rig.send(ip(3), 3) == [who_has(3)]
  expect rig.wait_until(21.2s) == [who_has(2)]
  expect rig.send(ip(4), 4)
    == [:dropped(ip(2), 1, :crowded_out), :dropped(ip(2), 2, :crowded_out), who_has(4)]
  expect rig.host.search_count() == 2
  expect rig.wait_until(21.3s) == [] and rig.hear(reply(mac(2), ip(2))) == []
  expect rig.status(2) is none

  expect rig.wait_until(23.2s) == [who_has(3), who_has(4), who_has(3), who_has(4)]
  for (n, time) in [(3, 300ms), (4, 700ms)] {
    expect rig.wait_exactly(time)
      == [:dropped(ip(n), n, :unreachable), :notice(:neighbor_failed(ip(n)))]
  }

  expect rig.wait(1h) == []
}

test "no search gives way to one that can't be paid for" {
  var rig = Rig.ready(limited(2, 1s))
  expect rig.send(ip(2), 1) == [who_has(2)] and rig.send(ip(3), 2) == [who_has(3)]
  expect rig.send(ip(4), 3) == [:dropped(ip(4), 3, :rate_limited)]
  expect rig.send(ip(2), 4) == [] and rig.host.parked_count() == 3
  expect rig.wait(1s - 1us) == [] and rig.send(ip(4), 5) == [:dropped(ip(4), 5, :rate_limited)]
  expect rig.wait(1us) == [who_has(2), who_has(3)]
  expect rig.send(ip(4), 6)
    == [:dropped(ip(2), 1, :crowded_out), :dropped(ip(2), 4, :crowded_out), who_has(4)]
}

test "an address that was crowded out can be asked for again at once" {
  var rig = Rig.ready(limited(1, 0s))
  _ = rig.send(ip(2), 1)
  expect rig.send(ip(3), 2) == [:dropped(ip(2), 1, :crowded_out), who_has(3)]
  expect rig.send(ip(2), 3) == [:dropped(ip(3), 2, :crowded_out), who_has(2)]
}

test "when every entry is an open inquiry, a search gives way and a recheck doesn't" {
  var rig = Rig.with_stale([gateway], Settings { ..limited(8, 0s), max_neighbors: 2 })
  expect rig.send(ip(gateway), 1) == [:packet(mac(gateway), 1), recheck(gateway)]
  expect rig.send(ip(2), 2) == [who_has(2)]
  expect rig.send(ip(3), 3) == [:dropped(ip(2), 2, :crowded_out), who_has(3)]
}

test "with no search to replace, the packet is dropped at no cost" {
  settings = Settings { ..limited(8, each(0s, 1h)), max_neighbors: 2 }
  var rig = Rig.with_stale([gateway, 2], settings)
  for n in [gateway, 2] {
    expect rig.send(ip(n), n) == [:packet(mac(n), n), recheck(n)]
  }

  for _ in 0..10 {
    expect rig.send(ip(3), 3) == [:dropped(ip(3), 3, :too_many_inquiries)]
  }

  expect rig.hear(reply(mac(2), ip(2))) == [] and rig.send(ip(3), 4) == [who_has(3)]
}

test "with a limit, searches that hold half of a full store lose their own packets" {
  var rig = Rig.with_stale([gateway], Settings { ..limited(8, 0s), max_parked: 4 })
  expect rig.send(ip(gateway), 0) == [:packet(mac(gateway), 0), recheck(gateway)]
  expect rig.wait_until(63.1s).last() == who_has(gateway) and rig.send(ip(gateway), 1) == []
  for n in 2..=4 { expect rig.send(ip(n), n) == [who_has(n)] }
  expect rig.send(ip(5), 5) == [who_has(5), :dropped(ip(2), 2, :store_full)]
  expect rig.send(ip(gateway), 6) == [:dropped(ip(3), 3, :store_full)]
  expect rig.host.search_count() == 4 and rig.wait_until(63.2s) == []
  expect rig.hear(reply(mac(gateway), ip(gateway)))
    == [:packet(mac(gateway), 1), :packet(mac(gateway), 6)]
}

test "with no limit, a search's packet pushes out a known neighbor's older one" {
  var rig = Rig.with_stale([gateway], Settings { max_parked: 4 })
  _ = rig.send(ip(gateway), 0)
  _ = rig.wait(3s)
  for n in [gateway, 2, 3, 4] { _ = rig.send(ip(n), n) }
  expect rig.send(ip(5), 5) == [who_has(5), :dropped(ip(gateway), gateway, :store_full)]
}

test "a forgotten neighbor is searched for, and its new owner is no rival" {
  var rig = Rig.with_confirmed([gateway, 3])
  expect rig.wait_until(25s) == [] and rig.forget(ip(gateway)) == []
  expect rig.status(gateway) is none and rig.status(3) == :confirmed(mac(3))
  expect rig.wait_until(25.1s) == [] and rig.send(ip(gateway), 1) == [who_has(gateway)]
  expect rig.host.parked_count() == 1 and rig.host.search_count() == 1
  expect rig.wait_until(25.2s) == []
  expect rig.hear(reply(mac(rival), ip(gateway))) == [:packet(mac(rival), 1)]
  expect rig.status(gateway) == :confirmed(mac(rival)) and rig.wait(1h) == []
}

test "forgetting a neighbor ends its recheck, and a late reply is ignored" {
  var rig = Rig.with_stale([gateway])
  expect rig.send(ip(gateway), 1) == [:packet(mac(gateway), 1), recheck(gateway)]
  expect rig.wait_until(60.5s) == [] and rig.forget(ip(gateway)) == []
  expect rig.host.next_deadline() is none
  expect rig.wait_until(60.6s) == [] and rig.hear(reply(mac(gateway), ip(gateway))) == []
  expect rig.status(gateway) is none and rig.wait(1h) == [] and rig.tick() == []
}

test "a failed neighbor that's forgotten gets a whole new search at once" {
  var rig = Rig.with_confirmed([gateway])
  expect rig.send(ip(2), 1) == [who_has(2)]
  expect rig.wait_until(23s).has(:dropped(ip(2), 1, :unreachable))
  expect rig.wait_until(24s) == [] and rig.forget(ip(2)) == []
  expect rig.send(ip(2), 2) == [who_has(2)]
  for _ in 0..2 { expect rig.wait_exactly(1s) == [who_has(2)] }
  expect rig.wait_exactly(1s)
    == [:dropped(ip(2), 2, :unreachable), :notice(:neighbor_failed(ip(2)))]
}

test "forgetting an address that's no neighbor's does nothing" {
  var rig = Rig.with_confirmed([gateway])
  _ = rig.wait_until(21s)
  for address in [ip(2), ip(1), Ip(0), Ip(0xffff_ffff), Ip(0xe000_0001)] {
    expect rig.forget(address) == []
    expect rig.host.standing() == :using(ip(1)) and rig.status(gateway) == :confirmed(mac(gateway))
  }
}

test "forgetting the address that a host wants changes no probe, nor the time of its win" {
  var rig = Rig.probing(), twin = Rig.probing()
  while twin.host.next_deadline() is some(due) {
    expect rig.forget(ip(1)) == [] and rig.view() == twin.view()
    time = due - at(twin.now)
    expect rig.wait_exactly(time) == twin.wait(time)
  }

  expect rig.host.standing() == :using(ip(1))
}

test "a host with no address has nothing to forget" {
  var rig = Rig.with_every_status()
  rig.end_claim(:released)
  before = rig.view()
  expect rig.forget(ip(each(1..=6))) == [] and rig.view() == before
}

test "a forgotten neighbor's entry is free for another" {
  var rig = Rig.with_confirmed([gateway], Settings { max_neighbors: 2 })
  expect rig.wait_until(21s) == [] and rig.send(ip(3), 1) == [who_has(3)]
  expect rig.hear(reply(mac(3), ip(3))) == [:packet(mac(3), 1)]
  expect rig.wait_until(22s) == [] and rig.forget(ip(3)) == []
  expect rig.send(ip(2), 2) == [who_has(2)] and rig.host.parked_count() == 1
  expect rig.status(gateway) == :confirmed(mac(gateway))
}

test "a forgotten neighbor's search has to be paid for, like any other" {
  var rig = Rig.with_confirmed([gateway], limited(1, 1h))
  expect rig.wait_until(21s) == [] and rig.send(ip(2), 1) == [who_has(2)]
  expect rig.wait_until(21.5s) == [] and rig.forget(ip(gateway)) == []
  expect rig.send(ip(gateway), 2) == [:dropped(ip(gateway), 2, :rate_limited)]
  expect rig.host.search_count() == 1
  for time in [500ms, 1s] { expect rig.wait_exactly(time) == [who_has(2)] }
  expect rig.wait_exactly(1s)
    == [:dropped(ip(2), 1, :unreachable), :notice(:neighbor_failed(ip(2)))]
}

test "forgetting a search neither spends nor refunds, even if its answer then comes" {
  var rig = Rig.ready(limited(2, 1h))
  for packet in 0..2 {
    expect rig.send(ip(2), packet) == [who_has(2)]
    expect rig.forget(ip(2)) == [:dropped(ip(2), packet, :forgotten)]
    expect rig.host.search_count() == 0 and rig.hear(reply(mac(2), ip(2))) == []
  }

  expect rig.send(ip(2), 2) == [:dropped(ip(2), 2, :rate_limited)]
}

test "a forgotten neighbor's packets are dropped in order, and never go to its entry's next user" {
  var rig = Rig.with_stale([gateway], Settings { max_neighbors: 2 })
  _ = rig.send(ip(gateway), 0)
  _ = rig.wait(each(3s, 11s))  // The packets wait after a failed recheck, or after a failure.
  if each(false, true) { expect rig.forget(ip(gateway)) == [] }  // Or else for a search.
  for packet, n in [gateway, 2, gateway] { _ = rig.send(ip(n), packet) }
  expect rig.forget(ip(gateway))
    == [:dropped(ip(gateway), 0, :forgotten), :dropped(ip(gateway), 2, :forgotten)]
  expect rig.forget(ip(gateway)) == [] and rig.send(ip(3), 3) == [who_has(3)]
  expect rig.hear(reply(mac(3), ip(3))) == [:packet(mac(3), 3)]
  expect rig.hear(reply(mac(2), ip(2))) == [:packet(mac(2), 1)] and rig.wait(1h) == []
}

test "a late reply is ignored too if the neighbor's failure had lapsed when it was forgotten" {
  var rig = Rig.ready()
  _ = rig.send(ip(2), 1)
  _ = rig.wait(8s)
  expect rig.status(2) is none and rig.forget(ip(2)) == []
  expect rig.hear(reply(mac(2), ip(2))) == [] and rig.status(2) is none
}

test "whoever claims a forgotten address first gets its traffic" {
  var rig = Rig.with_confirmed([2])
  _ = rig.forget(ip(2))
  first = mac(each(2, 66))  // The old owner, or a liar.
  expect rig.send(ip(2), 1) == [who_has(2)] and rig.hear(reply(first, ip(2))) == [:packet(first, 1)]
  expect rig.hear(reply(mac(rival), ip(2))).has(:notice(:duplicate_claim(ip(2), first, mac(rival))))
  expect rig.send(ip(2), 2) == [:packet(first, 2)]
}

test "a rival that comes back is only reported, and the next packet starts the recheck" {
  var rig = Rig.with_confirmed([gateway])
  (message, duplicate) =
    (announcement(mac(rival), ip(gateway)), duplicate_of(gateway, gateway, rival))
  expect rig.wait_until(21s) == [] and rig.hear(message) == [duplicate, recheck(gateway)]
  expect rig.wait_until(21.1s) == [] and rig.hear(reply(mac(gateway), ip(gateway))) == []
  expect rig.status(gateway) == :confirmed(mac(gateway))
  for time in [22s, 23s] {
    expect rig.wait_until(time) == [] and rig.hear(message) == [duplicate]
    expect rig.status(gateway) == :stale(mac(gateway)) and rig.host.next_deadline() is none
  }

  expect rig.wait_until(24s) == []
  expect rig.send(ip(gateway), 1) == [:packet(mac(gateway), 1), recheck(gateway)]
  for _ in 0..2 { expect rig.wait_exactly(1s) == [recheck(gateway)] }
  expect rig.wait_exactly(1s) == [who_has(gateway)]
  expect rig.wait_until(27.1s) == [] and rig.hear(reply(mac(rival), ip(gateway))) == []
  expect rig.status(gateway) == :confirmed(mac(rival))

  // A packet started that recheck, so a rival can start another.
  expect rig.hear(announcement(mac(gateway), ip(gateway))) == [
    duplicate_of(gateway, rival, gateway),
    unicast(mac(rival), request(mac(1), ip(1), ip(gateway))),
  ]
}

test "nor does a rival start a recheck of the owner that the broadcast after a rival's found" {
  var rig = Rig.with_confirmed([gateway])
  expect rig.hear(announcement(mac(rival), ip(gateway))).has(recheck(gateway))
  expect rig.wait(each(3s, 5s)).has(who_has(gateway))
  expect rig.hear(reply(mac(rival), ip(gateway))) == []
    and rig.status(gateway) == :confirmed(mac(rival))
  expect rig.hear(reply(mac(gateway), ip(gateway))) == [duplicate_of(gateway, rival, gateway)]
  expect rig.status(gateway) == :stale(mac(rival)) and rig.host.next_deadline() is none
}

test "a known neighbor that fails is asked for again at no cost, until it's forgotten" {
  var rig = Rig.with_confirmed([gateway], limited(1, 1h))
  failure = Output<Int>.notice(:neighbor_failed(ip(gateway)))
  expect rig.wait_until(21s) == [] and rig.send(ip(2), 1) == [who_has(2)]
  _ = rig.wait_until(60s)
  expect rig.send(ip(gateway), 2) == [:packet(mac(gateway), 2), recheck(gateway)]
  _ = rig.wait_until(65s)
  expect rig.wait_exactly(1s) == [failure] and rig.wait_until(70s) == []
  expect rig.send(ip(gateway), 3) == [:dropped(ip(gateway), 3, :unreachable)]

  expect rig.wait_until(71s) == [] and rig.status(gateway) is none
  expect rig.send(ip(gateway), 4) == [who_has(gateway)] and rig.host.search_count() == 0
  expect rig.wait_until(73s) == [who_has(gateway), who_has(gateway)]
  expect rig.wait_exactly(1s) == [:dropped(ip(gateway), 4, :unreachable), failure]
  expect rig.wait_until(79s) == []
  expect rig.send(ip(gateway), 5) == [who_has(gateway)] and rig.host.search_count() == 0

  expect rig.forget(ip(gateway)) == [:dropped(ip(gateway), 5, :forgotten)]
  expect rig.send(ip(gateway), 6) == [:dropped(ip(gateway), 6, :rate_limited)]
}

test "a full directory forgets an address whose search failed before a known neighbor that did" {
  var rig = Rig.with_failed_gateway(Settings { ..limited(1, 0s), max_neighbors: 2 })
  expect rig.wait_until(67s) == [] and rig.send(ip(2), 1) == [who_has(2)]
  expect rig.wait_until(70s).last() == :notice(:neighbor_failed(ip(2)))
  expect rig.wait_until(71s) == [] and rig.send(ip(3), 2) == [who_has(3)]
  expect rig.status(2) is none
  expect rig.wait_until(72s) == [who_has(3)] and rig.send(ip(gateway), 3) == [who_has(gateway)]
  expect rig.status(3) == :unresolved and rig.host.search_count() == 1
  expect rig.host.parked_count() == 2
}

test "a failed neighbor is no longer known once it's forgotten, pushed out or the address changes" {
  var rig = Rig.with_failed_gateway(Settings { max_neighbors: 1 })
  _ = rig.wait(each(0s, 1h))
  match each(0..3) {
    0 => expect rig.forget(ip(gateway)) == []
    1 => {
      expect rig.send(ip(2), 1) == [who_has(2)]
      _ = rig.wait(3s)
    }
    else => expect rig.claim_address(1) == [] and rig.wait(10s).has(:notice(:address_won(ip(1))))
  }

  expect rig.send(ip(gateway), 2) == [who_has(gateway)] and rig.host.search_count() == 1
}

test "a known neighbor that's found after a failure earns no refund" {
  var rig = Rig.with_failed_gateway(limited(1, 1h))
  expect rig.wait(5s) == [] and rig.send(ip(2), 1) == [who_has(2)]
  expect rig.send(ip(gateway), 2) == [who_has(gateway)]
  expect rig.hear(reply(mac(rival), ip(gateway))) == [:packet(mac(rival), 2)]
  expect rig.send(ip(3), 3) == [:dropped(ip(3), 3, :rate_limited)]
}

test "a forgotten neighbor's late reply is ignored, even after a search for it has failed" {
  var rig = Rig.with_stale([gateway])
  expect rig.send(ip(gateway), 1) == [:packet(mac(gateway), 1), recheck(gateway)]
  expect rig.forget(ip(gateway)) == [] and rig.send(ip(gateway), 2) == [who_has(gateway)]
  expect rig.wait_until(63s).last() == :notice(:neighbor_failed(ip(gateway)))
  expect rig.wait_until(69s) == [] and rig.hear(reply(mac(gateway), ip(gateway))) == []
  expect rig.status(gateway) is none
  expect rig.send(ip(gateway), 3) == [who_has(gateway)] and rig.host.search_count() == 1
}

test "once a failure has lapsed, only a request for this host gives the address a status" {
  var rig = Rig.with_failed_search()
  expect rig.wait_until(each(3620s, 28s)) == [] and rig.hear(announcement(mac(2), ip(2))) == []
  expect rig.status(2) is none
  expect rig.wait(1s) == [] and rig.hear(request(mac(2), ip(2), ip(1))) == [answer_to(2)]
  expect rig.status(2) == :stale(mac(2))
}

test "until then, any message makes it stale" {
  var rig = Rig.with_failed_search()
  expect rig.wait_until(each(27s, 28s - 1us)) == [] and rig.hear(announcement(mac(2), ip(2))) == []
  expect rig.status(2) == :stale(mac(2))
}

test "a known neighbor whose failure has lapsed is heard as a stranger, and stays known" {
  var rig = Rig.with_failed_gateway()
  message = each(announcement(mac(gateway), ip(gateway)), reply(mac(gateway), ip(gateway)))
  expect rig.wait(5s) == [] and rig.hear(message) == [] and rig.status(gateway) is none
  if each(true, false) {
    expect rig.send(ip(gateway), 1) == [who_has(gateway)] and rig.host.search_count() == 0
  } else {
    expect rig.hear(request(mac(gateway), ip(gateway), ip(1))) == [answer_to(gateway)]
    expect rig.status(gateway) == :stale(mac(gateway))
  }
}

// README.md gives these times.
test "a dead owner gets packets for 3 s after a rival is heard, or else after it goes stale" {
  var rig = Rig.with_confirmed([gateway])
  _ = rig.wait_until(21s)
  is_announced = each(true, false)
  if is_announced { _ = rig.hear(announcement(mac(rival), ip(gateway))) }
  while rig.now < 1m and rig.send(ip(gateway), 1).has(:packet(mac(gateway), 1)) {
    _ = rig.wait(10ms)
  }

  expect rig.now == if is_announced { 24s } else { 53s }
  expect rig.hear(reply(mac(rival), ip(gateway))) == [:packet(mac(rival), 1)]
}
