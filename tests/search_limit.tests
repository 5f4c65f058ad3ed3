// What a search costs under a `search_limit`, and what gives way to it.
import ../helpers { announcement, reply }
import ../neighbors { Settings }
import ../test/common { ip, mac }
import ./rig { Ending, Rig, defense_of, gateway, limited, recheck, rival, who_has }

test "a search that's answered is refunded, and one that fails isn't" {
  var rig = Rig.ready(limited(2, 1h))
  for n in 100..200 {
    expect rig.send(ip(n), n) == [who_has(n)] and rig.wait(2ms) == []
    expect rig.hear(reply(mac(n), ip(n))) == [:packet(mac(n), n)] and rig.wait(8ms) == []
  }

  _ = rig.wait_until(30s)
  for n in [2, 3] { expect rig.send(ip(n), n) == [who_has(n)] }
  expect rig.send(ip(4), 4) == [:dropped(ip(4), 4, :rate_limited)]
  _ = rig.wait_until(32s)
  expect rig.wait_exactly(1s) == [
    :dropped(ip(2), 2, :unreachable),
    :notice(:neighbor_failed(ip(2))),
    :dropped(ip(3), 3, :unreachable),
    :notice(:neighbor_failed(ip(3))),
  ]
  expect rig.wait_until(34s) == [] and rig.send(ip(2), 5) == [:dropped(ip(2), 5, :unreachable)]
  expect rig.wait_until(38s) == [] and rig.send(ip(2), 6) == [:dropped(ip(2), 6, :rate_limited)]
}

test "a change of address refunds no search, and doesn't hold up the allowance's refill" {
  var rig = Rig.ready(limited(1, 1m))
  expect rig.send(ip(2), 1) == [who_has(2)]
  expect rig.hear(announcement(mac(rival), ip(1))) == defense_of(1)
  rig.end_claim(each(Ending.all))
  _ = rig.claim_address(1)
  _ = rig.wait(1m - 1us)
  expect rig.send(ip(2), 2) == [:dropped(ip(2), 2, :rate_limited)]
  expect rig.wait(1us) == [] and rig.send(ip(2), 3) == [who_has(2)]
}

test "a known neighbor's inquiries aren't limited, and earn no refund" {
  var rig = Rig.with_stale([gateway], limited(1, 1h))
  expect rig.send(ip(gateway), 1) == [:packet(mac(gateway), 1), recheck(gateway)]
  for _ in 0..2 { expect rig.wait_exactly(1s) == [recheck(gateway)] }
  expect rig.wait_until(62.5s) == [] and rig.send(ip(2), 2) == [who_has(2)]
  expect rig.wait_exactly(500ms) == [who_has(gateway)]
  expect rig.status(2) == :unresolved and rig.host.search_count() == 1
  expect rig.wait_until(63.1s) == [] and rig.send(ip(gateway), 3) == []
  expect rig.wait_until(63.2s) == []
  expect rig.hear(reply(mac(rival), ip(gateway))) == [:packet(mac(rival), 3)]
  expect rig.wait_until(63.3s) == [] and rig.send(ip(3), 4) == [:dropped(ip(3), 4, :rate_limited)]
}

test "a known neighbor that's found after a failure earns no refund" {
  var rig = Rig.with_failed_gateway(limited(1, 1h))
  expect rig.wait(5s) == [] and rig.send(ip(2), 1) == [who_has(2)]
  expect rig.send(ip(gateway), 2) == [who_has(gateway)]
  expect rig.hear(reply(mac(rival), ip(gateway))) == [:packet(mac(rival), 2)]
  expect rig.send(ip(3), 3) == [:dropped(ip(3), 3, :rate_limited)]
}

test "a new search replaces the one that was opened first, which is never reported as failed" {
  var rig = Rig.ready(limited(2, 0s))
  expect rig.send(ip(2), 1) == [who_has(2)] and rig.send(ip(2), 2) == []
  expect rig.wait_until(20.5s) == [] and rig.send(ip(3), 3) == [who_has(3)]
  expect rig.wait_until(21.2s) == [who_has(2)]
  expect rig.send(ip(4), 4)
    == [:dropped(ip(2), 1, :crowded_out), :dropped(ip(2), 2, :crowded_out), who_has(4)]
  expect rig.host.search_count() == 2
  expect rig.wait_until(21.3s) == [] and rig.hear(reply(mac(2), ip(2))) == []
  expect rig.status(2) is none

  expect rig.wait_until(23.2s) == [who_has(3), who_has(4), who_has(3), who_has(4)]
  for (n, time) in [(3, 300ms), (4, 700ms)] {
    expect rig.wait_exactly(time)
      == [:dropped(ip(n), n, :unreachable), :notice(:neighbor_failed(ip(n)))]
  }

  expect rig.wait(1h) == []
}

test "no search gives way to one that can't be paid for" {
  var rig = Rig.ready(limited(2, 1s))
  expect rig.send(ip(2), 1) == [who_has(2)] and rig.send(ip(3), 2) == [who_has(3)]
  expect rig.send(ip(4), 3) == [:dropped(ip(4), 3, :rate_limited)]
  expect rig.send(ip(2), 4) == [] and rig.host.parked_count() == 3
  expect rig.wait(1s - 1us) == [] and rig.send(ip(4), 5) == [:dropped(ip(4), 5, :rate_limited)]
  expect rig.wait(1us) == [who_has(2), who_has(3)]
  expect rig.send(ip(4), 6)
    == [:dropped(ip(2), 1, :crowded_out), :dropped(ip(2), 4, :crowded_out), who_has(4)]
}

test "an address that was crowded out can be asked for again at once" {
  var rig = Rig.ready(limited(1, 0s))
  _ = rig.send(ip(2), 1)
  expect rig.send(ip(3), 2) == [:dropped(ip(2), 1, :crowded_out), who_has(3)]
  expect rig.send(ip(2), 3) == [:dropped(ip(3), 2, :crowded_out), who_has(2)]
}

test "when every entry is an open inquiry, a search gives way and a recheck doesn't" {
  var rig = Rig.with_stale([gateway], Settings { ..limited(8, 0s), max_neighbors: 2 })
  expect rig.send(ip(gateway), 1) == [:packet(mac(gateway), 1), recheck(gateway)]
  expect rig.send(ip(2), 2) == [who_has(2)]
  expect rig.send(ip(3), 3) == [:dropped(ip(2), 2, :crowded_out), who_has(3)]
}

test "a packet that finds no room and no search to replace is dropped at no cost" {
  settings = Settings { ..limited(8, each(0s, 1h)), max_neighbors: 2 }
  var rig = Rig.with_stale([gateway, 2], settings)
  for n in [gateway, 2] {
    expect rig.send(ip(n), n) == [:packet(mac(n), n), recheck(n)]
  }

  for _ in 0..10 {
    expect rig.send(ip(3), 3) == [:dropped(ip(3), 3, :too_many_inquiries)]
  }

  expect rig.hear(reply(mac(2), ip(2))) == [] and rig.send(ip(3), 4) == [who_has(3)]
}

test "with a limit, searches that hold half of a full store lose their own packets" {
  var rig = Rig.with_stale([gateway], Settings { ..limited(8, 0s), max_parked: 4 })
  expect rig.send(ip(gateway), 0) == [:packet(mac(gateway), 0), recheck(gateway)]
  expect rig.wait_until(63.1s).last() == who_has(gateway) and rig.send(ip(gateway), 1) == []
  for n in 2..=4 { expect rig.send(ip(n), n) == [who_has(n)] }
  expect rig.send(ip(5), 5) == [who_has(5), :dropped(ip(2), 2, :store_full)]
  expect rig.send(ip(gateway), 6) == [:dropped(ip(3), 3, :store_full)]
  expect rig.host.search_count() == 4 and rig.wait_until(63.2s) == []
  expect rig.hear(reply(mac(gateway), ip(gateway)))
    == [:packet(mac(gateway), 1), :packet(mac(gateway), 6)]
}
