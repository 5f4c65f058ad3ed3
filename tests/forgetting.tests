// What forgetting a neighbor does to it, and that it does no harm to the others.
import random
import ../helpers { at, reply }
import ../neighbors { Ip, Output, Settings }
import ../test/common { ip, mac }
import ./rig { Outputs, Rig, gateway, limited, recheck, rival, who_has }
import ./twins { Twins }

test "a forgotten neighbor is searched for, and its new owner is no rival" {
  var rig = Rig.with_confirmed([gateway, 3])
  expect rig.wait_until(25s) == [] and rig.forget(ip(gateway)) == []
  expect rig.status(gateway) is none and rig.status(3) == :confirmed(mac(3))
  expect rig.wait_until(25.1s) == [] and rig.send(ip(gateway), 1) == [who_has(gateway)]
  expect rig.host.parked_count() == 1 and rig.host.search_count() == 1
  expect rig.wait_until(25.2s) == []
  expect rig.hear(reply(mac(rival), ip(gateway))) == [:packet(mac(rival), 1)]
  expect rig.status(gateway) == :confirmed(mac(rival)) and rig.wait(1h) == []
}

test "whoever claims a forgotten address first gets its traffic" {
  var rig = Rig.with_confirmed([2])
  _ = rig.forget(ip(2))
  first = mac(each(2, 66))  // The old owner, or a liar.
  expect rig.send(ip(2), 1) == [who_has(2)] and rig.hear(reply(first, ip(2))) == [:packet(first, 1)]
  expect rig.hear(reply(mac(rival), ip(2))).has(:notice(:duplicate_claim(ip(2), first, mac(rival))))
  expect rig.send(ip(2), 2) == [:packet(first, 2)]
}

test "forgetting a neighbor ends its recheck, and a late reply is ignored" {
  var rig = Rig.with_stale([gateway])
  expect rig.send(ip(gateway), 1) == [:packet(mac(gateway), 1), recheck(gateway)]
  expect rig.wait_until(60.5s) == [] and rig.forget(ip(gateway)) == []
  expect rig.host.next_deadline() is none
  expect rig.wait_until(60.6s) == [] and rig.hear(reply(mac(gateway), ip(gateway))) == []
  expect rig.status(gateway) is none and rig.wait(1h) == [] and rig.tick() == []
}

test "a late reply is ignored if the neighbor was forgotten after its failure had lapsed" {
  var rig = Rig.ready()
  _ = rig.send(ip(2), 1)
  _ = rig.wait(8s)
  expect rig.status(2) is none and rig.forget(ip(2)) == []
  expect rig.hear(reply(mac(2), ip(2))) == [] and rig.status(2) is none
}

test "a forgotten neighbor's late reply is ignored, even after a search for it has failed" {
  var rig = Rig.with_stale([gateway])
  expect rig.send(ip(gateway), 1) == [:packet(mac(gateway), 1), recheck(gateway)]
  expect rig.forget(ip(gateway)) == [] and rig.send(ip(gateway), 2) == [who_has(gateway)]
  expect rig.wait_until(63s).last() == :notice(:neighbor_failed(ip(gateway)))
  expect rig.wait_until(69s) == [] and rig.hear(reply(mac(gateway), ip(gateway))) == []
  expect rig.status(gateway) is none
  expect rig.send(ip(gateway), 3) == [who_has(gateway)] and rig.host.search_count() == 1
}

test "a failed neighbor that's forgotten gets a whole new search at once" {
  var rig = Rig.with_confirmed([gateway])
  expect rig.send(ip(2), 1) == [who_has(2)]
  expect rig.wait_until(23s).has(:dropped(ip(2), 1, :unreachable))
  expect rig.wait_until(24s) == [] and rig.forget(ip(2)) == []
  expect rig.send(ip(2), 2) == [who_has(2)]
  for _ in 0..2 { expect rig.wait_exactly(1s) == [who_has(2)] }
  expect rig.wait_exactly(1s)
    == [:dropped(ip(2), 2, :unreachable), :notice(:neighbor_failed(ip(2)))]
}

test "a forgotten neighbor's packets are dropped in order, and never go to its entry's next user" {
  var rig = Rig.with_stale([gateway], Settings { max_neighbors: 2 })
  _ = rig.send(ip(gateway), 0)
  _ = rig.wait(each(3s, 11s))  // The packets wait after a failed recheck, or after a failure.
  if each(false, true) { expect rig.forget(ip(gateway)) == [] }  // Or else for a search.
  for packet, n in [gateway, 2, gateway] { _ = rig.send(ip(n), packet) }
  expect rig.forget(ip(gateway))
    == [:dropped(ip(gateway), 0, :forgotten), :dropped(ip(gateway), 2, :forgotten)]
  expect rig.forget(ip(gateway)) == [] and rig.send(ip(3), 3) == [who_has(3)]
  expect rig.hear(reply(mac(3), ip(3))) == [:packet(mac(3), 3)]
  expect rig.hear(reply(mac(2), ip(2))) == [:packet(mac(2), 1)] and rig.wait(1h) == []
}

test "a forgotten neighbor's entry is free for another" {
  var rig = Rig.with_confirmed([gateway], Settings { max_neighbors: 2 })
  expect rig.wait_until(21s) == [] and rig.send(ip(3), 1) == [who_has(3)]
  expect rig.hear(reply(mac(3), ip(3))) == [:packet(mac(3), 1)]
  expect rig.wait_until(22s) == [] and rig.forget(ip(3)) == []
  expect rig.send(ip(2), 2) == [who_has(2)] and rig.host.parked_count() == 1
  expect rig.status(gateway) == :confirmed(mac(gateway))
}

test "a forgotten neighbor's search has to be paid for, like any other" {
  var rig = Rig.with_confirmed([gateway], limited(1, 1h))
  expect rig.wait_until(21s) == [] and rig.send(ip(2), 1) == [who_has(2)]
  expect rig.wait_until(21.5s) == [] and rig.forget(ip(gateway)) == []
  expect rig.send(ip(gateway), 2) == [:dropped(ip(gateway), 2, :rate_limited)]
  expect rig.host.search_count() == 1
  for time in [500ms, 1s] { expect rig.wait_exactly(time) == [who_has(2)] }
  expect rig.wait_exactly(1s)
    == [:dropped(ip(2), 1, :unreachable), :notice(:neighbor_failed(ip(2)))]
}

test "forgetting a search neither spends nor refunds, even if its answer then comes" {
  var rig = Rig.ready(limited(2, 1h))
  for packet in 0..2 {
    expect rig.send(ip(2), packet) == [who_has(2)]
    expect rig.forget(ip(2)) == [:dropped(ip(2), packet, :forgotten)]
    expect rig.host.search_count() == 0 and rig.hear(reply(mac(2), ip(2))) == []
  }

  expect rig.send(ip(2), 2) == [:dropped(ip(2), 2, :rate_limited)]
}

test "forgetting an address that's no neighbor's does nothing" {
  var rig = Rig.with_confirmed([gateway])
  _ = rig.wait_until(21s)
  for address in [ip(2), ip(1), Ip(0), Ip(0xffff_ffff), Ip(0xe000_0001)] {
    expect rig.forget(address) == []
    expect rig.host.standing() == :using(ip(1)) and rig.status(gateway) == :confirmed(mac(gateway))
  }
}

test "forgetting the address that a host wants changes no probe, nor the time of its win" {
  var rig = Rig.probing(), twin = Rig.probing()
  while twin.host.next_deadline() is some(due) {
    expect rig.forget(ip(1)) == [] and rig.view() == twin.view()
    time = due - at(twin.now)
    expect rig.wait_exactly(time) == twin.wait(time)
  }

  expect rig.host.standing() == :using(ip(1))
}

test "a host with no address has nothing to forget" {
  var rig = Rig.with_every_status()
  rig.end_claim(:released)
  before = rig.view()
  expect rig.forget(ip(each(1..=6))) == [] and rig.view() == before
}

const last_neighbor = 7

// Each packet is its neighbor's number.
fn subject_of(out: Output<Int>) -> Ip {
  match out {
    :packet(_, n) | :dropped(_, n, _) => ip(n)
    :arp(_, bytes) => Ip(bytes.load_be32(24))
    :notice(:neighbor_failed(address) | :neighbor_moved(address, _, _)) => address
    :notice(:duplicate_claim(address, _, _)) => address
    :notice(notice) => panic("nobody wants the host's address: {notice}")
  }
}

test "forgetting a neighbor changes no other's status, questions or packets" (seed: u32) {
  // There's room for every neighbor and packet, so that they don't compete.
  settings = Settings { max_neighbors: 6, max_parked: 500, confirmed_for: 2s, failed_for: 1s }
  var twins = Twins.new([], settings), rng = random.new(seed)
  address = ip(rng.between(2, last_neighbor))
  for _ in 0..500 {
    n = rng.between(2, last_neighbor)
    (expected, outputs) = match rng.below(10) {
      0 => {
        drops = twins.disturbed.forget(address)
        expect drops.all(out => out is :dropped(to, _, _) and to == address)
        (Outputs(), drops)
      }
      1..=4 => twins.send(n, n)
      5 => twins.hear_any_claim(edit rng, n, 2)
      else => twins.tick_soon(edit rng)
    }

    expect outputs.filter(out => subject_of(out) != address)
      == expected.filter(out => subject_of(out) != address)
    for other in 2..=last_neighbor {
      expect ip(other) == address or twins.disturbed.status(other) == twins.calm.status(other)
    }
  }
}
