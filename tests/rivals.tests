// What a host does when a rival claims a neighbor's address.
import ../arp { Message }
import ../helpers { announcement, reply, request }
import ../neighbors { Output, Settings }
import ../test/common { ip, mac }
import ./rig { Rig, duplicate_of, gateway, recheck, rival, unicast, who_has }

test "a second claim on a confirmed neighbor is reported, and the owner keeps its traffic" {
  var rig = Rig.with_confirmed([2])
  message = each(reply(mac(rival), ip(2)), announcement(mac(rival), ip(2)))
  duplicate = Output<Int>.notice(:duplicate_claim(ip(2), mac(2), mac(rival)))
  expect rig.hear(message) == [duplicate, recheck(2)]
  expect rig.hear(message) == [duplicate]
  expect rig.send(ip(2), 1) == [:packet(mac(2), 1)]
  expect rig.hear(reply(mac(2), ip(2))) == [] and rig.status(2) == :confirmed(mac(2))
}

test "a stale entry follows its address to a new owner" {
  var rig = Rig.with_confirmed([2])
  _ = rig.wait(30s)
  expect rig.hear(announcement(mac(rival), ip(2)))
    == [:notice(:neighbor_moved(ip(2), mac(2), mac(rival)))]
  expect rig.status(2) == :stale(mac(rival))
}

test "a rival's reply to this host leaves a stale owner in place, but one to a third host doesn't" {
  var rig = Rig.with_stale([gateway])
  message = reply(mac(rival), ip(gateway))
  expect rig.hear(message) == [duplicate_of(gateway, gateway, rival)]
  expect rig.status(gateway) == :stale(mac(gateway)) and rig.wait_until(61s) == []
  expect rig.hear(Message { ..message, target_ip: ip(3) })
    == [:notice(:neighbor_moved(ip(gateway), mac(gateway), mac(rival)))]
  expect rig.status(gateway) == :stale(mac(rival))
}

test "a rival that comes back is only reported, and the next packet starts the recheck" {
  var rig = Rig.with_confirmed([gateway])
  (message, duplicate) =
    (announcement(mac(rival), ip(gateway)), duplicate_of(gateway, gateway, rival))
  expect rig.wait_until(21s) == [] and rig.hear(message) == [duplicate, recheck(gateway)]
  expect rig.wait_until(21.1s) == [] and rig.hear(reply(mac(gateway), ip(gateway))) == []
  expect rig.status(gateway) == :confirmed(mac(gateway))
  for time in [22s, 23s] {
    expect rig.wait_until(time) == [] and rig.hear(message) == [duplicate]
    expect rig.status(gateway) == :stale(mac(gateway)) and rig.host.next_deadline() is none
  }

  expect rig.wait_until(24s) == []
  expect rig.send(ip(gateway), 1) == [:packet(mac(gateway), 1), recheck(gateway)]
  for _ in 0..2 { expect rig.wait_exactly(1s) == [recheck(gateway)] }
  expect rig.wait_exactly(1s) == [who_has(gateway)]
  expect rig.wait_until(27.1s) == [] and rig.hear(reply(mac(rival), ip(gateway))) == []
  expect rig.status(gateway) == :confirmed(mac(rival))

  // A packet started that recheck, so a rival can start another.
  expect rig.hear(announcement(mac(gateway), ip(gateway))) == [
    duplicate_of(gateway, rival, gateway),
    unicast(mac(rival), request(mac(1), ip(1), ip(gateway))),
  ]
}

test "an owner whose rival came back keeps its traffic, however long the next packet takes" {
  var rig = Rig.with_disputed_gateway()
  expect rig.wait_until(3600s) == [] and rig.hear(announcement(mac(gateway), ip(gateway))) == []
  expect rig.wait_until(3601s) == []
  expect rig.hear(announcement(mac(rival), ip(gateway))) == [duplicate_of(gateway, gateway, rival)]
  expect rig.wait_until(3602s) == []
  expect rig.send(ip(gateway), 1) == [:packet(mac(gateway), 1), recheck(gateway)]
}

test "a rival starts no recheck of an owner that the broadcast after a rival's recheck found" {
  var rig = Rig.with_confirmed([gateway])
  expect rig.hear(announcement(mac(rival), ip(gateway))).has(recheck(gateway))
  expect rig.wait(each(3s, 5s)).has(who_has(gateway))
  expect rig.hear(reply(mac(rival), ip(gateway))) == []
    and rig.status(gateway) == :confirmed(mac(rival))
  expect rig.hear(reply(mac(gateway), ip(gateway))) == [duplicate_of(gateway, rival, gateway)]
  expect rig.status(gateway) == :stale(mac(rival)) and rig.host.next_deadline() is none
}

test "a rival can start another recheck once a packet has found a neighbor that failed its last" {
  var rig = Rig.with_confirmed([gateway])
  message = announcement(mac(rival), ip(gateway))
  duplicate = duplicate_of(gateway, gateway, rival)
  expect rig.wait_until(21s) == [] and rig.hear(message) == [duplicate, recheck(gateway)]
  for _ in 0..2 { expect rig.wait_exactly(1s) == [recheck(gateway)] }
  for _ in 0..3 { expect rig.wait_exactly(1s) == [who_has(gateway)] }
  expect rig.wait_exactly(1s) == [:notice(:neighbor_failed(ip(gateway)))] and rig.now == 27s

  expect rig.wait_until(32s) == [] and rig.send(ip(gateway), 1) == [who_has(gateway)]
  expect rig.host.parked_count() == 1 and rig.host.search_count() == 0
  expect rig.wait_until(32.1s) == []
  expect rig.hear(reply(mac(gateway), ip(gateway))) == [:packet(mac(gateway), 1)]
  expect rig.wait_until(33s) == [] and rig.hear(message) == [duplicate, recheck(gateway)]
}

// README.md gives these times.
test "a dead owner gets packets for 3 s after a rival is heard, or else after it goes stale" {
  var rig = Rig.with_confirmed([gateway])
  _ = rig.wait_until(21s)
  is_announced = each(true, false)
  if is_announced { _ = rig.hear(announcement(mac(rival), ip(gateway))) }
  while rig.now < 1m and rig.send(ip(gateway), 1).has(:packet(mac(gateway), 1)) {
    _ = rig.wait(10ms)
  }

  expect rig.now == if is_announced { 24s } else { 53s }
  expect rig.hear(reply(mac(rival), ip(gateway))) == [:packet(mac(rival), 1)]
}

test "strangers that contradict each other don't crowd out the caller's packets" {
  var rig = Rig.ready(Settings { max_neighbors: 2 })
  for n in [10, 11] {
    _ = rig.hear(request(mac(n), ip(n), ip(1)))
    expect rig.hear(reply(mac(99), ip(n))).has(:notice(:duplicate_claim(ip(n), mac(n), mac(99))))
  }

  if each(false, true) { expect rig.wait(1h) == [] }
  expect rig.send(ip(2), 1) == [who_has(2)]
}
