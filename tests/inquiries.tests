// How a host finds a neighbor, and which of its inquiries are searches.
import ../helpers { announcement, probe, reply, request }
import ../neighbors { Ip, Mac, Settings }
import ../test/common { ip, mac }
import ./rig { Rig, recheck, who_has }

test "packets share one inquiry, and go out in order when it's answered" {
  var rig = Rig.ready()
  expect rig.status(2) is none
  expect rig.send(ip(2), 1) == [who_has(2)]
  expect rig.send(ip(3), 2) == [who_has(3)]
  expect rig.send(ip(2), 3) == [] and rig.status(2) == :unresolved
  expect rig.hear(reply(mac(2), ip(2))) == [:packet(mac(2), 1), :packet(mac(2), 3)]
  expect rig.status(2) == :confirmed(mac(2)) and rig.host.parked_count() == 1
  expect rig.send(ip(2), 4) == [:packet(mac(2), 4)]
}

test "an inquiry asks as many questions as the settings say, and as far apart" {
  (tries, retry_interval) = (each(1, 2, 4, 5, 300), each(100ms, 1s, 1h))
  var rig = Rig.ready(Settings { tries, retry_interval })
  expect rig.send(ip(2), 1) == [who_has(2)]
  for _ in 1..tries { expect rig.wait_exactly(retry_interval) == [who_has(2)] }
  expect rig.wait_exactly(retry_interval)
    == [:dropped(ip(2), 1, :unreachable), :notice(:neighbor_failed(ip(2)))]
}

test "a neighbor's own message releases its packets, but doesn't confirm it" {
  var rig = Rig.ready()
  _ = rig.send(ip(2), 1)
  expect rig.hear(announcement(mac(2), ip(2))) == [:packet(mac(2), 1)]
  expect rig.status(2) == :stale(mac(2))
}

test "a stranger only gets an entry by asking for this host" {
  var rig = Rig.ready()
  _ = rig.hear(each(reply(mac(2), ip(2)), announcement(mac(2), ip(2)), probe(mac(2), ip(1))))
  expect rig.status(2) is none
  _ = rig.hear(request(mac(2), ip(2), ip(1)))
  expect rig.status(2) == :stale(mac(2))
}

test "a packet for a group, for 0.0.0.0 or for the host itself opens no inquiry" {
  var rig = Rig.ready()
  expect rig.send(Ip(0xffff_ffff), 1) == [:packet(Mac.broadcast(), 1)]
  to = each(Ip(0), ip(1))
  expect rig.send(to, 2) == [:dropped(to, 2, :not_a_neighbor)]
}

test "a search is counted until it's answered or fails, or the host gives up its address" {
  var rig = Rig.ready()
  for n in [2, 3, 3, 4] { _ = rig.send(ip(n), 0) }
  expect rig.host.search_count() == 3
  _ = rig.hear(each(reply(mac(2), ip(2)), announcement(mac(2), ip(2))))
  _ = rig.wait(3s - 1us)
  expect rig.host.search_count() == 2
  _ = rig.wait(1us)
  expect rig.host.search_count() == 0

  _ = rig.wait(5s)
  expect rig.send(ip(3), 0) == [who_has(3)] and rig.host.search_count() == 1
  rig.end_claim(:released)
  expect rig.host.search_count() == 0
}

test "neither a recheck nor the broadcast after it is a search" {
  var rig = Rig.with_confirmed([2])
  _ = rig.wait(30s)
  expect rig.send(ip(2), 1).has(recheck(2)) and rig.host.search_count() == 0
  expect rig.wait(each(3s, 4s)).has(who_has(2)) and rig.send(ip(2), 2) == []
  expect rig.status(2) == :unresolved and rig.host.search_count() == 0
}
