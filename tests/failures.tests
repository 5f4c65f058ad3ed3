// What a host does about a neighbor that hasn't answered, before and after the failure lapses.
import ../helpers { announcement, reply, request }
import ../neighbors { Output, Settings }
import ../test/common { ip, mac }
import ./rig { Rig, answer_to, gateway, limited, recheck, who_has }

test "a neighbor that doesn't answer fails, and is left alone for a while" {
  var rig = Rig.ready()
  _ = rig.send(ip(2), 1)
  expect rig.wait(3s - 1us) == [who_has(2), who_has(2)]
  expect rig.wait(1us) == [:dropped(ip(2), 1, :unreachable), :notice(:neighbor_failed(ip(2)))]
  expect rig.wait(5s - 1us) == [] and rig.status(2) == :failed
  expect rig.send(ip(2), 2) == [:dropped(ip(2), 2, :unreachable)]
  _ = rig.wait(1us)
  expect rig.send(ip(2), 3) == [who_has(2)]
}

test "a failure lasts as long as the settings say" {
  failed_for = each(100ms, 1h)
  var rig = Rig.ready(Settings { failed_for })
  _ = rig.send(ip(2), 1)
  _ = rig.wait(3s)
  expect rig.wait(failed_for - 1us) == [] and rig.status(2) == :failed
  expect rig.wait(1us) == [] and rig.status(2) is none
}

test "any message from a failed neighbor makes it stale, until the failure lapses" {
  var rig = Rig.with_failed_search()
  expect rig.wait_until(each(27s, 28s - 1us)) == [] and rig.hear(announcement(mac(2), ip(2))) == []
  expect rig.status(2) == :stale(mac(2))
}

test "once a failure has lapsed, only a request for this host gives the address a status" {
  var rig = Rig.with_failed_search()
  expect rig.wait_until(each(3620s, 28s)) == [] and rig.hear(announcement(mac(2), ip(2))) == []
  expect rig.status(2) is none
  expect rig.wait(1s) == [] and rig.hear(request(mac(2), ip(2), ip(1))) == [answer_to(2)]
  expect rig.status(2) == :stale(mac(2))
}

test "a known neighbor whose failure has lapsed is heard as a stranger, and stays known" {
  var rig = Rig.with_failed_gateway()
  message = each(announcement(mac(gateway), ip(gateway)), reply(mac(gateway), ip(gateway)))
  expect rig.wait(5s) == [] and rig.hear(message) == [] and rig.status(gateway) is none
  if each(true, false) {
    expect rig.send(ip(gateway), 1) == [who_has(gateway)] and rig.host.search_count() == 0
  } else {
    expect rig.hear(request(mac(gateway), ip(gateway), ip(1))) == [answer_to(gateway)]
    expect rig.status(gateway) == :stale(mac(gateway))
  }
}

test "a known neighbor that fails is asked for again at no cost, until it's forgotten" {
  var rig = Rig.with_confirmed([gateway], limited(1, 1h))
  failure = Output<Int>.notice(:neighbor_failed(ip(gateway)))
  expect rig.wait_until(21s) == [] and rig.send(ip(2), 1) == [who_has(2)]
  _ = rig.wait_until(60s)
  expect rig.send(ip(gateway), 2) == [:packet(mac(gateway), 2), recheck(gateway)]
  _ = rig.wait_until(65s)
  expect rig.wait_exactly(1s) == [failure] and rig.wait_until(70s) == []
  expect rig.send(ip(gateway), 3) == [:dropped(ip(gateway), 3, :unreachable)]

  expect rig.wait_until(71s) == [] and rig.status(gateway) is none
  expect rig.send(ip(gateway), 4) == [who_has(gateway)] and rig.host.search_count() == 0
  expect rig.wait_until(73s) == [who_has(gateway), who_has(gateway)]
  expect rig.wait_exactly(1s) == [:dropped(ip(gateway), 4, :unreachable), failure]
  expect rig.wait_until(79s) == []
  expect rig.send(ip(gateway), 5) == [who_has(gateway)] and rig.host.search_count() == 0

  expect rig.forget(ip(gateway)) == [:dropped(ip(gateway), 5, :forgotten)]
  expect rig.send(ip(gateway), 6) == [:dropped(ip(gateway), 6, :rate_limited)]
}

test "a failed neighbor is no longer known once it's forgotten, pushed out or the address changes" {
  var rig = Rig.with_failed_gateway(Settings { max_neighbors: 1 })
  _ = rig.wait(each(0s, 1h))
  match each(0..3) {
    0 => expect rig.forget(ip(gateway)) == []
    1 => {
      expect rig.send(ip(2), 1) == [who_has(2)]
      _ = rig.wait(3s)
    }
    else => expect rig.claim_address(1) == [] and rig.wait(10s).has(:notice(:address_won(ip(1))))
  }

  expect rig.send(ip(gateway), 2) == [who_has(gateway)] and rig.host.search_count() == 1
}
