// What gives way when the directory or the store is full. search_limit.tests has what a limit adds.
import ../helpers { reply, request }
import ../neighbors { Settings }
import ../test/common { ip, mac }
import ./rig { Rig, answer_to, gateway, limited, who_has }

test "a packet that there's no room for is reported" {
  var rig = Rig.ready(Settings { max_neighbors: 1, max_parked: 1 })
  _ = rig.send(ip(2), 1)
  expect rig.send(ip(2), 2) == [:dropped(ip(2), 1, :store_full)]
  expect rig.send(ip(3), 3) == [:dropped(ip(3), 3, :too_many_inquiries)]
}

test "a host has all of the room that the settings give it" {
  var rig = Rig.ready(Settings { max_neighbors: 300, max_parked: 400 })
  for n in 2..302 { expect rig.send(ip(n), n) == [who_has(n)] }
  expect rig.send(ip(302), 0) == [:dropped(ip(302), 0, :too_many_inquiries)]
  for _ in 0..100 { expect rig.send(ip(3), 0) == [] }
  expect rig.send(ip(3), 0) == [:dropped(ip(2), 2, :store_full)]
}

test "with no limit, a search's packet pushes out a known neighbor's older one" {
  var rig = Rig.with_stale([gateway], Settings { max_parked: 4 })
  _ = rig.send(ip(gateway), 0)
  _ = rig.wait(3s)
  for n in [gateway, 2, 3, 4] { _ = rig.send(ip(n), n) }
  expect rig.send(ip(5), 5) == [who_has(5), :dropped(ip(gateway), gateway, :store_full)]
}

test "a full directory forgets an address whose search failed before a known neighbor that did" {
  var rig = Rig.with_failed_gateway(Settings { ..limited(1, 0s), max_neighbors: 2 })
  expect rig.wait_until(67s) == [] and rig.send(ip(2), 1) == [who_has(2)]
  expect rig.wait_until(70s).last() == :notice(:neighbor_failed(ip(2)))
  expect rig.wait_until(71s) == [] and rig.send(ip(3), 2) == [who_has(3)]
  expect rig.status(2) is none
  expect rig.wait_until(72s) == [who_has(3)] and rig.send(ip(gateway), 3) == [who_has(gateway)]
  expect rig.status(3) == :unresolved and rig.host.search_count() == 1
  expect rig.host.parked_count() == 2
}

test "a full directory forgets a disputed neighbor after a lapsed one, and before a confirmed one" {
  var rig = Rig.with_disputed_gateway(Settings { max_neighbors: 2 })
  expect rig.wait_until(23s) == [] and rig.send(ip(2), 1) == [who_has(2)]
  expect rig.hear(reply(mac(2), ip(2))) == [:packet(mac(2), 1)]
  time = each(30s, 60s)
  expect rig.wait_until(time) == [] and rig.send(ip(3), 2) == [who_has(3)]
  if time == 30s {
    expect rig.status(gateway) is none and rig.status(2) == :confirmed(mac(2))
  } else {
    expect rig.status(2) is none and rig.status(gateway) == :stale(mac(gateway))
  }
}

// README.md warns of this.
test "a stranger's request pushes out a stale neighbor but not a confirmed one, whatever the limit" {
  settings = Settings { ..each(Settings {}, limited(1, 1h)), max_neighbors: 1 }
  var rig = Rig.with_confirmed([gateway], settings)
  message = request(mac(2), ip(2), ip(1))
  expect rig.wait_until(49s) == [] and rig.hear(message) == [answer_to(2)]
  expect rig.status(2) is none and rig.status(gateway) == :confirmed(mac(gateway))
  expect rig.wait_until(50s) == [] and rig.hear(message) == [answer_to(2)]
  expect rig.status(2) == :stale(mac(2)) and rig.status(gateway) is none
  expect rig.send(ip(gateway), 1) == [who_has(gateway)]
  expect rig.host.parked_count() == 1 and rig.host.search_count() == 1
}
