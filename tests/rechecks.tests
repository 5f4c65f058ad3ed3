// How a confirmed neighbor goes stale, and is rechecked.
import ../helpers { reply }
import ../neighbors { Settings }
import ../test/common { ip, mac }
import ./rig { Rig, recheck, rival, who_has }

test "an answer is trusted as long as the settings say" {
  confirmed_for = each(100ms, 1h)
  var rig = Rig.with_confirmed([2], Settings { confirmed_for })
  expect rig.wait(confirmed_for - 1us) == [] and rig.status(2) == :confirmed(mac(2))
  expect rig.wait(1us) == [] and rig.status(2) == :stale(mac(2))
}

test "a late answer doesn't refresh an entry" {
  var rig = Rig.with_confirmed([2])
  _ = rig.wait(29s)
  expect rig.hear(reply(mac(2), ip(2))) == []
  _ = rig.wait(1s)
  expect rig.hear(reply(mac(2), ip(2))) == [] and rig.status(2) == :stale(mac(2))
}

test "a stale neighbor is rechecked with no broadcast, and no packet waits" {
  var rig = Rig.with_confirmed([2])
  expect rig.wait(30s - 1us) == [] and rig.send(ip(2), 1) == [:packet(mac(2), 1)]
  expect rig.wait(1us) == [] and rig.status(2) == :stale(mac(2))
  expect rig.send(ip(2), 2) == [:packet(mac(2), 2), recheck(2)]
  expect rig.send(ip(2), 3) == [:packet(mac(2), 3)]
  expect rig.hear(reply(mac(2), ip(2))) == [] and rig.status(2) == :confirmed(mac(2))
  expect rig.wait(1h) == []
}

test "when a recheck's old owner is gone, everyone is asked" {
  var rig = Rig.with_confirmed([2])
  _ = rig.wait(30s)
  _ = rig.send(ip(2), 1)
  expect rig.wait(3s) == [recheck(2), recheck(2), who_has(2)]
  expect rig.send(ip(2), 2) == []
  expect rig.hear(reply(mac(rival), ip(2))) == [:packet(mac(rival), 2)]
}

test "a recheck gets all of the tries, and so does the broadcast after it" {
  tries = each(1, 5, 300)
  var rig = Rig.with_confirmed([2], Settings { tries })
  _ = rig.wait(30s)
  expect rig.send(ip(2), 1) == [:packet(mac(2), 1), recheck(2)]
  for _ in 1..tries { expect rig.wait_exactly(1s) == [recheck(2)] }
  for _ in 0..tries { expect rig.wait_exactly(1s) == [who_has(2)] }
  expect rig.wait_exactly(1s) == [:notice(:neighbor_failed(ip(2)))]
}
