// How a host answers for the address that it's using, and defends it.
import ../arp { Message }
import ../helpers { announcement, reply, request }
import ../neighbors { Ip }
import ../test/common { ip, mac }
import ./rig { Ending, Rig, broadcast, defense_of, rival, unicast }

test "a host answers questions and probes for its address, and only once it's won" {
  asker = each(ip(2), Ip(0))
  var rig = Rig.ready()
  answer = Message { ..reply(mac(1), ip(1)), target_mac: mac(2), target_ip: asker }
  expect rig.hear(request(mac(2), asker, ip(1))) == [unicast(mac(2), answer)]
  expect rig.hear(request(mac(2), asker, ip(3))) == []

  _ = rig.claim_address(1)
  expect rig.hear(request(mac(2), ip(2), ip(1))) == []
}

test "a host defends its address once, and then gives it up" {
  var rig = Rig.ready()
  message = announcement(mac(2), ip(1))
  expect rig.hear(message)
    == [broadcast(announcement(mac(1), ip(1))), :notice(:address_defended(ip(1), mac(2)))]
  expect rig.hear(message) == [:notice(:address_lost(ip(1), mac(2)))]
  expect rig.hear(request(mac(3), ip(3), ip(1))) == []
}

test "a host defends a new address once, however its last claim ended" {
  var rig = Rig.ready()
  expect rig.hear(announcement(mac(rival), ip(1))) == defense_of(1)
  rig.end_claim(each(Ending.all))

  n = each(2, 1)
  expect rig.claim_address(n) == [] and rig.wait(9s).has(:notice(:address_won(ip(n))))
  message = announcement(mac(rival), ip(n))
  expect rig.hear(message) == defense_of(n) and rig.host.standing() == :using(ip(n))

  // The ten seconds run from the new defense.
  _ = rig.wait(10s - 1us)
  expect rig.hear(message) == [:notice(:address_lost(ip(n), mac(rival)))]
}
