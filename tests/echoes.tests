// What a host makes of a message from its own hardware address, which is an echo or a clone's.
import ../arp { Message }
import ../helpers { announcement, probe, reply, request }
import ../neighbors { Ip, Mac, Standing }
import ../test/common { ip, mac }
import ./rig { Rig, unicast }

test "a host's own echo isn't a rival" {
  var rig = Rig.probing()
  expect rig.hear(probe(mac(1), ip(1))) == []
  _ = rig.wait(10s)
  expect rig.hear(announcement(mac(1), ip(1))) == []
  expect rig.host.standing() == :using(ip(1))
}

test "an echo of a question from a host's old address doesn't make it its own neighbor" {
  var rig = Rig.ready()
  _ = rig.claim_address(2)
  _ = rig.wait(10s)
  expect rig.host.standing() == :using(ip(2))
  expect rig.hear(request(mac(1), ip(1), ip(2))) == [] and rig.status(1) is none
}

test "a late echo of a host's own probe is answered, and changes nothing" {
  var rig = Rig.ready()
  answer = Message { ..reply(mac(1), ip(1)), target_ip: Ip(0) }
  expect rig.hear(probe(mac(1), ip(1))) == [unicast(mac(1), answer)]
  expect rig.hear(answer) == [] and rig.wait(1h) == []
  expect rig.host.standing() == :using(ip(1))
}

test "a host that claims its own address again is refused by an echo of its announcement" {
  var rig = Rig.ready()
  expect rig.claim_address(1) == []
  expect rig.hear(announcement(mac(1), ip(1))) == [:notice(:address_refused(ip(1), mac(1)))]
  expect rig.host.standing() is :no_address
}

test "every message from a host's own hardware address is ignored, with two exceptions" {
  standing = each(Standing.no_address, :probing(ip(1)), :using(ip(1)))
  var rig = if standing is :using(_) { Rig.with_every_status() } else { Rig.probing() }
  if standing is :no_address { rig.end_claim(:released) }
  echo = Message {
    operation: each(arp.Operation.all),
    sender_mac: mac(1),
    sender_ip: each(Ip(0), ip(1), ip(2), ip(3), ip(4), ip(5), ip(6)),
    target_mac: each(Mac(0), mac(1)),
    target_ip: each(Ip(0), ip(1), ip(2), ip(6)),
  }

  before = rig.view()
  outputs = rig.hear(echo)
  is_probe = echo.operation is :request and echo.sender_ip == 0
  if standing is :probing(_) and echo.sender_ip == ip(1) {
    expect outputs == [:notice(:address_refused(ip(1), mac(1)))]
  } else if standing is :using(_) and is_probe and echo.target_ip == ip(1) {
    answer = Message { ..reply(mac(1), ip(1)), target_ip: Ip(0) }
    expect outputs == [unicast(mac(1), answer)] and rig.view() == before
  } else {
    expect outputs == [] and rig.view() == before
  }
}
