import ./arp { Message }
import ./helpers { announcement, at, ip, mac, probe, reply, request }

// Host 1, with a clock. Each method returns what the host put out.
type Rig { host: Host<Int>, now: Duration = 0s }
type Outputs = List<Output<Int>>

fn Rig.probing() -> Rig {
  var rig = Rig { host: Host<Int>.new(mac(1)) }
  rig.host.claim_address(ip(1), at(0s))
  rig
}

fn Rig.ready() -> Rig {
  var rig = Rig.probing()
  _ = rig.wait(10s)
  rig
}

fn Rig.wait(edit self, time: Duration) -> Outputs {
  var outputs = Outputs()
  @now += time
  while @host.next_deadline() is some(due) and due <= at(@now) {
    @host.tick(due, (take out) => outputs.push(out))
  }

  outputs
}

fn Rig.hear(edit self, message: Message) -> Outputs {
  var outputs = Outputs()
  @host.receive(message.encode(), at(@now), (take out) => outputs.push(out))
  outputs
}

fn unicast(to: Mac, message: Message) -> Output<Int> { :arp(to, message.encode()) }
fn broadcast(message: Message) -> Output<Int> { unicast(Mac.broadcast(), message) }

test "a host probes three times, and then announces its address twice" {
  var rig = Rig.probing()
  probing = broadcast(probe(mac(1), ip(1)))
  announcing = broadcast(announcement(mac(1), ip(1)))
  expect rig.wait(1h)
    == [probing, probing, probing, announcing, :notice(:address_won(ip(1))), announcing]
  expect rig.host.standing() == :using(ip(1))
}

test "a host never uses an address that was defended" {
  var rig = Rig.probing()
  _ = rig.wait(each(0s, 1s, 4s - 1us))
  expect rig.hear(announcement(mac(2), ip(1))) == [:notice(:address_refused(ip(1), mac(2)))]
  expect rig.wait(1h) == [] and rig.host.standing() is :no_address
}

test "a host's own echo isn't a rival" {
  var rig = Rig.probing()
  expect rig.hear(probe(mac(1), ip(1))) == []
  _ = rig.wait(10s)
  expect rig.hear(announcement(mac(1), ip(1))) == []
  expect rig.host.standing() == :using(ip(1))
}

test "a host answers questions and probes for its address, and only once it's won" {
  asker = each(ip(2), Ip(0))
  var rig = Rig.ready()
  answer = Message { ..reply(mac(1), ip(1)), target_mac: mac(2), target_ip: asker }
  expect rig.hear(request(mac(2), asker, ip(1))) == [unicast(mac(2), answer)]
  expect rig.hear(request(mac(2), asker, ip(3))) == []

  rig.host.claim_address(ip(1), at(rig.now))
  expect rig.hear(request(mac(2), ip(2), ip(1))) == []
}

test "a host defends its address once, and then gives it up" {
  var rig = Rig.ready()
  rival = announcement(mac(2), ip(1))
  expect rig.hear(rival)
    == [broadcast(announcement(mac(1), ip(1))), :notice(:address_defended(ip(1), mac(2)))]
  expect rig.hear(rival) == [:notice(:address_lost(ip(1), mac(2)))]
  expect rig.hear(request(mac(3), ip(3), ip(1))) == []
}

test "a group's address can't be a host's own" {
  expect Host<Int>.new(Mac.broadcast()) fails NotUnicast {}
  var rig = Rig.ready()
  expect rig.host.claim_address(Ip(each(0, 0xe000_0001)), at(0s)) fails NotUnicast {}
  expect rig.host.standing() == :using(ip(1))
}

test "a frame that can't be read is refused" {
  var rig = Rig.ready()
  expect rig.host.receive([1, 2, 3], at(0s), _ => {}) fails :too_short
}
