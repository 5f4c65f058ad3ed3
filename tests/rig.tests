// A host with a clock, for the tests to drive, and the outputs that they expect of it.
import ../arp { Message }
import ../helpers { announcement, at, probe, reply, request }
import ../neighbors { Host, Ip, Mac, Output, SearchLimit, Settings, Standing, Status }
import ../test/common { host_using, ip, mac }

// The host under test is host 1. Most of the others go by their numbers, but these two have roles.
pub const gateway = 9  // A neighbor that the host knows.
pub const rival = 7    // It claims an address that's another's: a neighbor's, or the host's own.

pub type Outputs = List<Output<Int>>

pub data Rig { host: Host<Int>, now: Duration = 0s }

pub fn limited(count: Int, interval: Duration) -> Settings {
  Settings { search_limit: SearchLimit { count, interval } }
}

// Where a test can start.

// It's 0 s, and the host has just claimed ip(1).
pub fn Rig.probing(settings: Settings = Settings {}) -> Rig {
  var rig = Rig { host: Host<Int>.new(mac(1), settings) }
  _ = rig.claim_address(1)
  rig
}

// It's 20 s, and the host has won and announced ip(1).
pub fn Rig.ready(settings: Settings = Settings {}) -> Rig {
  var time = at(0s)
  Rig { host: host_using(ip(1), settings, edit time), now: 20s }
}

// It's 20 s, and these neighbors have just been confirmed.
pub fn Rig.with_confirmed(known: [Int], settings: Settings = Settings {}) -> Rig {
  var rig = Rig.ready(settings)
  for n in known {
    _ = rig.send(ip(n), 0)
    expect rig.hear(reply(mac(n), ip(n))) == [:packet(mac(n), 0)]
  }

  rig
}

// It's 60 s, and these neighbors were confirmed at 20 s.
pub fn Rig.with_stale(known: [Int], settings: Settings = Settings {}) -> Rig {
  var rig = Rig.with_confirmed(known, settings)
  _ = rig.wait_until(60s)
  rig
}

// It's 22 s. The gateway answered a recheck that a rival started, and the rival has just come back.
pub fn Rig.with_disputed_gateway(settings: Settings = Settings {}) -> Rig {
  var rig = Rig.with_confirmed([gateway], settings)
  message = announcement(mac(rival), ip(gateway))
  duplicate = duplicate_of(gateway, gateway, rival)
  expect rig.wait_until(21s) == [] and rig.hear(message) == [duplicate, recheck(gateway)]
  expect rig.wait_until(21.1s) == [] and rig.hear(reply(mac(gateway), ip(gateway))) == []
  expect rig.wait_until(22s) == [] and rig.hear(message) == [duplicate]
  rig
}

// It's 66 s, and the gateway, which was confirmed at 20 s, has just failed.
pub fn Rig.with_failed_gateway(settings: Settings = Settings {}) -> Rig {
  var rig = Rig.with_stale([gateway], settings)
  expect rig.send(ip(gateway), 0) == [:packet(mac(gateway), 0), recheck(gateway)]
  _ = rig.wait_until(65s)
  expect rig.wait_exactly(1s) == [:notice(:neighbor_failed(ip(gateway)))]
  rig
}

// It's 23 s, and a search for ip(2) has just failed.
pub fn Rig.with_failed_search() -> Rig {
  var rig = Rig.ready()
  expect rig.send(ip(2), 1) == [who_has(2)]
  expect rig.wait_until(23s).last() == :notice(:neighbor_failed(ip(2)))
  rig
}

// Neighbors 2 to 5 are confirmed, stale, failed and unresolved.
pub fn Rig.with_every_status() -> Rig {
  var rig = Rig.with_confirmed([2])
  _ = rig.hear(request(mac(3), ip(3), ip(1)))
  _ = rig.send(ip(4), 0)
  _ = rig.wait(3s)
  _ = rig.send(ip(5), 0)
  rig
}

// The host's calls. Each returns what the host put out.

pub fn Rig.claim_address(edit self, n: Int) -> Outputs {
  var outputs = Outputs()
  @host.claim_address(ip(n), at(@now), (take out) => outputs.push(out))
  outputs
}

pub fn Rig.release_address(edit self) -> Outputs {
  var outputs = Outputs()
  @host.release_address((take out) => outputs.push(out))
  outputs
}

pub fn Rig.send(edit self, to: Ip, packet: Int) -> Outputs {
  var outputs = Outputs()
  @host.send(to, packet, at(@now), (take out) => outputs.push(out))
  outputs
}

pub fn Rig.hear(edit self, message: Message) -> Outputs {
  var outputs = Outputs()
  @host.receive(message.encode(), at(@now), (take out) => outputs.push(out))
  outputs
}

pub fn Rig.forget(edit self, neighbor: Ip) -> Outputs {
  var outputs = Outputs()
  @host.forget_neighbor(neighbor, (take out) => outputs.push(out))
  outputs
}

pub fn Rig.tick(edit self) -> Outputs {
  var outputs = Outputs()
  @host.tick(at(@now), (take out) => outputs.push(out))
  outputs
}

pub type Ending = replaced | released | lost

// Ends the claim to ip(1), unless that's left to the next claim. A host that's using the address
// only loses it if it has just defended it.
pub fn Rig.end_claim(edit self, ending: Ending) {
  match ending {
    :replaced => return
    :released => _ = @release_address()
    :lost => _ = @hear(announcement(mac(rival), ip(1)))
  }

  expect @host.standing() is :no_address
}

// Letting time pass. The host is ticked at each deadline on the way.

pub fn Rig.wait(edit self, time: Duration) -> Outputs {
  var outputs = Outputs()
  @now += time
  while @host.next_deadline() is some(due) and due <= at(@now) {
    @host.tick(due, (take out) => outputs.push(out))
  }

  outputs
}

pub fn Rig.wait_until(edit self, time: Duration) -> Outputs { @wait(time - @now) }

// Expects nothing until the very end of the time, and returns what comes out then.
pub fn Rig.wait_exactly(edit self, time: Duration) -> Outputs {
  expect @wait(time - 1us) == [] and @tick() == []
  @wait(1us)
}

// Waits for the next deadline, at which a probe for ip(n) has to come out. Returns how long it
// took.
pub fn Rig.wait_for_probe(edit self, n: Int) -> Duration {
  time = (@host.next_deadline() else panic("a probe is due")) - at(@now)
  expect @wait_exactly(time) == [broadcast(probe(mac(1), ip(n)))]
  time
}

// Reading the host.

pub fn Rig.status(self, n: Int) -> Status? { @host.status(ip(n), at(@now)) }

// All that a caller can read of the host.
pub fn Rig.view(self) -> (Standing, MonotonicTime?, Size, List<Status?>) {
  (
    @host.standing(),
    @host.next_deadline(),
    @host.parked_count(),
    List.filled_by(7, n => @status(n)),
  )
}

// The outputs that tests expect.

pub fn unicast(to: Mac, message: Message) -> Output<Int> { :arp(to, message.encode()) }
pub fn broadcast(message: Message) -> Output<Int> { unicast(Mac.broadcast(), message) }

// The question for ip(n), put to everyone or to host n alone.
pub fn who_has(n: Int) -> Output<Int> { broadcast(request(mac(1), ip(1), ip(n))) }
pub fn recheck(n: Int) -> Output<Int> { unicast(mac(n), request(mac(1), ip(1), ip(n))) }

pub fn answer_to(n: Int) -> Output<Int> {
  unicast(mac(n), request(mac(n), ip(n), ip(1)).answer(mac(1)))
}

pub fn duplicate_of(n: Int, owner: Int, claimant: Int) -> Output<Int> {
  :notice(:duplicate_claim(ip(n), mac(owner), mac(claimant)))
}

pub fn win_of(n: Int) -> Outputs {
  [broadcast(announcement(mac(1), ip(n))), :notice(:address_won(ip(n)))]
}

pub fn defense_of(n: Int) -> Outputs {
  [broadcast(announcement(mac(1), ip(n))), :notice(:address_defended(ip(n), mac(rival)))]
}
