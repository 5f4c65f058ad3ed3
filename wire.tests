import ./neighbors { Notice }
import ./test/common { ip, mac }

// Host n is at position n - 1, and has won its address.
fn settled(host_count: Int) -> Wire<Int> {
  var wire = Wire<Int>.new()
  for n in 1..=host_count { wire.claim_address(wire.attach(mac(n)), ip(n)) }
  _ = wire.run_for(10s)
  wire
}

fn arrivals(events: [Event<Int>], host: Size) -> List<Int> {
  events.filter_map(event => {
    if event.host == host and event.action is :received(:packet(packet)) { packet } else { none }
  })
}

fn notices(events: [Event<Int>]) -> List<(Size, Notice)> {
  events.filter_map(event => {
    if event.action is :emitted(:notice(notice)) { (event.host, notice) } else { none }
  })
}

test "packets reach only their neighbor, in order" {
  var wire = settled(3)
  for packet in 0..5 { wire.send(0, ip(2), packet) }
  events = wire.run_for(3ms)
  expect arrivals(events, 1) == [0, 1, 2, 3, 4] and arrivals(events, 2) == []
}

test "a wire can lose and repeat frames" {
  var wire = settled(2)
  wire.conditions = Conditions { repetition: 1.0 }
  wire.send(0, Ip(0xffff_ffff), 7)
  expect arrivals(wire.run_for(1s), 1) == [7, 7]
  wire.conditions = Conditions { loss: 1.0 }
  wire.send(0, Ip(0xffff_ffff), 8)
  expect arrivals(wire.run_for(1s), 1) == []
}

test "of several hosts that want one address, at most one gets it" (seed: u32, stagger: u8) {
  var wire = Wire<Int>.new(Conditions { jitter: 500ms }, seed)
  for n in 1..=3 {
    wire.claim_address(wire.attach(mac(3 * Int(seed) + n)), ip(1))
    _ = wire.run_for(Int(stagger) * 40ms)
  }

  losses = wire.run_for(1m).count(event => event.action is :emitted(:notice(:address_lost(_, _))))
  expect losses == 0
  expect wire.hosts.count(host => host.standing() is :using(_)) <= 1
}

test "when two halves of a wire are joined, only one keeps a shared address" {
  var wire = settled(2)
  twin = wire.attach(mac(9))
  wire.set_plugged(twin, false)
  wire.claim_address(twin, ip(1))
  _ = wire.run_for(10s)
  wire.set_plugged(twin, true)
  wire.send(twin, ip(2), 0)
  _ = wire.run_for(1s)
  expect wire.hosts[0].standing() is :no_address
  expect wire.hosts[twin].standing() == :using(ip(1))
}

test "traffic follows an address to the host that takes it over" {
  var wire = settled(2)
  wire.send(0, ip(2), 0)
  _ = wire.run_for(1s)
  wire.set_plugged(1, false)
  heir = wire.attach(mac(9))
  wire.claim_address(heir, ip(2))
  _ = wire.run_for(11s)
  wire.send(0, ip(2), 1)
  expect arrivals(wire.run_for(1s), heir) == [1]
}

test "after a failover, every packet reaches the new owner once the old one is forgotten" {
  var wire = settled(2), expected = List<Int>(), received = List<Int>(), duplicates = 0
  heir = wire.attach(mac(3))
  for packet in 0..3000 {
    if wire.elapsed == 11s {
      wire.set_plugged(1, false)
      wire.claim_address(heir, ip(2))
    }

    wire.send(0, ip(2), packet)
    if duplicates > 0 { expected.push(packet) }
    events = wire.run_for(10ms)
    received.extend(arrivals(events, heir))
    for (host, notice) in notices(events) {
      if notice is not :duplicate_claim(_, _, _) { continue }
      expect host == 0 and notice == :duplicate_claim(ip(2), mac(2), mac(3))
      duplicates += 1
      wire.forget_neighbor(0, ip(2))
    }
  }

  expect wire.elapsed == 40s and duplicates == 1
  expect received == expected and expected.size >= 2200  // The heir wins by 18 s.
}

test "the next run reports a forgotten neighbor's packets, and nothing else happens" {
  var wire = settled(2)
  wire.send(1, ip(9), 7)
  _ = wire.run_for(500ms)
  wire.forget_neighbor(1, ip(9))
  expect wire.run_for(1m)
    == [Event<Int> { time: 10.5s, host: 1, action: :emitted(:dropped(ip(9), 7, :forgotten)) }]
}

// The proofs stop at the hosts that a broadcast is delivered to. This follows the defense back.
test "a probe meets its defense, wherever the owner is on a crowded wire" {
  var wire = settled(130)
  (owner, rival) = (each(0, 63, 64, 129), each(1, 65, 128))

  // The owner has changed its address since it was attached.
  wire.claim_address(owner, ip(500))
  _ = wire.run_for(10s)
  wire.claim_address(rival, ip(500))
  expect notices(wire.run_for(1m)) == [(rival, :address_refused(ip(500), mac(owner + 1)))]
  expect wire.hosts[owner].standing() == :using(ip(500))
}

test "an owner defends its address against a host with the same hardware address" {
  var wire = settled(2)
  clone = wire.attach(mac(1))
  wire.claim_address(clone, ip(1))
  _ = wire.run_for(1m)
  expect wire.hosts[clone].standing() is :no_address
  expect wire.hosts[0].standing() == :using(ip(1))
}

test "hosts with one hardware address both win an address that they claim at the same moment" {
  var wire = Wire<Int>.new()
  for _ in 0..2 { wire.claim_address(wire.attach(mac(1)), ip(1)) }
  expect notices(wire.run_for(1h)) == [(0, :address_won(ip(1))), (1, :address_won(ip(1)))]
  expect wire.hosts.all(host => host.standing() == :using(ip(1)))
}

// Host 0 has been using ip(1) for a minute, and host 1 has just claimed it.
fn contested(conditions: Conditions, seed: Int, newcomer: Settings) -> Wire<Int> {
  var wire = Wire<Int>.new(conditions, seed)
  wire.claim_address(wire.attach(mac(1)), ip(1))
  _ = wire.run_for(7s + 1m)
  wire.claim_address(wire.attach(mac(2), newcomer), ip(1))
  wire
}

test "a longer wait lets a defense cross a slow wire" {
  var wire = contested(Conditions { latency: 3s }, 0, Settings { defense_wait: 7s })
  events = wire.run_for(1m)
  expect notices(events) == [(1, :address_refused(ip(1), mac(1)))]
  first_probe = try events.first_where(event => event.action is :emitted(:arp(_, _)))
  refusal = try events.first_where(event => event.action is :emitted(:notice(_)))
  expect refusal.time - first_probe.time == 6s
  expect wire.hosts[0].standing() == :using(ip(1)) and wire.hosts[1].standing() is :no_address
}

test "more probes get a defense across a lossy wire" {
  var wire = contested(Conditions { loss: 0.3 }, each(0..1000), Settings { probes: 30 })
  expect notices(wire.run_for(2m)) == [(1, :address_refused(ip(1), mac(1)))]
  expect wire.hosts[0].standing() == :using(ip(1)) and wire.hosts[1].standing() is :no_address
}
