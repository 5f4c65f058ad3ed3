// Watches for hosts that go on talking when nobody has a packet to send.
import ../helpers { ip, mac }
import ../wire { Conditions, Event, Wire }

fn plug_in_only(edit wire: Wire<Int>, plugged: [Size]) {
  for host in 0..wire.hosts.size { wire.set_plugged(host, plugged.has(host)) }
}

// Four hosts with these hardware addresses. The even ones have won ip(1), and the odd ones ip(2).
fn two_halves(macs: [Int], latency: Duration) -> Wire<Int> {
  var wire = Wire<Int>.new(Conditions { latency })
  for n in macs { _ = wire.attach(mac(n)) }
  for first in [0, 2] {
    plug_in_only(edit wire, [first, first + 1])
    wire.claim_address(first, ip(1))
    wire.claim_address(first + 1, ip(2))
    _ = wire.run_for(10s)
  }

  wire
}

fn has_duplicate(events: [Event<Int>]) -> Bool {
  events.any(event => event.action is :emitted(:notice(:duplicate_claim(_, _, _))))
}

// This goes a second at a time, so that a wire that isn't silent can't fill the memory.
fn expect_silent_hour(edit wire: Wire<Int>) {
  for _ in 0..3600 { expect wire.run_for(1s).size == 0 }
}

test "two halves with the same two addresses report the duplicate, and fall silent" {
  var wire = two_halves([1, 2, 1, 4], 1ms)
  for first in [0, 2] {
    plug_in_only(edit wire, [first, first + 1])
    wire.send(first, ip(2), 0)
    _ = wire.run_for(1s)
  }

  plug_in_only(edit wire, [0, 1, 2, 3])
  _ = wire.run_for(1s)
  wire.send(1, ip(1), 0)
  expect has_duplicate(wire.run_for(1s))
  expect_silent_hour(edit wire)
}

test "so do four hosts that each know the next as the other address's owner" {
  var wire = two_halves([1, 2, 3, 4], 1ms)
  for host in 0..4 {
    next = (host + 1) % 4
    plug_in_only(edit wire, [host, next])
    wire.forget_neighbor(host, ip(1 + next % 2))
    wire.send(host, ip(1 + next % 2), 0)
    _ = wire.run_for(100ms)
  }

  plug_in_only(edit wire, [0, 1, 2, 3])
  expect has_duplicate(wire.run_for(10s))
  expect_silent_hour(edit wire)
}
