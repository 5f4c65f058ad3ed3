// Watches for hosts that go on talking when nobody has a packet to send.
import random
import ../arp { Message }
import ../neighbors { Mac, SearchLimit, Settings }
import ../test/common { ip, mac }
import ../wire { Conditions, Event, Wire }
import ./rig { Rig }

fn plug_in_only(edit wire: Wire<Int>, plugged: [Size]) {
  for host in 0..wire.hosts.size { wire.set_plugged(host, plugged.has(host)) }
}

// Four hosts with these hardware addresses. The even ones have won ip(1), and the odd ones ip(2).
fn two_halves(macs: [Int], latency: Duration) -> Wire<Int> {
  var wire = Wire<Int>.new(Conditions { latency })
  for n in macs { _ = wire.attach(mac(n)) }
  for first in [0, 2] {
    plug_in_only(edit wire, [first, first + 1])
    wire.claim_address(first, ip(1))
    wire.claim_address(first + 1, ip(2))
    _ = wire.run_for(10s)
  }

  wire
}

fn has_duplicate(events: [Event<Int>]) -> Bool {
  events.any(event => event.action is :emitted(:notice(:duplicate_claim(_, _, _))))
}

// This goes a second at a time, so that a wire that isn't silent can't fill the memory.
fn expect_silent_hour(edit wire: Wire<Int>) {
  for _ in 0..3600 { expect wire.run_for(1s).size == 0 }
}

test "two halves with the same two addresses report the duplicate, and fall silent" {
  var wire = two_halves([1, 2, 1, 4], each(1ms, 0s))
  for first in [0, 2] {
    plug_in_only(edit wire, [first, first + 1])
    wire.send(first, ip(2), 0)
    _ = wire.run_for(1s)
  }

  plug_in_only(edit wire, [0, 1, 2, 3])
  _ = wire.run_for(1s)
  wire.send(1, ip(1), 0)
  expect has_duplicate(wire.run_for(1s))
  expect_silent_hour(edit wire)
}

test "four hosts that each take the next for the other address's owner fall silent" {
  var wire = two_halves([1, 2, 3, 4], each(1ms, 0s))
  for host in 0..4 {
    next = (host + 1) % 4
    plug_in_only(edit wire, [host, next])
    wire.forget_neighbor(host, ip(1 + next % 2))
    wire.send(host, ip(1 + next % 2), 0)
    _ = wire.run_for(100ms)
  }

  plug_in_only(edit wire, [0, 1, 2, 3])
  expect has_duplicate(wire.run_for(10s))
  expect_silent_hour(edit wire)
}

test "a wire falls silent, whatever its hosts learned while it was split" (seed: u32) {
  var rng = random.new(seed)
  var wire = two_halves(List.filled_by(4, _ => rng.below(8)), each(1ms, 0s))
  for _ in 0..rng.below(20) {
    host = rng.below(4)
    other = (host + 1 + 2 * rng.below(2)) % 4
    plug_in_only(edit wire, [host, other])
    if rng.chance(0.8) { wire.forget_neighbor(host, ip(1 + other % 2)) }
    wire.send(host, ip(1 + other % 2), 0)
    _ = wire.run_for(100ms)
  }

  plug_in_only(edit wire, [0, 1, 2, 3])
  _ = wire.run_for(20s)  // This is time for two rechecks, and the broadcasts after them.
  expect_silent_hour(edit wire)
}

// What a host has asked about one neighbor, since the call that gave it the last packet for it.
type Asked { rechecks: Int = 0, questions: Int = 0 }

type Small = Int where 1 <= it <= 4

test "after its last packet, a neighbor gets at most one more recheck, whatever is heard" (
  seed: u32,
  max_neighbors: Small,
  tries: Small,
) {
  search_limit = each(none, some(SearchLimit { count: 2, interval: 1s }))
  settings = Settings { max_neighbors, tries, confirmed_for: 4s, failed_for: 2s, search_limit }
  var rig = Rig.ready(settings), rng = random.new(seed), asked = Map<u32, Asked>()
  for _ in 0..1000 {
    neighbor = ip(2 + rng.below(3))
    choice = rng.below(20)
    outputs = match choice {
      0 => {
        _ = rig.send(neighbor, 0)
        asked[u32(neighbor)] = Asked {}
        continue
      }
      1..=4 => {
        rig.now += rng.below(4) * 500ms
        rig.tick()
      }
      else => {
        message = Message {
          operation: if rng.chance(0.7) { :reply } else { :request },
          sender_mac: mac(20 + rng.below(3)),
          sender_ip: neighbor,
          target_ip: if rng.chance(0.7) { ip(1) } else { neighbor },
        }

        rig.hear(message)
      }
    }

    for out in outputs {
      :arp(to, bytes) = out else continue
      question = arp.decode(bytes)
      if question.operation is :reply { continue }
      edit since = asked.get(u32(question.target_ip)) else panic("it has never had a packet")
      since.questions += 1
      since.rechecks += Int(choice > 4 and to != Mac.broadcast())

      // That's the packet's own recheck and one more, each with its broadcast.
      expect since.rechecks <= 1 and since.questions < 4 * tries
    }
  }
}
