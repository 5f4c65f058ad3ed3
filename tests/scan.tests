// Watches for harm that a scan of dead addresses does to a host with a search limit.
import random
import ../neighbors { Ip, Output, SearchLimit, Settings }
import ../test/common { ip, mac }
import ../wire { Wire }
import ./rig { Outputs, who_has }
import ./twins { Twins }

const first_dead = 1000

fn is_about_a_dead_address(out: Output<Int>) -> Bool {
  match out {
    :arp(_, bytes) => bytes.load_be32(24) >= u32(ip(first_dead))
    :dropped(to, _, _) | :notice(:neighbor_failed(to)) => u32(to) >= u32(ip(first_dead))
    :packet(_, _) | :notice(_) => false
  }
}

type Small = Int where 1 <= it <= 6

test "a scan changes nothing for the known neighbors" (
  seed: u32,
  known_count: Small,
  count: Small,
  max_parked: Small,
) {
  var rng = random.new(seed)
  known = List.filled_by(known_count, n => n + 2)
  interval = rng.below(3) * 200ms
  search_limit = SearchLimit { count, interval }
  settings = Settings {
    max_neighbors: known_count + count,
    max_parked,
    confirmed_for: 2s,
    failed_for: each(5s, 500ms),
    search_limit,
  }

  var twins = Twins.new(known, settings), openings = List<Duration>()
  for step in 0..500 {
    n = rng.choice(known) else break
    (expected, outputs) = match rng.below(10) {
      0..=3 => {
        scan = twins.disturbed.send(ip(first_dead + rng.below(12)), step)
        for out in scan {
          if out is :arp(_, _) { openings.push(twins.disturbed.now) }
        }

        (Outputs(), scan)
      }
      4..=6 => {
        status = twins.calm.status(n)
        would_wait = status is none | some(:unresolved)
        if would_wait and 2 * (twins.calm.host.parked_count() + 1) > max_parked { continue }
        (calm, scanned) = twins.send(n, step)

        // Neither twin ever stops asking for a known neighbor, even one that has failed.
        if status is none {
          expect calm.first() == who_has(n) and scanned.first() == who_has(n)
        }

        (calm, scanned)
      }
      7 => twins.hear_any_claim(edit rng, n, 3)
      else => twins.tick_soon(edit rng)
    }

    expect outputs.filter(out => not is_about_a_dead_address(out)) == expected
    for other in known {
      expect twins.disturbed.status(other) == twins.calm.status(other)
    }

    expect twins.calm.host.search_count() == 0 and twins.disturbed.host.search_count() <= count
  }

  // No stretch of time has more searches than a full allowance and its refills.
  for last, end in openings {
    expect every first in 0..last {
      (last - first + 1 - count) * interval <= end - openings[first]
    }
  }
}

data Outcome { dead_asked: Int, first_packets: Int }

// Scans a router on a wire for a minute, while it sends to its gateway, and once to each newcomer.
fn scan_a_router(interval: Duration, newcomers: Int) -> Outcome {
  var wire = Wire<Int>.new(), dead_asked = Set<Ip>(), arrivals = List.filled(2 + newcomers, 0)
  router = wire.attach(mac(1), Settings { search_limit: SearchLimit { count: 64, interval } })
  wire.claim_address(router, ip(1))
  for n in 2..3 + newcomers { wire.claim_address(wire.attach(mac(n)), ip(n)) }
  _ = wire.run_for(20s - 2ms)
  wire.send(router, ip(2), 0)
  _ = wire.run_for(10s + 2ms)

  for step in 0..60_000 {
    wire.send(router, ip(first_dead + step), step)
    if step % 500 == 0 and step / 500 < newcomers {
      expect wire.hosts[router].status(ip(3 + step / 500), wire.now()) is none
      wire.send(router, ip(3 + step / 500), step)
    }

    if step % 10 == 0 { wire.send(router, ip(2), step) }
    at_once = wire.run_for(0s)
    expect step % 10 != 0 or at_once.any(event => event.action == :emitted(:packet(mac(2), step)))
    expect wire.hosts[router].search_count() <= 64
    for event in at_once + wire.run_for(1ms) {
      if event.action is :received(:packet(_)) { arrivals[event.host] += 1 }
      if event.action is :emitted(out) and out is :arp(_, bytes) and is_about_a_dead_address(out) {
        dead_asked.add(Ip(bytes.load_be32(24)))
      }
    }
  }

  expect arrivals[1] == 6000
  Outcome { dead_asked: dead_asked.size, first_packets: arrivals[2..].count(got => got == 1) }
}

test "a scanned router keeps its gateway, and asks only as often as it can pay" {
  expect scan_a_router(10ms, 0).dead_asked == 6063
}

test "with a zero interval, a scanned router also finds its new neighbors" {
  set_time_limit(120s)
  expect scan_a_router(0s, 100) == Outcome { dead_asked: 60_000, first_packets: 100 }
}

test "a gateway that's unplugged during a scan gets its packets again once it's back" {
  set_time_limit(120s)
  var wire = Wire<Int>.new(), arrivals = List<Int>()
  search_limit = SearchLimit { count: 64, interval: 10ms }
  (router, gateway) = (wire.attach(mac(1), Settings { search_limit }), wire.attach(mac(2)))
  wire.claim_address(router, ip(1))
  wire.claim_address(gateway, ip(2))
  _ = wire.run_for(20s)

  // Each packet is the millisecond that it was handed over at.
  for ms in 20_000..200_000 {
    wire.set_plugged(gateway, ms < 45_000 or ms >= 65_000)
    if ms >= 30_000 { wire.send(router, ip(first_dead + ms), ms) }
    if ms % 10 == 5 { wire.send(router, ip(2), ms) }
    for event in wire.run_for(1ms) {
      if event.action is :emitted(:dropped(to, _, reason)) and to == ip(2) {
        expect reason is not :rate_limited | :crowded_out
      }

      if event.action is :received(:packet(packet)) and packet >= 70_000 { arrivals.push(packet) }
    }
  }

  expect arrivals == List.filled_by(13_000, n => 70_005 + 10 * n)
}
