// Measures what a scan costs a router, for the figures in README.md. It panics if a router with a
// search limit loses a packet for its gateway.
import neighbors { Ip, Mac, SearchLimit, Settings }
import random
import neighbors/wire { Wire }
import ./common { host_using, ip, mac }

// These are positions on the wire. The newcomers follow them.
const router = 0
const gateway = 1

const newcomers = 100
const step_time = 100us
const steps_per_second = 1s / step_time

fn live(host: Int) -> Ip { ip(1 + host) }
fn dead(n: Int) -> Ip { Ip(u32(0x0b00_0000 + n)) }

// For a minute, the router gets packets for new dead addresses at random moments, one for its
// gateway every 10 ms, and one for each newcomer, about half a second apart.
fn scan(per_second: Int, search_limit: SearchLimit?) {
  var lan = Wire<Int>.new(), rng = random.new(1)
  for host in 0..2 + newcomers {
    lan.claim_address(lan.attach(mac(1 + host), Settings { search_limit }), live(host))
  }

  _ = lan.run_for(20s)
  lan.send(router, live(gateway), 0)
  _ = lan.run_for(10s)

  // These come once the scan has used up the allowance, and out of step with its refills.
  first_times =
    List.filled_by(newcomers, n => 10s + n * 490ms + rng.below(400ms / step_time) * step_time)
  var broadcasts = 0, gateway_lost = 0, first_lost = newcomers, greeted = 0
  for step in 0..60 * steps_per_second {
    if rng.below(steps_per_second) < per_second { lan.send(router, dead(step), step) }
    time = step * step_time
    if time % 10ms == 0s {
      lan.send(router, live(gateway), step)
      gateway_lost += 1
    }

    if first_times.get(greeted) == time {
      lan.send(router, live(2 + greeted), step)
      greeted += 1
    }

    for event in lan.run_for(step_time) {
      match event.action {
        :emitted(:arp(to, _)) if to == Mac.broadcast() => broadcasts += 1
        :received(:packet(_)) if event.host == gateway => gateway_lost -= 1
        :received(:packet(_)) => first_lost -= 1
        else => {}
      }
    }
  }

  title = search_limit.map(limit => "interval {limit.interval}") else "no limit"
  losses = "lost {gateway_lost} for the gateway and {first_lost} first packets"
  Console.print("{per_second} a second, {title}: {broadcasts} broadcasts, {losses}")
  if search_limit is not none and gateway_lost > 0 { panic("the gateway was cut off") }
}

// Times a host whose store and searches are full, so that each packet displaces one of each.
fn time_crowding(size: Int) {
  rounds = 1 << 22
  search_limit = SearchLimit { count: size, interval: 1us }
  settings = Settings { max_neighbors: size, max_parked: size / 2, search_limit }
  var now = Clock.monotonic(), dropped = 0
  var host = host_using(live(router), settings, edit now)

  start = Clock.monotonic()
  for n in 0..rounds {
    host.send(dead(n), n, now + n * 1us, out => dropped += Int(out is :dropped(_, _, _)))
  }

  nanoseconds = (Clock.monotonic() - start).float_seconds() * 1e9 / F64(rounds)
  Console.print("{nanoseconds.to_fixed(1)} ns to replace one of {size} searches")
  if host.search_count() != size or dropped != rounds - size / 2 { panic("the host wasn't full") }
}

fn main() {
  for per_second in [100, 1000] {
    scan(per_second, none)
    for interval in [0s, 2ms, 10ms, 100ms] { scan(per_second, SearchLimit { count: 64, interval }) }
  }

  for size in [64, 4096, 65_536] { time_crowding(size) }
}
