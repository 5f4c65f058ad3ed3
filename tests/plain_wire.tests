// Compares a Wire with a plain version, which looks at every host for each frame and each deadline.
// For the same seed they have to give the same events, in the same order.
import random
import ../neighbors { Host, Ip, Mac, SearchLimit, Settings }
import ../test/common { ip, mac }
import ../wire { Conditions, Event, Payload, Wire }
import ./rig { Outputs }

type Frame { arrival: Duration, from: Size, to: Mac, payload: Payload<Int> }

type PlainWire {
  conditions: Conditions,
  rng: random.Rng,
  hosts: List<Host<Int>> = [],
  elapsed: Duration = 0s,
  unplugged: Set<Size> = Set(),
  in_flight: List<Frame> = [],  // In the order that they were sent.
  events: List<Event<Int>> = [],
}

// Makes a call on a host, records its outputs, and puts its frames on the wire.
fn PlainWire.call(edit self, host: Size, call: fn(edit Host<Int>, MonotonicTime, edit Outputs)) {
  var outputs = Outputs()
  call(edit @hosts[host], MonotonicTime.distant_past() + @elapsed, edit outputs)
  for out in outputs {
    if out is :packet(to, packet) { @launch(host, to, :packet(packet)) }
    if out is :arp(to, bytes) { @launch(host, to, :arp(bytes)) }
    @events.push(Event { time: @elapsed, host, action: :emitted(out) })
  }
}

fn PlainWire.launch(edit self, from: Size, to: Mac, payload: Payload<Int>) {
  if @unplugged.has(from) { return }
  copies = if @rng.chance(@conditions.repetition) { 2 } else { 1 }
  for _ in 0..copies {
    delay = @conditions.latency + @rng.between(0, @conditions.jitter.micros()) * 1us
    @in_flight.push(Frame { arrival: @elapsed + delay, from, to, payload })
  }
}

fn PlainWire.run_for(edit self, time: Duration) -> List<Event<Int>> {
  end = @elapsed + time
  while @next_moment() is some(moment) and moment <= end {
    @elapsed = moment
    if @in_flight.find_where(frame => frame.arrival == moment) is some(index) {
      @deliver(@in_flight.remove(index))
    } else {
      for n in 0..@hosts.size {
        @call(n, (edit host, now, edit outputs) => host.tick(now, out => outputs.push(out)))
      }
    }
  }

  @elapsed = end
  replace(edit @events, [])
}

fn PlainWire.next_moment(self) -> Duration? {
  deadlines = @hosts.filter_map(host => (try host.next_deadline()) - MonotonicTime.distant_past())
  (deadlines + @in_flight.map(frame => frame.arrival)).min()
}

fn PlainWire.deliver(edit self, frame: Frame) {
  for n in 0..@hosts.size {
    is_addressed = frame.to == @hosts[n].mac or not frame.to.is_unicast()
    if n == frame.from or not is_addressed or @unplugged.has(n) { continue }
    if @rng.chance(@conditions.loss) { continue }

    @events.push(Event { time: @elapsed, host: n, action: :received(frame.payload) })
    :arp(bytes) = frame.payload else continue
    @call(n, (edit host, now, edit outputs) => {
      host.receive(bytes, now, out => outputs.push(out)) catch e { panic("{e}") }
    })
  }
}

// Each method does the same to both wires.
type Pair { wire: Wire<Int>, plain: PlainWire }

fn Pair.new(conditions: Conditions, seed: Int) -> Pair {
  Pair {
    wire: Wire<Int>.new(conditions, seed),
    plain: PlainWire { conditions, rng: random.new(seed) },
  }
}

fn Pair.attach(edit self, address: Mac, settings: Settings) -> Size {
  @plain.hosts.push(Host<Int>.new(address, settings))
  @wire.attach(address, settings)
}

fn Pair.set_plugged(edit self, n: Size, is_plugged: Bool) {
  @wire.set_plugged(n, is_plugged)
  if is_plugged { _ = @plain.unplugged.swap_remove(n) } else { @plain.unplugged.add(n) }
}

fn Pair.claim_address(edit self, n: Size, address: Ip) {
  @wire.claim_address(n, address)
  @plain.call(n, (edit host, now, edit outputs) => {
    host.claim_address(address, now, out => outputs.push(out)) catch e { panic("{e}") }
  })
}

fn Pair.send(edit self, n: Size, to: Ip, packet: Int) {
  @wire.send(n, to, packet)
  @plain.call(
    n,
    (edit host, now, edit outputs) => host.send(to, packet, now, out => outputs.push(out)),
  )
}

fn Pair.forget_neighbor(edit self, n: Size, neighbor: Ip) {
  @wire.forget_neighbor(n, neighbor)
  @plain.call(
    n,
    (edit host, _, edit outputs) => host.forget_neighbor(neighbor, out => outputs.push(out)),
  )
}

fn Pair.run_for(edit self, time: Duration) {
  expect @wire.run_for(time) == @plain.run_for(time)
  expect @wire.elapsed == @plain.elapsed
  for n, host in @plain.hosts {
    expect @wire.hosts[n].standing() == host.standing()
    expect @wire.hosts[n].next_deadline() == host.next_deadline()
  }
}

fn pick<T: Copy>(edit rng: random.Rng, choices: [T]) -> T { choices[rng.below(choices.size)] }

// With no jitter, frames and deadlines often fall at the same moment.
fn any_conditions(edit rng: random.Rng) -> Conditions {
  Conditions {
    latency: pick(edit rng, [0s, 1ms, 500ms]),
    jitter: pick(edit rng, [0s, 0s, 1ms, 1500ms]),
    loss: pick(edit rng, [0.0, 0.0, 0.01, 0.01, 0.3, 0.3, 1.0]),
    repetition: pick(edit rng, [0.0, 0.2]),
  }
}

fn any_settings(edit rng: random.Rng) -> Settings {
  limit = SearchLimit { count: 1 + rng.below(3), interval: rng.below(3) * 1s }
  Settings {
    max_neighbors: 1 + rng.below(6),
    max_parked: 1 + rng.below(4),
    confirmed_for: 3s,
    search_limit: if rng.chance(0.3) { limit } else { none },
  }
}

// Only the hosts in `active` do anything. They compete for a few addresses, and some are clones.
fn Pair.play(edit self, edit rng: random.Rng, take active: List<Size>, steps: Int) {
  addresses = List.filled_by(active.size + 2, ip)
  for step in 0..steps {
    host = pick(edit rng, active)
    address = pick(edit rng, addresses)
    match rng.below(100) {
      0 => active.push(@attach(mac(rng.below(@plain.hosts.size + 1)), any_settings(edit rng)))
      1..=2 => {
        @plain.conditions = any_conditions(edit rng)
        @wire.conditions = @plain.conditions
      }
      3..=7 => @set_plugged(host, rng.chance(0.7))
      8..=9 => @claim_address(host, address)
      10..=14 => @send(host, Ip(pick(edit rng, [u32(0), 0xe000_0001, 0xffff_ffff])), step)
      15..=19 => @forget_neighbor(host, address)
      else => {
        if @plain.hosts[host].standing() is :no_address { @claim_address(host, address) }
        @send(host, address, step)
      }
    }

    if rng.chance(0.7) { @run_for(rng.below(4) * 250ms) }
    for other in addresses {
      now = @wire.now()
      expect @wire.hosts[host].status(other, now) == @plain.hosts[host].status(other, now)
    }
  }

  @run_for(1m)
}

test "a small wire agrees with the plain version" (seed: u32) {
  var rng = random.new(seed)
  var pair = Pair.new(any_conditions(edit rng), seed)
  active =
    List.filled_by(1 + rng.below(6), _ => pair.attach(mac(rng.below(12)), any_settings(edit rng)))
  pair.play(edit rng, active, 250)
}

test "a crowded wire agrees with the plain version" (seed: u32) {
  var rng = random.new(seed)
  var pair = Pair.new(any_conditions(edit rng), seed)
  count = pick(edit rng, [63, 64, 65, 128, 150])
  for n in 0..count { _ = pair.attach(mac(n), any_settings(edit rng)) }
  pair.play(edit rng, [0, 62, count - 1, rng.below(count), rng.below(count)], 80)
}

test "the wires agree when they're empty, and at the end of time" {
  var pair = Pair.new(Conditions { latency: each(0s, 1ms) }, 0)
  pair.run_for(1s)
  for n in 0..3 { pair.claim_address(pair.attach(mac(n), Settings {}), ip(n)) }
  forever = Duration.from_seconds(Int.max_value())
  pair.run_for(forever - each(0s, 2500ms))
  for n in 0..3 { pair.send(n, ip(n + 2), n) }
  pair.claim_address(1, ip(7))
  pair.run_for(forever)
}
