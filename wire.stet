// A simulated shared wire, which can lose, delay and repeat frames. It owns the hosts that are
// attached to it and their clock, and a seed makes each run repeatable.

pub module

import random
import ./neighbors { Host, Ip, Mac, NotUnicast, Output, Settings }

pub type Chance = F64 where 0.0 <= it <= 1.0
pub type Delay = Duration where it >= 0s

pub data Conditions {
  latency: Delay = 1ms,
  jitter: Delay = 0s,  // Each frame takes up to this much longer, so it may be overtaken.
  loss: Chance = 0.0,  // This is drawn for each host that should get a frame.
  repetition: Chance = 0.0,
}

pub type Payload<Packet: Copy + Owned> = packet(Packet) | arp([u8; 28])
pub type Action<Packet: Copy + Owned> = emitted(Output<Packet>) | received(Payload<Packet>)

// `host` is the number that `attach` returned, and `time` is counted from the wire's start.
pub data Event<Packet: Copy + Owned> { time: Duration, host: Size, action: Action<Packet> }

type Frame<Packet: Copy + Owned> {
  arrival: Duration,
  serial: Int,  // Frames that arrive together keep their order.
  from: Size,
  to: Mac,
  payload: Payload<Packet>,
}

pub unique type Wire<Packet: Copy + Owned> {
  pub conditions: Conditions,
  pub readonly hosts: List<Host<Packet>> = [],
  pub readonly elapsed: Duration = 0s,
  unplugged: Set<Size> = Set(),
  in_flight: Heap<Frame<Packet>> = Heap(),
  frame_count: Int = 0,
  events: List<Event<Packet>> = [],
  rng: random.Rng,
}

pub fn Wire.new(conditions: Conditions = Conditions {}, seed: Int = 0) -> Wire<Packet> {
  Wire { conditions, rng: random.new(seed) }
}

// The time on the hosts' clock.
pub fn Wire.now(self) -> MonotonicTime { MonotonicTime.distant_past() + @elapsed }

// Adds a host, and returns its position in `hosts`.
pub fn Wire.attach(edit self, mac: Mac, settings: Settings = Settings {}) -> Size fails NotUnicast {
  @hosts.push(Host<Packet>.new(mac, settings))
  @hosts.size - 1
}

// A host that's unplugged keeps running, but no frame gets to it or from it.
pub fn Wire.set_plugged(edit self, host: Size, is_plugged: Bool) {
  require host < @hosts.size

  if is_plugged { _ = @unplugged.swap_remove(host) } else { @unplugged.add(host) }
}

pub fn Wire.claim_address(edit self, host: Size, address: Ip) fails NotUnicast {
  require host < @hosts.size

  var outputs = List<Output<Packet>>()
  now = @now()
  @hosts[host].claim_address(address, now, (take out) => outputs.push(out))
  @carry(host, outputs)
}

pub fn Wire.send(edit self, host: Size, to: Ip, take packet: Packet) {
  require host < @hosts.size

  var outputs = List<Output<Packet>>()
  now = @now()
  @hosts[host].send(to, packet, now, (take out) => outputs.push(out))
  @carry(host, outputs)
}

// Lets time pass, and returns everything that has happened since the last call.
pub fn Wire.run_for(edit self, time: Delay) -> List<Event<Packet>> {
  end = @elapsed + time
  while @next_moment() is some(moment) and moment <= end {
    @elapsed = moment

    // A host has to hear what has arrived before it acts on a deadline.
    if @in_flight.peek()?.arrival == moment { @deliver_next() } else { @tick_hosts() }
  }

  @elapsed = end
  replace(edit @events, [])
}

fn Wire.next_moment(self) -> Duration? {
  var moments = @hosts.filter_map(host => (try host.next_deadline()) - MonotonicTime.distant_past())
  if @in_flight.peek() is some(frame) { moments.push(frame.arrival) }
  moments.min()
}

fn Wire.tick_hosts(edit self) {
  now = @now()
  for host in 0..@hosts.size {
    var outputs = List<Output<Packet>>()
    @hosts[host].tick(now, (take out) => outputs.push(out))
    @carry(host, outputs)
  }
}

fn Wire.deliver_next(edit self) {
  frame = @in_flight.pop(arrives_before) else panic("a frame is due")
  now = @now()
  for host in 0..@hosts.size {
    is_addressed = frame.to == @hosts[host].mac or not frame.to.is_unicast()
    if host == frame.from or not is_addressed or @unplugged.has(host) { continue }
    if @rng.chance(@conditions.loss) { continue }

    @events.push(Event { time: @elapsed, host, action: :received(frame.payload) })
    :arp(bytes) = frame.payload else continue
    var outputs = List<Output<Packet>>()
    @hosts[host].receive(bytes, now, (take out) => outputs.push(out)) catch e {
      panic("one host can't read another's message: {e}")
    }

    @carry(host, outputs)
  }
}

// Records a host's outputs, and puts its frames on the wire.
fn Wire.carry(edit self, host: Size, take outputs: List<Output<Packet>>) {
  for out in take outputs {
    match out {
      :packet(to, packet) => @launch(host, to, :packet(packet))
      :arp(to, bytes) => @launch(host, to, :arp(bytes))
      :dropped(_, _, _) | :notice(_) => {}
    }

    @events.push(Event { time: @elapsed, host, action: :emitted(out) })
  }
}

fn Wire.launch(edit self, from: Size, to: Mac, payload: Payload<Packet>) {
  if @unplugged.has(from) { return }
  copies = if @rng.chance(@conditions.repetition) { 2 } else { 1 }
  for _ in 0..copies {
    delay = @conditions.latency + @rng.between(0, @conditions.jitter.micros()) * 1us
    @in_flight.push(
      Frame { arrival: @elapsed + delay, serial: @frame_count, from, to, payload },
      arrives_before,
    )
    @frame_count += 1
  }
}

fn arrives_before<Packet: Copy + Owned>(a: Frame<Packet>, b: Frame<Packet>) -> Bool {
  (a.arrival, a.serial) < (b.arrival, b.serial)
}
