// A simulated shared wire, which can lose, delay and repeat frames. It owns the hosts that are
// attached to it and their clock, and a seed makes each run repeatable.

pub module

import random
import ./arp
import ./audience { Audience }
import ./neighbors { Host, Ip, Mac, NotUnicast, Output, Settings }
import ./timers { Timers }

pub type Chance = F64 where 0.0 <= it <= 1.0
pub type Delay = Duration where it >= 0s

pub data Conditions {
  latency: Delay = 1ms,
  jitter: Delay = 0s,  // Each frame takes up to this much longer, so it may be overtaken.
  loss: Chance = 0.0,  // This is drawn for each host that should get a frame.
  repetition: Chance = 0.0,
}

pub type Payload<Packet: Copy + Owned> = packet(Packet) | arp([u8; 28])
pub type Action<Packet: Copy + Owned> = emitted(Output<Packet>) | received(Payload<Packet>)

// `host` is the number that `attach` returned, and `time` is counted from the wire's start.
pub data Event<Packet: Copy + Owned> { time: Duration, host: Size, action: Action<Packet> }

type Frame<Packet: Copy + Owned> {
  arrival: Duration,
  serial: Int,  // Frames that arrive together keep their order.
  from: Size,
  to: Mac,
  payload: Payload<Packet>,
}

// The hosts that share a hardware address, of which there's usually just one.
type Clones { first: Size, last: Size }

// Where the hosts' outputs go. It's apart from the hosts, so that it can change while one of them
// is being called.
type Medium<Packet: Copy + Owned> {
  audience: Audience,
  in_flight: Heap<Frame<Packet>> = Heap(),
  frame_count: Int = 0,
  events: List<Event<Packet>> = [],
  rng: random.Rng,
}

pub unique type Wire<Packet: Copy + Owned> {
  pub conditions: Conditions,
  pub readonly hosts: List<Host<Packet>> = [],
  pub readonly elapsed: Duration = 0s,
  medium: Medium<Packet>,
  timers: Timers,  // Each host's next deadline, as a time since the start.

  // A frame for one address goes to the first host that has it, and then to each clone in turn.
  with_mac: Map<Mac, Clones> = Map(),
  next_clone: Map<Size, Size> = Map(),
  exceptions: List<Size> = [],  // This is scratch space for a broadcast.
}
  // The audience has noted each host's address, and every neighbor that it has an entry for.
  claim every n, host in @hosts {
    every ip: Ip {
      (@medium.audience.may_own(n, ip) or not host.wants(ip))
        and (@medium.audience.may_have_entry(n, ip) or not host.has_entry_for(ip))
    }
  }

pub fn Wire.new(conditions: Conditions = Conditions {}, seed: Int = 0) -> Wire<Packet> {
  Wire {
    conditions,
    medium: Medium { audience: Audience.new(), rng: random.new(seed) },
    timers: Timers.new(),
  }
}

// The time on the hosts' clock.
pub fn Wire.now(self) -> MonotonicTime { MonotonicTime.distant_past() + @elapsed }

// Adds a host, and returns its position in `hosts`.
pub fn Wire.attach(edit self, mac: Mac, settings: Settings = Settings {}) -> Size fails NotUnicast {
  @hosts.push(Host<Packet>.new(mac, settings))
  host = @hosts.size - 1
  @medium.audience.add(host)
  edit clones = @with_mac.get_or_insert(mac, Clones { first: host, last: host })
  if clones.last != host { @next_clone[clones.last] = host }
  clones.last = host
  host
}

// A host that's unplugged keeps running, but no frame gets to it or from it.
pub fn Wire.set_plugged(edit self, host: Size, is_plugged: Bool) {
  require host < @hosts.size

  @medium.audience.set_plugged(host, is_plugged)
}

pub fn Wire.claim_address(edit self, host: Size, address: Ip) fails NotUnicast {
  require host < @hosts.size

  now = @now()
  @hosts[host].claim_address(
    address,
    now,
    (take out) => @medium.carry(host, out, @elapsed, @conditions),
  )
  @medium.audience.note_owner(host, address)
  @update_timer(host)
}

pub fn Wire.send(edit self, host: Size, to: Ip, take packet: Packet) {
  require host < @hosts.size

  now = @now()
  @medium.audience.note_entry(host, to)
  @hosts[host].send(to, packet, now, (take out) => @medium.carry(host, out, @elapsed, @conditions))
  @update_timer(host)
}

pub fn Wire.forget_neighbor(edit self, host: Size, neighbor: Ip) {
  require host < @hosts.size

  @hosts[host].forget_neighbor(
    neighbor,
    (take out) => @medium.carry(host, out, @elapsed, @conditions),
  )
  @update_timer(host)
}

// Lets time pass, and returns everything that has happened since the last call.
pub fn Wire.run_for(edit self, time: Delay) -> List<Event<Packet>> {
  end = @elapsed + time
  loop {
    deadline = @timers.earliest()
    limit = min(deadline else end, end)

    // A host has to hear what has arrived before it acts on a deadline.
    if @medium.in_flight.peek() is some(frame) and frame.arrival <= limit {
      @deliver_next()
    } else if deadline == limit {
      @elapsed = limit
      @tick_hosts()
    } else {
      break
    }
  }

  @elapsed = end
  replace(edit @medium.events, [])
}

fn Wire.update_timer(edit self, host: Size) {
  @timers.set(host, @hosts[host].next_deadline().map(due => due - MonotonicTime.distant_past()))
}

fn Wire.tick_hosts(edit self) {
  now = @now()
  var start: Size = 0
  while @timers.next_due(start, @elapsed) is some(host) {
    @hosts[host].tick(now, (take out) => @medium.carry(host, out, @elapsed, @conditions))
    @update_timer(host)
    start = host + 1
  }
}

fn Wire.deliver_next(edit self) {
  frame = @medium.in_flight.pop(arrives_before) else panic("a frame is due")
  @elapsed = frame.arrival
  if not frame.to.is_unicast() { return @broadcast(frame) }

  var next: Size? = @with_mac.get(frame.to)?.first
  while next is some(host) {
    @deliver(frame, host)
    next = @next_clone.get(host)
  }
}

// Most hosts would ignore the frame, so they only get their event. The others are called in their
// turn, since what they send comes between the events, and draws from the same random numbers.
fn Wire.broadcast(edit self, frame: Frame<Packet>) {
  // No host is skipped that the message could change, or make speak.
  claim every n, host in old @hosts {
    if frame.payload is :arp(bytes) and host.is_concerned_by(bytes) { Wire.deliver(host: n) called }
  }

  message = if frame.payload is :arp(bytes) { some(read_message(bytes)) } else { none }
  @medium.audience.list_exceptions(frame.from, message, edit @exceptions)
  if message is some(heard) {
    for host in @exceptions { @hosts[host].prefetch(heard.sender_ip) }
  }

  @medium.events.reserve(@hosts.size + 2)
  threshold = loss_threshold(@conditions.loss)
  var start: Size = 0
  for index in 0..@exceptions.size {
    invariant every done in 0..index { Wire.deliver(host: @exceptions[done]) called }

    host = @exceptions[index]
    @medium.reach(start, host, frame.payload, @elapsed, threshold)
    @deliver(frame, host)
    start = host + 1
  }

  @medium.reach(start, @hosts.size, frame.payload, @elapsed, threshold)
}

// `Rng.chance(loss)` is true when a draw's high 53 bits are below this. Integers compare faster.
fn loss_threshold(loss: Chance) -> u64 {
  u64((loss * F64(1 << 53)).ceil().to_int() else panic("a chance is at most 1"))
}

fn Wire.deliver(edit self, frame: Frame<Packet>, host: Size) {
  if host == frame.from or not @medium.audience.is_plugged(host) { return }
  if @medium.rng.chance(@conditions.loss) { return }

  @medium.events.push(Event { time: @elapsed, host, action: :received(frame.payload) })
  :arp(bytes) = frame.payload else return
  now = @now()
  @medium.audience.note_entry(host, read_message(bytes).sender_ip)
  @hosts[host].receive(
    bytes,
    now,
    (take out) => @medium.carry(host, out, @elapsed, @conditions),
  ) catch e {
    panic("one host can't read another's message: {e}")
  }

  @update_timer(host)
}

fn read_message(bytes: [u8]) -> arp.Message {
  arp.decode(bytes) catch e { panic("one host can't read another's message: {e}") }
}

// Records that a frame reached each of these hosts, unless it's lost on the way.
simd fn Medium.reach(
  edit self,
  start: Size,
  end: Size,
  payload: Payload<Packet>,
  time: Duration,
  threshold: u64,
) {
  var rng = @rng
  action = Action<Packet>.received(payload)
  for host in start..end {
    if (rng.next() >> 11) >= threshold { @events.push(Event { time, host, action }) }
  }

  @rng = rng
}

// Records a host's output, and puts it on the wire if it's a frame.
fn Medium.carry(
  edit self,
  host: Size,
  take out: Output<Packet>,
  time: Duration,
  conditions: Conditions,
) {
  match out {
    :packet(to, packet) => @launch(host, to, :packet(packet), time, conditions)
    :arp(to, bytes) => @launch(host, to, :arp(bytes), time, conditions)
    :dropped(_, _, _) | :notice(_) => {}
  }

  @events.push(Event { time, host, action: :emitted(out) })
}

fn Medium.launch(
  edit self,
  from: Size,
  to: Mac,
  payload: Payload<Packet>,
  time: Duration,
  conditions: Conditions,
) {
  if not @audience.is_plugged(from) { return }
  copies = if @rng.chance(conditions.repetition) { 2 } else { 1 }
  for _ in 0..copies {
    delay = conditions.latency + @rng.between(0, conditions.jitter.micros()) * 1us
    @in_flight.push(
      Frame { arrival: time + delay, serial: @frame_count, from, to, payload },
      arrives_before,
    )
    @frame_count += 1
  }
}

fn arrives_before<Packet: Copy + Owned>(a: Frame<Packet>, b: Frame<Packet>) -> Bool {
  (a.arrival, a.serial) < (b.arrival, b.serial)
}
