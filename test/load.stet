// Times the built package, with a small directory and with a whole /16 network's worth. It panics
// if a packet goes missing.
import neighbors { Ip, Output, Settings }
import random
import ./common { host_using, payload }

const own_ip = Ip(0x0b00_0001)
const first_neighbor = 0x0a00_0000
const rounds = 1 << 22

type Tally { sent: Int = 0, dropped: Int = 0, checksum: u64 = 0 }

fn Tally.count(edit self, out: Output<Int>) {
  match out {
    :packet(to, _) => {
      @sent += 1
      @checksum = @checksum +% u64(to)
    }
    :dropped(_, _, _) => @dropped += 1
    :arp(_, _) | :notice(_) => {}
  }
}

fn report(title: Str, start: MonotonicTime) {
  nanoseconds = (Clock.monotonic() - start).float_seconds() * 1e9 / F64(rounds)
  Console.print("{nanoseconds.to_fixed(1).pad_start(8)} ns  {title}")
}

fn measure(size: Int) {
  var now = Clock.monotonic(), tally = Tally {}, rng = random.new(1)
  var host = host_using(own_ip, Settings { max_neighbors: size }, edit now)

  Console.print("{size} neighbors")
  var start = Clock.monotonic()
  for n in 0..rounds {
    neighbor = Ip(u32(first_neighbor + n))
    host.send(neighbor, n, now, out => tally.count(out))
    host.receive(payload(:reply, neighbor, own_ip), now, out => tally.count(out))
  }

  report("evict a neighbor, ask for a new one, park, hear the answer and send", start)

  targets = List.filled_by(rounds, _ => Ip(u32(first_neighbor + rounds - 1 - rng.below(size))))
  start = Clock.monotonic()
  for n, neighbor in targets { host.send(neighbor, n, now, out => tally.count(out)) }
  report("send to a confirmed neighbor, chosen at random", start)
  if tally.sent != 2 * rounds { panic("only {tally.sent} packets were sent") }

  start = Clock.monotonic()
  for n in 0..rounds {
    now += 4s / size
    host.send(Ip(u32(first_neighbor + rounds + n)), n, now, out => tally.count(out))
    host.tick(now, out => tally.count(out))
  }

  report("ask three times for a dead address, and drop its packet", start)
  host.close(out => tally.count(out))
  if tally.dropped != rounds { panic("only {tally.dropped} packets were dropped") }
  Console.print("  every packet came back (checksum {tally.checksum})")
}

// Every entry is an open search, and every slot of the store is taken.
fn measure_forgetting(size: Int) {
  var now = Clock.monotonic(), tally = Tally {}, rng = random.new(1)
  var host = host_using(own_ip, Settings { max_neighbors: size, max_parked: size }, edit now)
  for n in 0..size {
    host.send(Ip(u32(first_neighbor + n)), n, now, out => tally.count(out))
  }

  start = Clock.monotonic()
  for n in 0..rounds {
    neighbor = Ip(u32(first_neighbor + rng.below(size)))
    host.forget_neighbor(neighbor, out => tally.count(out))
    host.send(neighbor, n, now, out => tally.count(out))
  }

  report("forget a neighbor, drop its packet, ask again and park", start)
  for n in 0..size {
    host.forget_neighbor(Ip(u32(first_neighbor + n)), out => tally.count(out))
  }

  if tally.dropped != rounds + size { panic("{tally.dropped} packets were dropped") }
  if host.next_deadline() is not none { panic("a forgotten neighbor is still asked for") }
}

fn main() {
  for size in [256, 65_536] {
    measure(size)
    measure_forgetting(size)
  }
}
