// Times a router's host for 20 simulated minutes, in which it's handed 600 million packets. With
// the argument `scattered`, its neighbors have random addresses in place of consecutive ones.
import neighbors { Host, Ip, Mac, Output, Settings }
import random
import ./common { host_using, ip, payload }

const own_ip = ip(1)
const live_count = 3000
const busy_count = 300
const packet_count = 600_000_000
const packet_gap = 2us
const answer_delay = 1ms
const question_gap = 5ms
const questions_per_dead_packet = 20

// This is what the package gave before it was tuned.
const expected_checksum: u64 = 5076949589772391065

// Everything outside the host. No live neighbor's address starts with 11.
type Network {
  live: List<Ip>,
  rng: random.Rng,
  answers: Deque<(MonotonicTime, Ip)> = Deque(),
  next_question: MonotonicTime,
  next_frame: MonotonicTime,
  question_count: Int = 0,
  sent: Int = 0,
  dropped: Int = 0,
  checksum: u64 = 0,
}

fn Network.carry(edit self, out: Output<Int>, now: MonotonicTime) {
  match out {
    :packet(to, packet) => {
      @sent += 1
      @checksum = @checksum +% (u64(to) ^ u64.wrap(packet))
    }
    :dropped(_, _, _) => @dropped += 1
    :arp(to, bytes) => @hear(to, bytes, now)
    :notice(_) => {}
  }
}

fn Network.hear(edit self, to: Mac, bytes: [u8; 28], now: MonotonicTime) {
  target = bytes.load_be32(24)
  @checksum = (@checksum *% 31) +% u64(to) +% u64(target)
  if bytes[7] == 1 and bytes[24] != 11 {
    @answers.push_back((now + answer_delay, Ip(target)))
    @next_frame = min(@next_frame, now + answer_delay)
  }
}

// Gives the host the answers and questions that have arrived, and now and then a dead packet.
fn Network.deliver(edit self, edit host: Host<Int>, now: MonotonicTime) {
  while @answers.first() is some((arrival, neighbor)) and arrival <= now {
    answer = payload(:reply, neighbor, own_ip)
    _ = @answers.pop_front()
    host.receive(answer, now, out => @carry(out, now))
  }

  if @next_question <= now {
    @next_question += question_gap
    @question_count += 1
    target = if @question_count % 10 == 0 { own_ip } else { @live[@rng.below(live_count)] }
    question = payload(:request, @live[@rng.below(live_count)], target)
    host.receive(question, now, out => @carry(out, now))
    if @question_count % questions_per_dead_packet == 0 {
      host.send(Ip(u32(0x0b00_0000 + @rng.below(1 << 16))), 0, now, out => @carry(out, now))
    }
  }

  @next_frame = min(@next_question, @answers.first()?.0 else @next_question)
}

fn live_addresses(is_scattered: Bool, edit rng: random.Rng) -> List<Ip> {
  var addresses = Set<Ip>()
  while addresses.size < live_count {
    offset = if is_scattered { rng.below((1 << 24) - 2) } else { addresses.size }
    addresses.add(Ip(u32(0x0a00_0002 + offset)))
  }

  var live = addresses.keys()
  rng.shuffle(edit live)
  live
}

// The packets' destinations, which are used over and over. Nine in ten are busy neighbors.
fn destinations(live: [Ip], edit rng: random.Rng) -> List<Ip> {
  var list = List.filled_by(150_000, n => {
    live[
      if n % 10 == 0 {
        busy_count + n / 10 % (live_count - busy_count)
      } else {
        rng.below(busy_count)
      }
    ]
  })

  rng.shuffle(edit list)
  list
}

fn main() {
  is_scattered = Env.args() is ["scattered"]
  var rng = random.new(1), now = MonotonicTime.distant_past()
  live = live_addresses(is_scattered, edit rng)
  targets = destinations(live, edit rng)

  start = Clock.monotonic()
  var host = host_using(own_ip, Settings { max_neighbors: 4096, max_parked: 256 }, edit now)
  var network = Network { live, rng, next_question: now, next_frame: now }
  for _ in 0..packet_count / targets.size {
    for packet, to in targets {
      now += packet_gap
      if network.next_frame <= now { network.deliver(edit host, now) }
      if host.next_deadline() is some(due) and due <= now {
        host.tick(now, out => network.carry(out, now))
      }

      host.send(to, packet, now, out => network.carry(out, now))
    }
  }

  host.close(out => network.carry(out, now))
  Log.line("the router took {Clock.monotonic() - start}")
  Console.print("{network.sent} sent, {network.dropped} dropped, checksum {network.checksum}")
  if not is_scattered and network.checksum != expected_checksum { panic("the outputs changed") }
}
