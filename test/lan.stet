// Times a wire on which 1,000 hosts claim their addresses together, and then send 200,000 packets.
import neighbors { Ip }
import random
import neighbors/wire { Conditions, Event, Wire }
import ./common { ip, mac }

const host_count = 1000
const peer_count = 8
const packet_count = 200_000

// This is what the package gave before it was tuned.
const expected_checksum: u64 = 15397748467568663616

type Tally { events: Int = 0, arrivals: Int = 0, checksum: u64 = 0 }

fn Tally.count(edit self, events: [Event<Int>]) {
  for index, event in events {
    if event.action is :received(:packet(packet)) {
      @arrivals += 1
      for part in [@events + index, event.time.micros(), event.host, packet] {
        @checksum = (@checksum *% 31) +% u64(part)
      }
    }
  }

  @events += events.size
}

fn address(host: Int) -> Ip { ip(1 + host) }

fn main() {
  var rng = random.new(1), tally = Tally {}
  peers = List.filled_by(host_count * peer_count, n => {
    address((n / peer_count + 1 + rng.below(host_count - 1)) % host_count)
  })

  start = Clock.monotonic()
  var lan = Wire<Int>.new(Conditions { jitter: 1ms, loss: 0.01 }, 1)
  for host in 0..host_count { lan.claim_address(lan.attach(mac(1 + host)), address(host)) }

  tally.events += lan.run_for(10s).size
  claimed = Clock.monotonic()
  for packet in 0..packet_count {
    pair = rng.below(peers.size)
    lan.send(pair / peer_count, peers[pair], packet)
    tally.count(lan.run_for(1ms))
  }

  Log.line("claiming took {claimed - start}, and sending {Clock.monotonic() - claimed}")
  Console.print("{tally.events} events, {tally.arrivals} arrivals, checksum {tally.checksum}")
  if tally.checksum != expected_checksum { panic("the events changed") }
}
