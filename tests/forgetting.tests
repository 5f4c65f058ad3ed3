// Watches for harm that forgetting one neighbor does to the others.
import random
import ../neighbors { Ip, Output, Settings }
import ../test/common { ip }
import ./rig { Outputs }
import ./twins { Twins }

const last_neighbor = 7

// Each packet is its neighbor's number.
fn subject_of(out: Output<Int>) -> Ip {
  match out {
    :packet(_, n) | :dropped(_, n, _) => ip(n)
    :arp(_, bytes) => Ip(bytes.load_be32(24))
    :notice(:neighbor_failed(address) | :neighbor_moved(address, _, _)) => address
    :notice(:duplicate_claim(address, _, _)) => address
    :notice(notice) => panic("nobody wants the host's address: {notice}")
  }
}

test "forgetting a neighbor changes no other's status, questions or packets" (seed: u32) {
  // There's room for every neighbor and packet, so that they don't compete.
  settings = Settings { max_neighbors: 6, max_parked: 500, confirmed_for: 2s, failed_for: 1s }
  var twins = Twins.new([], settings), rng = random.new(seed)
  address = ip(rng.between(2, last_neighbor))
  for _ in 0..500 {
    n = rng.between(2, last_neighbor)
    (expected, outputs) = match rng.below(10) {
      0 => {
        drops = twins.disturbed.forget(address)
        expect drops.all(out => out is :dropped(to, _, _) and to == address)
        (Outputs(), drops)
      }
      1..=4 => twins.send(n, n)
      5 => twins.hear_any_claim(edit rng, n, 2)
      else => twins.tick_soon(edit rng)
    }

    expect outputs.filter(out => subject_of(out) != address)
      == expected.filter(out => subject_of(out) != address)
    for other in 2..=last_neighbor {
      expect ip(other) == address or twins.disturbed.status(other) == twins.calm.status(other)
    }
  }
}
