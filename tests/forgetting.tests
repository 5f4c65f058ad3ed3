// Watches for harm that forgetting one neighbor does to the others.
import random
import ../helpers { announcement, at, reply }
import ../neighbors { Host, Ip, Output, Settings }
import ../test/common { ip, mac }

type Outputs = List<Output<Int>>

const last_neighbor = 7

// Each packet is its neighbor's number.
fn subject_of(out: Output<Int>) -> Ip {
  match out {
    :packet(_, n) | :dropped(_, n, _) => ip(n)
    :arp(_, bytes) => Ip(bytes.load_be32(24))
    :notice(:neighbor_failed(address) | :neighbor_moved(address, _, _)) => address
    :notice(:duplicate_claim(address, _, _)) => address
    :notice(notice) => panic("nobody wants the host's address: {notice}")
  }
}

// Two hosts that get the same calls, except that only one is told to forget this address.
type Twins { mindful: Host<Int>, forgetful: Host<Int>, address: Ip }

fn Twins.both(edit self, call: fn(edit Host<Int>, edit Outputs)) {
  var expected = Outputs(), outputs = Outputs()
  call(edit @mindful, edit expected)
  call(edit @forgetful, edit outputs)
  expect outputs.filter(out => subject_of(out) != @address)
    == expected.filter(out => subject_of(out) != @address)
}

// It has room for every neighbor and packet, so that they don't compete.
fn roomy_host() -> Host<Int> {
  settings = Settings { max_neighbors: 6, max_parked: 500, confirmed_for: 2s, failed_for: 1s }
  var host = Host<Int>.new(mac(1), settings)
  host.claim_address(ip(1), at(0s), _ => {})
  while host.next_deadline() is some(due) {
    host.tick(due, _ => {})
  }

  host
}

test "forgetting a neighbor changes no other's status, questions or packets" (seed: u32) {
  var rng = random.new(seed), now = at(10s)
  address = ip(rng.between(2, last_neighbor))
  var twins = Twins { mindful: roomy_host(), forgetful: roomy_host(), address }
  for _ in 0..500 {
    n = rng.between(2, last_neighbor)
    match rng.below(10) {
      0 => twins.forgetful.forget_neighbor(address, out => {
        expect out is :dropped(to, _, _) and to == address
      })
      1..=4 =>
        twins.both((edit host, edit outputs) => host.send(ip(n), n, now, out => outputs.push(out)))
      5 => {
        owner = mac(20 + rng.below(2))
        message = if rng.chance(0.8) { reply(owner, ip(n)) } else { announcement(owner, ip(n)) }
        twins.both((edit host, edit outputs) => {
          host.receive(message.encode(), now, out => outputs.push(out)) catch e { panic("{e}") }
        })
      }
      else => {
        now += rng.below(3) * 250ms
        twins.both((edit host, edit outputs) => host.tick(now, out => outputs.push(out)))
      }
    }

    for other in 2..=last_neighbor {
      expect ip(other) == address
        or twins.forgetful.status(ip(other), now) == twins.mindful.status(ip(other), now)
    }
  }
}
