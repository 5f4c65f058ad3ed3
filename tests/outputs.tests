// The proofs read a host's ledger. This watches what its closure really gets, under any order of
// calls: addresses come and go, neighbors are forgotten, clones speak, and the clock steps back.
import random
import ../arp { Message }
import ../helpers { at }
import ../neighbors { Host, Ip, Mac, Output, SearchLimit, Settings, Standing }
import ../test/common { ip, mac }
import ./rig { Outputs }

type Watch {
  owed: List<(Ip, Int)> = [],            // The packets that haven't come back, oldest first.
  claims_heard: Set<(Ip, Mac)> = Set(),  // Since each address was last forgotten.
}

// `standing` is the host's after the call that put this out.
fn Watch.see(edit self, out: Output<Int>, standing: Standing) {
  match out {
    :packet(to, packet) => {
      destination = @settle(packet)
      expect standing is :using(_) and @claims_heard.has((destination, to))
    }
    :dropped(to, packet, _) => expect @settle(packet) == to
    :arp(_, bytes) => {
      (sender, target) = (Ip(bytes.load_be32(14)), Ip(bytes.load_be32(24)))
      expect standing == if sender == 0 { :probing(target) } else { :using(sender) }
    }
    :notice(_) => {}
  }
}

// Returns the packet's destination.
fn Watch.settle(edit self, packet: Int) -> Ip {
  position = @owed.find_where(((_, other)) => other == packet) else panic("it came back twice")
  (to, _) = @owed.remove(position)
  expect @owed[..position].all(((other, _)) => other != to)
  to
}

fn any_message(edit rng: random.Rng) -> Message {
  Message {
    operation: if rng.chance(0.6) { :reply } else { :request },
    sender_mac: mac(1 + rng.below(4)),
    sender_ip: if rng.chance(0.1) { Ip(0) } else { ip(1 + rng.below(12)) },
    target_ip: ip(1 + rng.below(2)),
  }
}

type Small = Int where 1 <= it <= 8

test "a host's outputs keep the rules, whatever its caller does" (
  seed: u32,
  max_neighbors: Small,
  max_parked: Small,
  count: Small,
  any_limit: SearchLimit,
) {
  search_limit = each(none, some(SearchLimit { count, interval: 200ms }), some(any_limit))
  var host =
    Host<Int>.new(mac(1), Settings { max_neighbors, max_parked, confirmed_for: 5s, search_limit })
  var watch = Watch {}, rng = random.new(seed), now = at(0s)
  for step in 0..600 {
    var outputs = Outputs()
    choice = if host.standing() is :no_address and rng.chance(0.3) { 0 } else { rng.below(105) }
    match choice {
      0 => host.claim_address(ip(1 + rng.below(2)), now, out => outputs.push(out))
      1 => host.release_address(out => outputs.push(out))
      2..=4 => now -= rng.below(5) * 1s
      5..=29 => {
        now += rng.below(4) * 500ms
        host.tick(now, out => outputs.push(out))
      }
      30..=49 => {
        message = any_message(edit rng)
        watch.claims_heard.add((message.sender_ip, message.sender_mac))
        strangers = List.filled_by(12, n => ip(1 + n)).filter(it => host.status(it, now) is none)
        host.receive(message.encode(), now, out => outputs.push(out))

        // Only its own request for this host gives an address a status.
        is_request = message.operation is :request and host.standing() == :using(message.target_ip)
        for address in strangers {
          expect host.status(address, now) is none or (is_request and address == message.sender_ip)
        }
      }
      100..=104 => {
        neighbor = ip(1 + rng.below(12))
        watch.claims_heard.retain(((address, _)) => address != neighbor)
        host.forget_neighbor(neighbor, out => outputs.push(out))
        expect outputs.all(out => out is :dropped(to, _, :forgotten) and to == neighbor)
        expect host.status(neighbor, now) is none
      }
      else => {
        to = ip(1 + rng.below(12))
        watch.owed.push((to, step))
        host.send(to, step, now, out => outputs.push(out))
      }
    }

    for out in outputs { watch.see(out, host.standing()) }
    expect watch.owed.size == host.parked_count()
    expect host.search_count() <= (search_limit?.count else max_neighbors)
  }

  // No packet waits for ever.
  for _ in 0..1000 {
    due = host.next_deadline() else break
    var outputs = Outputs()
    host.tick(due, out => outputs.push(out))
    for out in outputs { watch.see(out, host.standing()) }
  }

  expect host.next_deadline() is none and watch.owed.is_empty()
}
