# neighbors
A Stet package that finds which hardware address owns a network address, parks packets while it
asks, and detects stale answers and duplicate claims. It speaks ARP for IPv4 on Ethernet (RFC 826),
and probes for conflicts before it uses an address of its own (RFC 5227).

Add it to your project with `stet add PATH_TO_THIS_FOLDER net/neighbors`.

## Two hosts on a simulated wire
```stet
import net/neighbors { Ip, Mac }
import net/neighbors/wire { Wire }

fn main() {
  var lan = Wire<Text>.new()  // The packets can be of any type.
  ann = lan.attach(Mac(0x0200_0000_0001))
  bob = lan.attach(Mac(0x0200_0000_0002))
  lan.claim_address(ann, Ip.of_bytes(10, 0, 0, 1))
  lan.claim_address(bob, Ip.of_bytes(10, 0, 0, 2))
  _ = lan.run_for(10s)  // Probing takes 4 to 7 seconds.

  lan.send(ann, Ip.of_bytes(10, 0, 0, 2), "hello")
  for event in lan.run_for(1s) {
    if event.action is :received(:packet(text)) { Console.print("{event.time}: {text}") }
  }
}
```
This prints `10.003s: hello`. A wire's `Conditions` make it lose, delay and repeat frames.
demo/main.stet is a longer story, with a conflict, a stale entry and a dead address.

## One host on a wire of your own
A `Host` does no input or output and reads no clock. Each call takes the time, and a closure that
gets whatever has to be sent or reported.
```stet
import net/neighbors { Host, Ip, Mac, Output }

fn handle(take output: Output<Text>) {
  match take output {
    :packet(to, packet) => Console.print("send {packet} to {to}")
    :arp(to, bytes) => Console.print("send {bytes.size} bytes of ARP to {to}")
    :dropped(to, packet, reason) => Console.print("dropped {packet} for {to}: {reason.name}")
    :notice(notice) => Console.print("{notice}")
  }
}

fn main() {
  var host = Host<Text>.new(Mac(0x0200_0000_0001)), now = Clock.monotonic()
  host.claim_address(Ip.of_bytes(10, 0, 0, 1), now, handle)
  var has_sent = false
  while host.next_deadline() is some(deadline) {
    // A real program waits here for a frame or the deadline. It passes each ARP frame to
    // host.receive(payload, now, handle), and catches the failure for one that can't be read.
    now = deadline
    host.tick(now, handle)

    if host.standing() is :using(_) and not has_sent {
      host.send(Ip.of_bytes(10, 0, 0, 2), "hello", now, handle)
      has_sent = true
    }
  }

  host.close(handle)
}
```

| Call | What it does |
|-|-|
| `claim_address` | Probes for an address, until the notice `address_won` or `address_refused`. |
| `send` | Sends a packet or parks it. It comes back once, as `:packet` or `:dropped`. |
| `receive` | Handles an ARP frame's payload. |
| `tick` | Does what `next_deadline` said was due. **Pass every frame that has arrived to `receive` first,** or a defense may come too late. |
| `status` | Says whether a neighbor is unresolved, confirmed, stale or failed. |
| `release_address`, `close` | Give up the address, or end the host, and report the parked packets as dropped. |

`Host.new` also takes `Settings`, and allocates everything then: 104 bytes a neighbor, and a slot
for each packet that can be parked.

| Setting | Default | What it is |
|-|-|-|
| `max_neighbors` | 256 | The neighbors that are remembered |
| `max_parked` | 64 | The packets that can wait, for all neighbors together |
| `tries`, `retry_interval` | 3, 1s | The questions in an inquiry, and how long each is given |
| `confirmed_for` | 30s | How long an answer is trusted before it's stale |
| `failed_for` | 5s | How long packets for a failed neighbor are dropped without asking again |

A stale neighbor still gets its packets at once, while only it is asked. If it doesn't answer,
everyone is. ARP has no authentication, so a host that lies is reported only if it contradicts what's
known. NOTES.md has the finer rules.

## Speed
These were measured on one core of a shared x86-64 machine, whose speed varies by over two times.
Each time is the best of 20 runs, and the memory is the whole program's peak.

| | Time | Memory |
|-|-:|-:|
| test/router.stet: a host sends 600 million packets to 3,000 neighbors | 2.1 s | 1.1 MB |
| The same, with random addresses in place of consecutive ones | 2.5 s | |
| test/lan.stet: 1,000 hosts on a wire claim addresses, and send 200,000 packets | 0.25 s | 302 MB |

About 1.9 s of the router's time is the caller's own loop. A broadcast on a wire makes an event of 56
bytes for every host, and 275 MB of that peak is the five million that one `run_for(10s)` returns
while the hosts probe. To hold fewer at once, let the time pass in shorter calls.

test/load.stet measured these while the machine was busy.

| | 256 neighbors | 65,536 neighbors |
|-|-:|-:|
| Send to a confirmed neighbor | 3 ns | 30 ns |
| Evict a neighbor, ask for a new one, park, hear the answer and send | 115 ns | 460 ns |

The hash isn't keyed, so addresses that are picked to collide can make a lookup read up to
`max_neighbors` entries.

## What's proved
- Once a probing host has received a readable message from a sender with that address, it has no
  address until `claim_address` is called again (proved.stet). That a host with no address puts out
  nothing in that address's name is only tested.
- A send to a confirmed neighbor hashes its address once, and searches the table at most once. That
  the packet then goes out is only tested.
- `claim_address`, `send`, `receive`, `tick` and `release_address` allocate nothing, apart from what
  your closure does.
- No bytes make the ARP decoder panic, and every message from a possible sender reads back as it was
  written.
- The rule that judges a claim confirms a neighbor only on an answer to an open question, and treats
  every rival for a confirmed one as a dispute. Acting on its verdict is only tested.

The proofs about a Host are checked for packets of type Int. For any type, the compiler checks that
the host has no code that copies or discards a packet, so a packet can be a `must finish` buffer.

## What's only tested
That each packet comes back exactly once and in order, that packets share one inquiry, and that they
only go to a host that claimed their address. tests/model.tests compares every output with a plain
version's, and tests/rules.tests watches five competing hosts on a bad wire. The hash table and the
store keep their run-time checks, so an index that's out of range would panic.

That the wire, which only calls the hosts that a frame or a deadline may concern, gives the same
events as one that calls them all. tests/plain_wire.tests compares the two.
