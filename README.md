# neighbors
Before a host can send a packet on an Ethernet, it has to learn which hardware address owns the network
address that the packet is for. This Stet package does that job. It asks the wire, parks your packets
until the answer comes, notices when an answer has grown old, and reports an address that two hosts
claim. It also checks that an address is free before your host starts to use it.

It speaks ARP for IPv4 (RFC 826 and RFC 5227), and doesn't do IPv6. You can run it on the simulated wire
that comes with it, or connect it to a wire of your own. Read "Before you rely on it" first if you don't
trust every host on that wire.

Add it to your project with `stet add PATH_TO_THIS_FOLDER net/neighbors`. Each example below that has a
`main` is a whole program, which you can save in that project and start with `stet run FILE`.

## Two hosts on a simulated wire
```stet
import net/neighbors { Ip, Mac }
import net/neighbors/wire { Wire }

fn main() {
  var lan = Wire<Text>.new()  // The packets can be of any type.
  ann = lan.attach(Mac(0x0200_0000_0001))
  bob = lan.attach(Mac(0x0200_0000_0002))
  lan.claim_address(ann, Ip.of_bytes(10, 0, 0, 1))
  lan.claim_address(bob, Ip.of_bytes(10, 0, 0, 2))
  _ = lan.run_for(10s)  // By default, probing takes 4 to 7 seconds.

  lan.send(ann, Ip.of_bytes(10, 0, 0, 2), "hello")
  for event in lan.run_for(1s) {
    if event.action is :received(:packet(text)) { Console.print("{event.time}: {text}") }
  }
}
```
This prints `10.003s: hello`. A wire's `Conditions` make it lose, delay and repeat frames. For a longer
story, with a conflict and a dead address, run `stet run demo/main.stet` in this folder.

## How it works
A host first claims an address of its own. It broadcasts a few *probes*, which ask whether anyone has
that address, and an owner would answer with a *defense*. If none comes, the host has won the address,
and broadcasts an *announcement* that it's using it.

The other hosts on the wire are its *neighbors*. When you send a packet to one whose hardware address the
host doesn't have, it *parks* the packet in a small store and opens an *inquiry*. An inquiry is a few
questions for that address, which are repeated until one is answered or the last runs out. The hardware
address that the host takes to have a network address is that address's *owner*.

The host remembers each neighbor as an *entry* in a *directory* of fixed size. A neighbor has one of
these statuses, or none.

| Status | What it means | What happens to a packet for it |
|-|-|-|
| *unresolved* | The host is asking everyone who the owner is. | It's parked. |
| *confirmed* | The owner has recently answered a question. | It goes out at once. |
| *stale* | That answer has grown old or been contradicted, or the owner was only overheard. | It goes out at once, and the owner is rechecked. |
| *failed* | Nobody answered. After a while the failure *lapses*, and leaves no status. | It's dropped. |

A *recheck* is an inquiry that asks only the old owner, so it disturbs nobody else. If the owner doesn't
answer, everyone is asked. A *rival* is a host that claims an address which already has another owner.
A rival for a confirmed neighbor is reported as a `duplicate_claim`, and the owner keeps its traffic
unless it fails a recheck. Whatever a host hears, it starts at most one more recheck of a neighbor after
its last packet for it, so an idle wire falls silent.

A neighbor is *known* once it has been confirmed or stale. It stays known until it's forgotten, it's
pushed out of a full directory, or the host gives up its address. That's so even if it fails, and has
no status once the failure lapses. A *search* is an inquiry that a packet opens for an address that
isn't known. A *stranger* is a host whose address has no status.

NOTES.md has the finer rules.

## Before you rely on it
ARP has no authentication, so any host on the wire can lie. A lie is only reported if it contradicts what
your host already believes.
- **Strangers can push out a stale gateway, whatever the `search_limit`.** A stranger that asks for your
  host gets a stale entry, and so counts as known. Enough requests from made-up addresses fill the
  directory, and push out the stale and failed neighbors, though not the confirmed ones. The gateway's
  next packet then needs a search, which the limit may refuse. See "Surviving a scan".
- **One frame can take a stale neighbor's traffic.** A liar only has to announce the address between
  the end of a confirmation and your next packet, even if the owner is alive and busy. Your host reports
  `neighbor_moved`, and sends to the liar from then on.
- **Two frames can take your host's own address.** The host defends it against the first. If a second
  comes within ten seconds, it gives the address up and reports `address_lost`.

A slow or lossy wire has its own risk, which is described under "Probing on a slow or lossy wire".

## One host on a wire of your own
A `Host` does no input or output and reads no clock. Each call takes the time, and a closure that
gets whatever has to be sent or reported. In this example, a reply that's written by hand stands in for
the wire.
```stet
import net/neighbors { Host, Ip, Mac, Output }

// A real program puts the first two kinds of output on its wire.
fn handle(take output: Output<Text>) {
  match take output {
    :packet(to, packet) => Console.print("send {packet} to {to}")
    :arp(to, bytes) => Console.print("send {bytes.size} bytes of ARP to {to}")
    :dropped(to, packet, reason) => Console.print("dropped {packet} for {to}: {reason.name}")
    :notice(notice) => Console.print("{notice}")
  }
}

const reply: [u8; 28] = [
  0, 1, 8, 0, 6, 4, 0, 2,         // This is an ARP reply,
  2, 0, 0, 0, 0, 2, 10, 0, 0, 2,  // from 02:00:00:00:00:02, which has 10.0.0.2,
  2, 0, 0, 0, 0, 1, 10, 0, 0, 1,  // to 02:00:00:00:00:01, which has 10.0.0.1.
]

fn main() {
  var host = Host<Text>.new(Mac(0x0200_0000_0001)), now = Clock.monotonic()
  host.claim_address(Ip.of_bytes(10, 0, 0, 1), now, handle)

  // A real program keeps this loop going. It waits for the deadline or for a frame, and passes each
  // ARP frame to `receive` before it ticks.
  while host.next_deadline() is some(deadline) {
    now = deadline
    host.tick(now, handle)
  }

  host.send(Ip.of_bytes(10, 0, 0, 2), "hello", now, handle)
  Console.print("{host.parked_count()} packet is parked")
  host.receive(reply, now + 1ms, handle) catch e { Console.print("ignored a frame: {e}") }
  host.close(handle)
}
```
It prints the lines below. The broadcasts are three probes, two announcements and the question for
10.0.0.2. The reply then releases the packet.
```text
send 28 bytes of ARP to ff:ff:ff:ff:ff:ff
send 28 bytes of ARP to ff:ff:ff:ff:ff:ff
send 28 bytes of ARP to ff:ff:ff:ff:ff:ff
send 28 bytes of ARP to ff:ff:ff:ff:ff:ff
now using 10.0.0.1
send 28 bytes of ARP to ff:ff:ff:ff:ff:ff
send 28 bytes of ARP to ff:ff:ff:ff:ff:ff
1 packet is parked
send hello to 02:00:00:00:00:02
```

| Call | What it does |
|-|-|
| `claim_address` | Probes for an address, until the notice `address_won` or `address_refused`. |
| `send` | Sends a packet or parks it. It comes back once, as `:packet` or `:dropped`. |
| `receive` | Handles an ARP frame's payload. It fails, and changes nothing, if that can't be read. |
| `next_deadline` | Says when `tick` next has work to do. Any other call may bring that forward. |
| `tick` | Does what `next_deadline` said was due. **Pass every frame that has arrived to `receive` first,** or a defense may come too late. |
| `standing` | Says whether the host has an address, or is probing for one. |
| `status` | Says whether a neighbor is unresolved, confirmed, stale or failed, or has no status. |
| `parked_count` | Says how many packets are parked, for all neighbors together. |
| `search_count` | Says how many searches are open, with or without a `search_limit`. |
| `forget_neighbor` | Leaves one neighbor with no status, and reports its parked packets as dropped. See "Following a failover". |
| `release_address`, `close` | Give up the address, or end the host, and report the parked packets as dropped. A host that's discarded without `close` reports nothing. |

`Host.new` also takes `Settings`, and allocates everything then: 114 bytes a neighbor, and a slot
for each packet that can be parked.

| Setting | Default | What it is |
|-|-|-|
| `max_neighbors` | 256 | The neighbors that are remembered |
| `max_parked` | 64 | The packets that can wait, for all neighbors together |
| `tries`, `retry_interval` | 3, 1s | The questions in an inquiry, and how long each is given |
| `confirmed_for` | 30s | How long an answer is trusted before it's stale |
| `failed_for` | 5s | How long packets for a failed neighbor are dropped without asking again |
| `probes` | 3 | The probes that are broadcast for an address, 1 to 2 s apart. At least 1 |
| `defense_wait` | 2s | How long the host waits after the last probe, before it uses the address. More than zero |
| `search_limit` | none | A `count` (at least 1) and an `interval` (zero or more). See "Surviving a scan" |

## Following a failover
When a confirmed neighbor's address moves, a host keeps sending to the old owner until a recheck fails.
With the default settings and steady traffic, that takes:
- **3 s from the new owner's announcement,** if the host hears it. That's `tries` times `retry_interval`.
  The recheck starts at once, or with the next packet if a rival's recheck is what last confirmed the
  neighbor.
- **33 s from the old owner's last confirmation,** if the host hears no announcement. The recheck waits
  for the first packet after `confirmed_for` has run out. So an owner that's confirmed at 20 s, and dies
  at 21 s, gets packets until 53 s.

If you know of the move, call `forget_neighbor`, and the next packet finds the new owner.
```stet
import net/neighbors { Ip, Mac }
import net/neighbors/wire { Wire }

fn main() {
  var lan = Wire<Text>.new()
  client = lan.attach(Mac(0x0200_0000_0001))
  primary = lan.attach(Mac(0x0200_0000_0002))
  standby = lan.attach(Mac(0x0200_0000_0003))
  service = Ip.of_bytes(10, 0, 0, 2)
  lan.claim_address(client, Ip.of_bytes(10, 0, 0, 1))
  lan.claim_address(primary, service)
  _ = lan.run_for(10s)
  lan.send(client, service, "before")
  _ = lan.run_for(1s)

  // The primary dies, and the standby takes its address.
  lan.set_plugged(primary, false)
  lan.claim_address(standby, service)
  while lan.hosts[standby].standing() is :probing(_) { _ = lan.run_for(10ms) }

  // The client has been told of the move, by something that it trusts.
  lan.forget_neighbor(client, service)  // On a Host: host.forget_neighbor(service, handle)
  lan.send(client, service, "after")
  for event in lan.run_for(1s) {
    if event.host == standby and event.action is :received(:packet(text)) { Console.print(text) }
  }
}
```
This prints `after`. Without the call, that packet goes to the dead primary.

**Once a neighbor is forgotten, whoever claims its address first gets the traffic, even a liar.** So
does the old owner, if it's alive, or its reply was still on the way. Anyone can cause a
`duplicate_claim`, so forgetting at each of those gives up the protection that a confirmed owner has.
- The call frees the neighbor's entry and ends its questions, whatever its status. It puts nothing on
  the wire and gives no notice. Any packets that were parked for it come back oldest first, dropped as
  `forgotten`.
- A late reply is ignored while the address has no status.
- The next packet opens a search, which any `search_limit` applies to. So during a scan, a forgotten
  gateway's packets may be `rate_limited`. The call itself neither spends nor refunds allowance.
- It does nothing for an address that the host doesn't remember, such as its own, 0.0.0.0 or a group's.
  Nor does it while the host has no address, or is probing.

## Surviving a scan
A *scan* is a stream of packets for dead addresses. By default, one can fill the directory and the store,
and cut off live neighbors. A router should set a search limit. This is a good start:
```stet
import net/neighbors { SearchLimit, Settings }

const router = Settings { search_limit: SearchLimit { count: 64, interval: 10ms } }
```
The limit only applies to searches. A known neighbor's inquiries are never limited, counted or refunded,
so a gateway is found again after an outage.
- A search costs one from an allowance of `count`, which refills by one per `interval`, or at once if
  that's zero. A packet that it can't pay for is dropped as `rate_limited`. A search that hears from
  its address is refunded.
- If `count` searches are open, or every entry is an open inquiry, a new search replaces the one that
  was opened first. That one's packets are dropped as `crowded_out`, and its address is forgotten.
- When the store is full and searches hold at least half of it, the oldest of their packets is
  dropped. But if the new packet's neighbor has half of the store, it still loses its own oldest.

So a scan changes nothing for the known neighbors, failed ones included, if **`max_neighbors` is at least
their number plus `count`,** and their packets fill at most half of `max_parked`, counting the one that's
being handed over. The settings above protect 192 neighbors and 32 parked packets. Strangers that have
asked for the host count among those neighbors, and you can't limit how many do. Call `forget_neighbor`
for a neighbor that's gone for good, or each sweep of a scan will ask for it outside the limit.

**A host can't tell a new live neighbor from a dead address.** So a longer interval means fewer
broadcasts, but more lost first packets during a scan, and a burst of over `count` new neighbors loses
some too. Even with a zero interval, a neighbor has to answer before `count` more searches are opened.

test/scan.stet measured these, with a `count` of 64. For a minute, a router is scanned at random
moments, while it sends 6,000 packets to its gateway, and one to each of 100 new live neighbors.

| Dead addresses a second | `interval` | Broadcasts | Gateway's packets lost | First packets lost |
|-:|-:|-:|-:|-:|
| 100 | no limit | 15,482 | 994 | 21 |
| 100 | 0 or 2 ms | 6,198 | 0 | 0 |
| 100 | 10 ms | 6,107 | 0 | 1 |
| 100 | 100 ms | 1,941 | 0 | 87 |
| 1,000 | no limit | 15,644 | 5,490 | 90 |
| 1,000 | 0 | 60,345 | 0 | 0 |
| 1,000 | 2 ms | 30,113 | 0 | 50 |
| 1,000 | 10 ms | 6,071 | 0 | 92 |
| 1,000 | 100 ms | 1,930 | 0 | 99 |

## Probing on a slow or lossy wire
**A host can only heed a defense that reaches it in time.** If none does, it wins an address that's in
use, and the rightful owner may then lose it.

`defense_wait` should exceed the wire's longest round trip. With 3 s of latency each way, a newcomer
won a taken address in all of 100,000 runs with the default wait, and in none with 7 s.

Choose `probes` by the wire's loss. This is how often a newcomer won a taken address in 100,000 runs,
as test/bad_wire.stet measures it.

| `probes` | 10% loss | 30% loss |
|-:|-:|-:|
| 1 | 19,001 | 51,028 |
| 3 | 711 | 13,249 |
| 5 | 22 | 3,513 |
| 10 | 0 | 117 |
| 20 | 0 | 0 |
| 30 | 0 | 0 |

Each further probe multiplies the risk by 0.19 at 10% loss and by 0.51 at 30%, so it's never zero, and
adds 1 to 2 s to a claim. That's for frames that are lost independently, and not in bursts.

## Speed
These were measured on one core of a shared x86-64 machine, whose speed varies by over two times.
Each time is the best of 20 runs, and the memory is the whole program's peak.

| | Time | Memory |
|-|-:|-:|
| test/router.stet: a host sends 600 million packets to 3,000 neighbors | 2.1 s | 1.3 MB |
| The same, with random addresses in place of consecutive ones | 2.5 s | |
| test/lan.stet: 1,000 hosts on a wire claim addresses, and send 200,000 packets | 0.25 s | 305 MB |

About 1.9 s of the router's time is the caller's own loop. A broadcast on a wire makes an event of 56
bytes for every host, and 275 MB of that peak is the five million that one `run_for(10s)` returns
while the hosts probe. To hold fewer at once, let the time pass in shorter calls.

test/load.stet measured these while the machine was busy.

| | 256 neighbors | 65,536 neighbors |
|-|-:|-:|
| Send to a confirmed neighbor | 3 ns | 30 ns |
| Evict a neighbor, ask for a new one, park, hear the answer and send | 115 ns | 460 ns |

With a search limit, a packet that replaces a search and pushes another packet out of the store took
58 ns among 64 searches, 56 ns among 4,096 and 106 ns among 65,536 (test/scan.stet, best of 10).

Forgetting a neighbor that has a packet parked, and then sending it another, took 59 ns among 256
neighbors and 290 ns among 65,536 (test/load.stet, best of 3).

The hash isn't keyed, so addresses that are picked to collide can make a lookup read up to
`max_neighbors` entries. With such neighbors a confirmed send took 0.2 µs among 256, and 47 µs among
65,536. A request from such a stranger took 2 µs and 240 µs. Giving up the address with 65,536 of them
took 8 s, where it takes 5 ms with ordinary ones. Regular addresses can also collide by chance. With 50
neighbors in each of 1,024 subnets that were 2^17 apart, a confirmed send took over 200 ns.

## What's proved
`stet prove` checks that these hold for a `Host` after any calls, with any settings, any bytes and any
times.

These are about packets:
- **Each packet comes back exactly once,** as sent or as dropped. Between calls, the only ones that
  haven't are the parked ones, and `close` leaves none.
- **The packets for one address come back in the order that they were handed over.**
- **A packet only goes to a hardware address that claimed its destination,** at some time, in a
  message that was passed to `receive`. A packet for a group goes nowhere but to `group_mac`. That
  it's sent, and not dropped, is only tested.
- **A send to a confirmed neighbor is a single lookup.** It hashes the address once, searches the
  table at most once, and never enters the code that parks and asks. The packet goes out in that call,
  to the confirmed owner, and nothing else comes out.
- A packet for a stale neighbor goes out at once too, and that call asks nobody but the owner. That the
  neighbor is rechecked at all is only tested.
- If the host has an address, a packet for a neighbor with no status is parked behind a broadcast
  question. It's dropped instead only if a `search_limit`'s allowance can't pay, or if every entry is
  an open inquiry and no search gives way. Neither applies to a neighbor that's marked as known. That
  a failure marks the right ones is only tested.
- **Packets share one inquiry.** A packet for an unresolved neighbor is parked, with no new question.
  While the host keeps its address, it asks for a neighbor again only after one of these:
  - The last question has run out.
  - It has heard from that address.
  - All of that neighbor's packets have been dropped, because its search gave way or
    `forget_neighbor` was called for it.
- Only a search gives way, and only under a `search_limit`, when `search_count` has reached `count` or
  every entry is an open inquiry. Which inquiries count as searches is only tested. A host keeps the
  limit that it was made with, or the lack of one.

These are about the host's own address:
- **A defended address is never used.** Once a probing host has received a readable message from a
  sender with that address, it has no address, and puts nothing on the wire, until `claim_address` is
  called again.
- A host only starts to use an address once it has broadcast all of its `probes` for it. By then the
  whole of its `defense_wait` has passed since the last, or its clock has reached `distant_future`.
  No tick sends more than one probe.
- A host sends packets only while it has an address. Each of its messages is in that address's name,
  or is a probe for the one that it wants.
- A host answers every probe for the address that it's using, and no probe takes that address away.

These are about other hosts' messages, while this one has an address. A message counts if it's readable,
and doesn't give this host's hardware or network address as its sender's.
- A request for the host's address is answered.
- A message sends all the packets that were waiting for its sender.
- An answer to an open question confirms its sender for `confirmed_for`. No other message starts or
  lengthens its sender's confirmation.
- A rival for a confirmed neighbor is reported, and its message leaves the owner in place. No rival
  displaces an owner that's being rechecked, even by answering.
- No message confirms a neighbor or has it asked for, unless it was already confirmed or being asked
  for.
- No message gives a status to an address that has none, except its request for this host.

These are about the other calls:
- `forget_neighbor` leaves its address with no status, and puts out nothing but dropped packets. It
  leaves alone every other neighbor's status, the time that each other open question runs out, and
  the host's own probe.
- `next_deadline` is up to date after every call, and there is one whenever a packet is parked. If the
  caller's clock has never stepped back, no open question runs out before it.
- None of `claim_address`, `send`, `receive`, `tick`, `forget_neighbor`, `release_address`, `status`,
  `search_count` and `next_deadline` panics or allocates, apart from what your closure does. `close`
  doesn't panic.
- `receive` and `tick` always end, and a tick asks no more questions than there are entries.
- The decoder accepts just the messages that `is_readable` in arp.stet describes byte by byte, and
  reads the sender and the target address from where RFC 826 puts them. Every message from a possible
  sender reads back as it was written.

Those rest on proofs that the hash table and the directory behave as maps, that a belief reads back as
it was packed, and that the store behaves as one list.

On a `Wire`, a broadcast is passed on for delivery to every host that its message could change or make
speak.

### Where the proofs stop
- A claim can't see a closure's calls, so the claims about outputs read a proof-only record, which
  ledger.stet writes beside each call of `emit`. That those few lines agree is only tested, except
  for a send to a confirmed neighbor, which proved.stet follows into the closure. A script,
  test/one_way_out.sh, checks that no other module calls `emit`.
- They're checked for packets of type Int, and most also for Text, with the closures that this
  project passes. For any type, the compiler checks that the host has no code that copies or discards
  a packet, so a packet can be a `must finish` buffer.
- "Confirmed", "stale" and the rest mean what `status` returns. It's only tested that sends, ticks and
  messages about other addresses don't lengthen a confirmation, cut it short without cause, or hand
  the neighbor's traffic to a rival.
- A host is proved to use the `probes`, `defense_wait` and `search_limit` that you gave it. For the
  other settings, such as `confirmed_for` and `retry_interval`, that's only tested.
- A defense that's lost, or isn't passed to `receive` in time, can't stop a probe.

## What's only tested
These aren't proved. `stet test --scripts` runs their tests.
- An inquiry asks as many questions as the settings say, and ends. So it's only tested that a parked
  packet comes back in good time.
- A neighbor gets at most one more recheck after its last packet, whatever is heard, and a wire then
  falls silent. tests/silence.tests draws what a host hears, and how a wire is split.
- When there's no room, the right entry is forgotten and the right packet is pushed out. Each drop has
  the right reason, the notices are the right ones, and `group_mac` works out the right address.
  tests/model.tests compares the outputs for neighbors with those of a plain, slow version.
- Under a search limit, a host opens only the searches that its allowance can pay for, gets its refunds,
  replaces the oldest search, and has no more than `count` open. The plain version covers those too, with
  a limit and without. In tests/scan.tests, a scanned host has to treat its known neighbors just as an
  unscanned twin does, and go on asking for those that have failed.
- Once a neighbor is forgotten, its old owner gets no packet unless it claims the address again. The
  allowance is left alone, and other neighbors keep their packets and their later questions. The plain
  version covers that. In tests/forgetting.tests, a host that forgets one neighbor has to treat the
  others just as a twin that doesn't.
- The probes are the right time apart, and wait a minute after ten conflicts. A host with no rival does
  win its address and announce it. After that it defends the address once, and then gives it up.
- A host ignores its own echoes, and the default probe keeps its exact times.
- A wire gives each host its settings, delivers what it's passed, and doesn't panic. Its unicast frames,
  losses and timers are only tested too. tests/plain_wire.tests compares it with a wire that calls every
  host.

tests/rules.tests watches five competing hosts on a bad wire, and tests/outputs.tests watches one host
whose caller changes its address and steps its clock back.
