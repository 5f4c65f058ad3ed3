# Notes

## Open questions about the spec
- **Which protocol?** The spec names none. The package speaks ARP for IPv4 on Ethernet (RFC 826),
  and probes as RFC 5227 says. It doesn't do IPv6.
- **"Original order" among which packets?** Among those for one neighbor. One order for all of them
  would let a dead neighbor hold up everyone else's.
- **When is a stale entry rechecked?** When a packet is next sent to it, so an idle host is silent.
  "Quietly" is taken to mean that only the old owner is asked, and that packets aren't held up.
- **Who wins when a second host claims a confirmed neighbor's address?** The known owner, for as
  long as it answers. RFC 826 believes the latest message, but then one delayed answer would divert
  the traffic. The price is that a real takeover is followed only after one failed recheck.
- **Should a bad wire get more probes?** A host can only heed a defense that reaches it, and RFC 5227's
  three probes and two seconds are fixed. It won a taken address in 0.7% of runs at 10% loss, in 13% at
  30%, and on a wire with 3s of latency. Settings for the probes would make that rarer.
- **Must a lookup be quick on a hostile wire?** The hash isn't keyed, so anyone can pick addresses that
  collide (README.md has the times). A secret key from the caller would stop that, but a subnet's
  consecutive addresses would then collide as often as random ones.
- **Should one repeated frame cost a host its address?** It counts as two conflicts, as in RFC 5227, so
  on a wire that repeats frames both rivals can give up. The alternative is to ignore conflicts for a
  moment after a defense, in which time both would keep the address.
- **May hosts share a hardware address?** An owner defends its address against such a clone. But clones
  that start to probe together both win, unreported, and clones can't find each other, since each takes
  the other for an echo. A setting that says the wire never echoes would mend both.
- **Should a recheck give way to a new neighbor?** It's an open inquiry, so when every entry is being
  rechecked, a new neighbor's packet is dropped. Rivals for all the confirmed neighbors can cause that,
  until the owners answer. Forgetting a recheck would make room, but let its rival in.
- **Should `close` be compulsory?** A host that's discarded, as a wire's hosts are, doesn't report its
  parked packets. `must finish` would rule that out, and every caller would have to close on each path.

## Rules that must always hold
1. Every packet that I hand over is sent or reported as dropped, exactly once.
2. My packets for one neighbor go out in the order that I handed them over.
3. However many packets wait for a neighbor, they share one inquiry.
4. My host never starts using an address that another host defended during its probe.
5. A packet only goes to a hardware address that claimed its destination.
6. Sending to a confirmed neighbor costs a single lookup.
7. Nothing that arrives on the wire crashes my host, or makes it use more memory.

## Other rules
- When the store is full, the packet that has waited longest is dropped. But if the new packet's
  neighbor already has half of the store, it loses its own oldest.
- When the directory is full, it forgets a failed neighbor, else a stale one, else the one that was
  confirmed longest ago. It never forgets an open inquiry, and if all are open the packet is dropped.
- A host that asks for this one gets a stale entry, unless that would push out a confirmed one. No
  other stranger gets an entry.
- Only a reply to an open question confirms a neighbor. Any other message from a neighbor that's
  unresolved or failed makes it stale, and releases its packets.
- A stale entry follows a new owner's request or announcement at once, with `neighbor_moved`. A rival
  gets `duplicate_claim` if the entry is confirmed or being rechecked, or if it sent an unasked reply.
  A confirmed owner is then rechecked at once, and a stale one when it next has a packet.
- A packet that's sent while the host has no address, or is probing, is dropped and not parked.
- Giving up or changing the address forgets every neighbor.
- A packet for 255.255.255.255 or a multicast address goes out with no inquiry. The host knows no
  netmask or routes, so the caller passes the next hop, and 255.255.255.255 for a subnet's broadcast.
- Another host's probe for the same address also ends this host's probe.
- A host defends its address once, and gives it up at a second conflict within ten seconds.
- After ten conflicts with no address won, each probe first waits a minute.
- A late tick delays the later probes and questions, and never shortens the wait for an answer.
- A tick at `MonotonicTime.distant_future()` gives up every open inquiry, with no more questions.
- If the caller's clock steps back, a question may be repeated or given up late. No packet is lost.
- A message from this host's own hardware address is ignored as an echo, unless its sender has the
  address that's being probed, or it's a probe for the address that this host is using.
- A message whose sender has a zero or group hardware address, or a group's network address, is
  refused.
