# Notes

## Open questions about the spec
None.

## Rules that must always hold
1. Every packet that I hand over is sent or reported as dropped, exactly once.
2. My packets for one neighbor go out in the order that I handed them over.
3. However many packets wait for a neighbor, they share one inquiry.
4. My host never starts using an address that another host defended during its probe.
5. A packet only goes to a hardware address that claimed its destination.
6. Sending to a confirmed neighbor costs a single lookup.
7. Nothing that arrives on the wire crashes my host, or makes it use more memory.
8. My host never starts using an address until it has broadcast all the probes that I set, and my
   whole wait has passed since the last, with no defense received. At the end of time,
   `MonotonicTime.distant_future()`, every wait counts as over.
9. With `probes` and `defense_wait` at their defaults, every output and its time is as it was before
   they were settings, except where another rule here or in README.md says otherwise.
10. With a `search_limit`, packets for addresses that never answer change nothing for my known
    neighbors: none is forgotten, and none of their packets is dropped or delayed on that account.
    That's so while they number at most `max_neighbors` less `count`, and their packets fill at most
    half of the store, counting the one that's being handed over.
11. My host never has more than `count` searches open, and never opens one that its allowance can't
    pay for.
12. With no `search_limit`, every output and its time is as it was before that was a setting, with the
    same exception.
13. Once I've forgotten a neighbor, no packet for its address goes to its old hardware address, unless
    that claims the address again.
14. Forgetting a neighbor changes no other neighbor's status, and doesn't move or end any other
    neighbor's questions.
15. After my last packet for a neighbor, my host starts at most one more recheck of it, whatever it
    hears.
16. A scan never stops my host asking for a known neighbor, even one that has failed, while they number
    at most `max_neighbors` less `count`.
17. No message gives a status to an address that has none, except its request for my host.

## Other rules
- The package speaks only ARP for IPv4 on Ethernet, and doesn't do IPv6.
- Packets for different neighbors may overtake each other, so a dead neighbor holds up no other.
- A stale entry is rechecked when a packet is next sent to it, so an idle host is silent. Only the old
  owner is asked, and packets aren't held up.
- While a neighbor is confirmed or being rechecked, its owner keeps its traffic, so a real takeover is
  followed only after one failed recheck. Once the confirmation lapses, and until the next packet, one
  announcement can take it from a live owner.
- The hash isn't keyed, so addresses that collide make lookups slow, and giving up the address too.
  Regular ones can collide by chance, as subnets that are 2^17 apart do.
- When the store is full, the packet that has waited longest is dropped. But if the new packet's
  neighbor already has half of the store, it loses its own oldest. Failing that, with a `search_limit`,
  searches that together hold at least half lose the oldest of their packets.
- When the directory is full, it forgets an address whose search failed, else a known neighbor that
  failed, else a stale one, else the one that was confirmed longest ago. If all are open inquiries the
  packet is dropped, unless a search gives way.
- Only a search ever gives way, and only with a `search_limit`. A recheck is an open inquiry too, but
  neither it nor the broadcast that follows it is a search.
- An unanswered search stays open until a tick gives it up, however late that tick is, unless it gives
  way or is forgotten.
- Any message that ends a search earns the refund, even if it isn't a reply. One that comes after the
  search has failed, given way or been forgotten earns none.
- A host keeps one allowance for its whole life, which goes on refilling while it has no address. At
  the end of time it has only what it has earned.
- `count` may exceed `max_neighbors`, though it then keeps no room for known neighbors.
- A host that asks for this one gets a stale entry, unless that would push out a confirmed one. It
  then counts as known, so requests from made-up addresses can push out a stale or failed neighbor.
- Once a failure has lapsed, a message from that address is treated as any stranger's, even if it's
  still known. So its announcement doesn't bring it back, and the next packet asks for it.
- Only a reply to an open question confirms a neighbor. Any other message from a neighbor that's
  unresolved or failed makes it stale, and releases its packets.
- A stale entry follows a new owner's request or announcement at once, with `neighbor_moved`. A rival
  gets `duplicate_claim` if the entry is confirmed or being rechecked, or if it sent this host an
  unasked reply. A confirmed owner is then rechecked at once, and a stale one when it next has a packet.
- But if the confirmation came from a recheck that a rival started, or from the broadcast after one, a
  rival is only reported. The neighbor becomes stale, and keeps its owner against all rivals until its
  next packet starts the recheck. A full directory can still forget it, as it can any stale neighbor.
- A packet that's sent while the host has no address, or is probing, is dropped and not parked.
- Giving up or changing the address forgets every neighbor.
- `forget_neighbor` leaves an address with no status, ends its questions and frees its entry, even one
  whose failure has lapsed. Its parked packets are dropped as `forgotten`, oldest first. The call puts
  nothing on the wire, gives no notice, and neither spends nor refunds allowance.
- A forgotten neighbor is a stranger. Its late reply is ignored, its request for this host gets it a
  stale entry, and the next packet for it needs a search, even if it was known or had just failed.
- Forgetting the host's own address, 0.0.0.0 or a group's does nothing. Nor does forgetting any address
  while the host has none, or is probing.
- Forgetting a neighbor doesn't call back the frames that are already on a wire.
- `close` is optional. A host that's discarded without it, as a wire's hosts are, doesn't report its
  parked packets.
- A packet for 255.255.255.255 or a multicast address goes out with no inquiry. The host knows no
  netmask or routes, so the caller passes the next hop, and 255.255.255.255 for a subnet's broadcast.
- `probes` is at least 1, and `defense_wait` is more than zero. Both apply to every claim of the host's.
- Whatever the settings, the first probe usually comes within 1 s, the others 1 to 2 s apart, and the
  two announcements 2 s apart.
- A rival ends the probe at any stage, up to the win. Another host's probe for the same address counts.
- A host defends its address once, and gives it up at a second conflict within ten seconds. A defense
  under an earlier claim doesn't count.
- A frame that the wire repeats counts as two conflicts, so both rivals can give the address up.
- After ten conflicts with no address won, a claim's first probe comes a minute after the latest, or
  after the usual delay, whichever is later. Claiming again doesn't restart that minute, though each
  claim starts its probes afresh.
- A late tick delays the later probes and questions, and never shortens the wait for an answer. It
  skips no probe, and no tick sends more than one.
- A tick at `MonotonicTime.distant_future()` gives up every open inquiry, with no more questions. Each
  probe still takes a tick of its own, so a wire that's run that far sends them all.
- If the caller's clock steps back, a question may be repeated or given up late, even one that's asked
  after the step. No packet is lost. The allowance refills late too, since no stretch of time is counted
  twice, and the minute after ten conflicts ends late.
- A message from this host's own hardware address is ignored as an echo, unless its sender has the
  address that's being probed, or it's a probe for the address that this host is using.
- So an owner defends its address against a host with the same hardware address. But such clones both
  win, unreported, if they start to probe together, and they can't find each other. And a host that
  claims its own address again can be refused by a late echo of its own announcement.
- A message whose sender has a zero or group hardware address, or a group's network address, is
  refused.
