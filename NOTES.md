# Notes

## Open questions about the spec
None.

## Rules that must always hold
1. Every packet that I hand over is sent or reported as dropped, exactly once.
2. My packets for one neighbor go out in the order that I handed them over.
3. However many packets wait for a neighbor, they share one inquiry.
4. My host never starts using an address that another host defended during its probe. Nor does it start
   before it has broadcast all the probes that I set, and my whole wait has passed since the last. At
   the end of time, `MonotonicTime.distant_future()`, every wait counts as over.
5. A packet only goes to a hardware address that claimed its destination. If I've forgotten that
   neighbor, only a claim since then counts.
6. Sending to a confirmed neighbor costs a single lookup.
7. Nothing that arrives on the wire crashes my host, or makes it use more memory.
8. With a `search_limit`, packets for addresses that never answer change nothing for my known neighbors,
   while those number at most `max_neighbors` less `count`. None is forgotten on that account, and my
   host never stops asking for one, even one that has failed. Nor is a packet of theirs dropped or
   delayed, while their packets fill at most half of the store, counting the one that's being handed over.
9. My host never has more than `count` searches open, and never opens one that its allowance can't
   pay for.
10. Forgetting a neighbor changes no other neighbor's status, and doesn't move or end any other
    neighbor's questions.
11. After my last packet for a neighbor, my host starts at most one more recheck of it, whatever it
    hears.
12. No message gives a status to an address that has none, except its request for my host.

## Other rules
README.md explains the terms, under "How it works".

Packets:
- Packets for different neighbors may overtake each other, so a dead neighbor holds up no other.
- A packet that's sent while the host has no address, or is probing, is dropped and not parked.
- A packet for 255.255.255.255 or a multicast address goes out with no inquiry. The host knows no
  netmask or routes, so the caller passes the next hop, and 255.255.255.255 for a subnet's broadcast.
- Forgetting a neighbor doesn't call back the frames that are already on a wire.

What a message does to a neighbor:
- A message whose sender has a zero or group hardware address, or a group's network address, is
  refused.
- A stranger that asks for this host gets a stale entry, unless that would push out a confirmed
  neighbor or an open inquiry.
- Once a failure has lapsed, a message from that address is treated as any stranger's, even if it's
  still known. So its announcement doesn't bring it back, and the next packet asks for it.
- A message from a neighbor that's unresolved or failed makes it stale, unless it answers an open
  question.
- A rival gets `duplicate_claim` if the neighbor is confirmed or being rechecked, or if it sent this host
  an unasked reply. A confirmed owner is then rechecked at once, and a stale one when it next has a packet.
- But if the confirmation came from a recheck that a rival started, or from the broadcast after one, a
  rival is only reported. The neighbor becomes stale, and keeps its owner against all rivals until its
  next packet starts the recheck. A full directory can still forget it, as it can any stale neighbor.
- Any other stale neighbor follows a rival at once, with `neighbor_moved`. A request or a reply to a
  third host does that, just as an announcement does.

When there's no room:
- When the store is full, the packet that has waited longest is dropped. But if the new packet's
  neighbor already has half of the store, it loses its own oldest. A `search_limit` adds a second
  exception, which README.md gives.
- When the directory is full, it forgets an address whose search failed, else a known neighbor that
  failed, else one whose confirmation has run out, else any other stale one, else the one that was
  confirmed longest ago. It never forgets an open inquiry, and a recheck is one.

Searches:
- An unanswered search stays open until a tick gives it up, however late that tick is, unless it gives
  way or is forgotten.
- Any message that ends a search earns the refund, even if it isn't a reply. One that comes after the
  search has failed, given way or been forgotten earns none.
- A host keeps one allowance for its whole life, which goes on refilling while it has no address. At
  the end of time it has only what it has earned.
- `count` may exceed `max_neighbors`, though it then keeps no room for known neighbors.

The host's own address:
- Giving up or changing the address forgets every neighbor.
- Whatever the settings, the first probe usually comes within 1 s, and the two announcements 2 s apart.
- A rival ends the probe at any stage, up to the win. Another host's probe for the same address counts.
- Two conflicts within ten seconds only cost a host its address if both come under the same claim.
- A frame that the wire repeats counts as two conflicts, so both rivals can give the address up.
- After ten conflicts with no address won, a claim's first probe comes a minute after the latest, or
  after the usual delay, whichever is later. Claiming again doesn't restart that minute, though each
  claim starts its probes afresh.
- A message from this host's own hardware address is ignored as an echo, unless its sender has the
  address that's being probed, or it's a probe for the address that this host is using.
- So an owner defends its address against a host with the same hardware address. But such clones both
  win, unreported, if they start to probe at the same moment, and they can't find each other. And a host
  that claims its own address again can be refused by a late echo of its own announcement.

Time:
- A late tick delays the later probes and questions, and never shortens the wait for an answer.
- A tick at `MonotonicTime.distant_future()` gives up every open inquiry, with no more questions. Each
  probe still takes a tick of its own, so a wire that's run that far sends them all.
- If the caller's clock steps back, a question may be repeated or given up late. One that's asked after
  the step waits behind those from before it, for up to the length of the step. No packet is lost. The
  allowance refills late too, since no stretch of time is counted twice, and the minute after ten
  conflicts ends late.
