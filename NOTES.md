# Notes

## Open questions about the spec
- **Which protocol?** The spec names none. The package speaks ARP for IPv4 on Ethernet (RFC 826),
  and probes as RFC 5227 says. It doesn't do IPv6.
- **"Original order" among which packets?** Among those for one neighbor. One order for all of them
  would let a dead neighbor hold up everyone else's.
- **When is a stale entry rechecked?** When a packet is next sent to it, so an idle host is silent.
  "Quietly" is taken to mean that only the old owner is asked, and that packets aren't held up.
- **Who wins when a second host claims a confirmed neighbor's address?** The known owner, for as
  long as it answers. RFC 826 believes the latest message, but then one delayed answer would divert
  the traffic. The price is that a real takeover is followed only after one failed recheck.

## Rules that must always hold
1. Every packet that I hand over is sent or reported as dropped, exactly once.
2. My packets for one neighbor go out in the order that I handed them over.
3. However many packets wait for a neighbor, they share one inquiry.
4. My host never starts using an address that another host defended during its probe.
5. A packet only goes to a hardware address that claimed its destination.
6. Sending to a confirmed neighbor costs a single lookup.
7. Nothing that arrives on the wire crashes my host, or makes it use more memory.
