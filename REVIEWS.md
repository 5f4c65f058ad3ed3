# Reviews

## 2027-01-07, at 0c6b6e7
One small bug was found. No packet was lost, repeated or reordered, and nothing panicked.

### What I tried
All of it was from a separate project that added the package.
- README's examples, which do what it says.
- 20,000 random wires of 2 to 130 hosts, with tiny stores, 1 µs periods, zero latency, total loss, clones,
  unplugging, new claims and forgetting. I checked that each packet came back once and in order, that it
  went only to a host that had claimed its address since that was last forgotten, and `count`.
- Forgetting beside a recheck and a lapsed failure, strangers beside a scan, echoes, two halves of a wire
  being joined, a clock that steps back, group addresses, and odd text for `Ip.parse` and `Mac.parse`.
- 65,536 neighbors at 24 different strides, and 4 million at three. A confirmed send took 5 to 23 ns.

### Bug: a forgotten neighbor's late reply is believed, though the address has no status
It needs a search to fail in between, so with the default settings the reply is at least 8 s late.
- **Input.** The settings are the defaults, and the host is ticked at each deadline. G is confirmed at
  20 s. At 60 s a packet for G starts a recheck, G is forgotten, and another packet opens a search. That
  fails at 63 s. At 69 s `status` gives none for G. The old owner's reply to the recheck then arrives, and
  the host is given a third packet for G.
- **The right answer.** G still has no status, and the packet is parked behind a broadcast question.
  README.md says "A late reply is ignored while the address has no status", and so does the ticket.
- **What it did.** G became stale, with the old owner. The packet went straight there, and only the old
  owner was asked.
- **Without forgetting.** An address that failed an hour ago has no status either. A stranger's
  announcement for it made it stale, with no notice, and the stranger got the next packet. NOTES.md gives
  an entry to no stranger but one that asks for this host. For an address that had never been asked for,
  the same announcement was ignored.

### For the owner to decide
I saw each of these. They may be deliberate, but could hurt a user.
1. **Strangers can undo the protection from a scan.** With README's router settings, a gateway was
   confirmed at 20 s. At 51 s, when it was stale, 256 requests for the host from made-up addresses pushed it
   out. After packets for 64 dead addresses, its packet was dropped as `rate_limited`. Each such stranger
   counts as a known neighbor, so the caller can't keep their number within `max_neighbors` less `count`.
2. **Two frames take a host's address away.** A stranger's announcement, sent twice, gave `address_lost`.
   On a wire that repeats every frame, both of two rivals gave the address up, in all of 1,000 runs.
3. **A failover can take 33 s, where README.md says 3 s.** That's if the new owner's announcements are
   missed. An owner that was confirmed at 10 s died at 11 s, and its successor got no packet until 43 s.
4. **A host can be refused by its own echo.** It claimed the address that it was using, heard a late echo
   of its own announcement, and reported `address_refused`, with itself as the rival.
5. **Clones that start to probe at the same moment both win,** unreported. A gap of 1 to 99 ms was enough
   to stop that.
6. **Only a reply to this host counts as "an unasked reply".** NOTES.md says that one gets
   `duplicate_claim`. A rival's reply whose target was a third host moved a stale entry to the rival.
7. **Colliding addresses slow more than lookups.** With 65,536 of them, `release_address` took 8 s, where
   it takes 5 ms with ordinary ones.
8. **A clock that steps back holds up newer questions too.** After a question at 1 h and another at 20 s,
   `next_deadline` was 1 h 1 s, so the second's packet would wait an hour to be asked for again.
