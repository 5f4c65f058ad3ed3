# Reviews
Both bugs below are fixed. So are the first review's point 3, and the second's points 1 and 3. The owner
settled the other points as the program behaves, and NOTES.md has those rules.

## 2027-01-07, at 0c6b6e7
One small bug was found. No packet was lost, repeated or reordered, and nothing panicked.

### What I tried
All of it was from a separate project that added the package.
- README's examples, which do what it says.
- 20,000 random wires of 2 to 130 hosts, with tiny stores, 1 µs periods, zero latency, total loss, clones,
  unplugging, new claims and forgetting. I checked that each packet came back once and in order, that it
  went only to a host that had claimed its address since that was last forgotten, and `count`.
- Forgetting beside a recheck and a lapsed failure, strangers beside a scan, echoes, two halves of a wire
  being joined, a clock that steps back, group addresses, and odd text for `Ip.parse` and `Mac.parse`.
- 65,536 neighbors at 24 different strides, and 4 million at three. A confirmed send took 5 to 23 ns.

### Bug: a forgotten neighbor's late reply is believed, though the address has no status
It needs a search to fail in between, so with the default settings the reply is at least 8 s late.
- **Input.** The settings are the defaults, and the host is ticked at each deadline. G is confirmed at
  20 s. At 60 s a packet for G starts a recheck, G is forgotten, and another packet opens a search. That
  fails at 63 s. At 69 s `status` gives none for G. The old owner's reply to the recheck then arrives, and
  the host is given a third packet for G.
- **The right answer.** G still has no status, and the packet is parked behind a broadcast question.
  README.md says "A late reply is ignored while the address has no status", and so does the ticket.
- **What it did.** G became stale, with the old owner. The packet went straight there, and only the old
  owner was asked.
- **Without forgetting.** An address that failed an hour ago has no status either. A stranger's
  announcement for it made it stale, with no notice, and the stranger got the next packet. NOTES.md gives
  an entry to no stranger but one that asks for this host. For an address that had never been asked for,
  the same announcement was ignored.

### For the owner to decide
I saw each of these. They may be deliberate, but could hurt a user.
1. **Strangers can undo the protection from a scan.** With README's router settings, a gateway was
   confirmed at 20 s. At 51 s, when it was stale, 256 requests for the host from made-up addresses pushed it
   out. After packets for 64 dead addresses, its packet was dropped as `rate_limited`. Each such stranger
   counts as a known neighbor, so the caller can't keep their number within `max_neighbors` less `count`.
2. **Two frames take a host's address away.** A stranger's announcement, sent twice, gave `address_lost`.
   On a wire that repeats every frame, both of two rivals gave the address up, in all of 1,000 runs.
3. **A failover can take 33 s, where README.md says 3 s.** That's if the new owner's announcements are
   missed. An owner that was confirmed at 10 s died at 11 s, and its successor got no packet until 43 s.
4. **A host can be refused by its own echo.** It claimed the address that it was using, heard a late echo
   of its own announcement, and reported `address_refused`, with itself as the rival.
5. **Clones that start to probe at the same moment both win,** unreported. A gap of 1 to 99 ms was enough
   to stop that.
6. **Only a reply to this host counts as "an unasked reply".** NOTES.md says that one gets
   `duplicate_claim`. A rival's reply whose target was a third host moved a stale entry to the rival.
7. **Colliding addresses slow more than lookups.** With 65,536 of them, `release_address` took 8 s, where
   it takes 5 ms with ordinary ones.
8. **A clock that steps back holds up newer questions too.** After a question at 1 h and another at 20 s,
   `next_deadline` was 1 h 1 s, so the second's packet would wait an hour to be asked for again.

## 2027-01-07, a second look, at 3e1f989
One bug was found. The code hasn't changed since the review above, so its bug and limits still stand.

### What I tried
I looked where that review didn't, again from separate projects that added the package.
- Whether a wire falls silent once nobody sends: 1.6 million random stories of 4 to 6 hosts that share
  two addresses, with splits, loss, clones and forgetting. That found the bug.
- 288 wires with latency, jitter and periods from the shortest to the longest Duration, the largest
  `count`, and runs up to the end of time. Every packet came back, and nothing panicked or hung.
- A caller whose packets are `must finish` buffers. It ran correctly, and `stet release` passed.
- 754 layouts of many subnets with a few hosts each, in both byte orders. Every confirmed send went out.
- An outage during a scan, a stranger at the moment that a confirmation lapses, and repeated claims.
- test/scan.stet and test/bad_wire.stet, which give exactly the figures in README's two tables.

### Bug: idle hosts recheck each other forever, and with zero latency `run_for` never returns
It needs two addresses that each have two owners, as when a split wire is joined again.
- **Input.** The settings and conditions are the defaults. Hosts 0 and 2 have the hardware address
  02:00:00:00:00:01, host 1 has …:02, and host 3 has …:04.
  1. With only 0 and 1 plugged in, they claim 10.0.0.1 and 10.0.0.2. Run for 10 s.
  2. With only 2 and 3 plugged in, they claim the same two. Run for 10 s.
  3. With only 0 and 1 plugged in, 0 sends a packet to 10.0.0.2. Run for 1 s.
  4. With only 2 and 3 plugged in, 2 sends a packet to 10.0.0.2. Run for 1 s.
  5. Plug all four in, and run for 1 s, in which nothing happens.
  6. Host 1 sends one packet to 10.0.0.1. Nobody sends again.
- **The right answer.** The duplicate is reported, and the wire then falls silent. SPEC.md says that
  entries are rechecked "quietly", and NOTES.md that "an idle host is silent". NOTES.md does let a rival
  cause a recheck, but no owner would want one packet to cause endless ones. `run_for` has to return.
- **What it did.** An hour later the hosts were still sending 1,000 ARP frames a second, with 500
  `duplicate_claim` notices a second. All four still used their addresses. With `latency: 0s`, the
  `run_for(1s)` after step 6 didn't return, and had taken 2.6 GB when I stopped it after 2 s.
- **Without clones.** Give the four hosts different hardware addresses, and do steps 1 and 2. Then for
  each n from 0 to 3, plug in only n and (n + 1) % 4, let n forget the other's address and send it a
  packet, and run for 100 ms. Plug all four in. An hour later there were 2,000 frames and 1,000 notices a
  second, and with zero latency it hung too.
- **Without clones or forgetting.** Four hosts each won one of the two addresses while alone, and then
  sent a few packets on a shared wire with 60% loss. Once the loss stopped, 26 to 122 runs in 100,000
  were still not silent 20 s later.

### For the owner to decide
I saw each of these. They may be deliberate, but could hurt a user.
1. **After a short outage, a steady scan can keep a gateway cut off.** With README's router settings, a
   dead address was scanned every 1 ms, and the gateway was given a packet every 10 ms. It was unplugged
   from 45 s to 65 s, so it failed and was no longer known. It had got no packet by 620 s, when I stopped,
   and 55,899 were `rate_limited`. With no scan it was back at 69 s. It also came back at once if it
   announced itself, but that's the revival that the first review reports, so mending that could end it.
2. **One frame takes a live, busy neighbor's traffic.** A neighbor was confirmed at 20 s, and each second
   it got a packet and sent a request. At 50 s, just as it went stale, a stranger announced its address.
   That gave `neighbor_moved`, the next packet went to the stranger, and only the stranger was asked.
   NOTES.md allows it for a stale entry, but also says that an owner keeps its traffic while it answers.
3. **A caller that retries its claim can be left with no address.** After ten conflicts, it called
   `claim_address` for a free address every 30 s until it had one. Each call began the minute's wait
   again, so in an hour the host sent no probe and gave no notice.
4. **Regular addresses can collide without being picked to.** With 50 neighbors in each of 1,024 subnets
   that were 2^17 apart, a confirmed send took over 200 ns. It took 22 ns at 2^16, and 3 ns at 2^8.
