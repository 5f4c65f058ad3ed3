// The terms that the resolver's claims are written in. None of this is compiled.
part of resolver

// This holds between a host's calls, while it's using an address.
pub spec fn Resolver.is_valid<Packet: Any + Owned>(self, station: Station) -> Bool {
  @owes([]) and @is_consistent(station, none)
}

// The inquiry for `unasked` may have no deadline yet.
pub spec fn Resolver.is_consistent<Packet: Any + Owned>(
  self,
  station: Station,
  unasked: Ip?,
) -> Bool {
  @only_parks_for_asking(none)
    and @has_sound_entries(station)
    and @tracks_questions()
    and @is_in_deadline_order(unasked)
}

// The packets that are owed are the parked ones, and then these.
pub spec fn Resolver.owes<Packet: Any + Owned>(self, in_hand: [Ticket]) -> Bool {
  @ledger.owed.size == @parking.waiting.size + in_hand.size
    and (every at, stay in @parking.waiting { @ledger.owed[at] == stay.ticket })
    and (every at, ticket in in_hand { @ledger.owed[@parking.waiting.size + at] == ticket })
}

// Each parked packet is in its own neighbor's queue, and that neighbor is being asked for, unless
// it's the one whose queue is about to be emptied.
pub spec fn Resolver.only_parks_for_asking<Packet: Any + Owned>(self, emptying: Ip?) -> Bool {
  every stay in @parking.waiting {
    stay.to == stay.ticket.to
      and @directory.entries.get(stay.to) is some(entry)
      and entry.id == stay.queue
      and (entry.belief is :asking(_) or emptying == stay.to)
  }
}

pub spec fn Resolver.has_sound_entries<Packet: Any + Owned>(self, station: Station) -> Bool {
  @speaks_for(station) and every ip: Ip {
    if @directory.entries.get(ip) is some(entry) { is_sound(entry, @ledger.heard, station.ip) }
  }
}

// An entry is for another host, and any owner that it names has claimed its address.
spec fn is_sound(entry: Entry, heard: SpecSet<(Ip, Mac)>, own: Ip) -> Bool {
  entry.ip != own
    and entry.ip.is_for_one_host()
    and if entry.belief.owner() is some(mac) { heard.has((entry.ip, mac)) }
}

// Each open question belongs to an inquiry, whose deadline is when it runs out.
pub spec fn Resolver.tracks_questions<Packet: Any + Owned>(self) -> Bool {
  every ip: Ip {
    if @ledger.questions.get(ip) is some(until) { @directory.deadline_for(ip) == until }
  }
}

// Every question waits equally long, so inquiries come due in the order of their turns.
pub spec fn Resolver.is_in_deadline_order<Packet: Any + Owned>(self, unasked: Ip?) -> Bool {
  @ledger.has_clock_stepped_back or every first: Ip {
    if unasked != first and @directory.deadline_for(first) is some(due) {
      due <= @ledger.last_asked + @settings.retry_interval and every second: Ip {
        if unasked != second
            and @directory.deadline_for(second) is some(later)
            and @directory.turn_for(first) <= @directory.turn_for(second) {
          due <= later
        }
      }
    }
  }
}

// Whether a tick at this time would come no later than any inquiry needs it.
pub spec fn Resolver.can_wait_until<Packet: Any + Owned>(self, time: MonotonicTime?) -> Bool {
  every ip: Ip {
    if @directory.deadline_for(ip) is some(due) {
      time is some(tick) and (tick <= due or @ledger.has_clock_stepped_back)
    }
  }
}

// Whether this is now the neighbor's deadline, and no other has changed.
spec fn Resolver.has_rescheduled<Packet: Any + Owned>(
  self,
  neighbor: Ip,
  deadline: MonotonicTime?,
  before: Resolver<Packet>,
) -> Bool {
  every ip: Ip {
    @directory.deadline_for(ip)
      == if ip == neighbor { deadline } else { before.directory.deadline_for(ip) }
  }
}

// Whether this is the one address that has lost its entry and its deadline, and nothing has been
// put out but drops.
pub spec fn Resolver.has_forgotten<Packet: Any + Owned>(
  self,
  neighbor: Ip,
  before: Resolver<Packet>,
) -> Bool {
  @has_rescheduled(neighbor, none, before)
    and @ledger.has_only_dropped(before.ledger.lines.size, @ledger.lines.size)
    and every ip: Ip {
      @directory.entries.get(ip)
        == if ip == neighbor { none } else { before.directory.entries.get(ip) }
    }
}

spec fn Resolver.speaks_for<Packet: Any + Owned>(self, station: Station) -> Bool {
  @ledger.standing == :using(station.ip)
    and station.ip.is_for_one_host()
    and station.mac.is_unicast()
}

pub spec fn Resolver.is_waiting_for<Packet: Any + Owned>(self, ip: Ip) -> Bool {
  @directory.entries.get(ip) is some(entry) and entry.belief is :asking(_)
}

// Whether this is the only address that can have gained an entry.
pub spec fn Resolver.has_no_new_entry_except<Packet: Any + Owned>(
  self,
  exception: Ip?,
  before: Resolver<Packet>,
) -> Bool {
  every ip: Ip {
    exception == ip or before.directory.entries.has(ip) or not @directory.entries.has(ip)
  }
}

pub spec fn Resolver.is_same_as<Packet: Any + Owned>(self, before: Resolver<Packet>) -> Bool {
  identical(@directory, before.directory)
    and identical(@parking, before.parking)
    and @ledger.lines == before.ledger.lines
}

spec fn Resolver.has_id<Packet: Any + Owned>(self, entry: Entry) -> Bool {
  @directory.entries.get(entry.ip) is some(stored) and stored.id == entry.id
}

pub spec fn Resolver.is_empty<Packet: Any + Owned>(self) -> Bool {
  @ledger.owed.is_empty() and @parking.size == 0 and every ip: Ip { not @directory.entries.has(ip) }
}

pub spec fn Resolver.status_of<Packet: Any + Owned>(self, ip: Ip, now: MonotonicTime) -> Status? {
  (try @directory.entries.get(ip)).belief.status(now)
}

pub spec fn Resolver.is_confirmed<Packet: Any + Owned>(self, ip: Ip, now: MonotonicTime) -> Bool {
  @status_of(ip, now) is some(:confirmed(_))
}

// These are the entries that a stranger can't push out.
spec fn Resolver.is_confirmed_or_asked_for<Packet: Any + Owned>(
  self,
  ip: Ip,
  now: MonotonicTime,
) -> Bool {
  @directory.entries.get(ip) is some(entry)
    and (entry.belief.is_inquiring() or entry.belief.is_confirmed(now))
}

// Whether each address that's confirmed or being asked for was one or the other before.
pub spec fn Resolver.has_no_new_confirmation_or_inquiry<Packet: Any + Owned>(
  self,
  before: Resolver<Packet>,
  now: MonotonicTime,
) -> Bool {
  every ip: Ip {
    before.is_confirmed_or_asked_for(ip, now) or not @is_confirmed_or_asked_for(ip, now)
  }
}

// Whether this is the only address that can have gained a status. One whose failure has lapsed can
// gain a status without gaining an entry.
pub spec fn Resolver.has_no_new_status_except<Packet: Any + Owned>(
  self,
  exception: Ip?,
  now: MonotonicTime,
  before: Resolver<Packet>,
) -> Bool {
  every ip: Ip {
    exception == ip or before.status_of(ip, now) is not none or @status_of(ip, now) is none
  }
}

// What has to have been put out for a packet to a neighbor.
pub spec fn Resolver.has_handled<Packet: Any + Owned>(
  self,
  ticket: Ticket,
  now: MonotonicTime,
  before: Resolver<Packet>,
) -> Bool {
  earlier = before.ledger.lines
  (lines, at) = (@ledger.lines, earlier.size)
  match before.status_of(ticket.to, now) {
    some(:confirmed(owner)) => lines == earlier + [Line.sent(ticket, owner)]
    // The packet isn't held up, and nobody but the owner is asked.
    some(:stale(owner)) => lines.get(at) == Line.sent(ticket, owner)
      and (lines.size == at + 1 or (lines.size == at + 2 and @has_asked(at + 1, owner, ticket.to)))
    // The packet shares the inquiry that's open.
    some(:unresolved) => @ledger.has_kept(ticket, at)
    some(:failed) => lines == earlier + [Line.dropped(ticket)]
    // No limit applies to a known neighbor whose failure has lapsed.
    none if before.directory.entries.get(ticket.to)?.belief is some(:failed_known(_)) =>
      @has_parked_behind(ticket, at)
    none => @has_searched(ticket, now, before)
  }
}

// The same, for an address that had no status and wasn't known.
spec fn Resolver.has_searched<Packet: Any + Owned>(
  self,
  ticket: Ticket,
  now: MonotonicTime,
  before: Resolver<Packet>,
) -> Bool {
  at = before.ledger.lines.size
  is_dropped = @ledger.lines == before.ledger.lines + [Line.dropped(ticket)]
  if before.settings.search_limit is some(limit) and not before.allowance.can_pay(limit, now) {
    return is_dropped
  }

  // The packets of the search that gave way come before the question.
  if before.is_crowded() {
    question = @ledger.lines.size - if @ledger.lines.last() is some(:dropped(_)) { 2 } else { 1 }
    return @ledger.has_only_dropped(at, question) and @has_parked_behind(ticket, question)
  }

  @has_parked_behind(ticket, at) or (@directory.is_full_of_inquiries() and is_dropped)
}

// Whether this line is a broadcast question for the packet's address, and the packet was kept.
spec fn Resolver.has_parked_behind<Packet: Any + Owned>(self, ticket: Ticket, line: Int) -> Bool {
  @has_asked(line, Mac.broadcast(), ticket.to) and @ledger.has_kept(ticket, line + 1)
}

pub spec fn Resolver.search_limit<Packet: Any + Owned>(self) -> SearchLimit? {
  @settings.search_limit
}

// Whether a new search has to replace an open one.
spec fn Resolver.is_crowded<Packet: Any + Owned>(self) -> Bool {
  @settings.search_limit is some(limit)
    and @directory.search_count() > 0
    and (@directory.search_count() >= limit.count or @directory.is_full_of_inquiries())
}

// Whether an address that was confirmed is still its owner's after a claim to it, and any rival has
// just been reported. The last line is the question that then rechecks the owner, unless a
// challenge is what had confirmed it.
pub spec fn Resolver.has_upheld<Packet: Any + Owned>(
  self,
  ip: Ip,
  claimant: Mac,
  now: MonotonicTime,
  before: Resolver<Packet>,
) -> Bool {
  some(:confirmed(owner)) = before.status_of(ip, now) else return true
  was_challenged = before.directory.entries.get(ip)?.belief is some(:answered(_, _, :challenge))
  @directory.entries.get(ip) is some(entry)
    and entry.belief.owner() == owner
    and (claimant == owner
      or @ledger.lines.get(@ledger.lines.size - if was_challenged { 1 } else { 2 })
        == Line.notice(:duplicate_claim(ip, owner, claimant)))
}

// Whether a claim to an address has been given just the trust that it's due. An answer to an open
// question confirms its sender for `confirmed_for`, and no other message starts or lengthens that.
// No rival displaces an owner that's being rechecked.
pub spec fn Resolver.has_weighed<Packet: Any + Owned>(
  self,
  ip: Ip,
  claimant: Mac,
  is_answer: Bool,
  now: MonotonicTime,
  before: Resolver<Packet>,
) -> Bool {
  (earlier, belief) = (before.directory.entries.get(ip)?.belief, @directory.entries.get(ip)?.belief)
  until = now + before.settings.confirmed_for
  match earlier {
    some(:asking(purpose)) if is_answer => belief == Belief.answered(claimant, until, purpose)
    some(:rechecking(owner, purpose)) if is_answer and owner == claimant =>
      belief == Belief.answered(claimant, until, purpose)
    some(:rechecking(_, _) | :disputed(_)) => belief == earlier
    else => belief == earlier or belief is not some(:answered(_, _, _))
  }
}

spec fn question_line(station: Station, to: Mac, neighbor: Ip) -> Line {
  :arp(to, Message.request(station.mac, station.ip, neighbor))
}

spec fn Resolver.has_asked<Packet: Any + Owned>(self, line: Int, mac: Mac, ip: Ip) -> Bool {
  @ledger.lines.get(line) is some(:arp(to, question))
    and to == mac
    and question.operation is :request
    and question.target_ip == ip
}
