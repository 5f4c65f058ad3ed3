// Sends packets to neighbors, and asks for the hardware addresses that it lacks.
//
// Packets are only parked for a neighbor whose belief is `asking`, and every way out of that belief
// empties its queue. So a new packet can never overtake a parked one.
part resolver_rules

import ./addresses { Ip, Mac }
import ./allowance { Allowance, SearchLimit }
import ./arp { Message }
import ./belief { Belief, Purpose, Status, judge, occasion_of }
import ./buckets { Lookup }
import ./chains { Capacity }
import ./directory { Directory, Entry, Inquiry, can_store }
import ./ledger { Ledger, Line, Parcel, Ticket }
import ./output { DropReason, Output }
import ./parking { Parked, Parking }

pub type Period = Duration where it > 0s

pub data Settings {
  max_neighbors: Capacity = 256,
  max_parked: Capacity = 64,      // All of the neighbors share these slots.
  tries: Int where it >= 1 = 3,   // The questions in an inquiry.
  retry_interval: Period = 1s,    // How long each question is given.
  confirmed_for: Period = 30s,    // How long an answer is trusted.
  failed_for: Period = 5s,        // How long a neighbor that didn't answer is left alone.
  probes: Int where it >= 1 = 3,  // The probes that are broadcast for an address.
  defense_wait: Period = 2s,      // How long an owner has to object, after the last probe.

  // This keeps packets for dead addresses from cutting off the neighbors that are known.
  search_limit: SearchLimit? = none,
}

// A host's two addresses. In this module they're always its own.
pub data Station { mac: Mac, ip: Ip }

pub type Resolver<Packet: Any + Owned> {
  settings: Settings,
  pub readonly directory: Directory,
  allowance: Allowance,      // Nothing is spent from this unless there's a search limit.
  parking: Parking<Packet>,  // An entry's id picks its queue.
  pub ledger: Ledger,        // The host's own messages and notices go through this too.
}
  claim @parking.queue_count() == @directory.capacity()

pub fn Resolver.new<Packet: Any + Owned>(settings: Settings) -> Resolver<Packet> {
  claim result.next_deadline() is none
  claim result.is_empty() and result.ledger.standing is :no_address
  claim result.ledger.questions.is_empty()

  Resolver {
    settings,
    directory: Directory.new(settings.max_neighbors),
    allowance: Allowance.new(),
    parking: Parking<Packet>.new(settings.max_parked, settings.max_neighbors),
    ledger: Ledger.new(),
  }
}

pub fn Resolver.status<Packet: Any + Owned>(self, ip: Ip, now: MonotonicTime) -> Status? {
  claim result == @status_of(ip, now)

  (try @directory.get(ip)).belief.status(now)
}

pub fn Resolver.parked_count<Packet: Any + Owned>(self) -> Size { @parking.size }

// Returns whether it opened an inquiry.
internal inline fn Resolver.send<Packet: Any + Owned>(
  edit self,
  station: Station,
  lookup: Lookup,
  take parcel: Parcel<Packet>,
  now: MonotonicTime,
  emit: fn(take Output<Packet>),
) -> Bool {
  proved require @owes([parcel.ticket]) and @is_consistent(station, none)
  proved require @directory.can_finish(lookup) and parcel.ticket.to == lookup.ip

  claim @is_valid(station)
  claim result or @next_deadline() == (old self).next_deadline()
  claim @has_no_new_entry_except(lookup.ip, old self)
  claim if lookup.ip.is_for_one_host() and lookup.ip != station.ip {
    @has_handled(parcel.ticket, now, old self)
  }

  claim if (old self).is_confirmed(lookup.ip, now) { Resolver.send_to_unconfirmed never called }
  claim Directory.finish_lookup.calls.size <= 1

  to = lookup.ip
  if to.group_mac() is some(group) {
    @ledger.send(group, parcel, emit)
    return false
  }

  if to == 0 or to == station.ip {
    @ledger.drop(to, parcel, :not_a_neighbor, emit)
    return false
  }

  match @directory.finish_lookup(lookup, now) {
    :confirmed(mac) => {
      @ledger.send(mac, parcel, emit)
      false
    }
    :unconfirmed(entry) => @send_to_unconfirmed(station, to, entry, parcel, now, emit)
  }
}

// Returns whether it opened an inquiry.
inline fn Resolver.send_to_unconfirmed<Packet: Any + Owned>(
  edit self,
  station: Station,
  to: Ip,
  found: Entry?,
  take parcel: Parcel<Packet>,
  now: MonotonicTime,
  emit: fn(take Output<Packet>),
) -> Bool {
  proved require @owes([parcel.ticket]) and @is_consistent(station, none)
  proved require not @is_confirmed(to, now) and to.is_for_one_host() and to != station.ip
  proved require found == @directory.entries.get(to) and parcel.ticket.to == to

  claim @is_valid(station)
  claim result or @next_deadline() == (old self).next_deadline()
  claim @has_no_new_entry_except(to, old self)
  claim @has_handled(parcel.ticket, now, old self)

  entry: Entry = found else return @search(station, to, none, parcel, now, emit)
  match entry.belief {
    :asking(_) => @park(entry, parcel, emit)
    :rechecking(mac, _) => @ledger.send(mac, parcel, emit)
    :answered(mac, _, _) | :overheard(mac) | :disputed(mac) => {
      @ledger.send(mac, parcel, emit)
      @recheck(station, entry, mac, :refresh, now, emit)
      return true
    }
    :failed_unknown(until) | :failed_known(until) if now < until =>
      @ledger.drop(to, parcel, :unreachable, emit)
    :failed_unknown(_) => return @search(station, to, entry.id, parcel, now, emit)
    :failed_known(_) => {
      @ask_and_park(station, Entry { ..entry, belief: :asking(:refresh) }, parcel, now, emit)
      return true
    }
  }

  false
}

// Opens a search for an address that isn't known, or else drops the packet and returns false. If an
// earlier search failed, the address may still have its entry.
inline fn Resolver.search<Packet: Any + Owned>(
  edit self,
  station: Station,
  to: Ip,
  old_id: u32?,
  take parcel: Parcel<Packet>,
  now: MonotonicTime,
  emit: fn(take Output<Packet>),
) -> Bool {
  proved require @owes([parcel.ticket]) and @is_consistent(station, none)
  proved require @status_of(to, now) is none and to.is_for_one_host() and to != station.ip
  proved require old_id == @directory.entries.get(to)?.id and parcel.ticket.to == to

  claim @is_valid(station)
  claim result or @next_deadline() == (old self).next_deadline()
  claim @has_no_new_entry_except(to, old self)
  claim @has_searched(parcel.ticket, now, old self)

  if @settings.search_limit is some(limit) {
    if not @allowance.can_pay(limit, now) {
      @ledger.drop(to, parcel, :rate_limited, emit)
      return false
    }

    is_crowded = @directory.search_count() >= limit.count or not @directory.has_room()
    if is_crowded and @directory.oldest_search() is some(oldest) {
      @crowd_out(station, oldest, parcel.ticket, emit)
    }
  }

  id = (old_id else @directory.add(to, :asking(:search), now)) else {
    @ledger.drop(to, parcel, :too_many_inquiries, emit)
    return false
  }

  if @settings.search_limit is some(limit) { @allowance.pay(limit, now) }
  @ask_and_park(station, Entry { ip: to, id, belief: :asking(:search) }, parcel, now, emit)
  true
}

// Ends a search early, to make way for the packet that's in hand, and forgets its address.
fn Resolver.crowd_out<Packet: Any + Owned>(
  edit self,
  station: Station,
  entry: Entry,
  _in_hand: ProofOnly<Ticket>,
  emit: fn(take Output<Packet>),
) {
  proved require @owes([_in_hand]) and @is_consistent(station, none)
  proved require @directory.entries.get(entry.ip) == entry and entry.ip != _in_hand.to

  // Only a search gives way, and only when a limit calls for it.
  proved require entry.belief.is_search() and @is_crowded()

  claim @owes([_in_hand]) and @is_consistent(station, none)
  claim identical(@directory.entries, (old @directory.entries).without(entry.ip))
  claim not @directory.is_full_of_inquiries()
  claim @ledger.has_only_dropped(old @ledger.lines.size, @ledger.lines.size)

  @remove(station, entry, :crowded_out, proof_only([_in_hand]), emit)
}

// Forgets an address at the caller's word, whatever is believed about it.
internal fn Resolver.forget<Packet: Any + Owned>(
  edit self,
  station: Station,
  ip: Ip,
  emit: fn(take Output<Packet>),
) {
  proved require @is_valid(station)

  claim @is_valid(station) and @has_forgotten(ip, old self)

  entry = @directory.get(ip) else return
  @remove(station, entry, :forgotten, proof_only([]), emit)
}

// Drops an entry's packets, ends any inquiry for it, and frees it.
fn Resolver.remove<Packet: Any + Owned>(
  edit self,
  _station: Station,
  entry: Entry,
  reason: DropReason,
  _in_hand: ProofOnly<List<Ticket>>,
  emit: fn(take Output<Packet>),
) {
  proved require @owes(_in_hand) and @is_consistent(_station, none)
  proved require @directory.entries.get(entry.ip) == entry
  proved require every ticket in _in_hand { ticket.to != entry.ip }

  claim @owes(_in_hand) and @is_consistent(_station, none)
  claim identical(@directory.entries, (old @directory.entries).without(entry.ip))
  claim not @directory.is_full_of_inquiries() and @has_forgotten(entry.ip, old self)

  while @parking.pop(entry.id) is some(parked) {
    decreases @parking.size
    invariant @owes(_in_hand) and @only_parks_for_asking(none)

    @report(parked, reason, emit)
  }

  @ledger.note_withdrawal(entry.ip)
  @directory.remove(entry.ip)
}

fn Resolver.ask_and_park<Packet: Any + Owned>(
  edit self,
  station: Station,
  entry: Entry,
  take parcel: Parcel<Packet>,
  now: MonotonicTime,
  emit: fn(take Output<Packet>),
) {
  proved require @owes([parcel.ticket]) and @is_consistent(station, entry.ip)
  proved require @has_id(entry) and entry.belief is :asking(_) and parcel.ticket.to == entry.ip
  proved require not @ledger.questions.has(entry.ip)

  spec at = old @ledger.lines.size
  claim @is_valid(station)
  claim @has_no_new_entry_except(none, old self)
  claim @has_parked_behind(parcel.ticket, at)
  claim (old @ledger.lines).is_prefix_of(@ledger.lines)

  @ask(station, entry, 1, now, emit)
  @park(entry, parcel, emit)
}

// Learns from another host's message. `judge` decides what it does, and this carries that out.
internal fn Resolver.hear<Packet: Any + Owned>(
  edit self,
  station: Station,
  message: Message,
  now: MonotonicTime,
  emit: fn(take Output<Packet>),
) {
  proved require @is_valid(station)
  proved require message.has_possible_sender() and message.sender_ip != station.ip
  proved require @ledger.heard.has((message.sender_ip, message.sender_mac))
  proved require not @ledger.questions.has(message.sender_ip)

  claim @is_valid(station)
  claim (old @ledger.lines).is_prefix_of(@ledger.lines)
  claim @ledger.drop_count() == (old @ledger).drop_count()
  claim not @is_waiting_for(message.sender_ip)
    and @has_no_new_entry_except(message.sender_ip, old self)
  claim @has_no_new_confirmation_or_inquiry(old self, now)

  spec is_request = message.operation is :request and message.target_ip == station.ip
  claim @has_no_new_status_except(
    if is_request { some(message.sender_ip) } else { none },
    now,
    old self,
  )

  spec is_answer = message.operation is :reply and message.target_ip == station.ip
  claim @has_weighed(message.sender_ip, message.sender_mac, is_answer, now, old self)
  claim @has_upheld(message.sender_ip, message.sender_mac, now, old self)

  claim if message.target_ip != station.ip and not (old @directory.entries).has(message.sender_ip) {
    identical(self, old self)
  }

  (ip, mac) = (message.sender_ip, message.sender_mac)
  occasion = occasion_of(message, station.ip) else return
  prove (occasion is :answer) == is_answer and (occasion is :question) == is_request
  entry = @directory.get(ip) else {
    if judge(none, mac, occasion, now) is :note { _ = @directory.add(ip, :overheard(mac), now) }
    return
  }

  verdict = judge(entry.belief, mac, occasion, now)
  match verdict {
    :ignore => {}
    :confirm(purpose) =>
      @adopt(station, entry, :answered(mac, now + @settings.confirmed_for, purpose), emit)
    :note => @adopt(station, entry, :overheard(mac), emit)
    :replace(owner) => {
      @adopt(station, entry, :overheard(mac), emit)
      @ledger.notify(:neighbor_moved(ip, owner, mac), emit)
    }
    :report(owner) => @ledger.notify(:duplicate_claim(ip, owner, mac), emit)
    :challenge(owner) => {
      @ledger.notify(:duplicate_claim(ip, owner, mac), emit)
      @recheck(station, entry, owner, :challenge, now, emit)
      prove @has_upheld(ip, mac, now, old self)
    }
    :dispute(owner) => {
      @ledger.notify(:duplicate_claim(ip, owner, mac), emit)
      @mark_disputed(station, entry, owner)
      prove @has_upheld(ip, mac, now, old self)
    }
  }

  // Without this step, the search for a proof sometimes runs out.
  prove @has_weighed(ip, mac, is_answer, now, old self) by { cases verdict }
}

// Every question waits equally long, so the oldest is always the next to come due.
pub fn Resolver.next_deadline<Packet: Any + Owned>(self) -> MonotonicTime? {
  claim if @is_in_deadline_order(none) { @can_wait_until(result) }

  @directory.inquiry(try @directory.oldest_inquiry()).deadline
}

// Repeats or ends each inquiry whose last question has gone unanswered.
internal fn Resolver.tick<Packet: Any + Owned>(
  edit self,
  station: Station,
  now: MonotonicTime,
  emit: fn(take Output<Packet>),
) {
  proved require @is_valid(station)

  claim @is_valid(station)
  claim @has_no_new_entry_except(none, old self)
  claim if @next_deadline() is some(due) { now < due }

  // Each entry gets one turn at most, whatever the time and the settings.
  spec most_frames = (old @ledger).frame_count() + (old @directory.entries).size()
  claim @ledger.frame_count() <= most_frames

  spec var unvisited = @directory.entries
  while @directory.oldest_inquiry() is some(id) and @directory.inquiry(id).deadline <= now {
    decreases unvisited.size()
    invariant @is_valid(station) and @has_no_new_entry_except(none, old self)
    invariant @ledger.frame_count() + unvisited.size() <= most_frames
    invariant every ip: Ip {
      if @directory.deadline_for(ip) is some(due) and due <= now { unvisited.has(ip) }
    }

    entry = @directory.entry_with_id(id)
    spec unvisited = unvisited.without(entry.ip)
    tries = @directory.inquiry(id).tries
    if now == MonotonicTime.distant_future() {
      // Another question would run out as it was asked.
      @give_up(station, entry, now, emit)
    } else if tries < @settings.tries {
      @ask(station, entry, tries + 1, now, emit)
    } else if entry.belief is :rechecking(_, purpose) {
      // The old owner is gone, but the address may have a new one.
      @ask(station, Entry { ..entry, belief: :asking(purpose) }, 1, now, emit)
    } else {
      @give_up(station, entry, now, emit)
    }
  }
}

// Forgets every neighbor, and drops every parked packet.
internal fn Resolver.reset<Packet: Any + Owned>(edit self, emit: fn(take Output<Packet>)) {
  proved require @owes([]) and @only_parks_for_asking(none)

  claim @is_empty() and @ledger.frame_count() == (old @ledger).frame_count()

  while @parking.pop_oldest() is some(parked) {
    decreases @parking.size
    invariant @owes([]) and @only_parks_for_asking(none)

    @report(parked, :no_address, emit)
  }

  @directory.clear()
}

internal fn Resolver.close<Packet: Any + Owned>(take self) {
  // No packet is still owed when the host ends.
  proved require @is_empty()

  Resolver { parking, .. } = take self
  parking.close()
}

// Stores the entry's belief, and sends its inquiry's question for the nth time.
fn Resolver.ask<Packet: Any + Owned>(
  edit self,
  station: Station,
  entry: Entry,
  nth: Int,
  now: MonotonicTime,
  emit: fn(take Output<Packet>),
) {
  proved require @is_consistent(station, entry.ip) and not @ledger.is_awaiting(entry.ip, now)
  proved require @has_id(entry) and entry.belief.is_inquiring() and nth > 0
  proved require if entry.belief is :rechecking(owner, _) {
    @directory.entries[entry.ip].belief.owner() == owner
  }

  claim identical(@directory.entries, (old @directory.entries).with_entry(entry.ip, entry))
  claim @ledger.owed == old @ledger.owed and @is_consistent(station, none)
  claim @has_rescheduled(entry.ip, now + @settings.retry_interval, old self)
  claim @ledger.lines
    == old @ledger.lines
      + [question_line(station, entry.belief.owner() else Mac.broadcast(), entry.ip)]

  @directory.set(entry.ip, entry.belief)
  @directory.set_inquiry(entry.id, Inquiry { tries: nth, deadline: now + @settings.retry_interval })
  to = if entry.belief is :rechecking(owner, _) { owner } else { Mac.broadcast() }
  question = Message.request(station.mac, station.ip, entry.ip)
  @ledger.ask(to, question, now, @settings.retry_interval, emit)

  // Without these steps, the proof that it's consistent takes minutes.
  prove @has_rescheduled(entry.ip, now + @settings.retry_interval, old self)
  prove every ip: Ip {
    if ip != entry.ip and @directory.entries.has(ip) {
      @directory.turn_for(ip) == (old @directory).turn_for(ip) < @directory.turn_for(entry.ip)
    }
  }

  prove @is_in_deadline_order(none)
}

fn Resolver.recheck<Packet: Any + Owned>(
  edit self,
  station: Station,
  entry: Entry,
  owner: Mac,
  purpose: Purpose,
  now: MonotonicTime,
  emit: fn(take Output<Packet>),
) {
  proved require @is_valid(station) and @directory.entries.get(entry.ip) == entry
  proved require entry.belief.owner() == owner and not entry.belief.is_inquiring()

  claim @is_valid(station)
  claim identical(@directory.entries, (old @directory.entries).with_entry(entry.ip, Entry {
    ..entry,
    belief: :rechecking(owner, purpose),
  }))

  claim @ledger.lines == old @ledger.lines + [question_line(station, owner, entry.ip)]

  @ask(station, Entry { ..entry, belief: :rechecking(owner, purpose) }, 1, now, emit)
}

fn Resolver.mark_disputed<Packet: Any + Owned>(
  edit self,
  _station: Station,
  entry: Entry,
  owner: Mac,
) {
  proved require @is_valid(_station) and @directory.entries.get(entry.ip) == entry
  proved require entry.belief.owner() == owner and not entry.belief.is_inquiring()

  claim @is_valid(_station)
  claim identical(@directory.entries, (old @directory.entries).with_entry(entry.ip, Entry {
    ..entry,
    belief: :disputed(owner),
  }))

  @directory.set(entry.ip, :disputed(owner))
}

fn Resolver.give_up<Packet: Any + Owned>(
  edit self,
  _station: Station,
  entry: Entry,
  now: MonotonicTime,
  emit: fn(take Output<Packet>),
) {
  proved require @is_valid(_station) and @has_id(entry) and not @ledger.is_awaiting(entry.ip, now)

  claim @is_valid(_station) and @has_no_new_entry_except(none, old self)
  claim @has_rescheduled(entry.ip, none, old self)
  claim @ledger.frame_count() == (old @ledger).frame_count()

  until = now + @settings.failed_for
  @directory.set(
    entry.ip,
    if entry.belief.is_search() { :failed_unknown(until) } else { :failed_known(until) },
  )
  @ledger.note_silence(entry.ip, now)
  prove @has_sound_entries(_station) and @tracks_questions() and @is_in_deadline_order(none)
  while @parking.pop(entry.id) is some(parked) {
    decreases @parking.size
    invariant @owes([]) and @only_parks_for_asking(entry.ip)

    @report(parked, :unreachable, emit)
  }

  @ledger.notify(:neighbor_failed(entry.ip), emit)
}

fn Resolver.park<Packet: Any + Owned>(
  edit self,
  entry: Entry,
  take parcel: Parcel<Packet>,
  emit: fn(take Output<Packet>),
) {
  proved require @owes([parcel.ticket]) and @only_parks_for_asking(none)
  proved require @directory.entries.get(entry.ip) == entry and entry.belief is :asking(_)
  proved require parcel.ticket.to == entry.ip

  claim @owes([]) and @only_parks_for_asking(none)
  claim @ledger.has_kept(parcel.ticket, old @ledger.lines.size)
  claim (old @ledger.lines).is_prefix_of(@ledger.lines)

  parked = Parked { to: entry.ip, queue: entry.id, parcel }
  is_expendable = entry.belief.is_search() and @settings.search_limit is not none
  if @parking.park(parked, is_expendable) is some(pushed_out) {
    @report(pushed_out, :store_full, emit)
  }
}

// Believes a claimant, as confirmed or as stale, and sends it the packets that were waiting.
fn Resolver.adopt<Packet: Any + Owned>(
  edit self,
  _station: Station,
  entry: Entry,
  belief: Belief,
  emit: fn(take Output<Packet>),
) {
  proved require @is_valid(_station) and @directory.entries.get(entry.ip) == entry
  proved require belief is :answered(_, _, _) | :overheard(_) and can_store(belief)
  proved require belief.owner() is some(claimant) and @ledger.heard.has((entry.ip, claimant))
  proved require not @ledger.questions.has(entry.ip)

  claim @is_valid(_station)
  claim identical(@directory.entries, (old @directory.entries).with_entry(entry.ip, Entry {
    ..entry,
    belief,
  }))

  claim (old @ledger.lines).is_prefix_of(@ledger.lines)
  claim @ledger.drop_count() == (old @ledger).drop_count()

  @directory.set(entry.ip, belief)
  prove @has_sound_entries(_station) and @tracks_questions() and @is_in_deadline_order(none)
  if entry.belief is not :asking(_) { return }  // This saves reading a queue that has to be empty.
  if entry.belief.is_search() { @allowance.refund() }
  :answered(owner, _, _) | :overheard(owner) = belief else panic("no other belief is adopted")
  while @parking.pop(entry.id) is some(parked) {
    decreases @parking.size
    invariant @owes([]) and @only_parks_for_asking(entry.ip)

    @ledger.send(owner, take parked.parcel, emit)
  }
}

fn Resolver.report<Packet: Any + Owned>(
  edit self,
  take parked: Parked<Packet>,
  reason: DropReason,
  emit: fn(take Output<Packet>),
) {
  proved require @ledger.is_next(parked.parcel.ticket) and parked.to == parked.parcel.ticket.to

  @ledger.drop(parked.to, take parked.parcel, reason, emit)
}
